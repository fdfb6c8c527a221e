// The rules that every change to the stored data has to follow, by subject.
//
// They spell out README.md's numbers, such as a prize of 200, a rack of 40 and the first 100 coins.
// If they used the code's constants, a slip in one would change the rule along with the code.
part of state

pub State is saved_state.Stored {
  keeps_members = true

  // This runs after every change, whichever route or job made it. If a rule is broken, nothing is
  // saved. Each subject's function is inline, so that its rules are proved of each route and job.
  fn rules(before: State, after: State, edit tx: Tx) {
    // A new table won't compile until it's listed here.
    State { towns: _, towers: _, wheels } = after
    nothing_moved =
      wheels.all_changes(before.wheels, (_, was, now) => now is none or now?.seat == was?.seat)

    check_days(before, after, edit tx)
    check_wheels(before, after, edit tx)
    check_towers(before, after, edit tx)
    check_names(before, after, edit tx)
    check_layouts(before, after, nothing_moved, edit tx)
    check_runs(before, after, nothing_moved, edit tx)
    check_cutter(before, after, edit tx)
    check_pay(before, after, edit tx)
    check_draft(before, after, edit tx)
    check_salvage(before, after, edit tx)
    check_entries(before, after, edit tx)
    check_commissions(before, after, edit tx)

    // These three are only proved, and never run. package.stet keeps routes from skipping them.
    if not tx.skips_proof {
      proved require if queues_match_towers(before) { queues_match_towers(after) }
      proved require if queues_match_towers(before) and owners_have_towers(before) {
        owners_have_towers(after)
      }

      proved require if queues_match_towers(before) and entries_hold_their_wheels(before) {
        entries_hold_their_wheels(after)
      }
    }
  }
}

// Whether a change with this `tx.user_id` is made for no restorer, as dawn and a sign-up are.
fn is_server(user_id: Str) -> Bool { user_id == "" }

// ---- Days ----

inline fn check_days(before: State, after: State, edit tx: Tx) {
  sky_is_fixed = after.towns.all_changes(before.towns, (_, was, now) => {
    was is none or now is none or was?.sky == now?.sky
  })

  kept_sky_is_fixed = tx.keeps_rule("a town's sky never changes", sky_is_fixed)
  proved require kept_sky_is_fixed

  days_in_order = after.towns.all_changes(before.towns, (_, was, now) => {
    some(old_town) = was else return true
    some(town) = now else return true
    if town.day_seconds != old_town.day_seconds { return false }
    if town.day == old_town.day { return town.next_dawn == old_town.next_dawn }
    town.day == old_town.day + 1
      and old_town.next_dawn <= tx.now
      and town.next_dawn == old_town.next_dawn + Duration.from_seconds(town.day_seconds)
  })

  kept_days_in_order =
    tx.keeps_rule("a town's days pass one at a time, and never early", days_in_order)
  proved require kept_days_in_order

  // A tower can be given up at any time, since deleting an account mustn't wait.
  towers_in_time = after.towers.all_changes(before.towers, (_, _, now) => {
    tower = now else return true
    not is_overdue(before, after, tower.town, tx.now)
  })

  wheels_in_time = after.wheels.all_changes(before.wheels, ((town_id, _), _, now) => {
    now?.owner is none or not is_overdue(before, after, town_id, tx.now)
  })

  kept_in_time =
    tx.keeps_rule("no move counts toward a day that's over", towers_in_time and wheels_in_time)
  proved require kept_in_time
}

// Whether this change ends the town's day.
fn is_dawn(before: State, after: State, town_id: Str) -> Bool {
  before.towns.get(town_id) is some(was)
    and after.towns.get(town_id) is some(now)
    and now.day > was.day
}

// Whether the town's dawn is due, and this change isn't it.
fn is_overdue(before: State, after: State, town_id: Str, now: Moment) -> Bool {
  before.towns.get(town_id) is some(town)
    and town.next_dawn <= now
    and not is_dawn(before, after, town_id)
}

// ---- Owning wheels ----

inline fn check_wheels(before: State, after: State, edit tx: Tx) {
  wheel_is_fixed = after.wheels.all_changes(before.wheels, (_, was, now) => {
    was is none or now is none or (was?.gear == now?.gear and was?.ready_on == now?.ready_on)
  })

  kept_wheel_is_fixed = tx.keeps_rule("a wheel keeps its teeth and its date", wheel_is_fixed)
  proved require kept_wheel_is_fixed

  one_owner = after.wheels.all_changes(before.wheels, (_, was, now) => {
    was?.owner is none or now is none or was?.owner == now?.owner
  })

  kept_one_owner = tx.keeps_rule("a wheel never passes from its owner", one_owner)
  proved require kept_one_owner

  own_wheels = after.wheels.all_changes(before.wheels, (key, was, now) => {
    owner = if was is some(wheel) { wheel.owner } else { now?.owner }
    owner is none or owner == tx.user_id or is_collected(before, after, key)
  })

  kept_own_wheels = tx.keeps_rule("only its owner orders, changes or scraps a wheel", own_wheels)
  proved require kept_own_wheels

  rack_has_room = after.wheels.all_changes(before.wheels, (_, was, now) => {
    owner = now?.owner else return true
    was?.owner == owner
      or size_before_judging(before, after, owner) <= max(40, before.rack_size(owner))
  })

  kept_rack_has_room = tx.keeps_rule("a restorer has 40 wheels at most", rack_has_room)
  proved require kept_rack_has_room
}

// A winner's wheels still count in the draft.
fn size_before_judging(before: State, after: State, restorer: Str) -> Int {
  if has_won(before, after, restorer) and before.towers.get(restorer) is some(tower) {
    after.rack_size(restorer) + tower.entry.size
  } else {
    after.rack_size(restorer)
  }
}

// ---- Towers ----

inline fn check_towers(before: State, after: State, edit tx: Tx) {
  own_tower = after.towers.all_changes(before.towers, (restorer, was, now) => {
    (some(old_tower), some(tower)) = (was, now) else return restorer == tx.user_id
    if is_dawn(before, after, tower.town) {
      has_only_dawn_changes(old_tower, tower)
    } else {
      restorer == tx.user_id
    }
  })

  kept_own_tower =
    tx.keeps_rule("only its restorer changes a tower, apart from what dawn pays", own_tower)
  proved require kept_own_tower

  tower_is_fixed = after.towers.all_changes(before.towers, (_, was, now) => {
    was is none or now is none or (was?.town == now?.town and was?.arbors == now?.arbors)
  })

  kept_tower_is_fixed = tx.keeps_rule("a tower keeps its town and its shafts", tower_is_fixed)
  proved require kept_tower_is_fixed
}

// Whether the tower's coins grew just as its earnings did, and nothing else changed but its diary,
// its entry and its runs. Other rules say what dawn pays, and what it does to the last two.
pub fn has_only_dawn_changes(was: Tower, now: Tower) -> Bool {
  now.coins - was.coins == now.earned - was.earned
    and now == Tower {
      ..was,
      coins: now.coins,
      earned: now.earned,
      diary: now.diary,
      entry: now.entry,
      set_on: now.set_on,
      rates_at_last_dawn: now.rates_at_last_dawn,
    }
}

// ---- Names ----

inline fn check_names(before: State, after: State, edit tx: Tx) {
  // Names that were saved before these two rules stay, whatever they are.
  towns_are_named = after.towns.all_changes(before.towns, (_, was, now) => {
    town = now else return true
    was?.name == town.name or names.has_visible_letter_or_digit(town.name)
  })

  towers_are_named = after.towers.all_changes(before.towers, (_, was, now) => {
    tower = now else return true
    was?.name == tower.name or names.has_visible_letter_or_digit(tower.name)
  })

  kept_named =
    tx.keeps_rule("a new name has a visible letter or digit", towns_are_named and towers_are_named)
  proved require kept_named

  name_is_own = after.towers.all_changes(before.towers, (restorer, was, now) => {
    tower = now else return true
    was?.name == tower.name
      or (after.towns.get(tower.town) is some(town) and town.queue.all(rival => {
        other = after.towers.get(rival) else return true
        rival == restorer or not names.are_same(other.name, tower.name)
      }))
  })

  kept_name_is_own = tx.keeps_rule("no tower takes the name of another in its town", name_is_own)
  proved require kept_name_is_own
}

// ---- Layouts ----

inline fn check_layouts(before: State, after: State, nothing_moved: Bool, edit tx: Tx) {
  own_frame = after.wheels.all_changes(before.wheels, ((town_id, _), was, now) => {
    now is none
      or now?.seat == was?.seat
      or (was?.owner == tx.user_id and after.towers.get(tx.user_id)?.town == town_id)
  })

  kept_own_frame =
    tx.keeps_rule("a wheel is only mounted by its owner, in their own tower", own_frame)
  proved require kept_own_frame

  // By the rule above, only the caller's clock can have changed.
  kept_frames_fit = tx.keeps_rule(
    "mounted wheels fit in their frame",
    nothing_moved or frame_fits(after, tx.user_id),
  )
  proved require kept_frames_fit
}

fn frame_fits(state: State, restorer: Str) -> Bool {
  tower = state.towers.get(restorer) else return false
  tower.arbors.find_fault(state.mounts(tower.town, restorer)) is none
}

// ---- Runs, which runs.stet explains ----

inline fn check_runs(before: State, after: State, nothing_moved: Bool, edit tx: Tx) {
  starts_fresh = after.towers.all_changes(before.towers, (_, was, now) => {
    (none, some(tower)) = (was, now) else return true
    today = after.towns.get(tower.town)?.day else return false
    tower.coins == 100 and tower.set_on == PerDial { hours: today, moon: today, seasons: today }
  })

  kept_starts_fresh = tx.keeps_rule("a new tower has 100 coins, and no run", starts_fresh)
  proved require kept_starts_fresh

  // Together, these keep what dawn goes by from depending on the layouts in between.
  layout_is_free = nothing_moved
    or (after.towers.get(tx.user_id) is some(tower)
      and tower.rates_at_last_dawn is not none
      and before.towers.get(tx.user_id)?.set_on == tower.set_on)

  rates_are_noted = after.towers.all_changes(before.towers, (restorer, was, now) => {
    (some(old_tower), some(tower)) = (was, now) else return true
    is_dawn(before, after, tower.town)
      or tower.rates_at_last_dawn == old_tower.rates_at_last_dawn
      or (old_tower.rates_at_last_dawn is none
        and tower.rates_at_last_dawn == rates_in(before, restorer, old_tower))
  })

  kept_layout_waits = tx.keeps_rule(
    "a new layout restarts no dial, and the last dawn's rates are remembered",
    layout_is_free and rates_are_noted,
  )
  proved require kept_layout_waits

  set_today = after.towers.all_changes(before.towers, (_, was, now) => {
    (some(old_tower), some(tower)) = (was, now) else return true
    Dial.all.all(dial => {
      day = tower.set_on.of(dial)
      day == old_tower.set_on.of(dial) or day == before.towns.get(tower.town)?.day
    })
  })

  kept_set_today = tx.keeps_rule("a dial's run only ever starts over from today", set_today)
  proved require kept_set_today

  dawn_restarts = after.towns.all_changes(before.towns, (town_id, was, _) => {
    town = was else return true
    not is_dawn(before, after, town_id) or town.queue.all(restorer => {
      after.towers.get(restorer) is some(tower)
        and tower.set_on == set_on_by_dawn(before, restorer)
        and tower.rates_at_last_dawn is none
    })
  })

  kept_dawn_restarts = tx.keeps_rule(
    "dawn restarts just the dials whose rates differ from the last dawn's",
    dawn_restarts,
  )
  proved require kept_dawn_restarts
}

fn rates_in(state: State, restorer: Str, tower: Tower) -> DialRates {
  works.turn(tower.arbors, state.mounts(tower.town, restorer)).dial_rates(tower.arbors)
}

// What a restorer's `set_on` will be, once the day ends with their wheels as they are.
pub fn set_on_by_dawn(evening: State, restorer: Str) -> PerDial? {
  tower = try evening.towers.get(restorer)
  if tower.rates_at_last_dawn is none { return tower.set_on }
  home = Home { restorer, tower, town: try evening.towns.get(tower.town) }
  runs.set_on_by_dawn(home, evening.clock(home))
}

// ---- The cutter ----

inline fn check_cutter(before: State, after: State, edit tx: Tx) {
  cut_first = after.wheels.all_changes(before.wheels, ((town_id, _), was, now) => {
    today = after.towns.get(town_id)?.day else return true
    if was is none and now is some(new) and new.owner is not none and new.ready_on <= today {
      return false
    }

    now?.seat is none or now?.seat == was?.seat or (now is some(wheel) and wheel.ready_on <= today)
  })

  kept_cut_first = tx.keeps_rule("a new wheel has to be cut before it's used", cut_first)
  proved require kept_cut_first

  order_has_place = after.wheels.all_changes(before.wheels, (_, was, now) => {
    (none, some(wheel)) = (was, now) else return true
    owner = wheel.owner else return true
    after.towers.get(owner) is some(tower) and tower.arbors.has_place(wheel.gear)
  })

  kept_order_has_place =
    tx.keeps_rule("an ordered wheel has a place in its owner's tower", order_has_place)
  proved require kept_order_has_place

  scrap_is_loose = after.wheels.all_changes(before.wheels, ((town_id, _), was, now) => {
    (some(wheel), none) = (was, now) else return true
    owner = wheel.owner else return true
    not after.towers.has(owner)
      or (wheel.seat is none
        and after.towns.get(town_id) is some(town)
        and wheel.ready_on <= town.day)
  })

  kept_scrap_is_loose = tx.keeps_rule("only a wheel on the rack is scrapped", scrap_is_loose)
  proved require kept_scrap_is_loose
}

// ---- Pay ----

inline fn check_pay(before: State, after: State, edit tx: Tx) {
  paid_daily = after.towers.all_changes(before.towers, (restorer, was, now) => {
    tower = now else return true
    prize = if has_won(before, after, restorer) { 200 } else { 0 }
    wages = tower.earned - (was?.earned else 0) - prize
    wages == 0 or (0 < wages <= max_daily_wages and is_dawn(before, after, tower.town))
  })

  kept_paid_daily =
    tx.keeps_rule("a tower earns only at dawn, and one day's wages at most", paid_daily)
  proved require kept_paid_daily

  kept_coins_add_up = tx.keeps_rule(
    "coins only go to the cutter, and come from wages or scrap",
    coins_add_up(before, after, tx.user_id),
  )
  proved require kept_coins_add_up

  paid_in_full = after.towns.all_changes(before.towns, (town_id, was, _) => {
    town = was else return true
    if not is_dawn(before, after, town_id) { return true }
    winner = judging.find_winner(before, town)
    town.queue.all(
      restorer => after.towers.get(restorer)?.earned == earned_by_dawn(before, restorer, winner)
    )
  })

  kept_paid_in_full = tx.keeps_rule("dawn pays each tower just what it earned or won", paid_in_full)
  proved require kept_paid_in_full
}

const max_daily_wages = 40

// Between dawns, a restorer only trades coins and wheels of equal worth. Nobody else's can change
// then, and at dawn `has_only_dawn_changes` takes over.
fn coins_add_up(before: State, after: State, restorer: Str) -> Bool {
  if is_server(restorer) { return true }  // It has no coins.
  was = before.towers.get(restorer) else return true
  now = after.towers.get(restorer) else return true
  if is_dawn(before, after, was.town) { return true }
  today = before.towns.get(was.town)?.day else return true
  after.wheels.total_change(before.wheels, wheel => worth(wheel, restorer, today))
    == was.coins - now.coins
}

// A wheel is worth its price while it's at the cutter, and its scrap from then on.
fn worth(wheel: Wheel, restorer: Str, today: Size) -> Int {
  if wheel.owner != restorer {
    0
  } else if wheel.ready_on > today {
    4 + wheel.gear.teeth / 4
  } else {
    2
  }
}

// What a tower will have earned in all, once the day ends with its wheels as they are.
pub fn earned_by_dawn(evening: State, restorer: Str, winner: Text?) -> Int? {
  tower = try evening.towers.get(restorer)
  home = Home { restorer, tower, town: try evening.towns.get(tower.town) }
  due = wages.for_today(home, evening.clock(home))
  prize = if winner == restorer { 200 } else { 0 }
  tower.earned + due.hours + due.moon + due.seasons + prize
}

// ---- The draft ----

inline fn check_draft(before: State, after: State, edit tx: Tx) {
  only_drafted = after.wheels.all_changes(before.wheels, ((town_id, _), was, now) => {
    was is none or was?.owner is not none or now?.owner is none or is_dawn(before, after, town_id)
  })

  kept_only_drafted = tx.keeps_rule("nobody takes a wheel from the yard before dawn", only_drafted)
  proved require kept_only_drafted

  one_wish_each = after.wheels.all_changes(before.wheels, ((town_id, number), was, now) => {
    owner = now?.owner else return true
    if was?.owner == owner or not is_dawn(before, after, town_id) { return true }
    before.is_in_yard(town_id, number)
      and before.towers.get(owner) is some(tower)
      and tower.wishes.has(number)
      and size_before_judging(before, after, owner) <= before.rack_size(owner) + 1
  })

  kept_one_wish_each =
    tx.keeps_rule("dawn gives a restorer one wheel at most, which they wished for", one_wish_each)
  proved require kept_one_wish_each

  fair_draft = after.towns.all_changes(before.towns, (town_id, was, _) => {
    town = was else return true
    not is_dawn(before, after, town_id) or is_fair_draft(before, after, town_id, town.queue)
  })

  kept_fair_draft =
    tx.keeps_rule("a wheel that you'd have liked better went to someone ahead of you", fair_draft)
  proved require kept_fair_draft

  queue_in_order = after.towns.all_changes(before.towns, (town_id, was, now) => {
    (some(old_town), some(town)) = (was, now) else return true
    is_dawn(before, after, town_id)
      or town.queue == old_town.queue
      or town.queue == old_town.queue + [tx.user_id]
      or town.queue == old_town.queue.filter(id => id != tx.user_id)
  })

  kept_queue_in_order = tx.keeps_rule("nobody jumps the queue between dawns", queue_in_order)
  proved require kept_queue_in_order
}

// Each wheel in the yard that a restorer wished for went to someone ahead of them, unless they got
// one that they liked at least as much, or their rack was full.
pub fn is_fair_draft(before: State, after: State, town_id: Str, queue: [Text]) -> Bool {
  every place in 0..queue.size {
    before.rack_size(queue[place]) >= 40
      or is_content(before, after, town_id, queue[..place], queue[place])
  }
}

fn is_content(before: State, after: State, town_id: Str, ahead: [Text], restorer: Str) -> Bool {
  wishes = before.towers.get(restorer)?.wishes else return true
  every rank in 0..wishes.size {
    not before.is_in_yard(town_id, wishes[rank])
      or ahead.any(rival => was_drafted(before, after, town_id, wishes[rank], rival))
      or wishes[..rank + 1].any(liked => was_drafted(before, after, town_id, liked, restorer))
  }
}

pub fn was_drafted(before: State, after: State, town_id: Str, number: Int, by: Str) -> Bool {
  before.is_in_yard(town_id, number) and after.wheels.get((town_id, number))?.owner == by
}

// ---- Salvage and gifts ----

inline fn check_salvage(before: State, after: State, edit tx: Tx) {
  salvage_is_drafted = after.wheels.all_changes(before.wheels, (_, was, now) => {
    wheel = now else return true
    old_wheel = was else return not wheel.salvaged
    wheel.salvaged == (old_wheel.salvaged or (old_wheel.owner is none and wheel.owner is not none))
  })

  kept_salvage_is_drafted =
    tx.keeps_rule("a wheel is salvaged just if it was drafted", salvage_is_drafted)
  proved require kept_salvage_is_drafted

  // Dawn and a town's founding bring new salvage. A restorer can only pass theirs on.
  gift_is_salvage = after.wheels.all_changes(before.wheels, ((town_id, _), was, now) => {
    (none, some(wheel)) = (was, now) else return true
    if wheel.owner is not none or is_server(tx.user_id) or not before.towns.has(town_id) {
      return true
    }

    after.towns.get(town_id)?.day == wheel.ready_on
      and after.wheels.total_change(before.wheels, other => count_as_salvage(other, wheel.gear))
        == 0
  })

  kept_gift_is_salvage = tx.keeps_rule(
    "a wheel that's given to the yard arrives today, in place of a salvaged one like it",
    gift_is_salvage,
  )
  proved require kept_gift_is_salvage
}

// 1 for a wheel with these teeth that's in the yard or was drafted from it, and otherwise 0.
fn count_as_salvage(wheel: Wheel, gear: Gear) -> Int {
  if wheel.gear == gear and (wheel.owner is none or wheel.salvaged) { 1 } else { 0 }
}

// ---- Entries ----

inline fn check_entries(before: State, after: State, edit tx: Tx) {
  entry_is_own = after.towers.all_changes(before.towers, (restorer, was, now) => {
    tower = now else return true
    town = after.towns.get(tower.town) else return false
    was?.entry == tower.entry or are_loose(after, Home { restorer, tower, town }, tower.entry)
  })

  kept_entry_is_own =
    tx.keeps_rule("an entry is made of its restorer's own loose wheels", entry_is_own)
  proved require kept_entry_is_own

  entry_qualifies = after.towers.all_changes(before.towers, (_, was, now) => {
    tower = now else return true
    was?.entry == tower.entry or tower.entry.is_empty() or qualifies(after, tower)
  })

  kept_entry_qualifies =
    tx.keeps_rule("an entry fits, keeps time and has one cut wheel at most", entry_qualifies)
  proved require kept_entry_qualifies

  entered_stays = after.wheels.all_changes(before.wheels, ((town_id, number), was, now) => {
    owner = was?.owner else return true
    tower = after.towers.get(owner) else return true
    if now is some(wheel) { return wheel.seat is none or not tower.has_entered(number) }
    (before.towers.get(owner) is some(old_tower) and not old_tower.has_entered(number))
      or is_collected(before, after, (town_id, number))
  })

  kept_entered_stays =
    tx.keeps_rule("an entered wheel isn't mounted, and is only lost by winning", entered_stays)
  proved require kept_entered_stays

  entries_last = after.towns.all_changes(before.towns, (town_id, was, _) => {
    town = was else return true
    not is_dawn(before, after, town_id) or town.queue.all(restorer => {
      entry = after.towers.get(restorer)?.entry else return false
      if town.is_judging_day() {
        entry.is_empty()
      } else {
        before.towers.get(restorer)?.entry == entry
      }
    })
  })

  kept_entries_last =
    tx.keeps_rule("dawn ends an entry just when it ends its commission", entries_last)
  proved require kept_entries_last
}

// Whether the restorer has each wheel of the entry, with those teeth, and it's nowhere else.
pub fn are_loose(state: State, home: Home, entry: [Entered]) -> Bool {
  claim result == every i in 0..entry.size {
    is_loose(state, home, entry[i]) and every early in 0..i { entry[early].wheel != entry[i].wheel }
  }

  for i, entered in entry {
    if not is_loose(state, home, entered) { return false }
    if entry[..i].any(earlier => earlier.wheel == entered.wheel) { return false }
  }

  true
}

fn is_loose(state: State, home: Home, entered: Entered) -> Bool {
  state.wheels.get((home.tower.town, entered.wheel)) is some(wheel)
    and wheel.owner == home.restorer
    and wheel.gear == entered.mount.gear
    and wheel.ready_on <= home.town.day
    and wheel.seat is none
}

fn qualifies(state: State, tower: Tower) -> Bool {
  commission = state.towns.get(tower.town)?.commission else return false
  cut = tower.entry.count(each => state.wheels.get((tower.town, each.wheel))?.salvaged != true)
  cut <= 1
    and commissions.find_fault(tower.entry_mounts()) is none
    and commission.accepts(commissions.drive.turn(tower.entry_mounts()))
}

// ---- Commissions ----

inline fn check_commissions(before: State, after: State, edit tx: Tx) {
  commissions_in_turn = after.towns.all_changes(before.towns, (_, was, now) => {
    town = now else return true
    old_town = was else return town.commission is none and town.last_commission is none
    keeps_commissions_in_turn(old_town, town)
  })

  kept_commissions_in_turn = tx.keeps_rule(
    "commissions follow one another, and each is open for ten days",
    commissions_in_turn,
  )
  proved require kept_commissions_in_turn

  winner_is_collected = after.towns.all_changes(before.towns, (town_id, was, now) => {
    (some(old_town), some(town)) = (was, now) else return true
    not is_dawn(before, after, town_id)
      or not old_town.is_judging_day()
      or shows_winner(before, after, town, judging.find_winner(before, old_town))
  })

  kept_winner_is_collected =
    tx.keeps_rule("the winning clock leaves the game, and goes on record", winner_is_collected)
  proved require kept_winner_is_collected
}

// A commission stays as it is until its last day has ended. A dawn never leaves a town without one.
pub fn keeps_commissions_in_turn(was: Town, now: Town) -> Bool {
  if now.day == was.day or (was.commission is some(open) and now.day <= open.last_day) {
    return now.commission == was.commission and now.last_commission == was.last_commission
  }

  next = now.commission else return false
  next.last_day - now.day == 9
    and 2_000 <= next.cycle.millidays <= 20_000
    and (was.commission is none or now.last_commission?.commission == was.commission)
}

// Whether this change judges the restorer's entry, and pays them a prize. It's `paid_in_full` that
// says who may be paid one, so that the rules on each wheel needn't judge the entries again.
pub fn has_won(before: State, after: State, restorer: Str) -> Bool {
  before.towers.get(restorer) is some(was)
    and after.towers.get(restorer) is some(now)
    and before.towns.get(was.town) is some(town)
    and town.is_judging_day()
    and is_dawn(before, after, was.town)
    and now.earned - was.earned >= 200
}

// Whether this change removes the wheel from the entry of someone whom it pays a prize. It runs
// with the rules, which aren't told who won. Dawn's claims use `judging.is_taken_from_winner`.
fn is_collected(before: State, after: State, key: (Text, Int)) -> Bool {
  before.wheels.get(key)?.owner is some(owner)
    and before.towers.get(owner) is some(tower)
    and tower.has_entered(key.1)
    and has_won(before, after, owner)
    and not after.wheels.has(key)
}

pub fn shows_winner(before: State, after: State, town: Town, winner: Text?) -> Bool {
  restorer = winner else return town.last_commission?.winner is none
  tower = before.towers.get(restorer) else return false
  town.last_commission?.winner == Winner { tower: tower.name, mounts: tower.entry_mounts() }
    and tower.entry.all(entered => not after.wheels.has((tower.town, entered.wheel)))
}

// ---- What's true of every saved state ----

// A town has one to six towers, and each has one place in its queue. So dawn misses none.
pub spec fn queues_match_towers(state: State) -> Bool {
  every town_id: Text {
    if state.towns.row(town_id) is some(town) {
      1 <= town.queue.size <= 6 and every restorer in town.queue {
        state.towers.row(restorer)?.town == town_id and town.queue.count_of(restorer) == 1
      }
    }
  }
    and every restorer: Text {
      if state.towers.row(restorer) is some(tower) {
        state.towns.row(tower.town) is some(town) and town.queue.has(restorer)
      }
    }
}

// A wheel's owner has a tower in its town, so no wheel outlasts its tower.
pub spec fn owners_have_towers(state: State) -> Bool {
  every key: (Text, Int) {
    if state.wheels.row(key)?.owner is some(owner) { state.towers.row(owner)?.town == key.0 }
  }
}

// An entry never has a wheel that's gone, is a rival's or is in a tower.
pub spec fn entries_hold_their_wheels(state: State) -> Bool {
  every restorer: Text {
    if state.towers.row(restorer) is some(tower) {
      every entered in tower.entry {
        state.wheels.row((tower.town, entered.wheel)) is some(wheel)
          and wheel.owner == restorer
          and wheel.seat is none
      }
    }
  }
}

pub proof fn new_state_is_valid() {
  claim queues_match_towers(State {}) and owners_have_towers(State {})
  claim entries_hold_their_wheels(State {})
}
