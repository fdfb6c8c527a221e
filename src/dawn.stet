// Dawn ends a town's day. All that it does is one change, so a crash can't leave it half done.
import server/http
import server/jobs
import server/saved_state { Tx }
import ./commissions { prize }
import ./draft
import ./judging
import ./runs
import ./sky { Dial }
import ./state {
  database, DiaryEntry, earned_by_dawn, has_only_dawn_changes, Home, is_fair_draft,
  keeps_commissions_in_turn, max_wheels, set_on_by_dawn, shows_winner, State, Tower, Town,
}
import ./wages
import ./works { Works }
import ./yard

const diary_days = 14

pub fn add_job(edit router: http.Router<Text>) {
  router.background(() => jobs.when_due(database, s => s.towns.times(it => it.dawn), end_day))
}

pub fn end_day(edit state: State, edit tx: Tx, town_id: Str) {
  // The rules in rules.stet are proved from these claims, so they cover every table.
  spec evening_town = (old state).towns.row(town_id)
  spec queue = evening_town?.queue else []
  spec best = if evening_town is some(was) { judging.find_winner(old state, was) } else { none }
  claim if succeeds {
    state.towns.differs_only_at((old state).towns, town_id)
      and evening_town is some(was)
      and state.towns.row(town_id) is some(now)
      and was.next_dawn <= old tx.now
      and is_next_day(was, now)
      and keeps_commissions_in_turn(was, now)
      and if was.is_judging_day() { shows_winner(old state, state, now, best) }
  }

  claim only_carries_over(old state, state, town_id, best)
  claim if succeeds {
    every restorer in queue {
      is_carried_over(old state, state, town_id, restorer, best)
        and state.towers.row(restorer)?.earned == earned_by_dawn(old state, restorer, best)
        and state.towers.row(restorer)?.set_on == set_on_by_dawn(old state, restorer)
    }
  }

  claim if best is none { draft.gains_one_at_most(old state, state, queue) }
  claim if succeeds and best is some(restorer) {
    drafts_and_wins(old state, state, queue, restorer)
  }

  claim if evening_town is some(was) { is_fair_draft(old state, state, town_id, was.queue) }
  claim every key: (Text, Int) {
    (was, now) = ((old state).wheels.row(key), state.wheels.row(key))
    now == was
      or yard.is_delivered(was, now)
      or yard.is_melted(was, now)
      or draft.grants_wish(old state, town_id, queue, key, now)
      or (best is some(restorer) and judging.is_taken_from_winner(old state, restorer, key, now))
  }

  var town = state.towns.get(town_id) else panic("a town whose dawn is due is there")
  if tx.now < town.next_dawn { panic("dawn only comes when it's due") }

  // Wages and the winner are worked out from the town as the day left it.
  evening = copy state
  restorers = copy town.queue
  winner = judging.find_winner(evening, town)
  prove winner == best
  drafted = draft.hold(edit state, town_id, edit town)
  spec after_draft = state
  carry_over_towers(edit state, evening, town_id, restorers, drafted, winner)
  var rng = yard.fresh_rng()
  judging.renew(
    edit town,
    winner.map(restorer => judging.record(evening.home(restorer).tower)),
    edit rng,
  )

  // Counting from the last dawn, and not from now, makes up the days that an outage missed.
  town.day += 1
  town.next_dawn += Duration.from_seconds(town.day_seconds)
  yard.deliver(edit state, town_id, edit town, yard.daily_count(town), edit rng)
  yard.melt_unwanted(edit state, town_id, town.day)
  state.towns.put(town_id, town)

  // The winning wheels go after the draft, so they count toward a full rack in it.
  if winner is some(restorer) {
    spec uncollected = state
    judging.collect(edit state, evening, evening.home(restorer))
    proof wins_after_draft(evening, uncollected, state, restorers, restorer)
  }

  // Nothing since the draft has changed who owns the wheels that were in the yard.
  proof stays_fair(evening, after_draft, state, town_id, restorers)
}

proof fn stays_fair(evening: State, early: State, late: State, town_id: Text, queue: [Text]) {
  require every key: (Text, Int) {
    evening.wheels.row(key)?.owner is not none
      or late.wheels.row(key)?.owner == early.wheels.row(key)?.owner
  }

  claim if is_fair_draft(evening, early, town_id, queue) {
    is_fair_draft(evening, late, town_id, queue)
  }
}

// As in any draft, each rack gains one wheel at most. The winner's then loses its entry.
spec fn drafts_and_wins(before: State, after: State, queue: [Text], winner: Text) -> Bool {
  tower = before.towers.row(winner) else return false
  every id: Text {
    had = before.capped_count(id)
    has = after.capped_count(id) + if id == winner { tower.entry.size } else { 0 }
    has == had or (has == had + 1 and had < max_wheels and queue.has(id))
  }
}

proof fn wins_after_draft(evening: State, early: State, late: State, queue: [Text], winner: Text) {
  require draft.gains_one_at_most(evening, early, queue)
  require every id: Text {
    id == winner or late.count_owned(id) == early.count_owned(id)
  }

  require evening.towers.row(winner) is some(tower)
    and late.capped_count(winner) + tower.entry.size == early.capped_count(winner)
  claim drafts_and_wins(evening, late, queue, winner)
}

spec fn is_next_day(was: Town, now: Town) -> Bool {
  now.day == was.day + 1
    and now.next_dawn == was.next_dawn + Duration.from_seconds(was.day_seconds)
    and now.day_seconds == was.day_seconds
    and now.name == was.name
    and now.sky == was.sky
    and is_permutation(now.queue, was.queue)
}

// Whether each tower is either as the evening left it, or has been carried over to the next day.
spec fn only_carries_over(evening: State, state: State, town_id: Text, winner: Text?) -> Bool {
  every restorer: Text {
    state.towers.row(restorer) == evening.towers.row(restorer)
      or is_carried_over(evening, state, town_id, restorer, winner)
  }
}

// Whether this is a tower of the town's that `carry_over` has dealt with. It has had its pay, has
// no run backdated, and has no entry left to be judged today.
spec fn is_carried_over(
  evening: State,
  state: State,
  town_id: Text,
  restorer: Text,
  winner: Text?,
) -> Bool {
  award = if winner == restorer { 200 } else { 0 }
  evening.towns.row(town_id) is some(town)
    and evening.towers.row(restorer) is some(was)
    and state.towers.row(restorer) is some(now)
    and was.town == town_id
    and has_only_dawn_changes(was, now)
    and now.rates_at_last_dawn is none
    and every dial: Dial {
      now.set_on.of(dial) == was.set_on.of(dial) or now.set_on.of(dial) == town.day
    }
    and 0 <= now.earned - was.earned - award <= 40
    and if town.is_judging_day() { now.entry.is_empty() } else { now.entry == was.entry }
}

fn carry_over_towers(
  edit state: State,
  evening: State,
  town_id: Str,
  queue: [Text],
  drafted: Map<Text, Int>,
  winner: Text?,
) {
  claim if only_carries_over(evening, old state, town_id, winner) {
    only_carries_over(evening, state, town_id, winner)
  }

  claim if succeeds {
    every restorer in queue {
      is_carried_over(evening, state, town_id, restorer, winner)
        and state.towers.row(restorer)?.earned == earned_by_dawn(evening, restorer, winner)
        and state.towers.row(restorer)?.set_on == set_on_by_dawn(evening, restorer)
    }
  }

  for restorer in queue {
    home = evening.home(restorer)
    if home.tower.town != town_id { panic("a town's queue has only its own restorers") }
    tower = carry_over(home, evening.clock(home), drafted.get(restorer), winner == restorer)
    state.towers.put(restorer, tower)
  }
}

// Returns the tower as it starts the next day, with its wages and any prize paid, the runs of
// changed dials started over, its diary written up, and a judged entry cleared.
fn carry_over(home: Home, clock: Works, drafted: Int?, has_won: Bool) -> Tower {
  spec owed = wages.for_dial(home, clock, :hours)
    + wages.for_dial(home, clock, :moon)
    + wages.for_dial(home, clock, :seasons)
    + if has_won { 200 } else { 0 }
  claim result.coins == home.tower.coins + owed and result.earned == home.tower.earned + owed
  claim has_only_dawn_changes(home.tower, result)
  claim result.set_on == runs.set_on_by_dawn(home, clock) and result.rates_at_last_dawn is none
  claim if home.town.is_judging_day() {
    result.entry.is_empty()
  } else {
    result.entry == home.tower.entry
  }

  due = wages.for_today(home, clock)
  award: Size? = if has_won { prize } else { none }
  total = due.hours + due.moon + due.seasons + (award else 0)
  var tower = copy home.tower
  tower.coins += total
  tower.earned += total
  tower.set_on = runs.set_on_by_dawn(home, clock)
  tower.rates_at_last_dawn = none
  tower.diary.insert(0, DiaryEntry { day: home.town.day, wages: due, drafted, prize: award })
  tower.diary.truncate(diary_days)
  if home.town.is_judging_day() { tower.entry.clear() }
  tower
}
