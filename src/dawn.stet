// Dawn ends a town's day. All that it does is one change, so a crash can't leave it half done.
import server/http
import server/jobs
import server/saved_state { Tx }
import ./draft
import ./state {
  database, DiaryEntry, earned_by_dawn, Home, is_fair_draft, is_only_paid, State, Tower,
}
import ./wages
import ./works { Works }
import ./yard

const diary_days = 14

pub fn add_job(edit router: http.Router<Text>) {
  router.background(() => jobs.when_due(database, s => s.towns.times(it => it.dawn), end_day))
}

fn end_day(edit state: State, edit tx: Tx, town_id: Str) {
  claim every restorer: Text {
    had = (old state).count_owned(restorer)
    state.count_owned(restorer) == had or (state.count_owned(restorer) == had + 1 and had < 40)
  }

  claim every key: (Text, Int) {
    (was, now) = ((old state).wheels.row(key), state.wheels.row(key))
    now == was
      or (was?.owner is none
        and now?.seat is none
        and (now?.owner is none
          or (key.0 == town_id
            and was is not none
            and now?.owner is some(owner)
            and (old state).towns.row(town_id) is some(town)
            and town.queue.has(owner)
            and draft.wishes_that_count(old state, owner).has(key.1))))
  }

  claim if (old state).towns.row(town_id) is some(town) {
    is_fair_draft(old state, state, town_id, town.queue)
  }

  claim if succeeds and (old state).towns.row(town_id) is some(town) {
    every restorer in town.queue {
      state.towers.row(restorer)?.earned == earned_by_dawn(old state, restorer)
    }
  }

  var town = state.towns.get(town_id) else panic("a town whose dawn is due is there")
  if tx.now < town.next_dawn { panic("dawn only comes when it's due") }

  // Wages are worked out from the town as the day left it.
  evening = copy state
  restorers = copy town.queue
  drafted = draft.hold(edit state, town_id, edit town)
  pay_towers(edit state, evening, town_id, restorers, drafted)

  // Counting from the last dawn, and not from now, makes up the days that an outage missed.
  town.day += 1
  town.next_dawn += Duration.from_seconds(town.day_seconds)
  var rng = yard.fresh_rng()
  yard.deliver(edit state, town_id, edit town, yard.daily_count(town), edit rng)
  yard.melt_unwanted(edit state, town_id, town.day)
  state.towns.put(town_id, town)
}

fn pay_towers(
  edit state: State,
  evening: State,
  town_id: Str,
  queue: [Text],
  drafted: Map<Text, Int>,
) {
  claim every restorer: Text {
    state.towers.row(restorer) == (old state).towers.row(restorer)
      or (evening.towers.row(restorer) is some(was)
        and state.towers.row(restorer) is some(now)
        and was.town == town_id
        and is_only_paid(was, now))
  }

  claim if succeeds {
    every restorer in queue {
      state.towers.row(restorer)?.earned == earned_by_dawn(evening, restorer)
    }
  }

  for place, restorer in queue {
    invariant every paid in queue[..place] {
      state.towers.row(paid)?.earned == earned_by_dawn(evening, paid)
    }

    home = evening.home(restorer)
    if home.tower.town != town_id { panic("a town's queue has only its own restorers") }
    state.towers.put(restorer, close_books(home, evening.clock(home), drafted.get(restorer)))
  }
}

// Returns the tower with its wages paid, and its diary written up.
fn close_books(home: Home, clock: Works, drafted: Int?) -> Tower {
  spec owed = wages.for_dial(home, clock, :hours)
    + wages.for_dial(home, clock, :moon)
    + wages.for_dial(home, clock, :seasons)
  claim result.coins == home.tower.coins + owed and result.earned == home.tower.earned + owed

  due = wages.for_today(home, clock)
  total = due.hours + due.moon + due.seasons
  var tower = copy home.tower
  tower.coins += total
  tower.earned += total
  tower.diary.insert(0, DiaryEntry { day: home.town.day, wages: due, drafted })
  tower.diary.truncate(diary_days)
  tower
}
