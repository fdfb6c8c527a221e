// Dawn ends a town's day. All that it does is one change, so a crash can't leave it half done.
import random { Rng }
import server/http
import server/jobs
import server/saved_state { Tx }
import ./draft
import ./state { database, DiaryEntry, State }
import ./wages
import ./yard

const diary_days = 14

pub fn add_job(edit router: http.Router<Text>) {
  router.background(() => jobs.when_due(database, s => s.towns.times(it => it.dawn), on_dawn))
}

fn on_dawn(edit state: State, edit tx: Tx, town_id: Str) {
  var rng = yard.fresh_rng()
  end_day(edit state, town_id, tx.now, edit rng)
}

pub fn end_day(edit state: State, town_id: Str, now: Moment, edit rng: Rng) {
  var town = state.towns.get(town_id) else panic("a town whose dawn is due is there")
  if now < town.next_dawn { panic("dawn only comes when it's due") }

  drafted = draft.hold(edit state, town_id, edit town)
  for restorer in town.queue { close_books(edit state, restorer, drafted.get(restorer)) }

  // Counting from the last dawn, and not from now, makes up the days that an outage missed.
  town.day += 1
  town.next_dawn += Duration.from_seconds(town.day_seconds)
  yard.melt_unwanted(edit state, town_id, town.day)
  yard.deliver(edit state, town_id, edit town, yard.daily_count(town), edit rng)
  state.towns.put(town_id, town)
}

// Pays a tower, and writes up its diary.
fn close_books(edit state: State, restorer: Str, drafted: Int?) {
  var home = state.home(restorer)
  due = wages.for_today(home, state.clock(home))
  total = due.hours + due.moon + due.seasons
  home.tower.coins += total
  home.tower.earned += total
  home.tower.diary.insert(0, DiaryEntry { day: home.town.day, wages: due, drafted })
  home.tower.diary.truncate(diary_days)
  state.towers.put(restorer, home.tower)
}
