// Free help with planning: where a shaft could go, and how any wheels would run in your tower or
// in a commission's frame.
import json { Json }
import server/http { Request, SignedIn }
import server/verbs { Verbs }
import ./commissions
import ./frame { Gear, Layer, Mount, Pitch, Point, X, Y }
import ./layouts { check_fit }
import ./rate { Teeth }
import ./readings { Reading, Spin, TableReading }
import ./sky { Dial }
import ./state { database, max_wheels, State }
import ./works

pub fn add_routes(edit router: http.Router<Text>) {
  router.read("GET /spots", spots)
  router.read("POST /tower/trial", trial)
  router.read("POST /tower/entry/trial", entry_trial)
}

type Distance = Int where 1 <= it <= frame.width
data TwoShafts is http.Query { x1: X, y1: Y, r1: Distance, x2: X, y2: Y, r2: Distance }
data Spots is Json { spots: List<Point> }

// The points that are at meshing distances r1 and r2 from two shafts.
fn spots(_: SignedIn<Text>, given: TwoShafts) -> Spots {
  first = Point { x: given.x1, y: given.y1 }
  second = Point { x: given.x2, y: given.y2 }
  Spots { spots: first.ring(given.r1).filter(point => point.is_spaced(second, given.r2)) }
}

data Sketched is Json { teeth: Teeth, pitch: Pitch, x: X, y: Y, layer: Layer }
type Sketches = List<Sketched> where it.size <= max_wheels
data Sketch is Json { mounts: Sketches }

fn Sketch.to_mounts(self) -> List<Mount> {
  @mounts.map(each => Mount {
    gear: Gear { teeth: each.teeth, pitch: each.pitch },
    at: Point { x: each.x, y: each.y },
    layer: each.layer,
  })
}

// `mounts` is in the sketch's order.
pub data Outcome is Json { jam: List<Point>?, dials: List<Reading>, mounts: List<Spin> }

fn trial(caller: SignedIn<Text>, request: Request, sketch: Sketch) -> Outcome {
  database.read(request, state => run_trial(state, caller.id, sketch.to_mounts()))
}

pub fn run_trial(state: State, restorer: Str, mounts: [Mount]) -> Outcome {
  home = state.home(restorer)
  check_fit(home.tower.arbors.find_fault(mounts))
  clock = works.turn(home.tower.arbors, mounts)
  Outcome {
    jam: readings.jam(clock),
    dials: Dial.all.map(dial => readings.of_dial(home, clock, dial)),
    mounts: mounts.map(mount => readings.spin(clock.rate_at(mount.at))),
  }
}

pub data EntryOutcome is Json { jam: List<Point>?, dial: TableReading, mounts: List<Spin> }

fn entry_trial(caller: SignedIn<Text>, request: Request, sketch: Sketch) -> EntryOutcome {
  database.read(request, state => run_entry_trial(state, caller.id, sketch.to_mounts()))
}

pub fn run_entry_trial(state: State, restorer: Str, mounts: [Mount]) -> EntryOutcome {
  commission = state.home(restorer).town.open_commission()
  check_fit(commissions.find_fault(mounts))
  clock = commissions.drive.turn(mounts)
  EntryOutcome {
    jam: readings.jam(clock),
    dial: readings.of_table_clock(commission, clock),
    mounts: mounts.map(mount => readings.spin(clock.rate_at(mount.at))),
  }
}
