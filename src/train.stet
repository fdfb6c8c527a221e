// How shafts turn, given which wheels mesh. Shafts are numbered from 0, and shaft 0 is the drive.
import ./rate { Rate, Teeth, one_settles_other, roll_together, same }

// A wheel on shaft `a` meshes with one on shaft `b`.
pub data Mesh { a: Size, a_teeth: Teeth, b: Size, b_teeth: Teeth }

// Each shaft's rate, or else a mesh that closes a loop whose ratios conflict.
pub type Motion = running(List<Rate>) | jammed(Mesh)

pub spec fn obeys(rates: [Rate], mesh: Mesh) -> Bool {
  mesh.a < rates.size
    and mesh.b < rates.size
    and roll_together(rates[mesh.a], mesh.a_teeth, rates[mesh.b], mesh.b_teeth)
}

// Whether the shafts could turn at these rates: the drive keeps its own, and no tooth slips.
pub spec fn is_possible(rates: [Rate], shafts: Int, meshes: [Mesh], drive: Rate) -> Bool {
  rates.size == shafts
    and shafts > 0
    and same(rates[0], drive)
    and every mesh in meshes { obeys(rates, mesh) }
}

// Whether the drive leaves this shaft no choice but to turn at `rate`.
pub spec fn is_forced(shaft: Int, rate: Rate, shafts: Int, meshes: [Mesh], drive: Rate) -> Bool {
  0 <= shaft < shafts and every rates: List<Rate> {
    if is_possible(rates, shafts, meshes, drive) { same(rates[shaft], rate) }
  }
}

pub fn solve(shafts: Size, meshes: [Mesh], drive: Rate) -> Motion {
  require shafts > 0, not drive.is_still()
  require meshes.all(mesh => mesh.a < shafts and mesh.b < shafts)

  // A running clock obeys every mesh, and no shaft turns unless the drive makes it.
  claim if result is :running(rates) {
    is_possible(rates, shafts, meshes, drive) and every shaft in 0..shafts {
      rates[shaft].is_still() or is_forced(shaft, rates[shaft], shafts, meshes, drive)
    }
  }

  // A clock is only jammed if there's no way at all for it to turn.
  claim if result is :jammed(_) {
    every rates: List<Rate> { not is_possible(rates, shafts, meshes, drive) }
  }

  var rates = List.filled(shafts, Rate(0, 1))
  rates[0] = drive

  // Each round starts one more shaft turning.
  loop {
    invariant rates.size == shafts and same(rates[0], drive) and not rates[0].is_still()
    invariant every shaft in 0..shafts {
      rates[shaft].is_still() or is_forced(shaft, rates[shaft], shafts, meshes, drive)
    }

    mesh = meshes.first_where(mesh => slips(rates, mesh)) else return :running(rates)
    if rates[mesh.b].is_still() {
      driven = rates[mesh.a].through(mesh.a_teeth, mesh.b_teeth)
      proof force_crosses(mesh, rates[mesh.a], driven, shafts, meshes, drive)
      rates[mesh.b] = driven
    } else if rates[mesh.a].is_still() {
      driven = rates[mesh.b].through(mesh.b_teeth, mesh.a_teeth)
      proof force_crosses(mesh, driven, rates[mesh.b], shafts, meshes, drive)
      rates[mesh.a] = driven
    } else {
      proof conflict_jams(mesh, rates[mesh.a], rates[mesh.b], shafts, meshes, drive)
      return :jammed(mesh)
    }
  }
}

fn slips(rates: [Rate], mesh: Mesh) -> Bool {
  require mesh.a < rates.size, mesh.b < rates.size
  claim result == not obeys(rates, mesh)

  not rates[mesh.a].through(mesh.a_teeth, mesh.b_teeth).equals(rates[mesh.b])
}

proof fn force_crosses(mesh: Mesh, a: Rate, b: Rate, shafts: Size, meshes: [Mesh], drive: Rate) {
  require meshes.has(mesh), mesh.a < shafts, mesh.b < shafts
  require roll_together(a, mesh.a_teeth, b, mesh.b_teeth)
  claim is_forced(mesh.a, a, shafts, meshes, drive) == is_forced(mesh.b, b, shafts, meshes, drive)

  prove every rates: List<Rate> {
    if is_possible(rates, shafts, meshes, drive) {
      same(rates[mesh.a], a) == same(rates[mesh.b], b)
    }
  } by {
    if is_possible(rates, shafts, meshes, drive) {
      if same(rates[mesh.a], a) {
        one_settles_other(a, b, rates[mesh.a], rates[mesh.b], mesh.a_teeth, mesh.b_teeth)
      }

      if same(rates[mesh.b], b) {
        one_settles_other(b, a, rates[mesh.b], rates[mesh.a], mesh.b_teeth, mesh.a_teeth)
      }
    }
  }
}

proof fn conflict_jams(mesh: Mesh, a: Rate, b: Rate, shafts: Size, meshes: [Mesh], drive: Rate) {
  require meshes.has(mesh), not roll_together(a, mesh.a_teeth, b, mesh.b_teeth)
  require is_forced(mesh.a, a, shafts, meshes, drive), is_forced(mesh.b, b, shafts, meshes, drive)
  claim every rates: List<Rate> { not is_possible(rates, shafts, meshes, drive) } by {
    if is_possible(rates, shafts, meshes, drive) {
      one_settles_other(rates[mesh.a], rates[mesh.b], a, b, mesh.a_teeth, mesh.b_teeth)
    }
  }
}
