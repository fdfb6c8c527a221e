fn mesh(a: Size, a_teeth: Teeth, b: Size, b_teeth: Teeth) -> Mesh {
  Mesh { a, a_teeth, b, b_teeth }
}

// Each shaft's turns a day when the drive makes 6, or "jammed".
fn run(shafts: Size, meshes: [Mesh]) -> Text {
  :running(rates) = solve(shafts, meshes, Rate(6, 1)) else return "jammed"
  rates.map(rate => rate.fraction()).join(" ")
}

test "a mesh reverses the direction, and an idler changes nothing else" {
  expect run(2, [mesh(0, 10, 1, 60)]) == "6/1 -1/1"
  expect run(3, [mesh(2, 60, 1, 37), mesh(1, 37, 0, 10)]) == "6/1 -60/37 1/1"
}

test "the ratios of two wheels on one shaft multiply" {
  expect run(3, [mesh(0, 8, 1, 59), mesh(1, 9, 2, 73)]) == "6/1 -48/59 432/4307"
}

test "shafts that the drive doesn't reach stand still, even in a conflicting loop" {
  expect run(4, [mesh(1, 20, 2, 20), mesh(2, 20, 3, 20), mesh(3, 20, 1, 20)]) == "6/1 0/1 0/1 0/1"
}

test "three wheels in a ring jam, and four turn" {
  expect run(3, [mesh(0, 20, 1, 20), mesh(1, 20, 2, 20), mesh(2, 20, 0, 20)]) == "jammed"
  ring = [mesh(0, 20, 1, 30), mesh(1, 30, 2, 40), mesh(2, 40, 3, 50), mesh(3, 50, 0, 20)]
  expect run(4, ring) == "6/1 -4/1 3/1 -12/5"
}

test "two meshes between the same shafts jam unless their ratios are equal" {
  expect run(2, [mesh(0, 20, 1, 40), mesh(0, 30, 1, 60)]) == "6/1 -3/1"
  expect run(2, [mesh(0, 119, 1, 120), mesh(0, 118, 1, 119)]) == "jammed"
}

test "a train too long for an Int is still exact" {
  meshes = List.filled_by(12, i => mesh(i, 11, i + 1, 113))
  expect run(13, meshes).ends_with(" 18830570260326/4334523100191686738306881")
}
