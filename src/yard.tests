test "a quarter of the salvage is coarse, two fifths are pinions, and every size turns up" {
  var rng = random.new(1)
  gears = List.filled_by(20_000, _ => salvage(edit rng))
  expect 4_700 < gears.count(gear => gear.pitch is :coarse) < 5_300
  expect 7_700 < gears.count(gear => gear.teeth < 20) < 8_300

  (pitch, largest) = each((frame.Pitch.fine, 120), (frame.Pitch.coarse, 72))
  sizes = Set.of(gears.filter(gear => gear.pitch == pitch).map(gear => Int(gear.teeth)))
  expect sizes.keys().sorted() == List.filled_by(largest - 7, i => 8 + i)
}
