test "commissions turn either way, and their periods spread from 2 to 20 days in thousandths" {
  var rng = random.new(1)
  cycles = List.filled_by(200_000, _ => invent(edit rng, 2).cycle)
  expect 99_000 < cycles.count(cycle => cycle.direction is :clockwise) < 101_000
  periods = Set.of(cycles.map(cycle => Int(cycle.millidays))).keys()
  expect periods.min() == 2_000 and periods.max() == 20_000 and periods.size > 17_990
}
