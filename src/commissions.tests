import ./samples { exact_entry, idle_pinion, rough_entry }

test "commissions turn either way, and their periods spread from 2 to 20 days in thousandths" {
  var rng = random.new(1)
  cycles = List.filled_by(200_000, _ => invent(edit rng, 2).cycle)
  expect 99_000 < cycles.count(cycle => cycle.direction is :clockwise) < 101_000
  periods = Set.of(cycles.map(cycle => Int(cycle.millidays))).keys()
  expect periods.min() == 2_000 and periods.max() == 20_000 and periods.size > 17_990
}

const asked = Cycle { millidays: 7_250, direction: :clockwise }

fn winner_among(entries: [List<Mount>], cycle: Cycle = asked) -> Size? {
  find_best(cycle, entries.map(mounts => merit_of(mounts)))
}

test "the truest entry wins, then the one with fewer wheels, and then the earlier" {
  (rough, exact) = (rough_entry(), exact_entry())
  padded = exact + [idle_pinion()]
  expect winner_among([]) is none and winner_among([[], []]) is none
  expect winner_among([[], rough, []]) == 1
  expect winner_among([rough, padded]) == 1 and winner_among([padded, rough]) == 0
  expect winner_among([padded, exact, exact]) == 1

  // At 7.224 days, the rough entry gains 4.8 minutes and the exact one loses 5.16.
  expect winner_among([exact, rough], Cycle { ..asked, millidays: 7_224 }) == 1
  expect winner_among([rough, exact], Cycle { ..asked, millidays: 7_225 }) == 1
}

fn merit(turns: Int, days: Int, wheels: Size = 4) -> Merit? {
  Merit { rate: Rate(turns, days), wheels }
}

test "a gain ties with an equal loss, and no difference is too small to count" {
  (direction, sign) = each((sky.Direction.clockwise, 1), (sky.Direction.anticlockwise, -1))
  cycle = Cycle { millidays: 2_000, direction }
  (fast, slow) = (merit(sign * 1_001, 2_000), merit(sign * 2_997, 6_000))
  expect find_best(cycle, [fast, slow]) == 0 and find_best(cycle, [slow, fast]) == 0

  // These two gains are the same as floats.
  truer = merit(sign * 1_001_000_000_000_000_000, 2_000_000_000_000_000_000 + 1, wheels: 40)
  expect find_best(cycle, [fast, truer]) == 1
}
