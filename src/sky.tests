const day = Cycle { millidays: 1_000, direction: :clockwise }
const month = Cycle { millidays: 29_531, direction: :anticlockwise }

// The rate of a dial that follows this cycle exactly.
fn Cycle.rate(self) -> Rate { Rate(1_000 * @direction.sign(), @millidays) }

test "a true dial earns more after 7, 30 and 100 days" {
  wages = [0, 1, 6, 7, 29, 30, 99, 100, 1_000_000].map(n => wage(:moon, month, month.rate(), n))
  expect wages == [0, 3, 3, 6, 6, 9, 9, 12, 12]
  expect wage(:hours, day, day.rate(), 1) == 2 and wage(:seasons, month, month.rate(), 1) == 5
}

test "a dial that gains or loses a minute a day is paid until its slack is used up" {
  rate = Rate(each(1_439, 1_441), 1_440)
  (dial, last_day) = each((Dial.hours, 10), (Dial.moon, 30), (Dial.seasons, 60))
  expect wage(dial, day, rate, last_day) > 0 and wage(dial, day, rate, last_day + 1) == 0
}

test "a moon of 29 and a half days is paid for 19 days" {
  rate = Rate(-2, 59)
  expect minutes_ahead(month, rate, 1).to_fixed(3) == "1.513"
  expect [0, 19, 20].map(days => minutes_ahead(month, rate, days).to_fixed(1))
    == ["0.0", "28.8", "30.3"]
  expect wage(:moon, month, rate, 19) == 6 and wage(:moon, month, rate, 20) == 0
}

test "a dial that's only right at dawn earns nothing" {
  expect wage(:hours, day, Rate(each(-1, 0, 2), 1), 1) == 0
}

test "a sky can be invented from any seed" (seed: Int) {
  var rng = random.new(seed)
  sky = invent(edit rng)
  expect sky.cycle(:hours) == day and sky.moon.millidays * 4 < sky.seasons.millidays
  expect 17_000 <= sky.moon.millidays <= 37_000 and 150_000 <= sky.seasons.millidays <= 400_000
}
