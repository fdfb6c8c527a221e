// Exact rates of turning. A long train of wheels outgrows an Int, so these use big integers.
import big { Integer }
import server/store

pub type Teeth = Int where 8 <= it <= 120

// So many turns in so many days. Clockwise is positive, and the fraction needn't be in its lowest
// terms.
pub type Rate { pub readonly turns: Integer, pub readonly days: Integer }
  claim @days.sign() > 0  // Unlike `value`, this can be tested when a saved rate is read.

pub Rate is store.Row

pub fn Rate.new(turns: Int, days: Int) -> Rate {
  require days > 0
  claim result.turns.value() == turns and result.days.value() == days

  Rate { turns: Integer.from_int(turns), days: Integer.from_int(days) }
}

pub spec fn same(a: Rate, b: Rate) -> Bool {
  a.turns.value() * b.days.value() == b.turns.value() * a.days.value()
}

// The law of two wheels in mesh: as many teeth of each go by in a day, in opposite directions.
pub spec fn roll_together(a: Rate, a_teeth: Int, b: Rate, b_teeth: Int) -> Bool {
  a.turns.value() * a_teeth * b.days.value() == -(b.turns.value() * b_teeth * a.days.value())
}

pub fn Rate.is_still(self) -> Bool {
  claim result == (@turns.value() == 0)

  @turns.is_zero()
}

pub fn Rate.equals(self, other: Rate) -> Bool {
  claim result == same(self, other)

  @turns.mul(other.days).compare(other.turns.mul(@days)) == 0
}

// The rate of a wheel of `driven` teeth, in mesh with one of `driver` teeth that turns at this
// rate.
pub fn Rate.through(self, driver: Teeth, driven: Teeth) -> Rate {
  claim roll_together(self, driver, result, driven)
  claim result.is_still() == @is_still()

  Rate { turns: @turns.mul_int(-driver), days: @days.mul_int(driven) }
}

// In a mesh, one wheel's rate settles the other's.
pub proof fn one_settles_other(
  a: Rate,
  b: Rate,
  a2: Rate,
  b2: Rate,
  a_teeth: Teeth,
  b_teeth: Teeth,
) {
  require roll_together(a, a_teeth, b, b_teeth), same(a2, a)
  claim roll_together(a2, a_teeth, b2, b_teeth) == same(b2, b)

  prove roll_together(a2, a_teeth, b, b_teeth)

  if roll_together(a2, a_teeth, b2, b_teeth) {
    cancel(
      b2.turns.value() * b.days.value(),
      b.turns.value() * b2.days.value(),
      b_teeth * a2.days.value(),
    )
  }
}

proof fn cancel(x: Int, y: Int, factor: Int) {
  require factor > 0, x * factor == y * factor
  claim x == y
}

// The fraction in its lowest terms, such as "-8/243".
pub fn Rate.fraction(self) -> Text {
  common = @turns.magnitude.gcd(@days.magnitude).to_integer()
  "{divide(@turns, common)}/{divide(@days, common)}"
}

fn divide(number: Integer, factor: Integer) -> Integer {
  number.div_rem_truncated(factor)?.quotient else panic("a factor of `days` isn't zero")
}

expect Rate(6, 1).through(20, 45).fraction() == "-8/3"
expect Rate(0, 7).fraction() == "0/1"
expect Rate(2, 4).equals(Rate(1, 2)) and not Rate(-1, 2).equals(Rate(1, 2))
