// Two numbers that a stake is known to lie between. They're far cheaper than its exact fraction,
// which in a ring of cross-holdings can have hundreds of digits.
import ./fraction { Fraction }
import ./money { Percent }

// A whole company, in the units of `low` and `high`.
const whole = 1_000_000_000_000_000_000

pub type Bounds { low: Int, high: Int } where 0 <= low <= high

pub const nothing = Bounds { low: 0, high: 0 }
pub const unknown = Bounds { low: 0, high: whole }
pub const everything = Bounds { low: whole, high: whole }

// Rounding up could take the sum past the whole company, which no stake exceeds.
pub fn Bounds.plus(self, other: Bounds) -> Bounds {
  Bounds { low: @low + other.low, high: min(@high + other.high, whole) }
}

pub fn Bounds.times(self, percent: Percent) -> Bounds {
  // Rounding never leaves the exact product outside the bounds.
  claim result.low * 100_000_000 <= @low * percent.units
  claim result.high * 100_000_000 >= @high * percent.units

  Bounds {
    low: @low.mul_div(percent.units, money.whole_units, :floor) else never,
    high: @high.mul_div(percent.units, money.whole_units, :ceiling) else never,
  }
}

// Returns the answer for both bounds, if it's the same.
pub fn Bounds.answer<T: Equal + Plain>(self, question: fn(Fraction) -> T) -> T? {
  lowest = question(Fraction.of(@low, whole))
  if @low == @high or question(Fraction.of(@high, whole)) == lowest { lowest } else { none }
}
