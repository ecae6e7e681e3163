// Exact fractions of a company. A stake is never rounded, since one that's a hair from the
// threshold decides whether there's any relief at all.
import big { Nat }
import ./money { Percent, Percentage }

// It's kept in its lowest terms, so equal fractions have equal parts.
pub type Fraction { numerator: Nat, denominator: Nat }

pub fn Fraction.zero() -> Fraction { Fraction { numerator: nat(0), denominator: nat(1) } }
pub fn Fraction.one() -> Fraction { Fraction { numerator: nat(1), denominator: nat(1) } }

pub fn Fraction.of(part: Int, whole: Int) -> Fraction { reduced(nat(part), nat(whole)) }

pub fn Fraction.of_percent(percent: Percent) -> Fraction {
  Fraction.of(percent.units, money.whole_units)
}

// Rounds down, so that a stake that's short of the threshold never looks as if it reached it. The
// fraction has to be at most 1.
pub fn Fraction.to_percent(self) -> Percent {
  units = quotient(@numerator.mul(nat(money.whole_units)), @denominator).to_u64()
  Percentage.units(Int(units else panic("a stake is at most the whole")))
}

pub fn Fraction.is_zero(self) -> Bool { @numerator.is_zero() }

// Returns a number below, at or above 0, as this is less than, equal to or more than `other`.
pub fn Fraction.compare(self, other: Fraction) -> Int {
  @numerator.mul(other.denominator).compare(other.numerator.mul(@denominator))
}

pub fn Fraction.plus(self, other: Fraction) -> Fraction {
  sum = @numerator.mul(other.denominator).add(other.numerator.mul(@denominator))
  reduced(sum, @denominator.mul(other.denominator))
}

pub fn Fraction.times(self, other: Fraction) -> Fraction {
  reduced(@numerator.mul(other.numerator), @denominator.mul(other.denominator))
}

// Returns 1 + self + self² + …, or none if that has no limit.
pub fn Fraction.sum_of_powers(self) -> Fraction? {
  rest = try @denominator.checked_sub(@numerator)
  if rest.is_zero() { none } else { reduced(@denominator, rest) }
}

fn nat(number: Int) -> Nat { Nat.from_u64(u64(number)) }

fn quotient(dividend: Nat, divisor: Nat) -> Nat {
  (dividend.div_rem(divisor) else panic("a denominator is never 0")).quotient
}

fn reduced(numerator: Nat, denominator: Nat) -> Fraction {
  factor = numerator.gcd(denominator)
  Fraction { numerator: quotient(numerator, factor), denominator: quotient(denominator, factor) }
}
