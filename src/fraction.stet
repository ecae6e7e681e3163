// Exact fractions of a company. A stake is never rounded, since one that's a hair from the
// threshold decides whether there's any relief at all.
import big { Integer, Nat }
import ./money { Percent, Percentage }

// It's kept in its lowest terms, so equal fractions have equal parts.
pub type Fraction { numerator: Nat, denominator: Nat }

pub fn Fraction.zero() -> Fraction { Fraction { numerator: nat(0), denominator: nat(1) } }
pub fn Fraction.one() -> Fraction { Fraction { numerator: nat(1), denominator: nat(1) } }

pub fn Fraction.of(part: Int, whole: Int) -> Fraction { reduced(nat(part), nat(whole)) }

pub fn Fraction.of_percent(percent: Percent) -> Fraction {
  Fraction.of(percent.units, money.whole_units)
}

// Rounds down, so that a stake that's short of the threshold never looks as if it reached it. The
// fraction has to be at most 1.
pub fn Fraction.to_percent(self) -> Percent {
  units = quotient(@numerator.mul(nat(money.whole_units)), @denominator).to_u64()
  Percentage.units(Int(units else panic("a stake is at most the whole")))
}

// Returns a number below, at or above 0, as this is less than, equal to or more than `other`.
pub fn Fraction.compare(self, other: Fraction) -> Int {
  @numerator.mul(other.denominator).compare(other.numerator.mul(@denominator))
}

pub fn Fraction.plus(self, other: Fraction) -> Fraction {
  sum = @numerator.mul(other.denominator).add(other.numerator.mul(@denominator))
  reduced(sum, @denominator.mul(other.denominator))
}

pub fn Fraction.times(self, factor: Int) -> Fraction {
  reduced(@numerator.mul(nat(factor)), @denominator)
}

// The unknowns, each multiplied by its weight, add up to the total.
pub data Equation { weights: List<Int>, total: Fraction }

// Solves for unknowns that aren't negative, taking the nth from the nth equation. Returns none if
// one of them drops out of its equation.
//
// Reducing a fraction at each step would take most of the time. So this is Bareiss's elimination,
// which stays in whole numbers, and whose divisions are all exact.
pub fn solve(equations: [Equation]) -> List<Fraction>? {
  var common = nat(1)
  for equation in equations {
    common = common.mul(reduced(common, equation.total.denominator).denominator)
  }

  // Each row ends with its total, over the common denominator.
  var rows = equations.map(equation => {
    total = equation.total.numerator.mul(quotient(common, equation.total.denominator))
    equation.weights.map(Integer.from_int) + [total.to_integer()]
  })

  determinant = try eliminate(edit rows)
  var numerators = List.filled(rows.size, Integer.from_int(0))
  for at, row in reverse rows {
    var rest = row[rows.size].mul(determinant)
    for later in at + 1..rows.size { rest = rest.sub(row[later].mul(numerators[later])) }
    numerators[at] = (try rest.div_rem_floor(row[at])).quotient
  }

  denominator = common.mul(determinant.magnitude)
  numerators.map(numerator => reduced(numerator.magnitude, denominator))
}

// Takes each row's unknown out of the rows after it, and returns the determinant.
fn eliminate(edit rows: List<List<Integer>>) -> Integer? {
  var divisor = Integer.from_int(1)
  for at in 0..rows.size {
    pivot = copy rows[at]
    for edit row in rows[at + 1..] {
      factor = replace(edit row[at], Integer.from_int(0))
      for column in at + 1..row.size {
        if factor.is_zero() and row[column].is_zero() { continue }
        crossed = row[column].mul(pivot[at]).sub(factor.mul(pivot[column]))
        row[column] = (try crossed.div_rem_floor(divisor)).quotient
      }
    }

    divisor = pivot[at]
  }

  divisor
}

fn nat(number: Int) -> Nat { Nat.from_u64(u64(number)) }

fn quotient(dividend: Nat, divisor: Nat) -> Nat {
  (dividend.div_rem(divisor) else panic("a denominator is never 0")).quotient
}

fn reduced(numerator: Nat, denominator: Nat) -> Fraction {
  factor = numerator.gcd(denominator)
  Fraction { numerator: quotient(numerator, factor), denominator: quotient(denominator, factor) }
}
