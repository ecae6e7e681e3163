// Exact amounts and percentages, and how an amount is spread over the days of its period.
import ./days { Span }

pub type Money = Decimal(2)
pub type Amount = Money where it >= 0

pub type Percentage = Decimal(6)
pub type Percent = Percentage where 0 <= it <= 100

// The `units` of 100%.
pub const whole_units = 100_000_000

// Rounds down.
pub fn percent_of(amount: Amount, percent: Percent) -> Amount {
  claim result <= amount
  claim result.units == amount.units * percent.units / 100_000_000

  Money.units(amount.units.mul_div(percent.units, whole_units, :floor) else never)
}

// Returns the part of `amount` that falls on `part`, when it's spread evenly over `period`. It's
// the running total that's rounded, so no cent is lost or gained however a period is cut up.
pub fn apportion(amount: Amount, period: Span, part: Span) -> Amount {
  claim result.units == share_in_cents(amount, period.first, period.last, part.first, part.last)

  shared_days = period.overlap(part) else return 0
  by_end = accrued(amount, shared_days.last + 1 - period.first, period.day_count())
  by_start = accrued(amount, shared_days.first - period.first, period.day_count())
  by_end - by_start
}

// The part of an amount that's spread from `start` to `end` which falls from `first` to `last`.
pub spec fn share_in_cents(amount: Money, start: Int, end: Int, first: Int, last: Int) -> Int {
  cents_by(amount, start, end, last) - cents_by(amount, start, end, first - 1)
}

pub spec fn shares_in_cents(amount: Money, period: Span, parts: [Span]) -> Int {
  parts.sum(part => share_in_cents(amount, period.first, period.last, part.first, part.last))
}

// The running total at the end of `day`, rounded down.
pub spec fn cents_by(amount: Money, start: Int, end: Int, day: Int) -> Int {
  opaque
  if day < start {
    0
  } else if day >= end {
    amount.units
  } else {
    amount.units * (day + 1 - start) / (end + 1 - start)
  }
}

pub proof fn running_total_rises(amount: Amount, period: Span, earlier: Int, later: Int) {
  require earlier <= later

  claim cents_by(amount, period.first, period.last, earlier)
    <= cents_by(amount, period.first, period.last, later)
}

fn accrued(amount: Amount, days_gone: Int, day_count: Int) -> Amount {
  require 0 <= days_gone <= day_count, day_count >= 1

  Money.units(amount.units.mul_div(days_gone, day_count, :floor) else never)
}

// A part's share is less than a cent from its exact share by days.
pub proof fn shares_are_by_days(amount: Amount, period: Span, part: Span) {
  require period.covers(part)

  spec cents = apportion(amount, period, part).units

  claim (cents - 1) * period.day_count() < amount.units * part.day_count()
  claim (cents + 1) * period.day_count() > amount.units * part.day_count()
}

// A whole period gets the whole amount, and cutting a part in two doesn't change what it gets.
pub proof fn shares_add_up(amount: Amount, period: Span, left: Span, right: Span) {
  require left.last + 1 == right.first

  claim apportion(amount, period, period) == amount
  claim apportion(amount, period, left) + apportion(amount, period, right)
    == apportion(amount, period, Span { first: left.first, last: right.last })
}
