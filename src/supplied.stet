// What a group's input says, in the terms that claims use. None of this runs. It's written from
// NOTES.md, and kept apart from the code that it judges.
import time { Date }
import ./group { CheckedGroup, Company, Compensation, Period, ProfitCap, Years }
import ./membership { qualify_on }
import ./money { Money, Percent }

pub spec data SuppliedProfit { company: Company, period: Period }

pub spec data SuppliedLoss { company: Company, from: Date, to: Date, amount: Money, expires: Date? }

// Each period whose result is above zero, in the order of the input.
pub spec fn profits(companies: [Company]) -> [SuppliedProfit] {
  companies.flat_map(company => profits_of(company))
}

pub spec fn profits_of(company: Company) -> [SuppliedProfit] {
  company.periods
    .filter(period => period.result > 0)
    .map(period => SuppliedProfit { company, period })
}

// Each company's losses brought forward, and then its periods whose result is below zero.
pub spec fn losses(companies: [Company]) -> [SuppliedLoss] {
  companies.flat_map(company => losses_of(company))
}

pub spec fn losses_of(company: Company) -> [SuppliedLoss] {
  company.brought_forward.map(loss => {
    SuppliedLoss {
      company,
      from: loss.from,
      to: loss.to,
      amount: loss.amount,
      expires: loss.expires,
    }
  })
    + company.periods.filter(period => period.result < 0).map(period => {
      SuppliedLoss {
        company,
        from: period.from,
        to: period.to,
        amount: -period.result,
        expires: none,
      }
    })
}

// Whether `expires` is the last day whose profit a loss may relieve: the day that was given for it,
// or else the same day whole years later. A month's last day stays a month's last day.
pub spec fn is_expiry(expires: Date?, loss: SuppliedLoss, life: Years?) -> Bool {
  if loss.expires is not none {
    expires == loss.expires
  } else {
    is_years_after(expires, loss.to, life)
  }
}

pub spec fn is_years_after(later: Date?, date: Date, life: Years?) -> Bool {
  years = life else return later is none
  end = later else return date.year + years > 9999
  is_month_end = date.day == time.month_length(date.year, date.month)
  end.year == date.year + years
    and end.month == date.month
    and end.day == if is_month_end { time.month_length(end.year, end.month) } else { date.day }
}

// What's left of a loss expires if its own company's periods reach its expiry date, or if any
// company has a period that begins after that date.
pub spec fn lapses(companies: [Company], own: Company, expires: Date?) -> Bool {
  date = expires else return false
  (any period in own.periods { date <= period.to }) or has_period_after(companies, date)
}

pub spec fn has_period_after(companies: [Company], date: Date) -> Bool {
  any company in companies {
    any period in company.periods { date < period.from }
  }
}

// The most cents of a period's profit that may be relieved: the allowance for its days, and a
// percentage of the rest, each rounded down.
pub spec fn cap_in_cents(profit: Money, from: Date, to: Date, cap: ProfitCap) -> Int {
  opaque
  day_count = to.day_number() - from.day_number() + 1 - leap_days(from, to)
  allowance = min(cap.yearly_allowance.units * day_count / 365, profit.units)
  allowance + percent_in_cents(profit.units - allowance, cap.percent)
}

// How many times 29 February falls from `from` to `to`.
pub spec fn leap_days(from: Date, to: Date) -> Int {
  opaque
  range_list(from.year, to.year + 1).count(year => {
    time.month_length(year, 2) == 29
      and (year > from.year or from.month <= 2)
      and (year < to.year or to.month > 2 or (to.month == 2 and to.day == 29))
  })
}

// The cents by which a row may be over what its runs of days hold. Filed relief may be less than 6
// over their exact shares, and a rounded share is less than 1 under.
pub spec fn rounding_in_cents(has_filed: Bool, run_count: Int) -> Int {
  if has_filed { 6 * run_count } else { 0 }
}

// Rounds down.
pub spec fn percent_in_cents(cents: Int, percent: Percent) -> Int {
  opaque
  cents * percent.units / 100_000_000
}

// What a company pays for `amount` of another's loss, which it sets against a profit at `tax_rate`.
pub spec fn price_in_cents(amount: Money, tax_rate: Percent, terms: Compensation) -> Int {
  match terms {
    :tax_saved => percent_in_cents(amount.units, tax_rate)
    :percent_of_loss(percent) => percent_in_cents(amount.units, percent)
  }
}

// A loss, by its company's position, the dates on which it arose and its expiry.
pub spec data DatedLoss { company: Int, from: Date, to: Date, expires: Date? }

// Whether the rules let a loss relieve any of the profit that `taker` earned on `day`.
pub spec fn may_relieve_on(group: CheckedGroup, loss: DatedLoss, taker: Int, day: Int) -> Bool {
  opaque
  giver = group.companies.get(loss.company) else return false
  qualify_on(group, loss.company, taker, day)
    and (any period in giver.periods { period.from.day_number() <= day <= period.to.day_number() })
    and loss.from.day_number() <= day
    and not (loss.expires is some(expires) and expires.day_number() < day)
    and (day <= loss.to.day_number() or may_carry(group, loss, taker))
}

pub spec fn may_carry(group: CheckedGroup, loss: DatedLoss, taker: Int) -> Bool {
  match group.rules.carried_losses {
    :not_shared => loss.company == taker
    :same_group => any day in loss.from.day_number()..=loss.to.day_number() {
      qualify_on(group, loss.company, taker, day)
    }
    :any_group => true
  }
}
