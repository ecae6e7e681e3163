// A group's losses and profits, with the jurisdiction's limits worked out for each.
import time { Date }
import ./days { Span }
import ./group { CheckedGroup, Company, CompanyId, Period, ProfitCap, Rules, Years, starting_loss }
import ./membership { Membership }
import ./money { Amount, Money, Percent }
import ./supplied { SuppliedLoss, SuppliedProfit }

pub data Loss {
  company: CompanyId,
  days: Span,  // when it arose
  amount: Amount,
  expires: Date?,  // the last day whose profit it may relieve
  // Whether it expires too soon for a later run to use it, so that none can be carried.
  lapses: Bool,
}

pub data Profit {
  company: CompanyId,
  days: Span,
  amount: Amount,
  tax_rate: Percent,
  relief_cap: Amount,  // It's 0 at a rate of 0%, where relief would spend a loss and save nothing.
  is_closed: Bool,
  keep_taxable: Amount,  // Unlike the cap, it only limits new relief. It may exceed the profit.
}

// Positions in `Accounts.losses`, `Accounts.profits` and `Accounts.stretches`.
pub type LossId = Size
pub type ProfitId = Size
pub type StretchId = Size

pub type Accounts {
  pub readonly rules: Rules,
  pub readonly membership: Membership,
  pub readonly losses: List<Loss>,
  pub readonly profits: List<Profit>,
  pub readonly names: List<Text>,          // by company
  pub readonly periods: List<List<Span>>,  // by company
  // The calendar, cut wherever a period, a loss's life, an era of membership or a filed entry
  // begins or ends. All the days of a stretch are alike, so relief is worked out by stretches.
  pub readonly stretches: List<Span>,
}
  // No day is in two stretches.
  claim days.are_in_order(@stretches)
  // Every day is in a stretch, and each loss arose over whole stretches.
  claim days.are_all_of(@stretches, days.all_time)
  claim every loss in @losses {
    every stretch in @stretches { loss.days.covers(stretch) or not loss.days.overlaps(stretch) }
  }
  // A cap never allows more relief than there is profit.
  claim every profit in @profits { profit.relief_cap <= profit.amount }

// Whether these are the losses that were supplied, in the same order.
pub spec fn are_losses(group: CheckedGroup, losses: [Loss], given: [SuppliedLoss]) -> Bool {
  losses.size == given.size and every at, loss in losses { is_loss(group, loss, given[at]) }
}

pub spec fn is_loss(group: CheckedGroup, loss: Loss, given: SuppliedLoss) -> Bool {
  group.companies.get(loss.company) == given.company
    and loss.days.from() == given.from
    and loss.days.to() == given.to
    and loss.amount == given.amount
    and supplied.is_expiry(loss.expires, given, group.rules.carry_forward_years)
    and loss.lapses == supplied.lapses(group.companies, given.company, loss.expires)
}

pub spec fn are_profits(group: CheckedGroup, profits: [Profit], given: [SuppliedProfit]) -> Bool {
  profits.size == given.size and every at, profit in profits { is_profit(group, profit, given[at]) }
}

pub spec fn is_profit(group: CheckedGroup, profit: Profit, given: SuppliedProfit) -> Bool {
  cap = supplied.cap_in_cents(
    profit.amount, given.period.from, given.period.to, group.rules.profit_cap,
  )
  group.companies.get(profit.company) == given.company
    and profit.days.from() == given.period.from
    and profit.days.to() == given.period.to
    and profit.amount == given.period.result
    and profit.tax_rate == given.period.tax_rate
    and profit.is_closed == given.period.closed
    and profit.keep_taxable == given.period.keep_taxable
    and profit.relief_cap.units <= cap
    and profit.relief_cap.units == if given.period.tax_rate == 0 { 0 } else { cap }
}

// Whether the accounts have the group's own rules, periods and membership.
pub spec fn are_for(accounts: Accounts, group: CheckedGroup) -> Bool {
  accounts.rules == group.rules
    and accounts.periods
      == group.companies.map(company => company.periods.map(period => period.days()))
    and every era in accounts.membership.eras { membership.is_traced(group, era) }
}

pub fn Accounts.of(group: CheckedGroup) -> Accounts {
  claim are_for(result, group)
  claim are_losses(group, result.losses, supplied.losses(group.companies))
  claim are_profits(group, result.profits, supplied.profits(group.companies))
  claim result.losses.sum(loss => loss.amount)
    == group.companies.sum(company => starting_loss(company))

  latest = latest_start(group.companies)
  var losses = List<Loss>(), profits = List<Profit>()
  for id in 0..group.companies.size {
    invariant are_losses(group, losses, supplied.losses(group.companies[..id]))

    losses.append(losses_of(group, id, latest))
    profits.append(profits_of(group, id))
  }

  periods = group.companies.map(company => company.periods.map(period => period.days()))
  dated = periods.flat_map(spans => spans) + losses.map(loss => loss.days)
  members = Membership.of(group, days.extent(dated) else days.all_time)
  boundaries = members.eras.map(era => era.days)
    + dated
    + losses.map(loss => loss.life())
    + Set.of(group.filed.flat_map(entry => [entry.days.span(), entry.loss_days()])).keys()
  stretches = days.all_time.cut_by(boundaries)
  names = group.companies.map(company => Text(company.name))
  Accounts { rules: group.rules, membership: members, losses, profits, names, periods, stretches }
}

// Returns the stretches that make up one of the periods.
pub fn Accounts.stretches_in(self, period: Span) -> List<Span> {
  @stretches.filter(stretch => period.covers(stretch))
}

// The days from when a loss began to arise until it expires.
pub fn Loss.life(self) -> Span { Span.between(@days.from(), @expires else days.all_time.to()) }

// The latest day on which any company's period begins.
fn latest_start(companies: [Company]) -> Date? {
  claim is_latest_start(result, companies)

  companies.flat_map(company => company.periods.map(period => period.from)).max()
}

spec fn is_latest_start(latest: Date?, companies: [Company]) -> Bool {
  every date: Date {
    (latest is some(start) and date < start) == supplied.has_period_after(companies, date)
  }
}

fn losses_of(group: CheckedGroup, id: CompanyId, latest: Date?) -> List<Loss> {
  proved require is_latest_start(latest, group.companies)

  claim are_losses(group, result, supplied.losses_of(group.companies[id]))
  claim result.sum(loss => loss.amount) == starting_loss(group.companies[id])

  (company, life) = (group.companies[id], group.rules.carry_forward_years)
  brought_forward = company.brought_forward.map(loss => {
    expires = loss.expires else expiry(loss.to, life)
    lapses = has_run_out(company, expires, latest)
    Loss { company: id, days: loss.days(), amount: loss.amount, expires, lapses }
  })

  brought_forward + company.periods.filter(period => period.result < 0).map(period => {
    expires = expiry(period.to, life)
    lapses = has_run_out(company, expires, latest)
    Loss { company: id, days: period.days(), amount: -period.result, expires, lapses }
  })
}

// A company that was sold or went dormant has no later periods, so the group's latest counts too.
fn has_run_out(company: Company, expires: Date?, latest: Date?) -> Bool {
  date = expires else return false
  company.periods.any(period => period.to >= date) or (latest is some(start) and date < start)
}

// A month's end stays a month's end, so that a leap day isn't lost. A loss that would outlast the
// year 9999 outlasts every period that can be given, so it never expires.
fn expiry(period_end: Date, life: Years?) -> Date? {
  claim supplied.is_years_after(result, period_end, life)

  months = try (try life).checked_mul(12)
  date = try period_end.plus_months(months)
  if period_end == period_end.year_month().last_day() { date.year_month().last_day() } else { date }
}

fn profits_of(group: CheckedGroup, id: CompanyId) -> List<Profit> {
  claim are_profits(group, result, supplied.profits_of(group.companies[id]))
  claim every profit in result { profit.relief_cap <= profit.amount }

  group.companies[id].periods
    .filter(period => period.result > 0)
    .map(period => profit_of(group, id, period))
}

fn profit_of(group: CheckedGroup, id: CompanyId, period: Period) -> Profit {
  claim if id < group.companies.size {
    is_profit(group, result, SuppliedProfit { company: group.companies[id], period })
  }

  claim result.relief_cap <= result.amount

  cap = relief_cap(period.result, period.days(), group.rules.profit_cap)
  Profit {
    company: id,
    days: period.days(),
    amount: period.result,
    tax_rate: period.tax_rate,
    relief_cap: if period.tax_rate == 0 { 0 } else { cap },
    is_closed: period.closed,
    keep_taxable: period.keep_taxable,
  }
}

// A period that isn't a year long gets its share of the yearly allowance, by days. Leap days
// aren't counted, so the shares of any twelve months add up to one allowance.
fn relief_cap(profit: Amount, period: Span, cap: ProfitCap) -> Amount {
  claim result <= profit
  claim result.units == supplied.cap_in_cents(profit, period.from(), period.to(), cap)

  day_count = period.day_count() - leap_days(period.from(), period.to())
  cents = i128(cap.yearly_allowance.units) * day_count / 365
  if cents >= profit.units { return profit }
  allowance = Money.units(Int(cents))
  allowance + money.percent_of(profit - allowance, cap.percent)
}

fn leap_days(from: Date, to: Date) -> Int {
  claim result == supplied.leap_days(from, to)

  var count = 0
  for year in from.year..=to.year {
    if Date.of(year, 2, 29) is some(leap_day) and from <= leap_day <= to { count += 1 }
  }

  count
}
