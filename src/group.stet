// What the accountants supply: a group's companies and shareholdings, its jurisdiction's rules,
// and the relief that it has filed.
import json { Json }
import time { Date }
import ./days { Day, Span }
import ./money { Amount, Money, Percent }

pub data Group {
  rules: Rules,
  companies: List<Company>,
  holdings: List<Holding>,
  filed: List<FiledEntry> = [],
}

pub Group is Json

pub data Rules {
  ownership: Threshold,
  carry_forward_years: Years? = none,  // With none, losses never expire.
  carried_losses: CarriedLosses = :same_group,
  profit_cap: ProfitCap = ProfitCap { percent: 100 },
  compensation: Compensation = :tax_saved,
}

pub type Years = Int where it >= 0

// "At least 0%" would put strangers in one group, so it can't be written.
pub type Threshold = at_least(PositivePercent) | more_than(Percent)
pub type PositivePercent = Percent where it > 0, "must be more than 0"

// Which other companies may use a loss after the period in which it arose.
pub type CarriedLosses =
  | not_shared
  | same_group  // those that qualified both when the loss arose and when the profit was earned
  | any_group   // those that qualified when the profit was earned

// Losses may relieve all of a company's profit up to the allowance, and `percent` of the rest.
pub data ProfitCap { yearly_allowance: Amount = 0, percent: Percent }

// What a company pays for another's loss.
pub type Compensation = tax_saved | percent_of_loss(Percent)

pub data Company { name: Name, periods: List<Period> = [], brought_forward: List<EarlierLoss> = [] }

pub spec fn starting_loss(company: Company) -> Money {
  company.brought_forward.sum(loss => loss.amount)
    + company.periods.sum(period => if period.result < 0 { -period.result } else { 0 })
}

pub type Name = Text where not it.is_blank(), "can't be blank"

// A company's position in `Group.companies`.
pub type CompanyId = Size

// An accounting period. A result below zero is a loss. It's closed once the time to amend it has
// passed, and its profit then gets no new relief.
pub data Period {
  from: Date,
  to: Date,
  result: Money,
  tax_rate: Percent,
  closed: Bool = false,
  keep_taxable: Amount = 0,  // how much of the whole period's profit new relief has to leave
} where from <= to, "ends before it begins"

// What's left of a loss that arose before a company's first period. `expires` is the last day whose
// profit it may relieve, if that isn't the day that the rules would give.
pub data EarlierLoss { from: Date, to: Date, amount: Amount, expires: Date? = none }
  where from <= to, "ends before it begins"

// Shares that are held on each day from `from` to `to`, or still held if there's no `to`. Holdings
// with the same owner and company add up, but two with the same percentage and days are refused.
pub data Holding { owner: Name, company: Name, percent: Percent, from: Date, to: Date? = none }
  where from <= (to else from), "ends before it begins"

// Relief that's already filed, spread evenly over the `days` that it relieves. Within the loss's
// period it takes the loss of those days, and afterward that of `arose`, or of the whole period.
// `expires` picks one of several losses with the same dates.
pub data FiledEntry {
  loss_company: Name,
  loss_period: Dates,
  expires: Date? = none,
  arose: Dates? = none,
  profit_company: Name,
  days: Dates,
  amount: PositiveAmount,
}
  where loss_period.from <= loss_period.to, "`loss_period` ends before it begins",
    not (arose is some(dates) and dates.to < dates.from), "`arose` ends before it begins",
    days.from <= days.to, "`days` ends before it begins"

pub FiledEntry is Json

// The days whose loss an entry takes.
pub fn FiledEntry.loss_days(self) -> Span {
  if @arose is some(dates) { return dates.span() }
  if @days.from > @loss_period.to { @loss_period.span() } else { @days.span() }
}

pub type PositiveAmount = Money where it > 0, "must be more than 0"
pub data Dates { from: Date, to: Date }

pub spec fn are_dates_of(shown: Dates, span: Span) -> Bool {
  shown.from.day_number() == span.first and shown.to.day_number() == span.last
}

pub fn Dates.of(span: Span) -> Dates {
  claim are_dates_of(result, span)

  Dates { from: span.from(), to: span.to() }
}

pub fn Dates.span(self) -> Span { Span.between(@from, @to) }
pub fn Period.days(self) -> Span { Span.between(@from, @to) }
pub fn EarlierLoss.days(self) -> Span { Span.between(@from, @to) }
pub fn Holding.days(self) -> Span { Span.between(@from, @to else days.all_time.to()) }

pub type Problem =
  | repeated_company(name: Text)
  | unknown_company(name: Text)
  | overlapping_periods(name: Text, on: Date)
  | loss_not_earlier(name: Text, arose: Span)
  | loss_expires_early(name: Text, arose: Span)
  | repeated_holding(owner: Text, company: Text, from: Date)
  | over_owned(name: Text, on: Date)
  | amounts_too_large
  | filed_too_large
  | bad_entry(position: Size, fault: Fault)
  | over_filed(name: Text, limit: Limit, days: Span, excess: Money)

// What filed entries can exceed together.
pub type Limit = loss | profit | cap

pub Problem is Shown {
  fn text(self) -> Text {
    match self {
      :repeated_company(name) => "{name} is listed twice"
      :unknown_company(name) => "a holding names {name}, which isn't one of the companies"
      :overlapping_periods(name, on) => "{name} has two accounting periods on {on}"
      :loss_not_earlier(name, arose) =>
        "{name} brings forward a loss of {arose}, which isn't before its first period"
      :loss_expires_early(name, arose) =>
        "{name} brings forward a loss of {arose}, which expires before that period ends"
      :repeated_holding(owner, company, from) =>
        "{owner}'s holding in {company} from {from} is listed twice"
      :over_owned(name, on) => "more than 100% of {name} is held on {on}"
      :amounts_too_large => "the profits and losses add up to more than {most_money}"
      :filed_too_large =>
        "the filed entries add up to more than {most_money}, so they exceed the losses"
      :bad_entry(position, fault) => "filed[{position}]: {fault}"
      :over_filed(name, limit, span, excess) =>
        "the filed relief is {excess} over {name}'s {limit.name} for {span}"
    }
  }
}

// What's wrong with one filed entry.
pub type Fault =
  | unknown_company(name: Text)
  | no_loss(name: Text, period: Span)
  | no_loss_that_expires(name: Text, period: Span, on: Date)
  | needs_expiry(name: Text, period: Span)
  | not_in_one_period(name: Text)
  | no_profit(name: Text, period: Span, excess: Money)
  | not_within_or_after
  | arose_outside_period
  | arose_on_other_days
  | untaxed(name: Text)
  | expired(on: Date)
  | no_period(name: Text, on: Date)
  | not_qualified(giver: Text, taker: Text, on: Date)
  | not_shared
  | not_same_group(giver: Text, taker: Text, on: Date)

pub Fault is Shown {
  fn text(self) -> Text {
    match self {
      :unknown_company(name) => "{name} isn't one of the companies"
      :no_loss(name, period) => "{name} has no loss of {period}"
      :no_loss_that_expires(name, period, on) =>
        "{name} has no loss of {period} that expires on {on}"
      :needs_expiry(name, period) =>
        "{name} has several losses of {period}, so `expires` has to pick one"
      :not_in_one_period(name) => "its days don't lie in one of {name}'s periods"
      :no_profit(name, period, excess) =>
        "{name} has no profit in its period of {period}, so what's filed is {excess} over"
      :not_within_or_after => "its days aren't wholly within or wholly after the loss's period"
      :arose_outside_period => "`arose` isn't within the loss's period"
      :arose_on_other_days => "within the loss's period, `arose` can only be the days relieved"
      :untaxed(name) => "{name}'s profit is taxed at 0%"
      :expired(on) => "the loss expired on {on}"
      :no_period(name, on) => "{name} has no accounting period on {on}"
      :not_qualified(giver, taker, on) =>
        "{giver} and {taker} didn't qualify under the ownership threshold on {on}"
      :not_shared =>
        "`carried_losses` is not_shared, so only its own company may use a carried loss"
      :not_same_group(giver, taker, on) =>
        "`carried_losses` is same_group, and {giver} and {taker} didn't qualify on {on}, "
          + "when the loss arose"
    }
  }
}

const most_money = Money.units(Int.max_value())

// A misspelled field is refused, since skipping it could drop one of the jurisdiction's limits.
pub fn Group.from_json(source: [u8]) -> Group fails json.Error { json.decode_strict<Group>(source) }

// A group whose parts agree with each other, and whose amounts can be added up without overflow.
pub type CheckedGroup {
  pub readonly rules: Rules,
  pub readonly companies: List<Company>,
  pub readonly links: List<Link>,
  pub readonly filed: List<FiledEntry>,  // They're checked later, against the accounts.
}
  // A name stands for one company.
  claim every later, company in @companies {
    every earlier in 0..later { @companies[earlier].name != company.name }
  }
  // No holding counts twice.
  claim every later, link in @links {
    every earlier in 0..later { @links[earlier] != link }
  }

// A holding whose names have been looked up.
pub data Link { owner: CompanyId, company: CompanyId, percent: Percent, days: Span }

pub fn CheckedGroup.links_on(self, day: Day) -> List<Link> {
  @links.filter(link => link.days.has(day))
}

spec fn is_link_for(link: Link, holding: Holding, companies: [Company]) -> Bool {
  companies.get(link.owner) is some(owner)
    and owner.name == holding.owner
    and companies.get(link.company) is some(company)
    and company.name == holding.company
    and link.percent == holding.percent
    and link.days.first == holding.from.day_number()
    and link.days.last == if holding.to is some(to) { to.day_number() } else { days.all_time.last }
}

internal fn Group.checked(self) -> CheckedGroup fails Problem {
  claim if succeeds {
    result.rules == @rules and result.companies == @companies and result.filed == @filed
  }

  claim if succeeds {
    result.links.size == @holdings.size
      and every at, link in result.links { is_link_for(link, @holdings[at], @companies) }
  }

  var ids = Map<Text, CompanyId>()
  for id, company in @companies {
    invariant every earlier in 0..id { ids.get(@companies[earlier].name) == earlier }
    invariant every name, known in ids { known < id and @companies[known].name == name }

    if ids.put(company.name, id) is not none { fail :repeated_company(company.name) }
    check_dates(company)
  }

  var links = List<Link>(), seen = Set<Link>()
  for done, holding in @holdings {
    invariant links.size == done
    invariant every at, link in links { is_link_for(link, @holdings[at], @companies) }
    invariant every link in links { seen.has(link) }

    owner = ids.get(holding.owner) else fail :unknown_company(holding.owner)
    company = ids.get(holding.company) else fail :unknown_company(holding.company)
    link = Link { owner, company, percent: holding.percent, days: holding.days() }
    if not seen.add(link) {
      fail :repeated_holding(holding.owner, holding.company, holding.from)
    }

    links.push(link)
  }

  for _, holdings in @holdings.group_by(holding => holding.company) { check_shares(holdings) }
  check_total(@companies)
  if @filed.sum(entry => i128(entry.amount.units)) > most_money.units { fail :filed_too_large }
  CheckedGroup { rules: @rules, companies: @companies, links, filed: @filed }
}

fn check_dates(company: Company) fails Problem {
  periods = company.periods.sorted_by(period => period.from)
  for at in 1..periods.size {
    if periods[at].from <= periods[at - 1].to {
      fail :overlapping_periods(company.name, periods[at].from)
    }
  }

  for loss in company.brought_forward {
    if periods.any(period => period.from <= loss.to) {
      fail :loss_not_earlier(company.name, loss.days())
    }

    if loss.expires is some(expires) and expires < loss.to {
      fail :loss_expires_early(company.name, loss.days())
    }
  }
}

// Takes the holdings in one company. Their total can only rise on a day when one of them begins.
fn check_shares(holdings: [Holding]) fails Problem {
  for newest in holdings {
    day = newest.from.day_number()
    held = holdings.sum(holding => if holding.days().has(day) { holding.percent.units } else { 0 })
    if held > money.whole_units { fail :over_owned(newest.company, newest.from) }
  }
}

fn check_total(companies: [Company]) fails Problem {
  var cents: i128 = 0
  for company in companies {
    for period in company.periods { cents += i128(period.result.units).abs() }
    for loss in company.brought_forward { cents += loss.amount.units }
  }

  if cents > most_money.units { fail :amounts_too_large }
}
