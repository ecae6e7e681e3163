// Short ways for the tests to write down a group.
import time { Date }
import ./days { Span }
import ./group {
  CheckedGroup, Company, Dates, EarlierLoss, FiledEntry, Group, Holding, Period, Rules,
}
import ./money { Amount, Money, Percent }

pub const usual_rules = Rules { ownership: :at_least(75) }

pub fn date(text: Str) -> Date { Date.parse(text) else panic("not a date") }
pub fn span(from: Str, to: Str) -> Span { Span.between(date(from), date(to)) }
pub fn dates(from: Str, to: Str) -> Dates { Dates { from: date(from), to: date(to) } }

pub fn period(from: Str, to: Str, result: Money, tax_rate: Percent = 25) -> Period {
  Period { from: date(from), to: date(to), result, tax_rate }
}

pub fn year(number: Int, result: Money, tax_rate: Percent = 25) -> Period {
  period("{number}-01-01", "{number}-12-31", result, tax_rate)
}

pub fn closed(open: Period) -> Period { Period { ..open, closed: true } }
pub fn keeping(amount: Amount, whole: Period) -> Period { Period { ..whole, keep_taxable: amount } }

pub fn loss_of(number: Int, amount: Amount, expires: Str? = none) -> EarlierLoss {
  arose = year(number, 0)
  EarlierLoss { from: arose.from, to: arose.to, amount, expires: expires.map(date) }
}

pub fn company(name: Str, periods: [Period] = [], brought_forward: [EarlierLoss] = []) -> Company {
  Company { name, periods, brought_forward }
}

pub fn holds(
  owner: Str,
  percent: Percent,
  held: Str,
  from: Str = "2000-01-01",
  to: Str? = none,
) -> Holding {
  Holding { owner, company: held, percent, from: date(from), to: to.map(date) }
}

// An entry that gives a calendar year's loss to the days from `from` to `to`.
pub fn filed(
  giver: Str,
  loss_year: Int,
  taker: Str,
  from: Str,
  to: Str,
  amount: Money,
) -> FiledEntry {
  FiledEntry {
    loss_company: giver,
    loss_period: dates("{loss_year}-01-01", "{loss_year}-12-31"),
    profit_company: taker,
    days: dates(from, to),
    amount,
  }
}

pub fn group_of(
  companies: [Company],
  holdings: [Holding] = [],
  rules: Rules = usual_rules,
) -> CheckedGroup {
  Group { rules, companies, holdings }.checked()
}

// Returns a group in which P holds all of each other company, once for each order in which its
// companies can be listed. P has held them since 2010, apart from any that it bought on 2025-10-01.
pub fn under_p(
  companies: [Company],
  rules: Rules = usual_rules,
  entries: [FiledEntry] = [],
  bought_in_october: Str? = none,
) -> List<Group> {
  holdings = companies.filter(held => held.name != "P").map(held => {
    since = if bought_in_october == held.name { "2025-10-01" } else { "2010-01-01" }
    holds("P", 100, held.name, since)
  })

  orders_of(companies).map(order => Group { rules, companies: order, holdings, filed: entries })
}

fn orders_of(companies: [Company]) -> List<List<Company>> {
  if companies.is_empty() { return [[]] }
  companies.flat_map(first => {
    orders_of(companies.filter(other => other != first)).map(rest => [first] + rest)
  })
}
