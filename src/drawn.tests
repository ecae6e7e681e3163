// Draws small groups for the tests to compare with the model. Their periods are a few days long, so
// that the model can go a day at a time.
import random { Rng }
import time { Date }
import ./builders { holds, span }
import ./days { Span }
import ./group {
  CarriedLosses, Company, Dates, EarlierLoss, FiledEntry, Group, Holding, Period, ProfitCap, Rules,
}
import ./money { Money, Percentage }

// A calendar has the days on which something may happen. Losses are brought forward from its first
// run of days, and the periods are in the others.
const one_fortnight = [span("2024-01-01", "2024-01-02"), span("2024-01-03", "2024-01-16")]

// Losses that last whole years expire among these days, which include a leap day.
const four_springs = [
  span("2022-02-27", "2022-03-01"),
  span("2023-02-25", "2023-03-02"),
  span("2024-02-26", "2024-03-02"),
  span("2025-02-26", "2025-03-02"),
]

// Returns as many groups as a test wants, all drawn from its seed.
pub fn several(count: Size, seed: u64, draw: fn(edit Rng) -> Group) -> List<Group> {
  var rng = random.new(seed)
  List.filled_by(count, _ => draw(edit rng))
}

fn date(day: Int) -> Date { Date.from_day_number(day) }

// Returns one of the calendar's days, no earlier than `earliest`.
fn draw_day(edit rng: Rng, calendar: [Span], earliest: Date) -> Date {
  dates = calendar.flat_map(run => run.from().through(run.to())).filter(day => day >= earliest)
  dates[rng.below(dates.size)]
}

fn draw_company(edit rng: Rng, calendar: [Span], id: Int) -> Company {
  var company = Company { name: "{id}" }
  for _ in 0..rng.below(3) {
    from = calendar[0].from()
    to = draw_day(edit rng, calendar[..1], from)
    expires: Date? = if rng.below(3) == 0 { none } else { draw_day(edit rng, calendar, to) }
    amount = Money.units(Span.between(from, to).day_count() * rng.below(20))
    company.brought_forward.push(EarlierLoss { from, to, amount, expires })
  }

  for run in calendar[1..] {
    var first = run.first + rng.below(3)
    while first <= run.last {
      last = min(first + rng.below(6), run.last)
      result = Money.units((last - first + 1) * (rng.below(19) - 8))
      tax_rate = Percentage(10 * rng.below(4))
      if rng.below(8) > 0 {
        company.periods.push(Period { from: date(first), to: date(last), result, tax_rate })
      }

      first = last + 1
    }
  }

  rng.shuffle(edit company.periods)
  company
}

fn draw_holding(edit rng: Rng, calendar: [Span], owner: Int, held: Int, percent: Int) -> Holding {
  start = calendar[0].from()
  from = if rng.below(2) == 0 { start } else { draw_day(edit rng, calendar, start) }
  to: Date? = if rng.below(2) == 0 { none } else { draw_day(edit rng, calendar, from) }
  Holding { owner: "{owner}", company: "{held}", percent: Percentage(percent), from, to }
}

fn draw_rules(edit rng: Rng) -> Rules {
  Rules {
    ownership: if rng.below(2) == 0 { :at_least(75) } else { :more_than(50) },
    carry_forward_years: if rng.below(3) == 0 { none } else { rng.below(3) },
    carried_losses: CarriedLosses.all[rng.below(3)],
    profit_cap: ProfitCap {
      // 3.65 is exactly a cent a day, and the others have to be rounded.
      yearly_allowance: [Money(3.66), 3.65, 10, 0, 0][rng.below(5)],
      percent: if rng.below(2) == 0 { 100 } else { 60 },
    },
    compensation: if rng.below(2) == 0 { :tax_saved } else { :percent_of_loss(35) },
  }
}

// Returns four companies, named 0 to 3, whose amounts are whole cents a day. In half of the groups
// a company is only held by those before it. In the rest any company may hold any other, or itself.
pub fn draw_group(edit rng: Rng) -> Group {
  calendar: [Span] = if rng.below(2) == 0 { one_fortnight[..] } else { four_springs[..] }
  has_rings = rng.below(2) == 0

  var companies = List<Company>(), holdings = List<Holding>()
  for id in 0..4 { companies.push(draw_company(edit rng, calendar, id)) }
  for held in (if has_rings { 0 } else { 1 })..4 {
    larger = [50, 60, 75, 80, 100][rng.below(5)]
    for percent in [larger, 100 - larger] {
      owner = rng.below(if has_rings { 4 } else { held })
      lot = draw_holding(edit rng, calendar, owner, held, percent)

      // Two equal lots go in one line.
      if holdings.find(lot) is some(at) {
        holdings[at].percent += lot.percent
      } else {
        holdings.push(lot)
      }
    }
  }

  Group { rules: draw_rules(edit rng), companies, holdings }
}

// Returns a group whose amounts seldom divide by their days.
pub fn draw_group_with_odd_cents(edit rng: Rng) -> Group {
  var input = draw_group(edit rng)
  for edit company in input.companies {
    for edit period in company.periods { period.result += Money.units(rng.below(7)) }
    for edit loss in company.brought_forward { loss.amount += Money.units(rng.below(7)) }
  }

  input
}

// Returns a group whose losses and profits often tie, since its companies have the same periods and
// nearly the same rates. Their holdings and expiry dates still differ, which tangles the ties.
pub fn draw_group_with_ties(edit rng: Rng) -> Group {
  var input = draw_group(edit rng)
  arose = span("2024-01-01", "2024-01-02")
  runs = [
    span("2024-01-03", "2024-01-06"),
    span("2024-01-07", "2024-01-11"),
    span("2024-01-12", "2024-01-16"),
  ]

  for edit company in input.companies {
    company.periods = runs.map(run => {
      result = Money.units(rng.below(90) - 40)
      Period {
        from: run.from(),
        to: run.to(),
        result,
        tax_rate: [Percentage(20), 20, 30][rng.below(3)],
      }
    })

    company.brought_forward = List.filled_by(rng.below(3), _ => {
      expires: Date? = if rng.below(3) == 0 { date(runs[1].last - rng.below(2)) } else { none }
      from = date(arose.first + rng.below(2))
      EarlierLoss { from, to: arose.to(), amount: Money.units(10 * rng.below(4)), expires }
    })
  }

  input
}

// Returns a group with one rate and seven periods in step, so that its losses are carried far, and
// own use often ties with a transfer. Most of these groups keep their members throughout.
pub fn draw_group_with_one_rate(edit rng: Rng) -> Group {
  var input = draw_group_with_ties(edit rng)
  for edit company in input.companies {
    company.periods = List.filled_by(7, at => {
      first = one_fortnight[1].first + 2 * at
      result = Money.units(rng.below(90) - 40)
      Period { from: date(first), to: date(first + 1), result, tax_rate: 20 }
    })
  }

  if rng.below(4) > 0 {
    input.holdings = List.filled_by(3, at => {
      holds("{rng.below(at + 1)}", [Percentage(80), 100][rng.below(2)], "{at + 1}")
    })
  }

  input
}

pub fn close_some_periods(edit rng: Rng, edit input: Group) {
  for edit company in input.companies {
    for edit period in company.periods { period.closed = rng.below(4) == 0 }
  }
}

// Half of the periods keep something, whatever their result. It may be more than the profit.
pub fn keep_some_taxable(edit rng: Rng, edit input: Group) {
  for edit company in input.companies {
    for edit period in company.periods {
      cents = if rng.below(2) == 0 { 0 } else { rng.below(period.result.units.abs() + 4) }
      period.keep_taxable = Money.units(cents)
    }
  }
}

// Returns some of the days from `from` to `to`, and now and then the day before or after them.
fn draw_dates(edit rng: Rng, from: Date, to: Date) -> Dates {
  margin = if rng.below(10) == 0 { 1 } else { 0 }
  (start, end) = (from.day_number() - margin, to.day_number() + margin)
  first = start + rng.below(end + 1 - start)
  Dates { from: date(first), to: date(min(first + rng.below(6), end)) }
}

// Returns an entry as an accountant might write it, for one of the losses and one of the periods.
// Many break a rule.
pub fn draw_entry(edit rng: Rng, input: Group) -> FiledEntry? {
  (giver, taker) = (input.companies[rng.below(4)], input.companies[rng.below(4)])
  losses = giver.brought_forward + giver.periods.filter(period => period.result < 0).map(period => {
    EarlierLoss { from: period.from, to: period.to, amount: -period.result }
  })

  (loss, period) = (try rng.choice(losses), try rng.choice(taker.periods))
  FiledEntry {
    loss_company: giver.name,
    loss_period: Dates { from: loss.from, to: loss.to },
    expires: if rng.below(4) > 0 { loss.expires } else { none },
    arose: if rng.below(3) == 0 { draw_dates(edit rng, loss.from, loss.to) } else { none },
    profit_company: taker.name,
    days: draw_dates(edit rng, period.from, period.to),
    amount: Money.units(1 + rng.below(12)),
  }
}

// Returns the same group, with each of its lists in another order.
pub fn shuffled(edit rng: Rng, take input: Group) -> Group {
  rng.shuffle(edit input.companies)
  rng.shuffle(edit input.holdings)
  rng.shuffle(edit input.filed)
  for edit company in input.companies {
    rng.shuffle(edit company.periods)
    rng.shuffle(edit company.brought_forward)
  }

  input
}
