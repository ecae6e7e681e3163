// Files what the program listed, as a group would each year.
import random { Rng }
import time { Date }
import ./builders { closed, company, filed, holds, loss_of, period, under_p, usual_rules, year }
import ./drawn { draw_group_with_odd_cents, draw_group_with_ties, shuffled }
import ./filing { entries_of }
import ./group { Company, FiledEntry, Group, Period, ProfitCap, Rules }
import ./money { Money }
import ./outcomes { outcome }
import ./report { PaymentRow, ReliefRow, Report }

const first_period = period("2025-04-01", "2026-03-31", 365_000)

fn second_run(amount: Money, is_closed: Bool = false, rules: Rules = usual_rules) -> List<Group> {
  first = if is_closed { closed(first_period) } else { first_period }
  companies = [
    company("P", [first, period("2026-04-01", "2027-03-31", 365_000)]),
    company("S", [year(2025, -365_000), year(2026, -365_000)]),
  ]

  under_p(companies, rules, [filed("S", 2025, "P", "2025-04-01", "2025-12-31", amount)])
}

test "the first run gives one entry" {
  for input in under_p([company("P", [first_period]), company("S", [year(2025, -365_000)])]) {
    expect entries_of(input) == [filed("S", 2025, "P", "2025-04-01", "2025-12-31", 275_000)]
  }
}

test "a filed period shares its last days with the next year's loss" {
  expect outcome(second_run(275_000)) == [
    "S 2025 gives P 2025 365000.00, 275000.00 filed",
    "S 2026 gives P 2026 275000.00",
    "P pays S 160000.00, 91250.00 due",
    "S carries 90000.00 of 2026-01-01 to 2026-12-31",
    "P 2026 is taxed on 90000.00 of 365000.00",
  ]
}

test "a closed period gets only what's filed" {
  expect outcome(second_run(275_000, is_closed: true)) == [
    "S 2025 gives P 2025 275000.00, 275000.00 filed",
    "S 2025 gives P 2026 90000.00",
    "S 2026 gives P 2026 185000.00",
    "P pays S 137500.00, 68750.00 due",
    "S carries 180000.00 of 2026-01-01 to 2026-12-31",
    "P 2025 is taxed on 90000.00 of 365000.00",
    "P 2026 is taxed on 90000.00 of 365000.00",
  ]
}

test "filed relief counts toward the cap" {
  rules = Rules { ..usual_rules, profit_cap: ProfitCap { percent: 50 } }
  expect outcome(second_run(182_500, rules: rules)) == [
    "S 2025 gives P 2025 182500.00, 182500.00 filed",
    "S 2025 gives P 2026 182500.00",
    "P pays S 91250.00, 45625.00 due",
    "S carries 365000.00 of 2026-01-01 to 2026-12-31",
    "P 2025 is taxed on 182500.00 of 365000.00",
    "P 2026 is taxed on 182500.00 of 365000.00",
  ]

  expect outcome(second_run(182_500.01, rules: rules))
    == ["the filed relief is 0.01 over P's cap for 2025-04-01 to 2026-03-31"]
}

test "what was listed is accepted, though an unrelated company changes the rounding" {
  companies = [
    company("P", [year(2025, 107_000)]),
    company("A", [year(2025, -98_000)]),
    company("B", [year(2025, -9_000)]),
  ]

  stranger = company("Q", [period("2025-04-01", "2026-03-31", 0)])
  again = under_p(companies).map(input => {
    Group { ..input, companies: input.companies + [stranger], filed: entries_of(input) }
  })

  expect outcome(again) == [
    "A 2025 gives P 2025 98000.00, 98000.00 filed",
    "B 2025 gives P 2025 9000.00, 9000.00 filed",
    "P pays A 24500.00, 0.00 due",
    "P pays B 2250.00, 0.00 due",
  ]
}

test "a used loss comes back if the period that it relieved is dropped, but not if it's closed" {
  loser = company("S", [year(2025, -100_000), year(2026, 0)])
  entry = filed("S", 2025, "P", "2025-01-01", "2025-12-31", 100_000)
  kept = company("P", [closed(year(2025, 100_000)), year(2026, 100_000)])
  expect outcome(under_p([kept, loser], entries: [entry])) == [
    "S 2025 gives P 2025 100000.00, 100000.00 filed",
    "P pays S 25000.00, 0.00 due",
    "P 2026 is taxed on 100000.00 of 100000.00",
  ]

  expect outcome(under_p([company("P", [year(2026, 100_000)]), loser]))
    == ["S 2025 gives P 2026 100000.00", "P pays S 25000.00"]
}

test "a rate that's corrected after filing changes the payment, and leaves nothing due" {
  loser = company("S", [year(2025, -100_000)])
  entries = entries_of(under_p([company("P", [year(2025, 100_000, 25)]), loser])[0])
  expect outcome(under_p([company("P", [year(2025, 100_000, 30)]), loser], entries: entries))
    == ["S 2025 gives P 2025 100000.00, 100000.00 filed", "P pays S 30000.00, 0.00 due"]
}

fn draw(edit rng: Rng) -> Group {
  if rng.below(3) == 0 {
    draw_group_with_ties(edit rng)
  } else {
    draw_group_with_odd_cents(edit rng)
  }
}

// Whether some losses count as one, so that an entry can't say whose row it was.
fn has_twins(report: Report) -> Bool {
  Set.of(report.losses.map(row => (row.company, row.period, row.expires))).size < report.losses.size
}

fn all_filed(report: Report) -> Report {
  Report {
    ..report,
    transfers: report.transfers.map(row => ReliefRow { ..row, filed: row.amount }),
    own_use: report.own_use.map(row => ReliefRow { ..row, filed: row.amount }),
    payments: report.payments.map(row => PaymentRow { ..row, due: 0 }),
  }
}

fn expect_nothing_new(input: Group) {
  again = Group { ..input, filed: entries_of(input) }
  (before, after) = (Report.of(input), Report.of(again))
  expect entries_of(again) == again.filed
  expect after == all_filed(after) and after.profits == before.profits
  if not has_twins(before) { expect after == all_filed(before) }
}

// A company that nobody holds, whose one period cuts the others' at two drawn days.
fn draw_stranger(edit rng: Rng, input: Group) -> Company {
  days = input.companies.flat_map(company => {
    company.periods.flat_map(period => period.from.through(period.to))
      + company.brought_forward.flat_map(loss => loss.from.through(loss.to))
  })

  (one, other) = (days[rng.below(days.size)], days[rng.below(days.size)])
  period = Period { from: min(one, other), to: max(one, other), result: 0, tax_rate: 25 }
  Company { name: "stranger", periods: [period] }
}

fn until(take input: Group, last: Date) -> Group {
  for edit company in input.companies { company.periods.retain(period => period.to <= last) }
  input
}

fn is_kept(entry: FiledEntry, entries: [FiledEntry]) -> Bool {
  entries.any(other => {
    other.amount >= entry.amount and entry == (FiledEntry { ..other, amount: entry.amount })
  })
}

test "with the same group, filing gives the same schedule, with nothing new or due" (seed: u64) {
  var rng = random.new(seed)
  for _ in 0..5 { expect_nothing_new(draw(edit rng)) }
}

test "each filing is accepted and kept, as periods are added and strangers come and go" (
  seed: u64,
) {
  var rng = random.new(seed)
  whole = draw(edit rng)
  ends = Set.of(whole.companies.flat_map(company => company.periods.map(period => period.to)))
  var filed = List<FiledEntry>()
  for last in ends.keys().sorted() {
    var input = Group { ..until(whole, last), filed }
    drawn.close_some_periods(edit rng, edit input)
    input.companies.push(draw_stranger(edit rng, whole))
    expect_nothing_new(input)

    next = entries_of(input)
    expect filed.all(entry => is_kept(entry, next))
    report = Report.of(input)
    rows = report.transfers + report.own_use
    expect rows.sum(row => row.filed) == filed.sum(entry => Money(entry.amount))
    expect rows.sum(row => row.amount) == next.sum(entry => Money(entry.amount))
    filed = next
  }
}

test "a filing is accepted and kept, however what's kept taxable changes" (seed: u64) {
  var rng = random.new(seed)
  var input = draw(edit rng)
  for _ in 0..4 {
    drawn.keep_some_taxable(edit rng, edit input)
    expect_nothing_new(input)
    next = entries_of(input)
    expect input.filed.all(entry => is_kept(entry, next))
    input.filed = next
  }
}

test "some of the entries may be filed, in any order, and each may be cut in two" (seed: u64) {
  var rng = random.new(seed)
  for _ in 0..3 {
    var input = draw(edit rng)
    input.filed = entries_of(input).filter(_ => rng.below(2) == 0)
    input.companies.push(draw_stranger(edit rng, input))

    var cut = copy input
    cut.filed = input.filed.flat_map(entry => {
      parts: List<Money> = [0.01, entry.amount - 0.01]
      parts.filter(amount => amount > 0).map(amount => FiledEntry { ..entry, amount })
    })

    rng.shuffle(edit cut.filed)
    expect Report.of(cut) == Report.of(input)
    expect entries_of(shuffled(edit rng, cut)) == entries_of(input)
  }
}

test "many losses that count as one are accepted, though each was rounded by itself" {
  // Each cent falls on the last day of 2025, which is when P bought S.
  twins = List.filled(20, loss_of(2025, 0.01))
  input = Group {
    rules: usual_rules,
    companies: [company("P", [year(2026, 365)]), company("S", [year(2026, 0)], twins)],
    holdings: [holds("P", 100, "S", "2025-12-31")],
  }

  expect entries_of(input).map(entry => "{entry.loss_days()}: {entry.amount}")
    == ["2025-12-31 to 2025-12-31: 0.20"]
  expect_nothing_new(input)
}
