// Files what the program listed for drawn groups, as a group would each year.
import random { Rng }
import time { Date }
import ./drawn { draw_group_with_odd_cents, draw_group_with_ties, shuffled }
import ./filing { entries_of }
import ./group { Company, FiledEntry, Group, Period }
import ./money { Money }
import ./report { PaymentRow, ReliefRow, Report }
import ./builders

fn draw(edit rng: Rng) -> Group {
  if rng.below(3) == 0 {
    draw_group_with_ties(edit rng)
  } else {
    draw_group_with_odd_cents(edit rng)
  }
}

// Whether some losses count as one, so that an entry can't say whose row it was.
fn has_twins(report: Report) -> Bool {
  Set.of(report.losses.map(row => (row.company, row.period, row.expires))).size < report.losses.size
}

fn all_filed(report: Report) -> Report {
  Report {
    ..report,
    transfers: report.transfers.map(row => ReliefRow { ..row, filed: row.amount }),
    own_use: report.own_use.map(row => ReliefRow { ..row, filed: row.amount }),
    payments: report.payments.map(row => PaymentRow { ..row, due: 0 }),
  }
}

fn expect_nothing_new(input: Group) {
  again = Group { ..input, filed: entries_of(input) }
  (before, after) = (Report.of(input), Report.of(again))
  expect entries_of(again) == again.filed
  expect after == all_filed(after) and after.profits == before.profits
  if not has_twins(before) { expect after == all_filed(before) }
}

// A company that nobody holds, whose one period cuts the others' at two drawn days.
fn draw_stranger(edit rng: Rng, input: Group) -> Company {
  days = input.companies.flat_map(company => {
    company.periods.flat_map(period => period.from.through(period.to))
      + company.brought_forward.flat_map(loss => loss.from.through(loss.to))
  })

  (one, other) = (days[rng.below(days.size)], days[rng.below(days.size)])
  period = Period { from: min(one, other), to: max(one, other), result: 0, tax_rate: 25 }
  Company { name: "stranger", periods: [period] }
}

fn until(take input: Group, last: Date) -> Group {
  for edit company in input.companies { company.periods.retain(period => period.to <= last) }
  input
}

fn is_kept(entry: FiledEntry, entries: [FiledEntry]) -> Bool {
  entries.any(other => {
    other.amount >= entry.amount and entry == (FiledEntry { ..other, amount: entry.amount })
  })
}

test "with the same group, filing gives the same schedule, with nothing new or due" (seed: u64) {
  var rng = random.new(seed)
  for _ in 0..5 { expect_nothing_new(draw(edit rng)) }
}

test "each filing is accepted and kept, as periods are added and strangers come and go" (
  seed: u64,
) {
  var rng = random.new(seed)
  whole = draw(edit rng)
  ends = Set.of(whole.companies.flat_map(company => company.periods.map(period => period.to)))
  var filed = List<FiledEntry>()
  for last in ends.keys().sorted() {
    var input = Group { ..until(whole, last), filed }
    drawn.close_some_periods(edit rng, edit input)
    input.companies.push(draw_stranger(edit rng, whole))
    expect_nothing_new(input)

    next = entries_of(input)
    expect filed.all(entry => is_kept(entry, next))
    report = Report.of(input)
    rows = report.transfers + report.own_use
    expect rows.sum(row => row.filed) == filed.sum(entry => Money(entry.amount))
    expect rows.sum(row => row.amount) == next.sum(entry => Money(entry.amount))
    filed = next
  }
}

test "a filing is accepted and kept, however what's kept taxable changes" (seed: u64) {
  var rng = random.new(seed)
  var input = draw(edit rng)
  for _ in 0..4 {
    drawn.keep_some_taxable(edit rng, edit input)
    expect_nothing_new(input)
    next = entries_of(input)
    expect input.filed.all(entry => is_kept(entry, next))
    input.filed = next
  }
}

test "some of the entries may be filed, in any order, and each may be cut in two" (seed: u64) {
  var rng = random.new(seed)
  for _ in 0..3 {
    var input = draw(edit rng)
    input.filed = entries_of(input).filter(_ => rng.below(2) == 0)
    input.companies.push(draw_stranger(edit rng, input))

    var cut = copy input
    cut.filed = input.filed.flat_map(entry => {
      parts: List<Money> = [0.01, entry.amount - 0.01]
      parts.filter(amount => amount > 0).map(amount => FiledEntry { ..entry, amount })
    })

    rng.shuffle(edit cut.filed)
    expect Report.of(cut) == Report.of(input)
    expect entries_of(shuffled(edit rng, cut)) == entries_of(input)
  }
}

test "many losses that count as one are accepted, though each was rounded by itself" {
  // Each cent falls on the last day of 2025, which is when P bought S.
  twins = List.filled(20, builders.loss_of(2025, 0.01))
  input = Group {
    rules: builders.usual_rules,
    companies: [
      builders.company("P", [builders.year(2026, 365)]),
      builders.company("S", [builders.year(2026, 0)], twins),
    ],
    holdings: [builders.holds("P", 100, "S", "2025-12-31")],
  }

  expect entries_of(input).map(entry => "{entry.loss_days()}: {entry.amount}")
    == ["2025-12-31 to 2025-12-31: 0.20"]
  expect_nothing_new(input)
}
