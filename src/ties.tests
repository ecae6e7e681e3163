// Tests who gives a loss and who gets relief, where the rules leave a tie.
import random
import ./builders { company, filed, holds, loss_of, period, under_p, usual_rules, year }
import ./drawn {
  draw_group_with_odd_cents, draw_group_with_one_rate, draw_group_with_ties, shuffled,
}
import ./filing
import ./group { Company, EarlierLoss, Group }
import ./money { Percent }
import ./outcomes { outcome }
import ./report { Report }

test "of two losses that tie, the first by name is given" {
  expect outcome(under_p([
    company("P", [year(2025, 100_000)]),
    company("A", [year(2025, -100_000)]),
    company("B", [year(2025, -100_000)]),
  ]))
    == [
      "A 2025 gives P 2025 100000.00",
      "P pays A 25000.00",
      "B carries 100000.00 of 2025-01-01 to 2025-12-31",
    ]
}

test "of two profits that tie, the first by name is relieved" {
  expect outcome(under_p([
    company("P", [year(2025, -100_000)]),
    company("A", [year(2025, 80_000)]),
    company("B", [year(2025, 80_000)]),
  ]))
    == [
      "P 2025 gives A 2025 80000.00",
      "P 2025 gives B 2025 20000.00",
      "A pays P 20000.00",
      "B pays P 5000.00",
      "B 2025 is taxed on 60000.00 of 80000.00",
    ]
}

test "the first by name is relieved in full, though another company's dates cut its year" {
  expect outcome(under_p([
    company("P", [year(2025, 0)], [loss_of(2024, 100_000)]),
    company("A", [year(2025, 80_000)]),
    company("B", [year(2025, 80_000)]),
    company("C", [period("2025-07-01", "2026-06-30", 0)]),
  ]))
    == [
      "P 2024 gives A 2025 80000.00",
      "P 2024 gives B 2025 20000.00",
      "A pays P 20000.00",
      "B pays P 5000.00",
      "B 2025 is taxed on 60000.00 of 80000.00",
    ]
}

test "names are compared by their code points" {
  // In UTF-16, the last pair would be the other way around.
  (first, second) = each(("Z", "a"), ("z", "É"), ("C10", "C9"), ("A", "A B"), ("Ａ", "𝐀"))
  expect outcome(under_p([
    company("P", [year(2025, 100)]),
    company(first, [year(2025, -100)]),
    company(second, [year(2025, -100)]),
  ]))
    == [
      "{first} 2025 gives P 2025 100.00",
      "P pays {first} 25.00",
      "{second} carries 100.00 of 2025-01-01 to 2025-12-31",
    ]
}

test "a company's own loss goes before one whose name comes first" {
  expect outcome(under_p([
    company("P"),
    company("A", [year(2024, -50_000), year(2025, 0)]),
    company("B", [year(2024, -50_000), year(2025, 50_000)]),
  ])) == ["B 2024 gives B 2025 50000.00", "A carries 50000.00 of 2024-01-01 to 2024-12-31"]
}

test "a company's own loss still goes first when its older one is needed elsewhere" {
  expect outcome(under_p([
    company("P", [year(2023, 100, 30)]),
    company("A", [year(2024, -100), year(2025, 0)]),
    company("B", [year(2023, 0), year(2024, -100), year(2025, 100)], [loss_of(2022, 100)]),
  ]))
    == [
      "B 2022 gives P 2023 100.00",
      "B 2024 gives B 2025 100.00",
      "P pays B 30.00",
      "A carries 100.00 of 2024-01-01 to 2024-12-31",
    ]
}

test "a company's own loss fills the gap that's left when part of its older one is given away" {
  expect outcome(under_p([
    company("P", [year(2023, 100)]),
    company("A", [year(2024, -100), year(2025, 0)]),
    company("B", [year(2023, -200), year(2024, -100), year(2025, 200)]),
  ]))
    == [
      "B 2023 gives B 2025 100.00",
      "B 2023 gives P 2023 100.00",
      "B 2024 gives B 2025 100.00",
      "P pays B 25.00",
      "A carries 100.00 of 2024-01-01 to 2024-12-31",
    ]
}

test "own use moves to other days, if that lets the first by name give all of its loss" {
  expect outcome(under_p([
    company("P", [year(2025, 365)], [loss_of(2024, 73)]),
    company("A", [year(2025, -292)]),
    company("B", [year(2025, -365)]),
    company("C", [period("2025-07-01", "2026-06-30", 0)]),
  ]))
    == [
      "A 2025 gives P 2025 292.00",
      "P 2024 gives P 2025 73.00",
      "P pays A 73.00",
      "B carries 365.00 of 2025-01-01 to 2025-12-31",
    ]
}

// P's loss is needed for 2023, which leaves S's loss and two profits for 2025.
fn two_profits_in_2025(rate_of_p: Percent = 25) -> List<Company> {
  [
    company("P", [year(2023, -100_000), year(2024, 0), year(2025, 100_000, rate_of_p)]),
    company("S", [year(2023, 100_000), year(2024, -100_000), year(2025, 100_000)]),
  ]
}

test "a company doesn't give a loss while its own profit ties with the one relieved" {
  expect outcome(under_p(two_profits_in_2025())) == [
    "P 2023 gives S 2023 100000.00",
    "S 2024 gives S 2025 100000.00",
    "S pays P 25000.00",
    "P 2025 is taxed on 100000.00 of 100000.00",
  ]
  expect filing.entries_of(under_p(two_profits_in_2025())[0]) == [
    filed("P", 2023, "S", "2023-01-01", "2023-12-31", 100_000),
    filed("S", 2024, "S", "2025-01-01", "2025-12-31", 100_000),
  ]
}

test "a higher rate goes before own use" {
  expect outcome(under_p(two_profits_in_2025(rate_of_p: 26))) == [
    "P 2023 gives S 2023 100000.00",
    "S 2024 gives P 2025 100000.00",
    "P pays S 26000.00",
    "S pays P 25000.00",
    "S 2025 is taxed on 100000.00 of 100000.00",
  ]
}

test "a filed transfer stays though it ties with own use, which gets the rest" {
  entry = filed("S", 2024, "P", "2025-01-01", "2025-12-31", 40_000)
  expect outcome(under_p(two_profits_in_2025(), entries: [entry])) == [
    "P 2023 gives S 2023 100000.00",
    "S 2024 gives P 2025 40000.00, 40000.00 filed",
    "S 2024 gives S 2025 60000.00",
    "P pays S 10000.00, 0.00 due",
    "S pays P 25000.00",
    "P 2025 is taxed on 60000.00 of 100000.00",
    "S 2025 is taxed on 40000.00 of 100000.00",
  ]
}

// B and Z don't qualify, so Z's loss, which is the oldest, can only go to A.
fn chain_of_three(losses_of_b: [EarlierLoss]) -> Group {
  Group {
    rules: usual_rules,
    companies: [
      company("A", [year(2025, 50_000)], [loss_of(2024, 50_000)]),
      company("B", [year(2025, 50_000)], losses_of_b),
      company("Z", [year(2025, 0)], [loss_of(2023, 50_000)]),
    ],
    holdings: [holds("B", 80, "A", "2010-01-01"), holds("A", 80, "Z", "2010-01-01")],
  }
}

test "a company isn't given a loss while it has one that ties with it" {
  expect outcome([chain_of_three([loss_of(2024, 50_000)])]) == [
    "B 2024 gives B 2025 50000.00",
    "Z 2023 gives A 2025 50000.00",
    "A pays Z 12500.00",
    "A carries 50000.00 of 2024-01-01 to 2024-12-31",
  ]
}

test "a company gives one loss and is given another, if that saves more tax" {
  input = chain_of_three([])
  expect outcome([input]) == [
    "A 2024 gives B 2025 50000.00",
    "Z 2023 gives A 2025 50000.00",
    "A pays Z 12500.00",
    "B pays A 12500.00",
  ]
  expect Report.of(input).tax_saved == 25_000
}

test "once own use has replaced a transfer, the first by name still gets all the relief that it can" {
  // For 2025, S uses its own 100, and both of T's later losses go to P.
  expect outcome(under_p([
    company("P", [year(2023, 300), year(2024, 0), year(2025, 200)]),
    company("S", [year(2023, -200), year(2024, -100), year(2025, 200)]),
    company("T", [year(2023, -100), year(2024, -100), year(2025, -100)]),
  ]))
    == [
      "S 2023 gives P 2023 200.00",
      "S 2024 gives S 2025 100.00",
      "T 2023 gives P 2023 100.00",
      "T 2024 gives P 2025 100.00",
      "T 2025 gives P 2025 100.00",
      "P pays S 50.00",
      "P pays T 75.00",
      "S 2025 is taxed on 100.00 of 200.00",
    ]
}

test "own use isn't raised a cent at a time, where names would hand each cent back" {
  // Each cent that S takes back from P leaves room for another, and P's name comes first.
  expect outcome(under_p([
    company("P", [year(2023, 0), year(2024, -10_000_000), year(2025, 10_000_000.01)]),
    company("S", [year(2023, 10_000_000), year(2024, -10_000_000), year(2025, 10_000_000)]),
    company("T", [year(2023, -10_000_000), year(2024, 0), year(2025, 10_000_000)]),
  ]))
    == [
      "P 2024 gives P 2025 10000000.00",
      "S 2024 gives S 2025 10000000.00",
      "T 2023 gives S 2023 10000000.00",
      "S pays T 2500000.00",
      "P 2025 is taxed on 0.01 of 10000000.01",
      "T 2025 is taxed on 10000000.00 of 10000000.00",
    ]
}

// Returns every field of every row, but not the order of the rows.
fn rows_of(report: Report) -> List<Text> {
  rows = (report.transfers + report.own_use).map(row => "{row}")
    + report.payments.map(row => "{row}")
    + report.profits.map(row => "{row}")
    + report.losses.map(row => "{row}")
  rows.sorted() + ["{report.tax_saved}"]
}

test "shuffling a group's lists changes nothing but the order of the rows" (seed: u64) {
  keeps_some = each(false, true)
  var rng = random.new(seed)
  for _ in 0..5 {
    var inputs = [
      draw_group_with_ties(edit rng),
      draw_group_with_odd_cents(edit rng),
      draw_group_with_one_rate(edit rng),
    ]
    for edit input in inputs {
      if keeps_some { drawn.keep_some_taxable(edit rng, edit input) }
      expect rows_of(Report.of(shuffled(edit rng, input))) == rows_of(Report.of(input))
    }
  }
}
