// Tests who gives a loss and who gets relief, where the rules leave a tie.
import random
import ./builders { company, loss_of, period, under_p, usual_rules, year }
import ./drawn { draw_group_with_odd_cents, draw_group_with_ties, shuffled }
import ./group { Company, Rules }
import ./report { Report }

// Returns what's given, paid and left, and expects the same of every order of the companies.
fn settled(companies: [Company], rules: Rules = usual_rules) -> List<Text> {
  answers = under_p(companies, rules).map(input => summary(Report.of(input)))
  for answer in answers { expect answer == answers[0] }
  answers[0]
}

fn summary(report: Report) -> List<Text> {
  given = report.transfers.map(row => "{row.loss_company} gives {row.profit_company} {row.amount}")
  paid = report.payments.map(row => "{row.payer} pays {row.payee} {row.amount}")
  carried =
    report.losses.filter(row => row.carried > 0).map(row => "{row.company} carries {row.carried}")
  taxable = report.profits
    .filter(row => row.taxable > 0)
    .map(row => "{row.company} is taxed on {row.taxable}")
  given.sorted() + paid.sorted() + carried.sorted() + taxable.sorted()
}

test "of two losses that tie, the first by name is given" {
  expect settled([
    company("P", [year(2025, 100_000)]),
    company("A", [year(2025, -100_000)]),
    company("B", [year(2025, -100_000)]),
  ]) == ["A gives P 100000.00", "P pays A 25000.00", "B carries 100000.00"]
}

test "of two profits that tie, the first by name is relieved" {
  expect settled([
    company("P", [year(2025, -100_000)]),
    company("A", [year(2025, 80_000)]),
    company("B", [year(2025, 80_000)]),
  ])
    == [
      "P gives A 80000.00",
      "P gives B 20000.00",
      "A pays P 20000.00",
      "B pays P 5000.00",
      "B is taxed on 60000.00",
    ]
}

test "the first by name is relieved in full, though another company's dates cut its year" {
  expect settled([
    company("P", [year(2025, 0)], [loss_of(2024, 100_000)]),
    company("A", [year(2025, 80_000)]),
    company("B", [year(2025, 80_000)]),
    company("C", [period("2025-07-01", "2026-06-30", 0)]),
  ])
    == [
      "P gives A 80000.00",
      "P gives B 20000.00",
      "A pays P 20000.00",
      "B pays P 5000.00",
      "B is taxed on 60000.00",
    ]
}

test "names are compared by their code points" {
  // In UTF-16, the last pair would be the other way around.
  (first, second) = each(("Z", "a"), ("z", "É"), ("C10", "C9"), ("A", "A B"), ("Ａ", "𝐀"))
  expect settled([
    company("P", [year(2025, 100)]),
    company(first, [year(2025, -100)]),
    company(second, [year(2025, -100)]),
  ]) == ["{first} gives P 100.00", "P pays {first} 25.00", "{second} carries 100.00"]
}

test "a company's own loss goes before one whose name comes first" {
  expect settled([
    company("P"),
    company("A", [year(2024, -50_000), year(2025, 0)]),
    company("B", [year(2024, -50_000), year(2025, 50_000)]),
  ]) == ["A carries 50000.00"]
}

test "a company's own loss still goes first when its older one is needed elsewhere" {
  expect settled([
    company("P", [year(2023, 100, 30)]),
    company("A", [year(2024, -100), year(2025, 0)]),
    company("B", [year(2023, 0), year(2024, -100), year(2025, 100)], [loss_of(2022, 100)]),
  ]) == ["B gives P 100.00", "P pays B 30.00", "A carries 100.00"]
}

test "a company's own loss fills the gap that's left when part of its older one is given away" {
  expect settled([
    company("P", [year(2023, 100)]),
    company("A", [year(2024, -100), year(2025, 0)]),
    company("B", [year(2023, -200), year(2024, -100), year(2025, 200)]),
  ]) == ["B gives P 100.00", "P pays B 25.00", "A carries 100.00"]
}

test "own use moves to other days, if that lets the first by name give all of its loss" {
  expect settled([
    company("P", [year(2025, 365)], [loss_of(2024, 73)]),
    company("A", [year(2025, -292)]),
    company("B", [year(2025, -365)]),
    company("C", [period("2025-07-01", "2026-06-30", 0)]),
  ]) == ["A gives P 292.00", "P pays A 73.00", "B carries 365.00"]
}

test "a fixed price is paid even where it's more than the tax saved" {
  companies = [company("P", [year(2025, 1000, 10)]), company("S", [year(2025, -1000)])]
  rules = Rules { ..usual_rules, compensation: :percent_of_loss(20) }
  expect settled(companies, rules) == ["S gives P 1000.00", "P pays S 200.00"]
  expect Report.of(under_p(companies, rules)[0]).tax_saved == 100
}

// Returns every field of every row, but not the order of the rows.
fn rows_of(report: Report) -> List<Text> {
  rows = (report.transfers + report.own_use).map(row => "{row}")
    + report.payments.map(row => "{row}")
    + report.profits.map(row => "{row}")
    + report.losses.map(row => "{row}")
  rows.sorted() + ["{report.tax_saved}"]
}

test "shuffling a group's lists changes nothing but the order of the rows" (seed: u64) {
  keeps_some = each(false, true)
  var rng = random.new(seed)
  for _ in 0..5 {
    var inputs = [draw_group_with_ties(edit rng), draw_group_with_odd_cents(edit rng)]
    for edit input in inputs {
      if keeps_some { drawn.keep_some_taxable(edit rng, edit input) }
      expect rows_of(Report.of(shuffled(edit rng, input))) == rows_of(Report.of(input))
    }
  }
}
