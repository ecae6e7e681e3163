// The owner's cases for filed relief, each in every order of the companies.
import ./builders { closed, company, dates, filed, holds, period, under_p, usual_rules, year }
import ./filing
import ./group { Company, FiledEntry, Group, ProfitCap, Rules }
import ./money { Money }
import ./outcomes { outcome }
import ./report { Report }
import ./workings

// P has held all of each other company since 2010, except that it bought `bought` in October 2025.
fn groups(
  companies: [Company],
  entries: [FiledEntry],
  rules: Rules = usual_rules,
  bought: Str = "",
) -> List<Group> {
  under_p(companies, rules).map(input => {
    holdings = input.holdings.map(holding => {
      if holding.company == bought { holds("P", 100, bought, "2025-10-01") } else { holding }
    })

    Group { ..input, holdings, filed: entries }
  })
}

const first_period = period("2025-04-01", "2026-03-31", 365_000)

fn second_run(amount: Money, is_closed: Bool = false, rules: Rules = usual_rules) -> List<Group> {
  first = if is_closed { closed(first_period) } else { first_period }
  companies = [
    company("P", [first, period("2026-04-01", "2027-03-31", 365_000)]),
    company("S", [year(2025, -365_000), year(2026, -365_000)]),
  ]

  groups(companies, [filed("S", 2025, "P", "2025-04-01", "2025-12-31", amount)], rules)
}

test "the first run gives one entry" {
  for input in under_p([company("P", [first_period]), company("S", [year(2025, -365_000)])]) {
    expect filing.entries_of(input) == [filed("S", 2025, "P", "2025-04-01", "2025-12-31", 275_000)]
  }
}

test "a filed period shares its last days with the next year's loss" {
  expect outcome(second_run(275_000)) == [
    "S 2025 gives P 2025 365000.00, 275000.00 filed",
    "S 2026 gives P 2026 275000.00",
    "P pays S 160000.00, 91250.00 due",
    "S carries 90000.00 of 2026-01-01 to 2026-12-31",
    "P 2026 is taxed on 90000.00 of 365000.00",
  ]
}

test "a closed period gets only what's filed" {
  expect outcome(second_run(275_000, is_closed: true)) == [
    "S 2025 gives P 2025 275000.00, 275000.00 filed",
    "S 2025 gives P 2026 90000.00",
    "S 2026 gives P 2026 185000.00",
    "P pays S 137500.00, 68750.00 due",
    "S carries 180000.00 of 2026-01-01 to 2026-12-31",
    "P 2025 is taxed on 90000.00 of 365000.00",
    "P 2026 is taxed on 90000.00 of 365000.00",
  ]
}

test "filed relief counts toward the cap" {
  rules = Rules { ..usual_rules, profit_cap: ProfitCap { percent: 50 } }
  expect outcome(second_run(182_500, rules: rules)) == [
    "S 2025 gives P 2025 182500.00, 182500.00 filed",
    "S 2025 gives P 2026 182500.00",
    "P pays S 91250.00, 45625.00 due",
    "S carries 365000.00 of 2026-01-01 to 2026-12-31",
    "P 2025 is taxed on 182500.00 of 365000.00",
    "P 2026 is taxed on 182500.00 of 365000.00",
  ]

  expect outcome(second_run(182_500.01, rules: rules))
    == ["the filed relief is 0.01 over P's cap for 2025-04-01 to 2026-03-31"]
}

fn with_a_lower_rate(loss: Money) -> List<Group> {
  companies = [
    company("P", [year(2025, 100_000)]),
    company("A", [year(2025, 100_000, 19)]),
    company("S", [year(2025, -loss)]),
  ]

  groups(companies, [filed("S", 2025, "A", "2025-01-01", "2025-12-31", 60_000)])
}

test "an entry stays though it isn't the best, unless its loss is restated" {
  expect outcome(with_a_lower_rate(100_000)) == [
    "S 2025 gives A 2025 60000.00, 60000.00 filed",
    "S 2025 gives P 2025 40000.00",
    "A pays S 11400.00, 0.00 due",
    "P pays S 10000.00",
    "A 2025 is taxed on 40000.00 of 100000.00",
    "P 2025 is taxed on 60000.00 of 100000.00",
  ]

  for input in with_a_lower_rate(100_000) { expect Report.of(input).tax_saved == 21_400 }
  expect outcome(with_a_lower_rate(50_000))
    == ["the filed relief is 10000.00 over S's loss for 2025-01-01 to 2025-12-31"]
}

fn with_a_late_joiner(others: [FiledEntry]) -> List<Group> {
  companies = [
    company("P", [year(2025, 365_000)]),
    company("S", [year(2025, -292_000)]),
    company("T", [year(2025, -365_000)]),
  ]

  groups(
    companies,
    [filed("S", 2025, "P", "2025-01-01", "2025-12-31", 292_000)] + others,
    bought: "T",
  )
}

test "an entry for the whole year takes its share of each day" {
  expect outcome(with_a_late_joiner([])) == [
    "S 2025 gives P 2025 292000.00, 292000.00 filed",
    "T 2025 gives P 2025 18400.00",
    "P pays S 73000.00, 0.00 due",
    "P pays T 4600.00",
    "T carries 273000.00 of 2025-01-01 to 2025-09-30",
    "T carries 73600.00 of 2025-10-01 to 2025-12-31",
    "P 2025 is taxed on 54600.00 of 365000.00",
  ]

  for input in with_a_late_joiner([]) {
    for row in Report.of(input).transfers {
      from = if row.loss_company == "T" { "2025-10-01" } else { "2025-01-01" }
      expect row.days_relieved == [dates(from, "2025-12-31")]
    }
  }
}

fn with_entry_from_t(from: Str, amount: Money) -> List<Group> {
  with_a_late_joiner([filed("T", 2025, "P", from, "2025-12-31", amount)])
}

test "an entry has to qualify on all of its days, and fit their profit" {
  expect outcome(with_entry_from_t("2025-01-01", 1_000))
    == ["filed[1]: T and P didn't qualify under the ownership threshold on 2025-01-01"]
  expect outcome(with_entry_from_t("2025-10-01", 20_000))
    == ["the filed relief is 1600.00 over P's profit for 2025-10-01 to 2025-12-31"]

  accepted = outcome(with_entry_from_t("2025-10-01", 10_000))
  expect accepted.has("T 2025 gives P 2025 18400.00, 10000.00 filed")
  expect accepted.has("P pays T 4600.00, 2100.00 due")
}

test "a carried loss comes from the days in `arose`" {
  companies = [
    company("P", [year(2025, 0), year(2026, 365_000)]),
    company("S", [year(2025, -365_000), year(2026, 0)]),
  ]

  entry = filed("S", 2025, "P", "2026-01-01", "2026-12-31", 50_000)
  since_bought = FiledEntry { ..entry, arose: dates("2025-10-01", "2025-12-31") }
  expect outcome(groups(companies, [since_bought], bought: "S")) == [
    "S 2025 gives P 2026 92000.00, 50000.00 filed",
    "P pays S 23000.00, 10500.00 due",
    "S carries 273000.00 of 2025-01-01 to 2025-09-30",
    "P 2026 is taxed on 273000.00 of 365000.00",
  ]

  expect outcome(groups(companies, [entry], bought: "S")) == [
    "filed[0]: `carried_losses` is same_group, and S and P didn't qualify on 2025-01-01, "
      + "when the loss arose",
  ]
}

test "what was listed is accepted, though an unrelated company changes the rounding" {
  companies = [
    company("P", [year(2025, 107_000)]),
    company("A", [year(2025, -98_000)]),
    company("B", [year(2025, -9_000)]),
  ]

  stranger = company("Q", [period("2025-04-01", "2026-03-31", 0)])
  again = under_p(companies).map(input => {
    Group { ..input, companies: input.companies + [stranger], filed: filing.entries_of(input) }
  })

  expect outcome(again) == [
    "A 2025 gives P 2025 98000.00, 98000.00 filed",
    "B 2025 gives P 2025 9000.00, 9000.00 filed",
    "P pays A 24500.00, 0.00 due",
    "P pays B 2250.00, 0.00 due",
  ]
}

test "the workings refuse the same entries as a schedule" {
  (refused, accepted) = (with_a_lower_rate(50_000)[0], with_a_lower_rate(60_000)[0])
  expect workings.qualifying_pairs(refused) fails :over_filed(_, _, _, _)
  expect workings.stakes_on(refused, builders.date("2025-01-01")) fails :over_filed(_, _, _, _)
  expect workings.qualifying_pairs(accepted).size == 3
}

test "identical entries add up" {
  companies = [company("P", [year(2025, 100_000, 30)]), company("S", [year(2025, -100_000)])]
  half = filed("S", 2025, "P", "2025-01-01", "2025-12-31", 50_000)
  expect outcome(groups(companies, [half, half]))
    == ["S 2025 gives P 2025 100000.00, 100000.00 filed", "P pays S 30000.00, 0.00 due"]
}

test "a used loss comes back if the period that it relieved is dropped, but not if it's closed" {
  loser = company("S", [year(2025, -100_000), year(2026, 0)])
  entry = filed("S", 2025, "P", "2025-01-01", "2025-12-31", 100_000)
  kept = company("P", [closed(year(2025, 100_000)), year(2026, 100_000)])
  expect outcome(groups([kept, loser], [entry])) == [
    "S 2025 gives P 2025 100000.00, 100000.00 filed",
    "P pays S 25000.00, 0.00 due",
    "P 2026 is taxed on 100000.00 of 100000.00",
  ]

  expect outcome(groups([company("P", [year(2026, 100_000)]), loser], []))
    == ["S 2025 gives P 2026 100000.00", "P pays S 25000.00"]
}

test "a rate that's corrected after filing changes the payment, and leaves nothing due" {
  loser = company("S", [year(2025, -100_000)])
  entries = filing.entries_of(groups([company("P", [year(2025, 100_000, 25)]), loser], [])[0])
  expect outcome(groups([company("P", [year(2025, 100_000, 30)]), loser], entries))
    == ["S 2025 gives P 2025 100000.00, 100000.00 filed", "P pays S 30000.00, 0.00 due"]
}
