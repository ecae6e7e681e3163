import ./builders { company, date, dates, filed, holds, loss_of, under_p, usual_rules, year }
import ./group { Company, Group, ProfitCap, Rules }
import ./outcomes { outcome }
import ./report { Report }
import ./workings

fn file(
  companies: [Company],
  entries: [FiledEntry],
  rules: Rules = usual_rules,
) -> (Accounts, Filed) {
  holdings = [holds("P", 100, "S")]
  accounts_and_filed(Group { rules, companies, holdings, filed: entries }.checked())
}

fn refusal(companies: [Company], entries: [FiledEntry], rules: Rules = usual_rules) -> Text {
  _ = file(companies, entries, rules) catch problem { return "{problem}" }
  "accepted"
}

fn pair(profit: Money, loss: Money) -> List<Company> {
  [
    company("P", [year(2025, profit), year(2026, profit)]),
    company("S", [year(2025, -loss), year(2026, 0)]),
  ]
}

fn in_year(amount: Money) -> FiledEntry {
  filed("S", 2025, "P", "2025-01-01", "2025-12-31", amount)
}

fn in_december(amount: Money) -> FiledEntry {
  filed("S", 2025, "P", "2025-12-01", "2025-12-31", amount)
}

fn carried(amount: Money) -> FiledEntry {
  filed("S", 2025, "P", "2026-01-01", "2026-12-31", amount)
}

test "entries leave the rest of each stretch" {
  (accounts, filed) = file(pair(730, 365), [in_year(73), in_december(10), carried(36.50)])
  expect "{[1, 2].map(at => filed.loss_left(accounts, 0, at))}" == "[233.80, 11.70]"
  expect "{[1, 2].map(at => filed.profit_left(accounts, 0, at))}" == "[601.20, 45.80]"
  expect filed.total(:loss(0)) == 119.50 and filed.total(:profit(0)) == 83
}

test "a whole loss, profit or cap allows nothing for rounding" {
  expect refusal(pair(730, 365), [in_year(300), carried(65)]) == "accepted"
  expect refusal(pair(730, 365), [in_year(300), carried(65.01)])
    == "the filed relief is 0.01 over S's loss for 2025-01-01 to 2025-12-31"
  expect refusal(pair(365, 730), [in_year(300), in_year(65.01)])
    == "the filed relief is 0.01 over P's profit for 2025-01-01 to 2025-12-31"

  capped = Rules { ..usual_rules, profit_cap: ProfitCap { percent: 10 } }
  expect refusal(pair(365, 730), [in_year(30), in_december(6.50)], capped) == "accepted"
  expect refusal(pair(365, 730), [in_year(30), in_december(6.51)], capped)
    == "the filed relief is 0.01 over P's cap for 2025-01-01 to 2025-12-31"
}

test "part of a period allows five cents" {
  expect refusal(pair(365, 365), [in_year(73), in_december(24.85)]) == "accepted"
  expect refusal(pair(365, 730), [in_year(73), in_december(24.86)])
    == "the filed relief is 0.06 over P's profit for 2025-12-01 to 2025-12-31"
  expect refusal(pair(730, 365), [
    in_december(30),
    FiledEntry { ..carried(1.06), arose: dates("2025-12-01", "2025-12-31") },
  ]) == "the filed relief is 0.06 over S's loss for 2025-12-01 to 2025-12-31"
}

test "a refusal gives the entry's place, or all that a restated period can't take" {
  expect refusal(pair(365, 365), [in_year(1), FiledEntry { ..in_year(1), loss_company: "P" }])
    == "filed[1]: P has no loss of 2025-01-01 to 2025-12-31"
  expect refusal(pair(0, 365), [in_year(1), carried(2), in_december(4)])
    == "filed[0]: P has no profit in its period of 2025-01-01 to 2025-12-31, so what's filed is 5.00 over"
}

test "losses with the same dates and expiry count as one, and the smallest is used first" {
  twins = [loss_of(2025, 50), loss_of(2025, 30), loss_of(2025, 99, "2030-12-31")]
  companies = [company("P", [year(2026, 365)]), company("S", [year(2026, 0)], twins)]
  (_, filed) = file(companies, [carried(70)])
  expect filed.reliefs.map(relief => "{relief.loss}: {relief.amount}") == ["1: 30.00", "0: 40.00"]
  expect refusal(companies, [carried(80.01)])
    == "the filed relief is 0.01 over S's loss for 2025-01-01 to 2025-12-31"
}

test "entries that are too large to add up are refused" {
  most = Money.units(Int.max_value())
  expect file(pair(1, 1), [in_year(most)]) fails :over_filed("S", :loss, _, _)
  expect file(pair(1, 1), [in_year(most), in_year(0.01)]) fails :filed_too_large
}

fn with_a_lower_rate(loss: Money) -> List<Group> {
  companies = [
    company("P", [year(2025, 100_000)]),
    company("A", [year(2025, 100_000, 19)]),
    company("S", [year(2025, -loss)]),
  ]

  under_p(companies, entries: [filed("S", 2025, "A", "2025-01-01", "2025-12-31", 60_000)])
}

test "an entry stays though it isn't the best, unless its loss is restated" {
  expect outcome(with_a_lower_rate(100_000)) == [
    "S 2025 gives A 2025 60000.00, 60000.00 filed",
    "S 2025 gives P 2025 40000.00",
    "A pays S 11400.00, 0.00 due",
    "P pays S 10000.00",
    "A 2025 is taxed on 40000.00 of 100000.00",
    "P 2025 is taxed on 60000.00 of 100000.00",
  ]

  for input in with_a_lower_rate(100_000) { expect Report.of(input).tax_saved == 21_400 }
  expect outcome(with_a_lower_rate(50_000))
    == ["the filed relief is 10000.00 over S's loss for 2025-01-01 to 2025-12-31"]
}

fn with_a_late_joiner(others: [FiledEntry]) -> List<Group> {
  companies = [
    company("P", [year(2025, 365_000)]),
    company("S", [year(2025, -292_000)]),
    company("T", [year(2025, -365_000)]),
  ]

  entries = [filed("S", 2025, "P", "2025-01-01", "2025-12-31", 292_000)] + others
  under_p(companies, entries: entries, bought_in_october: "T")
}

test "an entry for the whole year takes its share of each day" {
  expect outcome(with_a_late_joiner([])) == [
    "S 2025 gives P 2025 292000.00, 292000.00 filed",
    "T 2025 gives P 2025 18400.00",
    "P pays S 73000.00, 0.00 due",
    "P pays T 4600.00",
    "T carries 273000.00 of 2025-01-01 to 2025-09-30",
    "T carries 73600.00 of 2025-10-01 to 2025-12-31",
    "P 2025 is taxed on 54600.00 of 365000.00",
  ]

  for input in with_a_late_joiner([]) {
    for row in Report.of(input).transfers {
      from = if row.loss_company == "T" { "2025-10-01" } else { "2025-01-01" }
      expect row.days_relieved == [dates(from, "2025-12-31")]
    }
  }
}

fn with_entry_from_t(from: Str, amount: Money) -> List<Group> {
  with_a_late_joiner([filed("T", 2025, "P", from, "2025-12-31", amount)])
}

test "an entry has to qualify on all of its days, and fit their profit" {
  expect outcome(with_entry_from_t("2025-01-01", 1_000))
    == ["filed[1]: T and P didn't qualify under the ownership threshold on 2025-01-01"]
  expect outcome(with_entry_from_t("2025-10-01", 20_000))
    == ["the filed relief is 1600.00 over P's profit for 2025-10-01 to 2025-12-31"]

  accepted = outcome(with_entry_from_t("2025-10-01", 10_000))
  expect accepted.has("T 2025 gives P 2025 18400.00, 10000.00 filed")
  expect accepted.has("P pays T 4600.00, 2100.00 due")
}

test "a carried loss comes from the days in `arose`" {
  companies = [
    company("P", [year(2025, 0), year(2026, 365_000)]),
    company("S", [year(2025, -365_000), year(2026, 0)]),
  ]

  entry = filed("S", 2025, "P", "2026-01-01", "2026-12-31", 50_000)
  since_bought = FiledEntry { ..entry, arose: dates("2025-10-01", "2025-12-31") }
  expect outcome(under_p(companies, entries: [since_bought], bought_in_october: "S")) == [
    "S 2025 gives P 2026 92000.00, 50000.00 filed",
    "P pays S 23000.00, 10500.00 due",
    "S carries 273000.00 of 2025-01-01 to 2025-09-30",
    "P 2026 is taxed on 273000.00 of 365000.00",
  ]

  expect outcome(under_p(companies, entries: [entry], bought_in_october: "S")) == [
    "filed[0]: `carried_losses` is same_group, and S and P didn't qualify on 2025-01-01, "
      + "when the loss arose",
  ]
}

test "the workings refuse the same entries as a schedule" {
  (refused, accepted) = (with_a_lower_rate(50_000)[0], with_a_lower_rate(60_000)[0])
  expect workings.qualifying_pairs(refused) fails :over_filed(_, _, _, _)
  expect workings.stakes_on(refused, date("2025-01-01")) fails :over_filed(_, _, _, _)
  expect workings.qualifying_pairs(accepted).size == 3
}

test "identical entries add up" {
  companies = [company("P", [year(2025, 100_000, 30)]), company("S", [year(2025, -100_000)])]
  half = filed("S", 2025, "P", "2025-01-01", "2025-12-31", 50_000)
  expect outcome(under_p(companies, entries: [half, half]))
    == ["S 2025 gives P 2025 100000.00, 100000.00 filed", "P pays S 30000.00, 0.00 due"]
}
