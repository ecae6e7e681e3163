import ./builders { company, dates, holds, loss_of, usual_rules, year }
import ./group { Company, Group, ProfitCap, Rules }

fn file(
  companies: [Company],
  entries: [FiledEntry],
  rules: Rules = usual_rules,
) -> (Accounts, Filed) {
  holdings = [holds("P", 100, "S")]
  accounts = Accounts.of(Group { rules, companies, holdings, filed: entries }.checked())
  (accounts, Filed.of(accounts, entries))
}

fn refusal(companies: [Company], entries: [FiledEntry], rules: Rules = usual_rules) -> Text {
  _ = file(companies, entries, rules) catch problem { return "{problem}" }
  "accepted"
}

fn pair(profit: Money, loss: Money) -> List<Company> {
  [
    company("P", [year(2025, profit), year(2026, profit)]),
    company("S", [year(2025, -loss), year(2026, 0)]),
  ]
}

fn in_year(amount: Money) -> FiledEntry {
  builders.filed("S", 2025, "P", "2025-01-01", "2025-12-31", amount)
}

fn in_december(amount: Money) -> FiledEntry {
  builders.filed("S", 2025, "P", "2025-12-01", "2025-12-31", amount)
}

fn carried(amount: Money) -> FiledEntry {
  builders.filed("S", 2025, "P", "2026-01-01", "2026-12-31", amount)
}

test "entries leave the rest of each stretch" {
  (accounts, filed) = file(pair(730, 365), [in_year(73), in_december(10), carried(36.50)])
  expect "{[1, 2].map(at => filed.loss_left(accounts, 0, at))}" == "[233.80, 11.70]"
  expect "{[1, 2].map(at => filed.profit_left(accounts, 0, at))}" == "[601.20, 45.80]"
  expect filed.total(:loss(0)) == 119.50 and filed.total(:profit(0)) == 83
}

test "a whole loss, profit or cap allows nothing for rounding" {
  expect refusal(pair(730, 365), [in_year(300), carried(65)]) == "accepted"
  expect refusal(pair(730, 365), [in_year(300), carried(65.01)])
    == "the filed relief is 0.01 over S's loss for 2025-01-01 to 2025-12-31"
  expect refusal(pair(365, 730), [in_year(300), in_year(65.01)])
    == "the filed relief is 0.01 over P's profit for 2025-01-01 to 2025-12-31"

  capped = Rules { ..usual_rules, profit_cap: ProfitCap { percent: 10 } }
  expect refusal(pair(365, 730), [in_year(30), in_december(6.50)], capped) == "accepted"
  expect refusal(pair(365, 730), [in_year(30), in_december(6.51)], capped)
    == "the filed relief is 0.01 over P's cap for 2025-01-01 to 2025-12-31"
}

test "part of a period allows five cents" {
  expect refusal(pair(365, 365), [in_year(73), in_december(24.85)]) == "accepted"
  expect refusal(pair(365, 730), [in_year(73), in_december(24.86)])
    == "the filed relief is 0.06 over P's profit for 2025-12-01 to 2025-12-31"
  expect refusal(pair(730, 365), [
    in_december(30),
    FiledEntry { ..carried(1.06), arose: dates("2025-12-01", "2025-12-31") },
  ]) == "the filed relief is 0.06 over S's loss for 2025-12-01 to 2025-12-31"
}

test "a refusal gives the entry's place, or all that a restated period can't take" {
  expect refusal(pair(365, 365), [in_year(1), FiledEntry { ..in_year(1), loss_company: "P" }])
    == "filed[1]: P has no loss of 2025-01-01 to 2025-12-31"
  expect refusal(pair(0, 365), [in_year(1), carried(2), in_december(4)])
    == "filed[0]: P has no profit in its period of 2025-01-01 to 2025-12-31, so what's filed is 5.00 over"
}

test "losses with the same dates and expiry count as one, and the smallest is used first" {
  twins = [loss_of(2025, 50), loss_of(2025, 30), loss_of(2025, 99, "2030-12-31")]
  companies = [company("P", [year(2026, 365)]), company("S", [year(2026, 0)], twins)]
  (_, filed) = file(companies, [carried(70)])
  expect filed.reliefs.map(relief => "{relief.loss}: {relief.amount}") == ["1: 30.00", "0: 40.00"]
  expect refusal(companies, [carried(80.01)])
    == "the filed relief is 0.01 over S's loss for 2025-01-01 to 2025-12-31"
}

test "entries that are too large to add up are refused" {
  most = Money.units(Int.max_value())
  expect file(pair(1, 1), [in_year(most)]) fails :over_filed("S", :loss, _, _)
  expect file(pair(1, 1), [in_year(most), in_year(0.01)]) fails :filed_too_large
}
