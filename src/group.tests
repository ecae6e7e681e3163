import ./builders { company, date, group_of, holds, loss_of, period, year }

test "each company is listed once" {
  expect group_of([company("A"), company("A")]) fails :repeated_company("A")
  expect group_of([company("A")], [holds("A", 80, "B")]) fails :unknown_company("B")
  expect group_of([company("A")], [holds("B", 80, "A")]) fails :unknown_company("B")
}

test "periods may be in any order and have gaps, but may not share a day" {
  _ = group_of([company("A", [year(2026, 1), year(2023, 1), year(2024, 1)])])
  expect group_of([
    company("A", [period("2024-12-31", "2025-06-30", 1), year(2024, 1)]),
  ]) fails :overlapping_periods("A", Date { year: 2024, month: 12, day: 31 })
}

test "a loss is brought forward from before the first period" {
  years = [year(2025, 0), year(2024, -1)]
  _ = group_of([company("A", years, [loss_of(2023, 1, "2023-12-31")])])
  _ = group_of([company("A", [], [loss_of(2023, 1)])])
  expect group_of([company("A", years, [loss_of(2024, 1)])]) fails :loss_not_earlier("A", _)
  expect group_of([
    company("A", years, [loss_of(2023, 1, "2023-12-30")]),
  ]) fails :loss_expires_early("A", _)
}

test "a loss that's brought forward may not share even a day with the first period" {
  losses = [loss_of(2023, 1)]
  expect group_of([company("A", [period("2024-01-01", "2024-06-30", 1)], losses)]) succeeds
  expect group_of([
    company("A", [period("2023-12-31", "2024-06-30", 1)], losses),
  ]) fails :loss_not_earlier("A", _)
}

test "a buyer and a seller can't both hold the shares on the day of the sale" {
  companies = [company("A"), company("B"), company("C")]
  sold = holds("A", 100, "C", to: "2024-06-30")
  _ = group_of(companies, [sold, holds("B", 100, "C", "2024-07-01")])
  expect group_of(companies, [sold, holds("B", 0.000001, "C", "2024-06-30")]) fails :over_owned(
    "C",
    Date { year: 2024, month: 6, day: 30 },
  )
}

test "a holding is only repeated if its owner, company, percentage and days are all the same" {
  companies = [company("A"), company("B"), company("C")]
  holdings: List<Holding> = [
    holds("A", 10, "C"),
    holds("B", 10, "C"),
    holds("A", 10, "B"),
    holds("A", 10.000001, "C"),
    holds("A", 10, "C", "2000-01-02"),
    holds("A", 10, "C", to: "9999-12-30"),
  ]

  expect group_of(companies, holdings) succeeds
  for repeat in holdings + [holds("A", 10, "C", to: "9999-12-31")] {
    expect group_of(companies, holdings + [repeat]) fails :repeated_holding(_, _, _)
  }
}

type Near = Int where 1 <= it <= 9
type Quarters = Int where 0 <= it <= 4

fn january(day: Int) -> Text { "2025-01-0{day}" }

test "periods are refused exactly when some day is in two of them" (ends: [(Near, Near); 3]) {
  periods = ends.map(((a, b)) => period(january(min(a, b)), january(max(a, b)), 1))
  var is_shared = false
  for day in 1..=9 {
    if ends.count(((a, b)) => min(a, b) <= day <= max(a, b)) > 1 { is_shared = true }
  }

  if is_shared {
    expect group_of([company("A", periods)]) fails :overlapping_periods("A", _)
  } else {
    expect group_of([company("A", periods)]) succeeds
  }
}

test "holdings are refused exactly when one is repeated, or they pass 100% on some day" (
  drawn: [(Near, Near, Quarters); 3],
) {
  holdings = drawn.map(((a, b, quarters)) => {
    holds("A", money.Percentage(25 * quarters), "B", january(min(a, b)), january(max(a, b)))
  })

  var is_over = false
  for day in 1..=9 {
    held = drawn.filter(((a, b, _)) => min(a, b) <= day <= max(a, b))
    if held.sum(holding => Int(holding.2)) > 4 { is_over = true }
  }

  companies = [company("A"), company("B")]
  if holdings.any(holding => holdings.count(other => other == holding) > 1) {
    expect group_of(companies, holdings) fails :repeated_holding("A", "B", _)
  } else if is_over {
    expect group_of(companies, holdings) fails :over_owned("B", _)
  } else {
    expect group_of(companies, holdings) succeeds
  }
}

test "amounts that can't be added up are refused" {
  _ = group_of([company("A", [year(2024, most_money)])])
  expect group_of([
    company("A", [year(2024, most_money)], [loss_of(2023, 0.01)]),
  ]) fails :amounts_too_large
  expect group_of([
    company("A", [year(2024, Money.units(Int.min_value()))]),
  ]) fails :amounts_too_large
}

fn refusal(rules: Str, holding: Str = "") -> Text {
  verdict(`{"rules":` + rules + `,"companies":[],"holdings":[` + holding + "]}")
}

fn verdict(source: Str) -> Text {
  _ = Group.from_json(source) catch e { return "{e}" }
  "accepted"
}

test "JSON that's out of range or misspelled is refused, with its place" {
  rules = `{"ownership":{"at_least":75}}`
  expect refusal(rules) == "accepted"
  expect refusal(rules.replace("75", "0")) == `"rules.ownership.at_least": must be more than 0`
  expect refusal(rules.replace("75", "101")) == `"rules.ownership.at_least": must be 0 to 100`
  expect refusal(`{"ownership":{"at_least":75},"carry_years":5}`)
    == `"rules": line 1: the name at column 39 isn't allowed here`

  backward = `{"owner":"A","company":"B","percent":9,"from":"2024-02-02","to":"2024-02-01"}`
  expect refusal(rules, backward) == `"holdings[0]": ends before it begins`
}

const sample: Str = embed "../demo/group.json"

test "dates that run backward, a negative life and a blank name are refused as they're read" {
  cases = [
    (`"2026-03-31"`, `"2025-03-31"`, `"companies[2].periods[0]": ends before it begins`),
    (`"2020-01-31"`, `"2019-01-31"`, `"companies[1].brought_forward[0]": ends before it begins`),
    (`years": 5`, `years": -1`, `"rules.carry_forward_years": must be at least 0`),
    (`"Alder"`, `" "`, `"companies[0].name": can't be blank`),
  ]

  for (good, bad, message) in cases { expect verdict(sample.replace(good, bad)) == message }
}
