import ./builders { company, group_of, holds, loss_of, span, usual_rules, year }
import ./group { CarriedLosses }

test "a relief lists the days that it covers, either side of a gap" {
  companies = [company("P", [year(2025, 730)]), company("S", [year(2025, -365)])]
  holdings = [holds("P", 100, "S", to: "2025-01-31"), holds("P", 100, "S", "2025-12-01")]
  plan = Schedule.of(group_of(companies, holdings))
  months = [span("2025-01-01", "2025-01-31"), span("2025-12-01", "2025-12-31")]
  expect plan.reliefs == [Relief { loss: 0, profit: 0, amount: 62, days: months }]
  expect plan.profits[0].taxable == 668
}

test "what's left of a loss expires or is carried" {
  brought_forward = [
    loss_of(2019, 5, "2024-12-31"),
    loss_of(2020, 50, "2025-12-31"),
    loss_of(2021, 7, "2026-01-01"),
  ]
  plan = Schedule.of(group_of([company("S", [year(2025, 20)], brought_forward)]))
  expect plan.losses.map(outcome => "{outcome.used} {outcome.expired} {outcome.carried}")
    == ["0.00 5.00 0.00", "20.00 30.00 0.00", "0.00 0.00 7.00"]
}

test "a loss from before a purchase stays apart when it's brought forward in a later run" {
  holdings = [holds("P", 100, "S", "2025-12-01")]
  first_year = [company("P", [year(2025, 36.50)]), company("S", [year(2025, -365)])]
  parts = Schedule.of(group_of(first_year, holdings)).losses[0].carried_parts
  expect parts.map(part => "{part.days()}: {part.amount}")
    == ["2025-01-01 to 2025-11-30: 334.00", "2025-12-01 to 2025-12-31: 27.90"]

  second_year = [company("P", [year(2026, 999)]), company("S", [year(2026, 0)], parts)]
  expect Schedule.of(group_of(second_year, holdings)).profits[0].relief == 27.90
}

test "a company with no period has no overlapping days, so it keeps its losses" {
  companies = [company("P", [year(2025, 20)]), company("S", [], [loss_of(2023, 5)])]
  plan = Schedule.of(group_of(companies, [holds("P", 100, "S")]))
  expect plan.reliefs.is_empty() and plan.losses[0].carried == 5
}

test "an empty group has an empty schedule" {
  plan = Schedule.of(group_of([]))
  expect plan.reliefs.is_empty() and plan.losses.is_empty() and plan.profits.is_empty()
}

test "the largest amounts and the longest periods are exact" {
  half = Money.units(Int.max_value() / 2)
  companies = [
    company("P", [builders.period("0000-01-01", "9999-12-31", half)]),
    company("S", [builders.period("0000-01-01", "9999-12-31", -half - 0.01)]),
  ]

  plan = Schedule.of(group_of(companies, [holds("P", 100, "S", "0000-01-01")]))
  expect plan.losses[0].used == half and plan.losses[0].carried == 0.01
}

test "a carried loss is only split at a purchase if that changes who may use it" {
  rules = Rules { ..usual_rules, carried_losses: each(CarriedLosses.all) }
  companies = [company("P"), company("S", [year(2025, -365)])]
  plan = Schedule.of(group_of(companies, [holds("P", 100, "S", "2025-12-01")], rules))
  expect plan.losses[0].carried_parts.size
    == if rules.carried_losses == :same_group { 2 } else { 1 }
}
