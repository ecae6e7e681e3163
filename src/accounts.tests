import random
import ./builders { company, date, group_of, holds, loss_of, span, usual_rules, year }
import ./drawn { draw_group }

test "a loss expires whole years after its period ends" {
  expect expiry(date("2023-12-31"), 5) == date("2028-12-31")
  expect expiry(date("2023-04-05"), 0) == date("2023-04-05")
  expect expiry(date("2023-02-28"), 1) == date("2024-02-29")
  expect expiry(date("2024-02-28"), 4) == date("2028-02-28")
  expect expiry(date("2024-02-29"), 1) == date("2025-02-28")
}

test "a loss with no limit, or one past the calendar's end, never expires" {
  expect expiry(date("2023-12-31"), none) is none
  expect expiry(date("9999-01-31"), 1) is none
  expect expiry(date("2023-12-31"), Int.max_value()) is none
}

test "the cap is the allowance for the period's length, and a share of the rest" {
  cap = ProfitCap { yearly_allowance: 366, percent: 50 }
  expect relief_cap(300, span("2024-01-01", "2024-12-31"), cap) == 300
  expect relief_cap(1366.01, span("2024-01-01", "2024-12-31"), cap) == 866
  expect relief_cap(1366, span("2023-03-01", "2024-02-29"), cap) == 866
  expect relief_cap(1366, span("2024-03-01", "2025-02-28"), cap) == 866
  expect relief_cap(1031, span("2024-01-01", "2024-01-31"), cap) == 531.04
  expect relief_cap(1031, span("9999-12-01", "9999-12-31"), cap) == 531.04
  expect relief_cap(1000, span("2024-02-29", "2024-02-29"), cap) == 500
}

test "a loss lapses if its own company's periods reach its expiry, or another's begin after it" {
  (latest, lapses) = each((2025, [true, false, false]), (2030, [true, true, true]))
  brought_forward = [loss_of(2022, 1), loss_of(2022, 2, "2025-01-01")]
  companies = [company("A", [year(2024, -3)], brought_forward), company("B", [year(latest, 0)])]
  accounts = Accounts.of(group_of(companies, [], Rules { ..usual_rules, carry_forward_years: 2 }))
  expect accounts.losses.filter_map(loss => loss.expires)
    == ["2024-12-31", "2025-01-01", "2026-12-31"].map(date)
  expect accounts.losses.map(loss => loss.lapses) == lapses
  expect accounts.profits.is_empty()
}

test "the calendar is cut at periods, expiries and changes of membership" {
  companies = [company("A", [year(2024, 1)], [loss_of(2023, 1, "2024-03-31")]), company("B")]
  holdings = [holds("A", 80, "B", "2024-10-01"), holds("A", 20, "B", "2024-11-01")]
  expect Accounts.of(group_of(companies, holdings)).stretches.map(stretch => "{stretch.to()}")
    == ["2022-12-31", "2023-12-31", "2024-03-31", "2024-09-30", "2024-12-31", "9999-12-31"]
}

test "ownership isn't traced before the first loss or period, or after the last" (seed: u64) {
  var rng = random.new(seed)
  accounts = Accounts.of(draw_group(edit rng).checked())
  spans = accounts.periods.flat_map(periods => periods) + accounts.losses.map(loss => loss.days)
  for era in accounts.membership.eras {
    expect spans.any(dated => dated.first <= era.days.first)
    expect spans.any(dated => dated.last >= era.days.last)
  }
}
