import ./builders { closed, company, group_of, holds, keeping, usual_rules, year }
import ./group { CarriedLosses, ProfitCap, Rules }

// The stretches of the group below.
table When          | stretch: Size {
  year_before       | 1
  before_joining    | 2
  after_joining     | 3
  year_after        | 4
  after_last_period | 5
}

// S loses 1.00 a day in 2025, and joins P for the last 31 days of it. P earns in each of four
// years.
fn ledger_with(rules: Rules = usual_rules, yearly_profit: Money = 730) -> Ledger {
  parent = company("P", [2024, 2025, 2026, 2027].map(number => year(number, yearly_profit)))
  companies = [parent, company("S", [year(2024, 0), year(2025, -365), year(2026, 0)])]
  Ledger.of(group_of(companies, [holds("P", 100, "S", "2025-12-01")], rules))
}

fn relief(arose: When, earned: When, amount: Amount = 1) -> NewRelief {
  profit = match earned {
    :year_before => 0
    :before_joining | :after_joining => 1
    :year_after => 2
    :after_last_period => 3
  }

  NewRelief { loss: 0, arose: arose.stretch, profit, earned: earned.stretch, amount }
}

test "the loss of the overlapping days can be used once" {
  var ledger = ledger_with()
  ledger.post(relief(:after_joining, :after_joining, 30))
  expect ledger.post(relief(:after_joining, :year_after, 1.01)) fails :loss_used_up
  ledger.post(relief(:after_joining, :year_after, 1))
}

test "the profit of the overlapping days can be relieved once" {
  var ledger = ledger_with(yearly_profit: 36.50)
  ledger.post(relief(:after_joining, :after_joining, 3.10))
  expect ledger.post(relief(:after_joining, :after_joining, 0.01)) fails :profit_used_up
}

test "relief stops at the cap" {
  var ledger = ledger_with(Rules { ..usual_rules, profit_cap: ProfitCap { percent: 1 } })
  ledger.post(relief(:after_joining, :after_joining, 7.30))
  expect ledger.post(relief(:after_joining, :after_joining, 0.01)) fails :profit_used_up
}

test "relief stops at what the period keeps taxable" {
  companies = [company("P", [keeping(700, year(2025, 730))]), company("S", [year(2025, -365)])]
  var ledger = Ledger.of(group_of(companies, [holds("P", 100, "S")]))
  unkept = NewRelief { loss: 0, arose: 1, profit: 0, earned: 1, amount: 30 }
  ledger.post(unkept)
  expect ledger.post(NewRelief { ..unkept, amount: 0.01 }) fails :profit_kept
}

test "only these days can be set against each other" {
  carried_losses = each(CarriedLosses.all)
  (arose, earned) = (each(When.all), each(When.all))
  expected = match (arose, earned) {
    (:after_joining, :after_joining) => true
    (:after_joining, :year_after) => carried_losses != :not_shared
    (:before_joining, :year_after) => carried_losses == :any_group
    else => false
  }

  var ledger = ledger_with(Rules { ..usual_rules, carried_losses })
  if expected {
    ledger.post(relief(arose, earned))
  } else {
    expect ledger.post(relief(arose, earned)) fails :not_allowed
  }
}

test "an expired loss is refused" {
  var ledger = ledger_with(Rules { ..usual_rules, carry_forward_years: 0 })
  ledger.post(relief(:after_joining, :after_joining))
  expect ledger.post(relief(:after_joining, :year_after)) fails :not_allowed
}

test "a closed period's profit is refused" {
  companies = [company("P", [closed(year(2025, 730))]), company("S", [year(2025, -365)])]
  var ledger = Ledger.of(group_of(companies, [holds("P", 100, "S")]))
  expect ledger.post(NewRelief {
    loss: 0,
    arose: 1,
    profit: 0,
    earned: 1,
    amount: 1,
  }) fails :not_allowed
}

test "new relief only gets what filed relief has left, in all and in each stretch" {
  input = group.Group {
    rules: Rules { ..usual_rules, profit_cap: ProfitCap { percent: 50 } },
    companies: [company("P", [year(2025, 365)]), company("S", [year(2025, -730)])],
    holdings: [holds("P", 100, "S")],
    filed: [builders.filed("S", 2025, "P", "2025-12-01", "2025-12-31", 30)],
  }

  var ledger = Ledger.of(input.checked())
  in_december = NewRelief { loss: 0, arose: 2, profit: 0, earned: 2, amount: 1 }
  expect ledger.post(NewRelief { ..in_december, amount: 32.01 }) fails :loss_used_up
  expect ledger.post(NewRelief { ..in_december, amount: 1.01 }) fails :profit_used_up
  ledger.post(in_december)

  until_december = NewRelief { loss: 0, arose: 1, profit: 0, earned: 1, amount: 151.50 }
  expect ledger.post(NewRelief { ..until_december, amount: 151.51 }) fails :profit_used_up
  ledger.post(until_december)
}
