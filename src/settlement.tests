import ./builders { company, filed, group_of, holds, under_p, usual_rules, year }
import ./group { Compensation, Group, Rules }
import ./outcomes { outcome }
import ./report { Report }

// S's loss relieves two of P's profits, and one of its own.
fn settle(compensation: Compensation) -> Settlement {
  companies = [
    company("P", [year(2024, 100.03, 25), year(2025, 200, 30)]),
    company("S", [year(2024, -999), year(2025, 50, 10)]),
  ]

  rules = Rules { ..usual_rules, compensation }
  Settlement.of(Schedule.of(group_of(companies, [holds("P", 100, "S")], rules)))
}

const p_pays_s = Parties { payer: 0, payee: 1 }

test "a company pays the tax that another's loss saved it, and nothing for its own" {
  settled = settle(:tax_saved)
  expect "{settled.prices.map(price => price.tax_saved)}" == "[25.00, 60.00, 5.00]"
  expect settled.payments.size == 1 and settled.payments[p_pays_s] == 85
}

test "a group may agree on a fixed price, or on none" {
  expect settle(:percent_of_loss(50)).payments[p_pays_s] == 150.01
  expect settle(:percent_of_loss(0)).payments.is_empty()
}

test "a fixed price is paid even where it's more than the tax saved" {
  companies = [company("P", [year(2025, 1000, 10)]), company("S", [year(2025, -1000)])]
  rules = Rules { ..usual_rules, compensation: :percent_of_loss(20) }
  expect outcome(under_p(companies, rules)) == ["S 2025 gives P 2025 1000.00", "P pays S 200.00"]
  expect Report.of(under_p(companies, rules)[0]).tax_saved == 100
}

test "what's due is the payment less the cost of what's filed, each rounded down for its row" {
  (compensation, due) = each((Compensation.tax_saved, Money(22.50)), (:percent_of_loss(50), 45))
  input = Group {
    rules: Rules { ..usual_rules, compensation },
    companies: [company("P", [year(2025, 100.04)]), company("S", [year(2025, -999)])],
    holdings: [holds("P", 100, "S")],
    filed: [
      filed("S", 2025, "P", "2025-01-01", "2025-12-31", 5.02),
      filed("S", 2025, "P", "2025-01-01", "2025-12-31", 5.03),
    ],
  }

  expect Settlement.of(Schedule.of(input.checked())).dues[p_pays_s] == due
}
