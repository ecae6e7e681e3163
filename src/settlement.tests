import ./builders { company, group_of, holds, usual_rules, year }
import ./group { Compensation, Rules }

// S's loss relieves two of P's profits, and one of its own.
fn settle(compensation: Compensation) -> Settlement {
  companies = [
    company("P", [year(2024, 100.03, 25), year(2025, 200, 30)]),
    company("S", [year(2024, -999), year(2025, 50, 10)]),
  ]

  rules = Rules { ..usual_rules, compensation }
  Settlement.of(Schedule.of(group_of(companies, [holds("P", 100, "S")], rules)))
}

const p_pays_s = Parties { payer: 0, payee: 1 }

test "a company pays the tax that another's loss saved it, and nothing for its own" {
  settled = settle(:tax_saved)
  expect "{settled.prices.map(price => price.tax_saved)}" == "[25.00, 60.00, 5.00]"
  expect settled.payments.size == 1 and settled.payments[p_pays_s] == 85
}

test "a group may agree on a fixed price, or on none" {
  expect settle(:percent_of_loss(50)).payments[p_pays_s] == 150.01
  expect settle(:percent_of_loss(0)).payments.is_empty()
}
