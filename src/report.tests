import random
import ./builders { company, date, holds, loss_of, period, under_p, usual_rules, year }
import ./group { Company, Period, ProfitCap, Rules }
import ./outcomes { outcome }

test "a report names the companies, and keeps transfers apart from a company's own use" {
  report = Report.of(Group {
    rules: usual_rules,
    companies: [
      company("P", [year(2025, 100)]),
      company("S", [year(2025, 40)], [loss_of(2024, 60)]),
    ],
    holdings: [holds("P", 100, "S")],
  })

  expect report.transfers.map(row => "{row.loss_company} {row.profit_company} {row.amount}")
    == ["S P 20.00"]
  expect report.own_use.map(row => "{row.loss_company} {row.amount}") == ["S 40.00"]
  expect report.payments == [PaymentRow { payer: "P", payee: "S", amount: 5, due: 5 }]
  expect report.profits.map(row => "{row.company} {row.taxable}") == ["P 80.00", "S 0.00"]
  expect report.tax_saved == 15
}

// This is the example of rounding in NOTES.md. By the end of March the profit has reached
// 26,383.56, but the losses, rounded one at a time, have only reached 26,383.55.
test "any company's year end can cut a period, and rounding there can leave a cent unused" {
  companies = [
    company("P", [year(2025, 107_000)]),
    company("S", [year(2025, -98_000)]),
    company("T", [year(2025, -9_000)]),
  ]

  stranger = company("U", [period("2025-04-01", "2026-03-31", 0)])
  cases: List<(List<Company>, Money)> = [([], 0), ([stranger], 0.01)]
  for (others, left) in cases {
    report = Report.of(Group {
      rules: Rules { ..usual_rules, carry_forward_years: 0 },
      companies: companies + others,
      holdings: [holds("P", 100, "S"), holds("P", 100, "T")],
    })

    expect report.profits[0].taxable == left and report.losses.sum(row => row.expired) == left
  }
}

test "a loss is carried, and not paid for, if the only profit is taxed at 0%" {
  report = Report.of(Group {
    rules: Rules { ..usual_rules, compensation: :percent_of_loss(20) },
    companies: [company("P", [year(2025, 1000, 0)]), company("S", [year(2025, -1000)])],
    holdings: [holds("P", 100, "S")],
  })

  expect report.losses[0].carried == 1000
  expect report.transfers.is_empty() and report.payments.is_empty()
}

test "a cap is for the whole period, so all the profit of a few days can be relieved" {
  input = Group {
    rules: Rules { ..usual_rules, profit_cap: ProfitCap { percent: 50 } },
    companies: [company("P", [year(2025, 365_000)]), company("S", [year(2025, -730_000)])],
    holdings: [holds("P", 100, "S", "2025-12-01")],
  }

  expect outcome([input]) == [
    "S 2025 gives P 2025 31000.00",
    "P pays S 7750.00",
    "S carries 31000.00 of 2025-12-01 to 2025-12-31",
    "S carries 668000.00 of 2025-01-01 to 2025-11-30",
    "P 2025 is taxed on 334000.00 of 365000.00",
  ]
}

test "a long period gets an allowance for each of its days but 29 February" {
  rules = Rules { ..usual_rules, profit_cap: ProfitCap { yearly_allowance: 365_000, percent: 50 } }
  alone = company("P", [period("2024-01-01", "2025-06-30", 1_000_000)], [loss_of(2023, 2_000_000)])
  expect outcome(under_p([alone], rules)) == [
    "P 2023 gives P 2024 773000.00",
    "P carries 1227000.00 of 2023-01-01 to 2023-12-31",
    "P 2024 is taxed on 227000.00 of 1000000.00",
  ]
}

test "two halves of a leap year share one year's allowance" {
  halves = [
    period("2024-01-01", "2024-06-30", 999_000),
    period("2024-07-01", "2024-12-31", 999_000),
  ]
  report = Report.of(Group {
    rules: Rules { ..usual_rules, profit_cap: ProfitCap { yearly_allowance: 100_000, percent: 0 } },
    companies: [company("P", halves, [loss_of(2020, 999_000)])],
    holdings: [],
  })

  // Each half's share is rounded down.
  expect report.losses[0].used == 99_999.99
}

test "whole years get one allowance each, however they're cut into periods" (seed: u64) {
  var rng = random.new(seed)
  for _ in 0..20 {
    // 2000 is a leap year, and 2100 isn't.
    first = date(["1996-01-01", "2096-01-01"][rng.below(2)]).day_number() + rng.below(2000)
    (start, years) = (Date.from_day_number(first), 1 + rng.below(5))
    anniversary = Date.of(start.year + years, start.month, start.day)
      else Date { year: start.year + years, month: 3, day: 1 }

    whole = Span { first, last: anniversary.day_number() - 1 }
    cuts =
      List.filled_by(rng.below(5), _ => Span { first, last: first + rng.below(whole.day_count()) })
    periods = whole.cut_by(cuts).map(part => {
      Period { from: part.from(), to: part.to(), result: 999_000, tax_rate: 25 }
    })

    report = Report.of(Group {
      rules: Rules {
        ..usual_rules,
        profit_cap: ProfitCap { yearly_allowance: 100_000, percent: 0 },
      },
      companies: [company("P", periods, [loss_of(1990, 999_000)])],
      holdings: [],
    })

    cents_rounded_off = years * 10_000_000 - report.losses[0].used.units
    expect 0 <= cents_rounded_off < periods.size
  }
}
