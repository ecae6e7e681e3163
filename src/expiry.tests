// Tests when what's left of a loss is reported as expired, and when as carried.
import ./builders { company, date, loss_of, period, under_p, usual_rules, year }
import ./group { Rules }
import ./report { LossRow, Report }

const one_year = Rules { ..usual_rules, carry_forward_years: 1 }

fn fate(row: LossRow) -> Text {
  "{row.company}: {row.used} used, {row.expired} expired, {row.carried} carried"
}

test "a dormant company's loss that ran out years ago has expired" {
  companies = [company("P", [year(2025, 100_000)]), company("S", [], [loss_of(2015, 5000)])]
  for input in under_p(companies, one_year) {
    report = Report.of(input)
    expect report.transfers.is_empty()
    expect report.losses.map(fate) == ["S: 0.00 used, 5000.00 expired, 0.00 carried"]
    expect report.losses[0].expires == date("2016-12-31")
    expect report.losses[0].carried_parts.is_empty()
  }
}

test "a loss is carried if it lasts until the day that the latest period begins" {
  (expires, expected) = each(
    ("2024-12-31", "S: 0.00 used, 5000.00 expired, 0.00 carried"),
    ("2025-01-01", "S: 0.00 used, 0.00 expired, 5000.00 carried"),
  )

  dormant = company("S", [], [loss_of(2015, 5000, expires)])
  for input in under_p([company("P", [year(2025, 100_000)]), dormant], one_year) {
    expect Report.of(input).losses.map(fate) == [expected]
  }
}

test "a loss that its company's next period could use is carried, until a later one begins" {
  behind =
    company("S", [period("2024-04-01", "2025-03-31", 0)], [loss_of(2020, 5000, "2025-06-30")])
  for input in under_p([company("P", [year(2025, 0)]), behind]) {
    expect Report.of(input).losses.map(fate) == ["S: 0.00 used, 0.00 expired, 5000.00 carried"]
  }

  for input in under_p([company("P", [year(2026, 0), year(2025, 0)]), behind]) {
    expect Report.of(input).losses.map(fate) == ["S: 0.00 used, 5000.00 expired, 0.00 carried"]
  }
}

test "a loss that outlives its company's periods takes its turn among those that would expire" {
  companies = [
    company("P", [year(2020, 1000), year(2025, 0)]),
    company("S", [year(2020, -1000)]),
    company("T", [year(2020, 0), year(2025, 0)], [loss_of(2019, 1000, "2024-12-31")]),
  ]

  for input in under_p(companies, Rules { ..usual_rules, carry_forward_years: 2 }) {
    report = Report.of(input)
    expect report.payments.map(row => "{row.payer} pays {row.payee} {row.amount}")
      == ["P pays S 250.00"]
    expect report.losses.map(fate).sorted() == [
      "S: 1000.00 used, 0.00 expired, 0.00 carried",
      "T: 0.00 used, 1000.00 expired, 0.00 carried",
    ]
  }
}

test "with no periods at all, nothing expires" {
  companies = [company("P", [], [loss_of(2024, 1)]), company("S", [], [loss_of(2015, 5000)])]
  for input in under_p(companies, one_year) {
    expect Report.of(input).losses.sum(row => row.carried) == 5001
  }
}
