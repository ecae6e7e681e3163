import ./builders { company, filed, holds, loss_of, usual_rules, year }
import ./group { Group, Rules }

// The demo, which main.tests prints, has none of these.
test "own use, a fixed price and a loss that never expires" {
  report = Report.of(Group {
    rules: Rules { ..usual_rules, compensation: :percent_of_loss(10) },
    companies: [
      company("P", [year(2025, 1000, 20)]),
      company("S", [year(2025, 4000, 30)], [loss_of(2023, 5500)]),
    ],
    holdings: [holds("P", 100, "S")],
  })

  expected = """
    Transfers
    From  Loss ended  To  Profit ended  Days relieved               Amount  Tax saved
    S     2023-12-31  P   2025-12-31    2025-01-01 to 2025-12-31  1,000.00     200.00

    Own losses used
    Company  Loss ended  Days relieved               Amount  Tax saved
    S        2023-12-31  2025-01-01 to 2025-12-31  4,000.00   1,200.00

    Compensation
    Payer  Payee  Amount
    P      S      100.00

    Profits
    Company  Ended         Profit    Relief  Taxable
    P        2025-12-31  1,000.00  1,000.00     0.00
    S        2025-12-31  4,000.00  4,000.00     0.00

    Losses
    Company  Ended       Expires      Loss      Used  Expired  Carried
    S        2023-12-31  never    5,500.00  5,000.00     0.00   500.00

    Tax saved: 1,400.00
    """

  expect of_report(report) == "{expected}\n"
}

test "with entries, the tables show what's filed and what's due" {
  report = Report.of(Group {
    rules: usual_rules,
    companies: [
      company("P", [year(2025, 1000, 20)]),
      company("S", [year(2025, 4000, 30)], [loss_of(2023, 5500)]),
    ],
    holdings: [holds("P", 100, "S")],
    filed: [filed("S", 2023, "S", "2025-01-01", "2025-12-31", 1500)],
  })

  expected = """
    Transfers
    From  Loss ended  To  Profit ended  Days relieved               Amount  Filed  Tax saved
    S     2023-12-31  P   2025-12-31    2025-01-01 to 2025-12-31  1,000.00   0.00     200.00

    Own losses used
    Company  Loss ended  Days relieved               Amount     Filed  Tax saved
    S        2023-12-31  2025-01-01 to 2025-12-31  4,000.00  1,500.00   1,200.00

    Compensation
    Payer  Payee  Amount     Due
    P      S      200.00  200.00
    """

  expect of_report(report).starts_with(expected)
}

test "every run of days is listed" {
  pairs = workings.qualifying_pairs(Group {
    rules: usual_rules,
    companies: [company("P"), company("S")],
    holdings: [holds("P", 100, "S", to: "2025-01-31"), holds("P", 100, "S", "2025-12-01")],
  })

  expect of_pairs(pairs).ends_with("2000-01-01 to 2025-01-31, 2025-12-01 to 9999-12-31\n")
}
