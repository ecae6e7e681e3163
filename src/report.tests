import ./builders { company, holds, loss_of, usual_rules, year }

test "a report names the companies, and keeps transfers apart from a company's own use" {
  report = Report.of(Group {
    rules: usual_rules,
    companies: [
      company("P", [year(2025, 100)]),
      company("S", [year(2025, 40)], [loss_of(2024, 60)]),
    ],
    holdings: [holds("P", 100, "S")],
  })

  expect report.transfers.map(row => "{row.loss_company} {row.profit_company} {row.amount}")
    == ["S P 20.00"]
  expect report.own_use.map(row => "{row.loss_company} {row.amount}") == ["S 40.00"]
  expect report.payments == [PaymentRow { payer: "P", payee: "S", amount: 5 }]
  expect report.profits.map(row => "{row.company} {row.taxable}") == ["P 80.00", "S 0.00"]
  expect report.tax_saved == 15
}
