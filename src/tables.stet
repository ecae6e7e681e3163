// Lays out the library's answers as text, for people to read.
import unicode { Align }
import ./group { Dates }
import ./money { Money }
import ./report { LossRow, PaymentRow, ProfitRow, ReliefRow, Report }
import ./workings { PairRow, StakeRow }

pub fn of_report(report: Report) -> Text {
  [
    transfers(report.transfers),
    own_use(report.own_use),
    payments(report.payments),
    profits(report.profits),
    losses(report.losses),
    "Tax saved: {figure(report.tax_saved)}\n",
  ].join("\n")
}

pub fn of_pairs(rows: [PairRow]) -> Text {
  cells = rows.map(row => cells_of([row.one, row.other, day_list(row.days)], []))
  section("Qualifying pairs", ["Company", "With", "Days"], [], cells)
}

pub fn of_stakes(rows: [StakeRow]) -> Text {
  cells: List<List<Text>> = rows.map(row => [
    row.owner,
    row.company,
    if row.meets_threshold { "met" } else { "not met" },
    "{row.percent}%",
  ])

  section("Stakes", ["Owner", "Company", "Threshold"], ["Stake"], cells)
}

fn transfers(rows: [ReliefRow]) -> Text {
  cells = rows.map(
    row => cells_of(
      [
        row.loss_company,
        "{row.loss_period.to}",
        row.profit_company,
        "{row.profit_period.to}",
        day_list(row.days_relieved),
      ],
      [row.amount, row.tax_saved],
    )
  )

  section(
    "Transfers",
    ["From", "Loss ended", "To", "Profit ended", "Days relieved"],
    ["Amount", "Tax saved"],
    cells,
  )
}

fn own_use(rows: [ReliefRow]) -> Text {
  cells = rows.map(
    row => cells_of(
      [row.loss_company, "{row.loss_period.to}", day_list(row.days_relieved)],
      [row.amount, row.tax_saved],
    )
  )

  section(
    "Own losses used",
    ["Company", "Loss ended", "Days relieved"],
    ["Amount", "Tax saved"],
    cells,
  )
}

fn payments(rows: [PaymentRow]) -> Text {
  cells = rows.map(row => cells_of([row.payer, row.payee], [row.amount]))
  section("Compensation", ["Payer", "Payee"], ["Amount"], cells)
}

fn profits(rows: [ProfitRow]) -> Text {
  cells = rows.map(
    row => cells_of([row.company, "{row.period.to}"], [row.profit, row.relief, row.taxable])
  )
  section("Profits", ["Company", "Ended"], ["Profit", "Relief", "Taxable"], cells)
}

fn losses(rows: [LossRow]) -> Text {
  cells = rows.map(
    row => cells_of(
      [row.company, "{row.period.to}", row.expires.map(date => "{date}") else "never"],
      [row.loss, row.used, row.expired, row.carried],
    )
  )

  section("Losses", ["Company", "Ended", "Expires"], ["Loss", "Used", "Expired", "Carried"], cells)
}

fn figure(amount: Money) -> Text { amount.text().with_commas() }
fn day_list(spans: [Dates]) -> Text { spans.map(span => "{span.from} to {span.to}").join(", ") }
fn cells_of(labels: [Text], amounts: [Money]) -> List<Text> { labels + amounts.map(figure) }

// The columns of labels come first, and then the columns of figures.
fn section(title: Str, labels: [Text], figures: [Text], rows: [List<Text>]) -> Text {
  if rows.is_empty() { return "{title}: none\n" }
  alignments = List.filled(labels.size, Align.left) + List.filled(figures.size, Align.right)
  "{title}\n{unicode.format_table([labels + figures] + rows, alignments)}"
}
