// Lays out the library's answers as text, for people to read.
import unicode { Align }
import ./group { Dates, FiledEntry }
import ./money { Money }
import ./report { LossRow, PaymentRow, ProfitRow, ReliefRow, Report }
import ./workings { PairRow, StakeRow }

pub fn of_report(report: Report) -> Text {
  has_filed = report.transfers.any(row => row.filed > 0) or report.own_use.any(row => row.filed > 0)
  [
    transfers(report.transfers, has_filed),
    own_use(report.own_use, has_filed),
    payments(report.payments, has_filed),
    profits(report.profits),
    losses(report.losses),
    "Tax saved: {figure(report.tax_saved)}\n",
  ].join("\n")
}

pub fn of_filing(entries: [FiledEntry]) -> Text {
  cells = entries.map(entry => {
    labels: List<Text> = [
      entry.loss_company,
      "{entry.loss_period.to}",
      entry.expires.map(date => "{date}") else "",
      "{entry.loss_days()}",
      entry.profit_company,
      "{entry.days.span()}",
    ]

    cells_of(labels, [entry.amount])
  })

  headings: List<Text> = ["From", "Loss ended", "Expires", "Arose", "To", "Days relieved"]
  section("Relief to file", headings, ["Amount"], cells)
}

pub fn of_pairs(rows: [PairRow]) -> Text {
  cells = rows.map(row => cells_of([row.one, row.other, day_list(row.days)], []))
  section("Qualifying pairs", ["Company", "With", "Days"], [], cells)
}

pub fn of_stakes(rows: [StakeRow]) -> Text {
  cells: List<List<Text>> = rows.map(row => [
    row.owner,
    row.company,
    if row.meets_threshold { "met" } else { "not met" },
    "{row.percent}%",
  ])

  section("Stakes", ["Owner", "Company", "Threshold"], ["Stake"], cells)
}

fn transfers(rows: [ReliefRow], has_filed: Bool) -> Text {
  cells = rows.map(
    row => cells_of(
      [
        row.loss_company,
        "{row.loss_period.to}",
        row.profit_company,
        "{row.profit_period.to}",
        day_list(row.days_relieved),
      ],
      relief_figures(row, has_filed),
    )
  )

  section(
    "Transfers",
    ["From", "Loss ended", "To", "Profit ended", "Days relieved"],
    relief_headings(has_filed),
    cells,
  )
}

fn own_use(rows: [ReliefRow], has_filed: Bool) -> Text {
  cells = rows.map(
    row => cells_of(
      [row.loss_company, "{row.loss_period.to}", day_list(row.days_relieved)],
      relief_figures(row, has_filed),
    )
  )

  section(
    "Own losses used",
    ["Company", "Loss ended", "Days relieved"],
    relief_headings(has_filed),
    cells,
  )
}

fn relief_headings(has_filed: Bool) -> List<Text> {
  if has_filed { ["Amount", "Filed", "Tax saved"] } else { ["Amount", "Tax saved"] }
}

fn relief_figures(row: ReliefRow, has_filed: Bool) -> List<Money> {
  if has_filed { [row.amount, row.filed, row.tax_saved] } else { [row.amount, row.tax_saved] }
}

fn payments(rows: [PaymentRow], has_filed: Bool) -> Text {
  cells = rows.map(row => {
    figures: List<Money> = if has_filed { [row.amount, row.due] } else { [row.amount] }
    cells_of([row.payer, row.payee], figures)
  })

  headings: List<Text> = if has_filed { ["Amount", "Due"] } else { ["Amount"] }
  section("Compensation", ["Payer", "Payee"], headings, cells)
}

fn profits(rows: [ProfitRow]) -> Text {
  cells = rows.map(
    row => cells_of([row.company, "{row.period.to}"], [row.profit, row.relief, row.taxable])
  )
  section("Profits", ["Company", "Ended"], ["Profit", "Relief", "Taxable"], cells)
}

fn losses(rows: [LossRow]) -> Text {
  cells = rows.map(
    row => cells_of(
      [row.company, "{row.period.to}", row.expires.map(date => "{date}") else "never"],
      [row.loss, row.used, row.expired, row.carried],
    )
  )

  section("Losses", ["Company", "Ended", "Expires"], ["Loss", "Used", "Expired", "Carried"], cells)
}

fn figure(amount: Money) -> Text { amount.text().with_commas() }
fn day_list(spans: [Dates]) -> Text { spans.map(span => "{span.from} to {span.to}").join(", ") }
fn cells_of(labels: [Text], amounts: [Money]) -> List<Text> { labels + amounts.map(figure) }

// The columns of labels come first, and then the columns of figures.
fn section(title: Str, labels: [Text], figures: [Text], rows: [List<Text>]) -> Text {
  if rows.is_empty() { return "{title}: none\n" }
  alignments = List.filled(labels.size, Align.left) + List.filled(figures.size, Align.right)
  "{title}\n{unicode.format_table([labels + figures] + rows, alignments)}"
}
