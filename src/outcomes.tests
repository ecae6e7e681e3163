// Puts a schedule in a few lines of text, for a test to compare with what it expects.
import ./group { Group }
import ./report { LossRow, PaymentRow, ProfitRow, ReliefRow, Report }

// Returns what's given, paid and left, or why the group is refused. The inputs are one group in
// different orders, so they're all expected to give the same lines.
pub fn outcome(inputs: [Group]) -> List<Text> {
  answers = inputs.map(summary)
  for answer in answers { expect answer == answers[0] }
  answers[0]
}

// A period is named by the year in which it begins.
fn summary(input: Group) -> List<Text> {
  report = Report.of(input) catch problem { return ["{problem}"] }
  (report.transfers + report.own_use).map(given).sorted()
    + report.payments.map(paid).sorted()
    + report.losses.flat_map(left_over).sorted()
    + report.profits.filter(row => row.taxable > 0).map(taxed).sorted()
}

fn given(row: ReliefRow) -> Text {
  line = "{row.loss_company} {row.loss_period.from.year} gives "
    + "{row.profit_company} {row.profit_period.from.year} {row.amount}"
  if row.filed == 0 { line } else { "{line}, {row.filed} filed" }
}

fn paid(row: PaymentRow) -> Text {
  line = "{row.payer} pays {row.payee} {row.amount}"
  if row.due == row.amount { line } else { "{line}, {row.due} due" }
}

fn left_over(row: LossRow) -> List<Text> {
  expect row.carried_parts.sum(part => part.amount) == row.carried
  var lines = row.carried_parts.map(part => "{row.company} carries {part.amount} of {part.days()}")
  if row.expired > 0 {
    lines.push("{row.company} {row.period.from.year} lets {row.expired} expire")
  }

  lines
}

fn taxed(row: ProfitRow) -> Text {
  "{row.company} {row.period.from.year} is taxed on {row.taxable} of {row.profit}"
}
