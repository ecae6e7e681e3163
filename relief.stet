// Shares tax losses within a group of companies. Build a `Group`, or read one with
// `Group.from_json`, and `Report.of(group)` gives the transfers, the compensation and what's left.
pub module

import time { Date }
import ./src/days
import ./src/filing
import ./src/group
import ./src/money
import ./src/report
import ./src/workings

pub type Money = money.Money
pub type Amount = money.Amount
pub type Percentage = money.Percentage
pub type Percent = money.Percent

// What the accountants supply.
pub type Group = group.Group
pub type Company = group.Company
pub type Name = group.Name
pub type Period = group.Period
pub type EarlierLoss = group.EarlierLoss
pub type Holding = group.Holding
pub type FiledEntry = group.FiledEntry
pub type Dates = group.Dates
pub type PositiveAmount = group.PositiveAmount
pub type Rules = group.Rules
pub type Threshold = group.Threshold
pub type PositivePercent = group.PositivePercent
pub type Years = group.Years
pub type CarriedLosses = group.CarriedLosses
pub type ProfitCap = group.ProfitCap
pub type Compensation = group.Compensation

// Why a group is refused.
pub type Problem = group.Problem
pub type Fault = group.Fault
pub type Limit = group.Limit
pub type Span = days.Span

// The answers.
pub type Report = report.Report
pub type ReliefRow = report.ReliefRow
pub type PaymentRow = report.PaymentRow
pub type ProfitRow = report.ProfitRow
pub type LossRow = report.LossRow
pub type PairRow = workings.PairRow
pub type StakeRow = workings.StakeRow

// Lists all of the schedule's relief, filed and new, as the entries for the next run's `filed`.
pub fn entries_to_file(input: Group) -> List<FiledEntry> fails Problem { filing.entries_of(input) }

// Lists each pair of companies that ever qualified, once, with the days when they did.
pub fn qualifying_pairs(input: Group) -> List<PairRow> fails Problem {
  workings.qualifying_pairs(input)
}

// Lists each company's direct and indirect stakes in the others on one day.
pub fn stakes_on(input: Group, date: Date) -> List<StakeRow> fails Problem {
  workings.stakes_on(input, date)
}
