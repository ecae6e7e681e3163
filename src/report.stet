// The library's way in. `Report.of(group)` gives a schedule and its settlement, with names and
// dates in place of ids.
part proofs/report

import json { Json }
import time { Date }
import ./days { Span }
import ./group { EarlierLoss, Group, Problem, Rules }
import ./money { Money }
import ./schedule { LossOutcome, ProfitOutcome, Relief, Schedule }
import ./settlement { Price, Settlement }
import ./supplied { SuppliedLoss, SuppliedProfit }

pub data Report {
  transfers: List<ReliefRow>,
  own_use: List<ReliefRow>,  // carried losses that relieve their own company's profits
  payments: List<PaymentRow>,
  profits: List<ProfitRow>,
  losses: List<LossRow>,
  tax_saved: Money,
}

pub Report is Json

pub data Dates { from: Date, to: Date }

pub data ReliefRow {
  loss_company: Text,
  loss_period: Dates,
  profit_company: Text,
  profit_period: Dates,
  days_relieved: List<Dates>,
  amount: Money,
  tax_saved: Money,
  compensation: Money,
}

pub data PaymentRow { payer: Text, payee: Text, amount: Money }
pub data ProfitRow { company: Text, period: Dates, profit: Money, relief: Money, taxable: Money }

pub data LossRow {
  company: Text,
  period: Dates,
  expires: Date?,
  loss: Money,
  used: Money,
  expired: Money,
  carried: Money,
  carried_parts: List<EarlierLoss>,
}

spec fn shows_loss(row: LossRow, given: SuppliedLoss, rules: Rules) -> Bool {
  row.company == given.company.name
    and row.period == Dates { from: given.from, to: given.to }
    and row.loss == given.amount
    and row.used + row.expired + row.carried == given.amount
    and row.used >= 0
    and row.expired >= 0
    and row.carried >= 0
    and supplied.is_expiry(row.expires, given, rules.carry_forward_years)
    and (if supplied.lapses(given.company, row.expires) { row.carried } else { row.expired }) == 0
}

spec fn shows_profit(row: ProfitRow, given: SuppliedProfit, rules: Rules) -> Bool {
  row.company == given.company.name
    and row.period == Dates { from: given.period.from, to: given.period.to }
    and row.profit == given.period.result
    and row.relief + row.taxable == given.period.result
    and row.relief.units <= supplied.cap_in_cents(given.period, rules.profit_cap)
}

spec fn given_by(rows: [ReliefRow], company: Text, period: Dates) -> Money {
  rows.sum(row => if row.loss_company == company and row.loss_period == period {
    row.amount
  } else {
    0
  })
}

spec fn received_by(rows: [ReliefRow], company: Text, period: Dates) -> Money {
  rows.sum(row => if row.profit_company == company and row.profit_period == period {
    row.amount
  } else {
    0
  })
}

// Two losses that are brought forward may have the same company and period, so these are sums too.
spec fn used_by(rows: [LossRow], company: Text, period: Dates) -> Money {
  rows.sum(row => if row.company == company and row.period == period { row.used } else { 0 })
}

spec fn relief_for(rows: [ProfitRow], company: Text, period: Dates) -> Money {
  rows.sum(row => if row.company == company and row.period == period { row.relief } else { 0 })
}

// Whether the transfers and the own use add up to what's used of each loss, and to the relief of
// each profit.
spec fn amounts_agree(report: Report) -> Bool {
  every company: Text {
    every period: Dates {
      given_by(report.transfers, company, period) + given_by(report.own_use, company, period)
          == used_by(report.losses, company, period)
        and received_by(report.transfers, company, period)
            + received_by(report.own_use, company, period)
          == relief_for(report.profits, company, period)
    }
  }
}

pub fn Report.of(input: Group) -> Report fails Problem {
  spec given_losses = supplied.losses(input.companies)
  spec given_profits = supplied.profits(input.companies)

  // There's one row for each loss and each profit that was supplied, and its figures add up to it.
  // Its expiry date and its cap are those that the rules give.
  claim if succeeds {
    result.losses.size == given_losses.size
      and every at, row in result.losses { shows_loss(row, given_losses[at], input.rules) }
  }

  claim if succeeds {
    result.profits.size == given_profits.size
      and every at, row in result.profits { shows_profit(row, given_profits[at], input.rules) }
  }

  // Every cent of loss that was supplied is reported as used, expired or carried.
  claim if succeeds {
    result.losses.sum(row => row.used + row.expired + row.carried)
      == input.companies.sum(company => group.starting_loss(company))
  }

  // No row has a taxable profit below zero, or uses more loss than there was.
  claim if succeeds {
    every row in result.profits { 0 <= row.taxable <= row.profit }
  }

  claim if succeeds {
    every row in result.losses { 0 <= row.used <= row.loss }
  }

  claim if succeeds { amounts_agree(result) }

  names = input.companies.map(company => Text(company.name))
  lay_out(names, Schedule.of(input.checked()))
}

fn lay_out(names: [Text], plan: Schedule) -> Report {
  claim amounts_agree(result)

  settled = Settlement.of(plan)
  reliefs = List.filled_by(plan.reliefs.size, at => {
    relief_row(names, plan, plan.reliefs[at], settled.prices[at])
  })

  profits = plan.profits.map(outcome => profit_row(names, outcome))
  losses = plan.losses.map(outcome => loss_row(names, outcome))
  prove every company: Text {
    every period: Dates {
      given_by(reliefs, company, period) == used_by(losses, company, period)
        and received_by(reliefs, company, period) == relief_for(profits, company, period)
    }
  } by {
    losses_add_up(plan.reliefs, reliefs, losses, company, period)
    profits_add_up(plan.reliefs, reliefs, profits, company, period)
  }

  Report {
    transfers: reliefs.filter(row => row.loss_company != row.profit_company),
    own_use: reliefs.filter(row => row.loss_company == row.profit_company),
    payments: settled.payments.map((parties, amount) => {
      PaymentRow { payer: names[parties.payer], payee: names[parties.payee], amount }
    }),
    profits,
    losses,
    tax_saved: reliefs.sum(row => row.tax_saved),
  }
}

pub fn dates(span: Span) -> Dates { Dates { from: span.from(), to: span.to() } }

fn relief_row(names: [Text], plan: Schedule, relief: Relief, price: Price) -> ReliefRow {
  (loss, profit) = (plan.losses[relief.loss].loss, plan.profits[relief.profit].profit)
  ReliefRow {
    loss_company: names[loss.company],
    loss_period: dates(loss.days),
    profit_company: names[profit.company],
    profit_period: dates(profit.days),
    days_relieved: relief.days.map(dates),
    amount: relief.amount,
    tax_saved: price.tax_saved,
    compensation: price.compensation,
  }
}

fn profit_row(names: [Text], outcome: ProfitOutcome) -> ProfitRow {
  ProfitRow {
    company: names[outcome.profit.company],
    period: dates(outcome.profit.days),
    profit: outcome.profit.amount,
    relief: outcome.relief,
    taxable: outcome.taxable,
  }
}

fn loss_row(names: [Text], outcome: LossOutcome) -> LossRow {
  LossRow {
    company: names[outcome.loss.company],
    period: dates(outcome.loss.days),
    expires: outcome.loss.expires,
    loss: outcome.loss.amount,
    used: outcome.used,
    expired: outcome.expired,
    carried: outcome.carried,
    carried_parts: outcome.carried_parts,
  }
}
