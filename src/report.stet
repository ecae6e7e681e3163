// The library's way in. `Report.of(group)` gives a schedule and its settlement, with names and
// dates in place of ids.
import json { Json }
import time { Date }
import ./days { Span }
import ./group { EarlierLoss, Group, Problem }
import ./money { Money }
import ./schedule { LossOutcome, ProfitOutcome, Relief, Schedule }
import ./settlement { Price, Settlement }

pub data Report {
  transfers: List<ReliefRow>,
  own_use: List<ReliefRow>,  // carried losses that relieve their own company's profits
  payments: List<PaymentRow>,
  profits: List<ProfitRow>,
  losses: List<LossRow>,
  tax_saved: Money,
}

pub Report is Json

pub data Dates { from: Date, to: Date }

pub data ReliefRow {
  loss_company: Text,
  loss_period: Dates,
  profit_company: Text,
  profit_period: Dates,
  days_relieved: List<Dates>,
  amount: Money,
  tax_saved: Money,
  compensation: Money,
}

pub data PaymentRow { payer: Text, payee: Text, amount: Money }
pub data ProfitRow { company: Text, period: Dates, profit: Money, relief: Money, taxable: Money }

pub data LossRow {
  company: Text,
  period: Dates,
  expires: Date?,
  loss: Money,
  used: Money,
  expired: Money,
  carried: Money,
  carried_parts: List<EarlierLoss>,
}

pub fn Report.of(input: Group) -> Report fails Problem {
  // Every cent of loss that was supplied is reported as used, expired or carried.
  claim if succeeds {
    result.losses.sum(row => row.used + row.expired + row.carried)
      == input.companies.sum(company => group.starting_loss(company))
  }

  // No row has a taxable profit below zero, or uses more loss than there was.
  claim if succeeds {
    every row in result.profits { 0 <= row.taxable <= row.profit }
  }

  claim if succeeds {
    every row in result.losses { 0 <= row.used <= row.loss }
  }

  plan = Schedule.of(input.checked())
  settled = Settlement.of(plan)
  names = input.companies.map(company => Text(company.name))
  reliefs = List.filled_by(plan.reliefs.size, at => {
    relief_row(names, plan, plan.reliefs[at], settled.prices[at])
  })

  Report {
    transfers: reliefs.filter(row => row.loss_company != row.profit_company),
    own_use: reliefs.filter(row => row.loss_company == row.profit_company),
    payments: settled.payments.map((parties, amount) => {
      PaymentRow { payer: names[parties.payer], payee: names[parties.payee], amount }
    }),
    profits: plan.profits.map(outcome => profit_row(names, outcome)),
    losses: plan.losses.map(outcome => loss_row(names, outcome)),
    tax_saved: reliefs.sum(row => row.tax_saved),
  }
}

pub fn dates(span: Span) -> Dates { Dates { from: span.from(), to: span.to() } }

fn relief_row(names: [Text], plan: Schedule, relief: Relief, price: Price) -> ReliefRow {
  (loss, profit) = (plan.losses[relief.loss].loss, plan.profits[relief.profit].profit)
  ReliefRow {
    loss_company: names[loss.company],
    loss_period: dates(loss.days),
    profit_company: names[profit.company],
    profit_period: dates(profit.days),
    days_relieved: relief.days.map(dates),
    amount: relief.amount,
    tax_saved: price.tax_saved,
    compensation: price.compensation,
  }
}

fn profit_row(names: [Text], outcome: ProfitOutcome) -> ProfitRow {
  ProfitRow {
    company: names[outcome.profit.company],
    period: dates(outcome.profit.days),
    profit: outcome.profit.amount,
    relief: outcome.relief,
    taxable: outcome.taxable,
  }
}

fn loss_row(names: [Text], outcome: LossOutcome) -> LossRow {
  LossRow {
    company: names[outcome.loss.company],
    period: dates(outcome.loss.days),
    expires: outcome.loss.expires,
    loss: outcome.loss.amount,
    used: outcome.used,
    expired: outcome.expired,
    carried: outcome.carried,
    carried_parts: outcome.carried_parts,
  }
}
