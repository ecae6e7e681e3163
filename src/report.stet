// The library's way in. `Report.of(group)` gives a schedule and its settlement, with names and
// dates in place of ids.
part proofs/report

import json { Json }
import time { Date }
import ./days { Span }
import ./group { CheckedGroup, EarlierLoss, Group, Problem, Rules }
import ./money { Money }
import ./schedule { LossOutcome, ProfitOutcome, Relief, Schedule }
import ./settlement { Parties, Price, Settlement }
import ./supplied { DatedLoss, SuppliedLoss, SuppliedProfit }

pub data Report {
  transfers: List<ReliefRow>,
  own_use: List<ReliefRow>,  // carried losses that relieve their own company's profits
  payments: List<PaymentRow>,
  profits: List<ProfitRow>,
  losses: List<LossRow>,
  tax_saved: Money,
}

pub Report is Json

pub data Dates { from: Date, to: Date }

pub data ReliefRow {
  loss_company: Text,
  loss_period: Dates,
  profit_company: Text,
  profit_period: Dates,
  days_relieved: List<Dates>,
  amount: Money,
  tax_saved: Money,
  compensation: Money,
}

pub data PaymentRow { payer: Text, payee: Text, amount: Money }
pub data ProfitRow { company: Text, period: Dates, profit: Money, relief: Money, taxable: Money }

pub data LossRow {
  company: Text,
  period: Dates,
  expires: Date?,
  loss: Money,
  used: Money,
  expired: Money,
  carried: Money,
  carried_parts: List<EarlierLoss>,
}

spec fn shows_loss(row: LossRow, given: SuppliedLoss, rules: Rules) -> Bool {
  row.company == given.company.name
    and row.period == Dates { from: given.from, to: given.to }
    and row.loss == given.amount
    and row.used + row.expired + row.carried == given.amount
    and row.used >= 0
    and row.expired >= 0
    and row.carried >= 0
    and supplied.is_expiry(row.expires, given, rules.carry_forward_years)
    and (if supplied.lapses(given.company, row.expires) { row.carried } else { row.expired }) == 0
    and row.carried_parts.sum(part => part.amount) == row.carried
    and every part in row.carried_parts {
      given.from.day_number() <= part.from.day_number()
        and part.to.day_number() <= given.to.day_number()
        and part.expires == row.expires
    }
}

spec fn shows_profit(row: ProfitRow, given: SuppliedProfit, rules: Rules) -> Bool {
  row.company == given.company.name
    and row.period == Dates { from: given.period.from, to: given.period.to }
    and row.profit == given.period.result
    and row.relief + row.taxable == given.period.result
    and row.relief.units
      <= supplied.cap_in_cents(row.profit, given.period.from, given.period.to, rules.profit_cap)
}

spec fn given_by(rows: [ReliefRow], company: Text, period: Dates) -> Money {
  rows.sum(row => if row.loss_company == company and row.loss_period == period {
    row.amount
  } else {
    0
  })
}

spec fn received_by(rows: [ReliefRow], company: Text, period: Dates) -> Money {
  rows.sum(row => if row.profit_company == company and row.profit_period == period {
    row.amount
  } else {
    0
  })
}

// Two losses that are brought forward may have the same company and period, so these are sums too.
spec fn used_by(rows: [LossRow], company: Text, period: Dates) -> Money {
  rows.sum(row => if row.company == company and row.period == period { row.used } else { 0 })
}

spec fn relief_for(rows: [ProfitRow], company: Text, period: Dates) -> Money {
  rows.sum(row => if row.company == company and row.period == period { row.relief } else { 0 })
}

// Whether the transfers and the own use add up to what's used of each loss, and to the relief of
// each profit.
spec fn amounts_agree(report: Report) -> Bool {
  every company: Text {
    every period: Dates {
      given_by(report.transfers, company, period) + given_by(report.own_use, company, period)
          == used_by(report.losses, company, period)
        and received_by(report.transfers, company, period)
            + received_by(report.own_use, company, period)
          == relief_for(report.profits, company, period)
    }
  }
}

// Whether a row's tax saved and compensation are right for the profit that it names.
spec fn is_priced(row: ReliefRow, given: SuppliedProfit, rules: Rules) -> Bool {
  row.profit_company == given.company.name
    and row.profit_period == Dates { from: given.period.from, to: given.period.to }
    and row.tax_saved.units == supplied.percent_in_cents(row.amount.units, given.period.tax_rate)
    and row.compensation.units
      == if row.loss_company == row.profit_company {
        0
      } else {
        supplied.price_in_cents(row.amount, given.period.tax_rate, rules.compensation)
      }
}

spec fn owed_by(rows: [ReliefRow], payer: Text, payee: Text) -> Money {
  rows.sum(row => if row.profit_company == payer and row.loss_company == payee {
    row.compensation
  } else {
    0
  })
}

spec fn paid_by(rows: [PaymentRow], payer: Text, payee: Text) -> Money {
  rows.sum(row => if row.payer == payer and row.payee == payee { row.amount } else { 0 })
}

// Whether each company pays each other one the compensation for its transfers, and nothing else.
spec fn payments_agree(report: Report) -> Bool {
  every payer: Text {
    every payee: Text {
      paid_by(report.payments, payer, payee) == owed_by(report.transfers, payer, payee)
    }
  }
}

// Whether the rules allow each of a row's days, for one of the losses and the company that it
// names. If they're all in that loss's own period, the row has to fit the loss of those days.
spec fn has_allowed_days(row: ReliefRow, group: CheckedGroup, losses: [LossRow]) -> Bool {
  any giver in 0..group.companies.size {
    any taker in 0..group.companies.size {
      any loss in losses { are_allowed_days(row, group, giver, taker, loss) }
    }
  }
}

spec fn are_allowed_days(
  row: ReliefRow,
  group: CheckedGroup,
  giver: Int,
  taker: Int,
  loss: LossRow,
) -> Bool {
  dated = DatedLoss {
    company: giver,
    from: loss.period.from,
    to: loss.period.to,
    expires: loss.expires,
  }

  group.companies.get(giver) is some(one)
    and one.name == row.loss_company
    and group.companies.get(taker) is some(other)
    and other.name == row.profit_company
    and loss.company == row.loss_company
    and loss.period == row.loss_period
    and (fits_its_days(row, loss.loss, loss.period) or any relieved in row.days_relieved {
      relieved.to.day_number() > loss.period.to.day_number()
    })
    and every relieved in row.days_relieved {
      every day in relieved.from.day_number()..=relieved.to.day_number() {
        row.profit_period.from.day_number() <= day <= row.profit_period.to.day_number()
          and supplied.may_relieve_on(group, dated, taker, day)
      }
    }
}

// Whether a row's amount is no more than falls on its days, of `amount` spread over `period`.
spec fn fits_its_days(row: ReliefRow, amount: Money, period: Dates) -> Bool {
  (start, end) = (period.from.day_number(), period.to.day_number())
  row.amount.units <= row.days_relieved.sum(relieved => {
    money.share_in_cents(amount, start, end, relieved.from.day_number(), relieved.to.day_number())
  })
}

pub fn Report.of(input: Group) -> Report fails Problem {
  spec given_losses = supplied.losses(input.companies)
  spec given_profits = supplied.profits(input.companies)

  // There's one row for each loss and each profit that was supplied, and its figures add up to it.
  // Its expiry date and its cap are those that the rules give.
  claim if succeeds {
    result.losses.size == given_losses.size
      and every at, row in result.losses { shows_loss(row, given_losses[at], input.rules) }
  }

  claim if succeeds {
    result.profits.size == given_profits.size
      and every at, row in result.profits { shows_profit(row, given_profits[at], input.rules) }
  }

  // Every cent of loss that was supplied is reported as used, expired or carried.
  claim if succeeds {
    result.losses.sum(row => row.used + row.expired + row.carried)
      == input.companies.sum(company => group.starting_loss(company))
  }

  // No row has a taxable profit below zero, or uses more loss than there was.
  claim if succeeds {
    every row in result.profits { 0 <= row.taxable <= row.profit }
  }

  claim if succeeds {
    every row in result.losses { 0 <= row.used <= row.loss }
  }

  claim if succeeds { amounts_agree(result) and payments_agree(result) }
  claim if succeeds {
    every row in result.transfers { row.loss_company != row.profit_company }
  }

  claim if succeeds {
    every row in result.own_use { row.loss_company == row.profit_company }
  }

  claim if succeeds {
    result.tax_saved == (result.transfers + result.own_use).sum(row => row.tax_saved)
  }

  claim if succeeds {
    every row in result.transfers + result.own_use {
      any given in given_profits {
        is_priced(row, given, input.rules)
          and fits_its_days(row, given.period.result, row.profit_period)
      }
    }
  }

  // Relief is limited to the overlapping days when both companies met the ownership threshold, and
  // when the loss had arisen and hadn't expired.
  claim if succeeds {
    every row in result.transfers + result.own_use {
      has_allowed_days(row, input.checked(), result.losses)
    }
  }

  // Nobody pays more than the loss that they were given, or is paid for taking one.
  claim if succeeds {
    every row in result.transfers + result.own_use { 0 <= row.compensation <= row.amount }
  }

  names = input.companies.map(company => Text(company.name))
  checked = input.checked()
  plan = Schedule.of(checked)
  report = lay_out(names, plan)
  prove every row in report.transfers + report.own_use {
    any given in given_profits {
      is_priced(row, given, input.rules)
        and fits_its_days(row, given.period.result, row.profit_period)
    }
  } by {
    row_agrees_with_its_profit(checked, names, plan, row)
  }

  prove every row in report.transfers + report.own_use {
    has_allowed_days(row, checked, report.losses)
  } by {
    row_has_allowed_days(checked, names, plan, report.losses, row)
  }

  report
}

fn lay_out(names: [Text], plan: Schedule) -> Report {
  proved require every later, name in names {
    every earlier in 0..later { names[earlier] != name }
  }

  claim amounts_agree(result)
  claim payments_agree(result)
  claim every row in result.transfers + result.own_use {
    any relief in plan.reliefs { shows_relief(row, names, plan, relief) }
  }

  settled = Settlement.of(plan)
  reliefs = List.filled_by(plan.reliefs.size, at => {
    relief_row(names, plan, plan.reliefs[at], settled.prices[at])
  })

  profits = plan.profits.map(outcome => profit_row(names, outcome))
  losses = plan.losses.map(outcome => loss_row(names, outcome))
  prove every company: Text {
    every period: Dates {
      given_by(reliefs, company, period) == used_by(losses, company, period)
        and received_by(reliefs, company, period) == relief_for(profits, company, period)
    }
  } by {
    losses_add_up(plan.reliefs, reliefs, losses, company, period)
    profits_add_up(plan.reliefs, reliefs, profits, company, period)
  }

  payments = settled.payments.map((parties, amount) => {
    PaymentRow { payer: names[parties.payer], payee: names[parties.payee], amount }
  })

  prove every payer: Text {
    every payee: Text {
      paid_by(payments, payer, payee) == owed_by(reliefs, payer, payee)
    }
  } by {
    payments_add_up(names, settled, reliefs, payments, payer, payee)
  }

  Report {
    transfers: reliefs.filter(row => row.loss_company != row.profit_company),
    own_use: reliefs.filter(row => row.loss_company == row.profit_company),
    payments,
    profits,
    losses,
    tax_saved: reliefs.sum(row => row.tax_saved),
  }
}

pub fn dates(span: Span) -> Dates {
  claim are_dates_of(result, span)

  Dates { from: span.from(), to: span.to() }
}

spec fn are_dates_of(shown: Dates, span: Span) -> Bool {
  shown.from.day_number() == span.first and shown.to.day_number() == span.last
}

spec fn shows_relief(row: ReliefRow, names: [Text], plan: Schedule, relief: Relief) -> Bool {
  if relief.profit >= plan.profits.size or relief.loss >= plan.losses.size { return false }
  (loss, profit) = (plan.losses[relief.loss].loss, plan.profits[relief.profit].profit)
  names.get(loss.company) == row.loss_company
    and names.get(profit.company) == row.profit_company
    and row.loss_period == dates(loss.days)
    and row.profit_period == dates(profit.days)
    and row.days_relieved.size == relief.days.size
    and (every at, span in relief.days { are_dates_of(row.days_relieved[at], span) })
    and row.amount == relief.amount
    and row.tax_saved.units == supplied.percent_in_cents(relief.amount.units, profit.tax_rate)
    and row.compensation.units
      == if profit.company == loss.company {
        0
      } else {
        supplied.price_in_cents(relief.amount, profit.tax_rate, plan.rules.compensation)
      }
}

fn relief_row(names: [Text], plan: Schedule, relief: Relief, price: Price) -> ReliefRow {
  claim if settlement.is_price(plan, relief, price) { shows_relief(result, names, plan, relief) }

  (loss, profit) = (plan.losses[relief.loss].loss, plan.profits[relief.profit].profit)
  ReliefRow {
    loss_company: names[loss.company],
    loss_period: dates(loss.days),
    profit_company: names[profit.company],
    profit_period: dates(profit.days),
    days_relieved: relief.days.map(dates),
    amount: relief.amount,
    tax_saved: price.tax_saved,
    compensation: price.compensation,
  }
}

fn profit_row(names: [Text], outcome: ProfitOutcome) -> ProfitRow {
  ProfitRow {
    company: names[outcome.profit.company],
    period: dates(outcome.profit.days),
    profit: outcome.profit.amount,
    relief: outcome.relief,
    taxable: outcome.taxable,
  }
}

fn loss_row(names: [Text], outcome: LossOutcome) -> LossRow {
  LossRow {
    company: names[outcome.loss.company],
    period: dates(outcome.loss.days),
    expires: outcome.loss.expires,
    loss: outcome.loss.amount,
    used: outcome.used,
    expired: outcome.expired,
    carried: outcome.carried,
    carried_parts: outcome.carried_parts,
  }
}
