// The library's way in. `Report.of(group)` gives a schedule and its settlement, with names and
// dates in place of ids.
part report_terms, proofs/report

import json { Json }
import time { Date }
import ./days { Span }
import ./group { CheckedGroup, Dates, EarlierLoss, Group, Period, Problem, Rules, are_dates_of }
import ./money { Money }
import ./schedule { LossOutcome, ProfitOutcome, Relief, Schedule }
import ./settlement { Parties, Price, Settlement }
import ./supplied { DatedLoss, SuppliedLoss, SuppliedProfit }

pub data Report {
  transfers: List<ReliefRow>,
  own_use: List<ReliefRow>,  // carried losses that relieve their own company's profits
  payments: List<PaymentRow>,
  profits: List<ProfitRow>,
  losses: List<LossRow>,
  tax_saved: Money,
}

pub Report is Json

pub data ReliefRow {
  loss_company: Text,
  loss_period: Dates,
  profit_company: Text,
  profit_period: Dates,
  days_relieved: List<Dates>,
  amount: Money,
  filed: Money,  // the part of the amount that was filed
  tax_saved: Money,
  compensation: Money,
}

// `due` is the amount, less what the filed parts of its transfers alone would cost.
pub data PaymentRow { payer: Text, payee: Text, amount: Money, due: Money }

pub data ProfitRow { company: Text, period: Dates, profit: Money, relief: Money, taxable: Money }

pub data LossRow {
  company: Text,
  period: Dates,
  expires: Date?,
  loss: Money,
  used: Money,
  expired: Money,
  carried: Money,
  carried_parts: List<EarlierLoss>,
}

pub fn Report.of(input: Group) -> Report fails Problem {
  spec given_losses = supplied.losses(input.companies)
  spec given_profits = supplied.profits(input.companies)
  spec has_filed = not input.filed.is_empty()

  // There's one row for each loss and each profit that was supplied, and its figures add up to it.
  // Its expiry date and its cap are those that the rules give.
  claim if succeeds {
    result.losses.size == given_losses.size
      and every at, row in result.losses { shows_loss(row, given_losses[at], input) }
  }

  claim if succeeds {
    result.profits.size == given_profits.size
      and every at, row in result.profits { shows_profit(row, given_profits[at], input.rules) }
  }

  // Every cent of loss that was supplied is reported as used, expired or carried.
  claim if succeeds {
    result.losses.sum(row => row.used + row.expired + row.carried)
      == input.companies.sum(company => group.starting_loss(company))
  }

  // No loss is shown as carried, or offered to the next run, if it ran out before a period began.
  claim if succeeds {
    every row in result.losses {
      every company in input.companies {
        every period in company.periods { carries_nothing_dead(row, period.from) }
      }
    }
  }

  // No row has a taxable profit below zero, or uses more loss than there was.
  claim if succeeds {
    every row in result.profits { 0 <= row.taxable <= row.profit }
  }

  claim if succeeds {
    every row in result.losses { 0 <= row.used <= row.loss }
  }

  // The rows that are filed add up to the totals, and transfers are kept apart from own use.
  claim if succeeds { amounts_agree(result) and payments_agree(result) }
  claim if succeeds {
    every row in result.transfers { row.loss_company != row.profit_company }
  }

  claim if succeeds {
    every row in result.own_use { row.loss_company == row.profit_company }
  }

  claim if succeeds {
    result.tax_saved == (result.transfers + result.own_use).sum(row => row.tax_saved)
  }

  // No loss is spent on a profit that bears no tax.
  claim if succeeds {
    every at, given in given_profits {
      if given.period.tax_rate == 0 { result.profits[at].relief == 0 }
    }
  }

  // No new relief takes a period's taxable profit below what it keeps.
  claim if succeeds {
    every at, row in result.profits {
      row.taxable >= given_profits[at].period.keep_taxable
        or has_only_filed_relief(row, result.transfers + result.own_use)
    }
  }

  // With nothing filed, every period is taxed on at least what it keeps, or on all of its profit.
  claim if succeeds and not has_filed {
    every at, given in given_profits {
      result.profits[at].taxable >= min(Money(given.period.keep_taxable), given.period.result)
    }
  }

  // Each row is priced for a profit that was supplied, and fits what that earned on the row's days.
  // If its period is closed, all of the row was filed.
  claim if succeeds {
    every row in result.transfers + result.own_use {
      any given in given_profits {
        is_priced(row, given, input.rules)
          and fits_its_days(row, given.period.result, row.profit_period, has_filed)
          and has_its_filed_part(row, given.period)
      }
    }
  }

  // No day's profit or loss is counted twice toward that.
  claim if succeeds {
    every row in result.transfers + result.own_use { lists_each_day_once(row) }
  }

  // Relief is limited to the overlapping days when both companies met the ownership threshold, and
  // when the loss had arisen and hadn't expired.
  claim if succeeds {
    every row in result.transfers + result.own_use {
      has_allowed_days(row, input.checked(), result.losses)
    }
  }

  // Nobody pays more than the loss that they were given, or is paid for taking one.
  claim if succeeds {
    every row in result.transfers + result.own_use { 0 <= row.compensation <= row.amount }
  }

  names = input.companies.map(company => Text(company.name))
  checked = input.checked()
  plan = Schedule.of(checked)
  report = lay_out(names, plan)
  prove every row in report.transfers + report.own_use {
    any given in given_profits {
      is_priced(row, given, input.rules)
        and fits_its_days(row, given.period.result, row.profit_period, has_filed)
        and has_its_filed_part(row, given.period)
    }
  } by {
    row_agrees_with_its_profit(checked, names, plan, row)
  }

  prove every row in report.transfers + report.own_use {
    has_allowed_days(row, checked, report.losses)
  } by {
    row_has_allowed_days(checked, names, plan, report.losses, row)
  }

  report
}

fn lay_out(names: [Text], plan: Schedule) -> Report {
  proved require every later, name in names {
    every earlier in 0..later { names[earlier] != name }
  }

  claim result.losses.size == plan.losses.size and result.profits.size == plan.profits.size
  claim every at, row in result.losses { is_loss_row(row, names, plan.losses[at]) }
  claim every at, row in result.profits { is_profit_row(row, names, plan.profits[at]) }
  claim result.losses.sum(row => row.used + row.expired + row.carried)
    == plan.losses.sum(outcome => outcome.loss.amount)

  claim every at, row in result.profits {
    row.taxable >= plan.profits[at].profit.keep_taxable
      or has_only_filed_relief(row, result.transfers + result.own_use)
  }

  claim amounts_agree(result)
  claim payments_agree(result)
  claim every row in result.transfers { row.loss_company != row.profit_company }
  claim every row in result.own_use { row.loss_company == row.profit_company }
  claim result.tax_saved == (result.transfers + result.own_use).sum(row => row.tax_saved)
  claim every row in result.transfers + result.own_use { 0 <= row.compensation <= row.amount }
  claim every row in result.transfers + result.own_use { lists_each_day_once(row) }
  claim every row in result.transfers + result.own_use {
    any relief in plan.reliefs { shows_relief(row, names, plan, relief) }
  }

  settled = Settlement.of(plan)
  reliefs = List.filled_by(plan.reliefs.size, at => {
    relief_row(names, plan, plan.reliefs[at], settled.prices[at])
  })

  prove every at, row in reliefs {
    shows_relief(row, names, plan, plan.reliefs[at])
      and lists_each_day_once(row)
      and 0 <= row.compensation <= row.amount
  }

  profits = plan.profits.map(outcome => profit_row(names, outcome))
  losses = plan.losses.map(outcome => loss_row(names, outcome))
  prove every company: Text {
    every period: Dates {
      given_by(reliefs, company, period) == used_by(losses, company, period)
        and received_by(reliefs, company, period) == relief_for(profits, company, period)
    }
  } by {
    losses_add_up(plan.reliefs, reliefs, losses, company, period)
    profits_add_up(plan.reliefs, reliefs, profits, company, period)
  }

  prove every at, row in profits {
    row.taxable >= plan.profits[at].profit.keep_taxable
      or has_only_filed_relief(row, transfers_first(reliefs))
  } by {
    filed_parts_are_shown(plan.reliefs, reliefs, at, row)
  }

  payments = settled.payments.map((parties, amount) => {
    due = settled.dues[parties]
    PaymentRow { payer: names[parties.payer], payee: names[parties.payee], amount, due }
  })

  prove every payer: Text {
    every payee: Text {
      paid_by(payments, payer, payee) == owed_by(reliefs, payer, payee)
    }
  } by {
    payments_add_up(names, settled, reliefs, payments, payer, payee)
  }

  Report {
    transfers: reliefs.filter(row => row.loss_company != row.profit_company),
    own_use: reliefs.filter(row => row.loss_company == row.profit_company),
    payments,
    profits,
    losses,
    tax_saved: reliefs.sum(row => row.tax_saved),
  }
}

fn relief_row(names: [Text], plan: Schedule, relief: Relief, price: Price) -> ReliefRow {
  claim if settlement.is_price(plan, relief, price) { shows_relief(result, names, plan, relief) }
  claim if days.are_in_order(relief.days) { lists_each_day_once(result) }

  (loss, profit) = (plan.losses[relief.loss].loss, plan.profits[relief.profit].profit)
  ReliefRow {
    loss_company: names[loss.company],
    loss_period: Dates.of(loss.days),
    profit_company: names[profit.company],
    profit_period: Dates.of(profit.days),
    days_relieved: relief.days.map(Dates.of),
    amount: relief.amount,
    filed: relief.filed,
    tax_saved: price.tax_saved,
    compensation: price.compensation,
  }
}

fn profit_row(names: [Text], outcome: ProfitOutcome) -> ProfitRow {
  ProfitRow {
    company: names[outcome.profit.company],
    period: Dates.of(outcome.profit.days),
    profit: outcome.profit.amount,
    relief: outcome.relief,
    taxable: outcome.taxable,
  }
}

fn loss_row(names: [Text], outcome: LossOutcome) -> LossRow {
  LossRow {
    company: names[outcome.loss.company],
    period: Dates.of(outcome.loss.days),
    expires: outcome.loss.expires,
    loss: outcome.loss.amount,
    used: outcome.used,
    expired: outcome.expired,
    carried: outcome.carried,
    carried_parts: outcome.carried_parts,
  }
}
