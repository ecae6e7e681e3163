// The terms in which `Report.of` makes its claims. None of this runs.
part of report

// Whether a row is the loss that was supplied, and accounts for all of it.
spec fn shows_loss(row: LossRow, given: SuppliedLoss, input: Group) -> Bool {
  lapses = supplied.lapses(input.companies, given.company, row.expires)
  row.company == given.company.name
    and row.period == Dates { from: given.from, to: given.to }
    and row.loss == given.amount
    and row.used + row.expired + row.carried == given.amount
    and row.used >= 0
    and row.expired >= 0
    and row.carried >= 0
    and supplied.is_expiry(row.expires, given, input.rules.carry_forward_years)
    and (if lapses { row.carried } else { row.expired }) == 0
    and row.carried_parts.sum(part => part.amount) == row.carried
    and every part in row.carried_parts {
      given.from.day_number() <= part.from.day_number()
        and part.to.day_number() <= given.to.day_number()
        and part.expires == row.expires
    }
}

// Whether all that a row carries could still relieve the profit of `day`, as far as expiry goes.
spec fn carries_nothing_dead(row: LossRow, day: Date) -> Bool {
  if row.expires is some(expires) and expires < day {
    row.carried == 0 and row.carried_parts.is_empty()
  } else {
    true
  }
}

// Whether a row is the profit that was supplied, with no more relief than its cap.
spec fn shows_profit(row: ProfitRow, given: SuppliedProfit, rules: Rules) -> Bool {
  row.company == given.company.name
    and row.period == Dates { from: given.period.from, to: given.period.to }
    and row.profit == given.period.result
    and row.relief + row.taxable == given.period.result
    and row.relief.units
      <= supplied.cap_in_cents(row.profit, given.period.from, given.period.to, rules.profit_cap)
}

spec fn given_by(rows: [ReliefRow], company: Text, period: Dates) -> Money {
  rows.sum(row => if row.loss_company == company and row.loss_period == period {
    row.amount
  } else {
    0
  })
}

spec fn received_by(rows: [ReliefRow], company: Text, period: Dates) -> Money {
  rows.sum(row => if row.profit_company == company and row.profit_period == period {
    row.amount
  } else {
    0
  })
}

// Whether all of a profit's relief is among the filed parts of the rows that name it.
spec fn has_only_filed_relief(profit: ProfitRow, rows: [ReliefRow]) -> Bool {
  profit.relief
    <= rows.sum(
      row => if row.profit_company == profit.company and row.profit_period == profit.period {
        row.filed
      } else {
        0
      }
    )
}

// Two losses that are brought forward may have the same company and period, so these are sums too.
spec fn used_by(rows: [LossRow], company: Text, period: Dates) -> Money {
  rows.sum(row => if row.company == company and row.period == period { row.used } else { 0 })
}

spec fn relief_for(rows: [ProfitRow], company: Text, period: Dates) -> Money {
  rows.sum(row => if row.company == company and row.period == period { row.relief } else { 0 })
}

// Whether the transfers and the own use add up to what's used of each loss, and to the relief of
// each profit.
spec fn amounts_agree(report: Report) -> Bool {
  every company: Text {
    every period: Dates {
      given_by(report.transfers, company, period) + given_by(report.own_use, company, period)
          == used_by(report.losses, company, period)
        and received_by(report.transfers, company, period)
            + received_by(report.own_use, company, period)
          == relief_for(report.profits, company, period)
    }
  }
}

// Whether a row's tax saved and compensation are right for the profit that it names.
spec fn is_priced(row: ReliefRow, given: SuppliedProfit, rules: Rules) -> Bool {
  row.profit_company == given.company.name
    and row.profit_period == Dates { from: given.period.from, to: given.period.to }
    and row.tax_saved.units == supplied.percent_in_cents(row.amount.units, given.period.tax_rate)
    and row.compensation.units
      == if row.loss_company == row.profit_company {
        0
      } else {
        supplied.price_in_cents(row.amount, given.period.tax_rate, rules.compensation)
      }
}

spec fn has_its_filed_part(row: ReliefRow, period: Period) -> Bool {
  0 <= row.filed <= row.amount and (not period.closed or row.filed == row.amount)
}

spec fn owed_by(rows: [ReliefRow], payer: Text, payee: Text) -> Money {
  rows.sum(row => if row.profit_company == payer and row.loss_company == payee {
    row.compensation
  } else {
    0
  })
}

spec fn paid_by(rows: [PaymentRow], payer: Text, payee: Text) -> Money {
  rows.sum(row => if row.payer == payer and row.payee == payee { row.amount } else { 0 })
}

// Whether each company pays each other one the compensation for its transfers, and nothing else.
spec fn payments_agree(report: Report) -> Bool {
  every payer: Text {
    every payee: Text {
      paid_by(report.payments, payer, payee) == owed_by(report.transfers, payer, payee)
    }
  }
}

// Whether the rules allow each of a row's days, for the companies and a loss that it
// names. If they're all in that loss's own period, the row has to fit the loss of those days.
spec fn has_allowed_days(row: ReliefRow, group: CheckedGroup, losses: [LossRow]) -> Bool {
  any giver in 0..group.companies.size {
    any taker in 0..group.companies.size {
      any loss in losses { are_allowed_days(row, group, giver, taker, loss) }
    }
  }
}

spec fn are_allowed_days(
  row: ReliefRow,
  group: CheckedGroup,
  giver: Int,
  taker: Int,
  loss: LossRow,
) -> Bool {
  dated = DatedLoss {
    company: giver,
    from: loss.period.from,
    to: loss.period.to,
    expires: loss.expires,
  }

  group.companies.get(giver) is some(one)
    and one.name == row.loss_company
    and group.companies.get(taker) is some(other)
    and other.name == row.profit_company
    and loss.company == row.loss_company
    and loss.period == row.loss_period
    and (fits_its_days(row, loss.loss, loss.period, not group.filed.is_empty())
      or any relieved in row.days_relieved {
        relieved.to.day_number() > loss.period.to.day_number()
      })
    and every relieved in row.days_relieved {
      every day in relieved.from.day_number()..=relieved.to.day_number() {
        row.profit_period.from.day_number() <= day <= row.profit_period.to.day_number()
          and supplied.may_relieve_on(group, dated, taker, day)
      }
    }
}

// Whether a row's amount is no more than falls on its days, of `amount` spread over `period`.
// Only a group with filed entries is allowed any cents for rounding.
spec fn fits_its_days(row: ReliefRow, amount: Money, period: Dates, has_filed: Bool) -> Bool {
  (start, end) = (period.from.day_number(), period.to.day_number())
  row.amount.units - supplied.rounding_in_cents(has_filed, row.days_relieved.size)
    <= row.days_relieved.sum(relieved => {
      money.share_in_cents(amount, start, end, relieved.from.day_number(), relieved.to.day_number())
    })
}

// Whether each of a row's runs of days begins after the earlier ones have ended.
spec fn lists_each_day_once(row: ReliefRow) -> Bool {
  every later, run in row.days_relieved {
    every earlier in 0..later {
      row.days_relieved[earlier].to.day_number() < run.from.day_number()
    }
  }
}
