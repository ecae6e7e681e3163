// Lemmas that carry what's known of a schedule, which is by id, over to a report's names and dates.
part of report

import ../accounts

spec fn is_loss_row(row: LossRow, names: [Text], outcome: LossOutcome) -> Bool {
  names.get(outcome.loss.company) == row.company
    and row.period == Dates.of(outcome.loss.days)
    and row.expires == outcome.loss.expires
    and row.loss == outcome.loss.amount
    and row.used == outcome.used
    and row.expired == outcome.expired
    and row.carried == outcome.carried
    and row.carried_parts == outcome.carried_parts
}

spec fn is_profit_row(row: ProfitRow, names: [Text], outcome: ProfitOutcome) -> Bool {
  names.get(outcome.profit.company) == row.company
    and row.period == Dates.of(outcome.profit.days)
    and row.profit == outcome.profit.amount
    and row.relief == outcome.relief
    and row.taxable == outcome.taxable
}

// Whether a row is one of the schedule's reliefs, at its price.
spec fn shows_relief(row: ReliefRow, names: [Text], plan: Schedule, relief: Relief) -> Bool {
  if relief.profit >= plan.profits.size or relief.loss >= plan.losses.size { return false }
  (loss, profit) = (plan.losses[relief.loss].loss, plan.profits[relief.profit].profit)
  names.get(loss.company) == row.loss_company
    and names.get(profit.company) == row.profit_company
    and row.loss_period == Dates.of(loss.days)
    and row.profit_period == Dates.of(profit.days)
    and row.days_relieved.size == relief.days.size
    and (every at, span in relief.days { are_dates_of(row.days_relieved[at], span) })
    and row.amount == relief.amount
    and row.filed == relief.filed
    and row.tax_saved.units == supplied.percent_in_cents(relief.amount.units, profit.tax_rate)
    and row.compensation.units
      == if profit.company == loss.company {
        0
      } else {
        supplied.price_in_cents(relief.amount, profit.tax_rate, plan.rules.compensation)
      }
}

proof fn losses_add_up(
  reliefs: [Relief],
  rows: [ReliefRow],
  losses: [LossRow],
  company: Text,
  period: Dates,
) {
  require rows.size == reliefs.size
  require every at, relief in reliefs {
    relief.loss < losses.size
      and rows[at].amount == relief.amount
      and rows[at].loss_company == losses[relief.loss].company
      and rows[at].loss_period == losses[relief.loss].period
  }

  require every id, loss in losses { loss.used == schedule.given(reliefs, id) }

  claim given_by(rows, company, period) == used_by(losses, company, period)

  spec is_named = losses.map(loss => loss.company == company and loss.period == period)
  add_up_by_id(
    reliefs.map(relief => (Int(relief.loss), relief.amount.units)),
    losses.map(loss => loss.used.units),
    is_named,
    losses.size,
  )
}

proof fn profits_add_up(
  reliefs: [Relief],
  rows: [ReliefRow],
  profits: [ProfitRow],
  company: Text,
  period: Dates,
) {
  require rows.size == reliefs.size
  require every at, relief in reliefs {
    relief.profit < profits.size
      and rows[at].amount == relief.amount
      and rows[at].profit_company == profits[relief.profit].company
      and rows[at].profit_period == profits[relief.profit].period
  }

  require every id, profit in profits { profit.relief == schedule.received(reliefs, id) }

  claim received_by(rows, company, period) == relief_for(profits, company, period)

  spec is_named = profits.map(profit => profit.company == company and profit.period == period)
  add_up_by_id(
    reliefs.map(relief => (Int(relief.profit), relief.amount.units)),
    profits.map(profit => profit.relief.units),
    is_named,
    profits.size,
  )
}

spec fn transfers_first(rows: [ReliefRow]) -> [ReliefRow] {
  rows.filter(row => row.loss_company != row.profit_company)
    + rows.filter(row => row.loss_company == row.profit_company)
}

proof fn filed_parts_are_shown(reliefs: [Relief], rows: [ReliefRow], id: Int, profit: ProfitRow) {
  require rows.size == reliefs.size
  require every at, relief in reliefs {
    rows[at].filed == relief.filed
      and (relief.profit != id
        or (rows[at].profit_company == profit.company and rows[at].profit_period == profit.period))
  }

  claim if profit.relief <= schedule.filed_against(reliefs, id) {
    has_only_filed_relief(profit, transfers_first(rows))
  }
}

// If each id's total is the sum of its items, so is the total of any chosen ids below `count`.
proof fn add_up_by_id(items: [(Int, Int)], totals: [Int], is_chosen: [Bool], count: Int) {
  require 0 <= count <= totals.size, is_chosen.size == totals.size
  require every id, total in totals {
    total == items.sum(item => if item.0 == id { item.1 } else { 0 })
  }

  claim items.sum(item => if 0 <= item.0 < count and is_chosen[item.0] { item.1 } else { 0 })
    == range_list(0, count).sum(id => if is_chosen[id] { totals[id] } else { 0 })

  if count > 0 { add_up_by_id(items, totals, is_chosen, count - 1) }
}

proof fn payments_add_up(
  names: [Text],
  settled: Settlement,
  rows: [ReliefRow],
  payments: [PaymentRow],
  payer: Text,
  payee: Text,
) {
  spec entries = settled.payments.entry_list()

  require every later, name in names {
    every earlier in 0..later { names[earlier] != name }
  }

  require rows.size == settled.prices.size, payments.size == entries.size
  require every at, price in settled.prices {
    names.get(price.parties.payer) == rows[at].profit_company
      and names.get(price.parties.payee) == rows[at].loss_company
      and price.compensation == rows[at].compensation
  }

  require every at, entry in entries {
    names.get(entry.key.payer) == payments[at].payer
      and names.get(entry.key.payee) == payments[at].payee
      and entry.value == payments[at].amount
  }

  claim paid_by(payments, payer, payee) == owed_by(rows, payer, payee)

  if names.find(payer) is some(from) and names.find(payee) is some(to) {
    spec parties = Parties { payer: from, payee: to }
    prove owed_by(rows, payer, payee) == settlement.owed(settled.prices, parties)
    map_sum_without(entries, parties, entry => if entry.key == parties {
      entry.value.units
    } else {
      0
    })
  }
}

proof fn row_agrees_with_its_profit(
  checked: CheckedGroup,
  names: [Text],
  plan: Schedule,
  row: ReliefRow,
) {
  spec given_profits = supplied.profits(checked.companies)

  require schedule.is_for(plan, checked),
    names == checked.companies.map(company => Text(company.name))
  require any relief in plan.reliefs { shows_relief(row, names, plan, relief) }

  claim any given in given_profits {
    is_priced(row, given, checked.rules)
      and fits_its_days(row, given.period.result, row.profit_period, not checked.filed.is_empty())
      and has_its_filed_part(row, given.period)
  }

  if plan.reliefs.first_where(relief => shows_relief(row, names, plan, relief)) is some(relief) {
    prove accounts.is_profit(
      checked,
      plan.profits[relief.profit].profit,
      given_profits[relief.profit],
    )
    spec profit = plan.profits[relief.profit].profit
    shown_days_have_the_same_shares(
      row,
      relief,
      profit.amount,
      row.profit_period,
      profit.days,
      not checked.filed.is_empty(),
    )
  }
}

proof fn row_has_allowed_days(
  checked: CheckedGroup,
  names: [Text],
  plan: Schedule,
  losses: [LossRow],
  row: ReliefRow,
) {
  require schedule.keeps_to_allowed_days(plan, checked)
  require not (plan.has_filed and checked.filed.is_empty())
  require names == checked.companies.map(company => Text(company.name))
  require any relief in plan.reliefs { shows_relief(row, names, plan, relief) }
  require losses.size == plan.losses.size
  require every at, outcome in plan.losses {
    names.get(outcome.loss.company) == losses[at].company
      and losses[at].period == Dates.of(outcome.loss.days)
      and losses[at].loss == outcome.loss.amount
      and losses[at].expires == outcome.loss.expires
  }

  claim has_allowed_days(row, checked, losses)

  if plan.reliefs.first_where(relief => shows_relief(row, names, plan, relief)) is some(relief) {
    spec loss = plan.losses[relief.loss].loss
    spec profit = plan.profits[relief.profit].profit
    prove schedule.are_allowed_days(checked, loss, profit, relief.days)

    prove are_dates_of(row.profit_period, profit.days)
    prove every at, relieved in row.days_relieved {
      every day in relieved.from.day_number()..=relieved.to.day_number() {
        relief.days[at].has(day) and days.includes(relief.days, day)
      }
    }

    shown_days_have_the_same_shares(
      row,
      relief,
      loss.amount,
      row.loss_period,
      loss.days,
      not checked.filed.is_empty(),
    )
    prove schedule.fits_its_days(relief, loss, profit, plan.has_filed)
    prove are_allowed_days(row, checked, loss.company, profit.company, losses[relief.loss])
  }
}

proof fn shown_days_have_the_same_shares(
  row: ReliefRow,
  relief: Relief,
  amount: Money,
  shown: Dates,
  period: Span,
  has_filed: Bool,
) {
  require are_dates_of(shown, period), row.days_relieved.size == relief.days.size
  require every at, span in relief.days { are_dates_of(row.days_relieved[at], span) }

  claim fits_its_days(row, amount, shown, has_filed)
    == (row.amount.units - supplied.rounding_in_cents(has_filed, relief.days.size)
      <= money.shares_in_cents(amount, period, relief.days))
}
