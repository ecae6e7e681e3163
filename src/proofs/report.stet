// Lemmas that carry a schedule's totals, which are by id, over to a report's, which are by name.
part of report

proof fn losses_add_up(
  reliefs: [Relief],
  rows: [ReliefRow],
  losses: [LossRow],
  company: Text,
  period: Dates,
) {
  require rows.size == reliefs.size
  require every at, relief in reliefs {
    relief.loss < losses.size
      and rows[at].amount == relief.amount
      and rows[at].loss_company == losses[relief.loss].company
      and rows[at].loss_period == losses[relief.loss].period
  }

  require every id, loss in losses { loss.used == schedule.given(reliefs, id) }

  claim given_by(rows, company, period) == used_by(losses, company, period)

  spec is_named = losses.map(loss => loss.company == company and loss.period == period)
  add_up_by_id(
    reliefs.map(relief => (Int(relief.loss), relief.amount.units)),
    losses.map(loss => loss.used.units),
    is_named,
    losses.size,
  )
}

proof fn profits_add_up(
  reliefs: [Relief],
  rows: [ReliefRow],
  profits: [ProfitRow],
  company: Text,
  period: Dates,
) {
  require rows.size == reliefs.size
  require every at, relief in reliefs {
    relief.profit < profits.size
      and rows[at].amount == relief.amount
      and rows[at].profit_company == profits[relief.profit].company
      and rows[at].profit_period == profits[relief.profit].period
  }

  require every id, profit in profits { profit.relief == schedule.received(reliefs, id) }

  claim received_by(rows, company, period) == relief_for(profits, company, period)

  spec is_named = profits.map(profit => profit.company == company and profit.period == period)
  add_up_by_id(
    reliefs.map(relief => (Int(relief.profit), relief.amount.units)),
    profits.map(profit => profit.relief.units),
    is_named,
    profits.size,
  )
}

// If each id's total is the sum of its items, so is the total of any chosen ids below `count`.
proof fn add_up_by_id(items: [(Int, Int)], totals: [Int], is_chosen: [Bool], count: Int) {
  require 0 <= count <= totals.size, is_chosen.size == totals.size
  require every id, total in totals {
    total == items.sum(item => if item.0 == id { item.1 } else { 0 })
  }

  claim items.sum(item => if 0 <= item.0 < count and is_chosen[item.0] { item.1 } else { 0 })
    == range_list(0, count).sum(id => if is_chosen[id] { totals[id] } else { 0 })

  if count > 0 { add_up_by_id(items, totals, is_chosen, count - 1) }
}
