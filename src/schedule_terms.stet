// The terms in which a schedule's claims are made. None of this runs.
part of schedule

pub spec fn given(reliefs: [Relief], loss: Int) -> Money {
  reliefs.sum(relief => if relief.loss == loss { relief.amount } else { 0 })
}

pub spec fn received(reliefs: [Relief], profit: Int) -> Money {
  reliefs.sum(relief => if relief.profit == profit { relief.amount } else { 0 })
}

pub spec fn filed_against(reliefs: [Relief], profit: Int) -> Money {
  reliefs.sum(relief => if relief.profit == profit { relief.filed } else { 0 })
}

pub spec fn has_its_filed_part(relief: Relief, profit: Profit) -> Bool {
  relief.filed <= relief.amount and (not profit.is_closed or relief.filed == relief.amount)
}

// Whether a relief is no more than the profit of its days, but for rounding. Unless it reaches past
// the loss's own period, it's no more than the loss of those days either.
pub spec fn fits_its_days(relief: Relief, loss: Loss, profit: Profit, has_filed: Bool) -> Bool {
  cents = relief.amount.units - supplied.rounding_in_cents(has_filed, relief.days.size)
  cents <= money.shares_in_cents(profit.amount, profit.days, relief.days)
    and (days.reach_past(relief.days, loss.days.last)
      or cents <= money.shares_in_cents(loss.amount, loss.days, relief.days))
}

// Whether a schedule has the group's own rules, losses and profits.
pub spec fn is_for(plan: Schedule, group: CheckedGroup) -> Bool {
  plan.rules == group.rules
    and not (plan.has_filed and group.filed.is_empty())
    and accounts.are_losses(
      group,
      plan.losses.map(outcome => outcome.loss),
      supplied.losses(group.companies),
    )
    and accounts.are_profits(
      group,
      plan.profits.map(outcome => outcome.profit),
      supplied.profits(group.companies),
    )
}

// Whether the rules allow a loss to relieve a profit on each of these days.
pub spec fn are_allowed_days(
  group: CheckedGroup,
  loss: Loss,
  profit: Profit,
  spans: [Span],
) -> Bool {
  every day: Day {
    if days.includes(spans, day) {
      profit.days.has(day) and supplied.may_relieve_on(group, dated(loss), profit.company, day)
    }
  }
}

pub spec fn dated(loss: Loss) -> DatedLoss {
  DatedLoss {
    company: loss.company,
    from: loss.days.from(),
    to: loss.days.to(),
    expires: loss.expires,
  }
}

pub spec fn keeps_to_allowed_days(plan: Schedule, group: CheckedGroup) -> Bool {
  every relief in plan.reliefs {
    are_allowed_days(
      group,
      plan.losses[relief.loss].loss,
      plan.profits[relief.profit].profit,
      relief.days,
    )
  }
}

// Whether these are all of a ledger's relief, filed and new, and nothing else.
spec fn are_reliefs_of(reliefs: [Relief], book: Ledger) -> Bool {
  (every id: LossId {
    given(reliefs, id) == book.filed.total(:loss(id)) + used_of(book.new_reliefs, id)
  })
    and (every id: ProfitId {
      received(reliefs, id) == book.filed.total(:profit(id)) + relief_of(book.new_reliefs, id)
        and filed_against(reliefs, id) == book.filed.total(:profit(id))
    })
    and keeps_filed(reliefs, book.filed.reliefs)
    and every relief in reliefs {
      relief.loss < book.accounts.losses.size
        and relief.profit < book.accounts.profits.size
        and days.are_in_order(relief.days)
        and has_ledger_days(book, relief)
        and has_its_filed_part(relief, book.accounts.profits[relief.profit])
    }
}

spec fn fits_its_days_in(book: Ledger, relief: Relief) -> Bool {
  loss = book.accounts.losses.get(relief.loss) else return false
  profit = book.accounts.profits.get(relief.profit) else return false
  fits_its_days(relief, loss, profit, not book.filed.is_empty())
}

// Whether each of a relief's days is a day of one of the ledger's reliefs, filed or new.
spec fn has_ledger_days(book: Ledger, relief: Relief) -> Bool {
  every day: Day {
    if days.includes(relief.days, day) {
      (any new in book.new_reliefs { is_new_on(book, new, relief.loss, relief.profit, day) })
        or any filed in book.filed.reliefs { is_filed_on(filed, relief.loss, relief.profit, day) }
    }
  }
}

spec fn is_new_on(book: Ledger, new: NewRelief, loss: Int, profit: Int, day: Int) -> Bool {
  new.loss == loss
    and new.profit == profit
    and book.accounts.stretches.get(new.earned) is some(earned)
    and earned.has(day)
}

spec fn is_filed_on(filed: FiledRelief, loss: Int, profit: Int, day: Int) -> Bool {
  filed.loss == loss and filed.profit == profit and filed.days.has(day)
}

// Whether filed relief is neither reduced, nor moved to another loss, profit or day.
spec fn keeps_filed(reliefs: [Relief], all_filed: [FiledRelief]) -> Bool {
  (every pair: (LossId, ProfitId) { filed_between(reliefs, pair) == filed_for(all_filed, pair) })
    and every filed in all_filed {
      any relief in reliefs { is_within(filed_piece(filed), relief) }
    }
}

spec fn filed_for(all_filed: [FiledRelief], pair: (LossId, ProfitId)) -> Money {
  all_filed.sum(filed => if (filed.loss, filed.profit) == pair { filed.amount } else { 0 })
}

spec fn filed_between(reliefs: [Relief], pair: (LossId, ProfitId)) -> Money {
  reliefs.sum(relief => if (relief.loss, relief.profit) == pair { relief.filed } else { 0 })
}

// Whether a relief has a piece's loss, its profit and all of its days.
spec fn is_within(piece: Relief, relief: Relief) -> Bool {
  piece.loss == relief.loss and piece.profit == relief.profit and every span in piece.days {
    any run in relief.days { run.covers(span) }
  }
}
