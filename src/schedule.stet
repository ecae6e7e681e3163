// The outcome for a group: which loss relieves which profit, and what's left of each.
part proofs/schedule

import ./accounts { Accounts, Loss, LossId, Profit, ProfitId }
import ./assign
import ./days { Day, Span }
import ./filed { Filed }
import ./group { CheckedGroup, EarlierLoss, Problem, Rules, starting_loss }
import ./ledger { Entry, Ledger, Side, relief_of, used_of }
import ./money { Amount, Money }
import ./supplied { DatedLoss }

pub type Schedule {
  pub readonly rules: Rules,
  pub readonly reliefs: List<Relief>,
  pub readonly losses: List<LossOutcome>,
  pub readonly profits: List<ProfitOutcome>,
}
  // Every relief names a loss and a profit of this schedule.
  claim every relief in @reliefs { relief.loss < @losses.size and relief.profit < @profits.size }
  // No relief lists a day twice, or is more than its days hold.
  claim every relief in @reliefs { days.are_in_order(relief.days) }
  claim every relief in @reliefs {
    fits_its_days(relief, @losses[relief.loss].loss, @profits[relief.profit].profit)
  }
  // Used, expired and carried losses equal the starting losses exactly.
  claim every outcome in @losses {
    outcome.used + outcome.expired + outcome.carried == outcome.loss.amount
  }
  // What's left of a loss is all expired, or all carried.
  claim every outcome in @losses {
    (if outcome.loss.lapses { outcome.carried } else { outcome.expired }) == 0
  }
  // The next run is given all that's carried, and no more.
  claim every outcome in @losses {
    if outcome.loss.lapses { outcome.carried_parts.is_empty() }
  }
  claim every outcome in @losses {
    outcome.carried_parts.sum(part => part.amount) == outcome.carried
      and every part in outcome.carried_parts { is_part_of(part, outcome.loss) }
  }
  // No unit of loss is used twice.
  claim every id, outcome in @losses {
    given(@reliefs, id) == outcome.used and outcome.used <= outcome.loss.amount
  }
  // No taxable profit goes below zero, and no relief goes over its cap.
  claim every id, outcome in @profits {
    received(@reliefs, id) == outcome.relief
      and outcome.relief <= outcome.profit.relief_cap
      and outcome.taxable == outcome.profit.amount - outcome.relief
      and outcome.taxable >= 0
  }

// All of one loss that's set against one profit. It's a transfer if their companies differ. `days`
// are the days whose profit it relieves, and `filed` is the part of the amount that was filed.
pub data Relief {
  loss: LossId,
  profit: ProfitId,
  amount: Amount,
  filed: Amount = 0,
  days: List<Span>,
}

pub data LossOutcome {
  loss: Loss,
  used: Amount,
  expired: Amount,
  carried: Amount,
  carried_parts: List<EarlierLoss> = [],  // what to give as `brought_forward` next time
}

pub data ProfitOutcome { profit: Profit, relief: Amount, taxable: Money }

pub spec fn is_part_of(part: EarlierLoss, loss: Loss) -> Bool {
  loss.days.first <= part.from.day_number()
    and part.to.day_number() <= loss.days.last
    and part.expires == loss.expires
}

pub spec fn given(reliefs: [Relief], loss: Int) -> Money {
  reliefs.sum(relief => if relief.loss == loss { relief.amount } else { 0 })
}

pub spec fn received(reliefs: [Relief], profit: Int) -> Money {
  reliefs.sum(relief => if relief.profit == profit { relief.amount } else { 0 })
}

// Whether a relief is no more than the profit of its days. Unless it reaches past the loss's own
// period, it's no more than the loss of those days either.
pub spec fn fits_its_days(relief: Relief, loss: Loss, profit: Profit) -> Bool {
  relief.amount.units <= money.shares_in_cents(profit.amount, profit.days, relief.days)
    and (days.reach_past(relief.days, loss.days.last)
      or relief.amount.units <= money.shares_in_cents(loss.amount, loss.days, relief.days))
}

// Whether a schedule has the group's own rules, losses and profits.
pub spec fn is_for(plan: Schedule, group: CheckedGroup) -> Bool {
  plan.rules == group.rules
    and accounts.are_losses(
      group,
      plan.losses.map(outcome => outcome.loss),
      supplied.losses(group.companies),
    )
    and accounts.are_profits(
      group,
      plan.profits.map(outcome => outcome.profit),
      supplied.profits(group.companies),
    )
}

// Whether the rules allow a loss to relieve a profit on each of these days.
pub spec fn are_allowed_days(
  group: CheckedGroup,
  loss: Loss,
  profit: Profit,
  spans: [Span],
) -> Bool {
  every day: Day {
    if days.includes(spans, day) {
      profit.days.has(day) and supplied.may_relieve_on(group, dated(loss), profit.company, day)
    }
  }
}

pub spec fn dated(loss: Loss) -> DatedLoss {
  DatedLoss {
    company: loss.company,
    from: loss.days.from(),
    to: loss.days.to(),
    expires: loss.expires,
  }
}

pub spec fn keeps_to_allowed_days(plan: Schedule, group: CheckedGroup) -> Bool {
  every relief in plan.reliefs {
    are_allowed_days(
      group,
      plan.losses[relief.loss].loss,
      plan.profits[relief.profit].profit,
      relief.days,
    )
  }
}

pub fn Schedule.of(group: CheckedGroup) -> Schedule fails Problem {
  claim if succeeds {
    is_for(result, group) and keeps_to_allowed_days(result, group)
  }

  claim if succeeds {
    result.losses.sum(outcome => outcome.loss.amount)
      == group.companies.sum(company => starting_loss(company))
  }

  results = Accounts.of(group)
  book = assign.best_ledger(results, Filed.of(results, group.filed))
  plan = summarize(book)
  prove every relief in plan.reliefs {
    are_allowed_days(
      group,
      book.accounts.losses[relief.loss],
      book.accounts.profits[relief.profit],
      relief.days,
    )
  } by {
    entered_days_are_allowed(group, book, relief)
  }

  plan
}

fn summarize(book: Ledger) -> Schedule {
  claim result.rules == book.accounts.rules
  claim every relief in result.reliefs { has_entered_days(book, relief) }

  // No loss or profit is left out.
  claim result.losses.map(outcome => outcome.loss) == book.accounts.losses
  claim result.profits.map(outcome => outcome.profit) == book.accounts.profits

  Schedule {
    rules: book.accounts.rules,
    reliefs: reliefs_of(book),
    losses: List.filled_by(book.accounts.losses.size, id => loss_outcome(book, id)),
    profits: List.filled_by(book.accounts.profits.size, id => profit_outcome(book, id)),
  }
}

// Whether each of a relief's days is a day of one of its entries.
spec fn has_entered_days(book: Ledger, relief: Relief) -> Bool {
  every day: Day {
    if days.includes(relief.days, day) {
      any entry in book.entries { is_entry_on(book, entry, relief.loss, relief.profit, day) }
    }
  }
}

spec fn is_entry_on(book: Ledger, entry: Entry, loss: Int, profit: Int, day: Int) -> Bool {
  entry.loss == loss
    and entry.profit == profit
    and book.accounts.stretches.get(entry.earned) is some(earned)
    and earned.has(day)
}

// Returns one relief for each loss and profit, with what's filed and what's new together.
fn reliefs_of(book: Ledger) -> List<Relief> {
  claim every id: LossId { given(result, id) == used_of(book.entries, id) }
  claim every id: ProfitId { received(result, id) == relief_of(book.entries, id) }
  claim every relief in result {
    relief.loss < book.accounts.losses.size and relief.profit < book.accounts.profits.size
  }

  claim every relief in result { days.are_in_order(relief.days) }
  claim every relief in result { has_entered_days(book, relief) }
  claim every relief in result {
    fits_its_days(relief, book.accounts.losses[relief.loss], book.accounts.profits[relief.profit])
  }

  earlier = book.filed.reliefs.map(relief => {
    Relief {
      loss: relief.loss,
      profit: relief.profit,
      amount: relief.amount,
      filed: relief.amount,
      days: [relief.days],
    }
  })

  joined(
    earlier + book.entries.map(entry => {
      earned = book.accounts.stretches[entry.earned]
      Relief { loss: entry.loss, profit: entry.profit, amount: entry.amount, days: [earned] }
    })
  )
}

// Joins the pieces that have the same loss and the same profit.
fn joined(pieces: [Relief]) -> List<Relief> {
  var reliefs = List<Relief>()
  for piece in pieces.sorted_by(piece => (piece.loss, piece.profit)) {
    if reliefs.last() is some(last) and last.loss == piece.loss and last.profit == piece.profit {
      reliefs[reliefs.size - 1] = Relief {
        ..last,
        amount: last.amount + piece.amount,
        filed: last.filed + piece.filed,
        days: days.merged(last.days + piece.days),
      }
    } else {
      reliefs.push(piece)
    }
  }

  reliefs
}

fn loss_outcome(book: Ledger, id: LossId) -> LossOutcome {
  loss = book.accounts.losses[id]
  used = book.loss_used(id)
  left = loss.amount - used
  if loss.lapses {
    LossOutcome { loss, used, expired: left, carried: 0 }
  } else {
    LossOutcome { loss, used, expired: 0, carried: left, carried_parts: carried_parts(book, id) }
  }
}

// Splits what's left of a loss wherever the companies that may use it differ. As one amount, the
// next run would spread it evenly again, and give a buyer part of a loss from before it bought.
fn carried_parts(book: Ledger, id: LossId) -> List<EarlierLoss> {
  claim result.sum(part => part.amount)
    == book.accounts.losses[id].amount - used_of(book.entries, id)
  claim every part in result { is_part_of(part, book.accounts.losses[id]) }

  loss = book.accounts.losses[id]
  proof remainders_add_up(book, id)
  var parts = List<EarlierLoss>()
  for arose, stretch in book.accounts.stretches {
    invariant every part in parts { is_part_of(part, loss) }
    invariant parts.sum(part => part.amount).units == left_before(book, id, arose)

    proof next_stretch_adds_its_remainder(book, id, arose)
    if not loss.days.covers(stretch) { continue }
    amount = book.filed.loss_left(book.accounts, id, arose) - book.loss_used_in(id, arose)
    if parts.last() is some(part) and not do_users_change(book.accounts, loss, stretch.first) {
      parts[parts.size - 1] = EarlierLoss { ..part, to: stretch.to(), amount: part.amount + amount }
    } else {
      parts.push(EarlierLoss {
        from: stretch.from(),
        to: stretch.to(),
        amount,
        expires: loss.expires,
      })
    }
  }

  parts.filter(part => part.amount > 0)
}

fn do_users_change(accounts: Accounts, loss: Loss, day: Day) -> Bool {
  accounts.rules.carried_losses == :same_group
    and accounts.membership.circle_of(loss.company, day - 1)
      != accounts.membership.circle_of(loss.company, day)
}

fn profit_outcome(book: Ledger, id: ProfitId) -> ProfitOutcome {
  profit = book.accounts.profits[id]
  relief = book.profit_relieved(id)
  ProfitOutcome { profit, relief, taxable: profit.amount - relief }
}
