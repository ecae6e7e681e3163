// The outcome for a group: which loss relieves which profit, and what's left of each.
import ./accounts { Accounts, Loss, LossId, Profit, ProfitId }
import ./assign
import ./days { Span }
import ./group { CheckedGroup, EarlierLoss, Rules, starting_loss }
import ./ledger { Entry, Ledger, relief_of, used_of }
import ./money { Amount, Money }
import ./supplied

pub type Schedule {
  pub readonly rules: Rules,
  pub readonly reliefs: List<Relief>,
  pub readonly losses: List<LossOutcome>,
  pub readonly profits: List<ProfitOutcome>,
}
  // Every relief names a loss and a profit of this schedule.
  claim every relief in @reliefs { relief.loss < @losses.size and relief.profit < @profits.size }
  // Used, expired and carried losses equal the starting losses exactly.
  claim every outcome in @losses {
    outcome.used + outcome.expired + outcome.carried == outcome.loss.amount
  }
  // What's left of a loss is all expired, or all carried.
  claim every outcome in @losses {
    (if outcome.loss.lapses { outcome.carried } else { outcome.expired }) == 0
  }
  // No unit of loss is used twice.
  claim every id, outcome in @losses {
    given(@reliefs, id) == outcome.used and outcome.used <= outcome.loss.amount
  }
  // No taxable profit goes below zero, and no relief goes over its cap.
  claim every id, outcome in @profits {
    received(@reliefs, id) == outcome.relief
      and outcome.relief <= outcome.profit.relief_cap
      and outcome.taxable == outcome.profit.amount - outcome.relief
      and outcome.taxable >= 0
  }

// All of one loss that's set against one profit. It's a transfer if their companies differ. `days`
// are the days whose profit it relieves.
pub data Relief { loss: LossId, profit: ProfitId, amount: Amount, days: List<Span> }

pub data LossOutcome {
  loss: Loss,
  used: Amount,
  expired: Amount,
  carried: Amount,
  carried_parts: List<EarlierLoss> = [],  // what to give as `brought_forward` next time
}

pub data ProfitOutcome { profit: Profit, relief: Amount, taxable: Money }

pub spec fn given(reliefs: [Relief], loss: Int) -> Money {
  reliefs.sum(relief => if relief.loss == loss { relief.amount } else { 0 })
}

pub spec fn received(reliefs: [Relief], profit: Int) -> Money {
  reliefs.sum(relief => if relief.profit == profit { relief.amount } else { 0 })
}

// Whether a schedule has the group's own rules, losses and profits.
pub spec fn is_for(plan: Schedule, group: CheckedGroup) -> Bool {
  plan.rules == group.rules
    and accounts.are_losses(
      group,
      plan.losses.map(outcome => outcome.loss),
      supplied.losses(group.companies),
    )
    and accounts.are_profits(
      group,
      plan.profits.map(outcome => outcome.profit),
      supplied.profits(group.companies),
    )
}

pub fn Schedule.of(group: CheckedGroup) -> Schedule {
  claim is_for(result, group)
  claim result.losses.sum(outcome => outcome.loss.amount)
    == group.companies.sum(company => starting_loss(company))

  summarize(assign.best_ledger(Accounts.of(group)))
}

fn summarize(book: Ledger) -> Schedule {
  claim result.rules == book.accounts.rules

  // No loss or profit is left out.
  claim result.losses.map(outcome => outcome.loss) == book.accounts.losses
  claim result.profits.map(outcome => outcome.profit) == book.accounts.profits

  Schedule {
    rules: book.accounts.rules,
    reliefs: reliefs_of(book),
    losses: List.filled_by(book.accounts.losses.size, id => loss_outcome(book, id)),
    profits: List.filled_by(book.accounts.profits.size, id => profit_outcome(book, id)),
  }
}

// Joins the entries that have the same loss and the same profit.
fn reliefs_of(book: Ledger) -> List<Relief> {
  claim every id: LossId { given(result, id) == used_of(book.entries, id) }
  claim every id: ProfitId { received(result, id) == relief_of(book.entries, id) }
  claim every relief in result {
    relief.loss < book.accounts.losses.size and relief.profit < book.accounts.profits.size
  }

  entries = book.entries.sorted_by(entry => (entry.loss, entry.profit))
  var reliefs = List<Relief>()
  for at, entry in entries {
    invariant every id: LossId { given(reliefs, id) == used_of(entries[..at], id) }
    invariant every id: ProfitId { received(reliefs, id) == relief_of(entries[..at], id) }

    earned = book.accounts.stretches[entry.earned]
    if reliefs.last() is some(last) and last.loss == entry.loss and last.profit == entry.profit {
      reliefs[reliefs.size - 1] = Relief {
        ..last,
        amount: last.amount + entry.amount,
        days: days.merged(last.days + [earned]),
      }
    } else {
      reliefs.push(Relief {
        loss: entry.loss,
        profit: entry.profit,
        amount: entry.amount,
        days: [earned],
      })
    }
  }

  reliefs
}

fn loss_outcome(book: Ledger, id: LossId) -> LossOutcome {
  loss = book.accounts.losses[id]
  used = book.loss_used(id)
  left = loss.amount - used
  if loss.lapses {
    LossOutcome { loss, used, expired: left, carried: 0 }
  } else {
    LossOutcome { loss, used, expired: 0, carried: left, carried_parts: carried_parts(book, id) }
  }
}

// Splits what's left of a loss wherever the companies that may use it differ. As one amount, the
// next run would spread it evenly again, and give a buyer part of a loss from before it bought.
fn carried_parts(book: Ledger, id: LossId) -> List<EarlierLoss> {
  loss = book.accounts.losses[id]
  var parts = List<EarlierLoss>()
  for arose, stretch in book.accounts.stretches {
    if not loss.days.covers(stretch) { continue }
    amount = money.apportion(loss.amount, loss.days, stretch) - book.loss_used_in(id, arose)
    if parts.last() is some(part) and not do_users_change(book.accounts, loss, stretch.first) {
      parts[parts.size - 1] = EarlierLoss { ..part, to: stretch.to(), amount: part.amount + amount }
    } else {
      parts.push(EarlierLoss {
        from: stretch.from(),
        to: stretch.to(),
        amount,
        expires: loss.expires,
      })
    }
  }

  parts.filter(part => part.amount > 0)
}

fn do_users_change(accounts: Accounts, loss: Loss, day: days.Day) -> Bool {
  accounts.rules.carried_losses == :same_group
    and accounts.membership.circle_of(loss.company, day - 1)
      != accounts.membership.circle_of(loss.company, day)
}

fn profit_outcome(book: Ledger, id: ProfitId) -> ProfitOutcome {
  profit = book.accounts.profits[id]
  relief = book.profit_relieved(id)
  ProfitOutcome { profit, relief, taxable: profit.amount - relief }
}
