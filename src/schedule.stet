// The outcome for a group: which loss relieves which profit, and what's left of each.
part schedule_reliefs, schedule_terms, proofs/schedule, proofs/schedule_reliefs

import ./accounts { Accounts, Loss, LossId, Profit, ProfitId }
import ./assign
import ./carrying { carried_parts, is_part_of }
import ./days { Day, Span }
import ./group { CheckedGroup, EarlierLoss, Problem, Rules, starting_loss }
import ./ledger { Ledger, NewRelief, Side, relief_of, used_of }
import ./lookup { FiledRelief }
import ./money { Amount, Money }
import ./supplied { DatedLoss }

pub type Schedule {
  pub readonly rules: Rules,
  pub readonly has_filed: Bool,
  pub readonly reliefs: List<Relief>,
  pub readonly losses: List<LossOutcome>,
  pub readonly profits: List<ProfitOutcome>,
}
  // Every relief names a loss and a profit of this schedule.
  claim every relief in @reliefs { relief.loss < @losses.size and relief.profit < @profits.size }
  // No relief lists a day twice, or is more than its days hold.
  claim every relief in @reliefs { days.are_in_order(relief.days) }
  claim every relief in @reliefs {
    fits_its_days(relief, @losses[relief.loss].loss, @profits[relief.profit].profit, @has_filed)
  }
  // A closed period's profit gets only what's filed.
  claim every relief in @reliefs { has_its_filed_part(relief, @profits[relief.profit].profit) }
  // Used, expired and carried losses equal the starting losses exactly.
  claim every outcome in @losses {
    outcome.used + outcome.expired + outcome.carried == outcome.loss.amount
  }
  // What's left of a loss is all expired, or all carried.
  claim every outcome in @losses {
    (if outcome.loss.lapses { outcome.carried } else { outcome.expired }) == 0
  }
  // The next run is given all that's carried, and no more.
  claim every outcome in @losses {
    if outcome.loss.lapses { outcome.carried_parts.is_empty() }
  }
  claim every outcome in @losses {
    outcome.carried_parts.sum(part => part.amount) == outcome.carried
      and every part in outcome.carried_parts { is_part_of(part, outcome.loss) }
  }
  // No unit of loss is used twice.
  claim every id, outcome in @losses {
    given(@reliefs, id) == outcome.used and outcome.used <= outcome.loss.amount
  }
  // No taxable profit goes below zero, and no relief goes over its cap.
  claim every id, outcome in @profits {
    received(@reliefs, id) == outcome.relief
      and outcome.relief <= outcome.profit.relief_cap
      and outcome.taxable == outcome.profit.amount - outcome.relief
      and outcome.taxable >= 0
  }
  // A profit is left with what it keeps taxable, or else gets only what's filed.
  claim every id, outcome in @profits {
    outcome.taxable >= outcome.profit.keep_taxable
      or outcome.relief == if @has_filed { filed_against(@reliefs, id) } else { 0 }
  }

// All of one loss that's set against one profit. It's a transfer if their companies differ. `days`
// are the days whose profit it relieves, and `filed` is the part of the amount that was filed.
pub data Relief {
  loss: LossId,
  profit: ProfitId,
  amount: Amount,
  filed: Amount = 0,
  days: List<Span>,
}

pub data LossOutcome {
  loss: Loss,
  used: Amount,
  expired: Amount,
  carried: Amount,
  carried_parts: List<EarlierLoss> = [],  // what to give as `brought_forward` next time
}

pub data ProfitOutcome { profit: Profit, relief: Amount, taxable: Money }

pub fn Schedule.of(group: CheckedGroup) -> Schedule fails Problem {
  claim if succeeds {
    is_for(result, group) and keeps_to_allowed_days(result, group)
  }

  claim if succeeds {
    result.losses.sum(outcome => outcome.loss.amount)
      == group.companies.sum(company => starting_loss(company))
  }

  book = assign.best_ledger(group)
  plan = summarize(book)
  prove every relief in plan.reliefs {
    are_allowed_days(
      group,
      book.accounts.losses[relief.loss],
      book.accounts.profits[relief.profit],
      relief.days,
    )
  } by {
    ledger_days_are_allowed(group, book, relief)
  }

  plan
}

fn summarize(book: Ledger) -> Schedule {
  claim result.rules == book.accounts.rules and result.has_filed == not book.filed.is_empty()
  claim keeps_filed(result.reliefs, book.filed.reliefs)
  claim every relief in result.reliefs { has_ledger_days(book, relief) }

  // No loss or profit is left out.
  claim result.losses.map(outcome => outcome.loss) == book.accounts.losses
  claim result.profits.map(outcome => outcome.profit) == book.accounts.profits

  Schedule {
    rules: book.accounts.rules,
    has_filed: not book.filed.is_empty(),
    reliefs: reliefs_of(book),
    losses: List.filled_by(book.accounts.losses.size, id => loss_outcome(book, id)),
    profits: List.filled_by(book.accounts.profits.size, id => profit_outcome(book, id)),
  }
}

fn loss_outcome(book: Ledger, id: LossId) -> LossOutcome {
  loss = book.accounts.losses[id]
  used = book.loss_used(id)
  left = loss.amount - used
  if loss.lapses {
    LossOutcome { loss, used, expired: left, carried: 0 }
  } else {
    LossOutcome { loss, used, expired: 0, carried: left, carried_parts: carried_parts(book, id) }
  }
}

fn profit_outcome(book: Ledger, id: ProfitId) -> ProfitOutcome {
  profit = book.accounts.profits[id]
  relief = book.profit_relieved(id)
  ProfitOutcome { profit, relief, taxable: profit.amount - relief }
}
