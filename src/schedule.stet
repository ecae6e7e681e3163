// The outcome for a group: which loss relieves which profit, and what's left of each.
part proofs/schedule

import ./accounts { Accounts, Loss, LossId, Profit, ProfitId }
import ./assign
import ./days { Day, Span }
import ./group { CheckedGroup, EarlierLoss, Problem, Rules, starting_loss }
import ./ledger { NewRelief, Ledger, Side, relief_of, used_of }
import ./lookup { FiledRelief }
import ./money { Amount, Money }
import ./remainder
import ./supplied { DatedLoss }

pub type Schedule {
  pub readonly rules: Rules,
  pub readonly has_filed: Bool,
  pub readonly reliefs: List<Relief>,
  pub readonly losses: List<LossOutcome>,
  pub readonly profits: List<ProfitOutcome>,
}
  // Every relief names a loss and a profit of this schedule.
  claim every relief in @reliefs { relief.loss < @losses.size and relief.profit < @profits.size }
  // No relief lists a day twice, or is more than its days hold.
  claim every relief in @reliefs { days.are_in_order(relief.days) }
  claim every relief in @reliefs {
    fits_its_days(relief, @losses[relief.loss].loss, @profits[relief.profit].profit, @has_filed)
  }
  // A closed period's profit gets only what's filed.
  claim every relief in @reliefs { has_its_filed_part(relief, @profits[relief.profit].profit) }
  // Used, expired and carried losses equal the starting losses exactly.
  claim every outcome in @losses {
    outcome.used + outcome.expired + outcome.carried == outcome.loss.amount
  }
  // What's left of a loss is all expired, or all carried.
  claim every outcome in @losses {
    (if outcome.loss.lapses { outcome.carried } else { outcome.expired }) == 0
  }
  // The next run is given all that's carried, and no more.
  claim every outcome in @losses {
    if outcome.loss.lapses { outcome.carried_parts.is_empty() }
  }
  claim every outcome in @losses {
    outcome.carried_parts.sum(part => part.amount) == outcome.carried
      and every part in outcome.carried_parts { is_part_of(part, outcome.loss) }
  }
  // No unit of loss is used twice.
  claim every id, outcome in @losses {
    given(@reliefs, id) == outcome.used and outcome.used <= outcome.loss.amount
  }
  // No taxable profit goes below zero, and no relief goes over its cap.
  claim every id, outcome in @profits {
    received(@reliefs, id) == outcome.relief
      and outcome.relief <= outcome.profit.relief_cap
      and outcome.taxable == outcome.profit.amount - outcome.relief
      and outcome.taxable >= 0
  }
  // A profit is left with what it keeps taxable, or else gets only what's filed.
  claim every id, outcome in @profits {
    outcome.taxable >= outcome.profit.keep_taxable
      or outcome.relief == if @has_filed { filed_against(@reliefs, id) } else { 0 }
  }

// All of one loss that's set against one profit. It's a transfer if their companies differ. `days`
// are the days whose profit it relieves, and `filed` is the part of the amount that was filed.
pub data Relief {
  loss: LossId,
  profit: ProfitId,
  amount: Amount,
  filed: Amount = 0,
  days: List<Span>,
}

pub data LossOutcome {
  loss: Loss,
  used: Amount,
  expired: Amount,
  carried: Amount,
  carried_parts: List<EarlierLoss> = [],  // what to give as `brought_forward` next time
}

pub data ProfitOutcome { profit: Profit, relief: Amount, taxable: Money }

pub spec fn is_part_of(part: EarlierLoss, loss: Loss) -> Bool {
  loss.days.first <= part.from.day_number()
    and part.to.day_number() <= loss.days.last
    and part.expires == loss.expires
}

pub spec fn given(reliefs: [Relief], loss: Int) -> Money {
  reliefs.sum(relief => if relief.loss == loss { relief.amount } else { 0 })
}

pub spec fn received(reliefs: [Relief], profit: Int) -> Money {
  reliefs.sum(relief => if relief.profit == profit { relief.amount } else { 0 })
}

pub spec fn filed_against(reliefs: [Relief], profit: Int) -> Money {
  reliefs.sum(relief => if relief.profit == profit { relief.filed } else { 0 })
}

pub spec fn has_its_filed_part(relief: Relief, profit: Profit) -> Bool {
  relief.filed <= relief.amount and (not profit.is_closed or relief.filed == relief.amount)
}

// Whether a relief is no more than the profit of its days, but for rounding. Unless it reaches past
// the loss's own period, it's no more than the loss of those days either.
pub spec fn fits_its_days(relief: Relief, loss: Loss, profit: Profit, has_filed: Bool) -> Bool {
  cents = relief.amount.units - supplied.rounding_in_cents(has_filed, relief.days.size)
  cents <= money.shares_in_cents(profit.amount, profit.days, relief.days)
    and (days.reach_past(relief.days, loss.days.last)
      or cents <= money.shares_in_cents(loss.amount, loss.days, relief.days))
}

// Whether a schedule has the group's own rules, losses and profits.
pub spec fn is_for(plan: Schedule, group: CheckedGroup) -> Bool {
  plan.rules == group.rules
    and not (plan.has_filed and group.filed.is_empty())
    and accounts.are_losses(
      group,
      plan.losses.map(outcome => outcome.loss),
      supplied.losses(group.companies),
    )
    and accounts.are_profits(
      group,
      plan.profits.map(outcome => outcome.profit),
      supplied.profits(group.companies),
    )
}

// Whether the rules allow a loss to relieve a profit on each of these days.
pub spec fn are_allowed_days(
  group: CheckedGroup,
  loss: Loss,
  profit: Profit,
  spans: [Span],
) -> Bool {
  every day: Day {
    if days.includes(spans, day) {
      profit.days.has(day) and supplied.may_relieve_on(group, dated(loss), profit.company, day)
    }
  }
}

pub spec fn dated(loss: Loss) -> DatedLoss {
  DatedLoss {
    company: loss.company,
    from: loss.days.from(),
    to: loss.days.to(),
    expires: loss.expires,
  }
}

pub spec fn keeps_to_allowed_days(plan: Schedule, group: CheckedGroup) -> Bool {
  every relief in plan.reliefs {
    are_allowed_days(
      group,
      plan.losses[relief.loss].loss,
      plan.profits[relief.profit].profit,
      relief.days,
    )
  }
}

pub fn Schedule.of(group: CheckedGroup) -> Schedule fails Problem {
  claim if succeeds {
    is_for(result, group) and keeps_to_allowed_days(result, group)
  }

  claim if succeeds {
    result.losses.sum(outcome => outcome.loss.amount)
      == group.companies.sum(company => starting_loss(company))
  }

  book = assign.best_ledger(group)
  plan = summarize(book)
  prove every relief in plan.reliefs {
    are_allowed_days(
      group,
      book.accounts.losses[relief.loss],
      book.accounts.profits[relief.profit],
      relief.days,
    )
  } by {
    ledger_days_are_allowed(group, book, relief)
  }

  plan
}

fn summarize(book: Ledger) -> Schedule {
  claim result.rules == book.accounts.rules and result.has_filed == not book.filed.is_empty()
  claim keeps_filed(result.reliefs, book.filed.reliefs)
  claim every relief in result.reliefs { has_ledger_days(book, relief) }

  // No loss or profit is left out.
  claim result.losses.map(outcome => outcome.loss) == book.accounts.losses
  claim result.profits.map(outcome => outcome.profit) == book.accounts.profits

  Schedule {
    rules: book.accounts.rules,
    has_filed: not book.filed.is_empty(),
    reliefs: reliefs_of(book),
    losses: List.filled_by(book.accounts.losses.size, id => loss_outcome(book, id)),
    profits: List.filled_by(book.accounts.profits.size, id => profit_outcome(book, id)),
  }
}

// Whether each of a relief's days is a day of one of the ledger's reliefs, filed or new.
spec fn has_ledger_days(book: Ledger, relief: Relief) -> Bool {
  every day: Day {
    if days.includes(relief.days, day) {
      (any new in book.new_reliefs { is_new_on(book, new, relief.loss, relief.profit, day) })
        or any filed in book.filed.reliefs { is_filed_on(filed, relief.loss, relief.profit, day) }
    }
  }
}

spec fn is_new_on(book: Ledger, new: NewRelief, loss: Int, profit: Int, day: Int) -> Bool {
  new.loss == loss
    and new.profit == profit
    and book.accounts.stretches.get(new.earned) is some(earned)
    and earned.has(day)
}

spec fn is_filed_on(filed: FiledRelief, loss: Int, profit: Int, day: Int) -> Bool {
  filed.loss == loss and filed.profit == profit and filed.days.has(day)
}

// Whether filed relief is neither reduced, nor moved to another loss, profit or day.
spec fn keeps_filed(reliefs: [Relief], all_filed: [FiledRelief]) -> Bool {
  (every pair: (LossId, ProfitId) { filed_between(reliefs, pair) == filed_for(all_filed, pair) })
    and every filed in all_filed {
      any relief in reliefs { is_within(filed_piece(filed), relief) }
    }
}

spec fn filed_for(all_filed: [FiledRelief], pair: (LossId, ProfitId)) -> Money {
  all_filed.sum(filed => if (filed.loss, filed.profit) == pair { filed.amount } else { 0 })
}

spec fn filed_between(reliefs: [Relief], pair: (LossId, ProfitId)) -> Money {
  reliefs.sum(relief => if (relief.loss, relief.profit) == pair { relief.filed } else { 0 })
}

// Whether a relief has a piece's loss, its profit and all of its days.
spec fn is_within(piece: Relief, relief: Relief) -> Bool {
  piece.loss == relief.loss and piece.profit == relief.profit and every span in piece.days {
    any run in relief.days { run.covers(span) }
  }
}

// Returns one relief for each loss and profit, with what's filed and what's new together.
fn reliefs_of(book: Ledger) -> List<Relief> {
  claim every id: LossId {
    given(result, id) == book.filed.total(:loss(id)) + used_of(book.new_reliefs, id)
  }

  claim every id: ProfitId {
    received(result, id) == book.filed.total(:profit(id)) + relief_of(book.new_reliefs, id)
  }

  claim every id: ProfitId { filed_against(result, id) == book.filed.total(:profit(id)) }
  claim every relief in result {
    relief.loss < book.accounts.losses.size and relief.profit < book.accounts.profits.size
  }

  claim every relief in result { days.are_in_order(relief.days) }
  claim every relief in result { has_ledger_days(book, relief) }
  claim every relief in result {
    fits_its_days(
      relief,
      book.accounts.losses[relief.loss],
      book.accounts.profits[relief.profit],
      not book.filed.is_empty(),
    )
  }

  claim every relief in result {
    has_its_filed_part(relief, book.accounts.profits[relief.profit])
  }

  claim keeps_filed(result, book.filed.reliefs)

  pieces = book.filed.reliefs.map(filed => filed_piece(filed))
    + book.new_reliefs.map(new => new_piece(book, new))
  reliefs = joined(pieces)
  prove every id: LossId {
    given(pieces, id) == book.filed.total(:loss(id)) + used_of(book.new_reliefs, id)
  } by {
    pieces_add_up(book, pieces, id)
  }

  prove every id: ProfitId {
    received(pieces, id) == book.filed.total(:profit(id)) + relief_of(book.new_reliefs, id)
      and filed_against(pieces, id) == book.filed.total(:profit(id))
  } by {
    pieces_add_up(book, pieces, id)
  }

  proof filed_pieces_are_kept(book, pieces, reliefs)
  prove every relief in reliefs {
    has_its_filed_part(relief, book.accounts.profits[relief.profit])
  } by {
    closed_profits_get_nothing_new(book, pieces, relief)
  }

  prove every relief in reliefs { has_ledger_days(book, relief) } by {
    joined_days_are_the_ledgers(book, pieces, relief)
  }

  if book.filed.is_empty() {
    prove every relief in reliefs {
      fits_its_days(
        relief,
        book.accounts.losses[relief.loss],
        book.accounts.profits[relief.profit],
        false,
      )
    } by {
      backed_relief_fits(book, pieces, relief)
    }
  } else if not reliefs.all(relief => fits_but_for_rounding(book.accounts, relief)) {
    panic("filed and new relief together are only over their days by rounding")
  }

  reliefs
}

fn filed_piece(filed: FiledRelief) -> Relief {
  Relief {
    loss: filed.loss,
    profit: filed.profit,
    amount: filed.amount,
    filed: filed.amount,
    days: [filed.days],
  }
}

fn new_piece(book: Ledger, new: NewRelief) -> Relief {
  earned = book.accounts.stretches[new.earned]
  Relief { loss: new.loss, profit: new.profit, amount: new.amount, days: [earned] }
}

// The ledger takes on trust what filed relief leaves of each stretch, so this checks the outcome.
fn fits_but_for_rounding(accounts: Accounts, relief: Relief) -> Bool {
  claim if result {
    fits_its_days(relief, accounts.losses[relief.loss], accounts.profits[relief.profit], true)
  }

  (loss, profit) = (accounts.losses[relief.loss], accounts.profits[relief.profit])
  cents = relief.amount.units - (remainder.slack.units + 1) * relief.days.size
  cents <= relief.days.sum(run => money.apportion(profit.amount, profit.days, run).units)
    and (relief.days.any(run => run.last > loss.days.last)
      or cents <= relief.days.sum(run => money.apportion(loss.amount, loss.days, run).units))
}

// Joins the pieces that have the same loss and the same profit.
fn joined(pieces: [Relief]) -> List<Relief> {
  claim are_joined(result, pieces)

  in_order = pieces.sorted_by(piece => (piece.loss, piece.profit))
  var reliefs = List<Relief>()
  for at, piece in in_order {
    // The reliefs hold just the pieces that are done.
    invariant are_joined(reliefs, in_order[..at])

    if reliefs.last() is some(last) and last.loss == piece.loss and last.profit == piece.profit {
      both = Relief {
        ..last,
        amount: last.amount + piece.amount,
        filed: last.filed + piece.filed,
        days: days.merged(last.days + piece.days),
      }

      proof joining_keeps_pieces(reliefs, in_order[..at], piece, both)
      reliefs[reliefs.size - 1] = both
    } else {
      proof adding_keeps_pieces(reliefs, in_order[..at], piece)
      reliefs.push(piece)
    }
  }

  proof order_is_ignored(reliefs, in_order, pieces)
  reliefs
}

fn loss_outcome(book: Ledger, id: LossId) -> LossOutcome {
  loss = book.accounts.losses[id]
  used = book.loss_used(id)
  left = loss.amount - used
  if loss.lapses {
    LossOutcome { loss, used, expired: left, carried: 0 }
  } else {
    LossOutcome { loss, used, expired: 0, carried: left, carried_parts: carried_parts(book, id) }
  }
}

// Splits what's left of a loss wherever the companies that may use it differ. As one amount, the
// next run would spread it evenly again, and give a buyer part of a loss from before it bought.
fn carried_parts(book: Ledger, id: LossId) -> List<EarlierLoss> {
  claim result.sum(part => part.amount)
    == book.accounts.losses[id].amount - book.filed.total(:loss(id)) - used_of(book.new_reliefs, id)
  claim every part in result { is_part_of(part, book.accounts.losses[id]) }

  loss = book.accounts.losses[id]
  proof remainders_add_up(book, id)
  var parts = List<EarlierLoss>()
  for arose, stretch in book.accounts.stretches {
    invariant every part in parts { is_part_of(part, loss) }
    invariant parts.sum(part => part.amount).units == left_before(book, id, arose)

    proof next_stretch_adds_its_remainder(book, id, arose)
    if not loss.days.covers(stretch) { continue }
    amount = book.filed.loss_left(book.accounts, id, arose) - book.loss_used_in(id, arose)
    if parts.last() is some(part) and not do_users_change(book.accounts, loss, stretch.first) {
      parts[parts.size - 1] = EarlierLoss { ..part, to: stretch.to(), amount: part.amount + amount }
    } else {
      parts.push(EarlierLoss {
        from: stretch.from(),
        to: stretch.to(),
        amount,
        expires: loss.expires,
      })
    }
  }

  parts.filter(part => part.amount > 0)
}

fn do_users_change(accounts: Accounts, loss: Loss, day: Day) -> Bool {
  accounts.rules.carried_losses == :same_group
    and accounts.membership.circle_of(loss.company, day - 1)
      != accounts.membership.circle_of(loss.company, day)
}

fn profit_outcome(book: Ledger, id: ProfitId) -> ProfitOutcome {
  profit = book.accounts.profits[id]
  relief = book.profit_relieved(id)
  ProfitOutcome { profit, relief, taxable: profit.amount - relief }
}
