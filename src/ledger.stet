// The record of which loss relieves which profit. A schedule can only be made from a Ledger, and a
// Ledger refuses any relief that would break a rule, so the rules don't depend on the optimizer.
part proofs/ledger

import ./accounts { Accounts, Loss, LossId, Profit, ProfitId, StretchId }
import ./days { Span }
import ./filed { Filed, accounts_and_filed }
import ./group { CheckedGroup, CompanyId, Problem }
import ./lookup
import ./money { Amount, Money }

// Relief that this run assigns. It sets part of the loss that arose in one stretch against the
// profit that was earned in one.
pub data NewRelief {
  loss: LossId,
  arose: StretchId,
  profit: ProfitId,
  earned: StretchId,
  amount: Amount,
}

pub type Refusal = not_allowed | loss_used_up | profit_used_up | profit_kept

pub type Ledger {
  pub readonly accounts: Accounts,
  pub readonly filed: Filed,
  pub readonly new_reliefs: List<NewRelief> = [],
  used: Map<LossId, Money> = Map(),
  relieved: Map<ProfitId, Money> = Map(),
  used_by_stretch: Map<(LossId, StretchId), Money> = Map(),
  relieved_by_stretch: Map<(ProfitId, StretchId), Money> = Map(),
}
  claim every relief in @new_reliefs { is_allowed(@accounts, relief) }
  claim every relief in @filed.reliefs { lookup.is_allowed(@accounts, relief) }
  // No unit of loss is used twice, in all or within any stretch of its days.
  claim every id, loss in @accounts.losses {
    @filed.total(:loss(id)) + used_of(@new_reliefs, id) <= loss.amount
  }
  claim every id, loss in @accounts.losses {
    every at, stretch in @accounts.stretches {
      used_in(@new_reliefs, id, at).units
        <= max(@filed.cents_left(:loss(id), loss.amount, loss.days, stretch), 0)
    }
  }
  // No profit is relieved beyond its cap, or beyond what it earned in any stretch of its days.
  claim every id, profit in @accounts.profits {
    @filed.total(:profit(id)) + relief_of(@new_reliefs, id) <= profit.relief_cap
  }
  claim every id, profit in @accounts.profits {
    every at, stretch in @accounts.stretches {
      relief_in(@new_reliefs, id, at).units
        <= max(@filed.cents_left(:profit(id), profit.amount, profit.days, stretch), 0)
    }
  }
  // A profit only gets new relief if all of its relief leaves what it keeps taxable.
  claim every id, profit in @accounts.profits {
    relief_of(@new_reliefs, id) == 0
      or profit.amount - @filed.total(:profit(id)) - relief_of(@new_reliefs, id)
        >= profit.keep_taxable
  }
  // The running totals agree with the new reliefs.
  claim every id: LossId { (@used.get(id) else 0) == used_of(@new_reliefs, id) }
  claim every id: ProfitId { (@relieved.get(id) else 0) == relief_of(@new_reliefs, id) }
  claim every key: (LossId, StretchId) {
    (@used_by_stretch.get(key) else 0) == used_in(@new_reliefs, key.0, key.1)
  }
  claim every key: (ProfitId, StretchId) {
    (@relieved_by_stretch.get(key) else 0) == relief_in(@new_reliefs, key.0, key.1)
  }

pub spec fn used_of(reliefs: [NewRelief], loss: Int) -> Money {
  reliefs.sum(relief => if relief.loss == loss { relief.amount } else { 0 })
}

pub spec fn relief_of(reliefs: [NewRelief], profit: Int) -> Money {
  reliefs.sum(relief => if relief.profit == profit { relief.amount } else { 0 })
}

pub spec fn used_in(reliefs: [NewRelief], loss: Int, stretch: Int) -> Money {
  reliefs.sum(relief => if relief.loss == loss and relief.arose == stretch {
    relief.amount
  } else {
    0
  })
}

spec fn relief_in(reliefs: [NewRelief], profit: Int, stretch: Int) -> Money {
  reliefs.sum(relief => if relief.profit == profit and relief.earned == stretch {
    relief.amount
  } else {
    0
  })
}

// Returns a ledger with the group's filed relief, and no new relief yet.
pub fn Ledger.of(group: CheckedGroup) -> Ledger fails Problem {
  (accounts, filed) = accounts_and_filed(group)
  Ledger(accounts, filed)
}

fn Ledger.new(take accounts: Accounts, take filed: Filed) -> Ledger {
  require filed.keeps_the_rules(accounts)

  Ledger { accounts, filed }
}

// These two count filed and new relief together.
pub fn Ledger.loss_used(self, id: LossId) -> Money {
  @filed.total(:loss(id)) + (@used.get(id) else 0)
}

pub fn Ledger.profit_relieved(self, id: ProfitId) -> Money {
  @filed.total(:profit(id)) + (@relieved.get(id) else 0)
}

pub fn Ledger.loss_used_in(self, id: LossId, arose: StretchId) -> Money {
  claim result == used_in(@new_reliefs, id, arose)

  @used_by_stretch.get((id, arose)) else 0
}

pub fn Ledger.post(edit self, relief: NewRelief) fails Refusal {
  claim if succeeds {
    @new_reliefs == old @new_reliefs + [relief]
  } else {
    identical(self, old self)
  }

  if not is_allowed(@accounts, relief) { fail :not_allowed }
  loss = @accounts.losses[relief.loss]
  profit = @accounts.profits[relief.profit]

  used = @loss_used(relief.loss) + relief.amount
  used_here = @loss_used_in(relief.loss, relief.arose) + relief.amount
  loss_here = @filed.loss_left(@accounts, relief.loss, relief.arose)
  if used > loss.amount or used_here > loss_here { fail :loss_used_up }

  relieved = @profit_relieved(relief.profit) + relief.amount
  relieved_here = (@relieved_by_stretch.get((relief.profit, relief.earned)) else 0) + relief.amount
  profit_here = @filed.profit_left(@accounts, relief.profit, relief.earned)
  if relieved > profit.relief_cap or relieved_here > profit_here { fail :profit_used_up }
  if profit.amount - relieved < profit.keep_taxable { fail :profit_kept }

  @new_reliefs.push(relief)
  @used.get_or_insert(relief.loss, 0) += relief.amount
  @relieved.get_or_insert(relief.profit, 0) += relief.amount
  @used_by_stretch[(relief.loss, relief.arose)] = used_here
  @relieved_by_stretch[(relief.profit, relief.earned)] = relieved_here
}

// Whether the rules about days, ownership, expiry and closed periods allow a relief, whatever its
// amount.
pub fn is_allowed(accounts: Accounts, relief: NewRelief) -> Bool {
  loss = accounts.losses.get(relief.loss) else return false
  profit = accounts.profits.get(relief.profit) else return false
  arose = accounts.stretches.get(relief.arose) else return false
  earned = accounts.stretches.get(relief.earned) else return false
  not profit.is_closed
    and loss.days.covers(arose)
    and profit.days.covers(earned)
    and has_period(accounts, loss.company, earned)
    and qualified(accounts, loss, profit, earned)
    and not (loss.expires is some(expires) and expires.day_number() < earned.last)
    and (arose == earned
      or (loss.days.last < earned.first and may_carry(accounts, loss, arose, profit)))
}

fn has_period(accounts: Accounts, company: CompanyId, stretch: Span) -> Bool {
  accounts.periods.get(company) is some(periods) and periods.any(period => period.covers(stretch))
}

fn qualified(accounts: Accounts, loss: Loss, profit: Profit, stretch: Span) -> Bool {
  accounts.membership.eras.any(
    era => era.days.covers(stretch) and era.qualifies(loss.company, profit.company)
  )
}

fn may_carry(accounts: Accounts, loss: Loss, arose: Span, profit: Profit) -> Bool {
  match accounts.rules.carried_losses {
    :not_shared => loss.company == profit.company
    :same_group => qualified(accounts, loss, profit, arose)
    :any_group => true
  }
}

// On every day whose profit is relieved, both companies were in an accounting period and in one
// group, and the loss had begun to arise and hadn't expired.
pub proof fn relief_is_only_for_qualifying_days(ledger: Ledger, relief: NewRelief, day: days.Day) {
  require ledger.new_reliefs.has(relief)
  require ledger.accounts.stretches.get(relief.earned) is some(earned) and earned.has(day)

  spec loss = ledger.accounts.losses[relief.loss]
  spec profit = ledger.accounts.profits[relief.profit]

  claim profit.days.has(day)
  claim any period in ledger.accounts.periods[loss.company] { period.has(day) }
  claim any era in ledger.accounts.membership.eras {
    era.days.has(day) and era.qualifies(loss.company, profit.company)
  }

  claim loss.days.first <= day
  claim if loss.expires is some(expires) { day <= expires.day_number() }
}

// Until its period ends, a day's loss stays in its own stretch. Afterward, under `same_group`, it
// only goes to a company that qualified on that very day, so a buyer gets none from before it
// bought.
pub proof fn each_days_loss_stays_with_its_group(ledger: Ledger, relief: NewRelief, day: days.Day) {
  require ledger.new_reliefs.has(relief)
  require ledger.accounts.stretches.get(relief.arose) is some(arose) and arose.has(day)

  spec loss = ledger.accounts.losses[relief.loss]
  spec profit = ledger.accounts.profits[relief.profit]
  spec earned = ledger.accounts.stretches[relief.earned]

  claim loss.days.has(day)
  claim earned.has(day) or loss.days.last < earned.first
  claim if ledger.accounts.rules.carried_losses == :same_group {
    any era in ledger.accounts.membership.eras {
      era.days.has(day) and era.qualifies(loss.company, profit.company)
    }
  }
}
