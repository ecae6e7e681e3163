// The record of which loss relieves which profit. A schedule can only be made from a Ledger, and a
// Ledger refuses any entry that would break a rule, so the rules don't depend on the optimizer.
part proofs/ledger

import ./accounts { Accounts, Loss, LossId, Profit, ProfitId, StretchId }
import ./days { Span }
import ./filed { Filed, accounts_and_filed }
import ./group { CheckedGroup, CompanyId, Problem }
import ./lookup
import ./money { Amount, Money }

// Sets part of the loss that arose in one stretch against the profit that was earned in one.
pub data Entry {
  loss: LossId,
  arose: StretchId,
  profit: ProfitId,
  earned: StretchId,
  amount: Amount,
}

pub type Refusal = not_allowed | loss_used_up | profit_used_up | profit_kept

pub type Ledger {
  pub readonly accounts: Accounts,
  pub readonly filed: Filed,
  pub readonly entries: List<Entry> = [],  // the new relief
  used: Map<LossId, Money> = Map(),
  relieved: Map<ProfitId, Money> = Map(),
  used_by_stretch: Map<(LossId, StretchId), Money> = Map(),
  relieved_by_stretch: Map<(ProfitId, StretchId), Money> = Map(),
}
  claim every entry in @entries { is_allowed(@accounts, entry) }
  claim every relief in @filed.reliefs { lookup.is_allowed(@accounts, relief) }
  // No unit of loss is used twice, in all or within any stretch of its days.
  claim every id, loss in @accounts.losses {
    @filed.total(:loss(id)) + used_of(@entries, id) <= loss.amount
  }
  claim every id, loss in @accounts.losses {
    every at, stretch in @accounts.stretches {
      used_in(@entries, id, at).units
        <= max(@filed.cents_left(:loss(id), loss.amount, loss.days, stretch), 0)
    }
  }
  // No profit is relieved beyond its cap, or beyond what it earned in any stretch of its days.
  claim every id, profit in @accounts.profits {
    @filed.total(:profit(id)) + relief_of(@entries, id) <= profit.relief_cap
  }
  claim every id, profit in @accounts.profits {
    every at, stretch in @accounts.stretches {
      relief_in(@entries, id, at).units
        <= max(@filed.cents_left(:profit(id), profit.amount, profit.days, stretch), 0)
    }
  }
  // A profit only gets new relief if all of its relief leaves what it keeps taxable.
  claim every id, profit in @accounts.profits {
    relief_of(@entries, id) == 0
      or profit.amount - @filed.total(:profit(id)) - relief_of(@entries, id) >= profit.keep_taxable
  }
  // The running totals agree with the entries.
  claim every id: LossId { (@used.get(id) else 0) == used_of(@entries, id) }
  claim every id: ProfitId { (@relieved.get(id) else 0) == relief_of(@entries, id) }
  claim every key: (LossId, StretchId) {
    (@used_by_stretch.get(key) else 0) == used_in(@entries, key.0, key.1)
  }
  claim every key: (ProfitId, StretchId) {
    (@relieved_by_stretch.get(key) else 0) == relief_in(@entries, key.0, key.1)
  }

pub spec fn used_of(entries: [Entry], loss: Int) -> Money {
  entries.sum(entry => if entry.loss == loss { entry.amount } else { 0 })
}

pub spec fn relief_of(entries: [Entry], profit: Int) -> Money {
  entries.sum(entry => if entry.profit == profit { entry.amount } else { 0 })
}

pub spec fn used_in(entries: [Entry], loss: Int, stretch: Int) -> Money {
  entries.sum(entry => if entry.loss == loss and entry.arose == stretch { entry.amount } else { 0 })
}

spec fn relief_in(entries: [Entry], profit: Int, stretch: Int) -> Money {
  entries.sum(entry => if entry.profit == profit and entry.earned == stretch {
    entry.amount
  } else {
    0
  })
}

// Returns a ledger with the group's filed relief, and no new relief yet.
pub fn Ledger.of(group: CheckedGroup) -> Ledger fails Problem {
  (accounts, filed) = accounts_and_filed(group)
  Ledger(accounts, filed)
}

fn Ledger.new(take accounts: Accounts, take filed: Filed) -> Ledger {
  require filed.keeps_the_rules(accounts)

  Ledger { accounts, filed }
}

// These two count filed and new relief together.
pub fn Ledger.loss_used(self, id: LossId) -> Money {
  @filed.total(:loss(id)) + (@used.get(id) else 0)
}

pub fn Ledger.profit_relieved(self, id: ProfitId) -> Money {
  @filed.total(:profit(id)) + (@relieved.get(id) else 0)
}

pub fn Ledger.loss_used_in(self, id: LossId, arose: StretchId) -> Money {
  claim result == used_in(@entries, id, arose)

  @used_by_stretch.get((id, arose)) else 0
}

pub fn Ledger.post(edit self, entry: Entry) fails Refusal {
  claim if succeeds { @entries == old @entries + [entry] } else { identical(self, old self) }

  if not is_allowed(@accounts, entry) { fail :not_allowed }
  loss = @accounts.losses[entry.loss]
  profit = @accounts.profits[entry.profit]

  used = @loss_used(entry.loss) + entry.amount
  used_here = @loss_used_in(entry.loss, entry.arose) + entry.amount
  loss_here = @filed.loss_left(@accounts, entry.loss, entry.arose)
  if used > loss.amount or used_here > loss_here { fail :loss_used_up }

  relieved = @profit_relieved(entry.profit) + entry.amount
  relieved_here = (@relieved_by_stretch.get((entry.profit, entry.earned)) else 0) + entry.amount
  profit_here = @filed.profit_left(@accounts, entry.profit, entry.earned)
  if relieved > profit.relief_cap or relieved_here > profit_here { fail :profit_used_up }
  if profit.amount - relieved < profit.keep_taxable { fail :profit_kept }

  @entries.push(entry)
  @used.get_or_insert(entry.loss, 0) += entry.amount
  @relieved.get_or_insert(entry.profit, 0) += entry.amount
  @used_by_stretch[(entry.loss, entry.arose)] = used_here
  @relieved_by_stretch[(entry.profit, entry.earned)] = relieved_here
}

// Whether the rules about days, ownership, expiry and closed periods allow an entry, whatever its
// amount.
pub fn is_allowed(accounts: Accounts, entry: Entry) -> Bool {
  loss = accounts.losses.get(entry.loss) else return false
  profit = accounts.profits.get(entry.profit) else return false
  arose = accounts.stretches.get(entry.arose) else return false
  earned = accounts.stretches.get(entry.earned) else return false
  not profit.is_closed
    and loss.days.covers(arose)
    and profit.days.covers(earned)
    and has_period(accounts, loss.company, earned)
    and qualified(accounts, loss, profit, earned)
    and not (loss.expires is some(expires) and expires.day_number() < earned.last)
    and (arose == earned
      or (loss.days.last < earned.first and may_carry(accounts, loss, arose, profit)))
}

fn has_period(accounts: Accounts, company: CompanyId, stretch: Span) -> Bool {
  accounts.periods.get(company) is some(periods) and periods.any(period => period.covers(stretch))
}

fn qualified(accounts: Accounts, loss: Loss, profit: Profit, stretch: Span) -> Bool {
  accounts.membership.eras.any(
    era => era.days.covers(stretch) and era.qualifies(loss.company, profit.company)
  )
}

fn may_carry(accounts: Accounts, loss: Loss, arose: Span, profit: Profit) -> Bool {
  match accounts.rules.carried_losses {
    :not_shared => loss.company == profit.company
    :same_group => qualified(accounts, loss, profit, arose)
    :any_group => true
  }
}

// On every day whose profit is relieved, both companies were in an accounting period and in one
// group, and the loss had begun to arise and hadn't expired.
pub proof fn relief_is_only_for_qualifying_days(ledger: Ledger, entry: Entry, day: days.Day) {
  require ledger.entries.has(entry)
  require ledger.accounts.stretches.get(entry.earned) is some(earned) and earned.has(day)

  spec loss = ledger.accounts.losses[entry.loss]
  spec profit = ledger.accounts.profits[entry.profit]

  claim profit.days.has(day)
  claim any period in ledger.accounts.periods[loss.company] { period.has(day) }
  claim any era in ledger.accounts.membership.eras {
    era.days.has(day) and era.qualifies(loss.company, profit.company)
  }

  claim loss.days.first <= day
  claim if loss.expires is some(expires) { day <= expires.day_number() }
}

// Until its period ends, a day's loss stays in its own stretch. Afterward, under `same_group`, it
// only goes to a company that qualified on that very day, so a buyer gets none from before it
// bought.
pub proof fn each_days_loss_stays_with_its_group(ledger: Ledger, entry: Entry, day: days.Day) {
  require ledger.entries.has(entry)
  require ledger.accounts.stretches.get(entry.arose) is some(arose) and arose.has(day)

  spec loss = ledger.accounts.losses[entry.loss]
  spec profit = ledger.accounts.profits[entry.profit]
  spec earned = ledger.accounts.stretches[entry.earned]

  claim loss.days.has(day)
  claim earned.has(day) or loss.days.last < earned.first
  claim if ledger.accounts.rules.carried_losses == :same_group {
    any era in ledger.accounts.membership.eras {
      era.days.has(day) and era.qualifies(loss.company, profit.company)
    }
  }
}
