// A group's filed relief, and what it leaves of each loss and profit for new relief.
import ./accounts { Accounts, LossId, ProfitId, StretchId }
import ./days { Span }
import ./group { CheckedGroup, FiledEntry, Limit, Problem }
import ./lookup { FiledRelief, Index }
import ./money { Amount, Money }
import ./remainder { Portion }

pub type Account = loss(LossId) | profit(ProfitId)

pub type Filed {
  pub readonly reliefs: List<FiledRelief> = [],
  totals: Map<Account, Money> = Map(),
  // What the reliefs take of an account, up to the last day of each of its stretches.
  running_totals: Map<(Account, Int), Money> = Map(),
}
  // The totals agree with the reliefs.
  claim every id: LossId {
    (@totals.get(:loss(id)) else 0)
      == @reliefs.sum(relief => if relief.loss == id { relief.amount } else { 0 })
  }
  claim every id: ProfitId {
    (@totals.get(:profit(id)) else 0)
      == @reliefs.sum(relief => if relief.profit == id { relief.amount } else { 0 })
  }

// Returns a group's accounts and its filed relief. They're only made together, since the accounts'
// stretches have to be cut by the dates of the same entries.
pub fn accounts_and_filed(group: CheckedGroup) -> (Accounts, Filed) fails Problem {
  accounts = Accounts.of(group)
  filed = Filed.of(accounts, group.filed)
  (accounts, filed)
}

fn Filed.of(accounts: Accounts, entries: [FiledEntry]) -> Filed fails Problem {
  claim if entries.is_empty() { succeeds and result.is_empty() }

  var filed = Filed {}
  if entries.is_empty() { return filed }

  index = Index.of(accounts)
  reliefs = List.filled_by(entries.size, position => {
    index.relief_of(accounts, entries, position) catch fault {
      fail Problem.bad_entry(position, fault)
    }
  })

  for id, uses in reliefs.group_by(relief => relief.loss) {
    filed.take_from_losses(accounts, index.counted_with(accounts, id), uses)
  }

  for id, uses in reliefs.group_by(relief => relief.profit) {
    filed.take_from_profit(accounts, id, uses)
  }

  filed
}

// The ledger asks this again, so that the rules don't depend on how the entries were looked up.
pub fn Filed.keeps_the_rules(self, accounts: Accounts) -> Bool {
  claim if result { @is_lawful(accounts) }

  for id, loss in accounts.losses {
    if @total(:loss(id)) > loss.amount { return false }
  }

  for id, profit in accounts.profits {
    if @total(:profit(id)) > profit.relief_cap { return false }
  }

  @reliefs.all(relief => lookup.broken_rule(accounts, relief) is none)
}

pub spec fn Filed.is_lawful(self, accounts: Accounts) -> Bool {
  (every relief in @reliefs { lookup.is_allowed(accounts, relief) })
    and (every id, loss in accounts.losses { @total(:loss(id)) <= loss.amount })
    and every id, profit in accounts.profits { @total(:profit(id)) <= profit.relief_cap }
}

pub fn Filed.is_empty(self) -> Bool {
  @reliefs.is_empty() and @totals.is_empty() and @running_totals.is_empty()
}

pub fn Filed.total(self, account: Account) -> Money { @totals.get(account) else 0 }

// What's left of a loss or a profit in one stretch.
pub fn Filed.loss_left(self, accounts: Accounts, id: LossId, arose: StretchId) -> Money {
  loss = accounts.losses[id]
  @left_in(:loss(id), loss.amount, loss.days, accounts.stretches[arose])
}

pub fn Filed.profit_left(self, accounts: Accounts, id: ProfitId, earned: StretchId) -> Money {
  profit = accounts.profits[id]
  @left_in(:profit(id), profit.amount, profit.days, accounts.stretches[earned])
}

fn Filed.left_in(self, account: Account, amount: Amount, period: Span, stretch: Span) -> Money {
  claim result.units == @cents_left(account, amount, period, stretch)

  money.apportion(amount, period, stretch)
    - (@taken_by(account, period, stretch.last) - @taken_by(account, period, stretch.first - 1))
}

pub spec fn Filed.cents_left(
  self,
  account: Account,
  amount: Money,
  period: Span,
  part: Span,
) -> Int {
  money.share_in_cents(amount, period.first, period.last, part.first, part.last)
    - @taken_by(account, period, part.last).units
    + @taken_by(account, period, part.first - 1).units
}

pub fn Filed.taken_by(self, account: Account, period: Span, day: Int) -> Money {
  if day < period.first { return 0 }
  if day >= period.last { @total(account) } else { @running_totals.get((account, day)) else 0 }
}

// Takes the reliefs from one loss, or from several that count as one.
fn Filed.take_from_losses(edit self, accounts: Accounts, ids: [LossId], uses: [FiledRelief])
    fails Problem {
  (first, amounts) = (accounts.losses[ids[0]], ids.map(id => accounts.losses[id].amount))
  (name, stretches) = (accounts.names[first.company], accounts.stretches_in(first.days))
  check_total(uses, amounts.sum(), name, :loss, first.days)
  portions = uses.map(relief => Portion { days: relief.arose, amount: relief.amount })
  left = remainder.left_of(amounts, stretches, portions) catch excess {
    fail :over_filed(name, :loss, excess.days, excess.amount)
  }

  // Each loss in turn gives its part. The order of the input mustn't decide who gets that.
  var waiting = uses.sorted_by(relief => {
    (
      accounts.names[accounts.profits[relief.profit].company][..],
      relief.days.first,
      relief.days.last,
    )
  })

  for at, id in ids {
    @keep_running_totals(:loss(id), amounts[at], first.days, stretches, left[at])
    var ungiven = amounts[at] - left[at].sum()
    for edit relief in waiting {
      amount = min(Money(relief.amount), ungiven)
      if amount > 0 { @add(FiledRelief { ..relief, loss: id, amount }) }
      relief.amount -= amount
      ungiven -= amount
    }
  }
}

fn Filed.take_from_profit(edit self, accounts: Accounts, id: ProfitId, uses: [FiledRelief])
    fails Problem {
  profit = accounts.profits[id]
  (name, stretches) = (accounts.names[profit.company], accounts.stretches_in(profit.days))
  check_total(uses, profit.amount, name, :profit, profit.days)
  check_total(uses, profit.relief_cap, name, :cap, profit.days)
  portions = uses.map(relief => Portion { days: relief.days, amount: relief.amount })
  left = remainder.left_of([profit.amount], stretches, portions) catch excess {
    fail :over_filed(name, :profit, excess.days, excess.amount)
  }

  @keep_running_totals(:profit(id), profit.amount, profit.days, stretches, left[0])
}

fn check_total(uses: [FiledRelief], most: Money, name: Str, limit: Limit, period: Span)
    fails Problem {
  excess = uses.sum(relief => relief.amount) - most
  if excess > 0 { fail :over_filed(name, limit, period, excess) }
}

fn Filed.keep_running_totals(
  edit self,
  account: Account,
  amount: Amount,
  period: Span,
  stretches: [Span],
  left: [Money],
) {
  var taken = Money(0)
  for at, stretch in stretches {
    taken += money.apportion(amount, period, stretch) - left[at]
    @running_totals[(account, Int(stretch.last))] = taken
  }
}

fn Filed.add(edit self, relief: FiledRelief) {
  @reliefs.push(relief)
  @totals.get_or_insert(:loss(relief.loss), 0) += relief.amount
  @totals.get_or_insert(:profit(relief.profit), 0) += relief.amount
}
