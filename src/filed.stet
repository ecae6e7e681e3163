// A group's filed relief, and what it leaves of each loss and profit for new relief.
import ./accounts { Accounts, LossId, ProfitId, StretchId }
import ./days { Span }
import ./group { FiledEntry, Limit, Problem }
import ./lookup { FiledRelief, Index }
import ./money { Amount, Money }
import ./remainder { Portion }

pub type Account = loss(LossId) | profit(ProfitId)

pub type Filed {
  pub readonly reliefs: List<FiledRelief> = [],
  totals: Map<Account, Money> = Map(),
  // What the reliefs take of an account, up to the last day of each of its stretches.
  running_totals: Map<(Account, Int), Money> = Map(),
}

pub fn Filed.empty() -> Filed { Filed {} }

// The accounts' stretches have to be cut by the entries' dates.
pub fn Filed.of(accounts: Accounts, entries: [FiledEntry]) -> Filed fails Problem {
  var filed = Filed.empty()
  if entries.is_empty() { return filed }

  index = Index.of(accounts)
  reliefs = List.filled_by(entries.size, position => {
    index.relief_of(accounts, entries, position) catch fault {
      fail Problem.bad_entry(position, fault)
    }
  })

  for id, uses in reliefs.group_by(relief => relief.loss) {
    filed.take_from_losses(accounts, index.counted_with(accounts, id), uses)
  }

  for id, uses in reliefs.group_by(relief => relief.profit) {
    filed.take_from_profit(accounts, id, uses)
  }

  filed
}

// The ledger asks this again, so that the rules don't depend on how the entries were looked up.
pub fn Filed.keeps_the_rules(self, accounts: Accounts) -> Bool {
  @reliefs.all(relief => {
    relief.loss < accounts.losses.size
      and relief.profit < accounts.profits.size
      and lookup.broken_rule(accounts, relief) is none
      and @total(:loss(relief.loss)) <= accounts.losses[relief.loss].amount
      and @total(:profit(relief.profit)) <= accounts.profits[relief.profit].relief_cap
  })
}

pub fn Filed.total(self, account: Account) -> Money { @totals.get(account) else 0 }

// What's left of a loss or a profit in one stretch.
pub fn Filed.loss_left(self, accounts: Accounts, id: LossId, arose: StretchId) -> Money {
  loss = accounts.losses[id]
  @left_in(:loss(id), loss.amount, loss.days, accounts.stretches[arose])
}

pub fn Filed.profit_left(self, accounts: Accounts, id: ProfitId, earned: StretchId) -> Money {
  profit = accounts.profits[id]
  @left_in(:profit(id), profit.amount, profit.days, accounts.stretches[earned])
}

fn Filed.left_in(self, account: Account, amount: Amount, period: Span, stretch: Span) -> Money {
  money.apportion(amount, period, stretch)
    - (@taken_by(account, period, stretch.last) - @taken_by(account, period, stretch.first - 1))
}

fn Filed.taken_by(self, account: Account, period: Span, day: Int) -> Money {
  if day < period.first { return 0 }
  if day >= period.last { @total(account) } else { @running_totals.get((account, day)) else 0 }
}

// Takes the reliefs from one loss, or from several that count as one.
fn Filed.take_from_losses(edit self, accounts: Accounts, ids: [LossId], uses: [FiledRelief])
    fails Problem {
  (first, amounts) = (accounts.losses[ids[0]], ids.map(id => accounts.losses[id].amount))
  (name, stretches) = (accounts.names[first.company], accounts.stretches_in(first.days))
  check_total(uses, amounts.sum(), name, :loss, first.days)
  portions = uses.map(relief => Portion { days: relief.arose, amount: relief.amount })
  left = remainder.left_of(amounts, stretches, portions) catch excess {
    fail :over_filed(name, :loss, excess.days, excess.amount)
  }

  // Each loss in turn gives its part. The order of the input mustn't decide who gets that.
  var waiting = uses.sorted_by(relief => {
    (
      accounts.names[accounts.profits[relief.profit].company][..],
      relief.days.first,
      relief.days.last,
    )
  })

  for at, id in ids {
    @keep_running_totals(:loss(id), amounts[at], first.days, stretches, left[at])
    var ungiven = amounts[at] - left[at].sum()
    for edit relief in waiting {
      amount = min(Money(relief.amount), ungiven)
      if amount > 0 { @add(FiledRelief { ..relief, loss: id, amount }) }
      relief.amount -= amount
      ungiven -= amount
    }
  }
}

fn Filed.take_from_profit(edit self, accounts: Accounts, id: ProfitId, uses: [FiledRelief])
    fails Problem {
  profit = accounts.profits[id]
  (name, stretches) = (accounts.names[profit.company], accounts.stretches_in(profit.days))
  check_total(uses, profit.amount, name, :profit, profit.days)
  check_total(uses, profit.relief_cap, name, :cap, profit.days)
  portions = uses.map(relief => Portion { days: relief.days, amount: relief.amount })
  left = remainder.left_of([profit.amount], stretches, portions) catch excess {
    fail :over_filed(name, :profit, excess.days, excess.amount)
  }

  @keep_running_totals(:profit(id), profit.amount, profit.days, stretches, left[0])
}

fn check_total(uses: [FiledRelief], most: Money, name: Str, limit: Limit, period: Span)
    fails Problem {
  excess = uses.sum(relief => relief.amount) - most
  if excess > 0 { fail :over_filed(name, limit, period, excess) }
}

fn Filed.keep_running_totals(
  edit self,
  account: Account,
  amount: Amount,
  period: Span,
  stretches: [Span],
  left: [Money],
) {
  var taken = Money(0)
  for at, stretch in stretches {
    taken += money.apportion(amount, period, stretch) - left[at]
    @running_totals[(account, Int(stretch.last))] = taken
  }
}

fn Filed.add(edit self, relief: FiledRelief) {
  @reliefs.push(relief)
  @totals.get_or_insert(:loss(relief.loss), 0) += relief.amount
  @totals.get_or_insert(:profit(relief.profit), 0) += relief.amount
}
