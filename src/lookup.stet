// Finds the loss and the profit that a filed entry names, and tests it against the rules.
import time { Date }
import ./accounts { Accounts, Loss, LossId, Profit, ProfitId }
import ./days { Day, Span }
import ./group { CompanyId, Dates, Fault, FiledEntry }
import ./money { Amount }

// A filed entry whose names have been looked up. It sets the loss of the days in `arose` against
// the profit of `days`.
pub data FiledRelief { loss: LossId, arose: Span, profit: ProfitId, days: Span, amount: Amount }

pub type Index {
  companies: Map<Text, CompanyId> = Map(),
  losses: Map<(CompanyId, Span), List<LossId>> = Map(),
  profits: Map<(CompanyId, Span), ProfitId> = Map(),
}

pub fn Index.of(accounts: Accounts) -> Index {
  var index = Index {}
  for id, name in accounts.names { index.companies[name] = id }
  for id, loss in accounts.losses {
    index.losses.get_or_insert((loss.company, loss.days), []).push(id)
  }

  for id, profit in accounts.profits { index.profits[(profit.company, profit.days)] = id }
  index
}

// Looks up one of `entries`. Of losses that count as one, it gives the first.
pub fn Index.relief_of(
  self,
  accounts: Accounts,
  entries: [FiledEntry],
  position: Size,
) -> FiledRelief fails Fault {
  entry = entries[position]
  loss = @loss_of(accounts, entry)
  profit = @profit_of(accounts, entries, entry)
  relief = FiledRelief {
    loss,
    arose: entry.loss_days(),
    profit,
    days: entry.days.span(),
    amount: entry.amount,
  }

  if broken_rule(accounts, relief) is some(fault) { fail fault }
  relief
}

// Writes a relief as an entry, with `expires` and `arose` only where they're needed.
pub fn Index.entry_for(self, accounts: Accounts, relief: FiledRelief) -> FiledEntry {
  loss = accounts.losses[relief.loss]
  var entry = FiledEntry {
    loss_company: accounts.names[loss.company],
    loss_period: Dates.of(loss.days),
    profit_company: accounts.names[accounts.profits[relief.profit].company],
    days: Dates.of(relief.days),
    amount: relief.amount,
  }

  if @losses[(loss.company, loss.days)].size > 1 { entry.expires = loss.expires }
  if entry.loss_days() != relief.arose { entry.arose = Dates.of(relief.arose) }
  entry
}

// Returns the losses that count as one with this one, smallest first.
pub fn Index.counted_with(self, accounts: Accounts, id: LossId) -> List<LossId> {
  loss = accounts.losses[id]
  @losses[(loss.company, loss.days)]
    .filter(other => accounts.losses[other].expires == loss.expires)
    .sorted_by(other => accounts.losses[other].amount.units)
}

fn Index.company(self, name: Str) -> CompanyId fails Fault {
  @companies.get(name) else fail :unknown_company(name)
}

fn Index.loss_of(self, accounts: Accounts, entry: FiledEntry) -> LossId fails Fault {
  (name, period) = (entry.loss_company, entry.loss_period.span())
  ids = @losses.get((@company(name), period)) else fail :no_loss(name, period)
  if ids.first_where(id => accounts.losses[id].expires == entry.expires) is some(id) { return id }
  if entry.expires is some(date) { fail :no_loss_that_expires(name, period, date) }
  if ids.any(id => accounts.losses[id].expires != accounts.losses[ids[0]].expires) {
    fail :needs_expiry(name, period)
  }

  ids[0]
}

fn Index.profit_of(self, accounts: Accounts, entries: [FiledEntry], entry: FiledEntry) -> ProfitId
    fails Fault {
  (name, company) = (entry.profit_company, @company(entry.profit_company))
  period = accounts.periods[company].first_where(period => period.covers(entry.days.span()))
    else fail :not_in_one_period(name)
  if @profits.get((company, period)) is some(id) { return id }

  // The period may have been restated, so say how much that leaves with no profit.
  stranded =
    entries.filter(other => other.profit_company == name and period.covers(other.days.span()))
  fail :no_profit(name, period, stranded.sum(other => other.amount))
}

// Whether the rules allow a relief on each of its days.
pub spec fn is_allowed(accounts: Accounts, relief: FiledRelief) -> Bool {
  loss = accounts.losses.get(relief.loss) else return false
  profit = accounts.profits.get(relief.profit) else return false
  periods = accounts.periods.get(loss.company) else return false
  profit.days.covers(relief.days)
    and loss.days.covers(relief.arose)
    and (every day: Day {
      if relief.days.has(day) { days.includes(periods, day) }
    })
    and qualified(accounts, loss, profit, relief.days)
    and not (loss.expires is some(expires) and expires.day_number() < relief.days.last)
    and (relief.arose == relief.days
      or (loss.days.last < relief.days.first and match accounts.rules.carried_losses {
        :not_shared => loss.company == profit.company
        :same_group => qualified(accounts, loss, profit, relief.arose)
        :any_group => true
      }))
}

spec fn qualified(accounts: Accounts, loss: Loss, profit: Profit, span: Span) -> Bool {
  every day: Day {
    if span.has(day) {
      accounts.membership.has_together(loss.company, profit.company, day)
    }
  }
}

// Returns a rule about days, ownership, expiry or rates that the relief breaks, whatever its
// amount.
pub fn broken_rule(accounts: Accounts, relief: FiledRelief) -> Fault? {
  claim if result is none { is_allowed(accounts, relief) }

  (loss, profit) = (accounts.losses[relief.loss], accounts.profits[relief.profit])
  (giver, taker) = (accounts.names[loss.company], accounts.names[profit.company])
  is_carried = relief.days.first > loss.days.last

  if not profit.days.covers(relief.days) { return :not_in_one_period(taker) }
  if not is_carried and not loss.days.covers(relief.days) { return :not_within_or_after }
  if not loss.days.covers(relief.arose) { return :arose_outside_period }
  if not is_carried and relief.arose != relief.days { return :arose_on_other_days }
  if profit.tax_rate == 0 { return :untaxed(taker) }
  if loss.expires is some(expires) and expires.day_number() < relief.days.last {
    return :expired(expires)
  }

  if first_gap(days.merged(accounts.periods[loss.company]), relief.days) is some(on) {
    return :no_period(giver, on)
  }

  qualified = accounts.membership.qualifying_days(loss.company, profit.company)
  if first_gap(qualified, relief.days) is some(on) { return :not_qualified(giver, taker, on) }
  if not is_carried { return none }
  match accounts.rules.carried_losses {
    :not_shared => if loss.company == profit.company { none } else { :not_shared }
    :same_group => :not_same_group(giver, taker, try first_gap(qualified, relief.arose))
    :any_group => none
  }
}

// Returns the first of these days that's in none of the runs, which have gaps between them.
fn first_gap(runs: [Span], wanted: Span) -> Date? {
  claim if result is none {
    any run in runs { run.covers(wanted) }
  }

  run = runs.first_where(run => run.has(wanted.first)) else return wanted.from()
  if run.covers(wanted) { none } else { Date.from_day_number(run.last + 1) }
}
