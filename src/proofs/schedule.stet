// Lemmas that carry what the ledger knows of its entries over to a schedule.
part of schedule

import ../membership

proof fn entered_days_are_allowed(group: CheckedGroup, book: Ledger, relief: Relief) {
  spec loss = book.accounts.losses[relief.loss]
  spec profit = book.accounts.profits[relief.profit]

  require relief.loss < book.accounts.losses.size, relief.profit < book.accounts.profits.size
  require accounts.are_for(book.accounts, group), has_entered_days(book, relief)

  claim are_allowed_days(group, loss, profit, relief.days)

  prove every day: Day {
    if days.includes(relief.days, day) {
      profit.days.has(day) and supplied.may_relieve_on(group, dated(loss), profit.company, day)
    }
  } by {
    if book.entries.first_where(entry => is_entry_on(book, entry, relief.loss, relief.profit, day))
        is some(entry) {
      entered_day_is_allowed(group, book, entry, day)
    }
  }
}

proof fn entered_day_is_allowed(group: CheckedGroup, book: Ledger, entry: Entry, day: Day) {
  require accounts.are_for(book.accounts, group), book.entries.has(entry)
  require book.accounts.stretches.get(entry.earned) is some(earned) and earned.has(day)

  spec loss = book.accounts.losses[entry.loss]
  spec profit = book.accounts.profits[entry.profit]

  claim profit.days.has(day)
  claim supplied.may_relieve_on(group, dated(loss), profit.company, day)

  ledger.relief_is_only_for_qualifying_days(book, entry, day)
  spec arose = book.accounts.stretches[entry.arose]
  prove every era in book.accounts.membership.eras {
    if era.days.has(day) {
      era.qualifies(loss.company, profit.company)
        == membership.qualify_on(group, loss.company, profit.company, day)
    }
  } by {
    membership.era_agrees_with_each_day(group, era, loss.company, profit.company, day)
  }

  prove every era in book.accounts.membership.eras {
    if era.days.has(arose.first) {
      era.qualifies(loss.company, profit.company)
        == membership.qualify_on(group, loss.company, profit.company, arose.first)
    }
  } by {
    membership.era_agrees_with_each_day(group, era, loss.company, profit.company, arose.first)
  }

  prove if day > loss.days.last { supplied.may_carry(group, dated(loss), profit.company) }
}

// Whether these entries, on a relief's days, come to at least its amount.
spec fn is_backed_by(book: Ledger, entries: [Entry], relief: Relief) -> Bool {
  loss = book.accounts.losses.get(relief.loss) else return false
  stretches = book.accounts.stretches
  relief.amount <= ledger.total_on(entries, stretches, Side.profit(relief.profit), relief.days)
    and (days.reach_past(relief.days, loss.days.last)
      or relief.amount <= ledger.total_on(entries, stretches, Side.loss(relief.loss), relief.days))
}

proof fn joined_relief_is_backed(
  book: Ledger,
  entries: [Entry],
  entry: Entry,
  before: Relief,
  after: Relief,
) {
  spec stretches = book.accounts.stretches

  require ledger.is_allowed(book.accounts, entry), is_backed_by(book, entries, before)
  require before.loss == entry.loss,
    after.loss == entry.loss,
    before.profit == entry.profit,
    after.profit == entry.profit
  require after.amount == before.amount + entry.amount
  require every span in before.days + [stretches[entry.earned]] {
    any run in after.days { run.covers(span) }
  }

  claim is_backed_by(book, entries + [entry], after)

  ledger.more_days_hold_more(entries, stretches, Side.profit(entry.profit), before.days, after.days)
  ledger.more_days_hold_more(entries, stretches, Side.loss(entry.loss), before.days, after.days)
}

proof fn backed_relief_fits(book: Ledger, entries: [Entry], relief: Relief) {
  require relief.loss < book.accounts.losses.size, relief.profit < book.accounts.profits.size
  require is_permutation(entries, book.entries), is_backed_by(book, entries, relief)

  claim fits_its_days(
    relief,
    book.accounts.losses[relief.loss],
    book.accounts.profits[relief.profit],
  )

  spec loss = book.accounts.losses[relief.loss]
  spec profit = book.accounts.profits[relief.profit]
  ledger.days_limit_relief(book, Side.loss(relief.loss), loss.amount, loss.days, relief.days)
  ledger.days_limit_relief(
    book,
    Side.profit(relief.profit),
    profit.amount,
    profit.days,
    relief.days,
  )
}

// The cents that are left of a loss in the first `count` stretches.
spec fn left_before(book: Ledger, id: Int, count: Int) -> Int {
  opaque
  loss = book.accounts.losses.get(id) else return 0
  stretch = book.accounts.stretches.get(count - 1) else return 0
  money.cents_by(loss.amount, loss.days.first, loss.days.last, stretch.last)
    - used_before(book.entries, id, count).units
}

spec fn used_before(entries: [Entry], id: Int, count: Int) -> Money {
  entries.sum(entry => if entry.loss == id and entry.arose < count { entry.amount } else { 0 })
}

proof fn next_stretch_adds_its_remainder(book: Ledger, id: LossId, at: Size) {
  require id < book.accounts.losses.size, at < book.accounts.stretches.size

  spec loss = book.accounts.losses[id]
  spec stretch = book.accounts.stretches[at]
  spec share =
    money.share_in_cents(loss.amount, loss.days.first, loss.days.last, stretch.first, stretch.last)

  claim left_before(book, id, at + 1) - left_before(book, id, at)
    == if loss.days.covers(stretch) {
      share - ledger.used_in(book.entries, id, at).units
    } else {
      0
    }

  prove used_before(book.entries, id, at + 1)
    == used_before(book.entries, id, at) + ledger.used_in(book.entries, id, at)
}

proof fn remainders_add_up(book: Ledger, id: LossId) {
  require id < book.accounts.losses.size

  claim left_before(book, id, 0) == 0
  claim left_before(book, id, book.accounts.stretches.size)
    == (book.accounts.losses[id].amount - used_of(book.entries, id)).units

  prove used_before(book.entries, id, book.accounts.stretches.size) == used_of(book.entries, id)
}
