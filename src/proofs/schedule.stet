// Lemmas that carry what the ledger knows of its entries over to a schedule.
part of schedule

import ../membership

proof fn entered_days_are_allowed(group: CheckedGroup, book: Ledger, relief: Relief) {
  spec loss = book.accounts.losses[relief.loss]
  spec profit = book.accounts.profits[relief.profit]

  require relief.loss < book.accounts.losses.size, relief.profit < book.accounts.profits.size
  require accounts.are_for(book.accounts, group), has_entered_days(book, relief)

  claim are_allowed_days(group, loss, profit, relief.days)

  prove every day: Day {
    if days.includes(relief.days, day) {
      profit.days.has(day) and supplied.may_relieve_on(group, dated(loss), profit.company, day)
    }
  } by {
    if book.entries.first_where(entry => is_entry_on(book, entry, relief.loss, relief.profit, day))
        is some(entry) {
      entered_day_is_allowed(group, book, entry, day)
    }
  }
}

proof fn entered_day_is_allowed(group: CheckedGroup, book: Ledger, entry: Entry, day: Day) {
  require accounts.are_for(book.accounts, group), book.entries.has(entry)
  require book.accounts.stretches.get(entry.earned) is some(earned) and earned.has(day)

  spec loss = book.accounts.losses[entry.loss]
  spec profit = book.accounts.profits[entry.profit]

  claim profit.days.has(day)
  claim supplied.may_relieve_on(group, dated(loss), profit.company, day)

  ledger.relief_is_only_for_qualifying_days(book, entry, day)
  spec arose = book.accounts.stretches[entry.arose]
  prove every era in book.accounts.membership.eras {
    if era.days.has(day) {
      era.qualifies(loss.company, profit.company)
        == membership.qualify_on(group, loss.company, profit.company, day)
    }
  } by {
    membership.era_agrees_with_each_day(group, era, loss.company, profit.company, day)
  }

  prove every era in book.accounts.membership.eras {
    if era.days.has(arose.first) {
      era.qualifies(loss.company, profit.company)
        == membership.qualify_on(group, loss.company, profit.company, arose.first)
    }
  } by {
    membership.era_agrees_with_each_day(group, era, loss.company, profit.company, arose.first)
  }

  prove if day > loss.days.last { supplied.may_carry(group, dated(loss), profit.company) }
}
