// Lemmas which show that the group's rules allow every day that's relieved in its ledger.
part of schedule

import ../group { CompanyId }
import ../membership

proof fn ledger_days_are_allowed(group: CheckedGroup, book: Ledger, relief: Relief) {
  spec loss = book.accounts.losses[relief.loss]
  spec profit = book.accounts.profits[relief.profit]

  require relief.loss < book.accounts.losses.size, relief.profit < book.accounts.profits.size
  require accounts.are_for(book.accounts, group), has_ledger_days(book, relief)

  claim are_allowed_days(group, loss, profit, relief.days)

  prove every day: Day {
    if days.includes(relief.days, day) {
      profit.days.has(day) and supplied.may_relieve_on(group, dated(loss), profit.company, day)
    }
  } by {
    if book.new_reliefs.first_where(new => is_new_on(book, new, relief.loss, relief.profit, day))
        is some(new) {
      new_day_is_allowed(group, book, new, day)
    }

    if book.filed.reliefs.first_where(filed => is_filed_on(filed, relief.loss, relief.profit, day))
        is some(filed) {
      filed_day_is_allowed(group, book, filed, day)
    }
  }
}

proof fn new_day_is_allowed(group: CheckedGroup, book: Ledger, new: NewRelief, day: Day) {
  require accounts.are_for(book.accounts, group), book.new_reliefs.has(new)
  require book.accounts.stretches.get(new.earned) is some(earned) and earned.has(day)

  spec loss = book.accounts.losses[new.loss]
  spec profit = book.accounts.profits[new.profit]

  claim profit.days.has(day)
  claim supplied.may_relieve_on(group, dated(loss), profit.company, day)

  ledger.relief_is_only_for_qualifying_days(book, new, day)
  spec arose = book.accounts.stretches[new.arose]
  together_means_qualified(group, book, loss.company, profit.company, day)
  together_means_qualified(group, book, loss.company, profit.company, arose.first)
  prove if day > loss.days.last { supplied.may_carry(group, dated(loss), profit.company) }
}

proof fn filed_day_is_allowed(group: CheckedGroup, book: Ledger, filed: FiledRelief, day: Day) {
  require accounts.are_for(book.accounts, group), lookup.is_allowed(book.accounts, filed)
  require filed.days.has(day)

  spec loss = book.accounts.losses[filed.loss]
  spec profit = book.accounts.profits[filed.profit]

  claim profit.days.has(day)
  claim supplied.may_relieve_on(group, dated(loss), profit.company, day)

  together_means_qualified(group, book, loss.company, profit.company, day)
  together_means_qualified(group, book, loss.company, profit.company, filed.arose.first)
  prove days.includes(book.accounts.periods[loss.company], day)
  prove if day > loss.days.last { supplied.may_carry(group, dated(loss), profit.company) }
}

proof fn together_means_qualified(
  group: CheckedGroup,
  book: Ledger,
  one: CompanyId,
  other: CompanyId,
  day: Day,
) {
  require accounts.are_for(book.accounts, group)

  claim if book.accounts.membership.has_together(one, other, day) {
    membership.qualify_on(group, one, other, day)
  }
}
