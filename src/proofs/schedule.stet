// Lemmas that carry what the ledger knows of its entries over to a schedule.
part of schedule

import ../group { CompanyId }
import ../membership

proof fn entered_days_are_allowed(group: CheckedGroup, book: Ledger, relief: Relief) {
  spec loss = book.accounts.losses[relief.loss]
  spec profit = book.accounts.profits[relief.profit]

  require relief.loss < book.accounts.losses.size, relief.profit < book.accounts.profits.size
  require accounts.are_for(book.accounts, group), has_entered_days(book, relief)

  claim are_allowed_days(group, loss, profit, relief.days)

  prove every day: Day {
    if days.includes(relief.days, day) {
      profit.days.has(day) and supplied.may_relieve_on(group, dated(loss), profit.company, day)
    }
  } by {
    if book.entries.first_where(entry => is_entry_on(book, entry, relief.loss, relief.profit, day))
        is some(entry) {
      entered_day_is_allowed(group, book, entry, day)
    }

    if book.filed.reliefs.first_where(
      earlier => is_filed_on(earlier, relief.loss, relief.profit, day)
    ) is some(earlier) {
      filed_day_is_allowed(group, book, earlier, day)
    }
  }
}

proof fn entered_day_is_allowed(group: CheckedGroup, book: Ledger, entry: Entry, day: Day) {
  require accounts.are_for(book.accounts, group), book.entries.has(entry)
  require book.accounts.stretches.get(entry.earned) is some(earned) and earned.has(day)

  spec loss = book.accounts.losses[entry.loss]
  spec profit = book.accounts.profits[entry.profit]

  claim profit.days.has(day)
  claim supplied.may_relieve_on(group, dated(loss), profit.company, day)

  ledger.relief_is_only_for_qualifying_days(book, entry, day)
  spec arose = book.accounts.stretches[entry.arose]
  together_means_qualified(group, book.accounts, loss.company, profit.company, day)
  together_means_qualified(group, book.accounts, loss.company, profit.company, arose.first)
  prove if day > loss.days.last { supplied.may_carry(group, dated(loss), profit.company) }
}

proof fn filed_day_is_allowed(group: CheckedGroup, book: Ledger, earlier: FiledRelief, day: Day) {
  require accounts.are_for(book.accounts, group), lookup.is_allowed(book.accounts, earlier)
  require earlier.days.has(day)

  spec loss = book.accounts.losses[earlier.loss]
  spec profit = book.accounts.profits[earlier.profit]

  claim profit.days.has(day)
  claim supplied.may_relieve_on(group, dated(loss), profit.company, day)

  together_means_qualified(group, book.accounts, loss.company, profit.company, day)
  together_means_qualified(group, book.accounts, loss.company, profit.company, earlier.arose.first)
  prove days.includes(book.accounts.periods[loss.company], day)
  prove if day > loss.days.last { supplied.may_carry(group, dated(loss), profit.company) }
}

proof fn together_means_qualified(
  group: CheckedGroup,
  results: Accounts,
  one: CompanyId,
  other: CompanyId,
  day: Day,
) {
  require accounts.are_for(results, group)

  claim if results.membership.has_together(one, other, day) {
    membership.qualify_on(group, one, other, day)
  }
}

// Whether the reliefs hold all of the pieces, and nothing else.
spec fn are_joined(reliefs: [Relief], pieces: [Relief]) -> Bool {
  (every id: LossId { given(reliefs, id) == given(pieces, id) })
    and (every id: ProfitId { received(reliefs, id) == received(pieces, id) })
    and (every id: ProfitId { filed_against(reliefs, id) == filed_against(pieces, id) })
    and (every pair: (LossId, ProfitId) {
      filed_between(reliefs, pair) == filed_between(pieces, pair)
    })
    and (every piece in pieces {
      any relief in reliefs { is_within(piece, relief) }
    })
    and every relief in reliefs { is_made_of(relief, pieces) }
}

spec fn is_made_of(relief: Relief, pieces: [Relief]) -> Bool {
  opaque
  (any piece in pieces { has_same_ends(piece, relief) })
    and (days.are_in_order(relief.days) or any piece in pieces { piece.days == relief.days })
    and relief.amount <= backing(pieces, relief)
    and (relief.filed <= relief.amount or any piece in pieces { piece.filed > piece.amount })
    and (relief.filed == relief.amount
      or any piece in pieces { has_same_ends(piece, relief) and piece.filed != piece.amount })
    and every day: Day {
      if days.includes(relief.days, day) {
        any piece in pieces {
          has_same_ends(piece, relief) and days.includes(piece.days, day)
        }
      }
    }
}

spec fn has_same_ends(one: Relief, other: Relief) -> Bool {
  one.loss == other.loss and one.profit == other.profit
}

// The total of the pieces that lie within a relief.
spec fn backing(pieces: [Relief], relief: Relief) -> Money {
  pieces.sum(piece => if is_within(piece, relief) { piece.amount } else { 0 })
}

proof fn adding_keeps_pieces(reliefs: [Relief], pieces: [Relief], piece: Relief) {
  require are_joined(reliefs, pieces)

  claim are_joined(reliefs + [piece], pieces + [piece])
}

proof fn another_piece_is_harmless(relief: Relief, pieces: [Relief], piece: Relief) {
  require is_made_of(relief, pieces)

  claim is_made_of(relief, pieces + [piece])
}

// Whether `both` is a relief and a piece together.
spec fn is_sum_of(both: Relief, relief: Relief, piece: Relief) -> Bool {
  is_within(relief, both)
    and is_within(piece, both)
    and both.amount == relief.amount + piece.amount
    and both.filed == relief.filed + piece.filed
    and days.are_in_order(both.days)
    and every day: Day {
      if days.includes(both.days, day) {
        days.includes(relief.days, day) or days.includes(piece.days, day)
      }
    }
}

proof fn joining_keeps_pieces(reliefs: [Relief], pieces: [Relief], piece: Relief, both: Relief) {
  require are_joined(reliefs, pieces), reliefs.size > 0
  require is_sum_of(both, reliefs[reliefs.size - 1], piece)

  spec after = reliefs[..reliefs.size - 1] + [both]

  claim are_joined(after, pieces + [piece])

  spec last = reliefs[reliefs.size - 1]
  prove reliefs == reliefs[..reliefs.size - 1] + [last]
  sum_is_made_of_pieces(both, last, pieces, piece)
  prove every relief in reliefs { is_made_of(relief, pieces + [piece]) } by {
    another_piece_is_harmless(relief, pieces, piece)
  }

  prove every other in pieces {
    if is_within(other, last) { is_within(other, both) }
  }

  prove after[reliefs.size - 1] == both
}

proof fn sum_is_made_of_pieces(both: Relief, relief: Relief, pieces: [Relief], piece: Relief) {
  require is_made_of(relief, pieces), is_sum_of(both, relief, piece)

  claim is_made_of(both, pieces + [piece])

  prove every other in pieces {
    if is_within(other, relief) { is_within(other, both) }
  }
}

proof fn order_is_ignored(reliefs: [Relief], in_order: [Relief], pieces: [Relief]) {
  require are_joined(reliefs, in_order), is_permutation(in_order, pieces)

  claim are_joined(reliefs, pieces)

  prove every relief in reliefs { is_made_of(relief, pieces) } by {
    prove is_made_of(relief, in_order)
    prove backing(in_order, relief) == backing(pieces, relief)
  }
}

// Whether these are the ledger's filed reliefs, and then its entries.
spec fn are_pieces_of(pieces: [Relief], book: Ledger) -> Bool {
  pieces
    == book.filed.reliefs.map(earlier => filed_piece(earlier))
      + book.entries.map(entry => new_piece(book, entry))
}

proof fn pieces_add_up(book: Ledger, pieces: [Relief], id: Size) {
  require are_pieces_of(pieces, book)

  claim given(pieces, id) == book.filed.total(:loss(id)) + used_of(book.entries, id)
  claim received(pieces, id) == book.filed.total(:profit(id)) + relief_of(book.entries, id)
  claim filed_against(pieces, id) == book.filed.total(:profit(id))

  spec earlier = book.filed.reliefs.map(relief => filed_piece(relief))
  spec later = book.entries.map(entry => new_piece(book, entry))
  prove given(earlier, id) == book.filed.total(:loss(id))
  prove received(earlier, id) == book.filed.total(:profit(id))
  prove filed_against(earlier, id) == book.filed.total(:profit(id))
  prove filed_against(later, id) == 0
  prove given(later, id) == used_of(book.entries, id)
  prove received(later, id) == relief_of(book.entries, id)
}

proof fn filed_pieces_are_kept(book: Ledger, pieces: [Relief], reliefs: [Relief]) {
  require are_pieces_of(pieces, book), are_joined(reliefs, pieces)

  claim keeps_filed(reliefs, book.filed.reliefs)

  prove every pair: (LossId, ProfitId) {
    filed_between(pieces, pair) == filed_for(book.filed.reliefs, pair)
  }
}

proof fn closed_profits_get_nothing_new(book: Ledger, pieces: [Relief], relief: Relief) {
  require are_pieces_of(pieces, book), is_made_of(relief, pieces)
  require relief.profit < book.accounts.profits.size

  claim has_its_filed_part(relief, book.accounts.profits[relief.profit])

  prove every piece in pieces {
    piece.profit < book.accounts.profits.size
      and has_its_filed_part(piece, book.accounts.profits[piece.profit])
  }
}

proof fn joined_days_were_entered(book: Ledger, pieces: [Relief], relief: Relief) {
  require are_pieces_of(pieces, book), is_made_of(relief, pieces)

  claim has_entered_days(book, relief)
}

proof fn backed_relief_fits(book: Ledger, pieces: [Relief], relief: Relief) {
  require relief.loss < book.accounts.losses.size, relief.profit < book.accounts.profits.size
  require book.filed.is_empty(), are_pieces_of(pieces, book), is_made_of(relief, pieces)

  spec loss = book.accounts.losses[relief.loss]
  spec profit = book.accounts.profits[relief.profit]

  claim fits_its_days(relief, loss, profit, false)

  spec stretches = book.accounts.stretches
  spec backed = book.entries.sum(entry => if is_within(new_piece(book, entry), relief) {
    entry.amount
  } else {
    0
  })

  prove backing(pieces, relief) == backed
  prove backed <= ledger.total_on(book.entries, stretches, Side.profit(relief.profit), relief.days)
  prove if not days.reach_past(relief.days, loss.days.last) {
    backed <= ledger.total_on(book.entries, stretches, Side.loss(relief.loss), relief.days)
  }

  ledger.days_limit_relief(book, Side.loss(relief.loss), loss.amount, loss.days, relief.days)
  ledger.days_limit_relief(
    book,
    Side.profit(relief.profit),
    profit.amount,
    profit.days,
    relief.days,
  )
}

// The cents that are left of a loss in the first `count` stretches.
spec fn left_before(book: Ledger, id: LossId, count: Int) -> Int {
  opaque
  loss = book.accounts.losses.get(id) else return 0
  stretch = book.accounts.stretches.get(count - 1) else return 0
  money.cents_by(loss.amount, loss.days.first, loss.days.last, stretch.last)
    - book.filed.taken_by(:loss(id), loss.days, stretch.last).units
    - used_before(book.entries, id, count).units
}

spec fn used_before(entries: [Entry], id: Int, count: Int) -> Money {
  entries.sum(entry => if entry.loss == id and entry.arose < count { entry.amount } else { 0 })
}

proof fn next_stretch_adds_its_remainder(book: Ledger, id: LossId, at: Size) {
  require id < book.accounts.losses.size, at < book.accounts.stretches.size

  spec loss = book.accounts.losses[id]
  spec stretch = book.accounts.stretches[at]
  spec share = book.filed.cents_left(:loss(id), loss.amount, loss.days, stretch)

  claim left_before(book, id, at + 1) - left_before(book, id, at)
    == if loss.days.covers(stretch) {
      share - ledger.used_in(book.entries, id, at).units
    } else {
      0
    }

  prove used_before(book.entries, id, at + 1)
    == used_before(book.entries, id, at) + ledger.used_in(book.entries, id, at)
}

proof fn remainders_add_up(book: Ledger, id: LossId) {
  require id < book.accounts.losses.size

  claim left_before(book, id, 0) == 0
  claim left_before(book, id, book.accounts.stretches.size)
    == (
      book.accounts.losses[id].amount - book.filed.total(:loss(id)) - used_of(book.entries, id)
    ).units

  prove used_before(book.entries, id, book.accounts.stretches.size) == used_of(book.entries, id)
}
