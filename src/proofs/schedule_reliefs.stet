// Lemmas which show that joining a ledger's pieces of relief loses nothing, and adds nothing.
part of schedule

// Whether the reliefs hold all of the pieces, and nothing else.
spec fn are_joined(reliefs: [Relief], pieces: [Relief]) -> Bool {
  (every id: LossId { given(reliefs, id) == given(pieces, id) })
    and (every id: ProfitId { received(reliefs, id) == received(pieces, id) })
    and (every id: ProfitId { filed_against(reliefs, id) == filed_against(pieces, id) })
    and (every pair: (LossId, ProfitId) {
      filed_between(reliefs, pair) == filed_between(pieces, pair)
    })
    and (every piece in pieces {
      any relief in reliefs { is_within(piece, relief) }
    })
    and every relief in reliefs { is_made_of(relief, pieces) }
}

spec fn is_made_of(relief: Relief, pieces: [Relief]) -> Bool {
  opaque
  (any piece in pieces { has_same_ends(piece, relief) })
    and (days.are_in_order(relief.days) or any piece in pieces { piece.days == relief.days })
    and relief.amount <= backing(pieces, relief)
    and (relief.filed <= relief.amount or any piece in pieces { piece.filed > piece.amount })
    and (relief.filed == relief.amount
      or any piece in pieces { has_same_ends(piece, relief) and piece.filed != piece.amount })
    and every day: Day {
      if days.includes(relief.days, day) {
        any piece in pieces {
          has_same_ends(piece, relief) and days.includes(piece.days, day)
        }
      }
    }
}

spec fn has_same_ends(one: Relief, other: Relief) -> Bool {
  one.loss == other.loss and one.profit == other.profit
}

// The total of the pieces that lie within a relief.
spec fn backing(pieces: [Relief], relief: Relief) -> Money {
  pieces.sum(piece => if is_within(piece, relief) { piece.amount } else { 0 })
}

proof fn adding_keeps_pieces(reliefs: [Relief], pieces: [Relief], piece: Relief) {
  require are_joined(reliefs, pieces)

  claim are_joined(reliefs + [piece], pieces + [piece])
}

proof fn another_piece_is_harmless(relief: Relief, pieces: [Relief], piece: Relief) {
  require is_made_of(relief, pieces)

  claim is_made_of(relief, pieces + [piece])
}

// Whether `both` is a relief and a piece together.
spec fn is_sum_of(both: Relief, relief: Relief, piece: Relief) -> Bool {
  is_within(relief, both)
    and is_within(piece, both)
    and both.amount == relief.amount + piece.amount
    and both.filed == relief.filed + piece.filed
    and days.are_in_order(both.days)
    and every day: Day {
      if days.includes(both.days, day) {
        days.includes(relief.days, day) or days.includes(piece.days, day)
      }
    }
}

proof fn joining_keeps_pieces(reliefs: [Relief], pieces: [Relief], piece: Relief, both: Relief) {
  require are_joined(reliefs, pieces), reliefs.size > 0
  require is_sum_of(both, reliefs[reliefs.size - 1], piece)

  spec after = reliefs[..reliefs.size - 1] + [both]

  claim are_joined(after, pieces + [piece])

  spec last = reliefs[reliefs.size - 1]
  prove reliefs == reliefs[..reliefs.size - 1] + [last]
  sum_is_made_of_pieces(both, last, pieces, piece)
  prove every relief in reliefs { is_made_of(relief, pieces + [piece]) } by {
    another_piece_is_harmless(relief, pieces, piece)
  }

  prove every other in pieces {
    if is_within(other, last) { is_within(other, both) }
  }

  prove after[reliefs.size - 1] == both
}

proof fn sum_is_made_of_pieces(both: Relief, relief: Relief, pieces: [Relief], piece: Relief) {
  require is_made_of(relief, pieces), is_sum_of(both, relief, piece)

  claim is_made_of(both, pieces + [piece])

  prove every other in pieces {
    if is_within(other, relief) { is_within(other, both) }
  }
}

proof fn order_is_ignored(reliefs: [Relief], in_order: [Relief], pieces: [Relief]) {
  require are_joined(reliefs, in_order), is_permutation(in_order, pieces)

  claim are_joined(reliefs, pieces)

  prove every relief in reliefs { is_made_of(relief, pieces) } by {
    prove is_made_of(relief, in_order)
    prove backing(in_order, relief) == backing(pieces, relief)
  }
}

// Whether these are the ledger's filed reliefs, and then its new ones.
spec fn are_pieces_of(pieces: [Relief], book: Ledger) -> Bool {
  pieces
    == book.filed.reliefs.map(filed => filed_piece(filed))
      + book.new_reliefs.map(new => new_piece(book, new))
}

proof fn joined_pieces_are_the_reliefs(book: Ledger, pieces: [Relief], reliefs: [Relief]) {
  require are_pieces_of(pieces, book), are_joined(reliefs, pieces)

  claim are_reliefs_of(reliefs, book)
  claim if book.filed.is_empty() {
    every relief in reliefs { fits_its_days_in(book, relief) }
  }

  prove every id: Size {
    given(pieces, id) == book.filed.total(:loss(id)) + used_of(book.new_reliefs, id)
      and received(pieces, id) == book.filed.total(:profit(id)) + relief_of(book.new_reliefs, id)
      and filed_against(pieces, id) == book.filed.total(:profit(id))
  } by {
    pieces_add_up(book, pieces, id)
  }

  filed_pieces_are_kept(book, pieces, reliefs)
  prove every relief in reliefs {
    has_its_filed_part(relief, book.accounts.profits[relief.profit])
  } by {
    closed_profits_get_nothing_new(book, pieces, relief)
  }

  prove every relief in reliefs { has_ledger_days(book, relief) } by {
    joined_days_are_the_ledgers(book, pieces, relief)
  }

  if book.filed.is_empty() {
    prove every relief in reliefs { fits_its_days_in(book, relief) } by {
      backed_relief_fits(book, pieces, relief)
    }
  }
}

proof fn pieces_add_up(book: Ledger, pieces: [Relief], id: Size) {
  require are_pieces_of(pieces, book)

  claim given(pieces, id) == book.filed.total(:loss(id)) + used_of(book.new_reliefs, id)
  claim received(pieces, id) == book.filed.total(:profit(id)) + relief_of(book.new_reliefs, id)
  claim filed_against(pieces, id) == book.filed.total(:profit(id))

  spec filed_pieces = book.filed.reliefs.map(relief => filed_piece(relief))
  spec new_pieces = book.new_reliefs.map(new => new_piece(book, new))
  prove given(filed_pieces, id) == book.filed.total(:loss(id))
  prove received(filed_pieces, id) == book.filed.total(:profit(id))
  prove filed_against(filed_pieces, id) == book.filed.total(:profit(id))
  prove filed_against(new_pieces, id) == 0
  prove given(new_pieces, id) == used_of(book.new_reliefs, id)
  prove received(new_pieces, id) == relief_of(book.new_reliefs, id)
}

proof fn filed_pieces_are_kept(book: Ledger, pieces: [Relief], reliefs: [Relief]) {
  require are_pieces_of(pieces, book), are_joined(reliefs, pieces)

  claim keeps_filed(reliefs, book.filed.reliefs)

  prove every pair: (LossId, ProfitId) {
    filed_between(pieces, pair) == filed_for(book.filed.reliefs, pair)
  }
}

proof fn closed_profits_get_nothing_new(book: Ledger, pieces: [Relief], relief: Relief) {
  require are_pieces_of(pieces, book), is_made_of(relief, pieces)
  require relief.profit < book.accounts.profits.size

  claim has_its_filed_part(relief, book.accounts.profits[relief.profit])

  prove every piece in pieces {
    piece.profit < book.accounts.profits.size
      and has_its_filed_part(piece, book.accounts.profits[piece.profit])
  }
}

proof fn joined_days_are_the_ledgers(book: Ledger, pieces: [Relief], relief: Relief) {
  require are_pieces_of(pieces, book), is_made_of(relief, pieces)

  claim has_ledger_days(book, relief)
}

proof fn backed_relief_fits(book: Ledger, pieces: [Relief], relief: Relief) {
  require relief.loss < book.accounts.losses.size, relief.profit < book.accounts.profits.size
  require book.filed.is_empty(), are_pieces_of(pieces, book), is_made_of(relief, pieces)

  spec loss = book.accounts.losses[relief.loss]
  spec profit = book.accounts.profits[relief.profit]

  claim fits_its_days(relief, loss, profit, false)

  spec stretches = book.accounts.stretches
  spec backed = book.new_reliefs.sum(new => if is_within(new_piece(book, new), relief) {
    new.amount
  } else {
    0
  })

  prove backing(pieces, relief) == backed
  prove backed
    <= ledger.total_on(book.new_reliefs, stretches, Side.profit(relief.profit), relief.days)
  prove if not days.reach_past(relief.days, loss.days.last) {
    backed <= ledger.total_on(book.new_reliefs, stretches, Side.loss(relief.loss), relief.days)
  }

  ledger.days_limit_relief(book, Side.loss(relief.loss), loss.amount, loss.days, relief.days)
  ledger.days_limit_relief(
    book,
    Side.profit(relief.profit),
    profit.amount,
    profit.days,
    relief.days,
  )
}
