// Makes a schedule's reliefs, by joining the pieces of filed and new relief in a ledger.
part of schedule

import ./remainder

// Returns one relief for each loss and profit, with what's filed and what's new together.
fn reliefs_of(book: Ledger) -> List<Relief> {
  claim every id: LossId {
    given(result, id) == book.filed.total(:loss(id)) + used_of(book.new_reliefs, id)
  }

  claim every id: ProfitId {
    received(result, id) == book.filed.total(:profit(id)) + relief_of(book.new_reliefs, id)
  }

  claim every id: ProfitId { filed_against(result, id) == book.filed.total(:profit(id)) }
  claim every relief in result {
    relief.loss < book.accounts.losses.size and relief.profit < book.accounts.profits.size
  }

  claim every relief in result { days.are_in_order(relief.days) }
  claim every relief in result { has_ledger_days(book, relief) }
  claim every relief in result {
    fits_its_days(
      relief,
      book.accounts.losses[relief.loss],
      book.accounts.profits[relief.profit],
      not book.filed.is_empty(),
    )
  }

  claim every relief in result {
    has_its_filed_part(relief, book.accounts.profits[relief.profit])
  }

  claim keeps_filed(result, book.filed.reliefs)

  pieces = book.filed.reliefs.map(filed => filed_piece(filed))
    + book.new_reliefs.map(new => new_piece(book, new))
  reliefs = joined(pieces)
  prove every id: LossId {
    given(pieces, id) == book.filed.total(:loss(id)) + used_of(book.new_reliefs, id)
  } by {
    pieces_add_up(book, pieces, id)
  }

  prove every id: ProfitId {
    received(pieces, id) == book.filed.total(:profit(id)) + relief_of(book.new_reliefs, id)
      and filed_against(pieces, id) == book.filed.total(:profit(id))
  } by {
    pieces_add_up(book, pieces, id)
  }

  proof filed_pieces_are_kept(book, pieces, reliefs)
  prove every relief in reliefs {
    has_its_filed_part(relief, book.accounts.profits[relief.profit])
  } by {
    closed_profits_get_nothing_new(book, pieces, relief)
  }

  prove every relief in reliefs { has_ledger_days(book, relief) } by {
    joined_days_are_the_ledgers(book, pieces, relief)
  }

  if book.filed.is_empty() {
    prove every relief in reliefs {
      fits_its_days(
        relief,
        book.accounts.losses[relief.loss],
        book.accounts.profits[relief.profit],
        false,
      )
    } by {
      backed_relief_fits(book, pieces, relief)
    }
  } else if not reliefs.all(relief => fits_but_for_rounding(book.accounts, relief)) {
    panic("filed and new relief together are only over their days by rounding")
  }

  reliefs
}

fn filed_piece(filed: FiledRelief) -> Relief {
  Relief {
    loss: filed.loss,
    profit: filed.profit,
    amount: filed.amount,
    filed: filed.amount,
    days: [filed.days],
  }
}

fn new_piece(book: Ledger, new: NewRelief) -> Relief {
  earned = book.accounts.stretches[new.earned]
  Relief { loss: new.loss, profit: new.profit, amount: new.amount, days: [earned] }
}

// The ledger takes on trust what filed relief leaves of each stretch, so this checks the outcome.
fn fits_but_for_rounding(accounts: Accounts, relief: Relief) -> Bool {
  claim if result {
    fits_its_days(relief, accounts.losses[relief.loss], accounts.profits[relief.profit], true)
  }

  (loss, profit) = (accounts.losses[relief.loss], accounts.profits[relief.profit])
  cents = relief.amount.units - (remainder.slack.units + 1) * relief.days.size
  cents <= relief.days.sum(run => money.apportion(profit.amount, profit.days, run).units)
    and (relief.days.any(run => run.last > loss.days.last)
      or cents <= relief.days.sum(run => money.apportion(loss.amount, loss.days, run).units))
}

// Joins the pieces that have the same loss and the same profit.
fn joined(pieces: [Relief]) -> List<Relief> {
  claim are_joined(result, pieces)

  in_order = pieces.sorted_by(piece => (piece.loss, piece.profit))
  var reliefs = List<Relief>()
  for at, piece in in_order {
    // The reliefs hold just the pieces that are done.
    invariant are_joined(reliefs, in_order[..at])

    if reliefs.last() is some(last) and last.loss == piece.loss and last.profit == piece.profit {
      both = Relief {
        ..last,
        amount: last.amount + piece.amount,
        filed: last.filed + piece.filed,
        days: days.merged(last.days + piece.days),
      }

      proof joining_keeps_pieces(reliefs, in_order[..at], piece, both)
      reliefs[reliefs.size - 1] = both
    } else {
      proof adding_keeps_pieces(reliefs, in_order[..at], piece)
      reliefs.push(piece)
    }
  }

  proof order_is_ignored(reliefs, in_order, pieces)
  reliefs
}
