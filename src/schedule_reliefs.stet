// Makes a schedule's reliefs, by joining the pieces of filed and new relief in a ledger.
part of schedule

import ./remainder

// Returns one relief for each loss and profit, with what's filed and what's new together.
fn reliefs_of(book: Ledger) -> List<Relief> {
  claim are_reliefs_of(result, book)
  claim every relief in result { fits_its_days_in(book, relief) }

  pieces = book.filed.reliefs.map(filed => filed_piece(filed))
    + book.new_reliefs.map(new => new_piece(book, new))
  reliefs = joined(pieces)
  proof joined_pieces_are_the_reliefs(book, pieces, reliefs)

  // The ledger takes on trust what filed relief leaves of each stretch, so this checks the outcome.
  // With nothing filed, it's proved.
  if not book.filed.is_empty()
      and not reliefs.all(relief => fits_but_for_rounding(book.accounts, relief)) {
    panic("filed and new relief together are only over their days by rounding")
  }

  reliefs
}

fn filed_piece(filed: FiledRelief) -> Relief {
  Relief {
    loss: filed.loss,
    profit: filed.profit,
    amount: filed.amount,
    filed: filed.amount,
    days: [filed.days],
  }
}

fn new_piece(book: Ledger, new: NewRelief) -> Relief {
  earned = book.accounts.stretches[new.earned]
  Relief { loss: new.loss, profit: new.profit, amount: new.amount, days: [earned] }
}

// The slack is over a run's exact share. Here a relief is compared with its rounded share, which
// may be up to a cent less, so one more cent is allowed.
const most_over_a_run = remainder.slack + 0.01

fn fits_but_for_rounding(accounts: Accounts, relief: Relief) -> Bool {
  claim if result {
    fits_its_days(relief, accounts.losses[relief.loss], accounts.profits[relief.profit], true)
  }

  (loss, profit) = (accounts.losses[relief.loss], accounts.profits[relief.profit])
  cents = relief.amount.units - most_over_a_run.units * relief.days.size
  cents <= relief.days.sum(run => money.apportion(profit.amount, profit.days, run).units)
    and (relief.days.any(run => run.last > loss.days.last)
      or cents <= relief.days.sum(run => money.apportion(loss.amount, loss.days, run).units))
}

// Joins the pieces that have the same loss and the same profit.
fn joined(pieces: [Relief]) -> List<Relief> {
  claim are_joined(result, pieces)

  in_order = pieces.sorted_by(piece => (piece.loss, piece.profit))
  var reliefs = List<Relief>()
  for at, piece in in_order {
    // The reliefs hold just the pieces that are done.
    invariant are_joined(reliefs, in_order[..at])

    if reliefs.last() is some(last) and last.loss == piece.loss and last.profit == piece.profit {
      both = Relief {
        ..last,
        amount: last.amount + piece.amount,
        filed: last.filed + piece.filed,
        days: days.merged(last.days + piece.days),
      }

      proof joining_keeps_pieces(reliefs, in_order[..at], piece, both)
      reliefs[reliefs.size - 1] = both
    } else {
      proof adding_keeps_pieces(reliefs, in_order[..at], piece)
      reliefs.push(piece)
    }
  }

  proof order_is_ignored(reliefs, in_order, pieces)
  reliefs
}
