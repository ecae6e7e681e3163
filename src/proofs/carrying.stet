// Lemmas which show that what's left in each stretch adds up to what's left of a loss.
part of carrying

import ../money { Money }

// The cents that are left of a loss in the first `count` stretches.
spec fn left_before(book: Ledger, id: LossId, count: Int) -> Int {
  opaque
  loss = book.accounts.losses.get(id) else return 0
  stretch = book.accounts.stretches.get(count - 1) else return 0
  money.cents_by(loss.amount, loss.days.first, loss.days.last, stretch.last)
    - book.filed.taken_by(:loss(id), loss.days, stretch.last).units
    - used_before(book.new_reliefs, id, count).units
}

spec fn used_before(new_reliefs: [NewRelief], id: Int, count: Int) -> Money {
  new_reliefs.sum(new => if new.loss == id and new.arose < count { new.amount } else { 0 })
}

proof fn next_stretch_adds_its_remainder(book: Ledger, id: LossId, at: Size) {
  require id < book.accounts.losses.size, at < book.accounts.stretches.size

  spec loss = book.accounts.losses[id]
  spec stretch = book.accounts.stretches[at]
  spec share = book.filed.cents_left(:loss(id), loss.amount, loss.days, stretch)

  claim left_before(book, id, at + 1) - left_before(book, id, at)
    == if loss.days.covers(stretch) {
      share - ledger.used_in(book.new_reliefs, id, at).units
    } else {
      0
    }

  prove used_before(book.new_reliefs, id, at + 1)
    == used_before(book.new_reliefs, id, at) + ledger.used_in(book.new_reliefs, id, at)
}

proof fn remainders_add_up(book: Ledger, id: LossId) {
  require id < book.accounts.losses.size

  claim left_before(book, id, 0) == 0
  claim left_before(book, id, book.accounts.stretches.size)
    == (
      book.accounts.losses[id].amount - book.filed.total(:loss(id)) - used_of(book.new_reliefs, id)
    ).units

  prove used_before(book.new_reliefs, id, book.accounts.stretches.size)
    == used_of(book.new_reliefs, id)
}
