// What's left of a loss, in the form that a later run brings forward.
part proofs/carrying

import ./accounts { Accounts, Loss, LossId }
import ./days { Day }
import ./group { EarlierLoss }
import ./ledger { Ledger, NewRelief, used_of }

pub spec fn is_part_of(part: EarlierLoss, loss: Loss) -> Bool {
  loss.days.first <= part.from.day_number()
    and part.to.day_number() <= loss.days.last
    and part.expires == loss.expires
}

// Splits what's left of a loss wherever the companies that may use it differ. As one amount, the
// next run would spread it evenly again, and give a buyer part of a loss from before it bought.
pub fn carried_parts(book: Ledger, id: LossId) -> List<EarlierLoss> {
  claim result.sum(part => part.amount)
    == book.accounts.losses[id].amount - book.filed.total(:loss(id)) - used_of(book.new_reliefs, id)
  claim every part in result { is_part_of(part, book.accounts.losses[id]) }

  loss = book.accounts.losses[id]
  proof remainders_add_up(book, id)
  var parts = List<EarlierLoss>()
  for arose, stretch in book.accounts.stretches {
    invariant every part in parts { is_part_of(part, loss) }
    invariant parts.sum(part => part.amount).units == left_before(book, id, arose)

    proof next_stretch_adds_its_remainder(book, id, arose)
    if not loss.days.covers(stretch) { continue }
    amount = book.filed.loss_left(book.accounts, id, arose) - book.loss_used_in(id, arose)
    if parts.last() is some(part) and not do_users_change(book.accounts, loss, stretch.first) {
      parts[parts.size - 1] = EarlierLoss { ..part, to: stretch.to(), amount: part.amount + amount }
    } else {
      parts.push(EarlierLoss {
        from: stretch.from(),
        to: stretch.to(),
        amount,
        expires: loss.expires,
      })
    }
  }

  parts.filter(part => part.amount > 0)
}

fn do_users_change(accounts: Accounts, loss: Loss, day: Day) -> Bool {
  accounts.rules.carried_losses == :same_group
    and accounts.membership.circle_of(loss.company, day - 1)
      != accounts.membership.circle_of(loss.company, day)
}
