// Lists all of a schedule's relief, filed and new, as the entries for the next run's `filed`.
import ./accounts { Accounts }
import ./assign
import ./group { FiledEntry, Group, Problem }
import ./ledger { NewRelief }
import ./lookup { FiledRelief, Index }

pub fn entries_of(input: Group) -> List<FiledEntry> fails Problem {
  book = assign.best_ledger(input.checked())
  reliefs = book.filed.reliefs + book.new_reliefs.map(relief => once_filed(book.accounts, relief))
  index = Index.of(book.accounts)
  added_up(reliefs.map(relief => index.entry_for(book.accounts, relief)))
}

// New relief is filed a stretch at a time. An entry is spread evenly over its days, so one that
// joined several stretches would move relief from one day to another.
fn once_filed(accounts: Accounts, relief: NewRelief) -> FiledRelief {
  FiledRelief {
    loss: relief.loss,
    arose: accounts.stretches[relief.arose],
    profit: relief.profit,
    days: accounts.stretches[relief.earned],
    amount: relief.amount,
  }
}

// Sorts the entries, and joins those that differ only in their amounts.
fn added_up(take entries: List<FiledEntry>) -> List<FiledEntry> {
  entries.sort_by(entry => {
    (
      (entry.loss_company[..], entry.loss_period.from, entry.loss_period.to),
      if entry.expires is some(date) { Int(date.day_number()) } else { Int.max_value() },
      (entry.profit_company[..], entry.days.from, entry.days.to),
      (entry.loss_days().first, entry.loss_days().last),
    )
  })

  var joined = List<FiledEntry>()
  for entry in take entries {
    if joined.last() is some(last) and last == (FiledEntry { ..entry, amount: last.amount }) {
      joined[joined.size - 1].amount += entry.amount
    } else {
      joined.push(entry)
    }
  }

  joined
}
