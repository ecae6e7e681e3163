// What filed relief leaves of a loss or a profit, in each stretch of its days.
//
// Entries may have been rounded on other stretches than today's, so they can be a little over what
// their days hold. Whether that's accepted depends only on the running total of what's left, which
// is worked out exactly and then rounded down. No other date can change that. New relief is kept to
// the same test, so rounding can't pile up from one filing to the next.
import big { Integer, Nat }
import ./days { Day, Span }
import ./money { Amount, Money }

// How far the running total of what's left may fall. So any run of days may be over by this much,
// and never by a cent more.
pub const slack = Money(0.05)

// An amount that's spread evenly over some days.
pub data Portion { days: Span, amount: Amount }

// The days that are furthest over what they hold, and by how much.
pub data Excess { days: Span, amount: Money }

// Returns what's left of each amount in each stretch. There's one amount, unless several losses
// count as one. The stretches make up their period, and the portions, which come to no more than
// the amounts, cover whole stretches.
pub fn left_of(amounts: [Amount], stretches: [Span], filed: [Portion]) -> List<List<Money>>
    fails Excess {
  period = days.extent(stretches) else panic("a period has at least one stretch")
  whole = Portion { days: period, amount: amounts.sum() }
  exact = running_totals(whole, stretches, filed)
  allowed = Money.units(slack.units * amounts.size)
  if greatest_fall(stretches, exact) is some(fall) and fall.amount > allowed { fail fall }

  // Each amount is rounded by itself, as it is when nothing is filed.
  rounded = List.filled_by(stretches.size, at => {
    so_far = Span { first: period.first, last: stretches[at].last }
    rounded_off = money.apportion(whole.amount, period, so_far)
      - amounts.sum(amount => money.apportion(amount, period, so_far))
    exact[at] - rounded_off
  })

  shared_out(amounts, period, stretches, offered(rounded, exact, allowed))
}

// Returns what's left of `whole` up to the end of each stretch, rounded down to a cent.
fn running_totals(whole: Portion, stretches: [Span], filed: [Portion]) -> List<Money> {
  // In these parts of a cent, each portion has a whole number for each of its days.
  var parts = Nat.from_u64(u64(whole.days.day_count()))
  for day_count in Set.of(filed.map(portion => portion.days.day_count())) {
    length = Nat.from_u64(u64(day_count))
    parts = parts.mul((length.div_rem(parts.gcd(length)) else panic("a span has days")).quotient)
  }

  cent = parts.to_integer()
  var changes = Map<Int, List<Integer>>()
  for portion in filed {
    taken = daily(portion, cent)
    changes.get_or_insert(portion.days.first, []).push(taken.neg())
    changes.get_or_insert(portion.days.last + 1, []).push(taken)
  }

  var each_day = daily(whole, cent), total = Integer.from_int(0), totals = List<Money>()
  for stretch in stretches {
    if changes.get(stretch.first) is some(steps) {
      for step in steps { each_day = each_day.add(step) }
    }

    total = total.add(each_day.mul_int(stretch.day_count()))
    cents = divided(total, cent).to_int() else panic("it's no further from 0 than the whole")
    totals.push(Money.units(cents))
  }

  totals
}

fn daily(portion: Portion, cent: Integer) -> Integer {
  divided(cent, Integer.from_int(portion.days.day_count())).mul_int(portion.amount.units)
}

fn divided(dividend: Integer, divisor: Integer) -> Integer {
  dividend.div_rounded(divisor, :floor) else panic("a span has days")
}

// Finds the run of stretches over which the running total falls most, if it ever falls.
fn greatest_fall(stretches: [Span], totals: [Money]) -> Excess? {
  var greatest: Excess? = none, peak = Money(0), since = 0
  for at, total in totals {
    if total >= peak {
      (peak, since) = (total, at + 1)
    } else if peak - total > (greatest?.amount else 0) {
      run = Span { first: stretches[since].first, last: stretches[at].last }
      greatest = Excess { days: run, amount: peak - total }
    }
  }

  greatest
}

// Returns what new relief may take in each stretch. Its running total follows `rounded`, but never
// falls, so the cents by which some days are over come out of the days after them, or else out of
// the last that have any. It also stays where taking all of it would let no run of `exact` fall by
// more than is allowed.
fn offered(rounded: [Money], exact: [Money], allowed: Money) -> List<Money> {
  var lowest_ahead = copy exact
  for at in reverse 1..exact.size { lowest_ahead[at - 1] = min(exact[at - 1], lowest_ahead[at]) }

  left = exact[exact.size - 1]
  var offers = List<Money>(), total = Money(0), peak = Money(0)
  for at, lowest in lowest_ahead {
    highest = lowest + min(allowed - peak, left - lowest)
    offers.push(min(max(rounded[at], total), highest) - total)
    total += offers[at]
    peak = max(peak, exact[at] - total)
  }

  offers
}

// The first amounts are used first, so what's left goes to the last, up to their own shares. Then
// any cent that rounding has moved goes to one that has room for it.
fn shared_out(
  amounts: [Amount],
  period: Span,
  stretches: [Span],
  take offers: List<Money>,
) -> List<List<Money>> {
  var left = List.filled(amounts.size, List.filled(stretches.size, Money(0)))
  for keeps_to_shares in [true, false] {
    for which, amount in reverse amounts {
      var room = amount - left[which].sum()
      for at, edit offer in offers {
        share = money.apportion(amount, period, stretches[at])
        given = min(offer, if keeps_to_shares { min(share, room) } else { room })
        left[which][at] += given
        offer -= given
        room -= given
      }
    }
  }

  left
}
