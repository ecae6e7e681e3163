// The ledger limits each stretch. These lemmas show that it therefore limits any set of days.
part of ledger

// The new reliefs of one profit, or those that use one loss on the days when it arose.
pub type Side = profit(ProfitId) | loss(LossId)

pub spec fn is_on(relief: NewRelief, side: Side) -> Bool {
  match side {
    :profit(id) => relief.profit == id
    :loss(id) => relief.loss == id and relief.arose == relief.earned
  }
}

// Whether this is the amount and the period of a side's loss or profit.
pub spec fn is_result_of(accounts: Accounts, side: Side, amount: Money, period: Span) -> Bool {
  match side {
    :profit(id) =>
      accounts.profits.get(id) is some(profit) and profit.amount == amount and profit.days == period
    :loss(id) =>
      accounts.losses.get(id) is some(loss) and loss.amount == amount and loss.days == period
  }
}

pub spec fn is_covered(stretches: [Span], at: Int, spans: [Span]) -> Bool {
  stretches.get(at) is some(stretch) and any span in spans { span.covers(stretch) }
}

// A side's total in the stretches that any of `spans` covers.
pub spec fn total_on(reliefs: [NewRelief], stretches: [Span], side: Side, spans: [Span]) -> Money {
  reliefs.sum(relief => if is_on(relief, side) and is_covered(stretches, relief.earned, spans) {
    relief.amount
  } else {
    0
  })
}

// A side's total in those of the first `count` stretches that `span` covers.
spec fn total_until(ledger: Ledger, side: Side, span: Span, count: Int) -> Money {
  ledger.new_reliefs.sum(
    relief => if is_on(relief, side)
        and relief.earned < count
        and ledger.accounts.stretches.get(relief.earned) is some(stretch)
        and span.covers(stretch) {
      relief.amount
    } else {
      0
    }
  )
}

// With nothing filed, however the calendar is cut, no days are relieved by more than the loss or
// the profit of those days.
pub proof fn days_limit_relief(
  ledger: Ledger,
  side: Side,
  amount: Amount,
  period: Span,
  spans: [Span],
) {
  spec stretches = ledger.accounts.stretches

  require ledger.filed.is_empty(), is_result_of(ledger.accounts, side, amount, period)

  claim total_on(ledger.new_reliefs, stretches, side, spans).units
    <= money.shares_in_cents(amount, period, spans)

  if spans.last() is some(span) {
    spec others = spans[..spans.size - 1]
    days_limit_relief(ledger, side, amount, period, others)
    span_limits_relief(ledger, side, amount, period, span, stretches.size, span.last)
  }
}

// Goes back a stretch at a time. Those that are still to count end by the day `last`.
proof fn span_limits_relief(
  ledger: Ledger,
  side: Side,
  amount: Amount,
  period: Span,
  span: Span,
  count: Int,
  last: Int,
) {
  spec stretches = ledger.accounts.stretches

  require ledger.filed.is_empty(), is_result_of(ledger.accounts, side, amount, period)
  require 0 <= count <= stretches.size, span.first - 1 <= last
  require every at in 0..count {
    if span.covers(stretches[at]) { stretches[at].last <= last }
  }

  claim total_until(ledger, side, span, count).units
    <= money.share_in_cents(amount, period.first, period.last, span.first, last)

  if count == 0 {
    money.running_total_rises(amount, period, span.first - 1, last)
  } else if span.covers(stretches[count - 1]) {
    span_limits_relief(
      ledger,
      side,
      amount,
      period,
      span,
      count - 1,
      stretches[count - 1].first - 1,
    )
    money.running_total_rises(amount, period, stretches[count - 1].last, last)
    spec added = total_until(ledger, side, span, count) - total_until(ledger, side, span, count - 1)
    if side is :profit(id) { prove added <= relief_in(ledger.new_reliefs, id, count - 1) }
    if side is :loss(id) { prove added <= used_in(ledger.new_reliefs, id, count - 1) }
  } else {
    span_limits_relief(ledger, side, amount, period, span, count - 1, last)
    prove total_until(ledger, side, span, count) == total_until(ledger, side, span, count - 1)
  }
}
