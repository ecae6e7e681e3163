import random { Rng }
import ./builders { span }

const year = span("2025-01-01", "2025-12-31")
const january = span("2025-01-01", "2025-01-31")
const december = span("2025-12-01", "2025-12-31")

fn left_in_year(amounts: [Amount], filed: [Portion]) -> Text {
  "{left_of(amounts, year.cut_by([january, december]), filed)}"
}

test "a portion is spread evenly over its own days" {
  expect left_in_year([365], [Portion { days: year, amount: 73 }]) == "[[24.80, 242.40, 24.80]]"
  expect left_in_year([365], [Portion { days: december, amount: 30 }]) == "[[31.00, 303.00, 1.00]]"
}

test "five cents too many come out of other days, and six are refused" {
  expect left_in_year([365], [Portion { days: january, amount: 31.05 }])
    == "[[0.00, 302.95, 31.00]]"
  expect left_in_year([365], [Portion { days: december, amount: 31.05 }])
    == "[[31.00, 302.95, 0.00]]"

  month = each(january, december)
  expect left_in_year([365], [Portion { days: month, amount: 31.06 }]) fails Excess {
    days: month,
    amount: 0.06,
  }
}

test "the slack is for a whole run of days, and not for each portion or each stretch" {
  first_days = year.cut_by([january, december])[..2]
    .map(days => { Portion { days, amount: Money(days.day_count()) + 0.03 } })

  expect left_in_year([365], first_days) fails Excess {
    days: span("2025-01-01", "2025-11-30"),
    amount: 0.06,
  }
}

test "of amounts that count as one, the first is used first on each day" {
  expect left_in_year([365, 730], [Portion { days: december, amount: 40 }])
    == "[[31.00, 303.00, 0.00], [62.00, 606.00, 53.00]]"
}

test "the largest amount is exact" {
  most = Money.units(Int.max_value())
  left = left_of([most], year.cut_by([january]), [Portion { days: january, amount: 0.01 }])
  expect left[0].sum() == most - 0.01
}

// Any run of days in this period has a length that divides `cent`.
const period = Span { first: 0, last: 15 }
const cent = 720_720

// The most by which any run of days is over, worked out a day at a time.
fn most_over(amounts: [Amount], filed: [Portion]) -> Int {
  over = List.filled_by(16, day => {
    filed
        .filter(portion => portion.days.has(day))
        .sum(portion => portion.amount.units * cent / portion.days.day_count())
      - amounts.sum().units * cent / 16
  })

  var most = 0
  for first in 0..16 {
    for last in first..16 { most = max(most, over[first..last + 1].sum()) }
  }

  most
}

fn draw_days(edit rng: Rng) -> Span {
  first = rng.below(16)
  Span { first, last: first + rng.below(16 - first) }
}

fn draw_amounts(edit rng: Rng) -> List<Amount> {
  List.filled_by([1, 1, 2, 9][rng.below(4)], _ => Amount(Money.units(rng.below(200))))
}

fn draw_stretches(edit rng: Rng, filed: [Portion]) -> List<Span> {
  others = List.filled_by(rng.below(3), _ => draw_days(edit rng))
  period.cut_by(filed.map(portion => portion.days) + others)
}

fn together(left: [List<Money>]) -> List<Money> {
  List.filled_by(left[0].size, at => left.sum(shares => shares[at]))
}

// Adds a cent at a time to drawn days, until the next would be refused.
fn fill_to_the_brim(edit rng: Rng, amounts: [Amount]) -> List<Portion> {
  var filed = List<Portion>()
  for _ in 0..rng.below(3) {
    filed.push(Portion { days: draw_days(edit rng), amount: 0 })
    stretches = draw_stretches(edit rng, filed)
    while filed.sum(portion => portion.amount) < amounts.sum() {
      filed[filed.size - 1].amount += 0.01
      _ = left_of(amounts, stretches, filed) catch _ {
        expect most_over(amounts, filed) > 5 * amounts.size * cent
        filed[filed.size - 1].amount -= 0.01
        break
      }
    }
  }

  filed
}

test "with nothing filed, what's left is each stretch's share" (seed: u64) {
  var rng = random.new(seed)
  (amounts, stretches) = (draw_amounts(edit rng), draw_stretches(edit rng, []))
  expect left_of(amounts, stretches, [])
    == amounts.map(amount => stretches.map(days => Money(money.apportion(amount, period, days))))
}

test "what's left can be filed again and again, however the days are cut" (seed: u64) {
  var rng = random.new(seed)
  amounts = draw_amounts(edit rng)
  var filed = fill_to_the_brim(edit rng, amounts)
  for _ in 0..8 {
    stretches = draw_stretches(edit rng, filed)
    left = left_of(amounts, stretches, filed)
    expect together(left).sum() == amounts.sum() - filed.sum(portion => portion.amount)
    for which, shares in left {
      expect shares.all(share => share >= 0) and shares.sum() <= amounts[which]
    }

    var unused = together(left)
    for at, days in stretches {
      amount = [Money(0), unused[at], Money.units(unused[at].units / 2)][rng.below(3)]
      if amount > 0 { filed.push(Portion { days, amount }) }
      unused[at] -= amount
    }

    // Filing frees no cent, so the same group has nothing new to assign.
    expect together(left_of(amounts, stretches, filed)) == unused
    expect most_over(amounts, filed) < (5 * amounts.size + 1) * cent
  }
}
