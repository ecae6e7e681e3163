import random
import time { Date }
import ./builders { company, date, group_of, holds }
import ./group { Holding }
import ./money { Percentage }

const names: List<Text> = ["A", "B", "C", "D"]

fn stakes_of_a(holdings: [Holding]) -> List<Fraction> {
  register = Register.on(
    group_of(names.map(name => company(name)), holdings),
    date("2024-06-30").day_number(),
  )
  stakes = register.stakes_of(0)
  List.filled_by(names.size, id => stakes.get(id) else Fraction.zero())
}

fn percents(holdings: [Holding]) -> Text {
  stakes_of_a(holdings)
    .map(stake => Text(stake.to_percent().text().without_trailing_zeros()))
    .join(" ")
}

test "shares multiply along a chain, and chains add up" {
  expect percents([holds("A", 80, "B"), holds("B", 80, "C")]) == "100 80 64 0"
  expect percents([holds("D", 50, "B"), holds("A", 80, "D"), holds("A", 35, "B")]) == "100 75 0 80"
}

test "a holding counts on its first and last days, and on no others" {
  expect percents([
    holds("A", 10, "B", "2024-06-30"),
    holds("A", 20, "B", to: "2024-06-30"),
    holds("A", 90, "C", "2024-07-01"),
    holds("A", 90, "D", to: "2024-06-29"),
  ]) == "100 30 0 0"
}

test "a cross-holding can bring a stake exactly to the threshold" {
  // 60% / (1 - 20%), which no finite number of trips round the ring would reach.
  stake = stakes_of_a([holds("A", 60, "B"), holds("B", 100, "C"), holds("C", 20, "B")])[1]
  expect meets(stake, :at_least(75)) and not meets(stake, :more_than(75))
}

test "a stake that's a hair short isn't rounded up" {
  stake = stakes_of_a([holds("A", 86.602540, "B"), holds("B", 86.602540, "C")])[2]
  expect stake.to_percent() == 74.999999 and not meets(stake, :at_least(75))
}

test "shares held in the owner don't raise its stakes" {
  expect percents([holds("A", 70, "B"), holds("B", 50, "A")]) == "100 70 0 0"
  expect percents([holds("A", 100, "B"), holds("B", 100, "A")]) == "100 100 0 0"
}

test "a company's own shares are left out of its total" {
  expect percents([holds("A", 72, "B"), holds("B", 10, "B")]) == "100 80 0 0"
}

test "nobody else has a stake in a ring that owns all of itself" {
  expect percents([holds("A", 0, "B"), holds("B", 100, "C"), holds("C", 100, "B")]) == "100 0 0 0"
}

type Member = Int where 0 <= it <= 3
type Tenths = Int where 0 <= it <= 10

test "stakes are the limit of following ever longer chains" (
  drawn: List<(Member, Member, Tenths)>,
) {
  var holdings = List<Holding>(), tenths_held = [[0; 4]; 4]
  for at, (owner, held, wanted) in drawn {
    tenths = min(wanted, 10 - tenths_held[held].sum())
    tenths_held[held][owner] += tenths
    lot = holds(names[owner], Percentage(tenths * 10), names[held])
    holdings.push(Holding { ..lot, from: Date.from_day_number(at) })
  }

  var expected = [1.0, 0.0, 0.0, 0.0]
  for _ in 0..30_000 {
    for held in 1..4 {
      var stake = 0.0
      for owner in 0..4 {
        stake += expected[owner] * F64(tenths_held[held][owner]) / 10.0
      }

      expected[held] = stake
    }
  }

  for id, stake in stakes_of_a(holdings) {
    expect (F64(stake.to_percent()) - 100.0 * expected[id]).abs() < 0.000002
  }
}

// Returns eight companies that hold each other in round shares, which can add up to a threshold,
// and in tiny ones, which can miss it by less than any bounds show.
fn draw_register(edit rng: random.Rng) -> Register {
  shares: List<Percent> = [0.000001, 0.000001, 20, 25, 33.333333, 50, 60, 99.999999, 100]
  var links = List<Link>()
  for held in 0..8 {
    var left = Percent(100)
    for _ in 0..3 {
      percent = min(left, shares[rng.below(shares.size)])
      links.push(Link { owner: rng.below(8), company: held, percent, days: days.all_time })
      left -= percent
    }
  }

  Register.of(8, links)
}

test "a stake is shown and judged as its exact fraction is, however near the threshold" (
  seed: u64,
) {
  var rng = random.new(seed)
  register = draw_register(edit rng)
  for owner in 0..8 {
    exact = register.stakes_of(owner)
    expect register.percents_of(owner).keys().sorted() == exact.keys().sorted()
    for held, stake in exact {
      shown = stake.to_percent()
      expect register.percents_of(owner)[held] == shown

      var nearest: List<Threshold> = [:more_than(shown)]
      if shown > 0 { nearest.push(:at_least(shown)) }
      if shown < 100 { nearest.push(:at_least(shown + 0.000001)) }
      for threshold in nearest {
        expect register.meets_threshold(owner, threshold)[held] == meets(stake, threshold)
      }
    }
  }
}
