// Compares drawn groups' answers with those of the slow model in model/, which goes a day at a time
// and shares no code with the library.
import random { Rng }
import ./builders
import ./drawn {
  draw_group, draw_group_with_odd_cents, draw_group_with_one_rate, draw_group_with_ties, several,
}
import ./filing
import ./group { Group }
import ./model/best { Model, Spread }
import ./model/entries { days_relieved, days_taken, most_over }
import ./model/world { World, cent, date }
import ./money { Money }
import ./report { Report }
import ./schedule { Schedule }
import ./workings

fn expect_best_totals(input: Group, spread: Spread) {
  model = Model.of(input, spread)
  expect model.totals_of(Report.of(input)) == model.best_totals()
}

fn expect_best_totals_and_ties(input: Group) {
  (model, report) = (Model.of(input, :by_stretch), Report.of(input))
  expect model.totals_of(report) == model.best_totals()
  expect model.ties_of(report) == model.best_ties(Schedule.of(input.checked()))
}

test "a schedule saves the most tax, lets the least expire, and keeps to the order" (seed: u64) {
  for input in several(5, seed, draw_group) { expect_best_totals(input, :exactly) }
}

test "with odd cents, a schedule is the best that the rounded shares allow" (seed: u64) {
  for input in several(5, seed, draw_group_with_odd_cents) {
    expect_best_totals(input, :by_stretch)
  }
}

test "once own use is settled, ties go by name, and cost no tax" (seed: u64) {
  inputs = several(3, seed, draw_group_with_ties) + several(3, seed, draw_group_with_odd_cents)
  for input in inputs { expect_best_totals_and_ties(input) }
}

test "ties still go by name where own use often ties with a transfer" (seed: u64) {
  for input in several(10, seed, draw_group_with_one_rate) { expect_best_totals_and_ties(input) }
}

fn draw_group_with_closed_periods(edit rng: Rng) -> Group {
  var input = draw_group(edit rng)
  drawn.close_some_periods(edit rng, edit input)
  input
}

test "with some periods closed, a schedule is the best for the others" (seed: u64) {
  for input in several(3, seed, draw_group_with_closed_periods) {
    expect_best_totals(input, :exactly)
  }
}

test "with some profit kept taxable, a schedule is the best for the rest, ties and all" (
  seed: u64,
) {
  var rng = random.new(seed)
  var inputs = several(3, seed, draw_group_with_ties) + several(3, seed, draw_group_with_odd_cents)
  for edit input in inputs {
    drawn.keep_some_taxable(edit rng, edit input)
    expect_best_totals_and_ties(input)
  }
}

// Rounding a running total moves less than a cent from one stretch to the next, and that can't cost
// or gain more than what was moved. So where nothing is rounded, this allows no difference.
test "a schedule misses the best with exact shares by no more than was rounded off" (seed: u64) {
  for input in several(5, seed, draw_group_with_odd_cents) {
    model = Model.of(input, :exactly)
    (best, actual) = (model.best_totals(), model.totals_of(Report.of(input)))
    rounded_off = Model.of(input, :by_stretch).rounded_off
    top_rate = model.profit_ranks.map((_, rank) => 100 - rank.percent_after_tax).max() else 0
    expect (actual.used.values().sum() - best.used.values().sum()).abs() <= rounded_off
    expect (actual.expired - best.expired).abs() <= rounded_off
    expect (actual.tax_saved - best.tax_saved).abs() <= rounded_off * top_rate
  }
}

// With the same periods and rates in every company, their profits tie.
fn draw_group_in_step(edit rng: Rng) -> Group {
  var input = draw_group(edit rng)
  for edit company in input.companies {
    company.periods = [
      builders.period("2024-01-03", "2024-01-08", Money.units(60 * rng.below(3)), 20),
      builders.period("2024-01-09", "2024-01-14", Money.units(60 * rng.below(3)), 30),
    ]
  }

  input
}

test "nothing is transferred if the companies' own losses do as well" (seed: u64) {
  for input in several(5, seed, draw_group_in_step) {
    alone = Model.of(input, allows_transfers: false).best_totals()
    expect Report.of(input).transfers.is_empty() == (alone == Model.of(input).best_totals())
  }
}

test "the model agrees that both companies qualified on each day of a relief" (seed: u64) {
  var rng = random.new(seed)
  input = draw_group(edit rng)
  (plan, world) = (Schedule.of(input.checked()), World.of(input))
  for relief in plan.reliefs {
    (from, to) = (plan.losses[relief.loss].loss.company, plan.profits[relief.profit].profit.company)
    expect relief.amount > 0 and not relief.days.is_empty()
    for span in relief.days {
      for day in span.first..=span.last { expect world.are_grouped(from, to, day) }
    }
  }
}

test "the parts that are carried add up, even when amounts don't divide by their days" (seed: u64) {
  var rng = random.new(seed)
  input = draw_group_with_odd_cents(edit rng)
  for outcome in Schedule.of(input.checked()).losses {
    expect outcome.carried_parts.sum(part => part.amount) == outcome.carried
  }
}

test "the workings show the pairs and the stakes that the model finds" (seed: u64) {
  var rng = random.new(seed)
  input = draw_group(edit rng)
  (world, pairs) = (World.of(input), workings.qualifying_pairs(input))
  for day, control in world.control {
    stakes = workings.stakes_on(input, date(day))
    for one in 0..4 {
      for other in 0..4 {
        expect (one != other and control[one][other]) == stakes.any(
          row => row.owner == "{one}" and row.company == "{other}" and row.meets_threshold
        )

        expect (one < other and world.are_grouped(one, other, day)) == pairs.any(row => {
          row.one == "{one}"
            and row.other == "{other}"
            and row.days.any(run => run.from <= date(day) <= run.to)
        })
      }
    }
  }
}

test "entries are refused just when the model finds a broken rule or too much" (seed: u64) {
  var rng = random.new(seed)
  var input = draw_group_with_odd_cents(edit rng)
  world = World.of(input)
  for _ in 0..100 {
    entry = drawn.draw_entry(edit rng, input) else continue
    input.filed.push(entry)
    is_accepted = (Report.of(input).tax_saved >= 0) catch _ { false }
    over = most_over(world, input.filed) else (6 * cent)
    expect if is_accepted { over < 6 * cent } else { over > 5 * cent }
    if not is_accepted { _ = input.filed.pop() }
  }

  // New relief keeps to the same rules, and to the same bound.
  expect most_over(world, filing.entries_of(input)) is some(over) and over < 6 * cent
}

test "a schedule is the best for what its entries leave" (seed: u64) {
  keeps_some = each(false, true)
  var rng = random.new(seed)
  for _ in 0..3 {
    var input = draw_group_with_closed_periods(edit rng)
    if keeps_some { drawn.keep_some_taxable(edit rng, edit input) }
    world = World.of(input)
    for _ in 0..60 {
      var entry = drawn.draw_entry(edit rng, input) else continue

      // With whole cents a day on both sides, nothing is rounded.
      (one, other) = (days_relieved(entry).size, days_taken(entry).size)
      entry.amount = Money.units(one * other / one.gcd(other) * (1 + rng.below(2)))
      if most_over(world, input.filed + [entry]) == 0 { input.filed.push(entry) }
    }

    expect_best_totals(input, :exactly)
  }
}
