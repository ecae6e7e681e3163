// Tests `carried_parts`, and a later run that brings them forward in place of their periods.
import random { Rng }
import time { Date }
import ./drawn { draw_group, draw_group_with_odd_cents, several }
import ./group { Group }
import ./model/best { Model }
import ./model/world { World, cent, id_of }
import ./money { Money }
import ./report { Report }

fn draw_period_end(edit rng: Rng, input: Group) -> Date {
  ends = input.companies.flat_map(company => company.periods.map(period => period.to))
  ends[rng.below(ends.size)]
}

// Runs the periods that have ended by `cutoff`, and then the others with what those carry.
fn run_twice(input: Group, cutoff: Date) -> (Report, Report) {
  var until_cutoff = copy input, after_cutoff = copy input
  for edit company in until_cutoff.companies {
    company.periods.retain(period => period.to <= cutoff)
  }

  first = Report.of(until_cutoff)

  for edit company in after_cutoff.companies {
    company.periods.retain(period => period.to > cutoff)
    company.brought_forward =
      first.losses.filter(row => row.company == company.name).flat_map(row => row.carried_parts)
  }

  (first, Report.of(after_cutoff))
}

fn used(report: Report) -> Money { report.losses.sum(row => row.used) }
fn expired(report: Report) -> Money { report.losses.sum(row => row.expired) }
fn carried(report: Report) -> Money { report.losses.sum(row => row.carried) }

test "a part keeps its loss's expiry, and holds no more than arose on its days" (seed: u64) {
  for input in several(5, seed, draw_group_with_odd_cents) {
    for row in Report.of(input).losses {
      var days_left = row.period.from.through(row.period.to)
      day_count = days_left.size
      for part in row.carried_parts {
        days = part.from.through(part.to)
        expect days.all(day => days_left.has(day))
        days_left.retain(day => day > part.to)

        expect part.expires == row.expires and part.amount > 0
        expect (part.amount.units - 1) * day_count < row.loss.units * days.size
      }
    }
  }
}

test "the same companies qualified on all the days of a part, where that matters" (seed: u64) {
  var rng = random.new(seed)
  for _ in 0..5 {
    var input = draw_group_with_odd_cents(edit rng)
    input.rules.carried_losses = :same_group
    world = World.of(input)
    for row in Report.of(input).losses {
      id = id_of(row.company)
      for part in row.carried_parts {
        for day in part.from.day_number()..=part.to.day_number() {
          for other in 0..4 {
            expect world.are_grouped(id, other, day)
              == world.are_grouped(id, other, part.to.day_number())
          }
        }
      }
    }
  }
}

test "two runs use no loss twice, and gain no relief that one run couldn't give" (seed: u64) {
  var rng = random.new(seed)
  for _ in 0..5 {
    input = draw_group(edit rng)
    (first, second) = run_twice(input, draw_period_end(edit rng, input))
    whole = Report.of(input)
    expect used(first) + expired(first) + used(second) + expired(second) + carried(second)
      == whole.losses.sum(row => row.loss)
    expect (used(first) + used(second)).units * cent <= Model.of(input).most_used()
  }
}

test "if the first run had no profit to relieve, two runs do just as well as one" (seed: u64) {
  var rng = random.new(seed)
  for _ in 0..5 {
    var input = draw_group(edit rng)
    cutoff = draw_period_end(edit rng, input)
    for edit company in input.companies {
      // A period that's in the second run can't share its days with one in the first.
      company.periods.retain(period => not (period.from <= cutoff < period.to))
      for edit period in company.periods {
        if period.to <= cutoff { period.result = -period.result.abs() }
      }
    }

    (first, second) = run_twice(input, cutoff)
    whole = Report.of(input)
    expect used(second) == used(whole)
    expect expired(first) + expired(second) == expired(whole)
  }
}
