// The workings behind a schedule, by names and dates: who owned what, and who qualified when.
import json { Json }
import time { Date }
import ./filed { accounts_and_filed }
import ./group { CheckedGroup, Dates, Group, Problem }
import ./membership { Membership }
import ./money { Percent }
import ./ownership { Register }

// `percent` is the direct and indirect stake, rounded down. The threshold is tested before that.
pub data StakeRow { owner: Text, company: Text, percent: Percent, meets_threshold: Bool }
pub data PairRow { one: Text, other: Text, days: List<Dates> }

pub StakeRow is Json
pub PairRow is Json

// Refuses the same groups as a schedule does.
fn accepted(input: Group) -> CheckedGroup fails Problem {
  checked = input.checked()
  if not checked.filed.is_empty() { _ = accounts_and_filed(checked) }
  checked
}

pub fn stakes_on(input: Group, date: Date) -> List<StakeRow> fails Problem {
  register = Register.on(accepted(input), date.day_number())
  var rows = List<StakeRow>()
  for id, owner in input.companies {
    percents = register.percents_of(id)
    meets = register.meets_threshold(id, input.rules.ownership)
    for held in percents.keys().sorted() {
      if held == id { continue }
      rows.push(StakeRow {
        owner: owner.name,
        company: input.companies[held].name,
        percent: percents[held],
        meets_threshold: meets[held],
      })
    }
  }

  rows
}

// Lists each pair of companies that ever qualified, once.
pub fn qualifying_pairs(input: Group) -> List<PairRow> fails Problem {
  members = Membership.of(accepted(input))
  var rows = List<PairRow>()
  for id, one in input.companies {
    for other in id + 1..input.companies.size {
      spans = members.qualifying_days(id, other)
      if spans.is_empty() { continue }
      rows.push(PairRow {
        one: one.name,
        other: input.companies[other].name,
        days: spans.map(Dates.of),
      })
    }
  }

  rows
}
