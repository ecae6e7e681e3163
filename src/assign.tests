import random
import ./builders { closed, company, group_of, holds, loss_of, period, under_p, usual_rules, year }
import ./drawn
import ./filing
import ./group { Company, Holding, ProfitCap, Rules }
import ./outcomes { outcome }

// Returns who uses each loss, as in "S 2024 > P 2025: 10.00". A period is named by the year it
// ends.
fn uses_of(companies: [Company], holdings: [Holding], rules: Rules = usual_rules) -> List<Text> {
  book = best_ledger(group_of(companies, holdings, rules))
  var totals = Map<Text, Money>()
  for relief in book.new_reliefs {
    (loss, profit) = (book.accounts.losses[relief.loss], book.accounts.profits[relief.profit])
    from = "{companies[loss.company].name} {loss.days.to().year}"
    to = "{companies[profit.company].name} {profit.days.to().year}"
    totals.get_or_insert("{from} > {to}", 0) += relief.amount
  }

  totals.map((pair, amount) => "{pair}: {amount}").sorted()
}

const p_owns_both = [holds("P", 100, "S"), holds("P", 100, "T")]

test "mismatched periods share only the smaller of their overlapping parts" {
  loser = company("S", [year(2025, -365)])

  // April to December is 275 days.
  for (profit, used) in [(Money(3650), "275.00"), (Money(73), "55.00")] {
    parent = company("P", [period("2025-04-01", "2026-03-31", profit)])
    expect uses_of([parent, loser], [holds("P", 75, "S")]) == ["S 2025 > P 2026: {used}"]
  }
}

test "two companies that join late can't both relieve the same days" {
  companies = [
    company("P", [year(2025, 365)]),
    company("S", [year(2025, -999)]),
    company("T", [year(2025, -999)]),
  ]
  holdings = [holds("P", 100, "S", "2025-12-01"), holds("P", 100, "T", "2025-12-01")]
  expect uses_of(companies, holdings) == ["S 2025 > P 2025: 31.00"]
}

test "a loss goes to the highest rate, and the one that expires first is used first" {
  expect uses_of(
    [
      company("P", [year(2025, 80, 19)]),
      company("S", [year(2025, -100)]),
      company("T", [year(2025, 80, 30)]),
    ],
    p_owns_both,
  ) == ["S 2025 > P 2025: 20.00", "S 2025 > T 2025: 80.00"]

  old_loss = company("S", [year(2025, 0)], [loss_of(2020, 70)])
  expiring = company("T", [year(2025, 0)], [loss_of(2023, 70, "2026-12-31")])
  expect uses_of([company("P", [year(2025, 100)]), old_loss, expiring], p_owns_both)
    == ["S 2020 > P 2025: 30.00", "T 2023 > P 2025: 70.00"]
}

test "a loss waits for a higher rate, unless it would expire first" {
  companies = [
    company("P", [year(2025, 100_000, 19), year(2026, 100_000)]),
    company("S", [year(2025, -100_000), year(2026, 0)]),
  ]

  expect outcome(under_p(companies)) == [
    "S 2025 gives P 2026 100000.00",
    "P pays S 25000.00",
    "P 2025 is taxed on 100000.00 of 100000.00",
  ]

  expect outcome(under_p(companies, Rules { ..usual_rules, carry_forward_years: 0 })) == [
    "S 2025 gives P 2025 100000.00",
    "P pays S 19000.00",
    "P 2026 is taxed on 100000.00 of 100000.00",
  ]
}

test "a loss that could go anywhere leaves room for one that can't" {
  // Only neighbors in this chain qualify, so U's loss can only go to T.
  holdings = [holds("P", 80, "S"), holds("S", 80, "T"), holds("T", 80, "U")]
  companies = [
    company("P", [year(2025, 100, 20)]),
    company("S", [year(2025, -100)]),
    company("T", [year(2025, 100, 30)]),
    company("U", [year(2025, -100)]),
  ]

  expect uses_of(companies, holdings) == ["S 2025 > P 2025: 100.00", "U 2025 > T 2025: 100.00"]
}

test "nothing is transferred if the company's own profit is as good" {
  companies = [
    company("P", [year(2025, 100)]),
    company("S", [year(2025, 100)], [loss_of(2024, 120)]),
  ]
  expect uses_of(companies, [holds("P", 100, "S")])
    == ["S 2024 > P 2025: 20.00", "S 2024 > S 2025: 100.00"]
}

test "a loss that expires during a period only relieves the days until then" {
  alone = company("S", [year(2025, 365)], [loss_of(2020, 999, "2025-01-31")])
  expect uses_of([alone], []) == ["S 2020 > S 2025: 31.00"]
}

test "the rules say whether a buyer can use the losses from before it bought" {
  companies = [company("P", [year(2026, 999)]), company("S", [year(2025, -365), year(2026, 0)])]
  holdings = [holds("P", 100, "S", "2025-12-01")]
  expect uses_of(companies, holdings) == ["S 2025 > P 2026: 31.00"]
  expect uses_of(companies, holdings, Rules { ..usual_rules, carried_losses: :any_group })
    == ["S 2025 > P 2026: 365.00"]
  expect uses_of(companies, holdings, Rules { ..usual_rules, carried_losses: :not_shared })
    .is_empty()
}

test "a capped profit stays partly taxable" {
  rules = Rules { ..usual_rules, profit_cap: ProfitCap { yearly_allowance: 100, percent: 60 } }
  companies = [company("P", [year(2025, 300)]), company("S", [year(2025, -999)])]
  expect uses_of(companies, [holds("P", 100, "S")], rules) == ["S 2025 > P 2025: 220.00"]
}

test "a company's loss moves to another of its own profits, if that spares a transfer" {
  companies = [
    company("P", [year(2024, 100, 20), year(2025, 100, 30)], [loss_of(2022, 100)]),
    company("S", [year(2024, 100, 20), year(2025, 0, 30)], [loss_of(2023, 100)]),
  ]

  expect uses_of(companies, [holds("P", 100, "S")])
    == ["P 2022 > P 2025: 100.00", "S 2023 > S 2024: 100.00"]
}

test "a closed period's profit gets no relief, but its loss can still be used" {
  companies = [
    company("P", [closed(year(2025, 100, 30)), year(2026, 60)]),
    company("S", [closed(year(2025, -100)), closed(year(2026, 0))]),
  ]

  expect uses_of(companies, [holds("P", 100, "S")]) == ["S 2025 > P 2026: 60.00"]
}

// Returns a cent of each own use that ties with a transfer, whether or not the rules allow it.
fn own_uses_like(accounts: Accounts, transfer: NewRelief) -> List<NewRelief> {
  (given, relieved) = (accounts.losses[transfer.loss], accounts.profits[transfer.profit])
  var own_uses = List<NewRelief>()
  for at, stretch in accounts.stretches {
    for id, own in accounts.profits {
      ties = own.tax_rate == relieved.tax_rate and own.days.last == relieved.days.last
      if ties and own.company == given.company and own.days.covers(stretch) {
        own_uses.push(NewRelief { ..transfer, profit: id, earned: at, amount: 0.01 })
      }
    }

    for id, own in accounts.losses {
      ties = own.lapses == given.lapses
        and own.expires == given.expires
        and own.days.last == given.days.last
      if ties and own.company == relieved.company and own.days.covers(stretch) {
        own_uses.push(NewRelief { ..transfer, loss: id, arose: at, amount: 0.01 })
      }
    }
  }

  own_uses
}

// Whether a ledger accepts all of the reliefs, with `other` in place of part of one of them.
fn could_replace(
  take book: Ledger,
  take reliefs: List<NewRelief>,
  at: Int,
  other: NewRelief,
) -> Bool {
  reliefs[at].amount -= other.amount
  for relief in reliefs + [other] {
    book.post(relief) catch _ { return false }
  }

  true
}

test "own use can't replace even a cent of a new transfer that it ties with" (seed: u64) {
  var rng = random.new(seed)
  for _ in 0..20 {
    var input = match rng.below(5) {
      0 => drawn.draw_group_with_odd_cents(edit rng)
      1 => drawn.draw_group_with_ties(edit rng)
      else => drawn.draw_group_with_one_rate(edit rng)
    }

    if rng.below(4) == 0 {
      input.filed = filing.entries_of(input).filter(_ => rng.below(4) == 0)
    }

    if rng.below(4) == 0 { drawn.keep_some_taxable(edit rng, edit input) }
    if rng.below(4) == 0 { drawn.close_some_periods(edit rng, edit input) }

    (unassigned, best) = (Ledger.of(input.checked()), best_ledger(input.checked()))
    accounts = best.accounts
    for at, relief in best.new_reliefs {
      if accounts.losses[relief.loss].company == accounts.profits[relief.profit].company {
        continue
      }

      own_uses = own_uses_like(accounts, relief)
      expect own_uses.filter(own => could_replace(unassigned, best.new_reliefs, at, own)) == []
    }
  }
}
