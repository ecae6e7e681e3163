// Tests periods that keep some profit taxable.
import random
import ./builders { company, filed, keeping, loss_of, under_p, usual_rules, year }
import ./drawn
import ./filing
import ./group { Group, ProfitCap, Rules }
import ./money { Amount, Money }
import ./outcomes { outcome }
import ./report { Report }

const loser = company("S", [year(2025, -100_000)])

fn p_keeps(amount: Amount, rules: Rules = usual_rules) -> List<Group> {
  under_p([company("P", [keeping(amount, year(2025, 100_000))]), loser], rules)
}

test "a period keeps some profit taxable, and the loss that's freed is carried" {
  expect outcome(p_keeps(30_000)) == [
    "S 2025 gives P 2025 70000.00",
    "P pays S 17500.00",
    "S carries 30000.00 of 2025-01-01 to 2025-12-31",
    "P 2025 is taxed on 30000.00 of 100000.00",
  ]

  for input in p_keeps(30_000) {
    expect filing.entries_of(input) == [filed("S", 2025, "P", "2025-01-01", "2025-12-31", 70_000)]
  }
}

test "the loss that's freed goes to another profit" {
  inputs = under_p([
    company("P", [keeping(30_000, year(2025, 100_000))]),
    company("A", [year(2025, 50_000, 19)]),
    loser,
  ])

  expect outcome(inputs) == [
    "S 2025 gives A 2025 30000.00",
    "S 2025 gives P 2025 70000.00",
    "A pays S 5700.00",
    "P pays S 17500.00",
    "A 2025 is taxed on 20000.00 of 50000.00",
    "P 2025 is taxed on 30000.00 of 100000.00",
  ]

  for input in inputs { expect Report.of(input).tax_saved == 23_200 }
}

fn bought_in_october(kept: Amount) -> List<Group> {
  parent = company("P", [keeping(kept, year(2025, 365_000))])
  under_p([parent, company("S", [year(2025, -365_000)])], bought_in_october: "S")
}

test "what's kept isn't spread over days" {
  expect outcome(bought_in_october(100_000)) == outcome(bought_in_october(0))
  expect outcome(bought_in_october(100_000)).has("S 2025 gives P 2025 92000.00")
  expect outcome(bought_in_october(300_000)) == [
    "S 2025 gives P 2025 65000.00",
    "P pays S 16250.00",
    "S carries 27000.00 of 2025-10-01 to 2025-12-31",
    "S carries 273000.00 of 2025-01-01 to 2025-09-30",
    "P 2025 is taxed on 300000.00 of 365000.00",
  ]
}

const half_cap = Rules { ..usual_rules, profit_cap: ProfitCap { percent: 50 } }

test "the cap is of the whole profit, and whichever leaves more taxable applies" {
  expect outcome(p_keeps(30_000, half_cap)).has("S 2025 gives P 2025 50000.00")
  expect outcome(p_keeps(60_000.01, half_cap)) == [
    "S 2025 gives P 2025 39999.99",
    "P pays S 9999.99",
    "S carries 60000.01 of 2025-01-01 to 2025-12-31",
    "P 2025 is taxed on 60000.01 of 100000.00",
  ]
}

test "`keep_taxable` limits own use too, though a loss then expires" {
  expect outcome(under_p([
    company("P", [keeping(40_000, year(2025, 100_000))], [loss_of(2024, 80_000, "2025-12-31")]),
    company("S", [year(2025, -50_000)]),
  ]))
    == [
      "P 2024 gives P 2025 60000.00",
      "P 2024 lets 20000.00 expire",
      "S carries 50000.00 of 2025-01-01 to 2025-12-31",
      "P 2025 is taxed on 40000.00 of 100000.00",
    ]
}

test "a period that keeps all of its profit, or more, gets no relief" {
  kept = each(Money(70_000), 50_000, Money.units(Int.max_value()))
  expect outcome(under_p([
    company("P", [keeping(kept, year(2025, 50_000)), year(2026, 50_000)]),
    company("S", [year(2025, -100_000), year(2026, 0)]),
  ]))
    == [
      "S 2025 gives P 2026 50000.00",
      "P pays S 12500.00",
      "S carries 50000.00 of 2025-01-01 to 2025-12-31",
      "P 2025 is taxed on 50000.00 of 50000.00",
    ]
}

test "`keep_taxable` does nothing on a loss or a result of 0, or if it's 0" {
  expect outcome(under_p([
    company("P", [keeping(30_000, year(2025, 100_000))]),
    company("S", [keeping(10_000, year(2025, -100_000)), keeping(10_000, year(2026, 0))]),
  ])) == outcome(p_keeps(30_000))
  expect outcome(p_keeps(0)) == ["S 2025 gives P 2025 100000.00", "P pays S 25000.00"]
}

fn with_filed(amount: Money, inputs: [Group]) -> List<Group> {
  entry = filed("S", 2025, "P", "2025-01-01", "2025-12-31", amount)
  inputs.map(input => Group { ..input, filed: [entry] })
}

test "filed relief counts first, and new relief only takes the rest of what isn't kept" {
  (amount, due) = each((Money(50_000), Money(5000)), (69_999.99, 0.01), (70_000, 0))
  expect outcome(with_filed(amount, p_keeps(30_000))) == [
    "S 2025 gives P 2025 70000.00, {amount} filed",
    "P pays S 17500.00, {due} due",
    "S carries 30000.00 of 2025-01-01 to 2025-12-31",
    "P 2025 is taxed on 30000.00 of 100000.00",
  ]
}

test "filed relief stays though it leaves less than is kept, and nothing is added to it" {
  kept = each(Money(20_000.01), 100_000, Money.units(Int.max_value()))
  inputs = with_filed(80_000, p_keeps(kept))
  expect outcome(inputs) == [
    "S 2025 gives P 2025 80000.00, 80000.00 filed",
    "P pays S 20000.00, 0.00 due",
    "S carries 20000.00 of 2025-01-01 to 2025-12-31",
    "P 2025 is taxed on 20000.00 of 100000.00",
  ]

  for input in inputs { expect filing.entries_of(input) == input.filed }
}

test "filed relief is still refused by how far it's over the cap" {
  expect Report.of(with_filed(50_000.01, p_keeps(90_000, half_cap))[0]) fails :over_filed(
    "P",
    :cap,
    _,
    0.01,
  )
}

test "keeping just what was taxable anyway costs no profit any relief" (seed: u64) {
  var rng = random.new(seed)
  for _ in 0..5 {
    var input = drawn.draw_group_with_odd_cents(edit rng)
    before = Report.of(input)
    for edit member in input.companies {
      for edit period in member.periods {
        row = before.profits.first_where(
          row => row.company == member.name and row.period.to == period.to
        ) else continue
        period.keep_taxable = row.taxable
      }
    }

    expect Report.of(input).profits == before.profits
  }
}
