import ./builders { company, date, dates, holds, under_p, usual_rules, year }
import ./group { Rules, Threshold }
import ./outcomes { outcome }
import ./report { Report }

test "a pair names first the company that was listed first" {
  inputs = under_p([company("P", [year(2025, 100_000)]), company("S", [year(2025, -100_000)])])
  expect outcome(inputs) == ["S 2025 gives P 2025 100000.00", "P pays S 25000.00"]
  for input in inputs {
    (one, other) = (input.companies[0].name, input.companies[1].name)
    expect qualifying_pairs(input)
      == [PairRow { one, other, days: [dates("2010-01-01", "9999-12-31")] }]
  }
}

test "a company that's sold pairs with each owner in turn, and they don't with each other" {
  input = Group {
    rules: usual_rules,
    companies: [
      company("P", [year(2025, 365_000)]),
      company("Q", [year(2025, 73_000)]),
      company("S", [year(2025, -365_000)]),
    ],
    holdings: [
      holds("P", 100, "S", "2010-01-01", "2025-06-30"),
      holds("Q", 100, "S", "2025-07-01"),
    ],
  }

  expect qualifying_pairs(input).map(row => "{row.one} {row.other}") == ["P S", "Q S"]
  expect outcome([input]) == [
    "S 2025 gives P 2025 181000.00",
    "S 2025 gives Q 2025 36800.00",
    "P pays S 45250.00",
    "Q pays S 9200.00",
    "S carries 147200.00 of 2025-07-01 to 2025-12-31",
    "P 2025 is taxed on 184000.00 of 365000.00",
    "Q 2025 is taxed on 36200.00 of 73000.00",
  ]
}

test "a stake that's a hair over the threshold meets it, though it's shown rounded down" {
  // A's stake in C is 50.0000005%.
  input = Group {
    rules: Rules { ownership: :more_than(50) },
    companies: [company("A"), company("B"), company("C")],
    holdings: [holds("A", 50, "B"), holds("A", 50, "C"), holds("B", 0.000001, "C")],
  }

  expect stakes_on(input, date("2025-01-01"))
    .has(StakeRow { owner: "A", company: "C", percent: 50, meets_threshold: true })
  expect qualifying_pairs(input).map(row => "{row.one} {row.other}") == ["A C"]
}

// P holds 60% of each of C1 to C79, apart from the first, and each of those holds 20% of the next.
fn long_ring(ownership: Threshold, share_of_first: Percent) -> Group {
  var input = Group {
    rules: Rules { ownership },
    companies: [company("P", [year(2025, 100_000)])],
    holdings: [],
  }

  for number in 1..=79 {
    name = "C{number}"
    input.companies.push(
      if number == 40 { company(name, [year(2025, -100_000)]) } else { company(name) }
    )
    input.holdings.push(holds("P", if number == 1 { share_of_first } else { 60 }, name))
    input.holdings.push(holds(name, 20, "C{number % 79 + 1}"))
  }

  input
}

test "a stake that's at the threshold, or off it in the 34th decimal place, is decided exactly" {
  (threshold, share_of_first, percent, meets_threshold) = each(
    (Threshold.at_least(75), Percent(60), Percent(75), true),
    (Threshold.more_than(75), Percent(60), Percent(75), false),
    (Threshold.at_least(75), Percent(59.999999), Percent(74.999999), false),
    (Threshold.more_than(75), Percent(60.000001), Percent(75), true),
  )

  input = long_ring(threshold, share_of_first)
  expect stakes_on(input, date("2025-01-01"))
    .has(StakeRow { owner: "P", company: "C40", percent, meets_threshold })
  given = Report.of(input).transfers
    .map(row => "{row.loss_company} gives {row.profit_company} {row.amount}")
  expect given.join("; ") == if meets_threshold { "C40 gives P 100000.00" } else { "" }
}
