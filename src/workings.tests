import ./builders { company, date, holds }
import ./group { Rules }

test "a stake that's a hair over the threshold meets it, though it's shown rounded down" {
  // A's stake in C is 50.0000005%.
  input = Group {
    rules: Rules { ownership: :more_than(50) },
    companies: [company("A"), company("B"), company("C")],
    holdings: [holds("A", 50, "B"), holds("A", 50, "C"), holds("B", 0.000001, "C")],
  }

  expect stakes_on(input, date("2025-01-01"))
    .has(StakeRow { owner: "A", company: "C", percent: 50, meets_threshold: true })
  expect qualifying_pairs(input).map(row => "{row.one} {row.other}") == ["A C"]
}
