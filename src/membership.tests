import ./builders { company, group_of, holds, span }
import ./group { Holding, Rules, Threshold }

const since_2000 = span("2000-01-01", "9999-12-31")

// Returns the days when A and B qualified.
fn days_together(holdings: [Holding], threshold: Threshold = :at_least(75)) -> List<Span> {
  companies = ["A", "B", "P", "Q"].map(name => company(name))
  membership = Membership.of(group_of(companies, holdings, Rules { ownership: threshold }))
  expect membership.qualifying_days(0, 1) == membership.qualifying_days(1, 0)
  membership.qualifying_days(0, 1)
}

test "a stake at the threshold is enough, unless the rule says more than" {
  expect days_together([holds("A", 75, "B")]) == [since_2000]
  expect days_together([holds("A", 74.999999, "B")]).is_empty()
  expect days_together([holds("A", 50, "B")], :more_than(50)).is_empty()
  expect days_together([holds("A", 50.000001, "B")], :more_than(50)) == [since_2000]
}

test "sisters qualify while their parent holds both" {
  expect days_together([holds("P", 80, "A", "2024-03-01"), holds("P", 80, "B", to: "2024-08-31")])
    == [span("2024-03-01", "2024-08-31")]
}

test "qualifying with the same company isn't enough" {
  expect days_together([holds("A", 80, "P"), holds("P", 80, "B")]).is_empty()
}

test "sisters that are sold together go on qualifying" {
  expect days_together([
    holds("P", 100, "A", to: "2024-06-30"),
    holds("P", 100, "B", to: "2024-06-30"),
    holds("Q", 100, "A", "2024-07-01"),
    holds("Q", 100, "B", "2024-07-01"),
  ]) == [since_2000]
}

test "one day below the threshold, higher up the chain, leaves a gap" {
  expect days_together([
    holds("P", 100, "B"),
    holds("A", 70, "P"),
    holds("A", 5, "P", to: "2024-02-28"),
    holds("A", 5, "P", "2024-03-01"),
  ]) == [span("2000-01-01", "2024-02-28"), span("2024-03-01", "9999-12-31")]
}
