test "the odd cent falls on the last day, and days outside the period get nothing" {
  period = Span { first: 1, last: 3 }
  shares = [0, 1, 2, 3, 4].map(day => apportion(1, period, Span { first: day, last: day }))
  expect "{shares}" == "[0.00, 0.33, 0.33, 0.34, 0.00]"
}

test "the largest amount can be spread over all of time" {
  most = Money.units(Int.max_value())
  expect apportion(most, days.all_time, days.all_time) == most
  expect percent_of(most, 100) == most
}

expect percent_of(0.10, 25) == 0.02
