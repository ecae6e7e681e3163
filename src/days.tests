type Near = Int where 0 <= it <= 12

fn span_of(ends: (Near, Near)) -> Span {
  Span { first: min(ends.0, ends.1), last: max(ends.0, ends.1) }
}

expect "{all_time}" == "0000-01-01 to 9999-12-31"
expect all_time.cut_by([all_time]) == [all_time]

test "cutting loses no day, and leaves no piece astride a boundary" (
  ends: (Near, Near),
  other_ends: List<(Near, Near)>,
) {
  whole = span_of(ends)
  others = other_ends.map(span_of)
  pieces = whole.cut_by(others)
  expect merged(pieces) == [whole]
  for piece in pieces {
    expect others.all(other => other.covers(piece) or not other.overlaps(piece))
  }
}

test "merging keeps the same days, with a gap after each span" (ends: List<(Near, Near)>) {
  spans = ends.map(span_of)
  runs = merged(spans)
  for day in 0..=12 {
    expect runs.any(run => run.has(day)) == spans.any(span => span.has(day))
  }

  for at in 1..runs.size { expect runs[at - 1].last + 1 < runs[at].first }
}
