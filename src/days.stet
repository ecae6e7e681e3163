// Runs of calendar days.
import time { Date }

pub type Day = time.DayNumber

// The days from `first` to `last`, including both.
pub data Span { first: Day, last: Day } where first <= last

// Every day that a Date can name.
pub const all_time = Span { first: -719_528, last: 2_932_896 }

pub fn Span.between(from: Date, to: Date) -> Span {
  Span { first: from.day_number(), last: to.day_number() }
}

pub fn Span.from(self) -> Date { Date.from_day_number(@first) }
pub fn Span.to(self) -> Date { Date.from_day_number(@last) }

pub Span is Shown {
  fn text(self) -> Text { "{@from()} to {@to()}" }
}

pub fn Span.day_count(self) -> Int { @last - @first + 1 }
pub fn Span.has(self, day: Int) -> Bool { @first <= day <= @last }
pub fn Span.covers(self, other: Span) -> Bool { @first <= other.first and other.last <= @last }
pub fn Span.overlaps(self, other: Span) -> Bool { @first <= other.last and other.first <= @last }

// Returns the days that are in both spans.
pub fn Span.overlap(self, other: Span) -> Span? {
  claim every day: Day {
    (result is some(both) and both.has(day)) == (@has(day) and other.has(day))
  }

  if not @overlaps(other) { return none }
  Span { first: max(@first, other.first), last: min(@last, other.last) }
}

// Returns the shortest span that covers all of these, if there are any.
pub fn extent(spans: [Span]) -> Span? {
  Span {
    first: try spans.map(span => span.first).min(),
    last: try spans.map(span => span.last).max(),
  }
}

// Cuts this span wherever one of `others` begins or ends, so that each piece is wholly inside or
// wholly outside each of them.
pub fn Span.cut_by(self, others: [Span]) -> List<Span> {
  // No day is in two pieces.
  claim are_in_order(result)

  // No day is left out, and no piece lies astride a boundary.
  claim are_all_of(result, self)
  claim every piece in result {
    every other in others { other.covers(piece) or not other.overlaps(piece) }
  }

  var starts = others.map(other => Int(other.first)) + others.map(other => other.last + 1)
  starts.sort()

  prove every other in others { starts.has(other.first) and starts.has(other.last + 1) }

  var pieces = List<Span>(), first: Day = @first
  for at, start in starts {
    invariant every done in starts[..at] { done <= first or done > @last }
    invariant every piece in pieces {
      every cut in starts { cut <= piece.first or cut > piece.last }
    }

    if first < start <= @last {
      pieces.push(Span { first, last: start - 1 })
      first = start
    }
  }

  pieces.push(Span { first, last: @last })
  pieces
}

pub spec fn are_in_order(spans: [Span]) -> Bool {
  every later in 0..spans.size {
    every earlier in 0..later { spans[earlier].last < spans[later].first }
  }
}

// Whether the pieces follow each other with no gap, from the first day of `whole` to its last.
pub spec fn are_all_of(pieces: [Span], whole: Span) -> Bool {
  pieces.size > 0
    and pieces[0].first == whole.first
    and pieces[pieces.size - 1].last == whole.last
    and every at in 1..pieces.size { pieces[at - 1].last + 1 == pieces[at].first }
}

pub spec fn includes(spans: [Span], day: Int) -> Bool {
  any span in spans { span.has(day) }
}

pub spec fn reach_past(spans: [Span], day: Int) -> Bool {
  any span in spans { span.last > day }
}

// Returns the same days in order, in as few spans as possible.
pub fn merged(spans: [Span]) -> List<Span> {
  claim are_in_order(result)
  claim every day: Day {
    if includes(result, day) { includes(spans, day) }
  }

  claim every span in spans {
    any run in result { run.covers(span) }
  }

  in_order = spans.sorted_by(span => span.first)
  var runs = List<Span>()
  for at, span in in_order {
    invariant every run in runs {
      every later in in_order[at..] { run.first <= later.first }
    }

    if runs.last() is some(run) and span.first <= run.last + 1 {
      runs[runs.size - 1] = Span { first: run.first, last: max(run.last, span.last) }
    } else {
      runs.push(span)
    }
  }

  runs
}
