// Stretches of time.

// The time from `start` up to `end`, which is left out so that meetings can be back to back.
pub data Span { start: Moment, end: Moment }

pub fn Span.is_backward(self) -> Bool { @end < @start }

pub fn Span.overlaps(self, other: Span) -> Bool {
  claim result == any moment: Moment { @has(moment) and other.has(moment) }

  max(@start, other.start) < min(@end, other.end)
}

pub fn Span.contains(self, other: Span) -> Bool { @start <= other.start and other.end <= @end }

pub spec fn Span.has(self, moment: Moment) -> Bool { @start <= moment < @end }

// Returns the same time as spans that are in order, and that neither overlap nor touch.
pub fn merged(spans: [Span]) -> List<Span> {
  var runs = List<Span>()
  for span in spans.sorted_by(span => span.start) {
    if edit runs.last() is some(run) and span.start <= run.end {
      run.end = max(run.end, span.end)
    } else {
      runs.push(span)
    }
  }

  runs
}

// Returns what's left of `runs`, which come from `merged`, once the cuts are taken out.
pub fn without(runs: [Span], cuts: [Span]) -> List<Span> {
  holes = merged(cuts.filter(cut => cut.start < cut.end))
  var rest = List<Span>()
  for run in runs {
    var start = run.start
    for hole in holes[holes.partition_point(hole => hole.end <= run.start)..] {
      if hole.start >= run.end { break }
      if start < hole.start { rest.push(Span { start, end: hole.start }) }
      start = hole.end
    }

    if start < run.end { rest.push(Span { start, end: run.end }) }
  }

  rest
}
