// Stretches of time.

// The time from `start` up to `end`, which is left out so that meetings can be back to back.
pub data Span { start: Moment, end: Moment }

pub fn Span.is_backward(self) -> Bool { @end < @start }

pub fn Span.overlaps(self, other: Span) -> Bool {
  claim result == any moment: Moment { @has(moment) and other.has(moment) }

  max(@start, other.start) < min(@end, other.end)
}

pub fn Span.contains(self, other: Span) -> Bool {
  claim if other.has_length() { result == (@has(other.start) and @has(other.end - 1us)) }

  @start <= other.start and other.end <= @end
}

pub spec fn Span.has(self, moment: Moment) -> Bool { @start <= moment < @end }

pub spec fn Span.has_length(self) -> Bool { @start < @end }

// Whether one of the spans holds all of this time.
pub spec fn covers(spans: [Span], time: Span) -> Bool {
  any span in spans { span.contains(time) }
}

pub spec fn touches(spans: [Span], time: Span) -> Bool {
  any span in spans { span.overlaps(time) }
}

spec fn are_apart(spans: [Span]) -> Bool {
  every at, span in spans {
    span.has_length() and every earlier in 0..at { spans[earlier].end < span.start }
  }
}

// Returns the same time as spans that are in order, and that neither overlap nor touch.
pub fn merged(spans: [Span]) -> List<Span> {
  claim every time: Span { touches(result, time) == touches(spans, time) }
  claim every span in spans { covers(result, span) }
  claim if every span in spans { span.has_length() } { are_apart(result) }

  var runs = List<Span>()
  sorted = spans.sorted_by(span => span.start)
  for done, span in sorted {
    invariant every time: Span { touches(runs, time) == touches(sorted[..done], time) }
    invariant every run in runs {
      every later in sorted[done..] { run.start <= later.start }
    }

    if edit runs.last() is some(run) and span.start <= run.end {
      run.end = max(run.end, span.end)
    } else {
      runs.push(span)
    }
  }

  runs
}

// Returns the parts of the spans that lie within `runs`, which come from `merged`.
pub fn clipped(spans: [Span], runs: [Span]) -> List<Span> {
  proved require are_apart(runs)
  claim every time: Span { is_clipped_at(result, spans, runs, time) }

  var parts = List<Span>()
  for done, span in spans {
    invariant every time: Span { is_clipped_at(parts, spans[..done], runs, time) }

    parts += runs_near(runs, span).map(run => {
      Span { start: max(span.start, run.start), end: min(span.end, run.end) }
    })
  }

  parts
}

// Whether the parts say the same as the spans of a time within the runs, and cover no other.
pub spec fn is_clipped_at(parts: [Span], spans: [Span], runs: [Span], time: Span) -> Bool {
  if time.has_length() {
    covers(parts, time) == (covers(spans, time) and covers(runs, time))
      and if covers(runs, time) { touches(parts, time) == touches(spans, time) }
  }
}

// Returns the runs that the span may overlap.
fn runs_near(runs: [Span], span: Span) -> [Span] {
  proved require are_apart(runs)
  claim every run in result { runs.has(run) }
  claim every run in runs {
    if run.overlaps(span) { result.has(run) }
  }

  later = runs[runs.partition_point(run => run.end <= span.start)..]
  later[..later.partition_point(run => run.start < span.end)]
}

// Returns what's left of `runs`, which come from `merged`, once the cuts are taken out.
pub fn without(runs: [Span], cuts: [Span]) -> List<Span> {
  claim every time: Span {
    if time.has_length() {
      covers(result, time) == (covers(runs, time) and not touches(cuts, time))
    }
  }

  holes = merged(cuts.filter(cut => cut.start < cut.end))
  var rest = List<Span>()
  for run in runs { add_what_is_left(edit rest, run, holes) }

  rest
}

fn add_what_is_left(edit rest: List<Span>, run: Span, holes: [Span]) {
  proved require are_apart(holes)
  claim every time: Span {
    if time.has_length() {
      covers(rest, time)
        == (covers(old rest, time) or (run.contains(time) and not touches(holes, time)))
    }
  }

  var start = run.start
  first = holes.partition_point(hole => hole.end <= run.start)
  for at in first..holes.size {
    invariant run.start <= start
    invariant every i in 0..at { holes[i].end <= start }
    invariant every i in at..holes.size { start < holes[i].end }
    invariant every time: Span {
      if time.has_length() {
        covers(rest, time)
          == (covers(old rest, time)
            or (run.contains(time) and time.start < start and not touches(holes, time)))
      }
    }

    hole = holes[at]
    if hole.start >= run.end { break }
    if start < hole.start { rest.push(Span { start, end: hole.start }) }
    start = hole.end
  }

  if start < run.end { rest.push(Span { start, end: run.end }) }
}
