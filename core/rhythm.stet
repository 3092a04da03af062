// Says which later starts are worth trying when a move was stuck, so that a tiny step costs little
// unless the calendars' own times and lengths are just as fine.
//
// Each new time is a whole number of meetings' lengths from some fixed moment, or from the start
// that's being tried. So the outcome can only change as that start comes to, or passes, a whole
// number of lengths from a fixed moment.

part of search

// The period divides every length, in whole steps. The offsets into it are in order.
data Rhythm { period: Duration, offsets: List<Duration> } where period > 0s

fn Board.rhythm(self, diaries: Map<Str, Diary>) -> Rhythm {
  step = @policy.step
  var period = 0s, fixed: List<Span> = [Span { start: @now, end: @soonest() }]
  for _, diary in diaries { fixed.extend(diary.open) }

  for meeting in @meetings {
    period = period.micros().gcd(meeting.request.length.round_up(step).micros()) * 1us
    fixed.push(meeting.request.window)
    if meeting.booking is some(booking) { fixed.push(booking.time) }
    for hold in meeting.holds { fixed.push(hold.time) }
    for refusal in meeting.refusals { fixed.push(refusal.time) }
  }

  period = max(period, step)  // It's only 0 if there are no meetings.
  var offsets = Set<Duration>()
  for span in fixed {
    for moment in [span.start, span.end] {
      // Rounding to a step can put the moment one step on, and passing it takes another.
      for steps in 0..=2 {
        start = moment.round_down(step) + steps * step
        offsets.add(start - start.round_down(period))
      }
    }
  }

  Rhythm { period, offsets: offsets.keys().sorted() }
}

fn Rhythm.next_after(self, start: Moment) -> Moment {
  base = start.round_down(@period)
  base + (@offsets.get(@offsets.partition_point(offset => base + offset <= start)) else @period)
}
