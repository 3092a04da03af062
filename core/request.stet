// What the service asks for.

import ./span { Span }

// A required person, and the delegates who may attend in their place, best first.
pub data Seat { person: Text, delegates: List<Text> = [] }

pub fn Seat.admits(self, person: Str) -> Bool {
  person == @person or @delegates.any(delegate => delegate == person)
}

pub fn Seat.people(self) -> List<Str> {
  var people: List<Str> = [@person]
  for delegate in @delegates { people.push(delegate) }

  people
}

pub data Request {
  // The service's own name for the meeting.
  id: Text,
  // A higher number is more important.
  priority: Int,
  length: Duration,
  // The whole meeting has to fall inside this.
  window: Span,
  required: List<Seat>,
}

pub fn Request.is_valid(self) -> Bool {
  not @required.is_empty() and 0s < @length <= @window.end - @window.start
}

// The first time from `earliest` on that starts on a step and fits the window.
pub fn Request.first_time(self, earliest: Moment, step: Duration) -> Span? {
  require step > 0s

  start = max(earliest, @window.start).round_up(step)
  if @window.end - start < @length { return none }
  Span { start, end: start + @length }
}
