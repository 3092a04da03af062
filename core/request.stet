// What the service asks for.

import ./span { Span }

// A required person, and the delegates who may attend in their place, best first.
pub data Seat { person: Text, delegates: List<Text> = [] }

pub fn Seat.admits(self, person: Str) -> Bool {
  claim result == (person == @person or @delegates.has(person))

  person == @person or @delegates.any(delegate => delegate == person)
}

pub fn Seat.people(self) -> List<Str> {
  claim every person in result { @admits(person) }
  claim every person: Text {
    if @admits(person) { result.has(person) }
  }

  var people: List<Str> = [@person]
  for delegate in @delegates { people.push(delegate) }

  people
}

pub data Request {
  // The service's own name for the meeting.
  id: Text,
  // A higher number is more important.
  priority: Int,
  length: Duration,
  // The whole meeting has to fall inside this.
  window: Span,
  required: List<Seat>,
}

pub fn Request.is_valid(self) -> Bool {
  not @required.is_empty() and 0s < @length <= @window.end - @window.start
}

// Whether this time has the meeting's length, fits the window, and starts on a step from `earliest`
// on.
pub spec fn Request.suits(self, time: Span, earliest: Moment, step: Duration) -> Bool {
  step > 0s
    and time.end - time.start == @length
    and @window.contains(time)
    and earliest <= time.start
    and time.start.micros() % step.micros() == 0
}

// The first time from `earliest` on that starts on a step and fits the window.
pub fn Request.first_time(self, earliest: Moment, step: Duration) -> Span? {
  require step > 0s
  proved require @length > 0s
  claim if result is some(first) { @suits(first, earliest, step) }
  claim every time: Span {
    if @suits(time, earliest, step) { result is some(first) and first.start <= time.start }
  }

  start = max(earliest, @window.start).round_up(step)
  if @window.end - start < @length { return none }
  Span { start, end: start + @length }
}

pub spec fn Request.names(self) -> [Text] {
  @required.flat_map(seat => [seat.person] + seat.delegates)
}

pub spec fn Request.is_named_in(self, names: [Text]) -> Bool {
  every name in @names() { names.has(name) }
}

pub fn Request.add_people_to(self, edit people: Set<Text>) {
  claim people.size >= old people.size
  claim every person in people { (old people).has(person) or @names().has(person) }

  for seat in @required {
    people.add(seat.person)
    people.extend(seat.delegates)
  }
}

pub fn Request.names_any(self, people: Set<Text>) -> Bool {
  @required.any(seat => people.has(seat.person) or seat.delegates.any(each => people.has(each)))
}

pub fn Request.cannot_do_without(self, person: Str) -> Bool {
  @required.any(seat => seat.person == person and seat.delegates.is_empty())
}

// The moments at which this meeting could start, to fall inside one of these spans.
pub fn Request.starts_in(self, spans: [Span]) -> List<Span> {
  spans
    .map(span => Span { start: span.start, end: span.end - @length + 1us })
    .filter(span => span.start < span.end)
}
