// What the service asks for.

import ./span { Span }

// A required person, and the delegates who may attend in their place, best first.
pub data Seat { person: Text, delegates: List<Text> = [] }

pub fn Seat.admits(self, person: Str) -> Bool {
  person == @person or @delegates.any(delegate => delegate == person)
}

pub data Request {
  // The service's own name for the meeting.
  id: Text,
  // A higher number is more important.
  priority: Int,
  length: Duration,
  // The whole meeting has to fall inside this.
  window: Span,
  required: List<Seat>,
}
