// Short ways for tests to write events and to read instructions.

import /negotiator { Availability, Event, Existing, Reply }
import ./hold { Instruction }
import ./request { Request, Seat }
import ./span { Span }
import ./times { at, hours }

// Asks for one hour. `people` is like "ann/dee bob", where dee is ann's delegate.
pub fn ask(id: Str, people: Str, window: Span, priority: Int = 1) -> Request {
  required = people.words().map(word => {
    names = word.split('/').list()
    Seat { person: names[0], delegates: names[1..].map(name => "{name}") }
  })

  Request { id, priority, length: 1h, window, required }
}

pub fn free(person: Str, span: Span, protected: [Span] = []) -> Event {
  :availability(Availability { person, free: [span], protected })
}

pub fn wants(id: Str, people: Str, window: Span = hours(9, 17), priority: Int = 1) -> Event {
  :request(ask(id, people, window, priority))
}

pub fn booked(
  id: Str,
  people: Str,
  hour: Int,
  window: Span = hours(9, 17),
  priority: Int = 1,
) -> Event {
  :existing(Existing { request: ask(id, people, window, priority), start: at(hour) })
}

pub fn yes(hold: Int, person: Str) -> Event { :reply(Reply { hold, person, answer: :accept }) }
pub fn no(hold: Int, person: Str) -> Event { :reply(Reply { hold, person, answer: :decline }) }

// Lists instructions as in "invite board 9 ann bob; release sync 10 cy", with each one's hour.
pub fn said(instructions: [Instruction]) -> Text {
  var text = ""
  for run in instructions.chunks_by(each => (each.action, each.hold)) {
    if not text.is_empty() { text += "; " }
    text += "{run[0].action} {run[0].meeting} {(run[0].time.start - at(0)) / 1h}"
    for each in run { text += " {each.person}" }
  }

  text
}
