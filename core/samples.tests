// Short ways for tests to write events and to read instructions.

import /negotiator { Availability, Event, Existing, Negotiator, Outcome, Reply, Withdrawal }
import ./hold { Instruction }
import ./request { Request, Seat }
import ./span { Span }
import ./times { at, hours }

// Monday at 9, for tests whose hours are Thursday's.
pub const monday = 9 - 3 * 24

// Asks for one hour. `people` is like "ann/dee bob", where dee is ann's delegate.
pub fn ask(id: Str, people: Str, window: Span, priority: Int = 1) -> Request {
  required = people.words().map(word => {
    names = word.split('/').list()
    Seat { person: names[0], delegates: names[1..].map(name => "{name}") }
  })

  Request { id, priority, length: 1h, window, required }
}

pub fn free(person: Str, span: Span, protected: [Span] = []) -> Event {
  :availability(Availability { person, free: [span], protected })
}

pub fn wants(id: Str, people: Str, window: Span = hours(9, 17), priority: Int = 1) -> Event {
  :request(ask(id, people, window, priority))
}

pub fn booked(
  id: Str,
  people: Str,
  hour: Int,
  window: Span = hours(9, 17),
  priority: Int = 1,
) -> Event {
  :existing(Existing { request: ask(id, people, window, priority), start: at(hour) })
}

pub fn yes(hold: Int, person: Str) -> Event { :reply(Reply { hold, person, answer: :accept }) }
pub fn no(hold: Int, person: Str) -> Event { :reply(Reply { hold, person, answer: :decline }) }

pub fn leaves(person: Str, meeting: Str = "board") -> Event {
  :withdraw(Withdrawal { meeting, person })
}

// Lists instructions as in "invite board 9 ann bob; release sync 10 cy", with each one's hour.
pub fn said(instructions: [Instruction]) -> Text {
  var text = ""
  for run in instructions.chunks_by(each => (each.action, each.hold)) {
    if not text.is_empty() { text += "; " }
    text += "{run[0].action} {run[0].meeting} {(run[0].time.start - at(0)) / 1h}"
    for each in run { text += " {each.person}" }
  }

  text
}

// Also checks that a restart before the call would change nothing.
pub fn tell(edit desk: Negotiator, event: Event, hour: Int = monday) -> List<Text> {
  var restarted = Negotiator.restore(desk.snapshot())
  outcome = desk.report(at(hour), event)
  expect restarted.report(at(hour), event) == outcome and restarted == desk
  lines(outcome)
}

// A line is like "invite board 11 ann bob #1 from 10 over sync", or "short board".
pub fn lines(outcome: Outcome) -> List<Text> {
  var all = List<Text>()
  for run in outcome.instructions.chunks_by(each => (each.action, each.hold, "{each.meeting}")) {
    expect run[0].time.start == run[0].time.start.round_down(1h)
    var line = "{said(run)} #{run[0].hold}"
    if run[0].moves_from is some(slot) { line += " from {(slot.start - at(0)) / 1h}" }
    for id in run[0].displaces { line += " over {id}" }

    all.push(line)
  }

  all + outcome.expired.map(id => "expired {id}") + outcome.short.map(id => "short {id}")
}
