// Short ways for tests to write events and to read instructions.

import /negotiator { Availability, Event, Existing, PriorityChange, Reply, Withdrawal }
import ./hold { Instruction }
import ./request { Request, Seat }
import ./span { Span }
import ./times { at, clock, hours }

// Asks for one hour. `people` is like "ann/dee bob", where dee is ann's delegate.
pub fn ask(id: Str, people: Str, window: Span, priority: Int = 1) -> Request {
  required = people.words().map(word => {
    names = word.split('/').list()
    Seat { person: names[0], delegates: names[1..].map(name => "{name}") }
  })

  Request { id, priority, length: 1h, window, required }
}

pub fn free(person: Str, span: Span, protected: [Span] = []) -> Event {
  :availability(Availability { person, free: [span], protected })
}

pub fn wants(id: Str, people: Str, window: Span = hours(9, 17), priority: Int = 1) -> Event {
  :request(ask(id, people, window, priority))
}

pub fn crisis(people: Str, window: Span = hours(10, 11), priority: Int = 9) -> Event {
  wants("crisis", people, window, priority)
}

pub fn booked(
  id: Str,
  people: Str,
  hour: Int,
  window: Span = hours(9, 17),
  priority: Int = 1,
) -> Event {
  :existing(Existing { request: ask(id, people, window, priority), start: at(hour) })
}

pub fn yes(hold: Int, person: Str) -> Event { :reply(Reply { hold, person, answer: :accept }) }
pub fn no(hold: Int, person: Str) -> Event { :reply(Reply { hold, person, answer: :decline }) }

pub fn leaves(person: Str, meeting: Str = "board") -> Event {
  :withdraw(Withdrawal { meeting, person })
}

pub fn ranks(meeting: Str, priority: Int) -> Event {
  :reprioritize(PriorityChange { meeting, priority })
}

// A line is like "invite board 11:00 ann bob #1 from 10:00 over sync". That's hold 1, which would
// replace the board's slot at 10:00, and displaces the sync.
pub fn lines(instructions: [Instruction]) -> List<Text> {
  var all = List<Text>()
  for run in instructions.chunks_by(each => (each.action, each.hold, "{each.meeting}")) {
    Instruction { action, meeting, hold, time, displaces, moves_from, .. } = run[0]
    people = run.map(each => each.person).join(" ")
    var line = "{action} {meeting} {clock(time.start)} {people} #{hold}"
    if moves_from is some(slot) { line += " from {clock(slot.start)}" }
    for id in displaces { line += " over {id}" }

    all.push(line)
  }

  all
}
