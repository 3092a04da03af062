// Short ways for tests to write requests and to read instructions.

import ./hold { Instruction }
import ./request { Request, Seat }
import ./span { Span }
import ./times { at }

// Asks for one hour. `people` is like "ann/dee bob", where dee is ann's delegate.
pub fn ask(id: Str, people: Str, window: Span, priority: Int = 1) -> Request {
  required = people.words().map(word => {
    names = word.split('/').list()
    Seat { person: names[0], delegates: names[1..].map(name => "{name}") }
  })

  Request { id, priority, length: 1h, window, required }
}

// Lists instructions as in "invite board 9 ann bob; release sync 10 cy", with each one's hour.
pub fn said(instructions: [Instruction]) -> Text {
  var text = ""
  for run in instructions.chunks_by(each => (each.action, each.hold)) {
    if not text.is_empty() { text += "; " }
    text += "{run[0].action} {run[0].meeting} {(run[0].time.start - at(0)) / 1h}"
    for each in run { text += " {each.person}" }
  }

  text
}
