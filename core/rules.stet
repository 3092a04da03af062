// The terms in which the negotiator's claims are stated.

part of negotiator

// How many times these meetings have the entry on a calendar.
spec fn copies(meetings: [Meeting], entry: Entry) -> Int {
  meetings.sum(meeting => meeting.copies(entry))
}

// Whether carrying out the instructions takes the calendars from `before` to `after`.
spec fn follows(after: [Meeting], before: [Meeting], instructions: [Instruction]) -> Bool {
  every entry: Entry {
    copies(after, entry) == copies(before, entry) + net_effect(instructions, entry)
  }
}
