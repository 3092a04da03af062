// The terms in which the negotiator's claims are stated.

part of negotiator

// How many times these meetings have the entry on a calendar.
spec fn copies(meetings: [Meeting], entry: Entry) -> Int {
  meetings.sum(meeting => meeting.copies(entry))
}

// Whether carrying out the instructions takes the calendars from `before` to `after`.
spec fn follows(after: [Meeting], before: [Meeting], instructions: [Instruction]) -> Bool {
  every entry: Entry {
    copies(after, entry) == copies(before, entry) + net_effect(instructions, entry)
  }
}

spec fn is_numbered_up_to(meeting: Meeting, last: Int) -> Bool {
  (meeting.booking?.number else reported_slot) <= last
    and every hold in meeting.holds { reported_slot < hold.number <= last }
}

// Whether the reply comes from someone who is on the tentative hold that it names.
spec fn is_awaited(reply: Reply, meetings: [Meeting]) -> Bool {
  any meeting in meetings {
    any hold in meeting.holds { hold.number == reply.hold and hold.has_guest(reply.person) }
  }
}

// The same, for a hold that the library has confirmed.
spec fn is_about_a_booking(reply: Reply, meetings: [Meeting]) -> Bool {
  reply.hold != reported_slot and any meeting in meetings {
    meeting.booking is some(slot) and slot.number == reply.hold and slot.has_guest(reply.person)
  }
}
