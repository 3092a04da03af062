// The terms in which the negotiator's claims are stated.

part of negotiator

// How many times these meetings have the entry on a calendar.
spec fn copies(meetings: [Meeting], entry: Entry) -> Int {
  meetings.sum(meeting => meeting.copies(entry))
}

// Whether carrying out the instructions takes the calendars from `before` to `after`.
spec fn follows(after: [Meeting], before: [Meeting], instructions: [Instruction]) -> Bool {
  every entry: Entry {
    copies(after, entry) == copies(before, entry) + net_effect(instructions, entry)
  }
}

spec fn is_numbered_up_to(meeting: Meeting, last: Int) -> Bool {
  (meeting.booking?.number else reported_slot) <= last
    and every hold in meeting.holds { reported_slot < hold.number <= last }
}

// Whether the reply comes from someone who is on the tentative hold that it names.
spec fn is_awaited(reply: Reply, meetings: [Meeting]) -> Bool {
  any meeting in meetings {
    any hold in meeting.holds { hold.number == reply.hold and hold.has_guest(reply.person) }
  }
}

// The same, for a hold that the library has confirmed.
spec fn is_about_a_booking(reply: Reply, meetings: [Meeting]) -> Bool {
  reply.hold != reported_slot and any meeting in meetings {
    meeting.booking is some(slot) and slot.number == reply.hold and slot.has_guest(reply.person)
  }
}

// What each step promises, if it neither takes in an event nor confirms anything.
spec fn Negotiator.has_negotiated(self, was: Negotiator, instructions: [Instruction]) -> Bool {
  spares_protected(instructions, @calendars)
    and follows(@meetings, was.meetings, instructions)
    and every each in instructions { each.action != :confirm }
}

spec fn have_no_new_acceptance(after: [Meeting], before: [Meeting]) -> Bool {
  after.size == before.size
    and every at, meeting in after { meeting.has_no_new_acceptance(before[at]) }
}

// Whether each hold was already there, or else has a number above `last`.
spec fn have_no_old_number(after: [Meeting], before: [Meeting], last: Int) -> Bool {
  after.size == before.size and every at, meeting in after {
    every hold in meeting.holds {
      hold.number > last or before[at].offers(hold.number, hold.time)
    }
  }
}

spec fn are_warranted(instructions: [Instruction], meetings: [Meeting]) -> Bool {
  every each in instructions {
    each.action != :confirm or any meeting in meetings { meeting.warrants(each) }
  }
}

// Whether this person was on this hold, and had accepted it or does so in this event.
spec fn says_yes(event: Event, was: Meeting, number: Int, time: Span, person: Str) -> Bool {
  was.has_acceptance(number, time, person)
    or (event is :reply(reply)
      and reply.answer == :accept
      and reply.hold == number
      and reply.person == person
      and any hold in was.holds {
        hold.number == number and hold.time == time and hold.has_guest(person)
      })
}

// Whether everyone who counts as having accepted one of the meeting's holds has said yes to it.
spec fn has_true_acceptances(meeting: Meeting, before: [Meeting], event: Event) -> Bool {
  (every hold in meeting.holds {
    every guest in hold.guests { not guest.has_accepted }
  })
    or any was in before {
      was.request == meeting.request and every hold in meeting.holds {
        every guest in hold.guests {
          if guest.has_accepted { says_yes(event, was, hold.number, hold.time, guest.person) }
        }
      }
    }
}

// Whether the person who is told has said yes to that very hold, and so has each required person
// or one of their delegates.
spec fn is_agreed(confirmation: Instruction, was: Meeting, event: Event) -> Bool {
  Instruction { meeting, hold, person, time, .. } = confirmation
  was.request.id == meeting
    and says_yes(event, was, hold, time, person)
    and every seat in was.request.required {
      says_yes(event, was, hold, time, seat.person)
        or any delegate in seat.delegates { says_yes(event, was, hold, time, delegate) }
    }
}

// Whether the event's protected time, if it has any, is recorded, and all else is left alone.
spec fn records_protected(
  after: Map<Text, Calendar>,
  before: Map<Text, Calendar>,
  event: Event,
) -> Bool {
  (if event is :availability(reported) {
    after.get(reported.person) is some(calendar) and calendar.protected == reported.protected
  })
    and every person, calendar in before {
      (event is :availability(reported) and reported.person == person)
        or after.get(person) == calendar
    }
}

// Whether each confirmation is for its meeting's booking, and any holds that the meeting has are
// numbered above `last`.
spec fn are_booked(instructions: [Instruction], meetings: [Meeting], last: Int) -> Bool {
  every each in instructions {
    each.action != :confirm or any meeting in meetings {
      meeting.request.id == each.meeting
        and meeting.booking?.number == each.hold
        and every hold in meeting.holds { hold.number > last }
    }
  }
}

spec fn releases_the_rest(instructions: [Instruction], before: [Meeting], event: Event) -> Bool {
  every was in before {
    (if event.abandons(was) { releases_all_but(instructions, was, none) })
      and every each in instructions {
        if each.action == :confirm and each.meeting == was.request.id {
          releases_all_but(instructions, was, each.hold)
        }
      }
  }
}

// Whether everyone is released from the meeting's slot, and from each hold but the one that's kept.
spec fn releases_all_but(instructions: [Instruction], was: Meeting, kept: Int?) -> Bool {
  (was.booking is not some(slot) or tells_all(instructions, :release, slot))
    and every hold in was.holds {
      hold.number == kept or tells_all(instructions, :release, hold)
    }
}

spec fn have_distinct_ids(meetings: [Meeting]) -> Bool {
  every at, meeting in meetings {
    every earlier in 0..at { meetings[earlier].request.id != meeting.request.id }
  }
}

spec fn Negotiator.may_join(
  self,
  meeting: Meeting,
  hold: Hold,
  people: [Text],
  now: Moment,
) -> Bool {
  every person in people {
    is_unprotected(@calendars, person, hold.time)
      and not hold.has_guest(person)
      and people.count(each => each == person) == 1
      and if hold.time.has_length() { @board(now).is_free(person, hold.time, meeting.request.id) }
  }
}

// Whether these are the same meetings, with the same bookings and nothing more held.
spec fn hold_no_more(after: [Meeting], before: [Meeting]) -> Bool {
  after.size == before.size and every at, meeting in after {
    meeting.request == before[at].request
      and meeting.booking == before[at].booking
      and meeting.holds_no_more_than(before[at])
  }
}

spec fn holds_do_not_clash(meetings: [Meeting]) -> Bool {
  opaque
  every at, meeting in meetings {
    every hold in meeting.holds {
      every guest in hold.guests {
        every position, other in meetings {
          position == at or meeting.may_hold(guest.person, hold.time, hold.displaces, other)
        }
      }
    }
  }
}

// Whether placing the proposal for the meeting at this position would clash with nothing.
spec fn may_place(meetings: [Meeting], at: Int, proposal: Proposal) -> Bool {
  0 <= at < meetings.size
    and not meetings[at].keeps(proposal.time)
    and not meetings[at].is_displacing()
    and every person in proposal.people {
      every position, other in meetings {
        position == at or meetings[at].may_hold(person, proposal.time, proposal.displaces, other)
      }
    }
}

spec fn is_clear_of(meetings: [Meeting], proposal: Proposal) -> Bool {
  every person in proposal.people {
    every other in meetings {
      not other.is_held_at(person, proposal.time) and not other.is_booked_at(person, proposal.time)
    }
  }
}

// Whether each new booking is confirmed to its people and clashes with no other, and a meeting has
// only left its slot to a more important one that's now confirmed there.
spec fn are_fairly_booked(
  after: [Meeting],
  before: [Meeting],
  instructions: [Instruction],
) -> Bool {
  after.size == before.size and every at, meeting in after {
    meeting.request == before[at].request
      and if meeting.booking != before[at].booking {
        meeting.is_confirmed_by(instructions)
          and has_its_slot_alone(meeting, after)
          and if before[at].booking is some(slot) {
            any position, other in after {
              before[position].booking is none
                and meeting.is_below(other)
                and other.is_in_the_way_of(slot)
            }
          }
      }
  }
}

spec fn has_its_slot_alone(meeting: Meeting, meetings: [Meeting]) -> Bool {
  meeting.booking is some(slot) and every other in meetings {
    other.request.id == meeting.request.id or not other.is_in_the_way_of(slot)
  }
}

spec fn has_same_booking(meeting: Meeting, others: [Meeting]) -> Bool {
  any other in others {
    other.request == meeting.request and other.booking == meeting.booking
  }
}

// Whether the meeting is confirmed at another time, and a more important one at a time that clashes
// with the slot that it had.
spec fn is_replaced(was: Meeting, before: [Meeting], instructions: [Instruction]) -> Bool {
  (any each in instructions { each.action == :confirm and each.meeting == was.request.id })
    and any each in instructions {
      each.action == :confirm and was.is_booked_at(each.person, each.time) and any other in before {
        other.request.id == each.meeting and other.booking is none and was.is_below(other)
      }
    }
}

spec fn Event.abandons(self, meeting: Meeting) -> Bool {
  self is :abandon(id) and id == meeting.request.id
}

spec fn Event.vouches_for(self, id: Str) -> Bool {
  self is :existing(existing) and existing.request.id == id
}

// Whether the event has left each booking alone, but for a meeting that it adds or abandons.
spec fn keeps_bookings(after: [Meeting], before: [Meeting], event: Event) -> Bool {
  (every was in before { event.abandons(was) or has_same_booking(was, after) })
    and every meeting in after {
      has_same_booking(meeting, before)
        or ((meeting.booking is none or event.vouches_for(meeting.request.id))
          and every was in before { was.request.id != meeting.request.id })
    }
}

// Whether this lists the position of every meeting, most important first.
spec fn is_by_priority(order: [Size], meetings: [Meeting]) -> Bool {
  (every at in order { at < meetings.size })
    and (every at in 0..meetings.size {
      any each in order { each == at }
    })
    and every turn, at in order {
      every earlier in 0..turn { not meetings[order[earlier]].is_below(meetings[at]) }
    }
}

spec fn has_release(instructions: [Instruction]) -> Bool {
  any each in instructions { each.action == :release }
}

spec fn Negotiator.has_cause_to_move(self, meeting: Meeting, now: Moment) -> Bool {
  any other in @meetings {
    other.booking is none
      and (any hold in other.holds { meeting.is_in_the_way_of(hold) })
      and meeting.is_below(other)
      and not @board(now).has_open_time(other)
  }
}

// A meeting could use an open time if it has room for a hold, or has one that displaces others.
spec fn Negotiator.misses_no_time(self, meeting: Meeting, now: Moment) -> Bool {
  if meeting.booking is none
      and (meeting.holds.size < @policy.max_holds
        or any hold in meeting.holds { hold.displaces.size > 0 }) {
    not @board(now).has_open_time(meeting)
  }
}

spec fn are_moves_needed(meetings: [Meeting]) -> Bool {
  every meeting in meetings {
    if meeting.is_asked_to_move() {
      any other in meetings { other.needs_the_slot_of(meeting) }
    }
  }
}

// Whether there's nothing more to offer, and nothing to call off.
spec fn Negotiator.is_at_rest(self, now: Moment) -> Bool {
  are_moves_needed(@meetings) and every meeting in @meetings { @misses_no_time(meeting, now) }
}

spec fn has_a_known_request(meeting: Meeting, before: [Meeting], event: Event) -> Bool {
  (event is :request(request) and request == meeting.request)
    or (event is :existing(existing) and existing.request == meeting.request)
    or any was in before { was.request == meeting.request }
}
