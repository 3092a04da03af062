// The terms in which `Negotiator` and `report` state the rules.

part of negotiator

// Whether this person was on this hold, and accepts it in this event, or had accepted it and
// doesn't now decline.
spec fn says_yes(event: Event, was: Meeting, number: Int, time: Span, person: Str) -> Bool {
  (was.has_acceptance(number, time, person) and not event.declines(number, person))
    or (event is :reply(reply)
      and reply.answer == :accept
      and reply.hold == number
      and reply.person == person
      and any hold in was.holds {
        hold.number == number and hold.time == time and hold.has_guest(person)
      })
}

// Whether the person who is told has said yes to that very hold, and so has each required person
// or one of their delegates.
spec fn is_agreed(confirmation: Instruction, was: Meeting, event: Event) -> Bool {
  Instruction { meeting, hold, person, time, .. } = confirmation
  was.request.id == meeting
    and says_yes(event, was, hold, time, person)
    and every seat in was.request.required {
      says_yes(event, was, hold, time, seat.person)
        or any delegate in seat.delegates { says_yes(event, was, hold, time, delegate) }
    }
}

// Whether everyone who counts as having accepted one of the meeting's holds has said yes to it.
spec fn has_true_acceptances(meeting: Meeting, before: [Meeting], event: Event) -> Bool {
  (every hold in meeting.holds {
    every guest in hold.guests { not guest.has_accepted }
  })
    or any was in before {
      was.request == meeting.request and every hold in meeting.holds {
        every guest in hold.guests {
          if guest.has_accepted { says_yes(event, was, hold.number, hold.time, guest.person) }
        }
      }
    }
}

// Whether the reply comes from someone who is on the tentative hold that it names.
spec fn is_awaited(reply: Reply, meetings: [Meeting]) -> Bool {
  any meeting in meetings {
    any hold in meeting.holds { hold.number == reply.hold and hold.has_guest(reply.person) }
  }
}

// The same, for a hold that the library has confirmed.
spec fn is_about_a_booking(reply: Reply, meetings: [Meeting]) -> Bool {
  reply.hold != reported_slot and any meeting in meetings {
    meeting.booking is some(slot) and slot.number == reply.hold and slot.has_guest(reply.person)
  }
}

spec fn is_numbered_up_to(meeting: Meeting, last: Int) -> Bool {
  (meeting.booking?.number else reported_slot) <= last
    and every hold in meeting.holds { reported_slot < hold.number <= last }
}

// How many times these meetings have the entry on a calendar.
spec fn copies(meetings: [Meeting], entry: Entry) -> Int {
  meetings.sum(meeting => meeting.copies(entry))
}

spec fn releases_the_rest(instructions: [Instruction], before: [Meeting], event: Event) -> Bool {
  every was in before {
    (if event.abandons(was) { releases_all_but(instructions, was, none) })
      and every each in instructions {
        if each.action == :confirm and each.meeting == was.request.id {
          releases_all_but(instructions, was, each.hold)
        }
      }
  }
}

// Whether everyone is released from the meeting's slot, and from each hold but the one that's kept.
spec fn releases_all_but(instructions: [Instruction], was: Meeting, kept: Int?) -> Bool {
  (was.booking is not some(slot) or tells_all(instructions, :release, slot))
    and every hold in was.holds {
      hold.number == kept or tells_all(instructions, :release, hold)
    }
}

spec fn has_same_booking(meeting: Meeting, others: [Meeting]) -> Bool {
  any other in others {
    other.request == meeting.request and other.booking == meeting.booking
  }
}

// Whether the meeting is confirmed at another time, and a more important one at a time that clashes
// with the slot that it had.
spec fn is_replaced(was: Meeting, before: [Meeting], instructions: [Instruction]) -> Bool {
  (any each in instructions { each.action == :confirm and each.meeting == was.request.id })
    and any each in instructions {
      each.action == :confirm and was.is_booked_at(each.person, each.time) and any other in before {
        other.request.id == each.meeting and other.booking is none and was.is_below(other)
      }
    }
}

spec fn holds_do_not_clash(meetings: [Meeting]) -> Bool {
  opaque
  every at, meeting in meetings {
    every hold in meeting.holds {
      every guest in hold.guests {
        every position, other in meetings {
          position == at or meeting.may_hold(guest.person, hold.time, hold.displaces, other)
        }
      }
    }
  }
}

spec fn has_its_slot_alone(meeting: Meeting, meetings: [Meeting]) -> Bool {
  meeting.booking is some(slot) and every other in meetings {
    other.request.id == meeting.request.id or not other.is_in_the_way_of(slot)
  }
}

spec fn Negotiator.has_cause_to_move(self, meeting: Meeting, now: Moment) -> Bool {
  any other in @meetings {
    other.booking is none
      and (any hold in other.holds { meeting.is_in_the_way_of(hold) })
      and meeting.is_below(other)
      and not @board(now, calls_off_moves: true).has_open_time(other)
  }
}

// A meeting could use an open time if it has room for a hold, or has one that displaces others.
spec fn Negotiator.misses_no_time(self, meeting: Meeting, now: Moment) -> Bool {
  if meeting.booking is none
      and (meeting.holds.size < @policy.max_holds
        or any hold in meeting.holds { hold.displaces.size > 0 }) {
    not @board(now, calls_off_moves: meeting.is_displacing()).has_open_time(meeting)
  }
}

// Whether the event's protected time, if it has any, is recorded, and all else is left alone.
spec fn records_protected(
  after: Map<Text, Calendar>,
  before: Map<Text, Calendar>,
  event: Event,
) -> Bool {
  (if event is :availability(reported) {
    after.get(reported.person) is some(calendar) and calendar.protected == reported.protected
  })
    and every person, calendar in before {
      (event is :availability(reported) and reported.person == person)
        or after.get(person) == calendar
    }
}

spec fn has_a_known_request(meeting: Meeting, before: [Meeting], event: Event) -> Bool {
  (event is :request(request) and request == meeting.request)
    or (event is :existing(existing) and existing.request == meeting.request)
    or any was in before { was.request == meeting.request }
}

// Whether the meeting is still known, or else the outcome confirms it or says that it has expired.
spec fn is_accounted_for(request: Request, meetings: [Meeting], outcome: Outcome) -> Bool {
  (any meeting in meetings { meeting.request == request })
    or outcome.expired.has(request.id)
    or any each in outcome.instructions { each.action == :confirm and each.meeting == request.id }
}

spec fn Event.is_well_formed(self, meetings: [Meeting], now: Moment) -> Bool {
  match self {
    :availability(reported) => every span in reported.free + reported.protected {
      span.start <= span.end
    }
    :request(request) => is_new_and_valid(request, meetings)
    :existing(existing) => is_new_and_valid(existing.request, meetings)
    :withdraw(withdrawal) => any meeting in meetings {
      meeting.request.id == withdrawal.meeting
        and meeting.booking is some(slot)
        and slot.has_guest(withdrawal.person)
        and now < slot.time.start
    }
    :abandon(id) => any meeting in meetings { meeting.request.id == id }
    :reply(_) | :tick => true
  }
}

spec fn is_new_and_valid(request: Request, meetings: [Meeting]) -> Bool {
  request.required.size > 0
    and 0s < request.length <= request.window.end - request.window.start
    and every meeting in meetings { meeting.request.id != request.id }
}

spec fn have_distinct_ids(meetings: [Meeting]) -> Bool {
  every at, meeting in meetings {
    every earlier in 0..at { meetings[earlier].request.id != meeting.request.id }
  }
}

spec fn Event.abandons(self, meeting: Meeting) -> Bool {
  self is :abandon(id) and id == meeting.request.id
}

spec fn Event.declines(self, number: Int, person: Str) -> Bool {
  self is :reply(reply)
    and reply.answer == :decline
    and reply.hold == number
    and reply.person == person
}

spec fn Event.vouches_for(self, id: Str) -> Bool {
  self is :existing(existing) and existing.request.id == id
}
