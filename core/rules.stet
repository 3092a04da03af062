// The terms in which `Negotiator` and `report` state the rules.

part of negotiator

// Whether this person was on this hold, and accepts it in this event, or had accepted it and
// doesn't now decline.
spec fn says_yes(event: Event, was: Meeting, number: Int, time: Span, person: Str) -> Bool {
  (was.has_acceptance(number, time, person) and not event.declines(number, person))
    or (event is :reply(reply)
      and reply.answer == :accept
      and reply.hold == number
      and reply.person == person
      and any hold in was.holds {
        hold.number == number and hold.time == time and hold.has_guest(person)
      })
}

// Whether the person who is told has said yes to that very hold, and so has each required person
// or one of their delegates, unless someone who stays in the slot fills their seat.
spec fn is_agreed(confirmation: Instruction, was: Meeting, event: Event) -> Bool {
  Instruction { meeting, hold, person, time, .. } = confirmation
  was.request.id == meeting
    and says_yes(event, was, hold, time, person)
    and every seat in was.request.required {
      (was.has_slot_at(time) and event.leaves_filled(was, seat))
        or says_yes(event, was, hold, time, seat.person)
        or any delegate in seat.delegates { says_yes(event, was, hold, time, delegate) }
    }
}

// Whether everyone who counts as having accepted one of the meeting's holds has said yes to it.
spec fn has_true_acceptances(meeting: Meeting, before: [Meeting], event: Event) -> Bool {
  (every hold in meeting.holds {
    every guest in hold.guests { not guest.has_accepted }
  })
    or any was in before {
      event.request_of(was) == meeting.request and every hold in meeting.holds {
        every guest in hold.guests {
          if guest.has_accepted { says_yes(event, was, hold.number, hold.time, guest.person) }
        }
      }
    }
}

// Whether the reply comes from someone who is on the tentative hold that it names.
spec fn is_awaited(reply: Reply, meetings: [Meeting]) -> Bool {
  any meeting in meetings {
    any hold in meeting.holds { hold.number == reply.hold and hold.has_guest(reply.person) }
  }
}

// The same, for a hold that the library has confirmed.
spec fn is_about_a_booking(reply: Reply, meetings: [Meeting]) -> Bool {
  reply.hold != reported_slot and any meeting in meetings {
    meeting.booking is some(slot) and any guest in slot.guests {
      guest.person == reply.person and slot.number_for(guest) == reply.hold
    }
  }
}

spec fn is_numbered_up_to(meeting: Meeting, last: Int) -> Bool {
  (meeting.booking?.number else reported_slot) <= last
    and (meeting.booking is not some(slot)
      or every guest in slot.guests { slot.number_for(guest) <= last })
    and every hold in meeting.holds { reported_slot < hold.number <= last }
}

// How many times these meetings have the entry on a calendar.
spec fn copies(meetings: [Meeting], entry: Entry) -> Int {
  meetings.sum(meeting => meeting.copies(entry))
}

spec fn releases_the_rest(instructions: [Instruction], before: [Meeting], event: Event) -> Bool {
  every was in before {
    (if event.abandons(was) { releases_all_but(instructions, was, none) })
      and every each in instructions {
        if each.action == :confirm and each.meeting == was.request.id {
          releases_all_but(instructions, was, each.time)
        }
      }
  }
}

// Whether everyone is released from the meeting's slot and holds, apart from the time that's kept.
spec fn releases_all_but(instructions: [Instruction], was: Meeting, kept: Span?) -> Bool {
  (was.booking is not some(slot) or slot.time == kept or releases_slot(instructions, slot))
    and every hold in was.holds { hold.time == kept or tells_all(instructions, :release, hold) }
}

// Whether the meeting still has its slot, and everyone on it who doesn't withdraw in this event.
spec fn keeps_those_who_stay(was: Meeting, meetings: [Meeting], event: Event) -> Bool {
  was.booking is some(slot) and any meeting in meetings {
    meeting.request == event.request_of(was)
      and meeting.has_slot_at(slot.time)
      and every guest in slot.guests {
        event.withdraws(was, guest.person) or meeting.books(slot, guest)
      }
  }
}

// Whether the meeting is confirmed at another time than its slot's.
spec fn is_moved(was: Meeting, instructions: [Instruction]) -> Bool {
  any each in instructions {
    each.action == :confirm and each.meeting == was.request.id and not was.has_slot_at(each.time)
  }
}

// Whether the meeting is moved, and a more important one that wanted a time is confirmed at one
// that clashes with the slot that it had.
spec fn is_replaced(
  was: Meeting,
  before: [Meeting],
  instructions: [Instruction],
  event: Event,
) -> Bool {
  is_moved(was, instructions) and any each in instructions {
    each.action == :confirm and was.is_booked_at(each.person, each.time) and any other in before {
      other.request.id == each.meeting
        and event.request_of(was).priority < event.request_of(other).priority
        and (other.booking is none or event.leaves_short(other))
    }
  }
}

spec fn holds_do_not_clash(meetings: [Meeting]) -> Bool {
  opaque
  every at, meeting in meetings {
    every hold in meeting.holds {
      every guest in hold.guests {
        every position, other in meetings {
          position == at or meeting.may_hold(guest.person, hold.time, hold.displaces, other)
        }
      }
    }
  }
}

// Whether everyone on the meeting's slot was booked for it before, or else is newly booked.
spec fn books_fairly(
  meeting: Meeting,
  after: [Meeting],
  before: [Meeting],
  instructions: [Instruction],
  event: Event,
) -> Bool {
  meeting.booking is not some(slot) or every guest in slot.guests {
    (any was in before {
      event.request_of(was) == meeting.request and was.books(slot, guest)
    }) or is_newly_booked(meeting, slot, guest, after, instructions)
  }
}

// Whether the guest gets a confirmation, and no other meeting has them booked at that time.
spec fn is_newly_booked(
  meeting: Meeting,
  slot: Hold,
  guest: Guest,
  meetings: [Meeting],
  instructions: [Instruction],
) -> Bool {
  meeting.is_confirmed_to(guest.person, slot.number_for(guest), slot.time, instructions)
    and every other in meetings {
      other.request.id == meeting.request.id or not other.is_booked_at(guest.person, slot.time)
    }
}

spec fn lists_the_short(ids: [Text], meetings: [Meeting], now: Moment) -> Bool {
  ids == meetings.filter(meeting => meeting.is_short).map(meeting => meeting.request.id)
    and every meeting in meetings {
      if meeting.is_short { meeting.booking is some(slot) and now < slot.time.start }
    }
}

// Whether the outcome lists the meeting as short or confirms it, or else its slot has begun, and it
// has expired or goes on as a request.
spec fn is_still_heard_of(
  was: Meeting,
  meetings: [Meeting],
  outcome: Outcome,
  event: Event,
  now: Moment,
) -> Bool {
  outcome.short.has(was.request.id)
    or (any each in outcome.instructions {
      each.action == :confirm and each.meeting == was.request.id
    })
    or (was.booking is some(slot)
      and slot.time.start <= now
      and (outcome.expired.has(was.request.id) or any meeting in meetings {
        meeting.request == event.request_of(was) and meeting.booking is none
      }))
}

// Whether the meeting has each refusal that it had, and whoever withdraws is off its slot, and has
// refused that time. Only a withdrawal that leaves it short may drop those that were presumed.
spec fn remembers_refusals(meeting: Meeting, was: Meeting, event: Event) -> Bool {
  if event is :withdraw(withdrawal) and withdrawal.meeting == was.request.id {
    was.booking is some(slot)
      and not meeting.is_booked_at(withdrawal.person, slot.time)
      and meeting.is_turned_down_by(withdrawal.person, slot.time)
      and if event.leaves_short(was) {
        meeting.remembers_answers(was)
      } else {
        meeting.remembers(was)
      }
  } else {
    meeting.remembers(was)
  }
}

spec fn Negotiator.has_cause_to_move(self, meeting: Meeting, now: Moment) -> Bool {
  any other in @meetings {
    other.is_pursued()
      and (any hold in other.holds { meeting.is_in_the_way_of(hold) })
      and meeting.is_below(other)
      and not @board(now, calls_off_moves: true).has_an_offer(other)
  }
}

// A meeting could use an open time if it has room for a hold, or has one that displaces others.
spec fn Negotiator.misses_no_time(self, meeting: Meeting, now: Moment) -> Bool {
  if meeting.is_pursued()
      and (meeting.holds.size < (if meeting.is_short { 1 } else { @policy.max_holds })
        or any hold in meeting.holds { hold.displaces.size > 0 }) {
    not @board(now, calls_off_moves: meeting.is_displacing()).has_an_offer(meeting)
  }
}

// Whether the event's protected time, if it has any, is recorded, and all else is left alone.
spec fn records_protected(
  after: Map<Text, Calendar>,
  before: Map<Text, Calendar>,
  event: Event,
) -> Bool {
  (if event is :availability(reported) {
    after.get(reported.person) is some(calendar) and calendar.protected == reported.protected
  })
    and every person, calendar in before {
      (event is :availability(reported) and reported.person == person)
        or after.get(person) == calendar
    }
}

spec fn has_a_known_request(meeting: Meeting, before: [Meeting], event: Event) -> Bool {
  (event is :request(request) and request == meeting.request)
    or (event is :existing(existing) and existing.request == meeting.request)
    or any was in before { event.request_of(was) == meeting.request }
}

// Whether the meeting is still known, or else the outcome confirms it or says that it has expired.
spec fn is_accounted_for(request: Request, meetings: [Meeting], outcome: Outcome) -> Bool {
  (any meeting in meetings { meeting.request == request })
    or outcome.expired.has(request.id)
    or any each in outcome.instructions { each.action == :confirm and each.meeting == request.id }
}

spec fn Event.is_well_formed(self, meetings: [Meeting], now: Moment) -> Bool {
  match self {
    :availability(reported) => every span in reported.free + reported.protected {
      span.start <= span.end
    }
    :request(request) => is_new_and_valid(request, meetings)
    :existing(existing) => is_new_and_valid(existing.request, meetings)
    :withdraw(withdrawal) => any meeting in meetings {
      meeting.request.id == withdrawal.meeting
        and meeting.booking is some(slot)
        and slot.has_guest(withdrawal.person)
        and now < slot.time.start
    }
    :reprioritize(change) => any meeting in meetings { meeting.request.id == change.meeting }
    :abandon(id) => any meeting in meetings { meeting.request.id == id }
    :reply(_) | :tick => true
  }
}

spec fn is_new_and_valid(request: Request, meetings: [Meeting]) -> Bool {
  request.required.size > 0
    and 0s < request.length <= request.window.end - request.window.start
    and every meeting in meetings { meeting.request.id != request.id }
}

spec fn have_distinct_ids(meetings: [Meeting]) -> Bool {
  every at, meeting in meetings {
    every earlier in 0..at { meetings[earlier].request.id != meeting.request.id }
  }
}

// The meeting's request, with any new priority that this event gives it.
spec fn Event.request_of(self, meeting: Meeting) -> Request {
  if self is :reprioritize(change) and change.meeting == meeting.request.id {
    Request { ..meeting.request, priority: change.priority }
  } else {
    meeting.request
  }
}

spec fn Event.abandons(self, meeting: Meeting) -> Bool {
  self is :abandon(id) and id == meeting.request.id
}

spec fn Event.withdraws(self, meeting: Meeting, person: Str) -> Bool {
  self is :withdraw(withdrawal)
    and withdrawal.meeting == meeting.request.id
    and withdrawal.person == person
}

// Whether someone who is booked for the meeting, and doesn't withdraw, is approved for the seat.
spec fn Event.leaves_filled(self, meeting: Meeting, seat: Seat) -> Bool {
  meeting.booking is some(slot) and any guest in slot.guests {
    not @withdraws(meeting, guest.person)
      and (guest.person == seat.person or seat.delegates.has(guest.person))
  }
}

spec fn Event.leaves_short(self, meeting: Meeting) -> Bool {
  meeting.booking is not none
    and any seat in meeting.request.required { not @leaves_filled(meeting, seat) }
}

spec fn Event.declines(self, number: Int, person: Str) -> Bool {
  self is :reply(reply)
    and reply.answer == :decline
    and reply.hold == number
    and reply.person == person
}

spec fn Event.vouches_for(self, id: Str) -> Bool {
  self is :existing(existing) and existing.request.id == id
}
