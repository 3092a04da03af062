// The terms in which the steps of a call say what they need and what they keep.

part of negotiator

// What each step promises, if it neither takes in an event nor confirms anything.
spec fn Negotiator.has_negotiated(
  self,
  was: Negotiator,
  instructions: [Instruction],
  now: Moment,
) -> Bool {
  spares_protected(instructions, @calendars)
    and invites_ahead(instructions, now)
    and follows(@meetings, was.meetings, instructions)
    and every each in instructions { each.action != :confirm }
}

// Whether carrying out the instructions takes the calendars from `before` to `after`.
spec fn follows(after: [Meeting], before: [Meeting], instructions: [Instruction]) -> Bool {
  every entry: Entry {
    copies(after, entry) == copies(before, entry) + net_effect(instructions, entry)
  }
}

spec fn have_no_new_acceptance(after: [Meeting], before: [Meeting]) -> Bool {
  after.size == before.size
    and every at, meeting in after { meeting.has_no_new_acceptance(before[at]) }
}

spec fn have_no_new_guest(after: [Meeting], before: [Meeting]) -> Bool {
  after.size == before.size and every at, meeting in after {
    every hold in meeting.holds {
      every guest in hold.guests { before[at].is_holding(hold.time, guest.person) }
    }
  }
}

// Whether each hold was already there, or else has a number above `last`.
spec fn have_no_old_number(after: [Meeting], before: [Meeting], last: Int) -> Bool {
  after.size == before.size and every at, meeting in after {
    every hold in meeting.holds {
      hold.number > last or before[at].offers(hold.number, hold.time)
    }
  }
}

// Whether these are the same meetings, with the same bookings and nothing more held.
spec fn hold_no_more(after: [Meeting], before: [Meeting]) -> Bool {
  after.size == before.size and every at, meeting in after {
    meeting.request == before[at].request
      and meeting.booking == before[at].booking
      and meeting.holds_no_more_than(before[at])
  }
}

// Whether this is `was` after the event, with the same booking but for whoever withdraws.
spec fn has_taken_in(meeting: Meeting, was: Meeting, event: Event) -> Bool {
  meeting.request == event.request_of(was)
    and if event is :withdraw(withdrawal) and withdrawal.meeting == was.request.id {
      meeting.has_lost(was, withdrawal.person)
    } else {
      meeting.booking == was.booking and meeting.remembers(was)
    }
}

// Whether that goes for each meeting, but for one that the event adds or abandons.
spec fn keeps_bookings(after: [Meeting], before: [Meeting], event: Event) -> Bool {
  (every was in before {
    event.abandons(was) or any meeting in after { has_taken_in(meeting, was, event) }
  })
    and every meeting in after {
      (any was in before { has_taken_in(meeting, was, event) })
        or ((meeting.booking is none or event.vouches_for(meeting.request.id))
          and not meeting.is_short
          and every was in before { was.request.id != meeting.request.id })
    }
}

// Whether each short meeting whose slot has begun is now a request, and the rest are left alone.
spec fn have_given_up_begun_slots(after: [Meeting], before: [Meeting], now: Moment) -> Bool {
  after.size == before.size and every at, was in before {
    if was.is_past_rescue(now) {
      after[at].request == was.request
        and after[at].booking is none
        and after[at].refusals == was.refusals
        and every hold in after[at].holds { was.holds.has(hold) }
    } else {
      after[at] == was
    }
  }
}

spec fn are_warranted(instructions: [Instruction], meetings: [Meeting]) -> Bool {
  every each in instructions {
    each.action != :confirm or any meeting in meetings { meeting.warrants(each) }
  }
}

// Whether each confirmation is for its meeting's booking, and any holds that the meeting has are
// numbered above `last`.
spec fn are_booked(instructions: [Instruction], meetings: [Meeting], last: Int) -> Bool {
  every each in instructions {
    each.action != :confirm or any meeting in meetings {
      meeting.request.id == each.meeting
        and meeting.has_slot_at(each.time)
        and every hold in meeting.holds { hold.number > last }
    }
  }
}

// Whether each booking that has changed is confirmed, and clashes with no other for those who are
// new to it. A meeting has only left its slot if it was short, or for one that's now confirmed
// there.
spec fn are_fairly_booked(
  after: [Meeting],
  before: [Meeting],
  instructions: [Instruction],
) -> Bool {
  after.size == before.size and every at, meeting in after {
    meeting.request == before[at].request
      and if meeting.booking != before[at].booking {
        is_confirmed(meeting, before[at], after, instructions)
          and may_change(meeting, before[at], before, instructions)
      }
  }
}

spec fn is_confirmed(
  meeting: Meeting,
  was: Meeting,
  after: [Meeting],
  instructions: [Instruction],
) -> Bool {
  not meeting.is_short
    and meeting.booking is some(slot)
    and (any each in instructions {
      each.action == :confirm and each.meeting == meeting.request.id and each.time == slot.time
    })
    and every guest in slot.guests {
      was.books(slot, guest)
        or (was.is_holding(slot.time, guest.person)
          and is_newly_booked(meeting, slot, guest, after, instructions))
    }
}

spec fn may_change(
  meeting: Meeting,
  was: Meeting,
  before: [Meeting],
  instructions: [Instruction],
) -> Bool {
  slot = was.booking else return true
  if meeting.has_slot_at(slot.time) {
    return every guest in slot.guests { meeting.books(slot, guest) }
  }

  was.is_short or any each in instructions {
    each.action == :confirm and was.is_booked_at(each.person, each.time) and any other in before {
      other.request.id == each.meeting and was.is_below(other) and other.is_pursued()
    }
  }
}

// Whether placing the proposal for the meeting at this position would clash with nothing.
spec fn may_place(meetings: [Meeting], at: Int, proposal: Proposal) -> Bool {
  0 <= at < meetings.size
    and meetings[at].could_hold(proposal.time, proposal.people)
    and not meetings[at].is_displacing()
    and (proposal.displaces.is_empty() or not is_waited_for(meetings[at], meetings))
    and every person in proposal.people {
      every position, other in meetings {
        position == at or meetings[at].may_hold(person, proposal.time, proposal.displaces, other)
      }
    }
}

// Whether the meeting only waits for the other to move if that's a lesser one.
spec fn respects(meeting: Meeting, other: Meeting) -> Bool {
  other.is_below(meeting) or not meeting.needs_the_slot_of(other)
}

spec fn is_waited_for(meeting: Meeting, meetings: [Meeting]) -> Bool {
  any other in meetings { other.needs_the_slot_of(meeting) }
}

spec fn is_clear_of(meetings: [Meeting], proposal: Proposal) -> Bool {
  every person in proposal.people {
    every other in meetings {
      not other.is_held_at(person, proposal.time) and not other.is_booked_at(person, proposal.time)
    }
  }
}

// Whether this lists the position of every meeting, most important first.
spec fn is_by_priority(order: [Size], meetings: [Meeting]) -> Bool {
  (every at in order { at < meetings.size })
    and (every at in 0..meetings.size {
      any each in order { each == at }
    })
    and every turn, at in order {
      every earlier in 0..turn { not meetings[order[earlier]].is_below(meetings[at]) }
    }
}

spec fn are_moves_needed(meetings: [Meeting]) -> Bool {
  every meeting in meetings {
    if meeting.is_asked_to_move() {
      any other in meetings { other.needs_the_slot_of(meeting) }
    }
  }
}

// Whether there's nothing more to offer, and nothing to call off.
spec fn Negotiator.is_at_rest(self, now: Moment) -> Bool {
  are_moves_needed(@meetings) and every meeting in @meetings { @misses_no_time(meeting, now) }
}

spec fn Negotiator.have_had_their_turn(self, positions: [Size], now: Moment) -> Bool {
  every at in positions { at < @meetings.size and @misses_no_time(@meetings[at], now) }
}
