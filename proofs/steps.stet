// The terms in which the steps of a call say what they need and what they keep.

part of negotiator

// What each step promises, if it neither takes in an event nor confirms anything.
spec fn Negotiator.has_negotiated(self, was: Negotiator, instructions: [Instruction]) -> Bool {
  spares_protected(instructions, @calendars)
    and follows(@meetings, was.meetings, instructions)
    and every each in instructions { each.action != :confirm }
}

// Whether carrying out the instructions takes the calendars from `before` to `after`.
spec fn follows(after: [Meeting], before: [Meeting], instructions: [Instruction]) -> Bool {
  every entry: Entry {
    copies(after, entry) == copies(before, entry) + net_effect(instructions, entry)
  }
}

spec fn have_no_new_acceptance(after: [Meeting], before: [Meeting]) -> Bool {
  after.size == before.size
    and every at, meeting in after { meeting.has_no_new_acceptance(before[at]) }
}

// Whether each hold was already there, or else has a number above `last`.
spec fn have_no_old_number(after: [Meeting], before: [Meeting], last: Int) -> Bool {
  after.size == before.size and every at, meeting in after {
    every hold in meeting.holds {
      hold.number > last or before[at].offers(hold.number, hold.time)
    }
  }
}

// Whether these are the same meetings, with the same bookings and nothing more held.
spec fn hold_no_more(after: [Meeting], before: [Meeting]) -> Bool {
  after.size == before.size and every at, meeting in after {
    meeting.request == before[at].request
      and meeting.booking == before[at].booking
      and meeting.holds_no_more_than(before[at])
  }
}

// Whether the event has left each booking alone, but for a meeting that it adds or abandons.
spec fn keeps_bookings(after: [Meeting], before: [Meeting], event: Event) -> Bool {
  (every was in before { event.abandons(was) or has_same_booking(was, after) })
    and every meeting in after {
      has_same_booking(meeting, before)
        or ((meeting.booking is none or event.vouches_for(meeting.request.id))
          and every was in before { was.request.id != meeting.request.id })
    }
}

spec fn are_warranted(instructions: [Instruction], meetings: [Meeting]) -> Bool {
  every each in instructions {
    each.action != :confirm or any meeting in meetings { meeting.warrants(each) }
  }
}

// Whether each confirmation is for its meeting's booking, and any holds that the meeting has are
// numbered above `last`.
spec fn are_booked(instructions: [Instruction], meetings: [Meeting], last: Int) -> Bool {
  every each in instructions {
    each.action != :confirm or any meeting in meetings {
      meeting.request.id == each.meeting
        and meeting.booking?.number == each.hold
        and every hold in meeting.holds { hold.number > last }
    }
  }
}

// Whether each new booking is confirmed to its people and clashes with no other, and a meeting has
// only left its slot to a more important one that's now confirmed there.
spec fn are_fairly_booked(
  after: [Meeting],
  before: [Meeting],
  instructions: [Instruction],
) -> Bool {
  after.size == before.size and every at, meeting in after {
    meeting.request == before[at].request
      and if meeting.booking != before[at].booking {
        meeting.is_confirmed_by(instructions)
          and has_its_slot_alone(meeting, after)
          and if before[at].booking is some(slot) {
            any position, other in after {
              before[position].booking is none
                and meeting.is_below(other)
                and other.is_in_the_way_of(slot)
            }
          }
      }
  }
}

// Whether placing the proposal for the meeting at this position would clash with nothing.
spec fn may_place(meetings: [Meeting], at: Int, proposal: Proposal) -> Bool {
  0 <= at < meetings.size
    and not meetings[at].keeps(proposal.time)
    and not meetings[at].is_displacing()
    and every person in proposal.people {
      every position, other in meetings {
        position == at or meetings[at].may_hold(person, proposal.time, proposal.displaces, other)
      }
    }
}

spec fn is_clear_of(meetings: [Meeting], proposal: Proposal) -> Bool {
  every person in proposal.people {
    every other in meetings {
      not other.is_held_at(person, proposal.time) and not other.is_booked_at(person, proposal.time)
    }
  }
}

spec fn Negotiator.may_join(
  self,
  meeting: Meeting,
  hold: Hold,
  people: [Text],
  now: Moment,
) -> Bool {
  every person in people {
    is_unprotected(@calendars, person, hold.time)
      and not hold.has_guest(person)
      and people.count(each => each == person) == 1
      and if hold.time.has_length() { @board(now).is_free(person, hold.time, meeting.request.id) }
  }
}

// Whether this lists the position of every meeting, most important first.
spec fn is_by_priority(order: [Size], meetings: [Meeting]) -> Bool {
  (every at in order { at < meetings.size })
    and (every at in 0..meetings.size {
      any each in order { each == at }
    })
    and every turn, at in order {
      every earlier in 0..turn { not meetings[order[earlier]].is_below(meetings[at]) }
    }
}

spec fn are_moves_needed(meetings: [Meeting]) -> Bool {
  every meeting in meetings {
    if meeting.is_asked_to_move() {
      any other in meetings { other.needs_the_slot_of(meeting) }
    }
  }
}

// Whether there's nothing more to offer, and nothing to call off.
spec fn Negotiator.is_at_rest(self, now: Moment) -> Bool {
  are_moves_needed(@meetings) and every meeting in @meetings { @misses_no_time(meeting, now) }
}

spec fn Negotiator.have_had_their_turn(self, positions: [Size], now: Moment) -> Bool {
  every at in positions { at < @meetings.size and @misses_no_time(@meetings[at], now) }
}
