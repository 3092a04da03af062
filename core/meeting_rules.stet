// The terms in which the claims about a meeting are stated.

part of meeting

// How many times this meeting has the entry on a calendar.
pub spec fn Meeting.copies(self, entry: Entry) -> Int {
  claim result >= 0

  if @request.id != entry.meeting { return 0 }
  @holds.sum(hold => hold.copies(entry))
    + if @booking is some(slot) { slot.booked_copies(slot.guests, entry) } else { 0 }
}

// Whether carrying out the instructions takes the calendars from what `was` has to what this has.
pub spec fn Meeting.follows(self, was: Meeting, instructions: [Instruction]) -> Bool {
  every entry: Entry {
    @copies(entry) == was.copies(entry) + net_effect(instructions, entry)
  }
}

pub spec fn Meeting.offers(self, number: Int, time: Span) -> Bool {
  any hold in @holds { hold.number == number and hold.time == time }
}

pub spec fn Meeting.uses_number(self, number: Int) -> Bool {
  (@booking is some(slot) and slot.is_known_by(number))
    or any hold in @holds { hold.number == number }
}

pub spec fn Meeting.is_below(self, other: Meeting) -> Bool {
  @request.priority < other.request.priority
}

pub spec fn Meeting.is_held_at(self, person: Str, time: Span) -> Bool {
  any hold in @holds { hold.takes(person, time) }
}

pub spec fn Meeting.is_booked_at(self, person: Str, time: Span) -> Bool {
  @booking is some(slot) and slot.takes(person, time)
}

pub spec fn Meeting.holds_no_more_than(self, was: Meeting) -> Bool {
  every hold in @holds {
    any earlier in was.holds {
      earlier.time == hold.time
        and earlier.displaces == hold.displaces
        and every guest in hold.guests { earlier.has_guest(guest.person) }
    }
  }
}

// Whether this meeting may hold the person at this time, as far as the other is concerned.
pub spec fn Meeting.may_hold(
  self,
  person: Str,
  time: Span,
  displaces: [Text],
  other: Meeting,
) -> Bool {
  not other.is_held_at(person, time)
    and if other.is_booked_at(person, time) {
      @is_pursued()
        and other.is_below(self)
        and not other.is_displacing()
        and any id in displaces { id == other.request.id }
    }
}

// Whether this is `was` with one more hold, on which nobody has answered.
pub spec fn Meeting.has_added(
  self,
  was: Meeting,
  time: Span,
  people: [Text],
  displaces: [Text],
) -> Bool {
  @holds.size == was.holds.size + 1
    and @holds[..was.holds.size] == was.holds
    and @refusals == was.refusals
    and @holds.last() is some(hold)
    and hold.time == time
    and hold.displaces == displaces
    and (every guest in hold.guests { people.has(guest.person) and not guest.has_accepted })
    and every person in people { hold.has_guest(person) }
}

// Whether this meeting has the slot, and the guest is booked for it just as they are there.
pub spec fn Meeting.books(self, slot: Hold, guest: Guest) -> Bool {
  @booking is some(own)
    and own.number == slot.number
    and own.time == slot.time
    and own.guests.has(guest)
}

// Whether this is `was` once the hold is booked, beside those who stay if it's for the slot.
pub spec fn Meeting.has_booked(self, was: Meeting, hold: Hold) -> Bool {
  @request == was.request
    and not @is_short
    and @holds.is_empty()
    and @booking is some(slot)
    and slot.time == hold.time
    and if was.booking is some(before) and before.time == hold.time {
      slot.number == before.number
        and (every guest in before.guests { slot.guests.has(guest) })
        and every guest in slot.guests {
          before.guests.has(guest)
            or (hold.has_guest(guest.person) and guest.joined_under == hold.number)
        }
    } else {
      slot.number == hold.number and slot.guests == hold.guests
    }
}

// Whether the instructions confirm this time of this meeting to the person, under this number.
pub spec fn Meeting.is_confirmed_to(
  self,
  person: Str,
  number: Int,
  time: Span,
  instructions: [Instruction],
) -> Bool {
  any each in instructions {
    each.action == :confirm
      and each.meeting == @request.id
      and each.hold == number
      and each.time == time
      and each.person == person
  }
}

// Whether the hold has guests, and the instructions confirm it to them all.
pub spec fn Meeting.confirms(self, hold: Hold, instructions: [Instruction]) -> Bool {
  hold.guests.size > 0 and every guest in hold.guests {
    @is_confirmed_to(guest.person, hold.number, hold.time, instructions)
  }
}

// Whether this is `was` without this person in its slot, and they count as having declined it.
pub spec fn Meeting.has_lost(self, was: Meeting, person: Str) -> Bool {
  was.booking is some(before)
    and @booking is some(slot)
    and slot.number == before.number
    and slot.time == before.time
    and (every guest in slot.guests { guest.person != person and before.guests.has(guest) })
    and (every guest in before.guests { guest.person == person or slot.guests.has(guest) })
    and @is_turned_down_by(person, slot.time)
    and if @is_short { @remembers_answers(was) } else { @remembers(was) }
}

pub spec fn Meeting.is_turned_down_by(self, person: Str, time: Span) -> Bool {
  any refusal in @refusals {
    refusal.person == person and refusal.time == time and not refusal.is_presumed
  }
}

pub spec fn Meeting.remembers(self, was: Meeting) -> Bool {
  every refusal in was.refusals { @refusals.has(refusal) }
}

// Whether it still has each time that someone declined, ignored or withdrew from.
pub spec fn Meeting.remembers_answers(self, was: Meeting) -> Bool {
  every refusal in was.refusals { refusal.is_presumed or @refusals.has(refusal) }
}

// Whether the time has a length, and doesn't overlap this meeting's slot.
pub spec fn Meeting.could_move_to(self, time: Span) -> Bool {
  time.has_length() and (@booking is not some(slot) or not slot.time.overlaps(time))
}

// Whether none of these people has refused this time, or is booked for it already.
pub spec fn Meeting.could_invite(self, time: Span, people: [Text]) -> Bool {
  every person in people {
    not @is_refused_by(person, time) and not @is_booked_at(person, time)
  }
}

// Whether this meeting could hold these people at this time, as far as its own rules go.
pub spec fn Meeting.could_hold(self, time: Span, people: [Text]) -> Bool {
  time.has_length()
    and (not @keeps(time) or (@is_short and @has_slot_at(time)))
    and @could_invite(time, people)
}

pub spec fn Meeting.is_refused_by(self, person: Str, time: Span) -> Bool {
  any refusal in @refusals { refusal.person == person and refusal.time.overlaps(time) }
}

// Whether the time overlaps this meeting's slot, or one of its holds that displaces nothing.
pub spec fn Meeting.keeps(self, time: Span) -> Bool {
  (@booking is some(slot) and slot.time.overlaps(time))
    or any hold in @holds { hold.displaces.is_empty() and hold.time.overlaps(time) }
}

pub spec fn Meeting.is_holding(self, time: Span, person: Str) -> Bool {
  any hold in @holds {
    hold.time == time and any guest in hold.guests { guest.person == person }
  }
}

pub spec fn Meeting.has_acceptance(self, number: Int, time: Span, person: Str) -> Bool {
  any hold in @holds {
    hold.number == number
      and hold.time == time
      and any guest in hold.guests { guest.person == person and guest.has_accepted }
  }
}

pub spec fn Meeting.has_no_new_acceptance(self, was: Meeting) -> Bool {
  every hold in @holds {
    every guest in hold.guests {
      if guest.has_accepted { was.has_acceptance(hold.number, hold.time, guest.person) }
    }
  }
}

// Whether someone who is booked for this time is approved for the seat.
pub spec fn Meeting.has_seated(self, seat: Seat, time: Span) -> Bool {
  @booking is some(slot) and slot.time == time and any guest in slot.guests {
    guest.person == seat.person or seat.delegates.has(guest.person)
  }
}

// Whether this meeting's hold is accepted by the person who is told, and by someone for each seat
// that's still to be filled at that time.
pub spec fn Meeting.warrants(self, confirmation: Instruction) -> Bool {
  Instruction { meeting, hold, person, time, .. } = confirmation
  @request.id == meeting
    and @has_acceptance(hold, time, person)
    and every seat in @request.required {
      @has_seated(seat, time)
        or @has_acceptance(hold, time, seat.person)
        or any delegate in seat.delegates { @has_acceptance(hold, time, delegate) }
    }
}

// Whether each seat has someone who has accepted this hold's time, on the hold or in the slot.
pub spec fn Meeting.is_accepted(self, hold: Hold) -> Bool {
  every seat in @request.required {
    @has_seated(seat, hold.time) or any guest in hold.guests {
      guest.has_accepted and (guest.person == seat.person or seat.delegates.has(guest.person))
    }
  }
}

pub spec fn Meeting.spares_protected(self, calendars: Map<Text, Calendar>) -> Bool {
  every hold in @holds {
    every guest in hold.guests { is_unprotected(calendars, guest.person, hold.time) }
  }
}
