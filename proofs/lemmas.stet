// Lemmas for the negotiator's claims.

part of negotiator

proof fn acceptances_stay_true(meeting: Meeting, was: Meeting, before: [Meeting], event: Event) {
  require meeting.request == was.request and meeting.has_no_new_acceptance(was)
  require has_true_acceptances(was, before, event)
  claim has_true_acceptances(meeting, before, event)
}

proof fn no_new_acceptance_adds_up(last: [Meeting], middle: [Meeting], first: [Meeting]) {
  about have_no_new_acceptance(last, middle), have_no_new_acceptance(middle, first)
  claim if have_no_new_acceptance(last, middle) and have_no_new_acceptance(middle, first) {
    have_no_new_acceptance(last, first)
  }
}

proof fn no_old_number_adds_up(
  last: [Meeting],
  middle: [Meeting],
  first: [Meeting],
  high: Int,
  low: Int,
) {
  about have_no_old_number(last, middle, high), have_no_old_number(middle, first, low)
  claim if have_no_old_number(last, middle, high)
      and have_no_old_number(middle, first, low)
      and low <= high {
    have_no_old_number(last, first, low)
  }
}

proof fn the_rest_is_released(
  instructions: [Instruction],
  before: [Meeting],
  after: [Meeting],
  event: Event,
  last: Int,
) {
  require have_distinct_ids(before) and have_distinct_ids(after)
  require every was in before { is_numbered_up_to(was, last) }
  require every was in before { follows_for(was.request.id, after, before, instructions) }
  require if event is :abandon(id) {
    every meeting in after { meeting.request.id != id }
  }

  require are_booked(instructions, after, last)
  claim releases_the_rest(instructions, before, event)

  prove every was in before {
    if event is :abandon(id) and id == was.request.id { releases_all_but(instructions, was, none) }
  } by {
    what_is_gone_is_released(was, none, before, after, instructions, last)
  }

  prove every was in before {
    every each in instructions {
      if each.action == :confirm and each.meeting == was.request.id {
        releases_all_but(instructions, was, each.time)
      }
    }
  } by {
    what_is_gone_is_released(was, each.time, before, after, instructions, last)
  }
}

spec fn follows_for(
  id: Str,
  after: [Meeting],
  before: [Meeting],
  instructions: [Instruction],
) -> Bool {
  every entry: Entry {
    entry.meeting != id
      or copies(after, entry) == copies(before, entry) + net_effect(instructions, entry)
  }
}

proof fn what_is_gone_is_released(
  was: Meeting,
  kept: Span?,
  before: [Meeting],
  after: [Meeting],
  instructions: [Instruction],
  last: Int,
) {
  require before.has(was) and follows_for(was.request.id, after, before, instructions)
  require is_numbered_up_to(was, last)
  require every meeting in after {
    meeting.request.id != was.request.id
      or ((meeting.booking is not some(slot) or slot.time == kept)
        and every hold in meeting.holds { hold.number > last })
  }

  claim releases_all_but(instructions, was, kept)

  if was.booking is some(slot) and slot.time != kept {
    hold_is_released(was, slot, before, after, instructions, last)
  }

  prove every hold in was.holds {
    if hold.time != kept { tells_all(instructions, :release, hold) }
  } by {
    hold_is_released(was, hold, before, after, instructions, last)
  }
}

proof fn hold_is_released(
  was: Meeting,
  hold: Hold,
  before: [Meeting],
  after: [Meeting],
  instructions: [Instruction],
  last: Int,
) {
  require before.has(was) and follows_for(was.request.id, after, before, instructions)
  require (was.holds.has(hold) or was.booking == hold) and is_numbered_up_to(was, last)
  require every meeting in after {
    meeting.request.id != was.request.id
      or (not meeting.has_slot_at(hold.time) and every each in meeting.holds { each.number > last })
  }

  claim releases_slot(instructions, hold)

  prove every guest in hold.guests {
    any each in instructions {
      each.action == :release
        and each.hold == hold.number_for(guest)
        and each.time == hold.time
        and each.person == guest.person
    }
  } by {
    entry = Entry {
      meeting: was.request.id,
      hold: hold.number_for(guest),
      person: guest.person,
      time: hold.time,
    }

    prove every meeting in after { meeting.copies(entry) == 0 }
  }
}

// Whether this is `was`, less some of its slot or holds.
spec fn has_shrunk(meeting: Meeting, was: Meeting) -> Bool {
  meeting.request == was.request
    and (every hold in meeting.holds { was.holds.has(hold) })
    and (meeting.is_pursued() or not was.is_pursued())
    and (meeting.booking is not some(slot) or every guest in slot.guests { was.books(slot, guest) })
}

proof fn leaving_keeps_holds_apart(after: [Meeting], before: [Meeting]) {
  require holds_do_not_clash(before) and after.size == before.size
  require every at, was in before { has_shrunk(after[at], was) }
  claim holds_do_not_clash(after)

  prove every at, meeting in after {
    every person: Text {
      every time: Span {
        (if meeting.is_held_at(person, time) { before[at].is_held_at(person, time) })
          and (if meeting.is_booked_at(person, time) { before[at].is_booked_at(person, time) })
      }
    }
  }
}

proof fn less_keeps_holds_apart(after: [Meeting], before: [Meeting]) {
  require holds_do_not_clash(before) and hold_no_more(after, before)
  claim holds_do_not_clash(after)

  prove every at, meeting in after {
    every person: Text {
      every time: Span {
        if meeting.is_held_at(person, time) { before[at].is_held_at(person, time) }
      }
    }
  }
}

// Only the meeting at this position has changed, and whatever it has gained clashes with nothing.
proof fn a_change_keeps_holds_apart(after: [Meeting], before: [Meeting], at: Int) {
  require holds_do_not_clash(before) and 0 <= at < before.size and after.size == before.size
  require every position, was in before { position == at or after[position] == was }
  require after[at].request == before[at].request and after[at].booking == before[at].booking
  require before[at].is_displacing() or not after[at].is_displacing()
  require every hold in after[at].holds {
    every guest in hold.guests {
      every position, other in before {
        position == at or before[at].may_hold(guest.person, hold.time, hold.displaces, other)
      }
    }
  }

  claim holds_do_not_clash(after)
}

// Only the meeting at this position has a new priority.
proof fn deferring_keeps_holds_apart(after: [Meeting], before: [Meeting], at: Int) {
  require holds_do_not_clash(before) and 0 <= at < before.size and after.size == before.size
  require every position, was in before {
    after[position].booking == was.booking
      and after[position].is_short == was.is_short
      and after[position].request.id == was.request.id
      and after[position].holds_no_more_than(was)
  }

  require every position, other in after {
    position == at
      or (other.request == before[position].request
        and respects(after[at], other)
        and respects(other, after[at]))
  }

  claim holds_do_not_clash(after)

  prove every position, meeting in after {
    every person: Text {
      every time: Span {
        if meeting.is_held_at(person, time) { before[position].is_held_at(person, time) }
      }
    }
  }
}

// Whether the meeting has booked this one of its holds, and confirmed it.
spec fn has_confirmed(
  meeting: Meeting,
  was: Meeting,
  hold: Hold,
  instructions: [Instruction],
) -> Bool {
  was.holds.has(hold) and meeting.has_booked(was, hold) and was.confirms(hold, instructions)
}

spec fn has_made_way(
  meeting: Meeting,
  was: Meeting,
  hold: Hold,
  instructions: [Instruction],
) -> Bool {
  if was.is_in_the_way_of(hold) {
    was.has_new_time() and has_confirmed(meeting, was, was.holds[0], instructions)
  } else {
    meeting == was
  }
}

// Whether the meeting at this position has booked the hold, and each in its way has moved.
spec fn has_taken_its_place(
  after: [Meeting],
  before: [Meeting],
  at: Int,
  hold: Hold,
  instructions: [Instruction],
) -> Bool {
  after.size == before.size
    and 0 <= at < before.size
    and has_confirmed(after[at], before[at], hold, instructions)
    and every position, was in before {
      position == at or has_made_way(after[position], was, hold, instructions)
    }
}

// A meeting that books a hold only has the people of that hold, and those who stay in its slot.
proof fn booking_adds_a_hold(meeting: Meeting, was: Meeting, hold: Hold) {
  require meeting.has_booked(was, hold)
  claim every person: Text {
    every time: Span {
      if meeting.is_booked_at(person, time) {
        hold.takes(person, time) or (was.has_slot_at(hold.time) and was.is_booked_at(person, time))
      }
    }
  }
}

proof fn a_booked_hold_is_alone(
  after: [Meeting],
  before: [Meeting],
  at: Int,
  hold: Hold,
  instructions: [Instruction],
  position: Int,
  booked: Hold,
) {
  require holds_do_not_clash(before) and has_taken_its_place(after, before, at, hold, instructions)
  require 0 <= position < before.size
    and has_confirmed(after[position], before[position], booked, instructions)
  require if position == at { booked == hold } else { booked.displaces.is_empty() }
  claim is_confirmed(after[position], before[position], after, instructions)

  prove every elsewhere, other in after {
    if elsewhere != position { not other.is_in_the_way_of(booked) }
  } by {
    holds_are_apart(before, position, elsewhere)
    if elsewhere == at {
      booking_adds_a_hold(other, before[at], hold)
    } else if before[elsewhere].is_in_the_way_of(hold) {
      booking_adds_a_hold(other, before[elsewhere], before[elsewhere].holds[0])
    }
  }

  prove before[position].is_confirmed_to(
    booked.guests[0].person,
    booked.number,
    booked.time,
    instructions,
  )
}

proof fn making_way_is_fair(
  after: [Meeting],
  before: [Meeting],
  at: Int,
  hold: Hold,
  instructions: [Instruction],
) {
  require holds_do_not_clash(before) and has_taken_its_place(after, before, at, hold, instructions)
  require before[at].is_pursued()
  claim are_fairly_booked(after, before, instructions)

  a_booked_hold_is_alone(after, before, at, hold, instructions, at, hold)
  prove every position, was in before {
    if position != at and was.is_in_the_way_of(hold) {
      is_confirmed(after[position], was, after, instructions)
        and may_change(after[position], was, before, instructions)
    }
  } by {
    a_booked_hold_is_alone(after, before, at, hold, instructions, position, was.holds[0])
    holds_are_apart(before, at, position)
  }
}

proof fn holds_are_apart(meetings: [Meeting], at: Int, position: Int) {
  require holds_do_not_clash(meetings)
    and 0 <= at < meetings.size
    and 0 <= position < meetings.size
    and at != position
  claim every hold in meetings[at].holds {
    every each in meetings[position].holds { not each.clashes(hold) }
  }

  claim every hold in meetings[at].holds {
    if meetings[position].is_in_the_way_of(hold) {
      meetings[at].is_pursued()
        and meetings[position].is_below(meetings[at])
        and not meetings[position].is_displacing()
        and hold.displaces.has(meetings[position].request.id)
    }
  }
}

proof fn fair_bookings_add_up(
  last: [Meeting],
  middle: [Meeting],
  first: [Meeting],
  earlier: [Instruction],
  later: [Instruction],
) {
  require are_fairly_booked(middle, first, earlier) and are_fairly_booked(last, middle, later)
  require every at, was in first { middle[at] == was or last[at] == middle[at] }
  claim are_fairly_booked(last, first, earlier + later)
}

spec fn have_same_bookings(after: [Meeting], before: [Meeting]) -> Bool {
  after.size == before.size and every at, was in before {
    after[at].request == was.request
      and after[at].booking == was.booking
      and after[at].is_short == was.is_short
  }
}

proof fn warrants_are_no_newer(instructions: [Instruction], after: [Meeting], before: [Meeting]) {
  require are_warranted(instructions, after)
  require have_same_bookings(after, before) and have_no_new_acceptance(after, before)
  claim are_warranted(instructions, before)
}

proof fn bookings_stand(
  instructions: [Instruction],
  after: [Meeting],
  before: [Meeting],
  last: Int,
) {
  require are_booked(instructions, before, last)
  require have_same_bookings(after, before) and have_no_old_number(after, before, last)
  claim are_booked(instructions, after, last)
}

// Only the step from `before` to `after` books anything, and `all` has its instructions.
proof fn bookings_stay_fair(
  last: [Meeting],
  after: [Meeting],
  before: [Meeting],
  first: [Meeting],
  step: [Instruction],
  all: [Instruction],
) {
  require are_fairly_booked(after, before, step) and every each in step { all.has(each) }
  require have_same_bookings(before, first) and have_same_bookings(last, after)
  require have_no_new_guest(before, first)
  claim are_fairly_booked(last, first, all)
}

proof fn booking_keeps_holds_apart(
  after: [Meeting],
  before: [Meeting],
  at: Int,
  hold: Hold,
  instructions: [Instruction],
) {
  require holds_do_not_clash(before) and has_taken_its_place(after, before, at, hold, instructions)
  claim holds_do_not_clash(after)

  prove every position, meeting in after {
    every person: Text {
      every time: Span {
        if meeting.is_booked_at(person, time) {
          before[position].is_booked_at(person, time) or before[position].is_held_at(person, time)
        }
      }
    }
  }

  prove every position, meeting in after {
    meeting == before[position]
      or (meeting.holds.is_empty() and meeting.request == before[position].request)
  }
}

proof fn forgetting_keeps_holds_apart(after: [Meeting], before: [Meeting]) {
  require holds_do_not_clash(before)
    and have_distinct_ids(after)
    and every meeting in after { before.has(meeting) }
  claim holds_do_not_clash(after)
}

proof fn bumping_clears_a_move(
  bumped: [Meeting],
  board: Board,
  at: Int,
  proposal: Proposal,
  move: Move,
) {
  require 0 <= at < board.meetings.size and have_distinct_ids(board.meetings)
  require board.meetings[at].holds.is_empty()
  require not board.calls_off_moves and board.is_sound_move(board.meetings[at], proposal, move)
  require hold_no_more(bumped, board.meetings) and every position, was in board.meetings {
    if proposal.leaves_no_hold_to(was) { bumped[position].holds.is_empty() }
  }

  claim is_clear_of(bumped, move.to)
}
