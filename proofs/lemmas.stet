// Lemmas for the negotiator's claims.

part of negotiator

proof fn acceptances_stay_true(meeting: Meeting, was: Meeting, before: [Meeting], event: Event) {
  require meeting.request == was.request and meeting.has_no_new_acceptance(was)
  require has_true_acceptances(was, before, event)
  claim has_true_acceptances(meeting, before, event)
}

proof fn no_new_acceptance_adds_up(last: [Meeting], middle: [Meeting], first: [Meeting]) {
  about have_no_new_acceptance(last, middle), have_no_new_acceptance(middle, first)
  claim if have_no_new_acceptance(last, middle) and have_no_new_acceptance(middle, first) {
    have_no_new_acceptance(last, first)
  }
}

proof fn no_old_number_adds_up(
  last: [Meeting],
  middle: [Meeting],
  first: [Meeting],
  high: Int,
  low: Int,
) {
  about have_no_old_number(last, middle, high), have_no_old_number(middle, first, low)
  claim if have_no_old_number(last, middle, high)
      and have_no_old_number(middle, first, low)
      and low <= high {
    have_no_old_number(last, first, low)
  }
}

proof fn the_rest_is_released(
  instructions: [Instruction],
  before: [Meeting],
  after: [Meeting],
  event: Event,
  last: Int,
) {
  require have_distinct_ids(before) and have_distinct_ids(after)
  require every was in before { is_numbered_up_to(was, last) }
  require every was in before { follows_for(was.request.id, after, before, instructions) }
  require if event is :abandon(id) {
    every meeting in after { meeting.request.id != id }
  }

  require are_booked(instructions, after, last)
  require every each in instructions {
    each.action != :confirm or any was in before { is_agreed(each, was, event) }
  }

  claim releases_the_rest(instructions, before, event)

  prove every was in before {
    if event is :abandon(id) and id == was.request.id { releases_all_but(instructions, was, none) }
  } by {
    what_is_gone_is_released(was, none, before, after, instructions)
  }
}

spec fn follows_for(
  id: Str,
  after: [Meeting],
  before: [Meeting],
  instructions: [Instruction],
) -> Bool {
  every entry: Entry {
    entry.meeting != id
      or copies(after, entry) == copies(before, entry) + net_effect(instructions, entry)
  }
}

proof fn what_is_gone_is_released(
  was: Meeting,
  kept: Int?,
  before: [Meeting],
  after: [Meeting],
  instructions: [Instruction],
) {
  require before.has(was) and follows_for(was.request.id, after, before, instructions)
  require was.booking is not some(slot) or slot.number != kept
  require every meeting in after {
    meeting.request.id != was.request.id
      or ((meeting.booking is not some(slot) or slot.number == kept)
        and every hold in meeting.holds { not was.uses_number(hold.number) })
  }

  claim releases_all_but(instructions, was, kept)

  if was.booking is some(slot) { hold_is_released(was, slot, before, after, instructions) }
}

proof fn hold_is_released(
  was: Meeting,
  hold: Hold,
  before: [Meeting],
  after: [Meeting],
  instructions: [Instruction],
) {
  require before.has(was) and follows_for(was.request.id, after, before, instructions)
  require was.holds.has(hold) or was.booking == hold
  require every meeting in after {
    meeting.request.id != was.request.id or not meeting.uses_number(hold.number)
  }

  claim tells_all(instructions, :release, hold)

  prove every guest in hold.guests {
    any each in instructions {
      each.action == :release
        and each.hold == hold.number
        and each.time == hold.time
        and each.person == guest.person
    }
  } by {
    entry = Entry {
      meeting: was.request.id,
      hold: hold.number,
      person: guest.person,
      time: hold.time,
    }

    prove hold.copies(entry) >= 1
    prove was.copies(entry) >= 1
    prove copies(before, entry) >= 1
    prove every meeting in after { meeting.copies(entry) == 0 }
    prove copies(after, entry) == 0
    prove any each in instructions { each.effect_on(entry) < 0 }
  }
}

proof fn less_keeps_holds_apart(after: [Meeting], before: [Meeting]) {
  require holds_do_not_clash(before) and hold_no_more(after, before)
  claim holds_do_not_clash(after)

  prove every at, meeting in after {
    every person: Text {
      every time: Span {
        if meeting.is_held_at(person, time) { before[at].is_held_at(person, time) }
      }
    }
  }
}

// Only the meeting at this position has changed, and whatever it has gained clashes with nothing.
proof fn a_change_keeps_holds_apart(after: [Meeting], before: [Meeting], at: Int) {
  require holds_do_not_clash(before) and 0 <= at < before.size and after.size == before.size
  require every position, was in before { position == at or after[position] == was }
  require after[at].request == before[at].request and after[at].booking == before[at].booking
  require every hold in after[at].holds {
    every guest in hold.guests {
      every position, other in before {
        position == at or before[at].may_hold(guest.person, hold.time, hold.displaces, other)
      }
    }
  }

  claim holds_do_not_clash(after)
}

// Whether one of the holds that the meeting had is now its slot, and is confirmed.
spec fn has_booked_a_hold(meeting: Meeting, was: Meeting, instructions: [Instruction]) -> Bool {
  meeting.request == was.request
    and meeting.is_confirmed_by(instructions)
    and meeting.booking is some(slot)
    and any hold in was.holds { hold.time == slot.time and hold.guests == slot.guests }
}

spec fn has_made_way(
  meeting: Meeting,
  was: Meeting,
  hold: Hold,
  instructions: [Instruction],
) -> Bool {
  if was.is_in_the_way_of(hold) {
    has_booked_a_hold(meeting, was, instructions)
  } else {
    meeting == was
  }
}

proof fn making_way_is_fair(
  after: [Meeting],
  before: [Meeting],
  at: Int,
  hold: Hold,
  instructions: [Instruction],
) {
  require after.size == before.size
    and 0 <= at < before.size
    and holds_do_not_clash(before)
    and have_distinct_ids(before)
  require before[at].booking is none
    and before[at].holds.has(hold)
    and after[at].request == before[at].request
  require after[at].is_confirmed_by(instructions)
    and after[at].booking is some(slot)
    and slot.time == hold.time
    and slot.guests == hold.guests
  require every position, was in before {
    position == at or has_made_way(after[position], was, hold, instructions)
  }

  claim are_fairly_booked(after, before, instructions)

  prove every position, meeting in after {
    meeting == before[position] or has_booked_a_hold(meeting, before[position], instructions)
  }

  prove every position, meeting in after {
    every elsewhere, other in after {
      if meeting != before[position] and elsewhere != position {
        meeting.booking is some(slot) and not other.is_in_the_way_of(slot)
      }
    }
  } by {
    holds_are_apart(before, position, elsewhere)
  }
}

proof fn holds_are_apart(meetings: [Meeting], at: Int, position: Int) {
  require holds_do_not_clash(meetings)
    and 0 <= at < meetings.size
    and 0 <= position < meetings.size
    and at != position
  claim every hold in meetings[at].holds {
    every each in meetings[position].holds { not each.clashes(hold) }
  }

  claim every hold in meetings[at].holds {
    if meetings[position].is_in_the_way_of(hold) {
      meetings[at].booking is none
        and meetings[position].is_below(meetings[at])
        and hold.displaces.has(meetings[position].request.id)
    }
  }
}

proof fn fair_bookings_add_up(
  last: [Meeting],
  middle: [Meeting],
  first: [Meeting],
  earlier: [Instruction],
  later: [Instruction],
) {
  require are_fairly_booked(middle, first, earlier) and are_fairly_booked(last, middle, later)
  require every at, was in first { middle[at] == was or last[at] == middle[at] }
  claim are_fairly_booked(last, first, earlier + later)
}

proof fn a_slot_is_kept_or_replaced(
  was: Meeting,
  before: [Meeting],
  applied: [Meeting],
  after: [Meeting],
  instructions: [Instruction],
  event: Event,
) {
  require was.booking is not none
    and has_same_booking(was, applied)
    and keeps_bookings(applied, before, event)
  require are_fairly_booked(after, applied, instructions)
  require every each in instructions {
    each.action != :confirm or any other in before { other.request.id == each.meeting }
  }

  claim has_same_booking(was, after) or is_replaced(was, before, instructions)

  prove every meeting in after {
    if meeting.is_confirmed_by(instructions) {
      any each in instructions {
        each.action == :confirm and each.meeting == meeting.request.id
      }
    }
  }
}

proof fn booking_keeps_holds_apart(
  after: [Meeting],
  before: [Meeting],
  instructions: [Instruction],
) {
  require holds_do_not_clash(before) and after.size == before.size
  require every at, was in before {
    after[at] == was
      or (after[at].holds.is_empty() and has_booked_a_hold(after[at], was, instructions))
  }

  claim holds_do_not_clash(after)
}

proof fn forgetting_keeps_holds_apart(after: [Meeting], before: [Meeting]) {
  require holds_do_not_clash(before)
    and have_distinct_ids(after)
    and every meeting in after { before.has(meeting) }
  claim holds_do_not_clash(after)
}

proof fn no_request_is_lost(
  applied: [Meeting],
  advanced: [Meeting],
  after: [Meeting],
  outcome: Outcome,
) {
  require are_fairly_booked(advanced, applied, outcome.instructions)
  require every meeting in advanced {
    if meeting.booking is none {
      after.has(meeting) or outcome.expired.has(meeting.request.id)
    }
  }

  claim every at, was in applied {
    if was.booking is none { is_accounted_for(was.request, after, outcome) }
  } by {
    prove advanced[at].booking is none or advanced[at].is_confirmed_by(outcome.instructions)
  }
}

proof fn bumping_clears_a_move(
  bumped: [Meeting],
  board: Board,
  at: Int,
  proposal: Proposal,
  move: Move,
) {
  require 0 <= at < board.meetings.size and have_distinct_ids(board.meetings)
  require board.meetings[at].holds.is_empty() and board.meetings[at].booking is none
  require not board.calls_off_moves and board.is_sound_move(board.meetings[at], proposal, move)
  require hold_no_more(bumped, board.meetings) and every position, was in board.meetings {
    if every hold in was.holds { proposal.bumps(hold) } { bumped[position].holds.is_empty() }
  }

  claim is_clear_of(bumped, move.to)
}
