// Why the rounds of `pursue_all` come to an end. A meeting only releases time by getting on, and
// that only sets back lesser meetings. So their wants, read as the digits of one number from the
// most important down, make a number that keeps falling. A round that only takes time uses up room
// for holds.

part of negotiator

// Whether the meeting waits for a move that has no new time.
spec fn is_stalled(meeting: Meeting, meetings: [Meeting]) -> Bool {
  any other in meetings { other.holds.is_empty() and meeting.needs_the_slot_of(other) }
}

spec fn stall_nothing(ids: [Text], meeting: Meeting, meetings: [Meeting]) -> Bool {
  every other in meetings {
    not (ids.has(other.request.id) and other.holds.is_empty() and meeting.needs_the_slot_of(other))
  }
}

// How far a meeting is from having a time that disturbs nobody. A stalled one may lose its hold.
spec fn wants_of(meeting: Meeting, meetings: [Meeting]) -> Int {
  claim 0 <= result <= 3

  if not meeting.is_pursued() { return 0 }
  if meeting.holds.is_empty() { return 2 }
  if not meeting.is_displacing() { return 0 }
  if is_stalled(meeting, meetings) { 3 } else { 1 }
}

spec fn have_same_wants(after: [Meeting], before: [Meeting]) -> Bool {
  after.size == before.size
    and every at, meeting in after { wants_of(meeting, after) == wants_of(before[at], before) }
}

// Whether the meeting at this position wants less, and only lesser ones want more.
spec fn gets_on(after: [Meeting], before: [Meeting], at: Int) -> Bool {
  after.size == before.size
    and 0 <= at < before.size
    and wants_of(after[at], after) < wants_of(before[at], before)
    and every position, was in before {
      was.is_below(before[at]) or wants_of(after[position], after) <= wants_of(was, before)
    }
}

// Whether these are the same meetings in the same slots, and no move that `waiting` needs has lost
// its time.
spec fn keeps_moves_for(waiting: Meeting, after: [Meeting], before: [Meeting]) -> Bool {
  after.size == before.size and every at, was in before {
    after[at].booking == was.booking
      and if after[at].holds.is_empty() and waiting.needs_the_slot_of(was) { was.holds.is_empty() }
  }
}

proof fn kept_moves_stall_nobody(waiting: Meeting, after: [Meeting], before: [Meeting]) {
  require keeps_moves_for(waiting, after, before)
  claim if is_stalled(waiting, after) { is_stalled(waiting, before) }
}

spec fn wants_in(meetings: [Meeting], order: [Size]) -> [Int] {
  claim are_digits(result)

  order.map(at => if meetings.get(at) is some(meeting) { wants_of(meeting, meetings) } else { 0 })
}

spec fn unrest(meetings: [Meeting], order: [Size]) -> Int {
  claim result >= 0

  value_of(wants_in(meetings, order))
}

// How many more holds the meetings that are pursued could have.
spec fn room_in(meetings: [Meeting]) -> Int {
  claim result >= 0

  meetings.sum(meeting => if meeting.is_pursued() {
    meeting.hold_limit() - meeting.holds.size
  } else {
    0
  })
}

spec fn is_calmer(after: [Meeting], before: [Meeting], order: [Size]) -> Bool {
  unrest(after, order) < unrest(before, order)
    or (unrest(after, order) == unrest(before, order) and room_in(after) < room_in(before))
}

proof fn same_wants_keep_unrest(after: [Meeting], before: [Meeting], order: [Size]) {
  require have_same_wants(after, before)
  claim unrest(after, order) <= unrest(before, order)
}

proof fn progress_lowers_unrest(after: [Meeting], before: [Meeting], order: [Size], turn: Int) {
  require is_by_priority(order, before) and 0 <= turn < order.size
  claim if have_same_wants(after, before) { unrest(after, order) <= unrest(before, order) }
  claim if gets_on(after, before, order[turn]) { unrest(after, order) < unrest(before, order) }

  if gets_on(after, before, order[turn]) {
    an_earlier_digit_falls(wants_in(after, order), wants_in(before, order), turn)
  }
}

proof fn stalls_are_listed(meetings: [Meeting], at: Int) {
  require holds_do_not_clash(meetings) and 0 <= at < meetings.size
  claim every position, other in meetings {
    if meetings[at].needs_the_slot_of(other) {
      any hold in meetings[at].holds { hold.displaces.has(other.request.id) }
    }
  } by {
    holds_are_apart(meetings, at, position)
  }
}

// So it stalls no other meeting by giving up its hold.
proof fn the_stalled_are_in_nobodys_way(meetings: [Meeting], at: Int) {
  require holds_do_not_clash(meetings) and 0 <= at < meetings.size
  require is_stalled(meetings[at], meetings)
  claim meetings[at].is_displacing() and not is_waited_for(meetings[at], meetings)

  stalls_are_listed(meetings, at)
  prove every position, other in meetings { not other.needs_the_slot_of(meetings[at]) } by {
    if position != at { holds_are_apart(meetings, position, at) }
  }
}

// Whether the meeting has a hold only for the sake of the one at this position, if of any.
spec fn moves_only_for(meeting: Meeting, meetings: [Meeting], at: Int) -> Bool {
  meeting.booking is not none
    and 0 <= at < meetings.size
    and (not meeting.is_short or meetings[at].needs_the_slot_of(meeting))
    and every position, waiting in meetings {
      position == at or not waiting.needs_the_slot_of(meeting)
    }
}

proof fn calling_off_gets_on(after: [Meeting], before: [Meeting], at: Int) {
  require holds_do_not_clash(before) and 0 <= at < before.size and after.size == before.size
  require before[at].is_pursued() and before[at].is_displacing()
  require not after[at].holds.is_empty() and not after[at].is_displacing()
  require every position, was in before {
    after[position].booking == was.booking and after[position].is_short == was.is_short
  }

  require every position, was in before {
    position == at or after[position] == was or moves_only_for(was, before, at)
  }

  claim gets_on(after, before, at)

  prove every position, was in before {
    if position != at and not was.is_below(before[at]) {
      wants_of(after[position], after) <= wants_of(was, before)
    }
  } by {
    prove keeps_moves_for(was, after, before)
  }
}
