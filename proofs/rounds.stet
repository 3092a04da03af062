// Why the rounds of `pursue_first` come to an end. A meeting only releases time by getting on, and
// that only sets back lesser meetings. So their wants, read as the digits of one number from the
// most important down, make a number that keeps falling. A round that only takes time uses up room
// for holds.

part of negotiator

// How far a meeting is from having a time that disturbs nobody.
spec fn wants_of(meeting: Meeting) -> Int {
  claim 0 <= result <= 2

  if meeting.booking is not none { return 0 }
  if meeting.holds.is_empty() { 2 } else if meeting.is_displacing() { 1 } else { 0 }
}

spec fn have_same_wants(after: [Meeting], before: [Meeting]) -> Bool {
  after.size == before.size
    and every at, meeting in after { wants_of(meeting) == wants_of(before[at]) }
}

// Whether the meeting at this position wants less, and only lesser ones want more.
spec fn gets_on(after: [Meeting], before: [Meeting], at: Int) -> Bool {
  after.size == before.size
    and 0 <= at < before.size
    and wants_of(after[at]) < wants_of(before[at])
    and every position, was in before {
      was.is_below(before[at]) or wants_of(after[position]) <= wants_of(was)
    }
}

spec fn wants_in(meetings: [Meeting], order: [Size]) -> [Int] {
  claim are_digits(result)

  order.map(at => if meetings.get(at) is some(meeting) { wants_of(meeting) } else { 0 })
}

spec fn unrest(meetings: [Meeting], order: [Size]) -> Int {
  claim result >= 0

  value_of(wants_in(meetings, order))
}

// How many more holds the meetings that aren't booked could have.
spec fn room_in(meetings: [Meeting]) -> Int {
  claim result >= 0

  meetings.sum(meeting => if meeting.booking is none {
    meeting.max_holds - meeting.holds.size
  } else {
    0
  })
}

spec fn is_calmer(after: [Meeting], before: [Meeting], order: [Size]) -> Bool {
  unrest(after, order) < unrest(before, order)
    or (unrest(after, order) == unrest(before, order) and room_in(after) < room_in(before))
}

proof fn same_wants_keep_unrest(after: [Meeting], before: [Meeting], order: [Size]) {
  require have_same_wants(after, before)
  claim unrest(after, order) <= unrest(before, order)
}

proof fn progress_lowers_unrest(after: [Meeting], before: [Meeting], order: [Size], turn: Int) {
  require is_by_priority(order, before) and 0 <= turn < order.size
  claim if have_same_wants(after, before) { unrest(after, order) <= unrest(before, order) }
  claim if gets_on(after, before, order[turn]) { unrest(after, order) < unrest(before, order) }

  if gets_on(after, before, order[turn]) {
    an_earlier_digit_falls(wants_in(after, order), wants_in(before, order), turn)
  }
}
