// Why a call leaves nothing more to do. The last round changes nothing, and neither reminding nor
// forgetting a meeting opens any time.

part of negotiator

// Whether the time that each meeting had from `now` on is still taken.
spec fn take_no_less(after: [Meeting], before: [Meeting], now: Moment) -> Bool {
  every was in before {
    (was.holds.is_empty() and (was.booking is not some(slot) or slot.time.end <= now))
      or any meeting in after { takes_no_less(meeting, was) }
  }
}

spec fn takes_no_less(meeting: Meeting, was: Meeting) -> Bool {
  meeting.request == was.request and meeting.booking == was.booking and every hold in was.holds {
    every guest in hold.guests { meeting.is_holding(hold.time, guest.person) }
  }
}

proof fn no_time_opens(
  after: Negotiator,
  before: Negotiator,
  meeting: Meeting,
  was: Meeting,
  now: Moment,
) {
  require after.policy == before.policy and identical(after.calendars, before.calendars)
  require take_no_less(after.meetings, before.meetings, now)
  require every each in after.meetings {
    any other in before.meetings { takes_no_less(other, each) }
  }

  require meeting.request == was.request
    and meeting.refusals == was.refusals
    and meeting.booking == was.booking
  require every time: Span {
    if was.keeps(time) { meeting.keeps(time) }
  }

  require meeting.is_displacing() == was.is_displacing()

  spec later = after.board(now, calls_off_moves: was.is_displacing())
  spec earlier = before.board(now, calls_off_moves: was.is_displacing())
  claim if later.has_open_time(meeting) { earlier.has_open_time(was) }
  claim if later.has_stand_ins(meeting) { earlier.has_stand_ins(was) }

  prove every other in before.meetings {
    every waiting in after.meetings {
      if waiting.needs_the_slot_of(other) {
        any each in before.meetings { each.needs_the_slot_of(other) }
      }
    }
  } by {
    if before.meetings.first_where(each => takes_no_less(each, waiting)) is some(each) {
      a_need_stays(each, waiting, other)
    }
  }

  prove every other in before.meetings {
    every waiting in before.meetings {
      if waiting.needs_the_slot_of(other) {
        any each in after.meetings {
          each.request == waiting.request and each.needs_the_slot_of(other)
        }
      }
    }
  }

  prove every other in before.meetings {
    every each in after.meetings {
      if takes_no_less(each, other) and earlier.stays_held(other, was.request.id) {
        later.stays_held(each, was.request.id)
      }
    }
  }

  prove every time: Span {
    every person: Text {
      if now <= time.start and later.is_free(person, time, was.request.id) {
        earlier.is_free(person, time, was.request.id)
      }
    }
  }
}

proof fn a_need_stays(meeting: Meeting, was: Meeting, other: Meeting) {
  require takes_no_less(meeting, was) and was.needs_the_slot_of(other)
  claim meeting.needs_the_slot_of(other)
}

proof fn every_move_has_cause(negotiator: Negotiator, now: Moment) {
  require negotiator.is_at_rest(now)
  claim every meeting in negotiator.meetings {
    if meeting.is_asked_to_move() { negotiator.has_cause_to_move(meeting, now) }
  }
}

proof fn reminding_changes_nothing(after: Negotiator, before: Negotiator, now: Moment) {
  require after.policy == before.policy and identical(after.calendars, before.calendars)
  require hold_no_more(after.meetings, before.meetings)
    and hold_no_more(before.meetings, after.meetings)
  require every at, was in before.meetings {
    after.meetings[at].holds.size == was.holds.size and after.meetings[at].refusals == was.refusals
  }

  require before.is_at_rest(now)
  claim after.is_at_rest(now)

  prove take_no_less(after.meetings, before.meetings, now)
  prove every at, meeting in after.meetings { after.misses_no_time(meeting, now) } by {
    no_time_opens(after, before, meeting, before.meetings[at], now)
  }

  prove every at, was in before.meetings {
    every other in before.meetings {
      if was.needs_the_slot_of(other) { after.meetings[at].needs_the_slot_of(other) }
    }
  }
}

spec fn Negotiator.has_only_changed_holds(self, was: Negotiator) -> Bool {
  @policy == was.policy
    and identical(@calendars, was.calendars)
    and have_same_bookings(@meetings, was.meetings)
    and every at, meeting in @meetings { meeting.remembers(was.meetings[at]) }
}

// Whether it has the holds that it last saw, and no meeting that rests was missing a time then.
spec fn Lull.is_true(self, now: Moment) -> Bool {
  opaque
  @holds.size == @seen.meetings.size
    and (every at, was in @seen.meetings { @holds[at] == was.holds })
    and every at in @resting {
      at < @seen.meetings.size and @seen.misses_no_time(@seen.meetings[at], now)
    }
}

// No time opens for a meeting that could use none of the holds that were stirred.
proof fn a_rest_goes_on(
  after: Negotiator,
  before: Negotiator,
  at: Int,
  changed: [Hold],
  stirred: [Hold],
  now: Moment,
) {
  require after.has_only_changed_holds(before) and 0 <= at < after.meetings.size

  spec meeting = after.meetings[at]
  spec was = before.meetings[at]

  require meeting.holds == was.holds and before.misses_no_time(was, now)
  require every position, other in before.meetings {
    after.meetings[position].holds == other.holds or every hold in other.holds { changed.has(hold) }
  }

  require every hold in changed { stirred.has(hold) }
  require every other in after.meetings {
    if any hold in changed { other.is_in_the_way_of(hold) } {
      every hold in other.holds { stirred.has(hold) }
    }
  }

  require every hold in stirred { not meeting.could_use(hold) }

  claim after.misses_no_time(meeting, now)

  id = was.request.id
  later = after.board(now, calls_off_moves: was.is_displacing())
  earlier = before.board(now, calls_off_moves: was.is_displacing())
  prove every position, other in before.meetings {
    if any hold in other.holds { meeting.could_use(hold) } {
      after.meetings[position].holds == other.holds
        and if earlier.stays_held(other, id) { later.stays_held(after.meetings[position], id) }
    }
  } by {
    prove after.meetings[position].holds == other.holds
    prove every each, waiting in before.meetings {
      if waiting.needs_the_slot_of(other) {
        after.meetings[each].needs_the_slot_of(after.meetings[position])
      }
    }
  }

  prove every time: Span {
    every seat in was.request.required {
      every person: Text {
        if (was.request.window.contains(time) or was.has_slot_at(time))
            and seat.admits(person)
            and later.is_free(person, time, id) {
          earlier.is_free(person, time, id)
        }
      }
    }
  } by {
    prove every other in before.meetings {
      every hold in other.holds {
        if hold.takes(person, time) { meeting.could_use(hold) }
      }
    }
  }

  prove if later.has_open_time(meeting) { earlier.has_open_time(was) }
  prove if later.has_stand_ins(meeting) { earlier.has_stand_ins(was) }
}
