// Follows each meeting through the stages of one call of `report`.

part of negotiator

// The meetings before the call, after its event, after begun slots are given up, after negotiating,
// and once the finished ones are forgotten.
spec data Call {
  before: List<Meeting>,
  applied: List<Meeting>,
  started: List<Meeting>,
  advanced: List<Meeting>,
  after: List<Meeting>,
  event: Event,
  now: Moment,
  outcome: Outcome,
}

// What the stages promise.
spec fn Call.is_sound(self) -> Bool {
  have_distinct_ids(@before)
    and keeps_bookings(@applied, @before, @event)
    and have_given_up_begun_slots(@started, @applied, @now)
    and are_fairly_booked(@advanced, @started, @outcome.instructions)
    and (every at, meeting in @advanced { meeting.remembers(@started[at]) })
    and (every each in @outcome.instructions {
      each.action != :confirm or any was in @before { was.request.id == each.meeting }
    })
    and (every meeting in @after { @advanced.has(meeting) })
    and (every meeting in @advanced {
      @after.has(meeting)
        or if meeting.booking is some(slot) {
          not meeting.is_short and slot.time.end <= @now
        } else {
          @outcome.expired.has(meeting.request.id)
        }
    })
    and @outcome.short
      == @after.filter(meeting => meeting.is_short).map(meeting => meeting.request.id)
}

proof fn an_event_leaves_seats_filled(meeting: Meeting, was: Meeting, event: Event) {
  require has_taken_in(meeting, was, event)
  claim every seat in was.request.required {
    every time: Span {
      meeting.has_seated(seat, time) == (was.has_slot_at(time) and event.leaves_filled(was, seat))
    }
  }

  claim meeting.is_short == event.leaves_short(was)
}

proof fn a_warrant_is_an_agreement(
  each: Instruction,
  before: [Meeting],
  applied: [Meeting],
  started: [Meeting],
  event: Event,
  now: Moment,
) {
  require have_distinct_ids(before) and keeps_bookings(applied, before, event)
  require have_given_up_begun_slots(started, applied, now)
  require every meeting in applied { has_true_acceptances(meeting, before, event) }
  claim if any meeting in started { meeting.warrants(each) } {
    any was in before { is_agreed(each, was, event) }
  }

  prove every at, meeting in started {
    if meeting.warrants(each) { applied[at].warrants(each) }
  }

  prove every meeting in applied {
    every was in before {
      if meeting.warrants(each) and event.request_of(was) == meeting.request {
        is_agreed(each, was, event)
      }
    }
  } by {
    an_event_leaves_seats_filled(meeting, was, event)
  }
}

proof fn no_request_is_lost(call: Call) {
  require call.is_sound()
  claim every meeting in call.applied {
    if meeting.booking is none { is_accounted_for(meeting.request, call.after, call.outcome) }
  }

  claim every was in call.before {
    if was.booking is none and not call.event.abandons(was) {
      is_accounted_for(call.event.request_of(was), call.after, call.outcome)
    }
  }
}

proof fn slots_are_kept(call: Call) {
  require call.is_sound()
  claim every was in call.before {
    if was.booking is some(slot) and call.now < slot.time.end and not call.event.abandons(was) {
      keeps_those_who_stay(was, call.after, call.event)
        or is_replaced(was, call.before, call.outcome.instructions, call.event)
        or (call.event.leaves_short(was)
          and (slot.time.start <= call.now or is_moved(was, call.outcome.instructions)))
    }
  } by {
    if call.applied.find_where(meeting => has_taken_in(meeting, was, call.event)) is some(at) {
      an_event_leaves_seats_filled(call.applied[at], was, call.event)
      if not call.applied[at].is_past_rescue(call.now) {
        prove call.started[at] == call.applied[at]
        if call.advanced[at].booking?.time == was.booking?.time {
          prove call.after.has(call.advanced[at])
          prove keeps_those_who_stay(was, call.after, call.event)
        } else {
          prove is_moved(was, call.outcome.instructions)
          the_pursued_wanted_a_time(call)
        }
      }
    }
  }
}

proof fn the_pursued_wanted_a_time(call: Call) {
  require call.is_sound()
  claim every at, meeting in call.started {
    every was in call.before {
      if was.request.id == meeting.request.id {
        call.event.request_of(was) == meeting.request
          and if meeting.is_pursued() { was.booking is none or call.event.leaves_short(was) }
      }
    }
  } by {
    an_event_leaves_seats_filled(call.applied[at], was, call.event)
  }
}

proof fn bookings_are_fair(call: Call) {
  require call.is_sound()
  claim every meeting in call.after {
    call.event.vouches_for(meeting.request.id)
      or books_fairly(meeting, call.after, call.before, call.outcome.instructions, call.event)
  }

  prove every at, meeting in call.advanced {
    if meeting.booking is some(slot) and not call.event.vouches_for(meeting.request.id) {
      every guest in slot.guests {
        if call.started[at].books(slot, guest) {
          call.applied[at].books(slot, guest) and any was in call.before {
            call.event.request_of(was) == meeting.request and was.books(slot, guest)
          }
        } else {
          is_newly_booked(meeting, slot, guest, call.after, call.outcome.instructions)
        }
      }
    }
  }
}

proof fn no_short_meeting_is_lost(call: Call) {
  require call.is_sound()
  claim lists_the_short(call.outcome.short, call.after, call.now)
  claim every was in call.before {
    if call.event.leaves_short(was) and not call.event.abandons(was) {
      is_still_heard_of(was, call.after, call.outcome, call.event, call.now)
    }
  } by {
    if call.applied.find_where(meeting => has_taken_in(meeting, was, call.event)) is some(at) {
      an_event_leaves_seats_filled(call.applied[at], was, call.event)
      prove if call.advanced[at].is_short { call.outcome.short.has(was.request.id) }
    }
  }
}

proof fn refusals_are_remembered(call: Call) {
  require call.is_sound()
  claim every was in call.before {
    every meeting in call.after {
      meeting.request.id != was.request.id or remembers_refusals(meeting, was, call.event)
    }
  }

  prove every was in call.before {
    every at, meeting in call.advanced {
      if meeting.request.id == was.request.id { remembers_refusals(meeting, was, call.event) }
    }
  } by {
    prove has_taken_in(call.applied[at], was, call.event)
    an_event_leaves_seats_filled(call.applied[at], was, call.event)
  }
}
