// Checks what the service reports, and records it.

part of negotiator

// By the meeting's id. Most meetings have nothing to note, and are left out.
type Silences = Map<Text, Silence>

// This comes before the event is applied, since that may take someone off a hold that had begun.
fn Negotiator.silences(self, event: Event, now: Moment) -> Silences {
  var silences = Silences()
  for meeting in @meetings {
    if meeting.holds.is_empty() { continue }
    var silence = Silence { carried: meeting.carried_waits(now) }
    match event {
      :reply(reply) if meeting.holds.any(hold => is_reply_to(reply, hold)) =>
        silence.carried.retain((person, _) => person != reply.person)
      :withdraw(withdrawal) if withdrawal.meeting == meeting.request.id => {
        leaves_it_short = meeting.is_short_without(withdrawal.person)
        silence.is_forgiven = leaves_it_short and @is_making_way(meeting)
      }
      else => {}
    }

    if silence != no_silence { silences[meeting.request.id] = silence }
  }

  silences
}

const no_silence = Silence {}

fn silence_in(silences: Silences, id: Str) -> read Silence {
  from silences

  silences.get(id) else no_silence
}

fn Negotiator.apply(edit self, event: Event, now: Moment) -> List<Instruction> fails Problem {
  claim if succeeds { only_releases(result) } else { identical(self, old self) }
  claim if event is not :reply(_) { succeeds == event.is_well_formed(old @meetings, now) }
  claim if event is :reprioritize(_) and fails { fails :unknown_meeting }
  claim if event is :withdraw(withdrawal) and fails {
    if any was in old @meetings { was.request.id == withdrawal.meeting } {
      fails :not_attending
    } else {
      fails :unknown_meeting
    }
  }

  claim if succeeds and event is :request(request) {
    any meeting in @meetings { meeting.request == request and meeting.booking is none }
  }

  claim @holds_placed == old @holds_placed
  claim every meeting in @meetings { has_a_known_request(meeting, old @meetings, event) }
  claim if succeeds { keeps_bookings(@meetings, old @meetings, event) }
  claim every meeting in @meetings {
    every hold in meeting.holds {
      any was in old @meetings {
        event.request_of(was) == meeting.request and was.offers(hold.number, hold.time)
      }
    }
  }

  claim if succeeds and event is :abandon(id) {
    every meeting in @meetings { meeting.request.id != id }
  }

  claim if succeeds and event is :existing(existing) {
    every was in old @meetings { was.request.id != existing.request.id }
  }

  claim if succeeds { records_protected(@calendars, old @calendars, event) }
  claim if succeeds {
    every meeting in @meetings { has_true_acceptances(meeting, old @meetings, event) }
  }

  claim if succeeds {
    every entry: Entry {
      event.vouches_for(entry.meeting)
        or copies(@meetings, entry) == copies(old @meetings, entry) + net_effect(result, entry)
    }
  }

  match event {
    :availability(availability) => @set_availability(availability)
    :request(request) => @add_request(request)
    :existing(existing) => @add_existing(existing)
    :reply(reply) => @record_reply(reply, now)
    :withdraw(withdrawal) => @withdraw(withdrawal, now)
    :reprioritize(change) => @reprioritize(change)
    :abandon(id) => @abandon(id)
    :tick => []
  }
}

fn Negotiator.set_availability(edit self, availability: Availability) -> List<Instruction>
    fails Problem {
  Availability { person, free, protected } = availability
  if free.any(span => span.is_backward()) or protected.any(span => span.is_backward()) {
    fail :invalid_span
  }

  calendar = Calendar.new(free, protected)
  var releases = List<Instruction>()
  for edit meeting in @meetings {
    releases += meeting.dismiss_where_busy(person, time => not calendar.allows(time))
  }

  proof less_keeps_holds_apart(@meetings, old @meetings)
  @calendars[person] = calendar
  releases
}

fn Negotiator.add_request(edit self, request: Request) -> List<Instruction> fails Problem {
  @check_new(request)
  @meetings.push(Meeting.new(request, @policy.max_holds))
  []
}

// Real calendars have clashes, so this is taken even if it overlaps another booking. Holds give
// way.
fn Negotiator.add_existing(edit self, existing: Existing) -> List<Instruction> fails Problem {
  claim succeeds == is_new_and_valid(existing.request, old @meetings)
  claim if succeeds { only_releases(result) } else { identical(self, old self) }
  claim if succeeds {
    @meetings.size == old @meetings.size + 1
      and have_no_old_number(@meetings[..old @meetings.size], old @meetings, old @holds_placed)
      and @meetings.last() is some(added)
      and added.request == existing.request
      and added.holds.is_empty()
      and not added.is_short
  }

  claim every meeting in @meetings {
    has_true_acceptances(meeting, old @meetings, :existing(existing))
  }

  claim if succeeds {
    every entry: Entry {
      existing.request.id == entry.meeting
        or copies(@meetings, entry) == copies(old @meetings, entry) + net_effect(result, entry)
    }
  }

  Existing { request, start } = existing
  @check_new(request)

  slot = Span { start, end: start + request.length }
  people = request.required.map(seat => seat.person)
  var releases = List<Instruction>()
  for edit meeting in @meetings {
    invariant follows(@meetings, old @meetings, releases)

    releases += meeting.give_way_to(people, slot)
  }

  proof less_keeps_holds_apart(@meetings, old @meetings)
  @meetings.push(Meeting.existing(request, @policy.max_holds, slot))
  releases
}

fn Negotiator.check_new(self, request: Request) fails Problem {
  if not request.is_valid() { fail :invalid_request }
  if @find_meeting(request.id) is not none { fail :duplicate_meeting }
}

fn Negotiator.record_reply(edit self, reply: Reply, now: Moment) -> List<Instruction>
    fails Problem {
  claim if is_awaited(reply, old @meetings) {
    succeeds
  } else if not is_about_a_booking(reply, old @meetings) {
    fails :not_invited
  }

  claim every meeting in @meetings { has_true_acceptances(meeting, old @meetings, :reply(reply)) }
  claim if succeeds { follows(@meetings, old @meetings, result) }

  // Whoever accepts is marked, and whoever declines is taken off the hold.
  claim every meeting in @meetings {
    every hold in meeting.holds {
      every guest in hold.guests {
        if hold.number == reply.hold and guest.person == reply.person {
          reply.answer == :accept and guest.has_accepted
        }
      }
    }
  }

  at = @meetings.find_where(meeting => {
    (meeting.booking is some(slot)
        and reply.hold != reported_slot
        and slot.has_booked(reply.person, reply.hold))
      or meeting.holds.any(hold => is_reply_to(reply, hold))
  }) else fail :not_invited

  place = @meetings[at].holds.find_where(hold => is_reply_to(reply, hold)) else {
    // Mail may deliver an acceptance twice.
    if reply.answer == :accept { return [] }
    fail :already_confirmed
  }

  var releases = List<Instruction>()
  match reply.answer {
    :accept => @meetings[at].accept(place, reply.person, now)
    :decline => releases.push(@meetings[at].decline(place, reply.person, now))
  }

  proof less_keeps_holds_apart(@meetings, old @meetings)
  releases
}

fn is_reply_to(reply: Reply, hold: Hold) -> Bool {
  reply.hold == hold.number and hold.has_guest(reply.person)
}

fn Negotiator.withdraw(edit self, withdrawal: Withdrawal, now: Moment) -> List<Instruction>
    fails Problem {
  claim if succeeds {
    only_releases(result)
      and follows(@meetings, old @meetings, result)
      and every at, was in old @meetings {
        has_taken_in(@meetings[at], was, :withdraw(withdrawal)) and @meetings[at].holds == was.holds
      }
  }

  at = @find_meeting(withdrawal.meeting) else fail :unknown_meeting
  if not @meetings[at].may_lose(withdrawal.person, now) { fail :not_attending }
  releases = @meetings[at].withdraw(withdrawal.person)
  proof leaving_keeps_holds_apart(@meetings, old @meetings)
  releases
}

// A hold may only lie over a lesser meeting's slot, so it gives way where that's no longer true.
fn Negotiator.reprioritize(edit self, change: PriorityChange) -> List<Instruction> fails Problem {
  claim succeeds == any was in old @meetings { was.request.id == change.meeting }
  claim if fails { fails :unknown_meeting and identical(self, old self) }
  claim if succeeds {
    only_releases(result)
      and follows(@meetings, old @meetings, result)
      and every at, was in old @meetings { has_taken_in(@meetings[at], was, :reprioritize(change)) }
  }

  // Holds stay just as they were, unless one was over a meeting that's now at least as important.
  claim every at, was in old @meetings {
    @meetings[at].holds == was.holds or any other in @meetings {
      was.needs_the_slot_of(other) and not other.is_below(@meetings[at])
    }
  }

  at = @find_meeting(change.meeting) else fail :unknown_meeting
  var changed = copy @meetings[at], releases = List<Instruction>()
  changed.set_priority(change.priority)
  for position, edit other in @meetings {
    invariant changed.holds_no_more_than(old @meetings[at])
    invariant changed.has_no_new_acceptance(old @meetings[at])
    invariant have_no_new_acceptance(@meetings, old @meetings)
    invariant hold_no_more(@meetings, old @meetings) and @meetings[at] == old @meetings[at]
    invariant every done in 0..position {
      done == at or (respects(changed, @meetings[done]) and respects(@meetings[done], changed))
    }

    if position == at { continue }
    releases += changed.defer_to(other)
    releases += other.defer_to(changed)
  }

  @meetings[at] = changed
  proof deferring_keeps_holds_apart(@meetings, old @meetings, at)
  releases
}

fn Negotiator.abandon(edit self, id: Str) -> List<Instruction> fails Problem {
  at = @find_meeting(id) else fail :unknown_meeting
  var meeting = @meetings.remove(at)
  meeting.abandon()
}
