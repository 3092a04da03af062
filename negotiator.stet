// Pursues a meeting time across busy calendars. The service reports each event with the time, and
// carries out the instructions that come back. Nothing here reads a clock or sends anything.

part core/events, core/pursuit, core/moves, core/rules
part proofs/steps, proofs/lemmas, proofs/rounds, proofs/at_rest

// A panic would cost the service every negotiation that's under way.
must only panic explicitly

import bytes { Bytes }
import ./core/calendar { Calendar, is_unprotected }
import ./core/digits { an_earlier_digit_falls, are_digits, no_digit_rises, value_of }
import ./core/effort { Budget }
import ./core/hold {
  Entry, Hold, Instruction, net_effect, only_releases, reported_slot, spares_protected, tells_all,
  without_fleeting_invitations,
}
import ./core/meeting { Meeting }
import ./core/policy { Policy, ValidPolicy }
import ./core/request { Request }
import ./core/sealing { is_damaged, is_sealed, seal, unseal }
import ./core/search { Board, Move, Proposal }
import ./core/span { Span }

// All of one person's time. `free` counts the library's own holds and meetings as free.
pub data Availability { person: Text, free: List<Span>, protected: List<Span> = [] }

// A meeting that's already on its required people's calendars. It may move within its window.
pub data Existing { request: Request, start: Moment }

pub type Answer = accept | decline
pub data Reply { hold: Int, person: Text, answer: Answer }

// Someone who is booked for the meeting with this id, and drops out of it.
pub data Withdrawal { meeting: Text, person: Text }

pub type Event =
  // Replaces what was last reported of this person.
  | availability(Availability)
  | request(Request)
  | existing(Existing)
  | reply(Reply)
  | withdraw(Withdrawal)
  // Gives up the meeting with this id, whether or not it's confirmed.
  | abandon(Text)
  // Only time has passed.
  | tick

pub data Outcome {
  // To be carried out in order.
  instructions: List<Instruction>,
  // The ids of the meetings that were given up because their windows ran out.
  expired: List<Text>,
  // The ids of the meetings that have an empty seat in their slot, in the order reported.
  short: List<Text>,
}

pub type Problem =
  | invalid_policy
  | invalid_span
  | invalid_request
  | duplicate_meeting
  | unknown_meeting
  | not_invited
  | already_confirmed
  | not_attending
  | invalid_snapshot

pub type Negotiator {
  policy: ValidPolicy,
  calendars: Map<Text, Calendar> = Map(),
  // In the order that they were reported. `at` is a position here, and lasts for one call.
  meetings: List<Meeting> = [],
  holds_placed: Size = 0,
}
  claim every meeting in @meetings { meeting.max_holds == @policy.max_holds }
  claim every meeting in @meetings { meeting.spares_protected(@calendars) }

  // allow(slow-guard): this takes less than reporting the meetings did.
  claim have_distinct_ids(@meetings)

  // No two holds share a number, and the next number has never been used. So a reply, however
  // late, can only be about the time that its person was invited to.
  claim every meeting in @meetings { is_numbered_up_to(meeting, @holds_placed) }

  // allow(slow-guard): this takes less than the search that placed each hold.
  claim every at, meeting in @meetings {
    every hold in meeting.holds {
      every position, other in @meetings { position == at or not other.uses_number(hold.number) }
    }
  }

  // Nobody is held for two things at once, and a hold only lies over a booking if that's a lesser
  // meeting which it says that it displaces.
  // allow(slow-guard): this takes less than the search that placed each hold.
  claim holds_do_not_clash(@meetings)

  claim every method { @holds_placed >= old @holds_placed }

  // Negotiating never leaves a booked meeting without a slot. Only the service, or the meeting's
  // end, takes it away.
  claim every method except [report, apply, abandon, forget_finished] {
    every at, was in old @meetings {
      at < @meetings.size
        and @meetings[at].request == was.request
        and (was.booking is none or @meetings[at].booking is not none)
    }
  }

  // Only taking in an event adds or removes a meeting, or marks an acceptance. A hold keeps its
  // number and its time, and a new one gets a new number.
  claim every method except [
    report,
    apply,
    add_request,
    add_existing,
    record_reply,
    abandon,
    forget_finished,
  ] {
    have_no_new_acceptance(@meetings, old @meetings)
      and have_no_old_number(@meetings, old @meetings, old @holds_placed)
  }

  // Only confirming changes a booking.
  claim every method except [
    report,
    apply,
    abandon,
    forget_finished,
    advance,
    confirm_all,
    confirm_if_agreed,
  ] {
    every at, was in old @meetings { at < @meetings.size and @meetings[at].booking == was.booking }
  }

  claim every method except [report, apply, set_availability] {
    identical(@calendars, old @calendars)
  }

Negotiator is Bytes { is_saved = true }

export fn Negotiator.new(policy: Policy) -> Negotiator fails Problem {
  if not policy.is_valid() { fail :invalid_policy }
  Negotiator { policy }
}

// Takes in one event, and does all that's due. An event that's refused changes nothing.
export fn Negotiator.report(edit self, now: Moment, event: Event) -> Outcome fails Problem {
  claim if succeeds { spares_protected(result.instructions, @calendars) }
  claim if fails { identical(self, old self) }
  claim terminates

  // The instructions take the calendars from the old holds and bookings to the new ones, so no
  // release or invitation is lost. The service enters existing meetings, and keeps those that end.
  claim if succeeds {
    every entry: Entry {
      entry.time.end <= now
        or event.vouches_for(entry.meeting)
        or copies(@meetings, entry)
          == copies(old @meetings, entry) + net_effect(result.instructions, entry)
    }
  }

  // A meeting is only confirmed for a time that everyone it needs has accepted, and only a reply
  // makes anyone count as having accepted. Declining takes that back.
  claim if succeeds {
    every each in result.instructions {
      each.action != :confirm or any was in old @meetings { is_agreed(each, was, event) }
    }
  }

  claim if succeeds {
    every meeting in @meetings { has_true_acceptances(meeting, old @meetings, event) }
  }

  // Confirming or abandoning a meeting releases each person from each of its other holds, and
  // from the slot that it had.
  claim if succeeds { releases_the_rest(result.instructions, old @meetings, event) }

  // A meeting keeps its slot until it ends or is abandoned, or else until the one outcome that
  // confirms both its new time and the more important meeting that takes its place.
  claim if succeeds {
    every was in old @meetings {
      if was.booking is some(slot) and now < slot.time.end and not event.abandons(was) {
        has_same_booking(was, @meetings) or is_replaced(was, old @meetings, result.instructions)
      }
    }
  }

  // Each booking that the library makes is confirmed to its people, and clashes with no other.
  claim if succeeds {
    every meeting in @meetings {
      if meeting.booking is not none
          and not has_same_booking(meeting, old @meetings)
          and not event.vouches_for(meeting.request.id) {
        meeting.is_confirmed_by(result.instructions) and has_its_slot_alone(meeting, @meetings)
      }
    }
  }

  // A meeting is only being asked to move if a more important one holds its slot, and has no open
  // time, not even one that calling off its own moves would open.
  claim if succeeds {
    every meeting in @meetings {
      if meeting.booking is not none and meeting.holds.size > 0 { @has_cause_to_move(meeting, now) }
    }
  }

  // No meeting that could use an open time is left without it.
  claim if succeeds {
    every meeting in @meetings { @misses_no_time(meeting, now) }
  }

  // No number is ever given to a second hold.
  claim every meeting in @meetings {
    every hold in meeting.holds {
      hold.number > old @holds_placed or any was in old @meetings {
        was.request == meeting.request and was.offers(hold.number, hold.time)
      }
    }
  }

  // A reply is taken if its person is on the hold that it names, and refused if they're not.
  claim if event is :reply(reply) {
    if is_awaited(reply, old @meetings) {
      succeeds
    } else if not is_about_a_booking(reply, old @meetings) {
      fails :not_invited
    }
  }

  // Any other event is refused just if there's something wrong with it.
  claim if event is not :reply(_) { succeeds == event.is_well_formed(old @meetings, now) }

  // No request is dropped without a word.
  claim if succeeds {
    every was in old @meetings {
      if was.booking is none and not event.abandons(was) {
        is_accounted_for(was.request, @meetings, result)
      }
    }
  }

  claim if succeeds and event is :request(request) { is_accounted_for(request, @meetings, result) }

  // The rules above are about each request just as it was reported.
  claim every meeting in @meetings { has_a_known_request(meeting, old @meetings, event) }

  // What's protected is what the service last reported.
  claim if succeeds { records_protected(@calendars, old @calendars, event) }

  var instructions = @apply(event, now)
  instructions += @give_up_begun_slots(now)
  spec applied = @meetings
  instructions += @advance(now)
  prove every at, meeting in @meetings { has_true_acceptances(meeting, old @meetings, event) } by {
    acceptances_stay_true(meeting, applied[at], old @meetings, event)
  }

  kept = without_fleeting_invitations(instructions)
  proof the_rest_is_released(kept, old @meetings, @meetings, event, old @holds_placed)
  prove are_fairly_booked(@meetings, applied, kept)
  prove every was in old @meetings {
    if was.booking is not none and not event.abandons(was) {
      has_same_booking(was, @meetings) or is_replaced(was, old @meetings, kept)
    }
  } by {
    a_slot_is_kept_or_replaced(was, old @meetings, applied, @meetings, kept, event)
  }

  prove every meeting in @meetings {
    if meeting.booking is not none
        and not has_same_booking(meeting, old @meetings)
        and not event.vouches_for(meeting.request.id) {
      meeting.is_confirmed_by(kept) and has_its_slot_alone(meeting, @meetings)
    }
  }

  spec advanced = @meetings
  expired = @forget_finished(now)
  outcome = Outcome { instructions: kept, expired, short: @short_meetings() }
  proof every_move_has_cause(self, now)
  proof no_request_is_lost(applied, advanced, @meetings, outcome)
  outcome
}

// A negotiation takes days, so it has to outlast the service's restarts.
export fn Negotiator.snapshot(self) -> List<u8> {
  claim is_sealed(result)

  seal(bytes.encode(self))
}

export fn Negotiator.restore(snapshot: [u8]) -> Negotiator fails Problem {
  claim if is_damaged(snapshot) { fails :invalid_snapshot }

  contents = unseal(snapshot) else fail :invalid_snapshot
  bytes.try_decode<Negotiator>(contents) else fail :invalid_snapshot
}

fn Negotiator.board(self, now: Moment, calls_off_moves: Bool = false) -> Board {
  claim result.policy == @policy and identical(result.calendars, @calendars)
  claim result.meetings == @meetings and result.now == now
  claim result.calls_off_moves == calls_off_moves

  Board { policy: @policy, calendars: @calendars, meetings: @meetings, now, calls_off_moves }
}

fn Negotiator.short_meetings(self) -> List<Text> {
  @meetings.filter_map(meeting => if meeting.is_short { meeting.request.id } else { none })
}

fn Negotiator.find_meeting(self, id: Str) -> Int? {
  @meetings.find_where(meeting => meeting.request.id == id)
}

fn Negotiator.position_of(self, id: Str) -> Size {
  claim result < @meetings.size and @meetings[result].request.id == id

  @find_meeting(id) else panic("a plan only names meetings that exist")
}
