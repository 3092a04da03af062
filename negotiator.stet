// Pursues a meeting time across busy calendars. The service reports each event with the time, and
// carries out the instructions that come back. Nothing here reads a clock or sends anything.

part core/events, core/pursuit, core/rounds, core/lull, core/moves, core/rules
part proofs/steps, proofs/lemmas, proofs/rounds, proofs/at_rest, proofs/calls

// A panic would cost the service every negotiation that's under way.
must only panic explicitly

import bytes { Bytes }
import ./core/calendar { Calendar, is_unprotected }
import ./core/digits { an_earlier_digit_falls, are_digits, no_digit_rises, value_of }
import ./core/effort { Budget }
import ./core/hold {
  Entry, Guest, Hold, Instruction, invites_ahead, net_effect, only_releases, releases_slot,
  reported_slot, spares_protected, tells_all, without_fleeting_invitations,
}
import ./core/meeting { Meeting, Silence }
import ./core/policy { Policy, ValidPolicy }
import ./core/request { Request, Seat }
import ./core/sealing { is_damaged, is_sealed, seal, unseal }
import ./core/search { Board, Move, Proposal }
import ./core/span { Span }

// All of one person's time. `free` counts the library's own holds and meetings as free.
pub data Availability { person: Text, free: List<Span>, protected: List<Span> = [] }

// A meeting that's already on its required people's calendars. It may move within its window.
pub data Existing { request: Request, start: Moment }

pub type Answer = accept | decline
pub data Reply { hold: Int, person: Text, answer: Answer }

// Someone who is booked for the meeting with this id, and drops out of it.
pub data Withdrawal { meeting: Text, person: Text }

// A new priority for the meeting with this id.
pub data PriorityChange { meeting: Text, priority: Int }

pub type Event =
  // Replaces what was last reported of this person.
  | availability(Availability)
  | request(Request)
  | existing(Existing)
  | reply(Reply)
  | withdraw(Withdrawal)
  | reprioritize(PriorityChange)
  // Gives up the meeting with this id, whether or not it's confirmed.
  | abandon(Text)
  // Only time has passed.
  | tick

pub data Outcome {
  // To be carried out in order.
  instructions: List<Instruction>,
  // The ids of the meetings that were given up because their windows ran out.
  expired: List<Text>,
  // The ids of the meetings that have an empty seat in their slot, in the order reported.
  short: List<Text>,
}

pub type Problem =
  | invalid_policy
  | invalid_span
  | invalid_request
  | duplicate_meeting
  | unknown_meeting
  | not_invited
  | already_confirmed
  | not_attending
  | invalid_snapshot

pub type Negotiator {
  policy: ValidPolicy,
  calendars: Map<Text, Calendar> = Map(),
  // In the order that they were reported. `at` is a position here, and lasts for one call.
  meetings: List<Meeting> = [],
  holds_placed: Size = 0,
}
  claim every meeting in @meetings { meeting.max_holds == @policy.max_holds }
  claim every meeting in @meetings { meeting.spares_protected(@calendars) }

  // allow(slow-guard): this takes less than reporting the meetings did.
  claim have_distinct_ids(@meetings)

  // No two holds share a number, and the next number has never been used. So a reply, however
  // late, can only be about the time that its person was invited to.
  claim every meeting in @meetings { is_numbered_up_to(meeting, @holds_placed) }

  // allow(slow-guard): this takes less than the search that placed each hold.
  claim every at, meeting in @meetings {
    every hold in meeting.holds {
      every position, other in @meetings { position == at or not other.uses_number(hold.number) }
    }
  }

  // Nobody is held for two things at once, and a hold only lies over a booking if that's a lesser
  // meeting which it says that it displaces, and which displaces no other in turn.
  // allow(slow-guard): this takes less than the search that placed each hold.
  claim holds_do_not_clash(@meetings)

  claim every method { @holds_placed >= old @holds_placed }

  // Negotiating never leaves a booked meeting without a slot. Only the service takes it away, or
  // the meeting's end, or its start if it's short. Nor does it forget who has refused a time.
  claim every method except [
    report,
    apply,
    withdraw,
    reprioritize,
    abandon,
    give_up_begun_slots,
    forget_finished,
  ] {
    every at, was in old @meetings {
      at < @meetings.size
        and @meetings[at].request == was.request
        and (was.booking is none or @meetings[at].booking is not none)
        and @meetings[at].remembers(was)
    }
  }

  // Only taking in an event adds or removes a meeting, or marks an acceptance. A hold keeps its
  // number and its time, and a new one gets a new number.
  claim every method except [
    report,
    apply,
    add_request,
    add_existing,
    record_reply,
    abandon,
    forget_finished,
  ] {
    have_no_new_acceptance(@meetings, old @meetings)
      and have_no_old_number(@meetings, old @meetings, old @holds_placed)
  }

  // Negotiating only changes a booking by confirming.
  claim every method except [
    report,
    apply,
    withdraw,
    abandon,
    give_up_begun_slots,
    forget_finished,
    advance,
    confirm_all,
    confirm_if_agreed,
  ] {
    every at, was in old @meetings {
      at < @meetings.size
        and @meetings[at].booking == was.booking
        and @meetings[at].is_short == was.is_short
    }
  }

  claim every method except [report, apply, set_availability] {
    identical(@calendars, old @calendars)
  }

Negotiator is Bytes { is_saved = true }

export fn Negotiator.new(policy: Policy) -> Negotiator fails Problem {
  if not policy.is_valid() { fail :invalid_policy }
  Negotiator { policy }
}

// Takes in one event, and does all that's due. An event that's refused changes nothing.
export fn Negotiator.report(edit self, now: Moment, event: Event) -> Outcome fails Problem {
  claim if succeeds { spares_protected(result.instructions, @calendars) }
  claim if succeeds { invites_ahead(result.instructions, now) }
  claim if fails { identical(self, old self) }
  claim terminates

  // The instructions take the calendars from the old holds and bookings to the new ones, so no
  // release or invitation is lost. The service enters existing meetings, and keeps those that end.
  claim if succeeds {
    every entry: Entry {
      entry.time.end <= now
        or event.vouches_for(entry.meeting)
        or copies(@meetings, entry)
          == copies(old @meetings, entry) + net_effect(result.instructions, entry)
    }
  }

  // A meeting is only confirmed for a time that everyone it needs has accepted, and only a reply
  // makes anyone count as having accepted. Declining takes that back.
  claim if succeeds {
    every each in result.instructions {
      each.action != :confirm or any was in old @meetings { is_agreed(each, was, event) }
    }
  }

  claim if succeeds {
    every meeting in @meetings { has_true_acceptances(meeting, old @meetings, event) }
  }

  // Confirming or abandoning a meeting releases each person from each of its other holds, and
  // from any slot that it had at another time.
  claim if succeeds { releases_the_rest(result.instructions, old @meetings, event) }

  // Those who don't withdraw keep the slot until it ends or is abandoned, or else until the one
  // outcome that confirms both its new time and the more important meeting that takes its place. If
  // it's short, they keep it until it begins or a new time is confirmed.
  claim if succeeds {
    every was in old @meetings {
      if was.booking is some(slot) and now < slot.time.end and not event.abandons(was) {
        keeps_those_who_stay(was, @meetings, event)
          or is_replaced(was, old @meetings, result.instructions, event)
          or (event.leaves_short(was)
            and (slot.time.start <= now or is_moved(was, result.instructions)))
      }
    }
  }

  // Each person whom the library books gets a confirmation, and has no other booking then.
  claim if succeeds {
    every meeting in @meetings {
      event.vouches_for(meeting.request.id)
        or books_fairly(meeting, @meetings, old @meetings, result.instructions, event)
    }
  }

  // The outcome lists just the meetings that have an empty seat, and none of those has begun.
  claim if succeeds { lists_the_short(result.short, @meetings, now) }

  // A meeting that someone left is never lost without a word.
  claim if succeeds {
    every was in old @meetings {
      if event.leaves_short(was) and not event.abandons(was) {
        is_still_heard_of(was, @meetings, result, event, now)
      }
    }
  }

  // Whoever withdraws is off the slot, and has refused its time for as long as the meeting is
  // known. By the claim on `Meeting`, they're then never on a hold that overlaps it.
  claim if succeeds {
    every was in old @meetings {
      every meeting in @meetings {
        meeting.request.id != was.request.id or remembers_refusals(meeting, was, event)
      }
    }
  }

  // A meeting is only being asked to move if a more important one holds its slot, and has no open
  // time or stand-ins, not even if its own moves were called off.
  claim if succeeds {
    every meeting in @meetings {
      if meeting.booking is not none and not meeting.is_short and meeting.holds.size > 0 {
        @has_cause_to_move(meeting, now)
      }
    }
  }

  // No meeting that could use an open time, or stand-ins for its slot, is left without.
  claim if succeeds {
    every meeting in @meetings { @misses_no_time(meeting, now) }
  }

  // No number is ever given to a second hold.
  claim every meeting in @meetings {
    every hold in meeting.holds {
      hold.number > old @holds_placed or any was in old @meetings {
        event.request_of(was) == meeting.request and was.offers(hold.number, hold.time)
      }
    }
  }

  // A reply is taken if its person is on the hold that it names, and refused if they're not.
  claim if event is :reply(reply) {
    if is_awaited(reply, old @meetings) {
      succeeds
    } else if not is_about_a_booking(reply, old @meetings) {
      fails :not_invited
    }
  }

  // Any other event is refused just if there's something wrong with it.
  claim if event is not :reply(_) { succeeds == event.is_well_formed(old @meetings, now) }

  claim if event is :reprioritize(_) and fails { fails :unknown_meeting }
  claim if event is :withdraw(withdrawal) and fails {
    if any was in old @meetings { was.request.id == withdrawal.meeting } {
      fails :not_attending
    } else {
      fails :unknown_meeting
    }
  }

  // No request is dropped without a word.
  claim if succeeds {
    every was in old @meetings {
      if was.booking is none and not event.abandons(was) {
        is_accounted_for(event.request_of(was), @meetings, result)
      }
    }
  }

  claim if succeeds and event is :request(request) { is_accounted_for(request, @meetings, result) }

  // The rules above are about each request just as it was reported, with its latest priority.
  claim every meeting in @meetings { has_a_known_request(meeting, old @meetings, event) }

  // A change of priority is recorded, and neither answers for anyone nor forgets a refusal.
  claim if succeeds and event is :reprioritize(change) {
    every meeting in @meetings {
      (meeting.request.id != change.meeting or meeting.request.priority == change.priority)
        and every was in old @meetings {
          if was.request.id == meeting.request.id {
            meeting.has_no_new_acceptance(was) and meeting.remembers(was)
          }
        }
    }
  }

  // What's protected is what the service last reported.
  claim if succeeds { records_protected(@calendars, old @calendars, event) }

  silences = @silences(event, now)
  var instructions = @apply(event, now)
  spec applied = @meetings
  instructions += @give_up_begun_slots(now)
  spec started = @meetings
  instructions += @advance(silences, now)
  prove every at, meeting in @meetings { has_true_acceptances(meeting, old @meetings, event) } by {
    acceptances_stay_true(started[at], applied[at], old @meetings, event)
    acceptances_stay_true(meeting, started[at], old @meetings, event)
  }

  kept = without_fleeting_invitations(instructions)
  prove every each in kept {
    each.action != :confirm or any was in old @meetings { is_agreed(each, was, event) }
  } by {
    a_warrant_is_an_agreement(each, old @meetings, applied, started, event, now)
  }

  proof the_rest_is_released(kept, old @meetings, @meetings, event, old @holds_placed)
  prove are_fairly_booked(@meetings, started, kept)
  spec advanced = @meetings
  expired = @forget_finished(now)
  outcome = Outcome { instructions: kept, expired, short: @short_meetings() }
  spec call = Call {
    before: old @meetings,
    applied,
    started,
    advanced,
    after: @meetings,
    event,
    now,
    outcome,
  }

  prove call.is_sound()
  proof every_move_has_cause(self, now)
  proof no_request_is_lost(call)
  proof slots_are_kept(call)
  proof bookings_are_fair(call)
  proof no_short_meeting_is_lost(call)
  proof refusals_are_remembered(call)
  outcome
}

// A negotiation takes days, so it has to outlast the service's restarts.
export fn Negotiator.snapshot(self) -> List<u8> {
  claim is_sealed(result)

  seal(bytes.encode(self))
}

export fn Negotiator.restore(snapshot: [u8]) -> Negotiator fails Problem {
  claim if is_damaged(snapshot) { fails :invalid_snapshot }

  contents = unseal(snapshot) else fail :invalid_snapshot
  bytes.try_decode<Negotiator>(contents) else fail :invalid_snapshot
}

fn Negotiator.board(self, now: Moment, calls_off_moves: Bool = false) -> Board {
  claim result.policy == @policy and identical(result.calendars, @calendars)
  claim result.meetings == @meetings and result.now == now
  claim result.calls_off_moves == calls_off_moves

  Board { policy: @policy, calendars: @calendars, meetings: @meetings, now, calls_off_moves }
}

fn Negotiator.short_meetings(self) -> List<Text> {
  @meetings.filter(meeting => meeting.is_short).map(meeting => meeting.request.id)
}

fn Negotiator.find_meeting(self, id: Str) -> Int? {
  @meetings.find_where(meeting => meeting.request.id == id)
}

fn Negotiator.position_of(self, id: Str) -> Size {
  claim result < @meetings.size and @meetings[result].request.id == id

  @find_meeting(id) else panic("a plan only names meetings that exist")
}
