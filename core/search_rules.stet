// The terms in which the search's claims are stated.

part of search

// Whether the time is free and not protected, and no meeting has the person then, apart from a hold
// of the one with this id, or a move that would be called off.
pub spec fn Board.is_free(self, person: Str, time: Span, id: Str) -> Bool {
  @calendars.get(person) is some(calendar)
    and covers(calendar.free, time)
    and not touches(calendar.protected, time)
    and every other in @meetings {
      not other.is_booked_at(person, time)
        and (other.request.id == id
          or not (@stays_held(other, id) and other.is_held_at(person, time)))
    }
}

// Whether the other's holds count as taken, for the meeting with this id.
pub spec fn Board.stays_held(self, other: Meeting, id: Str) -> Bool {
  not @calls_off_moves
    or other.booking is none
    or (any waiting in @meetings {
      waiting.request.id != id and waiting.needs_the_slot_of(other)
    })
    or (other.is_short and every waiting in @meetings { not waiting.needs_the_slot_of(other) })
}

pub spec fn Board.suits(self, meeting: Meeting, time: Span) -> Bool {
  meeting.request.suits(time, @soonest(), @policy.step)
}

pub spec fn Board.can_fill(self, meeting: Meeting, seat: Seat, time: Span) -> Bool {
  any person: Text {
    seat.admits(person)
      and @is_free(person, time, meeting.request.id)
      and not meeting.is_refused_by(person, time)
  }
}

// Whether the meeting could be offered another time, with nothing giving way.
pub spec fn Board.has_open_time(self, meeting: Meeting) -> Bool {
  opaque
  (every seat in meeting.request.required { @calendars.has(seat.person) }) and any time: Span {
    @suits(meeting, time)
      and not meeting.keeps(time)
      and every seat in meeting.request.required { @can_fill(meeting, seat, time) }
  }
}

// Whether the meeting is short, its slot gives notice, and someone could fill each empty seat.
pub spec fn Board.has_stand_ins(self, meeting: Meeting) -> Bool {
  opaque
  meeting.is_short
    and meeting.booking is some(slot)
    and slot.time.has_length()
    and slot.time.start >= @soonest()
    and every seat in meeting.request.required {
      meeting.has_seated(seat, slot.time) or @can_fill(meeting, seat, slot.time)
    }
}

pub spec fn Board.has_an_offer(self, meeting: Meeting) -> Bool {
  @has_stand_ins(meeting) or @has_open_time(meeting)
}

// Whether the proposal clashes with nothing, apart from a hold of the meeting's own that displaces
// others.
pub spec fn Board.is_open_to(self, meeting: Meeting, proposal: Proposal) -> Bool {
  proposal.displaces.is_empty()
    and @now < proposal.time.start
    and meeting.could_hold(proposal.time, proposal.people)
    and every person in proposal.people { @is_free(person, proposal.time, meeting.request.id) }
}

pub spec fn Board.may_join(self, meeting: Meeting, hold: Hold, people: [Text]) -> Bool {
  meeting.could_invite(hold.time, people) and every person in people {
    is_unprotected(@calendars, person, hold.time)
      and @now < hold.time.start
      and not hold.has_guest(person)
      and people.count(each => each == person) == 1
      and @is_free(person, hold.time, meeting.request.id)
  }
}

// Whether the plan takes time only from lesser meetings, leaves each that it displaces with a new
// time, and has no move that clashes.
pub spec fn Board.is_sound_plan(self, meeting: Meeting, plan: Plan) -> Bool {
  @may_take(meeting, plan.proposal)
    and do_not_clash(plan.moves)
    and (every move in plan.moves { @is_sound_move(meeting, plan.proposal, move) })
    and every id in plan.proposal.displaces { @has_a_new_time(id, plan.proposal, plan.moves) }
}

pub spec fn Board.has_a_new_time(self, id: Str, proposal: Proposal, moves: [Move]) -> Bool {
  (any move in moves { move.meeting == id }) or any other in @meetings {
    other.request.id == id
      and other.has_new_time()
      and every hold in other.holds { not proposal.bumps(hold) }
  }
}

// Whether the meeting matters more than the other, and than all that wait for the other to move.
pub spec fn Board.may_bump(self, meeting: Meeting, other: Meeting) -> Bool {
  other.is_below(meeting) and every waiting in @meetings {
    if waiting.needs_the_slot_of(other) { waiting.is_below(meeting) }
  }
}

pub spec fn Board.may_take(self, meeting: Meeting, proposal: Proposal) -> Bool {
  proposal.spares_protected(@calendars)
    and @now < proposal.time.start
    and meeting.could_move_to(proposal.time)
    and every person in proposal.people {
      not meeting.is_refused_by(person, proposal.time) and every other in @meetings {
        if other.request.id != meeting.request.id {
          (if other.is_held_at(person, proposal.time) { @may_bump(meeting, other) })
            and (if other.is_booked_at(person, proposal.time) {
              other.is_below(meeting) and proposal.displaces.has(other.request.id)
            })
        }
      }
    }
}

pub spec fn Board.is_sound_move(self, meeting: Meeting, proposal: Proposal, move: Move) -> Bool {
  move.to.spares_protected(@calendars)
    and @now < move.to.time.start
    and move.to.displaces.is_empty()
    and not proposal.clashes(move.to)
    and (every person in move.to.people {
      @is_free(person, move.to.time, meeting.request.id)
        or @is_free(person, move.to.time, move.meeting)
    })
    and any other in @meetings {
      other.request.id == move.meeting
        and other.could_move_to(move.to.time)
        and (every person in move.to.people { not other.is_refused_by(person, move.to.time) })
        and proposal.leaves_no_hold_to(other)
        and @is_displaced_by(meeting, other, proposal)
    }
}

pub spec fn Proposal.leaves_no_hold_to(self, other: Meeting) -> Bool {
  @sends_away(other) or every hold in other.holds { @bumps(hold) }
}

pub spec fn Board.is_displaced_by(
  self,
  meeting: Meeting,
  other: Meeting,
  proposal: Proposal,
) -> Bool {
  any person in proposal.people { @is_displaced(meeting, other, person, proposal.time) }
}

pub spec fn Board.is_displaced(
  self,
  meeting: Meeting,
  other: Meeting,
  person: Str,
  time: Span,
) -> Bool {
  @meetings.has(other) and other.is_below(meeting) and other.is_booked_at(person, time)
}

pub spec fn Proposal.clashes(self, other: Proposal) -> Bool {
  @time.overlaps(other.time) and any person in other.people { @people.has(person) }
}

pub spec fn do_not_clash(moves: [Move]) -> Bool {
  every at, move in moves {
    every earlier in 0..at { not moves[earlier].to.clashes(move.to) }
  }
}

spec fn Board.is_sound_draft(self, meeting: Meeting, draft: Draft) -> Bool {
  @may_take(meeting, draft.proposal)
    and draft.has_all_displaced()
    and every other in draft.in_the_way {
      @is_displaced_by(meeting, other, draft.proposal)
        and draft.proposal.displaces.has(other.request.id)
    }
}

spec fn Board.is_sound_lineup(self, meeting: Meeting, lineup: Lineup) -> Bool {
  @now < lineup.time.start
    and meeting.could_move_to(lineup.time)
    and every clearings in lineup.seats {
      every clearing in clearings { @is_sound_clearing(meeting, clearing, lineup.time) }
    }
}

spec fn Board.is_sound_clearing(self, meeting: Meeting, clearing: Clearing, time: Span) -> Bool {
  opaque
  is_unprotected(@calendars, clearing.person, time)
    and not meeting.is_refused_by(clearing.person, time)
    and (every other in clearing.in_the_way {
      @is_displaced(meeting, other, clearing.person, time)
    })
    and every other in @meetings {
      if other.request.id != meeting.request.id {
        (if other.is_held_at(clearing.person, time) { @may_bump(meeting, other) })
          and (if other.is_booked_at(clearing.person, time) { clearing.in_the_way.has(other) })
      }
    }
}

spec fn Commitment.gives_way(
  self,
  board: Board,
  meeting: Meeting,
  clearing: Clearing,
  time: Span,
) -> Bool {
  if @time.overlaps(time) {
    @meeting.is_below(meeting)
      and if @is_booking {
        clearing.in_the_way.has(@meeting)
      } else {
        board.may_bump(meeting, @meeting)
      }
  }
}

spec fn Draft.includes(self, clearing: Clearing) -> Bool {
  @proposal.people.has(clearing.person)
    and every other in clearing.in_the_way { @proposal.displaces.has(other.request.id) }
}

spec fn Draft.has_all_displaced(self) -> Bool {
  every id in @proposal.displaces {
    any other in @in_the_way { other.request.id == id }
  }
}

spec fn Lineup.has(self, clearing: Clearing) -> Bool {
  any clearings in @seats { clearings.has(clearing) }
}

// Whether the draft is made of some of this lineup's clearings.
spec fn Lineup.leads_to(self, draft: Draft) -> Bool {
  draft.proposal.time == @time
    and draft.has_all_displaced()
    and (every person in draft.proposal.people {
      any clearing: Clearing {
        @has(clearing) and draft.includes(clearing) and clearing.person == person
      }
    })
    and every other in draft.in_the_way {
      any clearing: Clearing {
        @has(clearing) and draft.includes(clearing) and clearing.in_the_way.has(other)
      }
    }
}

spec fn is_planned(planned: [Proposal], person: Str, time: Span) -> Bool {
  any proposal in planned { proposal.people.has(person) and proposal.time.overlaps(time) }
}

spec fn is_open_in(diaries: Map<Str, Diary>, person: Str, time: Span) -> Bool {
  diaries.get(person) is some(diary) and covers(diary.open, time)
}

// Whether its meeting really has this person at its time.
spec fn Commitment.binds(self, person: Str) -> Bool {
  if @is_booking {
    @meeting.booking is some(slot) and slot.time == @time and slot.has_guest(person)
  } else {
    any hold in @meeting.holds { hold.time == @time and hold.has_guest(person) }
  }
}

spec fn Diary.lists_all(self, person: Str, meetings: [Meeting], id: Str) -> Bool {
  every each: Commitment {
    @commitments.has(each)
      == (meetings.has(each.meeting)
        and (each.is_booking or each.meeting.request.id != id)
        and each.binds(person))
  }
}

spec fn Board.leaves_open(self, diary: Diary, time: Span, id: Str) -> Bool {
  covers(diary.allowed, time) and every each in diary.commitments {
    if each.is_booking or @stays_held(each.meeting, id) { not each.time.overlaps(time) }
  }
}

spec fn allow_the_same_time(diaries: Map<Str, Diary>, others: Map<Str, Diary>) -> Bool {
  every person: Text { diaries.get(person)?.allowed == others.get(person)?.allowed }
}

// Whether each diary only allows what its person's calendar does.
spec fn Board.are_within_calendars(self, diaries: Map<Str, Diary>) -> Bool {
  every person, diary in diaries {
    @calendars.get(person) is some(calendar) and every time: Span {
      if time.has_length() and covers(diary.allowed, time) { calendar.allows(time) }
    }
  }
}

// Whether the diaries have all that the person's calendar allows within the span.
spec fn Board.have_all_in(self, diaries: Map<Str, Diary>, person: Str, span: Span) -> Bool {
  if @calendars.get(person) is some(calendar) {
    diaries.get(person) is some(diary) and every time: Span {
      if time.has_length() and span.contains(time) and calendar.allows(time) {
        covers(diary.allowed, time)
      }
    }
  }
}

spec fn is_in_scope(scope: Scope, request: Request, span: Span) -> Bool {
  every seat in request.required {
    every person: Text {
      if seat.admits(person) { scope.get(person) is some(spans) and spans.has(span) }
    }
  }
}

spec fn Board.have_all_of(self, diaries: Map<Str, Diary>, scope: Scope) -> Bool {
  every person, spans in scope {
    every span in spans { @have_all_in(diaries, person, span) }
  }
}

// Whether the diaries are true, and have all the time that could be open to the meeting.
spec fn Board.are_enough_for(self, diaries: Map<Str, Diary>, meeting: Meeting) -> Bool {
  @are_true(diaries, meeting.request.id) and every seat in meeting.request.required {
    every person: Text {
      if seat.admits(person) { @have_all_in(diaries, person, @time_left(meeting)) }
    }
  }
}

// Whether each diary has all its person's commitments, but for the holds of the meeting with this
// id, and leaves the rest of its time open.
spec fn Board.are_true(self, diaries: Map<Str, Diary>, id: Str) -> Bool {
  @are_within_calendars(diaries) and every person, diary in diaries {
    diary.lists_all(person, @meetings, id) and every time: Span {
      if time.has_length() {
        covers(diary.open, time) == (covers(diary.allowed, time) and @is_free(person, time, id))
      }
    }
  }
}

spec fn Bench.is_for(self, seat: Seat, diaries: Map<Str, Diary>) -> Bool {
  (every candidate in @candidates {
    seat.admits(candidate.person)
      and diaries.get(candidate.person) == candidate.diary
      and every time: Span {
        if time.has_length() {
          covers(candidate.open, time)
            == (covers(candidate.diary.open, time) and not touches(candidate.closed, time))
        }
      }
  })
    and every person: Text {
      if seat.admits(person) and diaries.has(person) {
        any candidate in @candidates { candidate.person == person }
      }
    }
}

spec fn are_benches(
  benches: [Bench],
  diaries: Map<Str, Diary>,
  meeting: Meeting,
  planned: [Proposal],
) -> Bool {
  benches.size == meeting.request.required.size and every at, bench in benches {
    bench.is_for(meeting.request.required[at], diaries) and every candidate in bench.candidates {
      every time: Span {
        touches(candidate.closed, time)
          == (meeting.keeps(time)
            or meeting.is_refused_by(candidate.person, time)
            or is_planned(planned, candidate.person, time))
      }
    }
  }
}

spec fn Bench.opens_only_at(self, edges: [Moment]) -> Bool {
  every candidate in @candidates {
    every span in candidate.open { edges.has(span.start) }
  }
}

spec fn can_seat(benches: [Bench], time: Span) -> Bool {
  every bench in benches {
    any candidate in bench.candidates { candidate.is_open(time) }
  }
}

// Whether no time that suits the meeting falls between an edge and the first of the times after it.
spec fn Board.has_the_first_from_each(
  self,
  times: [Span],
  edges: [Moment],
  meeting: Meeting,
) -> Bool {
  every time: Span {
    every edge in edges {
      if @suits(meeting, time) and edge <= time.start {
        any first in times { edge <= first.start <= time.start }
      }
    }
  }
}
