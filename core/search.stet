// Ranks the times at which a meeting could be held. Nothing here changes anything.
//
// A search looks at a `Board`, which has every calendar and meeting. From that it works out a
// `Diary` for each person, and then a `Bench` for each seat, with the people who could fill it. A
// time is open if each bench has someone who is free then.
//
// If no time is open, making_room.stet goes on from the same benches. For each start, a `Lineup`
// lists who could take each seat if lesser meetings gave way, and a `Casting` goes through the ways
// to pick one person for each. The two together are a `Trial`. One such set of picks makes a
// `Draft`, which becomes a `Plan` if every meeting in its way finds a new time. The plan with the
// lowest `Rank` wins.

part scope, making_room, dead_ends, rhythm, settling, search_rules, proofs/search_lemmas

import ./calendar { Calendar, is_unprotected }
import ./casting { Casting, Clearing, Pick, Rank, Weight, no_hold, top_priority }
import ./effort { Budget, Effort }
import ./hold { Hold }
import ./meeting { Meeting }
import ./policy { ValidPolicy }
import ./request { Request, Seat }
import ./span { Span, covers, merged, touches, without }

// All that a search looks at.
pub data Board {
  policy: ValidPolicy,
  calendars: read Map<Text, Calendar>,
  meetings: [Meeting],
  now: Moment,
  // Whether a meeting may have the new time of a move that no other meeting is waiting for.
  calls_off_moves: Bool = false,
}

fn Board.soonest(self) -> Moment { @policy.soonest(@now) }

pub data Proposal {
  time: Span,
  people: List<Text> = [],
  // How many seats a delegate fills.
  delegate_count: Int = 0,
  // The ids of the meetings that would have to move.
  displaces: List<Text> = [],
}

pub spec fn Proposal.spares_protected(self, calendars: Map<Text, Calendar>) -> Bool {
  every person in @people { is_unprotected(calendars, person, @time) }
}

pub fn Proposal.bumps(self, hold: Hold) -> Bool {
  hold.time.overlaps(@time) and @people.any(person => hold.has_guest(person))
}

// Whether the meeting has to move, and has a hold that's of no use for that.
pub fn Proposal.sends_away(self, meeting: Meeting) -> Bool {
  not meeting.holds.is_empty() and not meeting.has_new_time() and @displaces.has(meeting.request.id)
}

// One person's time. It's worked out once for a search, and serves for the meetings that it moves.
data Diary {
  // What's free and not protected, within the search's scope.
  allowed: List<Span>,
  commitments: List<Commitment> = [],
  open: List<Span> = [],
}

data Commitment { time: Span, meeting: read Meeting, is_booking: Bool }

// Someone who could fill a seat, and the times that this meeting has closed and left open to them.
data Candidate { person: Str, diary: read Diary, closed: List<Span>, open: List<Span> }

// The candidates for one seat, best first.
data Bench { seat: read Seat, candidates: List<Candidate> }

// Returns the open time that needs the fewest delegates, and of those the earliest.
pub fn Board.best_open(self, meeting: Meeting) -> Proposal? {
  claim if result is some(proposal) { proposal.spares_protected(@calendars) }
  claim if result is some(proposal) { @is_open_to(meeting, proposal) }
  claim (result is not none) == @has_open_time(meeting)

  var uncounted = Effort.up_to(0)
  @best_open_in(@own_diaries(meeting), meeting, [], edit uncounted)
}

// Returns stand-ins for a short meeting's slot, or else the best open time.
pub fn Board.best_offer(self, meeting: Meeting) -> Proposal? {
  claim if result is some(proposal) { proposal.spares_protected(@calendars) }
  claim if result is some(proposal) { @is_open_to(meeting, proposal) }
  claim (result is not none) == @has_an_offer(meeting)

  @cover_for_slot(meeting) else @best_open(meeting)
}

fn Board.cover_for_slot(self, meeting: Meeting) -> Proposal? {
  claim if result is some(proposal) { proposal.spares_protected(@calendars) }
  claim if result is some(proposal) { @is_open_to(meeting, proposal) }
  claim (result is not none) == @has_stand_ins(meeting)

  slot = try meeting.booking

  // A slot at the very end of time has no length, so nobody would count as having declined it.
  if not meeting.is_short or slot.time.end <= slot.time.start { return none }
  Proposal { time: slot.time, people: try @find_stand_ins(meeting, slot) }
}

// Returns who could fill the hold's empty seats, or none if one of them can't be filled.
pub fn Board.find_stand_ins(self, meeting: Meeting, hold: Hold) -> List<Text>? {
  proved require meeting.could_move_to(hold.time)
    or (meeting.has_slot_at(hold.time) and hold.time.has_length())
  claim if result is some(people) { @may_join(meeting, hold, people) }
  claim (result is not none) == every seat in meeting.request.required {
    hold.fills(seat)
      or meeting.has_seated(seat, hold.time)
      or (hold.time.start >= @soonest() and @can_fill(meeting, seat, hold.time))
  }

  var people = List<Text>()
  for seat in meeting.empty_seats(hold) {
    people.push_unique(try @first_open(meeting, seat, hold.time))
  }

  people
}

// Returns the first person who could take this seat at this time, if that still gives them notice.
fn Board.first_open(self, meeting: Meeting, seat: Seat, time: Span) -> Text? {
  proved require meeting.request.required.has(seat) and time.has_length()
  claim if result is some(person) {
    is_unprotected(@calendars, person, time)
      and seat.admits(person)
      and @is_free(person, time, meeting.request.id)
      and not meeting.is_refused_by(person, time)
  }

  claim (result is not none) == (time.start >= @soonest() and @can_fill(meeting, seat, time))

  if time.start < @soonest() { return none }
  diaries = @diaries(meeting, scope_at(meeting.request, time))
  bench = bench_for(diaries, meeting, seat, [], [])
  candidate = try bench.candidates.first_where(candidate => candidate.is_open(time))
  candidate.person
}

// Keeps clear of `planned`, which are holds that are about to be placed. It counts its work, but
// never stops short.
fn Board.best_open_in(
  self,
  diaries: Map<Str, Diary>,
  meeting: Meeting,
  planned: [Proposal],
  edit effort: Effort,
) -> Proposal? {
  claim if result is some(proposal) {
    proposal.displaces.is_empty()
      and proposal.time.has_length()
      and @now < proposal.time.start
      and not meeting.keeps(proposal.time)
      and every person in proposal.people {
        is_open_in(diaries, person, proposal.time)
          and not is_planned(planned, person, proposal.time)
          and not meeting.is_refused_by(person, proposal.time)
      }
  }

  claim if planned.is_empty() and @are_enough_for(diaries, meeting) {
    (result is not none) == @has_open_time(meeting)
  }

  benches = try benches_for(diaries, meeting, planned)
  spend_on_benches(edit effort, benches, planned.size + meeting.refusals.size)
  edges = open_edges(benches)
  open_spans = edges.size
  spec tried_edges = edges
  times = @times_from(edges, meeting)
  proof if planned.is_empty() and @are_enough_for(diaries, meeting) and @has_open_time(meeting) {
    an_open_time_is_tried(self, diaries, meeting, benches, tried_edges, times)
  }

  var best: Proposal? = none
  for done, time in times {
    invariant if best is none {
      every tried in times[..done] { not can_seat(benches, tried) }
    }

    effort.spend(:glance, open_spans)
    proposal = propose_open(benches, time) else continue
    proof a_seated_time_is_open(self, diaries, meeting, benches, planned, time)
    if proposal.delegate_count == 0 { return proposal }
    if best is not some(other) or proposal.delegate_count < other.delegate_count { best = proposal }
  }

  best
}

fn open_edges(benches: [Bench]) -> List<Moment> {
  claim every bench in benches { bench.opens_only_at(result) }

  var edges = List<Moment>()
  for bench in benches {
    for candidate in bench.candidates { edges += candidate.open.map(span => span.start) }
  }

  edges
}

// A time can only be better than the one a step before it if something changes between them. So
// only the first time from each such edge is tried, and a wide window costs nothing.
fn Board.times_from(self, take edges: List<Moment>, meeting: Meeting) -> List<Span> {
  claim every time in result { @suits(meeting, time) }
  claim @has_the_first_from_each(result, old edges, meeting)

  edges.sort_by_int(edge => edge.micros())
  soonest = @soonest()
  var times = edges.filter_map(edge => meeting.request.first_time(max(edge, soonest), @policy.step))

  prove @has_the_first_from_each(times, edges, meeting)
  times.dedup()
  times
}

// Leaves out the searching meeting's own holds, since it may give one up for the time it finds. Its
// slot stays in, since the meetings that it moves can't have that.
fn Board.diaries(self, searching: Meeting, scope: Scope) -> Map<Str, Diary> {
  from self
  claim @are_true(result, searching.request.id) and @have_all_of(result, scope)

  var diaries = Map<Str, Diary>()
  for person, calendar in @calendars {
    invariant every each, spans in scope {
      _rest.has(each) or every span in spans { @have_all_in(diaries, each, span) }
    }

    spans = scope.get(person) else continue
    diaries[person] = Diary { allowed: calendar.allowed_within(spans) }
  }

  for done, meeting in @meetings {
    invariant @are_within_calendars(diaries) and @have_all_of(diaries, scope)
    invariant every person, diary in diaries {
      diary.lists_all(person, @meetings[..done], searching.request.id)
    }

    if meeting.booking is some(booking) { enter(edit diaries, meeting, booking, true) }
    if meeting.request.id != searching.request.id { enter_holds(edit diaries, meeting) }
  }

  for _, edit diary in diaries { diary.open = @open_time(diary, searching.request.id) }

  prove every person, diary in diaries { diary.lists_all(person, @meetings, searching.request.id) }
  prove every person, diary in diaries {
    every time: Span {
      if time.has_length() {
        covers(diary.open, time)
          == (covers(diary.allowed, time) and @is_free(person, time, searching.request.id))
      }
    }
  } by {
    open_means_free(self, diary, person, time, searching.request.id)
  }

  diaries
}

fn Board.open_time(self, diary: Diary, id: Str) -> List<Span> {
  claim every time: Span {
    if time.has_length() { covers(result, time) == @leaves_open(diary, time, id) }
  }

  taken = diary.commitments
    .filter(commitment => commitment.is_booking or not @would_call_off(commitment.meeting, id))
    .map(commitment => commitment.time)
  without(diary.allowed, taken)
}

fn Board.would_call_off(self, other: Meeting, id: Str) -> Bool {
  claim result == not @stays_held(other, id)

  @calls_off_moves
    and other.booking is not none
    and @meetings.all(waiting => not waiting.needs_the_slot_of(other) or waiting.request.id == id)
    and (not other.is_short or @meetings.any(waiting => waiting.needs_the_slot_of(other)))
}

fn enter_holds(edit diaries: Map<Str, Diary>, meeting: read Meeting) {
  from meeting
  claim allow_the_same_time(diaries, old diaries)
  claim every person, diary in diaries {
    every each: Commitment {
      diary.commitments.has(each)
        == ((old diaries)[person].commitments.has(each)
          or (each.meeting == meeting and not each.is_booking and each.binds(person)))
    }
  }

  for done, hold in meeting.holds {
    invariant every person, diary in diaries {
      every each: Commitment {
        diary.commitments.has(each)
          == ((old diaries)[person].commitments.has(each)
            or (each.meeting == meeting
              and not each.is_booking
              and any entered in meeting.holds[..done] {
                entered.time == each.time and entered.has_guest(person)
              }))
      }
    }

    enter(edit diaries, meeting, hold, false)
  }
}

fn enter(edit diaries: Map<Str, Diary>, meeting: read Meeting, hold: Hold, is_booking: Bool) {
  from meeting
  claim allow_the_same_time(diaries, old diaries)
  claim every person, diary in diaries {
    every each: Commitment {
      diary.commitments.has(each)
        == ((old diaries)[person].commitments.has(each)
          or (hold.has_guest(person)
            and each == Commitment { time: hold.time, meeting, is_booking }))
    }
  }

  for done, guest in hold.guests {
    invariant allow_the_same_time(diaries, old diaries)
    invariant every person, diary in diaries {
      every each: Commitment {
        diary.commitments.has(each)
          == ((old diaries)[person].commitments.has(each)
            or (each == Commitment { time: hold.time, meeting, is_booking }
              and any entered in hold.guests[..done] { entered.person == person }))
      }
    }

    edit diary = diaries.get(guest.person) else continue
    diary.commitments.push(Commitment { time: hold.time, meeting, is_booking })
  }
}

// Returns none until each required person's calendar is in. Without that wait, a delegate would be
// invited just because their calendar came first.
fn benches_for(diaries: Map<Str, Diary>, meeting: Meeting, planned: [Proposal]) -> List<Bench>? {
  claim (result is none) == any seat in meeting.request.required { not diaries.has(seat.person) }
  claim if result is some(benches) { are_benches(benches, diaries, meeting, planned) }

  if meeting.request.required.any(seat => not diaries.has(seat.person)) { return none }
  own_times = meeting.kept_times()
  meeting.request.required.map(seat => bench_for(diaries, meeting, seat, own_times, planned))
}

// Pays for making the benches, where each candidate was looked for in this many names.
fn spend_on_benches(edit effort: Effort, benches: [Bench], names: Size) {
  for bench in benches {
    for candidate in bench.candidates {
      effort.spend(:record)
      effort.spend(:comparison, names)
      effort.spend(:sorting, candidate.diary.open.size)
    }
  }
}

fn Candidate.spend_on_reading(self, edit effort: Effort) {
  effort.spend(:lookup)
  effort.spend(:glance, @diary.allowed.size + @closed.size)
}

// A delegate whose calendar hasn't been reported is left out.
fn bench_for(
  diaries: Map<Str, Diary>,
  meeting: Meeting,
  seat: Seat,
  own_times: [Span],
  planned: [Proposal],
) -> Bench {
  from diaries, seat
  claim result.is_for(seat, diaries)
  claim every candidate in result.candidates {
    every time: Span {
      touches(candidate.closed, time)
        == (touches(own_times, time)
          or meeting.is_refused_by(candidate.person, time)
          or is_planned(planned, candidate.person, time))
    }
  }

  var candidates = List<Candidate>()
  for person in seat.people() {
    diary = diaries.get(person) else continue
    closed = closed_times(meeting, person, own_times, planned)
    candidates.push(Candidate { person, diary, open: without(diary.open, closed), closed })
  }

  Bench { seat, candidates }
}

fn closed_times(
  meeting: Meeting,
  person: Str,
  own_times: [Span],
  planned: [Proposal],
) -> List<Span> {
  claim every time: Span {
    touches(result, time)
      == (touches(own_times, time)
        or meeting.is_refused_by(person, time)
        or is_planned(planned, person, time))
  }

  var closed = copy own_times
  for refusal in meeting.refusals {
    if refusal.person == person { closed.push(refusal.time) }
  }

  for proposal in planned {
    if proposal.people.has(person) { closed.push(proposal.time) }
  }

  closed
}

fn Candidate.is_open(self, time: Span) -> Bool { @open.any(span => span.contains(time)) }

fn propose_open(benches: [Bench], time: Span) -> Proposal? {
  claim (result is not none) == can_seat(benches, time)
  claim if result is some(proposal) {
    proposal.time == time and proposal.displaces.is_empty() and every person in proposal.people {
      any bench in benches {
        any candidate in bench.candidates {
          candidate.person == person and covers(candidate.open, time)
        }
      }
    }
  }

  var proposal = Proposal { time }
  for bench in benches {
    candidate = try bench.candidates.first_where(candidate => candidate.is_open(time))
    proposal.fill(candidate.person, candidate.person != bench.seat.person)
  }

  proposal
}

fn Proposal.fill(edit self, person: Str, is_delegate: Bool) {
  @people.push_unique(person)
  if is_delegate { @delegate_count += 1 }
}
