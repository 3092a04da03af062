// Ranks the times at which a meeting could be held. Nothing here changes anything.

part making_room, dead_ends, rhythm, settling

import ./calendar { Calendar, is_unprotected }
import ./casting { Casting, Clearing, Pick, Rank, top_priority }
import ./effort { Effort }
import ./hold { Hold }
import ./meeting { Meeting }
import ./policy { ValidPolicy }
import ./request { Request, Seat }
import ./span { Span, merged, without }

// All that a search looks at.
pub data Board {
  policy: ValidPolicy,
  calendars: read Map<Text, Calendar>,
  meetings: [Meeting],
  now: Moment,
}

pub data Proposal {
  time: Span,
  people: List<Text> = [],
  // How many seats a delegate fills.
  stand_ins: Int = 0,
  // The ids of the meetings that would have to move.
  displaces: List<Text> = [],
}

pub spec fn Proposal.spares_protected(self, calendars: Map<Text, Calendar>) -> Bool {
  every person in @people { is_unprotected(calendars, person, @time) }
}

// One person's time. It's worked out once for a search, and serves for the meetings that it moves.
data Diary { calendar: read Calendar, commitments: List<Commitment> = [], open: List<Span> = [] }
data Commitment { time: Span, meeting: read Meeting, is_booking: Bool }

// Someone who could fill a seat, and the times that this meeting has closed and left open to them.
data Candidate { person: Str, diary: read Diary, closed: List<Span>, open: List<Span> }

// The candidates for one seat, best first.
data Bench { seat: read Seat, candidates: List<Candidate> }

// Returns the open time that needs the fewest delegates, and of those the earliest.
pub fn Board.best_open(self, meeting: Meeting) -> Proposal? {
  claim if result is some(proposal) { proposal.spares_protected(@calendars) }

  @best_open_in(@diaries(meeting), meeting, [])
}

// Returns the first person who could take this seat at this time.
pub fn Board.first_open(self, meeting: Meeting, seat: Seat, time: Span) -> Text? {
  claim if result is some(person) {
    is_unprotected(@calendars, person, time) and seat.admits(person)
  }

  diaries = @diaries(meeting)
  bench = bench_for(diaries, meeting, seat, [], [])
  candidate = try bench.candidates.first_where(candidate => @is_open(candidate, time))
  candidate.person
}

// Keeps clear of `planned`, which are holds that are about to be placed.
fn Board.best_open_in(
  self,
  diaries: Map<Str, Diary>,
  meeting: Meeting,
  planned: [Proposal],
) -> Proposal? {
  claim if result is some(proposal) { proposal.spares_protected(@calendars) }

  benches = try benches_for(diaries, meeting, planned)
  var edges = List<Moment>()
  for bench in benches {
    for candidate in bench.candidates { edges += candidate.open.map(span => span.start) }
  }

  var best: Proposal? = none
  for time in @times_from(edges, meeting) {
    proposal = @propose_open(benches, time) else continue
    if proposal.stand_ins == 0 { return proposal }
    if best is not some(other) or proposal.stand_ins < other.stand_ins { best = proposal }
  }

  best
}

// A time can only be better than the one a step before it if something changes between them. So
// only the first time from each such edge is tried, and a wide window costs nothing.
fn Board.times_from(self, take edges: List<Moment>, meeting: Meeting) -> List<Span> {
  edges.sort_by_int(edge => edge.micros())
  soonest = @now + @policy.notice
  var times = edges.filter_map(edge => meeting.request.first_time(max(edge, soonest), @policy.step))
  times.dedup()
  times
}

// Leaves out the searching meeting's own holds, since it may give one up for the time it finds.
fn Board.diaries(self, searching: Meeting) -> Map<Str, Diary> {
  var diaries = Map<Str, Diary>()
  for person, calendar in @calendars { diaries[person] = Diary { calendar } }

  for meeting in @meetings {
    if meeting.request.id == searching.request.id { continue }
    if meeting.booking is some(booking) { enter(edit diaries, meeting, booking, true) }
    for hold in meeting.holds { enter(edit diaries, meeting, hold, false) }
  }

  for _, edit diary in diaries {
    taken = diary.commitments.map(commitment => commitment.time) + diary.calendar.protected
    diary.open = without(diary.calendar.free, taken)
  }

  diaries
}

fn enter(edit diaries: Map<Str, Diary>, meeting: read Meeting, hold: Hold, is_booking: Bool) {
  from meeting

  for guest in hold.guests {
    edit diary = diaries.get(guest.person) else continue
    diary.commitments.push(Commitment { time: hold.time, meeting, is_booking })
  }
}

// Returns none until each required person's calendar is in. Without that wait, a delegate would be
// invited just because their calendar came first.
fn benches_for(diaries: Map<Str, Diary>, meeting: Meeting, planned: [Proposal]) -> List<Bench>? {
  if meeting.request.required.any(seat => not diaries.has(seat.person)) { return none }
  own_times = meeting.kept_times()
  meeting.request.required.map(seat => bench_for(diaries, meeting, seat, own_times, planned))
}

// A delegate whose calendar hasn't been reported is left out.
fn bench_for(
  diaries: Map<Str, Diary>,
  meeting: Meeting,
  seat: Seat,
  own_times: [Span],
  planned: [Proposal],
) -> Bench {
  from diaries, seat
  claim every candidate in result.candidates { seat.admits(candidate.person) }

  var candidates = List<Candidate>()
  for person in seat.people() {
    diary = diaries.get(person) else continue
    var closed = copy own_times
    for refusal in meeting.refusals {
      if refusal.person == person { closed.push(refusal.time) }
    }

    for proposal in planned {
      if proposal.people.has(person) { closed.push(proposal.time) }
    }

    candidates.push(Candidate { person, diary, open: without(diary.open, closed), closed })
  }

  Bench { seat, candidates }
}

// `open` already leaves out protected time, but the calendar has the last word on that.
fn Board.is_open(self, candidate: Candidate, time: Span) -> Bool {
  candidate.open.any(span => span.contains(time)) and @allows(candidate.person, time)
}

fn Board.allows(self, person: Str, time: Span) -> Bool {
  claim if result { is_unprotected(@calendars, person, time) }

  @calendars.get(person) is some(calendar) and calendar.allows(time)
}

fn Board.propose_open(self, benches: [Bench], time: Span) -> Proposal? {
  claim if result is some(proposal) { proposal.spares_protected(@calendars) }

  var proposal = Proposal { time }
  for bench in benches {
    candidate = try bench.candidates.first_where(candidate => @is_open(candidate, time))
    proposal.fill(candidate.person, candidate.person != bench.seat.person)
  }

  proposal
}

fn Proposal.fill(edit self, person: Str, is_delegate: Bool) {
  @people.push_unique(person)
  if is_delegate { @stand_ins += 1 }
}
