// Finds a time for a meeting that has none open, by bumping lesser meetings' holds or by moving
// their bookings.

part of search

// A new time for a meeting that's in the way.
pub data Move { meeting: Text, to: Proposal }

// A time, and a move for each meeting that it displaces and that isn't already moving.
pub data Plan { proposal: Proposal, moves: List<Move> = [] }

pub spec fn Plan.spares_protected(self, calendars: Map<Text, Calendar>) -> Bool {
  @proposal.spares_protected(calendars)
    and every move in @moves { move.to.spares_protected(calendars) }
}

// A proposal, and the meetings that are in its way.
data Draft {
  proposal: Proposal,
  in_the_way: List<read Meeting> = [],
  // The ids of meetings that turned out to have nowhere to go.
  pinned: List<Text>,
}

// Returns the plan that disturbs least, and of those the earliest.
pub fn Board.best_plan(self, meeting: Meeting) -> Plan? {
  claim if result is some(plan) { plan.spares_protected(@calendars) }

  diaries = @diaries(meeting)
  benches = try benches_for(diaries, meeting, [])
  times = @times_from(all_edges(benches), meeting)
  var drafts = times.filter_map(time => @draft(meeting, benches, time, []))

  // Looking for the moves is the slow part, so it's only done for the best draft that's left.
  while drafts.find_min_by(each => each.disturbance()) is some(best) {
    invariant every draft in drafts { draft.proposal.spares_protected(@calendars) }

    match @plan(diaries, drafts[best]) {
      :ready(plan) => return plan
      :stuck(id) => {
        // Someone else might fill the seat at the same time, without moving that meeting.
        pinned = drafts[best].pinned + [id]
        if @draft(meeting, benches, drafts[best].proposal.time, pinned) is some(next) {
          drafts[best] = next
        } else {
          _ = drafts.remove(best)
        }
      }
    }
  }

  none
}

// Returns the best new time for a meeting that's booked.
pub fn Board.best_move(self, meeting: Meeting) -> Proposal? {
  claim if result is some(proposal) { proposal.spares_protected(@calendars) }

  if @can_still_move(meeting) { @best_open(meeting) } else { none }
}

// People get as much notice of a move as of a new meeting.
fn Board.can_still_move(self, meeting: Meeting) -> Bool {
  meeting.booking is some(booking) and booking.time.start >= @now + @policy.notice
}

fn all_edges(benches: [Bench]) -> List<Moment> {
  var edges = List<Moment>()
  for bench in benches {
    for candidate in bench.candidates {
      for span in candidate.diary.calendar.free { edges.push(span.start) }
      for span in candidate.diary.calendar.protected { edges.push(span.end) }
      for span in candidate.closed { edges.push(span.end) }
      for commitment in candidate.diary.commitments {
        // Starting with a meeting that moves may leave the time before it for that one to go to.
        edges.push(commitment.time.start)
        edges.push(commitment.time.end)
      }
    }
  }

  edges
}

// Fewest moves first, then the least important meeting moved, then fewest delegates.
fn Draft.disturbance(self) -> (Int, Int, Int) {
  var top_priority = Int.min_value()
  for meeting in @in_the_way { top_priority = max(top_priority, meeting.request.priority) }

  (@in_the_way.size, top_priority, @proposal.stand_ins)
}

// Gives each seat to whoever has least in the way at this time.
fn Board.draft(self, meeting: Meeting, benches: [Bench], time: Span, pinned: [Text]) -> Draft? {
  claim if result is some(draft) { draft.proposal.spares_protected(@calendars) }

  var whole = Draft { proposal: Proposal { time }, pinned }
  for bench in benches {
    choices = bench.candidates.filter_map(candidate => @clearing(meeting, candidate, time, pinned))
    choice = try choices.min_by(choice => (choice.in_the_way.size, choice.bumps))
    whole.proposal.fill(bench.seat, choice.person)
    for other in choice.in_the_way {
      if not whole.proposal.displaces.has(other.request.id) {
        whole.proposal.displaces.push(other.request.id)
        whole.in_the_way.push(other)
      }
    }
  }

  whole
}

// What would have to give way for one person to attend.
data Clearing { person: Str, in_the_way: List<read Meeting> = [], bumps: Bool = false }

fn Board.clearing(
  self,
  meeting: Meeting,
  candidate: Candidate,
  time: Span,
  pinned: [Text],
) -> Clearing? {
  claim if result is some(clearing) { is_unprotected(@calendars, clearing.person, time) }

  if not @allows(candidate.person, time) { return none }
  if candidate.closed.any(span => span.overlaps(time)) { return none }

  var clearing = Clearing { person: candidate.person }
  for commitment in candidate.diary.commitments {
    if not commitment.time.overlaps(time) { continue }
    other = commitment.meeting
    if other.request.priority >= meeting.request.priority { return none }
    if commitment.is_booking {
      if pinned.has(other.request.id) or not @can_still_move(other) { return none }
      clearing.in_the_way.push(other)
    } else {
      // A booked meeting's hold makes room for another, which may be more important than this one.
      if other.booking is not none { return none }
      clearing.bumps = true
    }
  }

  clearing
}

type Attempt = ready(Plan) | stuck(Text)

// Nobody is asked to move unless every meeting in the way has somewhere open to go.
fn Board.plan(self, diaries: Map<Str, Diary>, draft: Draft) -> Attempt {
  proved require draft.proposal.spares_protected(@calendars)
  claim if result is :ready(plan) { plan.spares_protected(@calendars) }

  var planned: List<Proposal> = [draft.proposal], moves = List<Move>()

  // The meeting whose window ends first has the least choice, so it picks first.
  for meeting in draft.in_the_way.sorted_by(each => each.request.window.end) {
    if not meeting.holds.is_empty() { continue }
    to = @best_open_in(diaries, meeting, planned) else return :stuck(meeting.request.id)
    planned.push(to)
    moves.push(Move { meeting: meeting.request.id, to })
  }

  :ready(Plan { proposal: draft.proposal, moves })
}
