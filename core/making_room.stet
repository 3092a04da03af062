// Finds a time for a meeting that has none open, by bumping lesser meetings' holds or by moving
// their bookings.

part of search

// A new time for a meeting that's in the way.
pub data Move { meeting: Text, to: Proposal }

// A time, and a move for each meeting that it displaces and that isn't already moving.
pub data Plan { proposal: Proposal, moves: List<Move> = [] }

// A proposal, and the meetings that are in its way.
data Draft {
  proposal: Proposal,
  in_the_way: List<read Meeting> = [],
  // The ids of meetings that turned out to have nowhere to go.
  pinned: List<Text>,
}

// Returns the plan that disturbs least, and of those the earliest.
pub fn Board.best_plan(self, meeting: Meeting) -> Plan? {
  benches = try @benches(meeting, [])
  var drafts = @times_to_try(meeting, benches).filter_map(time => draft_at(benches, time, []))

  // Looking for the moves is the slow part, so it's only done for the best draft that's left.
  while drafts.find_min_by(each => each.disturbance()) is some(best) {
    match @plan(drafts[best]) {
      :ready(plan) => return plan
      :stuck(id) => {
        // Someone else might fill the seat at the same time, without moving that meeting.
        pinned = drafts[best].pinned + [id]
        if draft_at(benches, drafts[best].proposal.time, pinned) is some(next) {
          drafts[best] = next
        } else {
          _ = drafts.remove(best)
        }
      }
    }
  }

  none
}

// Returns the best new time for a meeting that's booked.
pub fn Board.best_move(self, meeting: Meeting) -> Proposal? {
  if @can_still_move(meeting) { @best_open(meeting) } else { none }
}

// Fewest moves first, then the least important meeting moved, then fewest delegates.
fn Draft.disturbance(self) -> (Int, Int, Int) {
  var top_priority = Int.min_value()
  for meeting in @in_the_way { top_priority = max(top_priority, meeting.request.priority) }

  (@in_the_way.size, top_priority, @proposal.stand_ins)
}

// Gives each seat to whoever has least in the way at this time.
fn draft_at(benches: [Bench], time: Span, pinned: [Text]) -> Draft? {
  var whole = Draft { proposal: Proposal { time }, pinned }
  for bench in benches {
    choices = bench.agendas.filter_map(agenda => agenda.clearing(time, pinned))
    choice = try choices.min_by(choice => (choice.in_the_way.size, choice.bumps))
    whole.proposal.fill(bench.seat, choice.person)
    for meeting in choice.in_the_way {
      if not whole.proposal.displaces.has(meeting.request.id) {
        whole.proposal.displaces.push(meeting.request.id)
        whole.in_the_way.push(meeting)
      }
    }
  }

  whole
}

// What would have to give way for one person to attend.
data Clearing { person: Str, in_the_way: List<read Meeting> = [], bumps: Bool = false }

fn Agenda.clearing(self, time: Span, pinned: [Text]) -> Clearing? {
  if not @calendar.allows(time) { return none }

  var clearing = Clearing { person: @person }
  for obstacle in @obstacles {
    if not obstacle.time.overlaps(time) { continue }
    match obstacle.remedy {
      :immovable => return none
      :bump => clearing.bumps = true
      :move(meeting) => {
        if pinned.has(meeting.request.id) { return none }
        clearing.in_the_way.push(meeting)
      }
    }
  }

  clearing
}

type Attempt = ready(Plan) | stuck(Text)

// Nobody is asked to move unless every meeting in the way has somewhere open to go.
fn Board.plan(self, draft: Draft) -> Attempt {
  var planned: List<Proposal> = [draft.proposal], moves = List<Move>()

  // The meeting whose window ends first has the least choice, so it picks first.
  for meeting in draft.in_the_way.sorted_by(each => each.request.window.end) {
    if not meeting.holds.is_empty() { continue }
    to = @best_open(meeting, planned) else return :stuck(meeting.request.id)
    planned.push(to)
    moves.push(Move { meeting: meeting.request.id, to })
  }

  :ready(Plan { proposal: draft.proposal, moves })
}
