// Asks lesser meetings to move. A meeting that's in the way of a hold keeps its booking, and gets
// one hold of its own, for a new time.

part of negotiator

// `exhausted` has the positions of the meetings whose searches have run out with nothing found.
fn Negotiator.make_room(
  edit self,
  at: Size,
  now: Moment,
  edit exhausted: Set<Size>,
) -> List<Instruction> {
  proved require at < @meetings.size,
    @meetings[at].holds.is_empty() and @meetings[at].booking is none
  proved require not @board(now).has_open_time(@meetings[at])
  claim @has_negotiated(old self, result)
  claim if @holds_placed == old @holds_placed {
    result.is_empty() and @meetings == old @meetings
  } else {
    gets_on(@meetings, old @meetings, at)
  }

  if exhausted.has(at) { return [] }
  var budget = Budget(@meetings[at].request)
  plan = @board(now).best_plan(@meetings[at], edit budget) else {
    if budget.has_run_out() { exhausted.add(at) }
    return []
  }

  var instructions = @bump_holds(plan.proposal)
  spec bumped = @meetings
  prove every move in plan.moves { is_clear_of(bumped, move.to) }
  instructions += @place(at, plan.proposal, now)
  spec placed = @meetings[at]
  for done, move in plan.moves {
    invariant @has_negotiated(old self, instructions)
    invariant every later in plan.moves[done..] { is_clear_of(@meetings, later.to) }
    invariant not @meetings[at].holds.is_empty() and @meetings[at] == placed
    invariant @holds_placed > old @holds_placed
    invariant every position, was in old @meetings {
      position == at or was.is_below(old @meetings[at]) or @meetings[position] == was
    }

    moving = @position_of(move.meeting)
    if not @meetings[moving].holds.is_empty() {
      panic("a plan only moves meetings that have no holds")
    }

    instructions += @place(moving, move.to, now)
  }

  instructions
}

fn Negotiator.bump_holds(edit self, proposal: Proposal) -> List<Instruction> {
  claim every at, was in old @meetings { @meetings[at].holds_no_more_than(was) }
  claim every at, was in old @meetings {
    @meetings[at] == was or any person in proposal.people { was.is_held_at(person, proposal.time) }
  }

  claim every meeting in @meetings {
    every person in proposal.people { not meeting.is_held_at(person, proposal.time) }
  }

  claim @has_negotiated(old self, result)

  var releases = List<Instruction>()
  for edit meeting in @meetings {
    releases += meeting.release_where(hold => proposal.bumps(hold))
  }

  releases
}

// A meeting is no longer in a hold's way once it has moved or gone, or the guests have changed.
fn Negotiator.update_all_displaced(edit self) {
  claim follows(@meetings, old @meetings, [])

  for at in 0..@meetings.size { @update_displaced(at) }
}

fn Negotiator.update_displaced(edit self, at: Size) {
  proved require at < @meetings.size
  claim follows(@meetings, old @meetings, [])

  for place in 0..@meetings[at].holds.size {
    invariant @meetings.size == old @meetings.size
      and @meetings[at].holds.size == old @meetings[at].holds.size
    invariant holds_do_not_clash(@meetings)

    hold = @meetings[at].holds[place]
    if hold.displaces.is_empty() { continue }
    ids = @still_in_the_way(hold)
    spec before = @meetings
    @meetings[at].set_displaced(place, ids)
    proof a_change_keeps_holds_apart(@meetings, before, at)
  }
}

fn Negotiator.still_in_the_way(self, hold: Hold) -> List<Text> {
  claim every other in @meetings {
    every guest in hold.guests {
      if other.is_booked_at(guest.person, hold.time) and hold.displaces.has(other.request.id) {
        result.has(other.request.id)
      }
    }
  }

  hold.displaces.filter(id => {
    @meetings.any(other => other.request.id == id and other.is_in_the_way_of(hold))
  })
}

// Finds another time for each move that this meeting waits for and that has lost its hold. If one
// has nowhere to go, the meeting's own hold falls.
fn Negotiator.tend_moves(edit self, at: Size, now: Moment) -> List<Instruction> {
  proved require at < @meetings.size

  // Otherwise a move could take a time that's open to this meeting, or to a more important one.
  proved require @misses_no_time(@meetings[at], now)
  proved require every other in @meetings {
    if @meetings[at].is_below(other) { @misses_no_time(other, now) }
  }

  claim @has_negotiated(old self, result) and are_moves_needed(@meetings)

  var instructions = List<Instruction>()

  // They pick in the same order as in a plan.
  while @lost_moves(at).min_by(lost => @meetings[lost].request.window.end) is some(moving) {
    invariant @has_negotiated(old self, instructions)
    decreases @meetings.count(meeting => meeting.holds.is_empty())

    proposal = @board(now).best_move(@meetings[moving]) else {
      instructions += @meetings[at].release_holds()
      break
    }

    instructions += @place(moving, proposal, now)
  }

  instructions + @call_off_needless_moves()
}

// Releases each hold that waits for a move which has nowhere left to go. The least important goes
// first, since what it frees may save another.
fn Negotiator.give_up_stuck_moves(edit self, order: [Size], now: Moment) -> List<Instruction> {
  proved require every at in order { at < @meetings.size }
  claim @has_negotiated(old self, result) and are_moves_needed(@meetings)

  var releases = @call_off_needless_moves()
  for at in reverse order {
    invariant @has_negotiated(old self, releases) and are_moves_needed(@meetings)

    if @lost_moves(at).any(moving => @board(now).best_move(@meetings[moving]) is none) {
      releases += @meetings[at].release_holds()
      releases += @call_off_needless_moves()
    }
  }

  releases
}

// The positions of the meetings that this one waits for, and that have no new time.
fn Negotiator.lost_moves(self, at: Size) -> List<Size> {
  proved require at < @meetings.size
  claim every moving in result {
    moving < @meetings.size and @meetings[moving].holds.is_empty()
  }

  var lost = List<Size>()
  for hold in @meetings[at].holds {
    for id in hold.displaces {
      moving = @position_of(id)
      if @meetings[moving].holds.is_empty() { lost.push(moving) }
    }
  }

  lost
}

fn Negotiator.all_lost_moves(self) -> Set<Size> {
  var lost = Set<Size>()
  for at in 0..@meetings.size { lost.extend(@lost_moves(at)) }

  lost
}

fn Negotiator.call_off_needless_moves(edit self) -> List<Instruction> {
  claim have_same_wants(@meetings, old @meetings) and are_moves_needed(@meetings)
  claim room_in(@meetings) == room_in(old @meetings)
  claim every at, was in old @meetings {
    @meetings[at] == was or (was.booking is not none and @meetings[at].holds.is_empty())
  }

  claim @has_negotiated(old self, result)

  var releases = List<Instruction>()
  for at in 0..@meetings.size {
    invariant room_in(@meetings) == room_in(old @meetings)
    invariant every position, was in old @meetings {
      @meetings[position] == was
        or (was.booking is not none and @meetings[position].holds.is_empty())
    }

    // Only booked meetings lose holds here, so a move that was needed still is.
    invariant every done in 0..at {
      if @meetings[done].is_asked_to_move() {
        any other in old @meetings { other.needs_the_slot_of(@meetings[done]) }
      }
    }

    if @meetings[at].is_asked_to_move()
        and not @meetings.any(other => other.needs_the_slot_of(@meetings[at])) {
      releases += @meetings[at].release_holds()
    }
  }

  releases
}
