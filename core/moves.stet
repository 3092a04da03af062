// Asks lesser meetings to move. A meeting that's in the way of a hold keeps its booking, and gets
// one hold of its own, for a new time.

part of negotiator

// Carries out the best plan that the search finds within the budget, if there's one.
fn Negotiator.make_room(
  edit self,
  at: Size,
  now: Moment,
  edit budget: Budget,
) -> List<Instruction> {
  proved require at < @meetings.size, @meetings[at].holds.is_empty() and @meetings[at].is_pursued()
  proved require not @board(now).has_an_offer(@meetings[at])
  proved require not is_waited_for(@meetings[at], @meetings)
  claim @has_negotiated(old self, result, now)
  claim if @holds_placed == old @holds_placed {
    result.is_empty() and @meetings == old @meetings
  } else {
    gets_on(@meetings, old @meetings, at)
  }

  // A hold is only taken from a meeting that matters less, and a new time only if all that wait for
  // that meeting to move do too.
  claim every position, was in old @meetings {
    was.holds.is_empty()
      or @meetings[position] == was
      or (old self).board(now).may_bump(old @meetings[at], was)
      or (was.booking is not none and not was.has_new_time() and was.is_below(old @meetings[at]))
  }

  plan = @board(now).best_plan(@meetings[at], edit budget) else return []
  var instructions = @bump_holds(plan.proposal)
  spec bumped = @meetings
  prove every move in plan.moves { is_clear_of(bumped, move.to) } by {
    bumping_clears_a_move(bumped, (old self).board(now), at, plan.proposal, move)
  }

  instructions += @place(at, plan.proposal, now)
  spec placed = @meetings[at]
  for done, move in plan.moves {
    invariant @has_negotiated(old self, instructions, now)
    invariant every later in plan.moves[done..] { is_clear_of(@meetings, later.to) }
    invariant not @meetings[at].holds.is_empty() and @meetings[at] == placed
    invariant @holds_placed > old @holds_placed
    invariant every position, was in old @meetings {
      position == at or was.is_below(old @meetings[at]) or @meetings[position] == was
    }

    invariant every position, was in bumped { was.holds.is_empty() or @meetings[position] == was }
    invariant every earlier in plan.moves[..done] {
      every other in @meetings {
        other.request.id != earlier.meeting or not other.holds.is_empty()
      }
    }

    moving = @position_of(move.meeting)
    if not @meetings[moving].holds.is_empty() {
      panic("a plan only moves meetings that have no holds")
    }

    instructions += @place(moving, move.to, now)
  }

  prove every other in @meetings {
    if plan.proposal.displaces.has(other.request.id) { not other.holds.is_empty() }
  }

  proof stalls_are_listed(@meetings, at)
  prove not is_stalled(@meetings[at], @meetings)
  prove every position, was in old @meetings {
    if position != at and not was.is_below(old @meetings[at]) {
      wants_of(@meetings[position], @meetings) <= wants_of(was, old @meetings)
    }
  } by {
    kept_moves_stall_nobody(was, @meetings, old @meetings)
  }

  instructions
}

// Releases each hold that's in the proposal's way, and any that its moves have no use for.
fn Negotiator.bump_holds(edit self, proposal: Proposal) -> List<Instruction> {
  claim every at, was in old @meetings { @meetings[at].holds_no_more_than(was) }
  claim every at, was in old @meetings {
    @meetings[at] == was
      or proposal.sends_away(was)
      or any person in proposal.people { was.is_held_at(person, proposal.time) }
  }

  claim every at, was in old @meetings {
    every hold in was.holds {
      proposal.sends_away(was) or proposal.bumps(hold) or @meetings[at].holds.has(hold)
    }
  }

  claim every at, was in old @meetings {
    if proposal.leaves_no_hold_to(was) { @meetings[at].holds.is_empty() }
  }

  claim every meeting in @meetings {
    every person in proposal.people { not meeting.is_held_at(person, proposal.time) }
  }

  claim every meeting in @meetings {
    if meeting.booking is not none and proposal.displaces.has(meeting.request.id) {
      not meeting.is_displacing()
    }
  }

  claim only_releases(result) and follows(@meetings, old @meetings, result)

  var releases = List<Instruction>()
  for edit meeting in @meetings {
    is_sent_away = proposal.sends_away(meeting)
    releases += meeting.release_where(hold => is_sent_away or proposal.bumps(hold))
  }

  releases
}

// A meeting is no longer in a hold's way once it has moved or gone, or the guests have changed.
fn Negotiator.update_all_displaced(edit self) {
  claim follows(@meetings, old @meetings, []) and have_no_new_guest(@meetings, old @meetings)

  for at in 0..@meetings.size { @update_displaced(at) }
}

fn Negotiator.update_displaced(edit self, at: Size) {
  proved require at < @meetings.size
  claim follows(@meetings, old @meetings, [])

  for place in 0..@meetings[at].holds.size {
    invariant holds_do_not_clash(@meetings)

    hold = @meetings[at].holds[place]
    if hold.displaces.is_empty() { continue }
    ids = @still_in_the_way(hold)
    spec before = @meetings
    @meetings[at].set_displaced(place, ids)
    proof a_change_keeps_holds_apart(@meetings, before, at)
  }
}

fn Negotiator.still_in_the_way(self, hold: Hold) -> List<Text> {
  claim every other in @meetings {
    every guest in hold.guests {
      if other.is_booked_at(guest.person, hold.time) and hold.displaces.has(other.request.id) {
        result.has(other.request.id)
      }
    }
  }

  hold.displaces.filter(id => {
    @meetings.any(other => other.request.id == id and other.is_in_the_way_of(hold))
  })
}

// Finds another time for each move that this meeting waits for and that has lost its hold. If one
// has nowhere to go, the meeting's own hold falls.
fn Negotiator.tend_moves(edit self, at: Size, now: Moment) -> List<Instruction> {
  proved require at < @meetings.size and is_stalled(@meetings[at], @meetings)

  // Otherwise a move could take a time that's open to this meeting, or to a more important one.
  proved require @misses_no_time(@meetings[at], now)
  proved require every other in @meetings {
    if @meetings[at].is_below(other) { @misses_no_time(other, now) }
  }

  claim @has_negotiated(old self, result, now) and are_moves_needed(@meetings)
  claim gets_on(@meetings, old @meetings, at)

  proof the_stalled_are_in_nobodys_way(@meetings, at)
  var instructions = List<Instruction>()

  // They pick in the same order as in a plan.
  while @lost_moves(at).min_by(lost => @meetings[lost].request.window.end) is some(moving) {
    invariant every position, was in old @meetings {
      @meetings[position] == was
        or (was.booking is not none
          and was.holds.is_empty()
          and not @meetings[position].is_displacing())
    }

    decreases @meetings.count(meeting => meeting.holds.is_empty())

    proposal = @board(now).best_move(@meetings[moving]) else {
      instructions += @meetings[at].release_holds()
      break
    }

    instructions += @place(moving, proposal, now)
  }

  prove every position, was in old @meetings {
    if position != at {
      wants_of(@meetings[position], @meetings) <= wants_of(was, old @meetings)
    }
  } by {
    kept_moves_stall_nobody(was, @meetings, old @meetings)
  }

  instructions + @call_off_needless_moves()
}

// Releases each hold that waits for a move which has nowhere left to go. The least important goes
// first, since what it frees may save another.
fn Negotiator.give_up_stuck_moves(edit self, order: [Size], now: Moment) -> List<Instruction> {
  proved require is_by_priority(order, @meetings)
  claim @has_negotiated(old self, result, now) and are_moves_needed(@meetings)
  claim not is_calmer(old @meetings, @meetings, order)

  var releases = @call_off_needless_moves()
  stalled = @all_stalled()
  for turn, at in reverse order {
    invariant @has_negotiated(old self, releases, now) and are_moves_needed(@meetings)

    if stalled.has(at)
        and @lost_moves(at).any(moving => @board(now).best_move(@meetings[moving]) is none) {
      spec before = @meetings
      proof the_stalled_are_in_nobodys_way(@meetings, at)
      releases += @meetings[at].release_holds()
      prove gets_on(@meetings, before, at)
      releases += @call_off_needless_moves()
      proof progress_lowers_unrest(@meetings, before, order, turn)
    }
  }

  releases
}

// The positions of the meetings that this one waits for, and that have no new time.
fn Negotiator.lost_moves(self, at: Size) -> List<Size> {
  proved require at < @meetings.size
  claim every moving in result { moving < @meetings.size }
  claim every moving in result {
    @meetings[moving].holds.is_empty() and @meetings[at].needs_the_slot_of(@meetings[moving])
  }

  claim result.is_empty() != is_stalled(@meetings[at], @meetings)

  proof stalls_are_listed(@meetings, at)
  var lost = List<Size>()
  for place, hold in @meetings[at].holds {
    invariant if lost.is_empty() {
      every done in @meetings[at].holds[..place] {
        stall_nothing(done.displaces, @meetings[at], @meetings)
      }
    }

    for done, id in hold.displaces {
      invariant if lost.is_empty() {
        stall_nothing(hold.displaces[..done], @meetings[at], @meetings)
          and every each in @meetings[at].holds[..place] {
            stall_nothing(each.displaces, @meetings[at], @meetings)
          }
      }

      moving = @position_of(id)
      other = @meetings[moving]
      if other.holds.is_empty() and @meetings[at].needs_the_slot_of(other) { lost.push(moving) }
    }
  }

  lost
}

// Whether the meeting's hold is a request to move. A short meeting's is only that while another
// waits for its slot.
fn Negotiator.is_making_way(self, meeting: Meeting) -> Bool {
  if not meeting.is_short { return meeting.is_asked_to_move() }
  @meetings.any(other => other.needs_the_slot_of(meeting))
}

// The positions of the meetings that have lost moves. Each round asks this, so it only looks for
// those of a meeting that displaces one with no hold.
fn Negotiator.all_stalled(self) -> Set<Size> {
  claim every at in result { at < @meetings.size }
  claim every at, meeting in @meetings { result.has(at) == is_stalled(meeting, @meetings) }

  var holding = Set<Str>(), stalled = Set<Size>()
  for meeting in @meetings {
    invariant every other in @meetings {
      if other.holds.is_empty() { not holding.has(other.request.id) }
    }

    if not meeting.holds.is_empty() { holding.add(meeting.request.id) }
  }

  for at, meeting in @meetings {
    invariant every each in stalled { each < at }
    invariant every done in 0..at { stalled.has(done) == is_stalled(@meetings[done], @meetings) }

    proof stalls_are_listed(@meetings, at)
    if meeting.holds.any(hold => hold.displaces.any(id => not holding.has(id)))
        and not @lost_moves(at).is_empty() {
      stalled.add(at)
    }
  }

  stalled
}

// The first turn whose meeting has a lost move.
fn Negotiator.first_stalled(self, order: [Size]) -> Int? {
  stalled = @all_stalled()
  order.find_where(at => stalled.has(at))
}

fn Negotiator.all_lost_moves(self) -> Set<Size> {
  var lost = Set<Size>()
  for at in @all_stalled() { lost.extend(@lost_moves(at)) }

  lost
}

fn Negotiator.call_off_needless_moves(edit self) -> List<Instruction> {
  claim have_same_wants(@meetings, old @meetings) and are_moves_needed(@meetings)
  claim room_in(@meetings) == room_in(old @meetings)
  claim every waiting in old @meetings { keeps_moves_for(waiting, @meetings, old @meetings) }
  claim every at, was in old @meetings {
    @meetings[at] == was or (not was.is_pursued() and @meetings[at].holds.is_empty())
  }

  claim only_releases(result) and follows(@meetings, old @meetings, result)

  needless = @needless_moves()
  var releases = List<Instruction>()
  for at in 0..@meetings.size {
    invariant every position, was in old @meetings {
      @meetings[position] == was or (not was.is_pursued() and @meetings[position].holds.is_empty())
    }

    invariant every waiting in old @meetings { keeps_moves_for(waiting, @meetings, old @meetings) }

    // No meeting that's pursued loses a hold here, so a move that was needed still is.
    invariant every done in 0..at {
      if @meetings[done].is_asked_to_move() {
        any other in old @meetings { other.needs_the_slot_of(@meetings[done]) }
      }
    }

    if needless[at] { releases += @meetings[at].release_holds() }
  }

  releases
}

// For each meeting, whether it's asked to move though no other waits for its slot.
fn Negotiator.needless_moves(self) -> List<Bool> {
  claim result.size == @meetings.size and every at, meeting in @meetings {
    result[at] == (meeting.is_asked_to_move() and not is_waited_for(meeting, @meetings))
  }

  var waiting = List<read Meeting>()
  for done, other in @meetings {
    invariant every each in waiting { @meetings.has(each) }
    invariant every each in @meetings[..done] {
      if each.is_displacing() { waiting.has(each) }
    }

    if other.is_displacing() { waiting.push(other) }
  }

  prove every at, other in @meetings {
    other.is_displacing() or every meeting in @meetings { not other.needs_the_slot_of(meeting) }
  } by {
    stalls_are_listed(@meetings, at)
  }

  @meetings.map(meeting => {
    meeting.is_asked_to_move() and not waiting.any(other => other.needs_the_slot_of(meeting))
  })
}
