// Gives the meetings turns at placing holds, most important first, in as many rounds as it takes.

part of negotiator

// Runs rounds until one places no hold. Time that a meeting releases may suit a more important one.
// Even time that it takes may help, by changing the new times that the meetings in that one's way
// would pick.
fn Negotiator.pursue_all(edit self, order: [Size], now: Moment) -> List<Instruction> {
  proved require is_by_priority(order, @meetings)
  claim @has_negotiated(old self, result, now) and @is_at_rest(now)

  var instructions = @give_up_stuck_moves(order, now), lull = @lull()
  loop {
    // Only holds change between rounds, which is why a meeting may rest through them.
    invariant @has_only_changed_holds(lull.seen) and lull.is_true(now)
    invariant @has_negotiated(old self, instructions, now)
    decreases (unrest(@meetings, order), room_in(@meetings), lull.put_off.size)

    // A move that has lost its time picks again in the turn of the meeting that waits for it, so
    // the rounds go no further until it has.
    stalled = @first_stalled(order)
    count = if stalled is some(turn) { turn + 1 } else { order.size }
    placed = @holds_placed
    skips_no_search = lull.put_off.is_empty()
    instructions += @run_round(order, count, edit lull, now)
    if @holds_placed != placed { continue }

    if stalled is some(turn) {
      spec before = @meetings
      instructions += @tend_moves(order[turn], now)
      proof progress_lowers_unrest(@meetings, before, order, turn)
    } else if skips_no_search {
      return instructions
    } else {
      lull.resume_searches()
    }
  }
}

// Gives turns to the first `count` meetings, and then clears away the moves that their new holds
// have made needless or left with nowhere to go.
fn Negotiator.run_round(
  edit self,
  order: [Size],
  count: Size,
  edit lull: Lull,
  now: Moment,
) -> List<Instruction> {
  proved require is_by_priority(order, @meetings) and count <= order.size
  proved require @has_only_changed_holds(lull.seen) and lull.is_true(now)
  claim @has_only_changed_holds(lull.seen) and lull.is_true(now)
  claim @has_negotiated(old self, result, now)
  claim if @holds_placed == old @holds_placed {
    @meetings == old @meetings and @have_had_their_turn(order[..count], now)
  } else {
    is_calmer(@meetings, old @meetings, order) and are_moves_needed(@meetings)
  }

  placed = @holds_placed
  lost = @all_lost_moves()
  var instructions = @pursue_until_release(order, count, edit lull, now)
  if @holds_placed == placed { return instructions }

  spec pursued = @meetings
  has_bumped_a_move = not lost.has_all(@all_lost_moves())
  instructions += @call_off_needless_moves()
  proof same_wants_keep_unrest(@meetings, pursued, order)
  if has_bumped_a_move { instructions += @give_up_stuck_moves(order, now) }
  instructions
}

// Stops after any turn that releases a hold. A more important meeting may want that time, and has
// to get its pick, in the next round, before a lesser one does.
fn Negotiator.pursue_until_release(
  edit self,
  order: [Size],
  count: Size,
  edit lull: Lull,
  now: Moment,
) -> List<Instruction> {
  proved require is_by_priority(order, @meetings) and count <= order.size
  proved require @has_only_changed_holds(lull.seen) and lull.is_true(now)
  claim @has_only_changed_holds(lull.seen) and lull.is_true(now)
  claim @has_negotiated(old self, result, now)
  claim if @holds_placed == old @holds_placed {
    @meetings == old @meetings and @have_had_their_turn(order[..count], now)
  } else {
    is_calmer(@meetings, old @meetings, order)
  }

  @wake(edit lull, proof_only(now))
  var instructions = List<Instruction>()
  for turn, at in order[..count] {
    invariant identical(lull.seen, self) and lull.is_true(now)
    invariant if @holds_placed == old @holds_placed { identical(self, old self) }
    invariant if @holds_placed == old @holds_placed {
      (old self).have_had_their_turn(order[..turn], now)
    }

    invariant if @holds_placed != old @holds_placed { is_calmer(@meetings, old @meetings, order) }

    if not @meetings[at].is_pursued() or lull.resting.has(at) { continue }
    spec before = @meetings
    placed = @holds_placed
    step = @pursue(at, now, may_make_room: lull.may_search(at))
    proof progress_lowers_unrest(@meetings, before, order, turn)
    if step.has_run_out { lull.put_off_search(at) }
    has_released = step.instructions.any(instruction => instruction.action == :release)
    instructions += step.instructions
    if has_released { break }
    if @holds_placed != placed { @wake(edit lull, proof_only(now)) } else { lull.let_rest(at) }
  }

  instructions
}

data Turn {
  instructions: List<Instruction>,
  // Whether a search for room reached its limit with nothing found.
  has_run_out: Bool = false,
}

// Takes one meeting's turn.
fn Negotiator.pursue(edit self, at: Size, now: Moment, may_make_room: Bool) -> Turn {
  proved require at < @meetings.size, @meetings[at].is_pursued()
  claim @has_negotiated(old self, result.instructions, now)
  claim if @holds_placed == old @holds_placed {
    result.instructions.is_empty()
      and @meetings == old @meetings
      and @misses_no_time(@meetings[at], now)
  } else {
    gets_on(@meetings, old @meetings, at)
      or (have_same_wants(@meetings, old @meetings) and room_in(@meetings) < room_in(old @meetings))
  }

  if @meetings[at].is_displacing() { return Turn { instructions: @stop_displacing(at, now) } }

  var instructions = @take_open_times(at, now)

  // A move never displaces another in turn, even if it's short.
  if not may_make_room or not @meetings[at].holds.is_empty() or @is_making_way(@meetings[at]) {
    return Turn { instructions }
  }

  var budget = Budget(@meetings[at].request)
  instructions += @make_room(at, now, edit budget)
  Turn { instructions, has_run_out: budget.has_run_out() and @meetings[at].holds.is_empty() }
}

// As soon as there's an open time, or stand-ins for a short meeting's slot, nobody needs to move.
// That may be the very time that a meeting was to move to.
fn Negotiator.stop_displacing(edit self, at: Size, now: Moment) -> List<Instruction> {
  proved require at < @meetings.size, @meetings[at].is_pursued() and @meetings[at].is_displacing()
  claim @has_negotiated(old self, result, now)
  claim if @holds_placed == old @holds_placed {
    result.is_empty() and @meetings == old @meetings and @misses_no_time(@meetings[at], now)
  } else {
    gets_on(@meetings, old @meetings, at)
  }

  freed = @board(now, calls_off_moves: true).best_offer(@meetings[at]) else return []

  // A time that's open as things stand leaves the moves' times to more important meetings.
  proposal = @board(now).best_offer(@meetings[at]) else freed
  var instructions = @meetings[at].release_holds()
  instructions += @call_off_needless_moves()

  // A short meeting's new time stands when nobody waits for it, unless this one needs that time.
  spec called_off = @meetings
  instructions += @bump_holds(proposal)
  spec bumped = @meetings
  spec board = (old self).board(now, calls_off_moves: true)
  prove every position, was in old @meetings {
    position == at
      or bumped[position] == called_off[position]
      or not board.stays_held(was, old @meetings[at].request.id)
  }

  instructions += @place(at, proposal, now)
  proof calling_off_gets_on(@meetings, old @meetings, at)
  instructions
}

fn Negotiator.take_open_times(edit self, at: Size, now: Moment) -> List<Instruction> {
  proved require at < @meetings.size,
    @meetings[at].is_pursued() and not @meetings[at].is_displacing()
  claim @has_negotiated(old self, result, now)
  claim if @holds_placed == old @holds_placed {
    result.is_empty() and @meetings == old @meetings
  } else {
    @meetings[at].holds.size > old @meetings[at].holds.size
      and room_in(@meetings) < room_in(old @meetings)
  }

  claim every position, was in old @meetings { position == at or @meetings[position] == was }
  claim not @meetings[at].is_displacing() and @misses_no_time(@meetings[at], now)

  var invitations = List<Instruction>()
  while @meetings[at].has_room() and @board(now).best_offer(@meetings[at]) is some(proposal) {
    invariant not @meetings[at].is_displacing()
    decreases @meetings[at].hold_limit() - @meetings[at].holds.size

    invitations += @place(at, proposal, now)
  }

  invitations
}

fn Negotiator.place(edit self, at: Size, proposal: Proposal, now: Moment) -> List<Instruction> {
  proved require at < @meetings.size, @meetings[at].has_room() and now < proposal.time.start
  proved require proposal.spares_protected(@calendars) and may_place(@meetings, at, proposal)
  claim @holds_placed > old @holds_placed
  claim if @meetings[at].is_pursued() { room_in(@meetings) < room_in(old @meetings) }
  claim every position, was in old @meetings { position == at or @meetings[position] == was }
  claim @meetings[at].has_added(
    old @meetings[at],
    proposal.time,
    proposal.people,
    proposal.displaces,
  )
  claim @has_negotiated(old self, result, now)

  @holds_placed += 1
  @meetings[at].place_hold(@holds_placed, proposal.time, proposal.people, now, proposal.displaces)
}
