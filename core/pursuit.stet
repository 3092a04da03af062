// Takes each meeting as far as it can go after an event.

part of negotiator

// This comes before any confirming, so an acceptance can't save a slot that has begun.
fn Negotiator.give_up_begun_slots(edit self, now: Moment) -> List<Instruction> {
  claim only_releases(result) and follows(@meetings, old @meetings, result)
  claim have_given_up_begun_slots(@meetings, old @meetings, now)

  var releases = List<Instruction>()
  for edit meeting in @meetings {
    if meeting.is_past_rescue(now) { releases += meeting.give_up_slot() }
  }

  proof leaving_keeps_holds_apart(@meetings, old @meetings)
  releases
}

// Whatever frees time comes before whatever takes it.
fn Negotiator.advance(edit self, take silences: Silences, now: Moment) -> List<Instruction> {
  claim @is_at_rest(now)
  claim spares_protected(result, @calendars) and invites_ahead(result, now)
  claim follows(@meetings, old @meetings, result)
  claim are_warranted(result, old @meetings)
  claim are_booked(result, @meetings, old @holds_placed)
  claim are_fairly_booked(@meetings, old @meetings, result)

  var instructions = @drop_what_is_late(edit silences, now)
  order = @most_important_first()
  @update_all_displaced()
  spec timely = @meetings
  confirmations = @confirm_all(order)
  spec confirmed = @meetings
  instructions += confirmations
  instructions += @negotiate(order, silences, now)
  proof warrants_are_no_newer(confirmations, timely, old @meetings)
  proof bookings_stand(confirmations, @meetings, confirmed, old @holds_placed)
  proof bookings_stay_fair(@meetings, confirmed, timely, old @meetings, confirmations, instructions)
  instructions
}

fn Negotiator.drop_what_is_late(
  edit self,
  edit silences: Silences,
  now: Moment,
) -> List<Instruction> {
  claim @has_negotiated(old self, result, now) and have_no_new_guest(@meetings, old @meetings)

  // This comes first, since the hold that waits for a move may lapse in the same call.
  are_moves = @meetings.map(meeting => @is_making_way(meeting))
  var releases = List<Instruction>()
  for at, edit meeting in @meetings {
    silence = silence_in(silences, meeting.request.id)
    releases += meeting.release_begun_holds(now)
    releases += meeting.dismiss_silent(silence, are_moves[at], @policy, now)
  }

  for _, edit silence in silences { silence.forget_lapsed(@policy, now) }

  proof less_keeps_holds_apart(@meetings, old @meetings)
  releases
}

fn Negotiator.confirm_all(edit self, order: [Size]) -> List<Instruction> {
  proved require every at in order { at < @meetings.size }
  claim spares_protected(result, @calendars) and every each in result { each.action != :invite }
  claim follows(@meetings, old @meetings, result)
  claim are_warranted(result, old @meetings)
  claim are_booked(result, @meetings, old @holds_placed)
  claim are_fairly_booked(@meetings, old @meetings, result)

  var instructions = List<Instruction>()
  for at in order {
    invariant every position, was in old @meetings {
      @meetings[position] == was or @meetings[position].holds.is_empty()
    }

    spec before = @meetings
    spec so_far = instructions
    step = @confirm_if_agreed(at)
    proof fair_bookings_add_up(@meetings, before, old @meetings, so_far, step)
    instructions += step
  }

  instructions
}

// Fills empty seats, places new holds, and chases answers.
fn Negotiator.negotiate(
  edit self,
  order: [Size],
  silences: Silences,
  now: Moment,
) -> List<Instruction> {
  proved require is_by_priority(order, @meetings)
  claim @has_negotiated(old self, result, now) and @is_at_rest(now)

  var instructions = List<Instruction>()
  @update_all_displaced()
  for at in order { instructions += @mend_holds(at, now) }
  instructions += @pursue_all(order, now)
  instructions + @remind_all(silences, now)
}

fn Negotiator.remind_all(edit self, silences: Silences, now: Moment) -> List<Instruction> {
  proved require @is_at_rest(now)
  claim @has_negotiated(old self, result, now) and @is_at_rest(now)

  var reminders = List<Instruction>()
  for edit meeting in @meetings {
    reminders += meeting.remind(silence_in(silences, meeting.request.id), @policy, now)
  }

  proof less_keeps_holds_apart(@meetings, old @meetings)
  proof reminding_changes_nothing(self, old self, now)
  reminders
}

// Meetings of the same priority go in the order that they were reported.
fn Negotiator.most_important_first(self) -> List<Size> {
  claim is_by_priority(result, @meetings)

  var order = List<Size>()
  for at in 0..@meetings.size { order.push(at) }

  order.sort_with((a, b) => @priority_at(a) > @priority_at(b))
  order
}

fn Negotiator.priority_at(self, at: Int) -> Int {
  meeting = @meetings.get(at) else panic("a position comes from the list of meetings")
  meeting.request.priority
}

// A meeting that's moving isn't confirmed by itself, but along with the one that it makes room for.
// A short one needn't wait, since it has to leave its slot anyway.
fn Negotiator.confirm_if_agreed(edit self, at: Size) -> List<Instruction> {
  proved require at < @meetings.size
  claim spares_protected(result, @calendars) and every each in result { each.action != :invite }
  claim follows(@meetings, old @meetings, result)
  claim are_warranted(result, old @meetings)
  claim are_booked(result, @meetings, old @holds_placed)
  claim are_fairly_booked(@meetings, old @meetings, result)
  claim @holds_placed == old @holds_placed
  claim every position, was in old @meetings {
    if was.holds.is_empty() { @meetings[position] == was }
  }

  claim every position, was in old @meetings {
    @meetings[position] == was or @meetings[position].holds.is_empty()
  }

  if not @meetings[at].is_pursued() { return [] }
  place = @meetings[at].find_agreed_hold() else return []
  hold = copy @meetings[at].holds[place]
  if @meetings.any(other => other.is_in_the_way_of(hold) and other.find_agreed_move() is none) {
    return []
  }

  var instructions = List<Instruction>()
  for position in 0..@meetings.size {
    invariant @meetings[at] == old @meetings[at]
    invariant every each, was in old @meetings {
      @meetings[each] == was or @meetings[each].holds.is_empty()
    }

    invariant every each in instructions {
      each.action != :confirm or any earlier in 0..position {
        @meetings[earlier].request.id == each.meeting
          and @meetings[earlier].has_slot_at(each.time)
          and @meetings[earlier].holds.is_empty()
      }
    }

    invariant every later in position..@meetings.size { @meetings[later] == old @meetings[later] }
    invariant every earlier in 0..position {
      has_made_way(@meetings[earlier], old @meetings[earlier], hold, instructions)
    }

    edit other = @meetings[position]
    if other.is_in_the_way_of(hold) and other.find_agreed_move() is some(new_time) {
      instructions += other.confirm(new_time)
    }
  }

  instructions += @meetings[at].confirm(place)
  proof booking_keeps_holds_apart(@meetings, old @meetings, at, hold, instructions)
  proof making_way_is_fair(@meetings, old @meetings, at, hold, instructions)
  instructions
}

// Where a hold has lost someone, invites a stand-in for the same time, so that the others' answers
// aren't wasted. Releases the hold if there's none.
fn Negotiator.mend_holds(edit self, at: Size, now: Moment) -> List<Instruction> {
  proved require at < @meetings.size
  claim @has_negotiated(old self, result, now)

  var instructions = List<Instruction>()
  var place: Size = 0
  while place < @meetings[at].holds.size {
    invariant @has_negotiated(old self, instructions, now) and holds_do_not_clash(@meetings)

    if @board(now).stand_ins(@meetings[at], @meetings[at].holds[place]) is some(people) {
      instructions += @invite(at, place, people, now)
      place += 1
    } else {
      spec before = @meetings
      instructions += @meetings[at].release_hold(place)
      proof less_keeps_holds_apart(@meetings, before)
    }
  }

  instructions
}

fn Negotiator.invite(
  edit self,
  at: Size,
  place: Size,
  people: [Text],
  now: Moment,
) -> List<Instruction> {
  proved require at < @meetings.size, place < @meetings[at].holds.size
  proved require @board(now).may_join(@meetings[at], @meetings[at].holds[place], people)
  claim @has_negotiated(old self, result, now)

  invitations = @meetings[at].invite(place, people, now)
  proof a_change_keeps_holds_apart(@meetings, old @meetings, at)
  invitations
}

// Pursues the meetings in order, until a round places no hold. Time that one releases may suit a
// more important one. Even time that it takes may help, by changing the new times that the meetings
// in that one's way would pick.
fn Negotiator.pursue_all(edit self, order: [Size], now: Moment) -> List<Instruction> {
  proved require is_by_priority(order, @meetings)
  claim @has_negotiated(old self, result, now) and @is_at_rest(now)

  var instructions = @give_up_stuck_moves(order, now)

  // A search that runs out would hold up every round, so it's only repeated once the rest are done.
  var exhausted = Set<Size>(), lull = @lull()
  loop {
    // Only holds change between rounds, which is why a meeting may rest through them.
    invariant @has_only_changed_holds(lull.seen) and lull.is_true(now)
    invariant @has_negotiated(old self, instructions, now)
    decreases (unrest(@meetings, order), room_in(@meetings), exhausted.size)

    // A move that has lost its time picks again in the turn of the meeting that waits for it, so
    // the rounds go no further until it has.
    all_stalled = @all_stalled()
    stalled = order.find_where(at => all_stalled.has(at))
    count = if stalled is some(turn) { turn + 1 } else { order.size }
    placed = @holds_placed
    lost = @all_lost_moves()
    skips_nobody = exhausted.is_empty()
    instructions += @pursue_until_release(count, order, now, edit exhausted, edit lull)
    spec pursued = @meetings
    if @holds_placed != placed {
      has_bumped_a_move = not lost.has_all(@all_lost_moves())
      instructions += @call_off_needless_moves()
      proof same_wants_keep_unrest(@meetings, pursued, order)
      if has_bumped_a_move { instructions += @give_up_stuck_moves(order, now) }
    } else if stalled is some(turn) {
      instructions += @tend_moves(order[turn], now)
      proof progress_lowers_unrest(@meetings, pursued, order, turn)
    } else if skips_nobody {
      return instructions
    } else {
      exhausted.clear()
    }
  }
}

fn Negotiator.pursue_until_release(
  edit self,
  count: Size,
  order: [Size],
  now: Moment,
  edit exhausted: Set<Size>,
  edit lull: Lull,
) -> List<Instruction> {
  proved require is_by_priority(order, @meetings) and count <= order.size
  proved require @has_only_changed_holds(lull.seen) and lull.is_true(now)
  claim @has_only_changed_holds(lull.seen) and lull.is_true(now)
  claim @has_negotiated(old self, result, now)
  claim if @holds_placed == old @holds_placed {
    @meetings == old @meetings and @have_had_their_turn(order[..count], now)
  } else {
    is_calmer(@meetings, old @meetings, order)
  }

  @wake(edit lull, proof_only(now))
  var instructions = List<Instruction>()
  for turn, at in order[..count] {
    invariant identical(lull.seen, self) and lull.is_true(now)
    invariant if @holds_placed == old @holds_placed { identical(self, old self) }
    invariant if @holds_placed == old @holds_placed {
      (old self).have_had_their_turn(order[..turn], now)
    }

    invariant if @holds_placed != old @holds_placed { is_calmer(@meetings, old @meetings, order) }

    if not @meetings[at].is_pursued() or lull.resting.has(at) { continue }
    spec before = @meetings
    placed = @holds_placed
    step = @pursue(at, now, edit exhausted)
    proof progress_lowers_unrest(@meetings, before, order, turn)
    has_released = step.any(instruction => instruction.action == :release)
    instructions += step
    if has_released { break }
    if @holds_placed != placed {
      @wake(edit lull, proof_only(now))
    } else if not exhausted.has(at) {
      lull.resting.add(at)
    }
  }

  instructions
}

fn Negotiator.pursue(
  edit self,
  at: Size,
  now: Moment,
  edit exhausted: Set<Size>,
) -> List<Instruction> {
  proved require at < @meetings.size, @meetings[at].is_pursued()
  claim @has_negotiated(old self, result, now)
  claim if @holds_placed == old @holds_placed {
    result.is_empty() and @meetings == old @meetings and @misses_no_time(@meetings[at], now)
  } else {
    gets_on(@meetings, old @meetings, at)
      or (have_same_wants(@meetings, old @meetings) and room_in(@meetings) < room_in(old @meetings))
  }

  if @meetings[at].is_displacing() { return @stop_displacing(at, now) }

  var instructions = @take_open_times(at, now)

  // A move never displaces another in turn, even if it's short.
  if @meetings[at].holds.is_empty() and not @is_making_way(@meetings[at]) {
    instructions += @make_room(at, now, edit exhausted)
  }

  instructions
}

// As soon as there's an open time, or stand-ins for a short meeting's slot, nobody needs to move.
// That may be the very time that a meeting was to move to.
fn Negotiator.stop_displacing(edit self, at: Size, now: Moment) -> List<Instruction> {
  proved require at < @meetings.size, @meetings[at].is_pursued() and @meetings[at].is_displacing()
  claim @has_negotiated(old self, result, now)
  claim if @holds_placed == old @holds_placed {
    result.is_empty() and @meetings == old @meetings and @misses_no_time(@meetings[at], now)
  } else {
    gets_on(@meetings, old @meetings, at)
  }

  freed = @board(now, calls_off_moves: true).best_offer(@meetings[at]) else return []

  // A time that's open as things stand leaves the moves' times to more important meetings.
  proposal = @board(now).best_offer(@meetings[at]) else freed
  var instructions = @meetings[at].release_holds()
  instructions += @call_off_needless_moves()

  // A short meeting's new time stands when nobody waits for it, unless this one needs that time.
  spec called_off = @meetings
  instructions += @bump_holds(proposal)
  spec bumped = @meetings
  spec board = (old self).board(now, calls_off_moves: true)
  prove every position, was in old @meetings {
    position == at
      or bumped[position] == called_off[position]
      or not board.stays_held(was, old @meetings[at].request.id)
  }

  instructions += @place(at, proposal, now)
  proof calling_off_gets_on(@meetings, old @meetings, at)
  instructions
}

fn Negotiator.take_open_times(edit self, at: Size, now: Moment) -> List<Instruction> {
  proved require at < @meetings.size,
    @meetings[at].is_pursued() and not @meetings[at].is_displacing()
  claim @has_negotiated(old self, result, now)
  claim if @holds_placed == old @holds_placed {
    result.is_empty() and @meetings == old @meetings
  } else {
    @meetings[at].holds.size > old @meetings[at].holds.size
      and room_in(@meetings) < room_in(old @meetings)
  }

  claim every position, was in old @meetings { position == at or @meetings[position] == was }
  claim not @meetings[at].is_displacing() and @misses_no_time(@meetings[at], now)

  var invitations = List<Instruction>()
  while @meetings[at].has_room() and @board(now).best_offer(@meetings[at]) is some(proposal) {
    invariant not @meetings[at].is_displacing()
    decreases @meetings[at].hold_limit() - @meetings[at].holds.size

    invitations += @place(at, proposal, now)
  }

  invitations
}

fn Negotiator.place(edit self, at: Size, proposal: Proposal, now: Moment) -> List<Instruction> {
  proved require at < @meetings.size, @meetings[at].has_room() and now < proposal.time.start
  proved require proposal.spares_protected(@calendars) and may_place(@meetings, at, proposal)
  claim @holds_placed > old @holds_placed
  claim if @meetings[at].is_pursued() { room_in(@meetings) < room_in(old @meetings) }
  claim every position, was in old @meetings { position == at or @meetings[position] == was }
  claim @meetings[at].has_added(
    old @meetings[at],
    proposal.time,
    proposal.people,
    proposal.displaces,
  )
  claim @has_negotiated(old self, result, now)

  @holds_placed += 1
  @meetings[at].place_hold(@holds_placed, proposal.time, proposal.people, now, proposal.displaces)
}

// Drops the meetings that are over or no longer fit their windows, and returns the latter's ids.
fn Negotiator.forget_finished(edit self, now: Moment) -> List<Text> {
  proved require @is_at_rest(now)
  claim @is_at_rest(now)
  claim every meeting in @meetings { (old @meetings).has(meeting) }
  claim every was in old @meetings { was.is_finished(@policy, now) or @meetings.has(was) }
  claim every was in old @meetings {
    if was.booking is none { @meetings.has(was) or result.has(was.request.id) }
  }

  claim every entry: Entry {
    entry.time.end <= now or copies(@meetings, entry) == copies(old @meetings, entry)
  }

  expired = @meetings
    .filter(meeting => meeting.booking is none and meeting.is_finished(@policy, now))
    .map(meeting => meeting.request.id)
  @meetings.retain(meeting => not meeting.is_finished(@policy, now))
  proof forgetting_keeps_holds_apart(@meetings, old @meetings)
  prove take_no_less(@meetings, old @meetings, now)
  prove every meeting in @meetings { @misses_no_time(meeting, now) } by {
    no_time_opens(self, old self, meeting, meeting, now)
  }

  expired
}
