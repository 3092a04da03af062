// Takes each meeting as far as it can go after an event.

part of negotiator

// This comes before any confirming, so an acceptance can't save a slot that has begun.
fn Negotiator.give_up_begun_slots(edit self, now: Moment) -> List<Instruction> {
  claim only_releases(result) and follows(@meetings, old @meetings, result)
  claim have_given_up_begun_slots(@meetings, old @meetings, now)

  var releases = List<Instruction>()
  for edit meeting in @meetings {
    if meeting.is_past_rescue(now) { releases += meeting.give_up_slot() }
  }

  proof leaving_keeps_holds_apart(@meetings, old @meetings)
  releases
}

// Whatever frees time comes before whatever takes it.
fn Negotiator.advance(edit self, take silences: Silences, now: Moment) -> List<Instruction> {
  claim @is_at_rest(now)
  claim spares_protected(result, @calendars) and invites_ahead(result, now)
  claim follows(@meetings, old @meetings, result)
  claim are_warranted(result, old @meetings)
  claim are_booked(result, @meetings, old @holds_placed)
  claim are_fairly_booked(@meetings, old @meetings, result)

  var instructions = @drop_what_is_late(edit silences, now)
  order = @most_important_first()
  @update_all_displaced()
  spec timely = @meetings
  confirmations = @confirm_all(order)
  spec confirmed = @meetings
  instructions += confirmations
  instructions += @negotiate(order, silences, now)
  proof warrants_are_no_newer(confirmations, timely, old @meetings)
  proof bookings_stand(confirmations, @meetings, confirmed, old @holds_placed)
  proof bookings_stay_fair(@meetings, confirmed, timely, old @meetings, confirmations, instructions)
  instructions
}

fn Negotiator.drop_what_is_late(
  edit self,
  edit silences: Silences,
  now: Moment,
) -> List<Instruction> {
  claim @has_negotiated(old self, result, now) and have_no_new_guest(@meetings, old @meetings)

  // This comes first, since the hold that waits for a move may lapse in the same call.
  are_moves = @meetings.map(meeting => @is_making_way(meeting))
  var releases = List<Instruction>()
  for at, edit meeting in @meetings {
    silence = silence_in(silences, meeting.request.id)
    releases += meeting.release_begun_holds(now)
    releases += meeting.dismiss_silent(silence, are_moves[at], @policy, now)
  }

  for _, edit silence in silences { silence.forget_lapsed(@policy, now) }

  proof less_keeps_holds_apart(@meetings, old @meetings)
  releases
}

fn Negotiator.confirm_all(edit self, order: [Size]) -> List<Instruction> {
  proved require every at in order { at < @meetings.size }
  claim spares_protected(result, @calendars) and every each in result { each.action != :invite }
  claim follows(@meetings, old @meetings, result)
  claim are_warranted(result, old @meetings)
  claim are_booked(result, @meetings, old @holds_placed)
  claim are_fairly_booked(@meetings, old @meetings, result)

  var instructions = List<Instruction>()
  for at in order {
    invariant every position, was in old @meetings {
      @meetings[position] == was or @meetings[position].holds.is_empty()
    }

    spec before = @meetings
    spec so_far = instructions
    step = @confirm_if_agreed(at)
    proof fair_bookings_add_up(@meetings, before, old @meetings, so_far, step)
    instructions += step
  }

  instructions
}

// Fills empty seats, places new holds, and chases answers.
fn Negotiator.negotiate(
  edit self,
  order: [Size],
  silences: Silences,
  now: Moment,
) -> List<Instruction> {
  proved require is_by_priority(order, @meetings)
  claim @has_negotiated(old self, result, now) and @is_at_rest(now)

  var instructions = List<Instruction>()
  @update_all_displaced()
  for at in order { instructions += @mend_holds(at, now) }
  instructions += @pursue_all(order, now)
  instructions + @remind_all(silences, now)
}

fn Negotiator.remind_all(edit self, silences: Silences, now: Moment) -> List<Instruction> {
  proved require @is_at_rest(now)
  claim @has_negotiated(old self, result, now) and @is_at_rest(now)

  var reminders = List<Instruction>()
  for edit meeting in @meetings {
    reminders += meeting.remind(silence_in(silences, meeting.request.id), @policy, now)
  }

  proof less_keeps_holds_apart(@meetings, old @meetings)
  proof reminding_changes_nothing(self, old self, now)
  reminders
}

// Meetings of the same priority go in the order that they were reported.
fn Negotiator.most_important_first(self) -> List<Size> {
  claim is_by_priority(result, @meetings)

  var order = List<Size>()
  for at in 0..@meetings.size { order.push(at) }

  order.sort_with((a, b) => @priority_at(a) > @priority_at(b))
  order
}

fn Negotiator.priority_at(self, at: Int) -> Int {
  meeting = @meetings.get(at) else panic("a position comes from the list of meetings")
  meeting.request.priority
}

// A meeting that's moving isn't confirmed by itself, but along with the one that it makes room for.
// A short one needn't wait, since it has to leave its slot anyway.
fn Negotiator.confirm_if_agreed(edit self, at: Size) -> List<Instruction> {
  proved require at < @meetings.size
  claim spares_protected(result, @calendars) and every each in result { each.action != :invite }
  claim follows(@meetings, old @meetings, result)
  claim are_warranted(result, old @meetings)
  claim are_booked(result, @meetings, old @holds_placed)
  claim are_fairly_booked(@meetings, old @meetings, result)
  claim @holds_placed == old @holds_placed
  claim every position, was in old @meetings {
    if was.holds.is_empty() { @meetings[position] == was }
  }

  claim every position, was in old @meetings {
    @meetings[position] == was or @meetings[position].holds.is_empty()
  }

  if not @meetings[at].is_pursued() { return [] }
  place = @meetings[at].find_agreed_hold() else return []
  hold = copy @meetings[at].holds[place]
  if @meetings.any(other => other.is_in_the_way_of(hold) and other.find_agreed_move() is none) {
    return []
  }

  var instructions = List<Instruction>()
  for position in 0..@meetings.size {
    invariant @meetings[at] == old @meetings[at]
    invariant every each, was in old @meetings {
      @meetings[each] == was or @meetings[each].holds.is_empty()
    }

    invariant every each in instructions {
      each.action != :confirm or any earlier in 0..position {
        @meetings[earlier].request.id == each.meeting
          and @meetings[earlier].has_slot_at(each.time)
          and @meetings[earlier].holds.is_empty()
      }
    }

    invariant every later in position..@meetings.size { @meetings[later] == old @meetings[later] }
    invariant every earlier in 0..position {
      has_made_way(@meetings[earlier], old @meetings[earlier], hold, instructions)
    }

    edit other = @meetings[position]
    if other.is_in_the_way_of(hold) and other.find_agreed_move() is some(new_time) {
      instructions += other.confirm(new_time)
    }
  }

  instructions += @meetings[at].confirm(place)
  proof booking_keeps_holds_apart(@meetings, old @meetings, at, hold, instructions)
  proof making_way_is_fair(@meetings, old @meetings, at, hold, instructions)
  instructions
}

// Where a hold has lost someone, invites a stand-in for the same time, so that the others' answers
// aren't wasted. Releases the hold if there's none.
fn Negotiator.mend_holds(edit self, at: Size, now: Moment) -> List<Instruction> {
  proved require at < @meetings.size
  claim @has_negotiated(old self, result, now)

  var instructions = List<Instruction>()
  var place: Size = 0
  while place < @meetings[at].holds.size {
    invariant @has_negotiated(old self, instructions, now) and holds_do_not_clash(@meetings)

    if @board(now).find_stand_ins(@meetings[at], @meetings[at].holds[place]) is some(people) {
      instructions += @invite(at, place, people, now)
      place += 1
    } else {
      spec before = @meetings
      instructions += @meetings[at].release_hold(place)
      proof less_keeps_holds_apart(@meetings, before)
    }
  }

  instructions
}

fn Negotiator.invite(
  edit self,
  at: Size,
  place: Size,
  people: [Text],
  now: Moment,
) -> List<Instruction> {
  proved require at < @meetings.size, place < @meetings[at].holds.size
  proved require @board(now).may_join(@meetings[at], @meetings[at].holds[place], people)
  claim @has_negotiated(old self, result, now)

  invitations = @meetings[at].invite(place, people, now)
  proof a_change_keeps_holds_apart(@meetings, old @meetings, at)
  invitations
}

// Drops the meetings that are over or no longer fit their windows, and returns the latter's ids.
fn Negotiator.forget_finished(edit self, now: Moment) -> List<Text> {
  proved require @is_at_rest(now)
  claim @is_at_rest(now)
  claim every meeting in @meetings { (old @meetings).has(meeting) }
  claim every was in old @meetings { was.is_finished(@policy, now) or @meetings.has(was) }
  claim every was in old @meetings {
    if was.booking is none { @meetings.has(was) or result.has(was.request.id) }
  }

  claim every entry: Entry {
    entry.time.end <= now or copies(@meetings, entry) == copies(old @meetings, entry)
  }

  expired = @meetings
    .filter(meeting => meeting.booking is none and meeting.is_finished(@policy, now))
    .map(meeting => meeting.request.id)
  @meetings.retain(meeting => not meeting.is_finished(@policy, now))
  proof forgetting_keeps_holds_apart(@meetings, old @meetings)
  prove take_no_less(@meetings, old @meetings, now)
  prove every meeting in @meetings { @misses_no_time(meeting, now) } by {
    no_time_opens(self, old self, meeting, meeting, now)
  }

  expired
}
