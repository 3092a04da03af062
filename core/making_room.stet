// Finds a time for a meeting that has none open, by bumping lesser meetings' holds or by moving
// their bookings. The top of search.stet says how these types fit together.

part of search

// A new time for a meeting that's in the way.
pub data Move { meeting: Text, to: Proposal }

// A time, and a move for each meeting that it displaces and that would have no new time.
pub data Plan { proposal: Proposal, moves: List<Move> = [] }

// Who could take each seat at one time, in the request's order.
data Lineup { time: Span, seats: List<List<Clearing>> = [] }

// A proposal, and what's in its way.
data Draft { proposal: Proposal, in_the_way: List<read Meeting> = [], top_taken: Weight = no_hold }

// The search at one time.
data Trial { lineup: Lineup, casting: Casting, was_stuck: Bool }

data Best { plan: Plan, rank: Rank }

// Returns the workable plan with the lowest `Rank`, or if the budget runs out, the best it has
// found.
pub fn Board.best_plan(self, meeting: Meeting, edit budget: Budget) -> Plan? {
  claim if result is some(plan) { @is_sound_plan(meeting, plan) }

  diaries = @diaries_for_room(meeting)
  benches = try benches_for(diaries, meeting, [])
  var starts = Starts(), seen = Set<Moment>(), trials = List<Trial>()
  for time in @times_from(all_edges(benches), meeting) {
    seen.add(time.start)
    if @lineup(diaries, meeting, benches, time, edit starts, edit budget.times) is some(lineup) {
      trials.push(@trial(lineup, starts, edit budget.times))
    }
  }

  if trials.is_empty() { return none }
  rhythm = @rhythm(diaries)

  // Looking for new times is the slow part. So each round allows one more move, at every time, and
  // the first round in which anything works is the last.
  var best: Best? = none, quota: Size = 0
  while best is none and not trials.is_empty() and quota <= @meetings.size {
    decreases @meetings.size - quota
    invariant every trial in trials { @is_sound_lineup(meeting, trial.lineup) }

    var at: Size = 0
    while at < trials.size {
      decreases (moments_outside(seen, meeting.request.window), trials.size - at)
      invariant every trial in trials { @is_sound_lineup(meeting, trial.lineup) }

      @run_round(
        diaries,
        proof_only(meeting),
        starts,
        edit trials[at],
        quota,
        edit best,
        edit budget.choices,
      )
      if budget.choices.is_spent() {
        return @settle(diaries, meeting, trials, best, edit budget.settling)
      }

      // Until the next edge, a later start has no less in its way. But it may leave room for a
      // meeting that was stuck.
      if trials[at].was_stuck
          and meeting.request.first_time(
            rhythm.next_after(trials[at].lineup.time.start),
            @policy.step,
          ) is some(time)
          and seen.add(time.start)
          and @lineup(diaries, meeting, benches, time, edit starts, edit budget.times)
            is some(lineup) {
        trials.push(@trial(lineup, starts, edit budget.times))
      }

      at += 1
      proof a_window_has_only_so_many_moments(seen, meeting.request.window)
    }

    trials.retain(trial => trial.casting.might_move_more)
    quota += 1
  }

  best?.plan
}

fn Board.trial(self, take lineup: Lineup, starts: Starts, edit effort: Effort) -> Trial {
  from lineup
  claim result.lineup == lineup

  var casting = Casting.new(lineup.time.start, lineup.seats)
  effort.spend(:record, casting.size)
  overbooked = @overbooked_picks(lineup, starts, edit effort)
  for pick in overbooked { casting.rule_out([pick]) }

  Trial { lineup, casting, was_stuck: not overbooked.is_empty() }
}

// Tries each choice of people that moves exactly `quota` meetings and would beat the best.
fn Board.run_round(
  self,
  diaries: Map<Str, Diary>,
  meeting: ProofOnly<Meeting>,
  starts: Starts,
  edit trial: Trial,
  quota: Size,
  edit best: Best?,
  edit effort: Effort,
) {
  proved require @are_true(diaries, meeting.request.id) and @is_sound_lineup(meeting, trial.lineup)
  proved require if best is some(found) { @is_sound_plan(meeting, found.plan) }
  claim trial.lineup == old trial.lineup
  claim if best is some(found) { @is_sound_plan(meeting, found.plan) }

  trial.casting.start_round(quota)
  while trial.casting.next(best?.rank, edit effort) is some(picks) {
    decreases trial.casting.steps_left()

    draft = trial.lineup.draft(picks)
    proof a_draft_is_sound(self, meeting, trial.lineup, draft)
    effort.spend(:lookup, trial.casting.size)
    match @plan(diaries, meeting, draft, edit effort) {
      :ready(plan) => best = Best { plan, rank: draft.rank(picks) }
      :stuck(stuck) => {
        trial.casting.rule_out(@dead_end(trial.lineup, picks, draft, stuck, starts, edit effort))
        trial.was_stuck = true
      }
    }
  }
}

// Returns the best new time for a meeting that's booked.
pub fn Board.best_move(self, meeting: Meeting) -> Proposal? {
  claim if result is some(proposal) { proposal.spares_protected(@calendars) }
  claim if result is some(proposal) { @is_open_to(meeting, proposal) }

  if @can_still_move(meeting) { @best_open(meeting) } else { none }
}

// People get as much notice of a move as of a new meeting.
fn Board.can_still_move(self, meeting: Meeting) -> Bool {
  meeting.booking is some(booking) and booking.time.start >= @soonest()
}

fn all_edges(benches: [Bench]) -> List<Moment> {
  var edges = List<Moment>()
  for bench in benches {
    for candidate in bench.candidates {
      for span in candidate.diary.allowed { edges.push(span.start) }
      for span in candidate.closed { edges.push(span.end) }
      for commitment in candidate.diary.commitments { edges.push(commitment.time.end) }
    }
  }

  edges
}

// Returns none if there's a seat that nobody could take, or no effort left.
fn Board.lineup(
  self,
  diaries: Map<Str, Diary>,
  meeting: Meeting,
  benches: [Bench],
  time: Span,
  edit starts: Starts,
  edit effort: Effort,
) -> Lineup? {
  proved require @are_true(diaries, meeting.request.id)
    and are_benches(benches, diaries, meeting, [])
  proved require time.has_length() and @now < time.start
  claim if result is some(lineup) { @is_sound_lineup(meeting, lineup) }

  effort.spend(:lineup)
  var lineup = Lineup { time }
  for done, bench in benches {
    invariant done == 0 or meeting.could_move_to(time)

    if effort.is_spent() { return none }
    var clearings = List<Clearing>()
    for candidate in bench.candidates {
      clearing = @clearing(meeting, bench.seat, candidate, time, edit effort) else continue
      if clearing.in_the_way.all(other => @has_a_way(diaries, other, edit starts, edit effort)) {
        clearings.push(clearing)
      }
    }

    if clearings.is_empty() { return none }
    lineup.seats.push(clearings)
  }

  lineup
}

fn Board.has_a_way(
  self,
  diaries: Map<Str, Diary>,
  meeting: Meeting,
  edit starts: Starts,
  edit effort: Effort,
) -> Bool {
  meeting.has_new_time()
    or not starts
      .get_or_insert_by(meeting.request.id, () => @starts_for(diaries, meeting, edit effort))
      .is_empty()
}

fn Lineup.clearing(self, seat: Size, pick: Size) -> read Clearing {
  @seats.get(seat)?.get(pick) else panic("picks come from the lineup")
}

fn Lineup.draft(self, picks: [Size]) -> Draft {
  claim @leads_to(result)

  var draft = Draft { proposal: Proposal { time: @time } }
  for seat, pick in picks { draft.add(@clearing(seat, pick)) }

  draft
}

fn Draft.add(edit self, clearing: Clearing) {
  from clearing
  claim @proposal.time == old @proposal.time and @includes(clearing)
  claim if (old self).has_all_displaced() { @has_all_displaced() }
  claim every each: Clearing {
    if (old self).includes(each) { @includes(each) }
  }

  claim every person in @proposal.people {
    person == clearing.person or (old @proposal.people).has(person)
  }

  claim every other in @in_the_way {
    clearing.in_the_way.has(other) or (old @in_the_way).has(other)
  }

  @proposal.fill(clearing.person, clearing.is_delegate)
  @top_taken = max(@top_taken, clearing.top_taken)
  for other in clearing.in_the_way {
    if not @proposal.displaces.has(other.request.id) {
      @proposal.displaces.push(other.request.id)
      @in_the_way.push(other)
    }
  }
}

fn Draft.rank(self, picks: [Size]) -> Rank {
  Rank {
    moved: @in_the_way.size,
    top_priority: top_priority(@in_the_way),
    top_taken: @top_taken,
    delegate_count: @proposal.delegate_count,
    start: @proposal.time.start,
    picks,
  }
}

fn Board.clearing(
  self,
  meeting: Meeting,
  seat: Seat,
  candidate: Candidate,
  time: Span,
  edit effort: Effort,
) -> Clearing? {
  proved require candidate.diary.lists_all(candidate.person, @meetings, meeting.request.id)
  proved require if covers(candidate.diary.allowed, time) {
    is_unprotected(@calendars, candidate.person, time)
  }

  proved require if meeting.is_refused_by(candidate.person, time) or meeting.keeps(time) {
    touches(candidate.closed, time)
  }

  claim if result is some(clearing) {
    @is_sound_clearing(meeting, clearing, time) and not meeting.keeps(time)
  }

  candidate.spend_on_reading(edit effort)
  effort.spend(:glance, candidate.diary.commitments.size)
  if not candidate.diary.allowed.any(span => span.contains(time)) { return none }
  if candidate.closed.any(span => span.overlaps(time)) { return none }

  var clearing = Clearing { person: candidate.person, is_delegate: candidate.person != seat.person }
  for done, commitment in candidate.diary.commitments {
    invariant every each in candidate.diary.commitments[..done] {
      each.gives_way(self, meeting, clearing, time)
    }

    invariant every other in clearing.in_the_way {
      @is_displaced(meeting, other, candidate.person, time)
    }

    if not commitment.time.overlaps(time) { continue }
    other = commitment.meeting
    if other.request.priority >= meeting.request.priority { return none }
    if commitment.is_booking {
      if not @can_still_move(other) { return none }
      clearing.in_the_way.push(other)
    } else {
      weight = @weight_of_holds(other, edit effort)
      if weight >= meeting.request.priority { return none }
      clearing.top_taken = max(clearing.top_taken, weight)
    }
  }

  proof a_diary_lists_everything(self, candidate.diary, candidate.person, meeting.request.id)
  clearing
}

// A move's new time ranks with the most important meeting that waits for it.
fn Board.weight_of_holds(self, other: Meeting, edit effort: Effort) -> Int {
  claim other.request.priority <= result and every waiting in @meetings {
    if waiting.needs_the_slot_of(other) { waiting.request.priority <= result }
  }

  var weight = other.request.priority
  if other.booking is none { return weight }
  effort.spend(:glance, @meetings.size)
  for waiting in @meetings {
    if waiting.request.priority > weight and waiting.needs_the_slot_of(other) {
      weight = waiting.request.priority
    }
  }

  weight
}

type Attempt = ready(Plan) | stuck(read Meeting)

// Nobody is asked to move unless every meeting in the way has somewhere open to go.
fn Board.plan(
  self,
  diaries: Map<Str, Diary>,
  wanted: ProofOnly<Meeting>,
  draft: Draft,
  edit effort: Effort,
) -> Attempt {
  proved require @are_true(diaries, wanted.request.id) and @is_sound_draft(wanted, draft)
  claim if result is :ready(plan) { @is_sound_plan(wanted, plan) }
  claim if result is :stuck(meeting) { @meetings.has(meeting) }

  var planned: List<Proposal> = [draft.proposal], moves = List<Move>()

  // The meeting whose window ends first has the least choice, so it picks first.
  in_turn = draft.in_the_way.sorted_by(each => each.request.window.end)
  for done, meeting in in_turn {
    invariant every each in in_turn[..done] {
      @has_a_new_time(each.request.id, draft.proposal, moves)
    }

    invariant planned.size == moves.size + 1 and planned[0] == draft.proposal
    invariant every at, move in moves { planned[at + 1] == move.to }

    // Each new time keeps clear of all that's planned, so no two moves clash.
    invariant do_not_clash(moves)

    if meeting.has_new_time() and not meeting.holds.any(hold => draft.proposal.bumps(hold)) {
      continue
    }

    to = @new_time(diaries, meeting, planned, edit effort) else return :stuck(meeting)
    prove @is_sound_move(wanted, draft.proposal, Move { meeting: meeting.request.id, to })
    planned.push(to)
    moves.push(Move { meeting: meeting.request.id, to })
  }

  :ready(Plan { proposal: draft.proposal, moves })
}

// A meeting that's about to lose its hold may pick what's left of that time.
fn Board.new_time(
  self,
  diaries: Map<Str, Diary>,
  meeting: Meeting,
  planned: [Proposal],
  edit effort: Effort,
) -> Proposal? {
  claim if result is some(to) {
    to.displaces.is_empty()
      and @now < to.time.start
      and meeting.could_move_to(to.time)
      and every person in to.people {
        (is_open_in(diaries, person, to.time) or @is_free(person, to.time, meeting.request.id))
          and not is_planned(planned, person, to.time)
          and not meeting.is_refused_by(person, to.time)
      }
  }

  if not meeting.has_new_time() and not meeting.is_displacing() {
    return @best_open_in(diaries, meeting, planned, edit effort)
  }

  var bumped = copy meeting
  _ = bumped.release_holds()
  spend_on_diaries(edit effort, diaries)
  @best_open_in(@own_diaries(bumped), bumped, planned, edit effort)
}

// Pays for making diaries like these.
fn spend_on_diaries(edit effort: Effort, diaries: Map<Str, Diary>) {
  for _, diary in diaries {
    effort.spend(:record)
    effort.spend(:lookup, diary.commitments.size + diary.open.size)
  }
}
