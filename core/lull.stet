// Records what the rounds of one call may skip. Between those rounds, only holds change.

part of negotiator

data Lull {
  // The positions of the meetings that need no turn. Each had nothing to do in its last one, and
  // nothing that it depends on has changed.
  resting: Set<Size> = Set(),
  // Those whose search for room reached its limit with nothing found. It would hold up every round,
  // so they only take open times until the others are done. They never rest meanwhile.
  put_off: Set<Size> = Set(),
  // Each meeting's holds, as they were when that was last checked.
  holds: List<List<Hold>>,
  seen: ProofOnly<Negotiator>,
}

fn Negotiator.lull(self) -> Lull {
  Lull { holds: @meetings.map(meeting => meeting.holds), seen: proof_only(self) }
}

fn Lull.let_rest(edit self, at: Size) {
  if @may_search(at) { @resting.add(at) }
}

fn Lull.may_search(self, at: Size) -> Bool { not @put_off.has(at) }

fn Lull.put_off_search(edit self, at: Size) { @put_off.add(at) }

fn Lull.resume_searches(edit self) { @put_off.clear() }

// Ends the rest of each meeting that the latest changes may have given something to do.
fn Negotiator.wake(self, edit lull: Lull, now: ProofOnly<Moment>) {
  proved require @has_only_changed_holds(lull.seen) and lull.is_true(now)
  claim identical(lull.seen, self) and lull.is_true(now)

  spec before = lull.seen
  changed = lull.catch_up(@meetings)
  lull.seen = proof_only(self)
  if lull.resting.is_empty() { return }
  stirred = @stirred_by(changed)
  movers = @bookings_that_could_use(stirred)
  spec rested = lull.resting
  for at, meeting in @meetings {
    invariant every each in lull.resting {
      rested.has(each)
        and if each < at {
          every hold in stirred { not @meetings[each].could_use(hold) }
        }
    }

    if lull.resting.has(at)
        and (stirred.any(hold => meeting.could_use(hold))
          or (meeting.holds.is_empty() and movers.any(other => meeting.might_displace(other)))) {
      lull.resting.swap_remove(at)
    }
  }

  prove every at in lull.resting { @misses_no_time(@meetings[at], now) } by {
    a_rest_goes_on(self, before, at, changed, stirred, now)
  }
}

// Wakes each meeting whose own holds have changed, and returns both its old holds and its new ones.
fn Lull.catch_up(edit self, meetings: [Meeting]) -> List<Hold> {
  proved require @holds.size == meetings.size
  claim @holds.size == meetings.size and every at, meeting in meetings {
    @holds[at] == meeting.holds
      and (old @holds[at] == meeting.holds or every hold in old @holds[at] { result.has(hold) })
  }

  claim every at in @resting {
    (old @resting).has(at) and (old @holds).get(at) == @holds.get(at)
  }

  var changed = List<Hold>()
  for at, meeting in meetings {
    if @holds[at] == meeting.holds { continue }
    changed += replace(edit @holds[at], meeting.holds) + meeting.holds
    @resting.swap_remove(at)
  }

  changed
}

// These holds, and the new time of each meeting in their way. Who may have that time depends on who
// waits for the move.
fn Negotiator.stirred_by(self, holds: [Hold]) -> List<Hold> {
  claim every hold in holds { result.has(hold) }
  claim every other in @meetings {
    if any hold in holds { other.is_in_the_way_of(hold) } {
      every hold in other.holds { result.has(hold) }
    }
  }

  var stirred = copy holds
  for other in @meetings {
    if not other.holds.is_empty() and holds.any(hold => other.is_in_the_way_of(hold)) {
      stirred += other.holds
    }
  }

  stirred
}

// These may have gained or lost a time to move to.
fn Negotiator.bookings_that_could_use(self, holds: [Hold]) -> List<read Meeting> {
  var booked = List<read Meeting>()
  for other in @meetings {
    if other.booking is not none and holds.any(hold => other.could_use(hold)) { booked.push(other) }
  }

  booked
}
