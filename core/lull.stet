// Spares a meeting its turn in a round, if it had nothing to do in its last one and nothing that it
// depends on has changed. Between the rounds of one call, only holds change.

part of negotiator

data Lull {
  // The positions of the meetings that need no turn.
  resting: Set<Size> = Set(),
  // Each meeting's holds, as they were when that was last checked.
  holds: List<List<Hold>>,
}

fn Negotiator.lull(self) -> Lull { Lull { holds: @meetings.map(meeting => meeting.holds) } }

// Ends the rest of each meeting that the latest changes may have given something to do.
fn Negotiator.wake(self, edit lull: Lull) {
  proved require lull.holds.size == @meetings.size

  var changed = List<Hold>()
  for at, meeting in @meetings {
    if lull.holds[at] == meeting.holds { continue }
    changed += replace(edit lull.holds[at], meeting.holds) + meeting.holds
    lull.resting.swap_remove(at)
  }

  if changed.is_empty() or lull.resting.is_empty() { return }

  // Who may have a move's new time depends on the holds that wait for that move.
  stirred = changed + @holds_in_the_way_of(changed)
  movers = @bookings_that_could_use(stirred)
  for at, meeting in @meetings {
    if lull.resting.has(at)
        and (stirred.any(hold => meeting.could_use(hold))
          or (meeting.holds.is_empty() and movers.any(other => meeting.might_displace(other)))) {
      lull.resting.swap_remove(at)
    }
  }
}

// The holds of the meetings whose slots are in the way of any of these.
fn Negotiator.holds_in_the_way_of(self, holds: [Hold]) -> List<Hold> {
  var theirs = List<Hold>()
  for other in @meetings {
    if not other.holds.is_empty() and holds.any(hold => other.is_in_the_way_of(hold)) {
      theirs += other.holds
    }
  }

  theirs
}

// These may have gained or lost a time to move to.
fn Negotiator.bookings_that_could_use(self, holds: [Hold]) -> List<read Meeting> {
  var booked = List<read Meeting>()
  for other in @meetings {
    if other.booking is not none and holds.any(hold => other.could_use(hold)) { booked.push(other) }
  }

  booked
}
