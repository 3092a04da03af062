import ./policy { Policy }
import ./samples { ask }
import ./times { at, hours }

fn best(meeting: Meeting, free: [(Str, Span)], now: Moment = at(0)) -> Proposal? {
  calendars = Map.of(free, ((person, span)) => ("{person}", Calendar.new([span], [])))
  Board { policy: Policy {}, calendars, meetings: [meeting], now }.best_open(meeting)
}

test "a later time that the required person can make beats an earlier one with a delegate" {
  meeting = Meeting.new(ask("board", "ann/dee bob", hours(0, 24)), 3)
  expect best(meeting, [("ann", hours(14, 17)), ("dee", hours(9, 17)), ("bob", hours(9, 17))])
    == Proposal { time: hours(14, 15), people: ["ann", "bob"] }
  expect best(meeting, [("ann", hours(14, 17)), ("dee", hours(9, 17)), ("bob", hours(9, 12))])
    == Proposal { time: hours(9, 10), people: ["dee", "bob"], delegate_count: 1 }
}

test "a time gives notice, starts on a step and fits the window" {
  meeting = Meeting.new(ask("board", "ann", hours(9, 12)), 3)
  free: List<(Str, Span)> = [("ann", hours(0, 24))]
  expect best(meeting, free, at(9) + 1m)?.time.start == at(10) + 30m
  expect best(meeting, free, at(10))?.time == hours(11, 12)
  expect best(meeting, free, at(10) + 1us) is none
}

test "a window of ten thousand years is searched at once" {
  far = 10_000 * 365 * 24
  meeting = Meeting.new(ask("board", "ann", hours(0, far)), 3)
  expect best(meeting, [("ann", hours(far - 1, far + 9))])?.time == hours(far - 1, far)
}

// The model below counts in ticks of 20 minutes, which don't all fall on the 30-minute steps.
type Person = ann | bob | dee | eve
type Tick = Int where 0 <= it <= 24
type Ticks = Int where 1 <= it <= 4
type Cause = away | protected | refused | held_elsewhere
data Gap { person: Person, cause: Cause, start: Tick, length: Ticks }

fn ticks(start: Int, length: Int) -> Span {
  Span { start: at(0) + start * 20m, end: at(0) + (start + length) * 20m }
}

fn Gap.span(self) -> Span { ticks(@start, @length) }

// Tries every step in turn, for a meeting of "ann/dee/eve bob/dee".
fn best_by_trying_all(gaps: [Gap]) -> (Moment, Int)? {
  var options = List<(Moment, Int)>()
  for step in 2..=14 {
    start = at(0) + step * 30m
    busy = gaps
      .filter(gap => gap.span().start < start + 1h and start < gap.span().end)
      .map(gap => gap.person)
    if busy.has(:ann) and busy.has(:dee) and busy.has(:eve) { continue }
    if busy.has(:bob) and busy.has(:dee) { continue }
    options.push((start, [Person.ann, :bob].count(person => busy.has(person))))
  }

  options.min_by(option => option.1)
}

test "the search agrees with trying every step" (gaps: List<Gap>) {
  var meeting = Meeting.new(ask("board", "ann/dee/eve bob/dee", hours(0, 8)), 3)
  var other = Meeting.new(ask("other", "ann", hours(0, 8)), Int.max_value())
  var calendars = Map<Text, Calendar>()
  for person in Person.all {
    own = gaps.filter(gap => gap.person == person)
    free = List
      .filled_by(24, tick => ticks(tick, 1))
      .filter(span => not own.any(gap => gap.cause == :away and gap.span().contains(span)))
    protected = own.filter(gap => gap.cause == :protected).map(gap => gap.span())
    calendars[person.name] = Calendar.new(free, protected)
    for gap in own {
      if gap.cause == :refused { meeting.rule_out(person.name, gap.span()) }
      if gap.cause == :held_elsewhere { _ = other.place_hold(1, gap.span(), [person.name], at(0)) }
    }
  }

  board = Board { policy: Policy {}, calendars, meetings: [meeting, other], now: at(0) }
  found = board.best_open(meeting).map(proposal => (proposal.time.start, proposal.delegate_count))
  expect found == best_by_trying_all(gaps)
}

// Returns who comes to a board of "ann bob/dee" from 9 to 11, with only 11 to 12 left for moves.
fn settled_for(bookings: [(Str, Int)]) -> List<Text>? {
  calendars = Map.of(["ann", "bob", "dee"], name => ("{name}", Calendar.new([hours(9, 12)], [])))
  meetings = bookings.map(((people, hour)) => {
    Meeting.existing(ask("{people} {hour}", people, hours(9, 12)), 1, hours(hour, hour + 1))
  })

  meeting = Meeting.new(Request { ..ask("board", "ann bob/dee", hours(9, 11), 5), length: 2h }, 1)
  board = Board { policy: Policy {}, calendars, meetings, now: at(0) }
  diaries = board.diaries_for_room(meeting)
  benches = try benches_for(diaries, meeting, [])
  var starts = Starts(), budget = Budget {}
  lineup = try board.lineup(diaries, meeting, benches, hours(9, 11), edit starts, edit budget.times)
  trial = board.trial(lineup, starts, edit budget.times)
  board.settle(diaries, meeting, [trial], none, edit budget.settling)?.proposal.people
}

test "settling counts a shared move once, and turns to a delegate when a move is stuck" {
  expect settled_for([("ann bob", 9)]) == ["ann", "bob"]
  expect settled_for([("ann bob", 9), ("bob", 10), ("dee", 9)]) == ["ann", "dee"]
  expect settled_for([("ann bob", 9), ("ann", 10)]) is none
}
