// Compares making room with a slow model, which tries every step and every choice of people. The
// model follows NOTES.md, and calls none of the search's code.

import random
import ./calendar { Calendar }
import ./effort { Budget, Effort }
import ./hold { Hold }
import ./meeting { Meeting }
import ./policy { Policy }
import ./request { Request, Seat }
import ./search { Board, Move, Plan, Proposal }
import ./span { Span, without }
import ./times { at, hours }

fn overlap(a: Span, b: Span) -> Bool { a.start < b.end and b.start < a.end }

fn is_on(hold: Hold, person: Str, time: Span) -> Bool {
  overlap(hold.time, time) and hold.guests.any(guest => guest.person == person)
}

fn is_booked(meeting: Meeting, person: Str, time: Span) -> Bool {
  meeting.booking is some(booking) and is_on(booking, person, time)
}

fn is_held(meeting: Meeting, person: Str, time: Span) -> Bool {
  meeting.holds.any(hold => is_on(hold, person, time))
}

fn every_step(board: Board, request: Request) -> List<Span> {
  var times = List<Span>(), start = at(0)
  while start + request.length <= request.window.end {
    if start >= request.window.start and start >= board.now + board.policy.notice {
      times.push(Span { start, end: start + request.length })
    }

    start += board.policy.step
  }

  times
}

// Lists every way to fill the seats with people who pass the test, first seat's first person first.
fn every_cast(request: Request, is_able: fn(Str) -> Bool) -> List<List<Text>> {
  var casts: List<List<Text>> = [[]]
  for seat in request.required {
    people = ([seat.person] + seat.delegates).filter(person => is_able(person))
    casts = casts.flat_map(cast => people.map(person => cast + [person]))
  }

  casts
}

fn proposal_for(request: Request, time: Span, cast: [Text]) -> Proposal {
  var proposal = Proposal { time }
  for seat, person in cast {
    proposal.people.push_unique(person)
    if person != request.required[seat].person { proposal.delegate_count += 1 }
  }

  proposal
}

fn may_be_asked(board: Board, meeting: Meeting, person: Str, time: Span) -> Bool {
  calendar = board.calendars.get(person) else return false
  calendar.free.any(span => span.start <= time.start and time.end <= span.end)
    and not calendar.protected.any(span => overlap(span, time))
    and not meeting.refusals.any(each => each.person == person and overlap(each.time, time))
}

fn overlaps_slot(meeting: Meeting, time: Span) -> Bool {
  meeting.booking is some(slot) and overlap(slot.time, time)
}

fn holds_an_open_time(meeting: Meeting) -> Bool {
  meeting.holds.any(hold => hold.displaces.is_empty() and not overlaps_slot(meeting, hold.time))
}

fn waits_for(meeting: Meeting, moving: Meeting) -> Bool {
  (meeting.booking is none or meeting.is_short) and meeting.holds.any(hold => {
    hold.guests.any(guest => is_booked(moving, guest.person, hold.time))
  })
}

// The priorities of the meeting, if it holds this person then, and of all that wait for its move.
fn held_for(board: Board, other: Meeting, person: Str, time: Span) -> List<Int> {
  if not is_held(other, person, time) { return [] }
  var priorities: List<Int> = [other.request.priority]
  for each in board.meetings {
    if waits_for(each, other) { priorities.push(each.request.priority) }
  }

  priorities
}

fn gives_way(board: Board, other: Meeting, meeting: Meeting, person: Str, time: Span) -> Bool {
  var at_stake = held_for(board, other, person, time)
  if other.booking is some(slot) and is_on(slot, person, time) {
    if slot.time.start < board.now + board.policy.notice { return false }
    at_stake.push(other.request.priority)
  }

  at_stake.all(priority => priority < meeting.request.priority)
}

fn new_time(board: Board, meeting: Meeting, planned: [Proposal]) -> Proposal? {
  if meeting.request.required.any(seat => not board.calendars.has(seat.person)) { return none }
  var options = List<Proposal>()
  for time in every_step(board, meeting.request) {
    if overlaps_slot(meeting, time) { continue }
    casts = every_cast(meeting.request, person => {
      may_be_asked(board, meeting, person, time)
        and not planned.any(each => overlap(each.time, time) and each.people.has(person))
        and not board.meetings.any(other => {
          is_booked(other, person, time) or (is_held(other, person, time) and other != meeting)
        })
    })

    if casts.first() is some(cast) { options.push(proposal_for(meeting.request, time, cast)) }
  }

  options.min_by(option => option.delegate_count)
}

fn with_moves(board: Board, proposal: Proposal, displaced: [Meeting]) -> Plan? {
  var plan = Plan { proposal }
  for meeting in displaced.sorted_by(each => each.request.window.end) {
    loses_its_time = proposal.people.any(person => is_held(meeting, person, proposal.time))
    if holds_an_open_time(meeting) and not loses_its_time { continue }
    to = try new_time(board, meeting, [proposal] + plan.moves.map(move => move.to))
    plan.moves.push(Move { meeting: meeting.request.id, to })
  }

  plan
}

fn can_come(board: Board, meeting: Meeting, person: Str, time: Span) -> Bool {
  may_be_asked(board, meeting, person, time)
    and not overlaps_slot(meeting, time)
    and board.meetings.all(other => gives_way(board, other, meeting, person, time))
}

fn in_the_way(board: Board, cast: [Text], time: Span) -> List<Meeting> {
  var displaced = List<Meeting>()
  for person in cast {
    for other in board.meetings {
      if is_booked(other, person, time) { displaced.push_unique(other) }
    }
  }

  displaced
}

// The mornings have no priority below 0, so -1 stands for none.
data Disturbance { moved: Int, top_moved: Int = -1, top_taken: Int = -1, delegate_count: Int = 0 }
Disturbance is Ordered

const no_plan = Disturbance { moved: Int.max_value() }

fn top_taken(board: Board, cast: [Text], time: Span) -> Int {
  var priorities = List<Int>()
  for other in board.meetings {
    if other.holds.is_empty() { continue }
    for person in cast { priorities += held_for(board, other, person, time) }
  }

  priorities.max() else -1
}

// A time and a cast, which may not be workable.
data Option { proposal: Proposal, displaced: List<Meeting>, disturbance: Disturbance }

fn Option.new(board: Board, meeting: Meeting, time: Span, cast: [Text]) -> Option {
  var proposal = proposal_for(meeting.request, time, cast)
  displaced = in_the_way(board, cast, time)
  proposal.displaces = displaced.map(other => other.request.id)
  disturbance = Disturbance {
    moved: displaced.size,
    top_moved: displaced.map(other => other.request.priority).max() else -1,
    top_taken: top_taken(board, cast, time),
    delegate_count: proposal.delegate_count,
  }

  Option { proposal, displaced, disturbance }
}

fn Option.plan(self, board: Board) -> Plan? { with_moves(board, @proposal, @displaced) }

fn every_option(board: Board, meeting: Meeting, time: Span) -> List<Option> {
  every_cast(meeting.request, person => can_come(board, meeting, person, time))
    .map(cast => Option(board, meeting, time, cast))
}

fn best_by_trying_all(board: Board, meeting: Meeting) -> Plan? {
  var best: Plan? = none, least = no_plan
  for time in every_step(board, meeting.request) {
    for option in every_option(board, meeting, time) {
      if option.disturbance < least and option.plan(board) is some(plan) {
        best = plan
        least = option.disturbance
      }
    }
  }

  best
}

// Gives each seat in turn to whoever adds the fewest moves, and then takes the least important
// hold, of those whose meetings could each move.
fn seat_by_seat(board: Board, meeting: Meeting, time: Span) -> Option? {
  var cast = List<Text>()
  for seat in meeting.request.required {
    people = ([seat.person] + seat.delegates).filter(person => {
      can_come(board, meeting, person, time) and in_the_way(board, [person], time).all(other => {
        holds_an_open_time(other) or new_time(board, other, []) is not none
      })
    })

    cast.push(try people.min_by(person => {
      (in_the_way(board, cast + [person], time).size, top_taken(board, [person], time))
    }))
  }

  Option(board, meeting, time, cast)
}

// The first time in the window, and the first after each booking of a required person.
fn fresh_starts(board: Board, meeting: Meeting) -> List<Span> {
  times = every_step(board, meeting.request)
  var starts = copy times.first_items(1)
  for other in board.meetings {
    if other.booking is some(slot)
        and meeting.request.required.any(seat => is_on(slot, seat.person, slot.time))
        and times.first_where(time => time.start >= slot.time.end) is some(time) {
      starts.push_unique(time)
    }
  }

  starts
}

// Draws one crowded morning. Most of its times are multiples of `unit`.
data Dice { rng: random.Rng, unit: Duration, headcount: Int }

fn Dice.person(edit self) -> Text { "person {@rng.below(@headcount)}" }

fn Dice.span(edit self, shortest: Int, spread: Int) -> Span {
  start = at(1) + @rng.below(10) * @unit + if @rng.below(12) == 0 { 7m } else { 0m }
  Span { start, end: start + (shortest + @rng.below(spread + 1)) * @unit }
}

fn Dice.seats(edit self, least: Int, most: Int, delegate_tenths: Int) -> List<Seat> {
  var seats = List<Seat>()
  for _ in 0..least + @rng.below(most - least + 1) {
    var seat = Seat { person: @person() }
    for _ in 0..2 {
      if @rng.below(10) < delegate_tenths { seat.delegates.push(@person()) }
    }

    seats.push(seat)
  }

  seats
}

// It may be booked, booked and already moving, or only held.
fn Dice.other_meeting(edit self, id: Str) -> Meeting {
  time = @span(1, 1)
  window = if @rng.below(6) == 0 { @span(6, 8) } else { hours(0, 7 + @rng.below(4)) }
  required = @seats(1, 2, 2)
  request = Request { id, priority: @rng.below(4), length: time.end - time.start, window, required }
  guests = required.map(seat => seat.person)
  is_only_held = @rng.below(8) == 0
  var meeting = if is_only_held {
    Meeting.new(request, 1)
  } else {
    Meeting.existing(request, 1, time)
  }

  if is_only_held { _ = meeting.place_hold(1, time, guests, at(0)) }
  if meeting.has_room() and @rng.below(12) == 0 {
    _ = meeting.place_hold(
      1,
      Span { start: time.end, end: time.end + request.length },
      guests,
      at(0),
    )
  }

  if @rng.below(8) == 0 { meeting.rule_out(@person(), @span(1, 3)) }
  meeting
}

// How large a morning's request is.
table Scale | least_seats: Int | most_seats: Int | least_people: Int | delegate_tenths: Int {
  small     | 1                | 5               | 3                 | 6
  full      | 6                | 12              | 9                 | 4
  over      | 13               | 16              | 9                 | 2
}

// The last meeting is the one that needs room.
data Morning { policy: Policy, calendars: Map<Text, Calendar>, meetings: List<Meeting> }

fn Morning.board(self) -> Board {
  Board { policy: @policy, calendars: @calendars, meetings: @meetings, now: at(0) }
}

fn Morning.wanted(self) -> read Meeting { @meetings[@meetings.size - 1] }

fn Morning.best_plan(self) -> Plan? { @best_plan_within(Budget(@wanted().request)) }

fn Morning.best_plan_within(self, take budget: Budget) -> Plan? {
  @board().best_plan(@wanted(), edit budget)
}

fn Morning.new(seed: Int, scale: Scale) -> Morning {
  var rng = random.new(seed)
  unit = [20m, 30m][rng.below(2)]
  policy = Policy {
    step: [2m, 5m, 15m, 30m, 30m, 30m][rng.below(6)],
    notice: [1h, 83m][rng.below(2)],
  }

  var dice = Dice { unit, headcount: scale.least_people + rng.below(6), rng }

  var calendars = Map<Text, Calendar>()
  for number in 0..dice.headcount {
    free = [Span { start: at(1), end: at(1) + (12 + dice.rng.below(8)) * unit }]
    protected = List.filled_by(dice.rng.below(3) / 2, _ => dice.span(1, 1))
    calendars["person {number}"] = Calendar.new(free, protected)
  }

  var meetings = List<Meeting>()
  for number in 0..dice.headcount * (2 + dice.rng.below(2)) {
    meetings.push(dice.other_meeting("other {number}"))
  }

  // Among many seats, one is nearly always blocked if the meeting is long.
  length = (2 + dice.rng.below(if scale == :small { 4 } else { 2 })) * unit
  request = Request {
    id: "board",
    priority: (if scale == :small { 3 } else { 4 }) + dice.rng.below(6),
    length,
    window: dice.span(5, 3),
    required: dice.seats(scale.least_seats, scale.most_seats, scale.delegate_tenths),
  }

  var meeting = Meeting.new(request, 1)
  if dice.rng.below(4) == 0 { meeting.rule_out(dice.person(), dice.span(1, 1)) }
  meetings.push(meeting)
  Morning { policy, calendars, meetings }
}

// Returns how many meetings the best plan moves.
fn compare_with_model(seed: Int, scale: Scale) -> Int {
  morning = Morning(seed, scale)
  expected = best_by_trying_all(morning.board(), morning.wanted())
  expect morning.best_plan() == expected
  expected?.moves.size else 0
}

test "no workable choice of time and people disturbs less than the one that's taken" (seed: Int) {
  set_time_limit(120s)
  _ = compare_with_model(seed, :small)
}

test "that holds on a thousand fixed mornings, many of which move several meetings" {
  set_time_limit(120s)
  moves = List.filled_by(1000, seed => compare_with_model(seed, :small))
  expect moves.count(count => count >= 1) >= 300 and moves.count(count => count >= 3) >= 30
}

test "that holds for 6 to 12 seats, and for more while the effort lasts" {
  set_time_limit(120s)
  scale = each(Scale.full, :over)
  moves = List.filled_by(120, seed => compare_with_model(seed, scale))
  expect moves.count(count => count >= 1) >= 30 and moves.count(count => count >= 4) >= 5
}

// Sets about half of the booked meetings moving, each for one or two others of any higher priority.
fn Morning.start_moves(edit self, seed: Int) {
  var rng = random.new(seed)
  for position in 0..@meetings.size {
    request = copy @meetings[position].request
    slot = @meetings[position].booking?.time else continue
    if not @meetings[position].has_room() or rng.below(2) == 0 { continue }
    to = new_time(@board(), @meetings[position], []) else continue
    _ = @meetings[position].place_hold(1, to.time, to.people, at(0))
    for seat in request.required.first_items(1 + rng.below(2)) {
      priority = request.priority + 1 + rng.below(5)
      id = "waiting {@meetings.size}"
      var waiting = Meeting.new(Request { ..request, id, priority, required: [seat] }, 1)
      _ = waiting.place_hold(1, slot, [seat.person], at(0), [request.id])
      @meetings.insert(@meetings.size - 1, waiting)
    }
  }
}

test "that holds with many moves under way, some of which have to pick again" {
  set_time_limit(120s)
  var picked_again = 0
  for seed in 0..900 {
    var morning = Morning(seed, if seed % 10 == 0 { :full } else { :small })
    morning.start_moves(seed)
    expected = best_by_trying_all(morning.board(), morning.wanted())
    expect morning.best_plan() == expected

    plan = expected else continue
    picked_again += morning.meetings.count(other => {
      not other.holds.is_empty() and plan.moves.any(move => move.meeting == other.request.id)
    })
  }

  expect picked_again >= 50
}

// Someone leaves most of the booked meetings, which then hold stand-ins, an open time, a time
// that displaces another, or nothing.
fn Morning.start_rescues(edit self, seed: Int) {
  var rng = random.new(seed)
  for position in 0..@meetings.size {
    slot = copy @meetings[position].booking else continue
    if not @meetings[position].holds.is_empty() or rng.below(3) == 0 { continue }
    _ = @meetings[position].withdraw(slot.guests[0].person)
    if not @meetings[position].is_short { continue }
    stand_in = "person {rng.below(@calendars.size)}"
    to = match rng.below(3) {
      0 if not slot.has_guest(stand_in) => Proposal { time: slot.time, people: [stand_in] }
      1 => new_time(@board(), @meetings[position], []) else continue
      2 => {
        open = new_time(@board(), @meetings[position], []) else continue
        Proposal { ..open, displaces: ["another"] }
      }
      else => continue
    }

    _ = @meetings[position].place_hold(1, to.time, to.people, at(0), to.displaces)
  }
}

// Books the meeting that needs room, and has the person in its first seat leave.
fn Morning.leave_wanted_short(edit self, seed: Int) {
  request = copy @wanted().request
  start = at(1) + random.new(seed).below(12) * 30m
  var meeting = Meeting.existing(request, 1, Span { start, end: start + request.length })
  _ = meeting.withdraw(request.required[0].person)
  @meetings[@meetings.size - 1] = meeting
}

test "that holds with many rescues under way, and when a rescue needs the room" {
  set_time_limit(120s)
  var sent_away = 0, rescued = 0
  for seed in 0..900 {
    var morning = Morning(seed, if seed % 10 == 0 { :full } else { :small })
    morning.start_rescues(seed)
    if seed % 2 == 0 { morning.leave_wanted_short(seed) }
    expected = best_by_trying_all(morning.board(), morning.wanted())
    expect morning.best_plan() == expected

    plan = expected else continue
    if morning.wanted().is_short and not plan.moves.is_empty() { rescued += 1 }
    sent_away += morning.meetings.count(other => {
      not other.holds.is_empty()
        and not holds_an_open_time(other)
        and plan.proposal.displaces.has(other.request.id)
    })
  }

  expect sent_away >= 30 and rescued >= 40
}

// Checks that it's one of the workable plans, down to each new time. Having none is worst.
fn Morning.disturbance_of(self, found: Plan?) -> Disturbance {
  plan = found else return no_plan
  board = @board()
  expect every_step(board, @wanted().request).has(plan.proposal.time)
  option = every_option(board, @wanted(), plan.proposal.time)
      .first_where(each => each.proposal == plan.proposal and each.plan(board) == plan)
    else panic("the model has no such plan")
  option.disturbance
}

// Cuts the search short after this much work, and returns the plan that it settles for.
fn Morning.hurried(self, work: Int) -> Plan? {
  board = @board()
  meeting = @wanted()
  found = @best_plan_within(Budget { choices: Effort.up_to(work) })
  disturbance = @disturbance_of(found)

  // It's no worse than filling the seats one after another.
  for time in fresh_starts(board, meeting) {
    if seat_by_seat(board, meeting, time) is some(option) and option.disturbance < disturbance {
      expect option.plan(board) is none
    }
  }

  found
}

type Work = Int where 0 <= it <= 50_000

test "a search that runs out of effort settles for a plan that works" (seed: Int, work: Work) {
  set_time_limit(120s)
  _ = Morning(seed, :small).hurried(work)
}

test "that holds on fixed mornings, some of which get a worse plan than the best" {
  set_time_limit(120s)
  var settled = 0, worse = 0
  for seed in 0..300 {
    morning = Morning(seed, if seed % 3 == 0 { :full } else { :small })
    best = morning.best_plan()
    for work in [0, 200, 4000] {
      found = morning.hurried(work)
      if found is not none { settled += 1 }
      if found != best { worse += 1 }
    }
  }

  expect settled >= 200 and worse >= 10
}

test "wherever a search stops its plan works, and it's the best unless the budget ran out" {
  set_time_limit(120s)
  var rng = random.new(1), finished = 0, cut_short = 0
  for seed in 0..600 {
    var morning = Morning(seed, :small)
    if seed % 2 == 0 { morning.start_moves(seed) }
    var budget = Budget {
      times: Effort.up_to(rng.below(200_000)),
      choices: Effort.up_to(rng.below(50_000)),
      settling: Effort.up_to(rng.below(5000)),
    }

    found = morning.board().best_plan(morning.wanted(), edit budget)
    _ = morning.disturbance_of(found)
    if not budget.has_run_out() {
      expect found == best_by_trying_all(morning.board(), morning.wanted())
      finished += 1
    } else if found is not none {
      cut_short += 1
    }
  }

  expect finished >= 50 and cut_short >= 50
}

// Adds free and protected time outside the window and slot of each meeting that names its person.
fn Morning.add_useless_time(edit self, seed: Int) {
  var rng = random.new(seed)
  @calendars["stranger"] = Calendar.new([], [])
  for person, edit calendar in @calendars {
    var useful = List<Span>()
    for meeting in @meetings {
      if not meeting.request.required.any(seat => seat.admits(person)) { continue }
      useful.push(meeting.request.window)
      if meeting.booking is some(slot) { useful.push(slot.time) }
    }

    more = List.filled_by(40, _ => {
      start = at(-4) + rng.below(24 * 60) * 1m
      without([Span { start, end: start + rng.below(90) * 1m }], useful)
    })

    calendar =
      Calendar.new(calendar.free + more[..20].join([]), calendar.protected + more[20..].join([]))
  }
}

// Any work that it did cost could make a larger search reach its limit.
test "calendar time that no meeting could use changes no plan, and costs no work" (
  seed: Int,
  scale: Scale,
) {
  var morning = Morning(seed, scale)
  if seed % 2 == 0 { morning.start_moves(seed) } else { morning.start_rescues(seed) }
  var longer = copy morning
  longer.add_useless_time(seed)

  var budget = Budget {}, longer_budget = Budget {}
  expect longer.board().best_plan(longer.wanted(), edit longer_budget)
    == morning.board().best_plan(morning.wanted(), edit budget)
  expect longer_budget == budget
}
