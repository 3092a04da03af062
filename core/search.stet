// Ranks the times at which a meeting could be held. Nothing here changes anything.

part making_room

import ./calendar { Calendar }
import ./meeting { Meeting }
import ./policy { ValidPolicy }
import ./request { Seat }
import ./span { Span }

// All that a search looks at.
pub data Board {
  policy: ValidPolicy,
  calendars: read Map<Text, Calendar>,
  meetings: [Meeting],
  now: Moment,
}

pub data Proposal {
  time: Span,
  people: List<Text> = [],
  // How many seats a delegate fills.
  stand_ins: Int = 0,
  // The ids of the meetings that would have to move.
  displaces: List<Text> = [],
}

// One person's time, as it bears on one meeting.
data Agenda { person: Str, calendar: read Calendar, obstacles: List<Obstacle> }

data Obstacle { time: Span, remedy: Remedy = :immovable }

// `bump` takes the time from a lesser meeting's tentative hold.
type Remedy = immovable | bump | move(read Meeting)

// Those who could fill one seat, best first.
data Bench { seat: read Seat, agendas: List<Agenda> }

// Returns the open time that needs the fewest delegates, and of those the earliest. It keeps
// clear of `planned`, which are holds that are about to be placed.
pub fn Board.best_open(self, meeting: Meeting, planned: [Proposal] = []) -> Proposal? {
  benches = try @benches(meeting, planned)
  var best: Proposal? = none
  for time in @times_to_try(meeting, benches) {
    proposal = propose_open(benches, time) else continue
    if proposal.stand_ins == 0 { return proposal }
    if best is not some(other) or proposal.stand_ins < other.stand_ins { best = proposal }
  }

  best
}

// Returns the first person who could take this seat at this time.
pub fn Board.first_open(self, meeting: Meeting, seat: Seat, time: Span) -> Text? {
  bench = @bench(meeting, seat, [])
  agenda = try bench.agendas.first_where(agenda => agenda.is_open(time))
  agenda.person
}

// A time can only be better than the one a step before it if free time has begun or something has
// ended between them. So only those times are tried, and a wide window costs nothing.
fn Board.times_to_try(self, meeting: Meeting, benches: [Bench]) -> List<Span> {
  own_times = meeting.kept_times()
  var edges = own_times.map(time => time.end)
  edges.push(meeting.request.window.start)
  for bench in benches {
    for agenda in bench.agendas {
      for span in agenda.calendar.free { edges.push(span.start) }
      for span in agenda.calendar.protected { edges.push(span.end) }
      for obstacle in agenda.obstacles {
        // Starting with a meeting that moves may leave the time before it for that one to go to.
        if obstacle.remedy is :move(_) { edges.push(obstacle.time.start) }
        edges.push(obstacle.time.end)
      }
    }
  }

  edges.sort_by_int(edge => edge.micros())
  soonest = @now + @policy.notice
  var times = edges.filter_map(edge => meeting.request.first_time(max(edge, soonest), @policy.step))
  times.dedup()
  times.retain(time => not own_times.any(own => own.overlaps(time)))
  times
}

// Returns none until each required person's calendar is in. Without that wait, a delegate would be
// invited just because their calendar came first.
fn Board.benches(self, meeting: Meeting, planned: [Proposal]) -> List<Bench>? {
  if meeting.request.required.any(seat => not @calendars.has(seat.person)) { return none }
  meeting.request.required.map(seat => @bench(meeting, seat, planned))
}

fn Board.bench(self, meeting: Meeting, seat: Seat, planned: [Proposal]) -> Bench {
  var agendas = List<Agenda>()
  if @agenda(meeting, seat.person, planned) is some(agenda) { agendas.push(agenda) }
  for delegate in seat.delegates {
    if @agenda(meeting, delegate, planned) is some(agenda) { agendas.push(agenda) }
  }

  Bench { seat, agendas }
}

// Someone whose calendar hasn't been reported has no agenda, and so is never invited.
fn Board.agenda(self, meeting: Meeting, person: Str, planned: [Proposal]) -> Agenda? {
  calendar = try @calendars.get(person)
  var obstacles = List<Obstacle>()
  for refusal in meeting.refusals {
    if refusal.person == person { obstacles.push(Obstacle { time: refusal.time }) }
  }

  for proposal in planned {
    if proposal.people.has(person) { obstacles.push(Obstacle { time: proposal.time }) }
  }

  for other in @meetings {
    if other.request.id == meeting.request.id { continue }
    is_lesser = other.request.priority < meeting.request.priority
    if other.booking is some(booking) and booking.has_guest(person) {
      can_move = is_lesser and @can_still_move(other)
      obstacles.push(Obstacle {
        time: booking.time,
        remedy: if can_move { :move(other) } else { :immovable },
      })
    }

    // A booked meeting's hold makes room for another, which may be more important than this one.
    remedy: Remedy = if is_lesser and other.booking is none { :bump } else { :immovable }
    for hold in other.holds {
      if hold.has_guest(person) { obstacles.push(Obstacle { time: hold.time, remedy }) }
    }
  }

  Agenda { person, calendar, obstacles }
}

// People get as much notice of a move as of a new meeting.
fn Board.can_still_move(self, meeting: Meeting) -> Bool {
  meeting.booking is some(booking) and booking.time.start >= @now + @policy.notice
}

fn Agenda.is_open(self, time: Span) -> Bool {
  @calendar.allows(time) and not @obstacles.any(obstacle => obstacle.time.overlaps(time))
}

fn propose_open(benches: [Bench], time: Span) -> Proposal? {
  var proposal = Proposal { time }
  for bench in benches {
    agenda = try bench.agendas.first_where(agenda => agenda.is_open(time))
    proposal.fill(bench.seat, agenda.person)
  }

  proposal
}

fn Proposal.fill(edit self, seat: Seat, person: Str) {
  @people.push_unique(person)
  if person != seat.person { @stand_ins += 1 }
}
