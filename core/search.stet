// Ranks the times at which a meeting could be held. Nothing here changes anything.

import ./calendar { Calendar }
import ./meeting { Meeting }
import ./policy { ValidPolicy }
import ./request { Seat }
import ./span { Span }

// All that a search looks at.
pub data Board {
  policy: ValidPolicy,
  calendars: read Map<Text, Calendar>,
  meetings: [Meeting],
  now: Moment,
}

pub data Proposal {
  time: Span,
  people: List<Text> = [],
  // How many seats a delegate fills.
  stand_ins: Int = 0,
}

// One person's time, as it bears on one meeting.
data Agenda { person: Str, calendar: read Calendar, taken: List<Span> }

// Those who could fill one seat, best first.
data Bench { seat: read Seat, agendas: List<Agenda> }

// Returns the open time that needs the fewest delegates, and of those the earliest.
pub fn Board.best_open(self, meeting: Meeting) -> Proposal? {
  benches = meeting.request.required.map(seat => @bench(meeting, seat))
  var best: Proposal? = none
  for time in @times_to_try(meeting, benches) {
    proposal = propose(benches, time) else continue
    if proposal.stand_ins == 0 { return proposal }
    if best is not some(other) or proposal.stand_ins < other.stand_ins { best = proposal }
  }

  best
}

// Returns the first person who could take this seat at this time.
pub fn Board.first_open(self, meeting: Meeting, seat: Seat, time: Span) -> Text? {
  bench = @bench(meeting, seat)
  agenda = try bench.agendas.first_where(agenda => agenda.is_open(time))
  agenda.person
}

// A time can only be better than the one a step before it if free time has begun or something has
// ended between them. So only those times are tried, and a wide window costs nothing.
fn Board.times_to_try(self, meeting: Meeting, benches: [Bench]) -> List<Span> {
  own_times = meeting.times()
  var edges = own_times.map(time => time.end)
  edges.push(meeting.request.window.start)
  for bench in benches {
    for agenda in bench.agendas {
      for span in agenda.calendar.free { edges.push(span.start) }
      for span in agenda.calendar.protected { edges.push(span.end) }
      for span in agenda.taken { edges.push(span.end) }
    }
  }

  edges.sort_by_int(edge => edge.micros())
  soonest = @now + @policy.notice
  var times = edges.filter_map(edge => meeting.request.first_time(max(edge, soonest), @policy.step))
  times.dedup()
  times.retain(time => not own_times.any(own => own.overlaps(time)))
  times
}

fn Board.bench(self, meeting: Meeting, seat: Seat) -> Bench {
  var agendas = List<Agenda>()
  if @agenda(meeting, seat.person) is some(agenda) { agendas.push(agenda) }
  for delegate in seat.delegates {
    if @agenda(meeting, delegate) is some(agenda) { agendas.push(agenda) }
  }

  Bench { seat, agendas }
}

// Someone whose calendar hasn't been reported has no agenda, and so is never invited.
fn Board.agenda(self, meeting: Meeting, person: Str) -> Agenda? {
  calendar = try @calendars.get(person)
  var taken = List<Span>()
  for refusal in meeting.refusals {
    if refusal.person == person { taken.push(refusal.time) }
  }

  for other in @meetings {
    if other.booking is some(booking) and booking.has_guest(person) { taken.push(booking.time) }
    for hold in other.holds {
      if hold.has_guest(person) { taken.push(hold.time) }
    }
  }

  Agenda { person, calendar, taken }
}

fn Agenda.is_open(self, time: Span) -> Bool {
  @calendar.allows(time) and not @taken.any(span => span.overlaps(time))
}

fn propose(benches: [Bench], time: Span) -> Proposal? {
  var proposal = Proposal { time }
  for bench in benches {
    agenda = try bench.agendas.first_where(agenda => agenda.is_open(time))
    proposal.people.push_unique(agenda.person)
    if agenda.person != bench.seat.person { proposal.stand_ins += 1 }
  }

  proposal
}
