// The kit for every example: a negotiator, some people and a clock. core/samples.tests has the
// events.

import /core/hold { Instruction }
import /core/policy { Policy }
import /core/samples { booked, lines, wants, yes }
import /core/span { Span }
import /core/times { at, fri, hours, week }
import /negotiator { Availability, Event, Negotiator, Outcome }

// Most examples arrange Monday from 9:00 on the Friday before, which is one whole wait ahead.
pub const friday_before = fri + 9 - week

pub data Office {
  desk: Negotiator,
  now: Moment = at(friday_before),
  // These people accept each invitation at once. Nobody else answers, unless a test says so.
  eager: List<Text> = [],
  // Every invitation so far.
  invitations: List<Instruction> = [],
  // The time of each call that sent any reminder.
  reminded: List<Moment> = [],
}

// Five people are free, and then the events come. Anyone else, such as zoe, has no calendar.
pub fn Office.new(
  events: [Event] = [],
  policy: Policy = Policy {},
  now: Moment = at(friday_before),
  free: [Span] = [hours(9, 17)],
) -> Office {
  var office = Office { desk: Negotiator.new(policy), now }
  for person in ["ann", "bob", "cyd", "dee", "eve"] {
    expect office.hears(:availability(Availability { person, free })) == []
  }

  office.hears_all(events)
  office
}

// It's midnight as Monday begins, and meetings start on the hour.
pub fn hourly_office(max_holds: Int = 2, patience: Duration = 24h) -> Office {
  Office([], Policy { max_holds, step: 1h, patience }, at(0))
}

// The board, of priority 5, is booked at 10:00.
pub fn office_with_a_board(window: Span = hours(9, 17), seats: Str = "ann/dee/eve bob") -> Office {
  var office = Office()
  expect office.hears(booked("board", seats, 10, window, 5)) == []
  office
}

// The board, of priority 5, can only meet at 9:00. So a sync has been asked to move.
pub fn office_with_a_move(
  replies: [Event] = [],
  sync_until: Int = 17,
  sync_priority: Int = 1,
) -> Office {
  var office = Office([booked("sync", "ann cyd", 9, hours(9, sync_until), sync_priority)])
  expect office.hears(wants("board", "ann/zoe bob", hours(9, 10), 5))
    == ["invite board 9:00 ann bob #1 over sync", "invite sync 10:00 ann cyd #2 from 9:00"]
  for reply in replies { expect office.hears(reply) == [] }

  office
}

// It's Monday at 9:00, so the first holds begin long before a reminder is due.
pub fn office_for_two_weeks(events: [Event], policy: Policy = Policy {}) -> Office {
  Office(events, policy, at(9), two_weeks())
}

// Reports those two weeks as free, from this moment on.
pub fn works(person: Str, from: Moment = at(0)) -> Event {
  var free = two_weeks().filter(span => span.end > from)
  free[0].start = max(free[0].start, from)
  :availability(Availability { person, free })
}

// From 9:00 to 17:00 on each weekday.
fn two_weeks() -> List<Span> {
  [0, 1, 2, 3, 4, 7, 8, 9, 10, 11].map(day => hours(day * 24 + 9, day * 24 + 17))
}

// Also checks that a restart before the call would change nothing.
pub fn Office.report(edit self, event: Event) -> Outcome {
  var restarted = Negotiator.restore(@desk.snapshot())
  outcome = @desk.report(@now, event)
  expect restarted.report(@now, event) == outcome and restarted == @desk

  if outcome.instructions.any(each => each.action == :remind) { @reminded.push(@now) }
  for each in outcome.instructions.filter(each => each.action == :invite) {
    @invitations.push(each)
    if @eager.has(each.person) { _ = @desk.report(@now, yes(each.hold, each.person)) }
  }

  outcome
}

// Returns the instructions' lines, and then any like "expired chat" or "short board".
pub fn Office.hears(edit self, event: Event) -> List<Text> {
  Outcome { instructions, expired, short } = @report(event)
  lines(instructions) + expired.map(id => "expired {id}") + short.map(id => "short {id}")
}

pub fn Office.hears_all(edit self, events: [Event]) {
  for event in events { _ = @report(event) }
}

// Sets the clock, with no tick on the way. It stays there for the calls that follow.
pub fn Office.hears_at(edit self, now: Moment, event: Event = :tick) -> List<Text> {
  @now = now
  @hears(event)
}

// Ticks every five minutes, and the event comes in place of the last tick.
pub fn Office.waits_until(edit self, end: Moment, event: Event = :tick) -> List<Text> {
  while @now + 5m < end { _ = @hears_at(@now + 5m) }

  @hears_at(end, event)
}
