// Runs crowded, random days through the library, with the stand-in service checking each outcome.

import random
import /negotiator { Availability, Event, Existing, Negotiator, PriorityChange, Reply, Withdrawal }
import ./policy { Policy }
import ./request { Request, Seat }
import ./service { Ending, Service, WaitEnding }
import ./span { Span }
import ./times { at, hours }

const people: List<Text> = ["ann", "bob", "cy", "dee", "eve"]

fn someone(edit rng: random.Rng) -> Text { people[rng.below(people.size)] }

// Starts on a half hour in the next ten hours, and lasts `shortest` half hours or up to `spread`
// more.
fn some_span(edit rng: random.Rng, now: Moment, shortest: Int, spread: Int) -> Span {
  start = now.round_down(30m) + rng.below(20) * 30m
  Span { start, end: start + (shortest + rng.below(spread + 1)) * 30m }
}

fn some_request(edit rng: random.Rng, id: Str, priority: Int, window: Span) -> Request {
  var required = List<Seat>()
  for _ in 0..=rng.below(3) {
    var seat = Seat { person: someone(edit rng) }
    while rng.below(4) == 0 { seat.delegates.push(someone(edit rng)) }

    required.push(seat)
  }

  Request { id, priority, length: (2 + rng.below(3)) * 20m, window, required }
}

// Any of these may be refused, and that has to change nothing. Those who are `away` seldom answer.
fn some_event(edit rng: random.Rng, service: Service, turn: Int, away: [Text]) -> Event {
  now = service.now
  unanswered = service.entries.filter(entry => not entry.is_accepted and not away.has(entry.person))
  match rng.below(20) {
    0..=2 => {
      gap = some_span(edit rng, now, 1, 2)
      free = [Span { start: at(0), end: gap.start }, Span { start: gap.end, end: at(1000) }]
      protected = [some_span(edit rng, now, 1, 1)]
      :availability(Availability { person: someone(edit rng), free, protected })
    }
    3..=4 => {
      window = some_span(edit rng, now, 2, 5)
      :request(some_request(edit rng, "new {turn}", rng.below(5), window))
    }
    5..=6 => {
      window = some_span(edit rng, now, 4, 30)
      request = some_request(edit rng, "old {turn}", rng.below(3), window)
      :existing(Existing { request, start: window.start + rng.below(3) * 20m })
    }
    7 if rng.choice(service.requests.keys()) is some(id) => :abandon(id)
    8 => :reply(Reply { hold: rng.below(turn + 1), person: someone(edit rng), answer: :accept })
    9..=10 if rng.choice(service.entries) is some(entry) =>
      :reply(Reply { hold: entry.hold, person: entry.person, answer: :decline })
    11..=18 if rng.choice(unanswered) is some(entry) =>
      :reply(Reply { hold: entry.hold, person: entry.person, answer: :accept })
    else => :tick
  }
}

// Protects most of the hours ahead, apart from those that are booked. So one report takes some open
// times away, and opens others.
fn some_upheaval(edit rng: random.Rng, service: Service) -> Event {
  person = someone(edit rng)
  var protected = List<Span>()
  for hour in 0..30 {
    start = service.now.round_down(1h) + hour * 1h
    time = Span { start, end: start + 1h }
    is_booked = service.entries.any(entry => {
      entry.is_firm and entry.person == person and entry.time.overlaps(time)
    })

    if not is_booked and rng.below(5) < 3 { protected.push(time) }
  }

  :availability(Availability { person, free: [hours(0, 1000)], protected })
}

// Keeps many moves under way, and many requests waiting.
fn some_hectic_event(edit rng: random.Rng, service: Service, turn: Int) -> Event {
  start = service.now.round_down(1h) + (2 + rng.below(6)) * 1h
  match rng.below(10) {
    0..=3 => some_upheaval(edit rng, service)
    4..=5 => {
      request = some_request(edit rng, "old {turn}", 0, Span { start, end: start + 24h })
      :existing(Existing { request, start })
    }
    6..=7 => {
      window = Span { start, end: start + (2 + rng.below(3)) * 1h }
      :request(some_request(edit rng, "new {turn}", 1 + rng.below(4), window))
    }
    else => some_event(edit rng, service, turn, [])
  }
}

// Windows start at once, and some requests can only have a booked meeting's slot.
fn some_sleepy_event(edit rng: random.Rng, service: Service, turn: Int) -> Event {
  start = service.now.round_down(30m)
  window = Span { start, end: start + 8h }
  match rng.below(20) {
    0 => :request(some_request(edit rng, "new {turn}", rng.below(3), window))
    1 => {
      request = some_request(edit rng, "old {turn}", 0, window)
      :existing(Existing { request, start: start + 6h })
    }
    2 if rng.choice(service.entries.filter(entry => entry.is_firm)) is some(slot) => {
      first = slot.time.start.round_down(30m)
      request = some_request(edit rng, "new {turn}", 5, Span { start: first, end: first + 80m })
      :request(Request { ..request, required: [Seat { person: slot.person }] })
    }
    3..=9 => some_event(edit rng, service, turn, [])
    else => :tick
  }
}

// Books a meeting that has many delegates, or has someone leave one. Those who are only invited may
// try to leave too.
fn some_fickle_event(edit rng: random.Rng, service: Service, turn: Int) -> Event {
  if rng.below(3) > 0 and rng.choice(service.entries) is some(entry) {
    return :withdraw(Withdrawal { meeting: entry.meeting, person: entry.person })
  }

  window = some_span(edit rng, service.now + 2h, 4, 6)
  var request = some_request(edit rng, "old {turn}", rng.below(5), window)
  for edit seat in request.required {
    while rng.below(2) == 0 { seat.delegates.push(someone(edit rng)) }
  }

  :existing(Existing { request, start: window.start + rng.below(3) * 20m })
}

// Mostly names a meeting that has a hold, since that may be part of a move.
fn some_priority_change(edit rng: random.Rng, service: Service) -> Event {
  holding = service.entries.filter(entry => not entry.is_firm).map(entry => entry.meeting)
  ids = holding + service.reported + ["nothing"]
  :reprioritize(PriorityChange { meeting: ids[rng.below(ids.size)], priority: rng.below(7) - 1 })
}

// Nobody lapses on a lenient day or a hectic one, and on a quiet one some people are away. On
// a sleepy one, holds often begin before anyone answers.
type Day = lenient | strict | quiet | hectic | sleepy

// Returns the service as it is at the end of the day.
fn run_day(
  seed: Int,
  day: Day,
  has_withdrawals: Bool = false,
  has_new_priorities: Bool = false,
  notice: Duration = 30m,
) -> Service {
  var rng = random.new(seed)
  max_reminders = if day is :lenient | :hectic { Int.max_value() } else { rng.below(3) }
  patience = if day is :quiet | :sleepy { (10 + rng.below(60)) * 1m } else { 30m }
  policy = Policy { max_holds: 1 + rng.below(3), notice, patience, max_reminders }
  var negotiator = Negotiator.new(policy), service = Service { policy, now: at(0) }
  away = people[..if day == :quiet { 1 + rng.below(3) } else { 0 }]
  for turn in 0..150 {
    service.now += rng.below(10) * 1m
    if turn % 50 == 49 { negotiator = Negotiator.restore(negotiator.snapshot()) }
    event = if has_withdrawals and rng.below(4) == 0 {
      some_fickle_event(edit rng, service, turn)
    } else if has_new_priorities and rng.below(5) == 0 {
      some_priority_change(edit rng, service)
    } else if day == :sleepy {
      some_sleepy_event(edit rng, service, turn)
    } else if day == :hectic {
      some_hectic_event(edit rng, service, turn)
    } else {
      some_event(edit rng, service, turn, away)
    }

    before = copy negotiator
    outcome = negotiator.report(service.now, event) catch _ {
      expect negotiator == before
      continue
    }

    if event is :reprioritize(change)
        and change.priority == service.requests[change.meeting].priority {
      var ticked = copy before
      expect ticked.report(service.now, :tick) == outcome and ticked == negotiator
    }

    service.follow(event, outcome)
    for _, request in service.requests { expect service.missed_times(request) == [] }

    // One call does all that's due.
    again = negotiator.report(service.now, :tick)
    expect again.instructions == [] and again.expired == []
  }

  service
}

test "the rules hold all day" (seed: Int, day: Day) {
  set_time_limit(120s)
  _ = run_day(seed, day)
}

test "those days are crowded enough for meetings to move" {
  var moves = 0
  for seed in 0..20 {
    moves += run_day(seed, if seed % 2 == 0 { :strict } else { :lenient }).tally.moves
  }

  expect moves >= 10
}

test "the quiet ones are quiet enough for guests to lapse" {
  expect List.filled_by(20, seed => run_day(seed, :quiet).tally.lapses).sum() >= 100
}

test "the rules hold on fixed hectic days" {
  set_time_limit(120s)
  _ = run_day(each(0..30), :hectic)
}

test "they hold on the rare days that once failed" {
  _ = run_day(each(464, 688, 2886, 3464, 3823), :hectic)
}

test "the rules hold on days when people withdraw" (seed: Int, day: Day) {
  set_time_limit(120s)
  _ = run_day(seed, day, has_withdrawals: true)
}

test "on those days, rescues end in every way" {
  set_time_limit(120s)
  var endings = List<Ending>()
  for seed in 0..60 {
    endings += run_day(seed, Day.all[seed % 4], has_withdrawals: true).tally.endings
  }

  for ending in Ending.all { expect endings.count(each => each == ending) >= 3 }
}

test "they hold on rare days when a rescue's own release opens a time" {
  (seed, day) =
    each((3, Day.strict), (41, :hectic), (647, :strict), (1502, :quiet), (2779, :hectic))
  _ = run_day(seed, day, has_withdrawals: true)
}

test "the rules hold on days when priorities change" (seed: Int, day: Day, has_withdrawals: Bool) {
  set_time_limit(120s)
  _ = run_day(seed, day, has_withdrawals, has_new_priorities: true)
}

test "on those days, holds have to give way to meetings that they were displacing" {
  set_time_limit(120s)
  days = List.filled_by(40, seed => run_day(seed, Day.all[seed % 4], has_new_priorities: true))
  expect days.sum(day => day.tally.outranked) >= 30
}

test "on quiet days with withdrawals, some who ignored a move are forgiven" {
  set_time_limit(120s)
  expect List
      .filled_by(60, seed => run_day(seed, :quiet, has_withdrawals: true).tally.forgiven)
      .sum()
    >= 10
}

// About one call in thirty comes just as a time begins.
test "the rules hold on days with zero notice" (seed: Int, day: Day, has_withdrawals: Bool) {
  set_time_limit(120s)
  _ = run_day(seed, day, has_withdrawals, notice: 0s)
}

test "on sleepy days, waits that outlast a hold end in every way" {
  set_time_limit(120s)
  var endings = List<WaitEnding>()
  for seed in 0..120 {
    endings += run_day(seed, :sleepy, has_withdrawals: seed % 2 == 0, notice: 5m).tally.wait_endings
  }

  for ending in WaitEnding.all { expect endings.count(each => each == ending) >= 10 }
}
