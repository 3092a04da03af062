// Runs crowded, random days through the library, with the stand-in service checking each outcome.

import random
import /negotiator { Availability, Event, Existing, Negotiator, Reply }
import ./policy { Policy }
import ./request { Request, Seat }
import ./service { Service }
import ./span { Span }
import ./times { at }

const people: List<Text> = ["ann", "bob", "cy", "dee", "eve"]

fn someone(edit rng: random.Rng) -> Text { people[rng.below(people.size)] }

// Starts on a half hour in the next ten hours, and lasts `shortest` half hours or up to `spread`
// more.
fn some_span(edit rng: random.Rng, now: Moment, shortest: Int, spread: Int) -> Span {
  start = now.round_down(30m) + rng.below(20) * 30m
  Span { start, end: start + (shortest + rng.below(spread + 1)) * 30m }
}

fn some_request(edit rng: random.Rng, id: Str, priority: Int, window: Span) -> Request {
  var required = List<Seat>()
  for _ in 0..=rng.below(3) {
    var seat = Seat { person: someone(edit rng) }
    while rng.below(4) == 0 { seat.delegates.push(someone(edit rng)) }

    required.push(seat)
  }

  Request { id, priority, length: (2 + rng.below(3)) * 20m, window, required }
}

// Any of these may be refused, and that has to change nothing.
fn some_event(edit rng: random.Rng, service: Service, turn: Int) -> Event {
  now = service.now
  unanswered = service.entries.filter(entry => not entry.is_accepted)
  match rng.below(20) {
    0..=2 => {
      gap = some_span(edit rng, now, 1, 2)
      free = [Span { start: at(0), end: gap.start }, Span { start: gap.end, end: at(1000) }]
      protected = [some_span(edit rng, now, 1, 1)]
      :availability(Availability { person: someone(edit rng), free, protected })
    }
    3..=4 => {
      window = some_span(edit rng, now, 2, 5)
      :request(some_request(edit rng, "new {turn}", rng.below(5), window))
    }
    5..=6 => {
      window = some_span(edit rng, now, 4, 30)
      request = some_request(edit rng, "old {turn}", rng.below(3), window)
      :existing(Existing { request, start: window.start + rng.below(3) * 20m })
    }
    7 if rng.choice(service.requests.keys()) is some(id) => :abandon(id)
    8 => :reply(Reply { hold: rng.below(turn + 1), person: someone(edit rng), answer: :accept })
    9..=10 if rng.choice(service.entries) is some(entry) =>
      :reply(Reply { hold: entry.hold, person: entry.person, answer: :decline })
    11..=18 if rng.choice(unanswered) is some(entry) =>
      :reply(Reply { hold: entry.hold, person: entry.person, answer: :accept })
    else => :tick
  }
}

// Returns how many people had a meeting moved.
fn run_day(seed: Int, do_guests_lapse: Bool) -> Int {
  var rng = random.new(seed)
  max_reminders = if do_guests_lapse { rng.below(3) } else { Int.max_value() }
  policy = Policy { max_holds: 1 + rng.below(3), notice: 30m, patience: 30m, max_reminders }
  var negotiator = Negotiator.new(policy), service = Service { policy, now: at(0) }
  for turn in 0..150 {
    service.now += rng.below(10) * 1m
    if turn % 50 == 49 { negotiator = Negotiator.restore(negotiator.snapshot()) }
    event = some_event(edit rng, service, turn)
    before = copy negotiator
    outcome = negotiator.report(service.now, event) catch _ {
      expect negotiator == before
      continue
    }

    service.follow(event, outcome)

    // The service isn't told which releases were for silence, so it can't tell what's open then.
    if not do_guests_lapse {
      for _, request in service.requests { expect service.missed_times(request) == [] }
    }

    // One call does all that's due.
    again = negotiator.report(service.now, :tick)
    expect again.instructions == [] and again.expired == []
  }

  service.moves
}

test "the rules hold all day" (seed: Int, do_guests_lapse: Bool) {
  set_time_limit(120s)
  _ = run_day(seed, do_guests_lapse)
}

test "those days are crowded enough for meetings to move" {
  var moves = 0
  for seed in 0..20 { moves += run_day(seed, seed % 2 == 0) }

  expect moves >= 10
}
