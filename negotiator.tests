import random
import ./core/samples { ask, booked, free, no, said, wants, yes }
import ./core/times { at, hours }
import ./tests/office { Office }

// Everyone is free from 9 to 17.
fn office(max_holds: Int = 2, patience: Duration = 24h) -> Negotiator {
  var negotiator = Negotiator.new(Policy { max_holds, step: 1h, patience })
  for person in ["ann", "bob", "cy", "dee", "eve"] {
    expect negotiator.hears(free(person, hours(9, 17))) == ""
  }

  negotiator
}

fn Negotiator.hears(edit self, event: Event, hour: Int = 0) -> Text {
  said(@report(at(hour), event).instructions)
}

test "the first time that everyone accepts is confirmed, and the other is released" {
  var desk = office()
  expect desk.hears(wants("board", "ann bob")) == "invite board 9 ann bob; invite board 10 ann bob"
  expect desk.hears(yes(1, "ann")) == ""
  expect desk.hears(yes(2, "bob")) == ""
  expect desk.hears(yes(2, "ann")) == "confirm board 10 ann bob; release board 9 ann bob"

  expect desk.hears(yes(2, "ann")) == ""
  expect desk.hears(no(2, "ann")) fails :already_confirmed
  expect desk.hears(yes(1, "bob")) fails :not_invited
  expect desk.hears(:abandon("board")) == "release board 10 ann bob"
}

test "a declined time makes way for the next, even if it was accepted first" {
  var desk = office()
  _ = desk.hears(wants("board", "ann bob"))
  _ = desk.hears(yes(1, "ann"))
  expect desk.hears(no(1, "ann")) == "release board 9 ann bob; invite board 11 ann bob"
  expect desk.hears(:abandon("board")) == "release board 10 ann bob; release board 11 ann bob"
}

test "delegates are asked in turn for the same time, and the others' answers stand" {
  var desk = office(1)
  _ = desk.hears(wants("board", "ann/cy/dee/eve bob"))
  _ = desk.hears(free("cy", hours(9, 17), [hours(9, 10)]))
  _ = desk.hears(yes(1, "bob"))
  expect desk.hears(no(1, "ann")) == "release board 9 ann; invite board 9 dee"
  expect desk.hears(no(1, "dee")) == "release board 9 dee; invite board 9 eve"
  expect desk.hears(yes(1, "eve")) == "confirm board 9 bob eve"
}

test "a delegate gets as much notice as anyone else" {
  var desk = office(1)
  expect desk.hears(wants("board", "ann/dee/eve bob")) == "invite board 9 ann bob"
  expect desk.hears(no(1, "ann"), 8) == "release board 9 ann; invite board 9 dee"
  expect said(desk.report(at(8) + 1us, no(1, "dee")).instructions)
    == "release board 9 dee bob; invite board 10 ann bob"
}

test "a delegate who has accepted for one person doesn't cut short the wait for another" {
  var desk = office(1)
  _ = desk.hears(free("ann", hours(0, 0)))
  expect desk.hears(wants("board", "ann/dee bob/dee")) == "invite board 9 dee bob"
  expect desk.hears(yes(1, "dee")) == ""
  expect desk.hears(no(1, "bob")) == "release board 9 bob; confirm board 9 dee"
}

test "nobody more is asked if someone on the hold is approved for the empty seat" {
  var desk = office(1)
  expect desk.hears(wants("board", "ann/cy/bob bob")) == "invite board 9 ann bob"
  expect desk.hears(no(1, "ann")) == "release board 9 ann"
  expect desk.hears(yes(1, "bob")) == "confirm board 9 bob"
}

test "whoever hasn't answered is reminded twice, and then counts as having declined" {
  var desk = office(1, patience: 2h)
  _ = desk.hears(wants("board", "ann/dee bob cy"))
  expect desk.hears(yes(1, "bob"), 1) == ""
  expect desk.hears(:tick, 2) == "remind board 9 ann cy"
  expect desk.hears(:tick, 3) == ""
  expect desk.hears(yes(1, "cy"), 4) == "remind board 9 ann"
  expect desk.hears(:tick, 6) == "release board 9 ann; invite board 9 dee"
  expect desk.hears(yes(1, "ann"), 6) fails :not_invited
  expect desk.hears(yes(1, "dee"), 6) == "confirm board 9 bob cy dee"
}

test "a long gap between calls costs nobody their reminders" {
  var desk = office(1, patience: 1h)
  _ = desk.hears(wants("board", "ann", hours(15, 17)))
  expect desk.hears(:tick, 10) == "remind board 15 ann"
  expect desk.hears(:tick, 10) == ""
  expect desk.hears(:tick, 3) == ""  // The clock may even go back.
  expect desk.hears(:tick, 12) == "remind board 15 ann"
  expect desk.hears(:tick, 13) == "release board 15 ann; invite board 16 ann"
}

test "nothing is offered until each required person's calendar is in" {
  var desk = office(1)
  expect desk.hears(wants("board", "zoe/dee ann")) == ""
  expect desk.hears(free("zoe", hours(9, 17), [hours(9, 12)])) == "invite board 12 zoe ann"
}

test "a hold is released when its time becomes protected or busy" (is_protected: Bool) {
  var desk = office(1)
  _ = desk.hears(wants("board", "ann bob"))
  _ = desk.hears(yes(1, "ann"))
  news = if is_protected {
    free("ann", hours(9, 17), [hours(9, 10)])
  } else {
    free("ann", hours(10, 17))
  }

  expect desk.hears(news) == "release board 9 ann bob; invite board 10 ann bob"
}

test "an existing meeting is worked around, and a hold gives way to one that's reported late" {
  var desk = office(1)
  expect desk.hears(booked("sync", "ann cy", 9)) == ""
  expect desk.hears(booked("clash", "ann", 9)) == ""
  expect desk.hears(wants("board", "ann bob")) == "invite board 10 ann bob"
  expect desk.hears(booked("lunch", "cy", 10)) == ""
  expect desk.hears(booked("call", "bob", 10))
    == "release board 10 bob ann; invite board 11 ann bob"

  expect desk.hears(booked("sync", "bob", 15)) fails :duplicate_meeting
  expect desk.hears(yes(0, "ann")) fails :not_invited
  expect desk.hears(:abandon("sync")) == "release sync 9 ann cy"
}

test "the more important meeting has first pick of new time, and then the one that asked first" {
  var desk = office(1)
  _ = desk.hears(wants("first", "zoe"))
  _ = desk.hears(wants("second", "zoe"))
  _ = desk.hears(wants("urgent", "zoe", priority: 2))
  expect desk.hears(free("zoe", hours(9, 11))) == "invite urgent 9 zoe; invite first 10 zoe"
}

test "an acceptance that comes after the start is too late, and the meeting then expires" {
  var desk = office()
  _ = desk.hears(wants("board", "ann", hours(9, 11)))
  expect desk.hears(yes(1, "ann"), 9) == "release board 9 ann"

  outcome = desk.report(at(10), :tick)
  expect said(outcome.instructions) == "release board 10 ann" and outcome.expired == ["board"]
  expect desk.hears(:abandon("board"), 10) fails :unknown_meeting
}

test "a meeting that's over is forgotten without a word" {
  var desk = office(1)
  _ = desk.hears(wants("board", "ann"))
  _ = desk.hears(yes(1, "ann"))
  expect desk.report(at(10), :tick) == Outcome { instructions: [], expired: [], short: [] }
  expect desk.hears(wants("board", "ann"), 10) == "invite board 11 ann"
}

test "a meeting that's over keeps its id until a call succeeds" {
  var desk = office(1)
  _ = desk.hears(wants("board", "ann"))
  _ = desk.hears(yes(1, "ann"))
  expect desk.hears(wants("board", "ann"), 10) fails :duplicate_meeting
  expect desk.hears(:tick, 10) == ""
  expect desk.hears(wants("board", "ann"), 10) == "invite board 11 ann"
}

test "bad reports are refused" {
  var desk = office()
  _ = desk.hears(wants("board", "ann/dee"))
  expect desk.hears(wants("board", "bob")) fails :duplicate_meeting
  expect desk.hears(wants("nobody", "")) fails :invalid_request
  expect desk.hears(wants("no room", "bob", hours(9, 9))) fails :invalid_request
  expect desk.hears(:request(Request {
    ..ask("instant", "bob", hours(9, 17)),
    length: 0s,
  })) fails :invalid_request

  expect desk.hears(free("ann", hours(17, 9))) fails :invalid_span
  expect desk.hears(free("ann", hours(9, 17), [hours(13, 12)])) fails :invalid_span
  expect desk.hears(yes(1, each("bob", "dee"))) fails :not_invited
}

test "a policy that can't work is refused" {
  policy = each(
    Policy { max_holds: 0 },
    Policy { step: 0s },
    Policy { notice: -1s },
    Policy { patience: 0s },
    Policy { max_reminders: -1 },
  )

  expect Negotiator.new(policy) fails :invalid_policy
}

// The board can only meet at 9, when ann has a lesser meeting with cy.
fn office_with_a_move() -> Negotiator {
  var desk = office()
  _ = desk.hears(booked("sync", "ann cy", 9, hours(9, 12)))
  invitations = desk.report(at(0), wants("board", "ann/zoe bob", hours(9, 10), 2)).instructions
  expect said(invitations) == "invite board 9 ann bob; invite sync 10 ann cy"
  expect invitations[0].displaces == ["sync"] and invitations[0].moves_from is none
  expect invitations[2].displaces == [] and invitations[2].moves_from == hours(9, 10)
  desk
}

test "a meeting keeps its slot until both times are agreed, whoever answers last" {
  var desk = office_with_a_move()
  var replies: List<Event> = [yes(1, "ann"), yes(1, "bob"), yes(2, "ann"), yes(2, "cy")]
  last = replies.remove(each(0..4))
  for reply in replies { expect desk.hears(reply) == "" }

  expect desk.hears(last)
    == "confirm sync 10 ann cy; release sync 9 ann cy; confirm board 9 ann bob"
}

test "a meeting that declines every new time stays where it is" {
  var desk = office_with_a_move()
  expect desk.hears(no(2, "cy")) == "release sync 10 cy ann; invite sync 11 ann cy"
  expect desk.hears(no(3, "cy")) == "release sync 11 cy ann; release board 9 ann bob"
  expect desk.hears(:tick) == ""
  expect desk.hears(:abandon("sync")) == "release sync 9 ann cy; invite board 9 ann bob"
}

test "an agreed move is called off once it's no longer needed" {
  var desk = office_with_a_move()
  _ = desk.hears(yes(2, "ann"))
  _ = desk.hears(yes(2, "cy"))
  (event, first, last) = each(
    (Event.abandon("board"), "release board 9 ann bob", ""),
    (no(1, "bob"), "release board 9 bob ann", ""),
    (free("zoe", hours(9, 10)), "release board 9 ann bob", "; invite board 9 zoe bob"),
  )

  expect desk.hears(event) == "{first}; release sync 10 ann cy{last}"
}

test "a meeting that's abandoned is no longer waited for" {
  var desk = office_with_a_move()
  _ = desk.hears(yes(1, "ann"))
  _ = desk.hears(yes(1, "bob"))
  expect desk.hears(:abandon("sync"))
    == "release sync 10 ann cy; release sync 9 ann cy; confirm board 9 ann bob"
}

test "a confirmation only says that it displaces the meetings that move for it" {
  var desk = office()
  _ = desk.hears(booked("chat", "ann", 9))
  _ = desk.hears(booked("sync", "bob", 9))
  _ = desk.hears(free("dee", hours(10, 17)))
  expect desk.hears(wants("board", "ann bob/dee cy/dee", hours(9, 10), 2))
    == "invite board 9 ann bob cy; invite chat 10 ann; invite sync 10 bob"
  _ = desk.hears(free("dee", hours(9, 17)))
  for reply in [no(1, "cy"), yes(1, "ann"), yes(1, "dee"), yes(2, "ann")] { _ = desk.hears(reply) }

  told = desk.report(at(0), no(1, "bob")).instructions
  expect said(told)
    == "release board 9 bob; confirm chat 10 ann; release chat 9 ann; confirm board 9 ann dee; release sync 10 bob"
  expect told[3].displaces == ["chat"] and told[4].displaces == ["chat"]
}

test "an open time ends a request to move" {
  var desk = office(1)
  _ = desk.hears(free("bob", hours(9, 10)))
  _ = desk.hears(booked("sync", "ann", 9))
  expect desk.hears(wants("board", "ann bob", priority: 2))
    == "invite board 9 ann bob; invite sync 10 ann"
  expect desk.hears(free("bob", hours(9, 17)))
    == "release board 9 ann bob; release sync 10 ann; invite board 11 ann bob"
}

test "nothing moves to a time at which the meeting that asked could meet itself" {
  var desk = office(1)
  _ = desk.hears(booked("sync", "ann", 9))
  expect desk.hears(wants("peer", "bob", hours(10, 11), 2)) == "invite peer 10 bob"
  expect desk.hears(wants("board", "ann bob", hours(9, 11), 2))
    == "invite board 9 ann bob; invite sync 10 ann"
  expect desk.hears(no(1, "bob"))
    == "release peer 10 bob; release board 9 ann bob; release sync 10 ann; invite board 10 ann bob"
}

test "a move keeps its new time if another meeting is waiting for it too" {
  var desk = office(1)
  _ = desk.hears(free("bob", hours(9, 10)))
  _ = desk.hears(booked("sync", "ann cy", 9))
  expect desk.hears(wants("board", "ann bob", priority: 3))
    == "invite board 9 ann bob; invite sync 10 ann cy"
  expect desk.hears(wants("review", "cy", hours(9, 10), 2)) == "invite review 9 cy"
  expect desk.hears(free("bob", hours(9, 11))) == ""
  expect desk.hears(:abandon("review"))
    == "release review 9 cy; release board 9 ann bob; release sync 10 ann cy; invite board 10 ann bob"
}

test "a meeting takes its move's new time in the very call in which a lesser one stops waiting" {
  var desk = office(1)
  for event in [
    free("bob", hours(9, 10)),
    booked("sync", "ann cy", 9),
    wants("board", "ann bob", priority: 3),
    wants("review", "cy/zoe", hours(9, 10), 2),
    free("bob", hours(9, 11)),
  ] {
    _ = desk.hears(event)
  }

  expect desk.hears(free("zoe", hours(9, 10))).ends_with("invite board 10 ann bob")
}

test "a move that loses its time doesn't take one that has opened for the more important meeting" {
  var desk = office(1)
  _ = desk.hears(free("ann", hours(9, 13), [hours(10, 12)]))
  _ = desk.hears(booked("sync", "ann", 9))
  expect desk.hears(wants("board", "ann", hours(9, 12), 2))
    == "invite board 9 ann; invite sync 12 ann"
  expect desk.hears(free("ann", hours(9, 11)))
    == "release sync 12 ann; release board 9 ann; invite board 10 ann"
}

test "a move that loses its time doesn't pick before a more important request" {
  var desk = office(1)
  _ = desk.hears(free("ann", hours(9, 13), [hours(10, 12)]))
  _ = desk.hears(booked("sync", "ann", 9))
  expect desk.hears(wants("crisis", "ann", hours(10, 11), 3)) == ""
  expect desk.hears(wants("board", "ann", hours(9, 10), 2))
    == "invite board 9 ann; invite sync 12 ann"
  expect desk.hears(free("ann", hours(9, 14), [hours(11, 13)]))
    == "release sync 12 ann; invite crisis 10 ann; invite sync 13 ann"
}

test "a move that two meetings wait for doesn't take the more important one's open time" {
  var desk = office(1)
  _ = desk.hears(free("ann", hours(9, 13), [hours(10, 12)]))
  _ = desk.hears(booked("sync", "ann bob", 9))
  expect desk.hears(wants("crisis", "ann", hours(9, 11), 3))
    == "invite crisis 9 ann; invite sync 12 ann bob"
  expect desk.hears(wants("board", "bob", hours(9, 10), 2)) == "invite board 9 bob"
  expect desk.hears(free("ann", hours(9, 14), [hours(11, 13)]))
    == "release sync 12 ann bob; release crisis 9 ann; invite crisis 10 ann; invite sync 13 ann bob"
}

test "a hold whose move has nowhere left to go falls before any meeting picks" {
  var desk = office(1)
  _ = desk.hears(free("ann", hours(9, 13)))
  _ = desk.hears(booked("first", "ann", 9, hours(9, 13)))
  _ = desk.hears(booked("second", "ann", 10, hours(9, 13)))

  // The peer picks before the board, but can't take its moves' times.
  expect desk.hears(wants("peer", "ann zoe", hours(11, 17), 2)) == ""
  expect desk.hears(:request(Request { ..ask("board", "ann", hours(9, 11), 2), length: 2h }))
    == "invite board 9 ann; invite first 11 ann; invite second 12 ann"
  expect desk.hears(free("zoe", hours(9, 17))) == ""
  expect desk.hears(free("ann", hours(9, 14), [hours(12, 13)]))
    == "release second 12 ann; release board 9 ann; release first 11 ann; invite peer 11 ann zoe"
}

test "a meeting isn't asked to move if it's as important, has nowhere to go or is about to start" {
  var desk = office()
  (existing, hour) = each(
    (booked("sync", "ann", 9, priority: 2), 0),
    (booked("sync", "ann", 9, hours(9, 10)), 0),
    (
      :existing(Existing {
        request: Request { ..ask("sync", "ann", hours(8, 17)), length: 2h },
        start: at(8),
      }),
      8,
    ),
  )

  _ = desk.hears(existing)
  expect desk.hears(wants("board", "ann", hours(9, 10), 2), hour) == ""
}

test "a meeting that has begun isn't moved by a late acceptance" {
  var desk = office()
  long = Request { ..ask("sync", "ann", hours(9, 17)), length: 2h }
  _ = desk.hears(:existing(Existing { request: long, start: at(9) }))
  expect desk.hears(wants("board", "ann", hours(10, 11), 2))
    == "invite board 10 ann; invite sync 11 ann"
  _ = desk.hears(yes(1, "ann"))
  expect desk.hears(yes(2, "ann"), 9) == "release sync 11 ann; release board 10 ann"
}

test "the least important meeting is asked first, and the next if that one is silent" {
  var desk = office(patience: 1h)
  _ = desk.hears(booked("review", "ann bob", 9, priority: 2))
  _ = desk.hears(booked("sync", "ann cy", 10))
  expect desk.hears(wants("board", "ann", hours(9, 11), 3))
    == "invite board 10 ann; invite sync 11 ann cy"
  _ = desk.hears(yes(1, "ann"))
  _ = desk.hears(yes(2, "ann"))
  for hour in 1..=2 { expect desk.hears(:tick, hour) == "remind sync 11 cy" }

  expect desk.hears(:tick, 3)
    == "release sync 11 cy ann; release board 10 ann; invite board 9 ann; invite review 11 ann bob"
}

test "two meetings aren't sent to the same new time" {
  var desk = office()
  _ = desk.hears(booked("first", "ann", 9, hours(9, 13)))
  _ = desk.hears(booked("second", "ann", 10, hours(9, 12)))
  _ = desk.hears(free("ann", hours(9, 12)))
  expect desk.hears(:request(Request { ..ask("board", "ann", hours(9, 11), 2), length: 2h })) == ""
  expect desk.hears(free("ann", hours(9, 13)))
    == "invite board 9 ann; invite second 11 ann; invite first 12 ann"
}

test "moves that lose their times together pick again by their windows' ends" {
  var desk = office()
  _ = desk.hears(booked("first", "ann", 9))
  _ = desk.hears(booked("second", "ann", 10, hours(9, 15)))
  _ = desk.hears(free("ann", hours(9, 15), [hours(11, 13)]))
  expect desk.hears(:request(Request { ..ask("board", "ann", hours(9, 11), 2), length: 2h }))
    == "invite board 9 ann; invite second 13 ann; invite first 14 ann"
  expect desk.hears(free("ann", hours(9, 17), [hours(12, 16)]))
    == "release first 14 ann; release second 13 ann; invite second 11 ann; invite first 16 ann"
}

// The board needs all of ann's morning, and her meetings then have only these hours to go to.
fn full_morning(window_ends: [Int], open: [Int]) -> (Negotiator, List<Instruction>) {
  var desk = office()
  for place, end in window_ends {
    _ = desk.hears(booked("sync {place}", "ann", 9 + place, hours(9, end)))
  }

  _ = desk.hears(free_for_the_morning_and(open))
  board = Request { ..ask("board", "ann", hours(9, 13), 2), length: 4h }
  invitations = desk.report(at(0), :request(board)).instructions
  (desk, invitations)
}

fn free_for_the_morning_and(open: [Int]) -> Event {
  spans = [hours(9, 13)] + open.map(hour => hours(hour, hour + 1))
  :availability(Availability { person: "ann", free: spans })
}

test "moves that lose their times get those of a fresh plan, and the hold stands" (seed: Int) {
  var rng = random.new(seed)
  window_ends = List.filled_by(4, _ => 17 + rng.below(12))
  open = List.filled_by(6, _ => 17 + rng.below(12))
  (_, fresh) = full_morning(window_ends, open)

  (waiting, _) = full_morning(window_ends, [13, 14, 15, 16])
  var desk = waiting
  told = desk.report(at(0), free_for_the_morning_and(open)).instructions
  expect said(told.filter(each => each.action == :invite))
    == said(fresh.filter(each => each.meeting != "board"))
  expect told.any(each => each.meeting == "board") == fresh.is_empty()
}

test "a lesser meeting isn't invited to a time that the very next call would take from it" {
  var desk = office(1)
  _ = desk.hears(free("ann", hours(9, 13)))
  _ = desk.hears(free("cy", hours(10, 12)))
  _ = desk.hears(booked("first", "ann", 9))
  _ = desk.hears(booked("second", "ann cy", 10))

  // The first would take 11, which is all that the second has. But the chat sends the second there.
  expect desk.hears(:request(Request { ..ask("board", "ann", hours(9, 11), 3), length: 2h })) == ""
  expect desk.hears(wants("chat", "ann", hours(10, 11), 2))
    == "invite second 11 ann cy; invite board 9 ann; invite first 12 ann"
  expect desk.hears(:tick) == ""
}

test "a delegate's meeting is moved if the required person's has nowhere to go" {
  var desk = office()
  _ = desk.hears(booked("fixed", "ann", 9, hours(9, 10)))
  _ = desk.hears(booked("sync", "dee", 9))
  expect desk.hears(wants("board", "ann/dee", hours(9, 10), 2))
    == "invite board 9 dee; invite sync 10 dee"
}

test "a lesser meeting's hold is bumped before a booking is moved" {
  var desk = office(1)
  _ = desk.hears(booked("sync", "ann", 9))
  expect desk.hears(wants("chat", "ann cy")) == "invite chat 10 ann cy"
  expect desk.hears(wants("peer", "ann", hours(10, 11))) == ""
  expect desk.hears(wants("board", "ann", hours(9, 11), 2))
    == "release chat 10 ann cy; invite board 10 ann; invite chat 11 ann cy"
}

test "a more important meeting takes over a move that's under way" {
  var desk = office_with_a_move()
  _ = desk.hears(yes(2, "ann"))
  _ = desk.hears(yes(2, "cy"))
  expect desk.hears(wants("crisis", "ann", hours(9, 10), 3))
    == "release board 9 ann bob; invite crisis 9 ann"
  expect desk.hears(yes(3, "ann"))
    == "confirm sync 10 ann cy; release sync 9 ann cy; confirm crisis 9 ann"
}

test "a delegate isn't invited to a hold that falls in the same call" {
  var desk = office()
  _ = desk.hears(booked("sync", "ann/dee", 9))
  expect desk.hears(wants("board", "ann", hours(9, 10), 2))
    == "invite board 9 ann; invite sync 10 ann"
  expect desk.hears(free("ann", hours(12, 17))) == "release sync 10 ann; release board 9 ann"
}

// In these tests the hours are Thursday's, and each event comes on the Monday before, at 9.
const monday = 9 - 3 * 24

fn thursday_with(events: [Event]) -> Negotiator {
  var desk = Negotiator.new(Policy {})
  for person in ["ann", "bob", "cyd", "dee"] { _ = desk.hears(free(person, hours(9, 17)), monday) }
  for event in events { _ = desk.hears(event, monday) }

  desk
}

// Also checks what `said` leaves out: the minutes, and which meetings the board displaces.
fn Negotiator.asks_for_board(edit self, displaced: [Text], until: Int = 11) -> Text {
  outcome = @report(at(monday), wants("board", "ann bob/dee", hours(10, until), 5))
  for told in outcome.instructions {
    expect told.time.start == told.time.start.round_down(1h)
    if told.meeting == "board" { expect told.displaces == displaced }
  }

  said(outcome.instructions)
}

test "someone who is freed by a move comes in person, and their delegate is still there to ask" {
  var desk = thursday_with([booked("sync", "ann bob", 10)])
  expect desk.asks_for_board(["sync"]) == "invite board 10 ann bob; invite sync 9 ann bob"
  expect desk.hears(no(1, "bob"), monday) == "release board 10 bob; invite board 10 dee"

  for reply in [yes(1, "ann"), yes(1, "dee"), yes(2, "ann")] {
    expect desk.hears(reply, monday) == ""
  }

  expect desk.hears(yes(2, "bob"), monday)
    == "confirm sync 9 ann bob; release sync 10 ann bob; confirm board 10 ann dee"
}

test "a delegate who is freed by a move saves a second one" {
  var desk = thursday_with([booked("sync", "ann dee", 10), booked("chat", "bob", 10)])
  expect desk.asks_for_board(["sync"]) == "invite board 10 ann dee; invite sync 9 ann dee"
}

test "a delegate comes if that moves a less important meeting" {
  var desk = thursday_with([booked("budget", "bob", 10, priority: 4), booked("chat", "dee", 10)])
  expect desk.asks_for_board(["chat"]) == "invite board 10 ann dee; invite chat 9 dee"
}

test "a delegate comes if that spares a lesser meeting's hold" {
  var desk = thursday_with([booked("sync", "ann cyd", 10)])
  expect desk.hears(wants("chat", "bob", hours(10, 17)), monday)
    == "invite chat 10 bob; invite chat 11 bob; invite chat 12 bob"
  expect desk.asks_for_board(["sync"]) == "invite board 10 ann dee; invite sync 9 ann cyd"
}

test "a meeting that frees two people counts once against a later time" {
  var desk = thursday_with([booked("sync", "ann bob", 10), booked("chat", "ann", 11)])
  expect desk.asks_for_board(["sync"], 12) == "invite board 10 ann bob; invite sync 9 ann bob"
}

test "a move doesn't free someone's protected time" {
  protects = free("bob", hours(9, 17), [hours(10, 11)])
  var desk = thursday_with([booked("sync", "ann bob", 10), protects])
  expect desk.asks_for_board(["sync"]) == "invite board 10 ann dee; invite sync 9 ann bob"
}

test "an open time that needs a delegate beats making room" {
  var desk = thursday_with([booked("chat", "bob", 10)])
  expect desk.asks_for_board([]) == "invite board 10 ann dee"
}

test "a meeting starts just late enough to leave room for the one that it displaces" {
  var desk = thursday_with([booked("sync", each("ann", "ann/zoe"), 11, hours(9, 12))])
  long = Request { ..ask("board", "ann", hours(9, 14), 5), length: 3h }
  expect desk.hears(:request(long), monday) == "invite board 10 ann; invite sync 9 ann"
}

test "a delegate comes if a move only works with the required person" {
  var desk = thursday_with([booked("sync", "ann/bob", 10, hours(10, 12))])
  long = Request { ..ask("board", "ann bob/dee", hours(10, 12), 5), length: 2h }
  expect desk.hears(:request(long), monday) == "invite board 10 ann dee; invite sync 11 bob"
}

test "a tiny step is searched at once, and to the step" {
  (step, opening) = each((1us, at(9) + 7us), (1ms, at(9) + 1ms))
  var desk = Negotiator.new(Policy { step })
  _ = desk.hears(free("ann", Span { start: at(9) + 7us, end: at(14) }))
  _ = desk.hears(booked("sync", "ann", 11, hours(9, 12)))
  long = Request { ..ask("board", "ann", hours(9, 14), 5), length: 3h }
  invitations = desk.report(at(0), :request(long)).instructions
  expect invitations.map(each => each.time.start) == [opening + 1h, opening]
}

// The board has hold 1, at 9, and ann has accepted it. The sync is offered hold 2, at 10.
fn thursday_with_a_move(sync_until: Int = 17) -> Negotiator {
  var desk = thursday_with([booked("sync", "ann cyd", 9, hours(9, sync_until))])
  expect desk.hears(wants("board", "ann bob", hours(9, 10), 5), monday)
    == "invite board 9 ann bob; invite sync 10 ann cyd"
  expect desk.hears(yes(1, "ann"), monday) == ""
  desk
}

fn crisis(priority: Int, until: Int = 11) -> Event {
  wants("crisis", "cyd", hours(10, until), priority)
}

// It needs both the sync's slot and its new time.
fn long_crisis(length: Duration) -> Event {
  window = Span { start: at(9), end: at(9) + length }
  :request(Request { ..ask("crisis", "cyd", window, 9), length })
}

const crisis_takes_ten = "release sync 10 ann cyd; invite crisis 10 cyd; invite sync 11 ann cyd"

test "a crisis takes the new time of a move for a lesser meeting, whose answers stand" {
  var desk = thursday_with_a_move()
  told = desk.report(at(monday), crisis(9)).instructions
  expect said(told) == crisis_takes_ten
  expect told[2].displaces == [] and told[3].moves_from == hours(9, 10)

  for reply in [yes(4, "ann"), yes(4, "cyd")] { expect desk.hears(reply, monday) == "" }
  expect desk.hears(yes(1, "bob"), monday)
    == "confirm sync 11 ann cyd; release sync 9 ann cyd; confirm board 9 ann bob"
}

test "a move keeps its new time from a meeting that matters no more than the one that waits" {
  var desk = thursday_with_a_move()
  expect desk.hears(crisis(each(5, 3)), monday) == ""
}

test "a hold falls if a crisis takes the last time that its move could have" {
  var desk = thursday_with_a_move(sync_until: 11)
  expect desk.hears(crisis(9), monday)
    == "release sync 10 ann cyd; invite crisis 10 cyd; release board 9 ann bob"

  // The sync still has its slot, and the board is still requested.
  expect desk.hears(:abandon("crisis"), monday)
    == "release crisis 10 cyd; invite board 9 ann bob; invite sync 10 ann cyd"
}

test "a crisis that has an open time leaves a move alone" {
  var desk = thursday_with_a_move()
  expect desk.hears(crisis(9, until: 12), monday) == "invite crisis 11 cyd"
}

test "a move ranks with the most important meeting that waits for it" {
  var desk = thursday_with_a_move()
  expect desk.hears(wants("audit", "cyd", hours(9, 10), 9), monday) == "invite audit 9 cyd"
  if each(false, true) {
    expect desk.hears(crisis(10), monday) == crisis_takes_ten
  } else {
    expect desk.hears(crisis(7), monday) == ""
    expect desk.hears(:abandon("audit"), monday) == "release audit 9 cyd; {crisis_takes_ten}"
  }
}

test "a crisis only takes a meeting's slot and its new time if that meeting gets another" {
  var desk = thursday_with_a_move()
  told = desk.report(at(monday), long_crisis(2h)).instructions
  expect said(told) == "release sync 10 ann cyd; invite crisis 9 cyd; invite sync 11 ann cyd"
  expect told[2].displaces == ["sync"]

  desk = thursday_with_a_move(sync_until: 11)
  expect desk.hears(long_crisis(2h), monday) == ""
}

test "a move may pick what a crisis leaves of the time that it had" {
  var desk = thursday_with_a_move()
  told = desk.report(at(monday), long_crisis(90m)).instructions
  expect said(told) == "release sync 10 ann cyd; invite crisis 9 cyd; invite sync 10 ann cyd"
  expect told[3].time.start == at(10) + 30m
}

test "a move whose time is taken picks again in the turn of the meeting that waits for it" {
  (priority, rest) =
    each((3, "invite sync 10 dee cyd"), (7, "invite chat 10 cyd; invite sync 11 dee cyd"))

  // The chat gets no turn until zoe's calendar is in, and neither does the crisis.
  var desk = thursday_with([
    free("ann", hours(9, 11)),
    booked("sync", "ann/dee cyd", 9),
    wants("board", "ann bob", hours(9, 10), 5),
    wants("chat", "zoe/cyd", hours(10, 11), priority),
    wants("crisis", "zoe ann", hours(10, 11), 9),
  ])

  expect desk.hears(free("zoe", hours(9, 17)), monday)
    == "release sync 10 ann cyd; invite crisis 10 zoe ann; {rest}"
}

fn office_without_notice() -> Office {
  Office([booked("sync", "bob cyd", 10)], Policy { notice: 0s })
}

test "with zero notice, a time that has just begun isn't offered" {
  var office = office_without_notice()
  expect office.hears_at(at(10), wants("crisis", "bob", hours(10, 11), 9)) == ["expired crisis"]
  expect office.hears(wants("review", "ann", hours(10, 12))) == ["invite review 10:30 ann #1"]
  expect office.hears(:tick) == []
  expect office.hears(yes(1, "ann")) == ["confirm review 10:30 ann #1"]
}

test "with zero notice, a meeting may be asked to move until the moment that it begins" {
  var in_time = office_without_notice(), too_late = office_without_notice()
  request = wants("crisis", "bob", Span { start: at(10) + 30m, end: at(11) + 30m }, 9)
  expect in_time.hears_at(at(10) - 1us, request)
    == ["invite crisis 10:30 bob #1 over sync", "invite sync 11:30 bob cyd #2 from 10:00"]
  expect too_late.hears_at(at(10), request) == []
}

// Seat n is "an/bn/cn". All of them have a meeting of their own at each hour from 9 to 17, and
// nothing from then until 21.
fn busy_team(seats: Int) -> (Negotiator, Text) {
  var desk = Negotiator.new(Policy { step: 1h }), required = ""
  for seat in 0..seats {
    for person in ["a{seat}", "b{seat}", "c{seat}"] {
      _ = desk.hears(free(person, hours(9, 21)))
      for hour in 9..17 {
        _ = desk.hears(booked("{person} {hour}", person, hour, hours(9, 21)))
      }
    }

    required += " a{seat}/b{seat}/c{seat}"
  }

  (desk, required)
}

// Going through the other seats' half a million choices would run out of time.
test "a last seat whose meetings are stuck together doesn't hold up the search" {
  is_order_at_fault = each(false, true)
  (team, required) = busy_team(11)
  var desk = team
  _ = desk.hears(free("guest", hours(17, 18)))
  for person in ["x", "y", "z"] {
    // With two hours open, the first meeting takes the only one that suits the second.
    _ = desk.hears(free(person, hours(9, if is_order_at_fault { 19 } else { 18 }), [hours(11, 17)]))
    _ = desk.hears(booked("{person} first", person, 9, hours(9, 21)))
    _ = desk.hears(booked("{person} second", "{person} guest", 10, hours(9, 21)))
  }

  board = Request { ..ask("board", "{required} x/y/z", hours(9, 11), 5), length: 2h }
  expect desk.hears(:request(board)) == ""
  expect desk.hears(:abandon("z first"))
    .contains("invite board 9 a0 a1 a2 a3 a4 a5 a6 a7 a8 a9 a10 z;")
}

// There are far too many choices to try, so this needs the search to skip weightier holds.
test "a meeting of thirty seats takes the least important holds, and then the fewest delegates" {
  var desk = Negotiator.new(Policy {}), required = "", expected = List<Text>()
  for seat in 0..30 {
    for (person, priority) in [
      ("a{seat}", 8 - seat % 8),
      ("b{seat}", 2 + seat % 2),
      ("c{seat}", seat % 3),
    ] {
      _ = desk.hears(free(person, hours(9, 10)))
      _ = desk.hears(wants(person, person, hours(9, 10), priority))
    }

    required += " a{seat}/b{seat}/c{seat}"
    expected.push(
      if seat % 8 >= 6 { "a{seat}" } else if seat % 2 == 0 { "b{seat}" } else { "c{seat}" }
    )
  }

  told = desk.report(at(0), wants("board", required, hours(9, 10), 9)).instructions
  expect told.filter(each => each.action == :invite).map(each => each.person) == expected
}

test "a restored negotiator carries on where it left off" {
  var desk = office_with_a_move()
  for reply in [yes(1, "ann"), yes(1, "bob"), no(2, "cy"), yes(3, "ann")] { _ = desk.hears(reply) }

  snapshot = desk.snapshot()
  var restored = Negotiator.restore(snapshot)
  expect restored == desk
  expect restored.hears(yes(3, "cy"))
    == "confirm sync 11 ann cy; release sync 9 ann cy; confirm board 9 ann bob"
  expect Negotiator.restore(snapshot[..snapshot.size - 1]) fails :invalid_snapshot
}

// This was written before a snapshot was tested against the rules on numbers and clashes.
const old_snapshot: [u8] = embed "golden/move_under_way.snapshot"

test "a snapshot from an earlier version still carries on" {
  var restored = Negotiator.restore(old_snapshot)
  expect restored.hears(yes(3, "cy"))
    == "confirm sync 11 ann cy; release sync 9 ann cy; confirm board 9 ann bob"
}

test "a snapshot that would reuse a number, or holds someone twice, is refused" {
  var desk = office(1), other = office(1)
  _ = desk.hears(wants("board", "ann"))
  _ = other.hears(wants("chat", "bob"))
  _ = other.hears(wants("sync", "ann"))
  if each(false, true) {
    desk.holds_placed = 0
  } else {
    desk.holds_placed = 2
    desk.meetings.push(other.meetings[1])
  }

  // That goes for an earlier version's too, which has no checksum.
  expect Negotiator.restore(each(desk.snapshot(), bytes.encode(desk))) fails :invalid_snapshot
}

test "a snapshot is refused if any bit is flipped, it's cut short or a byte is added" {
  whole = thursday_with_a_move().snapshot()
  for position in 0..whole.size {
    expect Negotiator.restore(whole[..position]) fails :invalid_snapshot
    for bit in 0..8 {
      var flipped = copy whole
      flipped[position] ^= u8(1 << bit)
      expect Negotiator.restore(flipped) fails :invalid_snapshot
    }
  }

  for byte in 0..256 {
    expect Negotiator.restore(whole + [u8(byte)]) fails :invalid_snapshot
  }
}

// The last version without a checksum wrote this of the same morning, but with no calendar for dee.
const snapshot_without_checksum: [u8] = embed "golden/without_checksum.snapshot"

test "a whole snapshot goes on waiting for the same answers, with or without a checksum" {
  snapshot = each(thursday_with_a_move().snapshot(), copy snapshot_without_checksum)
  var desk = Negotiator.restore(snapshot)
  for reply in [yes(2, "ann"), yes(2, "cyd")] { expect desk.hears(reply, monday) == "" }
  expect desk.hears(yes(1, "bob"), monday)
    == "confirm sync 10 ann cyd; release sync 9 ann cyd; confirm board 9 ann bob"
}

// What storage may do to the bytes between two positions.
type Damage = dropped | doubled | filled(u8) | replaced(List<u8>) | left_from_an_older_one

fn Damage.done_to(self, whole: [u8], start: Int, end: Int) -> List<u8> {
  middle: List<u8> = match self {
    :dropped => []
    :doubled => concat([whole[start..end], whole[start..end]])
    :filled(byte) => List.filled(end - start, byte)
    :replaced(others) => copy others
    :left_from_an_older_one =>
      copy snapshot_without_checksum.first_items(end).last_items(end - start)
  }

  concat([whole[..start], middle, whole[end..]])
}

test "a snapshot restores just if it's as it was written" (seed: Int, damage: Damage) {
  var desk = thursday_with_a_move(), rng = random.new(seed)
  for event in [yes(1, "bob"), yes(2, "cyd"), crisis(9), Event.abandon("board")] {
    if rng.below(2) == 0 { _ = desk.hears(event, monday) }
  }

  whole = desk.snapshot()
  expect Negotiator.restore(whole) == desk

  start = 1 + rng.below(whole.size - 1)
  end = start + 1 + rng.below(whole.size - start)
  for (from, to) in [(start, start + 1), (start, end), (0, start), (end, whole.size)] {
    stored = damage.done_to(whole, from, to)
    if stored != whole { expect Negotiator.restore(stored) fails :invalid_snapshot }
  }
}
