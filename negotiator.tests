import ./core/samples { ask, said }
import ./core/times { at, hours }

// Everyone is free from 9 to 17.
fn office(max_holds: Int = 2, patience: Duration = 24h) -> Negotiator {
  var negotiator = Negotiator.new(Policy { max_holds, step: 1h, patience })
  for person in ["ann", "bob", "cy", "dee", "eve"] {
    expect negotiator.hears(free(person, hours(9, 17))) == ""
  }

  negotiator
}

fn Negotiator.hears(edit self, event: Event, hour: Int = 0) -> Text {
  said(@report(at(hour), event).instructions)
}

fn free(person: Str, span: Span, protected: [Span] = []) -> Event {
  :availability(Availability { person, free: [span], protected })
}

fn wants(id: Str, people: Str, window: Span = hours(9, 17), priority: Int = 1) -> Event {
  :request(ask(id, people, window, priority))
}

fn booked(
  id: Str,
  people: Str,
  hour: Int,
  window: Span = hours(9, 17),
  priority: Int = 1,
) -> Event {
  :existing(Existing { request: ask(id, people, window, priority), start: at(hour) })
}

fn yes(hold: Int, person: Str) -> Event { :reply(Reply { hold, person, answer: :accept }) }
fn no(hold: Int, person: Str) -> Event { :reply(Reply { hold, person, answer: :decline }) }

test "the first time that everyone accepts is confirmed, and the other is released" {
  var desk = office()
  expect desk.hears(wants("board", "ann bob")) == "invite board 9 ann bob; invite board 10 ann bob"
  expect desk.hears(yes(1, "ann")) == ""
  expect desk.hears(yes(2, "bob")) == ""
  expect desk.hears(yes(2, "ann")) == "confirm board 10 ann bob; release board 9 ann bob"

  expect desk.hears(yes(2, "ann")) == ""
  expect desk.hears(no(2, "ann")) fails :already_confirmed
  expect desk.hears(yes(1, "bob")) fails :not_invited
  expect desk.hears(:abandon("board")) == "release board 10 ann bob"
}

test "a declined time makes way for the next, even if it was accepted first" {
  var desk = office()
  _ = desk.hears(wants("board", "ann bob"))
  _ = desk.hears(yes(1, "ann"))
  expect desk.hears(no(1, "ann")) == "release board 9 ann bob; invite board 11 ann bob"
  expect desk.hears(:abandon("board")) == "release board 10 ann bob; release board 11 ann bob"
}

test "delegates are asked in turn for the same time, and the others' answers stand" {
  var desk = office(1)
  _ = desk.hears(wants("board", "ann/cy/dee/eve bob"))
  _ = desk.hears(free("cy", hours(9, 17), [hours(9, 10)]))
  _ = desk.hears(yes(1, "bob"))
  expect desk.hears(no(1, "ann")) == "release board 9 ann; invite board 9 dee"
  expect desk.hears(no(1, "dee")) == "release board 9 dee; invite board 9 eve"
  expect desk.hears(yes(1, "eve")) == "confirm board 9 bob eve"
}

test "a delegate who has accepted for one person doesn't cut short the wait for another" {
  var desk = office(1)
  _ = desk.hears(free("ann", hours(0, 0)))
  expect desk.hears(wants("board", "ann/dee bob/dee")) == "invite board 9 dee bob"
  expect desk.hears(yes(1, "dee")) == ""
  expect desk.hears(no(1, "bob")) == "release board 9 bob; confirm board 9 dee"
}

test "whoever hasn't answered is reminded twice, and then counts as having declined" {
  var desk = office(1, patience: 2h)
  _ = desk.hears(wants("board", "ann/dee bob cy"))
  expect desk.hears(yes(1, "bob"), 1) == ""
  expect desk.hears(:tick, 2) == "remind board 9 ann cy"
  expect desk.hears(:tick, 3) == ""
  expect desk.hears(yes(1, "cy"), 4) == "remind board 9 ann"
  expect desk.hears(:tick, 6) == "release board 9 ann; invite board 9 dee"
  expect desk.hears(yes(1, "ann"), 6) fails :not_invited
  expect desk.hears(yes(1, "dee"), 6) == "confirm board 9 bob cy dee"
}

test "a long gap between calls costs nobody their reminders" {
  var desk = office(1, patience: 1h)
  _ = desk.hears(wants("board", "ann", hours(15, 17)))
  expect desk.hears(:tick, 10) == "remind board 15 ann"
  expect desk.hears(:tick, 10) == ""
  expect desk.hears(:tick, 3) == ""  // The clock may even go back.
  expect desk.hears(:tick, 12) == "remind board 15 ann"
  expect desk.hears(:tick, 13) == "release board 15 ann; invite board 16 ann"
}

test "nothing is offered until each required person's calendar is in" {
  var desk = office(1)
  expect desk.hears(wants("board", "zoe/dee ann")) == ""
  expect desk.hears(free("zoe", hours(9, 17), [hours(9, 12)])) == "invite board 12 zoe ann"
}

test "a hold is released when its time becomes protected or busy" (is_protected: Bool) {
  var desk = office(1)
  _ = desk.hears(wants("board", "ann bob"))
  _ = desk.hears(yes(1, "ann"))
  news = if is_protected {
    free("ann", hours(9, 17), [hours(9, 10)])
  } else {
    free("ann", hours(10, 17))
  }

  expect desk.hears(news) == "release board 9 ann bob; invite board 10 ann bob"
}

test "an existing meeting is worked around, and a hold gives way to one that's reported late" {
  var desk = office(1)
  expect desk.hears(booked("sync", "ann cy", 9)) == ""
  expect desk.hears(booked("clash", "ann", 9)) == ""
  expect desk.hears(wants("board", "ann bob")) == "invite board 10 ann bob"
  expect desk.hears(booked("lunch", "cy", 10)) == ""
  expect desk.hears(booked("call", "bob", 10))
    == "release board 10 bob ann; invite board 11 ann bob"

  expect desk.hears(booked("sync", "bob", 15)) fails :duplicate_meeting
  expect desk.hears(yes(0, "ann")) fails :not_invited
  expect desk.hears(:abandon("sync")) == "release sync 9 ann cy"
}

test "the more important meeting has first pick of new time, and then the one that asked first" {
  var desk = office(1)
  _ = desk.hears(wants("first", "zoe"))
  _ = desk.hears(wants("second", "zoe"))
  _ = desk.hears(wants("urgent", "zoe", priority: 2))
  expect desk.hears(free("zoe", hours(9, 11))) == "invite urgent 9 zoe; invite first 10 zoe"
}

test "an acceptance that comes after the start is too late, and the meeting then expires" {
  var desk = office()
  _ = desk.hears(wants("board", "ann", hours(9, 11)))
  expect desk.hears(yes(1, "ann"), 9) == "release board 9 ann"

  outcome = desk.report(at(10), :tick)
  expect said(outcome.instructions) == "release board 10 ann" and outcome.expired == ["board"]
  expect desk.hears(:abandon("board"), 10) fails :unknown_meeting
}

test "a meeting that's over is forgotten without a word" {
  var desk = office(1)
  _ = desk.hears(wants("board", "ann"))
  _ = desk.hears(yes(1, "ann"))
  expect desk.report(at(10), :tick) == Outcome { instructions: [], expired: [] }
  expect desk.hears(wants("board", "ann"), 10) == "invite board 11 ann"
}

test "bad reports are refused" {
  var desk = office()
  _ = desk.hears(wants("board", "ann/dee"))
  expect desk.hears(wants("board", "bob")) fails :duplicate_meeting
  expect desk.hears(wants("nobody", "")) fails :invalid_request
  expect desk.hears(wants("no room", "bob", hours(9, 9))) fails :invalid_request
  expect desk.hears(:request(Request {
    ..ask("instant", "bob", hours(9, 17)),
    length: 0s,
  })) fails :invalid_request

  expect desk.hears(free("ann", hours(17, 9))) fails :invalid_span
  expect desk.hears(free("ann", hours(9, 17), [hours(13, 12)])) fails :invalid_span
  expect desk.hears(yes(1, each("bob", "dee"))) fails :not_invited
}

test "a policy that can't work is refused" {
  policy = each(
    Policy { max_holds: 0 },
    Policy { step: 0s },
    Policy { notice: -1s },
    Policy { patience: 0s },
    Policy { max_reminders: -1 },
  )

  expect Negotiator.new(policy) fails :invalid_policy
}
