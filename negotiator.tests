import random
import ./core/samples { ask, booked, crisis, free, no, lines, wants, yes }
import ./core/times { at, hours }
import ./tests/office { Office, hourly_office, office_with_a_move }

test "the first time that everyone accepts is confirmed, and the other is released" {
  var office = hourly_office()
  expect office.hears(wants("board", "ann bob"))
    == ["invite board 9:00 ann bob #1", "invite board 10:00 ann bob #2"]
  expect office.hears(yes(1, "ann")) == []
  expect office.hears(yes(2, "bob")) == []
  expect office.hears(yes(2, "ann"))
    == ["confirm board 10:00 ann bob #2", "release board 9:00 ann bob #1"]

  expect office.hears(yes(2, "ann")) == []
  expect office.hears(no(2, "ann")) fails :already_confirmed
  expect office.hears(yes(1, "bob")) fails :not_invited
  expect office.hears(:abandon("board")) == ["release board 10:00 ann bob #2"]
}

test "a declined time makes way for the next, even if it was accepted first" {
  var office = hourly_office()
  _ = office.hears(wants("board", "ann bob"))
  _ = office.hears(yes(1, "ann"))
  expect office.hears(no(1, "ann"))
    == ["release board 9:00 ann bob #1", "invite board 11:00 ann bob #3"]
  expect office.hears(:abandon("board"))
    == ["release board 10:00 ann bob #2", "release board 11:00 ann bob #3"]
}

test "delegates are asked in turn for the same time, and the others' answers stand" {
  var office = hourly_office(1)
  _ = office.hears(wants("board", "ann/cyd/dee/eve bob"))
  _ = office.hears(free("cyd", hours(9, 17), [hours(9, 10)]))
  _ = office.hears(yes(1, "bob"))
  expect office.hears(no(1, "ann")) == ["release board 9:00 ann #1", "invite board 9:00 dee #1"]
  expect office.hears(no(1, "dee")) == ["release board 9:00 dee #1", "invite board 9:00 eve #1"]
  expect office.hears(yes(1, "eve")) == ["confirm board 9:00 bob eve #1"]
}

test "a delegate gets as much notice as anyone else" {
  var office = hourly_office(1)
  expect office.hears(wants("board", "ann/dee/eve bob")) == ["invite board 9:00 ann bob #1"]
  expect office.hears_at(at(8), no(1, "ann"))
    == ["release board 9:00 ann #1", "invite board 9:00 dee #1"]
  expect office.hears_at(at(8) + 1us, no(1, "dee"))
    == ["release board 9:00 dee bob #1", "invite board 10:00 ann bob #2"]
}

test "a delegate who has accepted for one person doesn't cut short the wait for another" {
  var office = hourly_office(1)
  _ = office.hears(free("ann", hours(0, 0)))
  expect office.hears(wants("board", "ann/dee bob/dee")) == ["invite board 9:00 dee bob #1"]
  expect office.hears(yes(1, "dee")) == []
  expect office.hears(no(1, "bob")) == ["release board 9:00 bob #1", "confirm board 9:00 dee #1"]
}

test "nobody more is asked if someone on the hold is approved for the empty seat" {
  var office = hourly_office(1)
  expect office.hears(wants("board", "ann/cyd/bob bob")) == ["invite board 9:00 ann bob #1"]
  expect office.hears(no(1, "ann")) == ["release board 9:00 ann #1"]
  expect office.hears(yes(1, "bob")) == ["confirm board 9:00 bob #1"]
}

test "whoever hasn't answered is reminded twice, and then counts as having declined" {
  var office = hourly_office(1, patience: 2h)
  _ = office.hears(wants("board", "ann/dee bob cyd"))
  expect office.hears_at(at(1), yes(1, "bob")) == []
  expect office.hears_at(at(2)) == ["remind board 9:00 ann cyd #1"]
  expect office.hears_at(at(3)) == []
  expect office.hears_at(at(4), yes(1, "cyd")) == ["remind board 9:00 ann #1"]
  expect office.hears_at(at(6)) == ["release board 9:00 ann #1", "invite board 9:00 dee #1"]
  expect office.hears(yes(1, "ann")) fails :not_invited
  expect office.hears(yes(1, "dee")) == ["confirm board 9:00 bob cyd dee #1"]
}

test "a long gap between calls costs nobody their reminders" {
  var office = hourly_office(1, patience: 1h)
  _ = office.hears(wants("board", "ann", hours(15, 17)))
  expect office.hears_at(at(10)) == ["remind board 15:00 ann #1"]
  expect office.hears(:tick) == []
  expect office.hears_at(at(3)) == []  // The clock may even go back.
  expect office.hears_at(at(12)) == ["remind board 15:00 ann #1"]
  expect office.hears_at(at(13)) == ["release board 15:00 ann #1", "invite board 16:00 ann #2"]
}

test "nothing is offered until each required person's calendar is in" {
  var office = hourly_office(1)
  expect office.hears(wants("board", "zoe/dee ann")) == []
  expect office.hears(free("zoe", hours(9, 17), [hours(9, 12)]))
    == ["invite board 12:00 zoe ann #1"]
}

test "a hold is released when its time becomes protected or busy" (is_protected: Bool) {
  var office = hourly_office(1)
  _ = office.hears(wants("board", "ann bob"))
  _ = office.hears(yes(1, "ann"))
  news = if is_protected {
    free("ann", hours(9, 17), [hours(9, 10)])
  } else {
    free("ann", hours(10, 17))
  }

  expect office.hears(news) == ["release board 9:00 ann bob #1", "invite board 10:00 ann bob #2"]
}

test "an existing meeting is worked around, and a hold gives way to one that's reported late" {
  var office = hourly_office(1)
  expect office.hears(booked("sync", "ann cyd", 9)) == []
  expect office.hears(booked("clash", "ann", 9)) == []
  expect office.hears(wants("board", "ann bob")) == ["invite board 10:00 ann bob #1"]
  expect office.hears(booked("lunch", "cyd", 10)) == []
  expect office.hears(booked("call", "bob", 10))
    == ["release board 10:00 bob ann #1", "invite board 11:00 ann bob #2"]

  expect office.hears(booked("sync", "bob", 15)) fails :duplicate_meeting
  expect office.hears(yes(0, "ann")) fails :not_invited
  expect office.hears(:abandon("sync")) == ["release sync 9:00 ann cyd #0"]
}

test "the more important meeting has first pick of new time, and then the one that asked first" {
  var office = hourly_office(1)
  _ = office.hears(wants("first", "zoe"))
  _ = office.hears(wants("second", "zoe"))
  _ = office.hears(wants("urgent", "zoe", priority: 2))
  expect office.hears(free("zoe", hours(9, 11)))
    == ["invite urgent 9:00 zoe #1", "invite first 10:00 zoe #2"]
}

test "an acceptance that comes after the start is too late, and the meeting then expires" {
  var office = hourly_office()
  _ = office.hears(wants("board", "ann", hours(9, 11)))
  expect office.hears_at(at(9), yes(1, "ann")) == ["release board 9:00 ann #1"]

  expect office.hears_at(at(10)) == ["release board 10:00 ann #2", "expired board"]
  expect office.hears(:abandon("board")) fails :unknown_meeting
}

test "a meeting that's over is forgotten without a word" {
  var office = hourly_office(1)
  _ = office.hears(wants("board", "ann"))
  _ = office.hears(yes(1, "ann"))
  expect office.hears_at(at(10)) == []
  expect office.hears(wants("board", "ann")) == ["invite board 11:00 ann #2"]
}

test "a meeting that's over keeps its id until a call succeeds" {
  var office = hourly_office(1)
  _ = office.hears(wants("board", "ann"))
  _ = office.hears(yes(1, "ann"))
  expect office.hears_at(at(10), wants("board", "ann")) fails :duplicate_meeting
  expect office.hears(:tick) == []
  expect office.hears(wants("board", "ann")) == ["invite board 11:00 ann #2"]
}

test "bad reports are refused" {
  var office = hourly_office()
  _ = office.hears(wants("board", "ann/dee"))
  expect office.hears(wants("board", "bob")) fails :duplicate_meeting
  expect office.hears(wants("nobody", "")) fails :invalid_request
  expect office.hears(wants("no room", "bob", hours(9, 9))) fails :invalid_request
  expect office.hears(:request(Request {
    ..ask("instant", "bob", hours(9, 17)),
    length: 0s,
  })) fails :invalid_request

  expect office.hears(free("ann", hours(17, 9))) fails :invalid_span
  expect office.hears(free("ann", hours(9, 17), [hours(13, 12)])) fails :invalid_span
  expect office.hears(yes(1, each("bob", "dee"))) fails :not_invited
}

test "a policy that can't work is refused" {
  policy = each(
    Policy { max_holds: 0 },
    Policy { step: 0s },
    Policy { notice: -1s },
    Policy { patience: 0s },
    Policy { max_reminders: -1 },
  )

  expect Negotiator.new(policy) fails :invalid_policy
}

test "a meeting keeps its slot until both times are agreed, whoever answers last" {
  var office = office_with_a_move(sync_until: 12)
  var replies: List<Event> = [yes(1, "ann"), yes(1, "bob"), yes(2, "ann"), yes(2, "cyd")]
  last = replies.remove(each(0..4))
  for reply in replies { expect office.hears(reply) == [] }

  expect office.hears(last) == [
    "confirm sync 10:00 ann cyd #2 from 9:00",
    "release sync 9:00 ann cyd #0",
    "confirm board 9:00 ann bob #1 over sync",
  ]
}

test "a meeting that declines every new time stays where it is" {
  var office = office_with_a_move(sync_until: 12)
  expect office.hears(no(2, "cyd"))
    == ["release sync 10:00 cyd ann #2 from 9:00", "invite sync 11:00 ann cyd #3 from 9:00"]
  expect office.hears(no(3, "cyd"))
    == ["release sync 11:00 cyd ann #3 from 9:00", "release board 9:00 ann bob #1 over sync"]
  expect office.hears(:tick) == []
  expect office.hears(:abandon("sync"))
    == ["release sync 9:00 ann cyd #0", "invite board 9:00 ann bob #4"]
}

test "an agreed move is called off once it's no longer needed" {
  var office = office_with_a_move(sync_until: 12)
  _ = office.hears(yes(2, "ann"))
  _ = office.hears(yes(2, "cyd"))
  (event, released, rest) = each<(Event, Str, List<Text>)>(
    (Event.abandon("board"), "ann bob", []),
    (no(1, "bob"), "bob ann", []),
    (free("zoe", hours(9, 10)), "ann bob", ["invite board 9:00 zoe bob #3"]),
  )

  expect office.hears(event)
    == ["release board 9:00 {released} #1 over sync", "release sync 10:00 ann cyd #2 from 9:00"]
      + rest
}

test "a meeting that's abandoned is no longer waited for" {
  var office = office_with_a_move(sync_until: 12)
  _ = office.hears(yes(1, "ann"))
  _ = office.hears(yes(1, "bob"))
  expect office.hears(:abandon("sync")) == [
    "release sync 10:00 ann cyd #2 from 9:00",
    "release sync 9:00 ann cyd #0",
    "confirm board 9:00 ann bob #1",
  ]
}

test "a confirmation only says that it displaces the meetings that move for it" {
  var office = hourly_office()
  _ = office.hears(booked("chat", "ann", 9))
  _ = office.hears(booked("sync", "bob", 9))
  _ = office.hears(free("dee", hours(10, 17)))
  expect office.hears(wants("board", "ann bob/dee cyd/dee", hours(9, 10), 2)) == [
    "invite board 9:00 ann bob cyd #1 over chat over sync",
    "invite chat 10:00 ann #2 from 9:00",
    "invite sync 10:00 bob #3 from 9:00",
  ]
  _ = office.hears(free("dee", hours(9, 17)))
  office.hears_all([no(1, "cyd"), yes(1, "ann"), yes(1, "dee"), yes(2, "ann")])

  expect office.hears(no(1, "bob")) == [
    "release board 9:00 bob #1 over chat over sync",
    "confirm chat 10:00 ann #2 from 9:00",
    "release chat 9:00 ann #0",
    "confirm board 9:00 ann dee #1 over chat",
    "release sync 10:00 bob #3 from 9:00",
  ]
}

test "an open time ends a request to move" {
  var office = hourly_office(1)
  _ = office.hears(free("bob", hours(9, 10)))
  _ = office.hears(booked("sync", "ann", 9))
  expect office.hears(wants("board", "ann bob", priority: 2))
    == ["invite board 9:00 ann bob #1 over sync", "invite sync 10:00 ann #2 from 9:00"]
  expect office.hears(free("bob", hours(9, 17))) == [
    "release board 9:00 ann bob #1 over sync",
    "release sync 10:00 ann #2 from 9:00",
    "invite board 11:00 ann bob #3",
  ]
}

test "nothing moves to a time at which the meeting that asked could meet itself" {
  var office = hourly_office(1)
  _ = office.hears(booked("sync", "ann", 9))
  expect office.hears(wants("peer", "bob", hours(10, 11), 2)) == ["invite peer 10:00 bob #1"]
  expect office.hears(wants("board", "ann bob", hours(9, 11), 2))
    == ["invite board 9:00 ann bob #2 over sync", "invite sync 10:00 ann #3 from 9:00"]
  expect office.hears(no(1, "bob")) == [
    "release peer 10:00 bob #1",
    "release board 9:00 ann bob #2 over sync",
    "release sync 10:00 ann #3 from 9:00",
    "invite board 10:00 ann bob #4",
  ]
}

test "a move keeps its new time if another meeting is waiting for it too" {
  var office = hourly_office(1)
  _ = office.hears(free("bob", hours(9, 10)))
  _ = office.hears(booked("sync", "ann cyd", 9))
  expect office.hears(wants("board", "ann bob", priority: 3))
    == ["invite board 9:00 ann bob #1 over sync", "invite sync 10:00 ann cyd #2 from 9:00"]
  expect office.hears(wants("review", "cyd", hours(9, 10), 2))
    == ["invite review 9:00 cyd #3 over sync"]
  expect office.hears(free("bob", hours(9, 11))) == []
  expect office.hears(:abandon("review")) == [
    "release review 9:00 cyd #3 over sync",
    "release board 9:00 ann bob #1 over sync",
    "release sync 10:00 ann cyd #2 from 9:00",
    "invite board 10:00 ann bob #4",
  ]
}

test "a meeting takes its move's new time in the very call in which a lesser one stops waiting" {
  var office = hourly_office(1)
  office.hears_all([
    free("bob", hours(9, 10)),
    booked("sync", "ann cyd", 9),
    wants("board", "ann bob", priority: 3),
    wants("review", "cyd/zoe", hours(9, 10), 2),
    free("bob", hours(9, 11)),
  ])

  expect office.hears(free("zoe", hours(9, 10))).last() == "invite board 10:00 ann bob #5"
}

test "a move that loses its time doesn't take one that has opened for the more important meeting" {
  var office = hourly_office(1)
  _ = office.hears(free("ann", hours(9, 13), [hours(10, 12)]))
  _ = office.hears(booked("sync", "ann", 9))
  expect office.hears(wants("board", "ann", hours(9, 12), 2))
    == ["invite board 9:00 ann #1 over sync", "invite sync 12:00 ann #2 from 9:00"]
  expect office.hears(free("ann", hours(9, 11))) == [
    "release sync 12:00 ann #2 from 9:00",
    "release board 9:00 ann #1 over sync",
    "invite board 10:00 ann #3",
  ]
}

test "a move that loses its time doesn't pick before a more important request" {
  var office = hourly_office(1)
  _ = office.hears(free("ann", hours(9, 13), [hours(10, 12)]))
  _ = office.hears(booked("sync", "ann", 9))
  expect office.hears(wants("crisis", "ann", hours(10, 11), 3)) == []
  expect office.hears(wants("board", "ann", hours(9, 10), 2))
    == ["invite board 9:00 ann #1 over sync", "invite sync 12:00 ann #2 from 9:00"]
  expect office.hears(free("ann", hours(9, 14), [hours(11, 13)])) == [
    "release sync 12:00 ann #2 from 9:00",
    "invite crisis 10:00 ann #3",
    "invite sync 13:00 ann #4 from 9:00",
  ]
}

test "a move that two meetings wait for doesn't take the more important one's open time" {
  var office = hourly_office(1)
  _ = office.hears(free("ann", hours(9, 13), [hours(10, 12)]))
  _ = office.hears(booked("sync", "ann bob", 9))
  expect office.hears(wants("crisis", "ann", hours(9, 11), 3))
    == ["invite crisis 9:00 ann #1 over sync", "invite sync 12:00 ann bob #2 from 9:00"]
  expect office.hears(wants("board", "bob", hours(9, 10), 2))
    == ["invite board 9:00 bob #3 over sync"]
  expect office.hears(free("ann", hours(9, 14), [hours(11, 13)])) == [
    "release sync 12:00 ann bob #2 from 9:00",
    "release crisis 9:00 ann #1 over sync",
    "invite crisis 10:00 ann #4",
    "invite sync 13:00 ann bob #5 from 9:00",
  ]
}

test "a hold whose move has nowhere left to go falls before any meeting picks" {
  var office = hourly_office(1)
  _ = office.hears(free("ann", hours(9, 13)))
  _ = office.hears(booked("first", "ann", 9, hours(9, 13)))
  _ = office.hears(booked("second", "ann", 10, hours(9, 13)))

  // The peer picks before the board, but can't take its moves' times.
  expect office.hears(wants("peer", "ann zoe", hours(11, 17), 2)) == []
  expect office.hears(:request(Request { ..ask("board", "ann", hours(9, 11), 2), length: 2h })) == [
    "invite board 9:00 ann #1 over first over second",
    "invite first 11:00 ann #2 from 9:00",
    "invite second 12:00 ann #3 from 10:00",
  ]
  expect office.hears(free("zoe", hours(9, 17))) == []
  expect office.hears(free("ann", hours(9, 14), [hours(12, 13)])) == [
    "release second 12:00 ann #3 from 10:00",
    "release board 9:00 ann #1 over first over second",
    "release first 11:00 ann #2 from 9:00",
    "invite peer 11:00 ann zoe #4",
  ]
}

test "a meeting isn't asked to move if it's as important, has nowhere to go or is about to start" {
  var office = hourly_office()
  (existing, hour) = each(
    (booked("sync", "ann", 9, priority: 2), 0),
    (booked("sync", "ann", 9, hours(9, 10)), 0),
    (
      :existing(Existing {
        request: Request { ..ask("sync", "ann", hours(8, 17)), length: 2h },
        start: at(8),
      }),
      8,
    ),
  )

  _ = office.hears(existing)
  expect office.hears_at(at(hour), wants("board", "ann", hours(9, 10), 2)) == []
}

test "a meeting that has begun isn't moved by a late acceptance" {
  var office = hourly_office()
  long = Request { ..ask("sync", "ann", hours(9, 17)), length: 2h }
  _ = office.hears(:existing(Existing { request: long, start: at(9) }))
  expect office.hears(wants("board", "ann", hours(10, 11), 2))
    == ["invite board 10:00 ann #1 over sync", "invite sync 11:00 ann #2 from 9:00"]
  _ = office.hears(yes(1, "ann"))
  expect office.hears_at(at(9), yes(2, "ann"))
    == ["release sync 11:00 ann #2 from 9:00", "release board 10:00 ann #1 over sync"]
}

test "the least important meeting is asked first, and the next if that one is silent" {
  var office = hourly_office(patience: 1h)
  _ = office.hears(booked("review", "ann bob", 9, priority: 2))
  _ = office.hears(booked("sync", "ann cyd", 10))
  expect office.hears(wants("board", "ann", hours(9, 11), 3))
    == ["invite board 10:00 ann #1 over sync", "invite sync 11:00 ann cyd #2 from 10:00"]
  _ = office.hears(yes(1, "ann"))
  _ = office.hears(yes(2, "ann"))
  for hour in 1..=2 {
    expect office.hears_at(at(hour)) == ["remind sync 11:00 cyd #2 from 10:00"]
  }

  expect office.hears_at(at(3)) == [
    "release sync 11:00 cyd ann #2 from 10:00",
    "release board 10:00 ann #1 over sync",
    "invite board 9:00 ann #3 over review",
    "invite review 11:00 ann bob #4 from 9:00",
  ]
}

test "two meetings aren't sent to the same new time" {
  var office = hourly_office()
  _ = office.hears(booked("first", "ann", 9, hours(9, 13)))
  _ = office.hears(booked("second", "ann", 10, hours(9, 12)))
  _ = office.hears(free("ann", hours(9, 12)))
  expect office.hears(:request(Request { ..ask("board", "ann", hours(9, 11), 2), length: 2h }))
    == []
  expect office.hears(free("ann", hours(9, 13))) == [
    "invite board 9:00 ann #1 over first over second",
    "invite second 11:00 ann #2 from 10:00",
    "invite first 12:00 ann #3 from 9:00",
  ]
}

test "moves that lose their times together pick again by their windows' ends" {
  var office = hourly_office()
  _ = office.hears(booked("first", "ann", 9))
  _ = office.hears(booked("second", "ann", 10, hours(9, 15)))
  _ = office.hears(free("ann", hours(9, 15), [hours(11, 13)]))
  expect office.hears(:request(Request { ..ask("board", "ann", hours(9, 11), 2), length: 2h })) == [
    "invite board 9:00 ann #1 over first over second",
    "invite second 13:00 ann #2 from 10:00",
    "invite first 14:00 ann #3 from 9:00",
  ]
  expect office.hears(free("ann", hours(9, 17), [hours(12, 16)])) == [
    "release first 14:00 ann #3 from 9:00",
    "release second 13:00 ann #2 from 10:00",
    "invite second 11:00 ann #4 from 10:00",
    "invite first 16:00 ann #5 from 9:00",
  ]
}

// The board needs all of ann's morning, and her meetings then have only these hours to go to.
fn full_morning(window_ends: [Int], open: [Int]) -> (Office, List<Instruction>) {
  var office = hourly_office()
  for place, end in window_ends {
    _ = office.hears(booked("sync {place}", "ann", 9 + place, hours(9, end)))
  }

  _ = office.hears(free_for_the_morning_and(open))
  board = Request { ..ask("board", "ann", hours(9, 13), 2), length: 4h }
  invitations = office.report(:request(board)).instructions
  (office, invitations)
}

fn free_for_the_morning_and(open: [Int]) -> Event {
  spans = [hours(9, 13)] + open.map(hour => hours(hour, hour + 1))
  :availability(Availability { person: "ann", free: spans })
}

fn unnumbered(instructions: [Instruction]) -> List<Instruction> {
  instructions.map(each => Instruction { ..each, hold: 0 })
}

test "moves that lose their times get those of a fresh plan, and the hold stands" (seed: Int) {
  var rng = random.new(seed)
  window_ends = List.filled_by(4, _ => 17 + rng.below(12))
  open = List.filled_by(6, _ => 17 + rng.below(12))
  (_, fresh) = full_morning(window_ends, open)

  (waiting, _) = full_morning(window_ends, [13, 14, 15, 16])
  var office = waiting
  told = office.report(free_for_the_morning_and(open)).instructions
  expect unnumbered(told.filter(each => each.action == :invite))
    == unnumbered(fresh.filter(each => each.meeting != "board"))
  expect told.any(each => each.meeting == "board") == fresh.is_empty()
}

test "a lesser meeting isn't invited to a time that the very next call would take from it" {
  var office = hourly_office(1)
  _ = office.hears(free("ann", hours(9, 13)))
  _ = office.hears(free("cyd", hours(10, 12)))
  _ = office.hears(booked("first", "ann", 9))
  _ = office.hears(booked("second", "ann cyd", 10))

  // The first would take 11, which is all that the second has. But the chat sends the second there.
  expect office.hears(:request(Request { ..ask("board", "ann", hours(9, 11), 3), length: 2h }))
    == []
  expect office.hears(wants("chat", "ann", hours(10, 11), 2)) == [
    "invite second 11:00 ann cyd #2 from 10:00",
    "invite board 9:00 ann #3 over first over second",
    "invite first 12:00 ann #4 from 9:00",
  ]
  expect office.hears(:tick) == []
}

test "a delegate's meeting is moved if the required person's has nowhere to go" {
  var office = hourly_office()
  _ = office.hears(booked("fixed", "ann", 9, hours(9, 10)))
  _ = office.hears(booked("sync", "dee", 9))
  expect office.hears(wants("board", "ann/dee", hours(9, 10), 2))
    == ["invite board 9:00 dee #1 over sync", "invite sync 10:00 dee #2 from 9:00"]
}

test "a lesser meeting's hold is bumped before a booking is moved" {
  var office = hourly_office(1)
  _ = office.hears(booked("sync", "ann", 9))
  expect office.hears(wants("chat", "ann cyd")) == ["invite chat 10:00 ann cyd #1"]
  expect office.hears(wants("peer", "ann", hours(10, 11))) == []
  expect office.hears(wants("board", "ann", hours(9, 11), 2)) == [
    "release chat 10:00 ann cyd #1",
    "invite board 10:00 ann #2",
    "invite chat 11:00 ann cyd #3",
  ]
}

test "a more important meeting takes over a move that's under way" {
  var office = office_with_a_move(sync_until: 12)
  _ = office.hears(yes(2, "ann"))
  _ = office.hears(yes(2, "cyd"))
  expect office.hears(crisis("ann", hours(9, 10), 6))
    == ["release board 9:00 ann bob #1 over sync", "invite crisis 9:00 ann #3 over sync"]
  expect office.hears(yes(3, "ann")) == [
    "confirm sync 10:00 ann cyd #2 from 9:00",
    "release sync 9:00 ann cyd #0",
    "confirm crisis 9:00 ann #3 over sync",
  ]
}

test "a delegate isn't invited to a hold that falls in the same call" {
  var office = hourly_office()
  _ = office.hears(booked("sync", "ann/dee", 9))
  expect office.hears(wants("board", "ann", hours(9, 10), 2))
    == ["invite board 9:00 ann #1 over sync", "invite sync 10:00 ann #2 from 9:00"]
  expect office.hears(free("ann", hours(12, 17)))
    == ["release sync 10:00 ann #2 from 9:00", "release board 9:00 ann #1 over sync"]
}

fn board_at_ten(until: Int = 11) -> Event { wants("board", "ann bob/dee", hours(10, until), 5) }

test "someone who is freed by a move comes in person, and their delegate is still there to ask" {
  var office = Office([booked("sync", "ann bob", 10)])
  expect office.hears(board_at_ten())
    == ["invite board 10:00 ann bob #1 over sync", "invite sync 9:00 ann bob #2 from 10:00"]
  expect office.hears(no(1, "bob"))
    == ["release board 10:00 bob #1 over sync", "invite board 10:00 dee #1 over sync"]

  for reply in [yes(1, "ann"), yes(1, "dee"), yes(2, "ann")] { expect office.hears(reply) == [] }

  expect office.hears(yes(2, "bob")) == [
    "confirm sync 9:00 ann bob #2 from 10:00",
    "release sync 10:00 ann bob #0",
    "confirm board 10:00 ann dee #1 over sync",
  ]
}

test "a delegate who is freed by a move saves a second one" {
  var office = Office([booked("sync", "ann dee", 10), booked("chat", "bob", 10)])
  expect office.hears(board_at_ten())
    == ["invite board 10:00 ann dee #1 over sync", "invite sync 9:00 ann dee #2 from 10:00"]
}

test "a delegate comes if that moves a less important meeting" {
  var office = Office([booked("budget", "bob", 10, priority: 4), booked("chat", "dee", 10)])
  expect office.hears(board_at_ten())
    == ["invite board 10:00 ann dee #1 over chat", "invite chat 9:00 dee #2 from 10:00"]
}

test "a delegate comes if that spares a lesser meeting's hold" {
  var office = Office([booked("sync", "ann cyd", 10)])
  expect office.hears(wants("chat", "bob", hours(10, 17)))
    == ["invite chat 10:00 bob #1", "invite chat 11:00 bob #2", "invite chat 12:00 bob #3"]
  expect office.hears(board_at_ten())
    == ["invite board 10:00 ann dee #4 over sync", "invite sync 9:00 ann cyd #5 from 10:00"]
}

test "a meeting that frees two people counts once against a later time" {
  var office = Office([booked("sync", "ann bob", 10), booked("chat", "ann", 11)])
  expect office.hears(board_at_ten(12))
    == ["invite board 10:00 ann bob #1 over sync", "invite sync 9:00 ann bob #2 from 10:00"]
}

test "a move doesn't free someone's protected time" {
  protects = free("bob", hours(9, 17), [hours(10, 11)])
  var office = Office([booked("sync", "ann bob", 10), protects])
  expect office.hears(board_at_ten())
    == ["invite board 10:00 ann dee #1 over sync", "invite sync 9:00 ann bob #2 from 10:00"]
}

test "an open time that needs a delegate beats making room" {
  var office = Office([booked("chat", "bob", 10)])
  expect office.hears(board_at_ten()) == ["invite board 10:00 ann dee #1"]
}

test "a meeting starts just late enough to leave room for the one that it displaces" {
  var office = Office([booked("sync", each("ann", "ann/zoe"), 11, hours(9, 12))])
  long = Request { ..ask("board", "ann", hours(9, 14), 5), length: 3h }
  expect office.hears(:request(long))
    == ["invite board 10:00 ann #1 over sync", "invite sync 9:00 ann #2 from 11:00"]
}

test "a delegate comes if a move only works with the required person" {
  var office = Office([booked("sync", "ann/bob", 10, hours(10, 12))])
  long = Request { ..ask("board", "ann bob/dee", hours(10, 12), 5), length: 2h }
  expect office.hears(:request(long))
    == ["invite board 10:00 ann dee #1 over sync", "invite sync 11:00 bob #2 from 10:00"]
}

test "a tiny step is searched at once, and to the step" {
  (step, opening) = each((1us, at(9) + 7us), (1ms, at(9) + 1ms))
  var office = Office([], Policy { step }, at(0))
  _ = office.hears(free("ann", Span { start: at(9) + 7us, end: at(14) }))
  _ = office.hears(booked("sync", "ann", 11, hours(9, 12)))
  long = Request { ..ask("board", "ann", hours(9, 14), 5), length: 3h }
  invitations = office.report(:request(long)).instructions
  expect invitations.map(each => each.time.start) == [opening + 1h, opening]
}

// It needs both the sync's slot and its new time.
fn long_crisis(length: Duration) -> Event {
  window = Span { start: at(9), end: at(9) + length }
  :request(Request { ..ask("crisis", "cyd", window, 9), length })
}

// `hold` is the crisis's number.
fn crisis_takes_ten(hold: Int) -> List<Text> {
  [
    "release sync 10:00 ann cyd #2 from 9:00",
    "invite crisis 10:00 cyd #{hold}",
    "invite sync 11:00 ann cyd #{hold + 1} from 9:00",
  ]
}

test "a crisis takes the new time of a move for a lesser meeting, whose answers stand" {
  var office = office_with_a_move([yes(1, "ann")])
  expect office.hears(crisis("cyd")) == crisis_takes_ten(3)

  for reply in [yes(4, "ann"), yes(4, "cyd")] { expect office.hears(reply) == [] }
  expect office.hears(yes(1, "bob")) == [
    "confirm sync 11:00 ann cyd #4 from 9:00",
    "release sync 9:00 ann cyd #0",
    "confirm board 9:00 ann bob #1 over sync",
  ]
}

test "a move keeps its new time from a meeting that matters no more than the one that waits" {
  var office = office_with_a_move([yes(1, "ann")])
  expect office.hears(crisis("cyd", priority: each(5, 3))) == []
}

test "a hold falls if a crisis takes the last time that its move could have" {
  var office = office_with_a_move([yes(1, "ann")], sync_until: 11)
  expect office.hears(crisis("cyd")) == [
    "release sync 10:00 ann cyd #2 from 9:00",
    "invite crisis 10:00 cyd #3",
    "release board 9:00 ann bob #1 over sync",
  ]

  // The sync still has its slot, and the board is still requested.
  expect office.hears(:abandon("crisis")) == [
    "release crisis 10:00 cyd #3",
    "invite board 9:00 ann bob #4 over sync",
    "invite sync 10:00 ann cyd #5 from 9:00",
  ]
}

test "a crisis that has an open time leaves a move alone" {
  var office = office_with_a_move([yes(1, "ann")])
  expect office.hears(crisis("cyd", hours(10, 12))) == ["invite crisis 11:00 cyd #3"]
}

test "a move ranks with the most important meeting that waits for it" {
  var office = office_with_a_move([yes(1, "ann")])
  expect office.hears(wants("audit", "cyd", hours(9, 10), 9))
    == ["invite audit 9:00 cyd #3 over sync"]
  if each(false, true) {
    expect office.hears(crisis("cyd", priority: 10)) == crisis_takes_ten(4)
  } else {
    expect office.hears(crisis("cyd", priority: 7)) == []
    expect office.hears(:abandon("audit"))
      == ["release audit 9:00 cyd #3 over sync"] + crisis_takes_ten(4)
  }
}

test "a crisis only takes a meeting's slot and its new time if that meeting gets another" {
  var office = office_with_a_move([yes(1, "ann")])
  expect office.hears(long_crisis(2h)) == [
    "release sync 10:00 ann cyd #2 from 9:00",
    "invite crisis 9:00 cyd #3 over sync",
    "invite sync 11:00 ann cyd #4 from 9:00",
  ]

  office = office_with_a_move([yes(1, "ann")], sync_until: 11)
  expect office.hears(long_crisis(2h)) == []
}

test "a move may pick what a crisis leaves of the time that it had" {
  var office = office_with_a_move([yes(1, "ann")])
  expect office.hears(long_crisis(90m)) == [
    "release sync 10:00 ann cyd #2 from 9:00",
    "invite crisis 9:00 cyd #3 over sync",
    "invite sync 10:30 ann cyd #4 from 9:00",
  ]
}

test "a move whose time is taken picks again in the turn of the meeting that waits for it" {
  priority = each(3, 7)
  rest: List<Text> = if priority == 3 {
    ["invite sync 10:00 dee cyd #4 from 9:00"]
  } else {
    ["invite chat 10:00 cyd #4", "invite sync 11:00 dee cyd #5 from 9:00"]
  }

  // The chat gets no turn until zoe's calendar is in, and neither does the crisis.
  var office = Office([
    free("ann", hours(9, 11)),
    booked("sync", "ann/dee cyd", 9),
    wants("board", "ann bob", hours(9, 10), 5),
    wants("chat", "zoe/cyd", hours(10, 11), priority),
    crisis("zoe ann"),
  ])

  expect office.hears(free("zoe", hours(9, 17)))
    == ["release sync 10:00 ann cyd #2 from 9:00", "invite crisis 10:00 zoe ann #3"] + rest
}

fn office_without_notice() -> Office {
  Office([booked("sync", "bob cyd", 10)], Policy { notice: 0s })
}

test "with zero notice, a time that has just begun isn't offered" {
  var office = office_without_notice()
  expect office.hears_at(at(10), crisis("bob")) == ["expired crisis"]
  expect office.hears(wants("review", "ann", hours(10, 12))) == ["invite review 10:30 ann #1"]
  expect office.hears(:tick) == []
  expect office.hears(yes(1, "ann")) == ["confirm review 10:30 ann #1"]
}

test "with zero notice, a meeting may be asked to move until the moment that it begins" {
  var in_time = office_without_notice(), too_late = office_without_notice()
  request = wants("crisis", "bob", Span { start: at(10) + 30m, end: at(11) + 30m }, 9)
  expect in_time.hears_at(at(10) - 1us, request)
    == ["invite crisis 10:30 bob #1 over sync", "invite sync 11:30 bob cyd #2 from 10:00"]
  expect too_late.hears_at(at(10), request) == []
}

// Seat n is "an/bn/cn". All of them have a meeting of their own at each hour from 9 to 17, and
// nothing from then until 21.
fn busy_team(seats: Int) -> (Office, Text) {
  var office = hourly_office(3), required = ""
  for seat in 0..seats {
    for person in ["a{seat}", "b{seat}", "c{seat}"] {
      _ = office.hears(free(person, hours(9, 21)))
      for hour in 9..17 {
        _ = office.hears(booked("{person} {hour}", person, hour, hours(9, 21)))
      }
    }

    required += " a{seat}/b{seat}/c{seat}"
  }

  (office, required)
}

// Going through the other seats' half a million choices would run out of time.
test "a last seat whose meetings are stuck together doesn't hold up the search" {
  is_order_at_fault = each(false, true)
  (team, required) = busy_team(11)
  var office = team
  _ = office.hears(free("guest", hours(17, 18)))
  for person in ["x", "y", "z"] {
    // With two hours open, the first meeting takes the only one that suits the second.
    _ = office.hears(free(person, hours(9, if is_order_at_fault { 19 } else { 18 }), [
      hours(11, 17),
    ]))
    _ = office.hears(booked("{person} first", person, 9, hours(9, 21)))
    _ = office.hears(booked("{person} second", "{person} guest", 10, hours(9, 21)))
  }

  board = Request { ..ask("board", "{required} x/y/z", hours(9, 11), 5), length: 2h }
  expect office.hears(:request(board)) == []
  expect office.hears(:abandon("z first"))
    .any(line => line.starts_with("invite board 9:00 a0 a1 a2 a3 a4 a5 a6 a7 a8 a9 a10 z #"))
}

// There are far too many choices to try, so this needs the search to skip weightier holds.
test "a meeting of thirty seats takes the least important holds, and then the fewest delegates" {
  var office = Office(now: at(0)), required = "", expected = List<Text>()
  for seat in 0..30 {
    for (person, priority) in [
      ("a{seat}", 8 - seat % 8),
      ("b{seat}", 2 + seat % 2),
      ("c{seat}", seat % 3),
    ] {
      _ = office.hears(free(person, hours(9, 10)))
      _ = office.hears(wants(person, person, hours(9, 10), priority))
    }

    required += " a{seat}/b{seat}/c{seat}"
    expected.push(
      if seat % 8 >= 6 { "a{seat}" } else if seat % 2 == 0 { "b{seat}" } else { "c{seat}" }
    )
  }

  told = office.report(wants("board", required, hours(9, 10), 9)).instructions
  expect told.filter(each => each.action == :invite).map(each => each.person) == expected
}

test "a restored negotiator carries on where it left off" {
  var office = office_with_a_move(sync_until: 12)
  office.hears_all([yes(1, "ann"), yes(1, "bob"), no(2, "cyd"), yes(3, "ann")])

  snapshot = office.desk.snapshot()
  var restored = Office { desk: Negotiator.restore(snapshot), now: office.now }
  expect restored.desk == office.desk
  expect restored.hears(yes(3, "cyd")) == [
    "confirm sync 11:00 ann cyd #3 from 9:00",
    "release sync 9:00 ann cyd #0",
    "confirm board 9:00 ann bob #1 over sync",
  ]
  expect Negotiator.restore(snapshot[..snapshot.size - 1]) fails :invalid_snapshot
}

// This was written before a snapshot was tested against the rules on numbers and clashes.
const old_snapshot: [u8] = embed "golden/move_under_way.snapshot"

test "a snapshot from an earlier version still carries on" {
  var restored = Office { desk: Negotiator.restore(old_snapshot), now: at(0) }
  expect restored.hears(yes(3, "cy")) == [
    "confirm sync 11:00 ann cy #3 from 9:00",
    "release sync 9:00 ann cy #0",
    "confirm board 9:00 ann bob #1 over sync",
  ]
}

test "a snapshot that would reuse a number, or holds someone twice, is refused" {
  var office = hourly_office(1), other = hourly_office(1)
  _ = office.hears(wants("board", "ann"))
  _ = other.hears(wants("chat", "bob"))
  _ = other.hears(wants("sync", "ann"))
  if each(false, true) {
    office.desk.holds_placed = 0
  } else {
    office.desk.holds_placed = 2
    office.desk.meetings.push(other.desk.meetings[1])
  }

  // That goes for an earlier version's too, which has no checksum.
  expect Negotiator.restore(
    each(office.desk.snapshot(), bytes.encode(office.desk))
  ) fails :invalid_snapshot
}

test "a snapshot is refused if any bit is flipped, it's cut short or a byte is added" {
  whole = office_with_a_move([yes(1, "ann")]).desk.snapshot()
  for position in 0..whole.size {
    expect Negotiator.restore(whole[..position]) fails :invalid_snapshot
    for bit in 0..8 {
      var flipped = copy whole
      flipped[position] ^= u8(1 << bit)
      expect Negotiator.restore(flipped) fails :invalid_snapshot
    }
  }

  for byte in 0..256 {
    expect Negotiator.restore(whole + [u8(byte)]) fails :invalid_snapshot
  }
}

// The last version without a checksum wrote this of the same move, once ann had accepted the board.
const snapshot_without_checksum: [u8] = embed "golden/without_checksum.snapshot"

test "a whole snapshot goes on waiting for the same answers, with or without a checksum" {
  snapshot =
    each(office_with_a_move([yes(1, "ann")]).desk.snapshot(), copy snapshot_without_checksum)
  var office = Office { desk: Negotiator.restore(snapshot) }
  for reply in [yes(2, "ann"), yes(2, "cyd")] { expect office.hears(reply) == [] }
  expect office.hears(yes(1, "bob")) == [
    "confirm sync 10:00 ann cyd #2 from 9:00",
    "release sync 9:00 ann cyd #0",
    "confirm board 9:00 ann bob #1 over sync",
  ]
}

// What storage may do to the bytes between two positions.
type Damage = dropped | doubled | filled(u8) | replaced(List<u8>) | left_from_an_older_one

fn Damage.done_to(self, whole: [u8], start: Int, end: Int) -> List<u8> {
  middle: List<u8> = match self {
    :dropped => []
    :doubled => concat([whole[start..end], whole[start..end]])
    :filled(byte) => List.filled(end - start, byte)
    :replaced(others) => copy others
    :left_from_an_older_one =>
      copy snapshot_without_checksum.first_items(end).last_items(end - start)
  }

  concat([whole[..start], middle, whole[end..]])
}

test "a snapshot restores just if it's as it was written" (seed: Int, damage: Damage) {
  var office = office_with_a_move([yes(1, "ann")]), rng = random.new(seed)
  for event in [yes(1, "bob"), yes(2, "cyd"), crisis("cyd"), Event.abandon("board")] {
    if rng.below(2) == 0 { _ = office.hears(event) }
  }

  whole = office.desk.snapshot()
  expect Negotiator.restore(whole) == office.desk

  start = 1 + rng.below(whole.size - 1)
  end = start + 1 + rng.below(whole.size - start)
  for (from, to) in [(start, start + 1), (start, end), (0, start), (end, whole.size)] {
    stored = damage.done_to(whole, from, to)
    if stored != whole { expect Negotiator.restore(stored) fails :invalid_snapshot }
  }
}
