// How a move is agreed, declined or called off.

import /core/request { Request }
import /core/samples { ask, booked, crisis, free, no, wants, yes }
import /core/times { at, hours }
import /negotiator { Event, Existing }
import ./office { hourly_office, office_with_a_move }

test "a meeting keeps its slot until both times are agreed, whoever answers last" {
  var office = office_with_a_move(sync_until: 12)
  var replies: List<Event> = [yes(1, "ann"), yes(1, "bob"), yes(2, "ann"), yes(2, "cyd")]
  last = replies.remove(each(0..4))
  for reply in replies { expect office.hears(reply) == [] }

  expect office.hears(last) == [
    "confirm sync 10:00 ann cyd #2 from 9:00",
    "release sync 9:00 ann cyd #0",
    "confirm board 9:00 ann bob #1 over sync",
  ]
}

test "a meeting that declines every new time stays where it is" {
  var office = office_with_a_move(sync_until: 12)
  expect office.hears(no(2, "cyd"))
    == ["release sync 10:00 cyd ann #2 from 9:00", "invite sync 11:00 ann cyd #3 from 9:00"]
  expect office.hears(no(3, "cyd"))
    == ["release sync 11:00 cyd ann #3 from 9:00", "release board 9:00 ann bob #1 over sync"]
  expect office.hears(:tick) == []
  expect office.hears(:abandon("sync"))
    == ["release sync 9:00 ann cyd #0", "invite board 9:00 ann bob #4"]
}

test "an agreed move is called off once it's no longer needed" {
  var office = office_with_a_move(sync_until: 12)
  _ = office.hears(yes(2, "ann"))
  _ = office.hears(yes(2, "cyd"))
  (event, released, rest) = each<(Event, Str, List<Text>)>(
    (Event.abandon("board"), "ann bob", []),
    (no(1, "bob"), "bob ann", []),
    (free("zoe", hours(9, 10)), "ann bob", ["invite board 9:00 zoe bob #3"]),
  )

  expect office.hears(event)
    == ["release board 9:00 {released} #1 over sync", "release sync 10:00 ann cyd #2 from 9:00"]
      + rest
}

test "a meeting that's abandoned is no longer waited for" {
  var office = office_with_a_move(sync_until: 12)
  _ = office.hears(yes(1, "ann"))
  _ = office.hears(yes(1, "bob"))
  expect office.hears(:abandon("sync")) == [
    "release sync 10:00 ann cyd #2 from 9:00",
    "release sync 9:00 ann cyd #0",
    "confirm board 9:00 ann bob #1",
  ]
}

test "a confirmation only says that it displaces the meetings that move for it" {
  var office = hourly_office()
  _ = office.hears(booked("chat", "ann", 9))
  _ = office.hears(booked("sync", "bob", 9))
  _ = office.hears(free("dee", hours(10, 17)))
  expect office.hears(wants("board", "ann bob/dee cyd/dee", hours(9, 10), 2)) == [
    "invite board 9:00 ann bob cyd #1 over chat over sync",
    "invite chat 10:00 ann #2 from 9:00",
    "invite sync 10:00 bob #3 from 9:00",
  ]
  _ = office.hears(free("dee", hours(9, 17)))
  office.hears_all([no(1, "cyd"), yes(1, "ann"), yes(1, "dee"), yes(2, "ann")])

  expect office.hears(no(1, "bob")) == [
    "release board 9:00 bob #1 over chat over sync",
    "confirm chat 10:00 ann #2 from 9:00",
    "release chat 9:00 ann #0",
    "confirm board 9:00 ann dee #1 over chat",
    "release sync 10:00 bob #3 from 9:00",
  ]
}

test "an open time ends a request to move" {
  var office = hourly_office(1)
  _ = office.hears(free("bob", hours(9, 10)))
  _ = office.hears(booked("sync", "ann", 9))
  expect office.hears(wants("board", "ann bob", priority: 2))
    == ["invite board 9:00 ann bob #1 over sync", "invite sync 10:00 ann #2 from 9:00"]
  expect office.hears(free("bob", hours(9, 17))) == [
    "release board 9:00 ann bob #1 over sync",
    "release sync 10:00 ann #2 from 9:00",
    "invite board 11:00 ann bob #3",
  ]
}

test "nothing moves to a time at which the meeting that asked could meet itself" {
  var office = hourly_office(1)
  _ = office.hears(booked("sync", "ann", 9))
  expect office.hears(wants("peer", "bob", hours(10, 11), 2)) == ["invite peer 10:00 bob #1"]
  expect office.hears(wants("board", "ann bob", hours(9, 11), 2))
    == ["invite board 9:00 ann bob #2 over sync", "invite sync 10:00 ann #3 from 9:00"]
  expect office.hears(no(1, "bob")) == [
    "release peer 10:00 bob #1",
    "release board 9:00 ann bob #2 over sync",
    "release sync 10:00 ann #3 from 9:00",
    "invite board 10:00 ann bob #4",
  ]
}

test "a move keeps its new time if another meeting is waiting for it too" {
  var office = hourly_office(1)
  _ = office.hears(free("bob", hours(9, 10)))
  _ = office.hears(booked("sync", "ann cyd", 9))
  expect office.hears(wants("board", "ann bob", priority: 3))
    == ["invite board 9:00 ann bob #1 over sync", "invite sync 10:00 ann cyd #2 from 9:00"]
  expect office.hears(wants("review", "cyd", hours(9, 10), 2))
    == ["invite review 9:00 cyd #3 over sync"]
  expect office.hears(free("bob", hours(9, 11))) == []
  expect office.hears(:abandon("review")) == [
    "release review 9:00 cyd #3 over sync",
    "release board 9:00 ann bob #1 over sync",
    "release sync 10:00 ann cyd #2 from 9:00",
    "invite board 10:00 ann bob #4",
  ]
}

test "a meeting takes its move's new time in the very call in which a lesser one stops waiting" {
  var office = hourly_office(1)
  office.hears_all([
    free("bob", hours(9, 10)),
    booked("sync", "ann cyd", 9),
    wants("board", "ann bob", priority: 3),
    wants("review", "cyd/zoe", hours(9, 10), 2),
    free("bob", hours(9, 11)),
  ])

  expect office.hears(free("zoe", hours(9, 10))).last() == "invite board 10:00 ann bob #5"
}

test "a meeting that has begun isn't moved by a late acceptance" {
  var office = hourly_office()
  long = Request { ..ask("sync", "ann", hours(9, 17)), length: 2h }
  _ = office.hears(:existing(Existing { request: long, start: at(9) }))
  expect office.hears(wants("board", "ann", hours(10, 11), 2))
    == ["invite board 10:00 ann #1 over sync", "invite sync 11:00 ann #2 from 9:00"]
  _ = office.hears(yes(1, "ann"))
  expect office.hears_at(at(9), yes(2, "ann"))
    == ["release sync 11:00 ann #2 from 9:00", "release board 10:00 ann #1 over sync"]
}

test "a more important meeting takes over a move that's under way" {
  var office = office_with_a_move(sync_until: 12)
  _ = office.hears(yes(2, "ann"))
  _ = office.hears(yes(2, "cyd"))
  expect office.hears(crisis("ann", hours(9, 10), 6))
    == ["release board 9:00 ann bob #1 over sync", "invite crisis 9:00 ann #3 over sync"]
  expect office.hears(yes(3, "ann")) == [
    "confirm sync 10:00 ann cyd #2 from 9:00",
    "release sync 9:00 ann cyd #0",
    "confirm crisis 9:00 ann #3 over sync",
  ]
}

test "a delegate isn't invited to a hold that falls in the same call" {
  var office = hourly_office()
  _ = office.hears(booked("sync", "ann/dee", 9))
  expect office.hears(wants("board", "ann", hours(9, 10), 2))
    == ["invite board 9:00 ann #1 over sync", "invite sync 10:00 ann #2 from 9:00"]
  expect office.hears(free("ann", hours(12, 17)))
    == ["release sync 10:00 ann #2 from 9:00", "release board 9:00 ann #1 over sync"]
}
