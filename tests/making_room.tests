// Which time and people a meeting takes when nothing is open, and whose holds it takes.

import /core/policy { Policy }
import /core/request { Request }
import /core/samples { ask, booked, crisis, free, no, wants, yes }
import /core/span { Span }
import /core/times { at, hours, thu }
import /negotiator { Event, Existing }
import ./office { Office, hourly_office, office_for_two_weeks, works }

test "a meeting isn't asked to move if it's as important, has nowhere to go or is about to start" {
  var office = hourly_office()
  (existing, hour) = each(
    (booked("sync", "ann", 9, priority: 2), 0),
    (booked("sync", "ann", 9, hours(9, 10)), 0),
    (
      :existing(Existing {
        request: Request { ..ask("sync", "ann", hours(8, 17)), length: 2h },
        start: at(8),
      }),
      8,
    ),
  )

  _ = office.hears(existing)
  expect office.hears_at(at(hour), wants("board", "ann", hours(9, 10), 2)) == []
}

test "a meeting with an outside guest isn't asked to move until that very name has a calendar" {
  var office = office_for_two_weeks([booked("sync", "ann zed", thu + 10, hours(thu + 9, thu + 17))])
  expect office.hears(crisis("ann", hours(thu + 10, thu + 11))) == []
  expect office.hears(works("Zed")) == []
  expect office.hears(works("zed")) == [
    "invite crisis Thu 10:00 ann #1 over sync",
    "invite sync Thu 9:00 ann zed #2 from Thu 10:00",
  ]
}

test "two meetings aren't sent to the same new time" {
  var office = hourly_office()
  _ = office.hears(booked("first", "ann", 9, hours(9, 13)))
  _ = office.hears(booked("second", "ann", 10, hours(9, 12)))
  _ = office.hears(free("ann", hours(9, 12)))
  expect office.hears(:request(Request { ..ask("board", "ann", hours(9, 11), 2), length: 2h }))
    == []
  expect office.hears(free("ann", hours(9, 13))) == [
    "invite board 9:00 ann #1 over first over second",
    "invite second 11:00 ann #2 from 10:00",
    "invite first 12:00 ann #3 from 9:00",
  ]
}

test "a lesser meeting isn't invited to a time that the very next call would take from it" {
  var office = hourly_office(1)
  _ = office.hears(free("ann", hours(9, 13)))
  _ = office.hears(free("cyd", hours(10, 12)))
  _ = office.hears(booked("first", "ann", 9))
  _ = office.hears(booked("second", "ann cyd", 10))

  // The first would take 11, which is all that the second has. But the chat sends the second there.
  expect office.hears(:request(Request { ..ask("board", "ann", hours(9, 11), 3), length: 2h }))
    == []
  expect office.hears(wants("chat", "ann", hours(10, 11), 2)) == [
    "invite second 11:00 ann cyd #2 from 10:00",
    "invite board 9:00 ann #3 over first over second",
    "invite first 12:00 ann #4 from 9:00",
  ]
  expect office.hears(:tick) == []
}

test "a delegate's meeting is moved if the required person's has nowhere to go" {
  var office = hourly_office()
  _ = office.hears(booked("fixed", "ann", 9, hours(9, 10)))
  _ = office.hears(booked("sync", "dee", 9))
  expect office.hears(wants("board", "ann/dee", hours(9, 10), 2))
    == ["invite board 9:00 dee #1 over sync", "invite sync 10:00 dee #2 from 9:00"]
}

fn board_at_ten(until: Int = 11) -> Event { wants("board", "ann bob/dee", hours(10, until), 5) }

test "someone who is freed by a move comes in person, and their delegate is still there to ask" {
  var office = Office([booked("sync", "ann bob", 10)])
  expect office.hears(board_at_ten())
    == ["invite board 10:00 ann bob #1 over sync", "invite sync 9:00 ann bob #2 from 10:00"]
  expect office.hears(no(1, "bob"))
    == ["release board 10:00 bob #1 over sync", "invite board 10:00 dee #1 over sync"]

  for reply in [yes(1, "ann"), yes(1, "dee"), yes(2, "ann")] { expect office.hears(reply) == [] }

  expect office.hears(yes(2, "bob")) == [
    "confirm sync 9:00 ann bob #2 from 10:00",
    "release sync 10:00 ann bob #0",
    "confirm board 10:00 ann dee #1 over sync",
  ]
}

test "a delegate who is freed by a move saves a second one" {
  var office = Office([booked("sync", "ann dee", 10), booked("chat", "bob", 10)])
  expect office.hears(board_at_ten())
    == ["invite board 10:00 ann dee #1 over sync", "invite sync 9:00 ann dee #2 from 10:00"]
}

test "a delegate comes if that moves a less important meeting" {
  var office = Office([booked("budget", "bob", 10, priority: 4), booked("chat", "dee", 10)])
  expect office.hears(board_at_ten())
    == ["invite board 10:00 ann dee #1 over chat", "invite chat 9:00 dee #2 from 10:00"]
}

test "a delegate comes if that spares a lesser meeting's hold" {
  var office = Office([booked("sync", "ann cyd", 10)])
  expect office.hears(wants("chat", "bob", hours(10, 17)))
    == ["invite chat 10:00 bob #1", "invite chat 11:00 bob #2", "invite chat 12:00 bob #3"]
  expect office.hears(board_at_ten())
    == ["invite board 10:00 ann dee #4 over sync", "invite sync 9:00 ann cyd #5 from 10:00"]
}

test "a meeting that frees two people counts once against a later time" {
  var office = Office([booked("sync", "ann bob", 10), booked("chat", "ann", 11)])
  expect office.hears(board_at_ten(12))
    == ["invite board 10:00 ann bob #1 over sync", "invite sync 9:00 ann bob #2 from 10:00"]
}

test "a move doesn't free someone's protected time" {
  protects = free("bob", hours(9, 17), [hours(10, 11)])
  var office = Office([booked("sync", "ann bob", 10), protects])
  expect office.hears(board_at_ten())
    == ["invite board 10:00 ann dee #1 over sync", "invite sync 9:00 ann bob #2 from 10:00"]
}

test "an open time that needs a delegate beats making room" {
  var office = Office([booked("chat", "bob", 10)])
  expect office.hears(board_at_ten()) == ["invite board 10:00 ann dee #1"]
}

test "a meeting starts just late enough to leave room for the one that it displaces" {
  var office = Office([booked("sync", each("ann", "ann/zoe"), 11, hours(9, 12))])
  long = Request { ..ask("board", "ann", hours(9, 14), 5), length: 3h }
  expect office.hears(:request(long))
    == ["invite board 10:00 ann #1 over sync", "invite sync 9:00 ann #2 from 11:00"]
}

test "a delegate comes if a move only works with the required person" {
  var office = Office([booked("sync", "ann/bob", 10, hours(10, 12))])
  long = Request { ..ask("board", "ann bob/dee", hours(10, 12), 5), length: 2h }
  expect office.hears(:request(long))
    == ["invite board 10:00 ann dee #1 over sync", "invite sync 11:00 bob #2 from 10:00"]
}

test "a tiny step is searched at once, and to the step" {
  (step, opening) = each((1us, at(9) + 7us), (1ms, at(9) + 1ms))
  var office = Office([], Policy { step }, at(0))
  _ = office.hears(free("ann", Span { start: at(9) + 7us, end: at(14) }))
  _ = office.hears(booked("sync", "ann", 11, hours(9, 12)))
  long = Request { ..ask("board", "ann", hours(9, 14), 5), length: 3h }
  invitations = office.report(:request(long)).instructions
  expect invitations.map(each => each.time.start) == [opening + 1h, opening]
}

test "a lesser meeting's hold is bumped before a booking is moved" {
  var office = hourly_office(1)
  _ = office.hears(booked("sync", "ann", 9))
  expect office.hears(wants("chat", "ann cyd")) == ["invite chat 10:00 ann cyd #1"]
  expect office.hears(wants("peer", "ann", hours(10, 11))) == []
  expect office.hears(wants("board", "ann", hours(9, 11), 2)) == [
    "release chat 10:00 ann cyd #1",
    "invite board 10:00 ann #2",
    "invite chat 11:00 ann cyd #3",
  ]
}

test "a crisis takes a coffee's hold and not a board's, though that's later or needs a delegate" {
  var office = Office([wants("board", "ann bob", hours(10, 11), 8), yes(1, "ann")])
  (seat, person, hour) = each(("ann", "ann", 11), ("ann/dee", "dee", 10))
  _ = office.hears(wants("coffee", person, hours(hour, hour + 1), 0))
  expect office.hears(wants("crisis", seat, hours(10, hour + 1), 9))
    == ["release coffee {hour}:00 {person} #2", "invite crisis {hour}:00 {person} #3"]
  expect office.hears(yes(1, "bob")) == ["confirm board 10:00 ann bob #1"]
}

test "a move's new time weighs as much as the meeting that waits for it" {
  var office = Office([
    booked("sync", "ann bob", 9, hours(9, 11)),
    wants("board", "bob", hours(9, 10), 8),
    wants("audit", "ann", hours(11, 12), 3),
  ])
  expect office.hears(wants("crisis", "ann", hours(10, 12), 9))
    == ["release audit 11:00 ann #3", "invite crisis 11:00 ann #4"]
}

test "taking no hold beats taking one of the lowest priority there is" {
  var office = Office([
    booked("first", "ann", 10),
    booked("second", "ann", 11),
    wants("coffee", "bob", hours(10, 11), Int.min_value()),
  ])
  expect office.hears(wants("crisis", "ann bob", hours(10, 12), 9))
    == ["invite crisis 11:00 ann bob #2 over second", "invite second 9:00 ann #3 from 11:00"]
}

// Seat n is "an/bn/cn". All of them have a meeting of their own at each hour from 9 to 17, and
// nothing from then until 21.
fn busy_team(seats: Int) -> (Office, Text) {
  var office = hourly_office(3), required = ""
  for seat in 0..seats {
    for person in ["a{seat}", "b{seat}", "c{seat}"] {
      _ = office.hears(free(person, hours(9, 21)))
      for hour in 9..17 {
        _ = office.hears(booked("{person} {hour}", person, hour, hours(9, 21)))
      }
    }

    required += " a{seat}/b{seat}/c{seat}"
  }

  (office, required)
}

// Going through the other seats' half a million choices would run out of time.
test "a last seat whose meetings are stuck together doesn't hold up the search" {
  is_order_at_fault = each(false, true)
  (team, required) = busy_team(11)
  var office = team
  _ = office.hears(free("guest", hours(17, 18)))
  for person in ["x", "y", "z"] {
    // With two hours open, the first meeting takes the only one that suits the second.
    _ = office.hears(free(person, hours(9, if is_order_at_fault { 19 } else { 18 }), [
      hours(11, 17),
    ]))
    _ = office.hears(booked("{person} first", person, 9, hours(9, 21)))
    _ = office.hears(booked("{person} second", "{person} guest", 10, hours(9, 21)))
  }

  board = Request { ..ask("board", "{required} x/y/z", hours(9, 11), 5), length: 2h }
  expect office.hears(:request(board)) == []
  expect office.hears(:abandon("z first"))
    .any(line => line.starts_with("invite board 9:00 a0 a1 a2 a3 a4 a5 a6 a7 a8 a9 a10 z #"))
}

// There are far too many choices to try, so this needs the search to skip weightier holds.
test "a meeting of thirty seats takes the least important holds, and then the fewest delegates" {
  var office = Office(now: at(0)), required = "", expected = List<Text>()
  for seat in 0..30 {
    for (person, priority) in [
      ("a{seat}", 8 - seat % 8),
      ("b{seat}", 2 + seat % 2),
      ("c{seat}", seat % 3),
    ] {
      _ = office.hears(free(person, hours(9, 10)))
      _ = office.hears(wants(person, person, hours(9, 10), priority))
    }

    required += " a{seat}/b{seat}/c{seat}"
    expected.push(
      if seat % 8 >= 6 { "a{seat}" } else if seat % 2 == 0 { "b{seat}" } else { "c{seat}" }
    )
  }

  told = office.report(wants("board", required, hours(9, 10), 9)).instructions
  expect told.filter(each => each.action == :invite).map(each => each.person) == expected
}
