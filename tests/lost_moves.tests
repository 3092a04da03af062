// Who may take a move's new time, and how the move then picks again.

import random
import /core/hold { Instruction }
import /core/request { Request }
import /core/samples { ask, booked, crisis, free, wants, yes }
import /core/span { Span }
import /core/times { at, hours }
import /negotiator { Availability, Event }
import ./office { Office, hourly_office, office_with_a_move }

test "a move that loses its time doesn't take one that has opened for the more important meeting" {
  var office = hourly_office(1)
  _ = office.hears(free("ann", hours(9, 13), [hours(10, 12)]))
  _ = office.hears(booked("sync", "ann", 9))
  expect office.hears(wants("board", "ann", hours(9, 12), 2))
    == ["invite board 9:00 ann #1 over sync", "invite sync 12:00 ann #2 from 9:00"]
  expect office.hears(free("ann", hours(9, 11))) == [
    "release sync 12:00 ann #2 from 9:00",
    "release board 9:00 ann #1 over sync",
    "invite board 10:00 ann #3",
  ]
}

test "a move that loses its time doesn't pick before a more important request" {
  var office = hourly_office(1)
  _ = office.hears(free("ann", hours(9, 13), [hours(10, 12)]))
  _ = office.hears(booked("sync", "ann", 9))
  expect office.hears(wants("crisis", "ann", hours(10, 11), 3)) == []
  expect office.hears(wants("board", "ann", hours(9, 10), 2))
    == ["invite board 9:00 ann #1 over sync", "invite sync 12:00 ann #2 from 9:00"]
  expect office.hears(free("ann", hours(9, 14), [hours(11, 13)])) == [
    "release sync 12:00 ann #2 from 9:00",
    "invite crisis 10:00 ann #3",
    "invite sync 13:00 ann #4 from 9:00",
  ]
}

test "a move that two meetings wait for doesn't take the more important one's open time" {
  var office = hourly_office(1)
  _ = office.hears(free("ann", hours(9, 13), [hours(10, 12)]))
  _ = office.hears(booked("sync", "ann bob", 9))
  expect office.hears(wants("crisis", "ann", hours(9, 11), 3))
    == ["invite crisis 9:00 ann #1 over sync", "invite sync 12:00 ann bob #2 from 9:00"]
  expect office.hears(wants("board", "bob", hours(9, 10), 2))
    == ["invite board 9:00 bob #3 over sync"]
  expect office.hears(free("ann", hours(9, 14), [hours(11, 13)])) == [
    "release sync 12:00 ann bob #2 from 9:00",
    "release crisis 9:00 ann #1 over sync",
    "invite crisis 10:00 ann #4",
    "invite sync 13:00 ann bob #5 from 9:00",
  ]
}

test "a hold whose move has nowhere left to go falls before any meeting picks" {
  var office = hourly_office(1)
  _ = office.hears(free("ann", hours(9, 13)))
  _ = office.hears(booked("first", "ann", 9, hours(9, 13)))
  _ = office.hears(booked("second", "ann", 10, hours(9, 13)))

  // The peer picks before the board, but can't take its moves' times.
  expect office.hears(wants("peer", "ann zoe", hours(11, 17), 2)) == []
  expect office.hears(:request(Request { ..ask("board", "ann", hours(9, 11), 2), length: 2h })) == [
    "invite board 9:00 ann #1 over first over second",
    "invite first 11:00 ann #2 from 9:00",
    "invite second 12:00 ann #3 from 10:00",
  ]
  expect office.hears(free("zoe", hours(9, 17))) == []
  expect office.hears(free("ann", hours(9, 14), [hours(12, 13)])) == [
    "release second 12:00 ann #3 from 10:00",
    "release board 9:00 ann #1 over first over second",
    "release first 11:00 ann #2 from 9:00",
    "invite peer 11:00 ann zoe #4",
  ]
}

test "moves that lose their times together pick again by their windows' ends" {
  var office = hourly_office()
  _ = office.hears(booked("first", "ann", 9))
  _ = office.hears(booked("second", "ann", 10, hours(9, 15)))
  _ = office.hears(free("ann", hours(9, 15), [hours(11, 13)]))
  expect office.hears(:request(Request { ..ask("board", "ann", hours(9, 11), 2), length: 2h })) == [
    "invite board 9:00 ann #1 over first over second",
    "invite second 13:00 ann #2 from 10:00",
    "invite first 14:00 ann #3 from 9:00",
  ]
  expect office.hears(free("ann", hours(9, 17), [hours(12, 16)])) == [
    "release first 14:00 ann #3 from 9:00",
    "release second 13:00 ann #2 from 10:00",
    "invite second 11:00 ann #4 from 10:00",
    "invite first 16:00 ann #5 from 9:00",
  ]
}

// The board needs all of ann's morning, and her meetings then have only these hours to go to.
fn full_morning(window_ends: [Int], open: [Int]) -> (Office, List<Instruction>) {
  var office = hourly_office()
  for place, end in window_ends {
    _ = office.hears(booked("sync {place}", "ann", 9 + place, hours(9, end)))
  }

  _ = office.hears(free_for_the_morning_and(open))
  board = Request { ..ask("board", "ann", hours(9, 13), 2), length: 4h }
  invitations = office.report(:request(board)).instructions
  (office, invitations)
}

fn free_for_the_morning_and(open: [Int]) -> Event {
  spans = [hours(9, 13)] + open.map(hour => hours(hour, hour + 1))
  :availability(Availability { person: "ann", free: spans })
}

fn unnumbered(instructions: [Instruction]) -> List<Instruction> {
  instructions.map(each => Instruction { ..each, hold: 0 })
}

test "moves that lose their times get those of a fresh plan, and the hold stands" (seed: Int) {
  var rng = random.new(seed)
  window_ends = List.filled_by(4, _ => 17 + rng.below(12))
  open = List.filled_by(6, _ => 17 + rng.below(12))
  (_, fresh) = full_morning(window_ends, open)

  (waiting, _) = full_morning(window_ends, [13, 14, 15, 16])
  var office = waiting
  told = office.report(free_for_the_morning_and(open)).instructions
  expect unnumbered(told.filter(each => each.action == :invite))
    == unnumbered(fresh.filter(each => each.meeting != "board"))
  expect told.any(each => each.meeting == "board") == fresh.is_empty()
}

// It needs both the sync's slot and its new time.
fn long_crisis(length: Duration) -> Event {
  window = Span { start: at(9), end: at(9) + length }
  :request(Request { ..ask("crisis", "cyd", window, 9), length })
}

// `hold` is the crisis's number.
fn crisis_takes_ten(hold: Int) -> List<Text> {
  [
    "release sync 10:00 ann cyd #2 from 9:00",
    "invite crisis 10:00 cyd #{hold}",
    "invite sync 11:00 ann cyd #{hold + 1} from 9:00",
  ]
}

test "a crisis takes the new time of a move for a lesser meeting, whose answers stand" {
  var office = office_with_a_move([yes(1, "ann")])
  expect office.hears(crisis("cyd")) == crisis_takes_ten(3)

  for reply in [yes(4, "ann"), yes(4, "cyd")] { expect office.hears(reply) == [] }
  expect office.hears(yes(1, "bob")) == [
    "confirm sync 11:00 ann cyd #4 from 9:00",
    "release sync 9:00 ann cyd #0",
    "confirm board 9:00 ann bob #1 over sync",
  ]
}

test "a move keeps its new time from a meeting that matters no more than the one that waits" {
  var office = office_with_a_move([yes(1, "ann")])
  expect office.hears(crisis("cyd", priority: each(5, 3))) == []
}

test "a hold falls if a crisis takes the last time that its move could have" {
  var office = office_with_a_move([yes(1, "ann")], sync_until: 11)
  expect office.hears(crisis("cyd")) == [
    "release sync 10:00 ann cyd #2 from 9:00",
    "invite crisis 10:00 cyd #3",
    "release board 9:00 ann bob #1 over sync",
  ]

  // The sync still has its slot, and the board is still requested.
  expect office.hears(:abandon("crisis")) == [
    "release crisis 10:00 cyd #3",
    "invite board 9:00 ann bob #4 over sync",
    "invite sync 10:00 ann cyd #5 from 9:00",
  ]
}

test "a crisis that has an open time leaves a move alone" {
  var office = office_with_a_move([yes(1, "ann")])
  expect office.hears(crisis("cyd", hours(10, 12))) == ["invite crisis 11:00 cyd #3"]
}

test "a move ranks with the most important meeting that waits for it" {
  var office = office_with_a_move([yes(1, "ann")])
  expect office.hears(wants("audit", "cyd", hours(9, 10), 9))
    == ["invite audit 9:00 cyd #3 over sync"]
  if each(false, true) {
    expect office.hears(crisis("cyd", priority: 10)) == crisis_takes_ten(4)
  } else {
    expect office.hears(crisis("cyd", priority: 7)) == []
    expect office.hears(:abandon("audit"))
      == ["release audit 9:00 cyd #3 over sync"] + crisis_takes_ten(4)
  }
}

test "a crisis only takes a meeting's slot and its new time if that meeting gets another" {
  var office = office_with_a_move([yes(1, "ann")])
  expect office.hears(long_crisis(2h)) == [
    "release sync 10:00 ann cyd #2 from 9:00",
    "invite crisis 9:00 cyd #3 over sync",
    "invite sync 11:00 ann cyd #4 from 9:00",
  ]

  office = office_with_a_move([yes(1, "ann")], sync_until: 11)
  expect office.hears(long_crisis(2h)) == []
}

test "a move may pick what a crisis leaves of the time that it had" {
  var office = office_with_a_move([yes(1, "ann")])
  expect office.hears(long_crisis(90m)) == [
    "release sync 10:00 ann cyd #2 from 9:00",
    "invite crisis 9:00 cyd #3 over sync",
    "invite sync 10:30 ann cyd #4 from 9:00",
  ]
}

test "a move whose time is taken picks again in the turn of the meeting that waits for it" {
  priority = each(3, 7)
  rest: List<Text> = if priority == 3 {
    ["invite sync 10:00 dee cyd #4 from 9:00"]
  } else {
    ["invite chat 10:00 cyd #4", "invite sync 11:00 dee cyd #5 from 9:00"]
  }

  // The chat gets no turn until zoe's calendar is in, and neither does the crisis.
  var office = Office([
    free("ann", hours(9, 11)),
    booked("sync", "ann/dee cyd", 9),
    wants("board", "ann bob", hours(9, 10), 5),
    wants("chat", "zoe/cyd", hours(10, 11), priority),
    crisis("zoe ann"),
  ])

  expect office.hears(free("zoe", hours(9, 17)))
    == ["release sync 10:00 ann cyd #2 from 9:00", "invite crisis 10:00 zoe ann #3"] + rest
}
