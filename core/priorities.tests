// What follows when a priority changes. The hours are Thursday's, and each event comes on the
// Monday before, at 9, unless a test gives another hour.

import /negotiator { Event, Negotiator, PriorityChange }
import ./policy { Policy }
import ./samples { booked, free, leaves, lines, monday, no, tell, wants, yes }
import ./times { at, hours }

fn ranks(meeting: Str, priority: Int) -> Event {
  :reprioritize(PriorityChange { meeting, priority })
}

// Everyone is free from 9 to 17, and then these events come.
fn office(events: [Event]) -> Negotiator {
  var desk = Negotiator.new(Policy {})
  for person in ["ann", "bob", "cyd"] { _ = tell(edit desk, free(person, hours(9, 17))) }
  for event in events { _ = tell(edit desk, event) }

  desk
}

test "a meeting takes another's hold as soon as it's the more important" {
  var desk = office([wants("review", "ann", hours(10, 11), 3)])
  expect tell(edit desk, wants("audit", "ann", hours(10, 11), 1)) == []
  change = each(ranks("audit", 4), ranks("review", 0))
  if change == ranks("audit", 4) { expect tell(edit desk, ranks("audit", 3)) == [] }
  expect tell(edit desk, change) == ["release review 10 ann #1", "invite audit 10 ann #2"]
}

test "a meeting asks another to move as soon as it's the more important" {
  var desk = office([booked("sync", "bob cyd", 10, priority: 5)])
  expect tell(edit desk, wants("board", "ann bob", hours(10, 11), 2)) == []
  change = each(
    ranks("board", 6),
    ranks("sync", 1),
    ranks("board", Int.max_value()),
    ranks("sync", Int.min_value()),
  )
  expect tell(edit desk, change)
    == ["invite board 10 ann bob #1 over sync", "invite sync 9 bob cyd #2 from 10"]
}

test "holds keep their numbers, answers and reminder times, and the same priority is a tick" {
  var desk = office([wants("board", "ann bob", priority: 5), yes(1, "ann")])
  expect tell(edit desk, no(2, "bob"))
    == ["release board 10 bob ann #2", "invite board 12 ann bob #4"]
  expect tell(edit desk, ranks("board", -1), monday + 6) == []
  expect tell(edit desk, each(Event.tick, ranks("board", -1)), monday + 24)
    == ["remind board 9 bob #1", "remind board 11 ann bob #3", "remind board 12 ann bob #4"]
  expect tell(edit desk, yes(1, "bob"), monday + 24)
    == ["confirm board 9 ann bob #1", "release board 11 ann bob #3", "release board 12 ann bob #4"]
}

test "a time that was declined isn't offered again at a new priority" {
  var desk = office([wants("board", "ann bob", hours(10, 11)), no(1, "bob")])
  expect tell(edit desk, ranks("board", each(0, 9))) == []
}

test "a meeting keeps its place in the order reported" {
  var desk = office([
    free("ann", hours(0, 0)),
    wants("review", "ann", hours(10, 11), 1),
    wants("audit", "ann", hours(10, 11), 3),
  ])
  expect tell(edit desk, ranks("review", 3)) == []
  expect tell(edit desk, free("ann", hours(9, 17))) == ["invite review 10 ann #1"]
}

test "a short meeting makes room at its new priority" {
  var desk = office([
    booked("board", "ann bob", 10, hours(10, 12), 5),
    booked("sync", "bob cyd", 11, priority: 5),
  ])
  expect tell(edit desk, leaves("bob")) == ["release board 10 bob #0", "short board"]
  expect tell(edit desk, ranks("board", 6)) == [
    "invite board 11 ann bob #1 from 10 over sync",
    "invite sync 9 bob cyd #2 from 11",
    "short board",
  ]
}

test "a confirmed meeting that's lowered is asked to move, and keeps its slot until that's agreed" {
  var desk = office([
    wants("sync", "bob", priority: 5),
    yes(2, "bob"),
    wants("board", "bob", hours(10, 11), 2),
  ])
  expect tell(edit desk, ranks("sync", 1))
    == ["invite board 10 bob #4 over sync", "invite sync 9 bob #5 from 10"]
  expect tell(edit desk, yes(4, "bob")) == []
  expect tell(edit desk, yes(5, "bob")) == [
    "confirm sync 9 bob #5 from 10",
    "release sync 10 bob #2",
    "confirm board 10 bob #4 over sync",
  ]
}

test "only a known meeting's priority can change, but it may have begun" {
  var desk =
    office([booked("sync", "bob cyd", 10, priority: 5), wants("chat", "ann"), :abandon("chat")])
  before = copy desk
  expect tell(edit desk, ranks(each("nothing", "chat"), 9)) fails :unknown_meeting
  expect desk == before
  expect lines(desk.report(at(10) + 30m, ranks("sync", 9))) == []
  expect desk != before and Negotiator.restore(desk.snapshot()) == desk
}

// The board holds 10 under number 1, and the sync is asked to move to 9 under number 2.
fn office_with_a_move() -> Negotiator {
  office([booked("sync", "bob cyd", 10, priority: 3), wants("board", "ann bob", hours(10, 11), 5)])
}

test "a move is called off once the meeting that waits is no more important, and nobody declined" {
  var desk = office_with_a_move()
  for reply in [yes(1, "ann"), yes(1, "bob"), yes(2, "bob")] { _ = tell(edit desk, reply) }
  change = each(ranks("board", 3), ranks("board", 0), ranks("sync", 5), ranks("sync", 8))
  expect tell(edit desk, change)
    == ["release board 10 bob ann #1 over sync", "release sync 9 bob cyd #2 from 10"]

  expect tell(edit desk, yes(2, "cyd")) fails :not_invited
  expect tell(edit desk, ranks("board", 9))
    == ["invite board 10 ann bob #3 over sync", "invite sync 9 bob cyd #4 from 10"]
}

test "a move goes on, with its answers, while the meeting that waits is still more important" {
  var desk = office_with_a_move()
  for reply in [yes(1, "ann"), yes(1, "bob"), yes(2, "bob")] { _ = tell(edit desk, reply) }
  expect tell(edit desk, ranks(each("board", "sync"), 4)) == []
  expect tell(edit desk, yes(2, "cyd")) == [
    "confirm sync 9 bob cyd #2 from 10",
    "release sync 10 bob cyd #0",
    "confirm board 10 ann bob #1 over sync",
  ]
}

test "a move goes on for the one of two waiting meetings that's still more important" {
  var desk = office_with_a_move()
  _ = tell(edit desk, wants("crisis", "cyd", hours(10, 11), 9))
  expect tell(edit desk, ranks("sync", 7)) == ["release board 10 bob ann #1 over sync"]
}

test "a move's new time ranks with the latest priority of the meeting that waits for it" {
  var desk = office_with_a_move()
  expect tell(edit desk, wants("audit", "cyd", hours(9, 10), 5)) == []
  expect tell(edit desk, ranks("board", 4)) == [
    "release sync 9 bob cyd #2 from 10",
    "invite audit 9 cyd #3",
    "invite sync 11 bob cyd #4 from 10",
  ]
}

test "a hold keeps its other answers and moves, if a delegate can replace whoever it gives up" {
  var desk = office([
    booked("chat", "ann", 10),
    booked("sync", "bob", 10),
    wants("board", "ann bob/dee", hours(10, 11), 5),
    free("dee", hours(9, 17)),
    yes(1, "ann"),
    yes(2, "ann"),
  ])
  expect tell(edit desk, ranks("sync", 5)) == [
    "release board 10 bob #1 over chat over sync",
    "invite board 10 dee #1 over chat",
    "release sync 9 bob #3 from 10",
  ]

  expect tell(edit desk, yes(1, "dee")).last() == "confirm board 10 ann dee #1 over chat"
}

test "a short meeting keeps its new time when it's raised above the one that waited" {
  var desk = office_with_a_move()
  _ = tell(edit desk, leaves("cyd", "sync"))
  expect tell(edit desk, ranks("sync", 9))
    == ["release board 10 bob ann #1 over sync", "short sync"]
}

test "a rescue that's lowered stops making room, and keeps its slot" {
  var desk = office([
    booked("board", "ann bob", 10, hours(10, 12), 5),
    booked("sync", "bob cyd", 11),
    leaves("bob"),
  ])
  expect tell(edit desk, ranks("board", 1)) == [
    "release board 11 bob ann #1 from 10 over sync",
    "release sync 9 bob cyd #2 from 11",
    "short board",
  ]
}

test "a crisis takes a coffee's hold and not a board's, though that's later or needs a delegate" {
  var desk =
    office([free("dee", hours(9, 17)), wants("board", "ann bob", hours(10, 11), 8), yes(1, "ann")])
  (seat, person, hour) = each(("ann", "ann", 11), ("ann/dee", "dee", 10))
  _ = tell(edit desk, wants("coffee", person, hours(hour, hour + 1), 0))
  expect tell(edit desk, wants("crisis", seat, hours(10, hour + 1), 9))
    == ["release coffee {hour} {person} #2", "invite crisis {hour} {person} #3"]
  expect tell(edit desk, yes(1, "bob")) == ["confirm board 10 ann bob #1"]
}

test "a move's new time weighs as much as the meeting that waits for it" {
  var desk = office([
    booked("sync", "ann bob", 9, hours(9, 11)),
    wants("board", "bob", hours(9, 10), 8),
    wants("audit", "ann", hours(11, 12), 3),
  ])
  expect tell(edit desk, wants("crisis", "ann", hours(10, 12), 9))
    == ["release audit 11 ann #3", "invite crisis 11 ann #4"]
}

test "taking no hold beats taking one of the lowest priority there is" {
  var desk = office([
    booked("first", "ann", 10),
    booked("second", "ann", 11),
    wants("coffee", "bob", hours(10, 11), Int.min_value()),
  ])
  expect tell(edit desk, wants("crisis", "ann bob", hours(10, 12), 9))
    == ["invite crisis 11 ann bob #2 over second", "invite second 9 ann #3 from 11"]
}
