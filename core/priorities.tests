// What follows when a priority changes. The hours are Thursday's, and each event comes on the
// Monday before, at 9, unless a test gives another hour.

import /negotiator { Event, Negotiator, PriorityChange }
import ./policy { Policy }
import ./samples { booked, free, leaves, lines, monday, no, tell, wants, yes }
import ./times { at, hours }

fn ranks(meeting: Str, priority: Int) -> Event {
  :reprioritize(PriorityChange { meeting, priority })
}

// Everyone is free from 9 to 17, and then these events come.
fn office(events: [Event]) -> Negotiator {
  var desk = Negotiator.new(Policy {})
  for person in ["ann", "bob", "cyd"] { _ = tell(edit desk, free(person, hours(9, 17))) }
  for event in events { _ = tell(edit desk, event) }

  desk
}

test "a meeting takes another's hold as soon as it's the more important" {
  var desk = office([wants("review", "ann", hours(10, 11), 3)])
  expect tell(edit desk, wants("audit", "ann", hours(10, 11), 1)) == []
  change = each(ranks("audit", 4), ranks("review", 0))
  if change == ranks("audit", 4) { expect tell(edit desk, ranks("audit", 3)) == [] }
  expect tell(edit desk, change) == ["release review 10 ann #1", "invite audit 10 ann #2"]
}

test "a meeting asks another to move as soon as it's the more important" {
  var desk = office([booked("sync", "bob cyd", 10, priority: 5)])
  expect tell(edit desk, wants("board", "ann bob", hours(10, 11), 2)) == []
  change = each(
    ranks("board", 6),
    ranks("sync", 1),
    ranks("board", Int.max_value()),
    ranks("sync", Int.min_value()),
  )
  expect tell(edit desk, change)
    == ["invite board 10 ann bob #1 over sync", "invite sync 9 bob cyd #2 from 10"]
}

test "holds keep their numbers, answers and reminder times, and the same priority is a tick" {
  var desk = office([wants("board", "ann bob", priority: 5), yes(1, "ann")])
  expect tell(edit desk, no(2, "bob"))
    == ["release board 10 bob ann #2", "invite board 12 ann bob #4"]
  expect tell(edit desk, ranks("board", -1), monday + 6) == []
  expect tell(edit desk, each(Event.tick, ranks("board", -1)), monday + 24)
    == ["remind board 9 bob #1", "remind board 11 ann bob #3", "remind board 12 ann bob #4"]
  expect tell(edit desk, yes(1, "bob"), monday + 24)
    == ["confirm board 9 ann bob #1", "release board 11 ann bob #3", "release board 12 ann bob #4"]
}

test "a time that was declined isn't offered again at a new priority" {
  var desk = office([wants("board", "ann bob", hours(10, 11)), no(1, "bob")])
  expect tell(edit desk, ranks("board", each(0, 9))) == []
}

test "a meeting keeps its place in the order reported" {
  var desk = office([
    free("ann", hours(0, 0)),
    wants("review", "ann", hours(10, 11), 1),
    wants("audit", "ann", hours(10, 11), 3),
  ])
  expect tell(edit desk, ranks("review", 3)) == []
  expect tell(edit desk, free("ann", hours(9, 17))) == ["invite review 10 ann #1"]
}

test "a short meeting makes room at its new priority" {
  var desk = office([
    booked("board", "ann bob", 10, hours(10, 12), 5),
    booked("sync", "bob cyd", 11, priority: 5),
  ])
  expect tell(edit desk, leaves("bob")) == ["release board 10 bob #0", "short board"]
  expect tell(edit desk, ranks("board", 6)) == [
    "invite board 11 ann bob #1 from 10 over sync",
    "invite sync 9 bob cyd #2 from 11",
    "short board",
  ]
}

test "a confirmed meeting that's lowered is asked to move, and keeps its slot until that's agreed" {
  var desk = office([
    wants("sync", "bob", priority: 5),
    yes(2, "bob"),
    wants("board", "bob", hours(10, 11), 2),
  ])
  expect tell(edit desk, ranks("sync", 1))
    == ["invite board 10 bob #4 over sync", "invite sync 9 bob #5 from 10"]
  expect tell(edit desk, yes(4, "bob")) == []
  expect tell(edit desk, yes(5, "bob")) == [
    "confirm sync 9 bob #5 from 10",
    "release sync 10 bob #2",
    "confirm board 10 bob #4 over sync",
  ]
}

test "only a known meeting's priority can change, but it may have begun" {
  var desk =
    office([booked("sync", "bob cyd", 10, priority: 5), wants("chat", "ann"), :abandon("chat")])
  before = copy desk
  expect tell(edit desk, ranks(each("nothing", "chat"), 9)) fails :unknown_meeting
  expect desk == before
  expect lines(desk.report(at(10) + 30m, ranks("sync", 9))) == []
  expect desk != before and Negotiator.restore(desk.snapshot()) == desk
}
