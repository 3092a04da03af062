// What follows when a priority changes.

import /core/samples { booked, crisis, free, leaves, no, ranks, wants, yes }
import /core/times { at, hours }
import /negotiator { Event, Negotiator }
import ./office { Office, friday_before, office_with_a_move }

test "a meeting takes another's hold as soon as it's the more important" {
  var office = Office([wants("review", "ann", hours(10, 11), 3)])
  expect office.hears(wants("audit", "ann", hours(10, 11), 1)) == []
  change = each(ranks("audit", 4), ranks("review", 0))
  if change == ranks("audit", 4) { expect office.hears(ranks("audit", 3)) == [] }
  expect office.hears(change) == ["release review 10:00 ann #1", "invite audit 10:00 ann #2"]
}

test "a meeting asks another to move as soon as it's the more important" {
  var office = Office([booked("sync", "bob cyd", 10, priority: 5)])
  expect office.hears(wants("board", "ann bob", hours(10, 11), 2)) == []
  change = each(
    ranks("board", 6),
    ranks("sync", 1),
    ranks("board", Int.max_value()),
    ranks("sync", Int.min_value()),
  )
  expect office.hears(change)
    == ["invite board 10:00 ann bob #1 over sync", "invite sync 9:00 bob cyd #2 from 10:00"]
}

test "holds keep their numbers, answers and reminder times, and the same priority is a tick" {
  var office = Office([wants("board", "ann bob", priority: 5), yes(1, "ann")])
  expect office.hears(no(2, "bob"))
    == ["release board 10:00 bob ann #2", "invite board 12:00 ann bob #4"]
  expect office.hears_at(at(friday_before + 6), ranks("board", -1)) == []
  expect office.hears_at(at(friday_before + 24), each(Event.tick, ranks("board", -1))) == [
    "remind board 9:00 bob #1",
    "remind board 11:00 ann bob #3",
    "remind board 12:00 ann bob #4",
  ]
  expect office.hears(yes(1, "bob")) == [
    "confirm board 9:00 ann bob #1",
    "release board 11:00 ann bob #3",
    "release board 12:00 ann bob #4",
  ]
}

test "a time that was declined isn't offered again at a new priority" {
  var office = Office([wants("board", "ann bob", hours(10, 11)), no(1, "bob")])
  expect office.hears(ranks("board", each(0, 9))) == []
}

test "a meeting keeps its place in the order reported" {
  var office = Office([
    free("ann", hours(0, 0)),
    wants("review", "ann", hours(10, 11), 1),
    wants("audit", "ann", hours(10, 11), 3),
  ])
  expect office.hears(ranks("review", 3)) == []
  expect office.hears(free("ann", hours(9, 17))) == ["invite review 10:00 ann #1"]
}

test "a short meeting makes room at its new priority" {
  var office = Office([
    booked("board", "ann bob", 10, hours(10, 12), 5),
    booked("sync", "bob cyd", 11, priority: 5),
  ])
  expect office.hears(leaves("bob")) == ["release board 10:00 bob #0", "short board"]
  expect office.hears(ranks("board", 6)) == [
    "invite board 11:00 ann bob #1 from 10:00 over sync",
    "invite sync 9:00 bob cyd #2 from 11:00",
    "short board",
  ]
}

test "a confirmed meeting that's lowered is asked to move, and keeps its slot until that's agreed" {
  var office = Office([
    wants("sync", "bob", priority: 5),
    yes(2, "bob"),
    wants("board", "bob", hours(10, 11), 2),
  ])
  expect office.hears(ranks("sync", 1))
    == ["invite board 10:00 bob #4 over sync", "invite sync 9:00 bob #5 from 10:00"]
  expect office.hears(yes(4, "bob")) == []
  expect office.hears(yes(5, "bob")) == [
    "confirm sync 9:00 bob #5 from 10:00",
    "release sync 10:00 bob #2",
    "confirm board 10:00 bob #4 over sync",
  ]
}

test "only a known meeting's priority can change, but it may have begun" {
  var office =
    Office([booked("sync", "bob cyd", 10, priority: 5), wants("chat", "ann"), :abandon("chat")])
  before = copy office.desk
  expect office.hears(ranks(each("nothing", "chat"), 9)) fails :unknown_meeting
  expect office.desk == before
  expect office.hears_at(at(10) + 30m, ranks("sync", 9)) == []
  expect office.desk != before and Negotiator.restore(office.desk.snapshot()) == office.desk
}

test "a move is called off once the meeting that waits is no more important, and nobody declined" {
  var office = office_with_a_move([yes(1, "ann"), yes(1, "bob"), yes(2, "ann")], sync_priority: 3)
  change = each(ranks("board", 3), ranks("board", 0), ranks("sync", 5), ranks("sync", 8))
  expect office.hears(change)
    == ["release board 9:00 ann bob #1 over sync", "release sync 10:00 ann cyd #2 from 9:00"]

  expect office.hears(yes(2, "cyd")) fails :not_invited
  expect office.hears(ranks("board", 9))
    == ["invite board 9:00 ann bob #3 over sync", "invite sync 10:00 ann cyd #4 from 9:00"]
}

test "a move goes on, with its answers, while the meeting that waits is still more important" {
  var office = office_with_a_move([yes(1, "ann"), yes(1, "bob"), yes(2, "ann")], sync_priority: 3)
  expect office.hears(ranks(each("board", "sync"), 4)) == []
  expect office.hears(yes(2, "cyd")) == [
    "confirm sync 10:00 ann cyd #2 from 9:00",
    "release sync 9:00 ann cyd #0",
    "confirm board 9:00 ann bob #1 over sync",
  ]
}

test "a move goes on for the one of two waiting meetings that's still more important" {
  var office = office_with_a_move(sync_priority: 3)
  _ = office.hears(crisis("cyd", hours(9, 10)))
  expect office.hears(ranks("sync", 7)) == ["release board 9:00 ann bob #1 over sync"]
}

test "a move's new time ranks with the latest priority of the meeting that waits for it" {
  var office = office_with_a_move(sync_priority: 3)
  expect office.hears(wants("audit", "cyd", hours(10, 11), 5)) == []
  expect office.hears(ranks("board", 4)) == [
    "release sync 10:00 ann cyd #2 from 9:00",
    "invite audit 10:00 cyd #3",
    "invite sync 11:00 ann cyd #4 from 9:00",
  ]
}

test "a hold keeps its other answers and moves, if a delegate can replace whoever it gives up" {
  var office = Office([
    booked("chat", "ann", 10),
    booked("sync", "bob", 10),
    wants("board", "ann bob/zoe", hours(10, 11), 5),
    free("zoe", hours(9, 17)),
    yes(1, "ann"),
    yes(2, "ann"),
  ])
  expect office.hears(ranks("sync", 5)) == [
    "release board 10:00 bob #1 over chat over sync",
    "invite board 10:00 zoe #1 over chat",
    "release sync 9:00 bob #3 from 10:00",
  ]

  expect office.hears(yes(1, "zoe")).last() == "confirm board 10:00 ann zoe #1 over chat"
}

test "a short meeting keeps its new time when it's raised above the one that waited" {
  var office = office_with_a_move(sync_priority: 3)
  _ = office.hears(leaves("cyd", "sync"))
  expect office.hears(ranks("sync", 9)) == ["release board 9:00 ann bob #1 over sync", "short sync"]
}

test "a rescue that's lowered stops making room, and keeps its slot" {
  var office = Office([
    booked("board", "ann bob", 10, hours(10, 12), 5),
    booked("sync", "bob cyd", 11),
    leaves("bob"),
  ])
  expect office.hears(ranks("board", 1)) == [
    "release board 11:00 bob ann #1 from 10:00 over sync",
    "release sync 9:00 bob cyd #2 from 11:00",
    "short board",
  ]
}
