// What follows when someone drops out.

import /core/samples { booked, crisis, free, leaves, no, wants, yes }
import /core/span { Span }
import /core/times { at, hours }
import /negotiator { Event, Negotiator }
import ./office { Office, friday_before, office_with_a_board }

test "a meeting isn't short if those who remain are approved for every seat" {
  var office = office_with_a_board(seats: "ann/dee/eve/bob bob")
  expect office.hears(leaves("ann")) == ["release board 10:00 ann #0"]
  expect office.hears(:abandon("board")) == ["release board 10:00 bob #0"]
}

test "every outcome lists the short meetings, in the order that they were reported" {
  var office = office_with_a_board(hours(10, 11))
  _ = office.hears(booked("audit", "cyd", 12, hours(12, 13), 9))
  expect office.hears(leaves("cyd", "audit")) == ["release audit 12:00 cyd #0", "short audit"]
  expect office.hears(leaves("bob")) == ["release board 10:00 bob #0", "short board", "short audit"]
  expect office.hears(:tick) == ["short board", "short audit"]
  expect office.hears(:abandon("board")) == ["release board 10:00 ann #0", "short audit"]
}

test "whoever withdraws is free for other meetings, and the others aren't" {
  var office = office_with_a_board(hours(10, 11))
  _ = office.hears(wants("chat", "ann", hours(10, 11)))
  _ = office.hears(wants("lunch", "bob", hours(10, 11)))
  expect office.hears(leaves("bob"))
    == ["release board 10:00 bob #0", "invite lunch 10:00 bob #1", "short board"]
}

test "only someone who is booked may withdraw, and only before the meeting begins" {
  var office = office_with_a_board()
  _ = office.hears(wants("chat", "cyd"))
  _ = office.hears(leaves("ann"))
  before = copy office.desk
  expect office.hears(leaves("bob", "nothing")) fails :unknown_meeting
  expect office.hears(leaves(each("cyd", "ann", "dee"))) fails :not_attending
  expect office.hears(leaves("cyd", "chat")) fails :not_attending
  expect office.hears_at(at(10), leaves("bob")) fails :not_attending
  expect office.desk == before
}

// The last version without withdrawals wrote this of `office_with_a_board()`.
const earlier_snapshot: [u8] = embed "../golden/before_withdrawals.snapshot"

test "stand-ins are asked in turn for the slot, and each person keeps their own number" {
  var office = each(office_with_a_board(), Office { desk: Negotiator.restore(earlier_snapshot) })
  expect office.desk == office_with_a_board().desk
  expect office.hears(leaves("ann"))
    == ["release board 10:00 ann #0", "invite board 10:00 dee #1", "short board"]
  expect office.hears(no(1, "dee"))
    == ["release board 10:00 dee #1", "invite board 10:00 eve #1", "short board"]
  expect office.hears(yes(1, "eve")) == ["confirm board 10:00 eve #1"]

  expect office.hears(yes(1, "eve")) == []
  expect office.hears(no(1, "eve")) fails :already_confirmed
  expect office.hears(each(yes(1, "bob"), yes(0, "eve"))) fails :not_invited
  expect office.hears(:abandon("board"))
    == ["release board 10:00 bob #0", "release board 10:00 eve #1"]
}

test "a silent stand-in is reminded twice, and then replaced" {
  var office = office_with_a_board()
  _ = office.hears(leaves("ann"))
  for day in 1..=2 {
    expect office.hears_at(at(friday_before + 24 * day))
      == ["remind board 10:00 dee #1", "short board"]
  }

  expect office.hears_at(at(9))
    == ["release board 10:00 dee #1", "invite board 10:00 eve #1", "short board"]
}

test "a stand-in may withdraw too, and nobody who left is asked back to the slot" {
  var office = office_with_a_board()
  office.hears_all([leaves("ann"), yes(1, "dee")])
  expect office.hears(leaves("dee"))
    == ["release board 10:00 dee #1", "invite board 10:00 eve #2", "short board"]
  expect office.hears(no(2, "eve"))
    == ["release board 10:00 eve #2", "invite board 9:00 ann bob #3 from 10:00", "short board"]
}

test "a further withdrawal adds a seat for the stand-ins, and all of them have to accept" {
  var office = office_with_a_board(seats: "ann/dee bob/eve")
  _ = office.hears(leaves("ann"))
  expect office.hears(leaves("bob"))
    == ["release board 10:00 bob #0", "invite board 10:00 eve #1", "short board"]
  expect office.hears(yes(1, "dee")) == ["short board"]
  expect office.hears(yes(1, "eve")) == ["confirm board 10:00 dee eve #1"]
}

test "the stand-ins' hold falls if nobody can fill a further seat" {
  var office = office_with_a_board()
  _ = office.hears(leaves("ann"))
  expect office.hears(leaves("bob")) == [
    "release board 10:00 bob #0",
    "release board 10:00 dee #1",
    "invite board 9:00 ann bob #2 from 10:00",
    "short board",
  ]
}

test "a stand-in isn't asked once the slot no longer gives notice" {
  var office = office_with_a_board()
  expect office.hears_at(at(9) + 1us, leaves("ann"))
    == ["release board 10:00 ann #0", "invite board 11:00 ann bob #1 from 10:00", "short board"]
}

test "stand-ins are released with the slot when it begins, even by their own acceptance" {
  var office = office_with_a_board(hours(10, 11))
  _ = office.hears(leaves("ann"))
  expect office.hears_at(at(10), each(Event.tick, yes(1, "dee")))
    == ["release board 10:00 dee #1", "release board 10:00 bob #0", "expired board"]
}

test "a hold for an open time stands when a stand-in becomes free, until it falls" {
  var office = office_with_a_board(hours(10, 12))
  for person in ["dee", "eve"] { _ = office.hears(free(person, hours(0, 0))) }
  expect office.hears(leaves("ann"))
    == ["release board 10:00 ann #0", "invite board 11:00 ann bob #1 from 10:00", "short board"]
  expect office.hears(free("dee", hours(9, 17))) == ["short board"]
  expect office.hears(no(1, "bob"))
    == ["release board 11:00 bob ann #1 from 10:00", "invite board 10:00 dee #2", "short board"]
}

test "a meeting whose slot begins while it's short is released, however late, and may expire" {
  var office = office_with_a_board(hours(10, 11))
  expect office.hears_at(at(9), leaves("bob")) == ["release board 10:00 bob #0", "short board"]
  expect office.hears_at(at(each(10, 24 + 9))) == ["release board 10:00 ann #0", "expired board"]
}

test "a meeting that isn't short keeps its slot when that begins" {
  var office = office_with_a_board(seats: "ann/bob bob")
  _ = office.hears(leaves("ann"))
  expect office.hears_at(at(each(10, 24 + 9))) == []
}

test "with no stand-in, everyone is offered one new time, and the slot stays until that's agreed" {
  var office = office_with_a_board()
  expect office.hears(leaves("bob"))
    == ["release board 10:00 bob #0", "invite board 9:00 ann bob #1 from 10:00", "short board"]
  expect office.hears(no(1, "bob")) == [
    "release board 9:00 bob ann #1 from 10:00",
    "invite board 11:00 ann bob #2 from 10:00",
    "short board",
  ]
  expect office.hears(yes(2, "ann")) == ["short board"]
  expect office.hears(yes(2, "bob"))
    == ["confirm board 11:00 ann bob #2 from 10:00", "release board 10:00 ann #0"]
}

test "someone who ignores a rescue's new time has only declined that time" {
  var office = office_with_a_board()
  _ = office.hears_at(at(friday_before - 24), leaves("bob"))
  _ = office.hears(yes(1, "ann"))
  for day in 0..2 {
    expect office.hears_at(at(friday_before + 24 * day))
      == ["remind board 9:00 bob #1 from 10:00", "short board"]
  }

  expect office.hears_at(at(friday_before + 48)) == [
    "release board 9:00 bob ann #1 from 10:00",
    "invite board 11:00 ann bob #2 from 10:00",
    "short board",
  ]
}

test "a new time is offered even if the slot is about to begin" {
  var office = office_with_a_board()
  expect office.hears_at(at(10) - 1us, leaves("bob"))
    == ["release board 10:00 bob #0", "invite board 11:00 ann bob #1 from 10:00", "short board"]
}

test "a new time that the meeting was asked to move to stands once it's short" {
  var office = office_with_a_board()
  expect office.hears(crisis("bob"))
    == ["invite crisis 10:00 bob #1 over board", "invite board 9:00 ann bob #2 from 10:00"]
  expect office.hears(yes(2, "ann")) == []
  expect office.hears(leaves("bob")) == ["release board 10:00 bob #0", "short board"]
  expect office.hears(yes(2, "bob"))
    == ["confirm board 9:00 ann bob #2 from 10:00", "release board 10:00 ann #0"]
}

test "a hold for a new time keeps its number and answers when the slot begins" {
  var office = office_with_a_board(hours(10, 17))
  expect office.hears_at(at(9), leaves("bob"))
    == ["release board 10:00 bob #0", "invite board 11:00 ann bob #1 from 10:00", "short board"]
  _ = office.hears(yes(1, "ann"))
  expect office.hears_at(at(10)) == [
    "release board 10:00 ann #0",
    "invite board 12:00 ann bob #2",
    "invite board 13:00 ann bob #3",
  ]
  expect office.hears(yes(1, "bob")) == [
    "confirm board 11:00 ann bob #1",
    "release board 12:00 ann bob #2",
    "release board 13:00 ann bob #3",
  ]
}

// The board's only other hour is 11, when these people have a sync.
fn office_with_a_sync(people: Str, priority: Int = 1) -> Office {
  var office = office_with_a_board(hours(10, 12))
  _ = office.hears(booked("sync", people, 11, hours(9, 17), priority))
  office
}

test "a rescue makes room, and every slot stays until the last acceptance" {
  var office = office_with_a_sync("bob cyd")
  expect office.hears(leaves("bob")) == [
    "release board 10:00 bob #0",
    "invite board 11:00 ann bob #1 from 10:00 over sync",
    "invite sync 9:00 bob cyd #2 from 11:00",
    "short board",
  ]

  var replies: List<Event> = [yes(1, "ann"), yes(1, "bob"), yes(2, "bob"), yes(2, "cyd")]
  last = replies.remove(each(0..4))
  for reply in replies { expect office.hears(reply) == ["short board"] }

  expect office.hears(last) == [
    "confirm sync 9:00 bob cyd #2 from 11:00",
    "release sync 11:00 bob cyd #0",
    "confirm board 11:00 ann bob #1 from 10:00 over sync",
    "release board 10:00 ann #0",
  ]
}

test "a rescue doesn't move a meeting that's as important" {
  var office = office_with_a_sync("bob cyd", 5)
  expect office.hears(leaves("bob")) == ["release board 10:00 bob #0", "short board"]
  expect office.hears(:tick) == ["short board"]
}

test "nobody is asked to move once a stand-in is to be had" {
  var office = office_with_a_sync("ann cyd")
  for person in ["dee", "eve"] { _ = office.hears(free(person, hours(0, 0))) }
  expect office.hears(leaves("ann")) == [
    "release board 10:00 ann #0",
    "invite board 11:00 ann bob #1 from 10:00 over sync",
    "invite sync 9:00 ann cyd #2 from 11:00",
    "short board",
  ]

  expect office.hears(free("dee", hours(9, 17))) == [
    "release board 11:00 ann bob #1 from 10:00 over sync",
    "release sync 9:00 ann cyd #2 from 11:00",
    "invite board 10:00 dee #3",
    "short board",
  ]
}

test "a meeting that a rescue moves isn't sent to the slot of those who stay" {
  var office = office_with_a_board(hours(10, 12), "ann bob")
  _ = office.hears(booked("sync", "ann cyd", 11, hours(10, 17)))
  expect office.hears(leaves("bob")).has("invite sync 12:00 ann cyd #2 from 11:00")
}

test "a rescue's hold still waits for its move when the slot begins" {
  var office = office_with_a_board(hours(10, 12))
  office.hears_all([
    booked("sync", "bob", 11, hours(11, 17)),
    leaves("bob"),
    yes(1, "ann"),
    yes(1, "bob"),
  ])

  expect office.hears_at(at(10))
    == ["release board 10:00 ann #0", "remind sync 12:00 bob #2 from 11:00"]
  expect office.hears(yes(2, "bob")) == [
    "confirm sync 12:00 bob #2 from 11:00",
    "release sync 11:00 bob #0",
    "confirm board 11:00 ann bob #1 over sync",
  ]
}

// Ann has withdrawn, and dee is invited under number 1.
fn office_with_a_stand_in(window: Span = hours(9, 17)) -> Office {
  var office = office_with_a_board(window)
  _ = office.hears(leaves("ann"))
  office
}

test "a short meeting moves for a crisis, and is confirmed without waiting for it" {
  var office = office_with_a_stand_in()
  expect office.hears(crisis("bob")) == [
    "release board 10:00 dee #1",
    "invite crisis 10:00 bob #2 over board",
    "invite board 9:00 ann bob #3 from 10:00",
    "short board",
  ]

  expect office.hears(yes(3, "ann")) == ["short board"]
  expect office.hears(yes(3, "bob"))
    == ["confirm board 9:00 ann bob #3 from 10:00", "release board 10:00 bob #0"]
  expect office.hears(yes(2, "bob")) == ["confirm crisis 10:00 bob #2"]
}

test "a crisis may take a stand-in, which displaces nothing" {
  var office = office_with_a_stand_in()
  expect office.hears(crisis("dee")) == [
    "release board 10:00 dee #1",
    "invite crisis 10:00 dee #2",
    "invite board 10:00 eve #3",
    "short board",
  ]
}

test "a short meeting with no open time isn't asked to move, even if it could make room" {
  var office = office_with_a_stand_in(hours(10, 11))
  expect office.hears(crisis("bob")) == ["short board"]

  office = office_with_a_sync("bob cyd")
  _ = office.hears(leaves("bob"))
  expect office.hears(crisis("ann")) == ["short board"]
}

test "a short meeting that holds an open time keeps that, whether a crisis comes or goes" {
  var office = office_with_a_board()
  office.hears_all([leaves("bob"), yes(1, "ann")])
  expect office.hears(crisis("ann")) == ["invite crisis 10:00 ann #2 over board", "short board"]
  expect office.hears(:abandon("crisis"))
    == ["release crisis 10:00 ann #2 over board", "short board"]
  expect office.hears(yes(1, "bob"))
    == ["confirm board 9:00 ann bob #1 from 10:00", "release board 10:00 ann #0"]
}

test "a short meeting stops making room if it has to move, and an open time has appeared" {
  var office = office_with_a_board(hours(10, 13), "ann bob")
  office.hears_all([
    free("bob", hours(9, 12)),
    booked("sync", "ann cyd", 11),
    leaves("bob"),
    crisis("ann"),
  ])

  expect office.hears(free("bob", hours(9, 17))) == [
    "release board 11:00 ann bob #1 from 10:00 over sync",
    "invite crisis 10:00 ann #3 over board",
    "invite board 12:00 ann bob #4 from 10:00",
    "release sync 9:00 ann cyd #2 from 11:00",
    "short board",
  ]
}

test "a short meeting that's waited for picks open times, and then goes back to its stand-ins" {
  var office = office_with_a_stand_in(hours(9, 12))
  _ = office.hears(crisis("bob"))
  expect office.hears(no(3, "bob")) == [
    "release board 9:00 bob ann #3 from 10:00",
    "invite board 11:00 ann bob #4 from 10:00",
    "short board",
  ]
  expect office.hears(no(4, "bob")) == [
    "release board 11:00 bob ann #4 from 10:00",
    "release crisis 10:00 bob #2 over board",
    "invite board 10:00 dee #5",
    "short board",
  ]
}

test "whoever ignores a short meeting's move isn't asked again, even if the crisis lapses too" {
  var office = office_with_a_board(seats: "ann/dee bob")
  _ = office.hears(crisis("bob zoe"))
  _ = office.hears(leaves("ann"))
  _ = office.hears_at(at(friday_before - 24), free("zoe", hours(9, 17)))
  _ = office.hears(yes(3, "ann"))
  for day in 0..2 { _ = office.hears_at(at(friday_before + 24 * day)) }

  told = office.hears_at(at(friday_before + 48))
  expect told.filter(line => line.starts_with("invite")) == ["invite board 10:00 dee #4"]
  expect office.hears(no(4, "dee")) == ["release board 10:00 dee #4", "short board"]
}

test "a crisis takes a short meeting's new time sooner than have it move" {
  var office = office_with_a_stand_in()
  _ = office.hears(free("cyd", hours(10, 17)))
  _ = office.hears(crisis("bob cyd", hours(9, 11)))
  expect office.hears(free("cyd", hours(9, 17))) == [
    "release crisis 10:00 bob cyd #2 over board",
    "release board 9:00 ann bob #3 from 10:00",
    "invite crisis 9:00 bob cyd #4",
    "invite board 10:00 dee #5",
    "short board",
  ]
}
