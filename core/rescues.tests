// What follows when someone drops out. The hours are Thursday's, and each event comes on the Monday
// before, at 9, unless a test gives another hour.

import /negotiator { Event, Negotiator }
import ./policy { Policy }
import ./samples { booked, free, leaves, lines, monday, no, tell, wants, yes }
import ./span { Span }
import ./times { at, hours }

fn crisis(people: Str, window: Span = hours(10, 11)) -> Event { wants("crisis", people, window, 9) }

// Everyone is free from 9 to 17, and the board is at 10.
fn office(window: Span = hours(9, 17), seats: Str = "ann/dee/eve bob") -> Negotiator {
  var desk = Negotiator.new(Policy {})
  for person in ["ann", "bob", "cyd", "dee", "eve"] {
    _ = tell(edit desk, free(person, hours(9, 17)))
  }

  expect tell(edit desk, booked("board", seats, 10, window, 5)) == []
  desk
}

test "a meeting isn't short if those who remain are approved for every seat" {
  var desk = office(seats: "ann/dee/eve/bob bob")
  expect tell(edit desk, leaves("ann")) == ["release board 10 ann #0"]
  expect tell(edit desk, :abandon("board")) == ["release board 10 bob #0"]
}

test "every outcome lists the short meetings, in the order that they were reported" {
  var desk = office(hours(10, 11))
  _ = tell(edit desk, booked("audit", "cyd", 12, hours(12, 13), 9))
  expect tell(edit desk, leaves("cyd", "audit")) == ["release audit 12 cyd #0", "short audit"]
  expect tell(edit desk, leaves("bob")) == ["release board 10 bob #0", "short board", "short audit"]
  expect tell(edit desk, :tick) == ["short board", "short audit"]
  expect tell(edit desk, :abandon("board")) == ["release board 10 ann #0", "short audit"]
}

test "whoever withdraws is free for other meetings, and the others aren't" {
  var desk = office(hours(10, 11))
  _ = tell(edit desk, wants("chat", "ann", hours(10, 11)))
  _ = tell(edit desk, wants("lunch", "bob", hours(10, 11)))
  expect tell(edit desk, leaves("bob"))
    == ["release board 10 bob #0", "invite lunch 10 bob #1", "short board"]
}

test "only someone who is booked may withdraw, and only before the meeting begins" {
  var desk = office()
  _ = tell(edit desk, wants("chat", "cyd"))
  _ = tell(edit desk, leaves("ann"))
  before = copy desk
  expect tell(edit desk, leaves("bob", "nothing")) fails :unknown_meeting
  expect tell(edit desk, leaves(each("cyd", "ann", "dee"))) fails :not_attending
  expect tell(edit desk, leaves("cyd", "chat")) fails :not_attending
  expect tell(edit desk, leaves("bob"), 10) fails :not_attending
  expect desk == before
}

// The last version without withdrawals wrote this of `office()`.
const earlier_snapshot: [u8] = embed "../golden/before_withdrawals.snapshot"

test "stand-ins are asked in turn for the slot, and each person keeps their own number" {
  var desk = each(office(), Negotiator.restore(earlier_snapshot))
  expect desk == office()
  expect tell(edit desk, leaves("ann"))
    == ["release board 10 ann #0", "invite board 10 dee #1", "short board"]
  expect tell(edit desk, no(1, "dee"))
    == ["release board 10 dee #1", "invite board 10 eve #1", "short board"]
  expect tell(edit desk, yes(1, "eve")) == ["confirm board 10 eve #1"]

  expect tell(edit desk, yes(1, "eve")) == []
  expect tell(edit desk, no(1, "eve")) fails :already_confirmed
  expect tell(edit desk, each(yes(1, "bob"), yes(0, "eve"))) fails :not_invited
  expect tell(edit desk, :abandon("board"))
    == ["release board 10 bob #0", "release board 10 eve #1"]
}

test "a silent stand-in is reminded twice, and then replaced" {
  var desk = office()
  _ = tell(edit desk, leaves("ann"))
  for day in 1..=2 {
    expect tell(edit desk, :tick, monday + 24 * day) == ["remind board 10 dee #1", "short board"]
  }

  expect tell(edit desk, :tick, 9)
    == ["release board 10 dee #1", "invite board 10 eve #1", "short board"]
}

test "a stand-in may withdraw too, and nobody who left is asked back to the slot" {
  var desk = office()
  for event in [leaves("ann"), yes(1, "dee")] { _ = tell(edit desk, event) }
  expect tell(edit desk, leaves("dee"))
    == ["release board 10 dee #1", "invite board 10 eve #2", "short board"]
  expect tell(edit desk, no(2, "eve"))
    == ["release board 10 eve #2", "invite board 9 ann bob #3 from 10", "short board"]
}

test "a further withdrawal adds a seat for the stand-ins, and all of them have to accept" {
  var desk = office(seats: "ann/dee bob/eve")
  _ = tell(edit desk, leaves("ann"))
  expect tell(edit desk, leaves("bob"))
    == ["release board 10 bob #0", "invite board 10 eve #1", "short board"]
  expect tell(edit desk, yes(1, "dee")) == ["short board"]
  expect tell(edit desk, yes(1, "eve")) == ["confirm board 10 dee eve #1"]
}

test "the stand-ins' hold falls if nobody can fill a further seat" {
  var desk = office()
  _ = tell(edit desk, leaves("ann"))
  expect tell(edit desk, leaves("bob")) == [
    "release board 10 bob #0",
    "release board 10 dee #1",
    "invite board 9 ann bob #2 from 10",
    "short board",
  ]
}

test "a stand-in isn't asked once the slot no longer gives notice" {
  var desk = office()
  expect lines(desk.report(at(9) + 1us, leaves("ann")))
    == ["release board 10 ann #0", "invite board 11 ann bob #1 from 10", "short board"]
}

test "stand-ins are released with the slot when it begins, even by their own acceptance" {
  var desk = office(hours(10, 11))
  _ = tell(edit desk, leaves("ann"))
  expect tell(edit desk, each(Event.tick, yes(1, "dee")), 10)
    == ["release board 10 dee #1", "release board 10 bob #0", "expired board"]
}

test "a hold for an open time stands when a stand-in becomes free, until it falls" {
  var desk = office(hours(10, 12))
  for person in ["dee", "eve"] { _ = tell(edit desk, free(person, hours(0, 0))) }
  expect tell(edit desk, leaves("ann"))
    == ["release board 10 ann #0", "invite board 11 ann bob #1 from 10", "short board"]
  expect tell(edit desk, free("dee", hours(9, 17))) == ["short board"]
  expect tell(edit desk, no(1, "bob"))
    == ["release board 11 bob ann #1 from 10", "invite board 10 dee #2", "short board"]
}

test "a meeting whose slot begins while it's short is released, however late, and may expire" {
  var desk = office(hours(10, 11))
  expect tell(edit desk, leaves("bob"), 9) == ["release board 10 bob #0", "short board"]
  expect tell(edit desk, :tick, each(10, 24 + 9)) == ["release board 10 ann #0", "expired board"]
}

test "a meeting that isn't short keeps its slot when that begins" {
  var desk = office(seats: "ann/bob bob")
  _ = tell(edit desk, leaves("ann"))
  expect tell(edit desk, :tick, each(10, 24 + 9)) == []
}

test "with no stand-in, everyone is offered one new time, and the slot stays until that's agreed" {
  var desk = office()
  expect tell(edit desk, leaves("bob"))
    == ["release board 10 bob #0", "invite board 9 ann bob #1 from 10", "short board"]
  expect tell(edit desk, no(1, "bob"))
    == ["release board 9 bob ann #1 from 10", "invite board 11 ann bob #2 from 10", "short board"]
  expect tell(edit desk, yes(2, "ann")) == ["short board"]
  expect tell(edit desk, yes(2, "bob"))
    == ["confirm board 11 ann bob #2 from 10", "release board 10 ann #0"]
}

test "someone who ignores a rescue's new time has only declined that time" {
  var desk = office()
  _ = tell(edit desk, leaves("bob"), monday - 24)
  _ = tell(edit desk, yes(1, "ann"), monday - 24)
  for day in 0..2 {
    expect tell(edit desk, :tick, monday + 24 * day)
      == ["remind board 9 bob #1 from 10", "short board"]
  }

  expect tell(edit desk, :tick, monday + 48)
    == ["release board 9 bob ann #1 from 10", "invite board 11 ann bob #2 from 10", "short board"]
}

test "a new time is offered even if the slot is about to begin" {
  var desk = office()
  expect lines(desk.report(at(10) - 1us, leaves("bob")))
    == ["release board 10 bob #0", "invite board 11 ann bob #1 from 10", "short board"]
}

test "a new time that the meeting was asked to move to stands once it's short" {
  var desk = office()
  expect tell(edit desk, crisis("bob"))
    == ["invite crisis 10 bob #1 over board", "invite board 9 ann bob #2 from 10"]
  expect tell(edit desk, yes(2, "ann")) == []
  expect tell(edit desk, leaves("bob")) == ["release board 10 bob #0", "short board"]
  expect tell(edit desk, yes(2, "bob"))
    == ["confirm board 9 ann bob #2 from 10", "release board 10 ann #0"]
}

test "a hold for a new time keeps its number and answers when the slot begins" {
  var desk = office(hours(10, 17))
  expect tell(edit desk, leaves("bob"), 9)
    == ["release board 10 bob #0", "invite board 11 ann bob #1 from 10", "short board"]
  _ = tell(edit desk, yes(1, "ann"), 9)
  expect tell(edit desk, :tick, 10)
    == ["release board 10 ann #0", "invite board 12 ann bob #2", "invite board 13 ann bob #3"]
  expect tell(edit desk, yes(1, "bob"), 10)
    == ["confirm board 11 ann bob #1", "release board 12 ann bob #2", "release board 13 ann bob #3"]
}

// The board's only other hour is 11, when these people have a sync.
fn office_with_a_sync(people: Str, priority: Int = 1) -> Negotiator {
  var desk = office(hours(10, 12))
  _ = tell(edit desk, booked("sync", people, 11, hours(9, 17), priority))
  desk
}

test "a rescue makes room, and every slot stays until the last acceptance" {
  var desk = office_with_a_sync("bob cyd")
  expect tell(edit desk, leaves("bob")) == [
    "release board 10 bob #0",
    "invite board 11 ann bob #1 from 10 over sync",
    "invite sync 9 bob cyd #2 from 11",
    "short board",
  ]

  var replies: List<Event> = [yes(1, "ann"), yes(1, "bob"), yes(2, "bob"), yes(2, "cyd")]
  last = replies.remove(each(0..4))
  for reply in replies { expect tell(edit desk, reply) == ["short board"] }

  expect tell(edit desk, last) == [
    "confirm sync 9 bob cyd #2 from 11",
    "release sync 11 bob cyd #0",
    "confirm board 11 ann bob #1 from 10 over sync",
    "release board 10 ann #0",
  ]
}

test "a rescue doesn't move a meeting that's as important" {
  var desk = office_with_a_sync("bob cyd", 5)
  expect tell(edit desk, leaves("bob")) == ["release board 10 bob #0", "short board"]
  expect tell(edit desk, :tick) == ["short board"]
}

test "nobody is asked to move once a stand-in is to be had" {
  var desk = office_with_a_sync("ann cyd")
  for person in ["dee", "eve"] { _ = tell(edit desk, free(person, hours(0, 0))) }
  expect tell(edit desk, leaves("ann")) == [
    "release board 10 ann #0",
    "invite board 11 ann bob #1 from 10 over sync",
    "invite sync 9 ann cyd #2 from 11",
    "short board",
  ]

  expect tell(edit desk, free("dee", hours(9, 17))) == [
    "release board 11 ann bob #1 from 10 over sync",
    "release sync 9 ann cyd #2 from 11",
    "invite board 10 dee #3",
    "short board",
  ]
}

test "a meeting that a rescue moves isn't sent to the slot of those who stay" {
  var desk = office(hours(10, 12), "ann bob")
  _ = tell(edit desk, booked("sync", "ann cyd", 11, hours(10, 17)))
  expect tell(edit desk, leaves("bob")).has("invite sync 12 ann cyd #2 from 11")
}

test "a rescue's hold still waits for its move when the slot begins" {
  var desk = office(hours(10, 12))
  for event in [
    booked("sync", "bob", 11, hours(11, 17)),
    leaves("bob"),
    yes(1, "ann"),
    yes(1, "bob"),
  ] {
    _ = tell(edit desk, event)
  }

  expect tell(edit desk, :tick, 10) == ["release board 10 ann #0", "remind sync 12 bob #2 from 11"]
  expect tell(edit desk, yes(2, "bob"), 10) == [
    "confirm sync 12 bob #2 from 11",
    "release sync 11 bob #0",
    "confirm board 11 ann bob #1 over sync",
  ]
}

// Ann has withdrawn, and dee is invited under number 1.
fn office_with_a_stand_in(window: Span = hours(9, 17)) -> Negotiator {
  var desk = office(window)
  _ = tell(edit desk, leaves("ann"))
  desk
}

test "a short meeting moves for a crisis, and is confirmed without waiting for it" {
  var desk = office_with_a_stand_in()
  expect tell(edit desk, crisis("bob")) == [
    "release board 10 dee #1",
    "invite crisis 10 bob #2 over board",
    "invite board 9 ann bob #3 from 10",
    "short board",
  ]

  expect tell(edit desk, yes(3, "ann")) == ["short board"]
  expect tell(edit desk, yes(3, "bob"))
    == ["confirm board 9 ann bob #3 from 10", "release board 10 bob #0"]
  expect tell(edit desk, yes(2, "bob")) == ["confirm crisis 10 bob #2"]
}

test "a crisis may take a stand-in, which displaces nothing" {
  var desk = office_with_a_stand_in()
  expect tell(edit desk, crisis("dee")) == [
    "release board 10 dee #1",
    "invite crisis 10 dee #2",
    "invite board 10 eve #3",
    "short board",
  ]
}

test "a short meeting with no open time isn't asked to move, even if it could make room" {
  var desk = office_with_a_stand_in(hours(10, 11))
  expect tell(edit desk, crisis("bob")) == ["short board"]

  desk = office_with_a_sync("bob cyd")
  _ = tell(edit desk, leaves("bob"))
  expect tell(edit desk, crisis("ann")) == ["short board"]
}

test "a short meeting that holds an open time keeps that, whether a crisis comes or goes" {
  var desk = office()
  for event in [leaves("bob"), yes(1, "ann")] { _ = tell(edit desk, event) }
  expect tell(edit desk, crisis("ann")) == ["invite crisis 10 ann #2 over board", "short board"]
  expect tell(edit desk, :abandon("crisis"))
    == ["release crisis 10 ann #2 over board", "short board"]
  expect tell(edit desk, yes(1, "bob"))
    == ["confirm board 9 ann bob #1 from 10", "release board 10 ann #0"]
}

test "a short meeting stops making room if it has to move, and an open time has appeared" {
  var desk = office(hours(10, 13), "ann bob")
  for event in [
    free("bob", hours(9, 12)),
    booked("sync", "ann cyd", 11),
    leaves("bob"),
    crisis("ann"),
  ] {
    _ = tell(edit desk, event)
  }

  expect tell(edit desk, free("bob", hours(9, 17))) == [
    "release board 11 ann bob #1 from 10 over sync",
    "invite crisis 10 ann #3 over board",
    "invite board 12 ann bob #4 from 10",
    "release sync 9 ann cyd #2 from 11",
    "short board",
  ]
}

test "a short meeting that's waited for picks open times, and then goes back to its stand-ins" {
  var desk = office_with_a_stand_in(hours(9, 12))
  _ = tell(edit desk, crisis("bob"))
  expect tell(edit desk, no(3, "bob"))
    == ["release board 9 bob ann #3 from 10", "invite board 11 ann bob #4 from 10", "short board"]
  expect tell(edit desk, no(4, "bob")) == [
    "release board 11 bob ann #4 from 10",
    "release crisis 10 bob #2 over board",
    "invite board 10 dee #5",
    "short board",
  ]
}

test "whoever ignores a short meeting's move isn't asked again, even if the crisis lapses too" {
  var desk = office(seats: "ann/dee bob")
  _ = tell(edit desk, crisis("bob zoe"))
  _ = tell(edit desk, leaves("ann"))
  _ = tell(edit desk, free("zoe", hours(9, 17)), monday - 24)
  _ = tell(edit desk, yes(3, "ann"), monday - 24)
  for day in 0..2 { _ = tell(edit desk, :tick, monday + 24 * day) }

  told = tell(edit desk, :tick, monday + 48)
  expect told.filter(line => line.starts_with("invite")) == ["invite board 10 dee #4"]
  expect tell(edit desk, no(4, "dee"), monday + 48) == ["release board 10 dee #4", "short board"]
}

test "a crisis takes a short meeting's new time sooner than have it move" {
  var desk = office_with_a_stand_in()
  _ = tell(edit desk, free("cyd", hours(10, 17)))
  _ = tell(edit desk, crisis("bob cyd", hours(9, 11)))
  expect tell(edit desk, free("cyd", hours(9, 17))) == [
    "release crisis 10 bob cyd #2 over board",
    "release board 9 ann bob #3 from 10",
    "invite crisis 9 bob cyd #4",
    "invite board 10 dee #5",
    "short board",
  ]
}

// Monday at 6, so that silence from then on runs out on Thursday at 6.
const dawn = monday - 3

// A crisis asks the board to move to 9, under number 2. Ann has had her last reminder of that.
fn office_with_ann_silent(seats: Str = "ann bob", others: Str = "bob") -> Negotiator {
  var desk = office(seats: seats)
  expect tell(edit desk, crisis("bob"), dawn)
    == ["invite crisis 10 bob #1 over board", "invite board 9 ann {others} #2 from 10"]
  _ = tell(edit desk, yes(1, "bob"), dawn)
  for person in others.words() { _ = tell(edit desk, yes(2, person), dawn) }
  for day in 1..=2 {
    expect tell(edit desk, :tick, dawn + 24 * day) == ["remind board 9 ann #2 from 10"]
  }

  desk
}

test "once a meeting is short, whoever ignored its move has only ignored that time" {
  var desk = office_with_ann_silent()
  expect tell(edit desk, :tick, 6)
    == ["release board 9 ann bob #2 from 10", "release crisis 10 bob #1 over board"]
  expect tell(edit desk, :abandon("crisis"), 6) == []
  expect tell(edit desk, leaves("bob"), 6)
    == ["release board 10 bob #0", "invite board 11 ann bob #3 from 10", "short board"]
}

test "a withdrawal that leaves every seat filled forgives no ignored move" {
  var desk = office_with_ann_silent("ann bob cyd/bob", "bob cyd")
  _ = tell(edit desk, :tick, 6)
  expect tell(edit desk, leaves("cyd"), 6) == ["release board 10 cyd #0"]
}

test "silence that has run out by the withdrawal is forgiven, with or without a tick between" {
  var desk = office_with_ann_silent("ann bob cyd", "bob cyd")
  if each(false, true) { _ = tell(edit desk, :tick, 6) }
  expect tell(edit desk, leaves("cyd"), 6)
    .any(line => line.starts_with("invite board 11 ann bob cyd"))
}

test "a move that's ignored after a withdrawal counts for every time, until the next withdrawal" {
  var desk = office_with_ann_silent("ann bob cyd", "bob cyd")
  _ = tell(edit desk, leaves("cyd"), 5)
  expect tell(edit desk, :tick, 6) == [
    "release board 9 ann bob cyd #2 from 10",
    "release crisis 10 bob #1 over board",
    "short board",
  ]
  expect tell(edit desk, :abandon("crisis"), 6) == ["short board"]
  expect tell(edit desk, leaves("bob"), 6)
    == ["release board 10 bob #0", "invite board 11 ann bob cyd #3 from 10", "short board"]
}

test "a withdrawal forgives nobody's decline, even of the whole window" {
  var desk = office(hours(9, 10), "ann bob")
  for event in [crisis("bob"), no(2, "ann"), Event.abandon("crisis")] { _ = tell(edit desk, event) }
  expect tell(edit desk, leaves("bob")) == ["release board 10 bob #0", "short board"]
}

// The last version with fixed priorities wrote this once Ann's silence had run out.
const snapshot_with_silence: [u8] = embed "../golden/ignored_move.snapshot"

test "silence that an earlier version recorded still counts for every time" {
  var desk = Negotiator.restore(snapshot_with_silence)
  for event in [Event.tick, :abandon("crisis")] { expect tell(edit desk, event, 6) == [] }
  expect tell(edit desk, leaves("bob"), 6) == ["release board 10 bob #0", "short board"]
}
