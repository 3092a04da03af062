// What follows when someone ignores a request to move, and how a withdrawal forgives that.

import /core/samples { booked, crisis, leaves, no, wants, yes }
import /core/times { at, fri, hours, thu, tue, wed }
import /negotiator { Event, Negotiator }
import ./office { Office, friday_before, hourly_office, office_for_two_weeks, office_with_a_board }

test "the least important meeting is asked first, and the next if that one is silent" {
  var office = hourly_office(patience: 1h)
  _ = office.hears(booked("review", "ann bob", 9, priority: 2))
  _ = office.hears(booked("sync", "ann cyd", 10))
  expect office.hears(wants("board", "ann", hours(9, 11), 3))
    == ["invite board 10:00 ann #1 over sync", "invite sync 11:00 ann cyd #2 from 10:00"]
  _ = office.hears(yes(1, "ann"))
  _ = office.hears(yes(2, "ann"))
  for hour in 1..=2 {
    expect office.hears_at(at(hour)) == ["remind sync 11:00 cyd #2 from 10:00"]
  }

  expect office.hears_at(at(3)) == [
    "release sync 11:00 cyd ann #2 from 10:00",
    "release board 10:00 ann #1 over sync",
    "invite board 9:00 ann #3 over review",
    "invite review 11:00 ann bob #4 from 9:00",
  ]
}

// On Monday at 9:15, a crisis asks the sync to move. Only Bob answers, so Ann's silence runs out on
// Thursday at 9:15.
fn week_with_a_crisis(people: Str = "ann bob") -> Office {
  var office = office_for_two_weeks([
    booked("sync", people, fri + 10, hours(9, fri + 17)),
    booked("chat", "bob cyd", fri + 11, hours(9, fri + 17), 2),
  ])
  office.eager = ["bob"]
  expect office.waits_until(at(9) + 15m, crisis("bob", hours(fri + 10, fri + 12)))
    == ["invite crisis Fri 10:00 bob #1 over sync", "invite sync 10:30 {people} #2 from Fri 10:00"]
  office
}

test "another meeting is asked once a move has been ignored, though each new time began sooner" {
  var office = week_with_a_crisis()
  expect office.waits_until(at(thu + 9) + 15m) == [
    "release sync Thu 10:00 ann bob #25 from Fri 10:00",
    "release crisis Fri 10:00 bob #1 over sync",
    "invite crisis Fri 11:00 bob #26 over chat",
    "invite chat Thu 10:30 bob cyd #27 from Fri 11:00",
  ]
  expect office.reminded == [at(tue + 9) + 15m, at(wed + 9) + 15m]
  expect office.invitations.last_where(each => each.meeting == "crisis")?.displaces == ["chat"]
}

test "a withdrawal forgives a move that was ignored in that way, with or without a tick between" {
  var office = week_with_a_crisis("ann bob dee")
  _ = office.waits_until(at(thu + 9) + 10m)
  office.now += 5m
  if each(false, true) { _ = office.hears(:tick) }
  expect office.hears(leaves("bob", "sync")).any(line => line.starts_with("invite sync Thu 11:"))
}

// Friday at 6:00, so that silence from then on runs out on Monday at 6:00.
const dawn = friday_before - 3

// A crisis asks the board to move to 9, under number 2. Ann has had her last reminder of that.
fn office_with_ann_silent(seats: Str = "ann bob", others: Str = "bob") -> Office {
  var office = office_with_a_board(seats: seats)
  expect office.hears_at(at(dawn), crisis("bob"))
    == ["invite crisis 10:00 bob #1 over board", "invite board 9:00 ann {others} #2 from 10:00"]
  _ = office.hears(yes(1, "bob"))
  for person in others.words() { _ = office.hears(yes(2, person)) }
  for day in 1..=2 {
    expect office.hears_at(at(dawn + 24 * day)) == ["remind board 9:00 ann #2 from 10:00"]
  }

  office
}

test "once a meeting is short, whoever ignored its move has only ignored that time" {
  var office = office_with_ann_silent()
  expect office.hears_at(at(6))
    == ["release board 9:00 ann bob #2 from 10:00", "release crisis 10:00 bob #1 over board"]
  expect office.hears(:abandon("crisis")) == []
  expect office.hears(leaves("bob"))
    == ["release board 10:00 bob #0", "invite board 11:00 ann bob #3 from 10:00", "short board"]
}

test "a withdrawal that leaves every seat filled forgives no ignored move" {
  var office = office_with_ann_silent("ann bob cyd/bob", "bob cyd")
  _ = office.hears_at(at(6))
  expect office.hears(leaves("cyd")) == ["release board 10:00 cyd #0"]
}

test "silence that has run out by the withdrawal is forgiven, with or without a tick between" {
  var office = office_with_ann_silent("ann bob cyd", "bob cyd")
  if each(false, true) { _ = office.hears_at(at(6)) }
  expect office.hears_at(at(6), leaves("cyd"))
    .any(line => line.starts_with("invite board 11:00 ann bob cyd"))
}

test "a move that's ignored after a withdrawal counts for every time, until the next withdrawal" {
  var office = office_with_ann_silent("ann bob cyd", "bob cyd")
  _ = office.hears_at(at(5), leaves("cyd"))
  expect office.hears_at(at(6)) == [
    "release board 9:00 ann bob cyd #2 from 10:00",
    "release crisis 10:00 bob #1 over board",
    "short board",
  ]
  expect office.hears(:abandon("crisis")) == ["short board"]
  expect office.hears(leaves("bob"))
    == ["release board 10:00 bob #0", "invite board 11:00 ann bob cyd #3 from 10:00", "short board"]
}

test "a withdrawal forgives nobody's decline, even of the whole window" {
  var office = office_with_a_board(hours(9, 10), "ann bob")
  office.hears_all([crisis("bob"), no(2, "ann"), Event.abandon("crisis")])
  expect office.hears(leaves("bob")) == ["release board 10:00 bob #0", "short board"]
}

// The last version with fixed priorities wrote this once Ann's silence had run out.
const snapshot_with_silence: [u8] = embed "../golden/ignored_move.snapshot"

test "silence that an earlier version recorded still counts for every time" {
  var office = Office { desk: Negotiator.restore(snapshot_with_silence) }
  for event in [Event.tick, :abandon("crisis")] { expect office.hears_at(at(6), event) == [] }
  expect office.hears(leaves("bob")) == ["release board 10:00 bob #0", "short board"]
}
