// What follows when someone accepts or declines.

import /core/samples { free, no, wants, yes }
import /core/times { at, hours }
import ./office { hourly_office }

test "the first time that everyone accepts is confirmed, and the other is released" {
  var office = hourly_office()
  expect office.hears(wants("board", "ann bob"))
    == ["invite board 9:00 ann bob #1", "invite board 10:00 ann bob #2"]
  expect office.hears(yes(1, "ann")) == []
  expect office.hears(yes(2, "bob")) == []
  expect office.hears(yes(2, "ann"))
    == ["confirm board 10:00 ann bob #2", "release board 9:00 ann bob #1"]

  expect office.hears(yes(2, "ann")) == []
  expect office.hears(no(2, "ann")) fails :already_confirmed
  expect office.hears(yes(1, "bob")) fails :not_invited
  expect office.hears(:abandon("board")) == ["release board 10:00 ann bob #2"]
}

test "a declined time makes way for the next, even if it was accepted first" {
  var office = hourly_office()
  _ = office.hears(wants("board", "ann bob"))
  _ = office.hears(yes(1, "ann"))
  expect office.hears(no(1, "ann"))
    == ["release board 9:00 ann bob #1", "invite board 11:00 ann bob #3"]
  expect office.hears(:abandon("board"))
    == ["release board 10:00 ann bob #2", "release board 11:00 ann bob #3"]
}

test "delegates are asked in turn for the same time, and the others' answers stand" {
  var office = hourly_office(1)
  _ = office.hears(wants("board", "ann/cyd/dee/eve bob"))
  _ = office.hears(free("cyd", hours(9, 17), [hours(9, 10)]))
  _ = office.hears(yes(1, "bob"))
  expect office.hears(no(1, "ann")) == ["release board 9:00 ann #1", "invite board 9:00 dee #1"]
  expect office.hears(no(1, "dee")) == ["release board 9:00 dee #1", "invite board 9:00 eve #1"]
  expect office.hears(yes(1, "eve")) == ["confirm board 9:00 bob eve #1"]
}

test "a delegate gets as much notice as anyone else" {
  var office = hourly_office(1)
  expect office.hears(wants("board", "ann/dee/eve bob")) == ["invite board 9:00 ann bob #1"]
  expect office.hears_at(at(8), no(1, "ann"))
    == ["release board 9:00 ann #1", "invite board 9:00 dee #1"]
  expect office.hears_at(at(8) + 1us, no(1, "dee"))
    == ["release board 9:00 dee bob #1", "invite board 10:00 ann bob #2"]
}

test "a delegate who has accepted for one person doesn't cut short the wait for another" {
  var office = hourly_office(1)
  _ = office.hears(free("ann", hours(0, 0)))
  expect office.hears(wants("board", "ann/dee bob/dee")) == ["invite board 9:00 dee bob #1"]
  expect office.hears(yes(1, "dee")) == []
  expect office.hears(no(1, "bob")) == ["release board 9:00 bob #1", "confirm board 9:00 dee #1"]
}

test "nobody more is asked if someone on the hold is approved for the empty seat" {
  var office = hourly_office(1)
  expect office.hears(wants("board", "ann/cyd/bob bob")) == ["invite board 9:00 ann bob #1"]
  expect office.hears(no(1, "ann")) == ["release board 9:00 ann #1"]
  expect office.hears(yes(1, "bob")) == ["confirm board 9:00 bob #1"]
}
