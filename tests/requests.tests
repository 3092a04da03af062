// How a request gets its holds, and how calendars and the clock take them away.

import /core/policy { Policy }
import /core/request { Request }
import /core/samples { ask, booked, crisis, free, wants, yes }
import /core/span { Span }
import /core/times { at, hours, thu }
import /negotiator { Negotiator }
import ./office { Office, hourly_office, office_for_two_weeks }

test "nothing is offered until each required person's calendar is in" {
  var office = hourly_office(1)
  expect office.hears(wants("board", "zoe/dee ann")) == []
  expect office.hears(free("zoe", hours(9, 17), [hours(9, 12)]))
    == ["invite board 12:00 zoe ann #1"]
}

test "a hold is released when its time becomes protected or busy" (is_protected: Bool) {
  var office = hourly_office(1)
  _ = office.hears(wants("board", "ann bob"))
  _ = office.hears(yes(1, "ann"))
  news = if is_protected {
    free("ann", hours(9, 17), [hours(9, 10)])
  } else {
    free("ann", hours(10, 17))
  }

  expect office.hears(news) == ["release board 9:00 ann bob #1", "invite board 10:00 ann bob #2"]
}

test "an existing meeting is worked around, and a hold gives way to one that's reported late" {
  var office = hourly_office(1)
  expect office.hears(booked("sync", "ann cyd", 9)) == []
  expect office.hears(booked("clash", "ann", 9)) == []
  expect office.hears(wants("board", "ann bob")) == ["invite board 10:00 ann bob #1"]
  expect office.hears(booked("lunch", "cyd", 10)) == []
  expect office.hears(booked("call", "bob", 10))
    == ["release board 10:00 bob ann #1", "invite board 11:00 ann bob #2"]

  expect office.hears(booked("sync", "bob", 15)) fails :duplicate_meeting
  expect office.hears(yes(0, "ann")) fails :not_invited
  expect office.hears(:abandon("sync")) == ["release sync 9:00 ann cyd #0"]
}

test "the more important meeting has first pick of new time, and then the one that asked first" {
  var office = hourly_office(1)
  _ = office.hears(wants("first", "zoe"))
  _ = office.hears(wants("second", "zoe"))
  _ = office.hears(wants("urgent", "zoe", priority: 2))
  expect office.hears(free("zoe", hours(9, 11)))
    == ["invite urgent 9:00 zoe #1", "invite first 10:00 zoe #2"]
}

test "an acceptance that comes after the start is too late, and the meeting then expires" {
  var office = hourly_office()
  _ = office.hears(wants("board", "ann", hours(9, 11)))
  expect office.hears_at(at(9), yes(1, "ann")) == ["release board 9:00 ann #1"]

  expect office.hears_at(at(10)) == ["release board 10:00 ann #2", "expired board"]
  expect office.hears(:abandon("board")) fails :unknown_meeting
}

test "a meeting that's over is forgotten without a word" {
  var office = hourly_office(1)
  _ = office.hears(wants("board", "ann"))
  _ = office.hears(yes(1, "ann"))
  expect office.hears_at(at(10)) == []
  expect office.hears(wants("board", "ann")) == ["invite board 11:00 ann #2"]
}

test "a meeting that's over keeps its id until a call succeeds" {
  var office = hourly_office(1)
  _ = office.hears(wants("board", "ann"))
  _ = office.hears(yes(1, "ann"))
  expect office.hears_at(at(10), wants("board", "ann")) fails :duplicate_meeting
  expect office.hears(:tick) == []
  expect office.hears(wants("board", "ann")) == ["invite board 11:00 ann #2"]
}

test "one call with a clock that's far ahead forgets a booking" {
  var office = office_for_two_weeks([booked("sync", "ann", thu + 10, hours(thu + 10, thu + 11))])
  expect office.hears_at(at(365 * 24 + 9)) == []
  expect office.hears_at(at(9) + 5m, :abandon("sync")) fails :unknown_meeting
}

test "bad reports are refused" {
  var office = hourly_office()
  _ = office.hears(wants("board", "ann/dee"))
  expect office.hears(wants("board", "bob")) fails :duplicate_meeting
  expect office.hears(wants("nobody", "")) fails :invalid_request
  expect office.hears(wants("no room", "bob", hours(9, 9))) fails :invalid_request
  expect office.hears(:request(Request {
    ..ask("instant", "bob", hours(9, 17)),
    length: 0s,
  })) fails :invalid_request

  expect office.hears(free("ann", hours(17, 9))) fails :invalid_span
  expect office.hears(free("ann", hours(9, 17), [hours(13, 12)])) fails :invalid_span
  expect office.hears(yes(1, each("bob", "dee"))) fails :not_invited
}

test "a policy that can't work is refused" {
  policy = each(
    Policy { max_holds: 0 },
    Policy { step: 0s },
    Policy { notice: -1s },
    Policy { patience: 0s },
    Policy { max_reminders: -1 },
  )

  expect Negotiator.new(policy) fails :invalid_policy
}

fn office_without_notice() -> Office {
  Office([booked("sync", "bob cyd", 10)], Policy { notice: 0s })
}

test "with zero notice, a time that has just begun isn't offered" {
  var office = office_without_notice()
  expect office.hears_at(at(10), crisis("bob")) == ["expired crisis"]
  expect office.hears(wants("review", "ann", hours(10, 12))) == ["invite review 10:30 ann #1"]
  expect office.hears(:tick) == []
  expect office.hears(yes(1, "ann")) == ["confirm review 10:30 ann #1"]
}

test "with zero notice, a meeting may be asked to move until the moment that it begins" {
  var in_time = office_without_notice(), too_late = office_without_notice()
  request = wants("crisis", "bob", Span { start: at(10) + 30m, end: at(11) + 30m }, 9)
  expect in_time.hears_at(at(10) - 1us, request)
    == ["invite crisis 10:30 bob #1 over sync", "invite sync 11:30 bob cyd #2 from 10:00"]
  expect too_late.hears_at(at(10), request) == []
}
