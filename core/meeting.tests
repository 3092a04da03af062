import ./samples { ask, lines }
import ./times { at, hours }

fn held_twice() -> Meeting {
  var meeting = Meeting.new(ask("board", "ann/dee bob", hours(9, 17)), 2)
  expect lines(meeting.place_hold(1, hours(9, 10), ["ann", "bob"], at(0)))
    == ["invite board 9:00 ann bob #1"]
  expect lines(meeting.place_hold(2, hours(10, 11), ["dee", "bob"], at(0)))
    == ["invite board 10:00 dee bob #2"]
  meeting
}

test "acceptances of different times don't add up" {
  var meeting = held_twice()
  meeting.accept(0, "ann", at(0))
  meeting.accept(1, "bob", at(0))
  expect meeting.find_agreed_hold() is none
}

test "a delegate's acceptance counts, and confirming releases the other holds" {
  var meeting = held_twice()
  meeting.accept(1, "dee", at(0))
  meeting.accept(1, "bob", at(0))
  expect meeting.find_agreed_hold() == 1
  expect lines(meeting.confirm(1))
    == ["confirm board 10:00 dee bob #2", "release board 9:00 ann bob #1"]
  expect lines(meeting.abandon()) == ["release board 10:00 dee bob #2"]
}

test "a hold with an empty seat isn't agreed, though all its guests have accepted" {
  var meeting = held_twice()
  meeting.accept(0, "bob", at(0))
  expect lines([meeting.dismiss(0, "ann")]) == ["release board 9:00 ann #1"]
  expect meeting.find_agreed_hold() is none
}

test "abandoning releases every hold" {
  var meeting = held_twice()
  expect not meeting.has_room()
  expect lines(meeting.abandon())
    == ["release board 9:00 ann bob #1", "release board 10:00 dee bob #2"]
}
