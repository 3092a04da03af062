import ./samples { ask, said }
import ./times { at, hours }

fn held_twice() -> Meeting {
  var meeting = Meeting.new(ask("board", "ann/dee bob", hours(9, 17)), 2)
  expect said(meeting.place_hold(1, hours(9, 10), ["ann", "bob"], at(0)))
    == "invite board 9 ann bob"
  expect said(meeting.place_hold(2, hours(10, 11), ["dee", "bob"], at(0)))
    == "invite board 10 dee bob"
  meeting
}

test "acceptances of different times don't add up" {
  var meeting = held_twice()
  meeting.accept(0, "ann", at(0))
  meeting.accept(1, "bob", at(0))
  expect meeting.find_agreed_hold() is none
}

test "a delegate's acceptance counts, and confirming releases the other holds" {
  var meeting = held_twice()
  meeting.accept(1, "dee", at(0))
  meeting.accept(1, "bob", at(0))
  expect meeting.find_agreed_hold() == 1
  expect said(meeting.confirm(1)) == "confirm board 10 dee bob; release board 9 ann bob"
  expect said(meeting.abandon()) == "release board 10 dee bob"
}

test "a hold with an empty seat isn't agreed, though all its guests have accepted" {
  var meeting = held_twice()
  meeting.accept(0, "bob", at(0))
  expect said([meeting.dismiss(0, "ann")]) == "release board 9 ann"
  expect meeting.find_agreed_hold() is none
}

test "abandoning releases every hold" {
  var meeting = held_twice()
  expect not meeting.has_room()
  expect said(meeting.abandon()) == "release board 9 ann bob; release board 10 dee bob"
}
