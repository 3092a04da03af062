// What follows when someone doesn't answer, even as their holds begin one after another.

import /core/policy { Policy }
import /core/samples { booked, crisis, free, leaves, no, wants, yes }
import /core/times { at, clock, fri, hours, thu, tue, wed, week }
import /negotiator { Event, Negotiator }
import ./office { Office, hourly_office, office_for_two_weeks, works }

test "whoever hasn't answered is reminded twice, and then counts as having declined" {
  var office = hourly_office(1, patience: 2h)
  _ = office.hears(wants("board", "ann/dee bob cyd"))
  expect office.hears_at(at(1), yes(1, "bob")) == []
  expect office.hears_at(at(2)) == ["remind board 9:00 ann cyd #1"]
  expect office.hears_at(at(3)) == []
  expect office.hears_at(at(4), yes(1, "cyd")) == ["remind board 9:00 ann #1"]
  expect office.hears_at(at(6)) == ["release board 9:00 ann #1", "invite board 9:00 dee #1"]
  expect office.hears(yes(1, "ann")) fails :not_invited
  expect office.hears(yes(1, "dee")) == ["confirm board 9:00 bob cyd dee #1"]
}

test "a long gap between calls costs nobody their reminders" {
  var office = hourly_office(1, patience: 1h)
  _ = office.hears(wants("board", "ann", hours(15, 17)))
  expect office.hears_at(at(10)) == ["remind board 15:00 ann #1"]
  expect office.hears(:tick) == []
  expect office.hears_at(at(3)) == []  // The clock may even go back.
  expect office.hears_at(at(12)) == ["remind board 15:00 ann #1"]
  expect office.hears_at(at(13)) == ["release board 15:00 ann #1", "invite board 16:00 ann #2"]
}

fn review(people: Str = "ann", until: Int = week + fri) -> Event {
  wants("review", people, hours(9, until + 17), 5)
}

// A line for each of three hours in a row, whose holds' numbers count up from `hold`.
fn three(what: Str, first: Moment, hold: Int, person: Str = "ann") -> List<Text> {
  List.filled_by(3, hour => "{what} {clock(first + hour * 1h)} {person} #{hold + hour}")
}

test "someone who is silent is reminded twice and then replaced, though each hold begins sooner" {
  var office = office_for_two_weeks([review("ann/dee", fri)])
  expect office.waits_until(at(10)) == ["release review 10:00 ann #1", "invite review 13:00 ann #4"]
  for (day, name, hold) in [(tue, "Tue", 8), (wed, "Wed", 16)] {
    expect office.waits_until(at(day + 9)) == [
      "release review {name} 9:00 ann #{hold}",
      "invite review {name} 12:00 ann #{hold + 3}",
      "remind review {name} 10:00 ann #{hold + 1}",
      "remind review {name} 11:00 ann #{hold + 2}",
    ]
  }

  expect office.waits_until(at(thu + 9))
    == three("release review", at(thu + 9), 24) + three("invite review", at(thu + 10), 25, "dee")
  expect office.reminded == [at(tue + 9), at(wed + 9)]
  expect office.hears(yes(26, "dee"))[0] == "confirm review Thu 11:00 dee #26"
}

test "an invitation that's sent as a reminder falls due serves as that reminder" {
  var office = office_for_two_weeks([review("ann/dee", fri)])
  for (day, person, hold) in [(tue, "ann", 1), (wed, "ann", 4), (thu, "dee", 7)] {
    expect office.hears_at(at(day + 9))
      == three("release review", at(day - 24 + 10), hold)
        + three("invite review", at(day + 10), hold + 3, person)
  }
}

test "someone with no delegate is asked for a time a whole wait later, and waited for afresh" {
  var office = office_for_two_weeks([review()])
  expect office.waits_until(at(thu + 9))
    == three("release review", at(thu + 9), 24) + three("invite review", at(week + 9), 27)
  expect office.waits_until(at(fri + 9)) == three("remind review", at(week + 9), 27)
  expect office.reminded == [at(tue + 9), at(wed + 9), at(fri + 9)]
}

test "the time that's ignored counts from the call that finds the wait has run out, however late" {
  var office = office_for_two_weeks([review()])
  for day in [tue, wed] { _ = office.hears_at(at(day + 9)) }

  expect office.hears_at(at(fri + 12))
    == three("release review", at(wed + 10), 7) + three("invite review", at(week + 12), 10)
}

test "an answer ends the wait, and the other invitations wait afresh" {
  var office = office_for_two_weeks([review()])
  _ = office.waits_until(at(tue + 9) + 30m)
  _ = office.hears(no(10, "ann"))
  for (day, hold) in [(wed, 17), (thu, 25)] {
    expect office.waits_until(at(day + 9) + 30m) == three("remind review", at(day + 10), hold)
  }

  expect office.waits_until(at(fri + 9) + 30m)
    == three("release review", at(fri + 10), 33) + three("invite review", at(week + 9) + 30m, 36)
  expect office.reminded == [at(tue + 9), at(wed + 9) + 30m, at(thu + 9) + 30m]
}

test "a reply that's refused isn't an answer" {
  var office = office_for_two_weeks([review()])
  expect office.waits_until(at(10) + 30m, yes(1, "ann")) fails :not_invited
  expect office.waits_until(at(tue + 9)).filter(line => line.starts_with("remind"))
    == ["remind review Tue 10:00 ann #9", "remind review Tue 11:00 ann #10"]
  expect office.reminded == [at(tue + 9)]
}

test "a withdrawal isn't an answer" {
  var office = office_for_two_weeks([booked("sync", "ann bob", fri + 10, hours(9, fri + 17))])
  _ = office.waits_until(at(9) + 15m, crisis("bob", hours(fri + 10, fri + 11)))
  _ = office.waits_until(at(15) + 20m, leaves("ann", "sync"))
  expect office.waits_until(at(tue + 9) + 15m)
    .has("remind sync Tue 10:00 ann bob #9 from Fri 10:00")
  _ = office.waits_until(at(wed))
  expect office.reminded == [at(tue + 9) + 15m]
}

test "no wait goes on for someone who has answered since it began, or accepted another hold" {
  var office = office_for_two_weeks([review("ann cyd")])
  _ = office.hears_at(at(9) + 30m, each(no(3, "ann"), yes(3, "ann")))

  // Cyd's wait goes on from 9:00. Ann's only does from her first invitation after that answer.
  lines = office.waits_until(at(tue + 9))
  expect lines.filter(line => line.starts_with("remind"))
    == ["remind review Tue 10:00 cyd #9", "remind review Tue 11:00 cyd #10"]
}

test "the oldest wait goes on, even if a newer invitation is the one that begins" {
  var office =
    office_for_two_weeks([free("ann", hours(fri + 9, fri + 10)), review()], Policy { max_holds: 2 })
  expect office.hears_at(at(12), works("ann")) == ["invite review 13:00 ann #2"]
  expect office.waits_until(at(tue + 9)).last() == "remind review Fri 9:00 ann #1"
  expect office.waits_until(at(thu + 9)).last() == "invite review next Mon 10:00 ann #24"
}

test "a wait ends once a call leaves its person with no invitation" {
  var office = office_for_two_weeks([review()])
  expect office.waits_until(at(11), free("ann", hours(0, 0))) == three("release review", at(11), 2)
  _ = office.hears(works("ann"))
  _ = office.waits_until(at(wed))
  expect office.reminded == [at(tue + 11)]
}

test "a wait goes on though each report of free time leaves out the holds that have begun" {
  var office = office_for_two_weeks([review("ann/dee", fri)])
  for day in [tue, wed, thu] { _ = office.hears_at(at(day + 9), works("ann", at(day + 9))) }

  expect office.invitations.last()?.person == "dee"
}

test "a stand-in's wait goes on when the slot begins" {
  var office = office_for_two_weeks([
    free("ann", hours(0, 0)),
    booked("board", "ann/dee", 14, hours(9, fri + 17)),
    leaves("ann"),
  ])
  _ = office.waits_until(at(wed))
  expect office.reminded == [at(tue + 9)]
}

// The last version whose waits ended with their holds wrote this, just after Monday's request.
const snapshot_with_no_answers: [u8] = embed "../golden/unanswered.snapshot"

test "a wait that began in an earlier version goes on" {
  var office = Office { desk: Negotiator.restore(snapshot_with_no_answers) }
  expect office.waits_until(at(thu + 9)).last() == "invite review Thu 12:00 dee #27"
  expect office.reminded == [at(tue + 9), at(wed + 9)]
}

type Few = Int where 0 <= it <= 3

test "under any policy, silence runs out after just one whole wait" (
  more_holds: Few,
  notice: Few,
  more_patience: Few,
  max_reminders: Few,
) {
  patience = (5 + more_patience) * 25m
  policy = Policy { max_holds: 1 + more_holds, notice: notice * 20m, patience, max_reminders }
  var office = office_for_two_weeks([free("ann", hours(0, fri)), review()], policy)
  whole_wait = (max_reminders + 1) * patience
  end = at(9) + whole_wait
  _ = office.waits_until(end - 5m)

  ignored = replace(edit office.invitations, [])
  first = max(end + whole_wait, ignored[ignored.size - 1].time.end).round_up(30m)
  _ = office.waits_until(end)
  expect office.invitations.map(each => each.time.start)
    == List.filled_by(policy.max_holds, hour => first + hour * 1h)
  for each in ignored {
    expect office.hears(yes(each.hold, "ann")) fails :not_invited
  }
}
