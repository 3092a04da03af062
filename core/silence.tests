// What follows when someone stays silent while their holds begin, one after another.

import /negotiator { Availability, Event, Negotiator }
import ./hold { Instruction }
import ./policy { Policy }
import ./samples { booked, free, leaves, no, wants, yes }
import ./times { at, hours }

// The hour at which each day starts. Monday's is 0.
const tue = 24
const wed = 2 * 24
const thu = 3 * 24
const fri = 4 * 24
const week = 7 * 24

const day_names: List<Text> = ["Mon", "Tue", "Wed", "Thu", "Fri", "Sat", "Sun"]

fn clock(moment: Moment) -> Text {
  minutes = (moment - at(0)) / 1m
  "{day_names[minutes / (24 * 60) % 7]} {minutes / 60 % 24}:{(minutes % 60).zero_pad(2)}"
}

// From 9 to 17, on two weeks' weekdays.
fn works(person: Str, from: Moment = at(0)) -> Event {
  days = [0, 1, 2, 3, 4, 7, 8, 9, 10, 11].map(day => hours(day * 24 + 9, day * 24 + 17))
  var free = days.filter(span => span.end > from)
  free[0].start = max(free[0].start, from)
  :availability(Availability { person, free })
}

// Bob accepts every invitation at once. Nobody else answers, unless a test says so.
data Office {
  desk: Negotiator,
  now: Moment = at(9),
  invitations: List<Instruction> = [],
  // The time of each call that sent any reminder.
  reminded: List<Text> = [],
}

fn Office.new(events: [Event], policy: Policy = Policy {}) -> Office {
  var office = Office { desk: Negotiator.new(policy) }
  for person in ["ann", "bob", "cyd", "dee"] { _ = office.hears(works(person)) }
  for event in events { _ = office.hears(event) }

  office
}

// Returns lines like "invite review Mon 10:00 ann", and checks that a restart would change nothing.
fn Office.hears(edit self, event: Event) -> List<Text> {
  var restarted = Negotiator.restore(@desk.snapshot()), lines = List<Text>()
  outcome = @desk.report(@now, event)
  expect restarted.report(@now, event) == outcome and restarted == @desk

  told = outcome.instructions
  for run in told.chunks_by(each => (each.action, each.hold)) {
    people = run.map(each => each.person).join(" ")
    lines.push("{run[0].action} {run[0].meeting} {clock(run[0].time.start)} {people}")
  }

  if told.any(each => each.action == :remind) { @reminded.push(clock(@now)) }
  for invitation in told.filter(each => each.action == :invite) {
    @invitations.push(invitation)
    if invitation.person == "bob" { _ = @desk.report(@now, yes(invitation.hold, "bob")) }
  }

  lines
}

fn Office.hears_at(edit self, now: Moment, event: Event = :tick) -> List<Text> {
  @now = now
  @hears(event)
}

// Ticks every five minutes, and the event comes in place of the last tick.
fn Office.waits_until(edit self, end: Moment, event: Event = :tick) -> List<Text> {
  while @now + 5m < end { _ = @hears_at(@now + 5m) }

  @hears_at(end, event)
}

// The number of the first hold that was offered for this start.
fn Office.hold_at(self, start: Moment) -> Int {
  @invitations.first_where(each => each.time.start == start)?.hold else panic("it wasn't offered")
}

fn review(people: Str = "ann", until: Int = week + fri) -> Event {
  wants("review", people, hours(9, until + 17), 5)
}

// A line for each of three hours in a row.
fn three(what: Str, first: Moment, person: Str = "ann") -> List<Text> {
  List.filled_by(3, hour => "{what} {clock(first + hour * 1h)} {person}")
}

test "someone who is silent is reminded twice and then replaced, though each hold begins sooner" {
  var office = Office([review("ann/dee", fri)])
  expect office.waits_until(at(10))
    == ["release review Mon 10:00 ann", "invite review Mon 13:00 ann"]
  for (day, name) in [(tue, "Tue"), (wed, "Wed")] {
    expect office.waits_until(at(day + 9)) == [
      "release review {name} 9:00 ann",
      "invite review {name} 12:00 ann",
      "remind review {name} 10:00 ann",
      "remind review {name} 11:00 ann",
    ]
  }

  expect office.waits_until(at(thu + 9))
    == three("release review", at(thu + 9)) + three("invite review", at(thu + 10), "dee")
  expect office.reminded == ["Tue 9:00", "Wed 9:00"]
  expect office.hears(yes(office.hold_at(at(thu + 11)), "dee"))[0] == "confirm review Thu 11:00 dee"
}

test "an invitation that's sent as a reminder falls due serves as that reminder" {
  var office = Office([review("ann/dee", fri)])
  for (day, person) in [(tue, "ann"), (wed, "ann"), (thu, "dee")] {
    expect office.hears_at(at(day + 9))
      == three("release review", at(day - 24 + 10)) + three("invite review", at(day + 10), person)
  }
}

test "someone with no delegate is asked for a time a whole wait later, and waited for afresh" {
  var office = Office([review()])
  expect office.waits_until(at(thu + 9))
    == three("release review", at(thu + 9)) + three("invite review", at(week + 9))
  expect office.waits_until(at(fri + 9)) == three("remind review", at(week + 9))
  expect office.reminded == ["Tue 9:00", "Wed 9:00", "Fri 9:00"]
}

test "an answer ends the wait, and the other invitations wait afresh" {
  var office = Office([review()])
  _ = office.waits_until(at(tue + 9) + 30m)
  _ = office.hears(no(office.hold_at(at(tue + 11)), "ann"))
  for day in [wed, thu] {
    expect office.waits_until(at(day + 9) + 30m) == three("remind review", at(day + 10))
  }

  expect office.waits_until(at(fri + 9) + 30m)
    == three("release review", at(fri + 10)) + three("invite review", at(week + 9) + 30m)
  expect office.reminded == ["Tue 9:00", "Wed 9:30", "Thu 9:30"]
}

// On Monday at 9:15, a crisis asks the sync to move. Ann's silence runs out on Thursday at 9:15.
fn office_with_a_move(people: Str = "ann bob") -> Office {
  var office = Office([
    booked("sync", people, fri + 10, hours(9, fri + 17)),
    booked("chat", "bob cyd", fri + 11, hours(9, fri + 17), 2),
  ])
  expect office.waits_until(at(9) + 15m, wants("crisis", "bob", hours(fri + 10, fri + 12), 9))
    == ["invite crisis Fri 10:00 bob", "invite sync Mon 10:30 {people}"]
  office
}

test "another meeting is asked once a move has been ignored, though each new time began sooner" {
  var office = office_with_a_move()
  expect office.waits_until(at(thu + 9) + 15m) == [
    "release sync Thu 10:00 ann bob",
    "release crisis Fri 10:00 bob",
    "invite crisis Fri 11:00 bob",
    "invite chat Thu 10:30 bob cyd",
  ]
  expect office.reminded == ["Tue 9:15", "Wed 9:15"]
  expect office.invitations.last_where(each => each.meeting == "crisis")?.displaces == ["chat"]
}

test "a withdrawal forgives a move that was ignored in that way, with or without a tick between" {
  var office = office_with_a_move("ann bob dee")
  _ = office.waits_until(at(thu + 9) + 10m)
  office.now += 5m
  if each(false, true) { _ = office.hears(:tick) }
  expect office.hears(leaves("bob", "sync")).any(line => line.starts_with("invite sync Thu 11:"))
}

test "no wait goes on for someone who has answered since it began, or accepted another hold" {
  var office = Office([review("ann cyd")])
  _ = office.hears_at(at(9) + 30m, each(no(3, "ann"), yes(3, "ann")))

  // Cyd's wait goes on from 9:00. Ann's only does from her first invitation after that answer.
  lines = office.waits_until(at(tue + 9))
  expect lines.filter(line => line.starts_with("remind"))
    == ["remind review Tue 10:00 cyd", "remind review Tue 11:00 cyd"]
}

test "the oldest wait goes on, even if a newer invitation is the one that begins" {
  var office = Office([free("ann", hours(fri + 9, fri + 10)), review()], Policy { max_holds: 2 })
  expect office.hears_at(at(12), works("ann")) == ["invite review Mon 13:00 ann"]
  expect office.waits_until(at(tue + 9)).last() == "remind review Fri 9:00 ann"
  expect office.waits_until(at(thu + 9)).last() == "invite review Mon 10:00 ann"
}

test "a wait ends once a call leaves its person with no invitation" {
  var office = Office([review()])
  expect office.waits_until(at(11), free("ann", hours(0, 0))) == three("release review", at(11))
  _ = office.hears(works("ann"))
  _ = office.waits_until(at(wed))
  expect office.reminded == ["Tue 11:00"]
}

test "a wait goes on though each report of free time leaves out the holds that have begun" {
  var office = Office([review("ann/dee", fri)])
  for day in [tue, wed, thu] { _ = office.hears_at(at(day + 9), works("ann", at(day + 9))) }

  expect office.invitations.last()?.person == "dee"
}

test "a stand-in's wait goes on when the slot begins" {
  var office = Office([
    free("ann", hours(0, 0)),
    booked("board", "ann/dee", 14, hours(9, fri + 17)),
    leaves("ann"),
  ])
  _ = office.waits_until(at(wed))
  expect office.reminded == ["Tue 9:00"]
}

// The last version whose waits ended with their holds wrote this, just after Monday's request.
const snapshot_with_no_answers: [u8] = embed "../golden/unanswered.snapshot"

test "a wait that began in an earlier version goes on" {
  var office = Office { desk: Negotiator.restore(snapshot_with_no_answers) }
  expect office.waits_until(at(thu + 9)).last() == "invite review Thu 12:00 dee"
  expect office.reminded == ["Tue 9:00", "Wed 9:00"]
}

type Few = Int where 0 <= it <= 3

test "under any policy, silence runs out after just one whole wait" (
  more_holds: Few,
  notice: Few,
  more_patience: Few,
  max_reminders: Few,
) {
  patience = (5 + more_patience) * 25m
  policy = Policy { max_holds: 1 + more_holds, notice: notice * 20m, patience, max_reminders }
  var office = Office([free("ann", hours(0, fri)), review()], policy)
  whole_wait = (max_reminders + 1) * patience
  end = at(9) + whole_wait
  _ = office.waits_until(end - 5m)

  ignored = replace(edit office.invitations, [])
  first = max(end + whole_wait, ignored[ignored.size - 1].time.end).round_up(30m)
  _ = office.waits_until(end)
  expect office.invitations.map(each => each.time.start)
    == List.filled_by(policy.max_holds, hour => first + hour * 1h)
  for each in ignored {
    expect office.hears(yes(each.hold, "ann")) fails :not_invited
  }
}
