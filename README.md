# Executive Meeting Negotiator

This library arranges meetings across busy calendars. It's written in Stet, and your calendar service calls it from Go.

You report calendars, requests and replies as they come in. The library places a few tentative holds, chases answers, and turns to delegates. When nothing is open, it asks less important meetings to move. It answers each event with instructions to **invite**, **remind**, **confirm** or **release** someone. The calendars, the mail and the clock stay with you.

## Build it
You need Stet, Go 1.24 or later, and a C compiler for cgo.

```sh
stet release negotiator.stet --lib c -o go/lib
cd go && go run ./demo
```

To use it in your own module, run `go mod edit -require negotiator@v0.0.0 -replace negotiator=PATH/TO/go` there.

## Arrange a meeting
This program reports two people's free time, asks for a meeting, and has both accept the second time that they're offered.

```go
package main

import (
	"fmt"
	"log"
	"time"

	"negotiator"
)

func main() {
	policy := negotiator.DefaultPolicy()
	policy.MaxHolds = 2
	n, err := negotiator.New(policy)
	if err != nil {
		log.Fatal(err)
	}
	defer n.Close()

	now := time.Date(2027, time.January, 11, 9, 0, 0, 0, time.UTC)
	report := func(event negotiator.Event) {
		outcome, err := n.Report(now, event)
		if err != nil {
			log.Fatal(err)
		}
		for _, i := range outcome.Instructions {
			start := i.Time.Start.Format("Mon 15:04")
			fmt.Printf("%s %s: %s at %s, hold %d\n", i.Action, i.Person, i.Meeting, start, i.Hold)
		}
	}

	today := negotiator.Span{Start: now, End: now.Add(8 * time.Hour)}
	report(negotiator.Availability{Person: "ann", Free: []negotiator.Span{today}})
	report(negotiator.Availability{Person: "bob", Free: []negotiator.Span{today}})
	report(negotiator.Request{
		ID: "review", Priority: 1, Length: time.Hour, Window: today,
		Required: []negotiator.Seat{{Person: "ann"}, {Person: "bob"}},
	})
	report(negotiator.Accept{Hold: 2, Person: "ann"})
	report(negotiator.Accept{Hold: 2, Person: "bob"})
}
```

The request prints the invitations, and Bob's acceptance prints the rest.

```text
invite ann: review at Mon 10:00, hold 1
invite bob: review at Mon 10:00, hold 1
invite ann: review at Mon 11:00, hold 2
invite bob: review at Mon 11:00, hold 2
confirm ann: review at Mon 11:00, hold 2
confirm bob: review at Mon 11:00, hold 2
release ann: review at Mon 10:00, hold 1
release bob: review at Mon 10:00, hold 1
```

## What your service does
| Event | Report it |
|-|-|
| `Existing` | for each meeting that's already arranged and might be moved, before its people's free time |
| `Availability` | whenever a person's free or protected time changes |
| `Request` | to ask for a meeting, with a seat for each required person and their delegates |
| `Accept`, `Decline` | for each reply, with the invitation's hold number |
| `Withdraw` | when someone drops out of a booked meeting, before it begins |
| `Reprioritize` | when a meeting becomes more or less important |
| `Abandon` | to give up or call off a meeting |
| `Tick` | every few minutes, so that reminders go out |

- **Count the library's holds and meetings as free time,** including `Existing` ones. It subtracts those itself, and releases a hold whose time you no longer list as free. It knows no time zones or working hours, so those go in the free time too.
- **Carry out instructions in order,** one outcome after another. Each is about one calendar entry, which `Meeting`, `Hold` and `Person` identify. An invitation with `MovesFrom` is a request to move.
- **Expect `ErrNotInvited`** for a reply that crossed with a release.
- **Watch `Expired` and `Short`.** The first lists the requests whose windows ran out. The second lists the *short* meetings, where a withdrawal has left a seat empty. For those, the library tries stand-ins, then an open time, and then making room. If the booked time begins first, the meeting goes on as a request.
- **To survive a restart,** store a `Snapshot` in the same transaction as each outcome's instructions, and `Restore` it. A damaged one gives `ErrInvalidSnapshot`, though a forged one may not. Earlier versions' snapshots still restore, but the oldest have no checksum, so damage to those may go unnoticed. An earlier version may not read a newer snapshot.

By default a meeting holds up to three times, which start on the hour or half hour, with an hour's `Notice`. Someone who hasn't answered is reminded twice, a day apart, and a day later counts as having declined. That wait goes on even if their holds begin and are replaced meanwhile. `Policy` changes those numbers. go/types.go documents each field, and NOTES.md has the finer rules.

## What to watch out for
- **A short `Notice` lets holds begin before slow people reply.** A hold is released when it begins, so their acceptance comes too late.
- **A long `Notice` can keep a silent person's delegate from being asked.** Delegates need notice too, so by the time the wait runs out, the holds may be too near for them. The silent person's own later times then rank first. With a day's notice, 11 of 20 week-long requests expired that way in one trial.
- **One call with a clock that's far ahead forgets bookings,** since they seem to be over. Nothing tells you, and once the clock is right again, those people can be double-booked.
- **A required guest with no reported calendar keeps a meeting from being placed or moved,** even if a delegate is free. So report `Availability` for outside guests too. Names and meeting ids are compared exactly, so "Zed" isn't "zed".
- **The package doesn't build after `go mod vendor`,** which leaves out lib/negotiator.h. Build with `-mod=mod` instead.

## Limits and speed
When nothing is open, the library searches for the time and people that disturb least. Each search has a limit on its work. Work is counted and not timed, so the same events give the same instructions on any machine. A unit is about one look at an item in a list.

| Job | Limit, in units | Beyond the limit |
|-|-|-|
| Working out who could come at each start | 300 million | No more starts are tried. |
| Going through the choices of people | 300 million, or 120 million for over 16 seats | The seats are filled one after another instead. |
| Filling the seats one after another | 50 million | The best workable choice so far is taken, or none. |

A request that reaches the limit may disturb more than it had to, or get no hold though there's a way to make room. It never misses an open time. Long meetings with many delegates can reach the limit in a tight week, and so can a very fine `Step`. Fewer delegates, narrower windows or a coarser `Step` leave less to try. You can report calendars as far ahead as you like, since only time within the meetings' windows counts.

These times are for fully booked calendars:
- With 20 people, 2,600 meetings and 30 requests that couldn't be placed, a call took up to 50 ms. Every call searches again for each request or short meeting that could use a hold, so 200 stuck ones took about 0.35 s.
- Making room for 12 seats with two delegates each took under 0.1 s for a meeting of an hour or two.
- A search that reaches its limit took up to 0.7 s. If it finds nothing, every call pays that again, and several such requests add up.
- Meetings that a call doesn't affect add at most three ticks' time to it, unless it changes the holds of hundreds of others. A call that opened time for 200 short meetings took up to 3 s.
- Restoring 2,600 meetings took about 10 ms, which grows with the square of their number.

## What's proved
These rules are proved of every call that returns, however soon a search stops. They cover the Stet code, and go by what the library has recorded.

- **Confirming.** A meeting is only confirmed once each required person, or an approved delegate, has accepted that time or is already booked for it. Only a person's own `Accept` of that hold counts, and their `Decline` takes it back. Confirming or abandoning a meeting releases all its other holds.
- **Holds.** Nobody is offered time that they've protected, or invited to a time that has begun. No meeting has more holds than the policy allows, and no two holds share a number.
- **Clashes.** The library never holds or books anyone for two things at once, except that a hold may lie over a lesser meeting that it displaces. An `Existing` meeting that you report may still clash with a booking.
- **Open times.** No call leaves a request or a short meeting with an open time unused, if it has room for another hold or is waiting for a move. A time is *open* if it fits the window, the step and the notice, every required person has a calendar, and each seat has someone who is free and hasn't refused it.
- **Moves.** A meeting that isn't short is only asked to move for a more important one that has no open time. It keeps its time until it ends or is abandoned, or both are confirmed in one outcome. Making room only takes holds from less important meetings.
- **Dropping out.** Whoever withdraws is never again held for that meeting at an overlapping time. `Short` lists just the short meetings. Those who stay in one keep its time until that begins, the meeting is abandoned or a new time is confirmed.
- **Priorities.** These rules go by each meeting's latest priority. Changing it accepts nothing for anyone, and forgets no refusal.
- **Nothing is lost.** An outcome's invitations and releases add up to exactly the change in what the library has on each calendar, apart from times that have ended and an `Existing` meeting that you're reporting. A request or a short meeting stays until it's confirmed, abandoned or listed in `Expired`.
- **Errors.** A valid event is never refused, nor is a reply from someone who is on the tentative hold that it names. An event that's refused changes nothing. Every call of `Report` ends, though how soon is only measured.
- **Snapshots.** `Restore` refuses a snapshot from this version if any one byte has changed, it's cut short, or it has bytes added at its end.

## What's only tested
- The Go package passes events and outcomes along correctly, and a whole snapshot restores to the same state.
- Free time, declines, silence and `Existing` meetings are recorded as they happened.
- Reminders, lapses and expiries come when they're due, and a meeting that's agreed does get confirmed.
- Each hold fits its meeting's length, window and notice. Instructions come in the right order, with the right `Displaces` and `MovesFrom`.
- More important meetings pick first, no hold is released without a reason, and a rescue tries stand-ins first.
- The best open time is the one that's offered, and within its limit, making room disturbs least. Both are compared with slow models that try every choice.

tests/ has examples of each topic, and core/random_days.tests runs random days against a stand-in service that checks every outcome. Nine internal assumptions are also checked as the library runs. If one failed, `Report` would return `ErrStopped`, and you would restore the last snapshot.

To check a change, run `stet prove --thorough` and `stet test --thorough --scripts`. slow/largest.sh times the largest inputs.
