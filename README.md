# Executive Meeting Negotiator

A library that pursues a meeting time across busy calendars, written in Stet and called from Go. Your service reports calendars, requests and replies as they come in. The library places a few tentative holds, chases answers, turns to delegates, and asks lesser meetings to move when nothing is open. It answers each event with **invite**, **remind**, **confirm** and **release** instructions. The calendars, the mail and the clock stay with you.

## Build it and run the demo
You need Go 1.24 or later, and a C compiler for cgo.

```sh
stet release negotiator.stet --lib c -o go/lib
cd go && go run ./demo
```

To use it in your own module, build it as above, and then run `go mod edit -require negotiator@v0.0.0 -replace negotiator=PATH/TO/go`.

```go
package main

import (
	"fmt"
	"log"
	"time"

	"negotiator"
)

func main() {
	n, err := negotiator.New(negotiator.DefaultPolicy())
	if err != nil {
		log.Fatal(err)
	}
	defer n.Close()

	now := time.Now()
	report := func(event negotiator.Event) []negotiator.Instruction {
		outcome, err := n.Report(now, event)
		if err != nil {
			log.Fatal(err)
		}
		for _, i := range outcome.Instructions {
			fmt.Println(i.Action, i.Person, i.Meeting, i.Time.Start)
		}
		return outcome.Instructions
	}

	week := negotiator.Span{Start: now, End: now.AddDate(0, 0, 7)}
	report(negotiator.Availability{Person: "ann", Free: []negotiator.Span{week}})
	invitations := report(negotiator.Request{ // Invites ann to three times.
		ID: "review", Priority: 1, Length: time.Hour, Window: week,
		Required: []negotiator.Seat{{Person: "ann", Delegates: []string{"dee"}}},
	})
	report(negotiator.Accept{Hold: invitations[1].Hold, Person: "ann"}) // Confirms one, releases two.
}
```

## What your service does
| Event | Report it |
|-|-|
| `Existing` | for each meeting that's already arranged and might be moved, before its people's free time |
| `Availability` | whenever a person's free or protected time changes |
| `Request` | to ask for a meeting |
| `Accept`, `Decline` | for each reply, with the invitation's hold number |
| `Abandon` | to give up or call off a meeting |
| `Tick` | every few minutes, so that reminders go out |

- **Count the library's holds and meetings as free time,** including `Existing` ones. It subtracts those itself, and releases a hold whose time you no longer list as free.
- **Carry out instructions in order,** one outcome after another. Each is about one person's calendar entry, which `Meeting`, `Hold` and `Person` identify. An invitation with `MovesFrom` is a request to move.
- **Expect `ErrNotInvited`** for a reply that crossed with a release. An event that's refused changes nothing.
- **To survive a restart,** store a `Snapshot` in the same transaction as each outcome's instructions, and `Restore` it.

By default a meeting holds up to three times, which start on the half hour and at least an hour ahead. Someone who hasn't answered is reminded twice, a day apart, and a day later counts as having declined. `Policy` changes those numbers. go/types.go documents each field, and NOTES.md has the finer rules.

When nothing is open, the library takes the time and people that disturb least, in the order that NOTES.md gives. **That's exact for up to 12 seats with up to two delegates each.** A larger request gets the same search, but only for a fixed amount of work, which takes a few tenths of a second. If that runs out, its seats are filled one after another, so it may disturb more than it had to, or miss a way to make room.

## What's proved, and what's only tested
Proved, for every input:
- No invitation, reminder or confirmation is for time that its person had protected, as last reported.
- A confirmation is only issued for a hold that each required person, or an approved delegate, has accepted. Recording an acceptance marks just that person, at that time, and nothing else marks anyone on a hold. Matching a reply to its hold is only tested. An `Existing` meeting is taken as accepted.
- Confirming or abandoning a meeting leaves it no other holds, and produces a release for each person on each of them. Passing those releases on to the outcome is only tested.
- Negotiating never leaves a booked meeting without a slot, and a slot only changes to a time that all its seats have accepted. That it also waits for the more important meeting to be agreed is only tested.
- No meeting has more holds than the policy allows.
- An event that's refused changes nothing.

Only tested, by examples and by random days against a stand-in service:
- Nobody is held or booked for two things at once, apart from a hold over a meeting that's asked to move.
- A meeting is only asked to move for a more important one that has no open time.
- Making room takes the choice that disturbs least. That's compared with trying every step and every choice of people, on random mornings with up to five seats.
- No open time is missed, and a meeting that's agreed gets confirmed. The ranking of open times is compared with trying every step.
- Reminders, snapshots and all of the Go code.

Eight internal assumptions are checked as the library runs. If one failed, `Report` would return `ErrStopped`, and you would restore the last snapshot.

The tests include a team of 20 with a fully booked quarter, 2,600 meetings and 30 requests that can't be placed. The slowest call there took about 60 ms. Each call searches again for every meeting that's short of holds, so the time grows with the number of those.

Making room for 12 seats with two delegates each, in a fully booked quarter, took under 0.1 s for a meeting of an hour or two, and under 0.3 s for half a day or a whole one. Requests of up to 60 seats took under 0.7 s.

**One kind of request is slow,** because being exact means trying nearly every choice: a long meeting with many delegates, where dozens of meetings could each move but barely fit together. With 36 people booked solid in groups of four, windows that end at different times, and only as many open hours as the new meeting lasts, a five-hour meeting took 1.3 s, and ones of six and eight hours hadn't finished after 90 s. Fewer delegates or a narrower window leave less to try.
