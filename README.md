# Executive Meeting Negotiator

A library that pursues a meeting time across busy calendars, written in Stet and called from Go. Your service reports calendars, requests and replies as they come in. The library places a few tentative holds, chases answers, turns to delegates, asks lesser meetings to move when nothing is open, and rescues a meeting that someone drops out of. It answers each event with **invite**, **remind**, **confirm** and **release** instructions. The calendars, the mail and the clock stay with you.

## Build it and run the demo
You need Go 1.24 or later, and a C compiler for cgo.

```sh
stet release negotiator.stet --lib c -o go/lib
cd go && go run ./demo
```

To use it in your own module, build it as above, and then run `go mod edit -require negotiator@v0.0.0 -replace negotiator=PATH/TO/go`.

```go
package main

import (
	"fmt"
	"log"
	"time"

	"negotiator"
)

func main() {
	n, err := negotiator.New(negotiator.DefaultPolicy())
	if err != nil {
		log.Fatal(err)
	}
	defer n.Close()

	now := time.Now()
	report := func(event negotiator.Event) []negotiator.Instruction {
		outcome, err := n.Report(now, event)
		if err != nil {
			log.Fatal(err)
		}
		for _, i := range outcome.Instructions {
			fmt.Println(i.Action, i.Person, i.Meeting, i.Time.Start)
		}
		return outcome.Instructions
	}

	week := negotiator.Span{Start: now, End: now.AddDate(0, 0, 7)}
	report(negotiator.Availability{Person: "ann", Free: []negotiator.Span{week}})
	invitations := report(negotiator.Request{ // Invites ann to three times.
		ID: "review", Priority: 1, Length: time.Hour, Window: week,
		Required: []negotiator.Seat{{Person: "ann", Delegates: []string{"dee"}}},
	})
	report(negotiator.Accept{Hold: invitations[1].Hold, Person: "ann"}) // Confirms one, releases two.
}
```

## What your service does
| Event | Report it |
|-|-|
| `Existing` | for each meeting that's already arranged and might be moved, before its people's free time |
| `Availability` | whenever a person's free or protected time changes |
| `Request` | to ask for a meeting |
| `Accept`, `Decline` | for each reply, with the invitation's hold number |
| `Withdraw` | when someone drops out of a confirmed or existing meeting, before it begins |
| `Reprioritize` | when a meeting becomes more or less important |
| `Abandon` | to give up or call off a meeting |
| `Tick` | every few minutes, so that reminders go out |

- **Count the library's holds and meetings as free time,** including `Existing` ones. It subtracts those itself, and releases a hold whose time you no longer list as free.
- **Carry out instructions in order,** one outcome after another. Each is about one person's calendar entry, which `Meeting`, `Hold` and `Person` identify. An invitation with `MovesFrom` is a request to move. People in one meeting may have different numbers, since a stand-in keeps the one that they were invited under.
- **Expect `ErrNotInvited`** for a reply that crossed with a release. An event that's refused changes nothing.
- **To survive a restart,** store a `Snapshot` in the same transaction as each outcome's instructions, and `Restore` it.
- **Expect `ErrInvalidSnapshot`** for a snapshot that was damaged in storage. Each carries its size and a CRC-32, so accidental damage is all but certain to be refused, though deliberate forgery isn't. Snapshots from earlier versions have no checksum. They still restore, and are only checked against the rules, so damage to one may go unnoticed. Earlier versions can't read the new snapshots.

By default a meeting holds up to three times, which start on the half hour and at least an hour ahead. Someone who hasn't answered is reminded twice, a day apart, and a day later counts as having declined. `Policy` changes those numbers. go/types.go documents each field, and NOTES.md has the finer rules.

## When someone drops out
`Withdraw` releases one person, and the others keep the slot. It gives `ErrNotAttending` if that person isn't booked for the meeting, or it has begun. If a seat is left empty, the meeting is *short*, and every outcome lists it in `Short` while the library tries these in turn:
1. **Stand-ins for the slot.** Only they are invited and confirmed.
2. **An open time** in its window. Everyone answers afresh, including whoever withdrew, and the slot is released once that's agreed.
3. **Room made** at such a time, at the meeting's own priority.

If the slot begins first, the next call releases it, and the meeting goes on as a request, which may expire.

Someone who ignores a request to move a meeting isn't asked for any other time in its window. Once a withdrawal leaves it short, they've only ignored the time that they were offered. Silence that an earlier version recorded in a snapshot keeps its wider effect.

## When a priority changes
`Reprioritize` gives any known meeting a new priority, even one that has begun, and gives `ErrUnknownMeeting` for any other. Nobody hears of the change itself. The meeting keeps its slot, its holds and their answers, what people have declined, and its place in the order reported. The call then does all that's due, so a raised meeting may at once take a lesser one's hold or ask it to move.

The one exception is a move that's under way, since a meeting only moves for a more important one. If the meeting that waits is no longer more important, those who are booked for the other are released from its hold, which falls unless they can be replaced. The move is called off, unless another meeting still waits for it or the one that's moving is short.

## The limit on making room
When nothing is open, the library takes the time and people that disturb least, in the order that NOTES.md gives. **Every such search has a limit on its work, and is exact if it finishes within that.** Work is counted and not timed, so the same events give the same instructions on any machine. A unit is about one look at an item in a list, and core/effort.stet has the costs.

| Job | Limit, in units | Took about | Beyond the limit |
|-|-|-|-|
| Working out who could come at each start | 300 million | 0.2 s | No more starts are tried. Those just after someone becomes free go first, from the earliest on, and then the steps between them. |
| Going through the choices of people | 300 million, or 120 million for over 16 seats | 0.3 to 0.4 s, or 0.1 s | The seats are filled one after another instead. |
| Filling the seats one after another | 50 million | Under 0.1 s | The best workable choice so far is taken, or none. |

So beyond the limit, a request may disturb more than it had to, or get no hold though there's a way to make room. It never misses an open time. It's searched again at each call, with the same result until something changes. Fewer delegates, a narrower window or a coarser `Step` leave less to try.

## What's proved, and what's only tested
Proved of every call that returns, whatever came before and however soon a search stops:
- No invitation, reminder or confirmation is for time that its person had protected, as last reported.
- A confirmation is only issued for a hold that each required person, or an approved delegate, has accepted. Only that person's `Accept`, with that hold's number, counts as accepting, and their `Decline` takes it back. An `Existing` meeting is taken as accepted. For stand-ins, those who stay in the slot fill the other seats.
- No number is ever given to a second hold. A reply is taken if its person is on the tentative hold that it names, and refused if they're on neither that hold nor a booking with its number.
- The outcome that confirms or abandons a meeting releases each person from each of its other holds, and from any slot that it had at another time.
- An outcome's invitations and releases add up to exactly the change in what the library has on each calendar, so none is lost. That leaves out times that have ended, and the `Existing` meeting that you're reporting.
- Everyone who doesn't withdraw keeps a meeting's slot until it ends or is abandoned, or until the one outcome that confirms both its new time and a more important meeting in its place. If it's short, they keep it until it begins, it's abandoned or a new time is confirmed.
- `Short` lists just the meetings whose slots have an empty seat, and none whose slot has begun. A meeting only leaves it by being confirmed or abandoned, or because its slot has begun, and then it goes on as a request or is listed in `Expired`.
- Whoever withdraws is off the slot, and is on none of that meeting's holds that overlap it, after this call or any later one.
- A meeting has the priority that it was last given, from that very call, and "more important" in these rules goes by that. A change of priority makes nobody count as having accepted, and forgets no refusal that the library has recorded.
- A meeting only forgets a recorded refusal when a withdrawal leaves it short, and only one that's marked as presumed from an ignored move. A withdrawal is never marked so. That a decline isn't is only tested.
- Nobody is held for two things at once, apart from a hold over the slot of a lesser meeting, which then displaces no other in turn. Whoever the library books has no other booking at that time. An `Existing` meeting that's reported later may still clash with it.
- After each call, a meeting that's asked to move, and isn't short, is in the way of a more important one that has no open time. And an unbooked or short meeting has no open time left, if it has room for another hold or is waiting for a move. Stand-ins for a short meeting's slot count as an open time. "Open" goes by the free time and the refusals that the library has recorded. Other meetings' holds count as taken, apart from the new time of a move that only this meeting is waiting for.
- Making room only takes a hold from a less important meeting, and a move's new time only if every meeting that waits for that move is less important too.
- No meeting has more holds than the policy allows, and one with a slot has one at most.
- A request stays until it's confirmed, abandoned or listed in `Expired`, so none is dropped without a word.
- An event that's refused changes nothing. Apart from a reply, one is refused just if it has a backward span, a request with nobody in it or whose length doesn't fit its window, an id that's in use, no such meeting to abandon, reprioritize or withdraw from, or a withdrawal by someone who isn't booked or after the start. The Go wrapper also refuses invalid UTF-8 and times out of range.
- `Restore` refuses a snapshot from this version if any one byte has changed, it's cut short, or it has bytes added at its end.

It's also proved that every call of `Report` ends, though not how soon. That's only measured, below.

Only tested, by examples and by random days against a stand-in service:
- The order of an outcome's instructions, and their `Displaces` and `MovesFrom`.
- Free time, refusals and `Existing` slots are recorded as reported, each hold has its meeting's length and fits its window, and each invitation gives the policy's notice.
- A more important meeting picks before a lesser one's move does, and a call leaves nothing for the next to do at the same moment.
- A request with no hold does take a time that only lesser holds and moves have. A move that loses its time picks again, and the holds that wait for it keep their numbers and answers.
- A rescue takes stand-ins before an open time, and asks them in the order listed. Its hold for an open time stands, and one for stand-ins is released while another meeting waits for its slot. `Short` is in the order reported.
- A call that changes a priority keeps the meeting's place in the order, and its holds' answers and reminder times. Giving the same priority again is just a tick.
- Whoever ignored a move is asked for other times once a withdrawal leaves the meeting short.
- A meeting that's agreed gets confirmed, each meeting in a hold's way is offered a new time, and a hold that has no part in a move isn't released without a reason.
- Reminders and lapses come when they're due, and no sooner. The service keeps each guest's clock, and checks that after every call.
- The ranking of open times, which is compared with trying every step.
- Within its limit, making room takes the choice that disturbs least. That's compared with trying every step and every choice of people: on random mornings with up to 16 seats and all kinds of times, some with rescues under way, and on 16 days of whole hours with 12 seats and two delegates for each.
- Wherever a search stops, its plan is workable. If only the choices of people were too many, it's no worse than filling the seats one after another at the window's start or just after a required person's booking. That's tried on the mornings with small allowances, and on eight days with 40 or 60 seats.
- A whole snapshot restores to the same state, an earlier version's still restores, and other kinds of damage are refused.
- When a request expires, and all of the Go code.

Nine internal assumptions are checked as the library runs. If one failed, `Report` would return `ErrStopped`, and you would restore the last snapshot. `Restore` checks a snapshot against the rules on protected time, clashes, refused times, empty seats, hold numbers and the hold limit. That took about 10 ms for 2,600 meetings, and grows with the square of their number.

The tests include a team of 20 with a fully booked quarter, 2,600 meetings and 30 requests that can't be placed. The slowest call there took about 75 ms, or 0.2 s if calendars change under many moves at once. Each call searches again for every meeting that could use another hold, and at least twice if it places one, so the time grows with the number of those. A search that reached its limit and found nothing is only repeated once the other meetings are done.

A short meeting that has no hold is searched like a request. In a packed quarter, 40 that were stuck made each call take about 55 ms, and 200 about 0.35 s. A call that opened time for those 200 took up to 3 s.

A change of priority costs about as much as a tick, plus any search that it sets off. In a packed quarter, calling off a 12-seat meeting's moves took 2 ms, and asking for them again about 30 ms.

Making room for 12 seats with two delegates each, in a fully booked quarter, took under 0.1 s for a meeting of an hour or two, and under 0.5 s for half a day or a whole one. Requests of up to 60 seats took under 0.7 s.

Two kinds of 12-seat request reach the limit. One is a long meeting with many delegates, where dozens of meetings could each move but barely fit together. With 36 people booked solid in groups of four, windows that end on different days, and only as many open hours as the new meeting lasts, requests for five, six and eight hours each took 0.3 s and got no hold. With no limit, the five-hour ones that were cut short found room in 1 to 4 s. A call that also placed 24 other meetings took 0.65 s.

The other has a fine `Step`, and some meeting whose length is just as fine, since each step may then have to be tried. With one 59-minute meeting, a request that found no room in the packed quarter took 0.2 s, and the process about 60 MB, whether the step was a minute, ten seconds or a microsecond.

The limit is for each search, so several such requests add up, at every call until they're placed, abandoned or expire.
