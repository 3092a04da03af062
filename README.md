# Executive Meeting Negotiator

A library that pursues a meeting time across busy calendars, written in Stet and called from Go. Your service reports calendars, requests and replies as they come in. The library places a few tentative holds, chases answers, turns to delegates, asks lesser meetings to move when nothing is open, and rescues a meeting that someone drops out of. It answers each event with **invite**, **remind**, **confirm** and **release** instructions. The calendars, the mail and the clock stay with you.

## Build it and run the demo
You need Go 1.24 or later, and a C compiler for cgo.

```sh
stet release negotiator.stet --lib c -o go/lib
cd go && go run ./demo
```

To use it in your own module, build it as above, and then run `go mod edit -require negotiator@v0.0.0 -replace negotiator=PATH/TO/go`.

```go
package main

import (
	"fmt"
	"log"
	"time"

	"negotiator"
)

func main() {
	n, err := negotiator.New(negotiator.DefaultPolicy())
	if err != nil {
		log.Fatal(err)
	}
	defer n.Close()

	now := time.Now()
	report := func(event negotiator.Event) []negotiator.Instruction {
		outcome, err := n.Report(now, event)
		if err != nil {
			log.Fatal(err)
		}
		for _, i := range outcome.Instructions {
			fmt.Println(i.Action, i.Person, i.Meeting, i.Time.Start)
		}
		return outcome.Instructions
	}

	week := negotiator.Span{Start: now, End: now.AddDate(0, 0, 7)}
	report(negotiator.Availability{Person: "ann", Free: []negotiator.Span{week}})
	invitations := report(negotiator.Request{ // Invites ann to three times.
		ID: "review", Priority: 1, Length: time.Hour, Window: week,
		Required: []negotiator.Seat{{Person: "ann", Delegates: []string{"dee"}}},
	})
	report(negotiator.Accept{Hold: invitations[1].Hold, Person: "ann"}) // Confirms one, releases two.
}
```

## What your service does
| Event | Report it |
|-|-|
| `Existing` | for each meeting that's already arranged and might be moved, before its people's free time |
| `Availability` | whenever a person's free or protected time changes |
| `Request` | to ask for a meeting |
| `Accept`, `Decline` | for each reply, with the invitation's hold number |
| `Withdraw` | when someone drops out of a confirmed or existing meeting, before it begins |
| `Reprioritize` | when a meeting becomes more or less important |
| `Abandon` | to give up or call off a meeting |
| `Tick` | every few minutes, so that reminders go out |

- **Count the library's holds and meetings as free time,** including `Existing` ones. It subtracts those itself, and releases a hold whose time you no longer list as free.
- **Carry out instructions in order,** one outcome after another. Each is about one person's calendar entry, which `Meeting`, `Hold` and `Person` identify. An invitation with `MovesFrom` is a request to move. People in one meeting may have different numbers, since a stand-in keeps the one that they were invited under.
- **Expect `ErrNotInvited`** for a reply that crossed with a release. An event that's refused changes nothing.
- **To survive a restart,** store a `Snapshot` in the same transaction as each outcome's instructions, and `Restore` it.
- **Expect `ErrInvalidSnapshot`** for a snapshot that was damaged in storage. Each carries its size and a CRC-32, so accidental damage is all but certain to be refused, though deliberate forgery isn't. Snapshots from earlier versions have no checksum. They still restore, and are only checked against the rules, so damage to one may go unnoticed. Earlier versions can't read the new snapshots.

By default a meeting holds up to three times, which start on the half hour and at least an hour ahead. Someone who hasn't answered is reminded twice, a day apart, and a day later counts as having declined. `Policy` changes those numbers. go/types.go documents each field, and NOTES.md has the finer rules.

## When someone stays silent
Near times often begin before a reminder is due. So if a hold begins while someone is silent, their wait goes on, and covers their later invitations to that meeting until they answer or have none. If it runs out, they've ignored those invitations, and all time until a whole wait later, which is three days by default. Their holds go to a delegate if there's one, and they may still be asked for later times. If it was a request to move, they've ignored that instead.

Earlier versions' snapshots don't say when someone last answered. So a wait that's under way in one counts as silent, unless its person has accepted one of the meeting's holds.

## When someone drops out
`Withdraw` releases one person, and the others keep the slot. It gives `ErrNotAttending` if that person isn't booked for the meeting, or it has begun. If a seat is left empty, the meeting is *short*, and every outcome lists it in `Short` while the library tries these in turn:
1. **Stand-ins for the slot.** Only they are invited and confirmed.
2. **An open time** in its window. Everyone answers afresh, including whoever withdrew, and the slot is released once that's agreed.
3. **Room made** at such a time, at the meeting's own priority.

If the slot begins first, the next call releases it, and the meeting goes on as a request, which may expire.

Someone who ignores a request to move a meeting isn't asked for any other time in its window. Once a withdrawal leaves it short, they've only ignored the time that they were offered. Silence that an earlier version recorded in a snapshot keeps its wider effect.

## When a priority changes
`Reprioritize` gives any known meeting a new priority, even one that has begun, and gives `ErrUnknownMeeting` for any other. Nobody hears of the change itself. The meeting keeps its slot, its holds and their answers, what people have declined, and its place in the order reported. The call then does all that's due, so a raised meeting may at once take a lesser one's hold or ask it to move.

The one exception is a move that's under way, since a meeting only moves for a more important one. If the meeting that waits is no longer more important, those who are booked for the other are released from its hold, which falls unless they can be replaced. The move is called off, unless another meeting still waits for it or the one that's moving is short.

## The limit on making room
When nothing is open, the library takes the time and people that disturb least, in the order that NOTES.md gives. **Every such search has a limit on its work, and is exact if it finishes within that.** Work is counted and not timed, so the same events give the same instructions on any machine. A unit is about one look at an item in a list, and core/effort.stet has the costs.

| Job | Limit, in units | Took about | Beyond the limit |
|-|-|-|-|
| Working out who could come at each start | 300 million | 0.2 s | No more starts are tried. Those just after someone becomes free go first, from the earliest on, and then the steps between them. |
| Going through the choices of people | 300 million, or 120 million for over 16 seats | 0.3 to 0.4 s, or 0.1 s | The seats are filled one after another instead. |
| Filling the seats one after another | 50 million | Under 0.1 s | The best workable choice so far is taken, or none. |

So beyond the limit, a request may disturb more than it had to, or get no hold though there's a way to make room. It never misses an open time. It's searched again at each call, with the same result until something changes. Fewer delegates, a narrower window or a coarser `Step` leave less to try.

Report calendars as far ahead as you like. A search only counts a person's time that's still ahead, and within the window of its own meeting or of one that it might move. So those windows, if they're very wide, do use up more of the limit.

## What's proved, and what's only tested
These rules are proved of every call that returns, whatever came before and however soon a search stops. They share two gaps:
- They go by what the library has recorded. That it records free time, declines, silence and `Existing` slots as they happened is only tested.
- They cover the Stet code. The Go package around it is only tested.

**Confirming**
- A meeting is only confirmed once each required person, or an approved delegate, has accepted that time. Those who stay in a short meeting's slot have accepted it already, and so has everyone in an `Existing` meeting.
- Otherwise only a person's own `Accept`, with that hold's number, counts as accepting. Their `Decline` takes it back.
- No two holds ever get the same number. A reply is never refused if its person is on the tentative hold that it names. Any other reply is refused, unless its person is booked under that number.
- The outcome that confirms or abandons a meeting releases everyone from its other holds, and from any slot that it gives up.

**Calendars**
- No invitation, reminder or confirmation is for time that its person had protected, as last reported.
- Nobody is invited to a time that has begun, even with a `Notice` of 0.
- Nobody is held for two things at once, except that a hold may lie over a lesser meeting's slot. That meeting then displaces no other in turn.
- Whoever the library books has no other booking at that time. An `Existing` meeting that's reported later may still clash with it.
- No meeting has more holds than the policy allows, and one with a slot has one at most.
- No invitation or release is lost: those in an outcome add up to exactly the change in what the library has on each calendar. That leaves out times that have ended, and the `Existing` meeting that you're reporting.

**Open times and moves**
- A meeting that isn't short keeps its slot until it ends or is abandoned, or until one outcome confirms both its new time and a more important meeting in its place. So does everyone in it who doesn't withdraw.
- A meeting that isn't short is only asked to move while it's in the way of a more important one that has no open time.
- No call leaves a request or a short meeting with an open time unused, if it has room for another hold or is waiting for a move.
- Making room only takes a hold from a less important meeting. It only takes a move's new time if every meeting that waits for that move is less important too. That nothing else takes a hold is only tested.

A time is *open* if it fits the window, the step and the notice, and each seat has someone who is free and hasn't refused it. Stand-ins for a short meeting's slot count too. Other meetings' holds count as taken, apart from the new time of a move that only this meeting waits for. **No new time is open until you've reported every required person's availability,** even if a delegate is free.

**Dropping out**
- Whoever withdraws is off the slot, and is never again held for that meeting at an overlapping time.
- Those who stay in a short meeting keep its slot until it begins, the meeting is abandoned or a new time is confirmed.
- `Short` lists just the meetings whose slots have an empty seat, and haven't begun. A meeting stays there until it's confirmed or abandoned, or its slot begins. In that last case it goes on as a request, or is listed in `Expired`.
- A meeting never forgets a withdrawal. It forgets no other refusal either, except that a withdrawal which leaves it short may forgive some. That this only forgives an ignored move, and never a decline, is only tested.

**Priorities**
- A meeting has the priority that it was last given, from that very call, and "more important" in these rules goes by that. That meetings pick their times in that order is only tested.
- A change of priority makes nobody count as having accepted, and forgets no refusal.

**Requests, errors and snapshots**
- A request stays until it's confirmed, abandoned or listed in `Expired`, so none is dropped without a word.
- An event that's refused changes nothing.
- An event other than a reply is refused for these reasons, and no others. The Go package also refuses invalid UTF-8 and times out of range.
  - A span ends before it starts.
  - A request has nobody in it, a length that doesn't fit its window, or an id that's in use.
  - There's no such meeting to abandon, reprioritize or withdraw from.
  - Whoever withdraws isn't booked, or the meeting has begun.
- `Restore` refuses a snapshot from this version if any one byte has changed, it's cut short, or it has bytes added at its end.

It's also proved that every call of `Report` ends, though not how soon. That's only measured, below.

Only tested, by examples and by random days against a stand-in service:
- The order of an outcome's instructions, and their `Displaces` and `MovesFrom`.
- Each hold has its meeting's length and fits its window, each invitation gives the policy's notice, and no meeting that has begun is asked to move.
- A more important meeting picks before a lesser one or its move does, and a call leaves nothing for the next to do at the same moment.
- A request with no hold does take a time that only lesser holds and moves have. A move that loses its time picks again, and the holds that wait for it keep their numbers and answers.
- A rescue takes stand-ins before an open time, and asks them in the order listed. Its hold for an open time stands, and one for stand-ins is released while another meeting waits for its slot. `Short` is in the order reported.
- A call that changes a priority keeps the meeting's place in the order, and its holds' answers and reminder times. Giving the same priority again is just a tick.
- Whoever ignored a move is asked for other times once a withdrawal leaves the meeting short.
- A meeting that's agreed gets confirmed, each meeting in a hold's way is offered a new time, and a hold that has no part in a move isn't released without a reason.
- Reminders and lapses come when they're due, and no sooner, and holds that begin never restart the wait of someone who stays silent. The service keeps each guest's clock, and checks that after every call.
- The ranking of open times, which is compared with trying every step.
- Within its limit, making room takes the choice that disturbs least. That's compared with trying every step and every choice of people: on random mornings with up to 16 seats and all kinds of times, some with rescues under way, and on 16 days of whole hours with 12 seats and two delegates for each.
- Wherever a search stops, its plan is workable. If only the choices of people were too many, it's no worse than filling the seats one after another at the window's start or just after a required person's booking. That's tried on the mornings with small allowances, and on eight days with 40 or 60 seats.
- Calendar time outside the windows and slots of a person's meetings changes no instruction. On random mornings, it's checked to cost a search no work at all.
- A whole snapshot restores to the same state, an earlier version's still restores, and other kinds of damage are refused.
- When a request expires.

Nine internal assumptions are checked as the library runs. If one failed, `Report` would return `ErrStopped`, and you would restore the last snapshot. `Restore` checks a snapshot against the rules on protected time, clashes, refused times, empty seats, hold numbers and the hold limit. That took about 10 ms for 2,600 meetings, and grows with the square of their number.

The tests include a team of 20 with a fully booked quarter, 2,600 meetings and 30 requests that can't be placed. The slowest call there took about 50 ms. Each call searches once for every meeting that could use another hold, so the time grows with the number of those.

A call only searches again for a meeting if a hold changes for its people and times, or for those of a lesser meeting that it might move. A search that reached its limit and found nothing is only repeated once the other meetings are done. So meetings that a call doesn't affect add about one tick's time to it, or two if their searches reach the limit. A calendar report that called off 40 moves took 0.4 s beside 30 stuck requests, and 0.15 s beside 100 that waited for moves. Those 100 also add about half a millisecond for each meeting whose holds the call changes, so a call that changes several hundred can pass three ticks.

A short meeting that has no hold is searched like a request. In a packed quarter, 40 that were stuck made each call take about 55 ms, and 200 about 0.35 s. A call that opened time for those 200 took up to 3 s.

A change of priority costs about as much as a tick, plus any search that it sets off. In a packed quarter, calling off a 12-seat meeting's moves took 2 ms, and asking for them again about 30 ms.

Making room for 12 seats with two delegates each, in a fully booked quarter, took under 0.1 s for a meeting of an hour or two, and under 0.5 s for half a day or a whole one. Requests of up to 60 seats took under 0.7 s.

Two kinds of 12-seat request reach the limit. One is a long meeting with many delegates, where dozens of meetings could each move but barely fit together. With 36 people booked solid in groups of four, windows that end on different days, and only as many open hours as the new meeting lasts, requests for five, six and eight hours each took 0.3 s and got no hold. With no limit, the five-hour ones that were cut short found room in 1 to 4 s. A call that also placed 24 other meetings took 0.65 s.

The other has a fine `Step`, and some meeting whose length is just as fine, since each step may then have to be tried. With one 59-minute meeting, a request that found no room in the packed quarter took 0.2 s, and the process about 60 MB, whether the step was a minute, ten seconds or a microsecond.

The limit is for each search, so several such requests add up, at every call until they're placed, abandoned or expire.
