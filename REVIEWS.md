# Reviews

## 2027-01-08, at c986471
Everything was tried from Go, with callers that aren't committed. The policy is the default unless it's said.

- About 38,000 random days with every kind of event, odd steps and lengths, and a clock that jumps both ways. A separate brute-force model checked the time and people that new requests took, and that no meeting was left without a workable plan. A twin with extreme priorities, dates before 1970 and a restore after each call had to give the same outcomes. Only bug 2 showed.
- 20,000 runs with times and durations at the ends of their ranges and odd names, 16 goroutines on one negotiator, 20,000 negotiators at once, and 100,000 restores. Nothing stopped or leaked.
- 4,500 random snapshots from three earlier versions. All restored and carried on.
- Packed quarters with up to 200 waiting requests, which showed bug 1.

### Bugs
**1. One person's calendar report stalls every caller for 10 to 60 s, if unrelated requests are stuck.**
- *Input.* All calls are made at 00:00 on day 0, and days run from 09:00 to 17:00.
  - Twenty people are booked solid for days 0 to 64, in one-hour meetings of priority 1, in groups of four that are drawn afresh each hour. Those meetings' windows end with day 65, when everyone has one open hour.
  - Thirty two-hour requests of priority 5 each have four seats with two delegates each, and a 30-day window within those days. None can be placed.
  - Bob isn't one of the twenty. He has 40 one-hour meetings alone, of priority 1, which fill days 0 to 4 and may move within 60 days. He's also free on days 30 to 34. He gets 40 one-hour requests of priority 2, within the first 25 days, so each asks one of those to move.
  - Bob is then reported free on days 10 to 24 as well.
- *Right.* Well under a second. A tick in that state takes 0.26 s, and the same report takes 0.07 s without the 30 requests, which share nobody with Bob. README.md gives 0.2 s "if calendars change under many moves at once", for a quarter with as many meetings and stuck requests. The ticket in 886ec85 put being prompt first, since every caller waits.
- *Seen.* **10.7 s.** With a five-minute `Step`, and a quarter of the twenty's meetings lasting 55 minutes, it took **61 s**, where a tick took 1.5 s.
- One stuck request is enough to pass that ticket's limit of a second. In go/promptness_test.go, give `TestACallWithManyRoundsStallsNobody` the calendars of `fineQuarter(15 * time.Minute)`, with a `shortBy` of 15 minutes. The urgent request takes 2.7 s, and a tick 0.1 s.

**2. With a `Notice` of 0, a time that has just begun is offered, and can never be confirmed.** It takes a call made exactly on a step, as from a clock that's rounded to the minute.
- *Input.* `Notice` is 0, which `New` allows. Bob and Cyd are free on Thursday from 09:00 to 17:00, and a sync (priority 1, both of them, that window) exists at 10:00. At 10:00 sharp, a crisis (priority 9, Bob, one hour, window 10:00 to 11:00) is requested. Bob accepts, and then there's a tick, both still at 10:00.
- *Right.* Nothing is offered, and the crisis expires. NOTES.md says that a hold is released when its time begins, and a move is called off when its meeting begins. If 10:00 does still count as ahead, Bob's acceptance should stand. Either way the tick sends nothing, since README.md says that a call leaves nothing for the next to do at the same moment.
- *Seen.* Bob is invited to 10:00, and the sync is asked to move, though it has begun. His acceptance releases both holds, and sends all the same invitations under new numbers. So does the tick.
- Likewise, with `MaxHolds` 1, a request for Ann from 10:00 to 12:00 is made at 10:00. She accepts the latest invitation at 10:00, 10:30, 11:00 and 11:30. None is confirmed, and the request expires.

### For the owner to decide
Each of these follows NOTES.md, and each could hurt a user. Meetings last an hour, and people are free from 09:00 to 17:00.
1. **Someone who is silent is never reminded or replaced, if the window starts now.** The earliest times are held, each begins before a reminder is due, and the next starts a new wait. A request on Monday at 09:00 for Ann, by Friday, with a tick every five minutes, sent her 39 invitations and no reminder. It expired, and her free delegate was never asked. A move does the same: she was asked 33 times, while a crisis waited for her though another meeting could have moved. Should silence count across a meeting's holds?
2. **An ignored move can still sink a rescue, if the withdrawal came first.** In the ticket's case 7, let Bob withdraw on Monday at 06:00, with no crisis yet. Nobody answers the rescue's 09:00. A crisis for Ann at 10:00 comes on Thursday at 05:00, and the board sends nothing new. At 06:00 both count as having ignored a move. The crisis loses its hold and is abandoned, and the board expires with both free all afternoon.
3. **The order of two changes of priority can cost everyone's answers.** A board (6), which everyone has accepted, waits for a sync (5) to move. Raising the sync to 6 and then the board to 7 releases both holds, and asks everyone again for the same times. This is the first open question in NOTES.md.
4. **A trivial hold can sink a rescue.** A board (9, window 10:00 to 11:00) loses Ann, whose delegate Dee is only held for a coffee (0) at 10:00. Dee is never asked. She accepts the coffee, and the board expires.
5. **A trivial hold can block a crisis.** A crisis (9) needs Bob at 10:00, when he has a sync with Cyd (1, window 09:00 to 12:00). A coffee (0) holds Cyd at 09:00 and 11:00, so the crisis gets no hold.
6. **Moves that fit may be missed, even two.** Ann has one meeting alone at 10:00 (window 09:00 to 13:00), and one with Dee at 11:00 (09:00 to 17:00). Dee is only free at 09:00 and 11:00. A two-hour crisis for Ann at 10:00 gets no hold, though they could move to 12:00 and 09:00.
7. **One unreported calendar stops a meeting, and nothing says why.** A request whose required person has none expires, though their delegate is free. An existing meeting with such a person, say an outside guest, never moves, so a crisis that needs its slot expires too.
8. **One call with a wrong clock forgets every booking.** After a tick dated a year ahead, which sent nothing, Ann was confirmed for a second meeting at the time of her first.

## 2027-01-08, a second review, at 727fc0e
This looked where the first didn't. The code is the same, so its two bugs are still open. Everything was tried from Go against a release build, with the default policy unless it's said.

- 45,000 random snapshots from all six earlier versions. Each restored, and took 60 more events, including withdrawals and changes of priority, with no stray instruction or unaccepted confirmation. Overwriting freed memory and turning on Go's pointer checks showed nothing.
- One negotiator for 550 simulated days and about 300,000 calls. Its memory and its snapshots stayed about the same size.
- Changing one thing that shouldn't matter: how far ahead calendars go, how much is protected, and what's under way for other people. That showed the three bugs.
- About 1,000 random shapes of one request for room, with meetings of up to 60 people. The slowest took 2.7 s. With 3,000 calendars, or no practical limit on holds, a call took about 0.3 s.
- README.md's sample from another module, and a dozen small cases where two rules meet.

### Bugs
All three need large calendars, whose days run from 09:00 to 17:00. Calls are made at 00:00 on day 0.

**1. One calendar report stalls every caller for 6 to 16 s, even when no request is stuck.** This is the first review's bug 1 with other bystanders, so check a fix against both.
- *Input.*
  - Twenty people are free on days 0 to 129. They're booked solid for days 0 to 64, in one-hour meetings of priority 1, in groups of four that are drawn afresh each hour. Those may move within the 130 days.
  - There are 100 two-hour requests of priority 5, each for four of them, with no delegates, within days 0 to 64. Each gets a hold, and waits for about four moves.
  - Bob, who isn't one of the twenty, has the 40 meetings and 40 requests of the first review's bug 1. He's then reported free on days 10 to 24 as well.
- *Right.* About as long as a tick, which takes 0.55 s. The report takes 0.04 s without the 100 requests, which share nobody with Bob, and sends 200 instructions either way. The ticket in 886ec85 put being prompt first.
- *Seen.* **16.4 s.** With 60 requests it took 6.1 s, and with 30 it took 1.7 s, where README.md gives 0.2 s "if calendars change under many moves at once".

**2. Free time that's outside every meeting's window makes the library move meetings for nothing, or place no hold.**
- *Input.* Load go/many_seats_test.go's `solid` with seed 1, 65 days, 12 seats, groups of four, a length of one hour, no open time, and windows that end with day 69.
  - Everyone is reported free on days 0 to 364, and from 17:00 to 18:00 on day 60. From day 70 on, they protect 12:00 to 13:00 and 15:00 to 16:00.
  - A coffee (priority 0, persons 0 to 2) is requested for that hour of day 60, and holds it. Then the board is requested.
- *Right.* The board takes the coffee's hold, and moves nothing. That's what it does if the calendars end with day 69, and no meeting can use a later day.
- *Seen.* It holds 15:00 on day 7, and **asks three meetings to move.**
- Likewise, go/promptness_test.go's `tightWeek(4)` gets a hold for each of seeds 1 to 40. If everyone is also free from day 14, after every window has ended, then 3 of the 40 get **no hold** with calendars to day 89, and 14 with calendars to day 364. Seed 2 is one of the three. With hourly ticks, it got a hold 13 hours later.
- Rule 8 allows such answers from a search that reaches its limit. But README.md names two kinds of request that do, and a one-hour board on the default step is neither. Nothing warns a service against reporting a year ahead.

**3. Protected time that touches no free time takes a call past its promised second.** This one is minor.
- *Input.* `tightWeek(8)`, which is case 8 of the ticket in 886ec85. Everyone also protects 07:00 to 08:00 and 18:00 to 20:00 each day, for two years.
- *Right.* The request and the tick after it each take under a second, as that case says. They take 0.35 s with nothing protected.
- *Seen.* Each takes **1.1 s,** or 1.9 s with four years of protected time.

### For the owner to decide
The first six follow NOTES.md, and each could hurt a user. Calls are made on Monday, the other times are on Thursday, meetings last an hour, and people are free from 09:00 to 17:00, unless it's said.
1. **A crisis may sink a board when it could have taken a coffee's hold.** Ann is held for a board (8, window 10:00 to 11:00), which she has accepted, and for a coffee (0) at 11:00. A crisis (9, Ann, window 10:00 to 12:00) takes 10:00, since that's earlier. The board expires, and the coffee keeps its hold. Should the priority of a hold that's taken count as a disturbance?
2. **A rescue can expire though each seat has someone who accepted.** A board (window 10:00 to 11:00) needs Ann, whose delegates are Dee and Eve, and Bob, whose delegate is Eve. On Tuesday Ann withdraws, and then Bob. Eve accepts, but the board waits for Dee, who is silent, and it expires. If Bob withdraws first, Eve's acceptance confirms it.
3. **One ignored move pins a meeting for good.** Ann and Bob ignore a request to move a sync (1) that's a month away, for a review (2) that's then abandoned. Eighteen days later a crisis (9) needs that slot. It gets no hold, and nobody is asked, though both are free all that week.
4. **A long meeting can't shift by less than its length.** Ann's workshop (1, window 09:00 to 17:00) runs from 09:00 to 14:00. A crisis (9) that needs her at 09:00 expires, though the workshop could start at 10:00.
5. **A lesser meeting is never asked to send a delegate and stay put.** A sync (1, window 10:00 to 11:00) has Ann, whose delegate Dee is free. A crisis (9) that needs Ann at 10:00 expires.
6. **Moving a meeting by hand, as NOTES.md says to, can cost another its answers.** Everyone has accepted a board at 10:00, which waits for a sync (window 09:00 to 11:00) to move to 09:00. The sync is reported at 09:00 under a new id, and the old one is abandoned. The first call releases the board, and the second asks everyone again for 10:00.
7. **A module that vendors can't build the package.** README.md's sample runs, but after `go mod vendor` it fails with "lib/negotiator.h: No such file or directory". README.md doesn't mention vendoring.
