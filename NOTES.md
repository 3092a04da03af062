# Notes
A meeting's *slot* is the time that it's booked for. A meeting is *short* if a withdrawal has left one of its seats empty.

## Rules that must always hold
1. A meeting is confirmed only when every required person, or a delegate approved for them, has accepted that same time. Those who stay in a short meeting's slot have accepted it already.
2. Confirming or abandoning a meeting leaves none of its other holds on anyone's calendar.
3. A meeting that's asked to move keeps its slot until its replacement is agreed. That means both its new time and the meeting that takes its slot, and the two changes are made in one step. A short meeting goes by rule 12 instead.
4. Nobody is offered time that they have protected. Protected time is each person's own, so a delegate may stand in at a time that's protected for the required person.
5. A meeting never has more holds than the limit, and one that has a slot has one at most.
6. The library never holds or books anyone for two things at once, except that a hold may lie over a meeting that it has asked to move.
7. A meeting is only asked to move for a more important one that has no open time, counting the new times of the moves that it alone waits for as open. For a short meeting, stand-ins for its slot count as an open time.
8. When room has to be made, no other workable choice of time and people disturbs less, by the order under "Making room". That holds if the search finishes within the limit that README.md gives. The other rules hold however soon it stops.
9. A meeting only ever takes a time from meetings that matter less, counting every meeting that waits for a move.
10. A snapshot that's been damaged is refused, and never acted on, unless an earlier version wrote it without a checksum.
11. A meeting that someone left is never lost without a word. It stays in `Short` until each seat has someone who accepted its time, it's abandoned, or it becomes a request.
12. Those who stay keep the slot until a new time is agreed, the slot begins, or the meeting is abandoned.
13. Whoever withdraws is never asked back to that meeting at an overlapping time.
14. From the call that changes its priority on, a meeting picks its times by its latest priority, and these rules go by that too. The change never makes anyone count as having accepted, and never forgets who declined or withdrew.
15. Nobody is invited to a time that has begun, even with a notice of 0.
16. Holds that begin one after another never restart the wait of someone who stays silent.
17. Calendar time that no meeting could use never changes an instruction.

## Other rules
**Choosing times**
- Open times are ranked by fewest delegates, and then by earliest start. A meeting's holds don't overlap each other.
- A higher priority picks first, and then the meeting that was reported first.
- A delegate with no reported calendar isn't asked. Stand-ins for a slot don't wait for the required people's calendars.
- One person may fill two seats, if the request approves them for both. That includes a required person who is also someone's delegate.
- Starts are multiples of the step in UTC. A time gives notice if it starts at least the policy's notice after the call.

**Replies**
- Only someone who was invited to a hold can answer it, and everyone who is on it has to accept. The first hold to be agreed wins, even if it has more delegates than another.
- A person can decline after accepting, until the meeting is confirmed. A repeated acceptance does nothing.
- A confirmed meeting stays if someone declines it or protects its time, and the decline is refused with an error. Only `Withdraw` takes them out of it.
- Someone who declined or ignored a time is never offered one that overlaps it, for that meeting. To start afresh, abandon the meeting and request it again.
- If someone declines, stays silent or stops being free, the first of that seat's people who is free is asked for the same time, and the other answers stand. If there's nobody, or the time no longer gives notice, the hold is released. Nobody more is asked if someone who's already on the hold is approved for that seat.
- Those stand-ins are found before any meeting picks a new time, for the most important meeting first. Someone isn't free if their meeting is still waiting to move, or if they're on another hold, even one that falls later in the same call.
- A hold that has fallen may be offered again for the same time, even in the same call. It has a new number, and everyone has to answer again.

**Silence**
- Each invitation has its own wait, and patience counts from the call that sent it or its latest reminder.
- When a hold begins, anyone on it is silent who has accepted none of that meeting's present holds, and has answered none since their wait on it began. Their oldest wait for the meeting goes on, even if that call's event takes them off the hold. It covers all their invitations to that meeting, including later ones, until a call leaves them with none. An invitation that's sent as a reminder falls due serves as its own reminder.
- Any answer ends a wait that went on, and the person's unanswered invitations wait afresh from then. A withdrawal, a repeated acceptance and a reply that's refused aren't answers.
- If a wait that went on runs out, even in the call in which the hold begins, the person has ignored the invitations that they still have. They've also ignored all time until a whole wait later, counted from the call that finds this, however late that is. A whole wait is the patience, times one more than the reminders.
- Someone who ignores a request to move has instead ignored every time in that meeting's window. Any withdrawal that leaves the meeting short forgives that, even if it was short already, or that call is the first to find that the wait has run out. From then on they've only ignored the time that they were offered.
- Older snapshots may not say when someone last answered. A wait that's under way in such a one counts as silent, unless its person has accepted one of the meeting's holds. An ignored move that was recorded before withdrawals forgave those is never forgiven.

**Making room**
- An open time beats making room, even if it needs a delegate.
- A meeting with no holds and no open time takes the time and people that together disturb least: fewest meetings moved, then the lowest priority for the most important one moved, then the lowest priority for the most important hold taken, with none being best, then fewest delegates, then the earliest. A tie that's left goes, seat by seat in the request's order, to the person listed first. It gets just that one hold until another time opens.
- A meeting that's moved counts once, however many people it frees, and even if it has already been asked to move for another.
- A meeting may take a lesser meeting's hold, which counts as moving nothing. A hold is taken if it has one of the chosen people at an overlapping time. A move's new time counts as the most important meeting that waits for it. A hold that a short meeting only loses because it's asked to move doesn't count.
- A choice is workable if each meeting in its way gets a new time, by the rules under "Moves". One that loses both its slot and its new time has to get another, and may use what's left of the time that it loses. Any other hold that the choice would release still counts as taken, for every move in a plan.
- Other meetings' holds aren't open time, so a move may be proposed while an equal or more important meeting still holds time that it will later release.
- A search first tries the starts just after someone becomes free, from the earliest on, and then the steps between them. If it reaches its limit with nothing found, it only searches again in that call once the other meetings have nothing left to do. Its meeting still takes open times in its own turn.

**Moves**
- A meeting is only asked to move if it has an open time in its window, apart from its present slot, and that slot gives notice. It's offered one new time at once, takes nobody's hold, and never displaces another in turn.
- New times are picked for one meeting after another, earliest window's end first, and then in the order of the seats that they free. So a way to move several at once may be missed.
- A move that loses its new time picks again in the turn of the most important meeting that waits for it, and only if that meeting still has no open time. The holds that wait for it keep their numbers and answers. If it has nowhere to go, they're released before any meeting picks again.
- A move is called off when an open time appears for the more important meeting, when that meeting's hold falls, or when the meeting that was to move begins. It isn't called off just because some other way appears that disturbs less. A time that's open anyway is taken before one that a move was holding.
- A short meeting keeps its new time when its move is called off, unless the other meeting takes it.

**Withdrawing and rescues**
- Whoever withdraws counts as having declined the slot's time. Their answer on a hold for another time stands.
- The meeting is then short, unless those who remain are approved for every seat. It's short even if nobody remains.
- A short meeting is pursued in the turn of its priority, and a new time for it never overlaps its slot. When its hold falls, it starts again from the stand-ins.
- Stand-ins are only asked if each empty seat has one and the slot gives notice. They're chosen and replaced as on any hold, so they take nobody's hold and move nothing. A further withdrawal adds a seat for them to fill.
- Only the stand-ins are invited and confirmed, under one new number and without `MovesFrom`. Later instructions and replies carry the number that each person was booked under.
- A new time has `MovesFrom`, and everyone answers afresh, including whoever withdrew. It may be offered even when the slot is too near to give notice. It's confirmed, and the slot released, once it's agreed along with any moves that it needs.
- A hold that displaces nothing stands even if a stand-in becomes free. One that displaces others gives way to stand-ins, as it does to an open time.
- A meeting that a rescue moves can't have the slot's people at the slot's time, since they keep it until the end.
- A more important meeting may take a short meeting's hold, as any other, or ask it to move if it has or holds an open time.
- While one waits for its slot, a short meeting is an ordinary move. It loses a hold for stand-ins or one that displaces others, and whoever ignores its new time has ignored a request to move. But it's confirmed as soon as its new time is agreed.
- If the slot begins while it's short, the next call releases the slot and any stand-ins, however late that is. A hold for a new time keeps its number and answers.

**Changing a priority**
- Any known meeting's priority may change, even once it has begun. Nobody is told of the change itself, and the call goes on to do all that's due. Giving the same priority again is just a tick.
- The meeting keeps its slot, its holds with their numbers, answers and reminder times, and its place in the order reported.
- The one exception is a meeting that waits for a move, and is no longer the more important of the two. Those who are booked for the moving one are released from the waiting hold, which falls unless they can be replaced. They haven't declined, and may be asked for that time again. The move is called off, unless a more important meeting still waits for it.

**Time passing**
- A hold is released when its time begins. A meeting with no holds expires once its window has no time left that gives notice.
- A meeting is forgotten when it's abandoned, or by the first call that succeeds once it has ended or expired. Its id can be used again after that call.
- Each call uses the time that it's given, even one that's earlier than the last. It does all that's due, and leaves nothing for another call at the same moment.

**Existing meetings**
- One is accepted even if it clashes with another booking or with protected time. Holds that clash with it give way.
- If a meeting is moved by hand, report it as existing under a new id, and abandon the old one.

**Events that are refused**
- An event other than a reply is refused only if a span ends before it starts, a request has nobody in it, its length doesn't fit its window, its id is in use, there's no such meeting, or whoever withdraws isn't booked for a meeting that's yet to begin. The Go package also refuses invalid UTF-8 and times out of range.
