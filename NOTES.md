# Notes

## Open questions about the spec
- **What is a displaced meeting's "replacement"?** It could be its new time, or the meeting that takes its slot. The library waits for both, and then makes both changes in one step.
- **Whose time is protected?** It's taken to be each person's own. A delegate may be asked to stand in at a time that's protected for the required person, but never at one that's protected for the delegate.
- **May one person fill two seats?** Yes, if the request approves them for both. That includes a required person who is also someone's delegate.
- **What if someone withdraws from a confirmed meeting, or protects its time?** The meeting stays, and the withdrawal is refused with an error. Calling it off is left to the service.

## Rules that must always hold
1. A meeting is confirmed only when every required person, or a delegate approved for them, has accepted that same time.
2. Confirming or abandoning a meeting leaves none of its other holds on anyone's calendar.
3. A meeting that's asked to move keeps its slot until its replacement is agreed.
4. Nobody is offered time that they have protected.
5. A meeting never has more holds than the limit.
6. The library never holds or books anyone for two things at once, except that a hold may lie over a meeting that it has asked to move.
7. A meeting is only asked to move for a more important one that has no open time.
