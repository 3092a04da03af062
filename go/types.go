package negotiator

import (
	"errors"
	"time"
)

// Policy says how hard the library pushes.
type Policy struct {
	MaxHolds     int           // The most times that one meeting may hold at once.
	Step         time.Duration // Offers start at a multiple of this, counted from the Unix epoch.
	Notice       time.Duration // No time is offered that starts sooner than this, or that has begun.
	Patience     time.Duration // How long to wait for an answer after an invitation or a reminder.
	MaxReminders int           // Silence after this many reminders counts as declining.
}

// DefaultPolicy suits meetings that are arranged some days ahead.
func DefaultPolicy() Policy {
	return Policy{MaxHolds: 3, Step: 30 * time.Minute, Notice: time.Hour, Patience: 24 * time.Hour, MaxReminders: 2}
}

// Span is the time from Start up to End, which is left out. Times are kept to the microsecond.
type Span struct{ Start, End time.Time }

// Event is something that the service reports. Each of the types below that says so is one.
type Event interface{ encode(*encoder) cEvent }

// Availability is an Event that replaces what was last reported of a person's time.
type Availability struct {
	Person string
	// Free has to count the holds and meetings that the library knows of as free time. The library
	// subtracts those itself, and releases a hold whose time is no longer listed here.
	Free []Span
	// Protected time is never offered, even where it's free.
	Protected []Span
}

// Seat is a required person, and the delegates who may attend in their place, best first.
type Seat struct {
	Person    string
	Delegates []string
}

// Request is an Event that asks for a meeting.
type Request struct {
	ID       string
	Priority int // A higher number is more important.
	Length   time.Duration
	Window   Span // The whole meeting has to fall inside this.
	Required []Seat
}

// Existing is an Event that reports a meeting that's already on its required people's calendars.
// It may be moved within its Window.
type Existing struct {
	Request Request
	Start   time.Time
}

// Accept is an Event that reports a yes to an invitation.
type Accept struct {
	Hold   int64
	Person string
}

// Decline is an Event that reports a no to an invitation.
type Decline Accept

// Withdraw is an Event that takes someone out of a meeting that they're booked for, before it
// begins. If that leaves a seat empty, the library looks for stand-ins or a new time.
type Withdraw struct{ Meeting, Person string }

// Reprioritize is an Event that gives any known meeting a new priority, which counts from that call
// on. The meeting keeps its slot, holds and answers, but none goes on displacing a meeting that's
// now at least as important.
type Reprioritize struct {
	Meeting  string
	Priority int
}

// Abandon is an Event that gives a meeting up, whether or not it's confirmed.
type Abandon struct{ Meeting string }

// Tick is an Event that only says that time has passed.
type Tick struct{}

// Action is what an Instruction asks for.
type Action string

const (
	Invite  Action = "invite"  // Put a tentative hold on the calendar, and ask for an answer.
	Remind  Action = "remind"  // Ask again.
	Confirm Action = "confirm" // Make the hold firm.
	Release Action = "release" // Take the hold, or the firm meeting, off the calendar.
)

// Instruction is one thing for the service to do, on one person's calendar. Its times are in UTC.
type Instruction struct {
	Action  Action
	Meeting string
	Hold    int64 // A reply has to quote this. It's 0 for those who came with an Existing meeting's slot.
	Person  string
	Time    Span
	// Displaces lists the lesser meetings that are being asked to move out of this time.
	Displaces []string
	// MovesFrom is the meeting's present slot, if this time would replace it.
	MovesFrom *Span
}

// Outcome is what follows from an Event.
type Outcome struct {
	Instructions []Instruction // To be carried out in order.
	Expired      []string      // The meetings that were given up because their windows ran out.
	Short        []string      // All the meetings that have an empty seat in their slot, in the order reported.
}

// A call that returns one of these has changed nothing.
var (
	ErrInvalidPolicy    = errors.New("negotiator: a policy needs a positive MaxHolds, Step and Patience, and nothing negative")
	ErrInvalidSpan      = errors.New("negotiator: a span ends before it starts")
	ErrInvalidRequest   = errors.New("negotiator: a request needs someone, and a length that fits its window")
	ErrDuplicateMeeting = errors.New("negotiator: there's already a meeting with that ID")
	ErrUnknownMeeting   = errors.New("negotiator: there's no meeting with that ID")
	ErrNotInvited       = errors.New("negotiator: that invitation was released, or never sent")
	ErrAlreadyConfirmed = errors.New("negotiator: a confirmed meeting can be abandoned, but not declined")
	ErrNotAttending     = errors.New("negotiator: that person isn't booked for that meeting, or it has begun")
	ErrInvalidSnapshot  = errors.New("negotiator: that isn't a snapshot that this version can read")
	ErrInvalidText      = errors.New("negotiator: a name isn't valid UTF-8")
	ErrTimeOutOfRange   = errors.New("negotiator: a time is over 18,000 years from 1970")
	ErrClosed           = errors.New("negotiator: closed")
)

// ErrStopped means that the library ran out of memory or met a bug. The Negotiator is then closed.
var ErrStopped = errors.New("negotiator: stopped")
