package negotiator

import (
	"fmt"
	"math/rand"
	"testing"
	"time"
)

// solid describes days on which each hour is booked, in random groups, and a board meeting in which
// everyone is either required or one of two delegates.
type solid struct {
	policy             Policy
	seed               int64
	days, seats, group int
	length             int                    // The board's hours.
	open               Span                   // What everyone has open, after those days.
	windowEnd          func(r *rand.Rand) int // Draws the hour at which a booking's window ends.
	shortBy            time.Duration          // How much less than an hour the first booking lasts.
	later, protected   []Span                 // More time that everyone has free, and what they protect.
}

// load reports the bookings and the calendars, and returns the board's request.
func (s solid) load(t *testing.T) (*Negotiator, Request) {
	n, err := New(s.policy)
	if err != nil {
		t.Fatal(err)
	}
	t.Cleanup(n.Close)
	name := func(number int) string { return fmt.Sprint("person ", number, "@example.com") }

	random := rand.New(rand.NewSource(s.seed))
	free := append([]Span{s.open}, s.later...)
	for day := range s.days {
		free = append(free, hours(day*24+9, day*24+17))
		for hour := day*24 + 9; hour < day*24+17; hour++ {
			order := random.Perm(3 * s.seats)
			for first := 0; first < len(order); first += s.group {
				var required []Seat
				for _, number := range order[first : first+s.group] {
					required = append(required, Seat{Person: name(number)})
				}
				window := hours(0, s.windowEnd(random))
				request := ask(fmt.Sprint("old ", hour, " ", first), random.Intn(4), window, required...)
				if hour == 9 && first == 0 {
					request.Length -= s.shortBy
				}
				promptly(t, n, Existing{request, at(hour)})
			}
		}
	}

	board := ask("board", 5, hours(0, s.days*24))
	board.Length = time.Duration(s.length) * time.Hour
	for first := 0; first < 3*s.seats; first += 3 {
		board.Required = append(board.Required, Seat{name(first), []string{name(first + 1), name(first + 2)}})
		for number := first; number < first+3; number++ {
			promptly(t, n, Availability{Person: name(number), Free: free, Protected: s.protected})
		}
	}
	return n, board
}

// promptly reports an event, and fails if the call stalls.
func promptly(t *testing.T, n *Negotiator, event Event) []Instruction {
	t.Helper()
	began := time.Now()
	outcome, err := n.Report(at(0), event)
	took := time.Since(began)
	if err != nil {
		t.Fatal(event, err)
	}
	if took > 50*time.Millisecond {
		t.Logf("%T: %v", event, took)
	}

	// This leaves room for a slow, busy machine.
	if took > 3*time.Second {
		t.Fatalf("the %T took %v", event, took)
	}
	return outcome.Instructions
}

// quarter is 65 solid days.
type quarter struct {
	name         string
	seats, group int
	length       int // The board's hours.
	spare        int // The hours that everyone has open, after the quarter.
	moved        int // How many meetings the board displaces, or 0 if it gets no time.
}

func (q quarter) check(t *testing.T) {
	const days = 65
	n, board := solid{
		policy: DefaultPolicy(), seed: 1, days: days, seats: q.seats, group: q.group, length: q.length,
		open: hours(days*24, days*24+q.spare),
		// The windows end at different times, so the meetings pick in no helpful order.
		windowEnd: func(r *rand.Rand) int { return (days+1)*24 + r.Intn(100) },
	}.load(t)

	moved := 0
	if instructions := promptly(t, n, board); len(instructions) > 0 {
		moved = len(instructions[0].Displaces)
	}
	expectEqual(t, moved, q.moved)
}

func TestManySeatsInAPackedQuarter(t *testing.T) {
	for _, q := range []quarter{
		{name: "nothing can move", seats: 12, group: 4, length: 1},
		{name: "anything can move", seats: 12, group: 3, length: 1, spare: 8, moved: 4},
		{name: "each can move, but not all", seats: 12, group: 4, length: 2, spare: 1},
		{name: "few choices fit", seats: 12, group: 4, length: 4, spare: 4, moved: 21},
		{name: "too large to be sure", seats: 20, group: 5, length: 4, spare: 8, moved: 31},
	} {
		t.Run(q.name, q.check)
	}
}
