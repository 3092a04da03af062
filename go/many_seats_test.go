package negotiator

import (
	"fmt"
	"math/rand"
	"testing"
	"time"
)

// quarter describes 65 days on which each hour is booked, in random groups, and a board meeting in
// which everyone is either required or one of two delegates.
type quarter struct {
	name         string
	seats, group int
	length       int // The board's hours.
	spare        int // The hours that everyone has open, after the quarter.
	moved        int // How many meetings the board displaces, or 0 if it gets no time.
}

func (q quarter) check(t *testing.T) {
	const days = 65
	n, err := New(DefaultPolicy())
	if err != nil {
		t.Fatal(err)
	}
	defer n.Close()
	report := func(event Event) Outcome {
		outcome, err := n.Report(at(0), event)
		if err != nil {
			t.Fatal(event, err)
		}
		return outcome
	}
	name := func(number int) string { return fmt.Sprint("person ", number, "@example.com") }

	random := rand.New(rand.NewSource(1))
	free := []Span{hours(days*24, days*24+q.spare)}
	for day := range days {
		free = append(free, hours(day*24+9, day*24+17))
		for hour := day*24 + 9; hour < day*24+17; hour++ {
			order := random.Perm(3 * q.seats)
			for first := 0; first < len(order); first += q.group {
				var required []Seat
				for _, number := range order[first : first+q.group] {
					required = append(required, Seat{Person: name(number)})
				}
				// The windows end at different times, so the meetings pick in no helpful order.
				window := hours(0, (days+1)*24+random.Intn(100))
				report(Existing{ask(fmt.Sprint("old ", hour, " ", first), random.Intn(4), window, required...), at(hour)})
			}
		}
	}

	board := ask("board", 5, hours(0, days*24))
	board.Length = time.Duration(q.length) * time.Hour
	for first := 0; first < 3*q.seats; first += 3 {
		board.Required = append(board.Required, Seat{name(first), []string{name(first + 1), name(first + 2)}})
		for number := first; number < first+3; number++ {
			report(Availability{Person: name(number), Free: free})
		}
	}

	began := time.Now()
	instructions := report(board).Instructions
	took := time.Since(began)
	t.Log(took)
	moved := 0
	if len(instructions) > 0 {
		moved = len(instructions[0].Displaces)
	}
	expectEqual(t, moved, q.moved)

	// This leaves room for a slow machine. A search that skips too little takes minutes.
	if took > 3*time.Second {
		t.Fatal("the request took", took)
	}
}

func TestManySeatsInAPackedQuarter(t *testing.T) {
	for _, q := range []quarter{
		{name: "nothing can move", seats: 12, group: 4, length: 1},
		{name: "anything can move", seats: 12, group: 3, length: 1, spare: 8, moved: 4},
		{name: "each can move, but not all", seats: 12, group: 4, length: 2, spare: 1},
		{name: "few choices fit", seats: 12, group: 4, length: 4, spare: 4, moved: 21},
		{name: "too large to be sure", seats: 20, group: 5, length: 4, spare: 8, moved: 31},
	} {
		t.Run(q.name, q.check)
	}
}
