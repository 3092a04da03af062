package negotiator

import (
	"fmt"
	"math/rand"
	"testing"
	"time"
)

// A team of 20 has no free hour for a quarter, so every request is stuck, and each search has to
// rule out every move. Then a day opens up, and everyone accepts everything.
func TestAPackedQuarter(t *testing.T) {
	const people, days, requests = 20, 65, 30
	n := office(t, 3)
	random := rand.New(rand.NewSource(1))
	var unanswered []Instruction
	var calls int
	var total, slowest time.Duration
	confirmed := map[string]bool{}
	report := func(event Event) {
		began := time.Now()
		outcome, err := n.Report(at(0), event)
		took := time.Since(began)
		calls, total, slowest = calls+1, total+took, max(slowest, took)
		if err != nil && err != ErrNotInvited {
			t.Fatal(event, err)
		}
		for _, instruction := range outcome.Instructions {
			if instruction.Action == Invite {
				unanswered = append(unanswered, instruction)
			} else if instruction.Action == Confirm && instruction.MovesFrom == nil {
				confirmed[instruction.Meeting] = true
			}
		}
	}
	logTimes := func(stage string) {
		t.Logf("%s: %d calls, mean %v, slowest %v", stage, calls, total/time.Duration(calls), slowest)
		calls, total, slowest = 0, 0, 0
	}
	seats := func(numbers []int) (required []Seat) {
		for _, number := range numbers {
			required = append(required, Seat{Person: fmt.Sprint("person ", number, "@example.com")})
		}
		return required
	}

	var free []Span
	quarter := hours(0, (days+1)*24)
	for day := range days {
		free = append(free, hours(day*24+9, day*24+17))
		for hour := day*24 + 9; hour < day*24+17; hour++ {
			order := random.Perm(people)
			for first := 0; first < people; first += 4 {
				report(Existing{ask(fmt.Sprint("old ", hour, " ", first), 1, quarter, seats(order[first:first+4])...), at(hour)})
			}
		}
	}
	everyone := seats(random.Perm(people))
	for _, seat := range everyone {
		report(Availability{Person: seat.Person, Free: free})
	}
	logTimes("loading")

	for number := range requests {
		start := random.Intn(days-10) * 24
		report(ask(fmt.Sprint("new ", number), 2+number%3, hours(start, start+10*24), seats(random.Perm(people)[:4])...))
	}
	expectEqual(t, len(unanswered), 0)
	logTimes("stuck")

	free = append(free, hours(days*24, (days+1)*24))
	for _, seat := range everyone {
		report(Availability{Person: seat.Person, Free: free})
	}
	for len(unanswered) > 0 {
		invitation := unanswered[0]
		unanswered = unanswered[1:]
		report(Accept{invitation.Hold, invitation.Person})
	}
	expectEqual(t, len(confirmed), requests)
	logTimes("settling")
}
