package negotiator

import (
	"fmt"
	"math/rand"
	"testing"
	"time"
)

// daily is the same hours on each day from first up to end.
func daily(first, end, from, to int) (spans []Span) {
	for day := first; day < end; day++ {
		spans = append(spans, hours(day*24+from, day*24+to))
	}
	return spans
}

func workdays(first, end int) []Span { return daily(first, end, 9, 17) }

func clone(t *testing.T, n *Negotiator) *Negotiator {
	snapshot, err := n.Snapshot()
	if err != nil {
		t.Fatal(err)
	}
	restored, err := Restore(snapshot)
	if err != nil {
		t.Fatal(err)
	}
	t.Cleanup(restored.Close)
	return restored
}

// timed reports the event to a copy of n.
func timed(t *testing.T, n *Negotiator, event Event) ([]Instruction, time.Duration) {
	n = clone(t, n)
	began := time.Now()
	outcome, err := n.Report(at(0), event)
	if err != nil {
		t.Fatal(event, err)
	}
	return outcome.Instructions, time.Since(began)
}

// expectWithinLimit measures up to three times, since a busy machine may spoil one measurement.
func expectWithinLimit(t *testing.T, measure func() (took, limit time.Duration)) {
	t.Helper()
	for range 3 {
		took, limit := measure()
		t.Log("took", took, "of", limit)
		if took <= limit {
			return
		}
	}
	t.Fatal("the call took too long")
}

// expectNoStall checks that the bystanders add at most three ticks to a call, and no instruction.
func expectNoStall(t *testing.T, alone *Negotiator, bystanders []Event, last Event, count int) {
	t.Helper()
	beside := clone(t, alone)
	for _, event := range bystanders {
		if _, err := beside.Report(at(0), event); err != nil {
			t.Fatal(event, err)
		}
	}
	expectWithinLimit(t, func() (time.Duration, time.Duration) {
		expected, without := timed(t, alone, last)
		_, tick := timed(t, beside, Tick{})
		instructions, took := timed(t, beside, last)
		expectEqual(t, []int{len(expected), len(instructions)}, []int{count, count})
		for i := range count {
			expected[i].Hold = instructions[i].Hold
		}
		expectEqual(t, instructions, expected)
		return took, 3*tick + without
	})
}

// team is twenty people who are booked solid, in groups of four, and Bob isn't one of them.
type team struct {
	step    time.Duration
	days    int
	open    []Span        // What they have open after those days, and any of their meetings may move to.
	shortBy time.Duration // How much less than an hour a quarter of their meetings last.
}

func members(numbers []int) (seats []Seat) {
	for _, number := range numbers {
		seats = append(seats, Seat{Person: fmt.Sprint("person ", number, "@example.com")})
	}
	return seats
}

func (m team) load(t *testing.T) *Negotiator {
	policy := DefaultPolicy()
	policy.Step = m.step
	n, err := New(policy)
	if err != nil {
		t.Fatal(err)
	}
	t.Cleanup(n.Close)
	random, window := rand.New(rand.NewSource(1)), Span{at(0), m.open[len(m.open)-1].End}
	for hour := range m.days * 8 {
		order := random.Perm(20)
		for first := 0; first < 20; first += 4 {
			request := ask(fmt.Sprint("old ", hour, " ", first), 1, window, members(order[first:first+4])...)
			if random.Intn(4) == 0 {
				request.Length -= m.shortBy
			}
			promptly(t, n, Existing{request, at(hour/8*24 + 9 + hour%8)})
		}
	}
	for _, seat := range members(random.Perm(20)) {
		promptly(t, n, Availability{Person: seat.Person, Free: append(workdays(0, m.days), m.open...)})
	}
	return n
}

// requests are for two hours and four seats, each within so many of the solid days.
func (m team) requests(count, priority, delegates, within int) (events []Event) {
	random := rand.New(rand.NewSource(2))
	for number := range count {
		start, people := random.Intn(m.days-within+1)*24, members(random.Perm(20))
		request := ask(fmt.Sprint("new ", number), priority, hours(start, start+within*24), people[:4]...)
		request.Length = 2 * time.Hour
		for i, delegate := range people[4 : 4+4*delegates] {
			request.Required[i%4].Delegates = append(request.Required[i%4].Delegates, delegate.Person)
		}
		events = append(events, request)
	}
	return events
}

// crowdBob has 40 of Bob's requests each ask one of his meetings to move.
func crowdBob(t *testing.T, n *Negotiator) {
	for number := range 40 {
		promptly(t, n, Existing{ask(fmt.Sprint("own ", number), 1, hours(0, 60*24), bob), at(number/8*24 + 9 + number%8)})
	}
	promptly(t, n, bobIsFree(workdays(30, 35)))
	for number := range 40 {
		promptly(t, n, ask(fmt.Sprint("wish ", number), 2, hours(0, 25*24), bob))
	}
}

func bobIsFree(later []Span) Availability {
	return Availability{Person: "bob", Free: append(workdays(0, 5), later...)}
}

// lineUpChats returns a request that takes one chat's hour, which takes the next one's, and so on.
func lineUpChats(t *testing.T, n *Negotiator, chats int) Request {
	promptly(t, n, Availability{Person: "bob", Free: []Span{hours(1, chats+1)}})
	for priority := range chats {
		promptly(t, n, ask(fmt.Sprint("chat ", priority), priority-chats, hours(priority, priority+2), bob))
	}
	return ask("urgent", 0, hours(chats, chats+1), bob)
}

func TestBystandersAddLittleToACalendarReport(t *testing.T) {
	if testing.Short() {
		t.Skip("loading these takes about a minute, so slow/largest.sh runs them")
	}
	oneHour := []Span{hours(65*24+9, 65*24+10)}
	for _, c := range []struct {
		name                     string
		team                     team
		count, delegates, within int
	}{
		{"stuck", team{30 * time.Minute, 65, oneHour, 0}, 30, 2, 30},
		{"stuck on a fine step", team{5 * time.Minute, 65, oneHour, 5 * time.Minute}, 30, 2, 30},
		{"waiting for moves", team{30 * time.Minute, 65, workdays(65, 130), 0}, 100, 0, 65},
	} {
		t.Run(c.name, func(t *testing.T) {
			n := c.team.load(t)
			crowdBob(t, n)
			report := bobIsFree(append(workdays(10, 25), workdays(30, 35)...))
			expectNoStall(t, n, c.team.requests(c.count, 5, c.delegates, c.within), report, 200)
		})
	}
}

func TestBystandersAddLittleToAnUrgentRequest(t *testing.T) {
	quarter := fineQuarter(15 * time.Minute)
	quarter.shortBy = 15 * time.Minute
	for _, s := range []solid{quarter, tightWeek(8)} { // The second board's search reaches its limit.
		n, board := s.load(t)
		expectNoStall(t, n, []Event{board}, lineUpChats(t, n, 24), 48)
	}
}

// Every kind of call that takes many rounds, beside every kind of meeting that has to search.
func TestBystandersOfAnyKindAddLittleToAnyCall(t *testing.T) {
	const days = 12
	stuck := team{30 * time.Minute, days, []Span{hours(days*24+9, days*24+10)}, 0}
	roomy := team{30 * time.Minute, days, workdays(days, 2*days), 0}
	for _, priority := range []int{5, 2} { // Bob's requests come after them, and then before.
		var short, withBob []Event
		for _, event := range stuck.requests(20, priority, 0, days) {
			request := event.(Request)
			short = append(short, Existing{request, at(20)}, Withdraw{request.ID, request.Required[0].Person})
		}
		for _, event := range stuck.requests(20, priority, 1, days) {
			request := event.(Request)
			request.Required[0].Delegates[0], request.Window = "bob", hours(5*24, 10*24)
			withBob = append(withBob, request)
		}
		for kind, c := range map[string]struct {
			team       team
			bystanders []Event
		}{
			"stuck":                   {stuck, stuck.requests(20, priority, 2, days)},
			"waiting":                 {roomy, roomy.requests(40, priority, 0, days)},
			"short":                   {stuck, short},
			"with Bob at other times": {stuck, withBob},
		} {
			t.Run(fmt.Sprint(kind, " at ", priority), func(t *testing.T) {
				crowded := c.team.load(t)
				chatty := clone(t, crowded)
				crowdBob(t, crowded)
				expectNoStall(t, crowded, c.bystanders, bobIsFree(workdays(10, 35)), 200) // Time opens.
				expectNoStall(t, crowded, c.bystanders, bobIsFree(workdays(35, 40)), 80)  // Moves pick again.
				expectNoStall(t, chatty, c.bystanders, lineUpChats(t, chatty, 24), 48)    // Holds are taken.
			})
		}
	}
}
