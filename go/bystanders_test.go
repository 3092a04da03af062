package negotiator

import (
	"fmt"
	"math/rand"
	"testing"
	"time"
)

// expectNoStall checks that the bystanders add at most three ticks to a call, and no instruction.
func expectNoStall(t *testing.T, alone *Negotiator, bystanders []Event, last Event, count int) {
	t.Helper()
	beside := clone(t, alone)
	for _, event := range bystanders {
		if _, err := beside.Report(at(0), event); err != nil {
			t.Fatal(event, err)
		}
	}
	expectWithinLimit(t, func() (time.Duration, time.Duration) {
		expected, without := timed(t, alone, last)
		_, tick := timed(t, beside, Tick{})
		instructions, took := timed(t, beside, last)
		expectEqual(t, []int{len(expected), len(instructions)}, []int{count, count})
		for i := range count {
			expected[i].Hold = instructions[i].Hold
		}
		expectEqual(t, instructions, expected)
		return took, 3*tick + without
	})
}

// team is twenty people, and Bob isn't one of them. Any of their meetings may move to the open time,
// and a quarter of those are shorter than an hour by shortBy.
func team(step time.Duration, days int, open []Span, shortBy time.Duration) packed {
	return packed{
		step: step, seed: 1, days: days, people: 20, group: 4, open: open,
		terms: func(random *rand.Rand, booking *Request) {
			booking.Window = Span{at(0), open[len(open)-1].End}
			if random.Intn(4) == 0 {
				booking.Length -= shortBy
			}
		},
	}
}

// teamRequests are for two hours and four seats, each within so many of the packed days.
func teamRequests(p packed, count, priority, delegates, within int) (events []Event) {
	random := rand.New(rand.NewSource(2))
	for number := range count {
		start, people := random.Intn(p.days-within+1)*24, seatsFor(random.Perm(p.people))
		request := ask(fmt.Sprint("new ", number), priority, hours(start, start+within*24), people[:4]...)
		request.Length = 2 * time.Hour
		for i, delegate := range people[4 : 4+4*delegates] {
			request.Required[i%4].Delegates = append(request.Required[i%4].Delegates, delegate.Person)
		}
		events = append(events, request)
	}
	return events
}

// crowdBob has 40 of Bob's requests each ask one of his meetings to move.
func crowdBob(t *testing.T, n *Negotiator) {
	for number := range 40 {
		promptly(t, n, Existing{ask(fmt.Sprint("own ", number), 1, hours(0, 60*24), bob), workingHour(number)})
	}
	promptly(t, n, bobIsFree(workdays(30, 35)))
	for number := range 40 {
		promptly(t, n, ask(fmt.Sprint("wish ", number), 2, hours(0, 25*24), bob))
	}
}

func bobIsFree(later []Span) Availability {
	return Availability{Person: "bob", Free: append(workdays(0, 5), later...)}
}

// lineUpChats returns a request that takes one chat's hour, which takes the next one's, and so on.
func lineUpChats(t *testing.T, n *Negotiator, chats int) Request {
	promptly(t, n, Availability{Person: "bob", Free: []Span{hours(1, chats+1)}})
	for priority := range chats {
		promptly(t, n, ask(fmt.Sprint("chat ", priority), priority-chats, hours(priority, priority+2), bob))
	}
	return ask("urgent", 0, hours(chats, chats+1), bob)
}

func TestBystandersAddLittleToACalendarReport(t *testing.T) {
	if testing.Short() {
		t.Skip("loading these takes about a minute, so slow/largest.sh runs them")
	}
	oneHour := []Span{hours(65*24+9, 65*24+10)}
	for _, c := range []struct {
		name                     string
		team                     packed
		count, delegates, within int
	}{
		{"stuck", team(30*time.Minute, 65, oneHour, 0), 30, 2, 30},
		{"stuck on a fine step", team(5*time.Minute, 65, oneHour, 5*time.Minute), 30, 2, 30},
		{"waiting for moves", team(30*time.Minute, 65, workdays(65, 130), 0), 100, 0, 65},
	} {
		t.Run(c.name, func(t *testing.T) {
			n := c.team.load(t)
			crowdBob(t, n)
			report := bobIsFree(append(workdays(10, 25), workdays(30, 35)...))
			expectNoStall(t, n, teamRequests(c.team, c.count, 5, c.delegates, c.within), report, 200)
		})
	}
}

func TestBystandersAddLittleToAnUrgentRequest(t *testing.T) {
	fine := fineQuarter(15 * time.Minute)
	fine.shortBy = 15 * time.Minute
	for _, p := range []packed{fine, tightWeek(8)} { // The second board's search reaches its limit.
		n := p.load(t)
		expectNoStall(t, n, []Event{p.board()}, lineUpChats(t, n, 24), 48)
	}
}

// Each chat that loses its hour takes a lesser one's, in a round of its own. The board is more
// important than all of them, so it has a turn in every round.
func TestACallWithManyRoundsStallsNobody(t *testing.T) {
	const chats = 24
	week := tightWeek(8)
	n := week.load(t)
	urgent := lineUpChats(t, n, chats)
	expectEqual(t, len(promptly(t, n, week.board())), 0)
	expectEqual(t, len(promptly(t, n, urgent)), 2*chats)
}

// Every kind of call that takes many rounds, beside every kind of meeting that has to search.
func TestBystandersOfAnyKindAddLittleToAnyCall(t *testing.T) {
	const days = 12
	stuck := team(30*time.Minute, days, []Span{hours(days*24+9, days*24+10)}, 0)
	roomy := team(30*time.Minute, days, workdays(days, 2*days), 0)
	for _, priority := range []int{5, 2} { // Bob's requests come after them, and then before.
		var short, withBob []Event
		for _, event := range teamRequests(stuck, 20, priority, 0, days) {
			request := event.(Request)
			short = append(short, Existing{request, at(20)}, Withdraw{request.ID, request.Required[0].Person})
		}
		for _, event := range teamRequests(stuck, 20, priority, 1, days) {
			request := event.(Request)
			request.Required[0].Delegates[0], request.Window = "bob", hours(5*24, 10*24)
			withBob = append(withBob, request)
		}
		for kind, c := range map[string]struct {
			team       packed
			bystanders []Event
		}{
			"stuck":                   {stuck, teamRequests(stuck, 20, priority, 2, days)},
			"waiting":                 {roomy, teamRequests(roomy, 40, priority, 0, days)},
			"short":                   {stuck, short},
			"with Bob at other times": {stuck, withBob},
		} {
			t.Run(fmt.Sprint(kind, " at ", priority), func(t *testing.T) {
				crowded := c.team.load(t)
				chatty := clone(t, crowded)
				crowdBob(t, crowded)
				expectNoStall(t, crowded, c.bystanders, bobIsFree(workdays(10, 35)), 200) // Time opens.
				expectNoStall(t, crowded, c.bystanders, bobIsFree(workdays(35, 40)), 80)  // Moves pick again.
				expectNoStall(t, chatty, c.bystanders, lineUpChats(t, chatty, 24), 48)    // Holds are taken.
			})
		}
	}
}
