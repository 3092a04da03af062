package negotiator

import (
	"fmt"
	"math/rand"
	"slices"
	"testing"
	"time"
)

// checkBoard requests the board, and checks that any plan for it works, and that the next tick has
// nothing to do. It returns whether the board got a hold.
func checkBoard(t *testing.T, p packed) bool {
	n, board := p.load(t), p.board()
	invitations := promptly(t, n, board)
	expectEqual(t, len(promptly(t, n, Tick{})), 0)

	// Each guest has a meeting at each of the board's hours, and all of those go to open time.
	guests := 0
	for _, guest := range invitations {
		if guest.Meeting != board.ID {
			continue
		}
		guests++
		var cleared time.Duration
		for _, move := range invitations {
			if move.Person == guest.Person && slices.Contains(guest.Displaces, move.Meeting) {
				expectEqual(t, shared(move.Time, p.open[0]), move.Time.End.Sub(move.Time.Start))
				cleared += shared(*move.MovesFrom, guest.Time)
			}
		}
		if cleared < board.Length-p.shortBy {
			t.Fatal(guest.Person, "is only freed for", cleared)
		}
	}
	for i, one := range invitations {
		for _, other := range invitations[:i] {
			if one.Person == other.Person && shared(one.Time, other.Time) > 0 {
				t.Fatal(one, "clashes with", other)
			}
		}
	}
	if len(invitations) > 0 {
		expectEqual(t, guests, len(board.Required))
	}
	return guests > 0
}

func shared(a, b Span) time.Duration {
	return max(0, min(a.End.Sub(a.Start), a.End.Sub(b.Start), b.End.Sub(a.Start), b.End.Sub(b.Start)))
}

func TestALongMeetingInATightWeekStallsNobody(t *testing.T) {
	for _, length := range []int{6, 8} {
		t.Run(fmt.Sprint(length, " hours"), func(t *testing.T) { checkBoard(t, tightWeek(length)) })
	}
}

func TestAFineStepStallsNobody(t *testing.T) {
	for _, step := range []time.Duration{time.Minute, 10 * time.Second} {
		t.Run(step.String(), func(t *testing.T) { expectEqual(t, checkBoard(t, fineQuarter(step)), false) })
	}
}

func TestManySeatsInAPackedQuarter(t *testing.T) {
	for _, c := range []struct {
		name         string
		seats, group int
		length       int // The board's hours.
		spare        int // The hours that everyone has open, after the quarter.
		moved        int // How many meetings the board displaces, or 0 if it gets no time.
	}{
		{name: "nothing can move", seats: 12, group: 4, length: 1},
		{name: "anything can move", seats: 12, group: 3, length: 1, spare: 8, moved: 4},
		{name: "each can move, but not all", seats: 12, group: 4, length: 2, spare: 1},
		{name: "few choices fit", seats: 12, group: 4, length: 4, spare: 4, moved: 21},
		{name: "too large to be sure", seats: 20, group: 5, length: 4, spare: 8, moved: 31},
	} {
		t.Run(c.name, func(t *testing.T) {
			p := packed{
				seed: 1, days: quarterDays, people: 3 * c.seats, group: c.group, boardHours: c.length,
				open: []Span{hours(quarterDays*24, quarterDays*24+c.spare)},
				// The windows end at different times, so the meetings pick in no helpful order.
				terms: mixedPriorities(func(r *rand.Rand) int { return (quarterDays+1)*24 + r.Intn(100) }),
			}
			moved := 0
			if instructions := promptly(t, p.load(t), p.board()); len(instructions) > 0 {
				moved = len(instructions[0].Displaces)
			}
			expectEqual(t, moved, c.moved)
		})
	}
}

func TestNoMixOfSeatsAndStepStallsAnybody(t *testing.T) {
	steps := []time.Duration{time.Microsecond, time.Second, time.Minute, 30 * time.Minute}
	for seed := range int64(16) {
		random := rand.New(rand.NewSource(seed))
		p, seats := tightWeek(2+random.Intn(7)), []int{2, 12, 40, 300}[seed/4]
		p.seed, p.people, p.group = seed, 3*seats, []int{2, 3, 6}[random.Intn(3)]
		if seats == 300 && testing.Short() {
			continue // These take half a minute to load, so slow/largest.sh runs them.
		}
		p.open[0].End = p.open[0].End.Add(time.Duration(random.Intn(3)-1) * time.Hour)

		// One length is as fine as the step, so every step might matter.
		p.step, p.shortBy = steps[seed%4], steps[seed%4]
		t.Run(fmt.Sprint(seats, " seats by ", p.step), func(t *testing.T) { checkBoard(t, p) })
	}
}

// Someone leaves a week of meetings in a packed quarter. Nothing is open and nothing can move, so
// each rescue searches in vain at every call, until a day opens up.
func TestAWeekOfWithdrawalsStallsNobody(t *testing.T) {
	const week = 40
	n := quarter(0, quarterDays+2).load(t)
	for hour := 8; hour < 8+week; hour++ {
		for group := range 9 {
			id := bookingID(hour, group)
			if _, err := n.Report(at(0), Withdraw{id, address(0)}); err != nil && err != ErrNotAttending {
				t.Fatal(id, err)
			}
		}
	}
	expectEqual(t, len(promptly(t, n, Tick{})), 0)

	free := []Span{hours(quarterDays*24, (quarterDays+2)*24)}
	var invitations []Instruction
	for number := range 36 {
		invitations = promptly(t, n, Availability{Person: address(35 - number), Free: free})
	}
	expectEqual(t, len(invitations), 4*week)
}

// A board of 12 seats needs many moves in a packed quarter. They're called off when it's lowered,
// and asked for again when it's raised.
func TestAChangeOfPriorityStallsNobody(t *testing.T) {
	p := quarter(2, quarterDays+1, hours(quarterDays*24, quarterDays*24+8))
	n, board := p.load(t), p.board()
	invitations := promptly(t, n, board)
	if len(invitations) == 0 {
		t.Fatal("the board got no time")
	}
	expectEqual(t, len(promptly(t, n, Reprioritize{board.ID, 9})), 0)
	expectEqual(t, len(promptly(t, n, Reprioritize{board.ID, 0})), len(invitations))
	expectEqual(t, len(promptly(t, n, Reprioritize{board.ID, 5})), len(invitations))
}

// A team of 20 has no free hour for a quarter, so every request is stuck, and each search has to
// rule out every move. Then a day opens up, and everyone accepts everything.
func TestAPackedQuarter(t *testing.T) {
	const people, days, requests = 20, quarterDays, 30
	n := office(t, 3)
	random := rand.New(rand.NewSource(1))
	var unanswered []Instruction
	var calls int
	var total, slowest time.Duration
	confirmed := map[string]bool{}
	report := func(event Event) {
		began := time.Now()
		outcome, err := n.Report(at(0), event)
		took := time.Since(began)
		calls, total, slowest = calls+1, total+took, max(slowest, took)
		if err != nil && err != ErrNotInvited {
			t.Fatal(event, err)
		}
		for _, instruction := range outcome.Instructions {
			if instruction.Action == Invite {
				unanswered = append(unanswered, instruction)
			} else if instruction.Action == Confirm && instruction.MovesFrom == nil {
				confirmed[instruction.Meeting] = true
			}
		}
	}
	logTimes := func(stage string) {
		t.Logf("%s: %d calls, mean %v, slowest %v", stage, calls, total/time.Duration(calls), slowest)
		calls, total, slowest = 0, 0, 0
	}

	p := packed{
		days: days, people: people, group: 4,
		terms: func(_ *rand.Rand, booking *Request) { booking.Window = hours(0, (days+1)*24) },
	}
	for _, event := range p.events(random) {
		report(event)
	}
	everyone := random.Perm(people)
	logTimes("loading")

	for number := range requests {
		start := random.Intn(days-10) * 24
		report(ask(fmt.Sprint("new ", number), 2+number%3, hours(start, start+10*24), seatsFor(random.Perm(people)[:4])...))
	}
	expectEqual(t, len(unanswered), 0)
	logTimes("stuck")

	p.open = []Span{hours(days*24, (days+1)*24)}
	for _, number := range everyone {
		report(p.calendar(number))
	}
	for len(unanswered) > 0 {
		invitation := unanswered[0]
		unanswered = unanswered[1:]
		report(Accept{invitation.Hold, invitation.Person})
	}
	expectEqual(t, len(confirmed), requests)
	logTimes("settling")
}
