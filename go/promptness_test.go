package negotiator

import (
	"fmt"
	"math/rand"
	"slices"
	"testing"
	"time"
)

// tightWeek has Monday to Thursday solid, and only as many hours open on Friday as the board lasts.
func tightWeek(length int) solid {
	return solid{
		policy: DefaultPolicy(), seed: 1, days: 4, seats: 12, group: 4, length: length,
		open:      hours(4*24+9, 4*24+9+length),
		windowEnd: func(r *rand.Rand) int { return (4+r.Intn(8))*24 + 17 },
	}
}

// fineQuarter has one open hour, which is too little, and a meeting of 59 minutes.
func fineQuarter(step time.Duration) solid {
	policy := DefaultPolicy()
	policy.Step = step
	return solid{
		policy: policy, seed: 1, days: 65, seats: 12, group: 4, length: 2, shortBy: time.Minute,
		open:      hours(65*24+9, 65*24+10),
		windowEnd: func(*rand.Rand) int { return 66 * 24 },
	}
}

// ask requests the board, and returns whether it got a hold. The tick after that has nothing to do.
func (s solid) ask(t *testing.T) bool {
	n, board := s.load(t)
	invitations := promptly(t, n, board)
	expectEqual(t, len(promptly(t, n, Tick{})), 0)

	// Each guest has a meeting at each of the board's hours, and all of those go to open time.
	guests := 0
	for _, guest := range invitations {
		if guest.Meeting != board.ID {
			continue
		}
		guests++
		var cleared time.Duration
		for _, move := range invitations {
			if move.Person == guest.Person && slices.Contains(guest.Displaces, move.Meeting) {
				expectEqual(t, shared(move.Time, s.open), move.Time.End.Sub(move.Time.Start))
				cleared += shared(*move.MovesFrom, guest.Time)
			}
		}
		if cleared < board.Length-s.shortBy {
			t.Fatal(guest.Person, "is only freed for", cleared)
		}
	}
	for i, one := range invitations {
		for _, other := range invitations[:i] {
			if one.Person == other.Person && shared(one.Time, other.Time) > 0 {
				t.Fatal(one, "clashes with", other)
			}
		}
	}
	if len(invitations) > 0 {
		expectEqual(t, guests, s.seats)
	}
	return guests > 0
}

func shared(a, b Span) time.Duration {
	return max(0, min(a.End.Sub(a.Start), a.End.Sub(b.Start), b.End.Sub(a.Start), b.End.Sub(b.Start)))
}

func TestALongMeetingInATightWeekStallsNobody(t *testing.T) {
	for _, length := range []int{6, 8} {
		t.Run(fmt.Sprint(length, " hours"), func(t *testing.T) { tightWeek(length).ask(t) })
	}
}

func TestAFineStepStallsNobody(t *testing.T) {
	for _, step := range []time.Duration{time.Minute, 10 * time.Second} {
		t.Run(step.String(), func(t *testing.T) { expectEqual(t, fineQuarter(step).ask(t), false) })
	}
}

func TestNoMixOfSeatsAndStepStallsAnybody(t *testing.T) {
	steps := []time.Duration{time.Microsecond, time.Second, time.Minute, 30 * time.Minute}
	for seed := range int64(16) {
		random := rand.New(rand.NewSource(seed))
		s := tightWeek(2 + random.Intn(7))
		s.seed, s.seats, s.group = seed, []int{2, 12, 40, 300}[seed/4], []int{2, 3, 6}[random.Intn(3)]
		if s.seats == 300 && testing.Short() {
			continue // These take half a minute to load, so slow/largest.sh runs them.
		}
		s.open.End = s.open.End.Add(time.Duration(random.Intn(3)-1) * time.Hour)

		// One length is as fine as the step, so every step might matter.
		s.policy.Step, s.shortBy = steps[seed%4], steps[seed%4]
		t.Run(fmt.Sprint(s.seats, " seats by ", s.policy.Step), func(t *testing.T) { s.ask(t) })
	}
}

// Each chat that loses its hour takes a lesser one's, in a round of its own. The board is more
// important than all of them, so it has a turn in every round.
func TestACallWithManyRoundsStallsNobody(t *testing.T) {
	const chats = 24
	n, board := tightWeek(8).load(t)
	urgent := lineUpChats(t, n, chats)
	expectEqual(t, len(promptly(t, n, board)), 0)
	expectEqual(t, len(promptly(t, n, urgent)), 2*chats)
}

// Someone leaves a week of meetings in a packed quarter. Nothing is open and nothing can move, so
// each rescue searches in vain at every call, until a day opens up.
func TestAWeekOfWithdrawalsStallsNobody(t *testing.T) {
	const days, week, person = 65, 40, "person 0@example.com"
	n, _ := solid{
		policy: DefaultPolicy(), seed: 1, days: days, seats: 12, group: 4,
		windowEnd: func(*rand.Rand) int { return (days + 2) * 24 },
	}.load(t)
	for number := range week {
		for first := 0; first < 36; first += 4 {
			id := fmt.Sprint("old ", (1+number/8)*24+9+number%8, " ", first)
			if _, err := n.Report(at(0), Withdraw{id, person}); err != nil && err != ErrNotAttending {
				t.Fatal(id, err)
			}
		}
	}
	expectEqual(t, len(promptly(t, n, Tick{})), 0)

	free := []Span{hours(days*24, (days+2)*24)}
	var invitations []Instruction
	for number := range 36 {
		invitations = promptly(t, n, Availability{Person: fmt.Sprint("person ", 35-number, "@example.com"), Free: free})
	}
	expectEqual(t, len(invitations), 4*week)
}

// A board of 12 seats needs many moves in a packed quarter. They're called off when it's lowered,
// and asked for again when it's raised.
func TestAChangeOfPriorityStallsNobody(t *testing.T) {
	const days = 65
	n, board := solid{
		policy: DefaultPolicy(), seed: 1, days: days, seats: 12, group: 4, length: 2,
		open:      hours(days*24, days*24+8),
		windowEnd: func(*rand.Rand) int { return (days + 1) * 24 },
	}.load(t)
	invitations := promptly(t, n, board)
	if len(invitations) == 0 {
		t.Fatal("the board got no time")
	}
	expectEqual(t, len(promptly(t, n, Reprioritize{board.ID, 9})), 0)
	expectEqual(t, len(promptly(t, n, Reprioritize{board.ID, 0})), len(invitations))
	expectEqual(t, len(promptly(t, n, Reprioritize{board.ID, 5})), len(invitations))
}
