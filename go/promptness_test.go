package negotiator

import (
	"fmt"
	"math/rand"
	"slices"
	"testing"
	"time"
)

// tightWeek has Monday to Thursday solid, and only as many hours open on Friday as the board lasts.
func tightWeek(length int) solid {
	return solid{
		policy: DefaultPolicy(), seed: 1, days: 4, seats: 12, group: 4, length: length,
		open:      hours(4*24+9, 4*24+9+length),
		windowEnd: func(r *rand.Rand) int { return (4+r.Intn(8))*24 + 17 },
	}
}

// fineQuarter has one open hour, which is too little, and a meeting of 59 minutes.
func fineQuarter(step time.Duration) solid {
	policy := DefaultPolicy()
	policy.Step = step
	return solid{
		policy: policy, seed: 1, days: 65, seats: 12, group: 4, length: 2, shortBy: time.Minute,
		open:      hours(65*24+9, 65*24+10),
		windowEnd: func(*rand.Rand) int { return 66 * 24 },
	}
}

// ask requests the board, and returns whether it got a hold. The tick after that has nothing to do.
func (s solid) ask(t *testing.T) bool {
	n, board := s.load(t)
	invitations := promptly(t, n, board)
	expectEqual(t, len(promptly(t, n, Tick{})), 0)

	// Each guest has a meeting at each of the board's hours, and all of those go to open time.
	guests := 0
	for _, guest := range invitations {
		if guest.Meeting != board.ID {
			continue
		}
		guests++
		var cleared time.Duration
		for _, move := range invitations {
			if move.Person == guest.Person && slices.Contains(guest.Displaces, move.Meeting) {
				expectEqual(t, shared(move.Time, s.open), move.Time.End.Sub(move.Time.Start))
				cleared += shared(*move.MovesFrom, guest.Time)
			}
		}
		if cleared < board.Length-s.shortBy {
			t.Fatal(guest.Person, "is only freed for", cleared)
		}
	}
	for i, one := range invitations {
		for _, other := range invitations[:i] {
			if one.Person == other.Person && shared(one.Time, other.Time) > 0 {
				t.Fatal(one, "clashes with", other)
			}
		}
	}
	if len(invitations) > 0 {
		expectEqual(t, guests, s.seats)
	}
	return guests > 0
}

func shared(a, b Span) time.Duration {
	return max(0, min(a.End.Sub(a.Start), a.End.Sub(b.Start), b.End.Sub(a.Start), b.End.Sub(b.Start)))
}

func TestALongMeetingInATightWeekStallsNobody(t *testing.T) {
	for _, length := range []int{6, 8} {
		t.Run(fmt.Sprint(length, " hours"), func(t *testing.T) { tightWeek(length).ask(t) })
	}
}

func TestAFineStepStallsNobody(t *testing.T) {
	for _, step := range []time.Duration{time.Minute, 10 * time.Second} {
		t.Run(step.String(), func(t *testing.T) { expectEqual(t, fineQuarter(step).ask(t), false) })
	}
}
