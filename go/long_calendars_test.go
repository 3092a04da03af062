package negotiator

import (
	"fmt"
	"math/rand"
	"testing"
	"time"
)

func TestAYearOfFreeTimeMovesNoMeeting(t *testing.T) {
	evening := hours(60*24+17, 60*24+18)
	n, board := solid{
		policy: DefaultPolicy(), seed: 1, days: 65, seats: 12, group: 4, length: 1, open: evening,
		windowEnd: func(*rand.Rand) int { return 70 * 24 },
		later:     workdays(65, 365),
		protected: append(daily(70, 365, 12, 13), daily(70, 365, 15, 16)...),
	}.load(t)
	expectEqual(t, len(promptly(t, n, ask("coffee", 0, evening, members([]int{0, 1, 2})...))), 3)

	instructions := promptly(t, n, board)
	expectEqual(t, len(instructions), 3+12)
	for _, instruction := range instructions {
		expectEqual(t, instruction.Time, evening)
	}
}

func TestLongCalendarsCostATightWeekNothing(t *testing.T) {
	for seed := range int64(40) {
		t.Run(fmt.Sprint(seed+1), func(t *testing.T) {
			t.Parallel()
			invitations := func(end int) []Instruction {
				week := tightWeek(4)
				week.seed, week.later = seed+1, workdays(14, end)
				n, board := week.load(t)
				return promptly(t, n, board)
			}
			expected := invitations(14)
			expectEqual(t, len(expected) > 0, true)
			expectEqual(t, invitations(90), expected)
			expectEqual(t, invitations(365), expected)
		})
	}
}

func TestYearsOfProtectedTimeAddLittle(t *testing.T) {
	week := tightWeek(8)
	plain, board := week.load(t)
	for _, days := range []int{2 * 365, 4 * 365} {
		week.protected = append(daily(0, days, 7, 8), daily(0, days, 18, 20)...)
		protected, _ := week.load(t)
		expectWithinLimit(t, func() (time.Duration, time.Duration) {
			_, without := timed(t, plain, board)
			_, took := timed(t, protected, board)
			return took, without * 3 / 2
		})
	}
}
