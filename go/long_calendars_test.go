package negotiator

import (
	"fmt"
	"testing"
	"time"
)

func TestAYearOfFreeTimeMovesNoMeeting(t *testing.T) {
	evening := hours(60*24+17, 60*24+18)
	p := quarter(1, 70, append(workdays(quarterDays, 365), evening)...)
	p.protected = append(daily(70, 365, 12, 13), daily(70, 365, 15, 16)...)
	n := p.load(t)
	expectEqual(t, len(promptly(t, n, ask("coffee", 0, evening, seatsFor([]int{0, 1, 2})...))), 3)

	instructions := promptly(t, n, p.board())
	expectEqual(t, len(instructions), 3+12)
	for _, instruction := range instructions {
		expectEqual(t, instruction.Time, evening)
	}
}

func TestLongCalendarsCostATightWeekNothing(t *testing.T) {
	for seed := range int64(40) {
		t.Run(fmt.Sprint(seed+1), func(t *testing.T) {
			t.Parallel()
			invitations := func(end int) []Instruction {
				week := tightWeek(4)
				week.seed, week.open = seed+1, append(week.open, workdays(14, end)...)
				return promptly(t, week.load(t), week.board())
			}
			expected := invitations(14)
			expectEqual(t, len(expected) > 0, true)
			expectEqual(t, invitations(90), expected)
			expectEqual(t, invitations(365), expected)
		})
	}
}

func TestYearsOfProtectedTimeAddLittle(t *testing.T) {
	week := tightWeek(8)
	plain, board := week.load(t), week.board()
	for _, days := range []int{2 * 365, 4 * 365} {
		week.protected = append(daily(0, days, 7, 8), daily(0, days, 18, 20)...)
		protected := week.load(t)
		expectWithinLimit(t, func() (time.Duration, time.Duration) {
			_, without := timed(t, plain, board)
			_, took := timed(t, protected, board)
			return took, without * 3 / 2
		})
	}
}
