package negotiator

import (
	"fmt"
	"math/rand"
	"testing"
	"time"
)

// These helpers build packed calendars, for all the tests of speed.

// daily is the same hours on each day from first up to end.
func daily(first, end, from, to int) (spans []Span) {
	for day := first; day < end; day++ {
		spans = append(spans, hours(day*24+from, day*24+to))
	}
	return spans
}

func workdays(first, end int) []Span { return daily(first, end, 9, 17) }

// workingHour counts from 9:00 on the first day, at eight hours to a day.
func workingHour(number int) time.Time { return at(number/8*24 + 9 + number%8) }

func address(number int) string { return fmt.Sprint("person ", number, "@example.com") }

func seatsFor(numbers []int) (seats []Seat) {
	for _, number := range numbers {
		seats = append(seats, Seat{Person: address(number)})
	}
	return seats
}

// packed describes days on which everyone is booked for each working hour, in random groups.
type packed struct {
	step                time.Duration // The policy's, if it isn't the default.
	seed                int64
	days, people, group int
	terms               terms
	shortBy             time.Duration // How much less than an hour the first booking lasts.
	open                []Span        // What everyone has open, besides those days.
	protected           []Span        // What everyone protects.
	boardHours          int
}

// terms sets a booking's window, and may change its priority from 1 and its length from an hour.
type terms func(random *rand.Rand, booking *Request)

// mixedPriorities go from 0 to 3. windowEnd draws the hour at which a booking's window ends.
func mixedPriorities(windowEnd func(*rand.Rand) int) terms {
	return func(random *rand.Rand, booking *Request) {
		booking.Window = hours(0, windowEnd(random))
		booking.Priority = random.Intn(4)
	}
}

func bookingID(hour, group int) string { return fmt.Sprint("old ", hour, " ", group) }

// events returns the bookings, and then everyone's calendar.
func (p packed) events(random *rand.Rand) (events []Event) {
	for hour := range p.days * 8 {
		order := random.Perm(p.people)
		for group := range p.people / p.group {
			booking := ask(bookingID(hour, group), 1, Span{}, seatsFor(order[group*p.group:][:p.group])...)
			p.terms(random, &booking)
			if len(events) == 0 {
				booking.Length -= p.shortBy
			}
			events = append(events, Existing{booking, workingHour(hour)})
		}
	}
	for number := range p.people {
		events = append(events, p.calendar(number))
	}
	return events
}

func (p packed) calendar(number int) Availability {
	return Availability{address(number), append(workdays(0, p.days), p.open...), p.protected}
}

// load returns a Negotiator that has heard those events.
func (p packed) load(t *testing.T) *Negotiator {
	policy := DefaultPolicy()
	if p.step != 0 {
		policy.Step = p.step
	}
	n, err := New(policy)
	if err != nil {
		t.Fatal(err)
	}
	t.Cleanup(n.Close)
	for _, event := range p.events(rand.New(rand.NewSource(p.seed))) {
		promptly(t, n, event)
	}
	return n
}

// board asks for a meeting in the packed days. Everyone is either required or one of two delegates.
func (p packed) board() Request {
	board := ask("board", 5, hours(0, p.days*24))
	board.Length = time.Duration(p.boardHours) * time.Hour
	for first := 0; first < p.people; first += 3 {
		board.Required = append(board.Required, Seat{address(first), []string{address(first + 1), address(first + 2)}})
	}
	return board
}

const quarterDays = 65

// quarter has 36 people, so its board has 12 seats. Every booking may move until this day begins.
func quarter(boardHours, until int, open ...Span) packed {
	return packed{
		seed: 1, days: quarterDays, people: 36, group: 4, boardHours: boardHours, open: open,
		terms: mixedPriorities(func(*rand.Rand) int { return until * 24 }),
	}
}

// fineQuarter has one open hour, which is too little, and a meeting of 59 minutes.
func fineQuarter(step time.Duration) packed {
	p := quarter(2, quarterDays+1, hours(quarterDays*24+9, quarterDays*24+10))
	p.step, p.shortBy = step, time.Minute
	return p
}

// tightWeek has Monday to Thursday packed, and only as many hours open on Friday as the board lasts.
func tightWeek(boardHours int) packed {
	return packed{
		seed: 1, days: 4, people: 36, group: 4, boardHours: boardHours,
		open:  []Span{hours(4*24+9, 4*24+9+boardHours)},
		terms: mixedPriorities(func(r *rand.Rand) int { return (4+r.Intn(8))*24 + 17 }),
	}
}
