package negotiator

import (
	"fmt"
	"math/bits"
	"math/rand"
	"slices"
	"strconv"
	"sync/atomic"
	"testing"
	"time"
)

// These tests compare making room with a plain model that follows NOTES.md. It only knows whole
// hours, which makes it fast enough to try all 531,441 choices of people for 12 seats.

const dayLength = 24

// booking is a meeting of one hour, with no delegates.
type booking struct {
	hour, windowEnd, priority int
	people                    []int
}

// day is a crowded day. The board's seat s is for person 3*s, and the next two are their delegates.
type day struct {
	seats, length, windowEnd int // These are the board's.
	end                      int // Everyone is free until this hour.
	bookings                 []booking
	open                     []uint32         // For each person, a bit for each hour that's open.
	booked                   [][dayLength]int // For each person and hour, a booking's position or -1.
}

const boardPriority = 9

// newDay books most of the first hours in groups, and leaves only a few spare after those.
func newDay(seed int64, seats, length, spare int) *day {
	random := rand.New(rand.NewSource(seed))
	d := &day{seats: seats, length: length, windowEnd: length + random.Intn(3)}
	d.end = d.windowEnd + spare
	for range 3 * seats {
		var booked [dayLength]int
		for hour := range booked {
			booked[hour] = -1
		}
		d.booked, d.open = append(d.booked, booked), append(d.open, 1<<d.end-1)
	}
	for hour := range d.windowEnd {
		for rest := random.Perm(3 * seats); len(rest) > 0; {
			size := min(2+random.Intn(3), len(rest))
			b := booking{hour, d.windowEnd + 1 + random.Intn(spare+2), random.Intn(4), rest[:size]}
			if rest = rest[size:]; random.Intn(12) == 0 {
				continue
			}
			for _, person := range b.people {
				d.booked[person][hour] = len(d.bookings)
				d.open[person] &^= 1 << hour
			}
			d.bookings = append(d.bookings, b)
		}
	}
	return d
}

// plan is a start for the board, a person for each seat, and a new hour for each booking in the way.
type plan struct {
	start          int
	cast           []int
	moved, movedTo []int
}

// disturbance returns what counts against a choice, most important first, and the bookings it moves.
func (d *day) disturbance(start int, cast, moved []int) ([4]int, []int) {
	top, delegates := -1, 0
	moved = moved[:0]
	for _, person := range cast {
		for _, b := range d.booked[person][start : start+d.length] {
			if b >= 0 && !slices.Contains(moved, b) {
				moved, top = append(moved, b), max(top, d.bookings[b].priority)
			}
		}
		if person%3 != 0 {
			delegates++
		}
	}
	return [4]int{len(moved), top, delegates, start}, moved
}

// work gives each booking in the way its earliest open hour, or returns nil if one has none.
func (d *day) work(start int, cast []int) *plan {
	_, moved := d.disturbance(start, cast, nil)
	slices.SortStableFunc(moved, func(a, b int) int { return d.bookings[a].windowEnd - d.bookings[b].windowEnd })
	open := slices.Clone(d.open)
	for _, person := range cast {
		open[person] &^= (1<<d.length - 1) << start
	}
	var movedTo []int
	for _, b := range moved {
		shared := uint32(1)<<d.bookings[b].windowEnd - 1
		for _, person := range d.bookings[b].people {
			shared &= open[person]
		}
		if shared == 0 {
			return nil
		}
		hour := bits.TrailingZeros32(shared)
		for _, person := range d.bookings[b].people {
			open[person] &^= 1 << hour
		}
		movedTo = append(movedTo, hour)
	}
	return &plan{start, slices.Clone(cast), moved, movedTo}
}

func (d *day) bestByTryingAll() (best *plan) {
	var least, rank [4]int
	var moved []int
	cast := make([]int, d.seats)
	var fill func(start, seat int)
	fill = func(start, seat int) {
		if seat < d.seats {
			for cast[seat] = 3 * seat; cast[seat] < 3*seat+3; cast[seat]++ {
				fill(start, seat+1)
			}
		} else if rank, moved = d.disturbance(start, cast, moved); best == nil || slices.Compare(rank[:], least[:]) < 0 {
			if p := d.work(start, cast); p != nil {
				best, least = p, rank
			}
		}
	}
	for start := 0; start+d.length <= d.windowEnd; start++ {
		fill(start, 0)
	}
	return best
}

// seatBySeat gives each seat in turn to whoever adds the fewest moves.
func (d *day) seatBySeat(start int) (cast []int) {
	moves := func(person int) int {
		rank, _ := d.disturbance(start, append(slices.Clone(cast), person), nil)
		return rank[0]
	}
	for seat := range d.seats {
		people := []int{3 * seat, 3*seat + 1, 3*seat + 2}
		cast = append(cast, slices.MinFunc(people, func(a, b int) int { return moves(a) - moves(b) }))
	}
	return cast
}

// libraryPlan reports the day to the library, and reads its plan from the invitations.
func (d *day) libraryPlan(t *testing.T) *plan {
	n, err := New(Policy{MaxHolds: 1, Step: time.Hour, Patience: time.Hour})
	if err != nil {
		t.Fatal(err)
	}
	defer n.Close()
	report := func(event Event) []Instruction {
		outcome, err := n.Report(at(-1), event)
		if err != nil {
			t.Fatal(event, err)
		}
		return outcome.Instructions
	}

	for number, b := range d.bookings {
		request := ask(fmt.Sprint(number), b.priority, hours(0, b.windowEnd))
		for _, person := range b.people {
			request.Required = append(request.Required, Seat{Person: fmt.Sprint(person)})
		}
		report(Existing{request, at(b.hour)})
	}
	board := ask("board", boardPriority, hours(0, d.windowEnd))
	board.Length = time.Duration(d.length) * time.Hour
	for person := range 3 * d.seats {
		report(Availability{Person: fmt.Sprint(person), Free: []Span{hours(0, d.end)}})
		if person%3 == 0 {
			board.Required = append(board.Required, Seat{fmt.Sprint(person), []string{fmt.Sprint(person + 1), fmt.Sprint(person + 2)}})
		}
	}

	instructions := report(board)
	if len(instructions) == 0 {
		return nil
	}
	p := &plan{start: instructions[0].Time.Start.Hour()}
	for _, i := range instructions {
		expectEqual(t, i.Action, Invite)
		if i.Meeting == "board" {
			person, _ := strconv.Atoi(i.Person)
			p.cast = append(p.cast, person)
		} else if b, _ := strconv.Atoi(i.Meeting); !slices.Contains(p.moved, b) {
			p.moved, p.movedTo = append(p.moved, b), append(p.movedTo, i.Time.Start.Hour())
		}
	}
	return p
}

func TestModelAgreesForTwelveSeats(t *testing.T) {
	var placed, stuck atomic.Int32
	t.Run("days", func(t *testing.T) {
		for seed := range 16 {
			t.Run(fmt.Sprint(seed), func(t *testing.T) {
				t.Parallel()
				d := newDay(int64(seed), 12, 1+seed%4, max(1, seed%4+seed/4))
				best := d.bestByTryingAll()
				expectEqual(t, d.libraryPlan(t), best)
				if best == nil {
					stuck.Add(1)
				} else {
					placed.Add(1)
				}
			})
		}
	})
	if placed.Load() < 8 || stuck.Load() < 2 {
		t.Fatal("too few days of one kind:", placed.Load(), "placed and", stuck.Load(), "stuck")
	}
}

// These requests are too large for the search to finish within its allowance of work.
func TestModelAcceptsWhatALargeRequestSettlesFor(t *testing.T) {
	for seed := range 8 {
		d := newDay(int64(seed), 40+20*(seed%2), 2+seed%3, 12)
		found := d.libraryPlan(t)
		if found == nil || len(found.cast) != d.seats {
			t.Fatal("day", seed, "got no plan for every seat:", found)
		}
		expectEqual(t, found, d.work(found.start, found.cast))

		rank, _ := d.disturbance(found.start, found.cast, nil)
		for start := 0; start+d.length <= d.windowEnd; start++ {
			cast := d.seatBySeat(start)
			if quick, _ := d.disturbance(start, cast, nil); slices.Compare(quick[:], rank[:]) < 0 && d.work(start, cast) != nil {
				t.Fatal("day", seed, "settled for", rank, "though filling seat by seat gives", quick)
			}
		}
	}
}
