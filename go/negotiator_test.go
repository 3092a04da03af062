package negotiator

import (
	"errors"
	"fmt"
	"math"
	"reflect"
	"slices"
	"strings"
	"sync"
	"testing"
	"time"
)

func at(hour int) time.Time { return time.Date(2027, 1, 11, hour, 0, 0, 0, time.UTC) }

func hours(start, end int) Span { return Span{at(start), at(end)} }

func ask(id string, priority int, window Span, required ...Seat) Request {
	return Request{ID: id, Priority: priority, Length: time.Hour, Window: window, Required: required}
}

var ann, bob = Seat{Person: "ann", Delegates: []string{"zoë"}}, Seat{Person: "bob"}

// office returns a Negotiator for three people who are free for two weeks.
func office(t *testing.T, maxHolds int) *Negotiator {
	policy := DefaultPolicy()
	policy.MaxHolds = maxHolds
	n, err := New(policy)
	if err != nil {
		t.Fatal(err)
	}
	t.Cleanup(n.Close)
	for _, person := range []string{"ann", "bob", "zoë"} {
		expect(t, n, 0, Availability{Person: person, Free: []Span{hours(9, 14*24)}}, "")
	}
	return n
}

// expect reports an event, and compares the instructions with a list such as "invite board 9 ann".
func expect(t *testing.T, n *Negotiator, hour int, event Event, want string) Outcome {
	t.Helper()
	outcome, err := n.Report(at(hour), event)
	var lines []string
	for _, i := range outcome.Instructions {
		lines = append(lines, fmt.Sprint(i.Action, " ", i.Meeting, " ", i.Time.Start.Sub(at(0)).Hours(), " ", i.Person))
	}
	if got := strings.Join(lines, ", "); err != nil || got != want {
		t.Fatalf("%+v\n got: %s (%v)\nwant: %s", event, got, err, want)
	}
	return outcome
}

func expectEqual(t *testing.T, got, want any) {
	t.Helper()
	if !reflect.DeepEqual(got, want) {
		t.Fatalf("\n got: %+v\nwant: %+v", got, want)
	}
}

func TestAMeetingIsArranged(t *testing.T) {
	n := office(t, 1)
	expect(t, n, 0, Availability{"ann", []Span{hours(9, 17)}, []Span{hours(9, 10)}}, "")
	outcome := expect(t, n, 0, ask("board", 1, hours(0, 24), ann, bob), "invite board 10 ann, invite board 10 bob")
	expectEqual(t, outcome.Instructions[0],
		Instruction{Action: Invite, Meeting: "board", Hold: 1, Person: "ann", Time: hours(10, 11)})

	expect(t, n, 1, Decline{1, "bob"},
		"release board 10 bob, release board 10 ann, invite board 11 ann, invite board 11 bob")
	expect(t, n, 1, Accept{2, "ann"}, "")
	expect(t, n, 1, Accept{2, "bob"}, "confirm board 11 ann, confirm board 11 bob")
	expect(t, n, 1, Abandon{"board"}, "release board 11 ann, release board 11 bob")
}

func TestSilenceIsChasedAndThenADelegateIsAsked(t *testing.T) {
	n := office(t, 1)
	expect(t, n, 0, ask("board", 1, hours(100, 101), ann), "invite board 100 ann")
	expect(t, n, 23, Tick{}, "")
	expect(t, n, 24, Tick{}, "remind board 100 ann")
	expect(t, n, 48, Tick{}, "remind board 100 ann")
	expect(t, n, 72, Tick{}, "release board 100 ann, invite board 100 zoë")
	expect(t, n, 73, Accept{1, "zoë"}, "confirm board 100 zoë")
}

func TestAnExistingMeetingIsWorkedAround(t *testing.T) {
	n := office(t, 1)
	expect(t, n, 0, Existing{ask("sync", 1, hours(0, 24), bob), at(9)}, "")
	expect(t, n, 0, ask("board", 2, hours(0, 24), bob), "invite board 10 bob")
	expectEqual(t, expect(t, n, 0, Abandon{"sync"}, "release sync 9 bob").Instructions[0].Hold, int64(0))
}

func TestALesserMeetingIsMoved(t *testing.T) {
	n := office(t, 3)
	slot := hours(9, 10)
	expect(t, n, 0, Existing{ask("sync", 1, hours(0, 24), bob), slot.Start}, "")
	expectEqual(t, expect(t, n, 0, ask("board", 2, slot, bob), "invite board 9 bob, invite sync 10 bob").Instructions,
		[]Instruction{
			{Action: Invite, Meeting: "board", Hold: 1, Person: "bob", Time: slot, Displaces: []string{"sync"}},
			{Action: Invite, Meeting: "sync", Hold: 2, Person: "bob", Time: hours(10, 11), MovesFrom: &slot},
		})
	expect(t, n, 0, Accept{1, "bob"}, "")
	expect(t, n, 0, Accept{2, "bob"}, "confirm sync 10 bob, release sync 9 bob, confirm board 9 bob")
}

func TestAWithdrawalLeavesAMeetingShort(t *testing.T) {
	n := office(t, 1)
	slot := hours(9, 10)
	expect(t, n, 0, Existing{ask("board", 1, slot, ann, bob), slot.Start}, "")
	expectEqual(t, expect(t, n, 0, Withdraw{"board", "bob"}, "release board 9 bob"), Outcome{
		Instructions: []Instruction{{Action: Release, Meeting: "board", Person: "bob", Time: slot}},
		Short:        []string{"board"},
	})
	expectEqual(t, len(expect(t, n, 0, Abandon{"board"}, "release board 9 ann").Short), 0)
}

func TestAPriorityChanges(t *testing.T) {
	n := office(t, 1)
	expect(t, n, 0, ask("review", 3, hours(10, 11), bob), "invite review 10 bob")
	expect(t, n, 0, ask("audit", 1, hours(10, 11), bob), "")
	expect(t, n, 0, Reprioritize{"audit", 3}, "")
	expect(t, n, 0, Reprioritize{"audit", math.MaxInt}, "release review 10 bob, invite audit 10 bob")
	expect(t, n, 0, Reprioritize{"audit", math.MinInt}, "release audit 10 bob, invite review 10 bob")

	_, err := n.Report(at(0), Reprioritize{"nothing", 1})
	expectEqual(t, err, ErrUnknownMeeting)
	_, err = n.Report(at(0), Reprioritize{"\xff", 1})
	expectEqual(t, err, ErrInvalidText)
}

func TestAMeetingExpires(t *testing.T) {
	n := office(t, 1)
	expect(t, n, 0, ask("board", 1, hours(0, 5), bob), "")
	expectEqual(t, expect(t, n, 4, Tick{}, "").Expired, []string{"board"})
}

func TestARefusedEventLeavesTheNegotiatorWorking(t *testing.T) {
	n := office(t, 1)
	expect(t, n, 0, ask("board", 1, hours(0, 24), bob), "invite board 9 bob")
	expect(t, n, 0, Accept{1, "bob"}, "confirm board 9 bob")
	for want, event := range map[error]Event{
		ErrInvalidSpan:      Availability{Person: "ann", Protected: []Span{hours(10, 9)}},
		ErrInvalidRequest:   Request{},
		ErrDuplicateMeeting: ask("board", 1, hours(0, 24), ann),
		ErrUnknownMeeting:   Abandon{""},
		ErrNotInvited:       Accept{1, "ann"},
		ErrAlreadyConfirmed: Decline{1, "bob"},
		ErrNotAttending:     Withdraw{"board", "ann"},
		ErrInvalidText:      Abandon{"\xff"},
		ErrTimeOutOfRange:   ask("far", 1, Span{at(0), latest.Add(time.Microsecond)}, ann),
	} {
		if _, err := n.Report(at(0), event); !errors.Is(err, want) {
			t.Errorf("%+v gave %v, not %v", event, err, want)
		}
	}
	expect(t, n, 0, ask("any time", 1, Span{earliest, latest}, bob), "invite any time 10 bob")
}

func TestANegotiationOutlastsARestart(t *testing.T) {
	before := office(t, 1)
	expect(t, before, 0, ask("board", 1, hours(0, 24), ann, bob), "invite board 9 ann, invite board 9 bob")
	expect(t, before, 0, Accept{1, "ann"}, "")
	snapshot, err := before.Snapshot()
	expectEqual(t, err, nil)
	before.Close()

	flipped := slices.Clone(snapshot)
	flipped[len(flipped)/2] ^= 1
	for _, damaged := range [][]byte{nil, snapshot[:len(snapshot)-1], slices.Concat(snapshot, []byte{0}), flipped} {
		_, err = Restore(damaged)
		expectEqual(t, err, ErrInvalidSnapshot)
	}

	after, err := Restore(snapshot)
	expectEqual(t, err, nil)
	defer after.Close()
	clear(snapshot)
	expect(t, after, 0, Accept{1, "bob"}, "confirm board 9 ann, confirm board 9 bob")
}

func TestNewAndClose(t *testing.T) {
	_, err := New(Policy{})
	expectEqual(t, err, ErrInvalidPolicy)

	n := office(t, 1)
	n.Close()
	_, err = n.Report(at(0), Tick{})
	expectEqual(t, err, ErrClosed)
}

func TestAssistantsAtTheSameTimeGetDifferentSlots(t *testing.T) {
	const assistants = 32
	n := office(t, 3)
	var confirmed sync.Map
	var group sync.WaitGroup
	for assistant := range assistants {
		group.Add(1)
		go func() {
			defer group.Done()
			id := fmt.Sprint("meeting ", assistant)
			invited, err := n.Report(at(0), ask(id, 1, hours(0, 14*24), bob))
			if err != nil || len(invited.Instructions) != 3 {
				t.Errorf("%s: %+v, %v", id, invited, err)
				return
			}
			offer := invited.Instructions[assistant%3]
			settled, err := n.Report(at(0), Accept{offer.Hold, "bob"})
			if err != nil || len(settled.Instructions) != 3 || settled.Instructions[0].Action != Confirm {
				t.Errorf("%s: %+v, %v", id, settled, err)
			}
			if other, isTaken := confirmed.LoadOrStore(offer.Time, id); isTaken {
				t.Errorf("%s and %s both have %v", id, other, offer.Time)
			}
		}()
	}
	group.Wait()
}
