package negotiator

import (
	"testing"
	"time"
)

// These helpers time calls, for all the tests of speed.

// promptly reports an event, and fails if the call stalls.
func promptly(t *testing.T, n *Negotiator, event Event) []Instruction {
	t.Helper()
	began := time.Now()
	outcome, err := n.Report(at(0), event)
	took := time.Since(began)
	if err != nil {
		t.Fatal(event, err)
	}
	if took > 50*time.Millisecond {
		t.Logf("%T: %v", event, took)
	}

	// This leaves room for a slow, busy machine.
	if took > 3*time.Second {
		t.Fatalf("the %T took %v", event, took)
	}
	return outcome.Instructions
}

func clone(t *testing.T, n *Negotiator) *Negotiator {
	snapshot, err := n.Snapshot()
	if err != nil {
		t.Fatal(err)
	}
	restored, err := Restore(snapshot)
	if err != nil {
		t.Fatal(err)
	}
	t.Cleanup(restored.Close)
	return restored
}

// timed reports the event to a copy of n.
func timed(t *testing.T, n *Negotiator, event Event) ([]Instruction, time.Duration) {
	n = clone(t, n)
	began := time.Now()
	outcome, err := n.Report(at(0), event)
	if err != nil {
		t.Fatal(event, err)
	}
	return outcome.Instructions, time.Since(began)
}

// expectWithinLimit measures up to three times, since a busy machine may spoil one measurement.
func expectWithinLimit(t *testing.T, measure func() (took, limit time.Duration)) {
	t.Helper()
	for range 3 {
		took, limit := measure()
		t.Log("took", took, "of", limit)
		if took <= limit {
			return
		}
	}
	t.Fatal("the call took too long")
}
