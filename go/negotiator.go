// Package negotiator pursues a meeting time across busy calendars. The service reports each event
// with the time, and carries out the instructions that come back.
package negotiator

// #cgo LDFLAGS: ${SRCDIR}/lib/libnegotiator.a
// #include "library.h"
import "C"

import (
	"bytes"
	_ "embed"
	"fmt"
	"runtime"
	"sync"
	"time"
	"unsafe"
)

// Go's cache doesn't look at an archive in LDFLAGS, so this makes it notice each new build.
//
//go:embed lib/libnegotiator.a
var _ string

// Negotiator holds every negotiation that shares a set of calendars. Goroutines may share one, but
// outcomes have to be carried out in the order that they were produced. Close it when you're done.
type Negotiator struct {
	mutex sync.Mutex
	// The library keeps pointers to its heap, so that has to be in C's memory. It's nil once closed.
	heap  *C.negotiator_Heap
	state C.negotiator_Negotiator
}

// New returns a Negotiator that knows of no calendars or meetings.
func New(policy Policy) (*Negotiator, error) {
	input := encodePolicy(policy)
	return open(func(heap *C.negotiator_Heap, result *C.negotiator_NegotiatorOrProblem) status {
		return C.negotiator_try_Negotiator_new(heap, &input, result)
	})
}

// Restore returns the Negotiator that a Snapshot was taken of, with its Policy. It refuses a
// damaged one with ErrInvalidSnapshot.
func Restore(snapshot []byte) (*Negotiator, error) {
	input := C.negotiator_Bytes{data: (*C.uint8_t)(unsafe.SliceData(snapshot)), size: C.size_t(len(snapshot))}
	return open(func(heap *C.negotiator_Heap, result *C.negotiator_NegotiatorOrProblem) status {
		return C.negotiator_try_Negotiator_restore(heap, input, result)
	})
}

func open(build func(*C.negotiator_Heap, *C.negotiator_NegotiatorOrProblem) status) (*Negotiator, error) {
	n := &Negotiator{heap: (*C.negotiator_Heap)(allocate(1, C.sizeof_negotiator_Heap))}
	var result C.negotiator_NegotiatorOrProblem
	if err := n.call(func() status { return build(n.heap, &result) }); err != nil {
		return nil, err
	}
	if result.kind != C.negotiator_NegotiatorOrProblem_ok {
		n.Close()
		return nil, problems[*member[C.negotiator_Problem](&result.anon0)]
	}
	n.state = *member[C.negotiator_Negotiator](&result.anon0)
	return n, nil
}

// Report takes in one event, and does all that's due at the time now.
func (n *Negotiator) Report(now time.Time, event Event) (Outcome, error) {
	var e encoder
	defer e.free()
	moment, input := e.moment(now), event.encode(&e)
	if e.err != nil {
		return Outcome{}, e.err
	}

	n.mutex.Lock()
	defer n.mutex.Unlock()
	var result C.negotiator_OutcomeOrProblem
	err := n.call(func() status {
		return C.negotiator_try_Negotiator_report(n.heap, &n.state, moment, &input, &result)
	})
	if err != nil {
		return Outcome{}, err
	}
	if result.kind != C.negotiator_OutcomeOrProblem_ok {
		return Outcome{}, problems[*member[C.negotiator_Problem](&result.anon0)]
	}
	output := member[C.negotiator_Outcome](&result.anon0)
	outcome := decodeOutcome(output)
	return outcome, n.call(func() status { return C.negotiator_try_drop_Outcome(n.heap, output) })
}

// Snapshot returns all of the Negotiator's state. Store it in the same transaction as the last
// Outcome's instructions, since a restored Negotiator takes those as carried out.
func (n *Negotiator) Snapshot() ([]byte, error) {
	n.mutex.Lock()
	defer n.mutex.Unlock()
	var list C.negotiator_U8List
	if err := n.call(func() status { return C.negotiator_try_Negotiator_snapshot(n.heap, &n.state, &list) }); err != nil {
		return nil, err
	}
	snapshot := bytes.Clone(unsafe.Slice((*byte)(list.data), list.size))
	return snapshot, n.call(func() status { return C.negotiator_try_drop_U8List(n.heap, &list) })
}

// Close frees the Negotiator's memory. It releases no holds, and may be called twice.
func (n *Negotiator) Close() {
	n.mutex.Lock()
	defer n.mutex.Unlock()
	n.freeHeap()
}

func (n *Negotiator) freeHeap() {
	if n.heap != nil {
		C.negotiator_free_heap(n.heap)
		C.free(unsafe.Pointer(n.heap))
		n.heap = nil
	}
}

type status = C.negotiator_TryStatus

// call makes one call of the library. Its caller has to have n to itself.
func (n *Negotiator) call(try func() status) error {
	if n.heap == nil {
		return ErrClosed
	}

	// Why a call stopped belongs to the thread, so stay on one.
	runtime.LockOSThread()
	defer runtime.UnlockOSThread()
	if try() == C.negotiator_RETURNED {
		return nil
	}
	defer n.freeHeap()
	return fmt.Errorf("%w: %s", ErrStopped, C.GoString(C.negotiator_stopped()))
}
