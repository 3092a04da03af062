package negotiator

// #include "library.h"
import "C"

import (
	"time"
	"unicode/utf8"
	"unsafe"
)

type cEvent = C.negotiator_Event

var problems = map[C.negotiator_Problem]error{
	C.negotiator_Problem_invalid_policy:    ErrInvalidPolicy,
	C.negotiator_Problem_invalid_span:      ErrInvalidSpan,
	C.negotiator_Problem_invalid_request:   ErrInvalidRequest,
	C.negotiator_Problem_duplicate_meeting: ErrDuplicateMeeting,
	C.negotiator_Problem_unknown_meeting:   ErrUnknownMeeting,
	C.negotiator_Problem_not_invited:       ErrNotInvited,
	C.negotiator_Problem_already_confirmed: ErrAlreadyConfirmed,
	C.negotiator_Problem_not_attending:     ErrNotAttending,
	C.negotiator_Problem_invalid_snapshot:  ErrInvalidSnapshot,
}

var actions = map[C.negotiator_Action]Action{
	C.negotiator_Action_invite:  Invite,
	C.negotiator_Action_remind:  Remind,
	C.negotiator_Action_confirm: Confirm,
	C.negotiator_Action_release: Release,
}

// member views a C union, which cgo shows as bytes, as one of its members.
func member[T, Union any](union *Union) *T { return (*T)(unsafe.Pointer(union)) }

func allocate(count int, size uintptr) unsafe.Pointer {
	block := C.calloc(C.size_t(max(count, 1)), C.size_t(size))
	if block == nil {
		panic("negotiator: out of memory")
	}
	return block
}

// encoder copies arguments into C's memory. It refuses the values that C's types allow and the
// library's don't, since passing one would stop the call and lose the Negotiator.
type encoder struct {
	blocks []unsafe.Pointer
	err    error
}

func (e *encoder) free() {
	for _, block := range e.blocks {
		C.free(block)
	}
}

func makeArray[T any](e *encoder, count int) []T {
	block := allocate(count, unsafe.Sizeof(*new(T)))
	e.blocks = append(e.blocks, block)
	return unsafe.Slice((*T)(block), count)
}

func encodeList[From, To any](e *encoder, items []From, encode func(From) To) (*To, C.size_t) {
	array := makeArray[To](e, len(items))
	for i, item := range items {
		array[i] = encode(item)
	}
	return unsafe.SliceData(array), C.size_t(len(items))
}

func (e *encoder) text(s string) C.negotiator_Text {
	if !utf8.ValidString(s) {
		e.err = ErrInvalidText
	}
	array := makeArray[byte](e, len(s))
	copy(array, s)
	return C.negotiator_Text{data: (*C.char)(unsafe.Pointer(unsafe.SliceData(array))), size: C.size_t(len(s))}
}

var earliest, latest = time.UnixMicro(-1 << 59), time.UnixMicro(1 << 59)

func (e *encoder) moment(t time.Time) C.negotiator_Moment {
	if t.Before(earliest) || t.After(latest) {
		e.err = ErrTimeOutOfRange
	}
	return C.negotiator_Moment(t.UnixMicro())
}

func (e *encoder) span(s Span) C.negotiator_Span {
	return C.negotiator_Span{start: e.moment(s.Start), end: e.moment(s.End)}
}

func (e *encoder) spans(spans []Span) (list C.negotiator_SpanList) {
	list.data, list.size = encodeList(e, spans, e.span)
	return list
}

func (e *encoder) seat(s Seat) C.negotiator_Seat {
	seat := C.negotiator_Seat{person: e.text(s.Person)}
	seat.delegates.data, seat.delegates.size = encodeList(e, s.Delegates, e.text)
	return seat
}

func (e *encoder) request(r Request) C.negotiator_Request {
	request := C.negotiator_Request{
		id:       e.text(r.ID),
		priority: C.int64_t(r.Priority),
		length:   encodeDuration(r.Length),
		window:   e.span(r.Window),
	}
	request.required.data, request.required.size = encodeList(e, r.Required, e.seat)
	return request
}

func encodeDuration(d time.Duration) C.negotiator_Duration {
	return C.negotiator_Duration(d.Microseconds())
}

func encodePolicy(p Policy) C.negotiator_Policy {
	return C.negotiator_Policy{
		max_holds:     C.int64_t(p.MaxHolds),
		step:          encodeDuration(p.Step),
		notice:        encodeDuration(p.Notice),
		patience:      encodeDuration(p.Patience),
		max_reminders: C.int64_t(p.MaxReminders),
	}
}

func newEvent[T any](kind C.uint8_t, value T) cEvent {
	event := cEvent{kind: kind}
	*member[T](&event.anon0) = value
	return event
}

func (a Availability) encode(e *encoder) cEvent {
	return newEvent(C.negotiator_Event_availability, C.negotiator_Availability{
		person:     e.text(a.Person),
		free:       e.spans(a.Free),
		protected_: e.spans(a.Protected),
	})
}

func (r Request) encode(e *encoder) cEvent { return newEvent(C.negotiator_Event_request, e.request(r)) }
func (a Accept) encode(e *encoder) cEvent  { return e.reply(a, C.negotiator_Answer_accept) }
func (d Decline) encode(e *encoder) cEvent { return e.reply(Accept(d), C.negotiator_Answer_decline) }
func (a Abandon) encode(e *encoder) cEvent {
	return newEvent(C.negotiator_Event_abandon, e.text(a.Meeting))
}
func (Tick) encode(*encoder) cEvent { return cEvent{kind: C.negotiator_Event_tick} }

func (x Existing) encode(e *encoder) cEvent {
	existing := C.negotiator_Existing{request: e.request(x.Request), start: e.moment(x.Start)}
	return newEvent(C.negotiator_Event_existing, existing)
}

func (w Withdraw) encode(e *encoder) cEvent {
	withdrawal := C.negotiator_Withdrawal{meeting: e.text(w.Meeting), person: e.text(w.Person)}
	return newEvent(C.negotiator_Event_withdraw, withdrawal)
}

func (r Reprioritize) encode(e *encoder) cEvent {
	change := C.negotiator_PriorityChange{meeting: e.text(r.Meeting), priority: C.int64_t(r.Priority)}
	return newEvent(C.negotiator_Event_reprioritize, change)
}

func (e *encoder) reply(to Accept, answer C.negotiator_Answer) cEvent {
	reply := C.negotiator_Reply{hold: C.int64_t(to.Hold), person: e.text(to.Person), answer: answer}
	return newEvent(C.negotiator_Event_reply, reply)
}

func decodeList[From, To any](data *From, size C.size_t, decode func(From) To) (list []To) {
	for _, item := range unsafe.Slice(data, size) {
		list = append(list, decode(item))
	}
	return list
}

func decodeText(t C.negotiator_Text) string {
	return string(unsafe.Slice((*byte)(unsafe.Pointer(t.data)), t.size))
}

func decodeSpan(s C.negotiator_Span) Span {
	return Span{time.UnixMicro(int64(s.start)).UTC(), time.UnixMicro(int64(s.end)).UTC()}
}

func decodeInstruction(i C.negotiator_Instruction) Instruction {
	instruction := Instruction{
		Action:    actions[i.action],
		Meeting:   decodeText(i.meeting),
		Hold:      int64(i.hold),
		Person:    decodeText(i.person),
		Time:      decodeSpan(i.time),
		Displaces: decodeList(i.displaces.data, i.displaces.size, decodeText),
	}
	if i.moves_from.is_some {
		slot := decodeSpan(i.moves_from.value)
		instruction.MovesFrom = &slot
	}
	return instruction
}

func decodeOutcome(o *C.negotiator_Outcome) Outcome {
	return Outcome{
		Instructions: decodeList(o.instructions.data, o.instructions.size, decodeInstruction),
		Expired:      decodeList(o.expired.data, o.expired.size, decodeText),
		Short:        decodeList(o.short_.data, o.short_.size, decodeText),
	}
}
