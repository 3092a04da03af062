// Says which calendar time a search could use. Its diaries have nothing else, so the rest can't use
// up its effort, and change its answer that way.

part of search

// Some spans for each person, in any order.
type Scope = Map<Text, List<Span>>

// This time, for each of the request's people.
fn scope_at(request: Request, span: Span) -> Scope {
  claim is_in_scope(result, request, span)

  var scope = Scope()
  widen(edit scope, request, span)
  scope
}

fn widen(edit scope: Scope, request: Request, span: Span) {
  claim is_in_scope(scope, request, span)

  people = request.required.flat_map(seat => seat.people())
  for done, person in people {
    invariant every each in people[..done] { scope.get(each) is some(spans) and spans.has(span) }

    scope.get_or_insert(person, []).push(span)
  }
}

// The part of the meeting's window that gives notice.
fn Board.time_left(self, meeting: Meeting) -> Span {
  window = meeting.request.window
  Span { start: max(@soonest(), window.start), end: window.end }
}

// These are enough to find the meeting an open time.
fn Board.own_diaries(self, meeting: Meeting) -> Map<Str, Diary> {
  claim @are_enough_for(result, meeting)

  @diaries(meeting, scope_at(meeting.request, @time_left(meeting)))
}

// These also serve for each meeting that it might move.
fn Board.diaries_for_room(self, meeting: Meeting) -> Map<Str, Diary> {
  claim @are_true(result, meeting.request.id)

  var scope = scope_at(meeting.request, @time_left(meeting))
  for other in @meetings {
    if meeting.might_displace(other) { widen(edit scope, other.request, @time_left(other)) }
  }

  @diaries(meeting, scope)
}
