// Works out why a meeting was stuck, so that the search doesn't meet the same failure again with
// every choice for the other seats. New times are picked greedily, so one more meeting in the way
// can turn a failure into a success. Each rule here has to hold in spite of that.

part of search

// The moments at which each meeting could start, if nothing else moved. It's filled in as needed.
type Starts = Map<Text, List<Span>>

// A short meeting that displaces others would lose that hold, and may pick what's left of its time.
fn Board.starts_for(
  self,
  diaries: Map<Str, Diary>,
  meeting: Meeting,
  edit effort: Effort,
) -> List<Span> {
  if not meeting.is_displacing() { return @starts_by(diaries, meeting, edit effort) }
  spend_on_diaries(edit effort, diaries)
  @starts_by(@own_diaries(meeting), meeting, edit effort)
}

fn Board.starts_by(
  self,
  diaries: Map<Str, Diary>,
  meeting: Meeting,
  edit effort: Effort,
) -> List<Span> {
  benches = benches_for(diaries, meeting, []) else return []
  spend_on_benches(edit effort, benches, meeting.refusals.size)
  request = meeting.request
  var starts = request.starts_in([@time_left(meeting)])
  for bench in benches {
    open = bench.candidates.flat_map(candidate => request.starts_in(candidate.open))
    starts = without(starts, without(starts, open))
  }

  starts.filter(span => span.start.round_up(@policy.step) < span.end)
}

// Returns each choice of one person whose own meetings can't all find new times.
fn Board.overbooked_picks(self, lineup: Lineup, starts: Starts, edit effort: Effort) -> List<Pick> {
  var picks = List<Pick>()
  for seat, clearings in lineup.seats {
    for choice, clearing in clearings {
      ids = @too_many(clearing.person, clearing.in_the_way, lineup.time, starts, edit effort)
      if not ids.is_empty() { picks.push(Pick { seat, choice }) }
    }
  }

  picks
}

// Returns those of the picks that leave some meeting stuck, whoever has the other seats.
fn Board.dead_end(
  self,
  lineup: Lineup,
  choices: [Size],
  draft: Draft,
  stuck: Meeting,
  starts: Starts,
  edit effort: Effort,
) -> List<Pick> {
  var picks = List<Pick>()
  for seat, choice in choices { picks.push(Pick { seat, choice }) }

  for seat in stuck.request.required {
    ids = @too_many(seat.person, draft.in_the_way, none, starts, edit effort)
    if ids.is_empty() { continue }
    return picks.filter(pick => {
      lineup.clearing(pick.seat, pick.choice).in_the_way.any(other => ids.has(other.request.id))
    })
  }

  linked = lineup.seats_linked_to(stuck)
  picks.filter(pick => linked.has(pick.seat))
}

// Returns the ids of some of these meetings that together need more of this person's time than is
// open to them, in whatever order they pick. It's empty if none were found.
fn Board.too_many(
  self,
  person: Str,
  meetings: [read Meeting],
  busy: Span?,
  starts: Starts,
  edit effort: Effort,
) -> List<Text> {
  var needs = List<Need>()
  for meeting in meetings {
    request = meeting.request
    if meeting.has_new_time() or not request.cannot_do_without(person) { continue }
    var left = starts.get(request.id) else panic("a lineup's meetings have been looked at")
    effort.spend(:record)
    effort.spend(:comparison, left.size)
    if busy is some(time) {
      left = without(left, [Span { start: time.start - request.length + 1us, end: time.end }])
    }

    room = left.filter_map(span => {
      start = span.start.round_up(@policy.step)
      if start < span.end { Span { start, end: span.end - 1us + request.length } } else { none }
    })

    needs.push(Need { request, room })
  }

  // Time is counted in whole lengths of the shortest meeting, and the most cramped go first.
  shortest = needs.map(need => need.request.length).min() else return []
  unit = Length.of(shortest) else panic("a request was checked when it was reported")
  var ids = List<Text>(), room = List<Span>(), needed = 0s
  for need in needs.sorted_by(need => total(need.room, unit)) {
    ids.push(need.request.id)
    room = merged(room + need.room)
    effort.spend(:sorting, room.size)
    needed += need.request.length.round_down(unit)
    if needed > total(room, unit) { return ids }
  }

  []
}

// A meeting that has to move, and all the time that it could use.
data Need { request: read Request, room: List<Span> }

type Length = Duration where it > 0s

fn total(spans: [Span], unit: Length) -> Duration {
  var sum = 0s
  for span in spans { sum += (span.end - span.start).round_down(unit) }

  sum
}

// A meeting's new time depends only on its people, and on the meetings that share one of them and
// pick before it. Returns the seats that have any say in those.
fn Lineup.seats_linked_to(self, stuck: Meeting) -> List<Size> {
  var people = Set<Text>(), seats = List<Size>(), known = 0
  stuck.request.add_people_to(edit people)
  spec names = @names_with(stuck)
  while known != people.size and seats.size < @seats.size {
    invariant known <= people.size and every person in people { names.has(person) }
    decreases names.size - known

    proof pigeonhole(people.keys(), person => person, names)
    known = people.size
    for seat, clearings in @seats {
      for clearing in clearings {
        if people.has(clearing.person) { seats.push_unique(seat) }
        for other in clearing.in_the_way {
          if other.request.window.end <= stuck.request.window.end
              and other.request.names_any(people) {
            other.request.add_people_to(edit people)
            seats.push_unique(seat)
          }
        }
      }
    }
  }

  seats
}
