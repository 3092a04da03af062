// Lemmas for the search's claims.

part of search

proof fn open_means_free(board: Board, diary: Diary, person: Str, time: Span, id: Str) {
  require diary.lists_all(person, board.meetings, id)
  require if covers(diary.allowed, time) {
    board.calendars.get(person) is some(calendar) and calendar.allows(time)
  }

  claim board.leaves_open(diary, time, id)
    == (covers(diary.allowed, time) and board.is_free(person, time, id))

  a_diary_lists_everything(board, diary, person, id)
}

spec fn Bench.is_open_between(self, start: Moment, end: Moment) -> Bool {
  any candidate in @candidates {
    any span in candidate.open { span.start <= start and end <= span.end }
  }
}

// If every seat can be filled at some time, that's so from the last edge before it.
proof fn last_edge(benches: [Bench], edges: [Moment], time: Span) {
  require benches.size > 0
  require every bench in benches {
    bench.opens_only_at(edges) and bench.is_open_between(time.start, time.end)
  }

  claim any edge in edges {
    edge <= time.start and every bench in benches { bench.is_open_between(edge, time.end) }
  }

  if benches.size > 1 { last_edge(benches[1..], edges, time) }
}

proof fn an_open_time_is_tried(
  board: Board,
  diaries: Map<Str, Diary>,
  meeting: Meeting,
  benches: [Bench],
  edges: [Moment],
  times: [Span],
) {
  require board.are_enough_for(diaries, meeting) and are_benches(benches, diaries, meeting, [])
  require every bench in benches { bench.opens_only_at(edges) }
  require every time in times { board.suits(meeting, time) }
  require board.has_the_first_from_each(times, edges, meeting) and board.has_open_time(meeting)
  claim any first in times { can_seat(benches, first) }

  prove every time: Span {
    if board.suits(meeting, time)
        and not meeting.keeps(time)
        and every seat in meeting.request.required { board.can_fill(meeting, seat, time) } {
      any first in times { can_seat(benches, first) }
    }
  } by {
    last_edge(benches, edges, time)

    prove every first in times {
      if first.has_length()
          and every bench in benches { bench.is_open_between(first.start, first.end) } {
        can_seat(benches, first)
      }
    }
  }
}

proof fn a_seated_time_is_open(
  board: Board,
  diaries: Map<Str, Diary>,
  meeting: Meeting,
  benches: [Bench],
  planned: [Proposal],
  time: Span,
) {
  require are_benches(benches, diaries, meeting, planned)
    and board.suits(meeting, time)
    and can_seat(benches, time)
  require every seat in meeting.request.required { diaries.has(seat.person) }
  claim if board.are_true(diaries, meeting.request.id) { board.has_open_time(meeting) }
}

proof fn a_diary_lists_everything(board: Board, diary: Diary, person: Str, id: Str) {
  require diary.lists_all(person, board.meetings, id)
  claim every other in board.meetings {
    if other.booking is some(slot) and slot.has_guest(person) {
      diary.commitments.has(Commitment { time: slot.time, meeting: other, is_booking: true })
    }
  }

  claim every other in board.meetings {
    every hold in other.holds {
      if other.request.id != id and hold.has_guest(person) {
        diary.commitments.has(Commitment { time: hold.time, meeting: other, is_booking: false })
      }
    }
  }
}

proof fn a_draft_is_sound(board: Board, meeting: Meeting, lineup: Lineup, draft: Draft) {
  require board.is_sound_lineup(meeting, lineup) and lineup.leads_to(draft)
  claim board.is_sound_draft(meeting, draft)
}

spec fn are_within(moments: Set<Moment>, window: Span) -> Bool {
  every moment in moments { window.has(moment) }
}

// How many of the window's moments aren't in the set.
spec fn moments_outside(moments: Set<Moment>, window: Span) -> Int {
  window.end.micros() - window.start.micros() - moments.size
}

proof fn a_window_has_only_so_many_moments(moments: Set<Moment>, window: Span) {
  require are_within(moments, window) and not window.is_backward()
  claim moments_outside(moments, window) >= 0

  pigeonhole_in_range(
    moments.keys(),
    moment => moment.micros(),
    window.start.micros(),
    window.end.micros(),
  )
}

// Everyone who is named by this meeting, or by one that's in someone's way.
spec fn Lineup.names_with(self, stuck: Meeting) -> [Text] {
  claim stuck.request.is_named_in(result)
  claim every clearings in @seats {
    every clearing in clearings {
      every other in clearing.in_the_way { other.request.is_named_in(result) }
    }
  }

  stuck.request.names() + @seats.flat_map(
    clearings => clearings.flat_map(
      clearing => clearing.in_the_way.flat_map(other => other.request.names())
    )
  )
}
