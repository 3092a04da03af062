// What the service has said about one person's time.

import bytes { Bytes }
import ./span { Span, clipped, covers, merged, without }

pub type Calendar { pub readonly free: List<Span>, pub readonly protected: List<Span> }
pub Calendar is Bytes

// The spans may be in any order, and may overlap. Free spans that touch count as one.
pub fn Calendar.new(free: [Span], protected: [Span]) -> Calendar {
  claim result.protected == protected

  Calendar { free: merged(free), protected }
}

// Whether the person may be offered this time. Protected time wins over free time.
pub fn Calendar.allows(self, time: Span) -> Bool {
  claim if result { not @protects(time) }

  @free.any(span => span.contains(time)) and not @protected.any(span => span.overlaps(time))
}

// Returns the time that the person may be offered within these spans, which may be in any order.
pub fn Calendar.allowed_within(self, spans: [Span]) -> List<Span> {
  claim every time: Span {
    if time.has_length() and (covers(result, time) or covers(spans, time)) {
      covers(result, time) == @allows(time)
    }
  }

  runs = merged(spans.filter(span => span.start < span.end))
  without(clipped(@free, runs), clipped(@protected, runs))
}

// Whether any part of this time is protected.
pub spec fn Calendar.protects(self, time: Span) -> Bool {
  any span in @protected { max(span.start, time.start) < min(span.end, time.end) }
}

// Whether this person's calendar is known, and protects no part of this time.
pub spec fn is_unprotected(calendars: Map<Text, Calendar>, person: Str, time: Span) -> Bool {
  opaque
  calendars.get(person) is some(calendar) and not calendar.protects(time)
}
