// Short ways for tests to write times.

import ./span { Span }

// Hours count from midnight on Monday 2027-01-11, UTC.
pub fn at(hour: Int) -> Moment { Moment.from_seconds(1_799_625_600) + hour * 1h }

pub fn hours(start: Int, end: Int) -> Span { Span { start: at(start), end: at(end) } }
