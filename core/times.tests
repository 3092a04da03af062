// Short ways for tests to write and read times.

import ./span { Span }

// Hours count from midnight on Monday 2027-01-11, UTC.
pub fn at(hour: Int) -> Moment { Moment.from_seconds(1_799_625_600) + hour * 1h }

pub fn hours(start: Int, end: Int) -> Span { Span { start: at(start), end: at(end) } }

// The hour at which each other day starts, as in `at(tue + 9)`.
pub const tue = 24
pub const wed = 2 * 24
pub const thu = 3 * 24
pub const fri = 4 * 24
pub const week = 7 * 24

const day_names: List<Text> = ["Mon", "Tue", "Wed", "Thu", "Fri", "Sat", "Sun"]

// Gives "10:30" on that first Monday, and "Tue 9:00" or "next Mon 9:00" on the days after it.
pub fn clock(moment: Moment) -> Text {
  expect moment == moment.round_down(1m) and at(0) <= moment < at(2 * week)
  minutes = (moment - at(0)) / 1m
  day = minutes / (24 * 60)
  time = "{minutes / 60 % 24}:{(minutes % 60).zero_pad(2)}"
  if day == 0 { return time }
  if day < 7 { "{day_names[day]} {time}" } else { "next {day_names[day - 7]} {time}" }
}
