import ./times { hours }

test "free spans that touch or overlap count as one, in any order" {
  calendar = Calendar.new([hours(11, 13), hours(9, 10), hours(10, 12), hours(14, 15)], [])
  expect calendar.allows(hours(9, 13))
  expect not calendar.allows(hours(12, 15))
}

test "protected time is refused even where it's free, but the time beside it isn't" {
  calendar = Calendar.new([hours(9, 17)], [hours(12, 13)])
  expect not calendar.allows(hours(11, 14)) and not calendar.allows(hours(12, 13))
  expect calendar.allows(hours(11, 12)) and calendar.allows(hours(13, 14))
}

type Hour = Int where 0 <= it <= 8
type Length = Int where 1 <= it <= 4
data Stretch { start: Hour, length: Length }

fn Stretch.span(self) -> Span { hours(@start, @start + @length) }
fn Stretch.has(self, hour: Int) -> Bool { @start <= hour < @start + @length }

test "a time is allowed if each hour is free and none is protected" (
  free: List<Stretch>,
  protected: List<Stretch>,
  time: Stretch,
) {
  calendar = Calendar.new(free.map(each => each.span()), protected.map(each => each.span()))
  expected = every hour in time.start..time.start + time.length {
    free.any(each => each.has(hour)) and not protected.any(each => each.has(hour))
  }

  expect calendar.allows(time.span()) == expected
}
