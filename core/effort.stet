// Limits each search for room. Work is counted and not timed, so that the same events give the same
// instructions on any machine.

import ./request { Request }

pub type Allowance = Int where 0 <= it <= 1_000_000_000

// A cost of 1 took about a nanosecond where these were measured.
pub table Work | cost: Allowance {
  // Looking at one item of a list.
  glance       | 1
  // Comparing two names, or copying a span.
  comparison   | 4
  // Sorting or merging one span among others.
  sorting      | 20
  // Finding a name in a map.
  lookup       | 60
  // Making a record for one person or meeting.
  record       | 200
  // Starting on one more time. This is high, so that it limits memory too.
  lineup       | 10_000
}

pub type Effort { left: Allowance }

// What one search may spend on each of its jobs.
pub data Budget {
  // Working out who could come at each time.
  times: Effort = Effort.up_to(300_000_000),
  // Going through the choices of people at those times.
  choices: Effort = Effort.up_to(300_000_000),
  // Filling the seats one after another, if there were too many choices.
  settling: Effort = Effort.up_to(50_000_000),
}

// With more seats than this, a search that's long seldom finishes at all, so it settles sooner.
const many_seats = 16

pub fn Budget.new(request: Request) -> Budget {
  if request.required.size <= many_seats { return Budget {} }
  Budget { choices: Effort.up_to(120_000_000) }
}

pub fn Budget.has_run_out(self) -> Bool { @times.is_spent() or @choices.is_spent() }

pub fn Effort.up_to(left: Allowance) -> Effort { Effort { left } }

pub fn Effort.is_spent(self) -> Bool { @left == 0 }

pub fn Effort.spend(edit self, work: Work, count: Size = 1) {
  @left = max(@left - min(count, @left) * work.cost, 0)
}
