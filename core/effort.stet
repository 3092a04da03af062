// Limits the search for room, for a request that's too large to be sure of the best choice.

import ./request { Request }

const most_exact_seats = 12
const most_exact_delegates = 2

// Weighing one seat once costs 1, and this much takes about a fifth of a second. It's counted and
// not timed, so that the same events always give the same instructions.
const allowance = 10_000_000
const cost_of_a_move = 300

pub type Allowance = Int where 0 <= it <= allowance

// What's left is none if there's no limit.
pub type Effort { left: Allowance? }

pub fn Effort.new(request: Request) -> Effort {
  is_large = request.required.size > most_exact_seats
    or request.required.any(seat => seat.delegates.size > most_exact_delegates)
  if is_large { Effort.up_to(allowance) } else { Effort { left: none } }
}

pub fn Effort.up_to(left: Allowance) -> Effort { Effort { left } }

pub fn Effort.is_spent(self) -> Bool { @left == 0 }

pub fn Effort.spend_on_seats(edit self, count: Size) {
  if @left is some(left) { @left = max(left - count, 0) }
}

pub fn Effort.spend_on_moves(edit self, count: Size) {
  if @left is some(left) { @left = max(left - min(count, left) * cost_of_a_move, 0) }
}
