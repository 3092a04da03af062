// Limits the search for room, for a request that's too large to be sure of the best choice.

import ./request { Request }

const most_exact_seats = 12
const most_exact_delegates = 2

// Weighing one seat once costs 1, and this much takes about a fifth of a second. It's counted and
// not timed, so that the same events always give the same instructions.
const allowance = 10_000_000
const cost_of_a_move = 300

pub type Effort { is_limited: Bool, spent: Size = 0 }

pub fn Effort.new(request: Request) -> Effort {
  Effort {
    is_limited: request.required.size > most_exact_seats
      or request.required.any(seat => seat.delegates.size > most_exact_delegates),
  }
}

pub fn Effort.is_spent(self) -> Bool { @is_limited and @spent >= allowance }

pub fn Effort.spend_on_seats(edit self, count: Size) { @spent += count }

pub fn Effort.spend_on_moves(edit self, count: Size) {
  for _ in 0..count { @spent += cost_of_a_move }
}
