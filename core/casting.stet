// Goes through the ways to fill a meeting's seats at one time, and skips all those that can't beat
// the best so far. It doesn't know whether the meetings in their way can move, so its caller
// checks.

import ./digits { an_earlier_digit_falls, are_digits, value_of }
import ./effort { Effort }
import ./meeting { Meeting }

// The priority that a hold counts as. It's wide, so that `no_hold` is below every priority.
pub type Weight = i128
pub const no_hold: Weight = i128.min_value()

// What would have to give way for one person to attend.
pub data Clearing {
  person: Str,
  is_delegate: Bool,
  in_the_way: List<read Meeting> = [],
  top_taken: Weight = no_hold,
}

// How much a choice of time and people disturbs. Lower is better, and the fields count in order.
pub data Rank {
  moved: Int,
  // The priority of the most important meeting that's moved.
  top_priority: Int,
  // The weight of the most important hold that's taken.
  top_taken: Weight,
  delegate_count: Int,
  start: Moment,
  // For each seat, the position of its person among those who could attend.
  picks: List<Size>,
}

pub Rank is Ordered

// One seat's person, by their position among those who could attend.
pub data Pick { seat: Size, choice: Size }

pub fn top_priority(meetings: [read Meeting]) -> Int {
  var top = Int.min_value()
  for meeting in meetings { top = max(top, meeting.request.priority) }

  top
}

// A meeting that's in someone's way.
data Obstacle {
  // How many of the filled seats need it to move.
  needed_by: Int = 0,
  // How many of the empty seats might need that.
  wanted_by: Int = 0,
  // What it would cost each of those. It's kept so that the inner loop only has to add.
  share: F64 = 0.0,
}

fn Obstacle.update_share(edit self) {
  @share = if @needed_by == 0 { 1.0 / F64(@wanted_by) } else { 0.0 }
}

// A clearing, with its meetings as positions among the obstacles.
data Choice {
  is_delegate: Bool,
  top_priority: Int,
  top_taken: Weight,
  obstacles: List<Size>,
  share: F64 = 0.0,
  is_ruled_out: Bool = false,
}

data Role {
  choices: List<Choice>,
  // Those of all its choices, once each.
  obstacles: List<Size>,
  pick: Size? = none,
  least_share: F64 = 0.0,
  // How many dead ends this seat has a part in.
  dead_ends: Int = 0,
}

pub type Casting {
  start: Moment,
  roles: List<Role>,
  obstacles: List<Obstacle>,
  // How many choices there are, plus the obstacles of each.
  pub readonly size: Size = 0,
  // The seats that are filled, in the order that they were.
  filled: List<Size> = [],
  moved: Int = 0,
  dead_ends: List<List<Pick>> = [],
  // How many meetings this round's picks move.
  quota: Size = 0,
  is_round_over: Bool = true,
  // Whether the round skipped anything for moving too many meetings.
  pub readonly might_move_more: Bool = false,
}
  claim every seat in @filled { seat < @roles.size and @roles[seat].pick is not none }
  claim @filled.all_distinct(seat => seat)

// Each step of a round fills one more seat, or moves a filled seat on to a later choice. Either
// makes this number fall.
pub spec fn Casting.steps_left(self) -> Int {
  claim result >= 0

  if @is_round_over { 0 } else { 1 + value_of(@digits()) }
}

spec fn Casting.digits(self) -> [Int] {
  claim are_digits(result) and result.size == @roles.size
  claim every depth, digit in result { digit == @digit(depth) }

  range_list(0, @roles.size).map(depth => @digit(depth))
}

spec fn Casting.digit(self, depth: Int) -> Int {
  if @filled.get(depth) is some(seat) and @roles.get(seat)?.pick is some(pick) {
    (1 << 56) - pick
  } else {
    (1 << 56) + 1
  }
}

spec fn Casting.has_the_picks_of(self, was: Casting) -> Bool {
  @filled == was.filled
    and @is_round_over == was.is_round_over
    and @roles.size == was.roles.size
    and every seat, role in @roles { role.pick == was.roles[seat].pick }
}

proof fn a_step_is_taken(after: Casting, before: Casting, depth: Int) {
  require after.roles.size == before.roles.size and not before.is_round_over
  require 0 <= depth < after.filled.size and after.digit(depth) < before.digit(depth)
  require every earlier in 0..depth { after.digit(earlier) == before.digit(earlier) }
  claim after.steps_left() < before.steps_left()

  pigeonhole_in_range(after.filled, seat => seat, 0, after.roles.size)
  an_earlier_digit_falls(after.digits(), before.digits(), depth)
}

proof fn no_step_is_taken(after: Casting, before: Casting) {
  require after.has_the_picks_of(before)
  claim after.steps_left() == before.steps_left()
}

// Shares are fractions, so comparing their sum with a count has to allow for rounding.
const rounding = 1e-6

// A longer one skips too little to be worth looking for at every step. This only affects speed.
const longest_dead_end = 6

// Each seat has to have someone who could attend.
pub fn Casting.new(start: Moment, seats: [List<Clearing>]) -> Casting {
  var casting = Casting { start, roles: [], obstacles: [] }, numbers = Map<Str, Size>()
  for clearings in seats {
    var role = Role { choices: [], obstacles: [] }
    for clearing in clearings {
      var obstacles = List<Size>()
      for meeting in clearing.in_the_way {
        number = numbers.get_or_insert(meeting.request.id, casting.obstacles.size)
        if number == casting.obstacles.size { casting.obstacles.push(Obstacle {}) }
        casting.size += 1
        obstacles.push(number)
        role.obstacles.push_unique(number)
      }

      casting.size += 1
      role.choices.push(Choice {
        is_delegate: clearing.is_delegate,
        top_priority: top_priority(clearing.in_the_way),
        top_taken: clearing.top_taken,
        obstacles,
      })
    }

    for number in role.obstacles { obstacle(edit casting.obstacles, number).wanted_by += 1 }
    casting.roles.push(role)
  }

  for edit each in casting.obstacles { each.update_share() }
  casting
}

// Starts on the ways that move exactly this many meetings. The last round has to be over.
pub fn Casting.start_round(edit self, quota: Size) {
  @quota = quota
  @is_round_over = false
  @might_move_more = false
}

// Returns the round's next picks that rank better than `best`, which comes from the same round.
pub fn Casting.next(edit self, best: read Rank?, edit effort: Effort) -> List<Size>? {
  claim if result is not none { @steps_left() < (old self).steps_left() }

  while not @is_round_over and not effort.is_spent() {
    invariant @steps_left() <= (old self).steps_left()
    decreases @steps_left()

    effort.spend(:glance, @size)
    effort.spend(:comparison, @dead_ends.size)
    least_moved = @share_out()
    spare = F64(@quota) - least_moved + rounding
    if not least_moved.is_finite() or @is_in_dead_end() {
      @try_another()
    } else if spare < 0.0 {
      spec before = self
      @might_move_more = true
      proof no_step_is_taken(self, before)
      @try_another()
    } else if best is some(rank) and not @might_beat(rank, spare) {
      @try_another()
    } else if @hardest_seat() is some(seat) {
      @fill(seat)
    } else {
      picks = @roles.filter_map(role => role.pick)
      is_new = @moved == @quota
      @try_another()
      if is_new { return picks }
    }
  }

  none
}

// Skips every way to fill the seats that has all of these picks, from now on.
pub fn Casting.rule_out(edit self, picks: [Pick]) {
  claim @steps_left() == (old self).steps_left()

  dead_end = picks.filter(pick => role_at(@roles, pick.seat).choices.size > 1)
  if dead_end.size > longest_dead_end { return }
  for pick in dead_end {
    edit role = role_at(edit @roles, pick.seat)
    role.dead_ends += 1
    if dead_end.size == 1 and edit role.choices.get(pick.choice) is some(choice) {
      choice.is_ruled_out = true
    }
  }

  @dead_ends.push(dead_end)
}

fn Casting.is_in_dead_end(self) -> Bool {
  @dead_ends.any(picks => picks.all(pick => role_at(@roles, pick.seat).pick == pick.choice))
}

// Returns a lower bound on how many meetings move. Each one that doesn't move yet is split evenly
// among the empty seats that might need it, and each of those seats pays at least its least share.
// It's infinite if a seat has nobody left.
fn Casting.share_out(edit self) -> F64 {
  claim @steps_left() == (old self).steps_left() and @is_round_over == old @is_round_over

  var total = F64(@moved)
  for edit role in @roles {
    if role.pick is not none { continue }
    role.least_share = F64.infinity()
    for edit choice in role.choices {
      choice.share = if choice.is_ruled_out { F64.infinity() } else { 0.0 }
      for number in choice.obstacles { choice.share += obstacle(@obstacles, number).share }

      if choice.share < role.least_share { role.least_share = choice.share }
    }

    total += role.least_share
  }

  total
}

// Whether some way to fill the empty seats might rank better, if each had the best that it could
// still have. `spare` is how far the shares may rise. With no seat empty, this is exact.
fn Casting.might_beat(self, best: Rank, spare: F64) -> Bool {
  var hope = Rank {
    moved: @quota,
    top_priority: Int.min_value(),
    top_taken: no_hold,
    delegate_count: 0,
    start: @start,
    picks: [],
  }

  for role in @roles {
    var lowest = Int.max_value(), lightest = i128.max_value(), first: Size? = none
    for at, choice in role.choices {
      is_left = if role.pick is some(pick) {
        at == pick
      } else {
        choice.share - role.least_share <= spare
      }

      if not is_left or choice.top_priority > best.top_priority { continue }
      lowest = min(lowest, choice.top_priority)

      // A choice that takes a weightier hold can only win by what it moves.
      if choice.top_taken > best.top_taken { continue }
      lightest = min(lightest, choice.top_taken)
      if first is none {
        first = at
        if choice.is_delegate { hope.delegate_count += 1 }
      }
    }

    if lowest > best.top_priority { return false }
    hope.top_priority = max(hope.top_priority, lowest)
    hope.top_taken = max(hope.top_taken, lightest)
    if first is some(pick) { hope.picks.push(pick) }
  }

  hope < best
}

// Any order finds the same best, but this one rules out the most, soonest.
fn Casting.hardest_seat(self) -> Size? {
  claim if result is some(seat) { seat < @roles.size and @roles[seat].pick is none }

  var hardest: Size? = none, most = (false, 0, -1.0)
  for seat, role in @roles {
    hardness = (role.choices.size == 1, role.dead_ends, role.least_share)
    if role.pick is none and hardness > most {
      hardest = seat
      most = hardness
    }
  }

  hardest
}

fn Casting.fill(edit self, seat: Size) {
  proved require not @is_round_over and seat < @roles.size and @roles[seat].pick is none
  claim @steps_left() < (old self).steps_left()

  @set_pick(seat, 0)
  @filled.push(seat)
  proof a_step_is_taken(self, old self, old @filled.size)
}

// Gives the last seat that has another choice to that person, and empties those filled after it.
fn Casting.try_another(edit self) {
  proved require not @is_round_over
  claim @steps_left() < (old self).steps_left()

  while @filled.last() is some(seat) {
    invariant every each in @filled { @roles[each].pick == old @roles[each].pick }

    role = role_at(@roles, seat)
    if role.pick is some(pick) and pick + 1 < role.choices.size {
      @set_pick(seat, pick + 1)
      proof a_step_is_taken(self, old self, @filled.size - 1)
      return
    }

    _ = @filled.pop()
    @set_pick(seat, none)
  }

  @is_round_over = true
}

fn Casting.set_pick(edit self, seat: Size, pick: Size?) {
  proved require pick is not none or not @filled.has(seat)
  claim @filled == old @filled
    and @is_round_over == old @is_round_over
    and @roles.size == old @roles.size
  claim every at, role in @roles {
    role.pick == if at == seat { pick } else { old @roles[at].pick }
  }

  edit role = role_at(edit @roles, seat)
  if (role.pick is none) != (pick is none) {
    for number in role.obstacles {
      edit each = obstacle(edit @obstacles, number)
      if pick is none { each.wanted_by += 1 } else { each.wanted_by -= 1 }
    }
  }

  for at, choice in role.choices {
    if role.pick == at {
      for number in choice.obstacles {
        edit each = obstacle(edit @obstacles, number)
        each.needed_by -= 1
        if each.needed_by == 0 { @moved -= 1 }
      }
    }

    if pick == at {
      for number in choice.obstacles {
        edit each = obstacle(edit @obstacles, number)
        if each.needed_by == 0 { @moved += 1 }
        each.needed_by += 1
      }
    }
  }

  for number in role.obstacles { obstacle(edit @obstacles, number).update_share() }
  role.pick = pick
}

fn role_at(roles: [Role], seat: Size) -> edit Role {
  roles.get(seat) else panic("a seat's position comes from the list of roles")
}

fn obstacle(obstacles: [Obstacle], number: Size) -> edit Obstacle {
  obstacles.get(number) else panic("a meeting is numbered as it joins the obstacles")
}
