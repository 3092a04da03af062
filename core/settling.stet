// Makes do with a good plan, once a search has used up its effort on finding the best.

part of search

// Fills the seats one after another at each time, and takes the best of those that work.
fn Board.settle(
  self,
  diaries: Map<Str, Diary>,
  meeting: Meeting,
  trials: [Trial],
  take found: Best?,
  edit effort: Effort,
) -> Plan? {
  proved require @are_true(diaries, meeting.request.id)
  proved require every trial in trials { @is_sound_lineup(meeting, trial.lineup) }
  proved require if found is some(best) { @is_sound_plan(meeting, best.plan) }
  claim if result is some(plan) { @is_sound_plan(meeting, plan) }

  var best = found
  for trial in trials {
    lineup = trial.lineup
    var pinned = Set<Text>()
    while not effort.is_spent() and lineup.quick_picks(pinned) is some(picks) {
      decreases @meetings.count(other => not pinned.has(other.request.id))

      effort.spend(:lookup, trial.casting.size)
      draft = lineup.draft(picks)
      proof a_draft_is_sound(self, meeting, lineup, draft)
      rank = draft.rank(picks)
      if best is some(other) and other.rank <= rank { break }
      match @plan(diaries, proof_only(meeting), draft, edit effort) {
        :ready(plan) => {
          best = Best { plan, rank }
          break
        }
        // Someone else might fill the seat at the same time, without moving that meeting.
        :stuck(stuck) => if not pinned.add(stuck.request.id) { break }
      }
    }
  }

  best?.plan
}

// Gives each seat to whoever adds the fewest moves, and then takes the least important hold. It
// moves no meeting whose id is pinned.
fn Lineup.quick_picks(self, pinned: Set<Text>) -> List<Size>? {
  var picks = List<Size>(), moved = Set<Text>()
  for clearings in @seats {
    pick = try clearings.find_min_by(clearing => {
      (
        clearing.in_the_way.any(other => pinned.has(other.request.id)),
        clearing.in_the_way.count(other => not moved.has(other.request.id)),
        clearing.top_taken,
      )
    })

    for other in clearings[pick].in_the_way {
      if pinned.has(other.request.id) { return none }
      moved.add(other.request.id)
    }

    picks.push(pick)
  }

  picks
}
