// Lemmas for the negotiator's claims.

part of negotiator

proof fn acceptances_stay_true(meeting: Meeting, was: Meeting, before: [Meeting], event: Event) {
  require meeting.request == was.request and meeting.has_no_new_acceptance(was)
  require has_true_acceptances(was, before, event)
  claim has_true_acceptances(meeting, before, event)
}

proof fn no_new_acceptance_adds_up(last: [Meeting], middle: [Meeting], first: [Meeting]) {
  about have_no_new_acceptance(last, middle), have_no_new_acceptance(middle, first)
  claim if have_no_new_acceptance(last, middle) and have_no_new_acceptance(middle, first) {
    have_no_new_acceptance(last, first)
  }
}

proof fn the_rest_is_released(
  instructions: [Instruction],
  before: [Meeting],
  after: [Meeting],
  event: Event,
  last: Int,
) {
  require have_distinct_ids(before) and have_distinct_ids(after)
  require every was in before { is_numbered_up_to(was, last) }
  require every was in before { follows_for(was.request.id, after, before, instructions) }
  require if event is :abandon(id) {
    every meeting in after { meeting.request.id != id }
  }

  require are_booked(instructions, after, last)
  require every each in instructions {
    each.action != :confirm or any was in before { is_agreed(each, was, event) }
  }

  claim releases_the_rest(instructions, before, event)

  prove every was in before {
    if event is :abandon(id) and id == was.request.id { releases_all_but(instructions, was, none) }
  } by {
    what_is_gone_is_released(was, none, before, after, instructions)
  }

  prove every was in before {
    every each in instructions {
      if each.action == :confirm and each.meeting == was.request.id {
        releases_all_but(instructions, was, each.hold)
      }
    }
  } by {
    prove is_agreed(each, was, event)
    prove was.offers(each.hold, each.time)
    what_is_gone_is_released(was, each.hold, before, after, instructions)
  }
}

spec fn follows_for(
  id: Str,
  after: [Meeting],
  before: [Meeting],
  instructions: [Instruction],
) -> Bool {
  every entry: Entry {
    entry.meeting != id
      or copies(after, entry) == copies(before, entry) + net_effect(instructions, entry)
  }
}

proof fn what_is_gone_is_released(
  was: Meeting,
  kept: Int?,
  before: [Meeting],
  after: [Meeting],
  instructions: [Instruction],
) {
  require before.has(was) and follows_for(was.request.id, after, before, instructions)
  require was.booking is not some(slot) or slot.number != kept
  require every meeting in after {
    meeting.request.id != was.request.id
      or ((meeting.booking is not some(slot) or slot.number == kept)
        and every hold in meeting.holds { not was.uses_number(hold.number) })
  }

  claim releases_all_but(instructions, was, kept)

  if was.booking is some(slot) { hold_is_released(was, slot, before, after, instructions) }
  prove every hold in was.holds {
    if hold.number != kept { tells_all(instructions, :release, hold) }
  } by {
    hold_is_released(was, hold, before, after, instructions)
  }
}

proof fn hold_is_released(
  was: Meeting,
  hold: Hold,
  before: [Meeting],
  after: [Meeting],
  instructions: [Instruction],
) {
  require before.has(was) and follows_for(was.request.id, after, before, instructions)
  require was.holds.has(hold) or was.booking == hold
  require every meeting in after {
    meeting.request.id != was.request.id or not meeting.uses_number(hold.number)
  }

  claim tells_all(instructions, :release, hold)

  prove every guest in hold.guests {
    any each in instructions {
      each.action == :release
        and each.hold == hold.number
        and each.time == hold.time
        and each.person == guest.person
    }
  } by {
    entry = Entry {
      meeting: was.request.id,
      hold: hold.number,
      person: guest.person,
      time: hold.time,
    }

    prove hold.copies(entry) >= 1
    prove was.copies(entry) >= 1
    prove copies(before, entry) >= 1
    prove every meeting in after { meeting.copies(entry) == 0 }
    prove copies(after, entry) == 0
    prove any each in instructions { each.effect_on(entry) < 0 }
  }
}

proof fn less_keeps_holds_apart(after: [Meeting], before: [Meeting]) {
  require holds_do_not_clash(before) and hold_no_more(after, before)
  claim holds_do_not_clash(after)

  prove every at, meeting in after {
    every person: Text {
      every time: Span {
        if meeting.is_held_at(person, time) { before[at].is_held_at(person, time) }
      }
    }
  }
}

// Only the meeting at this position has changed, and whatever it has gained clashes with nothing.
proof fn a_change_keeps_holds_apart(after: [Meeting], before: [Meeting], at: Int) {
  require holds_do_not_clash(before) and 0 <= at < before.size and after.size == before.size
  require every position, was in before { position == at or after[position] == was }
  require after[at].request == before[at].request and after[at].booking == before[at].booking
  require every hold in after[at].holds {
    every guest in hold.guests {
      every position, other in before {
        position == at or before[at].may_hold(guest.person, hold.time, hold.displaces, other)
      }
    }
  }

  claim holds_do_not_clash(after)
}
