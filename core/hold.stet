// A time that's on people's calendars, and the instructions that put it there and take it off.

import bytes { Bytes }
import ./calendar { Calendar, is_unprotected }
import ./request { Seat }
import ./span { Span }
import ./wait { Wait }

// Whether a guest has been silent since their wait began. silence.stet says what follows from that.
pub type SilenceState =
  | unbroken
  // They've answered one of the meeting's holds.
  | broken
  // The wait has outlasted a hold, and covers all their invitations to the meeting.
  | carried

pub data Guest {
  person: Text,
  // These two are the guest's `Wait`, laid out as snapshots have it.
  last_asked: Moment,
  reminders: Size = 0,
  has_accepted: Bool = false,
  // For a stand-in who joined a booking later, the number of the hold that they accepted.
  joined_under: Int? = none,
  silence: SilenceState = :unbroken,
}

// Snapshots keep the names that these were first saved under.
pub SilenceState is Bytes { carried as "going_on" }
pub Guest is Bytes { silence as "wait" }

pub fn Guest.wait(self) -> Wait { Wait { last_asked: @last_asked, reminders: @reminders } }

pub fn Guest.set_wait(edit self, wait: Wait) {
  @last_asked = wait.last_asked
  @reminders = wait.reminders
}

// The number of an existing meeting's slot, which the library never offered.
pub const reported_slot = 0

// No two offers ever share a number, so a late reply can't count for another time.
pub data Hold {
  number: Int,
  time: Span,
  guests: List<Guest>,
  // The ids of the lesser meetings that have to move before this can be confirmed.
  displaces: List<Text> = [],
}

pub type Action = invite | remind | confirm | release

// One thing for the service to do, on one person's calendar.
pub data Instruction {
  action: Action,
  meeting: Text,
  hold: Int,
  person: Text,
  time: Span,
  // The ids of the meetings that are being asked to move out of this time.
  displaces: List<Text>,
  // If this time would replace the meeting's present slot, that slot.
  moves_from: Span?,
}

pub fn Hold.is_accepted_by(self, person: Str) -> Bool {
  @guests.any(guest => guest.person == person and guest.has_accepted)
}

pub fn Hold.has_guest(self, person: Str) -> Bool {
  claim result == (@times_invited(person) > 0)

  @guests.any(guest => guest.person == person)
}

// The number that this guest knows a booking by.
pub fn Hold.number_for(self, guest: Guest) -> Int { guest.joined_under else @number }

pub spec fn Hold.is_known_by(self, number: Int) -> Bool {
  @number == number or any guest in @guests { guest.joined_under == number }
}

// Whether this is for the slot's very time, and only for people who aren't on that.
pub spec fn Hold.could_join(self, slot: Hold) -> Bool {
  @time == slot.time and every guest in @guests { not slot.has_guest(guest.person) }
}

pub fn Hold.has_booked(self, person: Str, number: Int) -> Bool {
  @guests.any(guest => guest.person == person and @number_for(guest) == number)
}

pub fn Hold.mark_accepted(edit self, person: Str) {
  claim every guest in @guests { guest.person != person or guest.has_accepted }

  for edit guest in @guests {
    if guest.person == person { guest.has_accepted = true }
  }
}

pub fn Hold.clashes(self, other: Hold) -> Bool {
  @time.overlaps(other.time) and @guests.any(guest => other.has_guest(guest.person))
}

pub spec fn Hold.takes(self, person: Str, time: Span) -> Bool {
  max(@time.start, time.start) < min(@time.end, time.end)
    and any guest in @guests { guest.person == person }
}

// Whether this is `was`, and any guests that it has gained are among these people.
pub spec fn Hold.has_invited(self, was: Hold, people: [Text]) -> Bool {
  @number == was.number
    and @time == was.time
    and @displaces == was.displaces
    and every guest in @guests {
      was.guests.has(guest) or (people.has(guest.person) and not guest.has_accepted)
    }
}

// Whether this is `was`, apart from how long its guests have been waited for.
pub spec fn Hold.has_the_answers_of(self, was: Hold) -> Bool {
  @number == was.number
    and @time == was.time
    and @guests.size == was.guests.size
    and every at, guest in @guests {
      guest.person == was.guests[at].person and guest.has_accepted == was.guests[at].has_accepted
    }
}

pub fn Hold.fills(self, seat: Seat) -> Bool { @guests.any(guest => seat.admits(guest.person)) }

// Whether each required person, or one of their delegates, has accepted this hold.
pub spec fn Hold.is_accepted_for(self, required: [Seat]) -> Bool {
  every seat in required {
    any guest in @guests {
      guest.has_accepted and (guest.person == seat.person or seat.delegates.has(guest.person))
    }
  }
}

// Leaves out each invitation that's released later in the same list, and that release. That happens
// when a stand-in is found for a hold, which then falls for another reason.
pub fn without_fleeting_invitations(instructions: [Instruction]) -> List<Instruction> {
  claim every each in result { instructions.has(each) }
  claim every entry: Entry { net_effect(result, entry) == net_effect(instructions, entry) }
  claim every each in instructions { each.action is :invite | :release or result.has(each) }

  var kept = List<Instruction>()
  for done, instruction in instructions {
    invariant every entry: Entry {
      net_effect(kept, entry) == net_effect(instructions[..done], entry)
    }

    if instruction.action == :release
        and kept.find_where(each => each.is_undone_by(instruction)) is some(at) {
      _ = kept.remove(at)
    } else {
      kept.push(instruction)
    }
  }

  kept
}

fn Instruction.is_undone_by(self, release: Instruction) -> Bool {
  @action == :invite
    and @hold == release.hold
    and @person == release.person
    and @meeting == release.meeting
    and @time == release.time
}

// A hold or a booking, on one person's calendar.
pub spec data Entry { meeting: Text, hold: Int, person: Text, time: Span }

pub spec fn Instruction.is_about(self, entry: Entry) -> Bool {
  @meeting == entry.meeting
    and @hold == entry.hold
    and @person == entry.person
    and @time == entry.time
}

pub spec fn Instruction.effect_on(self, entry: Entry) -> Int {
  if @is_about(entry) { @action.effect() } else { 0 }
}

pub spec fn Action.effect(self) -> Int {
  match self {
    :invite => 1
    :release => -1
    :remind | :confirm => 0
  }
}

// How many times these instructions add the entry, less how many times they remove it.
pub spec fn net_effect(instructions: [Instruction], entry: Entry) -> Int {
  instructions.sum(each => each.effect_on(entry))
}

// How many times this hold puts the entry on a calendar, if it's a hold of the entry's meeting.
pub spec fn Hold.copies(self, entry: Entry) -> Int {
  claim result >= 0

  if @number == entry.hold and @time == entry.time { @times_invited(entry.person) } else { 0 }
}

// The same for a booking, whose guests may have different numbers.
pub spec fn Hold.booked_copies(self, guests: [Guest], entry: Entry) -> Int {
  claim result >= 0

  if @time != entry.time { return 0 }
  guests.count(guest => guest.person == entry.person and @number_for(guest) == entry.hold)
}

pub spec fn Hold.times_invited(self, person: Str) -> Int {
  @guests.count(guest => guest.person == person)
}

pub spec fn Hold.has_no_guest_twice(self) -> Bool {
  every guest in @guests { @times_invited(guest.person) == 1 }
}

// Whether these instructions ask for this action on the calendar of each of the hold's guests.
pub spec fn tells_all(instructions: [Instruction], action: Action, hold: Hold) -> Bool {
  every guest in hold.guests {
    any each in instructions {
      each.action == action
        and each.hold == hold.number
        and each.time == hold.time
        and each.person == guest.person
    }
  }
}

// Whether these instructions release each of a booking's guests, under their own number.
pub spec fn releases_slot(instructions: [Instruction], slot: Hold) -> Bool {
  every guest in slot.guests {
    any each in instructions {
      each.action == :release
        and each.hold == slot.number_for(guest)
        and each.time == slot.time
        and each.person == guest.person
    }
  }
}

// Whether nobody is invited to, reminded of or confirmed for time that they have protected.
pub spec fn spares_protected(instructions: [Instruction], calendars: Map<Text, Calendar>) -> Bool {
  every each in instructions {
    each.action == :release or is_unprotected(calendars, each.person, each.time)
  }
}

// Whether nobody is invited to a time that has begun.
pub spec fn invites_ahead(instructions: [Instruction], now: Moment) -> Bool {
  every each in instructions { each.action != :invite or now < each.time.start }
}

pub spec fn only_releases(instructions: [Instruction]) -> Bool {
  every each in instructions { each.action == :release }
}
