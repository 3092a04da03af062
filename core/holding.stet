// Places a meeting's holds, records the answers, and takes guests and holds off the calendars.

part of meeting

pub fn Meeting.place_hold(
  edit self,
  number: Int,
  time: Span,
  people: [Text],
  now: Moment,
  displaces: [Text] = [],
) -> List<Instruction> {
  require @has_room()
  proved require not @uses_number(number)
  proved require @could_hold(time, people) and not @is_displacing()
  claim @has_added(old self, time, people, displaces) and @holds[old @holds.size].number == number
  claim @follows(old self, result)
  claim every each in result {
    each.action == :invite and each.time == time and people.has(each.person)
  }

  var guests = List<Guest>()
  for person in people { guests.push_unique(Guest { person, last_asked: now }) }

  hold = Hold { number, time, guests, displaces }
  invitations = @tell_all(:invite, hold)
  @holds.push(hold)
  invitations
}

pub fn Meeting.invite(edit self, place: Int, people: [Text], now: Moment) -> List<Instruction> {
  require 0 <= place < @holds.size
  proved require every person in people {
    not @holds[place].has_guest(person) and people.count(each => each == person) == 1
  }

  proved require @could_invite(@holds[place].time, people)

  spec was = old @holds[place]
  claim @follows(old self, result)
  claim every each in result {
    each.action == :invite and each.time == was.time and people.has(each.person)
  }

  claim @holds == (old @holds).with_item_at(place, @holds[place])
    and @holds[place].has_invited(was, people)
  claim @refusals == old @refusals

  var invitations = List<Instruction>()
  for done, person in people {
    invariant @holds[place].has_invited(was, people[..done]) and @holds[place].has_no_guest_twice()
    invariant @follows(old self, invitations)

    @holds[place].guests.push(Guest { person, last_asked: now })
    invitations.push(@tell(:invite, @holds[place], person))
  }

  invitations
}

pub fn Meeting.set_displaced(edit self, place: Size, take ids: List<Text>) {
  require place < @holds.size
  claim @follows(old self, [])
  claim @holds == (old @holds).with_item_at(place, Hold { ..old @holds[place], displaces: old ids })

  @holds[place].displaces = ids
}

pub fn Meeting.accept(edit self, place: Int, person: Str, now: Moment) {
  require 0 <= place < @holds.size
  spec number = old @holds[place].number
  spec time = old @holds[place].time

  claim @follows(old self, [])

  // An acceptance counts for one person, at one time.
  claim every hold in @holds {
    if hold.number == number {
      every guest in hold.guests { guest.person != person or guest.has_accepted }
    }
  }

  claim @has_acceptance(number, time, person) or not old @holds[place].has_guest(person)
  claim every hold in @holds {
    every guest in hold.guests {
      if guest.has_accepted {
        (old self).has_acceptance(hold.number, hold.time, guest.person)
          or (hold.number == number and hold.time == time and guest.person == person)
      }
    }
  }

  // Mail may deliver an acceptance twice, and that's no new answer.
  if not @holds[place].is_accepted_by(person) { @hear_from(person, now) }
  @holds[place].mark_accepted(person)
}

pub fn Meeting.decline(edit self, place: Int, person: Str, now: Moment) -> Instruction {
  require 0 <= place < @holds.size
  proved require @holds[place].has_guest(person)
  claim every hold in @holds {
    hold.number != old @holds[place].number or not hold.has_guest(person)
  }

  claim result.action == :release and @follows(old self, [result])

  @hear_from(person, now)
  release = @dismiss(place, person)
  @rule_out(person, release.time)
  release
}

// Remembers not to ask this person about this time again.
pub fn Meeting.rule_out(edit self, person: Str, time: Span, is_presumed: Bool = false) {
  proved require not @is_held_at(person, time)
  claim @holds == old @holds and any refusal in @refusals {
    refusal.person == person and refusal.time == time and refusal.is_presumed == is_presumed
  }

  @refusals.push(Refusal { person, time, is_presumed })
}

// Takes one guest off a hold. The other guests' answers stand.
pub fn Meeting.dismiss(edit self, place: Int, person: Str) -> Instruction {
  require 0 <= place < @holds.size
  proved require @holds[place].has_guest(person)
  claim every hold in @holds {
    hold.number != old @holds[place].number or not hold.has_guest(person)
  }

  claim @holds.size == old @holds.size and not @is_held_at(person, result.time)

  claim @follows(old self, [result])

  @holds[place].guests.retain(guest => guest.person != person)
  @tell(:release, @holds[place], person)
}

// Takes a person off each hold whose time they can no longer make.
pub fn Meeting.dismiss_where_busy(
  edit self,
  person: Str,
  is_busy: fn(Span) -> Bool,
) -> List<Instruction> {
  claim every hold in @holds { not (hold.has_guest(person) and is_busy(hold.time)) }
  claim every each in result { not @is_held_at(person, each.time) }
  claim only_releases(result)
  claim @follows(old self, result)

  var releases = List<Instruction>()
  for place in 0..@holds.size {
    if @holds[place].has_guest(person) and is_busy(@holds[place].time) {
      releases.push(@dismiss(place, person))
    }
  }

  releases
}

// Takes these people off each hold that overlaps the time.
pub fn Meeting.give_way_to(edit self, people: [Text], time: Span) -> List<Instruction> {
  claim every person in people { not @is_held_at(person, time) }
  claim only_releases(result)
  claim @follows(old self, result)

  var releases = List<Instruction>()
  for person in people {
    releases += @dismiss_where_busy(person, held => held.overlaps(time))
  }

  releases
}

// Takes those who are booked for the other meeting off each hold at that time, unless this one is
// the more important.
pub fn Meeting.defer_to(edit self, other: Meeting) -> List<Instruction> {
  claim other.is_below(self) or not @needs_the_slot_of(other)
  claim if other.is_below(self) or not (old self).needs_the_slot_of(other) {
    self == old self and result.is_empty()
  }

  claim only_releases(result)
  claim @follows(old self, result)

  if @request.priority > other.request.priority or not @needs_the_slot_of(other) { return [] }
  slot = other.booking else return []
  @give_way_to(slot.guests.map(guest => guest.person), slot.time)
}

pub fn Meeting.release_hold(edit self, place: Int) -> List<Instruction> {
  require 0 <= place < @holds.size
  claim @follows(old self, result)
  claim @holds == (old @holds).without(place) and tells_all(result, :release, old @holds[place])

  hold = @holds.remove(place)
  @tell_all(:release, hold)
}

pub fn Meeting.release_where(edit self, is_unwanted: fn(Hold) -> Bool) -> List<Instruction> {
  claim @holds.size <= old @holds.size
  claim every hold in @holds { not is_unwanted(hold) and (old @holds).has(hold) }
  claim (self == old self and result.is_empty()) or any hold in old @holds { is_unwanted(hold) }
  claim every hold in old @holds {
    if is_unwanted(hold) { tells_all(result, :release, hold) } else { @holds.has(hold) }
  }

  claim only_releases(result)
  claim @follows(old self, result)

  var releases = List<Instruction>()
  while @holds.find_where(is_unwanted) is some(place) {
    invariant every hold in old @holds {
      @holds.has(hold) or (is_unwanted(hold) and tells_all(releases, :release, hold))
    }

    releases += @release_hold(place)
  }

  releases
}

// It's too late to confirm a time that has begun, or to move a meeting that has.
pub fn Meeting.release_begun_holds(edit self, now: Moment) -> List<Instruction> {
  claim only_releases(result)
  claim @follows(old self, result)

  has_begun = @booking is some(booking) and booking.time.start <= now
  @release_where(hold => has_begun or hold.time.start <= now)
}

pub fn Meeting.release_holds(edit self) -> List<Instruction> {
  claim only_releases(result)
  claim @follows(old self, result)
  claim @holds.is_empty()
  claim every hold in old @holds { tells_all(result, :release, hold) }

  var releases = List<Instruction>()
  for hold in @holds { releases += @tell_all(:release, hold) }

  @holds.clear()
  releases
}
