// Books a meeting's slot, and takes people off it again.

part of meeting

// Books an agreed hold. Only then does it release the others, and the slot that it had before.
pub fn Meeting.confirm(edit self, place: Int) -> List<Instruction> {
  require 0 <= place < @holds.size
  proved require @is_accepted(@holds[place])
  proved require every guest in @holds[place].guests { guest.has_accepted }
  spec agreed = old @holds[place]

  claim @has_booked(old self, agreed) and @confirms(agreed, result)
  claim every each in result {
    each.action == :release or (each.hold == agreed.number and (old self).warrants(each))
  }

  claim every each in result {
    each.action == :release or (each.time == agreed.time and agreed.has_guest(each.person))
  }

  claim @follows(old self, result) and every each in result { each.action != :invite }
  claim every other, hold in old @holds { other == place or tells_all(result, :release, hold) }
  claim if old @booking is some(slot) { slot.time == agreed.time or releases_slot(result, slot) }

  if @has_slot_at(@holds[place].time) { return @seat_stand_ins() }
  chosen = @holds.remove(place)
  instructions = @tell_all(:confirm, chosen) + @abandon()
  @booking = Hold { ..chosen, displaces: [] }
  instructions
}

fn Meeting.seat_stand_ins(edit self) -> List<Instruction> {
  proved require @holds.size == 1 and @has_slot_at(@holds[0].time) and @is_accepted(@holds[0])
  proved require every guest in @holds[0].guests { guest.has_accepted }
  spec hold = old @holds[0]

  claim @has_booked(old self, hold) and @confirms(hold, result)
  claim every each in result {
    each.hold == hold.number
      and each.time == hold.time
      and hold.has_guest(each.person)
      and (old self).warrants(each)
  }

  claim @follows(old self, result) and every each in result { each.action != :invite }

  agreed = @holds.remove(0)
  confirmations = @tell_all(:confirm, agreed)
  if edit @booking is some(slot) {
    slot.guests += agreed.guests.map(guest => Guest { ..guest, joined_under: agreed.number })
  }

  @is_short = false
  confirmations
}

// Whether this person is booked for the meeting, and it's yet to begin.
pub fn Meeting.may_lose(self, person: Str, now: Moment) -> Bool {
  @booking is some(slot) and slot.has_guest(person) and now < slot.time.start
}

pub fn Meeting.is_short_without(self, person: Str) -> Bool {
  slot = @booking else return false
  @request.required.any(seat => {
    not slot.guests.any(guest => guest.person != person and seat.admits(guest.person))
  })
}

// Takes this person off the slot, which the others keep. If that leaves the meeting short, ignored
// moves are forgiven, or they would sink its rescue.
pub fn Meeting.withdraw(edit self, person: Str) -> List<Instruction> {
  proved require @booking is some(booked) and booked.has_guest(person)
  claim @has_lost(old self, person) and @holds == old @holds
  claim if @is_short {
    every refusal in @refusals { not refusal.is_presumed }
  }

  claim only_releases(result)
  claim @follows(old self, result)

  var slot = @booking else panic("only a booked meeting has anyone to lose")
  releases = @release_from(slot, slot.guests.filter(guest => guest.person == person))
  @rule_out(person, slot.time)
  slot.guests.retain(guest => guest.person != person)
  @is_short = @is_short_without(person)
  @booking = slot
  if @is_short { @refusals.retain(refusal => not refusal.is_presumed) }
  releases
}

// Takes all of the meeting off the calendars.
pub fn Meeting.abandon(edit self) -> List<Instruction> {
  claim only_releases(result)
  claim @follows(old self, result)
  claim @holds.is_empty() and @booking is none
  claim every hold in old @holds { tells_all(result, :release, hold) }
  claim if old @booking is some(slot) { releases_slot(result, slot) }

  releases = @release_holds()
  releases + @give_up_slot()
}

// Whether its slot has begun with a seat still empty.
pub fn Meeting.is_past_rescue(self, now: Moment) -> Bool {
  @is_short and @booking is some(slot) and slot.time.start <= now
}

// Turns the meeting back into a request, which keeps any hold for another time.
pub fn Meeting.give_up_slot(edit self) -> List<Instruction> {
  claim only_releases(result)
  claim @follows(old self, result)
  claim @booking is none and every hold in @holds { (old @holds).has(hold) }
  claim if old @booking is some(slot) { releases_slot(result, slot) }

  slot = copy @booking else return []
  releases = @release_where(hold => hold.time == slot.time)
  @booking = none
  @is_short = false
  releases + @release_from(slot, slot.guests)
}

fn Meeting.release_from(self, slot: Hold, guests: [Guest]) -> List<Instruction> {
  claim only_releases(result) and if guests == slot.guests { releases_slot(result, slot) }
  claim every entry: Entry {
    net_effect(result, entry)
      == if @request.id == entry.meeting { -slot.booked_copies(guests, entry) } else { 0 }
  }

  guests.map(guest => {
    Instruction { ..@tell(:release, slot, guest.person), hold: slot.number_for(guest) }
  })
}
