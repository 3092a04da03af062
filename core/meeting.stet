// One meeting's holds and booking. Each method that changes what's on a calendar returns the
// instructions for that change, so the service's calendars follow this state. A `place` is a
// position in `holds`.

part holding, booking, silence, meeting_rules

import bytes { Bytes }
import ./calendar { Calendar, is_unprotected }
import ./hold {
  Action, Entry, Guest, Hold, Instruction, net_effect, only_releases, releases_slot, reported_slot,
  tells_all,
}
import ./policy { Policy, ValidPolicy }
import ./request { Request, Seat }
import ./span { Span, touches }
import ./wait { Wait }

pub type HoldLimit = Int where it >= 1

// A time that someone has turned down.
pub data Refusal {
  person: Text,
  time: Span,
  // Whether this is only presumed, because they ignored a request to move to another time. It's
  // dropped when a withdrawal leaves the meeting short.
  is_presumed: Bool = false,
}

pub type Meeting {
  pub readonly request: Request,
  pub readonly max_holds: HoldLimit,
  // The hold that was confirmed.
  pub readonly booking: Hold? = none,
  // Whether someone has withdrawn from the booking, and left a seat empty.
  pub readonly is_short: Bool = false,
  pub readonly holds: List<Hold> = [],
  pub readonly refusals: List<Refusal> = [],
}
  claim @request.is_valid()
  claim @holds.size <= if @booking is none { @max_holds } else { 1 }
  claim every hold in @holds { hold.has_no_guest_twice() and hold.time.has_length() }
  claim every hold in @holds {
    every guest in hold.guests { guest.joined_under is none }
  }
  claim @is_short == (@booking is some(slot) and not slot.is_accepted_for(@request.required))
  claim if @booking is some(slot) {
    slot.has_no_guest_twice() and every guest in slot.guests { guest.has_accepted }
  }

  // A number stands for one hold.
  // allow(slow-guard): the policy limits a meeting's holds.
  claim every place, hold in @holds {
    (@booking is not some(slot) or not slot.is_known_by(hold.number))
      and every other, each in @holds { other == place or each.number != hold.number }
  }

  // Its holds overlap neither each other nor its slot, unless one is for that slot's stand-ins.
  // allow(slow-guard): the policy limits a meeting's holds.
  claim every place, hold in @holds {
    (@booking is not some(slot)
        or not slot.time.overlaps(hold.time)
        or (@is_short and hold.could_join(slot)))
      and every other, each in @holds { other == place or not each.time.overlaps(hold.time) }
  }

  // Nobody is on a hold that overlaps a time that they declined, ignored or withdrew from.
  // allow(slow-guard): this takes less than the search that placed each hold.
  claim every hold in @holds {
    every refusal in @refusals { not hold.takes(refusal.person, refusal.time) }
  }

  claim every method except [withdraw] { @remembers(old self) }
  claim every method except [rule_out, decline, withdraw, dismiss_silent] {
    @refusals == old @refusals
  }

  claim every method except [place_hold] {
    every hold in @holds { (old self).offers(hold.number, hold.time) }
  }

  claim every method except [place_hold, invite, set_displaced] { @holds_no_more_than(old self) }

  claim every method except [set_priority] { @request == old @request }
  claim every method { @max_holds == old @max_holds }

  // Nobody counts as having accepted a time unless they did.
  claim every method except [accept] { @has_no_new_acceptance(old self) }

  // Nobody is put on a hold without an invitation.
  claim every method except [place_hold, invite] {
    every hold in @holds {
      every guest in hold.guests { (old self).is_holding(hold.time, guest.person) }
    }
  }

  // A slot only changes if it's confirmed, given up or withdrawn from.
  claim every method except [confirm, seat_stand_ins, abandon, give_up_slot, withdraw] {
    @booking == old @booking and @is_short == old @is_short
  }

pub Meeting is Bytes

pub fn Meeting.new(take request: Request, max_holds: HoldLimit) -> Meeting {
  proved require request.is_valid()

  Meeting { request, max_holds }
}

// The service vouches that each required person has accepted a meeting that's already arranged.
pub fn Meeting.existing(take request: Request, max_holds: HoldLimit, time: Span) -> Meeting {
  proved require request.is_valid()
  claim result.request == request and result.max_holds == max_holds and result.holds.is_empty()
  claim not result.is_short
  claim result.booking is some(slot)
    and slot.number == reported_slot
    and slot.time == time
    and every guest in slot.guests {
      guest.joined_under is none and any seat in request.required { seat.person == guest.person }
    }

  var guests = List<Guest>()
  for seat in request.required {
    guests.push_unique(Guest { person: seat.person, last_asked: time.start, has_accepted: true })
  }

  Meeting { request, max_holds, booking: Hold { number: reported_slot, time, guests } }
}

pub fn Meeting.has_slot_at(self, time: Span) -> Bool {
  @booking is some(slot) and slot.time == time
}

// Whether it wants a time for its own sake, and not only to make way for another.
pub fn Meeting.is_pursued(self) -> Bool { @booking is none or @is_short }

pub fn Meeting.hold_limit(self) -> Int {
  if @booking is none { @max_holds } else { 1 }
}

pub fn Meeting.has_room(self) -> Bool { @holds.size < @hold_limit() }

// The times that a new hold has to keep clear of. It would replace a hold that displaces others.
pub fn Meeting.kept_times(self) -> List<Span> {
  claim every time: Span { touches(result, time) == @keeps(time) }

  var times = @holds.filter_map(hold => if hold.displaces.is_empty() { hold.time } else { none })
  if @booking is some(booking) { times.push(booking.time) }
  times
}

pub fn Meeting.find_agreed_hold(self) -> Int? {
  claim if result is some(place) {
    0 <= place < @holds.size
      and @is_accepted(@holds[place])
      and every guest in @holds[place].guests { guest.has_accepted }
  }

  @holds.find_where(hold => {
    hold.guests.all(guest => guest.has_accepted)
      and @request.required.all(seat => @is_filled(seat, hold))
  })
}

// Whether the seat has someone at the hold's time. Stand-ins only have to fill what the slot
// doesn't.
fn Meeting.is_filled(self, seat: Seat, hold: Hold) -> Bool {
  hold.fills(seat) or (@booking is some(slot) and slot.time == hold.time and slot.fills(seat))
}

pub fn Meeting.is_displacing(self) -> Bool { @holds.any(hold => not hold.displaces.is_empty()) }

// Whether it only has a hold for another meeting's sake.
pub fn Meeting.is_asked_to_move(self) -> Bool { not @is_pursued() and not @holds.is_empty() }

// Whether it holds an open time that it could move to. A short meeting's hold may be for its own
// slot, or may displace others, and then it's no help to a meeting that needs that slot.
pub fn Meeting.has_new_time(self) -> Bool {
  @holds.any(hold => hold.displaces.is_empty() and not @has_slot_at(hold.time))
}

pub fn Meeting.find_agreed_move(self) -> Int? {
  if @has_new_time() { @find_agreed_hold() } else { none }
}

pub fn Meeting.is_in_the_way_of(self, hold: Hold) -> Bool {
  claim result == any guest in hold.guests { @is_booked_at(guest.person, hold.time) }

  @booking is some(booking) and booking.clashes(hold)
}

// Whether it's over, or no longer fits its window. A short meeting becomes a request first.
pub fn Meeting.is_finished(self, policy: ValidPolicy, now: Moment) -> Bool {
  claim if result {
    every entry: Entry { entry.time.end <= now or @copies(entry) == 0 }
  }

  if not @holds.is_empty() or @is_short { return false }
  if @booking is some(booking) { return booking.time.end <= now }
  @request.first_time(policy.soonest(now), policy.step) is none
}

// Whether this meeting wants a time of its own, and has a hold that the other is in the way of.
pub fn Meeting.needs_the_slot_of(self, other: Meeting) -> Bool {
  // Most meetings have no holds, and searches ask this of them all.
  if @holds.is_empty() { return false }
  @is_pursued() and @holds.any(hold => other.is_in_the_way_of(hold))
}

// Whether the hold has one of this meeting's people, at some time in its window or its slot.
pub fn Meeting.could_use(self, hold: Hold) -> Bool {
  (@request.window.overlaps(hold.time)
      or (@booking is some(slot) and slot.time.overlaps(hold.time)))
    and @request.required.any(seat => hold.fills(seat))
}

// Whether a search for room might try moving the other meeting.
pub fn Meeting.might_displace(self, other: Meeting) -> Bool {
  other.request.priority < @request.priority and other.booking is some(slot) and @could_use(slot)
}

// The hold is one of this meeting's, or its slot.
pub fn Meeting.empty_seats(self, hold: Hold) -> List<Seat> {
  @request.required.filter(seat => not @is_filled(seat, hold))
}

pub fn Meeting.set_priority(edit self, priority: Int) {
  claim @request == Request { ..old @request, priority } and @holds == old @holds
  claim @follows(old self, [])

  @request.priority = priority
}

// Every instruction is made here.
fn Meeting.tell(self, action: Action, hold: Hold, person: Str) -> Instruction {
  proved require action != :confirm or @is_accepted(hold)

  Instruction {
    action,
    meeting: @request.id,
    hold: hold.number,
    person,
    time: hold.time,
    displaces: hold.displaces,
    moves_from: if @has_slot_at(hold.time) { none } else { @booking?.time },
  }
}

fn Meeting.tell_all(self, action: Action, hold: Hold) -> List<Instruction> {
  proved require action != :confirm or @is_accepted(hold)
  claim tells_all(result, action, hold)
  claim every each in result {
    each.action == action
      and each.meeting == @request.id
      and each.hold == hold.number
      and each.time == hold.time
      and hold.has_guest(each.person)
  }

  claim every entry: Entry {
    net_effect(result, entry)
      == if @request.id == entry.meeting { action.effect() * hold.copies(entry) } else { 0 }
  }

  hold.guests.map(guest => @tell(action, hold, guest.person))
}
