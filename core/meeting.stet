// One meeting's holds and booking. Each method that changes what's on a calendar returns the
// instructions for that change, so the service's calendars follow this state. A `place` is a
// position in `holds`.

import bytes { Bytes }
import ./hold { Action, Guest, Hold, Instruction, reported_slot }
import ./policy { Policy }
import ./request { Request, Seat }
import ./span { Span }

pub type HoldLimit = Int where it >= 1

// A time that someone has turned down.
pub data Refusal { person: Text, time: Span }

pub type Meeting {
  pub readonly request: Request,
  pub readonly max_holds: HoldLimit,
  // The hold that was confirmed.
  pub readonly booking: Hold? = none,
  pub readonly holds: List<Hold> = [],
  pub readonly refusals: List<Refusal> = [],
}
  claim @holds.size <= @max_holds
  claim if @booking is some(booking) { booking.is_accepted_for(@request.required) }

pub Meeting is Bytes

pub fn Meeting.new(take request: Request, max_holds: HoldLimit) -> Meeting {
  Meeting { request, max_holds }
}

// The service vouches that each required person has accepted a meeting that's already arranged.
pub fn Meeting.existing(take request: Request, max_holds: HoldLimit, time: Span) -> Meeting {
  var guests = List<Guest>()
  for seat in request.required {
    guests.push_unique(Guest { person: seat.person, last_asked: time.start, has_accepted: true })
  }

  Meeting { request, max_holds, booking: Hold { number: reported_slot, time, guests } }
}

pub fn Meeting.has_room(self) -> Bool { @holds.size < @max_holds }

// The times that a new hold has to keep clear of. It would replace a hold that displaces others.
pub fn Meeting.kept_times(self) -> List<Span> {
  var times = @holds.filter_map(hold => if hold.displaces.is_empty() { hold.time } else { none })
  if @booking is some(booking) { times.push(booking.time) }
  times
}

pub fn Meeting.find_agreed_hold(self) -> Int? {
  @holds.find_where(hold => hold.is_agreed(@request.required))
}

pub fn Meeting.is_displacing(self) -> Bool { @holds.any(hold => not hold.displaces.is_empty()) }

pub fn Meeting.is_in_the_way_of(self, hold: Hold) -> Bool {
  @booking is some(booking) and booking.clashes(hold)
}

pub fn Meeting.empty_seats(self, place: Size) -> List<Seat> {
  require place < @holds.size

  @request.required.filter(seat => not @holds[place].fills(seat))
}

pub fn Meeting.place_hold(
  edit self,
  number: Int,
  time: Span,
  people: [Text],
  now: Moment,
  displaces: [Text] = [],
) -> List<Instruction> {
  require @has_room()

  guests = people.map(person => Guest { person, last_asked: now })
  hold = Hold { number, time, guests, displaces }
  invitations = @tell_all(:invite, hold)
  @holds.push(hold)
  invitations
}

pub fn Meeting.invite(edit self, place: Int, person: Str, now: Moment) -> Instruction {
  require 0 <= place < @holds.size

  @holds[place].guests.push(Guest { person, last_asked: now })
  @tell(:invite, @holds[place], person)
}

// Each reminder starts a new wait, so after a long gap between calls nobody gets several at once.
pub fn Meeting.remind(edit self, policy: Policy, now: Moment) -> List<Instruction> {
  var reminders = List<Instruction>()
  for hold in @holds {
    for guest in hold.guests {
      if guest.needs_reminder(policy, now) { reminders.push(@tell(:remind, hold, guest.person)) }
    }
  }

  for edit hold in @holds {
    for edit guest in hold.guests {
      if guest.needs_reminder(policy, now) {
        guest.reminders += 1
        guest.last_asked = now
      }
    }
  }

  reminders
}

pub fn Meeting.accept(edit self, place: Int, person: Str) {
  require 0 <= place < @holds.size

  for edit guest in @holds[place].guests {
    if guest.person == person { guest.has_accepted = true }
  }
}

pub fn Meeting.set_displaced(edit self, place: Size, take ids: List<Text>) {
  require place < @holds.size

  @holds[place].displaces = ids
}

// Remembers not to ask this person about this time again.
pub fn Meeting.rule_out(edit self, person: Str, time: Span) {
  @refusals.push(Refusal { person, time })
}

// Takes one guest off a hold. The other guests' answers stand.
pub fn Meeting.dismiss(edit self, place: Int, person: Str) -> Instruction {
  require 0 <= place < @holds.size

  @holds[place].guests.retain(guest => guest.person != person)
  @tell(:release, @holds[place], person)
}

// Takes a person off each hold whose time they can no longer make.
pub fn Meeting.dismiss_where_busy(
  edit self,
  person: Str,
  is_busy: fn(Span) -> Bool,
) -> List<Instruction> {
  var releases = List<Instruction>()
  for place in 0..@holds.size {
    if @holds[place].has_guest(person) and is_busy(@holds[place].time) {
      releases.push(@dismiss(place, person))
    }
  }

  releases
}

// Treats each guest who has ignored their last reminder as having declined. Whoever ignores a
// request to move isn't asked again, or they could keep a more important meeting waiting for good.
pub fn Meeting.dismiss_silent(edit self, policy: Policy, now: Moment) -> List<Instruction> {
  var releases = List<Instruction>()
  for place in 0..@holds.size {
    for guest in @holds[place].guests.filter(guest => guest.has_lapsed(policy, now)) {
      @rule_out(guest.person, if @booking is none { @holds[place].time } else { @request.window })
      releases.push(@dismiss(place, guest.person))
    }
  }

  releases
}

pub fn Meeting.release_hold(edit self, place: Int) -> List<Instruction> {
  require 0 <= place < @holds.size

  hold = @holds.remove(place)
  @tell_all(:release, hold)
}

pub fn Meeting.release_where(edit self, is_unwanted: fn(Hold) -> Bool) -> List<Instruction> {
  var releases = List<Instruction>()
  while @holds.find_where(is_unwanted) is some(place) { releases += @release_hold(place) }

  releases
}

// It's too late to confirm a time that has begun, or to move a meeting that has.
pub fn Meeting.release_begun_holds(edit self, now: Moment) -> List<Instruction> {
  has_begun = @booking is some(booking) and booking.time.start <= now
  @release_where(hold => has_begun or hold.time.start <= now)
}

pub fn Meeting.release_holds(edit self) -> List<Instruction> {
  var releases = List<Instruction>()
  for hold in @holds { releases += @tell_all(:release, hold) }

  @holds.clear()
  releases
}

// Books an agreed hold. Only then does it release the others, and the slot that it had before.
pub fn Meeting.confirm(edit self, place: Int) -> List<Instruction> {
  require 0 <= place < @holds.size
  proved require @holds[place].is_accepted_for(@request.required)

  chosen = @holds.remove(place)
  instructions = @tell_all(:confirm, chosen) + @abandon()
  @booking = Hold { ..chosen, displaces: [] }
  instructions
}

// Takes all of the meeting off the calendars.
pub fn Meeting.abandon(edit self) -> List<Instruction> { @release_holds() + @release_booking() }

fn Meeting.release_booking(edit self) -> List<Instruction> {
  booking = @booking.take() else return []
  @tell_all(:release, booking)
}

fn Meeting.tell(self, action: Action, hold: Hold, person: Str) -> Instruction {
  Instruction {
    action,
    meeting: @request.id,
    hold: hold.number,
    person,
    time: hold.time,
    displaces: hold.displaces,
    moves_from: @booking?.time,
  }
}

fn Meeting.tell_all(self, action: Action, hold: Hold) -> List<Instruction> {
  hold.guests.map(guest => @tell(action, hold, guest.person))
}
