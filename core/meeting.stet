// One meeting's holds and booking. Each method that changes what's on a calendar returns the
// instructions for that change, so the service's calendars follow this state. A `place` is a
// position in `holds`.

import bytes { Bytes }
import ./calendar { Calendar, is_unprotected }
import ./hold {
  Action, Entry, Guest, Hold, Instruction, net_effect, only_releases, releases_slot, reported_slot,
  tells_all,
}
import ./policy { Policy, ValidPolicy }
import ./request { Request, Seat }
import ./span { Span, touches }

pub type HoldLimit = Int where it >= 1

// A time that someone has turned down.
pub data Refusal {
  person: Text,
  time: Span,
  // Whether this is only presumed, because they ignored a request to move to another time. It's
  // dropped when a withdrawal leaves the meeting short.
  is_presumed: Bool = false,
}

// What a meeting's guests were asked, which says what their silence counts as.
pub type Question =
  | time
  | move
  // A request to move, in the call in which a withdrawal leaves the meeting short.
  | forgiven_move

pub type Meeting {
  pub readonly request: Request,
  pub readonly max_holds: HoldLimit,
  // The hold that was confirmed.
  pub readonly booking: Hold? = none,
  // Whether someone has withdrawn from the booking, and left a seat empty.
  pub readonly is_short: Bool = false,
  pub readonly holds: List<Hold> = [],
  pub readonly refusals: List<Refusal> = [],
}
  claim @request.is_valid()
  claim @holds.size <= if @booking is none { @max_holds } else { 1 }
  claim every hold in @holds { hold.has_no_guest_twice() and hold.time.has_length() }
  claim every hold in @holds {
    every guest in hold.guests { guest.joined_under is none }
  }
  claim @is_short == (@booking is some(slot) and not slot.is_accepted_for(@request.required))
  claim if @booking is some(slot) {
    slot.has_no_guest_twice() and every guest in slot.guests { guest.has_accepted }
  }

  // A number stands for one hold.
  // allow(slow-guard): the policy limits a meeting's holds.
  claim every place, hold in @holds {
    (@booking is not some(slot) or not slot.is_known_by(hold.number))
      and every other, each in @holds { other == place or each.number != hold.number }
  }

  // Its holds overlap neither each other nor its slot, unless one is for that slot's stand-ins.
  // allow(slow-guard): the policy limits a meeting's holds.
  claim every place, hold in @holds {
    (@booking is not some(slot)
        or not slot.time.overlaps(hold.time)
        or (@is_short and hold.could_join(slot)))
      and every other, each in @holds { other == place or not each.time.overlaps(hold.time) }
  }

  // Nobody is on a hold that overlaps a time that they declined, ignored or withdrew from.
  // allow(slow-guard): this takes less than the search that placed each hold.
  claim every hold in @holds {
    every refusal in @refusals { not hold.takes(refusal.person, refusal.time) }
  }

  claim every method except [withdraw] { @remembers(old self) }
  claim every method except [rule_out, decline, withdraw, dismiss_silent, give_up_waiting] {
    @refusals == old @refusals
  }

  claim every method except [place_hold] {
    every hold in @holds { (old self).offers(hold.number, hold.time) }
  }

  claim every method except [place_hold, invite, set_displaced] { @holds_no_more_than(old self) }

  claim every method except [set_priority] { @request == old @request }
  claim every method { @max_holds == old @max_holds }

  // Nobody counts as having accepted a time unless they did.
  claim every method except [accept] { @has_no_new_acceptance(old self) }

  // Nobody is put on a hold without an invitation.
  claim every method except [place_hold, invite] {
    every hold in @holds {
      every guest in hold.guests { (old self).is_holding(hold.time, guest.person) }
    }
  }

  // A slot only changes if it's confirmed, given up or withdrawn from.
  claim every method except [confirm, seat_stand_ins, abandon, give_up_slot, withdraw] {
    @booking == old @booking and @is_short == old @is_short
  }

pub Meeting is Bytes

// How many times this meeting has the entry on a calendar.
pub spec fn Meeting.copies(self, entry: Entry) -> Int {
  claim result >= 0

  if @request.id != entry.meeting { return 0 }
  @holds.sum(hold => hold.copies(entry))
    + if @booking is some(slot) { slot.booked_copies(slot.guests, entry) } else { 0 }
}

// Whether carrying out the instructions takes the calendars from what `was` has to what this has.
pub spec fn Meeting.follows(self, was: Meeting, instructions: [Instruction]) -> Bool {
  every entry: Entry {
    @copies(entry) == was.copies(entry) + net_effect(instructions, entry)
  }
}

pub spec fn Meeting.offers(self, number: Int, time: Span) -> Bool {
  any hold in @holds { hold.number == number and hold.time == time }
}

pub spec fn Meeting.uses_number(self, number: Int) -> Bool {
  (@booking is some(slot) and slot.is_known_by(number))
    or any hold in @holds { hold.number == number }
}

pub spec fn Meeting.is_below(self, other: Meeting) -> Bool {
  @request.priority < other.request.priority
}

pub spec fn Meeting.is_held_at(self, person: Str, time: Span) -> Bool {
  any hold in @holds { hold.takes(person, time) }
}

pub spec fn Meeting.is_booked_at(self, person: Str, time: Span) -> Bool {
  @booking is some(slot) and slot.takes(person, time)
}

pub spec fn Meeting.holds_no_more_than(self, was: Meeting) -> Bool {
  every hold in @holds {
    any earlier in was.holds {
      earlier.time == hold.time
        and earlier.displaces == hold.displaces
        and every guest in hold.guests { earlier.has_guest(guest.person) }
    }
  }
}

// Whether this meeting may hold the person at this time, as far as the other is concerned.
pub spec fn Meeting.may_hold(
  self,
  person: Str,
  time: Span,
  displaces: [Text],
  other: Meeting,
) -> Bool {
  not other.is_held_at(person, time)
    and if other.is_booked_at(person, time) {
      @is_pursued()
        and other.is_below(self)
        and not other.is_displacing()
        and any id in displaces { id == other.request.id }
    }
}

// Whether this is `was` with one more hold, on which nobody has answered.
pub spec fn Meeting.has_added(
  self,
  was: Meeting,
  time: Span,
  people: [Text],
  displaces: [Text],
) -> Bool {
  @holds.size == was.holds.size + 1
    and @holds[..was.holds.size] == was.holds
    and @refusals == was.refusals
    and @holds.last() is some(hold)
    and hold.time == time
    and hold.displaces == displaces
    and (every guest in hold.guests { people.has(guest.person) and not guest.has_accepted })
    and every person in people { hold.has_guest(person) }
}

// Whether this meeting has the slot, and the guest is booked for it just as they are there.
pub spec fn Meeting.books(self, slot: Hold, guest: Guest) -> Bool {
  @booking is some(own)
    and own.number == slot.number
    and own.time == slot.time
    and own.guests.has(guest)
}

// Whether this is `was` once the hold is booked, beside those who stay if it's for the slot.
pub spec fn Meeting.has_booked(self, was: Meeting, hold: Hold) -> Bool {
  @request == was.request
    and not @is_short
    and @holds.is_empty()
    and @booking is some(slot)
    and slot.time == hold.time
    and if was.booking is some(before) and before.time == hold.time {
      slot.number == before.number
        and (every guest in before.guests { slot.guests.has(guest) })
        and every guest in slot.guests {
          before.guests.has(guest)
            or (hold.has_guest(guest.person) and guest.joined_under == hold.number)
        }
    } else {
      slot.number == hold.number and slot.guests == hold.guests
    }
}

// Whether the instructions confirm this time of this meeting to the person, under this number.
pub spec fn Meeting.is_confirmed_to(
  self,
  person: Str,
  number: Int,
  time: Span,
  instructions: [Instruction],
) -> Bool {
  any each in instructions {
    each.action == :confirm
      and each.meeting == @request.id
      and each.hold == number
      and each.time == time
      and each.person == person
  }
}

// Whether the hold has guests, and the instructions confirm it to them all.
pub spec fn Meeting.confirms(self, hold: Hold, instructions: [Instruction]) -> Bool {
  hold.guests.size > 0 and every guest in hold.guests {
    @is_confirmed_to(guest.person, hold.number, hold.time, instructions)
  }
}

// Whether this is `was` without this person in its slot, and they count as having declined it.
pub spec fn Meeting.has_lost(self, was: Meeting, person: Str) -> Bool {
  was.booking is some(before)
    and @booking is some(slot)
    and slot.number == before.number
    and slot.time == before.time
    and (every guest in slot.guests { guest.person != person and before.guests.has(guest) })
    and (every guest in before.guests { guest.person == person or slot.guests.has(guest) })
    and @is_turned_down_by(person, slot.time)
    and if @is_short { @remembers_answers(was) } else { @remembers(was) }
}

pub spec fn Meeting.is_turned_down_by(self, person: Str, time: Span) -> Bool {
  any refusal in @refusals {
    refusal.person == person and refusal.time == time and not refusal.is_presumed
  }
}

pub spec fn Meeting.remembers(self, was: Meeting) -> Bool {
  every refusal in was.refusals { @refusals.has(refusal) }
}

// Whether it still has each time that someone declined, ignored or withdrew from.
pub spec fn Meeting.remembers_answers(self, was: Meeting) -> Bool {
  every refusal in was.refusals { refusal.is_presumed or @refusals.has(refusal) }
}

// Whether the time has a length, and doesn't overlap this meeting's slot.
pub spec fn Meeting.could_move_to(self, time: Span) -> Bool {
  time.has_length() and (@booking is not some(slot) or not slot.time.overlaps(time))
}

// Whether none of these people has refused this time, or is booked for it already.
pub spec fn Meeting.could_invite(self, time: Span, people: [Text]) -> Bool {
  every person in people {
    not @is_refused_by(person, time) and not @is_booked_at(person, time)
  }
}

// Whether this meeting could hold these people at this time, as far as its own rules go.
pub spec fn Meeting.could_hold(self, time: Span, people: [Text]) -> Bool {
  time.has_length()
    and (not @keeps(time) or (@is_short and @has_slot_at(time)))
    and @could_invite(time, people)
}

pub spec fn Meeting.is_refused_by(self, person: Str, time: Span) -> Bool {
  any refusal in @refusals { refusal.person == person and refusal.time.overlaps(time) }
}

// Whether the time overlaps this meeting's slot, or one of its holds that displaces nothing.
pub spec fn Meeting.keeps(self, time: Span) -> Bool {
  (@booking is some(slot) and slot.time.overlaps(time))
    or any hold in @holds { hold.displaces.is_empty() and hold.time.overlaps(time) }
}

pub spec fn Meeting.is_holding(self, time: Span, person: Str) -> Bool {
  any hold in @holds {
    hold.time == time and any guest in hold.guests { guest.person == person }
  }
}

pub spec fn Meeting.has_acceptance(self, number: Int, time: Span, person: Str) -> Bool {
  any hold in @holds {
    hold.number == number
      and hold.time == time
      and any guest in hold.guests { guest.person == person and guest.has_accepted }
  }
}

pub spec fn Meeting.has_no_new_acceptance(self, was: Meeting) -> Bool {
  every hold in @holds {
    every guest in hold.guests {
      if guest.has_accepted { was.has_acceptance(hold.number, hold.time, guest.person) }
    }
  }
}

// Whether someone who is booked for this time is approved for the seat.
pub spec fn Meeting.has_seated(self, seat: Seat, time: Span) -> Bool {
  @booking is some(slot) and slot.time == time and any guest in slot.guests {
    guest.person == seat.person or seat.delegates.has(guest.person)
  }
}

// Whether this meeting's hold is accepted by the person who is told, and by someone for each seat
// that's still to be filled at that time.
pub spec fn Meeting.warrants(self, confirmation: Instruction) -> Bool {
  Instruction { meeting, hold, person, time, .. } = confirmation
  @request.id == meeting
    and @has_acceptance(hold, time, person)
    and every seat in @request.required {
      @has_seated(seat, time)
        or @has_acceptance(hold, time, seat.person)
        or any delegate in seat.delegates { @has_acceptance(hold, time, delegate) }
    }
}

// Whether each seat has someone who has accepted this hold's time, on the hold or in the slot.
pub spec fn Meeting.is_accepted(self, hold: Hold) -> Bool {
  every seat in @request.required {
    @has_seated(seat, hold.time) or any guest in hold.guests {
      guest.has_accepted and (guest.person == seat.person or seat.delegates.has(guest.person))
    }
  }
}

pub spec fn Meeting.spares_protected(self, calendars: Map<Text, Calendar>) -> Bool {
  every hold in @holds {
    every guest in hold.guests { is_unprotected(calendars, guest.person, hold.time) }
  }
}

pub fn Meeting.new(take request: Request, max_holds: HoldLimit) -> Meeting {
  proved require request.is_valid()

  Meeting { request, max_holds }
}

// The service vouches that each required person has accepted a meeting that's already arranged.
pub fn Meeting.existing(take request: Request, max_holds: HoldLimit, time: Span) -> Meeting {
  proved require request.is_valid()
  claim result.request == request and result.max_holds == max_holds and result.holds.is_empty()
  claim not result.is_short
  claim result.booking is some(slot)
    and slot.number == reported_slot
    and slot.time == time
    and every guest in slot.guests {
      guest.joined_under is none and any seat in request.required { seat.person == guest.person }
    }

  var guests = List<Guest>()
  for seat in request.required {
    guests.push_unique(Guest { person: seat.person, last_asked: time.start, has_accepted: true })
  }

  Meeting { request, max_holds, booking: Hold { number: reported_slot, time, guests } }
}

pub fn Meeting.has_slot_at(self, time: Span) -> Bool {
  @booking is some(slot) and slot.time == time
}

// Whether it wants a time for its own sake, and not only to make way for another.
pub fn Meeting.is_pursued(self) -> Bool { @booking is none or @is_short }

pub fn Meeting.hold_limit(self) -> Int {
  if @booking is none { @max_holds } else { 1 }
}

pub fn Meeting.has_room(self) -> Bool { @holds.size < @hold_limit() }

// The times that a new hold has to keep clear of. It would replace a hold that displaces others.
pub fn Meeting.kept_times(self) -> List<Span> {
  claim every time: Span { touches(result, time) == @keeps(time) }

  var times = @holds.filter_map(hold => if hold.displaces.is_empty() { hold.time } else { none })
  if @booking is some(booking) { times.push(booking.time) }
  times
}

pub fn Meeting.find_agreed_hold(self) -> Int? {
  claim if result is some(place) {
    0 <= place < @holds.size
      and @is_accepted(@holds[place])
      and every guest in @holds[place].guests { guest.has_accepted }
  }

  @holds.find_where(hold => {
    hold.guests.all(guest => guest.has_accepted)
      and @request.required.all(seat => @is_filled(seat, hold))
  })
}

// Whether the seat has someone at the hold's time. Stand-ins only have to fill what the slot
// doesn't.
fn Meeting.is_filled(self, seat: Seat, hold: Hold) -> Bool {
  hold.fills(seat) or (@booking is some(slot) and slot.time == hold.time and slot.fills(seat))
}

pub fn Meeting.is_displacing(self) -> Bool { @holds.any(hold => not hold.displaces.is_empty()) }

// Whether it only has a hold for another meeting's sake.
pub fn Meeting.is_asked_to_move(self) -> Bool { not @is_pursued() and not @holds.is_empty() }

// Whether it holds an open time that it could move to. A short meeting's hold may be for its own
// slot, or may displace others, and then it's no help to a meeting that needs that slot.
pub fn Meeting.has_new_time(self) -> Bool {
  @holds.any(hold => hold.displaces.is_empty() and not @has_slot_at(hold.time))
}

pub fn Meeting.find_agreed_move(self) -> Int? {
  if @has_new_time() { @find_agreed_hold() } else { none }
}

pub fn Meeting.is_in_the_way_of(self, hold: Hold) -> Bool {
  claim result == any guest in hold.guests { @is_booked_at(guest.person, hold.time) }

  @booking is some(booking) and booking.clashes(hold)
}

// Whether it's over, or no longer fits its window. A short meeting becomes a request first.
pub fn Meeting.is_finished(self, policy: ValidPolicy, now: Moment) -> Bool {
  claim if result {
    every entry: Entry { entry.time.end <= now or @copies(entry) == 0 }
  }

  if not @holds.is_empty() or @is_short { return false }
  if @booking is some(booking) { return booking.time.end <= now }
  @request.first_time(policy.soonest(now), policy.step) is none
}

// Whether this meeting wants a time of its own, and has a hold that the other is in the way of.
pub fn Meeting.needs_the_slot_of(self, other: Meeting) -> Bool {
  // Most meetings have no holds, and searches ask this of them all.
  if @holds.is_empty() { return false }
  @is_pursued() and @holds.any(hold => other.is_in_the_way_of(hold))
}

// Whether the hold has one of this meeting's people, at some time in its window or its slot.
pub fn Meeting.could_use(self, hold: Hold) -> Bool {
  (@request.window.overlaps(hold.time)
      or (@booking is some(slot) and slot.time.overlaps(hold.time)))
    and @request.required.any(seat => hold.fills(seat))
}

// Whether a search for room might try moving the other meeting.
pub fn Meeting.might_displace(self, other: Meeting) -> Bool {
  other.request.priority < @request.priority and other.booking is some(slot) and @could_use(slot)
}

// The hold is one of this meeting's, or its slot.
pub fn Meeting.empty_seats(self, hold: Hold) -> List<Seat> {
  @request.required.filter(seat => not @is_filled(seat, hold))
}

pub fn Meeting.place_hold(
  edit self,
  number: Int,
  time: Span,
  people: [Text],
  now: Moment,
  displaces: [Text] = [],
) -> List<Instruction> {
  require @has_room()
  proved require not @uses_number(number)
  proved require @could_hold(time, people) and not @is_displacing()
  claim @has_added(old self, time, people, displaces) and @holds[old @holds.size].number == number
  claim @follows(old self, result)
  claim every each in result {
    each.action == :invite and each.time == time and people.has(each.person)
  }

  var guests = List<Guest>()
  for person in people { guests.push_unique(Guest { person, last_asked: now }) }

  hold = Hold { number, time, guests, displaces }
  invitations = @tell_all(:invite, hold)
  @holds.push(hold)
  invitations
}

pub fn Meeting.invite(edit self, place: Int, people: [Text], now: Moment) -> List<Instruction> {
  require 0 <= place < @holds.size
  proved require every person in people {
    not @holds[place].has_guest(person) and people.count(each => each == person) == 1
  }

  proved require @could_invite(@holds[place].time, people)

  spec was = old @holds[place]
  claim @follows(old self, result)
  claim every each in result {
    each.action == :invite and each.time == was.time and people.has(each.person)
  }

  claim @holds == (old @holds).with_item_at(place, @holds[place])
    and @holds[place].has_invited(was, people)
  claim @refusals == old @refusals

  var invitations = List<Instruction>()
  for done, person in people {
    invariant @holds[place].has_invited(was, people[..done]) and @holds[place].has_no_guest_twice()
    invariant @follows(old self, invitations)

    @holds[place].guests.push(Guest { person, last_asked: now })
    invitations.push(@tell(:invite, @holds[place], person))
  }

  invitations
}

// Returns the invitation with the oldest wait, for each person whose wait outlasts a hold.
pub fn Meeting.waits_that_go_on(self, now: Moment) -> List<Guest> {
  var waits = List<Guest>()
  for hold in @holds {
    for guest in hold.guests {
      goes_on = match guest.wait {
        :unbroken =>
          hold.time.start <= now and not @holds.any(each => each.is_accepted_by(guest.person))
        :broken => false
        :going_on => true
      }

      if goes_on and not waits.any(wait => wait.person == guest.person) {
        waits.push(@oldest_wait(guest))
      }
    }
  }

  waits
}

// An older wait has had more reminders, or else had its last one sooner.
fn Meeting.oldest_wait(self, take oldest: Guest) -> Guest {
  for hold in @holds {
    guest = hold.guests.first_where(each => each.person == oldest.person) else continue
    if (-guest.reminders, guest.last_asked) < (-oldest.reminders, oldest.last_asked) {
      oldest = guest
    }
  }

  oldest
}

fn Meeting.hear_from(edit self, person: Str, now: Moment) {
  claim @follows(old self, [])
  claim @holds.size == old @holds.size
    and every place, was in old @holds { @holds[place].has_the_answers_of(was) }

  for edit hold in @holds {
    for edit guest in hold.guests {
      if guest.person == person { guest.break_silence(now) }
    }
  }
}

// Patience counts from each reminder, so after a long gap between calls nobody gets several at
// once. Each of `waits` covers all of its person's invitations.
pub fn Meeting.remind(edit self, policy: Policy, waits: [Guest], now: Moment) -> List<Instruction> {
  claim @holds.size == old @holds.size
    and (old self).holds_no_more_than(self)
    and @refusals == old @refusals
  claim every each in result {
    each.action == :remind and (old self).is_holding(each.time, each.person)
  }

  claim @follows(old self, result)

  var reminders = List<Instruction>()
  for hold in @holds {
    for guest in hold.guests {
      if guest.is_to_be_reminded(policy, waits, now) {
        reminders.push(@tell(:remind, hold, guest.person))
      }
    }
  }

  for edit hold in @holds {
    for edit guest in hold.guests { guest.count_reminder(policy, waits, now) }
  }

  reminders
}

pub fn Meeting.accept(edit self, place: Int, person: Str, now: Moment) {
  require 0 <= place < @holds.size
  spec number = old @holds[place].number
  spec time = old @holds[place].time

  claim @follows(old self, [])

  // An acceptance counts for one person, at one time.
  claim every hold in @holds {
    if hold.number == number {
      every guest in hold.guests { guest.person != person or guest.has_accepted }
    }
  }

  claim @has_acceptance(number, time, person) or not old @holds[place].has_guest(person)
  claim every hold in @holds {
    every guest in hold.guests {
      if guest.has_accepted {
        (old self).has_acceptance(hold.number, hold.time, guest.person)
          or (hold.number == number and hold.time == time and guest.person == person)
      }
    }
  }

  // Mail may deliver an acceptance twice, and that's no new answer.
  if not @holds[place].is_accepted_by(person) { @hear_from(person, now) }
  @holds[place].mark_accepted(person)
}

pub fn Meeting.decline(edit self, place: Int, person: Str, now: Moment) -> Instruction {
  require 0 <= place < @holds.size
  proved require @holds[place].has_guest(person)
  claim every hold in @holds {
    hold.number != old @holds[place].number or not hold.has_guest(person)
  }

  claim result.action == :release and @follows(old self, [result])

  @hear_from(person, now)
  release = @dismiss(place, person)
  @rule_out(person, release.time)
  release
}

pub fn Meeting.set_displaced(edit self, place: Size, take ids: List<Text>) {
  require place < @holds.size
  claim @follows(old self, [])
  claim @holds == (old @holds).with_item_at(place, Hold { ..old @holds[place], displaces: old ids })

  @holds[place].displaces = ids
}

pub fn Meeting.set_priority(edit self, priority: Int) {
  claim @request == Request { ..old @request, priority } and @holds == old @holds
  claim @follows(old self, [])

  @request.priority = priority
}

// Remembers not to ask this person about this time again.
pub fn Meeting.rule_out(edit self, person: Str, time: Span, is_presumed: Bool = false) {
  proved require not @is_held_at(person, time)
  claim @holds == old @holds and any refusal in @refusals {
    refusal.person == person and refusal.time == time and refusal.is_presumed == is_presumed
  }

  @refusals.push(Refusal { person, time, is_presumed })
}

// Takes one guest off a hold. The other guests' answers stand.
pub fn Meeting.dismiss(edit self, place: Int, person: Str) -> Instruction {
  require 0 <= place < @holds.size
  proved require @holds[place].has_guest(person)
  claim every hold in @holds {
    hold.number != old @holds[place].number or not hold.has_guest(person)
  }

  claim @holds.size == old @holds.size and not @is_held_at(person, result.time)

  claim @follows(old self, [result])

  @holds[place].guests.retain(guest => guest.person != person)
  @tell(:release, @holds[place], person)
}

// Whether this person is booked for the meeting, and it's yet to begin.
pub fn Meeting.may_lose(self, person: Str, now: Moment) -> Bool {
  @booking is some(slot) and slot.has_guest(person) and now < slot.time.start
}

// Takes this person off the slot, which the others keep.
pub fn Meeting.withdraw(edit self, person: Str) -> List<Instruction> {
  proved require @booking is some(booked) and booked.has_guest(person)
  claim @has_lost(old self, person) and @holds == old @holds
  claim if @is_short {
    every refusal in @refusals { not refusal.is_presumed }
  }

  claim only_releases(result)
  claim @follows(old self, result)

  var slot = @booking else panic("only a booked meeting has anyone to lose")
  releases = @release_from(slot, slot.guests.filter(guest => guest.person == person))
  @rule_out(person, slot.time)
  slot.guests.retain(guest => guest.person != person)
  @is_short = @request.required.any(seat => not slot.fills(seat))
  @booking = slot
  if @is_short { @refusals.retain(refusal => not refusal.is_presumed) }
  releases
}

// Takes a person off each hold whose time they can no longer make.
pub fn Meeting.dismiss_where_busy(
  edit self,
  person: Str,
  is_busy: fn(Span) -> Bool,
) -> List<Instruction> {
  claim every hold in @holds { not (hold.has_guest(person) and is_busy(hold.time)) }
  claim only_releases(result)
  claim @follows(old self, result)

  var releases = List<Instruction>()
  for place in 0..@holds.size {
    if @holds[place].has_guest(person) and is_busy(@holds[place].time) {
      releases.push(@dismiss(place, person))
    }
  }

  releases
}

// Takes these people off each hold that overlaps the time.
pub fn Meeting.give_way_to(edit self, people: [Text], time: Span) -> List<Instruction> {
  claim every person in people { not @is_held_at(person, time) }
  claim only_releases(result)
  claim @follows(old self, result)

  var releases = List<Instruction>()
  for person in people {
    releases += @dismiss_where_busy(person, held => held.overlaps(time))
  }

  releases
}

// Takes those who are booked for the other meeting off each hold at that time, unless this one is
// the more important.
pub fn Meeting.defer_to(edit self, other: Meeting) -> List<Instruction> {
  claim other.is_below(self) or not @needs_the_slot_of(other)
  claim if other.is_below(self) or not (old self).needs_the_slot_of(other) {
    self == old self and result.is_empty()
  }

  claim only_releases(result)
  claim @follows(old self, result)

  if @request.priority > other.request.priority or not @needs_the_slot_of(other) { return [] }
  slot = other.booking else return []
  @give_way_to(slot.guests.map(guest => guest.person), slot.time)
}

// Treats each guest who has ignored their last reminder as having declined. Whoever ignores a
// request to move isn't asked again, or they could keep a more important meeting waiting for good.
pub fn Meeting.dismiss_silent(
  edit self,
  policy: Policy,
  waits: [Guest],
  now: Moment,
  question: Question,
) -> List<Instruction> {
  proved require question != :move or @booking is not none
  claim only_releases(result)
  claim @follows(old self, result)

  var releases = @give_up_waiting(policy, waits, now, question)
  for place in 0..@holds.size {
    // Saying this in both loops saves a long search for the proof.
    invariant @holds_no_more_than(old self) and @has_no_new_acceptance(old self)

    while @holds[place].guests.first_where(guest => guest.has_lapsed(policy, now)) is some(guest) {
      invariant place < @holds.size and @follows(old self, releases)
      invariant @holds_no_more_than(old self) and @has_no_new_acceptance(old self)

      person = copy guest.person
      release = @dismiss(place, person)
      @rule_out(person, release.time)
      if question == :move { @rule_out(person, @request.window, is_presumed: true) }
      releases.push(release)
    }
  }

  releases
}

// If a wait that went on has run out, its person has ignored all their invitations. Near times
// would only begin unanswered again, so they've ignored those too.
fn Meeting.give_up_waiting(
  edit self,
  policy: Policy,
  waits: [Guest],
  now: Moment,
  question: Question,
) -> List<Instruction> {
  claim only_releases(result)
  claim @follows(old self, result)

  var releases = List<Instruction>()
  for wait in waits {
    invariant @holds_no_more_than(old self) and @has_no_new_acceptance(old self)
    invariant @follows(old self, releases)

    if not wait.has_lapsed(policy, now) { continue }
    ignored = @dismiss_where_busy(wait.person, _ => true)
    for release in ignored { @rule_out(wait.person, release.time) }

    match question {
      :time => @rule_out(wait.person, Span { start: now, end: now + policy.whole_wait() })
      :move => @rule_out(wait.person, @request.window, is_presumed: true)
      :forgiven_move => {}
    }

    releases += ignored
  }

  releases
}

pub fn Meeting.release_hold(edit self, place: Int) -> List<Instruction> {
  require 0 <= place < @holds.size
  claim @follows(old self, result)
  claim @holds == (old @holds).without(place) and tells_all(result, :release, old @holds[place])

  hold = @holds.remove(place)
  @tell_all(:release, hold)
}

pub fn Meeting.release_where(edit self, is_unwanted: fn(Hold) -> Bool) -> List<Instruction> {
  claim @holds.size <= old @holds.size
  claim every hold in @holds { not is_unwanted(hold) and (old @holds).has(hold) }
  claim (self == old self and result.is_empty()) or any hold in old @holds { is_unwanted(hold) }
  claim every hold in old @holds {
    if is_unwanted(hold) { tells_all(result, :release, hold) } else { @holds.has(hold) }
  }

  claim only_releases(result)
  claim @follows(old self, result)

  var releases = List<Instruction>()
  while @holds.find_where(is_unwanted) is some(place) {
    invariant every hold in old @holds {
      @holds.has(hold) or (is_unwanted(hold) and tells_all(releases, :release, hold))
    }

    releases += @release_hold(place)
  }

  releases
}

// It's too late to confirm a time that has begun, or to move a meeting that has.
pub fn Meeting.release_begun_holds(edit self, now: Moment) -> List<Instruction> {
  claim only_releases(result)
  claim @follows(old self, result)

  has_begun = @booking is some(booking) and booking.time.start <= now
  @release_where(hold => has_begun or hold.time.start <= now)
}

pub fn Meeting.release_holds(edit self) -> List<Instruction> {
  claim only_releases(result)
  claim @follows(old self, result)
  claim @holds.is_empty()
  claim every hold in old @holds { tells_all(result, :release, hold) }

  var releases = List<Instruction>()
  for hold in @holds { releases += @tell_all(:release, hold) }

  @holds.clear()
  releases
}

// Books an agreed hold. Only then does it release the others, and the slot that it had before.
pub fn Meeting.confirm(edit self, place: Int) -> List<Instruction> {
  require 0 <= place < @holds.size
  proved require @is_accepted(@holds[place])
  proved require every guest in @holds[place].guests { guest.has_accepted }
  spec agreed = old @holds[place]

  claim @has_booked(old self, agreed) and @confirms(agreed, result)
  claim every each in result {
    each.action == :release or (each.hold == agreed.number and (old self).warrants(each))
  }

  claim every each in result {
    each.action == :release or (each.time == agreed.time and agreed.has_guest(each.person))
  }

  claim @follows(old self, result) and every each in result { each.action != :invite }
  claim every other, hold in old @holds { other == place or tells_all(result, :release, hold) }
  claim if old @booking is some(slot) { slot.time == agreed.time or releases_slot(result, slot) }

  if @has_slot_at(@holds[place].time) { return @seat_stand_ins() }
  chosen = @holds.remove(place)
  instructions = @tell_all(:confirm, chosen) + @abandon()
  @booking = Hold { ..chosen, displaces: [] }
  instructions
}

fn Meeting.seat_stand_ins(edit self) -> List<Instruction> {
  proved require @holds.size == 1 and @has_slot_at(@holds[0].time) and @is_accepted(@holds[0])
  proved require every guest in @holds[0].guests { guest.has_accepted }
  spec hold = old @holds[0]

  claim @has_booked(old self, hold) and @confirms(hold, result)
  claim every each in result {
    each.hold == hold.number
      and each.time == hold.time
      and hold.has_guest(each.person)
      and (old self).warrants(each)
  }

  claim @follows(old self, result) and every each in result { each.action != :invite }

  agreed = @holds.remove(0)
  confirmations = @tell_all(:confirm, agreed)
  if edit @booking is some(slot) {
    slot.guests += agreed.guests.map(guest => Guest { ..guest, joined_under: agreed.number })
  }

  @is_short = false
  confirmations
}

// Takes all of the meeting off the calendars.
pub fn Meeting.abandon(edit self) -> List<Instruction> {
  claim only_releases(result)
  claim @follows(old self, result)
  claim @holds.is_empty() and @booking is none
  claim every hold in old @holds { tells_all(result, :release, hold) }
  claim if old @booking is some(slot) { releases_slot(result, slot) }

  releases = @release_holds()
  releases + @give_up_slot()
}

// Whether its slot has begun with a seat still empty.
pub fn Meeting.is_past_rescue(self, now: Moment) -> Bool {
  @is_short and @booking is some(slot) and slot.time.start <= now
}

// Turns the meeting back into a request, which keeps any hold for another time.
pub fn Meeting.give_up_slot(edit self) -> List<Instruction> {
  claim only_releases(result)
  claim @follows(old self, result)
  claim @booking is none and every hold in @holds { (old @holds).has(hold) }
  claim if old @booking is some(slot) { releases_slot(result, slot) }

  slot = copy @booking else return []
  releases = @release_where(hold => hold.time == slot.time)
  @booking = none
  @is_short = false
  releases + @release_from(slot, slot.guests)
}

fn Meeting.release_from(self, slot: Hold, guests: [Guest]) -> List<Instruction> {
  claim only_releases(result) and if guests == slot.guests { releases_slot(result, slot) }
  claim every entry: Entry {
    net_effect(result, entry)
      == if @request.id == entry.meeting { -slot.booked_copies(guests, entry) } else { 0 }
  }

  guests.map(guest => {
    Instruction { ..@tell(:release, slot, guest.person), hold: slot.number_for(guest) }
  })
}

// Every instruction is made here.
fn Meeting.tell(self, action: Action, hold: Hold, person: Str) -> Instruction {
  proved require action != :confirm or @is_accepted(hold)

  Instruction {
    action,
    meeting: @request.id,
    hold: hold.number,
    person,
    time: hold.time,
    displaces: hold.displaces,
    moves_from: if @has_slot_at(hold.time) { none } else { @booking?.time },
  }
}

fn Meeting.tell_all(self, action: Action, hold: Hold) -> List<Instruction> {
  proved require action != :confirm or @is_accepted(hold)
  claim tells_all(result, action, hold)
  claim every each in result {
    each.action == action
      and each.meeting == @request.id
      and each.hold == hold.number
      and each.time == hold.time
      and hold.has_guest(each.person)
  }

  claim every entry: Entry {
    net_effect(result, entry)
      == if @request.id == entry.meeting { action.effect() * hold.copies(entry) } else { 0 }
  }

  hold.guests.map(guest => @tell(action, hold, guest.person))
}
