// A stand-in for the calendar service. It knows only what it reported and what it was told to do,
// and checks the rules in NOTES.md from that. It calls none of the library's code.
//
// After `follow` come its bookkeeping, a `check_` function for each rule, and the questions that
// both of those ask.

import /negotiator { Availability, Event, Outcome }
import ./hold { Instruction }
import ./policy { Policy }
import ./request { Request, Seat }
import ./span { Span }

pub data Entry {
  meeting: Text,
  hold: Int,
  person: Text,
  time: Span,
  is_firm: Bool = false,
  is_accepted: Bool = false,
  // When the invitation or the latest reminder went out.
  last_asked: Moment? = none,
  reminders: Int = 0,
  // The call in which the wait for an answer began.
  first_call: Int = 0,
}

pub data Service {
  policy: Policy,
  now: Moment,
  calendars: Map<Text, Availability> = Map(),
  requests: Map<Text, Request> = Map(),
  // Their ids, in the order that they were reported.
  reported: List<Text> = [],
  // The time of each meeting that's booked, even if everyone has left it.
  slots: Map<Text, Span> = Map(),
  entries: List<Entry> = [],
  calls: Int = 0,
  // The latest call in which each person answered, by meeting and person.
  answers: Map<(Text, Text), Int> = Map(),
  // The waits that went on when a hold began, by meeting and person.
  waits: Map<(Text, Text), Entry> = Map(),
  // The entries that were declined, ignored or withdrawn from.
  refused: List<Entry> = [],
  // An entry for the meeting's whole window, for each who has ignored a request to move it.
  left_alone: List<Entry> = [],
  tally: Tally = Tally {},
}

// How often the rarer things happened, so that tests can show that their days reach them. No check
// reads this.
pub data Tally {
  // How many guests have left a slot for a more important meeting.
  moves: Int = 0,
  lapses: Int = 0,
  // How many ignored moves a withdrawal has forgiven.
  forgiven: Int = 0,
  // How many guests a change of priority has taken off holds.
  outranked: Int = 0,
  endings: List<Ending> = [],
  wait_endings: List<WaitEnding> = [],
}

// How a meeting stopped being short.
pub type Ending = stand_ins | open_time | made_room | slot_began

// How a wait that went on came to an end.
pub type WaitEnding = answered | uninvited | ignored | ignored_move

fn Entry.key(self) -> (Text, Text) { (@meeting, @person) }

fn overlap(a: Span, b: Span) -> Bool { a.start < b.end and b.start < a.end }

fn clash(a: Entry, b: Entry) -> Bool { a.person == b.person and overlap(a.time, b.time) }

// How things stood in one call, after its event and before its outcome was carried out.
data Call {
  // This leaves out the releases that `leave_slots` has dealt with.
  outcome: Outcome,
  before: List<Entry>,
  // The firm entries, apart from an abandoned meeting's.
  booked: List<Entry>,
  short: List<Text>,
  // The held entries that can't stand.
  dropped: List<Entry>,
}

// Takes in an event that the library accepted, carries out its outcome, and checks every rule.
pub fn Service.follow(edit self, event: Event, outcome: Outcome) {
  call = @take_in(event, outcome)
  for instruction in call.outcome.instructions {
    @check_instruction(instruction, call)
    @carry_out(instruction)
    @check_every_slot_has_someone(call)
  }

  for instruction in call.outcome.instructions { @check_displaced(instruction, call.booked) }

  @check_nothing_is_left_for_later(call)
  @check_releases_have_reasons(call)
  @check_slots_are_only_left_for_a_reason(call)
  @check_expired(outcome.expired)
  @count_moves_and_rescues(call)

  @tend_waits()
  @forget_finished(outcome.expired)
  @check_no_meeting_is_lost(outcome)
  for _, request in @requests {
    @check_holds(request)
    @check_moves_are_needed(request)
    @check_has_not_expired(request)
    @check_turn(request, call.before, call.outcome)
    @check_right_of_way(request)
  }
}

// Records the event, and all that follows from it and the clock.
fn Service.take_in(edit self, event: Event, whole: Outcome) -> Call {
  @calls += 1
  @hear_answer(event)
  @carry_waits()
  was_a_move = event is :withdraw(left) and @is_move(left.meeting)
  @record(event)
  outcome = @leave_slots(event, whole)
  dropped = @drop_outs(event)

  standing = @without_void_holds(event)
  if event is :reprioritize(_) { @tally.outranked += @entries.size - standing.entries.size }
  @record_lapses(standing)
  @end_lapsed_waits(standing, event, was_a_move)
  if event is :withdraw(left) and @is_short(left.meeting) { @forgive(left.meeting) }

  booked = @entries.filter(entry => entry.is_firm and @requests.has(entry.meeting))
  Call { outcome, before: @entries, booked, short: @short_meetings(), dropped }
}

// Any answer ends a wait that went on, and the person's other invitations then wait afresh.
fn Service.hear_answer(edit self, event: Event) {
  :reply(reply) = event else return
  answered = copy @entries.first_where(
    each => each.hold == reply.hold and each.person == reply.person
  ) else return
  if answered.is_accepted and reply.answer == :accept { return }
  @answers[answered.key()] = @calls
  if @waits.swap_remove(answered.key()) is none { return }
  @tally.wait_endings.push(:answered)
  for edit entry in @entries {
    if entry.key() == answered.key() and not entry.is_firm {
      entry = Entry { ..entry, last_asked: @now, reminders: 0, first_call: @calls }
    }
  }
}

// When a hold begins, the oldest wait of each who is silent goes on, and covers their invitations.
fn Service.carry_waits(edit self) {
  for begun in @entries.filter(entry => not entry.is_firm and entry.time.start <= @now) {
    own = @invitations(begun.key())
    if own.any(entry => entry.is_accepted) { continue }

    // A wait that this call's answer starts afresh is newer than the hold's beginning.
    if @answers.get(begun.key()) is some(call) and (call > begun.first_call or call == @calls) {
      continue
    }

    _ = @waits.get_or_insert(begun.key(), own.sorted_by(entry => entry.first_call)[0])
  }

  for edit entry in @entries {
    if not entry.is_firm and @waits.get(entry.key()) is some(wait) {
      entry = Entry { ..entry, last_asked: wait.last_asked, reminders: wait.reminders }
    }
  }
}

// A reminder that was due has gone out by now, or else an invitation has served as one.
fn Service.tend_waits(edit self) {
  for key, wait in copy @waits {
    if @invitations(key).is_empty() {
      @waits.swap_remove(key)
      @tally.wait_endings.push(:uninvited)
    } else if @is_overdue(wait) {
      @waits[key] = Entry { ..wait, last_asked: @now, reminders: wait.reminders + 1 }
    }
  }
}

fn Service.invitations(self, key: (Text, Text)) -> List<Entry> {
  @entries.filter(entry => not entry.is_firm and entry.key() == key)
}

fn Service.record(edit self, event: Event) {
  match event {
    :availability(availability) => @calendars[availability.person] = availability
    :request(request) => @learn_of(request)
    :existing(existing) => {
      request = existing.request
      @learn_of(request)
      time = Span { start: existing.start, end: existing.start + request.length }
      @slots[request.id] = time
      for seat in request.required {
        @entries.push_unique(Entry {
          meeting: request.id,
          hold: 0,
          person: seat.person,
          time,
          is_firm: true,
          is_accepted: true,
        })
      }
    }
    :reply(reply) => {
      at = @entries.find_where(entry => entry.hold == reply.hold and entry.person == reply.person)
        else panic("a reply was taken from someone who wasn't invited")
      @entries[at].is_accepted = reply.answer == :accept
      if reply.answer == :decline { @refused.push(@entries[at]) }
    }
    :reprioritize(change) => @requests[change.meeting].priority = change.priority
    :abandon(id) => {
      @forget(id)
      @refused.retain(entry => entry.meeting != id)
      @left_alone.retain(entry => entry.meeting != id)
    }
    :withdraw(_) | :tick => {}
  }
}

fn Service.learn_of(edit self, request: Request) {
  @requests[request.id] = request
  @reported.push(request.id)
}

fn Service.forget(edit self, id: Str) {
  @requests.swap_remove(id)
  @reported.retain(each => each != id)
  @slots.swap_remove(id)
}

fn Service.forget_finished(edit self, expired: [Text]) {
  ended = @entries.filter(entry => entry.is_firm and entry.time.end <= @now)
  for id in expired + ended.map(entry => entry.meeting) { @forget(id) }

  @entries.retain(entry => not ended.has(entry))
}

// Releases whoever withdraws, and everyone whose slot has begun while it's short. The outcome has
// to do that before it takes any time, and the rest of it is returned.
fn Service.leave_slots(edit self, event: Event, outcome: Outcome) -> Outcome {
  var leaving = List<Entry>(), rest = copy outcome
  if event is :withdraw(withdrawal) {
    leaving = @slot_entries(withdrawal.meeting).filter(entry => entry.person == withdrawal.person)
    expect leaving.size == 1 and @now < leaving[0].time.start
    @refused += leaving
    @entries.retain(entry => not leaving.has(entry))
  }

  for id in @short_meetings() {
    if @now < @slots[id].start { continue }
    leaving += @slot_entries(id)
    @entries.retain(entry => not leaving.has(entry))
    @slots.swap_remove(id)
    @tally.endings.push(:slot_began)
  }

  for entry in leaving {
    at = rest.instructions.find_where(each => is_same(entry_for(each), entry))
      else panic("someone wasn't released")
    expect rest.instructions[..at + 1].all(each => each.action == :release)
    expect rest.instructions.remove(at).moves_from is none
  }

  rest
}

fn entry_for(instruction: Instruction) -> Entry {
  Instruction { meeting, hold, person, time, .. } = instruction
  Entry { meeting, hold, person, time }
}

// Returns the held entries that can't stand.
fn Service.drop_outs(self, event: Event) -> List<Entry> {
  var dropped = List<Entry>()
  for entry in @entries.filter(entry => not entry.is_firm) {
    if @is_void(entry, event) or @has_begun(entry) or @has_lapsed(entry) { dropped.push(entry) }

    // A further withdrawal leaves a seat on the stand-ins' hold, as if one of them had dropped out.
    if event is :withdraw(withdrawal)
        and withdrawal.meeting == entry.meeting
        and @slots.get(entry.meeting) == entry.time {
      dropped.push(Entry { ..entry, person: withdrawal.person })
    }
  }

  dropped
}

fn Service.without_void_holds(self, event: Event) -> Service {
  Service { ..self, entries: @entries.filter(entry => entry.is_firm or not @is_void(entry, event)) }
}

// Remembers the invitations that fall for silence alone.
fn Service.record_lapses(edit self, standing: Service) {
  for entry in standing.entries {
    if entry.is_firm or @has_begun(entry) or not @has_lapsed(entry) { continue }
    @refused.push(entry)
    if standing.is_move(entry.meeting) { @leave_alone(entry) }
    @tally.lapses += 1
  }
}

// `was_a_move` is about a meeting that someone withdraws from, before they did.
fn Service.end_lapsed_waits(edit self, standing: Service, event: Event, was_a_move: Bool) {
  for key, wait in copy @waits {
    id = wait.meeting
    if not @requests.has(id) or not @has_lapsed(wait) { continue }
    @waits.swap_remove(key)
    if standing.is_move(id) or (was_a_move and event is :withdraw(left) and left.meeting == id) {
      @leave_alone(wait)
      @tally.wait_endings.push(:ignored_move)
    } else {
      end = @now + (@policy.max_reminders + 1) * @policy.patience
      @refused.push(Entry { ..wait, time: Span { start: @now, end } })
      @tally.wait_endings.push(:ignored)
    }
  }
}

// Someone who ignores a request to move isn't asked again, for any time.
fn Service.leave_alone(edit self, entry: Entry) {
  @left_alone.push(Entry { ..entry, time: @requests[entry.meeting].window })
}

fn Service.forgive(edit self, id: Str) {
  @tally.forgiven += @left_alone.count(entry => entry.meeting == id)
  @left_alone.retain(entry => entry.meeting != id)
}

fn Service.carry_out(edit self, instruction: Instruction) {
  named = entry_for(instruction)
  match instruction.action {
    :invite => @entries.push(Entry { ..named, last_asked: @now, first_call: @calls })
    :remind => {
      at = @position_of(named)
      @entries[at].last_asked = @now
      @entries[at].reminders += 1
    }
    :confirm => {
      @entries[@position_of(named)].is_firm = true
      @slots[named.meeting] = named.time
    }
    :release => _ = @entries.remove(@position_of(named))
  }
}

fn Service.count_moves_and_rescues(edit self, call: Call) {
  @tally.moves += call.booked.count(
    was => not @entries.has(was) and not call.short.has(was.meeting)
  )
  for id in call.short {
    told = call.outcome.instructions.first_where(
      each => each.meeting == id and each.action == :confirm
    ) else continue
    @tally.endings.push(ending_of(told))
  }
}

fn ending_of(confirmation: Instruction) -> Ending {
  if confirmation.moves_from is none { return :stand_ins }
  if confirmation.displaces.is_empty() { :open_time } else { :made_room }
}

fn Service.check_instruction(self, instruction: Instruction, call: Call) {
  Instruction { action, meeting, person, time, .. } = instruction
  named = entry_for(instruction)

  // Nobody is offered time that they have protected, or that has begun.
  if action != :release { expect @can_attend(person, time) and time.start > @now }

  // Nobody hears of an invitation and its end at once.
  if action != :invite { expect call.before.any(entry => is_same(entry, named)) }

  slot = @slots.get(meeting)
  if action is :invite | :remind {
    expect instruction.moves_from == if slot == time { none } else { slot }
  }

  match action {
    :invite => @check_invitation(instruction, call)
    :remind => @check_reminder_is_due(@entries[@position_of(named)])
    :confirm => @check_confirmation(@entries[@position_of(named)])
    :release => {}  // Its reason may come later in the outcome.
  }
}

// An invitation suits the request, and only clashes with lesser meetings that it displaces.
fn Service.check_invitation(self, instruction: Instruction, call: Call) {
  Instruction { meeting, hold, person, time, .. } = instruction
  named = entry_for(instruction)
  slot = @slots.get(meeting)
  request = @requests[meeting]
  expect request.required.any(seat => admits(seat, person))
  if slot == time {
    expect @empty_seats(meeting).any(seat => admits(seat, person)) and instruction.displaces == []
  } else {
    expect request.window.start <= time.start and time.end <= request.window.end
    expect slot is not some(own) or not overlap(own, time)
  }

  expect time.end - time.start == request.length and not @has_refused(named)
  expect @gives_notice(time.start)
  if not (call.before + @entries).any(entry => entry.hold == hold) {
    @check_need_to_move(instruction, call.before, call.outcome)
  }

  for other in @entries.filter(other => clash(other, named)) {
    expect other.is_firm and @outranks(meeting, other.meeting)
    expect instruction.displaces.has(other.meeting)
  }
}

fn Service.check_reminder_is_due(self, entry: Entry) {
  expect @is_overdue(entry) and entry.reminders < @policy.max_reminders
}

// Only someone who has accepted is confirmed, and never for two things at once.
fn Service.check_confirmation(self, entry: Entry) {
  expect entry.is_accepted and not entry.is_firm
  expect not @entries.any(other => other.is_firm and clash(other, entry))
}

// A meeting is never without a slot, even between two instructions.
fn Service.check_every_slot_has_someone(self, call: Call) {
  expect call.booked.all(was => not @slot_entries(was.meeting).is_empty())
}

// Whoever drops out is released at once, and no reminder or lapse is left for a later call.
fn Service.check_nothing_is_left_for_later(self, call: Call) {
  expect not @entries.any(entry => call.dropped.any(gone => is_same(entry, gone)))
  expect not @entries.any(entry => @is_overdue(entry))
}

// Nobody loses a hold for nothing, as they would if their silence counted too soon.
fn Service.check_releases_have_reasons(self, call: Call) {
  for was in call.before {
    if not was.is_firm and not @entries.any(entry => is_same(entry, was)) {
      expect @may_release(was, call)
    }
  }
}

fn Service.may_release(self, entry: Entry, call: Call) -> Bool {
  Call { dropped, before, outcome, .. } = call
  if dropped.has(entry) { return true }

  // Otherwise the whole hold has to fall.
  if @entries.any(other => other.hold == entry.hold) { return false }
  if dropped.any(other => other.hold == entry.hold) { return true }

  // A move only loses its time to a meeting that's above all those that go on waiting for it.
  if @is_booked(entry.meeting) {
    entries = @entries.filter(other => before.any(was => is_same(was, other)))
    waiting = Service { ..self, entries }.waiting_for(entry.meeting)
    if not waiting.all(id => @invites_above(id, outcome)) { return false }
    if not @is_short(entry.meeting) { return true }
  }

  fellows = before.filter(other => other.hold == entry.hold)
  is_displacing = before.any(slot => slot.is_firm and fellows.any(fellow => clash(fellow, slot)))
  is_displacing or @invites_above(entry.meeting, outcome)
}

fn Service.invites_above(self, id: Str, outcome: Outcome) -> Bool {
  outcome.instructions.any(each => each.action == :invite and @outranks(each.meeting, id))
}

// A short meeting only leaves its slot for a new time that fills every seat. Any other only does
// because a more important meeting has been confirmed in its place.
fn Service.check_slots_are_only_left_for_a_reason(self, call: Call) {
  for was in call.booked.filter(was => not @entries.has(was)) {
    if call.short.has(was.meeting) {
      expect @slots[was.meeting] != was.time and not @is_short(was.meeting)
    } else {
      expect call.booked.any(
        slot => slot.meeting == was.meeting and @entries.any(entry => {
          entry.is_firm and clash(entry, slot) and @outranks(entry.meeting, was.meeting)
        })
      )
    }
  }
}

// A request expires once, and only when its window has no time left.
fn Service.check_expired(self, ids: [Text]) {
  expect Set.of(ids).size == ids.size
  for id in ids {
    expect not @is_booked(id) and @times_left(@requests[id]).is_empty()
  }
}

// Every short meeting is listed, and a meeting that's gone leaves nothing on anyone's calendar.
fn Service.check_no_meeting_is_lost(self, outcome: Outcome) {
  expect outcome.short == @short_meetings()
  expect @entries.all(entry => @requests.has(entry.meeting))
}

// An instruction lists just the meetings in its hold's way. A confirmation's have moved by now, so
// it goes by the slots that were `booked` before.
fn Service.check_displaced(self, instruction: Instruction, booked: [Entry]) {
  if instruction.action == :release { return }
  guests = @entries.filter(entry => entry.hold == instruction.hold)
  slots = if instruction.action == :confirm {
    copy booked
  } else {
    @entries.filter(entry => entry.is_firm)
  }

  in_the_way = slots.filter(slot => guests.any(guest => clash(guest, slot)))
  expect Set.of(instruction.displaces) == Set.of(in_the_way.map(slot => slot.meeting))
}

// A new hold only asks for a move on behalf of a meeting that has no open time. If several wait for
// one move, that's one of the most important, since the others' turns come later.
fn Service.check_need_to_move(self, first: Instruction, before: [Entry], outcome: Outcome) {
  if not first.displaces.is_empty() { expect @new_times_for(first.meeting, outcome) == [] }
  waiting = @waiting_for(first.meeting)

  // A rescue only turns to a new time if it can't have stand-ins, or has to leave its slot. It may
  // free one itself, by bumping a hold that was there before.
  if waiting.is_empty() and first.moves_from is some(slot) and @is_short(first.meeting) {
    lesser =
      before.filter(was => @requests.has(was.meeting) and @outranks(first.meeting, was.meeting))
    expect not Service { ..self, entries: @entries + lesser }.times_open_to(first.meeting, outcome)
      .has(slot)
  }

  expect waiting.is_empty() or waiting.any(id => {
    @new_times_for(id, outcome) == [] and not waiting.any(other => @outranks(other, id))
  })
}

fn Service.new_times_for(self, id: Str, outcome: Outcome) -> List<Span> {
  @times_open_to(id, outcome).filter(time => time != @slots.get(id))
}

// Leaves out the time that this outcome gives to a more important meeting, even further on. That
// may have been held until then by an invitation that was never sent.
fn Service.times_open_to(self, id: Str, outcome: Outcome) -> List<Span> {
  taken = outcome.instructions
    .filter(each => each.action == :invite and @outranks(each.meeting, id))
    .map(each => entry_for(each))

  Service { ..self, entries: @entries + taken }.open_times(@requests[id])
}

fn is_same(a: Entry, b: Entry) -> Bool {
  a.meeting == b.meeting and a.hold == b.hold and a.person == b.person and a.time == b.time
}

// A meeting keeps to its limit on holds, and each of those could still be confirmed.
fn Service.check_holds(self, request: Request) {
  own = @entries.filter(entry => entry.meeting == request.id)
  holds = Set.of(own.filter(entry => not entry.is_firm).map(entry => entry.hold))
  expect holds.size <= @hold_limit(request.id)
  expect own.all(entry => entry.is_firm or @can_attend(entry.person, entry.time))
  for entry in own {
    expect own.all(
      other => other.hold != entry.hold
        or (other.time == entry.time and other.is_firm == entry.is_firm)
    )
    if entry.is_firm {
      expect entry.time == @slots[request.id]
      continue
    }

    // Every hold has someone in each seat, if stand-ins are counted with those who stay. One that
    // they have all accepted is only waiting for a move.
    fellows =
      own.filter(other => other.hold == entry.hold or (other.is_firm and other.time == entry.time))
    expect request.required.all(seat => fellows.any(other => admits(seat, other.person)))
    if @is_pursued(request.id) and fellows.all(other => other.is_accepted) {
      expect @is_displacing(request.id)
    }
  }
}

// A meeting is asked to move just while another waits for its slot.
fn Service.check_moves_are_needed(self, request: Request) {
  own = @entries.filter(entry => entry.meeting == request.id)
  is_waited_for = not @waiting_for(request.id).is_empty()
  if is_waited_for {
    // Short or not, it holds an open time to move to.
    expect own.any(entry => entry.time != @slots[request.id]) and not @is_displacing(request.id)
  } else if not @is_pursued(request.id) {
    expect own.all(entry => entry.is_firm)
  }
}

// A request with no hold and no time left isn't kept.
fn Service.check_has_not_expired(self, request: Request) {
  if @is_booked(request.id) { return }
  expect @entries.any(entry => entry.meeting == request.id and not entry.is_firm)
    or not @times_left(request).is_empty()
}

// A move picks in the turn of the most important meeting that waits for it, and a rescue in its
// own. So no meeting is left without a time that this outcome gave to either on behalf of lesser
// ones.
fn Service.check_turn(self, request: Request, before: [Entry], outcome: Outcome) {
  // It may have had its pick, and then lost that to a more important meeting.
  if @invites_above(request.id, outcome) { return }

  offers = @entries.filter(entry => {
    not entry.is_firm
      and @is_booked(entry.meeting)
      and @outranks(request.id, entry.meeting)
      and not before.any(was => was.hold == entry.hold)
      and @waiting_for(entry.meeting).all(id => @outranks(request.id, id))
  })

  first = outcome.instructions.find_where(each => offers.any(offer => offer.hold == each.hold))
    else return

  // What others released after the move picked wasn't open in this meeting's turn. Nor was a hold
  // that a rescue released just before it picked, which is its own or a lesser meeting's.
  rescues = offers.map(offer => offer.meeting).filter(id => @is_short(id))
  freed_later = before.filter(was => {
    is_for_a_rescue = not was.is_firm
      and @requests.has(was.meeting)
      and rescues.any(id => id == was.meeting or @outranks(id, was.meeting))
    was.meeting != request.id
      and outcome.instructions[if is_for_a_rescue { 0 } else { first }..].any(
        each => each.action == :release and each.hold == was.hold
      )
  })

  entries = @entries.filter(entry => not offers.has(entry)) + freed_later
  expect Service { ..self, entries }.missed_times(request) == []
}

// No meeting is left without a hold while only holds that matter less stand in its way.
fn Service.check_right_of_way(self, request: Request) {
  if @entries.any(entry => entry.meeting == request.id and not entry.is_firm) { return }
  entries = @entries.filter(entry => {
    entry.is_firm
      or not @outranks(request.id, entry.meeting)
      or @waiting_for(entry.meeting).any(id => not @outranks(request.id, id))
  })

  // Stand-ins take nobody's hold.
  expect Service { ..self, entries }.missed_times(request)
    .all(time => time == @slots.get(request.id))
}

fn Service.position_of(self, named: Entry) -> Int {
  @entries.find_where(entry => is_same(entry, named)) else panic("there's no such entry")
}

fn Service.is_move(self, id: Str) -> Bool {
  if @is_short(id) { not @waiting_for(id).is_empty() } else { @is_booked(id) }
}

fn Service.is_void(self, entry: Entry, event: Event) -> Bool {
  not @requests.has(entry.meeting)
    or @has_refused(entry)
    or not @can_attend(entry.person, entry.time)
    or @entries.any(slot => {
      event is :existing(existing) and existing.request.id == slot.meeting and clash(slot, entry)
    })
    or (event is :reprioritize(_) and @entries.any(slot => {
      slot.is_firm and clash(slot, entry) and not @outranks(entry.meeting, slot.meeting)
    }))
}

fn Service.has_begun(self, entry: Entry) -> Bool {
  entry.time.start <= @now or (@slots.get(entry.meeting) is some(slot) and slot.start <= @now)
}

fn Service.is_overdue(self, entry: Entry) -> Bool {
  not entry.is_accepted and entry.last_asked is some(asked) and asked + @policy.patience <= @now
}

fn Service.has_lapsed(self, entry: Entry) -> Bool {
  @is_overdue(entry) and entry.reminders == @policy.max_reminders
}

// The ids of the meetings that have a hold over this one's slot.
fn Service.waiting_for(self, id: Str) -> List<Text> {
  slot = @slot_entries(id)
  @entries
    .filter(entry => not entry.is_firm and slot.any(booked => clash(booked, entry)))
    .map(entry => entry.meeting)
}

// Returns the open times of a meeting that either has room for a hold or is displacing another.
pub fn Service.missed_times(self, request: Request) -> List<Span> {
  own = @entries.filter(entry => entry.meeting == request.id and not entry.is_firm)
  is_displacing = @is_displacing(request.id)
  is_full =
    not is_displacing and Set.of(own.map(entry => entry.hold)).size == @hold_limit(request.id)
  if is_full or not @is_pursued(request.id) { return [] }
  if is_displacing { return @without_moves_for(request.id).open_times(request) }
  @open_times(request).filter(time => not own.any(entry => overlap(entry.time, time)))
}

// The calendars without the new time of each move that only this meeting waits for.
fn Service.without_moves_for(self, id: Str) -> Service {
  entries = @entries.filter(entry => {
    waiting = @waiting_for(entry.meeting)
    entry.is_firm or waiting.is_empty() or waiting.any(other => other != id)
  })

  Service { ..self, entries }
}

// The meeting's own holds don't count as taken. Its slot is listed if there are stand-ins for it.
fn Service.open_times(self, request: Request) -> List<Span> {
  var times = List<Span>()
  slot = @slots.get(request.id)
  if slot is some(time)
      and @gives_notice(time.start)
      and @can_fill(request.id, @empty_seats(request.id), time) {
    times.push(time)
  }

  if request.required.any(seat => not @calendars.has(seat.person)) { return times }
  times + @times_left(request).filter(time => {
    (slot is not some(own) or not overlap(own, time))
      and @can_fill(request.id, request.required, time)
  })
}

fn Service.can_fill(self, id: Str, seats: [Seat], time: Span) -> Bool {
  seats.all(seat => {
    @is_open(id, seat.person, time) or seat.delegates.any(delegate => @is_open(id, delegate, time))
  })
}

fn Service.is_open(self, meeting: Str, person: Str, time: Span) -> Bool {
  wanted = Entry { meeting, hold: 0, person, time }
  @can_attend(person, time)
    and not @has_refused(wanted)
    and not @entries.any(entry => entry.meeting != meeting and clash(entry, wanted))
}

fn Service.times_left(self, request: Request) -> List<Span> {
  var times = List<Span>(), start = request.window.start
  while start + request.length <= request.window.end {
    if @gives_notice(start) { times.push(Span { start, end: start + request.length }) }
    start += @policy.step
  }

  times
}

fn Service.gives_notice(self, start: Moment) -> Bool {
  start > @now and start - @now >= @policy.notice
}

// The tests report free spans that don't touch.
fn Service.can_attend(self, person: Str, time: Span) -> Bool {
  calendar = @calendars.get(person) else return false
  calendar.free.any(span => span.start <= time.start and time.end <= span.end)
    and not calendar.protected.any(span => overlap(span, time))
}

fn Service.has_refused(self, wanted: Entry) -> Bool {
  @refused.any(entry => entry.meeting == wanted.meeting and clash(entry, wanted))
    or @left_alone.any(entry => entry.meeting == wanted.meeting and clash(entry, wanted))
}

fn Service.is_booked(self, id: Str) -> Bool { @slots.has(id) }

fn Service.slot_entries(self, id: Str) -> List<Entry> {
  @entries.filter(entry => entry.meeting == id and entry.is_firm)
}

fn admits(seat: Seat, person: Str) -> Bool { seat.person == person or seat.delegates.has(person) }

fn Service.empty_seats(self, id: Str) -> List<Seat> {
  @requests[id].required.filter(seat => {
    not @entries.any(entry => entry.is_firm and entry.meeting == id and admits(seat, entry.person))
  })
}

fn Service.is_short(self, id: Str) -> Bool { @is_booked(id) and not @empty_seats(id).is_empty() }

fn Service.short_meetings(self) -> List<Text> { @reported.filter(id => @is_short(id)) }

fn Service.is_pursued(self, id: Str) -> Bool { not @is_booked(id) or @is_short(id) }

fn Service.is_displacing(self, id: Str) -> Bool {
  @entries.any(entry => {
    not entry.is_firm
      and entry.meeting == id
      and @entries.any(other => other.is_firm and clash(entry, other))
  })
}

fn Service.hold_limit(self, id: Str) -> Int {
  if @is_booked(id) { 1 } else { @policy.max_holds }
}

fn Service.outranks(self, id: Str, other: Str) -> Bool {
  @requests[id].priority > @requests[other].priority
}
