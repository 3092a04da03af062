// Follows the wait for an answer, from the invitation to its lapse. Each invitation starts a
// `Wait`, which its `Guest` keeps between calls. Every call then takes these steps:
//
// 1. If a hold has begun while someone is silent, their oldest wait is carried over to all their
//    invitations, including those that this call sends.
// 2. If the event is an answer, that ends a carried wait. If it's a withdrawal that leaves the
//    meeting short, that forgives an ignored request to move.
// 3. A wait that has had all its reminders lapses, and counts as declining.
// 4. Once new holds are placed, reminders go out, and each guest keeps the wait that applies. So a
//    carried wait ends if its person is left with no invitation.

part of meeting

// What one call knows about a meeting's silent guests. `Negotiator.silences` notes it first of all.
pub data Silence {
  // The waits that are carried over, by person.
  carried: Map<Text, Wait> = Map(),
  // Whether the event forgives an ignored move. That covers one which only lapses in this call.
  is_forgiven: Bool = false,
}

fn Silence.wait_for(self, guest: Guest) -> Wait { @carried.get(guest.person) else guest.wait() }

pub fn Meeting.carried_waits(self, now: Moment) -> Map<Text, Wait> {
  var carried = Map<Text, Wait>()
  for hold in @holds {
    for guest in hold.guests {
      if @carries_wait(guest, hold, now) and not carried.has(guest.person) {
        carried[guest.person] = @oldest_wait(guest)
      }
    }
  }

  carried
}

fn Meeting.carries_wait(self, guest: Guest, hold: Hold, now: Moment) -> Bool {
  match guest.silence {
    :unbroken =>
      hold.time.start <= now and not @holds.any(each => each.is_accepted_by(guest.person))
    :broken => false
    :carried => true
  }
}

fn Meeting.oldest_wait(self, guest: Guest) -> Wait {
  var oldest = guest.wait()
  for hold in @holds {
    same = hold.guests.first_where(each => each.person == guest.person) else continue
    if same.wait().is_older_than(oldest) { oldest = same.wait() }
  }

  oldest
}

// This person has answered one of the meeting's holds.
fn Meeting.hear_from(edit self, person: Str, now: Moment) {
  claim @follows(old self, [])
  claim @holds.size == old @holds.size
    and every place, was in old @holds { @holds[place].has_the_answers_of(was) }

  for edit hold in @holds {
    for edit guest in hold.guests {
      if guest.person == person { break_silence(edit guest, now) }
    }
  }
}

fn break_silence(edit guest: Guest, now: Moment) {
  if guest.silence == :carried {
    guest.set_wait(Wait { last_asked: now, reminders: 0 })
    guest.silence = :unbroken
  } else {
    guest.silence = :broken
  }
}

// A wait that has run out. `time` is its invitation's, or none if it was carried to them all.
data Lapse { person: Text, time: Span? }

fn Meeting.lapses(self, silence: Silence, policy: Policy, now: Moment) -> List<Lapse> {
  var lapses = List<Lapse>()
  for person, wait in silence.carried {
    if wait.has_lapsed(policy, now) { lapses.push(Lapse { person, time: none }) }
  }

  for hold in @holds {
    for guest in hold.guests {
      if not guest.has_accepted
          and guest.wait().has_lapsed(policy, now)
          and not silence.carried.has(guest.person) {
        lapses.push(Lapse { person: guest.person, time: hold.time })
      }
    }
  }

  lapses
}

// Releases whoever has ignored their last reminder, and decides what their silence rules out.
pub fn Meeting.dismiss_silent(
  edit self,
  silence: Silence,
  is_move: Bool,
  policy: Policy,
  now: Moment,
) -> List<Instruction> {
  claim only_releases(result)
  claim @follows(old self, result)

  var releases = List<Instruction>()
  for lapse in @lapses(silence, policy, now) {
    invariant @holds_no_more_than(old self) and @has_no_new_acceptance(old self)

    is_carried = lapse.time is none
    ignored = @dismiss_where_busy(lapse.person, time => is_move or is_carried or lapse.time == time)
    for release in ignored { @rule_out(lapse.person, release.time) }

    releases += ignored
    if silence.is_forgiven { continue }
    if is_move {
      // If they were asked again, they could keep a more important meeting waiting for good.
      @rule_out(lapse.person, @request.window, is_presumed: true)
    } else if is_carried {
      // Near times would only begin unanswered again.
      @rule_out(lapse.person, Span { start: now, end: now + policy.whole_wait() })
    }
  }

  releases
}

// Whoever is invited again after a lapse is waited for afresh.
pub fn Silence.forget_lapsed(edit self, policy: Policy, now: Moment) {
  @carried.retain((_, wait) => not wait.has_lapsed(policy, now))
}

pub fn Meeting.remind(
  edit self,
  silence: Silence,
  policy: Policy,
  now: Moment,
) -> List<Instruction> {
  claim @holds.size == old @holds.size
    and (old self).holds_no_more_than(self)
    and @refusals == old @refusals
  claim every each in result {
    each.action == :remind and (old self).is_holding(each.time, each.person)
  }

  claim @follows(old self, result)

  var reminders = List<Instruction>()
  for hold in @holds {
    for guest in hold.guests {
      // An invitation that's sent as a reminder falls due serves as one.
      if guest.has_accepted or guest.last_asked == now { continue }
      if silence.wait_for(guest).needs_reminder(policy, now) {
        reminders.push(@tell(:remind, hold, guest.person))
      }
    }
  }

  for edit hold in @holds {
    for edit guest in hold.guests { silence.keep_waiting(edit guest, policy, now) }
  }

  reminders
}

fn Silence.keep_waiting(self, edit guest: Guest, policy: Policy, now: Moment) {
  if guest.has_accepted { return }
  guest.set_wait(@wait_for(guest).reminded(policy, now))
  if @carried.has(guest.person) { guest.silence = :carried }
}
