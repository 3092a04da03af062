// Chases the guests who don't answer.

part of meeting

// Returns the invitation with the oldest wait, for each person whose wait outlasts a hold.
pub fn Meeting.waits_that_go_on(self, now: Moment) -> List<Guest> {
  var waits = List<Guest>()
  for hold in @holds {
    for guest in hold.guests {
      goes_on = match guest.wait {
        :unbroken =>
          hold.time.start <= now and not @holds.any(each => each.is_accepted_by(guest.person))
        :broken => false
        :going_on => true
      }

      if goes_on and not waits.any(wait => wait.person == guest.person) {
        waits.push(@oldest_wait(guest))
      }
    }
  }

  waits
}

// An older wait has had more reminders, or else had its last one sooner.
fn Meeting.oldest_wait(self, take oldest: Guest) -> Guest {
  for hold in @holds {
    guest = hold.guests.first_where(each => each.person == oldest.person) else continue
    if (-guest.reminders, guest.last_asked) < (-oldest.reminders, oldest.last_asked) {
      oldest = guest
    }
  }

  oldest
}

fn Meeting.hear_from(edit self, person: Str, now: Moment) {
  claim @follows(old self, [])
  claim @holds.size == old @holds.size
    and every place, was in old @holds { @holds[place].has_the_answers_of(was) }

  for edit hold in @holds {
    for edit guest in hold.guests {
      if guest.person == person { guest.break_silence(now) }
    }
  }
}

// Patience counts from each reminder, so after a long gap between calls nobody gets several at
// once. Each of `waits` covers all of its person's invitations.
pub fn Meeting.remind(edit self, policy: Policy, waits: [Guest], now: Moment) -> List<Instruction> {
  claim @holds.size == old @holds.size
    and (old self).holds_no_more_than(self)
    and @refusals == old @refusals
  claim every each in result {
    each.action == :remind and (old self).is_holding(each.time, each.person)
  }

  claim @follows(old self, result)

  var reminders = List<Instruction>()
  for hold in @holds {
    for guest in hold.guests {
      if guest.is_to_be_reminded(policy, waits, now) {
        reminders.push(@tell(:remind, hold, guest.person))
      }
    }
  }

  for edit hold in @holds {
    for edit guest in hold.guests { guest.count_reminder(policy, waits, now) }
  }

  reminders
}

// Treats each guest who has ignored their last reminder as having declined. Whoever ignores a
// request to move isn't asked again, or they could keep a more important meeting waiting for good.
pub fn Meeting.dismiss_silent(
  edit self,
  policy: Policy,
  waits: [Guest],
  now: Moment,
  question: Question,
) -> List<Instruction> {
  proved require question != :move or @booking is not none
  claim only_releases(result)
  claim @follows(old self, result)

  var releases = @give_up_waiting(policy, waits, now, question)
  for place in 0..@holds.size {
    // Saying this in both loops saves a long search for the proof.
    invariant @holds_no_more_than(old self) and @has_no_new_acceptance(old self)

    while @holds[place].guests.first_where(guest => guest.has_lapsed(policy, now)) is some(guest) {
      invariant place < @holds.size and @follows(old self, releases)
      invariant @holds_no_more_than(old self) and @has_no_new_acceptance(old self)

      person = copy guest.person
      release = @dismiss(place, person)
      @rule_out(person, release.time)
      if question == :move { @rule_out(person, @request.window, is_presumed: true) }
      releases.push(release)
    }
  }

  releases
}

// If a wait that went on has run out, its person has ignored all their invitations. Near times
// would only begin unanswered again, so they've ignored those too.
fn Meeting.give_up_waiting(
  edit self,
  policy: Policy,
  waits: [Guest],
  now: Moment,
  question: Question,
) -> List<Instruction> {
  claim only_releases(result)
  claim @follows(old self, result)

  var releases = List<Instruction>()
  for wait in waits {
    invariant @holds_no_more_than(old self) and @has_no_new_acceptance(old self)
    invariant @follows(old self, releases)

    if not wait.has_lapsed(policy, now) { continue }
    ignored = @dismiss_where_busy(wait.person, _ => true)
    for release in ignored { @rule_out(wait.person, release.time) }

    match question {
      :time => @rule_out(wait.person, Span { start: now, end: now + policy.whole_wait() })
      :move => @rule_out(wait.person, @request.window, is_presumed: true)
      :forgiven_move => {}
    }

    releases += ignored
  }

  releases
}
