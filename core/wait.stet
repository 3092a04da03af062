// The clock that runs while someone doesn't answer. silence.stet says whose clock applies when.

import ./policy { Policy }

// Patience counts from each reminder, so after a long gap between calls nobody gets several at
// once.
pub data Wait { last_asked: Moment, reminders: Size }

fn Wait.is_late(self, policy: Policy, now: Moment) -> Bool { now - @last_asked >= policy.patience }

pub fn Wait.needs_reminder(self, policy: Policy, now: Moment) -> Bool {
  @is_late(policy, now) and @reminders < policy.max_reminders
}

// The wait once any reminder that's due has gone out.
pub fn Wait.reminded(take self, policy: Policy, now: Moment) -> Wait {
  if @needs_reminder(policy, now) {
    @reminders += 1
    @last_asked = now
  }

  self
}

pub fn Wait.has_lapsed(self, policy: Policy, now: Moment) -> Bool {
  @is_late(policy, now) and @reminders >= policy.max_reminders
}

// An older wait has had more reminders, or else had its last one sooner.
pub fn Wait.is_older_than(self, other: Wait) -> Bool {
  (-@reminders, @last_asked) < (-other.reminders, other.last_asked)
}
