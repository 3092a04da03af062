// How hard the library pushes.

pub data Policy {
  // The most times that one meeting may hold at once.
  max_holds: Int = 3,
  // Meetings are offered to start at a multiple of this, counted from midnight on 1970-01-01, UTC.
  step: Duration = 30m,
  // No time is offered that starts sooner than this, or that has begun.
  notice: Duration = 1h,
  // How long to wait for an answer after an invitation or a reminder.
  patience: Duration = 24h,
  // Silence after this many reminders counts as declining.
  max_reminders: Int = 2,
}

pub fn Policy.is_valid(self) -> Bool {
  @max_holds >= 1 and @step > 0s and @notice >= 0s and @patience > 0s and @max_reminders >= 0
}

// The earliest start that may be offered. Even with no notice, a time mustn't have begun.
pub fn Policy.soonest(self, now: Moment) -> Moment {
  // Nothing can start at the very end of time.
  claim every start: Moment {
    if start < start + 1us {
      (result <= start) == (now < start and now + @notice <= start)
    }
  }

  now + max(@notice, 1us)
}

// How long it takes for silence to run out, if every reminder goes out when it's due.
pub fn Policy.whole_wait(self) -> Duration { @patience * @max_reminders + @patience }

pub type ValidPolicy = Policy where it.is_valid()
