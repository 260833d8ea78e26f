// How soon after one write an endpoint may be sent the next.

pub type Pace {
  gap: Duration,
  // How long a write that isn't answered holds up the next.
  wait: Duration,
  pub readonly last_write: MonotonicTime? = none,
}

// A write that has timed out is no longer waited for.
pub fn Pace.new(gap: Duration, wait: Duration, timeout: Duration) -> Pace {
  Pace { gap, wait: min(wait, timeout) }
}

pub fn Pace.restart(edit self, now: MonotonicTime) { @last_write = now }

// Returns the earliest moment for the next write, given whether the last has been answered.
pub fn Pace.ready_at(self, is_answered: Bool) -> MonotonicTime {
  pause = if is_answered { @gap } else { max(@gap, @wait) }

  // With no pause nothing is held up, even if the caller's times are out of order.
  if pause > 0s and @last_write is some(time) { time + pause } else { MonotonicTime.distant_past() }
}

pub spec fn Pace.has_settings_of(self, other: Pace) -> Bool {
  @gap == other.gap and @wait == other.wait
}

pub spec fn Pace.is_zero(self) -> Bool { @gap <= 0s and @wait <= 0s }
