// Times, conversions and echo tests that any test may use.
import bindings { Link }

// The clock stands still in these tests.
pub fn now() -> MonotonicTime { Clock.monotonic() }
pub fn at(ms: Int) -> MonotonicTime { now() + ms * 1ms }

pub fn unchanged<Level: Copy + Owned>(level: Level) -> Level? { level }

pub fn unless_negative(level: Int) -> Int? {
  if level >= 0 { level } else { none }
}

// `unless_negative` refuses all of these.
pub const err = -1
pub const ok = -2
pub const typo = -4

pub fn is_within(written: Int, report: Int, tolerance: Int) -> Bool {
  (written - report).abs() <= tolerance
}

pub fn nearest_5(level: Int) -> Int { (level + 2) / 5 * 5 }
pub fn is_nearest_5(written: Int, report: Int) -> Bool { report == nearest_5(written) }
pub fn is_rounded_down(written: Int, report: Int) -> Bool { report == written / 5 * 5 }

// Returns the same link, except that its echo test also passes `ok_form` for every write.
pub fn allowing_ok<Value: Copy + Owned, Form: Equal + Copy + Owned>(
  link: Link<Value, Form>,
  take ok_form: Form,
) -> Link<Value, Form> {
  Link { ..link, is_echo: is_ok_or_echo(_, _, ok_form, link.is_echo) }
}

fn is_ok_or_echo<Form: Equal>(
  written: Form,
  report: Form,
  ok_form: Form,
  is_echo: fn(Form, Form) -> Bool,
) -> Bool {
  report == ok_form or is_echo(written, report)
}

// Steps are drawn in rounds, since a plain list is mostly short, and seldom fills a device's
// queues.
pub fn steps_of<Step: Copy + Owned>(rounds: [[Step; 8]]) -> List<Step> {
  rounds.flat_map(round => round.list())
}
