// Decides what a notification or a numbered reply is. Nothing here changes the binding, and the
// caller then records what was decided. The functions that are marked inline are so for speed.

part of bindings

type Judgment =
  | expected_echo(Int)  // It matches that write, which hadn't been answered.
  | repeat              // It says nothing new.
  | lost_reply(Int)     // It matches that write, whose numbered reply may have been lost.
  | second_echo(Int)    // It matches that resend, which has been answered once already.
  | input               // It's a change, typed bad input or a garbled report.

// A notification is the first of these that fits.
inline fn Binding.judge(
  self,
  endpoint: Endpoint,
  report: Form,
  likeness: Likeness,
  now: MonotonicTime,
) -> Judgment {
  mirror = @mirrors[endpoint.index]
  is_repeat = mirror.repeats_garbled(report, now)
    or (likeness is not :new and not @heeds_old_reading(mirror, now))

  if mirror.find_expected_echo(report, now, is_repeat) is some(number) {
    return :expected_echo(number)
  }

  if is_repeat { return :repeat }

  // These two are weaker guesses, so they only explain a report that would otherwise be a change.
  if mirror.find_lost_reply(report, now) is some(number) and @converts(endpoint, report) {
    return :lost_reply(number)
  }

  if mirror.outbox.find_second_echo(report, now) is some(number) and @converts(endpoint, report) {
    return :second_echo(number)
  }

  :input
}

// How a notification compares with its endpoint's reading.
type Likeness =
  | new
  | same
  // The reading is an "OK", and this shows what that write left. It counts as the same, even if a
  // NaN keeps it from equaling itself.
  | replaces_ok

inline fn Binding.likeness(self, endpoint: Endpoint, report: Form) -> Likeness {
  mirror = @mirrors[endpoint.index]
  if mirror.matches_ok(report) and @converts(endpoint, report) { return :replaces_ok }

  // Typed bad input that had given way has to be recorded again to be protected. Forms that are
  // equal needn't convert alike, as with 0.0 and -0.0.
  if mirror.is_old_typo(report) and not @converts(endpoint, report) { return :new }
  if mirror.has_reading(report) { :same } else { :new }
}

// Whether an endpoint's old reading is a change, as it is once it shows that a write didn't take.
// But it mustn't undo a queued update, which the endpoint was never sent, or a change that itself
// began from an old reading.
fn Binding.heeds_old_reading(self, mirror: Mirror<Form>, now: MonotonicTime) -> Bool {
  not @is_from_old_reading and not mirror.is_queued() and mirror.has_missed_write(now)
}

internal fn Binding.is_garbled_reply(self, endpoint: Endpoint, number: Int, report: Form) -> Bool {
  not @mirrors[endpoint.index].outbox.is_echo_of(number, report) and not @converts(endpoint, report)
}

// Whether input can be read, and every endpoint can show its value.
fn Binding.converts(self, endpoint: Endpoint, input: Form) -> Bool {
  claim result == (@links[endpoint.index].to_value(input) is some(held) and @can_show(held))

  value = @links[endpoint.index].to_value(input) else return false
  @links.all(link => link.to_form(value) is not none)
}
