// An "OK" is a numbered reply that fails to convert, but passes the echo test for its write. While
// it's the reading, the first report of what that write left takes its place.
import bindings { Binding, Echoes, Link, Outcome }
import ./desk { Desk, tolerant, unpaced }
import ./helpers { allowing_ok, at, err, is_nearest_5, ok, typo }

const repeat = Outcome<Int> { verdict: :repeat }

fn desk_allowing_ok(echoes: Echoes = :numbered, tolerance: Int = 0) -> Desk {
  Desk.new(allowing_ok(tolerant(echoes, tolerance), ok))
}

// The device has said "OK" to write 2, of 80.
fn okayed_desk(echoes: Echoes = :numbered, tolerance: Int = 0) -> Desk {
  var desk = desk_allowing_ok(echoes, tolerance)
  expect desk.drag(80, 0) == [(2, 80)] and desk.reply(2, ok, 100).is_empty()
  desk
}

test "a status report after an OK doesn't undo a drag" {
  var desk = desk_allowing_ok(each(:numbered, :in_order, :any_order))
  expect desk.drag(50, 0) == [(2, 50)] and desk.drag(80, 100) == [(3, 80)]
  change = desk.binding.change
  expect desk.reply(2, ok, 120).is_empty() and desk.last_seen() == ok
  expect desk.hear(50, 150) == repeat
  expect desk.last_seen() == 50 and desk.status(150) == :awaiting_echo
  expect desk.reply(3, ok, 300).is_empty() and desk.hear(80, 1000) == repeat
  desk.expect_all_in_step(80, 1000)
  expect desk.binding.change == change and change.origin == :endpoint(desk.slider)
}

type Meanwhile = nothing | garbled_report | focus

test "a rounded report takes an OK's place, however late it comes" {
  var desk = Desk.new(allowing_ok(Link { ..unpaced(:numbered), is_echo: is_nearest_5 }, ok))
  expect desk.drag(83, 0) == [(2, 83)] and desk.reply(2, ok, 100).is_empty()
  match each(Meanwhile.all) {
    :nothing => {}
    :garbled_report => expect desk.hear(err, 30_000).verdict == :unreadable
    :focus => desk.binding.focused(desk.device)
  }

  expect desk.hear(85, 60_000) == repeat and desk.binding.value == 83
  expect desk.status(60_000) == :in_step and desk.last_seen() == 85
}

test "the old level after an OK is a change, and so then is the level that was written" {
  var desk = okayed_desk()
  expect desk.hear(20, 1000).verdict == :changed and desk.hear(80, 2000).verdict == :changed
}

test "the report that takes an OK's place can still show that a newer write has timed out" {
  var desk = okayed_desk()
  expect desk.drag(60, 60_000) == [(3, 60)]
  var late = copy desk, resent = copy desk
  expect desk.hear(80, 60_050) == repeat and desk.binding.value == 60
  expect late.hear(80, 70_000).verdict == :changed and late.binding.value == 80
  expect resent.resend(70_000) == [(4, 60)] and resent.hear(80, 70_050) == repeat
}

test "a report of a write that crossed with the knob doesn't undo the knob's change" {
  var desk = desk_allowing_ok()
  expect desk.drag(80, 0) == [(2, 80)] and desk.hear(70, 50).verdict == :changed
  expect desk.reply(2, ok, 100) == [(3, 70)]
  expect desk.hear(80, 150) == repeat and desk.binding.value == 70
  expect desk.reply(3, ok, 200).is_empty() and desk.hear(70, 1000) == repeat
  desk.expect_all_in_step(70, 1000)
}

test "an OK that was overtaken isn't the reading" {
  var desk = desk_allowing_ok()
  expect desk.drag(50, 0) == [(2, 50)] and desk.drag(80, 100) == [(3, 80)]
  expect desk.reply(3, ok, 200).is_empty() and desk.reply(2, ok, 250).is_empty()
  var other = copy desk
  expect desk.hear(80, 1000) == repeat and other.hear(50, 1000).verdict == :changed
}

test "only the first report that matches takes an OK's place" {
  var desk = okayed_desk(tolerance: 1)
  expect desk.hear(79, 1000) == repeat and desk.binding.value == 80
  expect desk.hear(81, 2000).verdict == :changed
}

test "typed bad input is the reading, whether it came before an OK or after it" {
  var desk = desk_allowing_ok()
  expect desk.drag(80, 0) == [(2, 80)]
  typed_at = each(50, 150)
  if typed_at > 100 { expect desk.reply(2, ok, 100).is_empty() }
  expect desk.binding.edited(desk.device, typo, at(typed_at)).verdict == :unreadable
  if typed_at < 100 { expect desk.reply(2, ok, 100).is_empty() }
  expect desk.status(150) == :invalid and desk.last_seen() == typo
  expect desk.hear(80, 200).verdict == :changed
  desk.expect_all_in_step(80, 200)
}

test "an OK keeps its write, even once that's too old for testing replies" {
  var desk = okayed_desk()
  for (level, ms) in [(50, 20_000), (60, 40_000), (70, 60_000)] { _ = desk.drag(level, ms) }
  expect desk.hear(80, 60_050) == repeat and desk.last_seen() == 80
}

test "a report that fails to convert doesn't take an OK's place, even if it matches" {
  var desk = okayed_desk(tolerance: 100)
  expect desk.hear(ok, 200) == repeat and desk.hear(err, 300).verdict == :unreadable
  expect desk.hear(80, 400) == repeat
  desk.expect_all_in_step(80, 400)
}

test "an OK that comes as a notification is a reading like any other" {
  var desk = okayed_desk(each(:in_order, :any_order))
  expect desk.drag(60, 200) == [(3, 60)] and desk.echo(ok, 300).is_empty()
  expect desk.last_seen() == ok and desk.hear(each(60, 80), 1000).verdict == :changed
}

test "an echo that only counts by a tie leaves an OK as the reading" {
  var desk = desk_allowing_ok(:any_order, tolerance: 1)
  for level in [41, 80, 43] { _ = desk.drag(level, 0) }

  // 42 ties writes 2 and 4, and 40 is only near write 2.
  expect desk.hear(42, 100).verdict == :echo(2) and desk.reply(3, ok, 200).is_empty()
  expect desk.hear(40, 300).verdict == :echo(4) and desk.last_seen() == ok
  expect desk.hear(80, 400) == repeat
}

test "an OK to a repair leaves a routine report a repeat" {
  var desk = desk_allowing_ok()
  expect desk.hear(err, 0).verdict == :unreadable and desk.drag(20, 100) == [(2, 20)]
  expect desk.reply(2, ok, 200).is_empty() and desk.hear(20, 30_000) == repeat
}

test "a report that takes an OK's place can't undo a queued update" {
  var desk = Desk.new(allowing_ok(Link { ..unpaced(:numbered), gap: 15s }, ok))
  expect desk.drag(80, 0) == [(2, 80)] and desk.reply(2, ok, 100).is_empty()
  expect desk.drag(60, 15_000) == [(3, 60)] and desk.drag(70, 15_100).is_empty()
  expect desk.hear(80, 26_000) == repeat and desk.poll(30_000) == [(4, 70)]
}

test "two devices that say OK and then miss their writes only take the value back once" {
  var desk = okayed_desk()
  other = desk.binding.link(allowing_ok(unpaced(:numbered), ok))
  _ = desk.binding.edited(desk.slider, 60, at(200))
  expect desk.binding.acknowledged(other, 1, ok, at(300)).is_empty()
  expect desk.hear(80, 11_000).verdict == :changed
  expect desk.binding.notified(other, 60, at(22_000)) == repeat and desk.binding.value == 80
}

// Unlike `unless_negative`, this takes floats, and lets a NaN through.
fn unless_below_zero(level: F64) -> F64? {
  if level < 0.0 { none } else { level }
}

test "a report that takes an OK's place is a repeat even if it holds a NaN, but only that once" {
  var binding = Binding<F64, F64>.new(20.0)
  link = Link { to_form: unless_below_zero, to_value: unless_below_zero, echoes: :numbered }
  device = binding.link(allowing_ok(link, F64(ok)))
  nan = 0.0 / 0.0
  _ = binding.set(nan, at(0))
  expect binding.acknowledged(device, 1, F64(ok), at(100)).is_empty()
  expect binding.notified(device, nan, at(1000)).verdict == :repeat
  expect binding.notified(device, nan, at(2000)).verdict == :changed
}
