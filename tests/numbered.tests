// Replies that carry a write's number, and come by `acknowledged`.
import bindings { Binding, Echoes, Link, Outcome, UnknownWrite }
import ./desk { Desk, paced, tolerant, unpaced }
import ./helpers { allowing_ok, at, err, is_nearest_5, is_rounded_down, now, ok, typo }
import ./panel { Form, amp_link, forms, new_panel }

// ---- Answering a write ----

test "a reply that converts answers its write, whatever its level, however late and however often" {
  var panel = new_panel(:numbered)
  write = panel.volume.set(900, now())[2]
  for delay in [1h, 2h] {
    expect panel.volume.acknowledged(write.to, write.number, :amp(80), now() + delay).is_empty()
  }

  expect panel.volume.value == 900 and panel.volume.last_seen(panel.amp) == :amp(80)
  expect panel.volume.notified(panel.amp, :amp(80), now() + 2h).verdict == :repeat
}

test "numbered replies can overtake each other" {
  var panel = new_panel(:numbered)
  for value in [300, 400] { _ = panel.volume.set(value, now()) }
  _ = panel.volume.acknowledged(panel.amp, 3, :amp(40), now())
  expect panel.volume.awaited_echoes(panel.amp, now()) == [2]
  expect panel.volume.acknowledged(panel.amp, 2, :amp(30), now()).is_empty()
  expect panel.volume.last_seen(panel.amp) == :amp(40)
  expect panel.volume.status(panel.amp, now()) == :in_step
}

test "a real change is seen even if it matches a write that has been answered" {
  var panel = new_panel(:numbered)
  for value in [300, 400] { _ = panel.volume.set(value, now()) }
  expect panel.volume.acknowledged(panel.amp, 2, :amp(30), now()).is_empty()
  expect panel.hear(70) == :changed and panel.hear(30) == :changed
  expect forms(panel.volume.acknowledged(panel.amp, 3, :amp(40), now())) == [:amp(30)]
}

test "a reply to a write that was never sent is refused" {
  var panel = new_panel(:numbered)
  before = panel.volume
  number = each(Int.min_value(), 0, 2, Int.max_value())
  expect panel.volume.acknowledged(panel.amp, number, :amp(5), now()) fails UnknownWrite { .. }
  expect panel.volume == before
}

test "an endpoint can both reply with a number and notify, in either order" {
  var panel = new_panel(each(:in_order, :any_order))
  _ = panel.volume.set(433, now())
  is_reply_first = each(false, true)
  if is_reply_first { _ = panel.volume.acknowledged(panel.amp, 2, :amp(45), now()) }
  verdict = panel.volume.notified(panel.amp, :amp(45), now()).verdict
  expect verdict == if is_reply_first { :repeat } else { :echo(2) }
  expect panel.volume.acknowledged(panel.amp, 2, :amp(45), now()).is_empty()
  expect panel.volume.value == 433
}

// ---- Refusals ----
// A refusal is a reply to the newest write that converts, but fails the echo test.

test "a device that refused a write isn't in step, and is sent the same form again" {
  var panel = new_panel(:numbered)
  panel.drag([80])
  after = each(0s, 11s)
  expect panel.volume.acknowledged(panel.amp, 2, :amp(20), now() + after).is_empty()
  expect panel.volume.value == 800 and panel.volume.last_seen(panel.amp) == :amp(20)
  for delay in [after, after + 1m] {
    expect panel.hear(20, after: delay) == :repeat
      and panel.amp_status(after: delay) == :out_of_step
  }

  later = now() + 2m
  expect forms(panel.volume.edited(panel.slider, :slider(80), later).writes) == [:amp(80)]
  expect panel.volume.acknowledged(panel.amp, 3, :amp(80), later).is_empty()
  expect panel.amp_status(after: 2m) == :in_step
}

test "only the reply to the newest write is tested, by the link's own is_echo" {
  is_default = each(false, true)
  link = amp_link(:numbered)
  var volume = Binding<Int, Form>.new(200)
  amp = volume.link(
    if is_default {
      Link { to_form: link.to_form, to_value: link.to_value, echoes: :numbered }
    } else {
      link
    }
  )

  for value in [800, 430] { _ = volume.set(value, now()) }
  expect volume.acknowledged(amp, 1, :amp(20), now()).is_empty()
  expect volume.status(amp, now()) == :awaiting_echo
  expect volume.acknowledged(amp, 2, :amp(45), now()).is_empty()
  expect volume.status(amp, now()) == if is_default { :out_of_step } else { :in_step }
  expect volume.value == 430
}

test "a refusal causes no write, even if a later change relied on the write that was refused" {
  var panel = new_panel(each(:numbered, :in_order, :any_order))
  panel.drag([80, 80])
  expect panel.volume.acknowledged(panel.amp, 2, :amp(20), now()).is_empty()
  panel.volume.focused(panel.amp)
  expect panel.amp_status() == :out_of_step
  expect panel.volume.blurred(panel.amp, now()).is_empty() and panel.amp_status() == :out_of_step
}

test "after a refusal, the next change is held while the device has focus" {
  var panel = new_panel(:numbered)
  panel.drag([80])
  _ = panel.volume.acknowledged(panel.amp, 2, :amp(20), now())
  panel.volume.focused(panel.amp)
  percent = each(20, 80)
  expect not forms(panel.volume.set(percent * 10, now())).has(:amp(percent))
  expect panel.amp_status() == :held
  expect forms(panel.volume.blurred(panel.amp, now())) == [:amp(percent)]
}

test "a refusal outlasts a garbled report, and ends with input" {
  var panel = new_panel(:numbered)
  panel.drag([80])
  _ = panel.volume.acknowledged(panel.amp, 2, :amp(20), now())
  expect panel.hear(-5) == :unreadable and panel.amp_status() == :invalid
  expect panel.hear(20) == :repeat and panel.amp_status() == :out_of_step
  expect panel.hear(35) == :changed and panel.amp_status() == :in_step
}

// ---- Lost replies ----
// On a numbered link, a status report can stand in for a reply that was lost.

// The device has been sent 50 as write 2, and 80 as write 3.
fn dragged_desk() -> Desk {
  var desk = Desk.new(unpaced(:numbered))
  expect desk.drag(50, 0) == [(2, 50)] and desk.drag(80, 100) == [(3, 80)]
  desk
}

test "a status report that matches a numbered write on its way is its echo" {
  var desk = dragged_desk()
  if each(false, true) { expect desk.reply(2, -1, 120).is_empty() }
  expect desk.hear(50, 150) == Outcome { verdict: :echo(2) }
  expect desk.reply(3, 80, 300).is_empty()
  desk.expect_all_in_step(80, 300)
}

test "a status report of a numbered write is a change once a newer write has been answered" {
  var desk = dragged_desk()
  if each(false, true) { expect desk.reply(2, -1, 120).is_empty() }
  expect desk.reply(3, 80, 300).is_empty() and desk.hear(50, 3000).verdict == :changed
}

test "a status report answers the oldest numbered write that it matches, and only that" {
  var desk = dragged_desk()
  expect desk.drag(60, 110) == [(4, 60)] and desk.drag(80, 120) == [(5, 80)]
  expect desk.hear(80, 150) == Outcome { verdict: :echo(3) }
  expect desk.binding.awaited_echoes(desk.device, at(150)) == [2, 4, 5]
}

test "the newest write's report is an echo after its timeout, and its reply then changes nothing" {
  var desk = Desk.new(Link { ..unpaced(:numbered), is_echo: is_nearest_5 })
  expect desk.drag(83, 0) == [(2, 83)]
  expect desk.hear(85, 30_000) == Outcome { verdict: :echo(2) }
  expect desk.status(30_000) == :in_step and desk.binding.value == 83
  before = desk.binding
  expect desk.reply(2, 85, 30_100).is_empty() and desk.binding == before
  expect desk.resend(31_000).is_empty()
}

test "a late report is a change if it's of an older write, or the device has changed since" {
  var desk = dragged_desk()
  expect desk.hear(50, 10_000).verdict == :changed and desk.hear(80, 10_100).verdict == :changed
}

test "a repeat or a report that fails to convert answers nothing, even if it matches" {
  var desk = Desk.new(tolerant(:numbered))
  expect desk.drag(21, 0) == [(2, 21)] and desk.drag(0, 0) == [(3, 0)]
  expect desk.hear(20, 100).verdict == :repeat
  if each(false, true) { desk.binding.focused(desk.device) }
  expect desk.hear(-1, 200).verdict == :unreadable
  expect desk.binding.awaited_echoes(desk.device, at(200)) == [2, 3]
}

test "if a knob passes a write's level before that lands, its reply still puts the knob back" {
  var desk = Desk.new(unpaced(:numbered))
  expect desk.drag(80, 0) == [(2, 80)]
  expect desk.hear(80, 50).verdict == :echo(2) and desk.hear(90, 60).verdict == :changed
  if each(false, true) { expect desk.drag(90, 70).is_empty() }
  expect desk.reply(2, 80, 100) == [(3, 90)] and desk.hear(80, 110).verdict == :repeat
  expect desk.reply(3, 90, 200).is_empty() and desk.reply(2, 80, 210).is_empty()
  desk.expect_all_in_step(90, 210)
}

// ---- Garbled replies ----
// A reply is garbled if it fails to convert, and fails the echo test for its write.

test "an unreadable reply answers nothing, and the next routine report is a repeat" {
  var desk = Desk.new(unpaced(:numbered))
  expect desk.drag(80, 0) == [(2, 80)] and desk.reply(2, err, 200).is_empty()
  expect desk.status(200) == :invalid and desk.last_seen() == err
  expect desk.binding.awaited_echoes(desk.device, at(200)) == [2]
  expect desk.hear(20, 1000) == Outcome { verdict: :repeat }
  expect desk.binding.value == 80 and desk.status(1000) == :awaiting_echo
  expect desk.resend(9999).is_empty() and desk.resend(10_000) == [(3, 80)]
}

test "two devices whose replies are unreadable only take the value back once" {
  var desk = Desk.new(unpaced(:numbered))
  a = desk.device
  b = desk.add_device(unpaced(:numbered))

  expect desk.binding.notified(b, 30, at(0)).verdict == :changed
  expect desk.binding.acknowledged(a, 2, err, at(100)).is_empty()
  expect desk.binding.notified(a, 20, at(1000)).verdict == :repeat
  expect desk.binding.notified(b, 30, at(2000)).verdict == :repeat
  expect desk.binding.notified(a, 20, at(11_000)).verdict == :changed
  expect desk.binding.acknowledged(b, 2, err, at(11_100)).is_empty()
  for (device, level, ms) in [(b, 30, 12_000), (a, 20, 13_000), (b, 30, 30_000), (a, 20, 31_000)] {
    expect desk.binding.notified(device, level, at(ms)) == Outcome { verdict: :repeat }
  }

  expect desk.binding.value == 20 and desk.binding.status(b, at(31_000)) == :unconfirmed
}

test "an unreadable reply is garbled even with focus, so it doesn't keep out a held update" {
  var desk = Desk.new(unpaced(each(:numbered, :in_order, :any_order)))
  _ = desk.drag(80, 0)
  desk.binding.focused(desk.device)
  expect desk.reply(2, err, 200).is_empty() and desk.status(200) == :invalid
  expect desk.drag(60, 300).is_empty() and desk.blur(400) == [(3, 60)]
}

test "a garbled reply doesn't release a queued update" {
  var desk = Desk.new(paced(:numbered))
  expect desk.drag(30, 0) == [(2, 30)] and desk.drag(50, 10).is_empty()
  expect desk.reply(2, err, each(200, 2000)).is_empty() and desk.due() == 1s
}

test "a reply that passes the echo test answers its write, however late and however often" {
  var desk = Desk.new(allowing_ok(unpaced(:numbered), ok))
  _ = desk.drag(80, 0)
  for (number, ms) in [(2, 200), (2, 300), (1, 60_000)] {
    expect desk.reply(number, ok, ms).is_empty()
    expect desk.status(ms) == :in_step and desk.last_seen() == ok
  }
}

// This device's reply to a write of 80 is -80, which can't be read.
fn is_negated(written: Int, report: Int) -> Bool { report == -written }

test "a reply is tested against its own write, even if that's answered or has just timed out" {
  var desk = Desk.new(Link { ..unpaced(:numbered), is_echo: is_negated })
  for level in [50, 60, 80] { _ = desk.drag(level, 0) }
  for (number, reply) in [(2, -50), (4, -80), (2, -50)] {
    expect desk.reply(number, reply, 100).is_empty() and desk.status(100) != :invalid
  }

  expect desk.reply(2, -80, 100).is_empty() and desk.status(100) == :invalid
  expect desk.drag(30, 200) == [(5, 30)] and desk.drag(40, 20_000) == [(6, 40)]
  expect desk.reply(5, -30, 20_100).is_empty() and desk.status(20_100) == :awaiting_echo
}

test "an unreadable reply to a write that has been forgotten never becomes the reading" {
  var desk = Desk.new(Link { ..unpaced(:numbered), is_echo: is_negated })
  for (level, ms) in [(50, 0), (60, 0), (80, 20_000)] { _ = desk.drag(level, ms) }
  expect desk.reply(2, -80, 20_100).is_empty() and desk.status(20_100) == :invalid
  expect desk.hear(20, 20_200) == Outcome { verdict: :repeat }
}

test "a refusal of a repair doesn't turn a routine report into a change" {
  var desk = Desk.new(Link { ..unpaced(:numbered), is_echo: is_rounded_down })
  expect desk.hear(72, 0).verdict == :changed and desk.reply(1, err, 10).is_empty()
  expect desk.drag(72, 20) == [(2, 72)] and desk.reply(2, 72, 100).is_empty()
  expect desk.drag(72, 200) == [(3, 72)]
  expect desk.hear(72, 11_000) == Outcome { verdict: :repeat }
}

// ---- Replies that say "OK" ----
// An "OK" is a reply that fails to convert, but passes the echo test for its write. While it's the
// reading, the first report of what that write left takes its place.

const repeat = Outcome<Int> { verdict: :repeat }

fn desk_allowing_ok(echoes: Echoes = :numbered, tolerance: Int = 0) -> Desk {
  Desk.new(allowing_ok(tolerant(echoes, tolerance), ok))
}

// The device has said "OK" to write 2, of 80.
fn okayed_desk(echoes: Echoes = :numbered, tolerance: Int = 0) -> Desk {
  var desk = desk_allowing_ok(echoes, tolerance)
  expect desk.drag(80, 0) == [(2, 80)] and desk.reply(2, ok, 100).is_empty()
  desk
}

test "a status report after an OK doesn't undo a drag" {
  var desk = desk_allowing_ok(each(:numbered, :in_order, :any_order))
  expect desk.drag(50, 0) == [(2, 50)] and desk.drag(80, 100) == [(3, 80)]
  change = desk.binding.change
  expect desk.reply(2, ok, 120).is_empty() and desk.last_seen() == ok
  expect desk.hear(50, 150) == repeat
  expect desk.last_seen() == 50 and desk.status(150) == :awaiting_echo
  expect desk.reply(3, ok, 300).is_empty() and desk.hear(80, 1000) == repeat
  desk.expect_all_in_step(80, 1000)
  expect desk.binding.change == change and change.origin == :endpoint(desk.slider)
}

type Meanwhile = nothing | garbled_report | focus

test "a rounded report takes an OK's place, however late it comes" {
  var desk = Desk.new(allowing_ok(Link { ..unpaced(:numbered), is_echo: is_nearest_5 }, ok))
  expect desk.drag(83, 0) == [(2, 83)] and desk.reply(2, ok, 100).is_empty()
  match each(Meanwhile.all) {
    :nothing => {}
    :garbled_report => expect desk.hear(err, 30_000).verdict == :unreadable
    :focus => desk.binding.focused(desk.device)
  }

  expect desk.hear(85, 60_000) == repeat and desk.binding.value == 83
  expect desk.status(60_000) == :in_step and desk.last_seen() == 85
}

test "the old level after an OK is a change, and so then is the level that was written" {
  var desk = okayed_desk()
  expect desk.hear(20, 1000).verdict == :changed and desk.hear(80, 2000).verdict == :changed
}

test "the report that takes an OK's place can still show that a newer write has timed out" {
  var desk = okayed_desk()
  expect desk.drag(60, 60_000) == [(3, 60)]
  var late = copy desk, resent = copy desk
  expect desk.hear(80, 60_050) == repeat and desk.binding.value == 60
  expect late.hear(80, 70_000).verdict == :changed and late.binding.value == 80
  expect resent.resend(70_000) == [(4, 60)] and resent.hear(80, 70_050) == repeat
}

test "a report of a write that crossed with the knob doesn't undo the knob's change" {
  var desk = desk_allowing_ok()
  expect desk.drag(80, 0) == [(2, 80)] and desk.hear(70, 50).verdict == :changed
  expect desk.reply(2, ok, 100) == [(3, 70)]
  expect desk.hear(80, 150) == repeat and desk.binding.value == 70
  expect desk.reply(3, ok, 200).is_empty() and desk.hear(70, 1000) == repeat
  desk.expect_all_in_step(70, 1000)
}

test "an OK that was overtaken isn't the reading" {
  var desk = desk_allowing_ok()
  expect desk.drag(50, 0) == [(2, 50)] and desk.drag(80, 100) == [(3, 80)]
  expect desk.reply(3, ok, 200).is_empty() and desk.reply(2, ok, 250).is_empty()
  var other = copy desk
  expect desk.hear(80, 1000) == repeat and other.hear(50, 1000).verdict == :changed
}

test "only the first report that matches takes an OK's place" {
  var desk = okayed_desk(tolerance: 1)
  expect desk.hear(79, 1000) == repeat and desk.binding.value == 80
  expect desk.hear(81, 2000).verdict == :changed
}

test "typed bad input is the reading, whether it came before an OK or after it" {
  var desk = desk_allowing_ok()
  expect desk.drag(80, 0) == [(2, 80)]
  typed_at = each(50, 150)
  if typed_at > 100 { expect desk.reply(2, ok, 100).is_empty() }
  expect desk.binding.edited(desk.device, typo, at(typed_at)).verdict == :unreadable
  if typed_at < 100 { expect desk.reply(2, ok, 100).is_empty() }
  expect desk.status(150) == :invalid and desk.last_seen() == typo
  expect desk.hear(80, 200).verdict == :changed
  desk.expect_all_in_step(80, 200)
}

test "an OK keeps its write, even once that's too old for testing replies" {
  var desk = okayed_desk()
  for (level, ms) in [(50, 20_000), (60, 40_000), (70, 60_000)] { _ = desk.drag(level, ms) }
  expect desk.hear(80, 60_050) == repeat and desk.last_seen() == 80
}

test "a report that fails to convert doesn't take an OK's place, even if it matches" {
  var desk = okayed_desk(tolerance: 100)
  expect desk.hear(ok, 200) == repeat and desk.hear(err, 300).verdict == :unreadable
  expect desk.hear(80, 400) == repeat
  desk.expect_all_in_step(80, 400)
}

test "an OK that comes as a notification is a reading like any other" {
  var desk = okayed_desk(each(:in_order, :any_order))
  expect desk.drag(60, 200) == [(3, 60)] and desk.echo(ok, 300).is_empty()
  expect desk.last_seen() == ok and desk.hear(each(60, 80), 1000).verdict == :changed
}

test "an echo that only counts by a tie leaves an OK as the reading" {
  var desk = desk_allowing_ok(:any_order, tolerance: 1)
  for level in [41, 80, 43] { _ = desk.drag(level, 0) }

  // 42 ties writes 2 and 4, and 40 is only near write 2.
  expect desk.hear(42, 100).verdict == :echo(2) and desk.reply(3, ok, 200).is_empty()
  expect desk.hear(40, 300).verdict == :echo(4) and desk.last_seen() == ok
  expect desk.hear(80, 400) == repeat
}

test "an OK to a repair leaves a routine report a repeat" {
  var desk = desk_allowing_ok()
  expect desk.hear(err, 0).verdict == :unreadable and desk.drag(20, 100) == [(2, 20)]
  expect desk.reply(2, ok, 200).is_empty() and desk.hear(20, 30_000) == repeat
}

test "a report that takes an OK's place can't undo a queued update" {
  var desk = Desk.new(allowing_ok(Link { ..unpaced(:numbered), gap: 15s }, ok))
  expect desk.drag(80, 0) == [(2, 80)] and desk.reply(2, ok, 100).is_empty()
  expect desk.drag(60, 15_000) == [(3, 60)] and desk.drag(70, 15_100).is_empty()
  expect desk.hear(80, 26_000) == repeat and desk.poll(30_000) == [(4, 70)]
}

test "two devices that say OK and then miss their writes only take the value back once" {
  var desk = okayed_desk()
  other = desk.binding.link(allowing_ok(unpaced(:numbered), ok))
  _ = desk.binding.edited(desk.slider, 60, at(200))
  expect desk.binding.acknowledged(other, 1, ok, at(300)).is_empty()
  expect desk.hear(80, 11_000).verdict == :changed
  expect desk.binding.notified(other, 60, at(22_000)) == repeat and desk.binding.value == 80
}

// Unlike `unless_negative`, this takes floats, and lets a NaN through.
fn unless_below_zero(level: F64) -> F64? {
  if level < 0.0 { none } else { level }
}

test "a report that takes an OK's place is a repeat even if it holds a NaN, but only that once" {
  var binding = Binding<F64, F64>.new(20.0)
  link = Link { to_form: unless_below_zero, to_value: unless_below_zero, echoes: :numbered }
  device = binding.link(allowing_ok(link, F64(ok)))
  nan = 0.0 / 0.0
  _ = binding.set(nan, at(0))
  expect binding.acknowledged(device, 1, F64(ok), at(100)).is_empty()
  expect binding.notified(device, nan, at(1000)).verdict == :repeat
  expect binding.notified(device, nan, at(2000)).verdict == :changed
}
