// The limits that README.md lists. These answers aren't what a user would wish for, but the binding
// can't tell such runs from ones in which they're right. Some tests also try README.md's remedy.
import bindings { Binding, Link, Outcome }
import ./desk { Desk, tolerant, unpaced }
import ./helpers { at, err, is_nearest_5, nearest_5 }

test "a status report that's only near the last one undoes a drag" {
  var desk = Desk.new(tolerant(:in_order))
  expect desk.drag(80, 0) == [(2, 80)]
  var steady = copy desk
  desk.expect_change(21, 50)
  desk.expect_echo(80, 200, of: 2, writes: [(3, 21)])

  expect steady.hear(20, 50) == Outcome { verdict: :repeat } and steady.echo(80, 200).is_empty()
  steady.expect_all_in_step(80, 200)
}

test "a new device's first report undoes a drag, unless it's passed on before that" {
  var desk = Desk.new(unpaced(:in_order))
  other = desk.binding.link(unpaced(:in_order))
  var heard = copy desk
  _ = desk.binding.edited(desk.slider, 80, at(0))
  expect desk.binding.notified(other, 55, at(50)).verdict == :changed

  expect heard.binding.notified(other, 55, at(-1000)).verdict == :changed
  _ = heard.binding.edited(heard.slider, 80, at(0))
  expect heard.binding.notified(other, 55, at(50)).verdict == :repeat
}

type Obstacle = nothing | focus | pace

test "a resend just before the old reading saves the value, unless focus or the pace stops it" {
  obstacle = each(Obstacle.all)
  var desk = Desk.new(Link { ..unpaced(:in_order), gap: if obstacle is :pace { 15s } else { 0s } })
  expect desk.drag(80, 0) == [(2, 80)]
  if obstacle is :focus { desk.binding.focused(desk.device) }
  if obstacle is :nothing {
    expect desk.resend(10_500) == [(3, 80)] and desk.hear(20, 10_500).verdict == :repeat
  } else {
    expect desk.resend(10_500).is_empty()
    desk.expect_change(20, 10_500)
  }
}

test "a resend can't see a lost write whose echo a status report was taken for" {
  var desk = Desk.new(unpaced(:any_order))
  expect desk.drag(80, 0) == [(2, 80)] and desk.drag(20, 50) == [(3, 20)]
  desk.expect_echo(20, 60, of: 3, writes: [])
  desk.expect_echo(80, 200, of: 2, writes: [])
  expect desk.resend(11_000).is_empty() and desk.status(11_000) == :in_step
  desk.expect_change(80, 12_000)
}

test "a resend can't see a write that landed on a turn of the knob, if its echo is lost" {
  var desk = Desk.new(unpaced(:in_order))
  expect desk.drag(80, 0) == [(2, 80)]
  desk.expect_change(70, 50)
  expect desk.resend(11_000).is_empty() and desk.status(11_000) == :in_step
  desk.expect_change(80, 12_000)
}

test "a lost resend lets the old reading take back a value that a refusal had left alone" {
  var desk = Desk.new(unpaced(:numbered))
  expect desk.drag(80, 0) == [(2, 80)] and desk.reply(2, 20, 200).is_empty()
  var left_alone = copy desk
  expect desk.resend(3000) == [(3, 80)]
  var resent = copy desk
  desk.expect_change(20, 13_500)

  expect resent.resend(13_500) == [(4, 80)] and resent.hear(20, 13_500).verdict == :repeat
  expect left_alone.hear(20, 13_500) == Outcome { verdict: :repeat }
  expect left_alone.binding.value == 80 and left_alone.status(13_500) == :out_of_step
}

test "a device that only reports a new level is resent to forever, and its knob is put back" {
  var desk = Desk.new(Link { ..unpaced(:in_order), is_echo: is_nearest_5 })
  expect desk.drag(22, 0) == [(2, 22)]
  expect desk.resend(10_000) == [(3, 22)] and desk.resend(20_000) == [(4, 22)]
  desk.expect_change(25, 21_000)
  desk.expect_echo(20, 22_000, of: 4, writes: [(5, 25)])
}

fn to_nearest_5(level: Int) -> Int? { nearest_5(level) }

test "a device whose to_form rounds isn't sent a level that it wouldn't report" {
  var desk = Desk.new(Link { ..unpaced(:in_order), to_form: to_nearest_5 })
  expect desk.drag(22, 0).is_empty() and desk.resend(10_000).is_empty()
}

// The device is sent 80, 20 and 60, and echoes each. It also reports its status before the first
// echo and after it. Returns the outcomes of those five reports.
fn drag_among_status_reports(edit desk: Desk) -> List<Outcome<Int>> {
  expect desk.drag(80, 0) == [(2, 80)] and desk.drag(20, 50) == [(3, 20)]
  early = [desk.hear(20, 60), desk.hear(80, 200)]
  expect desk.drag(60, 210) == [(4, 60)]
  early.list() + [desk.hear(80, 220), desk.hear(20, 250), desk.hear(60, 400)]
}

test "status reports don't undo a drag that came back, if echoes come in order" {
  var desk = Desk.new(unpaced(:in_order))
  outcomes = drag_among_status_reports(edit desk)
  expect outcomes.map(outcome => outcome.verdict)
    == [:repeat, :echo(2), :repeat, :echo(3), :echo(4)]
  expect outcomes.all(outcome => outcome.writes.is_empty())
  desk.expect_all_in_step(60, 400)
}

test "status reports can undo a drag that came back, if echoes may come in any order" {
  var desk = Desk.new(unpaced(:any_order))
  outcomes = drag_among_status_reports(edit desk)
  expect outcomes.map(outcome => outcome.verdict)
    == [:echo(3), :echo(2), :changed, :changed, :echo(4)]
  expect desk.sent(outcomes[4].writes) == [(5, 20)] and desk.binding.value == 20
}

test "one unreadable report while a device has focus lets its status report undo a later edit" {
  var desk = Desk.new(unpaced(:in_order))
  var unfocused = copy desk
  desk.binding.focused(desk.device)
  expect desk.hear(err, 10).verdict == :unreadable and desk.blur(20).is_empty()
  expect desk.drag(80, 60_000) == [(2, 80)]
  desk.expect_change(20, 60_050)

  expect unfocused.hear(err, 10).verdict == :unreadable and unfocused.drag(80, 60_000) == [(2, 80)]
  expect unfocused.hear(20, 60_050) == Outcome { verdict: :repeat }
  expect unfocused.binding.value == 80
}

test "an unreadable report that passes the echo test is an echo, and hides a lost write" {
  var desk = Desk.new(tolerant(:in_order))
  expect desk.drag(0, 0) == [(2, 0)]
  desk.expect_echo(err, 100, of: 2, writes: [])
  expect desk.status(100) == :in_step and desk.last_seen() == err
  expect desk.resend(10_000).is_empty()
  desk.expect_change(20, 11_000)
}

fn with_nan(level: Int) -> (Int, F64)? { (level, 0.0 / 0.0) }
fn level_of(form: (Int, F64)) -> Int? { form.0 }

test "by default a NaN anywhere in a form hides a refusal" {
  var binding = Binding<Int, (Int, F64)>.new(20)
  device = binding.link(Link { to_form: with_nan, to_value: level_of, echoes: :numbered })
  _ = binding.set(80, at(0))
  expect binding.acknowledged(device, 1, (20, 0.0 / 0.0), at(100)).is_empty()
  expect binding.status(device, at(100)) == :in_step and binding.resend(at(10_000)).is_empty()
}
