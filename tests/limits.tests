// The limits that README.md lists. These answers aren't what a user would wish for, but the binding
// can't tell such runs from ones in which they're right.
import bindings { Link, Outcome }
import ./desk { Desk, tolerant, unpaced }
import ./helpers { err, is_nearest_5 }

test "a status report that's only near the last one undoes a drag" {
  var desk = Desk.new(tolerant(:in_order))
  expect desk.drag(80, 0) == [(2, 80)]
  var steady = copy desk
  desk.expect_change(21, 50)
  desk.expect_echo(80, 200, of: 2, writes: [(3, 21)])

  expect steady.hear(20, 50) == Outcome { verdict: :repeat } and steady.echo(80, 200).is_empty()
  steady.expect_all_in_step(80, 200)
}

test "a resend can't see a write that landed on a turn of the knob, if its echo is lost" {
  var desk = Desk.new(unpaced(:in_order))
  expect desk.drag(80, 0) == [(2, 80)]
  desk.expect_change(70, 50)
  expect desk.resend(11_000).is_empty() and desk.status(11_000) == :in_step
  desk.expect_change(80, 12_000)
}

test "a lost resend lets the old reading take back a value that a refusal had left alone" {
  var desk = Desk.new(unpaced(:numbered))
  expect desk.drag(80, 0) == [(2, 80)] and desk.reply(2, 20, 200).is_empty()
  var left_alone = copy desk
  expect desk.resend(3000) == [(3, 80)]
  desk.expect_change(20, 13_500)

  expect left_alone.hear(20, 13_500) == Outcome { verdict: :repeat }
  expect left_alone.binding.value == 80 and left_alone.status(13_500) == :out_of_step
}

test "a device that only reports a new level is resent to forever, and its knob is put back" {
  var desk = Desk.new(Link { ..unpaced(:in_order), is_echo: is_nearest_5 })
  expect desk.drag(22, 0) == [(2, 22)]
  expect desk.resend(10_000) == [(3, 22)] and desk.resend(20_000) == [(4, 22)]
  desk.expect_change(25, 21_000)
  desk.expect_echo(20, 22_000, of: 4, writes: [(5, 25)])
}

// The device is sent 80, 20 and 60, and echoes each. It also reports its status before the first
// echo and after it. Returns the outcomes of those five reports.
fn drag_among_status_reports(edit desk: Desk) -> List<Outcome<Int>> {
  expect desk.drag(80, 0) == [(2, 80)] and desk.drag(20, 50) == [(3, 20)]
  early = [desk.hear(20, 60), desk.hear(80, 200)]
  expect desk.drag(60, 210) == [(4, 60)]
  early.list() + [desk.hear(80, 220), desk.hear(20, 250), desk.hear(60, 400)]
}

test "status reports don't undo a drag that came back, if echoes come in order" {
  var desk = Desk.new(unpaced(:in_order))
  outcomes = drag_among_status_reports(edit desk)
  expect outcomes.map(outcome => outcome.verdict)
    == [:repeat, :echo(2), :repeat, :echo(3), :echo(4)]
  expect outcomes.all(outcome => outcome.writes.is_empty())
  desk.expect_all_in_step(60, 400)
}

test "status reports can undo a drag that came back, if echoes may come in any order" {
  var desk = Desk.new(unpaced(:any_order))
  outcomes = drag_among_status_reports(edit desk)
  expect outcomes.map(outcome => outcome.verdict)
    == [:echo(3), :echo(2), :changed, :changed, :echo(4)]
  expect desk.sent(outcomes[4].writes) == [(5, 20)] and desk.binding.value == 20
}

test "one unreadable report while a device has focus lets its status report undo a later edit" {
  var desk = Desk.new(unpaced(:in_order))
  var unfocused = copy desk
  desk.binding.focused(desk.device)
  expect desk.hear(err, 10).verdict == :unreadable and desk.blur(20).is_empty()
  expect desk.drag(80, 60_000) == [(2, 80)]
  desk.expect_change(20, 60_050)

  expect unfocused.hear(err, 10).verdict == :unreadable and unfocused.drag(80, 60_000) == [(2, 80)]
  expect unfocused.hear(20, 60_050) == Outcome { verdict: :repeat }
  expect unfocused.binding.value == 80
}

test "an unreadable report that passes the echo test is an echo, and hides a lost write" {
  var desk = Desk.new(tolerant(:in_order))
  expect desk.drag(0, 0) == [(2, 0)]
  desk.expect_echo(err, 100, of: 2, writes: [])
  expect desk.status(100) == :in_step and desk.last_seen() == err
  expect desk.resend(10_000).is_empty()
  desk.expect_change(20, 11_000)
}
