// On a numbered link, a status report can stand in for a reply that was lost.
import bindings { Link, Outcome }
import ./desk { Desk, tolerant, unpaced }
import ./helpers { at, is_nearest_5 }

// The device has been sent 50 as write 2, and 80 as write 3.
fn dragged_desk() -> Desk {
  var desk = Desk.new(unpaced(:numbered))
  expect desk.drag(50, 0) == [(2, 50)] and desk.drag(80, 100) == [(3, 80)]
  desk
}

test "a status report that matches a numbered write on its way is its echo" {
  var desk = dragged_desk()
  if each(false, true) { expect desk.reply(2, -1, 120).is_empty() }
  expect desk.hear(50, 150) == Outcome { verdict: :echo(2) }
  expect desk.reply(3, 80, 300).is_empty()
  desk.expect_all_in_step(80, 300)
}

test "a status report of a numbered write is a change once a newer write has been answered" {
  var desk = dragged_desk()
  if each(false, true) { expect desk.reply(2, -1, 120).is_empty() }
  expect desk.reply(3, 80, 300).is_empty() and desk.hear(50, 3000).verdict == :changed
}

test "a status report answers the oldest numbered write that it matches, and only that" {
  var desk = dragged_desk()
  expect desk.drag(60, 110) == [(4, 60)] and desk.drag(80, 120) == [(5, 80)]
  expect desk.hear(80, 150) == Outcome { verdict: :echo(3) }
  expect desk.binding.awaited_echoes(desk.device, at(150)) == [2, 4, 5]
}

test "the newest write's report is an echo after its timeout, and its reply then changes nothing" {
  var desk = Desk.new(Link { ..unpaced(:numbered), is_echo: is_nearest_5 })
  expect desk.drag(83, 0) == [(2, 83)]
  expect desk.hear(85, 30_000) == Outcome { verdict: :echo(2) }
  expect desk.status(30_000) == :in_step and desk.binding.value == 83
  before = desk.binding
  expect desk.reply(2, 85, 30_100).is_empty() and desk.binding == before
  expect desk.resend(31_000).is_empty()
}

test "a late report is a change if it's of an older write, or the device has changed since" {
  var desk = dragged_desk()
  expect desk.hear(50, 10_000).verdict == :changed and desk.hear(80, 10_100).verdict == :changed
}

test "a repeat or a report that fails to convert answers nothing, even if it matches" {
  var desk = Desk.new(tolerant(:numbered))
  expect desk.drag(21, 0) == [(2, 21)] and desk.drag(0, 0) == [(3, 0)]
  expect desk.hear(20, 100).verdict == :repeat
  if each(false, true) { desk.binding.focused(desk.device) }
  expect desk.hear(-1, 200).verdict == :unreadable
  expect desk.binding.awaited_echoes(desk.device, at(200)) == [2, 3]
}

test "if a knob passes a write's level before that lands, its reply still puts the knob back" {
  var desk = Desk.new(unpaced(:numbered))
  expect desk.drag(80, 0) == [(2, 80)]
  expect desk.hear(80, 50).verdict == :echo(2) and desk.hear(90, 60).verdict == :changed
  if each(false, true) { expect desk.drag(90, 70).is_empty() }
  expect desk.reply(2, 80, 100) == [(3, 90)] and desk.hear(80, 110).verdict == :repeat
  expect desk.reply(3, 90, 200).is_empty() and desk.reply(2, 80, 210).is_empty()
  desk.expect_all_in_step(90, 210)
}
