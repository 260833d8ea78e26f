// Here the desk's device is a box, whose typing is reported by `notified`.
import bindings { Echoes, Link, Outcome }
import ./desk { Desk, at, unpaced }

const typo = -4

// The typo was left in the box, and has given way to write 2, which never echoes.
fn overwritten_desk() -> Desk {
  var desk = Desk.new(unpaced(each(:numbered, :in_order, :any_order)))
  desk.binding.focused(desk.device)
  expect desk.hear(typo, 10).verdict == :unreadable and desk.blur(20).is_empty()
  expect desk.drag(80, 100) == [(2, 80)]
  desk
}

test "the same typo again isn't written over by a resend or a held update" {
  var desk = overwritten_desk()
  desk.binding.focused(desk.device)
  expect desk.hear(typo, 300) == Outcome { verdict: :unreadable } and desk.status(300) == :invalid
  expect desk.hear(typo, 310) == Outcome { verdict: :repeat }
  if each(false, true) { expect desk.drag(60, 350).is_empty() }
  expect desk.blur(400).is_empty() and desk.resend(10_100).is_empty()
  expect desk.status(10_100) == :invalid
}

test "without focus it's only the old reading" {
  var desk = overwritten_desk()
  expect desk.hear(typo, 300) == Outcome { verdict: :repeat } and desk.status(300) == :awaiting_echo
}

fn is_anything(_written: Int, _report: Int) -> Bool { true }

test "an unreadable reading that wasn't typed is still a repeat with focus" {
  var desk = Desk.new(Link { ..unpaced(:numbered), is_echo: is_anything })
  expect desk.drag(80, 0) == [(2, 80)] and desk.reply(2, -2, 100).is_empty()
  desk.binding.focused(desk.device)
  expect desk.hear(-2, 200) == Outcome { verdict: :repeat } and desk.status(200) == :in_step
}
