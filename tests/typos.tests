// Bad input is typed if it comes by `edited`, or while its endpoint has focus.
import bindings { Binding, Echoes, Link, Outcome }
import ./desk { Desk, unpaced }
import ./helpers { at, now, steps_of, typo }
import ./panel { Form, box_link, forms, new_panel }

test "bad input at an endpoint with focus was typed, so the old reading corrects it" {
  var panel = new_panel()
  panel.volume.focused(panel.amp)
  panel.drag([70])
  expect panel.hear(-5) == :unreadable
  outcome = panel.volume.notified(panel.amp, :amp(20), now())
  expect outcome.verdict == :changed and forms(outcome.writes) == [:slider(20), :text("20.0")]
}

test "bad input that comes by edited was typed, so an echo leaves it" {
  var panel = new_panel()
  panel.drag([60])
  expect panel.volume.edited(panel.amp, :amp(-5), now()).verdict == :unreadable
  expect panel.volume.notified(panel.amp, :amp(60), now()) == Outcome { verdict: :echo(2) }
  expect panel.amp_status() == :invalid and panel.volume.last_seen(panel.amp) == :amp(-5)
}

test "a late echo doesn't disturb input that failed to convert" {
  var volume = Binding<Int, Form>.new(0)
  box = volume.link(box_link(:in_order))
  _ = volume.set(50, now())
  _ = volume.edited(box, :text("5x"), now())
  outcome = volume.notified(box, :text("5.0"), now())
  expect outcome.verdict == :echo(1) and outcome.writes.is_empty()
  expect volume.status(box, now()) == :invalid and volume.last_seen(box) == :text("5x")
}

test "a numbered reply doesn't disturb typed bad input, even if the value has moved on" {
  var volume = Binding<Int, Form>.new(0)
  box = volume.link(box_link(each(:numbered, :in_order, :any_order)))
  for value in [40, 50] { _ = volume.set(value, now()) }
  volume.focused(box)
  _ = volume.edited(box, :text("5x"), now())
  if each(false, true) { _ = volume.set(60, now()) }
  if each(false, true) { expect volume.blurred(box, now()).is_empty() }

  expect volume.acknowledged(box, 1, :text("4.0"), now()).is_empty()
  expect volume.acknowledged(box, 2, :text("5.0"), now()).is_empty()
  expect volume.blurred(box, now()).is_empty()
  expect volume.status(box, now()) == :invalid and volume.last_seen(box) == :text("5x")
}

test "after bad input is typed, a report of the old reading is the edit that corrects it" {
  var panel = new_panel()
  _ = panel.volume.set(433, now())
  panel.volume.focused(panel.amp)
  _ = panel.volume.notified(panel.amp, :amp(-5), now())
  if each(false, true) { expect panel.volume.blurred(panel.amp, now()).is_empty() }
  expect panel.volume.notified(panel.amp, :amp(-5), now()).verdict == :repeat
  expect panel.volume.notified(panel.amp, :amp(45), now()).verdict == :echo(2)
  expect panel.volume.status(panel.amp, now()) == :invalid
  expect panel.volume.notified(panel.amp, :amp(45), now()).verdict == :changed
  expect panel.volume.status(panel.amp, now()) == :in_step and panel.volume.value == 450
}

// ---- A typo that's typed again ----
// Here the desk's device is a box, whose typing is reported by `notified`.

// The typo was left in the box, and has given way to write 2, which never echoes.
fn overwritten_desk() -> Desk {
  var desk = Desk.new(unpaced(each(:numbered, :in_order, :any_order)))
  desk.binding.focused(desk.device)
  expect desk.hear(typo, 10).verdict == :unreadable and desk.blur(20).is_empty()
  expect desk.drag(80, 100) == [(2, 80)]
  desk
}

test "the same typo again isn't written over by a resend or a held update" {
  var desk = overwritten_desk()
  desk.binding.focused(desk.device)
  expect desk.hear(typo, 300) == Outcome { verdict: :unreadable } and desk.status(300) == :invalid
  expect desk.hear(typo, 310) == Outcome { verdict: :repeat }
  if each(false, true) { expect desk.drag(60, 350).is_empty() }
  expect desk.blur(400).is_empty() and desk.resend(10_100).is_empty()
  expect desk.status(10_100) == :invalid
}

test "without focus, a typo that has given way is only the old reading" {
  var desk = overwritten_desk()
  expect desk.hear(typo, 300) == Outcome { verdict: :repeat } and desk.status(300) == :awaiting_echo
}

fn is_anything(_written: Int, _report: Int) -> Bool { true }

test "an unreadable reading that wasn't typed is still a repeat with focus" {
  var desk = Desk.new(Link { ..unpaced(:numbered), is_echo: is_anything })
  expect desk.drag(80, 0) == [(2, 80)] and desk.reply(2, -2, 100).is_empty()
  desk.binding.focused(desk.device)
  expect desk.hear(-2, 200) == Outcome { verdict: :repeat } and desk.status(200) == :in_step
}

type Level = Int where 0 <= it <= 2
type Typo = Int where -2 <= it <= -1

type Step =
  | key_in(Typo)
  | blur
  | drag(Level)
  | echo
  | skip_echo
  | garble_reply
  | refresh
  | resend
  | poll
  | wait

test "whatever came before, a typo stays until something has the right to replace it" (
  rounds: List<[Step; 8]>,
) {
  echoes = each(Echoes.all)
  var desk = Desk.new(Link { ..unpaced(echoes), gap: each(0s, 8s) })
  var unechoed = Deque<(Int, Int)>(), ms = 0, has_focus = false, has_typo = false
  for step in steps_of(rounds) {
    var writes = List<(Int, Int)>()
    match step {
      :key_in(input) => {
        desk.binding.focused(desk.device)
        has_focus = true
        has_typo = true
        writes = desk.sent(desk.hear(input, ms).writes)
      }
      :blur => {
        has_focus = false
        writes = desk.blur(ms)
      }
      :drag(level) => {
        if not has_focus { has_typo = false }
        writes = desk.drag(level, ms)
      }
      :echo => if unechoed.pop_front() is some((number, form)) {
        writes = if echoes is :numbered {
          desk.reply(number, form, ms)
        } else {
          desk.sent(desk.hear(form, ms).writes)
        }
      }
      :skip_echo => _ = unechoed.pop_front()
      :garble_reply => writes = desk.reply(1, -9, ms)
      :refresh => {
        has_typo = false
        writes = desk.sent(desk.binding.refresh(desk.device, at(ms)))
      }
      :resend => writes = desk.resend(ms)
      :poll => writes = desk.poll(ms)
      // An echo that came after its timeout couldn't be told from typing.
      :wait => {
        unechoed.clear()
        ms += 6000
      }
    }

    if has_typo { expect writes.is_empty() and desk.status(ms) == :invalid }
    if echoes is not :silent {
      for write in writes { unechoed.push_back(write) }
    }
  }
}
