// A write and a change made at its endpoint can pass each other on the way.
import bindings { Binding }
import ./helpers { now }
import ./panel { Form, Panel, box_link, forms, new_panel }

// The knob is turned to 70 while writes of 30 and 40 are on their way to the amplifier.
fn crossed_panel() -> Panel {
  var panel = new_panel()
  _ = panel.volume.edited(panel.slider, :slider(30), now())
  _ = panel.volume.edited(panel.slider, :slider(40), now())
  _ = panel.volume.notified(panel.amp, :amp(70), now())
  panel
}

test "a change that older writes replaced is put back, once" {
  var panel = crossed_panel()
  change = panel.volume.change
  first = panel.volume.notified(panel.amp, :amp(30), now())
  expect first.verdict == :echo(2) and forms(first.writes) == [:amp(70)]
  expect first.writes[0].change == change

  expect panel.volume.notified(panel.amp, :amp(40), now()).writes.is_empty()
  expect panel.volume.notified(panel.amp, :amp(70), now()).writes.is_empty()
  expect panel.volume.change == change and panel.volume.status(panel.amp, now()) == :in_step
}

test "a crossed change is put back even if a later change had no need to write" {
  var panel = crossed_panel()
  expect forms(panel.volume.set(701, now())) == [:text("70.1")]
  expect forms(panel.volume.notified(panel.amp, :amp(30), now()).writes) == [:amp(70)]
}

test "a crossed change isn't put back if a later write is on its way" {
  var panel = crossed_panel()
  _ = panel.volume.set(900, now())
  expect panel.volume.notified(panel.amp, :amp(30), now()).writes.is_empty()
}

test "a crossed change isn't put back until the editing has ended" {
  var panel = crossed_panel()
  panel.volume.focused(panel.amp)
  expect panel.volume.notified(panel.amp, :amp(30), now()).writes.is_empty()
  expect forms(panel.volume.blurred(panel.amp, now())) == [:amp(70)]
}

test "a slow echo isn't taken to show that the typing after its write has gone" {
  var volume = Binding<Int, Form>.new(0)
  box = volume.link(box_link(each(:in_order, :any_order)))
  _ = volume.set(50, now())
  volume.focused(box)
  _ = volume.edited(box, :text("7"), now())
  expect volume.notified(box, :text("5.0"), now()).verdict == :echo(1)

  // The box may still show 7, so it has to be told that the value is back at 5.
  expect volume.set(50, now()).is_empty() and volume.status(box, now()) == :held
  expect forms(volume.blurred(box, now())) == [:text("5.0")]
}

test "a late echo doesn't disturb input that failed to convert" {
  var volume = Binding<Int, Form>.new(0)
  box = volume.link(box_link(:in_order))
  _ = volume.set(50, now())
  _ = volume.edited(box, :text("5x"), now())
  outcome = volume.notified(box, :text("5.0"), now())
  expect outcome.verdict == :echo(1) and outcome.writes.is_empty()
  expect volume.status(box, now()) == :invalid and volume.last_seen(box) == :text("5x")
}

test "a numbered reply doesn't disturb typed bad input, even if the value has moved on" {
  var volume = Binding<Int, Form>.new(0)
  box = volume.link(box_link(each(:numbered, :in_order, :any_order)))
  for value in [40, 50] { _ = volume.set(value, now()) }
  volume.focused(box)
  _ = volume.edited(box, :text("5x"), now())
  if each(false, true) { _ = volume.set(60, now()) }
  if each(false, true) { expect volume.blurred(box, now()).is_empty() }

  expect volume.acknowledged(box, 1, :text("4.0"), now()).is_empty()
  expect volume.acknowledged(box, 2, :text("5.0"), now()).is_empty()
  expect volume.blurred(box, now()).is_empty()
  expect volume.status(box, now()) == :invalid and volume.last_seen(box) == :text("5x")
}

test "writes are still expected after their endpoint reports something bad" {
  var panel = new_panel(each(:in_order, :any_order))
  for value in [310, 430] { _ = panel.volume.set(value, now()) }
  bad = each(-5, 150)
  expect panel.volume.notified(panel.amp, :amp(bad), now()).verdict is :unreadable | :unshowable(_)
  expect panel.volume.awaited_echoes(panel.amp, now()) == [2, 3]
  expect panel.volume.notified(panel.amp, :amp(30), now()).verdict == :echo(2)
  expect panel.volume.notified(panel.amp, :amp(45), now()).verdict == :echo(3)
  expect panel.volume.value == 430
}

test "after bad input is typed, a report of the old reading is the edit that corrects it" {
  var panel = new_panel()
  _ = panel.volume.set(433, now())
  panel.volume.focused(panel.amp)
  _ = panel.volume.notified(panel.amp, :amp(-5), now())
  if each(false, true) { expect panel.volume.blurred(panel.amp, now()).is_empty() }
  expect panel.volume.notified(panel.amp, :amp(-5), now()).verdict == :repeat
  expect panel.volume.notified(panel.amp, :amp(45), now()).verdict == :echo(2)
  expect panel.volume.status(panel.amp, now()) == :invalid
  expect panel.volume.notified(panel.amp, :amp(45), now()).verdict == :changed
  expect panel.volume.status(panel.amp, now()) == :in_step and panel.volume.value == 450
}

test "a crossed change is put back even if the echo also matches an older, skipped write" {
  var panel = new_panel(:any_order)
  for value in [300, 400, 300] { _ = panel.volume.set(value, now()) }
  expect panel.volume.notified(panel.amp, :amp(40), now()).verdict == :echo(3)
  expect panel.volume.notified(panel.amp, :amp(70), now()).verdict == :changed

  // The last write has landed on the knob's 70.
  expect forms(panel.volume.notified(panel.amp, :amp(30), now()).writes) == [:amp(70)]
}
