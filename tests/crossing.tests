// A write and a change made at its endpoint can pass each other on the way.
import bindings { Binding }
import ./helpers { now }
import ./panel { Form, Panel, box_link, forms, new_panel }

// The knob is turned to 70 while writes of 30 and 40 are on their way to the amplifier.
fn crossed_panel() -> Panel {
  var panel = new_panel()
  _ = panel.volume.edited(panel.slider, :slider(30), now())
  _ = panel.volume.edited(panel.slider, :slider(40), now())
  _ = panel.volume.notified(panel.amp, :amp(70), now())
  panel
}

test "a change that older writes replaced is put back, once" {
  var panel = crossed_panel()
  change = panel.volume.change
  first = panel.volume.notified(panel.amp, :amp(30), now())
  expect first.verdict == :echo(2) and forms(first.writes) == [:amp(70)]
  expect first.writes[0].change == change

  expect panel.volume.notified(panel.amp, :amp(40), now()).writes.is_empty()
  expect panel.volume.notified(panel.amp, :amp(70), now()).writes.is_empty()
  expect panel.volume.change == change and panel.volume.status(panel.amp, now()) == :in_step
}

test "a crossed change is put back even if a later change had no need to write" {
  var panel = crossed_panel()
  expect forms(panel.volume.set(701, now())) == [:text("70.1")]
  expect forms(panel.volume.notified(panel.amp, :amp(30), now()).writes) == [:amp(70)]
}

test "a crossed change isn't put back if a later write is on its way" {
  var panel = crossed_panel()
  _ = panel.volume.set(900, now())
  expect panel.volume.notified(panel.amp, :amp(30), now()).writes.is_empty()
}

test "a crossed change isn't put back until the editing has ended" {
  var panel = crossed_panel()
  panel.volume.focused(panel.amp)
  expect panel.volume.notified(panel.amp, :amp(30), now()).writes.is_empty()
  expect forms(panel.volume.blurred(panel.amp, now())) == [:amp(70)]
}

test "a slow echo isn't taken to show that the typing after its write has gone" {
  var volume = Binding<Int, Form>.new(0)
  box = volume.link(box_link(each(:in_order, :any_order)))
  _ = volume.set(50, now())
  volume.focused(box)
  _ = volume.edited(box, :text("7"), now())
  expect volume.notified(box, :text("5.0"), now()).verdict == :echo(1)

  // The box may still show 7, so it has to be told that the value is back at 5.
  expect volume.set(50, now()).is_empty() and volume.status(box, now()) == :held
  expect forms(volume.blurred(box, now())) == [:text("5.0")]
}

test "a crossed change is put back even if the echo also matches an older, skipped write" {
  var panel = new_panel(:any_order)
  for value in [300, 400, 300] { _ = panel.volume.set(value, now()) }
  expect panel.volume.notified(panel.amp, :amp(40), now()).verdict == :echo(3)
  expect panel.volume.notified(panel.amp, :amp(70), now()).verdict == :changed

  // The last write has landed on the knob's 70.
  expect forms(panel.volume.notified(panel.amp, :amp(30), now()).writes) == [:amp(70)]
}
