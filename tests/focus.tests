// Updates that focus holds back, and `refresh`.
import ./helpers { now }
import ./panel { box_link, forms, new_panel }

test "updates wait for focus to end, and then only the newest is sent" {
  var panel = new_panel()
  panel.volume.focused(panel.box)
  expect forms(panel.volume.edited(panel.slider, :slider(30), now()).writes) == [:amp(30)]
  expect forms(panel.volume.edited(panel.slider, :slider(40), now()).writes) == [:amp(40)]
  expect panel.volume.status(panel.box, now()) == :held

  writes = panel.volume.blurred(panel.box, now())
  expect forms(writes) == [:text("40.0")] and writes[0].change.origin == :endpoint(panel.slider)
  expect panel.volume.status(panel.box, now()) == :in_step
  expect panel.volume.blurred(panel.box, now()).is_empty()
}

test "typing wins over an update that was held, and isn't reformatted" {
  var panel = new_panel()
  panel.volume.focused(panel.box)
  _ = panel.volume.set(900, now())
  expect forms(panel.volume.edited(panel.box, :text("7"), now()).writes) == [:slider(7), :amp(7)]
  expect panel.volume.blurred(panel.box, now()).is_empty() and panel.volume.value == 70
}

test "an update that was held isn't sent if the value has come back" {
  var panel = new_panel()
  panel.volume.focused(panel.box)
  _ = panel.volume.set(900, now())
  _ = panel.volume.set(200, now())
  expect panel.volume.blurred(panel.box, now()).is_empty()
}

test "two endpoints can be edited at once, and the later edit wins" {
  var panel = new_panel()
  panel.volume.focused(panel.box)
  panel.volume.focused(panel.slider)
  expect forms(panel.volume.edited(panel.box, :text("7"), now()).writes) == [:amp(7)]
  expect forms(panel.volume.edited(panel.slider, :slider(60), now()).writes) == [:amp(60)]
  expect panel.volume.blurred(panel.slider, now()).is_empty()
  expect forms(panel.volume.blurred(panel.box, now())) == [:text("60.0")]
}

test "bad input outlasts focus, whether an update came before it or after it" {
  var panel = new_panel()
  panel.volume.focused(panel.box)
  if each(false, true) { _ = panel.volume.set(300, now()) }
  _ = panel.volume.edited(panel.box, :text("4x"), now())
  if each(false, true) { _ = panel.volume.set(400, now()) }
  expect panel.volume.blurred(panel.box, now()).is_empty()
  expect panel.volume.status(panel.box, now()) == :invalid

  expect forms(panel.volume.set(500, now())).has(:text("50.0"))
  expect panel.volume.status(panel.box, now()) == :in_step
}

test "a refresh discards what's being typed, and begins no change" {
  var panel = new_panel()
  panel.volume.focused(panel.box)
  _ = panel.volume.edited(panel.box, :text("4x"), now())
  expect forms(panel.volume.refresh(panel.box, now())) == [:text("20.0")]
  expect panel.volume.status(panel.box, now()) == :in_step and panel.volume.change.number == 1
}

test "an endpoint that's linked later is filled by a refresh" {
  var panel = new_panel()
  label = panel.volume.link(box_link())
  expect panel.volume.status(label, now()) == :unwritten
  expect forms(panel.volume.refresh(label, now())) == [:text("20.0")]
  expect panel.volume.status(label, now()) == :in_step
}
