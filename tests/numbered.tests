import bindings { UnknownWrite }
import ./panel { forms, new_panel, now }

test "a numbered reply is an echo whatever it says, however late and however often" {
  var panel = new_panel(:numbered)
  write = panel.volume.set(900, now())[2]
  for delay in [1h, 2h] {
    expect panel.volume.acknowledged(write.to, write.number, :amp(80), now() + delay).is_empty()
  }

  expect panel.volume.value == 900 and panel.volume.last_seen(panel.amp) == :amp(80)
  expect panel.volume.notified(panel.amp, :amp(80), now() + 2h).verdict == :repeat
}

test "numbered replies can overtake each other" {
  var panel = new_panel(:numbered)
  for value in [300, 400] { _ = panel.volume.set(value, now()) }
  _ = panel.volume.acknowledged(panel.amp, 3, :amp(40), now())
  expect panel.volume.awaited_echoes(panel.amp, now()) == [2]
  expect panel.volume.acknowledged(panel.amp, 2, :amp(30), now()).is_empty()
  expect panel.volume.last_seen(panel.amp) == :amp(40)
  expect panel.volume.status(panel.amp, now()) == :in_step
}

test "a real change is seen even if it matches a write on its way" {
  var panel = new_panel(:numbered)
  for value in [300, 400] { _ = panel.volume.set(value, now()) }
  expect panel.volume.notified(panel.amp, :amp(30), now()).verdict == :changed
  expect panel.volume.acknowledged(panel.amp, 2, :amp(30), now()).is_empty()
  expect forms(panel.volume.acknowledged(panel.amp, 3, :amp(40), now())) == [:amp(30)]
}

test "a reply to a write that was never sent is refused" {
  var panel = new_panel(:numbered)
  before = panel.volume
  number = each(Int.min_value(), 0, 2, Int.max_value())
  expect panel.volume.acknowledged(panel.amp, number, :amp(5), now()) fails UnknownWrite { .. }
  expect panel.volume == before
}

test "an endpoint can both reply with a number and notify, in either order" {
  var panel = new_panel(each(:in_order, :any_order))
  _ = panel.volume.set(433, now())
  is_reply_first = each(false, true)
  if is_reply_first { _ = panel.volume.acknowledged(panel.amp, 2, :amp(45), now()) }
  verdict = panel.volume.notified(panel.amp, :amp(45), now()).verdict
  expect verdict == if is_reply_first { :repeat } else { :echo(2) }
  expect panel.volume.acknowledged(panel.amp, 2, :amp(45), now()).is_empty()
  expect panel.volume.value == 433
}

test "a device that refused a write isn't in step, and is sent the same form again" {
  var panel = new_panel(:numbered)
  panel.drag([80])
  after = each(0s, 11s)
  expect panel.volume.acknowledged(panel.amp, 2, :amp(20), now() + after).is_empty()
  expect panel.volume.value == 800 and panel.volume.last_seen(panel.amp) == :amp(20)
  for delay in [after, after + 1m] {
    expect panel.hear(20, after: delay) == :repeat and panel.amp_status(after: delay) != :in_step
  }

  later = now() + 2m
  expect forms(panel.volume.edited(panel.slider, :slider(80), later).writes) == [:amp(80)]
  expect panel.volume.acknowledged(panel.amp, 3, :amp(80), later).is_empty()
  expect panel.amp_status(after: 2m) == :in_step
}
