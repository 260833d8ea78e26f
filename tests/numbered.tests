import bindings { Binding, Link, UnknownWrite }
import ./helpers { now }
import ./panel { Form, amp_link, forms, new_panel }

test "a reply that converts answers its write, whatever its level, however late and however often" {
  var panel = new_panel(:numbered)
  write = panel.volume.set(900, now())[2]
  for delay in [1h, 2h] {
    expect panel.volume.acknowledged(write.to, write.number, :amp(80), now() + delay).is_empty()
  }

  expect panel.volume.value == 900 and panel.volume.last_seen(panel.amp) == :amp(80)
  expect panel.volume.notified(panel.amp, :amp(80), now() + 2h).verdict == :repeat
}

test "numbered replies can overtake each other" {
  var panel = new_panel(:numbered)
  for value in [300, 400] { _ = panel.volume.set(value, now()) }
  _ = panel.volume.acknowledged(panel.amp, 3, :amp(40), now())
  expect panel.volume.awaited_echoes(panel.amp, now()) == [2]
  expect panel.volume.acknowledged(panel.amp, 2, :amp(30), now()).is_empty()
  expect panel.volume.last_seen(panel.amp) == :amp(40)
  expect panel.volume.status(panel.amp, now()) == :in_step
}

test "a real change is seen even if it matches a write that has been answered" {
  var panel = new_panel(:numbered)
  for value in [300, 400] { _ = panel.volume.set(value, now()) }
  expect panel.volume.acknowledged(panel.amp, 2, :amp(30), now()).is_empty()
  expect panel.hear(70) == :changed and panel.hear(30) == :changed
  expect forms(panel.volume.acknowledged(panel.amp, 3, :amp(40), now())) == [:amp(30)]
}

test "a reply to a write that was never sent is refused" {
  var panel = new_panel(:numbered)
  before = panel.volume
  number = each(Int.min_value(), 0, 2, Int.max_value())
  expect panel.volume.acknowledged(panel.amp, number, :amp(5), now()) fails UnknownWrite { .. }
  expect panel.volume == before
}

test "an endpoint can both reply with a number and notify, in either order" {
  var panel = new_panel(each(:in_order, :any_order))
  _ = panel.volume.set(433, now())
  is_reply_first = each(false, true)
  if is_reply_first { _ = panel.volume.acknowledged(panel.amp, 2, :amp(45), now()) }
  verdict = panel.volume.notified(panel.amp, :amp(45), now()).verdict
  expect verdict == if is_reply_first { :repeat } else { :echo(2) }
  expect panel.volume.acknowledged(panel.amp, 2, :amp(45), now()).is_empty()
  expect panel.volume.value == 433
}

test "a device that refused a write isn't in step, and is sent the same form again" {
  var panel = new_panel(:numbered)
  panel.drag([80])
  after = each(0s, 11s)
  expect panel.volume.acknowledged(panel.amp, 2, :amp(20), now() + after).is_empty()
  expect panel.volume.value == 800 and panel.volume.last_seen(panel.amp) == :amp(20)
  for delay in [after, after + 1m] {
    expect panel.hear(20, after: delay) == :repeat
      and panel.amp_status(after: delay) == :out_of_step
  }

  later = now() + 2m
  expect forms(panel.volume.edited(panel.slider, :slider(80), later).writes) == [:amp(80)]
  expect panel.volume.acknowledged(panel.amp, 3, :amp(80), later).is_empty()
  expect panel.amp_status(after: 2m) == :in_step
}

test "only the reply to the newest write is tested, by the link's own is_echo" {
  is_default = each(false, true)
  link = amp_link(:numbered)
  var volume = Binding<Int, Form>.new(200)
  amp = volume.link(
    if is_default {
      Link { to_form: link.to_form, to_value: link.to_value, echoes: :numbered }
    } else {
      link
    }
  )

  for value in [800, 430] { _ = volume.set(value, now()) }
  expect volume.acknowledged(amp, 1, :amp(20), now()).is_empty()
  expect volume.status(amp, now()) == :awaiting_echo
  expect volume.acknowledged(amp, 2, :amp(45), now()).is_empty()
  expect volume.status(amp, now()) == if is_default { :out_of_step } else { :in_step }
  expect volume.value == 430
}

test "a refusal causes no write, even if a later change relied on the write that was refused" {
  var panel = new_panel(each(:numbered, :in_order, :any_order))
  panel.drag([80, 80])
  expect panel.volume.acknowledged(panel.amp, 2, :amp(20), now()).is_empty()
  panel.volume.focused(panel.amp)
  expect panel.amp_status() == :out_of_step
  expect panel.volume.blurred(panel.amp, now()).is_empty() and panel.amp_status() == :out_of_step
}

test "after a refusal, the next change is held while the device has focus" {
  var panel = new_panel(:numbered)
  panel.drag([80])
  _ = panel.volume.acknowledged(panel.amp, 2, :amp(20), now())
  panel.volume.focused(panel.amp)
  percent = each(20, 80)
  expect not forms(panel.volume.set(percent * 10, now())).has(:amp(percent))
  expect panel.amp_status() == :held
  expect forms(panel.volume.blurred(panel.amp, now())) == [:amp(percent)]
}

test "a refusal outlasts a garbled report, and ends with input" {
  var panel = new_panel(:numbered)
  panel.drag([80])
  _ = panel.volume.acknowledged(panel.amp, 2, :amp(20), now())
  expect panel.hear(-5) == :unreadable and panel.amp_status() == :invalid
  expect panel.hear(20) == :repeat and panel.amp_status() == :out_of_step
  expect panel.hear(35) == :changed and panel.amp_status() == :in_step
}
