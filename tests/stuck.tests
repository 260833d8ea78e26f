// Devices that ignore their writes, and keep reporting what they showed before.
import bindings { Binding, Link, Outcome }
import ./panel { Reading, amp_link, forms, now, slider_link }

test "two devices that ignore writes only take the value back once" {
  var volume = Binding<Int, Reading>.new(200)
  link = Link { ..amp_link(each(:numbered, :in_order, :any_order)), echo_timeout: 10s }
  _ = volume.link(slider_link())
  a = volume.link(link)
  b = volume.link(link)
  _ = volume.set(200, now())
  for device in [a, b] { _ = volume.acknowledged(device, 1, :amp(20), now()) }

  expect forms(volume.notified(b, :amp(30), now()).writes) == [:slider(30), :amp(30)]
  outcome = volume.notified(a, :amp(20), now() + 11s)
  expect outcome.verdict == :changed and forms(outcome.writes) == [:slider(20), :amp(20)]
  expect outcome.writes[1].to == b

  later = now() + 22s
  expect volume.notified(b, :amp(30), later) == Outcome { verdict: :repeat }
  expect volume.value == 200 and volume.status(b, later) == :unconfirmed

  // Once any other change has begun, an old reading counts again.
  var moved = copy volume
  _ = moved.set(200, later)
  expect moved.notified(b, :amp(30), later + 11s).verdict == :changed
  expect volume.notified(b, :amp(35), later).verdict == :changed
  expect volume.notified(a, :amp(20), later + 11s).verdict == :changed
}
