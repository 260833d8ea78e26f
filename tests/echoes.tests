// Which notifications are echoes or repeats, and for how long a write is expected.
import bindings { Binding, Link, Outcome }
import ./helpers { now, unchanged }
import ./panel { Form, box_link, forms, new_panel }

test "an echo that rounding altered starts nothing" {
  var panel = new_panel()
  _ = panel.volume.edited(panel.box, :text("43.3"), now())
  expect panel.volume.status(panel.amp, now()) == :awaiting_echo
  expect panel.volume.notified(panel.amp, :amp(45), now()) == Outcome { verdict: :echo(2) }
  expect panel.volume.value == 433 and panel.volume.change.origin == :endpoint(panel.box)
  expect panel.volume.status(panel.amp, now()) == :in_step
  expect panel.volume.last_seen(panel.amp) == :amp(45)
}

test "the late echoes of a drag don't pull the slider back" {
  var panel = new_panel()
  panel.drag([31, 42, 53])
  expect panel.volume.awaited_echoes(panel.amp, now()) == [2, 3, 4]
  expect [30, 40, 55].map(percent => panel.hear(percent)) == [:echo(2), :echo(3), :echo(4)]
  expect panel.volume.value == 530 and panel.volume.awaited_echoes(panel.amp, now()).is_empty()
}

test "a notification that matches no write is a change" {
  var panel = new_panel()
  outcome = panel.volume.notified(panel.amp, :amp(70), now())
  expect outcome.verdict == :changed and forms(outcome.writes) == [:slider(70), :text("70.0")]
  expect panel.hear(-5) == :unreadable and panel.volume.value == 700
}

test "a write that was skipped over is no longer expected" {
  var panel = new_panel()
  panel.drag([30, 40, 50])
  expect panel.hear(50) == :echo(4)
  expect panel.hear(40) == :changed
}

test "a status report changes nothing, before a write's echo or after it" {
  var panel = new_panel()
  panel.drag([43])
  expect [20, 45, 45].map(percent => panel.hear(percent)) == [:repeat, :echo(2), :repeat]
  expect panel.volume.value == 430
}

test "a status report isn't taken for the echo of a drag that came back" {
  var panel = new_panel()
  panel.drag([60, 20])
  expect [20, 60, 20].map(percent => panel.hear(percent)) == [:repeat, :echo(2), :echo(3)]
}

test "a write stops being expected at its timeout" {
  var panel = new_panel()
  panel.drag([30, 40])
  var earlier = copy panel
  expect earlier.hear(30, after: 1999ms) == :echo(2)
  expect panel.volume.awaited_echoes(panel.amp, now() + 2s).is_empty()
  expect panel.hear(30, after: 2s) == :changed
}

test "by default a write is expected for 10 seconds" {
  var volume = Binding<Int, Form>.new(0)
  box = volume.link(box_link(each(:in_order, :any_order)))
  start = now()
  for value in [50, 60] { _ = volume.set(value, start) }
  deadline = start + 10s
  expect volume.awaited_echoes(box, deadline - 1us) == [1, 2]
  expect volume.status(box, deadline - 1us) == :awaiting_echo
  expect volume.awaited_echoes(box, deadline).is_empty()
  expect volume.status(box, deadline) == :unconfirmed

  var earlier = copy volume
  expect earlier.notified(box, :text("5.0"), deadline - 1us).verdict == :echo(1)
  expect volume.notified(box, :text("5.0"), deadline).verdict == :changed
}

test "the longest timeout doesn't overflow, and the shortest still allows the newest echo" {
  echo_timeout = each(Duration.from_ms(Int.max_value()), 0s, -1s)
  var volume = Binding<Int, Form>.new(0)
  box = volume.link(Link { ..box_link(:in_order), echo_timeout })
  for value in [50, 60] { _ = volume.set(value, now()) }
  next_century = now() + 100 * 365 * 24h
  expect volume.awaited_echoes(box, next_century) == if echo_timeout > 0s { [1, 2] } else { [] }
  expect volume.notified(box, :text("6.0"), next_century).verdict == :echo(2)
}

test "the newest write's echo is recognized however late, unless the endpoint has moved on" {
  var panel = new_panel()
  panel.drag([43])
  expect panel.volume.status(panel.amp, now() + 2s) == :unconfirmed
  var moved = copy panel
  expect panel.hear(45, after: 1h) == :echo(2) and panel.volume.value == 430
  expect moved.hear(70, after: 1h) == :changed and moved.hear(45, after: 1h) == :changed
}

test "once a write has timed out, the old reading shows that it didn't take" {
  var panel = new_panel()
  panel.drag([60])
  expect panel.hear(20, after: 2s) == :changed and panel.volume.value == 200
}

test "a write that timed out is sent again by the next change, and not before" {
  var panel = new_panel()
  panel.drag([60])
  expect forms(panel.volume.set(601, now())) == [:text("60.1")]
  expect forms(panel.volume.set(602, now() + 2s)) == [:text("60.2"), :amp(60)]
  expect panel.volume.blurred(panel.amp, now() + 1h).is_empty()
}

test "by default an echo has to be exact, and an edit is never one" {
  var volume = Binding<Int, Form>.new(0)
  box = volume.link(box_link(:in_order))
  _ = volume.set(50, now())
  var typed = copy volume, reworded = copy volume
  expect volume.notified(box, :text("5.0"), now()).verdict == :echo(1)
  expect typed.edited(box, :text("5.0"), now()).verdict == :changed
  expect reworded.notified(box, :text("5"), now()).verdict == :changed
}

test "a silent endpoint can go back to where it was" {
  var panel = new_panel(:silent)
  panel.drag([60])
  expect panel.volume.status(panel.amp, now()) == :in_step
  expect panel.hear(20) == :changed
}

test "by default a NaN is the echo of a NaN, so two devices don't pass it back and forth" {
  var target = Binding<F64, F64>.new(20.0)
  link = Link<F64, F64> {
    to_form: unchanged,
    to_value: unchanged,
    echoes: each(:in_order, :any_order),
  }

  left = target.link(link)
  right = target.link(link)
  nan = 0.0 / 0.0
  expect target.notified(left, nan, now()).writes.map(write => write.to) == [right]
  var turned = copy target
  expect target.notified(right, nan, now()) == Outcome { verdict: :echo(1) }
  expect turned.notified(right, 21.0, now()).verdict == :changed

  _ = target.set(22.0, now())
  expect target.notified(right, nan, now()).verdict == :changed
}
