// Echoes on a link where they may come in any order.
import bindings { Binding, Link, Outcome }
import ./desk { Desk, unpaced }
import ./helpers { at, now }
import ./panel { Form, amp_link, new_panel }

test "echoes can overtake each other if the link says so" {
  var panel = new_panel(:any_order)
  panel.drag([30, 40, 50])
  expect [50, 30, 40].map(percent => panel.hear(percent)) == [:echo(4), :echo(2), :echo(3)]
  expect panel.volume.last_seen(panel.amp) == :amp(50)
  expect panel.hear(40) == :changed
}

fn is_within_a_step(written: Form, report: Form) -> Bool {
  written is :amp(sent) and report is :amp(shown) and (sent - shown).abs() < 5
}

test "an echo that matches two writes doesn't leave the other's to be taken for an edit" {
  var volume = Binding<Int, Form>.new(0)
  amp = volume.link(Link { ..amp_link(:any_order), is_echo: is_within_a_step })
  for value in [410, 460] { _ = volume.set(value, now()) }

  // 45 is the echo of 46, but it's near 41 too. 40 is only near 41.
  for percent in [45, 40] {
    expect volume.notified(amp, :amp(percent), now()).verdict is :echo(_)
  }

  expect volume.value == 460 and volume.status(amp, now()) == :in_step
  expect volume.notified(amp, :amp(45), now()).verdict == :repeat
  expect volume.notified(amp, :amp(42), now()).verdict == :changed
}

test "a chain of echoes that each match two writes leaves none to be taken for an edit" {
  var volume = Binding<Int, Form>.new(0)
  amp = volume.link(Link { ..amp_link(:any_order), is_echo: is_within_a_step })
  for value in [410, 460, 360] { _ = volume.set(value, now()) }

  // Write 2 is only answered by its tie to write 1, and 49 is near no other.
  for index, percent in [45, 39, 49] {
    expect volume.notified(amp, :amp(percent), now()) == Outcome { verdict: :echo(index + 1) }
  }

  expect volume.value == 360
}

// ---- A drag that overshoots ----
// The drag goes to 50, 80 and back to 50.

// The device skips the first echo, so its 50 is counted for write 2 though it echoes write 4.
fn overshot_desk(gap: Duration = 0s) -> Desk {
  var desk = Desk.new(Link { ..unpaced(:any_order), gap })
  for (level, ms) in [(50, 0), (80, 50), (50, 100)] { expect desk.drag(level, ms).size == 1 }
  expect desk.hear(80, 250) == Outcome { verdict: :echo(3) }
  expect desk.hear(50, 300) == Outcome { verdict: :echo(2) }
  desk
}

test "after an overshoot, the last report is the reading, so its repeat doesn't undo an edit" {
  var desk = overshot_desk()
  expect desk.last_seen() == 50
  expect desk.drag(70, 60_000) == [(5, 70)]
  expect desk.hear(50, 60_050) == Outcome { verdict: :repeat }
  expect desk.hear(70, 60_200) == Outcome { verdict: :echo(5) }
  desk.expect_all_in_step(70, 60_200)
}

test "after an overshoot, a routine report doesn't undo an edit that's queued" {
  var desk = overshot_desk(gap: 50ms)
  expect desk.drag(60, 60_000) == [(5, 60)] and desk.drag(70, 60_010).is_empty()
  expect desk.hear(50, 60_020) == Outcome { verdict: :repeat } and desk.poll(60_050) == [(6, 70)]
}

test "after an overshoot, a turn of the knob to that level is a change" {
  var desk = overshot_desk()
  expect desk.hear(80, 3000).verdict == :changed
}

test "with no drag back, echoes in reverse order have overtaken each other" {
  var desk = Desk.new(unpaced(:any_order))
  for (level, ms) in [(50, 0), (80, 50)] { _ = desk.drag(level, ms) }
  expect desk.echo(80, 250).is_empty() and desk.echo(50, 300).is_empty()
  expect desk.last_seen() == 80 and desk.hear(80, 3000) == Outcome { verdict: :repeat }
}

test "typed bad input stays through the echoes of an overshoot" {
  var desk = Desk.new(unpaced(:any_order))
  for (level, ms) in [(50, 0), (80, 50), (50, 100)] { _ = desk.drag(level, ms) }
  expect desk.binding.edited(desk.device, -1, at(200)).verdict == :unreadable
  expect desk.echo(80, 250).is_empty() and desk.echo(50, 300).is_empty()
  expect desk.status(300) == :invalid and desk.last_seen() == -1
}
