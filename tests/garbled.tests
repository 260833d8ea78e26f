// A notification is garbled if it fails to convert while its endpoint doesn't have focus. A
// repair is a write that only such a report caused.
import bindings { Echoes, Outcome, Verdict }
import ./helpers { now }
import ./panel { Panel, forms, new_panel }

// The amplifier reports something that can't be read, or that can't be shown.
fn Panel.garble(edit self) {
  (percent, verdict) = each((-5, Verdict.unreadable), (150, Verdict.unshowable(@amp)))
  expect @volume.notified(@amp, :amp(percent), now()) == Outcome { verdict }
  expect @amp_status() == :invalid and @volume.last_seen(@amp) == :amp(percent)
}

test "a garbled report doesn't let a stale reading undo an edit" {
  var panel = new_panel()
  is_before_edit = each(false, true)
  if is_before_edit { panel.garble() }
  panel.drag([60])
  if not is_before_edit { panel.garble() }

  expect panel.volume.notified(panel.amp, :amp(20), now()) == Outcome { verdict: :repeat }
  expect panel.amp_status() == :awaiting_echo and panel.volume.value == 600
  expect panel.hear(60) == :echo(2)
  expect panel.amp_status() == :in_step and panel.volume.value == 600
}

test "a garbled report doesn't let a rounded reading replace the value" {
  var panel = new_panel()
  panel.drag([43])
  is_before_echo = each(false, true)
  if is_before_echo { panel.garble() }
  expect panel.hear(45) == :echo(2) and panel.amp_status() == :in_step
  if not is_before_echo { panel.garble() }

  expect panel.volume.notified(panel.amp, :amp(45), now()) == Outcome { verdict: :repeat }
  expect panel.amp_status() == :in_step and panel.volume.last_seen(panel.amp) == :amp(45)
  expect panel.volume.value == 430
}

test "a new reading after a garbled report is a change" {
  var panel = new_panel()
  panel.drag([43])
  expect panel.hear(45) == :echo(2)
  panel.garble()
  outcome = panel.volume.notified(panel.amp, :amp(70), now())
  expect outcome.verdict == :changed and forms(outcome.writes) == [:slider(70), :text("70.0")]
}

test "a crossed change is put back after a garbled report" {
  var panel = new_panel()
  panel.drag([30])
  expect panel.hear(70) == :changed
  panel.garble()
  outcome = panel.volume.notified(panel.amp, :amp(30), now())
  expect outcome.verdict == :echo(2) and forms(outcome.writes) == [:amp(70)]
  expect panel.volume.value == 700
}

test "writes are still expected after their endpoint reports something bad" {
  var panel = new_panel(each(:in_order, :any_order))
  for value in [310, 430] { _ = panel.volume.set(value, now()) }
  bad = each(-5, 150)
  expect panel.volume.notified(panel.amp, :amp(bad), now()).verdict is :unreadable | :unshowable(_)
  expect panel.volume.awaited_echoes(panel.amp, now()) == [2, 3]
  expect panel.volume.notified(panel.amp, :amp(30), now()).verdict == :echo(2)
  expect panel.volume.notified(panel.amp, :amp(45), now()).verdict == :echo(3)
  expect panel.volume.value == 430
}

test "a refresh doesn't make a garbled report count" {
  var panel = new_panel(each(:numbered, :in_order, :any_order))
  panel.drag([60])
  panel.garble()
  expect forms(panel.volume.refresh(panel.amp, now())) == [:amp(60)]
  expect panel.amp_status() == :awaiting_echo
  expect panel.hear(20) == :repeat and panel.volume.value == 600
}

test "a garbled report stays until something else is heard, even a reply that came before" {
  var panel = new_panel(:numbered)
  expect [-5, -5, 150].map(percent => panel.hear(percent))
    == [:unreadable, :repeat, :unshowable(panel.amp)]
  expect panel.amp_status() == :invalid
  expect panel.volume.acknowledged(panel.amp, 1, :amp(20), now()).is_empty()
  expect panel.amp_status() == :in_step and panel.volume.last_seen(panel.amp) == :amp(20)
}

test "an update that was held replaces a garbled report, unless that has since been typed" {
  var panel = new_panel()
  expect panel.hear(-5) == :unreadable
  panel.volume.focused(panel.amp)
  panel.drag([60])
  var typed = copy panel
  expect forms(panel.volume.blurred(panel.amp, now())) == [:amp(60)]
  expect typed.hear(-5) == :unreadable and typed.volume.blurred(panel.amp, now()).is_empty()
}

test "a garbled report doesn't end the protection of what was typed" {
  var panel = new_panel()
  panel.drag([60])
  _ = panel.volume.edited(panel.amp, :amp(-7), now())
  panel.garble()
  expect panel.volume.notified(panel.amp, :amp(60), now()) == Outcome { verdict: :echo(2) }
  expect panel.amp_status() == :invalid and panel.volume.last_seen(panel.amp) == :amp(-7)
}

test "a change replaces a garbled report, even with the form that was there before" {
  var panel = new_panel(each(Echoes.all))
  panel.garble()
  expect forms(panel.volume.set(200, now())) == [:amp(20)]
  expect panel.amp_status() != :invalid
}

test "if a repair goes unanswered, a routine report still isn't a change" {
  var panel = new_panel(:numbered)
  panel.drag([43])
  _ = panel.volume.acknowledged(panel.amp, 2, :amp(45), now())
  panel.garble()
  expect forms(panel.volume.set(430, now())) == [:amp(43)]
  expect panel.hear(45, after: 11s) == :repeat and panel.amp_status(after: 11s) == :unconfirmed

  // Nor is it one when the write is sent again because it timed out.
  expect forms(panel.volume.set(430, now() + 11s)) == [:amp(43)]
  expect panel.hear(45, after: 22s) == :repeat and panel.volume.value == 430
}

test "if a repair goes unanswered, a report of the device's own last input isn't a change" {
  var panel = new_panel(each(:numbered, :in_order, :any_order))
  panel.drag([60])
  expect panel.hear(72) == :changed
  panel.garble()
  expect forms(panel.volume.set(721, now() + 2s)) == [:text("72.1"), :amp(72)]
  expect panel.hear(72, after: 11s) == :repeat and panel.volume.value == 721
}

test "a write on its way needs no repair, and the old reading shows if it didn't take" {
  var panel = new_panel(each(:numbered, :in_order, :any_order))
  panel.drag([60])
  panel.garble()
  expect panel.volume.set(600, now()).is_empty() and panel.amp_status() == :invalid
  expect panel.hear(20, after: 11s) == :changed
}

test "a change after a garbled report doesn't make a crossed write look like old news" {
  var panel = new_panel(:any_order)
  panel.drag([30])
  expect panel.hear(70) == :changed
  panel.garble()
  _ = panel.volume.set(700, now())

  // The device reports before and after the write of 30 lands.
  expect [70, 30, 30].all(percent => panel.hear(percent) != :changed)
}

test "a change after a garbled report doesn't stop a write that timed out from being sent again" {
  var panel = new_panel()
  panel.drag([60])
  panel.garble()
  _ = panel.volume.set(600, now() + 1s)
  expect forms(panel.volume.set(600, now() + 2s)) == [:amp(60)]
  expect panel.hear(20, after: 3s) == :repeat
}
