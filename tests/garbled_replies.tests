// A numbered reply is garbled if it fails to convert, and fails the echo test for its write.
import bindings { Link, Outcome }
import ./desk { Desk, paced, unpaced }
import ./helpers { allowing_ok, at, err, is_rounded_down, ok }

test "an unreadable reply answers nothing, and the next routine report is a repeat" {
  var desk = Desk.new(unpaced(:numbered))
  expect desk.drag(80, 0) == [(2, 80)] and desk.reply(2, err, 200).is_empty()
  expect desk.status(200) == :invalid and desk.last_seen() == err
  expect desk.binding.awaited_echoes(desk.device, at(200)) == [2]
  expect desk.hear(20, 1000) == Outcome { verdict: :repeat }
  expect desk.binding.value == 80 and desk.status(1000) == :awaiting_echo
  expect desk.resend(9999).is_empty() and desk.resend(10_000) == [(3, 80)]
}

test "two devices whose replies are unreadable only take the value back once" {
  var desk = Desk.new(unpaced(:numbered))
  a = desk.device
  b = desk.add_device(unpaced(:numbered))

  expect desk.binding.notified(b, 30, at(0)).verdict == :changed
  expect desk.binding.acknowledged(a, 2, err, at(100)).is_empty()
  expect desk.binding.notified(a, 20, at(1000)).verdict == :repeat
  expect desk.binding.notified(b, 30, at(2000)).verdict == :repeat
  expect desk.binding.notified(a, 20, at(11_000)).verdict == :changed
  expect desk.binding.acknowledged(b, 2, err, at(11_100)).is_empty()
  for (device, level, ms) in [(b, 30, 12_000), (a, 20, 13_000), (b, 30, 30_000), (a, 20, 31_000)] {
    expect desk.binding.notified(device, level, at(ms)) == Outcome { verdict: :repeat }
  }

  expect desk.binding.value == 20 and desk.binding.status(b, at(31_000)) == :unconfirmed
}

test "an unreadable reply is garbled even with focus, so it doesn't keep out a held update" {
  var desk = Desk.new(unpaced(each(:numbered, :in_order, :any_order)))
  _ = desk.drag(80, 0)
  desk.binding.focused(desk.device)
  expect desk.reply(2, err, 200).is_empty() and desk.status(200) == :invalid
  expect desk.drag(60, 300).is_empty() and desk.blur(400) == [(3, 60)]
}

test "a garbled reply doesn't release a queued update" {
  var desk = Desk.new(paced(:numbered))
  expect desk.drag(30, 0) == [(2, 30)] and desk.drag(50, 10).is_empty()
  expect desk.reply(2, err, each(200, 2000)).is_empty() and desk.due() == 1s
}

test "a reply that passes the echo test answers its write, however late and however often" {
  var desk = Desk.new(allowing_ok(unpaced(:numbered), ok))
  _ = desk.drag(80, 0)
  for (number, ms) in [(2, 200), (2, 300), (1, 60_000)] {
    expect desk.reply(number, ok, ms).is_empty()
    expect desk.status(ms) == :in_step and desk.last_seen() == ok
  }
}

// This device's reply to a write of 80 is -80, which can't be read.
fn is_negated(written: Int, report: Int) -> Bool { report == -written }

test "a reply is tested against its own write, even if that's answered or has just timed out" {
  var desk = Desk.new(Link { ..unpaced(:numbered), is_echo: is_negated })
  for level in [50, 60, 80] { _ = desk.drag(level, 0) }
  for (number, reply) in [(2, -50), (4, -80), (2, -50)] {
    expect desk.reply(number, reply, 100).is_empty() and desk.status(100) != :invalid
  }

  expect desk.reply(2, -80, 100).is_empty() and desk.status(100) == :invalid
  expect desk.drag(30, 200) == [(5, 30)] and desk.drag(40, 20_000) == [(6, 40)]
  expect desk.reply(5, -30, 20_100).is_empty() and desk.status(20_100) == :awaiting_echo
}

test "an unreadable reply to a write that has been forgotten never becomes the reading" {
  var desk = Desk.new(Link { ..unpaced(:numbered), is_echo: is_negated })
  for (level, ms) in [(50, 0), (60, 0), (80, 20_000)] { _ = desk.drag(level, ms) }
  expect desk.reply(2, -80, 20_100).is_empty() and desk.status(20_100) == :invalid
  expect desk.hear(20, 20_200) == Outcome { verdict: :repeat }
}

test "a refusal of a repair doesn't turn a routine report into a change" {
  var desk = Desk.new(Link { ..unpaced(:numbered), is_echo: is_rounded_down })
  expect desk.hear(72, 0).verdict == :changed and desk.reply(1, err, 10).is_empty()
  expect desk.drag(72, 20) == [(2, 72)] and desk.reply(2, 72, 100).is_empty()
  expect desk.drag(72, 200) == [(3, 72)]
  expect desk.hear(72, 11_000) == Outcome { verdict: :repeat }
}
