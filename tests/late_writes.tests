// A write that timed out may only have been late, and then both it and its resend echo.
import bindings { Echoes, Outcome }
import ./desk { Desk, tolerant }
import ./helpers { at }

// Write 2, of 80, has timed out, and has been resent at 10,000 as write 3.
fn resent_desk(echoes: Echoes, tolerance: Int = 0) -> Desk {
  var desk = Desk.new(tolerant(echoes, tolerance))
  expect desk.drag(80, 0) == [(2, 80)] and desk.resend(10_000) == [(3, 80)]
  desk
}

test "a second echo that's overtaken doesn't undo a newer edit, until the resend times out" {
  var desk = resent_desk(:any_order)
  expect desk.hear(80, 10_050) == Outcome { verdict: :echo(3) }
  expect desk.drag(60, 10_100) == [(4, 60)] and desk.echo(60, 10_200).is_empty()
  for ms in [10_250, 19_999] {
    expect desk.hear(80, ms) == Outcome { verdict: :echo(3) }
    desk.expect_all_in_step(60, ms)
  }

  expect desk.hear(80, 20_000).verdict == :changed
}

test "a second echo that's overtaken isn't the reading, even if the device has focus" {
  var desk = resent_desk(:any_order)
  expect desk.hear(80, 10_050) == Outcome { verdict: :echo(3) }
  expect desk.drag(60, 10_100) == [(4, 60)] and desk.echo(60, 10_200).is_empty()
  desk.binding.focused(desk.device)
  expect desk.hear(80, 10_250) == Outcome { verdict: :echo(3) }
  desk.expect_all_in_step(60, 10_250)
}

test "a repeat isn't a second echo, and a change at the device ends the wait for one" {
  var desk = resent_desk(each(:in_order, :any_order))
  expect desk.hear(80, 10_050).verdict == :echo(3) and desk.hear(80, 10_200).verdict == :repeat
  var edited = copy desk
  expect desk.hear(70, 11_000).verdict == :changed and desk.hear(80, 12_000).verdict == :changed
  _ = edited.binding.edited(edited.device, 70, at(11_000))
  expect edited.hear(80, 12_000).verdict == :changed
}

test "where echoes come in order, a second echo is recognized until a later write has echoed" {
  var desk = resent_desk(:in_order, tolerance: 1)
  expect desk.hear(79, 10_050) == Outcome { verdict: :echo(3) }
  expect desk.drag(60, 10_100) == [(4, 60)]
  expect desk.hear(81, 10_150) == Outcome { verdict: :echo(3) }
  expect desk.last_seen() == 81 and desk.status(10_150) == :awaiting_echo
  expect desk.hear(60, 10_250) == Outcome { verdict: :echo(4) }
  desk.expect_all_in_step(60, 10_250)
  expect desk.hear(80, 11_000).verdict == :changed
}

test "a second echo becomes the reading, so a routine report of it is a repeat" {
  var desk = resent_desk(each(:in_order, :any_order), tolerance: 1)
  expect desk.hear(79, 10_050).verdict == :echo(3)
  expect desk.hear(81, 10_150) == Outcome { verdict: :echo(3) }
  expect desk.hear(81, 30_000).verdict == :repeat and desk.binding.value == 80
}

test "a second echo leaves typed bad input where it is" {
  var desk = resent_desk(each(:in_order, :any_order))
  expect desk.hear(80, 10_050).verdict == :echo(3)
  expect desk.binding.edited(desk.device, -1, at(10_100)).verdict == :unreadable
  expect desk.hear(80, 10_150) == Outcome { verdict: :echo(3) }
  expect desk.status(10_150) == :invalid and desk.last_seen() == -1
}

test "a report that fails to convert isn't a second echo, even if it matches" {
  var desk = resent_desk(each(:in_order, :any_order), tolerance: 100)
  expect desk.hear(80, 10_050).verdict == :echo(3) and desk.hear(-1, 10_100).verdict == :unreadable
}

test "a numbered link has no second echo" {
  var desk = resent_desk(:numbered, tolerance: 1)
  expect desk.reply(3, 79, 10_050).is_empty() and desk.hear(81, 10_150).verdict == :changed
}

test "the resend of a write that was refused has no second echo" {
  var desk = Desk.new(tolerant(each(:in_order, :any_order)))
  _ = desk.drag(80, 0)
  expect desk.reply(2, 20, 200).is_empty() and desk.resend(10_000) == [(3, 80)]
  expect desk.hear(79, 10_050).verdict == :echo(3) and desk.hear(81, 10_150).verdict == :changed
}

type Tens = Int where 6 <= it <= 9
type Jitter = Int where -1 <= it <= 1

// A position among the echoes that are on their way.
type Position = Int where 0 <= it <= 2

type Step = drag(Tens) | deliver(Position, Jitter) | skip(Position)

test "no echo undoes an edit, however many resends a late write has had" (steps: [Step; 12]) {
  echoes = each(Echoes.in_order, :any_order)
  tolerance = each(0, 1)
  var desk = resent_desk(echoes, tolerance)
  var on_their_way: List<Int> = [80, 80], ms = 10_000, intended = 80
  for _ in 0..each(0..3) {
    ms += 10_000
    on_their_way.append(desk.resend(ms).map(((_, form)) => form))
  }

  for step in steps {
    ms += 800
    match step {
      :drag(tens) => {
        // README.md says that a second echo may then be taken for this write's, and skip others.
        if tens == 8 and echoes is :in_order and tolerance > 0 { continue }
        intended = tens * 10
        on_their_way.append(desk.drag(intended, ms).map(((_, form)) => form))
      }
      :deliver(position, jitter) => if position < on_their_way.size {
        level = on_their_way.remove(if echoes is :in_order { 0 } else { position })
        expect desk.hear(level + jitter * tolerance, ms).writes.is_empty()
      }
      :skip(position) => if position < on_their_way.size { _ = on_their_way.remove(position) }
    }

    expect desk.binding.value == intended
  }
}
