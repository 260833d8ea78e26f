// Sending again what a device missed. Times are in ms from the edit to 80.
import bindings { Binding, Echoes, Link, Outcome, Write }
import ./desk { Desk, paced, tolerant, unpaced }
import ./helpers { at, is_rounded_down, unchanged }

// The slider has been edited to 80, and the device has been sent that as write 2.
fn edited_desk(link: Link<Int, Int> = unpaced(:in_order)) -> Desk {
  var desk = Desk.new(link)
  expect desk.drag(80, 0) == [(2, 80)]
  desk
}

test "a write that timed out is sent again, and its echo is recognized" {
  var desk = edited_desk()
  change = desk.binding.change
  expect desk.resend(9999).is_empty()
  expect desk.binding.resend(at(10_000)) == [Write { to: desk.device, form: 80, number: 3, change }]
  expect desk.status(10_000) == :awaiting_echo and desk.resend(10_000).is_empty()
  expect desk.hear(80, 10_100) == Outcome { verdict: :echo(3) } and desk.status(10_100) == :in_step
  expect desk.hear(80, 10_200) == Outcome { verdict: :repeat }
  expect desk.resend(30_000).is_empty()
}

test "if a resend is lost too, only another resend sends the value" {
  var desk = edited_desk()
  expect desk.resend(10_000) == [(3, 80)] and desk.resend(19_999).is_empty()
  expect desk.status(20_000) == :unconfirmed and desk.due() is none and desk.poll(20_000).is_empty()
  expect desk.resend(20_000) == [(4, 80)]
}

test "a write that was refused is sent again" {
  var desk = edited_desk(unpaced(:numbered))
  expect desk.reply(2, 20, 200).is_empty() and desk.status(200) == :out_of_step
  expect desk.resend(5000) == [(3, 80)]
  expect desk.reply(3, 80, 5200).is_empty() and desk.status(5200) == :in_step
  expect desk.resend(30_000).is_empty()
}

test "a resend only writes to the devices that missed the value, in the order they were linked" {
  var desk = Desk.new(unpaced(:in_order))
  second = desk.add_device(unpaced(:in_order))
  third = desk.add_device(unpaced(:in_order))
  _ = desk.binding.edited(desk.slider, 80, at(0))
  expect desk.binding.notified(second, 80, at(100)).verdict == :echo(2)
  fourth = desk.binding.link(unpaced(:in_order))
  expect desk.binding.resend(at(10_000)).map(write => (write.to, write.number, write.form))
    == [(desk.device, 3, 80), (third, 3, 80)]
  expect desk.binding.status(fourth, at(10_000)) == :unwritten
}

test "only the newest write counts, and the resend carries its change" {
  var desk = edited_desk()
  expect desk.drag(60, 4000) == [(3, 60)]
  change = desk.binding.change
  expect desk.resend(10_000).is_empty()
  expect desk.binding.resend(at(14_000)) == [Write { to: desk.device, form: 60, number: 4, change }]
}

test "the old reading is a change before a resend, and a repeat after one" {
  var desk = edited_desk()
  var resent = copy desk
  outcome = desk.hear(20, 10_500)
  expect outcome.verdict == :changed
  expect outcome.writes.map(write => (write.to, write.form)) == [(desk.slider, 20)]
  expect desk.resend(11_000).is_empty()

  expect resent.resend(10_000) == [(3, 80)]
  expect resent.hear(20, 10_500) == Outcome { verdict: :repeat } and resent.binding.value == 80
}

// At 10,000 the device has missed write 2, in either way.
fn missed_desk(gap: Duration = 0s) -> Desk {
  var desk = edited_desk(Link { ..unpaced(each(:numbered, :in_order, :any_order)), gap })
  if each(false, true) { expect desk.reply(2, 20, 200).is_empty() }
  expect desk.status(10_000) is :unconfirmed | :out_of_step
  desk
}

test "an endpoint with focus waits for a resend after its blur" {
  var desk = missed_desk()
  desk.binding.focused(desk.device)
  before = desk.binding
  expect desk.resend(10_000).is_empty() and desk.binding == before
  expect desk.blur(11_000).is_empty() and desk.resend(11_000) == [(3, 80)]
}

test "a resend doesn't write over typed bad input" {
  var desk = missed_desk()
  expect desk.binding.edited(desk.device, -1, at(300)).verdict == :unreadable
  expect desk.resend(10_000).is_empty() and desk.status(10_000) == :invalid
}

test "a write that crossed with a change at the device isn't sent again" {
  var desk = edited_desk()
  expect desk.hear(70, 100).verdict == :changed and desk.resend(10_000).is_empty()
}

test "a resend never writes to a silent endpoint" {
  var desk = edited_desk(unpaced(:silent))
  expect desk.resend(10_000).is_empty()
}

test "a resend keeps to the pace and restarts it, and queues nothing" {
  var desk = missed_desk(gap: 15s)
  expect desk.resend(14_999).is_empty() and desk.due() is none and desk.poll(15_000).is_empty()
  expect desk.resend(15_000) == [(3, 80)]
  expect desk.drag(60, 15_100).is_empty() and desk.due() == 30s
}

test "a refusal ends the wait for a resend, but not the gap" {
  var desk = edited_desk(paced(:numbered))
  expect desk.reply(2, 20, 50).is_empty()
  expect desk.resend(99).is_empty() and desk.resend(100) == [(3, 80)]
}

test "a resend leaves a queued update to the poll" {
  var desk = missed_desk(gap: 15s)
  form = each(60, 80)
  expect desk.drag(form, 11_000).is_empty() and desk.resend(15_000).is_empty()
  expect desk.poll(15_000) == [(3, form)]
}

test "a garbled report doesn't hide a missed write, so the old reading is still a repeat" {
  var desk = missed_desk()
  expect desk.hear(-1, 300).verdict == :unreadable and desk.status(10_000) == :invalid
  expect desk.resend(10_000) == [(3, 80)] and desk.status(10_000) == :awaiting_echo
  expect desk.hear(20, 10_500) == Outcome { verdict: :repeat }
}

test "a garbled report by itself isn't a missed write" {
  var desk = Desk.new(unpaced(:in_order))
  expect desk.hear(-1, 0).verdict == :unreadable and desk.resend(10_000).is_empty()
}

test "resending a repair doesn't turn a routine report into a change" {
  var desk = Desk.new(Link { ..unpaced(:numbered), is_echo: is_rounded_down })
  expect desk.hear(72, 0).verdict == :changed and desk.hear(-1, 0).verdict == :unreadable
  expect desk.drag(72, 0) == [(2, 72)]
  if each(false, true) {
    expect desk.reply(2, 72, 200).is_empty() and desk.status(200) == :out_of_step
  }

  expect desk.resend(10_000) == [(3, 72)] and desk.status(20_000) == :unconfirmed
  expect desk.hear(72, 20_000) == Outcome { verdict: :repeat }
}

test "once a resend has timed out, the old reading is a change again" {
  var desk = missed_desk()
  expect desk.resend(10_000) == [(3, 80)]
  expect desk.hear(20, 19_999).verdict == :repeat and desk.hear(20, 20_000).verdict == :changed
}

test "the late echo of the write that was missed answers its resend" {
  var desk = edited_desk(unpaced(each(:in_order, :any_order)))
  expect desk.resend(10_000) == [(3, 80)]
  expect desk.hear(80, 10_050) == Outcome { verdict: :echo(3) }
  expect desk.hear(80, 10_100) == Outcome { verdict: :repeat }
}

test "a resend neither uses up a change's one write nor gives it another" {
  var desk = edited_desk()
  var unspent = copy desk
  expect desk.resend(10_000) == [(3, 80)] and desk.blur(20_000).is_empty()

  // This change sends nothing at first, since its form is on its way.
  expect unspent.drag(80, 100).is_empty() and unspent.resend(10_000) == [(3, 80)]
  expect unspent.blur(19_999).is_empty() and unspent.blur(20_000) == [(4, 80)]
  expect unspent.blur(30_000).is_empty()
}

test "a device that refuses every write is sent the value by every resend" {
  var desk = edited_desk(unpaced(:numbered))
  for number in 2..1000 {
    expect desk.reply(number, 20, number).is_empty() and desk.resend(number) == [(number + 1, 80)]
  }
}

test "a form that holds a NaN is sent again like any other" {
  var binding = Binding<F64, F64>.new(0.0)
  device = binding.link(Link { to_form: unchanged, to_value: unchanged, echoes: :in_order })
  _ = binding.set(0.0 / 0.0, at(0))
  expect binding.resend(at(9999)).is_empty()
  expect binding.resend(at(10_000)) is [write] and write.form.is_nan()
  expect binding.notified(device, 0.0 / 0.0, at(10_100)) == Outcome { verdict: :echo(2) }
  expect binding.resend(at(30_000)).is_empty()
}

test "a refusal uses up the change's one write, even if a resend then times out" {
  var desk = Desk.new(unpaced(:numbered))
  expect desk.drag(80, 0) == [(2, 80)] and desk.drag(80, 100).is_empty()
  expect desk.reply(2, 20, 200).is_empty() and desk.resend(300) == [(3, 80)]
  expect desk.blur(20_000).is_empty()
}

// ---- Second echoes ----
// A write that timed out may only have been late, and then both it and its resend echo.

// Write 2, of 80, has timed out, and has been resent at 10,000 as write 3.
fn resent_desk(echoes: Echoes, tolerance: Int = 0) -> Desk {
  var desk = Desk.new(tolerant(echoes, tolerance))
  expect desk.drag(80, 0) == [(2, 80)] and desk.resend(10_000) == [(3, 80)]
  desk
}

test "a second echo that's overtaken doesn't undo a newer edit, until the resend times out" {
  var desk = resent_desk(:any_order)
  expect desk.hear(80, 10_050) == Outcome { verdict: :echo(3) }
  expect desk.drag(60, 10_100) == [(4, 60)] and desk.echo(60, 10_200).is_empty()
  for ms in [10_250, 19_999] {
    expect desk.hear(80, ms) == Outcome { verdict: :echo(3) }
    desk.expect_all_in_step(60, ms)
  }

  expect desk.hear(80, 20_000).verdict == :changed
}

test "a second echo that's overtaken isn't the reading, even if the device has focus" {
  var desk = resent_desk(:any_order)
  expect desk.hear(80, 10_050) == Outcome { verdict: :echo(3) }
  expect desk.drag(60, 10_100) == [(4, 60)] and desk.echo(60, 10_200).is_empty()
  desk.binding.focused(desk.device)
  expect desk.hear(80, 10_250) == Outcome { verdict: :echo(3) }
  desk.expect_all_in_step(60, 10_250)
}

test "a repeat isn't a second echo, and a change at the device ends the wait for one" {
  var desk = resent_desk(each(:in_order, :any_order))
  expect desk.hear(80, 10_050).verdict == :echo(3) and desk.hear(80, 10_200).verdict == :repeat
  var edited = copy desk
  expect desk.hear(70, 11_000).verdict == :changed and desk.hear(80, 12_000).verdict == :changed
  _ = edited.binding.edited(edited.device, 70, at(11_000))
  expect edited.hear(80, 12_000).verdict == :changed
}

test "where echoes come in order, a second echo is recognized until a later write has echoed" {
  var desk = resent_desk(:in_order, tolerance: 1)
  expect desk.hear(79, 10_050) == Outcome { verdict: :echo(3) }
  expect desk.drag(60, 10_100) == [(4, 60)]
  expect desk.hear(81, 10_150) == Outcome { verdict: :echo(3) }
  expect desk.last_seen() == 81 and desk.status(10_150) == :awaiting_echo
  expect desk.hear(60, 10_250) == Outcome { verdict: :echo(4) }
  desk.expect_all_in_step(60, 10_250)
  expect desk.hear(80, 11_000).verdict == :changed
}

test "a second echo becomes the reading, so a routine report of it is a repeat" {
  var desk = resent_desk(each(:in_order, :any_order), tolerance: 1)
  expect desk.hear(79, 10_050).verdict == :echo(3)
  expect desk.hear(81, 10_150) == Outcome { verdict: :echo(3) }
  expect desk.hear(81, 30_000).verdict == :repeat and desk.binding.value == 80
}

test "a second echo leaves typed bad input where it is" {
  var desk = resent_desk(each(:in_order, :any_order))
  expect desk.hear(80, 10_050).verdict == :echo(3)
  expect desk.binding.edited(desk.device, -1, at(10_100)).verdict == :unreadable
  expect desk.hear(80, 10_150) == Outcome { verdict: :echo(3) }
  expect desk.status(10_150) == :invalid and desk.last_seen() == -1
}

test "a report that fails to convert isn't a second echo, even if it matches" {
  var desk = resent_desk(each(:in_order, :any_order), tolerance: 100)
  expect desk.hear(80, 10_050).verdict == :echo(3) and desk.hear(-1, 10_100).verdict == :unreadable
}

test "a numbered link has no second echo" {
  var desk = resent_desk(:numbered, tolerance: 1)
  expect desk.reply(3, 79, 10_050).is_empty() and desk.hear(81, 10_150).verdict == :changed
}

test "the resend of a write that was refused has no second echo" {
  var desk = Desk.new(tolerant(each(:in_order, :any_order)))
  _ = desk.drag(80, 0)
  expect desk.reply(2, 20, 200).is_empty() and desk.resend(10_000) == [(3, 80)]
  expect desk.hear(79, 10_050).verdict == :echo(3) and desk.hear(81, 10_150).verdict == :changed
}

type Tens = Int where 6 <= it <= 9
type Jitter = Int where -1 <= it <= 1

// A position among the echoes that are on their way.
type Position = Int where 0 <= it <= 2

type Step = drag(Tens) | deliver(Position, Jitter) | skip(Position)

test "no echo undoes an edit, however many resends a late write has had" (steps: [Step; 12]) {
  echoes = each(Echoes.in_order, :any_order)
  tolerance = each(0, 1)
  var desk = resent_desk(echoes, tolerance)
  var on_their_way: List<Int> = [80, 80], ms = 10_000, intended = 80
  for _ in 0..each(0..3) {
    ms += 10_000
    on_their_way.append(desk.resend(ms).map(((_, form)) => form))
  }

  for step in steps {
    ms += 800
    match step {
      :drag(tens) => {
        // README.md says that a second echo may then be taken for this write's, and skip others.
        if tens == 8 and echoes is :in_order and tolerance > 0 { continue }
        intended = tens * 10
        on_their_way.append(desk.drag(intended, ms).map(((_, form)) => form))
      }
      :deliver(position, jitter) => if position < on_their_way.size {
        level = on_their_way.remove(if echoes is :in_order { 0 } else { position })
        expect desk.hear(level + jitter * tolerance, ms).writes.is_empty()
      }
      :skip(position) => if position < on_their_way.size { _ = on_their_way.remove(position) }
    }

    expect desk.binding.value == intended
  }
}
