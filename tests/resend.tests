// Sending again what a device missed. Times are in ms from the edit to 80.
import bindings { Echoes, Link, Outcome, Write }
import ./desk { Desk, at, unpaced }

// The slider has been edited to 80, and the device has been sent that as write 2.
fn edited_desk(link: Link<Int, Int> = unpaced(:in_order)) -> Desk {
  var desk = Desk.new(link)
  expect desk.drag(80, 0) == [(2, 80)]
  desk
}

fn Desk.resend(edit self, ms: Int) -> List<(Int, Int)> {
  before = (@binding.value, @binding.change)
  writes = @binding.resend(at(ms))
  expect (@binding.value, @binding.change) == before
  @sent(writes)
}

test "a write that timed out is sent again, and its echo is recognized" {
  var desk = edited_desk()
  change = desk.binding.change
  expect desk.resend(9999).is_empty()
  expect desk.binding.resend(at(10_000)) == [Write { to: desk.device, form: 80, number: 3, change }]
  expect desk.status(10_000) == :awaiting_echo and desk.resend(10_000).is_empty()
  expect desk.hear(80, 10_100) == Outcome { verdict: :echo(3) } and desk.status(10_100) == :in_step
  expect desk.hear(80, 10_200) == Outcome { verdict: :repeat }
  expect desk.resend(30_000).is_empty()
}

test "if that's lost too, only another resend sends it" {
  var desk = edited_desk()
  expect desk.resend(10_000) == [(3, 80)] and desk.resend(19_999).is_empty()
  expect desk.status(20_000) == :unconfirmed and desk.due() is none and desk.poll(20_000).is_empty()
  expect desk.resend(20_000) == [(4, 80)]
}

test "a write that was refused is sent again" {
  var desk = edited_desk(unpaced(:numbered))
  expect desk.reply(2, 20, 200).is_empty() and desk.status(200) == :out_of_step
  expect desk.resend(5000) == [(3, 80)]
  expect desk.reply(3, 80, 5200).is_empty() and desk.status(5200) == :in_step
  expect desk.resend(30_000).is_empty()
}

test "only the devices that missed it are sent it, in the order they were linked" {
  Desk { binding: start, slider, device: first } = Desk.new(unpaced(:in_order))
  var binding = start
  second = binding.link(unpaced(:in_order))
  third = binding.link(unpaced(:in_order))
  for device in [second, third] {
    _ = binding.refresh(device, at(-60_000))
    _ = binding.notified(device, 20, at(-60_000))
  }

  _ = binding.edited(slider, 80, at(0))
  expect binding.notified(second, 80, at(100)).verdict == :echo(2)
  fourth = binding.link(unpaced(:in_order))
  expect binding.resend(at(10_000)).map(write => (write.to, write.number, write.form))
    == [(first, 3, 80), (third, 3, 80)]
  expect binding.status(fourth, at(10_000)) == :unwritten
}

test "only the newest write counts, and the resend carries its change" {
  var desk = edited_desk()
  expect desk.drag(60, 4000) == [(3, 60)]
  change = desk.binding.change
  expect desk.resend(10_000).is_empty()
  expect desk.binding.resend(at(14_000)) == [Write { to: desk.device, form: 60, number: 4, change }]
}

test "the old reading is a change before a resend, and a repeat after one" {
  var desk = edited_desk()
  var resent = copy desk
  outcome = desk.hear(20, 10_500)
  expect outcome.verdict == :changed
  expect outcome.writes.map(write => (write.to, write.form)) == [(desk.slider, 20)]
  expect desk.resend(11_000).is_empty()

  expect resent.resend(10_000) == [(3, 80)]
  expect resent.hear(20, 10_500) == Outcome { verdict: :repeat } and resent.binding.value == 80
}
