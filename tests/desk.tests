// A silent slider and one device, for worked examples. Times are in ms from the first edit.
import bindings { Binding, Echoes, Endpoint, Link, Outcome, Status, Write }
import ./helpers { at, is_within, unless_negative }

pub fn unpaced(echoes: Echoes) -> Link<Int, Int> {
  Link { to_form: unless_negative, to_value: unless_negative, echoes }
}

pub fn paced(echoes: Echoes = :in_order) -> Link<Int, Int> {
  Link { ..unpaced(echoes), gap: 100ms, wait: 1s }
}

pub fn tolerant(echoes: Echoes, tolerance: Int = 1) -> Link<Int, Int> {
  Link { ..unpaced(echoes), is_echo: is_within(_, _, tolerance) }
}

pub data Desk { binding: Binding<Int, Int>, slider: Endpoint, device: Endpoint }

// The value was set to 20 a minute ago, and the device has answered that, its write 1.
pub fn Desk.new(link: Link<Int, Int>) -> Desk {
  var binding = Binding<Int, Int>.new(0)
  slider = binding.link(unpaced(:silent))
  device = binding.link(link)
  _ = binding.set(20, at(-60_000))
  _ = binding.acknowledged(device, 1, 20, at(-60_000))
  Desk { binding, slider, device }
}

// Links another device, which has answered its write 1 in the same way.
pub fn Desk.add_device(edit self, link: Link<Int, Int>) -> Endpoint {
  device = @binding.link(link)
  _ = @binding.refresh(device, at(-60_000))
  _ = @binding.acknowledged(device, 1, 20, at(-60_000))
  device
}

// Returns each write's number and form. They all have to be for the device, and the current change.
pub fn Desk.sent(self, writes: [Write<Int>]) -> List<(Int, Int)> {
  expect writes.all(write => write.to == @device and write.change == @binding.change)
  writes.map(write => (write.number, write.form))
}

pub fn Desk.drag(edit self, form: Int, ms: Int) -> List<(Int, Int)> {
  @sent(@binding.edited(@slider, form, at(ms)).writes)
}

pub fn Desk.echo(edit self, form: Int, ms: Int) -> List<(Int, Int)> {
  outcome = @hear(form, ms)
  expect outcome.verdict is :echo(_)
  @sent(outcome.writes)
}

pub fn Desk.reply(edit self, number: Int, form: Int, ms: Int) -> List<(Int, Int)> {
  @sent(@binding.acknowledged(@device, number, form, at(ms)))
}

pub fn Desk.hear(edit self, form: Int, ms: Int) -> Outcome<Int> {
  @binding.notified(@device, form, at(ms))
}

pub fn Desk.poll(edit self, ms: Int) -> List<(Int, Int)> { @sent(@binding.poll(at(ms))) }

pub fn Desk.resend(edit self, ms: Int) -> List<(Int, Int)> {
  before = (@binding.value, @binding.change)
  writes = @binding.resend(at(ms))
  expect (@binding.value, @binding.change) == before
  @sent(writes)
}

pub fn Desk.blur(edit self, ms: Int) -> List<(Int, Int)> {
  @sent(@binding.blurred(@device, at(ms)))
}

pub fn Desk.status(self, ms: Int) -> Status { @binding.status(@device, at(ms)) }
pub fn Desk.due(self) -> Duration? { @binding.next_poll().map(time => time - at(0)) }
pub fn Desk.last_seen(self) -> Int? { @binding.last_seen(@device) }

// The device reports a level, which begins a change that only the slider is sent.
pub fn Desk.expect_change(edit self, level: Int, ms: Int) {
  outcome = @hear(level, ms)
  expect outcome.verdict == :changed and @binding.value == level
  expect outcome.writes.map(write => (write.to, write.form)) == [(@slider, level)]
}

pub fn Desk.expect_echo(edit self, form: Int, ms: Int, of: Int, writes: [(Int, Int)]) {
  outcome = @hear(form, ms)
  expect outcome.verdict == :echo(of) and @sent(outcome.writes) == writes
}

pub fn Desk.expect_all_in_step(self, value: Int, ms: Int) {
  expect @binding.value == value
  for endpoint in [@slider, @device] {
    expect @binding.status(endpoint, at(ms)) == :in_step and @binding.last_seen(endpoint) == value
  }
}
