// Makes the same calls on two bindings, except that only one of them hears the garbled reports,
// whether they're notifications or numbered replies.
import bindings { Binding, Echoes, Endpoint, Link }
import ./helpers { steps_of }

type Value = Int where 0 <= it <= 7

// 4 can be read but not shown, and 5 can't be read.
type Form = Int where 0 <= it <= 5

fn to_form(value: Int) -> Int? {
  if value <= 7 { value / 2 } else { none }
}

fn to_value(form: Int) -> Int? {
  if form <= 4 { form * 2 } else { none }
}

// A strict test only accepts the rounded form, even from a device that shows just what was written.
fn is_echo(written: Int, report: Int, is_strict: Bool) -> Bool {
  report == written / 2 * 2 or (report == written and not is_strict)
}

type Step =
  | set(Value)
  | input(Form)
  | notify(Form)
  | reply(WritesAgo, Form)
  | focus
  | blur
  | refresh
  | resend
  | poll
  | wait

type WritesAgo = Int where 0 <= it <= 2

type Twins {
  noisy: Binding<Int, Int>,
  clean: Binding<Int, Int>,
  device: Endpoint,
  time: MonotonicTime,
  has_focus: Bool = false,
  // The last report, if it was garbled.
  garbled: Int? = none,
}

// Whether a change keeps the device's form, or drags back to the one that a queued update would
// have replaced.
fn Twins.has_same_form(self, value: Int) -> Bool {
  var after = copy @clean
  writes = after.set(value, @time)
  to_form(value) == to_form(@clean.value)
    or (@clean.next_poll() is not none and after.next_poll() is none and writes.is_empty())
}

fn Twins.take_step(edit self, step: Step) {
  match step {
    // A change replaces a garbled report even with the same form, which only one twin would send.
    :set(value) => if @garbled is none or not @has_same_form(value) {
      expect @noisy.set(value, @time) == @clean.set(value, @time)
    }
    :input(form) => {
      expect @noisy.edited(@device, form, @time) == @clean.edited(@device, form, @time)
      @garbled = none
    }
    :notify(form) => @notify(form)
    :reply(writes_ago, form) => @reply(writes_ago, form)
    :focus => {
      @has_focus = true
      @noisy.focused(@device)
      @clean.focused(@device)
    }
    :blur => {
      @has_focus = false
      expect @noisy.blurred(@device, @time) == @clean.blurred(@device, @time)
    }
    :refresh => expect @noisy.refresh(@device, @time) == @clean.refresh(@device, @time)
    :resend => expect @noisy.resend(@time) == @clean.resend(@time)
    :poll => expect @noisy.poll(@time) == @clean.poll(@time)
    :wait => @time += 1s
  }
}

fn Twins.reply(edit self, writes_ago: Int, form: Int) {
  number = (@clean.awaited_echoes(@device, @time).last() else 1) - writes_ago
  writes = @noisy.acknowledged(@device, number, form, @time) catch _ { return }
  if form >= 4 {
    expect writes.is_empty()
    expect @noisy.status(@device, @time) == :invalid and @noisy.last_seen(@device) == form
    @garbled = form
  } else {
    expect @clean.acknowledged(@device, number, form, @time) == writes
    @garbled = none
  }
}

fn Twins.notify(edit self, form: Int) {
  is_same_again = @garbled == form and @noisy.last_seen(@device) == form
  outcome = @noisy.notified(@device, form, @time)
  if not @has_focus and outcome.verdict is :unreadable | :unshowable(_) {
    expect @noisy.status(@device, @time) == :invalid and @noisy.last_seen(@device) == form
    @garbled = form
  } else if @has_focus or not is_same_again {
    expect outcome == @clean.notified(@device, form, @time)
    @garbled = none
  } else {
    expect outcome.verdict == :repeat
  }
}

// Each test runs with no pace, with a wait, and with a gap that outlasts the timeout.
fn Twins.run(echoes: Echoes, rounds: [[Step; 8]], is_strict: Bool = false) -> Twins {
  (gap, wait) = each((0s, 0s), (0s, 1s), (3s, 0s))
  var binding = Binding<Int, Int>.new(0)
  device = binding.link(Link {
    to_form,
    to_value,
    echoes,
    is_echo: is_echo(_, _, is_strict),
    echo_timeout: 2s,
    gap,
    wait,
  })

  var twins = Twins { noisy: binding, clean: binding, device, time: Clock.monotonic() }
  for step in steps_of(rounds) {
    twins.take_step(step)
    expect twins.noisy.value == twins.clean.value
    expect twins.noisy.next_poll() == twins.clean.next_poll()
    expect twins.noisy.awaited_echoes(device, twins.time)
      == twins.clean.awaited_echoes(device, twins.time)
    if twins.garbled is none {
      expect twins.noisy.status(device, twins.time) == twins.clean.status(device, twins.time)
      expect twins.noisy.last_seen(device) == twins.clean.last_seen(device)
    }
  }

  twins
}

test "after a garbled report, all goes on as if it had never come" (rounds: List<[Step; 8]>) {
  _ = Twins.run(each(Echoes.all), rounds)
}

// The tests from here on are about repairs, which are the writes that only a garbled report causes.

// What may happen while the device stays as it is, and gives no answer that can be read.
type Idling = garble | garble_reply | set_again | wait | report_status | poll | resend

test "repairs don't turn a routine report into a change" (
  rounds: List<[Step; 8]>,
  idling: [Idling; 12],
) {
  var twins = Twins.run(each(Echoes.all), rounds)
  twins.take_step(:blur)
  device = twins.device
  reading = twins.clean.last_seen(device) else return
  for step in idling {
    now = twins.time
    match step {
      :garble => _ = twins.noisy.notified(device, 5, now)
      :garble_reply => twins.reply(0, 5)
      :set_again => {
        value = twins.clean.value
        _ = twins.noisy.set(value, now)
        _ = twins.clean.set(value, now)
      }
      :wait => twins.time += 2s
      :poll => {
        _ = twins.noisy.poll(now)
        _ = twins.clean.poll(now)
      }
      :resend => {
        _ = twins.noisy.resend(now)
        _ = twins.clean.resend(now)
      }
      :report_status => {
        if twins.clean.notified(device, reading, now).verdict == :changed { return }
        expect twins.noisy.notified(device, reading, now).verdict != :changed
      }
    }
  }
}

// Replies to the newest write that's awaited, which may be one that the other twin never sent.
fn answer(edit binding: Binding<Int, Int>, device: Endpoint, form: Int, now: MonotonicTime) {
  number = binding.awaited_echoes(device, now).last() else return
  _ = binding.acknowledged(device, number, form, now)
}

// From here, tries every run of `length` of these steps. A report that isn't a change for the clean
// twin mustn't be one for the other. A report or a reply of 5 is garbled.
fn expect_no_new_change(twins: Twins, steps: [Step], length: Int) {
  if length == 0 { return }
  for step in steps {
    var next = copy twins
    match step {
      :notify(5) => _ = next.noisy.notified(next.device, 5, next.time)
      :notify(form) => {
        verdict = next.noisy.notified(next.device, form, next.time).verdict
        if next.clean.notified(next.device, form, next.time).verdict == :changed { continue }
        expect verdict != :changed
      }
      :reply(writes_ago, 5) => next.reply(writes_ago, 5)
      :reply(_, form) => {
        answer(edit next.noisy, next.device, form, next.time)
        answer(edit next.clean, next.device, form, next.time)
      }
      :set(value) => {
        _ = next.noisy.set(value, next.time)
        _ = next.clean.set(value, next.time)
      }
      else => {
        next.take_step(step)
        _ = next.noisy.poll(next.time)
        _ = next.clean.poll(next.time)
      }
    }

    expect_no_new_change(next, steps, length - 1)
  }
}

test "repairs cause no change in any short race with a write that's on its way" {
  var twins = Twins.run(each(Echoes.all), [])
  twins.take_step(:input(1))
  twins.take_step(:set(4))
  is_crossed = each(false, true)
  if is_crossed { twins.take_step(:input(0)) }
  reading = if is_crossed { 0 } else { 1 }
  steps = [Step.notify(5), :set(twins.clean.value), :wait, :notify(reading), :notify(2)]
  expect_no_new_change(twins, steps, length: 7)
}

test "repairs cause no change however the device replies to them, if it stays as it is" {
  var twins = Twins.run(:numbered, [], is_strict: each(false, true))
  for step in [Step.set(0), :reply(0, 0), :input(1)] { twins.take_step(step) }
  expect_no_new_change(twins, [:reply(0, 5), :reply(0, 1), :set(2), :wait, :notify(1)], length: 7)
}

test "repairs don't turn a resend's second echo into a change" {
  var twins = Twins.run(each(:in_order, :any_order), [])
  for step in [Step.set(2), :wait, :wait, :wait, :resend] { twins.take_step(step) }
  expect_no_new_change(twins, [:reply(0, 5), :set(2), :wait, :notify(0), :notify(1)], length: 6)
}
