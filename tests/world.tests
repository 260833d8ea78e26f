// Runs a binding among people and devices that all act at once. The world keeps its own record of
// what each endpoint really shows, and checks every write against the rules in NOTES.md.
import bindings { Binding, Echoes, Endpoint, Link, Outcome, Verdict, Write }
import ./helpers { allowing_ok, nearest_5, now, steps_of }
import ./panel { Form, amp_link, box_link, slider_link }

// There are few values, so that they often match each other, before rounding or after it.
type Percent = Int where 0 <= it <= 16

// The device at the rear is only there once a `link` step has added it.
type Side = left | right | rear

table Typing | text: Str | tenths: Int? {
  whole      | "4"       | 40
  fraction   | "7.26"    | 73
  nearby     | "7.1"     | 71
  typo       | "4x"      | none
  too_loud   | "150"     | none
}

// What a device may report when it misreads its own knob.
table Glitch | percent: Int {
  negative   | -5
  too_high   | 150
}

type Step =
  | drag(Percent)
  | key_in(Typing)
  | focus
  | blur
  | escape
  | deliver_box
  | set(Percent)
  | link
  | turn(Side, Percent)
  | grab(Side)
  | release(Side)
  | glitch(Side, Glitch)
  | report_status(Side)
  | refresh(Side)
  | resend
  | apply(Side)
  | deliver(Side)
  | overtake(Side)
  | lose_write(Side)
  | lose_report(Side)
  | tick
  | wait

fn Step.side(self) -> Side? {
  match self {
    :turn(side, _)
      | :glitch(side, _)
      | :grab(side)
      | :release(side)
      | :report_status(side)
      | :refresh(side) => side
    :apply(side) | :deliver(side) | :overtake(side) | :lose_write(side) | :lose_report(side) => side
    :drag(_) | :key_in(_) | :focus | :blur | :escape | :deliver_box | :set(_) | :link => none
    :resend | :tick | :wait => none
  }
}

// `number` is that of the write that the report answers, if there is one.
type Report { percent: Int, number: Int? = none }

type Device {
  endpoint: Endpoint,
  percent: Int = 0,
  inbox: Deque<Write<Form>> = Deque(),
  reports: Deque<Report> = Deque(),
  has_focus: Bool = false,
  // Whether it gave bad input while it had focus, that nothing has had the right to replace.
  has_bad_input: Bool = false,
  // Its last report, if that was garbled and nothing has been written to it since.
  garbled: Int? = none,
  // Whether there has been a change or a refresh since it was linked.
  is_owed_value: Bool = false,
  // Whether any write to it has echoed.
  has_echoed: Bool = false,
  last_write: LastWrite? = none,
}

type LastWrite { number: Int, time: MonotonicTime, is_answered: Bool }

// A pace is a few ticks long, so that it can run out many times before any write times out.
const tick = 1us

const ok = Form.text("OK")

fn device_link(echoes: Echoes, is_paced: Bool) -> Link<Int, Form> {
  link = allowing_ok(amp_link(echoes), ok)
  if is_paced { Link { ..link, gap: tick, wait: 3 * tick } } else { link }
}

type World {
  volume: Binding<Int, Form>,
  echoes: Echoes,
  box_echoes: Echoes,
  device_link: Link<Int, Form>,
  // Whether the devices' numbered replies say "OK" in place of a level.
  says_ok: Bool,
  time: MonotonicTime,
  slider: Endpoint,
  box: Endpoint,
  devices: List<Device>,
  position: Form = :slider(0),
  text: Form = :text(""),
  // The box shows a write at once, but may only report it after more has been typed.
  box_reports: Deque<Write<Form>> = Deque(),
  is_typing: Bool = false,
  // The last thing that a person or the program put in, if it was valid.
  intended: Int = 0,
  // Whether the box has bad input that no later change has had the right to replace.
  has_typo: Bool = false,
  written: Set<(Endpoint, Int)> = Set(),
}

// Each test runs with paced devices and with others, and with both kinds of numbered reply.
fn World.new(echoes: Echoes, box_echoes: Echoes) -> World {
  link = device_link(echoes, is_paced: each(false, true))
  var volume = Binding<Int, Form>.new(0)
  slider = volume.link(slider_link())

  // The box always answers in time, since an echo that has timed out can't be told from typing.
  box = volume.link(Link { ..box_link(box_echoes), echo_timeout: 24h })
  devices = List.filled_by(2, _ => Device { endpoint: volume.link(link) })
  var world = World {
    volume,
    echoes,
    box_echoes,
    device_link: link,
    says_ok: echoes is :numbered and each(false, true),
    time: now(),
    slider,
    box,
    devices,
  }

  world.take_step(:set(0))
  world.settle()
  world
}

fn World.send(edit self, writes: [Write<Form>]) {
  for write in writes {
    expect not @written.has((write.to, write.change.number))
    @written.add((write.to, write.change.number))
    @expect_allowed(write)
    @dispatch(write)
  }
}

fn World.expect_allowed(self, write: Write<Form>) {
  if write.to == @box { expect not @is_typing and not @has_typo }
  for device in @devices {
    if write.to != device.endpoint { continue }
    expect not device.has_focus and not device.has_bad_input
    last = device.last_write else continue
    expect @time - last.time >= @device_link.gap
    expect last.is_answered or @time - last.time >= @device_link.wait
  }
}

// A resend isn't its change's one write, but the other rules hold for it.
fn World.resend(edit self) {
  before = @volume
  writes = @volume.resend(@time)
  expect (@volume.value, @volume.change) == (before.value, before.change)
  for write in writes {
    expect before.status(write.to, @time) is :unconfirmed | :out_of_step | :invalid
    expect @volume.status(write.to, @time) == :awaiting_echo
    @expect_allowed(write)
    @dispatch(write)
  }
}

// A refresh is the one write that may replace anything.
fn World.refresh(edit self, endpoint: Endpoint) {
  before = (@volume.value, @volume.change)
  writes = @volume.refresh(endpoint, @time)
  expect writes.map(write => write.to) == [endpoint] and (@volume.value, @volume.change) == before
  @written.add((endpoint, writes[0].change.number))
  @dispatch(writes[0])
}

fn World.dispatch(edit self, write: Write<Form>) {
  expect write.change == @volume.change
  if write.to == @slider { @position = write.form }
  if write.to == @box {
    @text = write.form
    @has_typo = false
    if @box_echoes is not :silent { @box_reports.push_back(write) }
  }

  for edit device in @devices {
    if write.to == device.endpoint {
      device.inbox.push_back(write)
      device.last_write = LastWrite {
        number: write.number,
        time: @time,
        is_answered: @echoes is :silent,
      }

      device.has_bad_input = false
      device.garbled = none
      device.is_owed_value = true
    }
  }
}

fn World.send_change(edit self, writes: [Write<Form>]) {
  if not @is_typing { @has_typo = false }
  for edit device in @devices {
    device.is_owed_value = true
    if not device.has_focus or @volume.change.origin == :endpoint(device.endpoint) {
      device.has_bad_input = false
    }
  }

  @send(writes)
}

fn World.take_step(edit self, step: Step) {
  if step.side() is some(side) and Int(side) >= @devices.size { return }

  match step {
    :drag(percent) => {
      @position = :slider(percent)
      @intended = percent * 10
      @send_change(@volume.edited(@slider, @position, @time).writes)
    }
    :key_in(typing) => @key_in(typing)
    :focus => {
      @is_typing = true
      @volume.focused(@box)
    }
    :blur => {
      @is_typing = false
      @send(@volume.blurred(@box, @time))
    }
    :escape => @refresh(@box)
    :deliver_box => @hear_box(@box_reports.pop_front() else return)
    :set(percent) => {
      @intended = percent * 10 + 3
      @send_change(@volume.set(@intended, @time))
    }
    :link => if @devices.size < Side.all.size {
      @devices.push(Device { endpoint: @volume.link(@device_link) })
    }
    :turn(side, percent) => {
      @devices[Int(side)].percent = nearest_5(percent)
      @take_step(:report_status(side))
    }
    :grab(side) => {
      @devices[Int(side)].has_focus = true
      @volume.focused(@devices[Int(side)].endpoint)
    }
    :release(side) => {
      @devices[Int(side)].has_focus = false
      @send(@volume.blurred(@devices[Int(side)].endpoint, @time))
    }
    :glitch(side, glitch) =>
      @devices[Int(side)].reports.push_back(Report { percent: glitch.percent })
    :report_status(side) => {
      edit device = @devices[Int(side)]
      device.reports.push_back(Report { percent: device.percent })
    }
    :refresh(side) => @refresh(@devices[Int(side)].endpoint)
    :resend => @resend()
    :apply(side) => {
      edit device = @devices[Int(side)]
      write = device.inbox.pop_front() else return
      :amp(percent) = write.form else panic("a device was sent another endpoint's form")
      device.percent = nearest_5(percent)
      if @echoes is :silent { return }
      device.reports.push_back(Report { percent: device.percent, number: write.number })
    }
    :deliver(side) => @hear(side, @devices[Int(side)].reports.pop_front() else return)
    :overtake(side) => @hear(side, @devices[Int(side)].reports.pop_back() else return)
    :lose_write(side) => _ = @devices[Int(side)].inbox.pop_front()
    :lose_report(side) => _ = @devices[Int(side)].reports.pop_front()
    :tick => {
      @time += tick
      @poll()
    }
    :wait => @time += 1s
  }

  @expect_screen_in_step()
  if @devices.any(device => @volume.status(device.endpoint, @time) == :queued) {
    expect @volume.next_poll() is not none
  }
}

fn World.poll(edit self) {
  before = (@volume.value, @volume.change)
  is_due = @volume.next_poll() is some(time) and time <= @time
  writes = @volume.poll(@time)
  expect writes.is_empty() != is_due and (@volume.value, @volume.change) == before
  @send(writes)
}

fn World.key_in(edit self, typing: Typing) {
  @text = :text(typing.text)
  before = (@volume.value, @volume.change)
  outcome = @volume.edited(@box, @text, @time)
  @has_typo = typing.tenths is none
  if typing.tenths is some(tenths) {
    @intended = tenths
    expect @volume.value == tenths and outcome.writes.all(write => write.to != @box)
    @send_change(outcome.writes)
  } else {
    expect (@volume.value, @volume.change) == before and outcome.writes.is_empty()
  }
}

fn World.hear_box(edit self, write: Write<Form>) {
  number = if @box_echoes is :numbered { some(write.number) } else { none }
  expect @report(@box, write.form, number) is :echo(_)
}

fn World.hear(edit self, side: Side, report: Report) {
  first = @devices[0].endpoint
  endpoint = @devices[Int(side)].endpoint
  number = if @echoes is :numbered { report.number } else { none }
  form = if @says_ok and number is not none { ok } else { :amp(report.percent) }
  verdict = @report(endpoint, form, number)
  edit device = @devices[Int(side)]
  if verdict is :echo(_) { device.has_echoed = true }
  if device.garbled != report.percent or device.has_focus { device.garbled = none }
  if 0 <= report.percent <= 100 {
    expect verdict is :changed | :echo(_) | :repeat
  } else if verdict is not :repeat {
    expect verdict == if report.percent < 0 { :unreadable } else { :unshowable(first) }
    if device.has_focus { device.has_bad_input = true } else { device.garbled = report.percent }
  }
}

fn World.report(edit self, endpoint: Endpoint, form: Form, number: Int?) -> Verdict {
  before = (@volume.value, @volume.change)
  outcome = if number is some(known) {
    writes = @volume.acknowledged(endpoint, known, form, @time)
    Outcome { verdict: :echo(known), writes }
  } else {
    @volume.notified(endpoint, form, @time)
  }

  for edit device in @devices {
    if device.endpoint != endpoint { continue }
    edit last = device.last_write else continue
    if outcome.verdict == :echo(last.number) { last.is_answered = true }
  }

  if outcome.verdict is :changed {
    expect form is :amp(percent) and @volume.value == percent * 10
    expect outcome.writes.all(write => write.to != endpoint)
    @send_change(outcome.writes)
  } else {
    expect (@volume.value, @volume.change) == before
    expect outcome.writes.all(write => write.to == endpoint and outcome.verdict is :echo(_))
    @send(outcome.writes)
  }

  outcome.verdict
}

// Ends the editing, and delivers everything. A feedback loop would never let the traffic stop.
fn World.settle(edit self) {
  @take_step(:blur)
  for side in Side.all { @take_step(:release(side)) }
  var rounds = 0
  while @box_reports.size > 0
      or @volume.next_poll() is not none
      or @devices.any(device => device.inbox.size + device.reports.size > 0) {
    rounds += 1
    expect rounds < 10_000
    @take_step(:tick)
    @take_step(:deliver_box)
    for side in Side.all {
      @take_step(:apply(side))
      @take_step(:deliver(side))
    }
  }
}

fn World.run(edit self, steps: [Step]) {
  for step in steps { @take_step(step) }
  @settle()
}

fn World.expect_screen_in_step(self) {
  tenths = @volume.value
  expect @position == :slider((tenths + 5) / 10)
  expect (@volume.status(@box, @time) == :invalid) == @has_typo
  expect @is_typing or @has_typo or box_link().to_value(@text) == tenths
}

fn World.expect_all_in_step(self) {
  expect not @is_typing
  @expect_screen_in_step()
  for device in @devices {
    is_invalid = device.has_bad_input or device.garbled is not none
    expect (@volume.status(device.endpoint, @time) == :invalid) == is_invalid
    if device.is_owed_value and not device.has_bad_input {
      expect device.percent == nearest_5((@volume.value + 5) / 10)
    }
  }
}

fn is_fault(step: Step) -> Bool { step is :lose_write(_) | :lose_report(_) | :wait }

// A glitch at a device with focus counts as typed, and a status report is then the edit that
// corrects it. That takes all three of these.
type Hazard = grab | glitch | report_status

fn Step.hazard(self) -> Hazard? {
  match self {
    :grab(_) => :grab
    :glitch(_, _) => :glitch
    :report_status(_) => :report_status
    else => none
  }
}

test "everything ends up in step, however edits and knobs cross" (rounds: List<[Step; 8]>) {
  var world = World.new(each(:numbered, :in_order, :any_order), box_echoes: each(Echoes.all))
  world.run(steps_of(rounds).filter(step => not is_fault(step) and step is not :overtake(_)))
  world.expect_all_in_step()
}

// Takes those steps in which no knob is turned and no report overtakes another.
fn World.expect_value_kept(edit self, steps: [Step]) {
  left_out = each(Hazard.all)
  for step in steps {
    if step is :turn(_, _) | :overtake(_) or step.hazard() == left_out { continue }

    // A new device that speaks first sets the value, as if it had been turned.
    if step is :report_status(:rear) and not @devices.all(device => device.has_echoed) { continue }
    @take_step(step)
    expect @volume.value == @intended
  }

  @settle()
  expect @volume.value == @intended
  @expect_all_in_step()
}

test "echoes and status reports never alter what was put in" (rounds: List<[Step; 8]>) {
  var world = World.new(each(:numbered, :in_order), box_echoes: each(Echoes.all))
  world.expect_value_kept(steps_of(rounds).filter(step => not is_fault(step)))
}

test "status reports never alter what was put in, whichever numbered replies are lost" (
  rounds: List<[Step; 8]>,
) {
  var world = World.new(:numbered, box_echoes: :silent)
  world.expect_value_kept(steps_of(rounds).filter(step => step is not :lose_write(_) | :wait))
}

test "echoes that overtake each other never alter what was put in" (rounds: List<[Step; 8]>) {
  var world = World.new(each(:numbered, :any_order), box_echoes: each(Echoes.all))
  for step in steps_of(rounds) {
    if is_fault(step) or step is :turn(_, _) | :report_status(_) { continue }
    world.take_step(step)
    expect world.volume.value == world.intended
  }

  world.settle()
  expect world.volume.value == world.intended
  world.expect_all_in_step()
}

test "however many writes and echoes are lost, one resend mends it" (rounds: List<[Step; 8]>) {
  var world = World.new(each(:numbered, :in_order, :any_order), box_echoes: :silent)
  for step in steps_of(rounds) {
    // After a loss, a knob or a status report may count as an edit, or be taken for an echo.
    if step is :turn(_, _) | :report_status(_) | :overtake(_) { continue }

    // So may an echo that comes after its timeout.
    if step is :wait { world.settle() }
    world.take_step(step)
  }

  world.settle()
  world.run([:wait, :wait, :resend])
  expect world.volume.value == world.intended
  world.expect_all_in_step()
  expect world.volume.resend(world.time + 1m).is_empty()
}

test "the rules hold through any fault, and a refresh then mends it" (rounds: List<[Step; 8]>) {
  var world = World.new(each(Echoes.all), box_echoes: each(Echoes.all))
  world.run(steps_of(rounds))
  for side in Side.all { world.take_step(:refresh(side)) }
  world.settle()
  world.expect_all_in_step()
}
