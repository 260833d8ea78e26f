// Runs a binding against a device that rounds in any way, with any `is_echo` that allows for that.
// It does all that its link says it may, and it's known here which write each report really echoes.
import bindings { Binding, Echoes, Endpoint, Link, Outcome, Write }
import ./helpers { is_within, steps_of, unchanged }

type Level = Int where 0 <= it <= 4

// What the device makes of each level, and which other reports `is_echo` lets through for it.
type Quirks { rounded: [Level; 5], tolerated: [[Bool; 5]; 5] }

const echo_timeout = 3s

// Each turn of the knob is to a new level above these, so that it can't be taken for an echo.
fn shown(written: Int, quirks: Quirks) -> Int {
  if written <= 4 { quirks.rounded[written] } else { written }
}

fn is_echo(written: Int, report: Int, quirks: Quirks) -> Bool {
  report == shown(written, quirks)
    or (written <= 4 and report <= 4 and quirks.tolerated[written][report])
}

// A position among the reports that are on their way.
type Position = Int where 0 <= it <= 3

type Step = set(Level) | apply | turn | deliver(Position) | skip(Position) | wait

fn Step.without_overtaking(self) -> Step {
  if self is :deliver(_) { :deliver(0) } else { self }
}

type Echo { level: Int, deadline: MonotonicTime }
type Report = echo(Echo) | turn(Int)

type Rig {
  binding: Binding<Int, Int>,
  device: Endpoint,
  echoes: Echoes,
  quirks: Quirks,
  time: MonotonicTime,
  level: Int = 0,
  last_turn: Int = 4,
  // The writes that are on their way, as the echoes that they'll cause.
  inbox: Deque<Echo> = Deque(),
  reports: List<Report> = [],
}

fn Rig.new(echoes: Echoes, quirks: Quirks) -> Rig {
  var binding = Binding<Int, Int>.new(0)
  device = binding.link(Link {
    to_form: unchanged,
    to_value: unchanged,
    echoes,
    is_echo: is_echo(_, _, quirks),
    echo_timeout,
  })

  Rig { binding, device, echoes, quirks, time: Clock.monotonic() }
}

fn Rig.send(edit self, writes: [Write<Int>]) {
  for write in writes {
    @inbox.push_back(Echo { level: shown(write.form, @quirks), deadline: @time + echo_timeout })
  }
}

fn Rig.apply(edit self) {
  echo = @inbox.pop_front() else return
  @level = echo.level
  @reports.push(:echo(echo))
}

fn Rig.deliver(edit self, position: Int) {
  match @reports.remove(position) {
    :echo(echo) => {
      outcome = @binding.notified(@device, echo.level, @time)
      expect outcome.verdict is :echo(_) | :repeat
      @send(outcome.writes)
    }
    :turn(level) => expect @binding.notified(@device, level, @time) == Outcome { verdict: :changed }
  }
}

// A turn that's overtaken is news of a state that has gone, which is one of README.md's limits.
fn Rig.may_arrive_next(self, position: Int) -> Bool {
  position < @reports.size
    and (position == 0 or @echoes is :any_order)
    and @reports[..position].all(report => report is :echo(_))
}

fn Rig.take_step(edit self, step: Step) {
  match step {
    :set(level) => @send(@binding.set(level, @time))
    :apply => @apply()
    :turn => {
      @last_turn += 1
      @level = @last_turn
      @reports.push(:turn(@level))
    }
    :deliver(position) => if @may_arrive_next(position) { @deliver(position) }
    // The device always reports the state that it ends up in.
    :skip(position) => if position < @reports.size - 1 { _ = @reports.remove(position) }
    :wait => {
      // Each echo arrives before its timeout, if only just.
      later = @time + 1s
      while @inbox.any(echo => echo.deadline <= later) { @apply() }
      while @reports.any(report => report is :echo(echo) and echo.deadline <= later) { @deliver(0) }
      @time = later
    }
  }
}

fn Rig.run(edit self, steps: [Step]) {
  @take_step(:set(0))
  for step in steps { @take_step(step) }
  while @inbox.size + @reports.size > 0 {
    @apply()
    @deliver(0)
  }
}

test "no timely echo is an edit, and it all ends in step" (
  quirks: Quirks,
  rounds: List<[Step; 8]>,
) {
  var rig = Rig.new(each(:in_order, :any_order), quirks)
  rig.run(steps_of(rounds))
  expect rig.level == shown(rig.binding.value, quirks)
}

test "if no echo overtakes another, the device is last seen at its last report" (
  quirks: Quirks,
  rounds: List<[Step; 8]>,
) {
  var rig = Rig.new(each(:in_order, :any_order), quirks)
  rig.run(steps_of(rounds).map(step => step.without_overtaking()))
  expect rig.binding.last_seen(rig.device) == rig.level

  // So its routine report can't undo a later edit.
  later = rig.time + 1m
  _ = rig.binding.set(99, later)
  expect rig.binding.notified(rig.device, rig.level, later).verdict == :repeat
}

// Delivers these echoes in every order, each as high and as low as a tolerance of 1 allows.
fn expect_all_recognized(binding: Binding<Int, Int>, device: Endpoint, written: [Int]) {
  for position, level in written {
    var rest = copy written
    rest.remove(position)
    for report in [level - 1, level + 1] {
      var after = copy binding
      outcome = after.notified(device, report, Clock.monotonic())
      expect outcome.verdict is :echo(_) and outcome.writes.is_empty()
      expect_all_recognized(after, device, rest)
    }
  }
}

// Drawn runs seldom make a chain of ties, where each write's echo could also be the next one's.
test "no echo is an edit, in any order, for any four writes to a device with a tolerance" {
  var binding = Binding<Int, Int>.new(0)
  device = binding.link(Link {
    to_form: unchanged,
    to_value: unchanged,
    echoes: :any_order,
    is_echo: is_within(_, _, 1),
  })

  writes = List
    .filled_by(4, _ => 2 * each(0..4))
    .flat_map(level => { binding.set(level, Clock.monotonic()) })

  expect_all_recognized(binding, device, writes.map(write => write.form))
}
