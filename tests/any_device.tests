// Runs a binding against a device that rounds in any way, with any `is_echo` that allows for that.
// It does all that its link says it may, and it's known here which write each report really echoes.
import bindings { Binding, Echoes, Endpoint, Link, Write }

type Level = Int where 0 <= it <= 4

// What the device makes of each level, and which other reports `is_echo` lets through for it.
type Quirks { rounded: [Level; 5], tolerated: [[Bool; 5]; 5] }

const echo_timeout = 3s

fn unchanged(level: Int) -> Int? { level }

fn is_echo(written: Int, report: Int, quirks: Quirks) -> Bool {
  report == quirks.rounded[written] or quirks.tolerated[written][report]
}

// A position among the reports that are on their way.
type Position = Int where 0 <= it <= 3

type Step = set(Level) | deliver(Position) | skip(Position) | wait

type Report { level: Int, deadline: MonotonicTime }

type Rig {
  binding: Binding<Int, Int>,
  device: Endpoint,
  echoes: Echoes,
  quirks: Quirks,
  time: MonotonicTime,
  reports: List<Report> = [],
}

fn Rig.new(echoes: Echoes, quirks: Quirks) -> Rig {
  var binding = Binding<Int, Int>.new(0)
  device = binding.link(Link {
    to_form: unchanged,
    to_value: unchanged,
    echoes,
    is_echo: is_echo(_, _, quirks),
    echo_timeout,
  })

  Rig { binding, device, echoes, quirks, time: Clock.monotonic() }
}

fn Rig.send(edit self, writes: [Write<Int>]) {
  for write in writes {
    @reports.push(Report { level: @quirks.rounded[write.form], deadline: @time + echo_timeout })
  }
}

fn Rig.deliver(edit self, position: Int) {
  report = @reports.remove(position)
  outcome = @binding.notified(@device, report.level, @time)
  expect outcome.verdict is :echo(_) | :repeat
  @send(outcome.writes)
}

fn Rig.take_step(edit self, step: Step) {
  match step {
    :set(level) => @send(@binding.set(level, @time))
    :deliver(position) => if position < @reports.size {
      @deliver(if @echoes is :any_order { position } else { 0 })
    }
    // The device always reports the state that it ends up in.
    :skip(position) => if position < @reports.size - 1 { _ = @reports.remove(position) }
    :wait => {
      // Each echo arrives before its timeout, if only just.
      while @reports.first() is some(oldest) and oldest.deadline <= @time + 1s { @deliver(0) }
      @time += 1s
    }
  }
}

test "no echo that arrives in time is taken for an edit" (quirks: Quirks, rounds: List<[Step; 8]>) {
  var rig = Rig.new(each(:in_order, :any_order), quirks)
  for step in rounds.flat_map(round => round.list()) { rig.take_step(step) }
  while not rig.reports.is_empty() { rig.deliver(0) }
  expect rig.binding.change.origin == :program
}
