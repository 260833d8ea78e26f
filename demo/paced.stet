// A slider is dragged for two seconds, and an amplifier echoes each write after 52 ms.
import bindings { Binding, Link, Write }
import tasks

type Event = drag(Int) | report(Int)

// This stands in for your program's events, and for the amplifier.
type Outside { events: List<(MonotonicTime, Event)> }

fn Outside.send(edit self, writes: [Write<Int>]) {
  for write in writes {
    Console.print("write {write.form}")
    @events.push((now() + 52ms, :report(write.form)))
  }
}

// Waits for the next event, or returns none if the deadline comes first.
fn Outside.next_event(edit self, deadline: MonotonicTime?) -> Event? {
  until = deadline else MonotonicTime.distant_future()
  if @events.find_min_by(event => event.0) is some(first) and @events[first].0 <= until {
    (time, event) = @events.remove(first)
    _ = tasks.sleep(time - now())
    return event
  }

  _ = tasks.sleep(until - now())
  none
}

fn same(level: Int) -> Int? { level }
fn now() -> MonotonicTime { Clock.monotonic() }

fn main() {
  var volume = Binding<Int, Int>.new(20)
  slider = volume.link(Link { to_form: same, to_value: same, echoes: :silent })
  amp = volume.link(Link { to_form: same, to_value: same, echoes: :in_order, gap: 260ms, wait: 1s })
  var outside = Outside { events: List.filled_by(70, n => (now() + n * 25ms, Event.drag(21 + n))) }

  while not outside.events.is_empty() or volume.next_poll() is not none {
    // Any call can move the next poll, so ask each time around.
    match outside.next_event(deadline: volume.next_poll()) {
      some(:drag(level)) => outside.send(volume.edited(slider, level, now()).writes)
      some(:report(level)) => outside.send(volume.notified(amp, level, now()).writes)
      none => {}
    }

    outside.send(volume.poll(now()))
  }
}
