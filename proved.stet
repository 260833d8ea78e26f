// This file is only here for its proofs, and the package's users can't import it.
import ./bindings { Binding, CantShow, Echoes, Endpoint, Link, Write }

// Every call that edits a binding.
pub type Call =
  | link(Link<Int, Int>)
  | set(Int)
  | edited(Endpoint, Int)
  | notified(Endpoint, Int)
  | acknowledged(Endpoint, Int, Int)
  | focused(Endpoint)
  | blurred(Endpoint)
  | refresh(Endpoint)

pub data Event { call: Call, time: MonotonicTime }

// Whatever happens, in whatever order, no change writes to an endpoint twice.
pub fn run(edit binding: Binding<Int, Int>, events: [Event]) -> List<Write<Int>> {
  claim every i in 0..result.size {
    every j in 0..i {
      result[i].to != result[j].to or result[i].change.number != result[j].change.number
    }
  }

  var writes = List<Write<Int>>()
  for event in events {
    invariant every write in writes { binding.is_spent(write.to, write.change.number) }

    writes.append(handle(edit binding, event))
  }

  writes
}

// From when an endpoint is focused until it's blurred, nothing is written to it.
pub fn run_while_typing(
  edit binding: Binding<Int, Int>,
  box: Endpoint,
  events: [Event],
) -> List<Write<Int>> {
  claim every write in result { write.to != box }

  binding.focused(box)
  var writes = List<Write<Int>>()
  for event in events {
    invariant binding.has_focus(box) and every write in writes { write.to != box }

    if event.call is :blurred(endpoint) and endpoint == box { break }
    writes.append(handle(edit binding, event))
  }

  writes
}

fn handle(edit binding: Binding<Int, Int>, event: Event) -> List<Write<Int>> {
  claim binding.may_send(old binding, result)
  claim every endpoint: Endpoint, change: Int {
    if (old binding).is_spent(endpoint, change) { binding.is_spent(endpoint, change) }
  }

  claim every endpoint: Endpoint {
    if (old binding).has_focus(endpoint) and event.call != :blurred(endpoint) {
      binding.has_focus(endpoint)
    }
  }

  now = event.time
  match event.call {
    :link(link) => _ = binding.link(link) catch _ { return [] }
    :set(value) => return binding.set(value, now) catch _ { [] }
    :edited(endpoint, input) => return binding.edited(endpoint, input, now).writes
    :notified(endpoint, report) => return binding.notified(endpoint, report, now).writes
    :acknowledged(endpoint, number, report) => return binding.acknowledged(
      endpoint, number, report, now,
    ) catch _ {
      []
    }
    :focused(endpoint) => binding.focused(endpoint)
    :blurred(endpoint) => return binding.blurred(endpoint, now)
    // The program asked for this write by name, so the rules above don't count it.
    :refresh(endpoint) => _ = binding.refresh(endpoint, now)
  }

  []
}

// A proof about a stored function only covers the functions that some code stores. These ones look
// their answers up in any table, so that the claims cover conversions that round or fail anywhere.
pub fn link_by_tables(
  edit binding: Binding<Int, Int>,
  take forms: Map<Int, Int>,
  take values: Map<Int, Int>,
  take echo_pairs: Set<(Int, Int)>,
  echoes: Echoes,
  echo_timeout: Duration,
) -> Endpoint fails CantShow {
  binding.link(Link {
    to_form: look_up(_, forms),
    to_value: look_up(_, values),
    echoes,
    is_echo: is_listed(_, _, echo_pairs),
    echo_timeout,
  })
}

fn look_up(key: Int, answers: Map<Int, Int>) -> Int? { answers.get(key) }

fn is_listed(written: Int, report: Int, pairs: Set<(Int, Int)>) -> Bool {
  pairs.has((written, report))
}
