// Begins a change, and works out the writes that it owes. The calls in bindings.stet share these
// steps.
//
// Every edit runs the functions that are marked inline, and is a few percent slower without that.

part of bindings

fn Binding.take_input(
  edit self,
  endpoint: Endpoint,
  take input: Form,
  now: MonotonicTime,
  is_typed: Bool,
  is_from_old_reading: Bool,
) -> Outcome<Form> {
  claim @is_edit(old self, endpoint, old input, result, is_typed)
  claim if result.verdict is :changed { @is_from_old_reading == is_from_old_reading }
  claim @keeps_write_rules(old self, result.writes, now, echo: none)

  verdict = @try_change(endpoint, input)
  if verdict is :changed {
    @is_from_old_reading = is_from_old_reading
    @mirrors[endpoint.index].enter(input)
    return Outcome { verdict, writes: @spread_change(now) }
  }

  edit mirror = @mirrors[endpoint.index]
  if is_typed { mirror.hear_typo(input) } else { mirror.hear_garbled(input) }
  Outcome { verdict }
}

// Begins a change from an endpoint's input, or says why that fails to convert.
fn Binding.try_change(edit self, endpoint: Endpoint, input: Form) -> Verdict {
  value = @links[endpoint.index].to_value(input) else return :unreadable
  @begin_change(value, :endpoint(endpoint)) catch e { return :unshowable(e.endpoint) }
  :changed
}

fn Binding.begin_change(edit self, take value: Value, origin: Origin) fails CantShow {
  claim fails == not (old self).can_show(old value)
  claim if fails CantShow(refusal) { @is_first_to_refuse(refusal.endpoint, old value) }
  claim if fails {
    identical(self, old self)
  } else {
    identical(@value, old value)
      and identical(@links, old @links)
      and @change.number == old @change.number + 1
      and @change.origin == origin
      and every index, mirror in @mirrors { mirror.has_followed((old @mirrors)[index]) }
  }

  // Every conversion comes before any edit, so that a failure changes nothing.
  forms = @forms_of(value)
  @value = value
  @change = Change { number: @change.number + 1, origin }
  @is_from_old_reading = false
  for index, form in take forms { @mirrors[index].follow(form) }
}

fn Binding.forms_of(self, value: Value) -> List<Form> fails CantShow {
  claim fails == not @can_show(value)
  claim if fails CantShow(refusal) { @is_first_to_refuse(refusal.endpoint, value) }
  claim if succeeds {
    result.size == @links.size and every index, link in @links { link.gives(value, result[index]) }
  }

  var forms = List<Form>()
  for index, link in @links {
    invariant forms.size == index
    invariant every done in 0..index { @links[done].gives(value, forms[done]) }

    forms.push(link.to_form(value) else fail CantShow { endpoint: Endpoint { index } })
  }

  forms
}

// Writes or queues a change that has just begun, for each endpoint that needs it. Only here does a
// garbled report cause a write.
inline fn Binding.spread_change(edit self, now: MonotonicTime) -> List<Write<Form>> {
  proved require every mirror in @mirrors {
    if mirror.is_due_at_change(now) { mirror.content is not :entered(_) | :bad_input }
  }

  claim identical(self, Binding { ..old self, mirrors: @mirrors })
  claim @keeps_write_rules(old self, result, now, echo: none)
  claim every write in result {
    (old @mirrors)[write.to.index].is_due_at_change(now)
      and (old @mirrors)[write.to.index].is_ready(now)
  }

  claim every index, before in old @mirrors {
    if not before.is_due_at_change(now) {
      identical(@mirrors[index], before)
    } else if before.is_ready(now) {
      @is_written_by(old self, Endpoint { index }, result)
    } else {
      @mirrors[index].is_queued() and @mirrors[index].only_deferral_differs(before)
    }
  }

  var writes = List<Write<Form>>()
  for index in 0..@mirrors.size {
    // These keep the proof's search short.
    invariant every write in writes { write.to.index < index }
    invariant identical(self, Binding { ..old self, mirrors: @mirrors })
    invariant every later in index..@mirrors.size {
      identical(@mirrors[later], (old @mirrors)[later])
    }

    invariant every done in 0..index { @mirrors[done].adds_no_ok((old @mirrors)[done]) }
    invariant every write in writes { @awaits(write, now) }
    invariant every write in writes { identical(@recorded_form(write.to), some(write.form)) }
    invariant every write in writes { @mirrors[write.to.index].is_last_written() }

    if not @mirrors[index].is_due_at_change(now) { continue }
    if @mirrors[index].is_ready(now) {
      writes.push(@write(Endpoint { index }, now))
    } else {
      @mirrors[index].defer()
    }
  }

  writes
}

fn Binding.echo_outcome(
  edit self,
  endpoint: Endpoint,
  number: Int,
  now: MonotonicTime,
) -> Outcome<Form> {
  Outcome { verdict: :echo(number), writes: @catch_up(endpoint, now) }
}

// Writes or queues the update that the current change still owes one endpoint, if any. A blur or an
// echo may have released it, or shown that it's needed.
fn Binding.catch_up(edit self, endpoint: Endpoint, now: MonotonicTime) -> List<Write<Form>> {
  edit mirror = @mirrors[endpoint.index]
  if not mirror.is_due(now) { return [] }
  if mirror.is_ready(now) { return [@write(endpoint, now)] }
  mirror.defer()
  []
}

inline fn Binding.write(
  edit self,
  endpoint: Endpoint,
  now: MonotonicTime,
  is_refresh: Bool = false,
) -> Write<Form> {
  @mirrors[endpoint.index].write(now, is_refresh)
  @newest_write(endpoint)
}

// Returns the write that has just been recorded for an endpoint.
fn Binding.newest_write(self, endpoint: Endpoint) -> Write<Form> {
  mirror = @mirrors[endpoint.index]
  Write { to: endpoint, form: mirror.wanted, number: mirror.outbox.sent, change: @change }
}
