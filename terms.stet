// The terms that the claims in bindings.stet, changes.stet and proved.stet are written in. None of
// this is compiled. A parameter called `before` is the binding as it was when the call began.
//
// The sections go from facts about one state to rules about a whole call.

part of bindings

// ---- The value, its change and its conversions ----

internal spec fn Binding.began_from_old_reading(self) -> Bool { @is_from_old_reading }

spec fn Link.gives(self, value: Value, form: Form) -> Bool {
  // Few proofs need the conversion's own arithmetic, and with floats it slows the others down.
  opaque

  identical(@to_form(value), some(form))
}

spec fn Binding.can_show(self, value: Value) -> Bool {
  every link in @links { link.to_form(value) is not none }
}

spec fn Binding.is_first_to_refuse(self, endpoint: Endpoint, value: Value) -> Bool {
  endpoint.index < @links.size
    and @links[endpoint.index].to_form(value) is none
    and every index in 0..endpoint.index { @links[index].to_form(value) is not none }
}

// ---- What's on record for one endpoint ----

pub spec fn Binding.link_of(self, endpoint: Endpoint) -> Link<Value, Form>? {
  @links.get(endpoint.index)
}

internal spec fn Binding.mirror_of(self, endpoint: Endpoint) -> Mirror<Form>? {
  @mirrors.get(endpoint.index)
}

pub spec fn Binding.has_focus(self, endpoint: Endpoint) -> Bool {
  endpoint.index < @mirrors.size and @mirrors[endpoint.index].has_focus
}

// The form that an endpoint is recorded as showing, once its writes have been applied.
internal spec fn Binding.recorded_form(self, endpoint: Endpoint) -> Form? {
  (try @mirrors.get(endpoint.index)).recorded_form()
}

// Whether a write has replaced any input at an endpoint, so that no echo can alter its record.
internal spec fn Binding.is_last_written(self, endpoint: Endpoint) -> Bool {
  @mirrors.get(endpoint.index) is some(mirror) and mirror.is_last_written()
}

// The typed input that an endpoint is recorded as holding, if that failed to convert.
pub spec fn Binding.bad_input(self, endpoint: Endpoint) -> Form? {
  mirror = try @mirrors.get(endpoint.index)
  if mirror.content is :bad_input { mirror.reading?.form } else { none }
}

internal spec fn Binding.garbled_report(self, endpoint: Endpoint) -> Form? {
  (try (try @mirrors.get(endpoint.index)).garbled).report
}

// Whether an endpoint is recorded as having the current value, or has a reason not to.
internal spec fn Binding.is_up_to_date(self, endpoint: Endpoint) -> Bool {
  mirror = @mirrors.get(endpoint.index) else return false
  match mirror.content {
    :bad_input => true
    :entered(input) => @change.origin == :endpoint(endpoint)
      and identical(@links[endpoint.index].to_value(input), some(@value))
    :unknown | :sent(_) | :showing(_) | :refused(_) =>
      mirror.has_focus or mirror.is_queued() or mirror.holds(mirror.wanted)
  }
}

// ---- Its writes, and its pace ----

// Whether a change has had its one chance to write to an endpoint.
pub spec fn Binding.is_spent(self, endpoint: Endpoint, change: Int) -> Bool {
  change < @change.number
    or (change == @change.number
      and endpoint.index < @mirrors.size
      and @mirrors[endpoint.index].is_written)
}

// Whether the binding is waiting for the echo of a write, if its endpoint makes any.
pub spec fn Binding.awaits(self, write: Write<Form>, sent_at: MonotonicTime) -> Bool {
  link = @link_of(write.to) else return false
  deadline = sent_at + link.echo_timeout
  link.echoes is :silent or @mirrors[write.to.index].outbox.has(SentWrite {
    number: write.number,
    form: write.form,
    deadline,
  })
}

// Whether this is the newest write to an endpoint, and no reply or input has come since.
spec fn Binding.is_waiting_for(self, endpoint: Endpoint, number: Int) -> Bool {
  mirror = @mirrors.get(endpoint.index) else return false
  mirror.content is :sent(_) and number == mirror.outbox.sent
}

pub spec fn Binding.is_queued(self, endpoint: Endpoint) -> Bool {
  @mirrors.get(endpoint.index) is some(mirror) and mirror.is_queued()
}

// Whether an endpoint has a queued update that may not go yet.
spec fn Binding.is_waiting_for_pace(self, endpoint: Endpoint, now: MonotonicTime) -> Bool {
  @is_queued(endpoint) and not @mirrors[endpoint.index].is_ready(now)
}

// Whether this is the first moment at which a queued update may go, or none if there isn't one.
spec fn is_earliest_queued<Form: Equal + Copy + Owned>(
  earliest: MonotonicTime?,
  mirrors: [Mirror<Form>],
) -> Bool {
  time = earliest else return every mirror in mirrors { not mirror.is_queued() }
  (any mirror in mirrors { mirror.is_queued() and mirror.ready_at() == time })
    and every mirror in mirrors { not mirror.is_queued() or time <= mirror.ready_at() }
}

// ---- What a call left alone ----

// Whether the value, the change and all the other endpoints are as they were.
spec fn Binding.only_touches(self, before: Binding<Value, Form>, endpoint: Endpoint) -> Bool {
  identical(self, Binding { ..before, mirrors: @mirrors })
    and @mirrors.size == before.mirrors.size
    and every index, mirror in @mirrors {
      index == endpoint.index or identical(mirror, before.mirrors[index])
    }
}

// Whether everything is as it was, apart from the record of one endpoint's garbled report.
spec fn Binding.only_garbling_differs(
  self,
  before: Binding<Value, Form>,
  endpoint: Endpoint,
) -> Bool {
  @only_touches(before, endpoint)
    and @mirrors.get(endpoint.index) is some(mirror)
    and mirror.only_garbling_differs(before.mirrors[endpoint.index])
}

// The same, except that this form has also become that endpoint's reading.
spec fn Binding.only_reading_differs(
  self,
  before: Binding<Value, Form>,
  endpoint: Endpoint,
  form: Form,
) -> Bool {
  @only_touches(before, endpoint)
    and @mirrors.get(endpoint.index) is some(mirror)
    and mirror.only_reading_differs(before.mirrors[endpoint.index], form)
}

internal spec fn Binding.adds_no_garbling(
  self,
  before: Binding<Value, Form>,
  endpoint: Endpoint,
) -> Bool {
  @garbled_report(endpoint) is none
    or identical(@garbled_report(endpoint), before.garbled_report(endpoint))
}

// Whether any bad input that an endpoint held is still recorded, and wasn't written over.
pub spec fn Binding.spares_bad_input(
  self,
  before: Binding<Value, Form>,
  endpoint: Endpoint,
  writes: [Write<Form>],
) -> Bool {
  input = before.bad_input(endpoint) else return true
  identical(@bad_input(endpoint), some(input)) and every write in writes { write.to != endpoint }
}

// Whether what's recorded about an endpoint is as it was. Only a record of its own input may be
// dropped, as when an echo puts that in doubt.
internal spec fn Binding.keeps_record(
  self,
  before: Binding<Value, Form>,
  endpoint: Endpoint,
) -> Bool {
  is_kept = identical(@recorded_form(endpoint), before.recorded_form(endpoint))
  identical(@bad_input(endpoint), before.bad_input(endpoint))
    and if before.is_last_written(endpoint) {
      is_kept and @is_last_written(endpoint)
    } else {
      is_kept or @recorded_form(endpoint) is none
    }
}

// Whether an endpoint's typed bad input has given way to a change whose update is still queued.
internal spec fn Binding.has_given_way(
  self,
  before: Binding<Value, Form>,
  endpoint: Endpoint,
) -> Bool {
  before.bad_input(endpoint) is not none
    and @recorded_form(endpoint) is none
    and @is_queued(endpoint)
}

// ---- The rules for any call that returns writes ----

// Whether a call's writes keep every rule for an ordinary update. Only `resend` and `refresh`
// return other writes. `echo` is the endpoint and the write whose echo the call reported, if it
// did.
spec fn Binding.keeps_write_rules(
  self,
  before: Binding<Value, Form>,
  writes: [Write<Form>],
  now: MonotonicTime,
  echo: (Endpoint, Int)?,
) -> Bool {
  @may_send(before, writes) and @tracks_and_paces(before, writes, now, echo, is_refresh: false)
}

// The part of those rules that every call keeps.
spec fn Binding.tracks_and_paces(
  self,
  before: Binding<Value, Form>,
  writes: [Write<Form>],
  now: MonotonicTime,
  echo: (Endpoint, Int)?,
  is_refresh: Bool,
) -> Bool {
  @tracks(before, writes, now, echo) and @keeps_pace(before, writes, now, echo, is_refresh)
}

// Whether a call was allowed to return these writes, each as its change's one write to its
// endpoint.
pub spec fn Binding.may_send(self, before: Binding<Value, Form>, writes: [Write<Form>]) -> Bool {
  @may_deliver(writes) and every write in writes {
    not before.is_spent(write.to, write.change.number) and @is_spent(write.to, write.change.number)
  }
}

// The same for a resend, whose writes aren't counted as their change's.
internal spec fn Binding.may_resend(
  self,
  before: Binding<Value, Form>,
  writes: [Write<Form>],
) -> Bool {
  @may_deliver(writes) and every write in writes {
    @is_spent(write.to, @change.number) == before.is_spent(write.to, @change.number)
  }
}

// Whether these writes carry the current value and change to endpoints that don't have focus, one
// to each, in the order they were linked.
spec fn Binding.may_deliver(self, writes: [Write<Form>]) -> Bool {
  (every i in 0..writes.size {
    every j in 0..i { writes[j].to.index < writes[i].to.index }
  })
    and every write in writes {
      write.to.index < @mirrors.size
        and write.change == @change
        and @links[write.to.index].gives(@value, write.form)
        and not @has_focus(write.to)
    }
}

// Whether a call's writes are on record and expected to echo, and all those that were expected
// before it still are, unless they've timed out or the echo that it heard has answered them. No
// other write is added to the record.
spec fn Binding.tracks(
  self,
  before: Binding<Value, Form>,
  writes: [Write<Form>],
  now: MonotonicTime,
  echo: (Endpoint, Int)?,
) -> Bool {
  identical(@links, before.links)
    and @only_adds(before, writes, now)
    and (every write in writes {
      @awaits(write, now)
        and identical(@recorded_form(write.to), some(write.form))
        and @is_last_written(write.to)
    })
    and every index, mirror in before.mirrors {
      echoed = if echo is some((from, number)) and from.index == index {
        some(number)
      } else {
        none
      }

      @mirrors[index].outbox.keeps(mirror.outbox, now, echoed)
    }
}

// Whether these writes are all that has been added to those that are remembered, and any write that
// has newly gone on record with an "OK" was one of those.
internal spec fn Binding.only_adds(
  self,
  before: Binding<Value, Form>,
  writes: [Write<Form>],
  now: MonotonicTime,
) -> Bool {
  @mirrors.size >= before.mirrors.size and every index, mirror in before.mirrors {
    outbox = @mirrors[index].outbox
    (every write in writes {
      write.to.index != index or outbox.only_adds(mirror.outbox, write.form, now)
    })
      and (outbox.adds_nothing(mirror.outbox) or any write in writes { write.to.index == index })
      and (@mirrors[index].adds_no_ok(mirror)
        or (@mirrors[index].okayed_write() is some(write) and mirror.outbox.remembers(write)))
  }
}

// Whether the pace allowed each of these writes, unless it's a refresh, and now runs from it. Only
// an echo of the newest write answers that.
internal spec fn Binding.keeps_pace(
  self,
  before: Binding<Value, Form>,
  writes: [Write<Form>],
  now: MonotonicTime,
  echo: (Endpoint, Int)?,
  is_refresh: Bool,
) -> Bool {
  @mirrors.size >= before.mirrors.size and every index, earlier in before.mirrors {
    mirror = @mirrors[index]
    is_answered = earlier.is_answered()
      or (echo is some((from, number)) and from.index == index and number == earlier.outbox.sent)

    (every write in writes {
      write.to.index != index
        or ((is_refresh or earlier.pace.ready_at(is_answered) <= now)
          and write.number == mirror.outbox.sent
          and mirror.pace.last_write == now
          and mirror.is_answered() == (mirror.outbox.echoes is :silent))
    })
      and ((mirror.pace == earlier.pace and mirror.is_answered() == is_answered)
        or any write in writes { write.to.index == index })
  }
}

// ---- What each kind of call does ----

spec fn Verdict.echo_from(self, endpoint: Endpoint) -> (Endpoint, Int)? {
  if self is :echo(number) { (endpoint, number) } else { none }
}

// Whether a call did no more than an echo from this endpoint may.
spec fn Binding.is_echo_only(
  self,
  before: Binding<Value, Form>,
  endpoint: Endpoint,
  writes: [Write<Form>],
) -> Bool {
  @only_touches(before, endpoint)
    and @has_focus(endpoint) == before.has_focus(endpoint)
    and @spares_bad_input(before, endpoint, writes)
    and @garbled_report(endpoint) is none
    and (writes.size > 0 or @keeps_record(before, endpoint))
    and every write in writes { write.to == endpoint }
}

// Whether one of these writes has given an endpoint the current value.
spec fn Binding.is_written_by(
  self,
  before: Binding<Value, Form>,
  endpoint: Endpoint,
  writes: [Write<Form>],
) -> Bool {
  mirror = @mirrors.get(endpoint.index) else return false
  earlier = before.mirrors.get(endpoint.index) else return false
  identical(mirror.recorded_form(), some(earlier.wanted))
    and mirror.is_last_written()
    and not mirror.has_focus
    and not mirror.is_deferred
    and @adds_no_garbling(before, endpoint)
    and any write in writes { write.to.index == endpoint.index }
}

// Whether a call began one change from this origin, and wrote, queued or held it for every other
// endpoint that needs it.
spec fn Binding.follows_change(
  self,
  before: Binding<Value, Form>,
  origin: Origin,
  writes: [Write<Form>],
) -> Bool {
  @change.number == before.change.number + 1
    and @change.origin == origin
    and (every write in writes { origin != :endpoint(write.to) })
    and (every index in 0..@mirrors.size { @adds_no_garbling(before, Endpoint { index }) })
    and @mirrors.size == before.mirrors.size
    and (every index, mirror in @mirrors {
      endpoint = Endpoint { index }
      if mirror.has_focus and origin != :endpoint(endpoint) {
        @spares_bad_input(before, endpoint, writes)
      } else {
        @bad_input(endpoint) is none
      }
    })
    and (every index in 0..@mirrors.size {
      endpoint = Endpoint { index }
      origin == :endpoint(endpoint)
        or @keeps_record(before, endpoint)
        or @has_given_way(before, endpoint)
        or any write in writes { write.to == endpoint }
    })
    and every index, mirror in @mirrors {
      origin == :endpoint(Endpoint { index })
        or mirror.has_focus
        or mirror.is_queued()
        or (before.mirrors[index].holds(mirror.wanted)
          and before.mirrors[index].content is not :refused(_))
        or any write in writes { write.to.index == index }
    }
}

// Whether a call took this input as an edit, which begins a change exactly if it converts.
spec fn Binding.is_edit(
  self,
  before: Binding<Value, Form>,
  endpoint: Endpoint,
  input: Form,
  outcome: Outcome<Form>,
  is_typed: Bool,
) -> Bool {
  if endpoint.index >= before.links.size { return false }
  is_refused = outcome.writes.is_empty()
    and @only_touches(before, endpoint)
    and identical(@last_seen(endpoint), some(input))
    and if is_typed {
      identical(@bad_input(endpoint), some(input)) and @garbled_report(endpoint) is none
    } else {
      @mirrors[endpoint.index].is_garbled() and @only_garbling_differs(before, endpoint)
    }

  value = before.links[endpoint.index].to_value(input)
    else return outcome.verdict is :unreadable and is_refused

  if before.can_show(value) {
    outcome.verdict is :changed
      and identical(@value, value)
      and @follows_change(before, :endpoint(endpoint), outcome.writes)
  } else {
    outcome.verdict is :unshowable(refuser)
      and before.is_first_to_refuse(refuser, value)
      and is_refused
  }
}
