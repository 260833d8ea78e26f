// Keeps several representations of one value in step, through lossy conversions and delayed
// replies, without feedback loops or overwriting what someone is typing.
//
// A Binding holds the value at full precision, and each endpoint converts to and from it, so one
// endpoint's rounding never reaches another. The binding does no input or output. You report what
// happened, and it returns the writes for you to send.

pub module

part judge

import ./mirror { Mirror }
import ./outbox { Outbox, SentWrite }
import ./pace { Pace }

// One of the places that show the value. Use it only with the binding that it came from.
pub type Endpoint { index: Size }

Endpoint is Equal

pub type Echoes = outbox.Echoes

// How an endpoint is joined to the value. Form is what endpoints show. If they show different
// types, make it a variant with a case for each.
pub data Link<Value: Copy + Owned, Form: Equal + Copy + Owned> {
  // Returns none for a value that the endpoint can't show.
  to_form: fn(Value) -> Form?,
  // Returns none for input that isn't a valid value.
  to_value: fn(Form) -> Value?,
  echoes: Echoes,
  // Whether a report could be what the endpoint made of a write. If the endpoint rounds, this has
  // to allow for it, but a real change that passes this test can be taken for an echo.
  is_echo: fn(written: Form, report: Form) -> Bool = is_same,
  // How long each write is expected to echo for. Make it longer than the slowest reply.
  echo_timeout: Duration = 10s,
  // These two are the endpoint's pace. After a write, the next is queued until the gap has passed,
  // and until that write is answered or times out, or the wait has passed. Less than 0 counts as 0.
  gap: Duration = 0s,
  wait: Duration = 0s,
}

fn Link.pace(self) -> Pace { Pace.new(@gap, @wait, @echo_timeout) }

fn is_same<Form: Equal>(written: Form, report: Form) -> Bool {
  // An endpoint that reports just what it was sent is never taken to have been edited.
  claim if identical(written, report) { result }

  // A form that holds a NaN isn't equal to anything, even itself, and can't be compared further.
  written == report or (written != written and report != report)
}

pub type Origin = program | endpoint(Endpoint)

// Changes are numbered in order. The value that a binding starts with is change 0.
pub data Change { number: Int, origin: Origin }

// An update for you to send. An endpoint's writes have to be applied in the order they're returned.
pub data Write<Form: Equal + Copy + Owned> {
  to: Endpoint,
  form: Form,
  // Each endpoint's writes are numbered from 1.
  number: Int,
  change: Change,
}

// What the binding made of a report.
pub type Verdict =
  | changed               // It began a new change.
  | echo(Int)             // It was the echo of the write with that number.
  | repeat                // The endpoint was already known to show it.
  | unreadable            // The endpoint's to_value refused it.
  | unshowable(Endpoint)  // That endpoint's to_form was the first to refuse its value.

pub data Outcome<Form: Equal + Copy + Owned> { verdict: Verdict, writes: List<Write<Form>> = [] }

pub type Status =
  | in_step        // It shows the value, as nearly as it can.
  | unwritten      // It was linked, and hasn't been given the value yet.
  | held           // An update is waiting for it to lose focus.
  | queued         // An update is waiting for its pace to allow a write.
  | awaiting_echo  // It has been sent the value, and should answer soon.
  | unconfirmed    // That write has timed out, so what it shows is unknown.
  | out_of_step    // Its numbered reply to that write showed something else.
  | invalid        // It holds input that failed to convert, or its last report was garbled.

pub data CantShow { endpoint: Endpoint }

CantShow is Shown {
  fn text(self) -> Text { "endpoint {@endpoint.index} can't show the value" }
}

pub data UnknownWrite { endpoint: Endpoint, number: Int }

UnknownWrite is Shown {
  fn text(self) -> Text { "endpoint {@endpoint.index} was never sent write {@number}" }
}

pub type Binding<Value: Copy + Owned, Form: Equal + Copy + Owned> {
  pub readonly value: Value,
  // The change that set the value.
  pub readonly change: Change = Change { number: 0, origin: :program },
  // Whether that change began from an endpoint's old reading, after a write to it had timed out.
  // If another such reading could undo it, two devices that ignore writes would take turns forever.
  is_from_old_reading: Bool = false,
  // These two have an item for each endpoint.
  links: List<Link<Value, Form>> = [],
  mirrors: List<Mirror<Form>> = [],
} where links.size == mirrors.size
  // Each form is converted straight from the current value, so rounding never builds up.
  claim @links.size == @mirrors.size
    and every index, mirror in @mirrors { @links[index].gives(@value, mirror.wanted) }
  claim @links.size == @mirrors.size and every index, link in @links {
    @mirrors[index].outbox.has_settings_of(Outbox.new(link.echoes, link.is_echo, link.echo_timeout))
      and @mirrors[index].pace.has_settings_of(link.pace())
  }
  // A write whose "OK" is the reading has been answered, so it can't time out.
  claim every mirror in @mirrors {
    if mirror.okayed_write() is some(write) { write.number <= mirror.outbox.newest_answered }
  }
  // No call leaves an endpoint behind.
  claim every pub method {
    every index in 0..old @mirrors.size {
      endpoint = Endpoint { index }
      if (old self).is_up_to_date(endpoint) or @change != old @change { @is_up_to_date(endpoint) }
    }
  }

pub fn Binding.new(take value: Value) -> Binding<Value, Form> { Binding { value } }

// Adds an endpoint. Nothing is sent to it yet, so that a device can be left to speak first.
pub fn Binding.link(edit self, take link: Link<Value, Form>) -> Endpoint fails CantShow {
  claim fails == ((old link).to_form(@value) is none)
  claim if fails CantShow(refusal) {
    refusal.endpoint.index == @links.size and identical(self, old self)
  }

  claim if succeeds {
    result.index == old @links.size
      and identical(self, Binding { ..old self, links: @links, mirrors: @mirrors })
      and identical(@links, old @links + [old link])
      and every index, before in old @mirrors { identical(@mirrors[index], before) }
  }

  endpoint = Endpoint { index: @mirrors.size }
  wanted = link.to_form(@value) else fail CantShow { endpoint }
  outbox = Outbox.new(link.echoes, link.is_echo, link.echo_timeout)
  @mirrors.push(Mirror.new(wanted, outbox, link.pace()))
  @links.push(link)
  endpoint
}

// Changes the value from the program itself. If some endpoint can't show it, nothing changes.
pub fn Binding.set(edit self, take value: Value, now: MonotonicTime) -> List<Write<Form>>
    fails CantShow {
  claim fails == not (old self).can_show(old value)
  claim if fails {
    identical(self, old self)
  } else {
    identical(@value, old value) and @follows_change(old self, :program, result)
  }

  claim if fails CantShow(refusal) { @is_first_to_refuse(refusal.endpoint, old value) }
  claim if succeeds {
    @may_send(old self, result)
      and @tracks(old self, result, now, echo: none)
      and @keeps_pace(old self, result, now, echo: none, is_refresh: false)
  }

  @begin_change(value, :program)
  @spread_change(now)
}

// Reports that someone changed what an endpoint shows. This is never taken for an echo.
pub fn Binding.edited(
  edit self,
  endpoint: Endpoint,
  take input: Form,
  now: MonotonicTime,
) -> Outcome<Form> {
  claim @is_edit(old self, endpoint, old input, result, is_typed: true)
  claim @may_send(old self, result.writes) and @tracks(old self, result.writes, now, echo: none)
  claim @keeps_pace(old self, result.writes, now, echo: none, is_refresh: false)

  @take_input(endpoint, input, now, is_typed: true, is_from_old_reading: false)
}

// Reports a notification, which may be the echo of a write or a change made at the endpoint. Unless
// it's an echo or a repeat, it counts as an edit. But if it fails to convert while the endpoint
// doesn't have focus, it's garbled, and later reports are judged as if it had never come. If it
// converts, and matches a write whose "OK" is the last reading, it first takes that reading's
// place. `judge`, in judge.stet, has the order in which these are tried.
//
// If an echo shows that an older write may have replaced the endpoint's own change, the outcome has
// a write that puts the current value back. An echo also returns a queued update that may now go.
pub fn Binding.notified(
  edit self,
  endpoint: Endpoint,
  take report: Form,
  now: MonotonicTime,
) -> Outcome<Form> {
  spec before = old @mirrors[endpoint.index]
  spec is_after_ok = before.matches_ok(old report) and (old self).converts(endpoint, old report)
  spec is_reading = before.has_reading(old report) or is_after_ok
  claim match result.verdict {
    :echo(_) => @is_echo_only(old self, endpoint, result.writes)
    :repeat => result.writes.is_empty()
      and @adds_no_garbling(old self, endpoint)
      and if is_after_ok {
        @only_reading_differs(old self, endpoint, old report)
      } else {
        @only_garbling_differs(old self, endpoint)
      }
    :changed | :unreadable | :unshowable(_) =>
      @is_edit(old self, endpoint, old report, result, is_typed: before.has_focus)
  }

  // A report that matches a write that's expected to echo is never taken for input.
  claim if before.outbox.expects(old report, now) { result.verdict is :echo(_) | :repeat }

  // Nor does a lost numbered reply, or a resend's second echo, lead to a change.
  claim if before.outbox.may_be_lost_reply(old report, now)
      or before.outbox.matches_retry(old report, now) {
    result.verdict is not :changed
  }

  // Nor does a report of the newest write, once the endpoint has said "OK" to it.
  claim if before.okayed_write() is some(write)
      and write.number == before.outbox.sent
      and @links[endpoint.index].is_echo(write.form, old report)
      and (old self).converts(endpoint, old report) {
    result.verdict is :echo(_) | :repeat
  }

  // Nor is a real change swallowed, unless it looks like one of those or like what was there.
  // Only writes that were really sent are remembered, as every call's `tracks` says.
  claim if result.verdict is :echo(number) {
    (before.outbox.is_oldest_match(number, old report, now)
        or ((before.outbox.is_lost_reply_to(number, old report, now)
            or before.outbox.is_second_echo_of(number, old report, now))
          and not before.outbox.expects(old report, now)))
      and before.outbox.remembers_match(old report, now)
  }

  claim if result.verdict is :repeat { before.last_seen() == some(old report) or is_reading }

  // An echo that may be the endpoint's latest state is never forgotten.
  claim if result.verdict is :echo(_) and before.is_news(old report, now) {
    identical(@last_seen(endpoint), some(old report))
  }

  // Nor is a typo that's typed again, whether or not it had given way.
  claim if before.has_focus
      and before.typo == some(old report)
      and not (old self).converts(endpoint, old report) {
    result.verdict is :echo(_) or @bad_input(endpoint) == some(old report)
  }

  // An old reading never undoes a change whose update is still queued.
  claim if before.is_queued() and is_reading { result.verdict is :echo(_) | :repeat }

  // Nor does it undo a change that began from one.
  claim if result.verdict is :changed {
    @is_from_old_reading == is_reading and not (@is_from_old_reading and old @is_from_old_reading)
  }

  claim @may_send(old self, result.writes)
  claim if result.verdict is :echo(number) {
    @tracks(old self, result.writes, now, echo: (endpoint, number))
  } else {
    @tracks(old self, result.writes, now, echo: none)
  }

  claim if result.verdict is :echo(number) {
    @keeps_pace(old self, result.writes, now, echo: (endpoint, number), is_refresh: false)
  } else {
    @keeps_pace(old self, result.writes, now, echo: none, is_refresh: false)
  }

  likeness = @likeness(endpoint, report)
  judgment = @judge(endpoint, report, likeness, now)
  edit mirror = @mirrors[endpoint.index]
  if likeness is :replaces_ok { mirror.replace_ok(report) }
  match judgment {
    :expected_echo(number) => {
      mirror.hear_expected_echo(number, report, now)
      @echo_outcome(endpoint, number, now)
    }
    :repeat => {
      mirror.hear_repeat(report)
      Outcome { verdict: :repeat }
    }
    :lost_reply(number) => {
      mirror.hear_lost_reply(number, report)
      @echo_outcome(endpoint, number, now)
    }
    :second_echo(number) => {
      mirror.hear_second_echo(number, report)
      @echo_outcome(endpoint, number, now)
    }
    :input => {
      is_typed = mirror.has_focus
      @take_input(endpoint, report, now, is_typed, is_from_old_reading: likeness is not :new)
    }
  }
}

// Reports a reply that carries a write's number, along with what the endpoint then showed. It's an
// echo whatever it says, however late it is and however often it arrives. As with `notified`, it
// may return a queued update, or a write that puts the current value back. If the reply to the
// newest write fails the link's `is_echo`, the endpoint is `:out_of_step`, and the next change is
// written to it.
//
// But a reply that fails both `is_echo` and to convert is garbled, even with focus. It answers no
// write, and later reports are judged as if it had never come. One that only fails to convert is an
// "OK", whose place as the reading is taken by the first notification that matches its write.
pub fn Binding.acknowledged(
  edit self,
  endpoint: Endpoint,
  number: Int,
  take report: Form,
  now: MonotonicTime,
) -> List<Write<Form>> fails UnknownWrite {
  claim fails == not 1 <= number <= (old @mirrors)[endpoint.index].outbox.sent
  claim if fails {
    identical(self, old self)
  } else if (old self).is_garbled_reply(endpoint, number, old report) {
    result.is_empty()
      and @only_garbling_differs(old self, endpoint)
      and @status(endpoint, now) is :invalid
      and identical(@last_seen(endpoint), some(old report))
  } else {
    @is_echo_only(old self, endpoint, result)
      and @may_send(old self, result)
      and @tracks(old self, result, now, echo: (endpoint, number))
      and @keeps_pace(old self, result, now, echo: (endpoint, number), is_refresh: false)
  }

  // A reply only puts an endpoint in step if it shows what was written.
  claim if (old self).is_waiting_for(endpoint, number) and succeeds {
    @recorded_form(endpoint) is some(written)
      and (@status(endpoint, now) is not :in_step
        or @links[endpoint.index].is_echo(written, old report))
  }

  // The reply to a write of the current value causes no other, whatever it shows.
  spec before = old @mirrors[endpoint.index]
  claim if (old self).is_waiting_for(endpoint, number)
      and before.holds(before.wanted)
      and succeeds {
    result.is_empty()
      and before.content is :sent(written)
      and @status(endpoint, now)
        == if @links[endpoint.index].is_echo(written, old report) {
          :in_step
        } else if (old self).converts(endpoint, old report) {
          :out_of_step
        } else {
          :invalid
        }
  }

  // An "OK" to the awaited write goes on record with that write, and a reply that converts doesn't.
  claim if (old self).is_waiting_for(endpoint, number)
      and before.content is :sent(written)
      and succeeds {
    okayed = @mirrors[endpoint.index].okayed_write()
    if (old self).converts(endpoint, old report) {
      okayed is none
    } else if @links[endpoint.index].is_echo(written, old report) {
      okayed is some(write) and write.number == number and identical(write.form, written)
    } else {
      identical(okayed, before.okayed_write())
    }
  }

  if not 1 <= number <= @mirrors[endpoint.index].outbox.sent {
    fail UnknownWrite { endpoint, number }
  }

  if @is_garbled_reply(endpoint, number, report) {
    @mirrors[endpoint.index].hear_garbled(report)
    return []
  }

  is_ok = not @converts(endpoint, report)
  @mirrors[endpoint.index].hear_reply(number, report, is_ok)
  @catch_up(endpoint, now)
}

// Reports that someone has begun to edit an endpoint. Its updates are held until it's blurred.
// Several endpoints can have focus at once.
pub fn Binding.focused(edit self, endpoint: Endpoint) {
  claim @has_focus(endpoint) and @only_touches(old self, endpoint)
  claim @spares_bad_input(old self, endpoint, []) and @adds_no_garbling(old self, endpoint)
  claim identical(@mirrors[endpoint.index].outbox, old @mirrors[endpoint.index].outbox)
  claim identical(@mirrors[endpoint.index].reading, old @mirrors[endpoint.index].reading)
  claim @mirrors[endpoint.index].pace == old @mirrors[endpoint.index].pace

  @mirrors[endpoint.index].set_focus(true)
}

// Reports that the editing has ended, and returns the newest update that was held, if any, unless
// that has to be queued. Input that failed to convert is left where it is.
pub fn Binding.blurred(edit self, endpoint: Endpoint, now: MonotonicTime) -> List<Write<Form>> {
  claim not @has_focus(endpoint) and @only_touches(old self, endpoint)
  claim @may_send(old self, result) and @tracks(old self, result, now, echo: none)
  claim @keeps_pace(old self, result, now, echo: none, is_refresh: false)

  // An update that was held is sent now or queued, unless that would erase bad input.
  spec before = old @mirrors[endpoint.index]
  claim @spares_bad_input(old self, endpoint, result) and @adds_no_garbling(old self, endpoint)
  claim before.content is :bad_input | :entered(_)
    or (before.holds(before.wanted) and (before.content is not :refused(_) or before.is_written))
    or @is_waiting_for_pace(endpoint, now)
    or any write in result { write.to == endpoint }

  @mirrors[endpoint.index].set_focus(false)
  @catch_up(endpoint, now)
}

// Writes the current value to one endpoint, whatever it holds and even if it has focus. Use it for
// the Escape key, a new endpoint or a device that has reconnected. It doesn't begin a change. It
// ignores the pace, and replaces a queued update.
pub fn Binding.refresh(edit self, endpoint: Endpoint, now: MonotonicTime) -> List<Write<Form>> {
  claim @only_touches(old self, endpoint) and @tracks(old self, result, now, echo: none)
  claim @keeps_pace(old self, result, now, echo: none, is_refresh: true)
  claim @adds_no_garbling(old self, endpoint)
  claim result is [write]
    and write.to == endpoint
    and @links[endpoint.index].gives(@value, write.form)

  [@write(endpoint, now, is_refresh: true)]
}

// Writes the current value again to each endpoint that has missed it, because the write timed out
// or was refused, in the order they were linked. It doesn't begin a change. It passes over one that
// has focus or a queued update, or whose pace forbids a write, so call it every few seconds.
pub fn Binding.resend(edit self, now: MonotonicTime) -> List<Write<Form>> {
  claim identical(self, Binding { ..old self, mirrors: @mirrors })
  claim @may_resend(old self, result) and @tracks(old self, result, now, echo: none)
  claim @keeps_pace(old self, result, now, echo: none, is_refresh: false)
  claim every write in result { (old @mirrors)[write.to.index].is_due_at_resend(now) }
  claim every index, before in old @mirrors {
    @mirrors[index].is_written == before.is_written
      and if before.is_due_at_resend(now) {
        @is_written_by(old self, Endpoint { index }, result)
      } else {
        identical(@mirrors[index], before)
      }
  }

  var writes = List<Write<Form>>()
  for index in 0..@mirrors.size {
    invariant every write in writes { write.to.index < index }
    invariant identical(self, Binding { ..old self, mirrors: @mirrors })
    invariant every later in index..@mirrors.size {
      identical(@mirrors[later], (old @mirrors)[later])
    }

    invariant every write in writes { @awaits(write, now) }
    invariant every write in writes { identical(@recorded_form(write.to), some(write.form)) }
    invariant every write in writes { @mirrors[write.to.index].is_last_written() }

    if not @mirrors[index].is_due_at_resend(now) { continue }
    @mirrors[index].resend(now)
    writes.push(@newest_write(Endpoint { index }))
  }

  writes
}

// Returns each queued update that may go now, in the order the endpoints were linked. It does
// nothing else, so it's safe to call at any time.
pub fn Binding.poll(edit self, now: MonotonicTime) -> List<Write<Form>> {
  claim identical(self, Binding { ..old self, mirrors: @mirrors })
  claim @may_send(old self, result) and @tracks(old self, result, now, echo: none)
  claim @keeps_pace(old self, result, now, echo: none, is_refresh: false)
  claim every write in result {
    (old @mirrors)[write.to.index].is_queued() and (old @mirrors)[write.to.index].is_ready(now)
  }

  claim every index, before in old @mirrors {
    if before.is_queued() and before.is_ready(now) {
      @is_written_by(old self, Endpoint { index }, result)
    } else {
      identical(@mirrors[index], before)
    }
  }

  var writes = List<Write<Form>>()
  for index in 0..@mirrors.size {
    invariant every write in writes { write.to.index < index }
    invariant identical(self, Binding { ..old self, mirrors: @mirrors })
    invariant every later in index..@mirrors.size {
      identical(@mirrors[later], (old @mirrors)[later])
    }

    if @mirrors[index].is_queued() and @mirrors[index].is_ready(now) {
      writes.push(@write(Endpoint { index }, now))
    }
  }

  writes
}

// Returns the earliest moment at which a poll would return a write, which may be past, or none if
// nothing is queued. Ask again after any call that edits the binding.
pub fn Binding.next_poll(self) -> MonotonicTime? {
  claim is_earliest_queued(result, @mirrors)

  var earliest: MonotonicTime? = none
  for index, mirror in @mirrors {
    invariant is_earliest_queued(earliest, @mirrors[..index])

    if not mirror.is_queued() { continue }
    time = mirror.ready_at()
    earliest = if earliest is some(other) { min(other, time) } else { time }
  }

  earliest
}

pub fn Binding.status(self, endpoint: Endpoint, now: MonotonicTime) -> Status {
  claim (result is :queued) == (@is_queued(endpoint) and not @mirrors[endpoint.index].is_garbled())

  mirror = @mirrors[endpoint.index]
  if mirror.is_garbled() { return :invalid }
  if mirror.has_focus and mirror.is_behind(now) { return :held }
  if mirror.is_queued() { return :queued }
  match mirror.content {
    :unknown => :unwritten
    :bad_input => :invalid
    :sent(_) => if mirror.is_unconfirmed(now) { :unconfirmed } else { :awaiting_echo }
    :refused(_) => :out_of_step
    :entered(_) | :showing(_) => :in_step
  }
}

// Returns what an endpoint was last known to show, which includes input that failed to convert.
pub fn Binding.last_seen(self, endpoint: Endpoint) -> Form? { @mirrors[endpoint.index].last_seen() }

// Returns the numbers of an endpoint's writes that have neither echoed nor timed out.
pub fn Binding.awaited_echoes(self, endpoint: Endpoint, now: MonotonicTime) -> List<Int> {
  @mirrors[endpoint.index].outbox.awaited(now)
}

// Returns what `last_seen` would if there had been no garbled reports.
internal fn Binding.reading(self, endpoint: Endpoint) -> Form? {
  @mirrors[endpoint.index].reading?.form
}

internal fn Binding.is_garbled_reply(self, endpoint: Endpoint, number: Int, report: Form) -> Bool {
  not @mirrors[endpoint.index].outbox.is_echo_of(number, report) and not @converts(endpoint, report)
}

// Whether input can be read, and every endpoint can show its value.
fn Binding.converts(self, endpoint: Endpoint, input: Form) -> Bool {
  claim result == (@links[endpoint.index].to_value(input) is some(held) and @can_show(held))

  value = @links[endpoint.index].to_value(input) else return false
  @links.all(link => link.to_form(value) is not none)
}

fn Binding.take_input(
  edit self,
  endpoint: Endpoint,
  take input: Form,
  now: MonotonicTime,
  is_typed: Bool,
  is_from_old_reading: Bool,
) -> Outcome<Form> {
  claim @is_edit(old self, endpoint, old input, result, is_typed)
  claim if result.verdict is :changed { @is_from_old_reading == is_from_old_reading }
  claim @may_send(old self, result.writes) and @tracks(old self, result.writes, now, echo: none)
  claim @keeps_pace(old self, result.writes, now, echo: none, is_refresh: false)

  verdict = @try_change(endpoint, input)
  if verdict is :changed {
    @is_from_old_reading = is_from_old_reading
    @mirrors[endpoint.index].enter(input)
    return Outcome { verdict, writes: @spread_change(now) }
  }

  edit mirror = @mirrors[endpoint.index]
  if is_typed { mirror.hear_typo(input) } else { mirror.hear_garbled(input) }
  Outcome { verdict }
}

// Begins a change from an endpoint's input, or says why that fails to convert.
fn Binding.try_change(edit self, endpoint: Endpoint, input: Form) -> Verdict {
  value = @links[endpoint.index].to_value(input) else return :unreadable
  @begin_change(value, :endpoint(endpoint)) catch e { return :unshowable(e.endpoint) }
  :changed
}

fn Binding.begin_change(edit self, take value: Value, origin: Origin) fails CantShow {
  claim fails == not (old self).can_show(old value)
  claim if fails CantShow(refusal) { @is_first_to_refuse(refusal.endpoint, old value) }
  claim if fails {
    identical(self, old self)
  } else {
    identical(@value, old value)
      and identical(@links, old @links)
      and @change.number == old @change.number + 1
      and @change.origin == origin
      and every index, mirror in @mirrors { mirror.has_followed((old @mirrors)[index]) }
  }

  // Every conversion comes before any edit, so that a failure changes nothing.
  forms = @forms_of(value)
  @value = value
  @change = Change { number: @change.number + 1, origin }
  @is_from_old_reading = false
  for index, form in take forms { @mirrors[index].follow(form) }
}

fn Binding.forms_of(self, value: Value) -> List<Form> fails CantShow {
  claim fails == not @can_show(value)
  claim if fails CantShow(refusal) { @is_first_to_refuse(refusal.endpoint, value) }
  claim if succeeds {
    result.size == @links.size and every index, link in @links { link.gives(value, result[index]) }
  }

  var forms = List<Form>()
  for index, link in @links {
    invariant forms.size == index
    invariant every done in 0..index { @links[done].gives(value, forms[done]) }

    forms.push(link.to_form(value) else fail CantShow { endpoint: Endpoint { index } })
  }

  forms
}

// Writes or queues a change that has just begun, for each endpoint that needs it. Only here does a
// garbled report cause a write.
inline fn Binding.spread_change(edit self, now: MonotonicTime) -> List<Write<Form>> {
  proved require every mirror in @mirrors {
    if mirror.is_due_at_change(now) { mirror.content is not :entered(_) | :bad_input }
  }

  claim identical(self, Binding { ..old self, mirrors: @mirrors })
  claim @may_send(old self, result) and @tracks(old self, result, now, echo: none)
  claim @keeps_pace(old self, result, now, echo: none, is_refresh: false)
  claim every write in result {
    (old @mirrors)[write.to.index].is_due_at_change(now)
      and (old @mirrors)[write.to.index].is_ready(now)
  }

  claim every index, before in old @mirrors {
    if not before.is_due_at_change(now) {
      identical(@mirrors[index], before)
    } else if before.is_ready(now) {
      @is_written_by(old self, Endpoint { index }, result)
    } else {
      @mirrors[index].is_queued() and @mirrors[index].only_deferral_differs(before)
    }
  }

  var writes = List<Write<Form>>()
  for index in 0..@mirrors.size {
    // These keep the proof's search short.
    invariant every write in writes { write.to.index < index }
    invariant identical(self, Binding { ..old self, mirrors: @mirrors })
    invariant every later in index..@mirrors.size {
      identical(@mirrors[later], (old @mirrors)[later])
    }

    invariant every done in 0..index { @mirrors[done].adds_no_ok((old @mirrors)[done]) }
    invariant every write in writes { @awaits(write, now) }
    invariant every write in writes { identical(@recorded_form(write.to), some(write.form)) }
    invariant every write in writes { @mirrors[write.to.index].is_last_written() }

    if not @mirrors[index].is_due_at_change(now) { continue }
    if @mirrors[index].is_ready(now) {
      writes.push(@write(Endpoint { index }, now))
    } else {
      @mirrors[index].defer()
    }
  }

  writes
}

fn Binding.echo_outcome(
  edit self,
  endpoint: Endpoint,
  number: Int,
  now: MonotonicTime,
) -> Outcome<Form> {
  Outcome { verdict: :echo(number), writes: @catch_up(endpoint, now) }
}

// Writes or queues the update that the current change still owes one endpoint, if any. A blur or an
// echo may have released it, or shown that it's needed.
fn Binding.catch_up(edit self, endpoint: Endpoint, now: MonotonicTime) -> List<Write<Form>> {
  edit mirror = @mirrors[endpoint.index]
  if not mirror.is_due(now) { return [] }
  if mirror.is_ready(now) { return [@write(endpoint, now)] }
  mirror.defer()
  []
}

inline fn Binding.write(
  edit self,
  endpoint: Endpoint,
  now: MonotonicTime,
  is_refresh: Bool = false,
) -> Write<Form> {
  @mirrors[endpoint.index].write(now, is_refresh)
  @newest_write(endpoint)
}

// Returns the write that has just been recorded for an endpoint.
fn Binding.newest_write(self, endpoint: Endpoint) -> Write<Form> {
  mirror = @mirrors[endpoint.index]
  Write { to: endpoint, form: mirror.wanted, number: mirror.outbox.sent, change: @change }
}

// The claims above are written in these terms, which are never compiled.

spec fn Link.gives(self, value: Value, form: Form) -> Bool {
  // Few proofs need the conversion's own arithmetic, and with floats it slows the others down.
  opaque

  identical(@to_form(value), some(form))
}

spec fn Binding.can_show(self, value: Value) -> Bool {
  every link in @links { link.to_form(value) is not none }
}

spec fn Binding.is_first_to_refuse(self, endpoint: Endpoint, value: Value) -> Bool {
  endpoint.index < @links.size
    and @links[endpoint.index].to_form(value) is none
    and every index in 0..endpoint.index { @links[index].to_form(value) is not none }
}

// Whether a call that began in the state `before` was allowed to return these writes.
pub spec fn Binding.may_send(self, before: Binding<Value, Form>, writes: [Write<Form>]) -> Bool {
  (every i in 0..writes.size {
    every j in 0..i { writes[j].to.index < writes[i].to.index }
  })
    and every write in writes {
      write.to.index < @mirrors.size
        and write.change == @change
        and @links[write.to.index].gives(@value, write.form)
        and not @has_focus(write.to)
        and not before.is_spent(write.to, write.change.number)
        and @is_spent(write.to, write.change.number)
    }
}

// The same for a resend, whose writes aren't counted as their change's.
internal spec fn Binding.may_resend(
  self,
  before: Binding<Value, Form>,
  writes: [Write<Form>],
) -> Bool {
  (every i in 0..writes.size {
    every j in 0..i { writes[j].to.index < writes[i].to.index }
  })
    and every write in writes {
      write.to.index < @mirrors.size
        and write.change == @change
        and @links[write.to.index].gives(@value, write.form)
        and not @has_focus(write.to)
        and @is_spent(write.to, @change.number) == before.is_spent(write.to, @change.number)
    }
}

// Whether a call's writes are on record and expected to echo, and all those that were expected
// before it still are, unless they've timed out or the echo that it heard has answered them. No
// other write is added to the record.
spec fn Binding.tracks(
  self,
  before: Binding<Value, Form>,
  writes: [Write<Form>],
  now: MonotonicTime,
  echo: (Endpoint, Int)?,
) -> Bool {
  identical(@links, before.links)
    and @only_adds(before, writes, now)
    and (every write in writes {
      @awaits(write, now)
        and identical(@recorded_form(write.to), some(write.form))
        and @is_last_written(write.to)
    })
    and every index, mirror in before.mirrors {
      echoed = if echo is some((from, number)) and from.index == index {
        some(number)
      } else {
        none
      }

      @mirrors[index].outbox.keeps(mirror.outbox, now, echoed)
    }
}

// Whether these writes are all that has been added to those that are remembered, and any write that
// has newly gone on record with an "OK" was one of those.
internal spec fn Binding.only_adds(
  self,
  before: Binding<Value, Form>,
  writes: [Write<Form>],
  now: MonotonicTime,
) -> Bool {
  @mirrors.size >= before.mirrors.size and every index, mirror in before.mirrors {
    outbox = @mirrors[index].outbox
    (every write in writes {
      write.to.index != index or outbox.only_adds(mirror.outbox, write.form, now)
    })
      and (outbox.adds_nothing(mirror.outbox) or any write in writes { write.to.index == index })
      and (@mirrors[index].adds_no_ok(mirror)
        or (@mirrors[index].okayed_write() is some(write) and mirror.outbox.remembers(write)))
  }
}

// Whether the pace allowed each of these writes, unless it's a refresh, and now runs from it. Only
// an echo of the newest write answers that.
internal spec fn Binding.keeps_pace(
  self,
  before: Binding<Value, Form>,
  writes: [Write<Form>],
  now: MonotonicTime,
  echo: (Endpoint, Int)?,
  is_refresh: Bool,
) -> Bool {
  @mirrors.size >= before.mirrors.size and every index, earlier in before.mirrors {
    mirror = @mirrors[index]
    is_answered = earlier.is_answered()
      or (echo is some((from, number)) and from.index == index and number == earlier.outbox.sent)

    (every write in writes {
      write.to.index != index
        or ((is_refresh or earlier.pace.ready_at(is_answered) <= now)
          and write.number == mirror.outbox.sent
          and mirror.pace.last_write == now
          and mirror.is_answered() == (mirror.outbox.echoes is :silent))
    })
      and ((mirror.pace == earlier.pace and mirror.is_answered() == is_answered)
        or any write in writes { write.to.index == index })
  }
}

internal spec fn Binding.mirror_of(self, endpoint: Endpoint) -> Mirror<Form>? {
  @mirrors.get(endpoint.index)
}

internal spec fn Binding.outbox_of(self, endpoint: Endpoint) -> Outbox<Form>? {
  (try @mirrors.get(endpoint.index)).outbox
}

// Whether the binding is waiting for the echo of a write, if its endpoint makes any.
pub spec fn Binding.awaits(self, write: Write<Form>, sent_at: MonotonicTime) -> Bool {
  link = @link_of(write.to) else return false
  deadline = sent_at + link.echo_timeout
  link.echoes is :silent or @mirrors[write.to.index].outbox.has(SentWrite {
    number: write.number,
    form: write.form,
    deadline,
  })
}

pub spec fn Binding.link_of(self, endpoint: Endpoint) -> Link<Value, Form>? {
  @links.get(endpoint.index)
}

// Whether an endpoint is recorded as having the current value, or has a reason not to.
internal spec fn Binding.is_up_to_date(self, endpoint: Endpoint) -> Bool {
  mirror = @mirrors.get(endpoint.index) else return false
  match mirror.content {
    :bad_input => true
    :entered(input) => @change.origin == :endpoint(endpoint)
      and identical(@links[endpoint.index].to_value(input), some(@value))
    :unknown | :sent(_) | :showing(_) | :refused(_) =>
      mirror.has_focus or mirror.is_queued() or mirror.holds(mirror.wanted)
  }
}

// The form that an endpoint is recorded as showing, once its writes have been applied.
internal spec fn Binding.recorded_form(self, endpoint: Endpoint) -> Form? {
  (try @mirrors.get(endpoint.index)).recorded_form()
}

// Whether what's recorded about an endpoint is as it was. Only a record of its own input may be
// dropped, as when an echo puts that in doubt.
internal spec fn Binding.keeps_record(
  self,
  before: Binding<Value, Form>,
  endpoint: Endpoint,
) -> Bool {
  is_kept = identical(@recorded_form(endpoint), before.recorded_form(endpoint))
  identical(@bad_input(endpoint), before.bad_input(endpoint))
    and if before.is_last_written(endpoint) {
      is_kept and @is_last_written(endpoint)
    } else {
      is_kept or @recorded_form(endpoint) is none
    }
}

// Whether an endpoint's typed bad input has given way to a change whose update is still queued.
internal spec fn Binding.has_given_way(
  self,
  before: Binding<Value, Form>,
  endpoint: Endpoint,
) -> Bool {
  before.bad_input(endpoint) is not none
    and @recorded_form(endpoint) is none
    and @is_queued(endpoint)
}

// Whether one of these writes has given an endpoint the current value.
spec fn Binding.is_written_by(
  self,
  before: Binding<Value, Form>,
  endpoint: Endpoint,
  writes: [Write<Form>],
) -> Bool {
  mirror = @mirrors.get(endpoint.index) else return false
  earlier = before.mirrors.get(endpoint.index) else return false
  identical(mirror.recorded_form(), some(earlier.wanted))
    and mirror.is_last_written()
    and not mirror.has_focus
    and not mirror.is_deferred
    and @adds_no_garbling(before, endpoint)
    and any write in writes { write.to.index == endpoint.index }
}

// Whether a write has replaced any input at an endpoint, so that no echo can alter its record.
internal spec fn Binding.is_last_written(self, endpoint: Endpoint) -> Bool {
  @mirrors.get(endpoint.index) is some(mirror) and mirror.is_last_written()
}

// Whether this is the newest write to an endpoint, and no reply or input has come since.
spec fn Binding.is_waiting_for(self, endpoint: Endpoint, number: Int) -> Bool {
  mirror = @mirrors.get(endpoint.index) else return false
  mirror.content is :sent(_) and number == mirror.outbox.sent
}

// Whether a change has had its one chance to write to an endpoint.
pub spec fn Binding.is_spent(self, endpoint: Endpoint, change: Int) -> Bool {
  change < @change.number
    or (change == @change.number
      and endpoint.index < @mirrors.size
      and @mirrors[endpoint.index].is_written)
}

internal spec fn Binding.began_from_old_reading(self) -> Bool { @is_from_old_reading }

pub spec fn Binding.has_focus(self, endpoint: Endpoint) -> Bool {
  endpoint.index < @mirrors.size and @mirrors[endpoint.index].has_focus
}

pub spec fn Binding.is_queued(self, endpoint: Endpoint) -> Bool {
  @mirrors.get(endpoint.index) is some(mirror) and mirror.is_queued()
}

// Whether this is the first moment at which a queued update may go, or none if there isn't one.
spec fn is_earliest_queued<Form: Equal + Copy + Owned>(
  earliest: MonotonicTime?,
  mirrors: [Mirror<Form>],
) -> Bool {
  time = earliest else return every mirror in mirrors { not mirror.is_queued() }
  (any mirror in mirrors { mirror.is_queued() and mirror.ready_at() == time })
    and every mirror in mirrors { not mirror.is_queued() or time <= mirror.ready_at() }
}

// Whether an endpoint has a queued update that may not go yet.
spec fn Binding.is_waiting_for_pace(self, endpoint: Endpoint, now: MonotonicTime) -> Bool {
  @is_queued(endpoint) and not @mirrors[endpoint.index].is_ready(now)
}

// The typed input that an endpoint is recorded as holding, if that failed to convert.
pub spec fn Binding.bad_input(self, endpoint: Endpoint) -> Form? {
  mirror = try @mirrors.get(endpoint.index)
  if mirror.content is :bad_input { mirror.reading?.form } else { none }
}

// Whether any bad input that an endpoint held is still recorded, and wasn't written over.
pub spec fn Binding.spares_bad_input(
  self,
  before: Binding<Value, Form>,
  endpoint: Endpoint,
  writes: [Write<Form>],
) -> Bool {
  input = before.bad_input(endpoint) else return true
  identical(@bad_input(endpoint), some(input)) and every write in writes { write.to != endpoint }
}

// Whether the value, the change and all the other endpoints are as they were.
spec fn Binding.only_touches(self, before: Binding<Value, Form>, endpoint: Endpoint) -> Bool {
  identical(self, Binding { ..before, mirrors: @mirrors })
    and @mirrors.size == before.mirrors.size
    and every index, mirror in @mirrors {
      index == endpoint.index or identical(mirror, before.mirrors[index])
    }
}

// Whether everything is as it was, apart from the record of one endpoint's garbled report.
spec fn Binding.only_garbling_differs(
  self,
  before: Binding<Value, Form>,
  endpoint: Endpoint,
) -> Bool {
  @only_touches(before, endpoint)
    and @mirrors.get(endpoint.index) is some(mirror)
    and mirror.only_garbling_differs(before.mirrors[endpoint.index])
}

// The same, except that this form has also become that endpoint's reading.
spec fn Binding.only_reading_differs(
  self,
  before: Binding<Value, Form>,
  endpoint: Endpoint,
  form: Form,
) -> Bool {
  @only_touches(before, endpoint)
    and @mirrors.get(endpoint.index) is some(mirror)
    and mirror.only_reading_differs(before.mirrors[endpoint.index], form)
}

internal spec fn Binding.garbled_report(self, endpoint: Endpoint) -> Form? {
  (try (try @mirrors.get(endpoint.index)).garbled).report
}

internal spec fn Binding.adds_no_garbling(
  self,
  before: Binding<Value, Form>,
  endpoint: Endpoint,
) -> Bool {
  @garbled_report(endpoint) is none
    or identical(@garbled_report(endpoint), before.garbled_report(endpoint))
}

spec fn Binding.is_echo_only(
  self,
  before: Binding<Value, Form>,
  endpoint: Endpoint,
  writes: [Write<Form>],
) -> Bool {
  @only_touches(before, endpoint)
    and @has_focus(endpoint) == before.has_focus(endpoint)
    and @spares_bad_input(before, endpoint, writes)
    and @garbled_report(endpoint) is none
    and (writes.size > 0 or @keeps_record(before, endpoint))
    and every write in writes { write.to == endpoint }
}

spec fn Binding.follows_change(
  self,
  before: Binding<Value, Form>,
  origin: Origin,
  writes: [Write<Form>],
) -> Bool {
  @change.number == before.change.number + 1
    and @change.origin == origin
    and (every write in writes { origin != :endpoint(write.to) })
    and (every index in 0..@mirrors.size { @adds_no_garbling(before, Endpoint { index }) })
    and @mirrors.size == before.mirrors.size
    and (every index, mirror in @mirrors {
      endpoint = Endpoint { index }
      if mirror.has_focus and origin != :endpoint(endpoint) {
        @spares_bad_input(before, endpoint, writes)
      } else {
        @bad_input(endpoint) is none
      }
    })
    and (every index in 0..@mirrors.size {
      endpoint = Endpoint { index }
      origin == :endpoint(endpoint)
        or @keeps_record(before, endpoint)
        or @has_given_way(before, endpoint)
        or any write in writes { write.to == endpoint }
    })
    and every index, mirror in @mirrors {
      origin == :endpoint(Endpoint { index })
        or mirror.has_focus
        or mirror.is_queued()
        or (before.mirrors[index].holds(mirror.wanted)
          and before.mirrors[index].content is not :refused(_))
        or any write in writes { write.to.index == index }
    }
}

spec fn Binding.is_edit(
  self,
  before: Binding<Value, Form>,
  endpoint: Endpoint,
  input: Form,
  outcome: Outcome<Form>,
  is_typed: Bool,
) -> Bool {
  if endpoint.index >= before.links.size { return false }
  is_refused = outcome.writes.is_empty()
    and @only_touches(before, endpoint)
    and identical(@last_seen(endpoint), some(input))
    and if is_typed {
      identical(@bad_input(endpoint), some(input)) and @garbled_report(endpoint) is none
    } else {
      @mirrors[endpoint.index].is_garbled() and @only_garbling_differs(before, endpoint)
    }

  value = before.links[endpoint.index].to_value(input)
    else return outcome.verdict is :unreadable and is_refused

  if before.can_show(value) {
    outcome.verdict is :changed
      and identical(@value, value)
      and @follows_change(before, :endpoint(endpoint), outcome.writes)
  } else {
    outcome.verdict is :unshowable(refuser)
      and before.is_first_to_refuse(refuser, value)
      and is_refused
  }
}
