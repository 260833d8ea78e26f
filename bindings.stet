// Keeps several representations of one value in step, through lossy conversions and delayed
// replies, without feedback loops or overwriting what someone is typing.
//
// A Binding holds the value at full precision, and each endpoint converts to and from it, so one
// endpoint's rounding never reaches another. The binding does no input or output. You report what
// happened, and it returns the writes for you to send.
//
// This file has the types and calls that users import. Its parts are judge.stet, which decides what
// a report is, changes.stet, which carries out a change, and terms.stet, which has the spec
// functions.

pub module

part changes, judge, terms

import ./mirror { Mirror }
import ./outbox { Outbox, SentWrite }
import ./pace { Pace }

// One of the places that show the value. Use it only with the binding that it came from.
pub type Endpoint { index: Size }

Endpoint is Equal

pub type Echoes = outbox.Echoes

// How an endpoint is joined to the value. Form is what endpoints show. If they show different
// types, make it a variant with a case for each.
pub data Link<Value: Copy + Owned, Form: Equal + Copy + Owned> {
  // Returns none for a value that the endpoint can't show.
  to_form: fn(Value) -> Form?,
  // Returns none for input that isn't a valid value.
  to_value: fn(Form) -> Value?,
  echoes: Echoes,
  // Whether a report could be what the endpoint made of a write. If the endpoint rounds, this has
  // to allow for it, but a real change that passes this test can be taken for an echo.
  is_echo: fn(written: Form, report: Form) -> Bool = is_same,
  // How long each write is expected to echo for. Make it longer than the slowest reply.
  echo_timeout: Duration = 10s,
  // These two are the endpoint's pace. After a write, the next is queued until the gap has passed,
  // and until that write is answered or times out, or the wait has passed. Less than 0 counts as 0.
  gap: Duration = 0s,
  wait: Duration = 0s,
}

fn Link.pace(self) -> Pace { Pace.new(@gap, @wait, @echo_timeout) }

fn is_same<Form: Equal>(written: Form, report: Form) -> Bool {
  // An endpoint that reports just what it was sent is never taken to have been edited.
  claim if identical(written, report) { result }

  // A form that holds a NaN isn't equal to anything, even itself, and can't be compared further.
  written == report or (written != written and report != report)
}

pub type Origin = program | endpoint(Endpoint)

// Changes are numbered in order. The value that a binding starts with is change 0.
pub data Change { number: Int, origin: Origin }

// An update for you to send. An endpoint's writes have to be applied in the order they're returned.
pub data Write<Form: Equal + Copy + Owned> {
  to: Endpoint,
  form: Form,
  // Each endpoint's writes are numbered from 1.
  number: Int,
  change: Change,
}

// What the binding made of a report.
pub type Verdict =
  | changed               // It began a new change.
  | echo(Int)             // It was the echo of the write with that number.
  | repeat                // The endpoint was already known to show it.
  | unreadable            // The endpoint's to_value refused it.
  | unshowable(Endpoint)  // That endpoint's to_form was the first to refuse its value.

pub data Outcome<Form: Equal + Copy + Owned> { verdict: Verdict, writes: List<Write<Form>> = [] }

pub type Status =
  | in_step        // It shows the value, as nearly as it can.
  | unwritten      // It was linked, and hasn't been given the value yet.
  | held           // An update is waiting for it to lose focus.
  | queued         // An update is waiting for its pace to allow a write.
  | awaiting_echo  // It has been sent the value, and should answer soon.
  | unconfirmed    // That write has timed out, so what it shows is unknown.
  | out_of_step    // Its numbered reply to that write showed something else.
  | invalid        // It holds input that failed to convert, or its last report was garbled.

pub data CantShow { endpoint: Endpoint }

CantShow is Shown {
  fn text(self) -> Text { "endpoint {@endpoint.index} can't show the value" }
}

pub data UnknownWrite { endpoint: Endpoint, number: Int }

UnknownWrite is Shown {
  fn text(self) -> Text { "endpoint {@endpoint.index} was never sent write {@number}" }
}

pub type Binding<Value: Copy + Owned, Form: Equal + Copy + Owned> {
  pub readonly value: Value,
  // The change that set the value.
  pub readonly change: Change = Change { number: 0, origin: :program },
  // Whether that change began from an endpoint's old reading, after a write to it had timed out.
  // If another such reading could undo it, two devices that ignore writes would take turns forever.
  is_from_old_reading: Bool = false,
  // These two have an item for each endpoint.
  links: List<Link<Value, Form>> = [],
  mirrors: List<Mirror<Form>> = [],
} where links.size == mirrors.size
  // Each form is converted straight from the current value, so rounding never builds up.
  claim @links.size == @mirrors.size
    and every index, mirror in @mirrors { @links[index].gives(@value, mirror.wanted) }
  claim @links.size == @mirrors.size and every index, link in @links {
    @mirrors[index].outbox.has_settings_of(Outbox.new(link.echoes, link.is_echo, link.echo_timeout))
      and @mirrors[index].pace.has_settings_of(link.pace())
  }
  // A write whose "OK" is the reading has been answered, so it can't time out.
  claim every mirror in @mirrors {
    if mirror.okayed_write() is some(write) { write.number <= mirror.outbox.newest_answered }
  }
  // No call leaves an endpoint behind.
  claim every pub method {
    every index in 0..old @mirrors.size {
      endpoint = Endpoint { index }
      if (old self).is_up_to_date(endpoint) or @change != old @change { @is_up_to_date(endpoint) }
    }
  }

pub fn Binding.new(take value: Value) -> Binding<Value, Form> { Binding { value } }

// Adds an endpoint. Nothing is sent to it yet, so that a device can be left to speak first.
pub fn Binding.link(edit self, take link: Link<Value, Form>) -> Endpoint fails CantShow {
  claim fails == ((old link).to_form(@value) is none)
  claim if fails CantShow(refusal) {
    refusal.endpoint.index == @links.size and identical(self, old self)
  }

  claim if succeeds {
    result.index == old @links.size
      and identical(self, Binding { ..old self, links: @links, mirrors: @mirrors })
      and identical(@links, old @links + [old link])
      and every index, before in old @mirrors { identical(@mirrors[index], before) }
  }

  endpoint = Endpoint { index: @mirrors.size }
  wanted = link.to_form(@value) else fail CantShow { endpoint }
  outbox = Outbox.new(link.echoes, link.is_echo, link.echo_timeout)
  @mirrors.push(Mirror.new(wanted, outbox, link.pace()))
  @links.push(link)
  endpoint
}

// Changes the value from the program itself. If some endpoint can't show it, nothing changes.
pub fn Binding.set(edit self, take value: Value, now: MonotonicTime) -> List<Write<Form>>
    fails CantShow {
  claim fails == not (old self).can_show(old value)
  claim if fails {
    identical(self, old self)
  } else {
    identical(@value, old value) and @follows_change(old self, :program, result)
  }

  claim if fails CantShow(refusal) { @is_first_to_refuse(refusal.endpoint, old value) }
  claim if succeeds { @keeps_write_rules(old self, result, now, echo: none) }

  @begin_change(value, :program)
  @spread_change(now)
}

// Reports that someone changed what an endpoint shows. This is never taken for an echo.
pub fn Binding.edited(
  edit self,
  endpoint: Endpoint,
  take input: Form,
  now: MonotonicTime,
) -> Outcome<Form> {
  claim @is_edit(old self, endpoint, old input, result, is_typed: true)
  claim @keeps_write_rules(old self, result.writes, now, echo: none)

  @take_input(endpoint, input, now, is_typed: true, is_from_old_reading: false)
}

// Reports a notification, which may be the echo of a write or a change made at the endpoint. Unless
// it's an echo or a repeat, it counts as an edit. But if it fails to convert while the endpoint
// doesn't have focus, it's garbled, and later reports are judged as if it had never come. If it
// converts, and matches a write whose "OK" is the last reading, it first takes that reading's
// place. `judge`, in judge.stet, has the order in which these are tried.
//
// If an echo shows that an older write may have replaced the endpoint's own change, the outcome has
// a write that puts the current value back. An echo also returns a queued update that may now go.
pub fn Binding.notified(
  edit self,
  endpoint: Endpoint,
  take report: Form,
  now: MonotonicTime,
) -> Outcome<Form> {
  spec before = old @mirrors[endpoint.index]
  spec is_after_ok = before.matches_ok(old report) and (old self).converts(endpoint, old report)
  spec is_reading = before.has_reading(old report) or is_after_ok
  claim match result.verdict {
    :echo(_) => @is_echo_only(old self, endpoint, result.writes)
    :repeat => result.writes.is_empty()
      and @adds_no_garbling(old self, endpoint)
      and if is_after_ok {
        @only_reading_differs(old self, endpoint, old report)
      } else {
        @only_garbling_differs(old self, endpoint)
      }
    :changed | :unreadable | :unshowable(_) =>
      @is_edit(old self, endpoint, old report, result, is_typed: before.has_focus)
  }

  // A report that matches a write that's expected to echo is never taken for input.
  claim if before.outbox.expects(old report, now) { result.verdict is :echo(_) | :repeat }

  // Nor does a lost numbered reply, or a resend's second echo, lead to a change.
  claim if before.outbox.may_be_lost_reply(old report, now)
      or before.outbox.matches_retry(old report, now) {
    result.verdict is not :changed
  }

  // Nor does a report of the newest write, once the endpoint has said "OK" to it.
  claim if before.okayed_write() is some(write)
      and write.number == before.outbox.sent
      and @links[endpoint.index].is_echo(write.form, old report)
      and (old self).converts(endpoint, old report) {
    result.verdict is :echo(_) | :repeat
  }

  // Nor is a real change swallowed, unless it looks like one of those or like what was there.
  // Only writes that were really sent are remembered, as every call's `tracks_and_paces` says.
  claim if result.verdict is :echo(number) {
    (before.outbox.is_oldest_match(number, old report, now)
        or ((before.outbox.is_lost_reply_to(number, old report, now)
            or before.outbox.is_second_echo_of(number, old report, now))
          and not before.outbox.expects(old report, now)))
      and before.outbox.remembers_match(old report, now)
  }

  claim if result.verdict is :repeat { before.last_seen() == some(old report) or is_reading }

  // An echo that may be the endpoint's latest state is never forgotten.
  claim if result.verdict is :echo(_) and before.is_news(old report, now) {
    identical(@last_seen(endpoint), some(old report))
  }

  // Nor is a typo that's typed again, whether or not it had given way.
  claim if before.has_focus
      and before.typo == some(old report)
      and not (old self).converts(endpoint, old report) {
    result.verdict is :echo(_) or @bad_input(endpoint) == some(old report)
  }

  // An old reading never undoes a change whose update is still queued.
  claim if before.is_queued() and is_reading { result.verdict is :echo(_) | :repeat }

  // Nor does it undo a change that began from one.
  claim if result.verdict is :changed {
    @is_from_old_reading == is_reading and not (@is_from_old_reading and old @is_from_old_reading)
  }

  claim @keeps_write_rules(old self, result.writes, now, result.verdict.echo_from(endpoint))

  likeness = @likeness(endpoint, report)
  judgment = @judge(endpoint, report, likeness, now)
  edit mirror = @mirrors[endpoint.index]
  if likeness is :replaces_ok { mirror.replace_ok(report) }
  match judgment {
    :expected_echo(number) => {
      mirror.hear_expected_echo(number, report, now)
      @echo_outcome(endpoint, number, now)
    }
    :repeat => {
      mirror.hear_repeat(report)
      Outcome { verdict: :repeat }
    }
    :lost_reply(number) => {
      mirror.hear_lost_reply(number, report)
      @echo_outcome(endpoint, number, now)
    }
    :second_echo(number) => {
      mirror.hear_second_echo(number, report)
      @echo_outcome(endpoint, number, now)
    }
    :input => {
      is_typed = mirror.has_focus
      @take_input(endpoint, report, now, is_typed, is_from_old_reading: likeness is not :new)
    }
  }
}

// Reports a reply that carries a write's number, along with what the endpoint then showed. Unless
// it's garbled, it answers that write, however late it is and however often it arrives. As with
// `notified`, it may return a queued update, or a write that puts the current value back.
// - If it converts but fails the link's `is_echo` for the newest write, it's a refusal. The
//   endpoint is then `:out_of_step`, and the next change is written to it.
// - If it passes `is_echo` but fails to convert, it's an "OK". The first notification that matches
//   its write then takes its place as the reading.
// - If it fails both, it's garbled, even with focus. It answers no write, and later reports are
//   judged as if it had never come.
pub fn Binding.acknowledged(
  edit self,
  endpoint: Endpoint,
  number: Int,
  take report: Form,
  now: MonotonicTime,
) -> List<Write<Form>> fails UnknownWrite {
  claim fails == not 1 <= number <= (old @mirrors)[endpoint.index].outbox.sent
  claim if fails {
    identical(self, old self)
  } else if (old self).is_garbled_reply(endpoint, number, old report) {
    result.is_empty()
      and @only_garbling_differs(old self, endpoint)
      and @status(endpoint, now) is :invalid
      and identical(@last_seen(endpoint), some(old report))
  } else {
    @is_echo_only(old self, endpoint, result)
      and @keeps_write_rules(old self, result, now, echo: (endpoint, number))
  }

  // A reply only puts an endpoint in step if it shows what was written.
  claim if (old self).is_waiting_for(endpoint, number) and succeeds {
    @recorded_form(endpoint) is some(written)
      and (@status(endpoint, now) is not :in_step
        or @links[endpoint.index].is_echo(written, old report))
  }

  // The reply to a write of the current value causes no other, whatever it shows.
  spec before = old @mirrors[endpoint.index]
  claim if (old self).is_waiting_for(endpoint, number)
      and before.holds(before.wanted)
      and succeeds {
    result.is_empty()
      and before.content is :sent(written)
      and @status(endpoint, now)
        == if @links[endpoint.index].is_echo(written, old report) {
          :in_step
        } else if (old self).converts(endpoint, old report) {
          :out_of_step
        } else {
          :invalid
        }
  }

  // An "OK" to the awaited write goes on record with that write, and a reply that converts doesn't.
  claim if (old self).is_waiting_for(endpoint, number)
      and before.content is :sent(written)
      and succeeds {
    okayed = @mirrors[endpoint.index].okayed_write()
    if (old self).converts(endpoint, old report) {
      okayed is none
    } else if @links[endpoint.index].is_echo(written, old report) {
      okayed is some(write) and write.number == number and identical(write.form, written)
    } else {
      identical(okayed, before.okayed_write())
    }
  }

  if not 1 <= number <= @mirrors[endpoint.index].outbox.sent {
    fail UnknownWrite { endpoint, number }
  }

  if @is_garbled_reply(endpoint, number, report) {
    @mirrors[endpoint.index].hear_garbled(report)
    return []
  }

  is_ok = not @converts(endpoint, report)
  @mirrors[endpoint.index].hear_reply(number, report, is_ok)
  @catch_up(endpoint, now)
}

// Reports that someone has begun to edit an endpoint. Its updates are held until it's blurred.
// Several endpoints can have focus at once.
pub fn Binding.focused(edit self, endpoint: Endpoint) {
  claim @has_focus(endpoint) and @only_touches(old self, endpoint)
  claim @spares_bad_input(old self, endpoint, []) and @adds_no_garbling(old self, endpoint)
  claim identical(@mirrors[endpoint.index].outbox, old @mirrors[endpoint.index].outbox)
  claim identical(@mirrors[endpoint.index].reading, old @mirrors[endpoint.index].reading)
  claim @mirrors[endpoint.index].pace == old @mirrors[endpoint.index].pace

  @mirrors[endpoint.index].set_focus(true)
}

// Reports that the editing has ended, and returns the newest update that was held, if any, unless
// that has to be queued. Input that failed to convert is left where it is.
pub fn Binding.blurred(edit self, endpoint: Endpoint, now: MonotonicTime) -> List<Write<Form>> {
  claim not @has_focus(endpoint) and @only_touches(old self, endpoint)
  claim @keeps_write_rules(old self, result, now, echo: none)

  // An update that was held is sent now or queued, unless that would erase bad input.
  spec before = old @mirrors[endpoint.index]
  claim @spares_bad_input(old self, endpoint, result) and @adds_no_garbling(old self, endpoint)
  claim before.content is :bad_input | :entered(_)
    or (before.holds(before.wanted) and (before.content is not :refused(_) or before.is_written))
    or @is_waiting_for_pace(endpoint, now)
    or any write in result { write.to == endpoint }

  @mirrors[endpoint.index].set_focus(false)
  @catch_up(endpoint, now)
}

// Writes the current value to one endpoint, whatever it holds and even if it has focus. Use it for
// the Escape key, a new endpoint or a device that has reconnected. It doesn't begin a change. It
// ignores the pace, and replaces a queued update.
pub fn Binding.refresh(edit self, endpoint: Endpoint, now: MonotonicTime) -> List<Write<Form>> {
  claim @only_touches(old self, endpoint) and @adds_no_garbling(old self, endpoint)
  claim @tracks_and_paces(old self, result, now, echo: none, is_refresh: true)
  claim result is [write]
    and write.to == endpoint
    and @links[endpoint.index].gives(@value, write.form)

  [@write(endpoint, now, is_refresh: true)]
}

// Writes the current value again to each endpoint that has missed it, because the write timed out
// or was refused, in the order they were linked. It doesn't begin a change. It passes over one that
// has focus or a queued update, or whose pace forbids a write, so call it every few seconds.
pub fn Binding.resend(edit self, now: MonotonicTime) -> List<Write<Form>> {
  claim identical(self, Binding { ..old self, mirrors: @mirrors })
  claim @may_resend(old self, result)
    and @tracks_and_paces(old self, result, now, echo: none, is_refresh: false)
  claim every write in result { (old @mirrors)[write.to.index].is_due_at_resend(now) }
  claim every index, before in old @mirrors {
    @mirrors[index].is_written == before.is_written
      and if before.is_due_at_resend(now) {
        @is_written_by(old self, Endpoint { index }, result)
      } else {
        identical(@mirrors[index], before)
      }
  }

  var writes = List<Write<Form>>()
  for index in 0..@mirrors.size {
    invariant every write in writes { write.to.index < index }
    invariant identical(self, Binding { ..old self, mirrors: @mirrors })
    invariant every later in index..@mirrors.size {
      identical(@mirrors[later], (old @mirrors)[later])
    }

    invariant every write in writes { @awaits(write, now) }
    invariant every write in writes { identical(@recorded_form(write.to), some(write.form)) }
    invariant every write in writes { @mirrors[write.to.index].is_last_written() }

    if not @mirrors[index].is_due_at_resend(now) { continue }
    @mirrors[index].resend(now)
    writes.push(@newest_write(Endpoint { index }))
  }

  writes
}

// Returns each queued update that may go now, in the order the endpoints were linked. It does
// nothing else, so it's safe to call at any time.
pub fn Binding.poll(edit self, now: MonotonicTime) -> List<Write<Form>> {
  claim identical(self, Binding { ..old self, mirrors: @mirrors })
  claim @keeps_write_rules(old self, result, now, echo: none)
  claim every write in result {
    (old @mirrors)[write.to.index].is_queued() and (old @mirrors)[write.to.index].is_ready(now)
  }

  claim every index, before in old @mirrors {
    if before.is_queued() and before.is_ready(now) {
      @is_written_by(old self, Endpoint { index }, result)
    } else {
      identical(@mirrors[index], before)
    }
  }

  var writes = List<Write<Form>>()
  for index in 0..@mirrors.size {
    invariant every write in writes { write.to.index < index }
    invariant identical(self, Binding { ..old self, mirrors: @mirrors })
    invariant every later in index..@mirrors.size {
      identical(@mirrors[later], (old @mirrors)[later])
    }

    if @mirrors[index].is_queued() and @mirrors[index].is_ready(now) {
      writes.push(@write(Endpoint { index }, now))
    }
  }

  writes
}

// Returns the earliest moment at which a poll would return a write, which may be past, or none if
// nothing is queued. Ask again after any call that edits the binding.
pub fn Binding.next_poll(self) -> MonotonicTime? {
  claim is_earliest_queued(result, @mirrors)

  var earliest: MonotonicTime? = none
  for index, mirror in @mirrors {
    invariant is_earliest_queued(earliest, @mirrors[..index])

    if not mirror.is_queued() { continue }
    time = mirror.ready_at()
    earliest = if earliest is some(other) { min(other, time) } else { time }
  }

  earliest
}

pub fn Binding.status(self, endpoint: Endpoint, now: MonotonicTime) -> Status {
  claim (result is :queued) == (@is_queued(endpoint) and not @mirrors[endpoint.index].is_garbled())

  mirror = @mirrors[endpoint.index]
  if mirror.is_garbled() { return :invalid }
  if mirror.has_focus and mirror.is_behind(now) { return :held }
  if mirror.is_queued() { return :queued }
  match mirror.content {
    :unknown => :unwritten
    :bad_input => :invalid
    :sent(_) => if mirror.is_unconfirmed(now) { :unconfirmed } else { :awaiting_echo }
    :refused(_) => :out_of_step
    :entered(_) | :showing(_) => :in_step
  }
}

// Returns what an endpoint was last known to show, which includes input that failed to convert.
pub fn Binding.last_seen(self, endpoint: Endpoint) -> Form? { @mirrors[endpoint.index].last_seen() }

// Returns the numbers of an endpoint's writes that have neither echoed nor timed out.
pub fn Binding.awaited_echoes(self, endpoint: Endpoint, now: MonotonicTime) -> List<Int> {
  @mirrors[endpoint.index].outbox.awaited(now)
}

// Returns what `last_seen` would if there had been no garbled reports.
internal fn Binding.reading(self, endpoint: Endpoint) -> Form? {
  @mirrors[endpoint.index].reading?.form
}
