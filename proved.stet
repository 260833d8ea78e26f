// This file is only here for its proofs, and the package's users can't import it.
import ./bindings { Binding, CantShow, Echoes, Endpoint, Link, Outcome, Status, Verdict, Write }
import ./outbox { SentWrite, answers }

// Every call that edits a binding.
pub type Call =
  | link(Link<Int, Int>)
  | set(Int)
  | edited(Endpoint, Int)
  | notified(Endpoint, Int)
  | acknowledged(Endpoint, Int, Int)
  | focused(Endpoint)
  | blurred(Endpoint)
  | refresh(Endpoint)
  | resend
  | poll

pub data Event { call: Call, time: MonotonicTime }

// What a call returned. Only a report from an endpoint has a verdict, and a garbled reply has none.
data Response {
  writes: List<Write<Int>> = [],
  verdict: Verdict? = none,
  is_garbled_reply: Bool = false,
}

// Whatever happens, in whatever order, no change writes to an endpoint twice. The program asks for
// a refresh or a resend by name, so their writes aren't counted.
pub fn run(edit binding: Binding<Int, Int>, events: [Event]) -> List<Write<Int>> {
  claim every i in 0..result.size {
    every j in 0..i {
      result[i].to != result[j].to or result[i].change.number != result[j].change.number
    }
  }

  var writes = List<Write<Int>>()
  for event in events {
    invariant every write in writes { binding.is_spent(write.to, write.change.number) }

    response = handle(edit binding, event)
    if event.call is not :refresh(_) | :resend { writes.append(response.writes) }
  }

  writes
}

// From when an endpoint is focused until it's blurred, nothing but a refresh writes to it.
pub fn run_while_typing(
  edit binding: Binding<Int, Int>,
  box: Endpoint,
  events: [Event],
) -> List<Write<Int>> {
  claim every write in result { write.to != box }

  binding.focused(box)
  var writes = List<Write<Int>>()
  for event in events {
    invariant binding.has_focus(box) and every write in writes { write.to != box }

    if event.call is :blurred(endpoint) and endpoint == box { break }
    response = handle(edit binding, event)
    if event.call is not :refresh(_) { writes.append(response.writes) }
  }

  writes
}

// The writes of a run, what the binding then said of one endpoint, and its last garbled report.
pub data Aftermath { writes: List<Write<Int>>, status: Status, last_seen: Int?, garbled: Int? }

// Typed input that fails to convert is never written over, and stays on record, until something has
// the right to replace it. That's newer input there that isn't garbled, a refresh, or a change
// while it doesn't have focus. Returns none if one of those came, or if the input wasn't refused,
// or was garbled.
pub fn run_after_bad_input(
  edit binding: Binding<Int, Int>,
  box: Endpoint,
  has_focus: Bool,
  typing: Event,
  events: [Event],
) -> Aftermath? {
  claim if result is some(after) {
    typing.call is :edited(_, input) | :notified(_, input)
      and (after.last_seen == input or after.last_seen is some(seen) and after.garbled == seen)
      and after.status == :invalid
      and every write in after.writes { write.to != box }
  }

  if has_focus { binding.focused(box) } else { _ = binding.blurred(box, typing.time) }
  refusal = handle(edit binding, typing)
  if not is_input_from(box, typing.call, refusal, has_focus) { return none }
  if refusal.verdict == :changed { return none }

  spec typed = binding.bad_input(box)
  var writes = refusal.writes, is_typing = has_focus, garbled: Int? = none
  for event in events {
    invariant binding.bad_input(box) == typed and binding.has_focus(box) == is_typing
    invariant binding.garbled_report(box) is none or binding.garbled_report(box) == garbled

    change = binding.change
    response = handle(edit binding, event)
    if event.call == :focused(box) { is_typing = true }
    if event.call == :blurred(box) { is_typing = false }
    if is_input_from(box, event.call, response, is_typing) { return none }
    if event.call == :refresh(box) { return none }
    if binding.change != change and not is_typing { return none }
    if garbled_from(box, event.call, response, is_typing) is some(report) { garbled = report }
    writes.append(response.writes)
  }

  status = binding.status(box, typing.time)
  Aftermath { writes, status, last_seen: binding.last_seen(box), garbled }
}

// What an endpoint was last given, going only by the calls and what they returned.
pub type Given = nothing | written(Int) | typed(Int) | bad_input

pub data Watched { endpoint: Endpoint, given: Given = :nothing, has_focus: Bool = false }

// No update is forgotten. This links an endpoint and watches it through any run of calls. From the
// next change on, it has been given the current value, unless it has focus, holds a typo or has an
// update queued. With no gap and no wait, it never has one.
pub fn run_and_watch(
  edit binding: Binding<Int, Int>,
  link: Link<Int, Int>,
  events: [Event],
) -> Watched fails CantShow {
  claim if succeeds and link.gap <= 0s and link.wait <= 0s {
    not binding.is_queued(result.endpoint)
  }

  claim if succeeds and not result.has_focus and not binding.is_queued(result.endpoint) {
    match result.given {
      :nothing => binding.change == old binding.change
      :written(form) => link.to_form(binding.value) == form
      :typed(input) => link.to_value(input) == binding.value or link.to_form(binding.value) == input
      :bad_input => true
    }
  }

  var watched = Watched { endpoint: binding.link(link) }
  for event in events {
    invariant identical(binding.link_of(watched.endpoint), some(link))
    invariant binding.has_focus(watched.endpoint) == watched.has_focus
    invariant is_recorded(binding, watched.endpoint, watched.given)
    invariant binding.is_up_to_date(watched.endpoint)
      or (watched.given is :nothing and binding.change == old binding.change)

    response = handle(edit binding, event)
    if event.call == :focused(watched.endpoint) { watched.has_focus = true }
    if event.call == :blurred(watched.endpoint) { watched.has_focus = false }
    watched.given = watched.given_after(event.call, response)
  }

  watched
}

fn Watched.given_after(self, call: Call, response: Response) -> Given {
  if response.writes.first_where(write => write.to == @endpoint) is some(write) {
    return :written(write.form)
  }

  if call is :edited(_, input) | :notified(_, input)
      and is_input_from(@endpoint, call, response, @has_focus) {
    return if response.verdict == :changed { :typed(input) } else { :bad_input }
  }

  @given
}

// Whether the binding's record of an endpoint agrees with what it was given.
spec fn is_recorded(binding: Binding<Int, Int>, endpoint: Endpoint, given: Given) -> Bool {
  recorded = binding.recorded_form(endpoint)
  is_unknown = recorded is none and binding.bad_input(endpoint) is none
  match given {
    :nothing => is_unknown
    :written(form) => recorded == form and binding.is_last_written(endpoint)
    :typed(input) => recorded == input or is_unknown
    :bad_input => recorded is none
  }
}

// A write, the numbers of the echoes that were heard from its endpoint afterward, and the verdict
// on one last report.
pub data LateReport { write: Write<Int>, echoed: List<Int>, verdict: Verdict }

// Whatever calls come between a write and its echo, the echo isn't taken for an edit, unless the
// write has timed out or been answered. Returns none if `cause` didn't write to the device.
pub fn run_until_echo(
  edit binding: Binding<Int, Int>,
  device: Endpoint,
  cause: Event,
  events: [Event],
  report: Int,
  now: MonotonicTime,
) -> LateReport? {
  claim if result is some(late) and (old binding).link_of(device) is some(link) {
    is_expected = match link.echoes {
      :silent => false
      :numbered | :in_order => late.echoed.all(number => number < late.write.number)
      :any_order => not late.echoed.has(late.write.number)
    }

    is_in_time = now < cause.time + link.echo_timeout and events.all(event => event.time <= now)
    if is_expected and is_in_time and link.is_echo(late.write.form, report) {
      late.verdict is :echo(_) | :repeat
        or (link.echoes is :numbered and late.verdict is :unreadable | :unshowable(_))
    }
  }

  spec link = binding.link_of(device)
  writes = handle(edit binding, cause).writes
  write = try writes.first_where(each => each.to == device)
  var echoed = List<Int>()
  for done, event in events {
    invariant if link is some(known) {
      identical(binding.link_of(device), link)
        and (binding.awaits(write, cause.time)
          or (any earlier in events[..done] { cause.time + known.echo_timeout <= earlier.time })
          or any number in echoed { answers(known.echoes, number, write.number) })
    }

    invariant if link is some(known) and known.echoes is :numbered {
      (binding.mirror_of(device) is some(mirror) and mirror.outbox.newest_answered < write.number)
        or any number in echoed { number >= write.number }
    }

    response = handle(edit binding, event)
    if event.call.reporter() == device and response.verdict is some(:echo(number)) {
      echoed.push(number)
    }
  }

  LateReport { write, echoed, verdict: binding.notified(device, report, now).verdict }
}

pub data Sent { form: Int, time: MonotonicTime }

// All the writes that were returned for an endpoint, what it was then known to show, and the
// verdict on one last report from it.
pub data History { sent: List<Sent>, last_seen: Int?, reading: Int?, verdict: Verdict }

// A real change isn't swallowed. This links an endpoint and lists its writes through any run of
// calls. A report is only an echo if it matches one of them that's the newest or hasn't timed out.
// It's only a repeat if it's what the endpoint was known to show, or matches one of them.
pub fn run_and_report(
  edit binding: Binding<Int, Int>,
  link: Link<Int, Int>,
  events: [Event],
  report: Int,
  now: MonotonicTime,
) -> History fails CantShow {
  claim if succeeds and result.verdict is :echo(_) {
    any index, write in result.sent {
      link.is_echo(write.form, report)
        and (now < write.time + link.echo_timeout or index == result.sent.size - 1)
    }
  }

  claim if succeeds and result.verdict is :repeat {
    result.last_seen == report
      or result.reading == report
      or any write in result.sent { link.is_echo(write.form, report) }
  }

  device = binding.link(link)
  var sent = List<Sent>()
  for event in events {
    invariant identical(binding.link_of(device), some(link))
    invariant only_remembers(binding, device, sent, link.echo_timeout)

    response = handle(edit binding, event)
    if response.writes.first_where(write => write.to == device) is some(write) {
      sent.push(Sent { form: write.form, time: event.time })
    }
  }

  last_seen = binding.last_seen(device)
  reading = binding.reading(device)
  History { sent, last_seen, reading, verdict: binding.notified(device, report, now).verdict }
}

// Whether each write that the binding remembers for an endpoint, or keeps with its "OK", is one of
// these.
spec fn only_remembers(
  binding: Binding<Int, Int>,
  endpoint: Endpoint,
  sent: [Sent],
  timeout: Duration,
) -> Bool {
  mirror = binding.mirror_of(endpoint) else return false
  mirror.outbox.sent == sent.size and every write: SentWrite<Int> {
    if mirror.outbox.remembers(write) or mirror.okayed_write() == write {
      1 <= write.number <= sent.size
        and write.form == sent[write.number - 1].form
        and write.deadline == sent[write.number - 1].time + timeout
    }
  }
}

pub type Idling = old_reading(Endpoint) | resend

// However often and however late endpoints repeat their old readings, the value changes at most
// once, whatever is resent in between.
pub fn run_on_old_readings(edit binding: Binding<Int, Int>, steps: [(Idling, MonotonicTime)]) {
  claim binding.change.number <= old binding.change.number + 1

  for (step, now) in steps {
    invariant binding.change.number == old binding.change.number
      or (binding.change.number == old binding.change.number + 1
        and binding.began_from_old_reading())

    match step {
      :old_reading(endpoint) => if binding.reading(endpoint) is some(reading) {
        _ = binding.notified(endpoint, reading, now)
      }
      :resend => _ = binding.resend(now)
    }
  }
}

// An endpoint's newest write, going only by the calls and what they returned.
pub data LastWrite { number: Int, time: MonotonicTime, is_answered: Bool }

// Whether the write after `last` may go, by the rule in README.md.
spec fn pace_allows(link: Link<Int, Int>, last: LastWrite, now: MonotonicTime) -> Bool {
  has_passed(link.gap, last.time, now)
    and (last.is_answered
      or has_passed(link.echo_timeout, last.time, now)
      or has_passed(link.wait, last.time, now))
}

spec fn has_passed(duration: Duration, since: MonotonicTime, now: MonotonicTime) -> Bool {
  duration <= 0s or since + duration <= now
}

// The write before some call that wrote to the same endpoint, and the time of that call.
pub data Interval { last: LastWrite, end: MonotonicTime }

pub data Pacing { device: Endpoint, intervals: List<Interval>, last: LastWrite? }

// Except by a refresh, no endpoint is written to sooner than its pace allows. This links an
// endpoint, and lists the intervals between its writes through any run of calls.
pub fn run_at_pace(edit binding: Binding<Int, Int>, link: Link<Int, Int>, events: [Event]) -> Pacing
    fails CantShow {
  claim if succeeds {
    every interval in result.intervals { pace_allows(link, interval.last, interval.end) }
  }

  // Nor does a queued update have to wait any longer than that for its poll.
  claim if succeeds and binding.is_queued(result.device) {
    binding.next_poll() is some(due) and every now: MonotonicTime {
      due <= now or (result.last is some(last) and not pace_allows(link, last, now))
    }
  }

  device = binding.link(link)
  var intervals = List<Interval>(), last: LastWrite? = none
  for event in events {
    invariant identical(binding.link_of(device), some(link))
    invariant every interval in intervals { pace_allows(link, interval.last, interval.end) }
    invariant paces_from(binding, device, last)

    response = handle(edit binding, event)
    if edit last is some(known) and response.echo(event.call) == (device, known.number) {
      known.is_answered = true
    }

    write = response.writes.first_where(each => each.to == device) else continue
    if last is some(known) and event.call is not :refresh(_) {
      intervals.push(Interval { last: known, end: event.time })
    }

    last = LastWrite { number: write.number, time: event.time, is_answered: link.echoes is :silent }
  }

  Pacing { device, intervals, last }
}

// Whether the binding runs an endpoint's pace from this write.
spec fn paces_from(binding: Binding<Int, Int>, endpoint: Endpoint, last: LastWrite?) -> Bool {
  mirror = binding.mirror_of(endpoint) else return false
  write = last else return mirror.pace.last_write is none
  mirror.pace.last_write == write.time
    and mirror.outbox.sent == write.number
    and mirror.is_answered() == write.is_answered
}

// Returns the endpoint and the number of the write whose echo a call reported.
fn Response.echo(self, call: Call) -> (Endpoint, Int)? {
  some(:echo(number)) = @verdict else return none
  (try call.reporter(), number)
}

// A poll returns a write exactly when one is due, and any next one is due later. So a loop that
// sleeps until then never spins.
pub fn poll_at(edit binding: Binding<Int, Int>, now: MonotonicTime) -> List<Write<Int>> {
  claim (result.size > 0) == ((old binding).next_poll() is some(due) and due <= now)
  claim if binding.next_poll() is some(next) { now < next }

  // No update is stranded. It stays queued until it's returned.
  claim every endpoint: Endpoint {
    (old binding).is_queued(endpoint)
      == (binding.is_queued(endpoint) or any write in result { write.to == endpoint })
  }

  binding.poll(now)
}

// A resend goes by what `status` says, so that the program doesn't have to.
pub fn resend_at(edit binding: Binding<Int, Int>, now: MonotonicTime) -> List<Write<Int>> {
  // Nothing that's in step, awaiting its echo, only linked, held or queued is disturbed.
  claim every write in result {
    (old binding).status(write.to, now) is :unconfirmed | :out_of_step
      or ((old binding).status(write.to, now) is :invalid
        and (old binding).garbled_report(write.to) is not none)
  }

  // No device is left at the wrong level, unless focus or its pace forbids a write.
  claim every endpoint: Endpoint {
    if (old binding).mirror_of(endpoint) is some(mirror)
        and (old binding).status(endpoint, now) is :unconfirmed | :out_of_step
        and not mirror.has_focus
        and mirror.is_ready(now) {
      any write in result { write.to == endpoint }
    }
  }

  binding.resend(now)
}

// Returns the endpoint that a call reports input or a reply from.
fn Call.reporter(self) -> Endpoint? {
  match self {
    :edited(endpoint, _) | :notified(endpoint, _) | :acknowledged(endpoint, _, _) => endpoint
    :link(_) | :set(_) | :focused(_) | :blurred(_) | :refresh(_) | :resend | :poll => none
  }
}

// Returns the report that a call passed on from an endpoint, if it was garbled.
fn garbled_from(endpoint: Endpoint, call: Call, response: Response, has_focus: Bool) -> Int? {
  if call is :acknowledged(from, _, report) {
    return if from == endpoint and response.is_garbled_reply { report } else { none }
  }

  :notified(from, report) = call else return none
  is_refused = response.verdict is some(:unreadable | :unshowable(_))
  if from == endpoint and is_refused and not has_focus { report } else { none }
}

// A garbled report doesn't count as input.
fn is_input_from(endpoint: Endpoint, call: Call, response: Response, has_focus: Bool) -> Bool {
  call.reporter() == endpoint
    and response.verdict is some(:changed | :unreadable | :unshowable(_))
    and garbled_from(endpoint, call, response, has_focus) is none
}

// Makes one call. Its claims are the steps from which the rules above follow.
fn handle(edit binding: Binding<Int, Int>, event: Event) -> Response {
  // A change gets one chance to write to each endpoint.
  claim event.call is :refresh(_) | :resend or binding.may_send(old binding, result.writes)
  claim if event.call is :resend { binding.may_resend(old binding, result.writes) }
  claim every endpoint: Endpoint, change: Int {
    if (old binding).is_spent(endpoint, change) { binding.is_spent(endpoint, change) }
  }

  // Focus is just what was reported.
  claim every endpoint: Endpoint {
    binding.has_focus(endpoint)
      == (event.call == :focused(endpoint)
        or ((old binding).has_focus(endpoint) and event.call != :blurred(endpoint)))
  }

  // Bad input is recorded, and then stays.
  claim if result.verdict is some(:unreadable | :unshowable(_)) {
    event.call is :edited(endpoint, input) | :notified(endpoint, input)
      and result.writes.is_empty()
      and if is_input_from(endpoint, event.call, result, binding.has_focus(endpoint)) {
        binding.bad_input(endpoint) == input and binding.garbled_report(endpoint) is none
      }
  }

  claim every endpoint: Endpoint {
    match garbled_from(endpoint, event.call, result, binding.has_focus(endpoint)) {
      some(report) => binding.garbled_report(endpoint) == report
      none => binding.adds_no_garbling(old binding, endpoint)
    }
  }

  claim every endpoint: Endpoint {
    is_input_from(endpoint, event.call, result, binding.has_focus(endpoint))
      or event.call == :refresh(endpoint)
      or (binding.change != old binding.change and not binding.has_focus(endpoint))
      or binding.spares_bad_input(old binding, endpoint, result.writes)
  }

  // No endpoint falls behind.
  claim every endpoint: Endpoint {
    is_linked = (old binding).link_of(endpoint) is not none
    if (old binding).is_up_to_date(endpoint)
        or (is_linked and binding.change != old binding.change) {
      binding.is_up_to_date(endpoint)
    }
  }

  // An endpoint's record only follows its writes and its input.
  claim every write in result.writes {
    is_recorded(binding, write.to, :written(write.form)) and binding.is_up_to_date(write.to)
  }

  claim if result.verdict == :changed {
    event.call is :edited(endpoint, input) | :notified(endpoint, input)
      and binding.recorded_form(endpoint) == input
      and binding.is_up_to_date(endpoint)
  }

  claim every endpoint: Endpoint {
    is_input_from(endpoint, event.call, result, binding.has_focus(endpoint))
      or (any write in result.writes { write.to == endpoint })
      or binding.keeps_record(old binding, endpoint)
      or binding.has_given_way(old binding, endpoint)
  }

  // A write is expected to echo until it's answered or times out.
  claim every write in result.writes { binding.awaits(write, event.time) }
  claim every endpoint: Endpoint {
    if (old binding).link_of(endpoint) is some(link) {
      identical(binding.link_of(endpoint), some(link))
    }
  }

  claim every write: Write<Int>, sent_at: MonotonicTime {
    if (old binding).awaits(write, sent_at) and binding.link_of(write.to) is some(link) {
      binding.awaits(write, sent_at)
        or sent_at + link.echo_timeout <= event.time
        or (event.call.reporter() == write.to
          and result.verdict is some(:echo(number))
          and answers(link.echoes, number, write.number))
    }
  }

  claim every endpoint: Endpoint {
    if (old binding).mirror_of(endpoint)?.outbox is some(before) and before.echoes is not :silent {
      binding.mirror_of(endpoint)?.outbox is some(outbox)
        and (outbox.newest_answered == before.newest_answered
          or result.echo(event.call) == (endpoint, outbox.newest_answered))
    }
  }

  // No other write is remembered.
  claim binding.only_adds(old binding, result.writes, event.time)

  // Only a refresh ignores the pace.
  claim binding.keeps_pace(
    old binding,
    result.writes,
    event.time,
    result.echo(event.call),
    is_refresh: event.call is :refresh(_),
  )

  now = event.time
  match event.call {
    :link(link) => {
      _ = binding.link(link) catch _ { return Response {} }
      Response {}
    }
    :set(value) => Response { writes: binding.set(value, now) catch _ { [] } }
    :edited(endpoint, input) => response_of(binding.edited(endpoint, input, now))
    :notified(endpoint, report) => response_of(binding.notified(endpoint, report, now))
    :acknowledged(endpoint, number, report) => {
      before = binding
      writes = binding.acknowledged(endpoint, number, report, now) catch _ { return Response {} }
      if before.is_garbled_reply(endpoint, number, report) {
        Response { writes, is_garbled_reply: true }
      } else {
        Response { writes, verdict: :echo(number) }
      }
    }
    :focused(endpoint) => {
      binding.focused(endpoint)
      Response {}
    }
    :blurred(endpoint) => Response { writes: binding.blurred(endpoint, now) }
    :refresh(endpoint) => Response { writes: binding.refresh(endpoint, now) }
    :resend => Response { writes: binding.resend(now) }
    :poll => Response { writes: binding.poll(now) }
  }
}

fn response_of(take outcome: Outcome<Int>) -> Response {
  Response { writes: outcome.writes, verdict: outcome.verdict }
}

// A proof about a stored function only covers the functions that some code stores. These ones look
// their answers up in any table, so that the claims cover conversions that round or fail anywhere.
pub fn link_by_tables(
  edit binding: Binding<Int, Int>,
  take forms: Map<Int, Int>,
  take values: Map<Int, Int>,
  take echo_pairs: Set<(Int, Int)>,
  echoes: Echoes,
  echo_timeout: Duration,
  gap: Duration,
  wait: Duration,
) -> Endpoint fails CantShow {
  binding.link(Link {
    to_form: look_up(_, forms),
    to_value: look_up(_, values),
    echoes,
    is_echo: is_listed(_, _, echo_pairs),
    echo_timeout,
    gap,
    wait,
  })
}

fn look_up(key: Int, results: Map<Int, Int>) -> Int? { results.get(key) }

fn is_listed(written: Int, report: Int, pairs: Set<(Int, Int)>) -> Bool {
  pairs.has((written, report))
}
