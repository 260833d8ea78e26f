// Checks all that a binding says about one endpoint against a slow model of README.md and NOTES.md,
// which keeps every write. Unlike the world's, these reports needn't come from any real device.
import bindings { Binding, Echoes, Endpoint, Link, Outcome, Status, UnknownWrite, Verdict, Write }
import ./helpers { steps_of }

type Value = Int where 0 <= it <= 7

// Forms 0 to 3 stand for the even values. 4 is another way to write 2, 5 can be read but not shown,
// and 6 can't be read. Nor can 7, but it passes the echo test for an odd form.
type Form = Int where 0 <= it <= 7

const values_of_forms = [0, 2, 4, 6, 2, 99]
const echo_timeout = 2s

fn to_form(value: Int) -> Int? {
  if value <= 7 { value / 2 } else { none }
}

fn to_value(form: Int) -> Int? { values_of_forms.get(form) }

fn is_echo(written: Int, report: Int) -> Bool {
  report == written or report == written / 2 * 2 or (report == 7 and written % 2 == 1)
}

type Step =
  | set(Value)
  | input(Form)
  | notify(Form)
  | reply(WritesAgo, Form)
  | focus
  | blur
  | refresh
  | resend
  | poll
  | wait

type WritesAgo = Int where -1 <= it <= 3

// Writes have the same `tie` once a report could have been the echo of either.
type Sent {
  form: Int,
  time: MonotonicTime,
  deadline: MonotonicTime,
  is_answered: Bool,
  tie: Int,
  // Whether it would have been sent if there had been no garbled reports.
  is_needed: Bool,
  // Whether it resent a write that timed out, and no change has begun at the endpoint since.
  may_echo_again: Bool = false,
}

// What the endpoint was last given.
type Latest = in_doubt | write | refused_write | input(Int) | bad_input

type Model {
  endpoint: Endpoint,
  echoes: Echoes,
  gap: Duration,
  wait: Duration,
  time: MonotonicTime,
  value: Int = 0,
  has_focus: Bool = false,
  latest: Latest = :in_doubt,
  // Whether its input began the current change, and no write has crossed with that.
  is_source: Bool = false,
  is_change_written: Bool = false,
  // Whether the current change began from its old reading.
  is_from_old_reading: Bool = false,
  // This leaves out garbled reports.
  last_seen: Int? = none,
  // If that came as an "OK", the number of the write that it replied to.
  ok_to: Int? = none,
  last_typo: Int? = none,
  // Its last report, if that was garbled, and how many writes had been sent by then.
  garbled: (Int, Int)? = none,
  // Write number n is at index n - 1.
  sent: List<Sent> = [],
  newest_applied: Int = 0,
  newest_replied: Int = 0,
  // An answer to a write that's no newer than this shows nothing.
  old_news: Int = 0,
  is_queued: Bool = false,
  // Whether the pace has put off a write that only a garbled report called for.
  owes_repair: Bool = false,
}

fn Model.is_waiting(self) -> Bool { @latest is :write and @newest_applied < @sent.size }

fn Model.is_unconfirmed(self) -> Bool { @is_waiting() and @sent[@sent.size - 1].deadline <= @time }

fn Model.has_missed_write(self) -> Bool { @is_unconfirmed() and @sent[@sent.size - 1].is_needed }

fn Model.is_garbled(self) -> Bool { @garbled is some((_, writes)) and writes == @sent.size }

fn Model.shown(self) -> Int? {
  if @garbled is some((report, _)) { report } else { @last_seen }
}

fn Model.see(edit self, form: Int, ok_to: Int? = none) {
  @last_seen = form
  @ok_to = ok_to
}

fn Model.needs_value(self) -> Bool {
  not @is_change_written and match @latest {
    :in_doubt | :refused_write => true
    :write => @sent[@sent.size - 1].form != to_form(@value) or @is_unconfirmed()
    :input(form) => not @is_source and form != to_form(@value)
    :bad_input => false
  }
}

fn Model.status(self) -> Status {
  if @is_garbled() { return :invalid }
  if @has_focus and (@needs_value() or @owes_repair) { return :held }
  if @is_queued { return :queued }
  if @latest is :in_doubt { return :unwritten }
  if @latest is :bad_input { return :invalid }
  if @latest is :refused_write { return :out_of_step }
  if @is_unconfirmed() { return :unconfirmed }
  if @is_waiting() { :awaiting_echo } else { :in_step }
}

fn Model.awaited(self) -> List<Int> {
  var numbers = List<Int>()
  for index, write in @sent {
    if not write.is_answered and @time < write.deadline { numbers.push(index + 1) }
  }

  numbers
}

fn Model.pace_allows(self, time: MonotonicTime) -> Bool {
  last = @sent.last() else return true
  last.time + @gap <= time
    and (last.is_answered or last.deadline <= time or last.time + @wait <= time)
}

// Every duration here is a whole number of seconds.
fn Model.next_poll(self) -> MonotonicTime? {
  if not @is_queued { return none }
  var time = @sent[@sent.size - 1].time
  while not @pace_allows(time) { time += 1s }
  time
}

fn Model.drop_update(edit self) {
  @is_queued = false
  @owes_repair = false
}

fn Model.write(edit self, is_needed: Bool) {
  @drop_update()
  form = @value / 2
  deadline = @time + echo_timeout
  @sent.push(Sent {
    form,
    time: @time,
    deadline,
    is_answered: @echoes is :silent,
    tie: @sent.size,
    is_needed,
  })

  @latest = :write
  @is_change_written = true
  if @echoes is :silent {
    @newest_applied = @sent.size
    @old_news = @sent.size
    @see(form)
    @garbled = none
  }
}

fn Model.catch_up(edit self) {
  @is_queued = (@needs_value() or @owes_repair) and not @has_focus
  if not @is_queued or not @pace_allows(@time) { return }
  is_resend = @latest is :write and @sent[@sent.size - 1].form == to_form(@value)
  @write(is_needed: @needs_value() and (not is_resend or @has_missed_write()))
}

fn Model.resend(edit self) {
  last = @sent.last() else return
  has_missed_value =
    last.form == to_form(@value) and (@is_unconfirmed() or @latest is :refused_write)
  if not has_missed_value or @has_focus or @is_queued or not @pace_allows(@time) { return }
  was_change_written = @is_change_written
  has_timed_out = @is_unconfirmed()
  @write(is_needed: last.is_needed)
  @sent[@sent.size - 1].may_echo_again = has_timed_out and @echoes is not :numbered
  @is_change_written = was_change_written
}

fn Model.set(edit self, value: Int) {
  @value = value
  @is_source = false
  @is_change_written = false
  @is_from_old_reading = false
  if @latest is :bad_input and not @has_focus { @latest = :in_doubt }
  is_on_its_way = @newest_applied < @sent.size and @awaited().has(@sent.size)
  @owes_repair = @is_garbled() and not @has_focus and not is_on_its_way and not @needs_value()
  @catch_up()
}

fn Model.refusal(self, form: Int) -> Verdict? {
  value = to_value(form) else return :unreadable
  if to_form(value) is none { :unshowable(@endpoint) } else { none }
}

fn Model.input(edit self, form: Int, is_old_reading: Bool = false) -> Verdict {
  @see(form)
  @garbled = none
  @latest = :bad_input
  @drop_update()
  if @refusal(form) is some(verdict) {
    @last_typo = form
    return verdict
  }

  @value = values_of_forms[form]
  @latest = :input(form)
  @is_source = true
  @is_change_written = false
  @is_from_old_reading = is_old_reading
  for edit write in @sent { write.may_echo_again = false }
  if @echoes is :numbered { @old_news = @newest_replied }
  :changed
}

fn Model.can_answer(self, write: Sent, report: Int) -> Bool {
  is_echo(write.form, report) or @sent.any(other => {
    other.tie == write.tie and @time < other.deadline and is_echo(other.form, report)
  })
}

fn Model.notify(edit self, report: Int) -> Verdict {
  if @ok_to is some(number)
      and @refusal(report) is none
      and is_echo(@sent[number - 1].form, report) {
    @see(report)
  }

  is_garbled_again = not @has_focus and @garbled is some((garbled, _)) and garbled == report
  is_typed_again = @has_focus and @last_typo == report and @latest is not :bad_input
  is_repeat = (is_garbled_again and (@is_garbled() or not @is_unconfirmed()))
    or (@last_seen == report
      and not is_typed_again
      and (@is_from_old_reading or @is_queued or not @has_missed_write()))

  var candidates = @awaited()
  if @latest is :write and not @sent[@sent.size - 1].is_answered {
    candidates.push_unique(@sent.size)
  }

  would_change = not is_repeat and @refusal(report) is none
  if @echoes is :numbered {
    candidates.retain(each => would_change and each > @newest_applied)
  }

  if @echoes is :in_order and is_repeat { candidates.truncate(1) }
  candidates.retain(each => @can_answer(@sent[each - 1], report))
  if candidates.first() is some(number) {
    if @echoes is :any_order {
      ties = candidates.map(each => @sent[each - 1].tie)
      for edit write in @sent {
        if ties.has(write.tie) { write.tie = ties[0] }
      }
    }

    matches = candidates.filter(each => is_echo(@sent[each - 1].form, report))
    if matches.any(each => each > @newest_applied) {
      if @latest is not :bad_input { @see(report) }
      @cross(report)
    }

    if matches.is_empty() {
      @echo(number, @last_seen else report, @ok_to)
    } else {
      @echo(number, report)
    }

    return :echo(number)
  }

  if would_change and @echo_again(report) is some(number) { return :echo(number) }
  if is_repeat {
    if not is_garbled_again { @garbled = none }
    return :repeat
  }

  if not @has_focus and @refusal(report) is some(verdict) {
    @garbled = (report, @sent.size)
    return verdict
  }

  @input(report, is_old_reading: @last_seen == report)
}

fn Model.echo_again(edit self, report: Int) -> Int? {
  index = try @sent.find_where(write => {
    write.may_echo_again and @time < write.deadline and is_echo(write.form, report)
  })

  has_later_echoed = @sent[index + 1..@newest_applied].any(write => write.is_needed)
  if has_later_echoed and @echoes is :in_order { return none }
  if not has_later_echoed and @latest is not :bad_input { @see(report) }
  @echo(index + 1, report)
  index + 1
}

fn Model.passes_echo_test(self, number: Int, report: Int) -> Bool {
  write = @sent[number - 1]
  newest = @sent[@sent.size - 1]
  is_forgotten = number <= @sent.size - 2 and write.deadline <= newest.time
  if not is_forgotten { return is_echo(write.form, report) }
  number <= @old_news and is_echo(newest.form, report)
}

fn Model.reply(edit self, number: Int, report: Int) {
  if @refusal(report) is not none and not @passes_echo_test(number, report) {
    @garbled = (report, @sent.size)
    return
  }

  if @is_waiting() and number == @sent.size and not is_echo(@sent[number - 1].form, report) {
    @latest = :refused_write
    if @sent[number - 1].form == to_form(@value) { @is_change_written = true }
  }

  if number > @old_news { @newest_replied = number }
  @echo(number, report, ok_to: if @refusal(report) is none { none } else { number })
}

fn Model.echo(edit self, number: Int, report: Int, ok_to: Int? = none) {
  @garbled = none
  first_answered = if @echoes is :in_order { 1 } else { number }
  for answered in first_answered..=number { @sent[answered - 1].is_answered = true }

  @newest_applied = max(@newest_applied, number)
  if number > @old_news {
    @old_news = number
    if @latest is not :bad_input { @see(report, ok_to) }
    @cross(report)
  }

  @catch_up()
}

fn Model.cross(edit self, report: Int) {
  :input(form) = @latest else return
  @is_source = false
  if form != report { @latest = :in_doubt }
}

// Takes a step in both, and returns the number and form of each write that the binding made.
fn take_step(edit binding: Binding<Int, Int>, edit model: Model, step: Step) -> List<(Int, Int)> {
  endpoint = model.endpoint
  now = model.time
  writes = match step {
    :set(value) => {
      model.set(value)
      binding.set(value, now)
    }
    :input(form) => writes_of(binding.edited(endpoint, form, now), expected: model.input(form))
    :notify(form) => writes_of(binding.notified(endpoint, form, now), expected: model.notify(form))
    :reply(writes_ago, form) => {
      number = model.sent.size - writes_ago
      if not 1 <= number <= model.sent.size {
        expect binding.acknowledged(endpoint, number, form, now) fails UnknownWrite(refusal)
          and refusal == UnknownWrite { endpoint, number }
        return []
      }

      model.reply(number, form)
      binding.acknowledged(endpoint, number, form, now)
    }
    :focus => {
      model.has_focus = true
      model.is_queued = false
      binding.focused(endpoint)
      return []
    }
    :blur => {
      model.has_focus = false
      model.catch_up()
      binding.blurred(endpoint, now)
    }
    :refresh => {
      model.write(is_needed: true)
      binding.refresh(endpoint, now)
    }
    :resend => {
      model.resend()
      binding.resend(now)
    }
    :poll => {
      if model.is_queued { model.catch_up() }
      binding.poll(now)
    }
    :wait => {
      model.time += 1s
      return []
    }
  }

  writes.map(write => (write.number, write.form))
}

fn writes_of(take outcome: Outcome<Int>, expected: Verdict) -> List<Write<Int>> {
  expect outcome.verdict == expected
  outcome.writes
}

fn expect_agreement(echoes: Echoes, gap: Duration, wait: Duration, rounds: [[Step; 8]]) {
  var binding = Binding<Int, Int>.new(0)
  endpoint = binding.link(Link { to_form, to_value, echoes, is_echo, echo_timeout, gap, wait })
  var model = Model { endpoint, echoes, gap, wait, time: Clock.monotonic() }
  var writes = List<(Int, Int)>()
  for step in steps_of(rounds) {
    writes.append(take_step(edit binding, edit model, step))
    expect writes == List.filled_by(model.sent.size, index => (index + 1, model.sent[index].form))
    expect binding.value == model.value
    expect binding.status(endpoint, model.time) == model.status()
    expect binding.last_seen(endpoint) == model.shown()
    expect binding.awaited_echoes(endpoint, model.time) == model.awaited()
    expect binding.next_poll() == model.next_poll()
  }
}

test "a binding agrees with the model after every call" (rounds: List<[Step; 8]>) {
  expect_agreement(each(Echoes.all), gap: 0s, wait: 0s, rounds: rounds)
}

// These fall on both sides of zero, and of the timeout.
type Seconds = Int where -1 <= it <= 4

test "a binding with any pace agrees with the model after every call" (
  gap: Seconds,
  wait: Seconds,
  rounds: List<[Step; 8]>,
) {
  expect_agreement(each(Echoes.all), gap * 1s, wait * 1s, rounds)
}
