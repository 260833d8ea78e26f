// The writes to one endpoint that are still expected to echo back.

import ./ties { Ties }

// How an endpoint answers writes.
pub type Echoes =
  | silent     // It never reports them.
  | numbered   // It replies with the write's number.
  | in_order   // It reports them in the order they were sent, and may skip some.
  | any_order  // Its reports of them can overtake each other.

// A write that was returned for the endpoint, whether or not it has been answered since.
pub data SentWrite<Form: Equal + Copy + Owned> { number: Int, form: Form, deadline: MonotonicTime }

// A resend of a write that timed out. If that write was only late, they both echo.
type Resend<Form: Equal + Copy + Owned> {
  write: SentWrite<Form>,
  // The number of the last write that doesn't count as later. See `mark_repair`.
  last_repair: Int,
}

pub type Outbox<Form: Equal + Copy + Owned> {
  pub readonly echoes: Echoes,
  pub readonly is_echo: fn(Form, Form) -> Bool,
  timeout: Duration,
  // Writes are numbered from 1. These are the newest that was sent, and the newest that's known to
  // have been applied.
  pub readonly sent: Int = 0,
  pub readonly applied: Int = 0,
  // The newest write whose answer would be old news. That's `applied`, except after `hear_change`.
  pub readonly landed: Int = 0,
  // The newest write whose numbered reply wasn't old news.
  replied: Int = 0,
  expected: Deque<SentWrite<Form>> = Deque(),
  ties: Ties<Form> = Ties.new(),
  // One is enough, since it has timed out by the time that there's another.
  resend: Resend<Form>? = none,
  // The last two writes and any that hadn't timed out by the newest, even if they've been answered.
  // They're only for matching numbered replies to their writes.
  recent: Deque<SentWrite<Form>> = Deque(),
}
  claim 0 <= @applied <= @sent and every write in @expected { 1 <= write.number <= @sent }
  claim 0 <= @replied <= @landed <= @applied and (@echoes is :numbered or @landed == @applied)
  claim is_oldest_first(@expected.items())
  claim every position in 0..@recent.size {
    @recent[position].number == @sent - (@recent.size - 1 - position)
  }
  claim @echoes is :any_order or @ties.is_empty()
  claim @echoes is not :silent or @expected.is_empty()
  claim if @echoes is :in_order {
    every write in @expected { write.number > @applied }
  }
  claim if @resend is some(resend) {
    1 <= resend.write.number <= @sent and @echoes is :in_order | :any_order
  }

pub fn Outbox.new(
  echoes: Echoes,
  take is_echo: fn(Form, Form) -> Bool,
  timeout: Duration,
) -> Outbox<Form> {
  Outbox { echoes, is_echo, timeout }
}

pub fn Outbox.send(edit self, take form: Form, now: MonotonicTime) {
  claim @sent == old @sent + 1 and @keeps(old self, now, echoed: none)
  claim @only_adds(old self, old form, now) and identical(@newest_form(), some(old form))
  claim @echoes is :silent
    or @has(SentWrite { number: @sent, form: old form, deadline: now + @timeout })

  @sent += 1
  write = SentWrite { number: @sent, form, deadline: now + @timeout }
  if @echoes is :silent {
    @applied = @sent
    @landed = @sent
  } else {
    // Without this, the queue of an endpoint that has stopped answering would grow forever.
    while @expected.first() is some(oldest) and oldest.deadline <= now {
      decreases @expected.size

      @expected.pop_front()
    }

    @expected.push_back(write)
  }

  while @recent.size > 1 and @recent[0].deadline <= now {
    decreases @recent.size

    @recent.pop_front()
  }

  @recent.push_back(write)
}

// Records that the newest write is a resend of one that timed out.
pub fn Outbox.mark_resend(edit self) {
  if @echoes is :in_order | :any_order and @expected.last() is some(write) {
    @resend = Resend { write, last_repair: write.number }
  }
}

// Records that only a garbled report caused the newest write. If that repeats a resend, its echo
// mustn't count as a later write's, or the garbled report would turn the resend's into a change.
pub fn Outbox.mark_repair(edit self) {
  if edit @resend is some(resend) and resend.last_repair == @sent - 1 { resend.last_repair = @sent }
}

// Whether a write that's later than the resend has echoed.
pub fn Outbox.is_past_resend(self) -> Bool {
  @resend is some(resend) and @applied > resend.last_repair
}

// Whether a numbered reply passes the link's test for its write. If that has been forgotten, the
// newest stands in for it, but only where the reply is too late to be taken for a reading.
pub fn Outbox.is_echo_of(self, number: Int, report: Form) -> Bool {
  require 1 <= number <= @sent

  if @recent_write(number) is some(write) { return @is_echo(write.form, report) }
  number <= @landed and @recent.last() is some(newest) and @is_echo(newest.form, report)
}

// Returns the write with this number, unless it has been forgotten.
pub fn Outbox.recent_write(self, number: Int) -> read SentWrite<Form>? {
  require 1 <= number <= @sent
  claim if result is some(write) { write.number == number and @remembers(write) }

  @recent.get(@recent.size - 1 - (@sent - number))
}

// Returns the number of the write that a report is the echo of. `is_repeat` says that the
// endpoint's last report was the same. `is_newest_current` says that it hasn't changed since the
// newest write.
pub fn Outbox.recognize(
  self,
  report: Form,
  now: MonotonicTime,
  is_repeat: Bool,
  is_newest_current: Bool,
) -> Int? {
  claim if result is some(number) { number <= @sent and @is_oldest_match(number, report, now) }
  claim if result is not none { @remembers_match(report, now) }
  claim if @expects(report, now) and not is_repeat { result is not none }

  if @echoes is :numbered { return none }
  tied = @ties.answerable(@expected, report, now, @is_echo)
  for write in @expected {
    if @is_too_late(write, now, is_newest_current) { continue }
    if @is_echo(write.form, report) or tied.has(write.number) { return write.number }

    // A repeat is likelier to be a status report than an echo that skipped some writes. Taking it
    // for one would drop those writes, and their echoes would then begin changes.
    if is_repeat and @echoes is :in_order { break }
  }

  none
}

// Returns the number of a write that accounts for a report which would otherwise begin a change. On
// a numbered link, that's one whose reply may have been lost. On others it's the resend.
pub fn Outbox.account_for(self, report: Form, now: MonotonicTime, is_newest_current: Bool) -> Int? {
  claim if result is some(number) {
    number <= @sent and @is_accounted_to(number, report, now) and @remembers_match(report, now)
  }

  claim if @accounts_for(report, now) { result is not none }

  if @echoes is not :numbered {
    write = (try @resend).write
    if write.deadline <= now or (@echoes is :in_order and @is_past_resend()) { return none }
    return if @is_echo(write.form, report) { write.number } else { none }
  }

  for write in @expected {
    if write.number <= @applied or @is_too_late(write, now, is_newest_current) { continue }
    if @is_echo(write.form, report) { return write.number }
  }

  none
}

// The newest write doesn't time out, since a report that matches it is in step anyway.
fn Outbox.is_too_late(
  self,
  write: SentWrite<Form>,
  now: MonotonicTime,
  is_newest_current: Bool,
) -> Bool {
  write.deadline <= now and not (write.number == @sent and is_newest_current)
}

// Returns the number of the newest unanswered write that a report matches, not counting ties.
pub fn Outbox.newest_match(self, report: Form, now: MonotonicTime) -> Int? {
  claim if result is some(number) { number <= @sent }
  claim if @matches_newer(report, now) { result is some(number) and number > @applied }

  for position in reverse 0..@expected.size {
    write = @expected[position]
    if write.deadline <= now and write.number != @sent { continue }
    if @is_echo(write.form, report) { return write.number }
  }

  none
}

// Ties together all the writes that a report could answer.
pub fn Outbox.tie_candidates(edit self, report: Form, now: MonotonicTime) {
  require @echoes is :any_order
  claim identical(self, Outbox { ..old self, ties: @ties }) and @adds_nothing(old self)

  tied = @ties.answerable(@expected, report, now, @is_echo)
  candidates = @expected.filter(write => {
    now < write.deadline and (@is_echo(write.form, report) or tied.has(write.number))
  })

  @ties.join(candidates.into_list(), now)
}

// Records a write's echo.
pub fn Outbox.settle(edit self, number: Int) {
  require number <= @sent
  claim @keeps(old self, MonotonicTime.distant_past(), echoed: number) and @adds_nothing(old self)
  claim every write in @expected {
    (old self).has(write) and not answers(@echoes, number, write.number)
  }

  @applied = max(@applied, number)
  @landed = max(@landed, number)
  if @echoes is :in_order {
    while @expected.first() is some(oldest) and oldest.number <= number {
      decreases @expected.size

      @expected.pop_front()
    }
  } else if @position_of(number) is some(position) {
    @expected.remove(position)
  }
}

// Records that the answer to a write, which has been settled, was its numbered reply.
pub fn Outbox.mark_replied(edit self, number: Int) {
  proved require number <= @landed

  @replied = max(@replied, number)
}

// Records that a change has begun at the endpoint.
pub fn Outbox.hear_change(edit self) {
  @resend = none

  // A notification may have answered a write that was still on its way, and then only its numbered
  // reply can show that it landed on this change.
  if @echoes is :numbered { @landed = @replied }
}

fn Outbox.position_of(self, number: Int) -> Int? {
  claim match result {
    some(position) => 0 <= position < @expected.size and @expected[position].number == number
    none => every write in @expected { write.number != number }
  }

  for position, write in @expected {
    if write.number == number { return position }
  }

  none
}

// Returns the numbers of the writes that have neither echoed nor timed out.
pub fn Outbox.awaited(self, now: MonotonicTime) -> List<Int> {
  @expected.filter_map(write => if now < write.deadline { write.number } else { none })
}

// Whether the newest write has timed out with no echo.
pub fn Outbox.is_overdue(self, now: MonotonicTime) -> Bool {
  @applied < @sent and @expected.last() is some(newest) and newest.deadline <= now
}

// Whether the newest write has neither echoed nor timed out.
pub fn Outbox.is_waiting(self, now: MonotonicTime) -> Bool {
  @applied < @sent and not @is_overdue(now)
}

spec fn is_oldest_first<Form: Equal + Copy + Owned>(writes: [SentWrite<Form>]) -> Bool {
  every i in 0..writes.size {
    every j in 0..i { writes[j].number < writes[i].number }
  }
}

// Whether a report passes the link's test for a write that's still expected to echo.
pub spec fn Outbox.expects(self, report: Form, now: MonotonicTime) -> Bool {
  @echoes is not :numbered
    and any write in @expected { now < write.deadline and @is_echo(write.form, report) }
}

// Whether a report passes the link's test for the write with this number or one that's tied to it,
// and for no older one that's still expected. Only the newest write may have timed out.
pub spec fn Outbox.is_oldest_match(self, number: Int, report: Form, now: MonotonicTime) -> Bool {
  @echoes is not :numbered
    and (any write in @expected {
      write.number == number
        and (@is_echo(write.form, report)
          or (@echoes is :any_order and @ties.can_answer(number, report, now, @is_echo)))
        and (now < write.deadline or number == @sent)
    })
    and every write in @expected {
      write.number >= number or write.deadline <= now or not @is_echo(write.form, report)
    }
}

// Whether a report passes the link's test for an expected write that's newer than any answered.
pub spec fn Outbox.matches_newer(self, report: Form, now: MonotonicTime) -> Bool {
  any write in @expected {
    write.number > @applied and now < write.deadline and @is_echo(write.form, report)
  }
}

// Whether a report passes the link's test for a resend that may still echo again.
spec fn Outbox.matches_resend(self, report: Form, now: MonotonicTime) -> Bool {
  resend = @resend else return false
  now < resend.write.deadline
    and @is_echo(resend.write.form, report)
    and (@echoes is :any_order or @applied <= resend.last_repair)
}

// Whether a report may be due to a write whose numbered reply was lost, or to a resend.
pub spec fn Outbox.accounts_for(self, report: Form, now: MonotonicTime) -> Bool {
  (@echoes is :numbered and @matches_newer(report, now)) or @matches_resend(report, now)
}

// Whether this is the number of that resend, or of the oldest such write. Only the newest write may
// have timed out.
pub spec fn Outbox.is_accounted_to(self, number: Int, report: Form, now: MonotonicTime) -> Bool {
  if @echoes is not :numbered {
    return @matches_resend(report, now)
      and @resend is some(resend)
      and resend.write.number == number
  }

  number > @applied
    and (any write in @expected {
      write.number == number
        and @is_echo(write.form, report)
        and (now < write.deadline or number == @sent)
    })
    and every write in @expected {
      not @applied < write.number < number
        or write.deadline <= now
        or not @is_echo(write.form, report)
    }
}

pub spec fn Outbox.newest_form(self) -> Form? { (try @recent.last()).form }

pub spec fn Outbox.has(self, write: SentWrite<Form>) -> Bool {
  any each in @expected { identical(each, write) }
}

// Whether a write is expected, tied, the resend or recent. No other can make a notification an
// echo, or be confirmed by an "OK".
pub spec fn Outbox.remembers(self, write: SentWrite<Form>) -> Bool {
  @has(write)
    or @ties.has(write)
    or (@resend is some(resend) and identical(resend.write, write))
    or any each in @recent { identical(each, write) }
}

// Whether a report passes the link's test for a write that's remembered, and that's the newest or
// hasn't timed out.
pub spec fn Outbox.remembers_match(self, report: Form, now: MonotonicTime) -> Bool {
  @ties.has_match(report, now, @is_echo) or @matches_resend(report, now) or any write in @expected {
    @is_echo(write.form, report) and (now < write.deadline or write.number == @sent)
  }
}

// Whether it has sent nothing since the state `before`, and remembers nothing new.
pub spec fn Outbox.adds_nothing(self, before: Outbox<Form>) -> Bool {
  @sent == before.sent
    and every write: SentWrite<Form> { not @remembers(write) or before.remembers(write) }
}

// Whether it has sent this one form since the state `before`, and remembers nothing else that's
// new.
pub spec fn Outbox.only_adds(self, before: Outbox<Form>, form: Form, now: MonotonicTime) -> Bool {
  @sent == before.sent + 1 and every write: SentWrite<Form> {
    not @remembers(write)
      or before.remembers(write)
      or identical(write, SentWrite { number: @sent, form, deadline: now + @timeout })
  }
}

// Whether every write that was expected in the state `before` still is, unless it has timed out or
// the echo of the write numbered `echoed` answered it. No other counts as newly applied.
pub spec fn Outbox.keeps(self, before: Outbox<Form>, now: MonotonicTime, echoed: Int?) -> Bool {
  (@echoes is :silent or @applied == before.applied or echoed == @applied)
    and every write in before.expected {
      @has(write)
        or write.deadline <= now
        or (echoed is some(number) and answers(before.echoes, number, write.number))
    }
}

// Whether the echo of one write shows that no echo of another is still to come.
pub spec fn answers(echoes: Echoes, echoed: Int, other: Int) -> Bool {
  other == echoed or (echoes is :in_order and other < echoed)
}

pub spec fn Outbox.has_settings_of(self, other: Outbox<Form>) -> Bool {
  @echoes == other.echoes and identical(@is_echo, other.is_echo) and @timeout == other.timeout
}
