// The writes that one endpoint has been sent, and which of them a report or a reply answers.

import ./ties { Ties }

// How an endpoint answers writes.
pub type Echoes =
  | silent     // It never reports them.
  | numbered   // It replies with the write's number.
  | in_order   // It reports them in the order they were sent, and may skip some.
  | any_order  // Its reports of them can overtake each other.

// A write that was returned for the endpoint, whether or not it has been answered since.
pub data SentWrite<Form: Equal + Copy + Owned> { number: Int, form: Form, deadline: MonotonicTime }

// Why a write is sent, so far as that bears on which echoes to allow for.
pub type Purpose =
  | retry   // It resends a write that timed out.
  | repair  // Only a garbled report caused it.
  | ordinary

// How a write was answered. A numbered reply names its write, but a notification is only matched to
// one, so it may really be a status report or a turn of the knob.
pub type Answer = notification | reply

// A retry. The write before it may only have been late, and then they both echo.
type Retry<Form: Equal + Copy + Owned> {
  write: SentWrite<Form>,
  // The number of the last repair that came straight after it, or else its own. Their echoes
  // mustn't count as a later write's, or a garbled report would turn the second echo into a change.
  last_repair: Int,
}

pub type Outbox<Form: Equal + Copy + Owned> {
  pub readonly echoes: Echoes,
  pub readonly is_echo: fn(Form, Form) -> Bool,
  timeout: Duration,
  // How many writes have been sent, which is also the newest one's number.
  pub readonly sent: Int = 0,
  // How far has the endpoint got? This is the newest write that has been answered in either way.
  // The pace and the timeout go by it.
  pub readonly newest_answered: Int = 0,
  // Does an answer say anything about what the endpoint shows now? Not if it's to this write or an
  // older one. This is `newest_answered`, except after `hear_change` on a numbered link.
  pub readonly old_news: Int = 0,
  // How far has it got for certain? This is the newest write whose numbered reply wasn't old news.
  // It's only kept for `hear_change`.
  newest_replied: Int = 0,
  // Which writes may a notification be the echo of? These are oldest first. One that has timed out
  // stays until the next is sent.
  unanswered: Deque<SentWrite<Form>> = Deque(),
  // Which others may that echo answer, if echoes can overtake each other?
  ties: Ties<Form> = Ties.new(),
  // Which write may echo again once it has been answered? One is enough, since it has timed out by
  // the time that there's another.
  may_echo_twice: Retry<Form>? = none,
  // Which write does a numbered reply name? These are the last two, and any that hadn't timed out
  // when the newest was sent, whether or not they've been answered.
  by_number: Deque<SentWrite<Form>> = Deque(),
}
  claim 0 <= @newest_answered <= @sent and every write in @unanswered { 1 <= write.number <= @sent }
  claim 0 <= @newest_replied <= @old_news <= @newest_answered
    and (@echoes is :numbered or @old_news == @newest_answered)
  claim is_oldest_first(@unanswered.items())
  claim every position in 0..@by_number.size {
    @by_number[position].number == @sent - (@by_number.size - 1 - position)
  }
  claim @echoes is :any_order or @ties.is_empty()
  claim @echoes is not :silent or @unanswered.is_empty()
  claim if @echoes is :in_order {
    every write in @unanswered { write.number > @newest_answered }
  }
  claim if @may_echo_twice is some(retry) {
    1 <= retry.write.number <= @sent and @echoes is :in_order | :any_order
  }

pub fn Outbox.new(
  echoes: Echoes,
  take is_echo: fn(Form, Form) -> Bool,
  timeout: Duration,
) -> Outbox<Form> {
  Outbox { echoes, is_echo, timeout }
}

pub fn Outbox.send(edit self, take form: Form, now: MonotonicTime, purpose: Purpose) {
  claim @sent == old @sent + 1 and @keeps(old self, now, echoed: none)
  claim @only_adds(old self, old form, now) and identical(@newest_form(), some(old form))
  claim @echoes is :silent
    or @has(SentWrite { number: @sent, form: old form, deadline: now + @timeout })

  @sent += 1
  write = SentWrite { number: @sent, form, deadline: now + @timeout }
  if @echoes is :silent {
    @newest_answered = @sent
    @old_news = @sent
  } else {
    // Without this, the queue of an endpoint that has stopped answering would grow forever.
    while @unanswered.first() is some(oldest) and oldest.deadline <= now {
      decreases @unanswered.size

      @unanswered.pop_front()
    }

    @unanswered.push_back(write)
  }

  match purpose {
    :retry => if @echoes is :in_order | :any_order {
      @may_echo_twice = Retry { write, last_repair: @sent }
    }
    :repair => if edit @may_echo_twice is some(retry) and retry.last_repair == @sent - 1 {
      retry.last_repair = @sent
    }
    :ordinary => {}
  }

  while @by_number.size > 1 and @by_number[0].deadline <= now {
    decreases @by_number.size

    @by_number.pop_front()
  }

  @by_number.push_back(write)
}

// Whether a write that's later than the retry has echoed.
pub fn Outbox.is_past_retry(self) -> Bool {
  @may_echo_twice is some(retry) and @newest_answered > retry.last_repair
}

// Whether a numbered reply passes the link's test for its write. If that has been forgotten, the
// newest stands in for it, but only where the reply is too late to be taken for a reading.
pub fn Outbox.is_echo_of(self, number: Int, report: Form) -> Bool {
  require 1 <= number <= @sent

  if @write_numbered(number) is some(write) { return @is_echo(write.form, report) }
  number <= @old_news and @by_number.last() is some(newest) and @is_echo(newest.form, report)
}

// Returns the write with this number, unless it has been forgotten.
pub fn Outbox.write_numbered(self, number: Int) -> read SentWrite<Form>? {
  require 1 <= number <= @sent
  claim if result is some(write) { write.number == number and @remembers(write) }

  @by_number.get(@by_number.size - 1 - (@sent - number))
}

// Returns the number of the oldest unanswered write that a report can answer. `is_repeat` says that
// the endpoint's last report was the same. `is_newest_current` says that it hasn't changed since
// the newest write.
pub fn Outbox.find_expected_echo(
  self,
  report: Form,
  now: MonotonicTime,
  is_repeat: Bool,
  is_newest_current: Bool,
) -> Int? {
  claim if result is some(number) { number <= @sent and @is_oldest_match(number, report, now) }
  claim if result is not none { @remembers_match(report, now) }
  claim if @expects(report, now) and not is_repeat { result is not none }

  if @echoes is :numbered or @unanswered.is_empty() { return none }
  tied = @ties.answerable(@unanswered, report, now, @is_echo)
  for write in @unanswered {
    if @is_too_late(write, now, is_newest_current) { continue }
    if @is_echo(write.form, report) or tied.has(write.number) { return write.number }

    // A repeat is likelier to be a status report than an echo that skipped some writes. Taking it
    // for one would drop those writes, and their echoes would then begin changes.
    if is_repeat and @echoes is :in_order { break }
  }

  none
}

// On a numbered link, returns the number of the oldest write that a report matches, of those that
// are newer than any answered.
pub fn Outbox.find_lost_reply(
  self,
  report: Form,
  now: MonotonicTime,
  is_newest_current: Bool,
) -> Int? {
  claim if result is some(number) {
    number <= @sent and @is_lost_reply_to(number, report, now) and @remembers_match(report, now)
  }

  claim if @may_be_lost_reply(report, now) { result is not none }

  if @echoes is not :numbered { return none }
  for write in @unanswered {
    if write.number <= @newest_answered or @is_too_late(write, now, is_newest_current) { continue }
    if @is_echo(write.form, report) { return write.number }
  }

  none
}

// Returns the number of the retry, if a report matches it and it may still echo again.
pub fn Outbox.find_second_echo(self, report: Form, now: MonotonicTime) -> Int? {
  claim if result is some(number) {
    number <= @sent and @is_second_echo_of(number, report, now) and @remembers_match(report, now)
  }

  claim if @matches_retry(report, now) { result is not none }

  write = (try @may_echo_twice).write
  if write.deadline <= now or (@echoes is :in_order and @is_past_retry()) { return none }
  if @is_echo(write.form, report) { write.number } else { none }
}

// The newest write doesn't time out, since a report that matches it is in step anyway.
fn Outbox.is_too_late(
  self,
  write: SentWrite<Form>,
  now: MonotonicTime,
  is_newest_current: Bool,
) -> Bool {
  write.deadline <= now and not (write.number == @sent and is_newest_current)
}

// Returns the number of the newest unanswered write that a report matches, not counting ties.
pub fn Outbox.newest_match(self, report: Form, now: MonotonicTime) -> Int? {
  claim if result is some(number) { number <= @sent }
  claim if @matches_newer(report, now) { result is some(number) and number > @newest_answered }

  for position in reverse 0..@unanswered.size {
    write = @unanswered[position]

    // The report is already known to be an echo, so the newest write counts even if the endpoint
    // has changed since. That only makes a difference if the caller's times have gone backward.
    if @is_too_late(write, now, is_newest_current: true) { continue }
    if @is_echo(write.form, report) { return write.number }
  }

  none
}

// Ties together all the writes that a report could answer.
pub fn Outbox.tie_candidates(edit self, report: Form, now: MonotonicTime) {
  require @echoes is :any_order
  claim identical(self, Outbox { ..old self, ties: @ties }) and @adds_nothing(old self)

  tied = @ties.answerable(@unanswered, report, now, @is_echo)
  candidates = @unanswered.filter(write => {
    now < write.deadline and (@is_echo(write.form, report) or tied.has(write.number))
  })

  @ties.join(candidates.into_list(), now)
}

// Records that a write has been answered.
pub fn Outbox.settle(edit self, number: Int, by: Answer) {
  require number <= @sent
  claim @keeps(old self, MonotonicTime.distant_past(), echoed: number) and @adds_nothing(old self)
  claim every write in @unanswered {
    (old self).has(write) and not answers(@echoes, number, write.number)
  }

  if by is :reply and number > @old_news { @newest_replied = number }
  @newest_answered = max(@newest_answered, number)
  @old_news = max(@old_news, number)
  if @echoes is :in_order {
    while @unanswered.first() is some(oldest) and oldest.number <= number {
      decreases @unanswered.size

      @unanswered.pop_front()
    }
  } else if @position_of(number) is some(position) {
    @unanswered.remove(position)
  }
}

// Records that a change has begun at the endpoint.
pub fn Outbox.hear_change(edit self) {
  @may_echo_twice = none

  // A notification may have answered a write that was still on its way, and then only its numbered
  // reply can show that it landed on this change.
  if @echoes is :numbered { @old_news = @newest_replied }
}

fn Outbox.position_of(self, number: Int) -> Int? {
  claim match result {
    some(position) => 0 <= position < @unanswered.size and @unanswered[position].number == number
    none => every write in @unanswered { write.number != number }
  }

  for position, write in @unanswered {
    if write.number == number { return position }
  }

  none
}

// Returns the numbers of the writes that have neither echoed nor timed out.
pub fn Outbox.awaited(self, now: MonotonicTime) -> List<Int> {
  @unanswered.filter_map(write => if now < write.deadline { write.number } else { none })
}

// Whether the newest write has timed out with no echo.
pub fn Outbox.is_overdue(self, now: MonotonicTime) -> Bool {
  @newest_answered < @sent and @unanswered.last() is some(newest) and newest.deadline <= now
}

// Whether the newest write has neither echoed nor timed out.
pub fn Outbox.is_waiting(self, now: MonotonicTime) -> Bool {
  @newest_answered < @sent and not @is_overdue(now)
}

// ---- Terms for claims, which are never compiled ----

spec fn is_oldest_first<Form: Equal + Copy + Owned>(writes: [SentWrite<Form>]) -> Bool {
  every i in 0..writes.size {
    every j in 0..i { writes[j].number < writes[i].number }
  }
}

// Whether a report passes the link's test for a write that's still expected to echo.
pub spec fn Outbox.expects(self, report: Form, now: MonotonicTime) -> Bool {
  @echoes is not :numbered
    and any write in @unanswered { now < write.deadline and @is_echo(write.form, report) }
}

// Whether a report passes the link's test for the write with this number or one that's tied to it,
// and for no older one that's still expected. Only the newest write may have timed out.
pub spec fn Outbox.is_oldest_match(self, number: Int, report: Form, now: MonotonicTime) -> Bool {
  @echoes is not :numbered
    and (any write in @unanswered {
      write.number == number
        and (@is_echo(write.form, report)
          or (@echoes is :any_order and @ties.can_answer(number, report, now, @is_echo)))
        and (now < write.deadline or number == @sent)
    })
    and every write in @unanswered {
      write.number >= number or write.deadline <= now or not @is_echo(write.form, report)
    }
}

// Whether a report passes the link's test for an expected write that's newer than any answered.
pub spec fn Outbox.matches_newer(self, report: Form, now: MonotonicTime) -> Bool {
  any write in @unanswered {
    write.number > @newest_answered and now < write.deadline and @is_echo(write.form, report)
  }
}

// Whether a report passes the link's test for a retry that may still echo again.
pub spec fn Outbox.matches_retry(self, report: Form, now: MonotonicTime) -> Bool {
  retry = @may_echo_twice else return false
  now < retry.write.deadline
    and @is_echo(retry.write.form, report)
    and (@echoes is :any_order or @newest_answered <= retry.last_repair)
}

// Whether it does, and this is that retry's number.
pub spec fn Outbox.is_second_echo_of(self, number: Int, report: Form, now: MonotonicTime) -> Bool {
  @matches_retry(report, now) and @may_echo_twice is some(retry) and retry.write.number == number
}

// Whether a report may be due to a write whose numbered reply was lost.
pub spec fn Outbox.may_be_lost_reply(self, report: Form, now: MonotonicTime) -> Bool {
  @echoes is :numbered and @matches_newer(report, now)
}

// Whether this is the number of the oldest such write. Only the newest write may
// have timed out.
pub spec fn Outbox.is_lost_reply_to(self, number: Int, report: Form, now: MonotonicTime) -> Bool {
  @echoes is :numbered
    and number > @newest_answered
    and (any write in @unanswered {
      write.number == number
        and @is_echo(write.form, report)
        and (now < write.deadline or number == @sent)
    })
    and every write in @unanswered {
      not @newest_answered < write.number < number
        or write.deadline <= now
        or not @is_echo(write.form, report)
    }
}

pub spec fn Outbox.newest_form(self) -> Form? { (try @by_number.last()).form }

pub spec fn Outbox.has(self, write: SentWrite<Form>) -> Bool {
  any each in @unanswered { identical(each, write) }
}

// Whether a write is in any of the four places. No other can make a notification an echo, or go on
// record with an "OK".
pub spec fn Outbox.remembers(self, write: SentWrite<Form>) -> Bool {
  @has(write)
    or @ties.has(write)
    or (@may_echo_twice is some(retry) and identical(retry.write, write))
    or any each in @by_number { identical(each, write) }
}

// Whether a report passes the link's test for a write that's remembered, and that's the newest or
// hasn't timed out.
pub spec fn Outbox.remembers_match(self, report: Form, now: MonotonicTime) -> Bool {
  @ties.has_match(report, now, @is_echo)
    or @matches_retry(report, now)
    or any write in @unanswered {
      @is_echo(write.form, report) and (now < write.deadline or write.number == @sent)
    }
}

// Whether it has sent nothing since the state `before`, and remembers nothing new.
pub spec fn Outbox.adds_nothing(self, before: Outbox<Form>) -> Bool {
  @sent == before.sent
    and every write: SentWrite<Form> { not @remembers(write) or before.remembers(write) }
}

// Whether it has sent this one form since the state `before`, and remembers nothing else that's
// new.
pub spec fn Outbox.only_adds(self, before: Outbox<Form>, form: Form, now: MonotonicTime) -> Bool {
  @sent == before.sent + 1 and every write: SentWrite<Form> {
    not @remembers(write)
      or before.remembers(write)
      or identical(write, SentWrite { number: @sent, form, deadline: now + @timeout })
  }
}

// Whether every write that was expected in the state `before` still is, unless it has timed out or
// the echo of the write numbered `echoed` answered it. No other counts as newly applied.
pub spec fn Outbox.keeps(self, before: Outbox<Form>, now: MonotonicTime, echoed: Int?) -> Bool {
  (@echoes is :silent or @newest_answered == before.newest_answered or echoed == @newest_answered)
    and every write in before.unanswered {
      @has(write)
        or write.deadline <= now
        or (echoed is some(number) and answers(before.echoes, number, write.number))
    }
}

// Whether the echo of one write shows that no echo of another is still to come.
pub spec fn answers(echoes: Echoes, echoed: Int, other: Int) -> Bool {
  other == echoed or (echoes is :in_order and other < echoed)
}

pub spec fn Outbox.has_settings_of(self, other: Outbox<Form>) -> Bool {
  @echoes == other.echoes and identical(@is_echo, other.is_echo) and @timeout == other.timeout
}
