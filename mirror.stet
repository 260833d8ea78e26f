// What a binding knows about one endpoint, and the decision to write to it. Everything here is in
// the endpoint's own form, so this module never sees the shared value or a conversion.

import ./outbox { Answer, Outbox, Purpose, SentWrite }
import ./pace { Pace }

// What the endpoint holds, as far as the binding can tell.
pub type Content<Form: Equal + Copy + Owned> =
  | unknown        // It hasn't been written to, or an echo crossed with its input.
  | entered(Form)  // Its own input, which began the current change.
  | bad_input      // What was typed there, which failed to convert.
  | sent(Form)     // The newest write, which hasn't echoed yet.
  | showing(Form)
  | refused(Form)  // The newest write, whose numbered reply showed something else.

// Records that a write crossed with the endpoint's own input, if it holds any. Either the write
// replaced that input, or its echo was just slower, so the endpoint may be showing either one.
fn Content.cross(edit self, report: Form) {
  if self is :entered(form) | :showing(form) {
    self = if form == report { :showing(form) } else { :unknown }
  }
}

// What an endpoint was last known to show.
pub data Reading<Form: Equal + Copy + Owned> {
  form: Form,
  // The write that it replied to, if it's an "OK". That's a numbered reply which fails to convert
  // but passes the echo test, so it shows that the write landed and not what the endpoint made of
  // it.
  ok_to: SentWrite<Form>? = none,
}

// A report that failed to convert, and that wasn't typed or an echo.
pub data Garbled<Form: Equal + Copy + Owned> { report: Form, is_overwritten: Bool = false }

pub type Mirror<Form: Equal + Copy + Owned> {
  // The current value, in this endpoint's form.
  pub readonly wanted: Form,
  pub readonly content: Content<Form> = :unknown,
  pub readonly has_focus: Bool = false,
  // Whether it has been sent a write other than a resend, or has refused the wanted form, since the
  // change began.
  pub readonly is_written: Bool = false,
  // What it was last known to show. Unlike the content, this doesn't count writes on their way.
  pub readonly reading: Reading<Form>? = none,
  // The last bad input that was typed there. It may still be the reading after it has given way.
  pub readonly typo: Form? = none,
  // Its last report, if that was garbled. The other fields stay as if it had never come.
  pub readonly garbled: Garbled<Form>? = none,
  // Whether the newest write is a repair: one that only a garbled report caused, since the endpoint
  // already had its form.
  is_repair: Bool = false,
  // Whether the pace has put off the current change's write. That's queued, or held while there's
  // focus. It can't be worked out from the content, which is also behind if a write was lost.
  pub readonly is_deferred: Bool = false,
  pub readonly pace: Pace,
  pub readonly outbox: Outbox<Form>,
}
  // Once a change's one write has been sent, no echo can show that another is needed.
  claim if @is_written and @content is not :bad_input {
    identical(@content, :sent(@wanted))
      or (identical(@content, :showing(@wanted)) and @outbox.old_news == @outbox.sent)
      or (@content is :refused(_) and @holds(@wanted))
  }
  claim if @content is :refused(_) { @outbox.old_news == @outbox.sent }
  claim if @content is :sent(_) {
    @outbox.newest_answered < @outbox.sent and @outbox.echoes is not :silent
  }
  claim if @content is :sent(form) { identical(@outbox.newest_form(), some(form)) }
  claim if @content is :bad_input {
    @typo is some(form) and identical(@reading, some(Reading { form }))
  }
  // An update that was put off is its change's one write, and can't land on newer input.
  claim if @is_deferred {
    not @is_written and @content is not :entered(_) | :bad_input and not @pace.is_zero()
  }

pub fn Mirror.new(take wanted: Form, take outbox: Outbox<Form>, pace: Pace) -> Mirror<Form> {
  Mirror { wanted, outbox, pace }
}

// Begins a change that came from somewhere else.
pub fn Mirror.follow(edit self, take wanted: Form) {
  @wanted = wanted
  @is_written = false
  @is_deferred = false
  match @content {
    :entered(form) => @content = :showing(form)
    :bad_input => if not @has_focus { @content = :unknown }
    :unknown | :sent(_) | :showing(_) | :refused(_) => {}
  }
}

// Records that the current change began with this input.
pub fn Mirror.enter(edit self, take input: Form) {
  @reading = Reading { form: input }
  @garbled = none
  @content = :entered(input)
  @is_written = false
  @is_deferred = false
  @outbox.hear_change()
}

// Records typed input that failed to convert.
pub fn Mirror.hear_typo(edit self, take input: Form) {
  @reading = Reading { form: input }
  @typo = input
  @garbled = none
  @content = :bad_input
  @is_deferred = false
}

pub fn Mirror.hear_garbled(edit self, take report: Form) { @garbled = Garbled { report } }

pub fn Mirror.last_seen(self) -> Form? {
  if @garbled is some(garbled) { garbled.report } else { @reading?.form }
}

pub fn Mirror.has_reading(self, form: Form) -> Bool {
  @reading is some(reading) and reading.form == form
}

// Whether the reading is an "OK", and a report passes the link's test for the write it replied to.
pub fn Mirror.matches_ok(self, report: Form) -> Bool {
  @reading is some(reading) and reading.ok_to is some(write) and @outbox.is_echo(write.form, report)
}

// Records what the endpoint made of the write that it said "OK" to.
pub fn Mirror.replace_ok(edit self, take report: Form) {
  proved require @matches_ok(report)

  @reading = Reading { form: report }
}

// Whether it may still be showing a garbled report.
pub fn Mirror.is_garbled(self) -> Bool { @garbled is some(garbled) and not garbled.is_overwritten }

pub fn Mirror.set_focus(edit self, has_focus: Bool) { @has_focus = has_focus }

// Whether the current change still owes the endpoint its one write.
pub fn Mirror.is_behind(self, now: MonotonicTime) -> Bool {
  if @is_written { return false }
  if @is_deferred { return true }
  match @content {
    :unknown | :refused(_) => true
    :entered(_) | :bad_input => false
    :sent(form) => form != @wanted or @outbox.is_overdue(now)
    :showing(form) => form != @wanted
  }
}

pub fn Mirror.is_due(self, now: MonotonicTime) -> Bool { @is_behind(now) and not @has_focus }

// Whether a change that has just begun writes to the endpoint. A garbled report may be what it
// really shows, so that's replaced even if the form is the same as before. But a write that's on
// its way is left to do that, since a repair could be confused with it.
pub fn Mirror.is_due_at_change(self, now: MonotonicTime) -> Bool {
  needs_repair = @is_garbled() and not @is_written and not @outbox.is_waiting(now)
  (@is_behind(now) or needs_repair) and not @has_focus
}

// Returns the earliest moment at which the pace allows a write, unless an answer comes first.
pub fn Mirror.ready_at(self) -> MonotonicTime { @pace.ready_at(@is_answered()) }

pub fn Mirror.is_answered(self) -> Bool { @outbox.newest_answered == @outbox.sent }

pub fn Mirror.is_ready(self, now: MonotonicTime) -> Bool { @ready_at() <= now }

// Records that a write is due, but that the pace forbids it.
pub fn Mirror.defer(edit self) {
  proved require not @is_written
    and @content is not :entered(_) | :bad_input
    and not @pace.is_zero()

  @is_deferred = true
}

pub fn Mirror.is_queued(self) -> Bool { @is_deferred and not @has_focus }

// Whether a resend writes to the endpoint. A garbled report makes no difference, or it would decide
// whether the next old reading is a change.
pub fn Mirror.is_due_at_resend(self, now: MonotonicTime) -> Bool {
  (@is_unconfirmed(now) or @content is :refused(_))
    and not @has_focus
    and not @is_deferred
    and @is_ready(now)
}

// Records that the wanted form is being sent, after which the current change owes no write.
pub fn Mirror.write(edit self, now: MonotonicTime, is_refresh: Bool) {
  @is_repair = not is_refresh and match @content {
    :showing(form) => form == @wanted
    :sent(form) => form == @wanted and @is_repair
    :refused(form) => form == @wanted and @is_repair and @has_reading(form)
    :unknown | :entered(_) | :bad_input => false
  }

  @send(now, if @is_repair { :repair } else { :ordinary })
  @is_written = true
  @is_deferred = false
}

// Records that the wanted form is being sent again. That isn't the change's one write, and is a
// repair if the write that was missed was one.
pub fn Mirror.resend(edit self, now: MonotonicTime) {
  purpose: Purpose = if @is_unconfirmed(now) {
    :retry
  } else if @is_repair {
    :repair
  } else {
    :ordinary
  }

  @send(now, purpose)
}

fn Mirror.send(edit self, now: MonotonicTime, purpose: Purpose) {
  @pace.restart(now)
  @outbox.send(@wanted, now, purpose)
  if @outbox.echoes is :silent {
    @reading = Reading { form: @wanted }
    @garbled = none
    @content = :showing(@wanted)
  } else {
    if edit @garbled is some(garbled) { garbled.is_overwritten = true }
    @content = :sent(@wanted)
  }
}

pub fn Mirror.find_expected_echo(self, report: Form, now: MonotonicTime, is_repeat: Bool) -> Int? {
  @outbox.find_expected_echo(report, now, is_repeat, is_newest_current: @content is :sent(_))
}

pub fn Mirror.find_lost_reply(self, report: Form, now: MonotonicTime) -> Int? {
  @outbox.find_lost_reply(report, now, is_newest_current: @content is :sent(_))
}

// Whether a report is the last garbled one again. It's recorded anew if a write has been sent over
// it and has timed out.
pub fn Mirror.repeats_garbled(self, report: Form, now: MonotonicTime) -> Bool {
  @is_garbled_again(report) and (@is_garbled() or not @is_unconfirmed(now))
}

// Whether typed bad input that has given way is back.
pub fn Mirror.is_old_typo(self, report: Form) -> Bool {
  @has_focus and @content is not :bad_input and @typo == some(report)
}

// With focus the same report was typed, and has to be recorded as that.
fn Mirror.is_garbled_again(self, report: Form) -> Bool {
  not @has_focus and @garbled is some(garbled) and garbled.report == report
}

pub fn Mirror.hear_repeat(edit self, report: Form) {
  if not @is_garbled_again(report) { @garbled = none }
}

pub fn Mirror.is_unconfirmed(self, now: MonotonicTime) -> Bool {
  @content is :sent(_) and @outbox.is_overdue(now)
}

// A repair that times out doesn't count, since the endpoint would show the same if it had taken.
pub fn Mirror.has_missed_write(self, now: MonotonicTime) -> Bool {
  @is_unconfirmed(now) and not @is_repair
}

// Records a notification as the echo of write `number`, the oldest that it could be the echo of.
pub fn Mirror.hear_expected_echo(edit self, number: Int, report: Form, now: MonotonicTime) {
  claim @has_heard(old self, number) and @adds_no_ok(old self)
  claim if (old self).is_news(report, now)
      and (@outbox.echoes is :any_order or number > old @outbox.old_news) {
    identical(@reading?.form, some(report))
  }

  if @outbox.echoes is not :any_order {
    @hear_echo(number, Reading { form: report }, by: :notification)
    return
  }

  // Even if write `number` is old news, the report may be the echo of one that has just landed.
  newest = @outbox.newest_match(report, now)
  if newest is some(matched) and matched > @outbox.newest_answered {
    @see(Reading { form: report })
  }

  @outbox.tie_candidates(report, now)

  // If it only matches writes that were counted as answered, a newer one's echo has overtaken it.
  if newest is none and @reading is some(seen) {
    @hear_echo(number, seen, by: :notification)
  } else {
    @hear_echo(number, Reading { form: report }, by: :notification)
  }
}

// Records a notification in place of the numbered reply to write `number`.
pub fn Mirror.hear_lost_reply(edit self, number: Int, report: Form) {
  proved require number > @outbox.newest_answered
  claim @has_heard(old self, number) and @adds_no_ok(old self)
  claim if @content is not :bad_input { identical(@reading?.form, some(report)) }

  @hear_echo(number, Reading { form: report }, by: :notification)
}

// Records a notification as another echo of the retry, which is write `number`.
pub fn Mirror.hear_second_echo(edit self, number: Int, report: Form) {
  claim @has_heard(old self, number) and @adds_no_ok(old self)

  heard = Reading { form: report }
  @hear_echo(number, heard, by: :notification)

  // It's old news to `hear_echo`, but may be the endpoint's latest state.
  if @content is not :bad_input and not @outbox.is_past_retry() { @reading = heard }
}

// Records a reply that carried a write's number.
pub fn Mirror.hear_reply(edit self, number: Int, report: Form, is_ok: Bool) {
  was_waiting = @content is :sent(_)
  ok_to = if is_ok { @outbox.write_numbered(number) } else { none }
  @hear_echo(number, Reading { form: report, ok_to }, by: :reply)
  if was_waiting and @content is :showing(form) and not @outbox.is_echo(form, report) {
    // Sending it again is left to the next change, even if an earlier one sent this write.
    if form == @wanted { @is_written = true }
    @content = :refused(form)
  }
}

// Records that a write has echoed, and what the endpoint made of it.
fn Mirror.hear_echo(edit self, number: Int, take heard: Reading<Form>, by: Answer) {
  require number <= @outbox.sent
  claim @has_heard(old self, number)
  claim identical(
    @reading,
    if number > old @outbox.old_news and @content is not :bad_input {
      some(old heard)
    } else {
      old @reading
    },
  )

  @garbled = none
  if number > @outbox.old_news { @see(heard) }
  @outbox.settle(number, by)
  if @content is :sent(form) and number == @outbox.sent {
    // An update that would only have sent this write again is no longer needed.
    if form == @wanted { @is_deferred = false }
    @content = :showing(form)
  }
}

// Records what the endpoint showed once a write had landed, that's newer than any known to have.
fn Mirror.see(edit self, take heard: Reading<Form>) {
  proved require @outbox.old_news < @outbox.sent

  // A late echo doesn't show that bad input has gone, and taking it so would let a write erase it.
  if @content is :bad_input { return }
  @content.cross(heard.form)
  @reading = heard
}

// ---- Terms for claims, which are never compiled ----

// Whether the endpoint shows this form, will once its writes have been applied, or has refused it.
// It takes both comparisons, since a form may hold a NaN.
pub spec fn Mirror.holds(self, form: Form) -> Bool {
  @content is :entered(held) | :sent(held) | :showing(held) | :refused(held)
    and (held == form or identical(held, form))
}

pub spec fn Mirror.recorded_form(self) -> Form? {
  if @content is :entered(form) | :sent(form) | :showing(form) | :refused(form) {
    form
  } else {
    none
  }
}

// The write whose "OK" is the reading.
pub spec fn Mirror.okayed_write(self) -> SentWrite<Form>? { (try @reading).ok_to }

pub spec fn Mirror.is_last_written(self) -> Bool {
  @content is :sent(_) | :refused(_)
    or (@content is :showing(_) and @outbox.old_news == @outbox.sent)
}

// Whether an echo has to become the reading, whichever write it's counted for.
pub spec fn Mirror.is_news(self, report: Form, now: MonotonicTime) -> Bool {
  @outbox.matches_newer(report, now) and @content is not :bad_input
}

// Whether this is what `follow` may make of the state `before`.
pub spec fn Mirror.has_followed(self, before: Mirror<Form>) -> Bool {
  not @is_written
    and not @is_deferred
    and @pace == before.pace
    and @has_focus == before.has_focus
    and identical(@reading, before.reading)
    and identical(@typo, before.typo)
    and identical(@garbled, before.garbled)
    and identical(@outbox, before.outbox)
    and (@content is :bad_input) == (before.content is :bad_input and @has_focus)
    and @content is not :entered(_)
    and (@content is :refused(_)) == (before.content is :refused(_))
    and identical(@recorded_form(), before.recorded_form())
    and (@is_last_written() or not before.is_last_written())
}

// Whether this is what the echo of write `number` may make of the state `before`.
spec fn Mirror.has_heard(self, before: Mirror<Form>, number: Int) -> Bool {
  is_kept = identical(@recorded_form(), before.recorded_form())
  identical(@wanted, before.wanted)
    and identical(@typo, before.typo)
    and @has_focus == before.has_focus
    and @is_written == before.is_written
    and @pace == before.pace
    and @outbox.newest_answered == max(before.outbox.newest_answered, number)
    and @outbox.old_news == max(before.outbox.old_news, number)
    // It only drops an update that would have sent the same write again.
    and @is_deferred
      == (before.is_deferred
        and not (number == before.outbox.sent
          and before.content is :sent(form)
          and form == @wanted))
    and @garbled is none
    and @outbox.adds_nothing(before.outbox)
    and @outbox.has_settings_of(before.outbox)
    and @outbox.keeps(before.outbox, MonotonicTime.distant_past(), echoed: number)
    and (@content is :bad_input) == (before.content is :bad_input)
    and (@content is not :bad_input or identical(@reading, before.reading))
    and (@content is not :entered(_) or before.content is :entered(_))
    // An echo can put the endpoint's own input in doubt, but never a write that came after that.
    and if before.is_last_written() {
      is_kept and @is_last_written()
    } else {
      is_kept or @content is :unknown
    }
}

// Whether no "OK" has become the reading since the state `before`.
pub spec fn Mirror.adds_no_ok(self, before: Mirror<Form>) -> Bool {
  @okayed_write() is none or identical(@okayed_write(), before.okayed_write())
}

pub spec fn Mirror.only_deferral_differs(self, before: Mirror<Form>) -> Bool {
  identical(self, Mirror { ..before, is_deferred: @is_deferred })
}

pub spec fn Mirror.only_garbling_differs(self, before: Mirror<Form>) -> Bool {
  identical(self, Mirror { ..before, garbled: @garbled })
}

pub spec fn Mirror.only_reading_differs(self, before: Mirror<Form>, form: Form) -> Bool {
  identical(self, Mirror { ..before, reading: Reading { form }, garbled: @garbled })
}
