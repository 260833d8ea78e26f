# bindings
Keeps several representations of one value in step, through lossy conversions and delayed replies, without feedback loops or overwriting what someone is typing.

A `Binding` holds the value at full precision. You link each *endpoint* to it, such as a slider, a text box or a device, and report what happens there. It returns the writes for you to send. It does no input or output, and needs no timers.

Add it to a program with `stet add PATH/TO/THIS/FOLDER acme/bindings`, using any scope for `acme`.

```stet
import acme/bindings { Binding, Link, Write }

// What the endpoints show, with a case for each type.
type Form = box(Text) | amp(Int)

// A conversion returns none when it fails.
fn to_box(volume: Int) -> Form? { :box("{volume}") }
fn to_amp(volume: Int) -> Form? { if 0 <= volume <= 100 { :amp(volume) } else { none } }

fn to_volume(form: Form) -> Int? {
  match form {
    :box(text) => text.to_int()
    :amp(level) => level
  }
}

// The amplifier rounds down to a multiple of 5, and reports that.
fn is_amp_echo(written: Form, report: Form) -> Bool {
  written is :amp(level) and report == :amp(level / 5 * 5)
}

fn send(writes: [Write<Form>]) {
  for write in writes { Console.print("{write.form}") }
}

fn now() -> MonotonicTime { Clock.monotonic() }

fn main() {
  var volume = Binding<Int, Form>.new(20)
  box = volume.link(Link { to_form: to_box, to_value: to_volume, echoes: :silent })
  amp = volume.link(Link {
    to_form: to_amp,
    to_value: to_volume,
    echoes: :in_order,
    is_echo: is_amp_echo,
  })

  send(volume.set(20, now()))                         // box("20") and amp(20)
  volume.focused(box)
  send(volume.edited(box, :box("4x"), now()).writes)  // Nothing, since it doesn't convert.
  send(volume.edited(box, :box("43"), now()).writes)  // amp(43)
  send(volume.notified(amp, :amp(40), now()).writes)  // Nothing, since it's the echo of 43.
  send(volume.notified(amp, :amp(70), now()).writes)  // The knob was turned, but the box is busy.
  send(volume.blurred(box, now()))                    // box("70")
}
```

demo/main.stet is a longer program, with a slider, a text box and a thermostat.

| Call | What it does |
|-|-|
| `link(link)` | Adds an endpoint. Nothing is sent until `set`, `refresh` or another report calls for it. |
| `set(value, now)` | Changes the value from the program. It fails if some endpoint can't show it. |
| `edited(endpoint, input, now)` | Reports someone's input. The verdict says whether it converted. |
| `notified(endpoint, report, now)` | Reports a notification. Unless it's an echo, a repeat of the last one or garbled, it counts as an edit. |
| `acknowledged(endpoint, number, report, now)` | Reports a reply that carries a write's `number`. Unless it's garbled, it answers that write. |
| `focused(endpoint)`, `blurred(endpoint, now)` | Holds back the endpoint's updates, and then releases the newest. |
| `refresh(endpoint, now)` | Writes the value to one endpoint whatever it holds, as for Escape or a reconnection. |
| `resend(now)` | Writes the value again to each endpoint that has missed it, in the order they were linked. |
| `poll(now)` | Returns each queued update that its pace now allows, in the order the endpoints were linked. It does nothing else. |
| `next_poll()` | When a poll is next due, which may be past, or none if nothing is queued. |
| `value`, `change` | The value, and the number and origin of the change that set it. |
| `status`, `last_seen`, `awaited_echoes` | Whether an endpoint is in step, what it showed, and which writes haven't echoed. |

Send every write that's returned, in order, and report each input once, by `edited` or by `notified`.

## Echoes
Each link says how its endpoint answers writes.

| `echoes` | The endpoint |
|-|-|
| `:silent` | Never reports a write, like most widgets. |
| `:numbered` | Replies with the write's number, which you pass to `acknowledged`. Prefer this, since the least has to be guessed. |
| `:in_order` | Reports its new state after writes, in order, and may skip some. |
| `:any_order` | The same, but its reports can overtake each other. |

For the last two, a report is an echo if the link's `is_echo` matches it to a write that's still expected. By default that's `==`, except that any two forms that hold a NaN match. Give your own for an endpoint that rounds, and have it match a NaN if your conversions let one through. A write is expected for `echo_timeout`, which is 10 seconds by default. The newest is recognized even after that, unless the endpoint has changed since.

On a `:numbered` link a reply may be lost. So a notification that would otherwise be a change is an echo if it matches an expected write that's newer than any answered, with the same rule for the newest. A repeat, or a notification that fails to convert, answers nothing there.

A report that matches several writes answers the oldest. Under `:any_order` it may really be the echo of another, so those writes are *tied*: until they time out, a report that matches one of them can answer any other. That only matters if `is_echo` allows several reports for one write, as a tolerance does. Whichever write an echo is counted for, it becomes `last_seen` if it matches an expected write that's newer than any answered, unless typed bad input is there.

- An echo that isn't recognized counts as an edit, and two devices whose echoes aren't can keep correcting each other. So make `is_echo` cover the real rounding, and the timeout cover the slowest reply.
- Without numbers, a real change or a status report that matches an expected or tied write is taken for an echo, and a true echo may then count as an edit. A write whose echo was skipped may stay expected until it times out.
- Under `:any_order`, an old write's overtaken echo that also matches a write newer than any answered becomes `last_seen` too. Until the newer write lands, a status report of what the device really shows is then a change.
- On a `:numbered` link, a real change that matches a write newer than any answered is taken for its echo. That write is then answered, so it can't be refused or resent. Its reply, or an older write's, is ignored unless it crosses a change made at the device, and a status report of what that reply showed can count as an edit.
- There too, a status report that comes after a newer write has been answered is a change, even if it matches an older write.
- If an endpoint both replies with numbers and notifies you of the same writes, pass on just one of the two. Otherwise a notification that a later reply has overtaken can count as an edit.
- If the numbered reply to the newest write converts but fails `is_echo`, that's a *refusal*. `status` says `:out_of_step` until the next write or input there, and `last_seen` has what the device really shows. The value stays, and the next change is written to it whatever its form, or is held if it has focus. `resend` writes to it too. So a `:numbered` device that rounds needs its own `is_echo` too.
- Once a write has timed out, the device's old reading is a change, unless an update is queued there or the current change itself began from such a reading. In that last case it's a repeat, and the device stays `:unconfirmed`, so devices that ignore writes can't keep the value changing. For that to work, don't link a device that sends status reports as `:silent`, and have `to_value` refuse a NaN, which is never a repeat. Nor does it work for a device that [confirms](#a-device-that-says-ok) a write that it ignores.
- If a write crosses with a change made at its endpoint, its echo causes one write that puts that change back.
- A write that was already on its way can land on what's being typed. If that's typed bad input, `status` still says `:invalid`, until the next edit, change or `refresh`.
- A lost or reordered message can leave a device out of step, or make its next status report count as an edit. Nothing is resent by itself. `status` says `:unconfirmed` when the newest write has timed out, and [`resend`](#sending-again-what-a-device-missed) sends it again.

## Sending again what a device missed
An endpoint has *missed* the value if the write that carried it there has timed out unanswered, or was refused by its numbered reply. `status` then says `:unconfirmed` or `:out_of_step`. If your link loses writes, do this every few seconds:

```stet
send(volume.resend(now()))
```

Each of those endpoints gets another write of the current value and change, with its next number and a timeout of its own, and is then awaiting its echo. That isn't counted as the change's one write. If it's missed too, a later resend tries again, with no limit. So a device that always refuses the value is sent it by every resend.

A write that timed out may only have been late, and then both it and its resend echo. So on an `:in_order` or `:any_order` link, until such a resend times out, a report that matches it and would otherwise be a change is its echo, even if it has had one. That report becomes `last_seen`, unless a later write has echoed or typed bad input is there. This ends early once a change begins at that endpoint or, under `:in_order`, once a later write has echoed.

- Meanwhile, turning the knob to the value that was resent is ignored, even after a later edit under `:any_order`. `status` may then say `:in_step`, and the device's first status report after the timeout is a change.
- A second echo that also matches a later write is taken for that write's. With a tolerance, a true echo may then count as an edit.
- Only `resend` allows for a second echo. A `refresh` or a change that writes the same form again doesn't, and nor does the resend of a refused write.
- A resend passes over an endpoint that has focus, or whose pace doesn't allow a write yet. Nothing is held or queued for it, so it waits for a later resend.
- It leaves a queued update to `poll`, and never writes over typed bad input. It does write over a garbled report, if the value was missed.
- If the device's old reading comes after the timeout and before the resend, that's still a change. After the resend it's a repeat, until that write times out too.
- A `:silent` endpoint never misses the value, as far as the binding can tell. Use `refresh` for one of those.

## Pacing a slow device
A link's `gap` and `wait` are its *pace*. Both are zero by default, and less counts as zero. After a write, the endpoint's next may go once both of these hold, counting from when that write was returned:
- The gap has passed.
- That write has been answered or has timed out, or the wait has passed. An echo or a numbered reply answers it, even a refusal, but a garbled reply doesn't. A `:silent` endpoint's writes are answered at once.

A write that the pace forbids is *queued*, though the value changes at once. An endpoint has one queued update at most, which carries whatever value is current when it goes. Only then does it get a number, and its timeout start. If the pace allows, a change, or that endpoint's blur, echo or numbered reply that isn't garbled, returns it. Otherwise only `poll` does, so **a program with a paced link has to poll.**

This is demo/paced.stet, in which a drag of 70 steps sends an amplifier 8 writes.

```stet
import acme/bindings { Binding, Link, Write }
import tasks

type Event = drag(Int) | report(Int)

// This stands in for your program's events, and for the amplifier.
type Outside { events: List<(MonotonicTime, Event)> }

fn Outside.send(edit self, writes: [Write<Int>]) {
  for write in writes {
    Console.print("write {write.form}")
    @events.push((now() + 52ms, :report(write.form)))
  }
}

// Waits for the next event, or returns none if the deadline comes first.
fn Outside.next_event(edit self, deadline: MonotonicTime?) -> Event? {
  until = deadline else MonotonicTime.distant_future()
  if @events.find_min_by(event => event.0) is some(first) and @events[first].0 <= until {
    (time, event) = @events.remove(first)
    _ = tasks.sleep(time - now())
    return event
  }

  _ = tasks.sleep(until - now())
  none
}

fn same(level: Int) -> Int? { level }
fn now() -> MonotonicTime { Clock.monotonic() }

fn main() {
  var volume = Binding<Int, Int>.new(20)
  slider = volume.link(Link { to_form: same, to_value: same, echoes: :silent })
  amp = volume.link(Link { to_form: same, to_value: same, echoes: :in_order, gap: 260ms, wait: 1s })
  var outside = Outside { events: List.filled_by(70, n => (now() + n * 25ms, Event.drag(21 + n))) }

  while not outside.events.is_empty() or volume.next_poll() is not none {
    // Any call can move the next poll, so ask each time around.
    match outside.next_event(deadline: volume.next_poll()) {
      some(:drag(level)) => outside.send(volume.edited(slider, level, now()).writes)
      some(:report(level)) => outside.send(volume.notified(amp, level, now()).writes)
      none => {}
    }

    outside.send(volume.poll(now()))
  }
}
```

| To choose | |
|-|-|
| `gap` | Use the shortest interval between writes that the device can take, such as its rate limit. If it's `:silent`, or echoes before it has finished, use the time that a write takes it. If it echoes once it's ready for more, zero will do. |
| `wait` | Make it longer than the device's slowest usual reply, such as 1 second for one that takes 250 ms. If it's shorter, writes can still pile up. If it's much longer, a lost or skipped echo holds up the newest value for that long. A wait beyond `echo_timeout` adds nothing, and nor does any on a `:silent` link. |

- `status` says `:queued`, unless a garbled report makes it `:invalid`.
- A queued update is dropped by a later change that needs no write there, and by valid input or typed bad input there. If it would only resend a write that timed out, that write's late answer drops it too.
- Focus turns it into a held update. At the blur it goes or is queued, as the pace allows.
- While it's queued, the endpoint's old reading is a repeat, even if the write before has timed out.
- `refresh` ignores the pace and replaces it. The pace then runs from that write.
- `resend` keeps to the pace, which then runs from its write, but it never queues one.

## Input that fails to convert
Bad input that comes by `edited`, or at an endpoint with focus, was *typed*. It stays where it is, and its endpoint is `:invalid`. Any valid report from there that isn't an echo is the edit that corrects it. Once it has given way to a change or a `refresh`, the same notification with focus is typed bad input again, and not a repeat.

Any other notification that fails to convert is *garbled*, unless it's an echo. So is a numbered reply that fails to convert, even with focus, unless it passes `is_echo` for its write, as an ["OK"](#a-device-that-says-ok) does. A garbled reply answers no write and returns none, so that write can still time out and be resent.

A garbled report shows in `status` and `last_seen`, but the next different notification or numbered reply that isn't garbled is judged as if it had never come, and the garbled one then stops making the endpoint `:invalid`. A change, a resend, or an update that was held, may write over it. So typing that's reported by `notified` is only protected if its focus is reported too.

## A device that says "OK"
An *"OK"* is a numbered reply, on any link, that fails to convert but passes `is_echo` for its write. It answers that write and becomes the device's reading, as a reply that showed a level would.

While it's the reading, the first notification that converts and passes `is_echo` for that write takes its place, however late it comes. That's then judged as a report of the last reading. So it's usually a repeat, but it's a change if it shows that a newer write has timed out. With a tolerance, a different report after that is a change, even if it matches the write too.

- A device that confirms a write, by "OK" or otherwise, and then reports its old level can't be told from one whose knob was turned back. That's a change, even if only a garbled report caused the write, and two such devices can keep the value changing forever.
- An "OK" that comes by `notified` gets none of this. On an `:in_order` or `:any_order` link it's an echo and becomes the reading, so the next status report is a change, unless that's an echo too. If such a device sends status reports, don't pass its "OK" on, and its report of the new level will be the echo.
- The binding remembers its last two writes to an endpoint, and any that hadn't timed out when the newest was sent, so a long `echo_timeout` costs memory. A reply to an older one can't be tested against it. So if it fails to convert it's garbled, unless it passes `is_echo` for the newest write, and an answer to its own write or a later one has already made it old news.

## What's proved
These hold over any run of calls, with any pace, if the times that you pass never go backward (proved.stet). The first three leave out the write that `refresh` returns.
- No change writes to an endpoint twice, not counting resends.
- Nothing is written to an endpoint between `focused` and `blurred`.
- No endpoint is written to sooner than its pace allows.
- While an update is queued, a poll is due no later than its pace allows. With no gap and no wait, none is ever queued.
- On any link but a `:silent` one, a notification that matches a write never begins a change, until that write times out or is answered. Except under `:numbered`, it isn't taken for bad input either. A write is answered once some report has been taken for its echo, or under `:in_order` and `:numbered` for a later write's. That report may really be a status report or an older write's late echo, and the true echo isn't covered after that.
- Typed input that's refused is never written over, `status` stays `:invalid`, and `last_seen` has that input or a garbled report that came after it. That only ends with newer input there that isn't garbled, a `refresh`, or a change while the endpoint doesn't have focus.
- No update is forgotten. From the first change after an endpoint is linked, its latest write or input stands for the current value, unless it has focus, that input was typed and refused, or an update is queued. A garbled report doesn't count as input.
- A notification is only called an echo if it matches a write that was really returned for that endpoint, and that's the newest or hasn't timed out.
- A notification is only called a repeat if it equals `last_seen`, or what that would be without garbled reports, or matches a write that was really returned for that endpoint.
- If endpoints only repeat their last readings, the value changes at most once, however often you resend. That leaves out runs with numbered replies, polls or any other call in between. A `:silent` endpoint's last reading may be what was written to it.

These hold for each call (bindings.stet, and `poll_at` and `resend_at` in proved.stet).
- A resend leaves the value, the change and the endpoints that it doesn't write to alone. It writes to each at most once, in the order they were linked, and doesn't use up the change's one write.
- A resend only writes to an endpoint that's `:unconfirmed` or `:out_of_step`, or `:invalid` with a garbled report. It writes to every one that's `:unconfirmed` or `:out_of_step`, unless that has focus or its pace holds it up.
- A poll returns a write exactly when `next_poll` is at or before its time, and any next poll is then due later. It returns just the queued updates that may go, and leaves the value, the change and all other endpoints alone. `next_poll` is none exactly when nothing is queued.
- While an update is queued, `status` says `:queued` unless there's a garbled report, and the endpoint's old reading is an echo or a repeat.
- An echo leaves the value, the change and all other endpoints alone, and a repeat changes nothing, except that it may end the record of a garbled report, and becomes the reading if it takes an "OK"'s place.
- A garbled notification or reply shows in `last_seen`, returns no write, and changes nothing but that record. That the right replies are garbled is only proved of the awaited reply below.
- When a notification is called the echo of a write, it matches that write or one that's tied to it, and matches no older one that's still expected. On a `:numbered` link, that only counts writes newer than any answered.
- An echo that matches an expected write newer than any answered becomes `last_seen`, unless typed bad input is there.
- While a resend is on record as one that may echo again, a report that matches it begins no change.
- If the last bad input that was typed is notified again with focus, it's then on record as typed bad input, unless it's an echo.
- A notification is only called a repeat if it equals `last_seen`, or what that would be without garbled reports, or if it converts and matches the write whose "OK" is the reading.
- An "OK" to the awaited write goes on record with that write, and a reply that converts doesn't. While an "OK" to the newest write is on record as the reading, a report that converts and matches that write is an echo or a repeat.
- The awaited reply to a write of the current value causes no write. It gives `:in_step` if it passes `is_echo`. If not, it gives `:out_of_step` if it converts, and otherwise `:invalid`. A change is written or queued for an endpoint that's `:out_of_step`, unless it has focus or the change began there.
- The default `is_echo` matches a report of exactly what was written.
- An edit is accepted exactly when it can be read and every endpoint can show it. Otherwise it causes no writes, and leaves the value and the other endpoints alone. The verdict says which of the two failed. If an endpoint can't show the value, the verdict names the first such one, and so does a `set` that fails.
- Each write carries the current value, converted straight to its endpoint's form. The writes that an edit returns never go to the endpoint that it came from.

Where these rules speak of `status`, `last_seen`, a last reading or the last bad input, they go by the binding's own record. That the record follows each echo and timeout correctly is mostly only tested.

The proofs are for values and forms that are Ints, with conversions and echo tests given by arbitrary tables. Those about a single call are also checked for the types in demo/main.stet, except for `acknowledged`, `refresh`, `resend`, `status`, `poll` and `next_poll`, which it doesn't call. They cover calls that return, and stop at the writes that are returned. They say nothing about whether those arrive, or whether your `is_echo` fits the device.

## What's only tested
- That every echo that arrives in time is recognized, even if an earlier one was taken for the wrong write's, and that the right writes are tied. That can fail once an echo has come after its timeout.
- That the right resends are on record as ones that may echo again, and for just as long as they should be, and what their second echoes do to `last_seen`.
- That a repeat is recognized, that a write stops being expected at its timeout, and that the newest is recognized even then. The default of 10 seconds is only tested too.
- That a reply to an older write is tested against that write. That later reports are judged as if a garbled one had never come, and that the next change replaces it.
- That an "OK" to an older write goes on record with that write, that an "OK" stays on record for just as long as it's the reading, and how a report that takes its place is judged once there's a newer write.
- That an endpoint isn't sent what it already shows, and that a crossed change is put back.
- That a write isn't queued if the pace allows it, that a queued update is dropped when it should be, and that a link with no pace is otherwise unaffected by all this.
- That `:unconfirmed` begins just at the timeout, and that the pace holds up a resend no longer than it should. That a resend writes over a garbled report just when the value was missed. That an endpoint is `:awaiting_echo` after a resend.
- The numbers that writes carry, `awaited_echoes`, and the rest of `status` and `last_seen`.
- That the traffic stops, and that real endpoints end up in step.
- That one resend makes up for lost writes and echoes, if no knob is turned, no status report comes, and no echo is late or out of order.

tests/model.tests compares one endpoint's verdicts, writes, status and next poll with a slow model, after each of a generated list of calls. tests/world.tests runs a slider, a box and up to three devices at once, with delayed, reordered and lost messages. The box may echo, the box and the devices take focus, give bad input and are refreshed, numbered replies show a level or say "OK", and the third device is linked partway through. tests/any_device.tests runs one device with a generated rounding and `is_echo`, whose echoes are delayed, skipped and reordered while its knob is turned. It also tries every order of echoes for four writes under a tolerance. tests/twins.tests makes the same calls on two bindings, of which only one hears the garbled reports. tests/stuck.tests runs three generated devices that ignore writes. tests/typos.tests types bad input in a box whose echoes may be skipped. All of those but any_device.tests run both with a pace and without, and make resends. tests/late_writes.tests draws the edits and echoes that follow a late write's resends. The other files in tests/ have worked examples.

One thing is left to a check at run time. Passing an endpoint from another binding is a mistake that's only caught, by a panic, if this one has too few endpoints. Otherwise the call acts on the endpoint that was linked in the same position.
