# bindings
This package keeps several representations of one value in step. Say that a slider, a text box and a remote amplifier all show the volume. Each rounds it differently, and the amplifier reports its level some time after it's sent one. If you copy every change to the others, a late report pulls the slider back, or an update replaces what someone is typing. A `Binding` prevents that.

The binding holds the value at full precision. You link each *endpoint* to it, with conversions between the value and the *form* that the endpoint shows. You then report what happens at the endpoints, and the binding returns the writes for you to send. It does no input or output, and needs no timers.

## Using it
Add it to a program with `stet add PATH/TO/THIS/FOLDER acme/bindings`, using any scope for `acme`. This program links a text box and an amplifier, and prints the writes. demo/main.stet is a longer one.

```stet
import acme/bindings { Binding, Link, Write }

// What the endpoints show, with a case for each type.
type Form = box(Text) | amp(Int)

// A conversion returns none when it fails.
fn to_box(volume: Int) -> Form? { :box("{volume}") }
fn to_amp(volume: Int) -> Form? { if 0 <= volume <= 100 { :amp(volume) } else { none } }

fn to_volume(form: Form) -> Int? {
  match form {
    :box(text) => text.to_int()
    :amp(level) => level
  }
}

// The amplifier rounds down to a multiple of 5, and reports that.
fn is_amp_echo(written: Form, report: Form) -> Bool {
  written is :amp(level) and report == :amp(level / 5 * 5)
}

fn send(writes: [Write<Form>]) {
  for write in writes { Console.print("{write.form}") }
}

fn now() -> MonotonicTime { Clock.monotonic() }

fn main() {
  var volume = Binding<Int, Form>.new(20)
  box = volume.link(Link { to_form: to_box, to_value: to_volume, echoes: :silent })
  amp = volume.link(Link {
    to_form: to_amp,
    to_value: to_volume,
    echoes: :in_order,
    is_echo: is_amp_echo,
  })

  send(volume.set(20, now()))                         // box("20") and amp(20)
  volume.focused(box)
  send(volume.edited(box, :box("4x"), now()).writes)  // Nothing, since it doesn't convert.
  send(volume.edited(box, :box("43"), now()).writes)  // amp(43)
  send(volume.notified(amp, :amp(40), now()).writes)  // Nothing, since it's the echo of 43.
  send(volume.notified(amp, :amp(70), now()).writes)  // The knob was turned, but the box is busy.
  send(volume.blurred(box, now()))                    // box("70")
}
```

Send every write that's returned, in order, and report each input just once.

| Call | What it does |
|-|-|
| `link(link)` | Adds an endpoint for good, and sends it nothing yet. It fails if the endpoint can't show the value. |
| `set(value, now)` | Changes the value from the program. It fails if some endpoint can't show it. |
| `edited(endpoint, input, now)` | Reports input that you know a person made. |
| `notified(endpoint, report, now)` | Reports a notification, which may be a change or only the result of a write. |
| `acknowledged(endpoint, number, report, now)` | Reports a reply that carries a write's `number`. |
| `focused(endpoint)`, `blurred(endpoint, now)` | Holds back an endpoint's updates while it's being edited, and then releases the newest. |
| `refresh(endpoint, now)` | Writes the value to one endpoint whatever it holds, as for Escape or a reconnection. |
| `resend(now)` | Writes the value again to [each endpoint that missed it](#if-writes-get-lost). |
| `poll(now)`, `next_poll()` | Returns the updates that [a slow device](#if-a-device-is-slow) is now ready for, and says when to ask next. |
| `value`, `change` | Gives the value, and the number and origin of the change that set it. |
| `status`, `last_seen`, `awaited_echoes` | Says whether an endpoint is in step, what it last showed, and which writes it still has to answer. |

## What the binding makes of a report
An endpoint's *reading* is the form that it was last known to show, from its own input, its answer to a write, or the write itself if it never answers. A form *converts* if its endpoint's `to_value` can read it, and every endpoint's `to_form` can show the result.

A notification is one of these, and `notified` returns a verdict that says which.
- An *echo* matches a write that's still expected to come back, and *answers* the oldest such write. The link's settings say what matches, and when a write times out. An echo never begins a change. But if its write *crossed* on the way with a change made at the endpoint, it returns one write that puts the change back.
- A *repeat* equals the reading, as a routine status report does, and changes nothing. Once the newest write has timed out, though, this old reading shows that the write didn't take, and is a change. One such change can't undo another, so devices that ignore writes don't take turns forever.
- Any other report that converts is a change, which is written once to each other endpoint that needs it.
- A report that fails to convert is *typed* bad input if the endpoint has focus, as is any that comes by `edited`. It stays where it is, even after the blur. It gives way to newer input there, a `refresh`, or a change while the endpoint doesn't have focus.
- Without focus, such a report is *garbled*. Later reports are judged as if it had never come, and any write may go over it. The next change does so even if the endpoint already had that form, and such a write is called a *repair*.

`last_seen` shows both kinds of bad report, and `status` says `:invalid`.

A numbered reply depends on whether it converts, and whether it matches its write.

| | It matches | It doesn't match |
|-|-|-|
| **It converts** | It answers the write. | It answers the write. For the newest write it's a *refusal*: the value stays, `status` says `:out_of_step`, and the next change or resend writes there again. |
| **It doesn't convert** | It's an *"OK"*, which answers the write and becomes the reading. The first notification that converts and matches that write takes its place, however late, and is judged as the old reading would be. | It's garbled, even with focus, and answers nothing. |

## Choosing a link's settings
Set `echoes` by how the endpoint answers writes.

| `echoes` | Use it for an endpoint that |
|-|-|
| `:silent` | Never reports a write, like most widgets. |
| `:numbered` | Replies with the write's number. Prefer this, since the least has to be guessed. If a reply is lost, a notification that would otherwise be a change can stand in for it. |
| `:in_order` | Reports its new state after writes, in order, and may skip some. |
| `:any_order` | Does the same, except that its reports can overtake each other. |

`is_echo` says whether a report matches a write. By default it's `==`, except that any two forms that hold a NaN match. Give your own for any endpoint that rounds, even a `:numbered` one, and keep it as narrow as the real rounding allows.

`echo_timeout` is how long a write is expected, and is 10 seconds by default. Make it longer than the slowest reply. The newest write's echo is recognized even after that, unless the endpoint has changed since.

### If a device is slow
A link's `gap` and `wait` are its *pace*. Both are zero by default, which holds nothing up. After a write, the next may go once the gap has passed, and either that write has been answered or has timed out, or the wait has passed.
- For `gap`, use the shortest interval that the device can take, such as its rate limit. Zero will do if it only echoes once it's ready for more.
- Make `wait` longer than its slowest usual reply, such as 1 second for one that takes 250 ms. If it's much longer, a lost echo holds up the newest value for that long. It does nothing on a `:silent` link, whose writes count as answered at once.

A write that the pace forbids is *queued*, though the value changes at once. An endpoint has at most one queued update, which carries whatever value is current when it goes. A later change, answer or blur may return it, but otherwise only `poll` does, so **a program with a paced link has to poll.** After each event, ask `next_poll()` how long you may sleep, and send what `poll(now)` then returns. demo/paced.stet has that loop, in which a drag of 70 steps sends 8 writes.

### If writes get lost
Nothing is resent by itself. An endpoint has *missed* the value if its write timed out unanswered or was refused, and `status` then says `:unconfirmed` or `:out_of_step`. Call `resend(now)` every few seconds to write to those endpoints again, with no limit on tries. If an endpoint has focus, or its pace doesn't allow a write yet, nothing is held or queued for it, and it waits for a later resend. A resend also leaves typed bad input alone, and leaves a queued update to `poll`. It can't tell when a `:silent` endpoint has missed the value, so use `refresh` for those.

A write that timed out may only have been late. So on an `:in_order` or `:any_order` link, its resend is allowed a second echo.

## Limits
Without write numbers the binding has to guess what a report means, and even with them a message can be lost. The likeliest trouble comes first.

1. **A status report that isn't exactly the reading is a change,** and undoes a drag that's on its way. That includes 21 after 20 even if `is_echo` allows for the difference, "020" after "20", and a new device's first report. Remove jitter and differences of spelling before you call `notified`, and pass on a new device's level before you allow edits.
2. **An echo that's late, or that `is_echo` doesn't match, is a change,** and two such devices can keep correcting each other. Make `is_echo` cover the real rounding, and the timeout cover the slowest reply.
3. **After a lost write, the old reading can beat the resend** and take the value back. A device that reports more often than you resend will usually win. Calling `resend` just before each `notified` helps, unless focus or the pace is in the way.
4. **A real change that matches an expected write is taken for its echo.** If an echo was skipped, turning the knob to that level is ignored or put back until the timeout, `status` may say `:in_step`, and a true echo may count as a change. With a tolerance under `:any_order`, that can be any level that a drag has just passed. On a `:numbered` link the write then can't be refused or resent, and a report of what its reply showed can be a change. A narrow `is_echo` and a short timeout make this rarer.
5. **A device that only reports a new level is resent to forever** if a write rounds to the level that it already has. A write is then nearly always expected, so turning its knob away and back is undone. Round in `to_form`, so that it isn't sent a level that it's known to show.
6. **Typing is only protected once you report it.** Call `focused`, or bad input that comes by `notified` is garbled and may be written over. Even so, a write that's already on its way can land on typing. If that was bad input, the box stays `:invalid` and isn't updated at the blur, so offer a `refresh`.
7. **Under `:any_order`, status reports can undo a drag,** with nothing lost or reordered. If the drag comes back to the old level, a report of that is taken for the later write's echo, and the next reports can be changes. An overtaken echo that matches a newer write does similar harm. Use `:in_order` or `:numbered` if the device allows, or don't pass on its status reports.
8. **A lost or overtaken report can leave a device out of step,** or make a later status report a change. On a `:numbered` link, a report of an older write's level is a change once a newer write has been answered. If a device both replies to a write and notifies you of it, pass on just one of the two.
9. **A resend can't see every miss.** If a write lands on a turn of the knob and its echo is lost, or a status report is taken for a lost write's echo, the device is wrongly `:in_step`. Its next report after the timeout sets the value. A `refresh` mends it, so make one after a reconnection.
10. **A lost resend can cost a value that was safe.** After a refusal the old reading is a repeat, but once a resend has timed out it's a change. The remedy for limit 3 helps here too.
11. **One unreadable report from a device with focus counts as typed.** A resend passes over the device until something replaces that input, and even much later a report of its old level can undo an edit. Only report focus where someone can type, or drop a device's unreadable reports while it has focus.
12. **Some devices can keep the value changing forever.** One that confirms a write, by "OK" or otherwise, and then reports its old level looks as if its knob was turned back. So does a `:silent` one that ignores a write and sends status reports, so don't link such a device as `:silent`.
13. **An "OK" only works by `acknowledged`.** By `notified`, under `:in_order` or `:any_order`, it's an echo that becomes the reading, so the next status report is a change. Don't pass it on, and the report of the new level will be the echo.
14. **A report that fails to convert is still an echo if `is_echo` matches it,** under `:in_order` and `:any_order`. An error code of -1 can pass for the echo of 0, and hide a lost write. Have `is_echo` refuse such codes.
15. **A second echo is a guess.** While one is allowed for, turning the knob to the level that was resent is ignored. One that also matches a later write is taken for that write's, so with a tolerance a true echo may be a change. A `refresh`, a change to the same form and the resend of a refusal allow for none.
16. **A form that holds a NaN can't be compared.** It's never a repeat, each change sends it again, and by default it matches any other with a NaN, which hides a refusal. Have `to_value` refuse a NaN, or keep it out of your forms. If you let one through, your own `is_echo` has to match it.
17. **A long timeout costs memory,** since the binding remembers its last two writes to an endpoint and any that haven't timed out. Under `:any_order` it costs time too, if echoes are skipped. An "OK" to a forgotten write is usually garbled.
18. **An endpoint from another binding usually isn't noticed.** The call acts on the endpoint that was linked in the same position, and panics if there's none.

## What's proved
These hold over any run of calls, with any pace, if the times that you pass never go backward (proved.stet). The first three leave out the write that `refresh` returns.
- No change writes to an endpoint twice, not counting resends.
- Nothing is written to an endpoint between `focused` and `blurred`.
- No endpoint is written to sooner than its pace allows.
- While an update is queued, a poll is due no later than its pace allows. With no gap and no wait, none is ever queued.
- Typed bad input stays on record as `:invalid`, and isn't written over, until it gives way in one of the three ways above.
- No update is forgotten. From the first change after an endpoint is linked, its latest write or input stands for the current value, unless it has focus, typed bad input or a queued update.
- Except on a `:silent` link, a notification that matches a write never begins a change until that write times out or is answered. Unless the link is `:any_order`, an answer to a later write counts too.
- A notification is only an echo if it matches a write that was really returned for that endpoint, and that's the newest or hasn't timed out. It's only a repeat if it equals the reading or `last_seen`, or matches a write that was really returned.
- If nothing happens but resends and reports of old readings, the value changes at most once.

These hold for each call. The claims in bindings.stet and proved.stet give them in more detail.
- An edit is accepted exactly when it converts. Otherwise it causes no write, leaves the value and the other endpoints alone, and its verdict says why, naming the first endpoint that can't show it.
- Each write carries the current value, converted straight to its endpoint's form. An edit's writes never go to the endpoint that it came from.
- An echo, a repeat and a garbled report leave the value and all other endpoints alone, and the last two return no write.
- An echo that matches an expected write newer than any answered becomes `last_seen`, unless typed bad input is there.
- An old reading never undoes a queued update.
- No change begins from a report that matches a resend while that's on record for a second echo, or that matches the newest write while its "OK" is the reading.
- The awaited reply to a write of the current value causes no other write. It gives `:in_step` if it matches, `:out_of_step` if it only converts, and otherwise `:invalid`.
- A resend leaves the value alone, and only writes to endpoints that have missed it or whose last report was garbled. It writes to each that's `:unconfirmed` or `:out_of_step`, unless focus or the pace is in the way.
- A poll returns a write exactly when `next_poll` says that one is due, and any next poll is then due later.

Where these speak of a reading, `status`, `last_seen` or an answered write, they go by the binding's own record. The proofs are for values and forms that are Ints, with conversions and echo tests given by arbitrary tables. Those about one call are also proved for the calls and types that demo/main.stet uses. They cover calls that return, and say nothing about whether writes arrive, or whether your `is_echo` fits the device.

## What's only tested
- That the binding's record is right. That covers most of `status` and `last_seen`, `awaited_echoes`, the numbers that writes carry, just when a write times out, and how long a resend or an "OK" stays on record.
- That every echo that arrives in time is recognized, even if an earlier one was taken for the wrong write's. That can fail once an echo has come after its timeout.
- That a repeat is recognized, and so is the newest write's late echo.
- That a reply to an older write is tested against that write.
- That later reports are judged as if a garbled one had never come, and that the right writes go over it.
- That an endpoint isn't sent what it already shows, and that a crossed change is put back.
- That the pace holds up a write no longer than it should, and that a queued update is dropped when it should be.
- That the traffic stops, and that real endpoints end up in step.
- That one resend makes up for lost writes and echoes, if no knob is turned, no status report comes, and no echo is late or out of order.

Beside worked examples, the tests compare a binding with a slow model after every call, and run it among simulated people and devices whose messages are delayed, reordered and lost. AGENTS.md has a map of the code and the tests, and NOTES.md has the finer rules.
