README.md explains the words that are used here.

# Rules that must always hold
1. One edit causes at most one write to each other endpoint, however late that write is sent. A
   queued update is its change's one write. A `refresh` or a resend is asked for, and is extra.
2. A recognized echo never starts a new change, even when rounding altered it. Nor does a report
   that converts and matches the newest write, while that write's "OK" is the reading.
3. Nothing overwrites what I'm typing. Only the program's own `refresh` writes to an endpoint that
   has focus. Bad input that I typed stays where I typed it, and changes nothing else.
4. No update is forgotten. Every endpoint is given the current value, unless it has focus, holds
   typed bad input, or has an update queued.
5. A real change isn't swallowed. A notification that converts is a change, unless it's the reading
   or matches a write that was really sent there. Any notification is only called an echo if it
   matches such a write, and that's the newest or hasn't timed out.
6. A garbled report, whether a notification or a numbered reply, never turns a later echo or routine
   report into a change. That leaves out a device that confirms a write, by "OK" or otherwise, and
   then reports its old level, since that can't be told from a knob that was turned back.
7. Devices that ignore writes can't keep the value changing forever. That leaves out the same
   device, a `:silent` endpoint that sends status reports, and a reading that holds a NaN.
8. Except by a `refresh`, no endpoint is written to sooner than its pace allows. While an update is
   queued a poll is due, and a poll at that time always returns a write. With no gap and no wait,
   nothing is ever queued.
9. A resend never changes the value or begins a change. It sends nothing to an endpoint that's in
   step, is awaiting its echo, or has only been linked.

# Other rules
## Changes and writes
- Every valid `edited` and `set` is a new change, even if the value is the same. The change that's
  reported last wins, even over one that was held for the endpoint it came from.
- An endpoint isn't sent a form that it already shows or is about to, unless that write timed out
  or was refused, or a garbled report or a crossing has left in doubt what it shows.
- Valid input isn't reformatted where it was typed, until a later change, a crossing or a `refresh`.
- A call returns its writes in the order that their endpoints were linked.

## Echoes and repeats
- Under `:in_order`, a report that would be a repeat is only tried against the oldest expected write.
- Under `:any_order`, the writes that one report could answer are *tied*. Until they time out, a
  report that matches one of them can answer any other. An echo that only counts by a tie leaves the
  reading alone. One that matches an expected write newer than any answered becomes the reading,
  whichever write it's counted for.
- After a timeout the old reading is still a repeat if that write was a repair, if an update is
  queued but not held, or if the current change began from an old reading, even after a `refresh`.
- A second echo has to convert, and to be no repeat. It's allowed for until the resend times out, a
  change begins at that endpoint or, under `:in_order`, a later write has echoed. It becomes the
  reading, unless a later write has echoed.

## Numbered replies
- A notification only stands in for the reply to an expected write that's newer than any answered.
  That write's reply, or an older one's, is then ignored, unless it crosses with a change made at
  the device, which it puts back.
- A reply can be a refusal on any link, if it's the first answer to the newest write and no input
  has come since. It causes no write, though it may release a queued update of another form.
- An "OK" only becomes the reading if no answer to its write or a later one came first. It stays the
  reading through garbled reports, focus and later writes. The one report that takes its place
  counts as the old reading even if it holds a NaN, because of rule 2.
- A reply to a forgotten write that fails to convert is garbled, unless it matches the newest write,
  and an answer to its own write or a later one came first.

## Bad input
- No echo or reply replaces typed bad input as the reading. Any other report that converts is the
  edit that corrects it. Once it has given way, the same notification with focus is typed again.
- A garbled report stops making its endpoint `:invalid` at any write, or at the next notification or
  reply that isn't garbled. The same garbled notification again is a repeat, unless the endpoint now
  has focus, or a write has since timed out. A garbled reply is recorded anew each time.
- No repair is sent if the endpoint has focus at the change, or a write is still on its way.
- A resend of a repair is a repair, even after a refusal. So is a later change's write of that form,
  if the repair is unanswered or its refusal showed that very form. A repair that comes straight
  after a resend isn't a later write when the resend's second echo is judged, because of rule 6.

## The pace and resends
- A gap or a wait below zero counts as zero. Only an answer to the newest write ends the wait, and a
  change made at the endpoint is no answer. A `refresh` ignores the pace, which then runs from it,
  as it does from a resend.
- A queued update gets its number and its timeout when it goes. Focus turns it into a held one. Its
  status is `:queued`, unless a garbled report makes that `:invalid`. Typed bad input gives way to a
  change as soon as its update is queued.
- A queued update is dropped by a `refresh`, by a later change that needs no write there, and by
  valid input or typed bad input there. If it would only repeat a write that timed out, a late answer
  to that write drops it too, even a refusal. A queued repair still goes if a repeat or an echo ends
  the garbled report first, or if the endpoint has had focus meanwhile.
- A garbled report doesn't hide a missed write from a resend, though the status is `:invalid`.
- A resend doesn't use up a change's one write. If a change sent nothing because its form was on its
  way, and that write and its resends all time out, a blur or an older write's reply still sends
  the change's own. A refusal of that form does use it up.
