# Open questions
None.

# Rules that must always hold
1. One edit causes at most one write to each other endpoint, however late that write is sent. A
   queued update is its change's one write. A `refresh` or a resend is asked for, and is extra.
2. A recognized echo never starts a new change, even when rounding altered it.
3. Nothing overwrites what I'm typing. Only the program's own `refresh` writes to an endpoint that
   has focus.
4. Bad input that I typed stays where I typed it, and changes nothing else.
5. No update is forgotten. Every endpoint is given the current value, unless it has focus, holds
   bad input that was typed, or has an update queued.
6. A garbled report, whether a notification or a numbered reply, never turns a later echo or routine
   report into a change. That leaves out a device that confirms a write, by "OK" or otherwise, and
   then reports its old level, since that can't be told from a knob that was turned back.
7. Devices that ignore writes can't keep the value changing forever. That leaves out a `:silent`
   endpoint that sends status reports, a reading that holds a NaN, and a device that confirms a
   write and then reports its old level, since none of those can be told from a real change.
8. Except by a `refresh`, no endpoint is written to sooner than its pace allows.
9. While an update is queued a poll is due, and a poll at that time always returns a write.
10. With no gap and no wait, nothing is ever queued, and the pace changes nothing.
11. A resend never changes the value, and begins no change.
12. A resend sends nothing to an endpoint that's in step, is awaiting its echo, or has only been
    linked.
13. A notification is only called an echo if it matches a write that was really sent there, and
    that's the newest or hasn't timed out.
14. While an "OK" is the reading and its write is the newest, a report that converts and matches
    that write never begins a change.
15. A notification that converts is a change, unless it's the last reading or matches a write that
    was really sent there.

# Other rules
- Typed input that fails to convert stays through all editing and through losing focus. It only
  gives way to a change that begins after that, or to `refresh`.
- Input that can be read, but that another endpoint can't show, also fails to convert.
- A write that lands on typed bad input doesn't end `:invalid`, since its echo may just be slow. So
  a box can show an older value while it's `:invalid`, and isn't updated on blur.
- If a write crosses with a change made at the same endpoint, its echo causes the current value to
  be sent back, once. That finishes the current change, and doesn't start one. On a numbered link
  its reply does so even if a notification had answered the write before that change.
- A report that could be an echo or a real change is an echo. So if a device skips an echo, turning
  its knob to that value within the timeout is ignored or put back, and `status` may say `:in_step`.
  With a tolerance under `:any_order`, that can be any value that a drag has just passed.
- An endpoint from another binding usually isn't refused.
- The change that's reported last wins, even over one that was held for the endpoint it came from.
- An endpoint isn't sent a form that it already shows or is about to, unless that write timed out
  or was refused, or a garbled report or a crossing has left in doubt what it shows.
- An echo that matches no unanswered write, and only counts by a tie, leaves `last_seen` at the last
  report that wasn't garbled.
- Valid input isn't reformatted where it was typed, until a later change, a crossing or a `refresh`.
- A numbered reply that converts can be a refusal on any link, if it's the first answer to the
  newest write and no input has come since. A refusal causes no write, even if a later change had
  the same form. It does answer the write, so it may release a queued update of another form.
- A garbled report may be what the endpoint really shows, so the next change is written there
  even with the same form, unless it has focus by then or a write is still on its way. Any write
  ends that `:invalid`.
- A notification of the same garbled report is a repeat, unless the endpoint now has focus, when it
  was typed, or a write has since timed out. A garbled reply is recorded anew each time.
- An "OK" is only the reading if no answer to its write or a later one has made it old news, and no
  typed bad input is there. It stays the reading through garbled reports, focus and later writes.
- Every valid `edited` and `set` is a new change, even if the value is the same.
- Once the newest write has timed out, a repeat of the endpoint's old reading is a change, since it
  shows that the write didn't take. That leaves out a write that only a garbled report caused.
  If the current change itself began from such a reading, it's a repeat, even after a `refresh`.
  It's also a repeat while an update is queued there, but not once focus has made that a held one.
- A form that holds a NaN is never a repeat, and each change sends it again, since its other parts
  can't be compared. The one exception is a report that takes an "OK"'s place, because of rule 14.
- If several endpoints can't show a value, the refusal names the one that was linked first.
- An endpoint that can't show the current value can't be linked. Endpoints are never unlinked.
- Only an answer to the newest write ends the wait. A report that matches several writes answers the
  oldest, and a change made at the endpoint answers none.
- A queued update that would only resend a write that timed out is dropped if that write's echo or
  numbered reply comes after all, even a refusal, unless that's garbled.
- A queued update that only replaces a garbled report still goes if a repeat or an echo ends that
  report first, or if the endpoint has had focus meanwhile.
- Typed bad input gives way to a change as soon as its update is queued, so the status is then
  `:queued`, though the input is still there.
- A resend that focus or the pace forbids isn't remembered. Nothing is held or queued for it, so no
  blur or poll sends it, and it's left to a later resend.
- A resend passes over an endpoint whose update is queued, even if the pace now allows that. It's
  left to the poll.
- A garbled report doesn't hide a missed write from a resend, though the status is `:invalid`.
- A resend of a write that only a garbled report caused is such a write too, even after a refusal.
  So its timeout doesn't make the old reading a change. The same goes for a later change's write of
  that form, if the refusal showed that very form.
- If a write that only a garbled report caused comes straight after a resend, it doesn't count as a
  later write when the resend's second echo is judged, because of rule 6.
- A resend doesn't use up a change's one write. If a change sent nothing because its form was on its
  way, and that write and its resends all time out, a blur or an older write's reply still sends
  the change's own. A refusal of that form does use it up.
