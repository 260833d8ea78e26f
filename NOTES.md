# Open questions
- **Should rule 7 cover devices whose old reading can't be recognized?** Here it doesn't, in two
  cases. A `:silent` endpoint has no timeout, so its old reading is taken for someone moving it
  back. A reading that holds a NaN is always new. If such a device ignores writes and keeps
  reporting, each report can be a change. Stopping that would swallow real changes.

# Rules that must always hold
1. One edit causes at most one write to each other endpoint, however late that write is sent.
2. A recognized echo never starts a new change, even when rounding altered it.
3. Nothing overwrites what I'm typing. Only the program's own `refresh` writes to an endpoint that
   has focus.
4. Bad input that I typed stays where I typed it, and changes nothing else.
5. No update is forgotten. Every endpoint is given the current value, unless it has focus or holds
   bad input that was typed.
6. A garbled report never turns a later echo or routine report into a change.
7. Devices that ignore writes can't keep the value changing forever.

# Other rules
- Typed input that fails to convert stays through all editing and through losing focus. It only
  gives way to a change that begins after that, or to `refresh`.
- Input that can be read, but that another endpoint can't show, also fails to convert.
- A write that lands on typed bad input doesn't end `:invalid`, since its echo may just be slow. So
  a box can show an older value while it's `:invalid`, and isn't updated on blur.
- If a write crosses with a change made at the same endpoint, its echo causes the current value to
  be sent back, once. That finishes the current change, and doesn't start one.
- A report that could be an echo or a real change is an echo. So if a device skips an echo, turning
  its knob to that value within the timeout is ignored or put back, and `status` may say `:in_step`.
  With a tolerance under `:any_order`, that can be any value that a drag has just passed.
- An endpoint from another binding usually isn't refused.
- The change that's reported last wins, even over one that was held for the endpoint it came from.
- An endpoint isn't sent a form that it already shows or is about to, unless that write timed out
  or was refused, or a garbled report or a crossing has left in doubt what it shows.
- An echo that matches no unanswered write, and only counts by a tie, leaves `last_seen` at the last
  report that wasn't garbled.
- Valid input isn't reformatted where it was typed, until a later change, a crossing or a `refresh`.
- A numbered reply is tested by `is_echo` on any link, if it's the first for the newest write and
  no input has come since. A refusal causes no write, even if a later change had the same form.
- A garbled report may be what the endpoint really shows, so the next change is written there
  even with the same form, unless it has focus by then or a write is still on its way. Any write
  ends that `:invalid`.
- The same garbled report again is a repeat, unless the endpoint now has focus, when it was typed,
  or a write has since timed out.
- Every valid `edited` and `set` is a new change, even if the value is the same.
- Once the newest write has timed out, a repeat of the endpoint's old reading is a change, since it
  shows that the write didn't take. That leaves out a write that only a garbled report caused.
  If the current change itself began from such a reading, it's a repeat, even after a `refresh`.
- A form that holds a NaN is never a repeat, and each change sends it again, since its other parts
  can't be compared.
- If several endpoints can't show a value, the refusal names the one that was linked first.
- An endpoint that can't show the current value can't be linked. Endpoints are never unlinked.
