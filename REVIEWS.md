Since these reviews, bugs 1 to 4 and gaps 1 and 10 have been fixed. The other gaps still stand.

# Review of 2027-01-07, at 90a7364
I tried the resend beside focus, the pace, refusals, late echoes and unreadable reports, and with
zero, negative and huge durations. I ran README.md's two programs from another project, and 144,000
random drags over a link that loses one write in five, with rounding, status reports and lost echoes.
With resends every device ended at the right level, except where status reports met lost echoes or
an `:any_order` link (gaps 1 and 2). 40,000 writes to one device took under 2 s, or 9 s under
`:any_order` with a tolerance and a timeout of a day.

Below there's a silent slider, and a device with a timeout of 10 s. The value is 20, and the device
has answered that, its write 1. Forms are Text, read by `to_int`. Times are in ms.

## Bugs
**1. An unreadable numbered reply lets a routine report undo an edit, and can loop forever.** The
device is `:numbered`.
- Edit the slider to 80 at 0. Call `acknowledged(device, 2, "ERR")` at 200, and
  `notified(device, "20")` at 1,000.
  - Right: a repeat, and the value stays 80 for a resend to send. Rule 6 says that a garbled report
    never turns a routine report into a change, and SPEC.md that input that fails to convert changes
    nothing else. It is a repeat if that reply shows "20", is lost, or comes by `notified`.
  - Seen: `:changed`. The slider is sent 20, the device is `:in_step`, and a resend returns nothing.
- It also undoes an edit that the device took. Let it round down to 5s, with an `is_echo` to match.
  Edit to 22 at 0 and to 80 at 50. The reply to write 2 is "2#" at 200, it reports "20" at 220, and
  the reply to write 3 is "80" at 250.
  - Right: all end at 80, as they do if that first reply is "20" or is lost.
  - Seen: the value goes to 20, and the reply to write 3 returns a write of 20 to the device.
- Link a second such device, which reports "30". Both ignore their writes and reply "ERR" to each,
  and they report "20" and "30" in turn, one a second.
  - Right: the value stops changing (rule 7), as it does if the replies show "20" and "30".
  - Seen: each of 1,000 reports is a change.

**2. A resend's own echo can undo a newer edit, if the write that it repeats was only late.** The
device is `:any_order`, and echoes exactly. Edit the slider to 80 at 0, and resend at 10,000, which
is write 3. Write 2's echo of 80 comes at 10,050. Edit to 60 at 10,100. Its echo comes at 10,200, and
write 3's echo of 80 at 10,250.
- Right: an echo, and the value stays 60. It came 250 ms after its write, and the ticket says that a
  resend's echo is recognized like any other. Write 2's echo was past its timeout, but README.md
  allows that for the newest write, and without the resend the value stays 60.
- Seen: `:changed`, and the slider is sent 80.
- Under `:in_order` with a tolerance of 1 nothing has to overtake. The echoes are 79 at 10,050, 81 at
  10,150 and 60 at 10,250. The 81 is `:changed`, and the device is then sent 81.

**3. A garbled report can still turn a routine report into a change, by way of a refusal.** This is
rare, and only loses precision. The value is in tenths, and the device shows whole numbers. It's
`:numbered`, and its `is_echo` rounds down to 5s. It reports "72" at 0 and "x" at 10. The value is
edited to 723 at 20, and the reply to that write, number 2, is "72" at 100. The value is edited to 724
at 200, and that write is lost. The device reports "72" at 11,000.
- Right: a repeat, and the value stays 724 (rule 6). That's what happens without the "x", when
  neither write is sent.
- Seen: `:changed`, and the value is 720.

## Gaps for the owner to decide
README.md or NOTES.md allows each of these. I saw each of them, and they could hurt on a lossy link.
1. **One lost numbered reply can undo a drag.** Edit to 50 at 0 and to 80 at 100, and lose the first
   reply. A status report of 50 at 150 is a change, so the slider goes back to 50, and the reply of
   80 has the device put back too. README.md recommends `:numbered`, but with status reports and lost
   echoes, 98% of my random runs had such a change, against 3% under `:in_order`.
2. **A resend can't see every miss.** In both cases the device is at 80 and called `:in_step`, a
   resend returns nothing, and its next report after the timeout sets the value to 80.
   - Under `:any_order`, edit to 80 and back to 20, and lose the second write. A status report of 20
     that comes before the echo of 80 is taken for the lost write's echo.
   - The knob is turned to 70 while a write of 80 is on its way, and that write's echo is lost.
3. **A lost resend can cost a value that was safe without it.**
   - 80 is refused at 200, and the resend at 3,000 is lost. A report of 20 at 13,500 takes the value
     back to 20. With no resend it's a repeat.
   - The device rounds 83 to 80, and its reply comes at 10,100, just after a resend that's lost. A
     report of 80 at 20,000 replaces 83 with 80, though the device had confirmed the value.
4. **The old reading can beat the resend.** It takes the value back if it comes between the timeout
   and the next resend (the ticket's case 6), so a device that reports more often than you resend
   will usually win. With focus, or a gap of 15 s, it wins even after a resend at 10,000, which
   passes over the device. That bears on the open question in NOTES.md.
5. **A device that only reports when its level changes is resent to forever.** It rounds down to 5s,
   and is sent 22 while at 20, so it says nothing, and each resend after a timeout writes 22 again.
   A write is then nearly always expected. Turn its knob to 25 and back to 20, and the 20 is taken
   for an echo, so the device is sent 25.

# Second review of 2027-01-07, at 15920a6
I looked at devices that do only what their link allows, and at the limits that README.md and
NOTES.md name. From another project I made 30 million short random runs against one simulated device,
on each link that echoes, with and without a pace. Each mixed up to four of skipped or overtaking
echoes, lost writes, status reports, knob turns, focus, garbled and typed input, refreshes, resends
and timeouts. I also tried times that go backward, and released a program whose forms are records of
floats. 30 s of edits at 1,000 a second took under 10 ms with `:in_order`, and up to 16 s with
`:any_order` when every other echo was skipped.

The setup is as above, and the numbering goes on from there. I didn't try bugs 1 to 3 again.

## Bugs
**4. After a drag that overshoots, a routine report can undo a later edit, and a knob turn is
ignored.** The device is `:any_order`, and echoes exactly. Edit the slider to 50 at 0, to 80 at 50 and
back to 50 at 100. The device takes all three writes and skips the first echo, as its link allows. So
it reports "80" at 250 and "50" at 300, after which `last_seen` is "80". Each case goes on from there.
- Edit to 70 at 60,000. The device reports "50" at 60,050, and echoes "70" at 60,200.
  - Right: a repeat, and all end at 70. README.md says that a repeat of the last report isn't an edit,
    and the newest write hasn't timed out. Its warning is about lost or reordered messages, and there
    are none. It is a repeat under `:in_order`, or if the first echo isn't skipped.
  - Seen: `:changed`. The slider is sent 50, and the echo of 70 has the device put back to 50.
  - Resending every 3 s doesn't prevent it, with the edit at 10,000 and the report at 10,150.
- With a gap of 100 ms, and the first three edits that far apart, edit to 60 at 60,000 and to 70 at
  60,010, which is queued. The device reports "50" at 60,050.
  - Right: a repeat, since README.md says that the old reading is one while an update is queued.
  - Seen: `:changed`, and 70 is never sent.
- The knob is turned to 80 at 3,000.
  - Right: a change, as under `:in_order`. The last report was "50", and the write of 80 has echoed.
  - Seen: `:repeat`. The value stays 50, and a resend at 12,000 puts the device back to 50.

## Gaps for the owner to decide
I saw each of these. Unless it says otherwise, the device is `:in_order`.

6. **Any status report that isn't exactly the last one undoes a drag.** Edit to 80 at 0. Each of these
   at 50 is a change, and the answer to the write of 80 then has the device put back.
   - "21", from a device whose `is_echo` allows a difference of 1.
   - "020", from a `:numbered` device whose reply said "20". It converts to the same value.
   - "55", from a device that has only been linked, and has been at 55 all along.
7. **Under `:any_order`, status reports can undo a drag with nothing lost or reordered.** Edit to 80 at
   0, to 20 at 50 and to 60 at 210. The device reports its status, "20", at 60, echoes "80" at 200,
   reports that again at 220, and echoes "20" at 250 and "60" at 400. The value ends at 20, and the
   device is sent 20. Under `:in_order` all end at 60.
8. **One garbled report while a device has focus does lasting harm,** since it counts as typed. The
   device gets focus, reports "x" and loses focus.
   - A minute later, edit to 80. A routine "20" before the echo is a change, and undoes the edit. The
     same happens to a queued update, even if the device has echoed a write since the "x".
   - If a write of 80 was lost just before the "x", a resend at 10,000 returns nothing.
9. **A report that fails to convert is an echo if `is_echo` matches it.** The device reports "-1" for
   an error, which `to_value` refuses, and `is_echo` allows a difference of 1. Edit to 0, and lose the
   write. The "-1" makes it `:in_step`, a resend returns nothing, and its next "20" is a change.
   README.md says that such a report is garbled, and doesn't warn that `is_echo` is asked first.
10. **The same typo twice can be written over.** "4x" comes by `notified` with focus. After the blur,
    an edit to 80 is written there, and its echo is skipped. "4x" is typed again with focus, which is
    a repeat, and a resend after the blur and the timeout writes over it. By `edited` it stays.
11. **A NaN anywhere in a form hides a refusal.** With the default `is_echo`, a `:numbered` device is
    sent the record (80, NaN) and replies (20, NaN). It's `:in_step`, and a resend returns nothing.

These limits, which the owner has already accepted, act as described: a knob turned to a skipped
echo's value, a write that lands on a typo, a `:silent` device's status reports, typing without focus,
and an endpoint from another binding.
