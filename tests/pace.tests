// A slider, and a slow device whose writes are paced. Times are in ms from the first edit.
import bindings { Binding, Echoes, Link, Outcome, Write }
import ./desk { Desk, paced, unpaced }
import ./helpers { at }

// The device has been sent 30 as write 2, and 50 is queued.
fn queued_desk(link: Link<Int, Int> = paced()) -> Desk {
  var desk = Desk.new(link)
  expect desk.drag(30, 0) == [(2, 30)]
  expect desk.drag(50, 10).is_empty()
  desk
}

test "a queued update waits for the echo and the gap, and then carries the newest change" {
  var desk = queued_desk()
  expect desk.binding.value == 50 and desk.status(10) == :queued and desk.due() == 1s
  expect desk.drag(55, 20).is_empty()
  change = desk.binding.change
  var slow = copy desk

  expect desk.echo(30, 60).is_empty() and desk.due() == 100ms
  expect desk.poll(99).is_empty()
  expect desk.binding.poll(at(100)) == [Write { to: desk.device, form: 55, number: 3, change }]
  expect desk.status(100) == :awaiting_echo and desk.due() is none

  expect slow.echo(30, 250) == [(3, 55)] and slow.binding.change == change
}

test "a queued update goes after the wait, and a poll neither resends it nor fills a new device" {
  var desk = queued_desk()
  expect desk.poll(999).is_empty() and desk.poll(1000) == [(3, 50)]
  expect desk.status(10_999) == :awaiting_echo and desk.status(11_000) == :unconfirmed
  _ = desk.binding.link(paced())
  expect desk.due() is none and desk.poll(11_000).is_empty()
}

test "while an update is queued the old reading is a repeat, even after the last write's timeout" {
  var desk = queued_desk(paced(each(:numbered, :in_order, :any_order)))
  expect desk.hear(20, 11_000) == Outcome { verdict: :repeat } and desk.binding.value == 50
  expect desk.status(11_000) == :queued and desk.poll(11_000) == [(3, 50)]

  // Once the update has itself timed out, the old reading shows that it didn't take.
  expect desk.hear(20, 20_999).verdict == :repeat and desk.hear(20, 21_000).verdict == :changed
}

test "a queued update is dropped by a drag back to what was last sent" {
  var desk = queued_desk()
  expect desk.drag(30, 20).is_empty() and desk.status(20) == :awaiting_echo and desk.due() is none
  var lost = copy desk
  expect desk.echo(30, 250).is_empty() and desk.status(250) == :in_step
  expect lost.poll(11_000).is_empty() and lost.status(11_000) == :unconfirmed
}

test "a change at the device drops a queued update, and the write that puts it back is paced" {
  var desk = queued_desk()
  outcome = desk.hear(70, 20)
  expect outcome.verdict == :changed and desk.due() is none
  expect outcome.writes.map(write => (write.to, write.form)) == [(desk.slider, 70)]
  expect desk.echo(30, 60).is_empty() and desk.status(60) == :queued
  expect desk.poll(100) == [(3, 70)] and desk.due() is none
}

fn paced_box() -> Link<Int, Int> { Link { ..unpaced(:silent), gap: 500ms } }

test "focus holds a queued update, and at the blur it goes or is queued again" {
  var desk = queued_desk(paced_box())
  expect desk.due() == 500ms
  desk.binding.focused(desk.device)
  expect desk.status(200) == :held and desk.due() is none
  var brief = copy desk

  expect desk.poll(500).is_empty() and desk.blur(600) == [(3, 50)]
  expect brief.blur(300).is_empty() and brief.due() == 500ms
}

test "typed bad input drops a queued update" {
  var desk = queued_desk(paced_box())
  expect desk.binding.edited(desk.device, -1, at(200)) == Outcome { verdict: :unreadable }
  expect desk.status(200) == :invalid and desk.due() is none and desk.poll(500).is_empty()
}

test "a refusal answers a write, and releases a queued update" {
  var desk = queued_desk(paced(:numbered))
  expect desk.reply(2, 20, 200) == [(3, 50)]
  expect desk.binding.value == 50 and desk.status(200) == :awaiting_echo
}

test "a refresh ignores the pace and restarts it, and a garbled report drops nothing" {
  var desk = queued_desk()
  expect desk.sent(desk.binding.refresh(desk.device, at(20))) == [(3, 50)] and desk.due() is none
  expect desk.drag(60, 30).is_empty() and desk.due() == 1020ms
  expect desk.echo(30, 200).is_empty()
  expect desk.hear(-1, 210) == Outcome { verdict: :unreadable }
  expect desk.status(210) == :invalid and desk.due() == 1020ms
  expect desk.echo(50, 300) == [(4, 60)]
}

test "a long drag sends a paced device 8 writes, and another device all 70" {
  var desk = Desk.new(paced())
  other = desk.add_device(unpaced(:in_order))
  var sent = List<(Int, Write<Int>)>()
  for ms in 0..3000 {
    var writes = desk.binding.poll(at(ms))
    if ms % 25 == 0 and ms <= 1725 {
      writes.append(desk.binding.edited(desk.slider, 21 + ms / 25, at(ms)).writes)
    }

    for (time, write) in sent {
      if time + 251 == ms {
        writes.append(desk.binding.notified(write.to, write.form, at(ms)).writes)
      }
    }

    for write in writes { sent.push((ms, write)) }
  }

  slow = sent.filter(((_, write)) => write.to == desk.device)
  expect slow.map(((_, write)) => write.form) == [21, 31, 41, 51, 61, 71, 81, 90]
  expect slow[7].0 == 1757
  expect sent
      .filter(((_, write)) => write.to != desk.device)
      .map(((_, write)) => (write.to, write.form))
    == List.filled_by(70, index => (other, 21 + index))
  for endpoint in [desk.slider, desk.device, other] {
    expect desk.binding.status(endpoint, at(3000)) == :in_step
      and desk.binding.last_seen(endpoint) == 90
  }
}

test "an endpoint's first write goes at once, and each keeps its own pace" {
  var binding = Binding<Int, Int>.new(0)
  endpoints = [300ms, 100ms, 200ms].map(gap => binding.link(Link { ..unpaced(:silent), gap }))
  expect binding.set(1, at(0)).size == 3 and binding.set(2, at(0)).is_empty()
  expect binding.next_poll() == at(100)
  var late = copy binding

  expect binding.poll(at(100)).map(write => write.to) == [endpoints[1]]
  expect binding.next_poll() == at(200)
  expect binding.set(3, at(200)).map(write => write.to) == endpoints[1..]
  expect late.poll(at(300)).map(write => write.to) == endpoints
}

test "a timeout ends the wait, but not the gap" {
  (gap, due) = each((100ms, 400ms), (700ms, 700ms))
  expect queued_desk(Link { ..paced(), gap, echo_timeout: 400ms }).due() == due
}

test "a silent endpoint's writes are answered at once" {
  expect queued_desk(paced(:silent)).due() == 100ms
}

test "a pace of zero or less holds nothing up, even if the times are out of order" {
  link = Link { ..unpaced(each(Echoes.all)), gap: each(0s, -1s), wait: each(0s, -1s) }
  var desk = Desk.new(link)
  expect desk.drag(30, 0) == [(2, 30)] and desk.drag(40, 0) == [(3, 40)]
  expect desk.drag(50, -5000) == [(4, 50)] and desk.due() is none
}

test "the longest pace doesn't overflow, and its poll still returns the write" {
  longest = Duration.from_ms(Int.max_value())
  var binding = Binding<Int, Int>.new(0)
  _ = binding.link(Link { ..paced(), gap: each(0s, longest), wait: longest, echo_timeout: longest })
  expect binding.set(1, at(0)).size == 1 and binding.set(2, at(10)).is_empty()
  expect binding.next_poll() == MonotonicTime.distant_future()
  expect binding.poll(MonotonicTime.distant_future()).size == 1
}

test "a queued resend is dropped if the write that timed out is answered after all" {
  var desk = Desk.new(Link { ..paced(), gap: 20s })
  expect desk.drag(30, 0) == [(2, 30)] and desk.drag(30, 11_000).is_empty() and desk.due() == 20s
  ms = each(12_000, 21_000)
  var refusing = copy desk, lost = copy desk

  expect desk.echo(30, ms).is_empty() and desk.status(ms) == :in_step and desk.due() is none
  expect refusing.reply(2, 20, ms).is_empty()
  expect refusing.status(ms) == :out_of_step and refusing.due() is none
  expect lost.poll(20_000) == [(3, 30)]
}

test "a repair is queued like any update, and its timeout still shows nothing" {
  var desk = Desk.new(paced(:numbered))
  expect desk.drag(30, 0) == [(2, 30)] and desk.reply(2, 30, 10).is_empty()
  expect desk.hear(-1, 20).verdict == :unreadable and desk.due() is none
  expect desk.drag(30, 30).is_empty() and desk.status(30) == :invalid and desk.due() == 100ms
  if each(false, true) {
    expect desk.hear(30, 40) == Outcome { verdict: :repeat } and desk.status(40) == :queued
  }

  if each(false, true) {
    desk.binding.focused(desk.device)
    expect desk.due() is none and desk.blur(50).is_empty()
  }

  expect desk.poll(100) == [(3, 30)] and desk.status(100) == :awaiting_echo
  expect desk.hear(30, 11_000).verdict == :repeat
}

test "typed bad input gives way to a later change, whose update is queued" {
  var desk = queued_desk(paced_box())
  _ = desk.binding.edited(desk.device, -1, at(200))
  expect desk.drag(30, 300).is_empty() and desk.status(300) == :queued
  expect desk.poll(500) == [(3, 30)] and desk.status(500) == :in_step
}

test "a change that's refused leaves another endpoint's queued update alone" {
  var desk = queued_desk()
  expect desk.drag(-1, 2000).is_empty() and desk.due() == 1s
  expect desk.poll(2000) == [(3, 50)]
}
