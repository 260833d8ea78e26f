// Devices that ignore their writes, and keep reporting what they showed before.
import bindings { Binding, Link, Outcome }
import ./helpers { is_within, now, steps_of, unless_negative }
import ./panel { Form, amp_link, forms, slider_link }

test "two devices that ignore writes only take the value back once" {
  var volume = Binding<Int, Form>.new(200)
  link = Link { ..amp_link(each(:numbered, :in_order, :any_order)), echo_timeout: 10s }
  _ = volume.link(slider_link())
  a = volume.link(link)
  b = volume.link(link)
  _ = volume.set(200, now())
  for device in [a, b] { _ = volume.acknowledged(device, 1, :amp(20), now()) }

  expect forms(volume.notified(b, :amp(30), now()).writes) == [:slider(30), :amp(30)]
  outcome = volume.notified(a, :amp(20), now() + 11s)
  expect outcome.verdict == :changed and forms(outcome.writes) == [:slider(20), :amp(20)]
  expect outcome.writes[1].to == b

  later = now() + 22s
  expect volume.notified(b, :amp(30), later) == Outcome { verdict: :repeat }
  expect volume.value == 200 and volume.status(b, later) == :unconfirmed

  // Once any other change has begun, an old reading counts again.
  var moved = copy volume
  _ = moved.set(200, later)
  expect moved.notified(b, :amp(30), later + 11s).verdict == :changed
  expect volume.notified(b, :amp(35), later).verdict == :changed
  expect volume.notified(a, :amp(20), later + 11s).verdict == :changed
}

type Level = Int where 0 <= it <= 4
type Answering = numbered | in_order | any_order

type Stuck {
  reading: Level,
  answering: Answering,
  tolerance: Level,
  timeout_seconds: Level,
  gap_seconds: Level,
  wait_seconds: Level,
}

type Which = Int where 0 <= it <= 2
type Act = report_status | garble | reply | refresh | resend | focus | blur | poll | wait

fn Stuck.link(self, is_paced: Bool) -> Link<Int, Int> {
  Link {
    to_form: unless_negative,
    to_value: unless_negative,
    echoes: match @answering {
      :numbered => :numbered
      :in_order => :in_order
      :any_order => :any_order
    },
    is_echo: is_within(_, _, @tolerance / 2),
    echo_timeout: @timeout_seconds * 1s,
    gap: if is_paced { @gap_seconds * 1s } else { 0s },
    wait: if is_paced { @wait_seconds * 1s } else { 0s },
  }
}

test "however devices ignore writes, the value stops changing" (
  devices: [Stuck; 3],
  start: Level,
  rounds: List<[(Which, Act); 8]>,
) {
  var binding = Binding<Int, Int>.new(0), time = now(), with_focus = Set<Int>()
  is_paced = each(false, true)
  endpoints = devices.map(device => binding.link(device.link(is_paced)))
  _ = binding.set(start, time)
  for (which, act) in steps_of(rounds) {
    endpoint = endpoints[which]
    reading = devices[which].reading
    match act {
      :report_status => _ = binding.notified(endpoint, reading, time)
      // With focus it would be someone's typing.
      :garble => if not with_focus.has(which) {
        expect binding.notified(endpoint, -99, time).verdict is :unreadable | :repeat
      }
      :reply => if binding.awaited_echoes(endpoint, time).last() is some(number) {
        _ = binding.acknowledged(endpoint, number, reading, time)
      }
      :refresh => _ = binding.refresh(endpoint, time)
      :resend => _ = binding.resend(time)
      :focus => {
        with_focus.add(which)
        binding.focused(endpoint)
      }
      :blur => {
        with_focus.swap_remove(which)
        _ = binding.blurred(endpoint, time)
      }
      :poll => _ = binding.poll(time)
      :wait => time += 1s
    }
  }

  keeps_resending = each(false, true)
  replies_are_garbled = each(false, true)
  for _ in 0..10 {
    for which, endpoint in endpoints {
      if binding.awaited_echoes(endpoint, time).last() is some(number) and replies_are_garbled {
        _ = binding.acknowledged(endpoint, number, -99, time)
      }

      time += 5s
      _ = binding.notified(endpoint, devices[which].reading, time)
      _ = binding.poll(time)
      if keeps_resending { _ = binding.resend(time) }
    }
  }

  // The program made one change, and each device's first report may be another. An old reading may
  // follow each of those.
  expect binding.change.number <= 2 * (1 + devices.size)
}
