// Edits, `set` and `link`, and what they write or refuse.
import bindings { Binding, CantShow, Change, Outcome }
import ./helpers { now }
import ./panel { Form, amp_link, box_link, forms, new_panel }

test "an edit is written once to each other endpoint, and says where it began" {
  var panel = new_panel()
  outcome = panel.volume.edited(panel.box, :text("43.26"), now())
  expect outcome.verdict == :changed
  expect forms(outcome.writes) == [:slider(43), :amp(43)]
  expect outcome.writes.map(write => write.to) == [panel.slider, panel.amp]
  expect panel.volume.value == 433
  expect panel.volume.change == Change { number: 2, origin: :endpoint(panel.box) }
  expect outcome.writes.all(write => write.change == panel.volume.change)
}

test "the program's own change goes to every endpoint" {
  var panel = new_panel()
  expect forms(panel.volume.set(555, now())) == [:slider(56), :text("55.5"), :amp(56)]
  expect panel.volume.change.origin == :program
}

test "an endpoint isn't sent what it already shows" {
  var panel = new_panel()
  expect forms(panel.volume.set(201, now())) == [:text("20.1")]
  _ = panel.volume.edited(panel.slider, :slider(30), now())
  expect forms(panel.volume.set(302, now())) == [:text("30.2")]
}

test "input that can't be read changes nothing else" {
  var panel = new_panel()
  expect panel.volume.edited(panel.box, :text("4x"), now()) == Outcome { verdict: :unreadable }
  expect panel.volume.value == 200 and panel.volume.change.number == 1
}

test "input that another endpoint can't show changes nothing else" {
  var panel = new_panel()
  outcome = panel.volume.edited(panel.box, :text("150"), now())
  expect outcome == Outcome { verdict: :unshowable(panel.amp) }
  expect panel.volume.value == 200 and panel.volume.change.number == 1
  expect forms(panel.volume.edited(panel.box, :text("20"), now()).writes) == []
}

test "a later change replaces typed bad input, even with the form that was there before" {
  var panel = new_panel()
  _ = panel.volume.edited(panel.box, :text(""), now())
  expect forms(panel.volume.edited(panel.slider, :slider(20), now()).writes) == [:text("20.0")]
}

test "the program can't set a value that an endpoint can't show" {
  var panel = new_panel()
  before = panel.volume
  expect panel.volume.set(1500, now()) fails CantShow { endpoint: panel.amp }
  expect panel.volume == before
}

test "a refusal names the first endpoint that can't show the value, wherever it was linked" {
  var volume = Binding<Int, Form>.new(0)
  position = each(0..3)
  endpoints = List.filled_by(3, index => {
    volume.link(if index == position { amp_link() } else { box_link() })
  })

  if each(false, true) { _ = volume.link(amp_link()) }
  refuser = endpoints[position]
  input: Form = :text("150")
  expect volume.edited(endpoints[each(0..3)], input, now()).verdict == :unshowable(refuser)
  expect volume.set(1500, now()) fails CantShow(refusal) and refusal.endpoint == refuser
  expect "{CantShow { endpoint: refuser }}" == "endpoint {position} can't show the value"
}

test "an endpoint that can't show the value isn't linked" {
  var volume = Binding<Int, Form>.new(1500)
  expect volume.link(amp_link()) fails CantShow { .. }
  _ = volume.link(box_link())
  expect forms(volume.set(1600, now())) == [:text("160.0")]
}

test "a binding with no endpoints just holds its value" {
  var volume = Binding<Int, Form>.new(1)
  expect volume.set(2, now()).is_empty() and volume.value == 2
}
