// A thermostat's target temperature is shown in three places: a slider in whole degrees Celsius, a
// text box in Fahrenheit, and the thermostat itself, which has steps of half a degree and answers
// late. This plays out a short session, and prints what the binding makes of each event.
import bindings { Binding, Link, Outcome, Write }

type Form = slider(Int) | box(Text) | thermostat(F64)

fn to_slider(celsius: F64) -> Form? { :slider(try celsius.round().to_int()) }
fn to_box(celsius: F64) -> Form? { :box((celsius * 1.8 + 32.0).to_fixed(1)) }

fn to_thermostat(celsius: F64) -> Form? {
  if 5.0 <= celsius <= 35.0 { :thermostat((celsius * 10.0).round() / 10.0) } else { none }
}

fn to_celsius(form: Form) -> F64? {
  match form {
    :slider(celsius) => F64(celsius)
    :box(fahrenheit) => ((try fahrenheit.trim().to_float()) - 32.0) / 1.8
    :thermostat(celsius) => celsius
  }
}

fn is_thermostat_echo(written: Form, report: Form) -> Bool {
  written is :thermostat(celsius) and report == :thermostat((celsius * 2.0).round() / 2.0)
}

// A real program would move the slider, fill the box or call the thermostat here.
fn send(event: Str, writes: [Write<Form>]) {
  Console.print(event)
  for write in writes { Console.print("    write {write.form}") }
}

fn show(event: Str, outcome: Outcome<Form>) {
  verdict = match outcome.verdict {
    :changed => "a change"
    :echo(_) => "an echo"
    :repeat => "nothing new"
    :unreadable => "not a number"
    :unshowable(_) => "out of range"
  }

  send("{event}: {verdict}", outcome.writes)
}

fn now() -> MonotonicTime { Clock.monotonic() }

fn main() {
  var target = Binding<F64, Form>.new(20.0)
  slider = target.link(Link { to_form: to_slider, to_value: to_celsius, echoes: :silent })
  box = target.link(Link { to_form: to_box, to_value: to_celsius, echoes: :silent })
  thermostat = target.link(Link {
    to_form: to_thermostat,
    to_value: to_celsius,
    echoes: :in_order,
    is_echo: is_thermostat_echo,
  })

  send("The program starts", target.set(20.0, now()))
  show("The slider is dragged to 23", target.edited(slider, :slider(23), now()))
  show("The thermostat says 20", target.notified(thermostat, :thermostat(20.0), now()))
  show("The thermostat says 23", target.notified(thermostat, :thermostat(23.0), now()))

  target.focused(box)
  for text in ["", "7", "70"] {
    show("Ann types \"{text}\"", target.edited(box, :box(text), now()))
  }

  show("The thermostat says 21", target.notified(thermostat, :thermostat(21.0), now()))
  show("Its dial is turned to 18.5", target.notified(thermostat, :thermostat(18.5), now()))
  send("Ann leaves the box", target.blurred(box, now()))
}
