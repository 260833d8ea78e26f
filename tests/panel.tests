// A binding for worked examples: a volume in tenths of a percent, shown in three places.
import bindings { Binding, Echoes, Endpoint, Link, Status, Verdict, Write }
import ./helpers { nearest_5, now }

pub type Form = slider(Int) | text(Text) | amp(Int)

pub data Panel { volume: Binding<Int, Form>, slider: Endpoint, box: Endpoint, amp: Endpoint }

// The slider shows whole percents.
fn to_slider(tenths: Int) -> Form? { :slider((tenths + 5) / 10) }

// The box shows one decimal place, and reads any number that isn't negative.
fn to_text(tenths: Int) -> Form? { :text("{tenths / 10}.{tenths % 10}") }

// The amplifier is sent whole percents, and refuses more than 100.
fn to_amp(tenths: Int) -> Form? {
  if tenths <= 1000 { :amp((tenths + 5) / 10) } else { none }
}

fn to_tenths(form: Form) -> Int? {
  match form {
    :slider(percent) | :amp(percent) => if 0 <= percent <= 1000 { percent * 10 } else { none }
    :text(text) => ((try text.to_float()) * 10.0).round().to_int(0, 10_000)
  }
}

// The amplifier only has steps of 5%, and takes the nearest.
fn is_amp_echo(written: Form, report: Form) -> Bool {
  written is :amp(percent) and report == :amp(nearest_5(percent))
}

pub fn slider_link() -> Link<Int, Form> {
  Link { to_form: to_slider, to_value: to_tenths, echoes: :silent }
}

pub fn box_link(echoes: Echoes = :silent) -> Link<Int, Form> {
  Link { to_form: to_text, to_value: to_tenths, echoes }
}

pub fn amp_link(echoes: Echoes = :in_order) -> Link<Int, Form> {
  Link { to_form: to_amp, to_value: to_tenths, echoes, is_echo: is_amp_echo, echo_timeout: 2s }
}

// Returns a panel on which everything shows 20%. Write 1 to the amplifier has already echoed.
pub fn new_panel(amp_echoes: Echoes = :in_order) -> Panel {
  var volume = Binding<Int, Form>.new(200)
  slider = volume.link(slider_link())
  box = volume.link(box_link())
  amp = volume.link(amp_link(amp_echoes))
  _ = volume.set(200, now())
  _ = volume.acknowledged(amp, 1, :amp(20), now())
  Panel { volume, slider, box, amp }
}

pub fn forms(writes: [Write<Form>]) -> List<Form> { writes.map(write => write.form) }

pub fn Panel.drag(edit self, percents: [Int]) {
  for percent in percents { _ = @volume.edited(@slider, :slider(percent), now()) }
}

pub fn Panel.hear(edit self, percent: Int, after: Duration = 0s) -> Verdict {
  @volume.notified(@amp, :amp(percent), now() + after).verdict
}

pub fn Panel.amp_status(self, after: Duration = 0s) -> Status {
  @volume.status(@amp, now() + after)
}
