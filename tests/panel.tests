// The binding that most tests use: a volume in tenths of a percent, shown in three places.
import bindings { Binding, Endpoint, Link, Write }

pub type Reading = slider(Int) | text(Text) | amp(Int)

pub data Panel { volume: Binding<Int, Reading>, slider: Endpoint, box: Endpoint, amp: Endpoint }

// The slider shows whole percents.
fn to_slider(tenths: Int) -> Reading? { :slider((tenths + 5) / 10) }

// The box shows one decimal place, and reads any number that isn't negative.
fn to_text(tenths: Int) -> Reading? { :text("{tenths / 10}.{tenths % 10}") }

// The amplifier is sent whole percents, and refuses more than 100.
fn to_amp(tenths: Int) -> Reading? {
  if tenths <= 1000 { :amp((tenths + 5) / 10) } else { none }
}

fn to_tenths(reading: Reading) -> Int? {
  match reading {
    :slider(percent) | :amp(percent) => if 0 <= percent <= 1000 { percent * 10 } else { none }
    :text(text) => ((try text.to_float()) * 10.0).round().to_int(0, 10_000)
  }
}

pub fn slider_link() -> Link<Int, Reading> { Link { to_form: to_slider, to_value: to_tenths } }
pub fn box_link() -> Link<Int, Reading> { Link { to_form: to_text, to_value: to_tenths } }
pub fn amp_link() -> Link<Int, Reading> { Link { to_form: to_amp, to_value: to_tenths } }

// Returns a panel on which everything shows 20%.
pub fn new_panel() -> Panel {
  var volume = Binding<Int, Reading>.new(200)
  slider = volume.link(slider_link())
  box = volume.link(box_link())
  amp = volume.link(amp_link())
  _ = volume.set(200)
  Panel { volume, slider, box, amp }
}

pub fn forms(writes: [Write<Reading>]) -> List<Reading> { writes.map(write => write.form) }
