// The tower's measurements, in rem. The crane goes by these too, so nothing has to be measured.
import math { pi }
import ./ascent { Section }
import ./bridge { Bridge }
import ./key { Key }
import ./lift { Style }
import ./stint { beats_per_bar }

const window_row_height = 2.5
const wall_height = 1.0
const crate_row_height = 6.0
const roof_height = 2.75

// A row of windows holds whole bars, and no window is less than a quarter of it.
pub fn beats_per_row(floor: Section) -> Int {
  shortest = floor.stints.map(held => held.beats).min() else beats_per_bar
  min(floor.beats(), shortest * beats_per_bar)
}

// On a phone, a row has room for four chords like the crane's. If there are more, or one has a name
// as long as F♯m7♭5/C, they go three to a row.
pub fn is_stacked(bridge: Bridge) -> Bool {
  bridge.stints.size > 4
    or bridge.stints.any(
      held => held.chord is some(chord)
        and chord.bass != chord.root
        and chord.quality.suffix.size > 3
    )
}

pub fn height(section: Section) -> F64 {
  match section.part {
    :floor =>
      wall_height + window_row_height * F64(section.beats().ceil_div(beats_per_row(section)))
    :bridge(bridge) =>
      crate_row_height * F64(if is_stacked(bridge) { bridge.stints.size.ceil_div(3) } else { 1 })
    :finale => roof_height
  }
}

// The hues go round the circle of fifths, so close keys get close colors.
pub fn hue(key: Key) -> Int { (key.tonic * 7 * 30 + 190) % 360 }

// How far the crane has lifted the band, when this much of a bridge has been played.
fn lifted(style: Style, played: F64, beats: F64) -> F64 {
  match style {
    :smooth => eased(played)
    // It soars past the floor, and drops back onto it.
    :theatrical => eased(played) + 0.55 * (pi * played * played).sin() * played
    :abrupt => eased(((played - 1.0) * beats + 1.0) * 2.0)
  }
}

fn eased(progress: F64) -> F64 { (1.0 - (pi * progress.clamp(0.0, 1.0)).cos()) / 2.0 }

// The height of the band's platform, some beats into a section.
pub fn altitude(sections: [Section], index: Size, beats_in: F64) -> F64 {
  var base = 0.0
  for below in sections[..index] { base += height(below) }

  section = sections[index]
  beats = F64(section.beats())
  match section.part {
    :floor => base
    :bridge(bridge) => {
      floor = height(sections[index - 1])
      base - floor + (floor + height(section)) * lifted(bridge.lift.style, beats_in / beats, beats)
    }
    :finale => base - height(sections[index - 1]) * (1.0 - eased(beats_in))
  }
}
