// The tower's measurements, in rem. The crane goes by these too, so nothing has to be measured.
import ./ascent { Section }
import ./chorus { beats_per_bar }
import ./key { Key }

const window_row_height = 2.5
const wall_height = 1.0
const bridge_height = 6.0
const roof_height = 2.75

// A floor has four bars to a row of windows, or two if its bars are shared by several chords.
pub fn beats_per_row(floor: Section) -> Int {
  bars = if floor.slots.all(slot => slot.beats == beats_per_bar) { 4 } else { 2 }
  min(floor.beats(), bars * beats_per_bar)
}

pub fn height(section: Section) -> F64 {
  match section.part {
    :floor =>
      wall_height + window_row_height * F64(section.beats().ceil_div(beats_per_row(section)))
    :bridge(_) => bridge_height
    :finale => roof_height
  }
}

// The hues go round the circle of fifths, so close keys get close colors.
pub fn hue(key: Key) -> Int { (key.tonic * 7 * 30 + 190) % 360 }
