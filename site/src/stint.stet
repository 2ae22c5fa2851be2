// What the band plays, a chord at a time. Unlike a chorus, a bridge can go without a chord.
import ./chord { Chord }
import ./chorus { Slot, beats_per_bar }

// How long a bridge can be.
pub const min_beats = 2
pub const max_beats = 8
pub type Beats = Int where min_beats <= it <= max_beats

// A chord, or none for N.C., and how long it lasts.
pub data Stint { chord: Chord?, beats: Int } where 1 <= beats <= 2 * beats_per_bar

pub fn total_beats(stints: [Stint]) -> Int { stints.sum(stint => stint.beats) }

pub fn from_slots(slots: [Slot]) -> List<Stint> {
  slots.map(slot => Stint { chord: slot.chord, beats: slot.beats })
}
