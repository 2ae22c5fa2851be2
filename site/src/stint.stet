// Chords in time, which is what a chorus and a bridge are both made of.
import ./chord { Chord }

pub const beats_per_bar = 4

// How long a bridge can be.
pub const min_beats = 2
pub const max_beats = 8
pub type Beats = Int where min_beats <= it <= max_beats

// A chord, or none for N.C., and how long it lasts. Only a bridge can have N.C.
pub data Stint { chord: Chord?, beats: Int } where 1 <= beats <= 2 * beats_per_bar

pub fn total_beats(stints: [Stint]) -> Int { stints.sum(stint => stint.beats) }

pub fn transposed(stints: [Stint], semitones: Int) -> List<Stint> {
  stints.map(held => Stint { ..held, chord: held.chord?.transposed(semitones) })
}

// Shares out some beats as evenly as it can. The earlier chords get any that are left over.
pub fn share_beats(chords: [Chord], beats: Int) -> List<Stint> {
  require 1 <= chords.size <= beats_per_bar and chords.size <= beats <= 2 * beats_per_bar
  claim total_beats(result) == beats
  claim result.size == chords.size and every i in 0..chords.size { result[i].chord == chords[i] }

  var stints = List<Stint>(), beats_left = beats
  for i, chord in chords {
    share = beats_left.ceil_div(chords.size - i)
    stints.push(Stint { chord, beats: share })
    beats_left -= share
  }

  stints
}
