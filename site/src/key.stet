// Keys, and which chords belong to them.
import json { Json }
import ./chord { Chord, Pitch, Quality, interval, raised }

pub type Mode = major | minor
pub Mode is Json

// A key is the seven notes of its signature, so a minor key is its natural minor scale.
pub data Key { tonic: Pitch, mode: Mode }
pub Key is Json

table is_in_scale(mode: Mode, above_tonic: Pitch) -> Bool {
  :major | 0 or 2 or 4 or 5 or 7 or 9 or 11 => true
  :minor | 0 or 2 or 3 or 5 or 7 or 8 or 10 => true
  _      | _                                => false
}

pub fn Key.has(self, pitch: Pitch) -> Bool { is_in_scale(@mode, interval(@tonic, pitch)) }

// Whether the chord belongs to this key.
pub fn Key.holds(self, chord: Chord) -> Bool {
  claim result == every pitch: Pitch {
    if chord.has(pitch) { @has(pitch) }
  }

  @has(chord.bass) and chord.quality.intervals.all(semitones => @has(raised(chord.root, semitones)))
}

pub fn Key.transposed(self, semitones: Int) -> Key {
  Key { tonic: raised(@tonic, semitones), mode: @mode }
}

// The chord whose root is this many semitones above the tonic.
pub fn Key.chord_on(self, semitones: Int, quality: Quality) -> Chord {
  Chord(raised(@tonic, semitones), quality)
}

pub fn Key.home_chord(self) -> Chord {
  Chord(@tonic, if @mode == :major { :major } else { :minor })
}
