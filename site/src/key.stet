// Keys, and which chords belong to them.
import json { Json }
import ./chord { Chord, Pitch, Quality, interval, raised }

pub type Mode = major | minor
pub Mode is Json

// A key's notes are the seven of its signature, so a minor key's are its natural minor scale.
pub data Key { tonic: Pitch, mode: Mode }
pub Key is Json

table is_in_scale(mode: Mode, above_tonic: Pitch) -> Bool {
  :major | 0 or 2 or 4 or 5 or 7 or 9 or 11 => true
  :minor | 0 or 2 or 3 or 5 or 7 or 8 or 10 => true
  _      | _                                => false
}

pub fn Key.has(self, pitch: Pitch) -> Bool { is_in_scale(@mode, interval(@tonic, pitch)) }

// A signature's notes are seven neighbors on the circle of fifths. A major key's tonic is the
// second of them, as in F C G D A E B, and a minor key's is the fifth.
claim every key: Key {
  every pitch: Pitch {
    key.has(pitch)
      == ((7 * (pitch - key.tonic) + (if key.mode == :major { 1 } else { 4 })).floor_mod(12) < 7)
  }
}

pub fn Key.has_notes_of(self, chord: Chord) -> Bool {
  claim result == every pitch: Pitch {
    if chord.has(pitch) { @has(pitch) }
  }

  @has(chord.bass) and chord.quality.intervals.all(semitones => @has(raised(chord.root, semitones)))
}

// A chord belongs to a key if its notes are all in the signature. A minor key also has its major V
// and V7, over any of the chord's own notes.
pub spec fn belongs(chord: Chord, key: Key) -> Bool {
  is_in_signature = every pitch: Pitch {
    if chord.has(pitch) { key.has(pitch) }
  }

  bass = (chord.bass - key.tonic).floor_mod(12)
  is_dominant = chord.root == (key.tonic + 7) % 12
    and ((chord.quality == :major and bass is 7 | 11 | 2)
      or (chord.quality == :seventh and bass is 7 | 11 | 2 | 5))
  is_in_signature or (key.mode == :minor and is_dominant)
}

pub fn Key.holds(self, chord: Chord) -> Bool {
  claim result == belongs(chord, self)

  is_dominant = chord.root == raised(@tonic, 7) and chord.quality is :major | :seventh
  @has_notes_of(chord) or (@mode == :minor and is_dominant and chord.tones().has(chord.bass))
}

pub fn Key.transposed(self, semitones: Int) -> Key {
  Key { tonic: raised(@tonic, semitones), mode: @mode }
}

pub fn Key.fifth(self) -> Pitch { raised(@tonic, 7) }

pub fn relative_major(key: Key) -> Pitch {
  raised(key.tonic, if key.mode == :major { 0 } else { 3 })
}

// How far the first key's signature has to be raised to be the second's.
pub fn signature_shift(from: Key, to: Key) -> Pitch {
  claim every pitch: Pitch { to.has(raised(pitch, result)) == from.has(pitch) }

  interval(relative_major(from), relative_major(to))
}

// The chord whose root is this many semitones above the tonic.
pub fn Key.chord_on(self, semitones: Int, quality: Quality) -> Chord {
  Chord(raised(@tonic, semitones), quality)
}

pub fn Key.home_chord(self) -> Chord {
  claim result.root == @tonic and @holds(result)

  Chord(@tonic, if @mode == :major { :major } else { :minor })
}
