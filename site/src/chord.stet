// Notes and chords, with no octave and no spelling. C♯ and D♭ are the same here.
import ./symbols

pub const octave = 12

// Semitones above C.
pub type Pitch = Int where 0 <= it < octave

pub fn raised(pitch: Pitch, semitones: Int) -> Pitch {
  claim result == (pitch + semitones).floor_mod(12)

  (pitch + semitones.floor_mod(octave)) % octave
}

// How far up it is from one pitch to the other.
pub fn interval(from: Pitch, to: Pitch) -> Pitch {
  claim raised(from, result) == to

  (to - from + octave) % octave
}

// `suffix` follows a letter, as in Bm7♭5, and `figure` follows a Roman numeral, as in viiø7.
pub table Quality    | suffix: Str | figure: Str | intervals: [Int] {
  major              | ""          | ""          | [0, 4, 7]
  minor              | "m"         | ""          | [0, 3, 7]
  diminished         | "dim"       | "°"         | [0, 3, 6]
  augmented          | "aug"       | "+"         | [0, 4, 8]
  sus2               | "sus2"      | " sus2"     | [0, 2, 7]
  sus4               | "sus4"      | " sus4"     | [0, 5, 7]
  sixth              | "6"         | " add6"     | [0, 4, 7, 9]
  minor_sixth        | "m6"        | " add6"     | [0, 3, 7, 9]
  seventh            | "7"         | "7"         | [0, 4, 7, 10]
  major_seventh      | "maj7"      | " maj7"     | [0, 4, 7, 11]
  minor_seventh      | "m7"        | "7"         | [0, 3, 7, 10]
  half_diminished    | "m7♭5"      | "ø7"        | [0, 3, 6, 10]
  diminished_seventh | "dim7"      | "°7"        | [0, 3, 6, 9]
  seventh_sus4       | "7sus4"     | "7sus4"     | [0, 5, 7, 10]
  added_ninth        | "add9"      | " add9"     | [0, 4, 7, 2]
  ninth              | "9"         | "9"         | [0, 4, 7, 10, 2]
  major_ninth        | "maj9"      | " maj9"     | [0, 4, 7, 11, 2]
  minor_ninth        | "m9"        | "9"         | [0, 3, 7, 10, 2]
}

// Each row has just the notes that its suffix calls for.
claim every quality: Quality {
  every semitones: Pitch {
    quality.intervals.has(semitones) == symbols.calls_for(quality.suffix, semitones)
  }
}

// The bass is the root, except in a slash chord such as C/E.
pub data Chord { root: Pitch, quality: Quality, bass: Pitch }

pub fn Chord.new(root: Pitch, quality: Quality) -> Chord { Chord { root, quality, bass: root } }

// The notes above the bass, starting from the root.
pub fn Chord.tones(self) -> List<Pitch> {
  claim result.first() == @root
  claim every pitch: Pitch { result.has(pitch) == Chord(@root, @quality).has(pitch) }

  @quality.intervals.map(semitones => raised(@root, semitones))
}

pub fn Chord.has(self, pitch: Pitch) -> Bool {
  spec is_tone = any semitones in @quality.intervals { pitch == (@root + semitones) % 12 }
  claim result == (pitch == @bass or is_tone)

  pitch == @bass or @quality.intervals.has(interval(@root, pitch))
}

pub fn Chord.transposed(self, semitones: Int) -> Chord {
  // Every note moves by the same amount, and none is gained or lost.
  claim every pitch: Pitch { result.has(raised(pitch, semitones)) == @has(pitch) }

  Chord { root: raised(@root, semitones), quality: @quality, bass: raised(@bass, semitones) }
}

expect Chord(9, :minor).tones() == [9, 0, 4]
expect Chord(7, :seventh).transposed(6).tones() == [1, 5, 8, 11]
expect Chord { root: 0, quality: :major, bass: 4 }.transposed(-5).bass == 11
