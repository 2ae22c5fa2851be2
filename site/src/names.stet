// Spells notes, chords and keys as a musician would write them.
import ./chord { Chord, Pitch, Quality, interval, octave }
import ./key { Key }

// A spelled note is a place on the line of fifths: … B♭ is -2, F is -1, C is 0, G is 1 …
// Places that are 12 apart sound the same, as G♭ and F♯ do.
type Place = Int

const fifth = 7
const letters: List<Text> = ["F", "C", "G", "D", "A", "E", "B"]
const numerals_by_fifths: List<Text> = ["I", "V", "II", "VI", "III", "VII", "IV"]

// The spelling of a pitch among the twelve places that start at `lowest`.
fn place_from(lowest: Place, pitch: Pitch) -> Place {
  lowest + (pitch * fifth - lowest).floor_mod(octave)
}

// Major keys run from D♭ to F♯, and minor keys from E♭ to G♯.
fn tonic_place(key: Key) -> Place {
  place_from(if key.mode == :major { -5 } else { -3 }, key.tonic)
}

// A key's seven notes are this place and the next six.
fn flattest_place(key: Key) -> Place {
  tonic_place(key) - (if key.mode == :major { 1 } else { 4 })
}

fn place_in(key: Key, pitch: Pitch) -> Place { place_from(tonic_place(key) - 5, pitch) }

// A diminished chord leads upward, so it's G♯dim in C major, and not A♭dim.
fn root_place(key: Key, chord: Chord) -> Place {
  if chord.quality is :diminished | :half_diminished | :diminished_seventh {
    place_from(flattest_place(key), chord.root)
  } else {
    place_in(key, chord.root)
  }
}

// Of twelve notes, seven are in a scale and five lie between them. This respells a place that
// would otherwise write one of the seven with a needless sign, as F♭ for E or B♭♭ for A.
fn plainest(place: Place, flattest: Place) -> Place {
  if place < flattest - 5 {
    place + octave
  } else if place > flattest + 11 {
    place - octave
  } else {
    place
  }
}

// A key's own notes keep their spelling, so F♯ major has an E♯.
fn readable(place: Place, key: Key) -> Place {
  if 0 <= place - flattest_place(key) < 7 { place } else { plainest(place, -1) }
}

fn sign(above_flattest: Int) -> Str {
  if above_flattest < 0 { "♭" } else if above_flattest >= 7 { "♯" } else { "" }
}

fn letter(place: Place, key: Key) -> Text {
  above_f = readable(place, key) + 1
  "{letters[above_f.floor_mod(7)]}{sign(above_f)}"
}

pub fn note_name(pitch: Pitch, key: Key) -> Text { letter(place_in(key, pitch), key) }

pub fn key_name(key: Key) -> Text { "{note_name(key.tonic, key)} {key.mode.name}" }

// Such as "E♭" or "F♯m".
pub fn short_key_name(key: Key) -> Text { chord_name(key.home_chord(), key) }

// A chord's tones are spelled from its root, so E has a G♯ even in a key that would write A♭.
pub fn tone_name(pitch: Pitch, chord: Chord, key: Key) -> Text {
  if not chord.tones().has(pitch) { return note_name(pitch, key) }
  lowest = if chord.quality.intervals.has(6) { -9 } else { -3 }
  letter(
    readable(root_place(key, chord), key) + place_from(lowest, interval(chord.root, pitch)),
    key,
  )
}

// The bass has the name that's given, whether it's the root or comes after a slash.
pub fn chord_name_over(chord: Chord, key: Key, bass: Str) -> Text {
  if chord.bass == chord.root { return "{bass}{chord.quality.suffix}" }
  "{tone_name(chord.root, chord, key)}{chord.quality.suffix}/{bass}"
}

pub fn chord_name(chord: Chord, key: Key) -> Text {
  chord_name_over(chord, key, tone_name(chord.bass, chord, key))
}

pub const no_chord = "N.C."

pub fn symbol(chord: Chord?, key: Key) -> Text { chord_name(chord else return no_chord, key) }

fn numeral(root: Place, quality: Quality, key: Key) -> Text {
  place = plainest(root, flattest_place(key))
  degree = numerals_by_fifths[(place - tonic_place(key)).floor_mod(7)]
  has_minor_third = quality.intervals.has(3)
  cased = if has_minor_third { degree.lower_ascii() } else { degree }
  "{sign(place - flattest_place(key))}{cased}{quality.figure}"
}

// The chord's Roman numeral in a key, such as "vi" or "♭VII".
pub fn role(chord: Chord, key: Key) -> Text { numeral(root_place(key, chord), chord.quality, key) }

// The same for a chord that's named in another key, so that the numeral agrees with its letter.
pub fn role_as_spelled(chord: Chord, key: Key, spelled_in: Key) -> Text {
  numeral(readable(root_place(spelled_in, chord), spelled_in), chord.quality, key)
}

// Such as "+2" or "−3".
pub fn signed(semitones: Int) -> Text {
  if semitones < 0 { "−{-semitones}" } else { "+{semitones}" }
}
