// Reads the names of keys, chords and roles back into notes, as a musician would. Tests judge the
// page by this, so it mustn't use the page's own tables.
import ./chord { Pitch }

// Every suffix that can be typed, and the notes that it has on C.
pub const vocabulary: List<(List<Text>, Text)> = [
  (["", "M", "maj"], "C E G"),
  (["m", "min"], "C Eb G"),
  (["dim", "°", "o"], "C Eb Gb"),
  (["aug", "+"], "C E G#"),
  (["sus2"], "C D G"),
  (["sus4", "sus"], "C F G"),
  (["6"], "C E G A"),
  (["m6"], "C Eb G A"),
  (["7"], "C E G Bb"),
  (["maj7", "M7", "Maj7", "Δ", "Δ7"], "C E G B"),
  (["m7", "min7"], "C Eb G Bb"),
  (["m7b5", "m7♭5", "ø", "ø7"], "C Eb Gb Bb"),
  (["dim7", "°7", "o7"], "C Eb Gb A"),
  (["7sus4", "7sus"], "C F G Bb"),
  (["add9", "2", "add2"], "C E G D"),
  (["9"], "C E G Bb D"),
  (["maj9", "M9"], "C E G B D"),
  (["m9"], "C Eb G Bb D"),
]

// Finds a note on a piano keyboard.
pub fn pitch_of(note: Str) -> Pitch {
  white = "c.d.ef.g.a.b".find(note.lower_ascii()[0]) else panic("not a note")
  sign = match note[1..] {
    "#" | "♯" => 1
    "b" | "♭" => -1
    else => 0
  }

  (white + sign).floor_mod(12)
}

// Parts "F♯m7" into F♯ and "m7".
fn split_note(name: Str) -> (Pitch, Text) {
  rest = name[1..].strip_prefix("♯") else name[1..].strip_prefix("♭") else name[1..]
  (pitch_of(name[..name.size - rest.size]), rest)
}

fn moved(notes_on_c: Str, root: Pitch) -> List<Pitch> {
  notes_on_c.words().list().map(note => (pitch_of(note) + root) % 12)
}

// The notes of a key such as "F♯ minor" or "F♯m", from its tonic up.
pub fn scale_of(key: Str) -> List<Pitch> {
  (tonic, mode) = split_note(key)
  match mode {
    "" | " major" => moved("C D E F G A B", tonic)
    "m" | " minor" => moved("C D Eb F G Ab Bb", tonic)
    else => panic("not a key")
  }
}

// How a key such as "F♯ minor" spells its fifth.
pub fn fifth_of(key: Str) -> Text {
  line = "D♭ A♭ E♭ B♭ F C G D A E B F♯ C♯ G♯ D♯".words().list()
  line[(line.find(key.cut(' ').0) else panic("not a key")) + 1]
}

// The tones start from the root.
pub data Notes { tones: List<Pitch>, bass: Pitch }

pub fn Notes.are_in_signature(self, key: Str) -> Bool {
  scale = scale_of(key)
  scale.has(@bass) and @tones.all(tone => scale.has(tone))
}

// C minor has G and G7 too, in any inversion. C major's signature has them already.
pub fn Notes.are_in(self, key: Str) -> Bool {
  tonic = scale_of(key)[0]
  is_dominant = @tones == moved("G B D", tonic) or @tones == moved("G B D F", tonic)
  @are_in_signature(key) or (is_dominant and @tones.has(@bass))
}

// A numeral doesn't say what's in the bass, so G/B is V, as G is.
pub fn Notes.over_root(self) -> Notes { Notes { ..self, bass: @tones[0] } }

pub fn Notes.raised(self, semitones: Int) -> Notes {
  Notes {
    tones: @tones.map(tone => (tone + semitones).floor_mod(12)),
    bass: (@bass + semitones).floor_mod(12),
  }
}

fn built_on(root: Pitch, suffix: Str) -> Notes {
  (_, notes) =
    vocabulary.first_where(((suffixes, _)) => suffixes.has(suffix)) else panic("not a suffix")
  Notes { tones: moved(notes, root), bass: root }
}

pub fn notes_of(chord: Str) -> Notes {
  (upper, lower) = chord.cut('/')
  (root, suffix) = split_note(upper)
  Notes { ..built_on(root, suffix), bass: lower.map(note => pitch_of(note)) else root }
}

// A numeral in small letters has a minor third.
table suffix_of(is_small: Bool, figure: Str) -> Text {
  true  | "°"     => "dim"
  true  | "°7"    => "dim7"
  true  | "ø7"    => "m7b5"
  true  | " add6" => "m6"
  false | " add6" => "6"
  true  | _       => "m{figure}"
  false | _       => figure.trim()
}

// The notes of a role such as "♭VII" or "ii7", in a key.
pub fn notes_of_role(role: Str, key: Str) -> Notes {
  sign = if role.starts_with("♯") { 1 } else if role.starts_with("♭") { -1 } else { 0 }
  unsigned = role.strip_prefix("♯") else role.strip_prefix("♭") else role
  numeral = unsigned[..unsigned.bytes.skip(0, ascii_set("IViv"))]
  degrees: List<Text> = ["i", "ii", "iii", "iv", "v", "vi", "vii"]
  degree = degrees.find(numeral.lower_ascii()) else panic("not a numeral")
  root = (scale_of(key)[degree] + sign).floor_mod(12)
  built_on(root, suffix_of(degrees.has(numeral), unsigned[numeral.size..]))
}

// Tries every kind of chord on every note of the first key.
pub fn share_a_chord(from: Str, to: Str) -> Bool {
  scale_of(from).any(root => vocabulary.any(((suffixes, _)) => {
    notes = built_on(root, suffixes[0])
    notes.are_in(from) and notes.are_in(to)
  }))
}

test "the musician reads a few names as a textbook does" {
  expect scale_of("F♯ minor") == [6, 8, 9, 11, 1, 2, 4]
  expect notes_of("B♭m7♭5/E") == Notes { tones: [10, 1, 4, 8], bass: 4 }
  expect notes_of_role("♭vii7", "D major") == notes_of("Cm7")
  expect notes_of("E7/G♯").are_in("A minor") and not notes_of("G♯dim").are_in("A minor")
  expect share_a_chord("C", "E") and not share_a_chord("C", "F♯")
}
