const c_major = Key { tonic: 0, mode: :major }
const a_minor = Key { tonic: 9, mode: :minor }

test "keys have their usual names" {
  expect List.filled_by(12, rise => short_key_name(c_major.transposed(rise))).join(" ")
    == "C D♭ D E♭ E F F♯ G A♭ A B♭ B"
  expect List.filled_by(12, rise => short_key_name(a_minor.transposed(rise))).join(" ")
    == "Am B♭m Bm Cm C♯m Dm E♭m Em Fm F♯m Gm G♯m"
  expect key_name(a_minor) == "A minor"
}

test "a chord is spelled to suit its key" {
  expect chord_name(Chord(6, :major), c_major.transposed(1)) == "G♭"
  expect chord_name(Chord(6, :major), c_major.transposed(11)) == "F♯"
  expect chord_name(Chord(8, :diminished), c_major) == "G♯dim"
  expect chord_name(Chord(5, :diminished), c_major.transposed(6)) == "E♯dim"
  expect chord_name(Chord { root: 4, quality: :major, bass: 8 }, c_major) == "E/G♯"
  expect chord_name(Chord { root: 11, quality: :major, bass: 3 }, a_minor.transposed(3)) == "B/D♯"
}

test "a chord's tones are spelled from its root" {
  chords = [Chord(4, :seventh), Chord(0, :augmented), Chord(11, :diminished_seventh)]
  expect chords.map(chord => chord.tones().map(tone => tone_name(tone, chord, c_major)).join(" "))
    == ["E G♯ B D", "C E G♯", "B D F A♭"]
}

test "each kind of chord has its usual name, notes and numeral" {
  written = Quality.all.map(quality => {
    chord = Chord(2, quality)
    tones = chord.tones().map(tone => tone_name(tone, chord, c_major))
    "{chord_name(chord, c_major)} | {tones.join(" ")} | {role(chord, c_major)}"
  })

  expect written.join("\n") == """
    D | D F♯ A | II
    Dm | D F A | ii
    Ddim | D F A♭ | ii°
    Daug | D F♯ A♯ | II+
    Dsus2 | D E A | II sus2
    Dsus4 | D G A | II sus4
    D6 | D F♯ A B | II add6
    Dm6 | D F A B | ii add6
    D7 | D F♯ A C | II7
    Dmaj7 | D F♯ A C♯ | II maj7
    Dm7 | D F A C | ii7
    Dm7♭5 | D F A♭ C | iiø7
    Ddim7 | D F A♭ B | ii°7
    D7sus4 | D G A C | II7sus4
    Dadd9 | D F♯ A E | II add9
    D9 | D F♯ A C E | II9
    Dmaj9 | D F♯ A C♯ E | II maj9
    Dm9 | D F A C E | ii9
    """
}

test "the ♭VI of D♭ is written A, and keeps its role" {
  d_flat = c_major.transposed(1)
  expect (chord_name(Chord(9, :major), d_flat), role(Chord(9, :major), d_flat)) == ("A", "♭VI")
}

test "roles are counted along the key's own scale" {
  chords = [
    Chord(9, :minor), Chord(7, :seventh), Chord(10, :major), Chord(11, :half_diminished),
    Chord(8, :diminished_seventh),
  ]
  expect chords.map(chord => role(chord, c_major)) == ["vi", "V7", "♭VII", "viiø7", "♯v°7"]
  expect chords.map(chord => role(chord, a_minor)) == ["i", "VII7", "♭II", "iiø7", "♯vii°7"]
}

test "a visiting chord's role agrees with its letter" {
  expect role_as_spelled(Chord(6, :major), c_major, c_major.transposed(1)) == "♭V"
  expect role_as_spelled(Chord(6, :major), c_major, c_major.transposed(11)) == "♯IV"
}

// Reads a numeral back into semitones above the tonic, without the line of fifths.
fn semitones_of(numeral: Str, key: Key) -> Int {
  scale = if key.mode == :major { [0, 2, 4, 5, 7, 9, 11] } else { [0, 2, 3, 5, 7, 8, 10] }
  degrees: List<Text> = ["I", "II", "III", "IV", "V", "VI", "VII"]
  degree = degrees.find(numeral.replace("♭", "").replace("♯", "")) else panic("not a numeral")
  change = if numeral.starts_with("♯") { 1 } else if numeral.starts_with("♭") { -1 } else { 0 }
  (scale[degree] + change).floor_mod(12)
}

test "every role names the chord's root" (key: Key, other: Key) {
  for semitones in 0..12 {
    chord = key.chord_on(semitones, :major)
    expect semitones_of(role(chord, key), key) == semitones
    expect semitones_of(role_as_spelled(chord, key, other), key) == semitones
  }
}
