import ./musician { pitch_of, vocabulary }
import ./names { chord_name, key_name }

fn described(text: Str) -> Text {
  stints = parse(text)
  stints.map(held => "{names.symbol(held.chord, guess_key(stints))}:{held.beats}").join(" ")
}

test "each chord gets a bar" {
  expect described("C G/B Am7 Fmaj7") == "C:4 G/B:4 Am7:4 Fmaj7:4"
  expect described("C-G-Am") == "C:4 G:4 Am:4"
  expect described(" bb, f - gm\u{a0}E♭ ") == "B♭:4 F:4 Gm:4 E♭:4"
}

test "chords between bar lines share the bar" {
  expect described("| C G | Am | F G C |") == "C:2 G:2 Am:4 F:2 G:1 C:1"
  expect described("C G | Am\nF | G") == "C:2 G:2 Am:4 F:4 G:4"
}

test "a mistake is named" {
  expect mistake_in(each("", " | ", ",")) == :empty
  word = each("H7", "C/", "C/Em", "Amm", "A-", "A-7", "é", "♭")
  expect mistake_in("C {word} G") == :unknown_chord(word)
  expect mistake_in("C D E F G | C") == :crowded_bar
  expect mistake_in("C ".repeat(8)) is none
  expect mistake_in("C ".repeat(9)) == :too_long
}

test "any text is read as whole bars, or refused" (text: Text) {
  if mistake_in(text) is none { expect total_beats(parse(text)) % 4 == 0 }
}

test "every chord that the page writes reads back the same" (chord: Chord, key: Key) {
  expect read_chord(chord_name(chord, key)) == chord
}

fn note_spellings() -> List<Text> {
  var notes = List<Text>()
  for letter in "ABCDEFGabcdefg".chars {
    for sign in ["", "#", "♯", "b", "♭"] { notes.push("{letter}{sign}") }
  }

  notes
}

fn only_chord(word: Str) -> Chord {
  [held] = parse(word) else panic("it should be one chord")
  held.chord else panic("a chorus has no N.C.")
}

test "every suffix on every root is read as the notes that it names" {
  (suffixes, notes) = each(vocabulary)
  for suffix in suffixes {
    for root in note_spellings() {
      chord = only_chord("{root}{suffix}")
      expect chord.bass == pitch_of(root)
      expect chord.tones()
        == notes.words().list().map(note => raised(pitch_of(note), pitch_of(root)))
    }
  }
}

test "a slash changes just the bass" {
  upper = each("C", "f#m7", "B♭Δ")
  for bass in note_spellings() {
    expect only_chord("{upper}/{bass}") == Chord { ..only_chord(upper), bass: pitch_of(bass) }
  }
}

test "a chord that the band doesn't know isn't taken for one that it does" {
  word = each("C5", "C11", "C13", "C7b9", "C7#9", "CmM7", "Cmmaj7", "C6/9", "Cbb", "C##", "C/E/G")
  expect mistake_in(word) == :unknown_chord(word)
}

test "every separator keeps two chords apart" {
  gap = each(" ", "\t", "\n", "\r\n", ",", ", ", "-", " - ", "–", " — ", "\u{a0}", "|", " || ")
  expect described("Am{gap}G7") == "Am:4 G7:4"
}

fn guessed(text: Str) -> Text { key_name(guess_key(parse(text))) }

test "well-known loops are heard in their usual keys" {
  expect guessed("C G Am F") == "C major"
  expect guessed("Am F C G") == "A minor"
  expect guessed("Am G F E") == "A minor"
  expect guessed("G Em C D") == "G major"
  expect guessed("Dm7 G7 Cmaj7") == "C major"
  expect guessed("Ab Bb Eb Eb") == "E♭ major"
  expect guessed("G B C Cm") == "G major"
  expect guessed("A7 D7 A7 E7") == "A major"
}
