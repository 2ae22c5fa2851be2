import ./names { chord_name, key_name }

fn described(text: Str) -> Text {
  slots = parse(text)
  slots.map(slot => "{chord_name(slot.chord, guess_key(slots))}:{slot.beats}").join(" ")
}

test "each chord gets a bar" {
  expect described("C G/B Am7 Fmaj7") == "C:4 G/B:4 Am7:4 Fmaj7:4"
  expect described("C-G-Am") == "C:4 G:4 Am:4"
  expect described(" bb, f - gm\u{a0}E♭ ") == "B♭:4 F:4 Gm:4 E♭:4"
}

test "chords between bar lines share the bar" {
  expect described("| C G | Am | F G C |") == "C:2 G:2 Am:4 F:2 G:1 C:1"
  expect described("C G | Am\nF | G") == "C:2 G:2 Am:4 F:4 G:4"
}

test "a mistake is named" {
  expect mistake_in(each("", " | ", ",")) == :empty
  word = each("H7", "C/", "C/Em", "Amm", "A-", "A-7", "é", "♭")
  expect mistake_in("C {word} G") == :unknown_chord(word)
  expect mistake_in("C D E F G | C") == :crowded_bar
  expect mistake_in("C ".repeat(8)) is none
  expect mistake_in("C ".repeat(9)) == :too_long
}

test "any text is read as whole bars, or refused" (text: Text) {
  if mistake_in(text) is none { expect total_beats(parse(text)) % 4 == 0 }
}

test "every chord that the page writes reads back the same" (chord: Chord, key: Key) {
  expect read_chord(chord_name(chord, key)) == chord
}

fn guessed(text: Str) -> Text { key_name(guess_key(parse(text))) }

test "well-known loops are heard in their usual keys" {
  expect guessed("C G Am F") == "C major"
  expect guessed("Am F C G") == "A minor"
  expect guessed("Am G F E") == "A minor"
  expect guessed("G Em C D") == "G major"
  expect guessed("Dm7 G7 Cmaj7") == "C major"
  expect guessed("Ab Bb Eb Eb") == "E♭ major"
  expect guessed("G B C Cm") == "G major"
  expect guessed("A7 D7 A7 E7") == "A major"
}
