// A chorus: reading one that was typed, and guessing its key.
import ./chord { Chord, Pitch, Quality, octave, raised }
import ./key { Key, Mode }
import ./separators
import ./stint { Stint, beats_per_bar, share_beats, total_beats }
import ./symbols

pub const max_bars = 8

pub type Mistake = empty | unknown_chord(word: Text) | crowded_bar | too_long

pub fn Mistake.advice(self) -> Text {
  match self {
    :empty => "Type a few chords, such as C G Am F."
    :unknown_chord(word) =>
      "The band doesn’t know “{word}”. Try chords like Am, F#7, Bbmaj7, Dsus4 or C/E."
    :crowded_bar => "A bar has {beats_per_bar} beats, so it holds at most {beats_per_bar} chords."
    :too_long => "A floor holds at most {max_bars} bars."
  }
}

table natural_pitch(letter: u8) -> Pitch? {
  'C' or 'c' => 0
  'D' or 'd' => 2
  'E' or 'e' => 4
  'F' or 'f' => 5
  'G' or 'g' => 7
  'A' or 'a' => 9
  'B' or 'b' => 11
  else       => none
}

// Reads the note that a word starts with, and returns the rest of the word too.
fn read_note(word: Str) -> (Pitch, Text)? {
  natural = try natural_pitch(try word.bytes.first())
  rest = word[1..].replace("♭", "b").replace("♯", "#")
  if rest.strip_prefix("#") is some(after) { return (raised(natural, 1), after) }
  if rest.strip_prefix("b") is some(after) { return (raised(natural, -1), after) }
  (natural, rest)
}

table other_spelling(suffix: Str) -> Quality? {
  "M" or "maj"                  => :major
  "min"                         => :minor
  "°" or "o"                    => :diminished
  "+"                           => :augmented
  "sus"                         => :sus4
  "7sus"                        => :seventh_sus4
  "M7" or "Maj7" or "Δ" or "Δ7" => :major_seventh
  "min7"                        => :minor_seventh
  "ø" or "ø7"                   => :half_diminished
  "°7" or "o7"                  => :diminished_seventh
  "2" or "add2"                 => :added_ninth
  "M9"                          => :major_ninth
  else                          => none
}

fn read_quality(suffix: Str) -> Quality? {
  // However a suffix is spelled, it's never read as a chord with other notes.
  claim if result is some(found) {
    every semitones: Pitch {
      found.intervals.has(semitones) == symbols.calls_for(suffix, semitones)
    }
  }

  for quality in Quality.all {
    // The table's own suffix means the same when its ♭ is typed as b.
    prove every semitones: Pitch {
      quality.intervals.has(semitones)
        == symbols.calls_for(quality.suffix.replace("♭", "b"), semitones)
    } by {
      cases quality
    }

    if quality.suffix.replace("♭", "b") == suffix { return quality }
  }

  other_spelling(suffix)
}

pub fn read_chord(word: Str) -> Chord? {
  (upper, lower) = word.cut('/')
  (root, suffix) = try read_note(upper)
  quality = try read_quality(suffix)
  (bass, rest) = try read_note(lower else return Chord(root, quality))
  if rest.is_empty() { Chord { root, quality, bass } } else { none }
}

proof fn gaps_are_blank(text: [u8]) {
  claim if text.all(byte => byte is ' ' | '\t' | '\n' | '\r' | 12) {
    every code in utf8_chars(text) { is_blank_char(code) }
  }

  if text.size > 0 { gaps_are_blank(text[1..]) }
}

fn read_bar(bar: Str) -> List<Stint> {
  proved require not bar.is_blank()
  claim if succeeds { total_beats(result) == 4 }
  claim if succeeds {
    every held in result { held.chord is not none }
  }

  // So the bar has a word. Upgrading an older song reads its chorus, and that mustn't panic.
  proof gaps_are_blank(bar)

  var chords = List<Chord>()
  for word in bar.words() {
    chords.push(read_chord(word) else fail Mistake.unknown_chord(word))
  }

  if chords.size > beats_per_bar { fail Mistake.crowded_bar }
  share_beats(chords, beats_per_bar)
}

// Each chord gets a bar, as in "C G Am F". If there are bar lines, as in "C G | Am | F", the chords
// between them share a bar.
pub fn parse(text: Str) -> List<Stint> {
  // A chorus is from one to eight whole bars.
  claim if succeeds {
    total_beats(result) % 4 == 0 and 4 <= total_beats(result) <= 32
  }

  // It has no N.C.
  claim if succeeds {
    every held in result { held.chord is not none }
  }

  spaced = separators.with_spaces(text)
  barred = if spaced.has('|') { spaced.replace("\n", "|") } else { spaced.words().list().join("|") }
  bars = barred.split('|').list().filter(bar => not bar.is_blank())

  var stints = List<Stint>()
  spec var done = 0
  for bar in bars {
    invariant total_beats(stints) == 4 * done

    stints.append(read_bar(bar))
    spec done += 1
  }

  if stints.is_empty() { fail Mistake.empty }
  if bars.size > max_bars { fail Mistake.too_long }
  stints
}

pub fn mistake_in(text: Str) -> Mistake? {
  _ = parse(text) catch mistake { return mistake }
  none
}

// A key scores for each beat that belongs to it, and a chorus tends to begin or end at home.
// Only a chord's triad counts, or the sevenths of a blues would all point to other keys.
fn key_score(stints: [Stint], key: Key) -> Int {
  var score = 0
  for i, held in stints {
    chord = held.chord else continue
    is_dominant = chord.root == raised(key.tonic, 7) and chord.has(raised(key.tonic, -1))
    if chord.tones()[..3].all(tone => key.has(tone)) {
      score += 4 * held.beats
    } else if is_dominant {
      score += 3 * held.beats
    }

    if chord.root == key.tonic and key.home_chord().tones().all(tone => chord.has(tone)) {
      score += if i == 0 { 13 } else if i == stints.size - 1 { 5 } else { 2 }
    }
  }

  score
}

// A tie goes to a major key.
pub fn guess_key(stints: [Stint]) -> Key {
  var best = Key { tonic: 0, mode: :major }
  for mode in Mode.all {
    for tonic in 0..octave {
      if key_score(stints, Key { tonic, mode }) > key_score(stints, best) {
        best = Key { tonic, mode }
      }
    }
  }

  best
}
