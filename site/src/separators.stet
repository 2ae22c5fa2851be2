// What separates chords. Whitespace always does, and the other marks are listed here alone. A dash
// can also be a part of a chord, as in "A–" or "C7-b9", so each way of splitting says what it does
// with those.

// Chord sites are full of these.
const no_break_space = "\u{a0}"
const comma = ","
const hyphen = "-"
pub const long_dashes: List<Text> = ["–", "—"]

const dashes: List<Text> = [hyphen] + long_dashes
const punctuation: List<Text> = [comma] + dashes
const all_marks: List<Text> = [no_break_space] + punctuation

fn blanked(text: Str, marks: [Text]) -> Text {
  var spaced: Text = text
  for mark in marks { spaced = spaced.replace(mark, " ") }
  spaced
}

fn words(text: Str) -> List<Text> { text.words().list().map(word => Text(word)) }

// "A-" is A minor on a jazz chart, so the parser leaves that hyphen to be refused, rather than play
// A major. These are blanked in order, so a hyphen goes with them after a plain space or a comma,
// and not after a tab, a long dash or a no-break space.
const parser_marks: List<Text> = [comma, " {hyphen}"] + long_dashes + [no_break_space]

// How a chorus is split, in a saved song or a link too. A hyphen also separates wherever a chord
// follows it, as in "C-G".
pub fn with_spaces(text: Str) -> Text {
  var spaced = blanked(text, parser_marks)
  for letter in "ABCDEFGabcdefg".chars { spaced = spaced.replace("-{letter}", " {letter}") }
  spaced
}

// A bridge is split in the same way, except that N.C. can follow a hyphen as any chord can.
pub fn bridge_words(text: Str) -> List<Text> {
  words(with_spaces(text.replace("-N.", " N.").replace("-n.", " n.")))
}

// The rest are for finding text that the parsers would misread.

// Splits at bar lines and at every mark but a dash, so that a chord keeps any that it ends with.
pub fn words_with_dashes(text: Str) -> List<Text> {
  words(blanked(text, [no_break_space, comma, "|"]))
}

// Splits at every mark, even a hyphen that the parser would leave.
pub fn pieces(text: Str) -> List<Text> { words(blanked(text, all_marks)) }

// Whether a comma or a dash comes before this symbol, with nothing but spaces between them.
pub fn has_punctuation_before(symbol: Str, text: Str) -> Bool {
  packed = words(blanked(text, [no_break_space])).join("")
  punctuation.any(mark => packed.contains("{mark}{symbol}"))
}
