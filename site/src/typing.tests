import ./sketches { Sketch }

const dashes: List<Text> = ["-", "–", "—"]
const gaps: List<Text> = [" ", "\u{a0}", "\n", ",", " - ", " – ", "|"]

// Chords that the band doesn't know, written with a mark that can also come between two chords.
fn chords_with_a_gap(root: Str) -> List<Text> {
  var symbols = List<Text>()
  for dash in dashes {
    for rest in ["", "7", "9", "/G"] { symbols.push("{root}{dash}{rest}") }
  }

  for gap in dashes + [" ", "\u{a0}", ","] {
    for altered in ["b2", "b5", "b6", "b9", "b9/E", "b13", "♭9", "#9"] {
      symbols.push("{root}7{gap}{altered}")
    }
  }

  symbols
}

test "one chord is never taken for two, or for a part of itself, wherever it stands" {
  gap = each(gaps)
  for symbol in chords_with_a_gap("A") + chords_with_a_gap("eb") {
    for text in ["{symbol}{gap}F", "F{gap}{symbol}"] { expect objection_to(text) is not none }
  }
}

test "whole chords are still told apart by any gap or dash" {
  gap = each(gaps + dashes)
  (text, meant) = each(("e{gap}b7{gap}B9{gap}A", "E B7 B9 A"), ("b9{gap}e|b6", "B9 E B6"))
  expect objection_to(text) is none
  expect chorus.parse(text).map(held => held.chord) == chorus.parse(meant).map(held => held.chord)
}

test "any chorus of chords that the band knows is accepted" (sketch: Sketch) {
  expect objection_to(sketch.song().chorus) is none
}

test "a hyphen that stands alone needs a plain space or a comma before it" {
  (gap, is_accepted) =
    each((" ", true), (",", true), ("\t", false), ("\u{a0}", false), ("–", false))
  expect (objection_to("C{gap}- G") is none) == is_accepted
  expect (objection_to_bridge("C{gap}- N.C.") is none) == is_accepted
}
