// What's typed is held to more than `chorus.parse` asks, since that has to go on reading the songs
// that people have saved and linked to.
import ./chorus { Mistake }
import ./separators
import ./written

// The long dash in "A– D7" means minor, but the parser would drop it. Dashes by themselves are
// only a gap, and the parser refuses a hanging hyphen itself.
fn hanging_dash(text: Str) -> Text? {
  for word in separators.words_with_dashes(text) {
    ends_in_dash = separators.long_dashes.any(dash => word.ends_with(dash))
    if ends_in_dash and not separators.pieces(word).is_empty() { return word }
  }

  none
}

// The "b9" in "C7-b9" alters the chord before it, but the parser would read it as B9. A flat
// seventh isn't written that way, so "e a b7" is three chords.
fn stray_flat(text: Str) -> Text? {
  for bar in text.split('|') {
    for i, word in separators.pieces(bar) {
      if i > 0 and word.cut('/').0 is "b2" | "b6" | "b9" { return word }
    }
  }

  none
}

fn misreading(text: Str) -> Text? {
  if hanging_dash(text) is some(word) { return Mistake.unknown_chord(word).advice() }
  if stray_flat(text) is some(word) {
    return "The band can’t add “{word}” to a chord. If it’s a chord of its own, give it a capital B."
  }

  none
}

// Says why the text won't do as a chorus, or returns none if it will.
pub fn objection_to(text: Str) -> Text? {
  claim if result is none { chorus.mistake_in(text) is none }

  misreading(text) else chorus.mistake_in(text).map(mistake => mistake.advice())
}

// Only spaces may come before a count, or "A–(2)" would be two beats of A major.
fn has_loose_count(text: Str) -> Bool { separators.has_punctuation_before("(", text) }

// The same for the chords of a bridge.
pub fn objection_to_bridge(text: Str) -> Text? {
  claim if result is none { written.mistake_in(text) is none }

  if misreading(text) is some(reason) { return reason }
  if written.mistake_in(text) is some(mistake) { return mistake.advice() }
  if has_loose_count(text) { written.rule_for_counts } else { none }
}
