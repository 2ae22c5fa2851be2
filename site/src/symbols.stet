// What a chord symbol means to a musician, worked out from how it's written. The claims hold the
// table of chords and the chorus reader to this, so it mustn't use either of them.

// A small "m" means minor, unless it begins "maj".
spec fn is_minor(suffix: [u8]) -> Bool { suffix.starts_with("m") and not suffix.starts_with("maj") }

spec fn is_diminished(suffix: [u8]) -> Bool {
  suffix.starts_with("dim") or suffix.starts_with("°") or suffix.starts_with("o")
}

spec fn is_half_diminished(suffix: [u8]) -> Bool {
  suffix.starts_with("ø") or suffix.ends_with("7b5") or suffix.ends_with("7♭5")
}

// A suspended chord has a second or a fourth in place of its third.
spec fn third(suffix: [u8]) -> Int {
  if suffix.ends_with("sus2") { return 2 }
  if suffix.ends_with("sus4") or suffix.ends_with("sus") { return 5 }
  if is_minor(suffix) or is_diminished(suffix) or is_half_diminished(suffix) { 3 } else { 4 }
}

spec fn fifth(suffix: [u8]) -> Int {
  if is_diminished(suffix) or is_half_diminished(suffix) { return 6 }
  if suffix.starts_with("aug") or suffix.starts_with("+") { 8 } else { 7 }
}

// A ninth brings a seventh with it, unless it's only added.
spec fn has_seventh(suffix: [u8]) -> Bool {
  suffix.has('7')
    or suffix.starts_with("Δ")
    or suffix.starts_with("ø")
    or (suffix.ends_with("9") and not suffix.ends_with("add9"))
}

spec fn seventh(suffix: [u8]) -> Int {
  if suffix.starts_with("maj") or suffix.starts_with("M") or suffix.starts_with("Δ") { return 11 }
  if is_diminished(suffix) { 9 } else { 10 }
}

// Whether a chord with this suffix has a note so many semitones above its root, within an octave.
pub spec fn calls_for(suffix: [u8], semitones: Int) -> Bool {
  semitones == 0
    or semitones == third(suffix)
    or semitones == fifth(suffix)
    or (semitones == 9 and suffix.ends_with("6"))
    or (semitones == seventh(suffix) and has_seventh(suffix))
    or (semitones == 2 and (suffix.ends_with("9") or suffix.ends_with("2")))
}
