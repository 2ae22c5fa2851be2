// Finds the chords that belong to two keys at once.
import ./chord { Chord, Pitch, Quality, interval, raised }
import ./key { Key, Mode, belongs, relative_major }
import ./stint { Stint }

pub fn is_pivot(chord: Chord, from: Key, to: Key) -> Bool {
  claim result == (belongs(chord, from) and belongs(chord, to))

  from.holds(chord) and to.holds(chord)
}

// The place of the first of these that belongs to both keys.
pub fn first_in(stints: [Stint], from: Key, to: Key) -> Size? {
  stints.find_where(held => held.chord is some(chord) and is_pivot(chord, from, to))
}

// The only other pivots are a minor key's major V and V7.
fn is_in_both_signatures(chord: Chord, from: Key, to: Key) -> Bool {
  from.has_notes_of(chord) and to.has_notes_of(chord)
}

// The new key's notes, in semitones above its tonic. Those whose chords lead best toward its
// dominant come first.
table preferred_roots(mode: Mode) -> [Int] {
  :major => [9, 5, 2, 0, 4, 7, 11]
  :minor => [8, 5, 3, 10, 0, 7, 2]
}

fn shared_chords(from: Key, to: Key, qualities: [Quality]) -> List<Chord> {
  claim every chord in result { is_pivot(chord, from, to) }
  claim every chord in result { chord.bass == chord.root and qualities.has(chord.quality) }
  claim every root in preferred_roots(to.mode) {
    every quality in qualities {
      if is_pivot(to.chord_on(root, quality), from, to) { not result.is_empty() }
    }
  }

  preferred_roots(to.mode)
    .flat_map(root => qualities.map(quality => to.chord_on(root, quality)))
    .filter(chord => is_pivot(chord, from, to))
}

// The pivots that the crane can choose from, best first. Signatures that share no major or minor
// chord may still share a suspended one, since that leaves out the third that they disagree on.
pub fn pivots(from: Key, to: Key) -> List<Chord> {
  claim every chord in result { is_pivot(chord, from, to) }

  // So each of them can be picked.
  claim every chord in result {
    chord.bass == chord.root and chord.quality is :major | :minor | :sus2 | :sus4
  }

  claim result.is_empty() == not any chord: Chord { is_pivot(chord, from, to) }
  spec rise = interval(from.tonic, to.tonic)
  claim if from.mode == to.mode {
    result.is_empty() == (rise == 6 or (from.mode == :major and rise is 1 | 11))
  }

  if are_distant(from, to) {
    prove every chord: Chord {
      if is_pivot(chord, from, to) { share_a_dominant(from, to) }
    } by {
      distant_keys_share_only_a_dominant(from, to, chord)
    }

    proof pivot_root_is_tried(from, to, from.chord_on(7, :major))
    proof pivot_root_is_tried(from, to, to.chord_on(7, :major))
    if from.mode == to.mode {
      proof when_distant_keys_share_a_dominant(from, to)
    }
  } else {
    proof near_keys_share_a_suspension(from, to)
  }

  triads = shared_chords(from, to, [:major, :minor])
  plain = triads.filter(chord => is_in_both_signatures(chord, from, to))
  dominants = triads.filter(chord => not is_in_both_signatures(chord, from, to))
  suspended = if plain.is_empty() { shared_chords(from, to, [:sus2, :sus4]) } else { [] }
  prove triads.is_empty() == (plain.is_empty() and dominants.is_empty())
  plain + dominants + suspended
}

// The rest of this file proves that `pivots` is empty only when no pivot exists.

// Such keys' signatures have only two notes in common, and a chord needs three.
fn are_distant(from: Key, to: Key) -> Bool {
  interval(relative_major(from), relative_major(to)) is 1 | 6 | 11
}

spec fn is_shared(pitch: Pitch, from: Key, to: Key) -> Bool { from.has(pitch) and to.has(pitch) }

proof fn distant_keys_share_two_notes(from: Key, to: Key, a: Pitch, b: Pitch, c: Pitch) {
  require are_distant(from, to)
  claim if is_shared(a, from, to) and is_shared(b, from, to) and is_shared(c, from, to) {
    a == b or b == c or a == c
  }
}

spec fn share_a_dominant(from: Key, to: Key) -> Bool {
  is_pivot(from.chord_on(7, :major), from, to) or is_pivot(to.chord_on(7, :major), from, to)
}

proof fn pivot_root_is_tried(from: Key, to: Key, chord: Chord) {
  require chord == Chord(chord.root, :major)
  claim if is_pivot(chord, from, to) {
    any root in preferred_roots(to.mode) { is_pivot(to.chord_on(root, :major), from, to) }
  }

  if is_pivot(chord, from, to) {
    spec root = interval(to.tonic, chord.root)
    prove preferred_roots(to.mode).has(root) and to.chord_on(root, :major) == chord
  }
}

// Minor keys a semitone apart share the upper one's V, which is the lower one's VI.
proof fn when_distant_keys_share_a_dominant(from: Key, to: Key) {
  require are_distant(from, to) and from.mode == to.mode

  spec rise = interval(from.tonic, to.tonic)
  claim share_a_dominant(from, to) == (from.mode == :minor and rise != 6)

  if from.mode == :minor and rise == 1 {
    // Going up, the old key's VI is the new key's V.
    sixth_is_next_dominant(from, to)
  } else if from.mode == :minor and rise == 11 {
    // Going down, it's the same two keys the other way round.
    sixth_is_next_dominant(to, from)
  } else {
    // Otherwise, neither key's V is in the other.
    dominant_is_foreign(from, to)

    // That holds both ways round.
    dominant_is_foreign(to, from)
  }
}

proof fn dominant_is_foreign(key: Key, other: Key) {
  spec rise = interval(key.tonic, other.tonic)

  require key.mode == other.mode and (rise == 6 or (key.mode == :major and rise is 1 | 11))

  spec chord = key.chord_on(7, :major)
  claim not other.holds(chord)
}

proof fn sixth_is_next_dominant(lower: Key, upper: Key) {
  require lower.mode == :minor and upper.mode == :minor and interval(lower.tonic, upper.tonic) == 1

  spec chord = upper.chord_on(7, :major)
  claim lower.holds(chord) and upper.holds(chord)
}

proof fn distant_keys_share_only_a_dominant(from: Key, to: Key, chord: Chord) {
  require are_distant(from, to)
  claim if is_pivot(chord, from, to) { share_a_dominant(from, to) }

  spec intervals = chord.quality.intervals

  distant_keys_share_two_notes(
    from,
    to,
    raised(chord.root, intervals[0]),
    raised(chord.root, intervals[1]),
    raised(chord.root, intervals[2]),
  )
}

// A suspended chord is three neighbors on the circle of fifths, and a key is seven. So the one at
// the new key's flat end, or the one at its sharp end, lies in the old key too.
proof fn near_keys_share_a_suspension(from: Key, to: Key) {
  require not are_distant(from, to)
  claim any root in preferred_roots(to.mode) { is_pivot(to.chord_on(root, :sus4), from, to) }

  spec flat_side = if to.mode == :major { 0 } else { 3 }
  spec root = if interval(relative_major(from), relative_major(to)) is 2 | 4 | 7 | 9 {
    flat_side
  } else {
    flat_side + 4
  }

  spec chord = to.chord_on(root, :sus4)
  prove is_shared(chord.root, from, to)
    and is_shared(raised(chord.root, 5), from, to)
    and is_shared(raised(chord.root, 7), from, to)

  prove is_pivot(chord, from, to)
}
