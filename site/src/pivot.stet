// Finds the chords that belong to two keys at once.
import ./chord { Chord, Pitch, Quality, interval, raised }
import ./key { Key, Mode }
import ./pick

pub fn is_pivot(chord: Chord, from: Key, to: Key) -> Bool {
  claim result == every pitch: Pitch {
    if chord.has(pitch) { from.has(pitch) and to.has(pitch) }
  }

  from.holds(chord) and to.holds(chord)
}

// The new key's notes, in semitones above its tonic. Those whose chords lead best toward its
// dominant come first.
table preferred_roots(mode: Mode) -> [Int] {
  :major => [9, 5, 2, 0, 4, 7, 11]
  :minor => [8, 5, 3, 10, 0, 7, 2]
}

fn shared_chords(from: Key, to: Key, qualities: [Quality]) -> List<Chord> {
  claim every chord in result { is_pivot(chord, from, to) }
  claim every root in preferred_roots(to.mode) {
    every quality in qualities {
      if is_pivot(to.chord_on(root, quality), from, to) { not result.is_empty() }
    }
  }

  preferred_roots(to.mode)
    .flat_map(root => qualities.map(quality => to.chord_on(root, quality)))
    .filter(chord => is_pivot(chord, from, to))
}

// The pivots that the crane can choose from, best first. Keys that share no major or minor chord
// may still share a suspended one, since that leaves out the third that they disagree on.
pub fn pivots(from: Key, to: Key) -> List<Chord> {
  claim every chord in result { is_pivot(chord, from, to) }

  // Each of them can be picked.
  claim every chord in result { pick.role_of(chord, to)?.chord_in(to) == chord }
  claim result.is_empty() == not any chord: Chord { is_pivot(chord, from, to) }
  claim if from.mode == to.mode {
    result.is_empty() == (interval(from.tonic, to.tonic) is 1 | 6 | 11)
  }

  if are_distant(from, to) {
    prove every chord: Chord { not is_pivot(chord, from, to) } by {
      distant_keys_share_no_chord(from, to, chord)
    }
  } else {
    proof near_keys_share_a_suspension(from, to)
  }

  triads = shared_chords(from, to, [:major, :minor])
  if triads.is_empty() { shared_chords(from, to, [:sus2, :sus4]) } else { triads }
}

// The rest of this file proves that `pivots` is empty only when no pivot exists.

fn relative_major(key: Key) -> Pitch {
  raised(key.tonic, if key.mode == :major { 0 } else { 3 })
}

// Such keys have only two notes in common, and a chord needs three.
fn are_distant(from: Key, to: Key) -> Bool {
  interval(relative_major(from), relative_major(to)) is 1 | 6 | 11
}

spec fn is_shared(pitch: Pitch, from: Key, to: Key) -> Bool { from.has(pitch) and to.has(pitch) }

proof fn distant_keys_share_two_notes(from: Key, to: Key, a: Pitch, b: Pitch, c: Pitch) {
  require are_distant(from, to)
  claim if is_shared(a, from, to) and is_shared(b, from, to) and is_shared(c, from, to) {
    a == b or b == c or a == c
  }
}

proof fn distant_keys_share_no_chord(from: Key, to: Key, chord: Chord) {
  require are_distant(from, to)
  claim not is_pivot(chord, from, to)

  spec intervals = chord.quality.intervals

  distant_keys_share_two_notes(
    from,
    to,
    raised(chord.root, intervals[0]),
    raised(chord.root, intervals[1]),
    raised(chord.root, intervals[2]),
  )
}

// A suspended chord is three neighbors on the circle of fifths, and a key is seven. So the one at
// the new key's flat end, or the one at its sharp end, lies in the old key too.
proof fn near_keys_share_a_suspension(from: Key, to: Key) {
  require not are_distant(from, to)
  claim any root in preferred_roots(to.mode) { is_pivot(to.chord_on(root, :sus4), from, to) }

  spec flat_side = if to.mode == :major { 0 } else { 3 }
  spec root = if interval(relative_major(from), relative_major(to)) is 2 | 4 | 7 | 9 {
    flat_side
  } else {
    flat_side + 4
  }

  spec chord = to.chord_on(root, :sus4)
  prove is_shared(chord.root, from, to)
    and is_shared(raised(chord.root, 5), from, to)
    and is_shared(raised(chord.root, 7), from, to)

  prove is_pivot(chord, from, to)
}
