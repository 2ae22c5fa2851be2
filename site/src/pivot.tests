const c_major = Key { tonic: 0, mode: :major }
const a_minor = Key { tonic: 9, mode: :minor }

test "C major and G major share Em, C, Am and G" {
  expect pivots(c_major, c_major.transposed(7))
    == [Chord(4, :minor), Chord(0, :major), Chord(9, :minor), Chord(7, :major)]
}

test "A minor and B minor share G and Em" {
  expect pivots(a_minor, a_minor.transposed(2)) == [Chord(7, :major), Chord(4, :minor)]
}

test "C major and E major share only Asus2 and Esus4" {
  expect pivots(c_major, c_major.transposed(4)) == [Chord(9, :sus2), Chord(4, :sus4)]
}

test "a foreign bass note stops a chord from being a pivot" {
  expect not is_pivot(Chord { root: 7, quality: :major, bass: 5 }, c_major, c_major.transposed(7))
}

test "only keys a semitone or a tritone apart have no pivot" {
  from = Key { tonic: each(0..12), mode: each(Mode.major, Mode.minor) }
  rises = List.filled_by(12, rise => rise)
  expect rises.filter(rise => pivots(from, from.transposed(rise)).is_empty()) == [1, 6, 11]
}
