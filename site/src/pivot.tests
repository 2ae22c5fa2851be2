import ./musician { notes_of }
import ./names { key_name }
import ./sketches { typed }

const c_major = Key { tonic: 0, mode: :major }
const a_minor = Key { tonic: 9, mode: :minor }

test "C major and G major share Em, C, Am and G" {
  expect pivots(c_major, c_major.transposed(7))
    == [Chord(4, :minor), Chord(0, :major), Chord(9, :minor), Chord(7, :major)]
}

test "A minor and B minor share G and Em" {
  expect pivots(a_minor, a_minor.transposed(2)) == [Chord(7, :major), Chord(4, :minor)]
}

test "C major and E major share only Asus2 and Esus4" {
  expect pivots(c_major, c_major.transposed(4)) == [Chord(9, :sus2), Chord(4, :sus4)]
}

test "a foreign bass note stops a chord from being a pivot" {
  expect not is_pivot(Chord { root: 7, quality: :major, bass: 5 }, c_major, c_major.transposed(7))
}

test "only keys a tritone apart have no pivot, and major keys a semitone apart" {
  from = Key { tonic: each(0..12), mode: each(Mode.major, Mode.minor) }
  rises = List.filled_by(12, rise => rise)
  expect rises
      .filter(rise => pivots(from, from.transposed(rise)).is_empty())
      .map(rise => "{rise}")
      .join(" ")
    == (if from.mode == :major { "1 6 11" } else { "6" })
}

test "any chord over any bass belongs to a key just when a musician says so" {
  key = Key { tonic: each(0..12), mode: each(Mode.all) }
  for quality in Quality.all {
    for root in 0..12 {
      for bass in 0..12 {
        chord = Chord { root, quality, bass }
        expect key.holds(chord) == notes_of(typed(chord)).are_in(key_name(key))
      }
    }
  }
}

test "the signatures' triads are offered, then a major V, and then the suspended chords" {
  from = Key { tonic: each(0..12), mode: each(Mode.all) }
  to = from.transposed(each(0..12))
  keys = [key_name(from), key_name(to)]
  var triads = List<Chord>(), dominants = List<Chord>(), suspended = List<Chord>()
  for quality in [Quality.major, :minor, :sus2, :sus4] {
    for root in 0..12 {
      chord = Chord(root, quality)
      notes = notes_of(typed(chord))
      if not keys.all(key => notes.are_in(key)) { continue }
      if quality is :sus2 | :sus4 {
        suspended.push(chord)
      } else if keys.all(key => notes.are_in_signature(key)) {
        triads.push(chord)
      } else {
        dominants.push(chord)
      }
    }
  }

  var offered = pivots(from, to)
  for group in [triads, dominants, if triads.is_empty() { suspended } else { [] }] {
    expect group.size <= offered.size and Set.of(offered[..group.size]) == Set.of(group)
    offered.remove_range(0, group.size)
  }

  expect offered == []
}
