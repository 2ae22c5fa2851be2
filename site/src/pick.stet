// A picked pivot is kept as its role in the new key, so that it follows a change of keys.
import json { Json }
import ./chord { Chord, Pitch, Quality, interval }
import ./key { Key }

// The kinds of chord that are offered as pivots.
pub table Kind | quality: Quality {
  major        | :major
  minor        | :minor
  sus2         | :sus2
  sus4         | :sus4
}

pub Kind is Json

claim every kind: Kind { kind.quality.name == kind.name }

pub data Pick { above_tonic: Pitch, kind: Kind }
pub Pick is Json

pub fn Pick.chord_in(self, key: Key) -> Chord {
  claim result.quality == @kind.quality
  claim result.root == (key.tonic + @above_tonic) % 12 and result.bass == result.root

  key.chord_on(@above_tonic, @kind.quality)
}

// Returns none for a kind of chord that's never offered.
pub fn role_of(chord: Chord, key: Key) -> Pick? {
  claim (result is not none) == (chord.quality is :major | :minor | :sus2 | :sus4)
  claim if result is some(pick) { pick.chord_in(key) == Chord(chord.root, chord.quality) }

  kind = try Kind.all.first_where(kind => kind.quality == chord.quality)
  Pick { above_tonic: interval(key.tonic, chord.root), kind }
}
