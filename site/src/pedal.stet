// A pedal bass, which holds one note under all of a bridge's chords.
import json { Json }
import ./chord { Chord }
import ./key { Key }
import ./pivot { is_pivot, pivots }
import ./stint { Stint, total_beats }

// The note of the new key that the bass holds. A lift has this or none, and not a Bool, since none
// isn't saved. So a song that has no pedal is still one that an older release reads in full.
pub type Pedal = fifth
pub Pedal is Json

// The chord as it's played in a lift to this key. With no pedal, that's just the chord.
fn under(chord: Chord, pedal: Pedal?, to: Key) -> Chord {
  if pedal is none { chord } else { Chord { ..chord, bass: to.fifth() } }
}

// The same chords for the same beats, with the key's fifth in the bass. N.C. is still N.C.
pub spec fn are_over_fifth(played: [Stint], plain: [Stint], key: Key) -> Bool {
  played.size == plain.size and every i in 0..plain.size {
    played[i].beats == plain[i].beats and match plain[i].chord {
      none => played[i].chord is none
      some(before) => played[i].chord is some(after)
        and after.root == before.root
        and after.quality == before.quality
        and after.bass == (key.tonic + 7) % 12
    }
  }
}

pub fn under_all(plain: [Stint], pedal: Pedal?, to: Key) -> List<Stint> {
  claim if pedal is none { result == plain } else { are_over_fifth(result, plain, to) }
  claim total_beats(result) == total_beats(plain)

  plain.map(held => Stint { ..held, chord: held.chord.map(chord => under(chord, pedal, to)) })
}

// Whether any pivot on offer is still one with the pedal under it.
pub fn leaves_a_pivot(pedal: Pedal?, from: Key, to: Key) -> Bool {
  pivots(from, to).any(chord => is_pivot(under(chord, pedal, to), from, to))
}
