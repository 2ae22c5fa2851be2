// The crane's bridge: which chords each style of lift uses, and for how long.
import ./chord { Chord, Pitch, Quality, interval }
import ./key { Key, Mode, belongs }
import ./lift { Lift, Style }
import ./pivot { is_pivot, pivots }
import ./stint { Beats, Stint, share_beats, total_beats }

// What a chord is doing in a bridge.
pub type Purpose = pivot | link | stall | approach | suspense | fanfare | dominant | written

data Planned { chord: Chord, purpose: Purpose }

// Keys with no pivot still share two notes, and this chord has both of them. It's given by its
// root's height above the old tonic.
table link(mode: Mode, rise: Pitch) -> (Int, Quality) {
  :major | 1  => (5, :minor)
  :major | 11 => (4, :minor)
  :major | _  => (7, :seventh)
  :minor | _  => (10, :seventh)
}

// The first chord of a bridge between keys that have no pivot.
fn departure(style: Style, from: Key, to: Key) -> Planned {
  if style == :abrupt {
    return Planned { chord: from.chord_on(7, :seventh), purpose: :stall }
  }

  (root, quality) = link(from.mode, interval(from.tonic, to.tonic))
  Planned { chord: from.chord_on(root, quality), purpose: :link }
}

// The bridge labels its own pivot, so the purpose here is for one that a pedal spoils.
fn first_chord(from: Key, to: Key, lift: Lift) -> Planned {
  claim is_pivot(result.chord, from, to) == any chord: Chord { is_pivot(chord, from, to) }

  shared = pivots(from, to)
  best = shared.first() else return departure(lift.style, from, to)
  picked = lift.pick?.chord_in(to) else best
  Planned { chord: if shared.has(picked) { picked } else { best }, purpose: :link }
}

// Each chord is given by its root's height above the new tonic. A short bridge keeps the last ones.
table cadence(style: Style, mode: Mode) -> List<(Int, Quality, Purpose)> {
  :smooth     | :major => [
    (2, :minor_seventh, :approach), (7, :seventh_sus4, :suspense), (7, :seventh, :dominant),
  ]
  :smooth     | :minor => [
    (5, :minor_seventh, :approach), (7, :seventh_sus4, :suspense), (7, :seventh, :dominant),
  ]
  :theatrical | :major => [
    (5, :minor_seventh, :approach), (8, :major, :fanfare), (10, :major, :fanfare),
  ]
  :theatrical | :minor => [
    (1, :major, :fanfare), (6, :diminished_seventh, :suspense), (7, :seventh, :dominant),
  ]
  :abrupt     | _      => [(7, :seventh, :dominant)]
}

// The chords that lead into the new key, of which there's room for `most`.
fn arrival(style: Style, to: Key, most: Size) -> List<Planned> {
  claim result.size <= most
  claim every planned in result { planned.purpose != :pivot }

  // A chord on the new key's minor third could be a pivot over a pedal that has spoiled the first
  // chord. The lemma below shows that no other could.
  claim every planned in result { planned.chord.root != (to.tonic + 3) % 12 }

  var chords = cadence(style, to.mode)
    .map(((root, quality, purpose)) => Planned { chord: to.chord_on(root, quality), purpose })

  // A smooth bridge gives up its suspension first, which leaves it a plain cadence.
  if style == :smooth and chords.size > most {
    chords.retain(planned => planned.purpose != :suspense)
  }

  chords[max(chords.size - most, 0)..]
}

spec fn is_pivot_over_fifth(held: Chord?, from: Key, to: Key) -> Bool {
  held is some(chord) and is_pivot(Chord { ..chord, bass: to.fifth() }, from, to)
}

// Only a pedal from outside the old signature can spoil a pivot. The only chord that the old key
// has over such a note is its major V, which is then on the new key's minor third.
proof fn pedal_that_spoils_one_spoils_all(from: Key, to: Key, first: Chord, later: Chord) {
  require later.bass == (to.tonic + 7) % 12 and later.root != (to.tonic + 3) % 12
  require is_pivot(first, from, to) and not is_pivot(Chord { ..first, bass: later.bass }, from, to)
  claim not belongs(later, from)

  prove not from.has(later.bass)
}

table most_chords(beats: Beats) -> Size {
  2     => 2
  3..=5 => 3
  else  => 4
}

fn beats_for_style(chords: [Chord], lift: Lift) -> List<Stint> {
  if lift.style == :abrupt and chords is [held, kick] {
    return [Stint { chord: held, beats: lift.beats - 1 }, Stint { chord: kick, beats: 1 }]
  }

  share_beats(chords, lift.beats)
}

// The crane's chords, with the pedal off, and the purpose of each.
pub fn plan(from: Key, to: Key, lift: Lift) -> (List<Stint>, List<Purpose>) {
  claim total_beats(result.0) == lift.beats

  spec offered = pivots(from, to)
  claim if lift.pick is some(picked) and offered.has(picked.chord_in(to)) {
    result.0[0].chord == picked.chord_in(to)
  } else {
    offered.is_empty() or result.0[0].chord == offered[0]
  }

  // If the first chord isn't a pivot over a pedal, no later one is.
  claim every held in result.0 {
    if is_pivot_over_fifth(held.chord, from, to) {
      is_pivot_over_fifth(result.0[0].chord, from, to)
    }
  }

  first = first_chord(from, to, lift)
  var chords: List<Planned> = [first]
  chords.append(arrival(lift.style, to, most_chords(lift.beats) - 1))
  prove every i in 1..chords.size {
    if is_pivot_over_fifth(chords[i].chord, from, to) { is_pivot_over_fifth(first.chord, from, to) }
  } by {
    spec later = Chord { ..chords[i].chord, bass: to.fifth() }
    if is_pivot(later, from, to) and not is_pivot_over_fifth(first.chord, from, to) {
      pedal_that_spoils_one_spoils_all(from, to, first.chord, later)
    }
  }

  (
    beats_for_style(chords.map(planned => planned.chord), lift),
    chords.map(planned => planned.purpose),
  )
}
