// The crane's repertoire: which chords each style of lift uses.
import ./chord { Chord, Pitch, Quality, interval }
import ./key { Key, Mode }
import ./lift { Style }

// What a chord is doing in a bridge.
pub type Purpose = pivot | link | stall | approach | suspense | fanfare | dominant | written

pub data Step { chord: Chord, purpose: Purpose }

// Keys with no pivot still share two notes, and this chord has both of them. It's given by its
// root's height above the old tonic.
table link(mode: Mode, rise: Pitch) -> (Int, Quality) {
  :major | 1  => (5, :minor)
  :major | 11 => (4, :minor)
  :major | _  => (7, :seventh)
  :minor | _  => (10, :seventh)
}

// The first chord of a bridge between keys that have no pivot.
pub fn departure(style: Style, from: Key, to: Key) -> Step {
  if style == :abrupt {
    return Step { chord: from.chord_on(7, :seventh), purpose: :stall }
  }

  (root, quality) = link(from.mode, interval(from.tonic, to.tonic))
  Step { chord: from.chord_on(root, quality), purpose: :link }
}

// Each chord is given by its root's height above the new tonic. A short bridge keeps the last ones.
table cadence(style: Style, mode: Mode) -> List<(Int, Quality, Purpose)> {
  :smooth     | :major => [
    (2, :minor_seventh, :approach), (7, :seventh_sus4, :suspense), (7, :seventh, :dominant),
  ]
  :smooth     | :minor => [
    (5, :minor_seventh, :approach), (7, :seventh_sus4, :suspense), (7, :seventh, :dominant),
  ]
  :theatrical | :major => [
    (5, :minor_seventh, :approach), (8, :major, :fanfare), (10, :major, :fanfare),
  ]
  :theatrical | :minor => [
    (1, :major, :fanfare), (6, :diminished_seventh, :suspense), (7, :seventh, :dominant),
  ]
  :abrupt     | _      => [(7, :seventh, :dominant)]
}

// The chords that lead into the new key, of which there's room for `most`.
pub fn arrival(style: Style, to: Key, most: Size) -> List<Step> {
  claim result.size <= most
  claim every step in result { step.purpose != :pivot }
  claim every step in result { step.chord.root != (to.tonic + 3) % 12 }

  var steps = cadence(style, to.mode)
    .map(((root, quality, purpose)) => Step { chord: to.chord_on(root, quality), purpose })

  // A smooth bridge gives up its suspension first, which leaves it a plain cadence.
  if style == :smooth and steps.size > most { steps.retain(step => step.purpose != :suspense) }
  steps[max(steps.size - most, 0)..]
}
