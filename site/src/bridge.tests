import codec
import sha256
import ./chart
import ./chord { Pitch }
import ./key { Mode }
import ./lift { Style }
import ./link
import ./midi { without_signatures }
import ./names
import ./pick { Pick }
import ./sketches { twelve_intervals }
import ./song { Floor, Song }
import ./stint { Beats, max_beats, min_beats }
import ./written { Written }

const c_major = Key { tonic: 0, mode: :major }
const a_minor = Key { tonic: 9, mode: :minor }

// A star marks a pivot.
fn starred(bridge: Bridge) -> Text {
  var words = List<Text>()
  for i, held in bridge.stints {
    star = if bridge.purposes[i] == :pivot { "*" } else { "" }
    words.push("{star}{names.symbol(held.chord, bridge.to)}:{held.beats}")
  }

  words.join(" ")
}

fn built(from: Key, rise: Int, style: Style, beats: Beats = 4, pick: Pick? = none) -> Text {
  starred(Bridge(from, from.transposed(rise), Lift { style, beats, pick }))
}

fn own(text: Str, rise: Int = 2, beats: Beats = 4) -> Bridge {
  Bridge(c_major, c_major.transposed(rise), Lift { beats, written: Written { text } })
}

test "a smooth bridge goes from the pivot to the new dominant" {
  expect built(c_major, 2, :smooth, beats: 2) == "*G:1 A7:1"
  expect built(c_major, 2, :smooth) == "*G:2 Em7:1 A7:1"
  expect built(c_major, 5, :smooth, beats: 7) == "*Dm:2 Gm7:2 C7sus4:2 C7:1"
  expect built(a_minor, 2, :smooth) == "*G:2 Em7:1 F♯7:1"
}

test "a theatrical bridge arrives by a fanfare" {
  expect built(c_major, 2, :theatrical) == "*G:2 B♭:1 C:1"
  expect built(c_major, 4, :theatrical, beats: 8) == "*Asus2:2 Am7:2 C:2 D:2"
  expect built(c_major, 11, :theatrical, beats: 6) == "Em:2 Em7:2 G:1 A:1"
  expect built(a_minor, 7, :theatrical, beats: 8) == "*C:2 F:2 A♯dim7:2 B7:2"
}

test "an abrupt bridge waits until its last beat" {
  expect built(c_major, 2, :abrupt) == "*G:3 A7:1"
  expect built(c_major, 1, :abrupt, beats: 8) == "G7:7 A♭7:1"
}

test "another pivot can be chosen, and one that isn't there gives the best" {
  expect built(c_major, 7, :smooth, pick: Pick { above_tonic: 2, kind: :minor })
    == "*Am:2 Am7:1 D7:1"
  expect built(c_major, 2, :smooth, pick: Pick { above_tonic: 9, kind: :minor })
    == "*G:2 Em7:1 A7:1"
}

test "with no pivot, the link has both of the notes that the keys share" {
  from = Key { tonic: each(0..12), mode: each(Mode.major, Mode.minor) }
  to = from.transposed(if from.mode == :major { each(1, 6, 11) } else { 6 })
  bridge = Bridge(from, to, Lift {})
  expect bridge.pivot_place() is none and bridge.purposes[0] == :link
  expect bridge.stints[0].chord?.tones().count(tone => from.has(tone) and to.has(tone)) == 2
}

test "a bridge always moves, and a dominant is the new key's V7" (
  from: Key,
  rise: Pitch,
  style: Style,
  beats: Beats,
  pick: Pick?,
) {
  bridge = Bridge(from, from.transposed(rise), Lift { style, beats, pick })
  expect bridge.stints.size >= 2
  for i in 1..bridge.stints.size {
    chord = bridge.stints[i].chord else panic("the crane never writes N.C.")
    expect chord != bridge.stints[i - 1].chord
    if bridge.purposes[i] == :dominant { expect names.role(chord, bridge.to) == "V7" }
  }
}

test "a written bridge pivots on its first chord that belongs to both keys" {
  expect starred(own("F G/B Em7 A7")) == "F:1 *G/B:1 Em7:1 A7:1"
  expect starred(own("N.C. G/F Em")) == "N.C.:2 G/F:1 *Em:1"
  expect own("N.C. G/F Em").pivoting() == :at(2)
  expect [2, 6].map(rise => own("Bb C", rise: rise).pivoting()) == [:unused, :impossible]
}

test "chords that don't fit leave the crane's bridge, with its pick" (
  style: Style,
  beats: Beats,
  pick: Pick?,
) {
  lift = Lift { style, beats, pick }
  too_long = Lift { ..lift, written: Written { text: "F (8) G" } }
  to = c_major.transposed(each(0..12))
  (plain, found) = (Bridge(c_major, to, lift), Bridge(c_major, to, too_long))
  expect (found.stints, found.purposes) == (plain.stints, plain.purposes)
}

fn pedaled(from: Key, rise: Int, lift: Lift = Lift {}) -> Bridge {
  Bridge(from, from.transposed(rise), Lift { ..lift, pedal: :fifth })
}

fn pedaled_own(text: Str, rise: Int = 2, from: Key = c_major) -> Text {
  starred(pedaled(from, rise, lift: Lift { written: Written { text } }))
}

test "a pedal puts the new key's fifth under each of the crane's chords" {
  expect starred(pedaled(c_major, 2)) == "*G/A:2 Em7/A:1 A7:1"
  expect starred(pedaled(c_major, 2, lift: Lift { style: :theatrical, beats: 8 }))
    == "*G/A:2 Gm7/A:2 B♭/A:2 C/A:2"
  expect starred(pedaled(c_major, 2, lift: Lift { style: :abrupt })) == "*G/A:3 A7:1"
  expect starred(pedaled(c_major, 7)) == "*Em/D:2 Am7/D:1 D7:1"
  expect starred(pedaled(c_major, 1)) == "Fm/A♭:2 E♭m7/A♭:1 A♭7:1"
  expect starred(pedaled(a_minor, 7)) == "*C/B:2 Am7/B:1 B7:1"
}

test "a pedal replaces a written bass note, and leaves N.C. alone" {
  expect pedaled_own("F G/B N.C. A7/C#") == "F/A:1 *G/A:1 N.C.:1 A7:1"
  expect pedaled_own("N.C.") == "N.C.:4"
  expect pedaled_own("F (8) G") == "*G/A:2 Em7/A:1 A7:1"
}

test "the crane's pivot isn't one over a pedal that's outside the old key" {
  bridge = pedaled(c_major, 3)
  expect starred(bridge) == "Csus2/B♭:2 Fm7/B♭:1 B♭7:1"
  expect bridge.purposes == [:link, :approach, :dominant] and bridge.pivoting() == :unused
  expect pedaled(c_major, 1).pivoting() == :impossible

  // A minor key has its major V only over that chord's own notes.
  expect starred(pedaled(a_minor, 4)).starts_with("*E/G♯:2")
  expect starred(pedaled(a_minor, 9)).starts_with("E/C♯:2")
}

test "a written bridge pivots on its first chord that belongs to both keys over the pedal" {
  expect pedaled_own("G/F Em") == "*G/A:2 Em/A:2"
  expect pedaled_own("Csus2 Bb7", rise: 3) == "Csus2/B♭:2 B♭7:2"
  expect pedaled_own("Asus2 E", rise: 4, from: a_minor) == "Asus2/G♯:2 *E/G♯:2"
}

// The digests are from the last release in which only the crane built bridges. A MIDI file had no
// time signatures then.
test "the crane's bridges have the charts and the MIDI files that they had" {
  (chorus, digest) = each(("C", "95da026bce616e42"), ("Am", "4556b0e327738098"))
  var hash = sha256.Sha256()
  for style in Style.all {
    for beats in min_beats..=max_beats {
      pick: Pick? = if beats % 2 == 1 { Pick { above_tonic: 5, kind: :minor } } else { none }

      floors = twelve_intervals((rise, shift) => Floor {
        id: rise + 1,
        shift,
        lift: Lift { style, beats, pick },
      })

      song = Song { chorus, floors }
      hash.add(chart.write(song))
      hash.add(without_signatures(midi.write(song)))
    }
  }

  expect codec.hex(hash.digest()[..8]) == digest
}

// These digests are from the last release that had no pedal.
test "written bridges have the charts, the MIDI files and the links that they had" {
  (chorus, digest) = each(("C", "ee0669ac20f2189e"), ("Am", "302afac10281739f"))
  texts: List<Text> = ["F G/B N.C. A7", "G/F Em (2) E7/G#", "Bb C", "Csus4 (7) Fsus2"]
  var hash = sha256.Sha256()
  for style in Style.all {
    for text in texts {
      floors = twelve_intervals((rise, shift) => Floor {
        id: rise + 1,
        shift,
        lift: Lift { style, beats: 4 + rise % 5, written: Written { text } },
      })

      song = Song { chorus, floors }
      hash.add(chart.write(song))
      hash.add(without_signatures(midi.write(song)))
      hash.add(link.fragment(song))
    }
  }

  expect codec.hex(hash.digest()[..8]) == digest
}
