// Draws a lift on the circle of fifths. There a key is an arc of seven notes, so a pivot is a chord
// whose corners all lie where the two arcs overlap. A minor key's major V has one note that's off
// its arc, and that gets a short arc of its own while the chord is shown.
import math { tau }
import ./chord { Chord, Pitch, octave }
import ./key { Key }
import ./labels { NamedChord }
import ./names

const note_radius = 72.0

// Seven fifths make a semitone and some octaves, so this also turns an hour back into a pitch.
fn hour_of(pitch: Pitch) -> Pitch { pitch * 7 % octave }

fn point(hour: F64, radius: F64) -> Text {
  angle = tau * hour / 12.0
  "{(radius * angle.sin()).to_fixed(1)} {(-radius * angle.cos()).to_fixed(1)}"
}

fn is_sounding(pitch: Pitch, chord: Chord?) -> Bool { chord is some(held) and held.has(pitch) }

fn is_marked(pitch: Pitch, key: Key, chord: Chord?) -> Bool {
  key.has(pitch) or (chord is some(held) and key.holds(held) and held.has(pitch))
}

fn arc(key: Key, chord: Chord?, radius: F64) -> Text {
  first = F64(hour_of(key.tonic)) - (if key.mode == :major { 1.0 } else { 4.0 })
  var path =
    "M {point(first - 0.25, radius)} A {radius} {radius} 0 1 1 {point(first + 6.25, radius)}"
  for pitch in chord?.tones() else [] {
    if key.has(pitch) or not is_marked(pitch, key, chord) { continue }
    hour = F64(hour_of(pitch))
    path += " M {point(hour - 0.25, radius)} A {radius} {radius} 0 0 1 {point(hour + 0.25, radius)}"
  }

  path
}

fn outline(chord: Chord?) -> Text {
  var corners = List<Text>()
  for hour in 0..octave {
    if is_sounding(hour_of(hour), chord) { corners.push(point(F64(hour), note_radius)) }
  }

  corners.join(" ")
}

pub view Wheel(from: Key, to: Key, shown: NamedChord) {
  NamedChord { chord, name, spelled_in } = shown

  <figure>
    <svg viewBox="-105 -105 210 210" role="img" aria-label="Both keys on the circle of fifths">
      <path class="arc old" d={arc(from, chord, 92.0)}/>
      <path class="arc new" d={arc(to, chord, 100.0)}/>
      <polygon points={outline(chord)}/>
      for pitch in 0..octave {
        letter = if chord is some(held) and held.has(pitch) {
          names.tone_name(pitch, held, spelled_in)
        } else {
          names.note_name(pitch, if from.has(pitch) { from } else { to })
        }
        <g
          class="note"
          class.old={is_marked(pitch, from, chord)}
          class.new={is_marked(pitch, to, chord)}
          class.sounding={is_sounding(pitch, chord)}
          transform="translate({point(F64(hour_of(pitch)), note_radius)})"
        >
          <circle r="13"/>
          <text y="4.5">{letter}</text>
        </g>
      }
    </svg>
    <figcaption>
      <strong>"{name} {labels.belonging(chord, from, to)}."</strong>
      <p class="hint">
        "The arcs span the notes of " <span class="old">{names.key_name(from)}</span>
        " and " <span class="new">{names.key_name(to)}</span>
        if from.mode == :minor {
          ". A minor key also has its major V and V7, which raise its seventh"
        }
        ". On the tower, a numeral in (parentheses) means that the chord doesn’t belong to that key."
      </p>
    </figcaption>
  </figure>
}
