// A lift's settings, as they're saved, and the typing of its chords.
import json { Json }
import ./chord { raised }
import ./pedal { Pedal }
import ./pick { Pick }
import ./stint { Beats }
import ./typing
import ./written { Entry, Written }

pub table Style | label: Str   | blurb: Str {
  smooth        | "Smooth"     | "Eases in by the new key’s dominant. Nobody spills a drink."
  theatrical    | "Theatrical" | "Brass and a drum roll. Everyone rises from their stool."
  abrupt        | "Abrupt"     | "The drums stop dead, then kick the door in on the last beat."
}

pub Style is Json

// What the songwriter asks of the crane. A pick is kept even while it isn't among the pivots, and
// written chords even while they don't fit. `draft` is what's in their field, while that has a
// mistake.
pub data Lift {
  style: Style = :smooth,
  beats: Beats = 4,
  pick: Pick? = none,
  written: Written? = none,
  draft: Text? = none,
  pedal: Pedal? = none,
}

pub Lift is Json

// The songwriter's chords. There are none while the field is blank.
pub fn Lift.entries(self) -> List<Entry> { @written?.entries() else [] }

// Text that has a mistake leaves the lift with the last chords that didn't.
pub fn Lift.type_chords(edit self, text: Str) {
  claim (@style, @beats, @pick) == old (@style, @beats, @pick)
  claim if text.is_blank() {
    @written is none and @draft is none
  } else if typing.objection_to_bridge(text) is none {
    @written is some(kept) and kept.text == text and kept.moved == 0 and @draft is none
  } else {
    @written == old @written and @draft == text
  }

  if text.is_blank() {
    @written = none
    @draft = none
  } else if typing.objection_to_bridge(text) is none {
    @written = Written { text }
    @draft = none
  } else {
    @draft = text
  }
}

// The same counts and kinds of chord, with every root and bass note this much higher.
spec fn are_moved(moved: [Entry], original: [Entry], semitones: Int) -> Bool {
  moved.size == original.size and every i in 0..original.size {
    moved[i].count == original[i].count and match original[i].chord {
      none => moved[i].chord is none
      some(before) => moved[i].chord is some(after)
        and after.quality == before.quality
        and after.root == (before.root + semitones).floor_mod(12)
        and after.bass == (before.bass + semitones).floor_mod(12)
    }
  }
}

// Moves the written chords. Text that has a mistake stays as it was typed.
pub fn Lift.transposed(self, semitones: Int) -> Lift {
  claim are_moved(result.entries(), @entries(), semitones)
  claim result == Lift { ..self, written: result.written }
  claim if @written is none or semitones == 0 { result == self }

  Lift {
    ..self,
    written: @written.map(own => Written { ..own, moved: raised(own.moved, semitones) }),
  }
}
