// Builds the bridge from one key to the next.
import json { Json }
import ./chord { Chord }
import ./chorus { share_beats }
import ./key { Key, belongs }
import ./pick { Pick }
import ./pivot { is_pivot, pivots }
import ./route { Purpose, Step, Style }
import ./stint { Stint, total_beats }

pub const min_beats = 2
pub const max_beats = 8
pub type Beats = Int where min_beats <= it <= max_beats

// What the songwriter asks of the crane. A pick is kept even while it isn't among the pivots.
pub data Lift { style: Style = :smooth, beats: Beats = 4, pick: Pick? = none }
pub Lift is Json

// `purposes` has the label of each of the slots.
pub type Bridge {
  pub readonly from: Key,
  pub readonly to: Key,
  pub readonly lift: Lift,
  pub readonly slots: List<Stint>,
  pub readonly purposes: List<Purpose>,
}
  claim @purposes.size == @slots.size and @slots.size >= 1
  // It fills its allotted beats.
  claim total_beats(@slots) == @lift.beats
  // The band kicks the door in on an abrupt bridge's last chord, and takes one beat to do it.
  claim if @lift.style == :abrupt { @slots[@slots.size - 1].beats == 1 }
  // A chord that's labeled as a pivot belongs to both keys.
  claim every i in 0..@slots.size {
    if @purposes[i] == :pivot {
      @slots[i].chord is some(chord) and belongs(chord, @from) and belongs(chord, @to)
    }
  }
  // It begins on a pivot, unless no chord at all belongs to both keys.
  claim (@purposes[0] == :pivot) == any chord: Chord { is_pivot(chord, @from, @to) }
  claim every i in 1..@purposes.size { @purposes[i] != :pivot }

fn first_step(from: Key, to: Key, lift: Lift) -> Step {
  claim if result.purpose == :pivot {
    is_pivot(result.chord, from, to)
  } else {
    not any chord: Chord { is_pivot(chord, from, to) }
  }

  shared = pivots(from, to)
  best = shared.first() else return route.departure(lift.style, from, to)
  picked = lift.pick?.chord_in(to) else best
  Step { chord: if shared.has(picked) { picked } else { best }, purpose: :pivot }
}

table most_chords(beats: Beats) -> Size {
  2     => 2
  3..=5 => 3
  else  => 4
}

fn timed(chords: [Chord], lift: Lift) -> List<Stint> {
  if lift.style == :abrupt and chords is [held, kick] {
    return [Stint { chord: held, beats: lift.beats - 1 }, Stint { chord: kick, beats: 1 }]
  }

  stint.from_slots(share_beats(chords, lift.beats))
}

pub fn Bridge.new(from: Key, to: Key, lift: Lift) -> Bridge {
  claim result.from == from and result.to == to and result.lift == lift

  // It begins on the picked role whenever that's among its pivots, and otherwise on the first.
  spec offered = pivots(from, to)
  claim if lift.pick is some(picked) and offered.has(picked.chord_in(to)) {
    result.slots[0].chord == picked.chord_in(to)
  } else {
    offered.is_empty() or result.slots[0].chord == offered[0]
  }

  var steps: List<Step> = [first_step(from, to, lift)]
  steps.append(route.arrival(lift.style, to, most_chords(lift.beats) - 1))
  slots = timed(steps.map(step => step.chord), lift)
  Bridge { from, to, lift, slots, purposes: steps.map(step => step.purpose) }
}

// The page says that no pivot exists just when this is none.
pub fn Bridge.pivot(self) -> Chord? {
  claim (result is none) == not any chord: Chord { is_pivot(chord, @from, @to) }
  claim if result is some(chord) { chord == @slots[0].chord }

  if @purposes[0] == :pivot { @slots[0].chord } else { none }
}
