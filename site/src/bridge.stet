// The bridge from one key to the next: the songwriter's chords or the crane's, over any pedal.
import ./chord { Chord }
import ./key { Key, belongs }
import ./lift { Lift }
import ./pedal { are_over_fifth }
import ./pivot { is_pivot, pivots }
import ./route { Purpose }
import ./stint { Stint, total_beats }
import ./written { Entry, are_played, share_evenly }

// N.C. belongs to no key.
spec fn is_common(held: Stint, from: Key, to: Key) -> Bool {
  held.chord is some(chord) and belongs(chord, from) and belongs(chord, to)
}

// `entries` has the lift's written chords, and `is_written` says whether the bridge has those or
// the crane's. `plain_stints` has its chords with the pedal off, and `stints` has them as they're
// played and shown. `purposes` has the label of each of the stints.
pub type Bridge {
  pub readonly from: Key,
  pub readonly to: Key,
  pub readonly lift: Lift,
  pub readonly entries: List<Entry>,
  pub readonly is_written: Bool,
  pub readonly plain_stints: List<Stint>,
  pub readonly stints: List<Stint>,
  pub readonly purposes: List<Purpose>,
}
  claim @purposes.size == @stints.size and @stints.size >= 1
  // It fills its allotted beats.
  claim total_beats(@stints) == @lift.beats
  // A chord that's labeled as a pivot belongs to both keys.
  claim every i in 0..@stints.size {
    if @purposes[i] == :pivot { is_common(@stints[i], @from, @to) }
  }
  // The pedal changes the bass, and no other note or beat.
  claim if @lift.pedal is none {
    @stints == @plain_stints
  } else {
    are_over_fifth(@stints, @plain_stints, @to)
  }
  // Whenever the songwriter's chords fit, it's exactly those, in their order and for their beats.
  claim @is_written == written.fit(@entries, @lift.beats)
  claim if @is_written {
    are_played(@entries, @plain_stints) and share_evenly(@entries, @plain_stints)
  }
  // The first of them that belongs to both keys is the pivot.
  claim if @is_written {
    every i in 0..@stints.size {
      is_first = is_common(@stints[i], @from, @to)
        and every j in 0..i { not is_common(@stints[j], @from, @to) }
      @purposes[i] == (if is_first { :pivot } else { :written })
    }
  }
  // The crane's begins on a pivot, unless no chord at all belongs to both keys. It's labeled as one
  // unless the pedal takes it out of a key.
  claim if not @is_written {
    is_common(@plain_stints[0], @from, @to) == any chord: Chord { is_pivot(chord, @from, @to) }
  }
  claim if not @is_written {
    (@purposes[0] == :pivot) == is_common(@stints[0], @from, @to)
  }
  claim if not @is_written {
    every i in 1..@purposes.size { @purposes[i] != :pivot }
  }
  // If its first chord isn't a pivot, no later one could have been.
  claim if not @is_written and @purposes[0] != :pivot {
    every held in @stints { not is_common(held, @from, @to) }
  }
  // The crane gives an abrupt bridge's last chord just the beat on which the door is kicked in.
  claim if not @is_written and @lift.style == :abrupt { @stints[@stints.size - 1].beats == 1 }

pub fn Bridge.new(from: Key, to: Key, lift: Lift) -> Bridge {
  claim result.from == from and result.to == to and result.lift == lift
  claim result.entries == lift.entries()

  // The crane begins on the picked role whenever that's among its pivots, and otherwise on the
  // first.
  spec offered = pivots(from, to)
  claim result.is_written
    or if lift.pick is some(picked) and offered.has(picked.chord_in(to)) {
      result.plain_stints[0].chord == picked.chord_in(to)
    } else {
      offered.is_empty() or result.plain_stints[0].chord == offered[0]
    }

  entries = lift.entries()
  own = written.timed(entries, lift.beats)
  is_written = own is not none
  var (plain_stints, purposes) = match take own {
    some(stints) => (stints, List.filled(entries.size, Purpose.written))
    none => route.plan(from, to, lift)
  }

  stints = pedal.under_all(plain_stints, lift.pedal, to)

  // The pedal is one of a chord's notes, so the pivot is judged over it.
  if pivot.first_in(stints, from, to) is some(place) { purposes[place] = :pivot }
  Bridge { from, to, lift, entries, is_written, plain_stints, stints, purposes }
}

// Under its pedal, a bridge has just the chords that the lift has with none.
pub proof fn pedal_keeps_the_chords(from: Key, to: Key, lift: Lift) {
  spec on = Bridge(from, to, Lift { ..lift, pedal: :fifth })
  spec off = Bridge(from, to, Lift { ..lift, pedal: none })
  claim are_over_fifth(on.stints, off.stints, to)
  claim on.plain_stints == off.stints and on.is_written == off.is_written
  claim on.plain_pivot_place() == off.pivot_place()
}

// The songwriter has chords for this lift, but the crane's are used.
pub fn Bridge.is_misfit(self) -> Bool { @lift.written is not none and not @is_written }

// The place of the chord that's labeled as the pivot.
pub fn Bridge.pivot_place(self) -> Size? { @purposes.find(:pivot) }

// The same for the bridge with its pedal off.
pub fn Bridge.plain_pivot_place(self) -> Size? { pivot.first_in(@plain_stints, @from, @to) }

pub fn Bridge.plain_pivot(self) -> Chord? { @plain_stints[try @plain_pivot_place()].chord }

pub type Pivoting = at(place: Size) | unused | impossible

// The page says that no pivot exists, or that none is used, just when this does.
pub fn Bridge.pivoting(self) -> Pivoting {
  claim (result == :impossible) == not any chord: Chord { is_pivot(chord, @from, @to) }
  claim if result is :at(place) { place < @stints.size and @purposes[place] == :pivot }
  claim if result == :unused {
    (@is_written or @lift.pedal is not none)
      and every held in @stints { not is_common(held, @from, @to) }
  }

  if @pivot_place() is some(place) { return :at(place) }
  if pivots(@from, @to).is_empty() { :impossible } else { :unused }
}
