// Builds the bridge from one key to the next.
import ./chord { Chord }
import ./chorus { share_beats }
import ./key { Key, belongs }
import ./lift { Lift }
import ./pedal { Pedal }
import ./pivot { is_pivot, pivots }
import ./route { Purpose, Step }
import ./stint { Beats, Stint, total_beats }
import ./written { Entry, are_played, share_evenly }

// N.C. belongs to no key.
spec fn is_common(held: Stint, from: Key, to: Key) -> Bool {
  held.chord is some(chord) and belongs(chord, from) and belongs(chord, to)
}

// The same chords for the same beats, with the key's fifth in the bass. N.C. is still N.C.
spec fn are_over_fifth(played: [Stint], plain: [Stint], key: Key) -> Bool {
  played.size == plain.size and every i in 0..plain.size {
    played[i].beats == plain[i].beats and match plain[i].chord {
      none => played[i].chord is none
      some(before) => played[i].chord is some(after)
        and after.root == before.root
        and after.quality == before.quality
        and after.bass == (key.tonic + 7) % 12
    }
  }
}

// `entries` has the lift's written chords, and `is_written` says whether the bridge has those or
// the crane's. `plain_slots` has its chords with the pedal off, and `slots` has them as they're
// played and shown. `purposes` has the label of each of the slots.
pub type Bridge {
  pub readonly from: Key,
  pub readonly to: Key,
  pub readonly lift: Lift,
  pub readonly entries: List<Entry>,
  pub readonly is_written: Bool,
  pub readonly plain_slots: List<Stint>,
  pub readonly slots: List<Stint>,
  pub readonly purposes: List<Purpose>,
}
  claim @purposes.size == @slots.size and @slots.size >= 1
  // It fills its allotted beats.
  claim total_beats(@slots) == @lift.beats
  // A chord that's labeled as a pivot belongs to both keys.
  claim every i in 0..@slots.size {
    if @purposes[i] == :pivot { is_common(@slots[i], @from, @to) }
  }
  // The pedal changes the bass, and no other note or beat.
  claim if @lift.pedal is none {
    @slots == @plain_slots
  } else {
    are_over_fifth(@slots, @plain_slots, @to)
  }
  // Whenever the songwriter's chords fit, it's exactly those, in their order and for their beats.
  claim @is_written == written.fit(@entries, @lift.beats)
  claim if @is_written {
    are_played(@entries, @plain_slots) and share_evenly(@entries, @plain_slots)
  }
  // The first of them that belongs to both keys is the pivot.
  claim if @is_written {
    every i in 0..@slots.size {
      is_first = is_common(@slots[i], @from, @to)
        and every j in 0..i { not is_common(@slots[j], @from, @to) }
      @purposes[i] == (if is_first { :pivot } else { :written })
    }
  }
  // The crane's begins on a pivot, unless no chord at all belongs to both keys. It's labeled as one
  // unless the pedal takes it out of a key.
  claim if not @is_written {
    is_common(@plain_slots[0], @from, @to) == any chord: Chord { is_pivot(chord, @from, @to) }
  }
  claim if not @is_written { (@purposes[0] == :pivot) == is_common(@slots[0], @from, @to) }
  claim if not @is_written {
    every i in 1..@purposes.size { @purposes[i] != :pivot }
  }
  // If its first chord isn't a pivot, no later one could have been. Over a pedal, that's because
  // none is on the new key's minor third.
  claim if not @is_written {
    every i in 1..@slots.size {
      @slots[i].chord is some(chord) and chord.root != (@to.tonic + 3) % 12
    }
  }
  claim if not @is_written and @purposes[0] != :pivot {
    every held in @slots { not is_common(held, @from, @to) }
  }
  // The crane gives an abrupt bridge's last chord just the beat on which the door is kicked in.
  claim if not @is_written and @lift.style == :abrupt { @slots[@slots.size - 1].beats == 1 }

fn first_step(from: Key, to: Key, lift: Lift) -> Step {
  claim if result.purpose == :pivot {
    is_pivot(result.chord, from, to)
  } else {
    not any chord: Chord { is_pivot(chord, from, to) }
  }

  shared = pivots(from, to)
  best = shared.first() else return route.departure(lift.style, from, to)
  picked = lift.pick?.chord_in(to) else best
  Step { chord: if shared.has(picked) { picked } else { best }, purpose: :pivot }
}

table most_chords(beats: Beats) -> Size {
  2     => 2
  3..=5 => 3
  else  => 4
}

fn timed(chords: [Chord], lift: Lift) -> List<Stint> {
  if lift.style == :abrupt and chords is [held, kick] {
    return [Stint { chord: held, beats: lift.beats - 1 }, Stint { chord: kick, beats: 1 }]
  }

  stint.from_slots(share_beats(chords, lift.beats))
}

fn pivots_on(held: Stint, from: Key, to: Key) -> Bool {
  held.chord is some(chord) and is_pivot(chord, from, to)
}

fn labeled(own: [Stint], from: Key, to: Key) -> List<Purpose> {
  first = own.find_where(held => pivots_on(held, from, to))
  List.filled_by(own.size, i => if i == first { :pivot } else { :written })
}

fn plain_bridge(from: Key, to: Key, lift: Lift) -> Bridge {
  proved require lift.pedal is none

  entries = lift.entries()
  if written.timed(entries, lift.beats) is some(own) {
    return Bridge {
      from,
      to,
      lift,
      entries,
      is_written: true,
      plain_slots: own,
      slots: own,
      purposes: labeled(own, from, to),
    }
  }

  var steps: List<Step> = [first_step(from, to, lift)]
  steps.append(route.arrival(lift.style, to, most_chords(lift.beats) - 1))
  slots = timed(steps.map(step => step.chord), lift)
  Bridge {
    from,
    to,
    lift,
    entries,
    is_written: false,
    plain_slots: slots,
    slots,
    purposes: steps.map(step => step.purpose),
  }
}

// Only a pedal from outside the old signature can spoil a pivot. The only chord that the old key
// has over such a note is its major V, which is then on the new key's minor third.
proof fn pedal_that_spoils_one_spoils_all(from: Key, to: Key, first: Chord, later: Chord) {
  require later.bass == (to.tonic + 7) % 12 and later.root != (to.tonic + 3) % 12
  require is_pivot(first, from, to) and not is_pivot(Chord { ..first, bass: later.bass }, from, to)
  claim not belongs(later, from)

  prove not from.has(later.bass)
}

// The pedal is one of a chord's notes, so the pivot is judged afresh over it.
fn over_pedal(plain: Bridge, pedal: Pedal) -> Bridge {
  proved require plain.lift.pedal is none

  bass = plain.to.fifth()
  slots =
    plain.slots.map(held => Stint { ..held, chord: held.chord.map(it => Chord { ..it, bass }) })
  var purposes = copy plain.purposes
  if plain.is_written {
    purposes = labeled(slots, plain.from, plain.to)
  } else if purposes[0] == :pivot and not pivots_on(slots[0], plain.from, plain.to) {
    purposes[0] = :link
    prove every i in 1..slots.size { not is_common(slots[i], plain.from, plain.to) } by {
      if plain.slots[0].chord is some(first) and slots[i].chord is some(later) {
        pedal_that_spoils_one_spoils_all(plain.from, plain.to, first, later)
      }
    }
  }

  Bridge { ..plain, lift: Lift { ..plain.lift, pedal }, slots, purposes }
}

pub fn Bridge.new(from: Key, to: Key, lift: Lift) -> Bridge {
  claim result.from == from and result.to == to and result.lift == lift
  claim result.entries == lift.entries()

  // The crane begins on the picked role whenever that's among its pivots, and otherwise on the
  // first.
  spec offered = pivots(from, to)
  claim result.is_written
    or if lift.pick is some(picked) and offered.has(picked.chord_in(to)) {
      result.plain_slots[0].chord == picked.chord_in(to)
    } else {
      offered.is_empty() or result.plain_slots[0].chord == offered[0]
    }

  plain = plain_bridge(from, to, Lift { ..lift, pedal: none })
  if lift.pedal is some(pedal) { over_pedal(plain, pedal) } else { plain }
}

// Under its pedal, a bridge has just the chords that the lift has with none.
pub proof fn pedal_keeps_the_chords(from: Key, to: Key, lift: Lift) {
  spec on = Bridge(from, to, Lift { ..lift, pedal: :fifth })
  spec off = Bridge(from, to, Lift { ..lift, pedal: none })
  claim are_over_fifth(on.slots, off.slots, to)
  claim on.without_pedal() == off
  claim on.cranes_entries() == off.cranes_entries()
}

pub fn Bridge.without_pedal(self) -> Bridge {
  claim result.lift == Lift { ..@lift, pedal: none }

  if @lift.pedal is none { self } else { Bridge(@from, @to, Lift { ..@lift, pedal: none }) }
}

// The songwriter has chords for this lift, but the crane's are used.
pub fn Bridge.is_misfit(self) -> Bool { @lift.written is not none and not @is_written }

pub type Pivoting = at(slot: Size) | unused | impossible

// The page says that no pivot exists, or that none is used, just when this does.
pub fn Bridge.pivoting(self) -> Pivoting {
  claim (result == :impossible) == not any chord: Chord { is_pivot(chord, @from, @to) }
  claim if result is :at(slot) { slot < @slots.size and @purposes[slot] == :pivot }
  claim if result == :unused {
    (@is_written or @lift.pedal is not none)
      and every held in @slots { not is_common(held, @from, @to) }
  }

  if @purposes.find(:pivot) is some(slot) { return :at(slot) }
  if pivots(@from, @to).is_empty() { :impossible } else { :unused }
}

// Whether any pivot on offer would be one in this bridge, counting its pedal.
pub fn Bridge.can_pivot(self) -> Bool {
  pivots(@from, @to).any(chord => {
    @lift.pedal is none or is_pivot(Chord { ..chord, bass: @to.fifth() }, @from, @to)
  })
}

// The chord that's labeled as the pivot.
pub fn Bridge.pivot(self) -> Chord? {
  :at(slot) = @pivoting() else return none
  @slots[slot].chord
}

// The place of the pivot, or else of the first chord.
pub fn Bridge.main_slot(self) -> Size {
  if @pivoting() is :at(slot) { slot } else { 0 }
}

// What the crane would build for this lift, with a count for every chord.
pub fn Bridge.cranes_entries(self) -> List<Entry> {
  cranes = Bridge(@from, @to, Lift { ..@lift, written: none })
  cranes.plain_slots.map(held => Entry { chord: held.chord, count: held.beats })
}

// The songwriter's chords, with this one in place of their pivot, or else of their first. A pedal
// can move the pivot, and mustn't decide which of them is lost.
pub fn Bridge.entries_pivoting_on(self, chord: Chord) -> List<Entry> {
  require @is_written and @lift.pedal is none
  claim result.size == @entries.size and every i in 0..@entries.size {
    is_replaced = @purposes[i] == :pivot or (i == 0 and not @purposes.has(:pivot))
    result[i].count == @entries[i].count
      and result[i].chord == (if is_replaced { chord } else { @entries[i].chord })
  }

  var entries = copy @entries
  entries[@main_slot()].chord = chord
  entries
}
