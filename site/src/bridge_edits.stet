// The chords that buttons write into a bridge's field. They go by the bridge with its pedal off, so
// that turning it off gives the bridge that there'd have been.
import ./bridge { Bridge }
import ./chord { Chord }
import ./key { Key }
import ./lift { Lift }
import ./route
import ./written { Entry }

// What the crane would build for this lift, with a count for every chord.
pub fn cranes_entries(bridge: Bridge) -> List<Entry> {
  (stints, _) = route.plan(bridge.from, bridge.to, bridge.lift)
  stints.map(held => Entry { chord: held.chord, count: held.beats })
}

// The songwriter's chords, with this one in place of their pivot, or else of their first.
pub fn entries_pivoting_on(chord: Chord, bridge: Bridge) -> List<Entry> {
  require bridge.is_written
  claim if bridge.lift.pedal is none {
    result.size == bridge.entries.size and every i, entry in bridge.entries {
      is_replaced = bridge.purposes[i] == :pivot or (i == 0 and not bridge.purposes.has(:pivot))
      result[i].count == entry.count
        and result[i].chord == (if is_replaced { chord } else { entry.chord })
    }
  }

  var entries = copy bridge.entries
  entries[bridge.plain_pivot_place() else 0].chord = chord
  entries
}

pub proof fn pedal_leaves_no_trace(from: Key, to: Key, lift: Lift, chord: Chord) {
  spec on = Bridge(from, to, Lift { ..lift, pedal: :fifth })
  spec off = Bridge(from, to, Lift { ..lift, pedal: none })
  claim cranes_entries(on) == cranes_entries(off)
  claim if off.is_written {
    entries_pivoting_on(chord, on) == entries_pivoting_on(chord, off)
  }
}
