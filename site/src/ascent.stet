// Lays a song out in the order that it's played. Both the drawing and the band read from this.
import ./bridge { Bridge }
import ./chord { Pitch }
import ./key { Key }
import ./song { Floor, Shift, Song }
import ./stint { Stint, beats_per_bar, total_beats }

pub type Part = floor | bridge(Bridge) | finale

// A bridge has the level, the shift and the key of the floor that it leads to.
pub type Section {
  pub readonly part: Part,
  pub readonly level: Int,
  pub readonly shift: Shift,
  pub readonly key: Key,
  pub readonly stints: List<Stint>,
}
  claim @stints.size >= 1
  // The tower draws a bridge's own stints, and the band plays its section's.
  claim if @part is :bridge(built) { @stints == built.stints }

pub fn Section.beats(self) -> Int { total_beats(@stints) }

// The same chords for the same beats, with every note exactly this much higher.
spec fn is_transposition(moved: [Stint], original: [Stint], semitones: Shift) -> Bool {
  moved.size == original.size and every i in 0..original.size {
    moved[i].beats == original[i].beats
      and original[i].chord is some(before)
      and moved[i].chord is some(chord)
      and chord.bass == (before.bass + semitones).floor_mod(12)
      and every pitch: Pitch {
        chord.has((pitch + semitones).floor_mod(12)) == before.has(pitch)
      }
  }
}

fn floor_section(stints: [Stint], home: Key, level: Int, shift: Shift) -> Section {
  proved require stints.size >= 1 and every held in stints { held.chord is not none }
  claim is_transposition(result.stints, stints, shift)

  Section {
    part: :floor,
    level,
    shift,
    key: home.transposed(shift),
    stints: stint.transposed(stints, shift),
  }
}

spec fn is_floor(section: Section, stints: [Stint], home: Key, shift: Shift) -> Bool {
  section.part is :floor
    and section.shift == shift
    and section.key.tonic == (home.tonic + shift).floor_mod(12)
    and section.key.mode == home.mode
    and is_transposition(section.stints, stints, shift)
}

spec fn is_bridge(section: Section, below: Section, above: Section, floor: Floor) -> Bool {
  section.part is :bridge(built)
    and built == Bridge(below.key, above.key, floor.lift)
    and built.from == below.key
    and built.to == above.key
    and built.lift == floor.lift
    and built.entries == floor.lift.entries()
    and section.stints == built.stints
    and section.key == above.key
    and section.shift == above.shift
    and section.beats() == floor.lift.beats
}

// A bar of the top floor's home chord.
spec fn is_finale(section: Section, top: Section) -> Bool {
  section.part is :finale
    and section.key == top.key
    and section.shift == top.shift
    and section.stints is [last]
    and last.chord == top.key.home_chord()
    and last.beats == 4
}

// The ground floor, then a bridge and a floor for each one above it, and then a last chord.
pub fn sections(song: Song) -> List<Section> {
  claim result.size == 2 * song.floors.size + 2
  claim is_floor(result[0], song.stints(), song.home(), 0)
  claim every i in 0..song.floors.size {
    is_floor(result[2 * i + 2], song.stints(), song.home(), song.floors[i].shift)
  }

  claim every i in 0..song.floors.size {
    is_bridge(result[2 * i + 1], result[2 * i], result[2 * i + 2], song.floors[i])
  }

  claim is_finale(result[result.size - 1], result[result.size - 2])

  (stints, home) = (song.stints(), song.home())
  var all: List<Section> = [floor_section(stints, home, 0, 0)]
  for i, floor in song.floors {
    above = floor_section(stints, home, i + 1, floor.shift)
    built = Bridge(all[2 * i].key, above.key, floor.lift)
    all.push(Section { ..above, part: :bridge(built), stints: built.stints })
    all.push(above)
  }

  top = all[all.size - 1]
  all.push(Section {
    ..top,
    part: :finale,
    stints: [Stint { chord: top.key.home_chord(), beats: beats_per_bar }],
  })

  all
}

pub spec fn beats_of(stints: [Stint]) -> Int { stints.sum(held => held.beats) }

pub spec fn beats_in(all: [Section]) -> Int { all.sum(section => beats_of(section.stints)) }

// The beat on which one of a section's chords begins, counted from the start of the song.
pub fn start_of(all: [Section], section: Size, place: Size = 0) -> Int {
  claim result == beats_in(all[..section]) + beats_of(all[section].stints[..place])

  length(all[..section]) + total_beats(all[section].stints[..place])
}

pub fn length(all: [Section]) -> Int {
  claim result == beats_in(all)

  all.sum(section => section.beats())
}

// One chord of the ascent: its section's index, and its place among that section's stints.
pub data Spot { section: Size, place: Size }

// Whether this beat is one of those for which the chord at `spot` is held.
spec fn is_held(all: [Section], spot: Spot, beat: Int) -> Bool {
  section = all.get(spot.section) else return false
  held = section.stints.get(spot.place) else return false
  start = beats_in(all[..spot.section]) + beats_of(section.stints[..spot.place])
  start <= beat < start + held.beats
}

// Returns none once the song is over.
pub fn spot_at(all: [Section], beat: Int) -> Spot? {
  claim if beat >= 0 {
    if result is some(spot) { is_held(all, spot, beat) } else { beat >= beats_in(all) }
  }

  var end = 0
  for section in 0..all.size {
    invariant end == beats_in(all[..section]) and (beat < 0 or end <= beat)

    for place, held in all[section].stints {
      invariant end == beats_in(all[..section]) + beats_of(all[section].stints[..place])

      end += held.beats
      if beat < end { return Spot { section, place } }
    }
  }

  none
}

// Where a section has gone, now that floors have been added, moved or removed. If its own floor was
// removed, this is whatever has taken its place, which may be past the end.
pub fn relocated(section: Size, before: [Floor], after: [Floor]) -> Int {
  if section == 0 { return 0 }
  position = (section - 1) / 2
  floor = before.get(position) else return 2 * after.size + 1
  moved_to = after.find_where(other => other.id == floor.id) else position
  section + 2 * (moved_to - position)
}
