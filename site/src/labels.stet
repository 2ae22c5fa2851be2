// What the page writes about a bridge.
import ./ascent { Section }
import ./bridge { Bridge }
import ./chord { Chord, octave }
import ./key { Key }
import ./names
import ./pedal
import ./pivot { pivots }
import ./route { Purpose }
import ./song { Song, Tempo }
import ./written { Entry }

// A chord, or none for N.C., with the tower's name for it and the key that its notes are spelled
// in.
pub data NamedChord { chord: Chord?, name: Text, spelled_in: Key }

// What a chord is in one key, and whether it belongs there.
pub data Role { numeral: Text, belongs: Bool }

pub data Roles { in_old_key: Role, in_new_key: Role }

// N.C. has no roles.
pub data Label { name: Text, purpose: Purpose, beats: Int, roles: Roles? }

// The first chord is heard from the old key, so it's spelled as that key would spell it.
fn spelling_key(bridge: Bridge, place: Size) -> Key {
  if place == 0 { bridge.from } else { bridge.to }
}

// A pedal is one held note, so it's spelled as the new key's fifth under every chord.
fn pedal_name(bridge: Bridge) -> Text { names.note_name(bridge.to.fifth(), bridge.to) }

pub fn bridge_chord(bridge: Bridge, place: Size) -> NamedChord {
  (chord, spelled_in) = (bridge.stints[place].chord, spelling_key(bridge, place))
  name = if bridge.lift.pedal is not none and chord is some(played) {
    names.chord_name_over(played, spelled_in, pedal_name(bridge))
  } else {
    names.symbol(chord, spelled_in)
  }

  NamedChord { chord, name, spelled_in }
}

pub fn section_chord(section: Section, place: Size) -> NamedChord {
  if section.part is :bridge(bridge) { return bridge_chord(bridge, place) }
  chord = section.stints[place].chord
  NamedChord { chord, name: names.symbol(chord, section.key), spelled_in: section.key }
}

fn roles_of(chord: Chord, bridge: Bridge, spelled_in: Key) -> Roles {
  Roles {
    in_old_key: Role {
      numeral: names.role_as_spelled(chord, bridge.from, spelled_in),
      belongs: bridge.from.holds(chord),
    },
    in_new_key: Role { numeral: names.role(chord, bridge.to), belongs: bridge.to.holds(chord) },
  }
}

pub fn label(bridge: Bridge, place: Size) -> Label {
  require place < bridge.stints.size
  spec held = bridge.stints[place]
  claim result.purpose == bridge.purposes[place] and result.beats == held.beats
  claim (result.roles is none) == (held.chord is none)
  claim if result.roles is some(found) and held.chord is some(played) {
    found.in_old_key.belongs == bridge.from.holds(played)
      and found.in_new_key.belongs == bridge.to.holds(played)
  }

  claim if result.purpose == :pivot {
    result.roles is some(found) and found.in_old_key.belongs and found.in_new_key.belongs
  }

  NamedChord { chord, name, spelled_in } = bridge_chord(bridge, place)
  Label {
    name,
    purpose: bridge.purposes[place],
    beats: bridge.stints[place].beats,
    roles: chord.map(it => roles_of(it, bridge, spelled_in)),
  }
}

// A numeral is in parentheses if its chord doesn't belong to the key.
pub fn Role.written(self) -> Text {
  if @belongs { @numeral } else { "({@numeral})" }
}

fn Role.spoken(self, key_name: Str) -> Text {
  if @belongs { "{@numeral} in {key_name}" } else { "{@numeral} from outside {key_name}" }
}

pub fn description(bridge: Bridge, place: Size) -> Text {
  found = label(bridge, place)
  length = found.beats.with_noun("beat", "beats")
  roles = found.roles else return "{found.name}, {length}"
  before = roles.in_old_key.spoken(names.key_name(bridge.from))
  after = roles.in_new_key.spoken(names.key_name(bridge.to))
  "{found.name}, {found.purpose.name}, {length}: {before}, {after}"
}

// Writes chords out for this bridge's field, named as the tower would name them.
pub fn as_typed(entries: [Entry], bridge: Bridge) -> Text {
  var words = List<Text>()
  for place, entry in entries {
    words.push(names.symbol(entry.chord, spelling_key(bridge, place)))
    if entry.count is some(count) { words.push("({count})") }
  }

  words.join(" ")
}

// What the lift's "Bridge chords" field shows. That's just what was typed, unless it has moved.
pub fn field_text(bridge: Bridge) -> Text {
  if bridge.lift.draft is some(draft) { return draft }
  own = bridge.lift.written else return ""
  if own.moved == 0 { own.text } else { as_typed(bridge.entries, bridge) }
}

pub fn why_misfit(bridge: Bridge) -> Text {
  needed = written.fewest_beats(bridge.entries).with_noun("beat", "beats")
  problem = if bridge.entries.all(entry => entry.count is not none) {
    "Your counts add up to {needed}"
  } else {
    "Your chords need at least {needed}"
  }

  "{problem}, and the lift has {bridge.lift.beats}. The crane’s bridge is used until they fit."
}

pub fn floor_name(level: Int) -> Text {
  if level == 0 { "Ground" } else { "Floor {level}" }
}

pub fn distance(semitones: Int) -> Text {
  if semitones == 0 { return "The same height" }
  "{if semitones > 0 { "Up" } else { "Down" }} {semitones.abs().with_noun("semitone", "semitones")}"
}

fn shared_notes(bridge: Bridge) -> List<Text> {
  var shared = List<Text>()
  for pitch in 0..octave {
    if bridge.from.has(pitch) and bridge.to.has(pitch) {
      shared.push(names.note_name(pitch, bridge.from))
    }
  }

  shared
}

fn why_no_pivot(bridge: Bridge) -> Text {
  (from, to) = (names.key_name(bridge.from), names.key_name(bridge.to))
  first = label(bridge, 0)
  way = match first.purpose {
    :link => " The crane links them with {first.name}, which has both."
    :stall => " The crane stalls on {first.name}, and then jumps."
    else => ""
  }

  notes = shared_notes(bridge).join(" and ")
  aside = if bridge.from.mode == :minor {
    " Neither key’s major V belongs to the other."
  } else {
    ""
  }

  "No pivot exists. {from} and {to} share only the notes {notes}, and a chord needs three.{way}{aside}"
}

// The chord at this place is the pivot with the pedal off, and not with it on.
fn why_spoiled(bridge: Bridge, place: Size) -> Text {
  alone = names.symbol(bridge.plain_stints[place].chord, spelling_key(bridge, place))
  pedaled = bridge_chord(bridge, place).name
  "{alone} belongs to both keys, but over the pedal it’s {pedaled}, which doesn’t."
}

fn why_ruled_out(bridge: Bridge) -> Text {
  over = pedal_name(bridge)
  "The pedal rules out the pivots, since none of them belongs to both keys over {over}."
}

fn why_unused(bridge: Bridge) -> Text {
  can_pivot = pedal.leaves_a_pivot(bridge.lift.pedal, bridge.from, bridge.to)
  match (bridge.plain_pivot_place(), can_pivot) {
    (none, true) =>
      "None of your chords belongs to both keys. Press one that does, and it replaces your first."
    (none, false) => why_ruled_out(bridge)
    (some(place), true) => why_spoiled(bridge, place)
    (some(place), false) => "{why_spoiled(bridge, place)} {why_ruled_out(bridge)}"
  }
}

// Says what the bridge pivots on, or why it doesn't.
pub fn verdict(bridge: Bridge) -> Text {
  (from, to) = (names.key_name(bridge.from), names.key_name(bridge.to))
  found = match bridge.pivoting() {
    :at(place) => label(bridge, place)
    :unused => return "Pivot not used. {why_unused(bridge)}"
    :impossible => return why_no_pivot(bridge)
  }

  if bridge.from == bridge.to {
    return "Both floors are in {to}, so any of its chords is a pivot."
  }

  Roles { in_old_key, in_new_key } = found.roles else panic("a pivot has both of its roles")
  roles = "{found.name} is {in_old_key.numeral} in {from} and {in_new_key.numeral} in {to}."
  if pivots(bridge.from, bridge.to).all(chord => chord.quality is :sus2 | :sus4) {
    "These keys share no major or minor chord, so the pivot is a suspended one. {roles}"
  } else {
    "The pivot belongs to both keys. {roles}"
  }
}

// Such as "3 key changes in 0:42". A lift to the same key isn't counted.
pub fn summary(sections: [Section], tempo: Tempo) -> Text {
  changes = sections.count(section => section.part is :bridge(lift) and lift.from != lift.to)
  seconds = (ascent.length(sections) * 60).ceil_div(tempo)
  "{changes.with_noun("key change", "key changes")} in {seconds / 60}:{(seconds % 60).zero_pad(2)}"
}

// Such as "Final · 3 lifts, 120 bpm". A song with no name goes by its chords.
pub fn song_title(song: Song) -> Text {
  name = song.shown_name() else song.chorus.trim()
  "{name} · {song.floors.size.with_noun("lift", "lifts")}, {song.tempo} bpm"
}

pub fn belonging(held: Chord?, from: Key, to: Key) -> Text {
  chord = held else return "is no chord, so only the drums play"
  match (from.holds(chord), to.holds(chord)) {
    (true, true) => "belongs to both keys"
    (true, false) => "belongs only to {names.key_name(from)}"
    (false, true) => "belongs only to {names.key_name(to)}"
    (false, false) => "belongs to neither key"
  }
}
