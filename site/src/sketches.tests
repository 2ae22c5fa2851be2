// Generates songs for the tests. Random text is seldom a chorus, so this types one out from chords.
import json
import test_tabs { BrowserTab }
import ./chord { Chord, Pitch, Quality }
import ./helpers { open_stored }
import ./key { Key }
import ./lift { Lift, Style }
import ./musician { Notes, notes_of, scale_of }
import ./pedal { Pedal }
import ./pick { Pick }
import ./song { Floor, Groove, Shift, Song, Tempo }
import ./stint { Beats }
import ./written { Count, Entry, Written }

pub type Bar = List<Chord> where 1 <= it.size <= 4
pub type Bars = List<Bar> where 1 <= it.size <= 8

pub type Entries = List<Entry> where it.size <= 8

// `own` has the chords that were typed for the lift, which have since been raised by `moved`.
pub data Rigging {
  shift: Shift,
  style: Style,
  beats: Beats,
  pick: Pick?,
  own: Entries = [],
  moved: Pitch = 0,
  has_pedal: Bool = false,
}

pub type Riggings = List<Rigging> where it.size <= 12

pub data Sketch { bars: Bars, stated_key: Key?, floors: Riggings, tempo: Tempo, groove: Groove }

const letters: List<Text> = ["C", "C♯", "D", "E♭", "E", "F", "F♯", "G", "A♭", "A", "B♭", "B"]

pub fn typed(chord: Chord) -> Text {
  name = "{letters[chord.root]}{chord.quality.suffix}"
  if chord.bass == chord.root { name } else { "{name}/{letters[chord.bass]}" }
}

pub fn typed_entry(entry: Entry) -> Text {
  name = entry.chord.map(chord => typed(chord)) else "N.C."
  if entry.count is some(count) { "{name} ({count})" } else { name }
}

// A model, which deals the beats out one at a time, round the chords that have no count.
pub fn dealt(counts: [Count?], beats: Int) -> List<Int>? {
  var lengths: List<Int> = counts.map(count => Int(count else 0))
  takers = List.filled_by(counts.size, i => i).filter(i => counts[i] is none)
  if not takers.is_empty() {
    for turn in 0..beats - lengths.sum() { lengths[takers[turn % takers.size]] += 1 }
  }

  if lengths.sum() == beats and not lengths.has(0) { lengths } else { none }
}

// The notes of a chord that the page has named, or none for N.C.
pub fn notes_named(name: Str) -> Notes? {
  if name == "N.C." { none } else { notes_of(name) }
}

// What a chord should be in this lift, which goes to the key that's named.
pub fn Rigging.as_played(self, plain: Notes?, above: Str) -> Notes? {
  plain.map(notes => if @has_pedal { Notes { ..notes, bass: scale_of(above)[4] } } else { notes })
}

// The notes and beats that the bridge should have, or none if it's left to the crane.
pub fn Rigging.own_bridge(self, above: Str) -> List<(Notes?, Int)>? {
  lengths = try dealt(@own.map(entry => entry.count), @beats)
  plain = @own.map(entry => entry.chord.map(chord => notes_of(typed(chord)).raised(@moved)))
  List.filled_by(@own.size, i => (@as_played(plain[i], above), lengths[i]))
}

pub fn Sketch.song(self) -> Song {
  Song {
    chorus: @bars.map(bar => bar.map(typed).join(" ") + " |").join(" "),
    stated_key: @stated_key,
    floors: List.filled_by(@floors.size, i => {
      Rigging { shift, style, beats, pick, own, moved, has_pedal } = @floors[i]
      text = own.map(typed_entry).join(" ")
      written: Written? = if own.is_empty() { none } else { Written { text, moved } }
      pedal: Pedal? = if has_pedal { :fifth } else { none }
      Floor { id: i + 1, shift, lift: Lift { style, beats, pick, written, pedal } }
    }),
    tempo: @tempo,
    groove: @groove,
  }
}

fn sketch_chord(i: Size) -> Chord {
  Chord { root: i * 7 % 12, quality: Quality.all[i % Quality.all.size], bass: i % 12 }
}

// Generated songs seldom reach every limit at once. This one does, and has every kind of chord.
pub fn skyscraper() -> Sketch {
  chords = List.filled_by(32, i => sketch_chord(i))
  shifts: List<Shift> = [12, -5, 1, 2, 2, 5, 9, 4, -1, 8, 6, 12]
  Sketch {
    bars: List.filled_by(8, bar => chords[4 * bar..4 * bar + 4]),
    stated_key: Key { tonic: 3, mode: :minor },
    floors: List.filled_by(12, i => Rigging {
      shift: shifts[i],
      style: Style.all[i % 3],
      beats: 8,
      pick: if i % 2 == 1 { Pick { above_tonic: 10, kind: :major } } else { none },
    }),
    tempo: 180,
    groove: :disco,
  }
}

// The same, with eight written chords for every lift.
pub fn written_skyscraper() -> Sketch {
  var sketch = skyscraper()
  for level, edit floor in sketch.floors {
    floor.moved = level
    floor.own = List.filled_by(8, i => Entry {
      chord: if i == level { none } else { sketch_chord(8 * level + i) },
      count: if i % 3 == 0 { 1 } else { none },
    })
  }

  sketch
}

// A tower whose lifts go up by each of the twelve intervals in turn, from 0 semitones to 11.
pub fn twelve_intervals<T>(make_floor: fn(Size, Shift) -> T) -> List<T> {
  List.filled_by(12, rise => make_floor(rise, rise * (rise + 1) / 2 % 12))
}

pub fn Sketch.with_pedals(self) -> Sketch {
  Sketch { ..self, floors: @floors.map(floor => Rigging { ..floor, has_pedal: true }) }
}

// Opens the page with this as its saved song.
pub fn Sketch.open(self) -> BrowserTab { open_stored(json.encode(@song())) }

pub fn two_storeys(home: Key, rigging: Rigging) -> Sketch {
  Sketch {
    bars: [[home.home_chord()]],
    stated_key: home,
    floors: [rigging],
    tempo: 120,
    groove: :pop,
  }
}
