import ./key { Key }
import ./lift { Lift }
import ./names { chord_name }
import ./pick { Pick }
import ./sketches { Sketch }
import ./song { Floor, Song }
import ./stint { Beats }
import ./written { Written }

// The first three chords share a bar, so the chorus has chords of one, two and four beats.
fn one_lift(chords: [Chord; 4], key: Key, shift: Shift, lift: Lift) -> List<Section> {
  words = chords.map(chord => chord_name(chord, key))
  typed = "{words[..3].join(" ")} | {words[3]}"
  ascent.sections(Song { chorus: typed, stated_key: key, floors: [Floor { id: 1, shift, lift }] })
}

// The notes that start in these beats, timed from the first of them.
fn excerpt(notes: [Note], from: Int, beats: Int) -> List<Note> {
  notes
    .map(note => Note { ..note, start: note.start - from * 4 })
    .filter(note => 0 <= note.start < beats * 4)
}

test "a floor is the ground floor note for note, but for its shift" (
  chords: [Chord; 4],
  key: Key,
  shift: Shift,
  style: Style,
  beats: Beats,
  pick: Pick?,
  groove: Groove,
) {
  lift = Lift { style, beats, pick }
  notes = arrange(one_lift(chords, key, shift, lift), groove)
  var expected = excerpt(notes, 0, 8)
  for edit note in expected {
    if not note.instrument.is_drum { note.number += shift }
  }

  expect excerpt(notes, 8 + lift.beats, 8) == expected
}

test "the band plays just the chord that's shown, for just its beats" (
  chords: [Chord; 4],
  key: Key,
  shift: Shift,
  style: Style,
  beats: Beats,
  pick: Pick?,
  groove: Groove,
) {
  sections = one_lift(chords, key, shift, Lift { style, beats, pick })
  notes = arrange(sections, groove).filter(note => not note.instrument.is_drum)
  var beat = 0
  for held in sections.flat_map(section => section.stints) {
    played = excerpt(notes, beat, held.beats)
    for pitch in 0..12 {
      expect played.any(note => note.number % 12 == pitch) == held.chord?.has(pitch)
    }

    expect played.any(note => note.length == held.beats * 4)
    expect played.all(note => note.start + note.length <= held.beats * 4)
    expect played.count(note => note.instrument == :lead and note.start == 0) <= 1
    beat += held.beats
  }
}

test "the drums sit out an abrupt bridge until its last beat" {
  floor = Floor { id: 1, shift: 1, lift: Lift { style: :abrupt, beats: 5 } }
  notes = arrange(ascent.sections(Song { chorus: "C", floors: [floor] }), :pop)
  expect excerpt(notes, 4, 5).first_where(note => note.instrument.is_drum)?.start == 16
}

fn with_bridge(text: Str, style: Style) -> List<Note> {
  floor = Floor { id: 1, shift: 2, lift: Lift { style, written: Written { text } } }
  arrange(ascent.sections(Song { chorus: "C G Am F", floors: [floor] }), :pop)
}

fn pitches_in(notes: [Note], beat: Int) -> List<Int> {
  heard = notes.filter(note => note.start < 4 * beat + 4 and note.start + note.length > 4 * beat)
  pitches = heard.filter(note => not note.instrument.is_drum).map(note => note.number % 12)
  List.filled_by(12, pitch => Int(pitch)).filter(pitch => pitches.has(pitch))
}

test "an abrupt lift stops dead for N.C., and kicks on its last beat, partway through a chord" {
  notes = with_bridge("G (1) N.C. (1) A7", :abrupt)
  (g, a7, d) = ([2, 7, 11], [1, 4, 7, 9], [2, 6, 9])
  expect pitches_in(notes, 16) == g and pitches_in(notes, 17).is_empty()
  expect pitches_in(notes, 18) == a7 and pitches_in(notes, 19) == a7 and pitches_in(notes, 20) == d
  for player in [Instrument.kick, :brass] {
    expect excerpt(notes, 16, 4).first_where(note => note.instrument == player)?.start == 12
  }
}

test "a bridge of N.C. has the drums of its style, and nothing else" {
  style = each(Style.all)
  drums = excerpt(with_bridge("G", style), 16, 4).filter(note => note.instrument.is_drum)
  expect excerpt(with_bridge("N.C.", style), 16, 4) == drums and not drums.is_empty()
}

test "a slash chord has its own bass note" {
  expect strike(Chord { root: 0, quality: :major, bass: 4 }, 0).map(note => note.number).min() == 40
}

// That no wrong note is played is proved. This checks that no right one is left out.
test "every chord of any song is heard in full, over its own bass" (sketch: Sketch) {
  sections = ascent.sections(sketch.song())
  notes = arrange(sections, sketch.groove).filter(note => not note.instrument.is_drum)
  var start = 0
  for held in sections.flat_map(section => section.stints) {
    end = start + held.beats * 4
    first = notes.partition_point(note => note.start < start)
    played = notes[first..notes.partition_point(note => note.start < end)]
    if held.chord is some(chord) {
      expect chord.tones().all(tone => played.any(note => note.number % 12 == tone))
      expect played.min_by(note => note.number).map(note => note.number % 12) == chord.bass
      expect played.any(note => note.length == end - start)
    } else {
      expect played.is_empty()
    }

    start = end
  }
}

test "every floor of any song is the ground floor, in the right octave" (sketch: Sketch) {
  notes = arrange(ascent.sections(sketch.song()), sketch.groove)
  chorus_beats = 4 * sketch.bars.size
  ground = excerpt(notes, 0, chorus_beats)
  var beat = 0
  for floor in sketch.floors {
    beat += chorus_beats + floor.beats
    expect excerpt(notes, beat, chorus_beats) == ground.map(note => if note.instrument.is_drum {
      note
    } else {
      Note { ..note, number: note.number + floor.shift }
    })
  }
}

test "every abrupt lift of any song has drums on its last beat, and not before" (sketch: Sketch) {
  notes = arrange(ascent.sections(sketch.song()), sketch.groove)
  var beat = 0
  for floor in sketch.floors {
    beat += 4 * sketch.bars.size + floor.beats
    if floor.style != :abrupt { continue }
    lift = excerpt(notes, beat - floor.beats, floor.beats)
    expect lift.first_where(note => note.instrument.is_drum)?.start == 4 * (floor.beats - 1)
  }
}

test "any lift's pedal has the bass on the new key's fifth, and changes nothing else of the song" (
  sketch: Sketch,
  position: u8,
) {
  if sketch.floors.is_empty() { return }
  level = position % sketch.floors.size
  var off = copy sketch, on = copy sketch
  off.floors[level].has_pedal = false
  on.floors[level].has_pedal = true
  plain = arrange(ascent.sections(off.song()), sketch.groove)
  pedaled = arrange(ascent.sections(on.song()), sketch.groove)

  start =
    4 * (4 * sketch.bars.size * (level + 1) + sketch.floors[..level].sum(floor => floor.beats))
  end = start + 4 * sketch.floors[level].beats
  expect pedaled.filter(note => note.start + note.length <= start or note.start >= end)
    == plain.filter(note => note.start + note.length <= start or note.start >= end)

  fifth = (sketch.song().home().tonic + sketch.floors[level].shift + 7).floor_mod(12)
  within = pedaled.filter(note => note.start + note.length > start and note.start < end)
  expect within.all(note => note.instrument != :bass or note.number % 12 == fifth)
  expect rhythm(pedaled) == rhythm(plain)
}

// When the bass and the drums play.
fn rhythm(notes: [Note]) -> List<Note> {
  notes
    .filter(note => note.instrument == :bass or note.instrument.is_drum)
    .map(note => Note { ..note, number: 0 })
}

test "a chord that's pressed is heard in full" (chord: Chord, shift: Shift) {
  notes = strike(chord, shift)
  for pitch in 0..12 {
    expect notes.any(note => note.number % 12 == pitch) == chord.has(pitch)
  }
}

test "with no chord, the drums play as they would have, and nobody else does" (chord: Chord) {
  lines = patterns.bridge_lines(each(Style.all)) + patterns.door_kick
  drums = play_all(lines, [Stint { chord, beats: 3 }], 0).filter(note => note.instrument.is_drum)
  expect play_all(lines, [Stint { chord: none, beats: 3 }], 0) == drums
  expect strike(none, 0).is_empty()
}
