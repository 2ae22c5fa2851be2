// Arranges the ascent for the band, as notes.
import ./ascent { Section, beats_in, beats_of }
import ./chord { Chord, Pitch, octave }
import ./lift { Style }
import ./patterns { Instrument, Line }
import ./song { Groove, Shift }
import ./stint { Stint }

pub const ticks_per_beat = 4

// `number` is a MIDI note, the times are in ticks, and `force` is from 0 to 1.
pub data Note { instrument: Instrument, number: Int, start: Int, length: Int, force: F64 = 1.0 }

// A drum has no pitch, so it suits any chord, and nothing else suits N.C. They're listed here, so
// that a slip in the `is_drum` column can't excuse another player. The bass has just one note.
spec fn suits(instrument: Instrument, number: Int, chord: Chord?) -> Bool {
  (instrument is :kick | :snare | :hat | :tom | :crash)
    or (chord is some(held)
      and held.has(number.floor_mod(12))
      and (instrument != :bass or number.floor_mod(12) == held.bass))
}

// The note is one of this chord's, and sounds only while that's held, which is from the tick
// `start`.
spec fn fits(note: Note, held: Stint, start: Int) -> Bool {
  suits(note.instrument, note.number, held.chord)
    and start <= note.start < note.start + note.length <= start + 4 * held.beats
}

// It fits one of these chords, which are played in turn from the tick `start`.
spec fn fits_one(note: Note, stints: [Stint], start: Int) -> Bool {
  any i in 0..stints.size { fits(note, stints[i], start + 4 * beats_of(stints[..i])) }
}

spec fn sounds_during(note: Note, sections: [Section], index: Size) -> Bool {
  note.start < 4 * beats_in(sections[..index + 1])
    and note.start + note.length > 4 * beats_in(sections[..index])
}

// The first note of this pitch, going up from `lowest`.
fn placed(pitch: Pitch, lowest: Int) -> Int {
  claim result.floor_mod(12) == pitch and lowest <= result < lowest + 12

  lowest + (pitch - lowest).floor_mod(octave)
}

// Keeping every chord within one octave makes the voices move by small steps. That octave rises
// with the floor, so each floor has the ground floor's voicings exactly.
fn voicing(instrument: Instrument, held: Chord?, shift: Shift) -> List<Int> {
  claim every number in result { suits(instrument, number, held) }

  if instrument.is_drum { return [instrument.note] }
  chord = held else return []
  if instrument == :bass { return [placed(chord.bass, instrument.note + shift)] }

  // A thick chord leaves its root to the bass.
  tones = chord.tones()
  first = if tones.size > 3 and chord.bass == chord.root { 1 } else { 0 }
  tones[first..].map(tone => placed(tone, instrument.note + shift)).sorted()
}

// A digit past the end of the voicing goes on into the next octave.
fn struck(mark: u8, numbers: [Int]) -> List<Int> {
  claim every number in result {
    any voiced in numbers { number.floor_mod(12) == voiced.floor_mod(12) }
  }

  index = Int(mark.to_digit(10) else return numbers)
  [numbers[index % numbers.size] + octave * (index / numbers.size)]
}

// The mark that's still sounding at this tick.
fn held_mark(pattern: Str, tick: Int) -> u8 {
  pattern.bytes[..tick % pattern.size + 1].last_where(mark => mark != '-') else 'x'
}

// Plays one chord from the tick `start`. A note that would be held into it is struck afresh.
fn play(line: Line, held: Stint, start: Int, shift: Shift) -> List<Note> {
  claim every note in result { fits(note, held, start) }

  (instrument, pattern) = line
  end = start + held.beats * ticks_per_beat
  numbers = voicing(instrument, held.chord, shift)
  if numbers.is_empty() { return [] }

  var notes = List<Note>()
  for tick in start..end {
    mark = if tick == start { held_mark(pattern, tick) } else { pattern[tick % pattern.size] }
    if mark is '.' | '-' { continue }
    var length = 1
    while tick + length < end and pattern[(tick + length) % pattern.size] == '-' { length += 1 }

    force = if tick % ticks_per_beat == 0 { 1.0 } else { 0.8 }
    for number in struck(mark, numbers) {
      notes.push(Note { instrument, number, start: tick, length, force })
    }
  }

  notes
}

// The strings hold every chord for its whole length, whoever else is playing.
fn play_all(lines: [Line], stints: [Stint], shift: Shift) -> List<Note> {
  claim every note in result { fits_one(note, stints, 0) }

  var notes = List<Note>(), start = 0
  for done, held in stints {
    invariant start == 4 * beats_of(stints[..done])

    notes.append(play((:strings, "-"), held, start, shift))
    for line in lines { notes.append(play(line, held, start, shift)) }
    start += held.beats * ticks_per_beat
  }

  notes
}

const cymbal = Note { instrument: :crash, number: Instrument.crash.note, start: 0, length: 1 }

fn bridge_notes(section: Section, style: Style) -> List<Note> {
  claim every note in result { fits_one(note, section.stints, 0) }

  ticks = section.beats() * ticks_per_beat
  var notes = play_all(patterns.bridge_lines(style), section.stints, section.shift)
  match style {
    :smooth => {}
    :theatrical => {
      for edit note in notes {
        quietest = if note.instrument == :snare { 0.15 } else { 0.7 }
        note.force *= quietest + (1.0 - quietest) * F64(note.start) / F64(ticks)
      }
    }
    :abrupt => {
      kick = Stint { chord: section.stints[section.stints.size - 1].chord, beats: 1 }
      for line in patterns.door_kick {
        notes.append(play(line, kick, ticks - ticks_per_beat, section.shift))
      }
    }
  }

  notes
}

// The times count from the start of the section.
fn section_notes(section: Section, groove: Groove) -> List<Note> {
  claim every note in result { fits_one(note, section.stints, 0) }

  lines: List<Line> = match section.part {
    :bridge(bridge) => return bridge_notes(section, bridge.lift.style)
    :floor => patterns.groove_lines(groove) + [(:lead, patterns.tune(groove))]
    :finale => patterns.last_chord
  }

  play_all(lines, section.stints, section.shift) + [cymbal]
}

// Every note of the ascent, in the order that they start.
pub fn arrange(sections: [Section], groove: Groove) -> List<Note> {
  // Nobody plays a wrong note, or holds one into the next chord.
  claim every note in result {
    any i in 0..sections.size {
      fits_one(note, sections[i].stints, 4 * beats_in(sections[..i]))
    }
  }

  // At no time in a bridge that has a pedal does the bass sound any note but the new key's fifth.
  claim every note in result {
    every i in 0..sections.size {
      if note.instrument == :bass
          and sections[i].part is :bridge(bridge)
          and bridge.lift.pedal is not none
          and sounds_during(note, sections, i) {
        note.number.floor_mod(12) == (bridge.to.tonic + 7) % 12
      }
    }
  }

  // The synthesizer and the MIDI file both rely on this order.
  claim every i in 1..result.size { result[i - 1].start <= result[i].start }

  var notes = List<Note>()
  for index, section in sections {
    start = ascent.start_of(sections, index) * ticks_per_beat
    for note in section_notes(section, groove) {
      notes.push(Note { ..note, start: start + note.start })
    }
  }

  notes.sorted_by(note => note.start)
}

// One chord by itself.
pub fn strike(chord: Chord?, shift: Shift) -> List<Note> {
  claim every note in result { suits(note.instrument, note.number, chord) }

  play_all([(:bass, "-"), (:piano, "-")], [Stint { chord, beats: 2 }], shift)
}
