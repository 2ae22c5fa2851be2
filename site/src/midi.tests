import codec
import ./sketches { Sketch }

test "lengths are written as in the standard's own examples" {
  expect [0, 0x7f, 0x80, 0x3fff, 0x4000].map(number => codec.hex(variable_length(number)))
    == ["00", "7f", "8100", "ff7f", "818000"]
}

test "a repeated note ends before it's struck again" {
  notes = [0, 4].map(start => Note { instrument: :piano, number: 60, start, length: 4 })
  expected =
    "4d54726b 00000020 00ff0305 7069616e6f 00c104 00913c64 60813c00 00913c64 60813c00 00ff2f00"
  expect codec.hex(player_track(:piano, notes)) == expected.replace(" ", "")
}

// The rest of these read a file back as a sequencer would, going by the MIDI standards alone.

// The sounds of General MIDI that suit the band. Its programs are counted from 0 here.
table melodic_sound(program: Int) -> Instrument? {
  0..=5   => :piano
  32..=39 => :bass
  48..=51 => :strings
  56..=63 => :brass
  80..=87 => :lead
  else    => none
}

table drum_sound(number: Int) -> Instrument? {
  35 or 36                         => :kick
  38 or 40                         => :snare
  42 or 44 or 46                   => :hat
  41 or 43 or 45 or 47 or 48 or 50 => :tom
  49 or 57                         => :crash
  else                             => none
}

const drum_channel = 9

// The times are in pulses.
pub data Heard {
  track: Text,
  instrument: Instrument,
  number: Int,
  start: Int,
  end: Int,
  velocity: Int,
}

// A time signature such as 3/4, and the pulse at which it comes.
data Signature { start: Int, count: Int, unit: Int }

type Reader { bytes: List<u8>, at: Size = 0 }

fn Reader.next(edit self, count: Size) -> List<u8> {
  @at += count
  @bytes[@at - count..@at]
}

fn Reader.fixed(edit self, count: Size) -> Int {
  var number = 0
  for byte in @next(count) { number = number * 256 + byte }
  number
}

fn Reader.variable(edit self) -> Int {
  var number = 0
  loop {
    byte = @fixed(1)
    number = number * 128 + byte % 128
    if byte < 128 { return number }
  }
}

fn Reader.chunk(edit self, tag: Str) -> Reader {
  expect @next(4) == tag.bytes
  size = @fixed(4)
  Reader { bytes: @next(size) }
}

type Sequencer {
  pulses_per_beat: Int,
  microseconds_per_beat: Int = 500_000,
  programs: Map<Int, Int> = Map(),
  sounding: Map<(Int, Int), Heard> = Map(),
  heard: List<Heard> = [],
  signatures: List<Signature> = [],
}

fn Sequencer.sound_of(self, channel: Int, number: Int) -> Instrument? {
  if channel == drum_channel {
    drum_sound(number)
  } else {
    melodic_sound(try @programs.get(channel))
  }
}

fn Sequencer.play_message(edit self, edit events: Reader, status: Int, track_name: Str, now: Int) {
  (channel, number) = (status % 16, events.fixed(1))
  expect number < 128
  match status / 16 {
    0xc => {
      // A channel is shared by all the tracks, so a second program would change another's sound.
      expect not @programs.has(channel)
      @programs[channel] = number
    }
    0x9 => {
      expect not @sounding.has((channel, number))
      instrument = @sound_of(channel, number) else panic("the band has no such sound")
      @sounding[(channel, number)] = Heard {
        track: track_name,
        instrument,
        number,
        start: now,
        end: now,
        velocity: events.fixed(1),
      }
    }
    0x8 => {
      expect events.fixed(1) < 128
      struck = @sounding.swap_remove((channel, number)) else panic("that note isn't sounding")
      @heard.push(Heard { ..struck, end: now })
    }
    else => panic("an unexpected message")
  }
}

fn Sequencer.play_track(edit self, take events: Reader) {
  var name = "", now = 0
  loop {
    now += events.variable()
    status = events.fixed(1)
    if status != 0xff {
      @play_message(edit events, status, name, now)
      continue
    }

    (kind, size) = (events.fixed(1), events.variable())
    match kind {
      0x03 => name = events.next(size).utf8_lossy()
      0x51 => @microseconds_per_beat = events.fixed(size)
      0x58 => {
        expect size == 4
        (count, unit) = (events.fixed(1), 1 << events.fixed(1))
        @signatures.push(Signature { start: now, count, unit })

        // The metronome clicks on each quarter note, which has eight thirty-second notes.
        expect (events.fixed(1), events.fixed(1)) == (24, 8)
      }
      0x2f => break
      else => panic("an unexpected meta event")
    }
  }

  expect events.at == events.bytes.size and @sounding.is_empty()
}

fn play_file(bytes: [u8]) -> Sequencer {
  var file = Reader { bytes }
  var header = file.chunk("MThd")
  (format, track_count) = (header.fixed(2), header.fixed(2))
  var sequencer = Sequencer { pulses_per_beat: header.fixed(2) }
  for _ in 0..track_count { sequencer.play_track(file.chunk("MTrk")) }
  expect format == 1 and file.at == bytes.size
  sequencer
}

fn in_order(notes: [Heard]) -> List<Heard> {
  notes.sorted_by(note => (note.start, Int(note.instrument), note.number))
}

// The notes that sound at some time in these beats, which count from 0.
pub fn heard_in(bytes: [u8], from: Int, beats: Int) -> List<Heard> {
  played = play_file(bytes)
  (start, end) = (from * played.pulses_per_beat, (from + beats) * played.pulses_per_beat)
  in_order(played.heard.filter(note => note.start < end and note.end > start))
}

// Such as "4/4 at 0, 3/4 at 16", which counts beats from 0.
pub fn signatures_in(bytes: [u8]) -> Text {
  played = play_file(bytes)
  expect played.signatures.all(it => it.start % played.pulses_per_beat == 0)
  played.signatures
    .map(it => "{it.count}/{it.unit} at {it.start / played.pulses_per_beat}")
    .join(", ")
}

// The same bytes, but for the time signatures, which have to follow the tempo in the first track.
pub fn without_signatures(bytes: [u8]) -> List<u8> {
  var file = Reader { bytes }
  header = file.next(14)
  var first = file.chunk("MTrk")
  var kept = first.next(7)
  while first.at < first.bytes.size - 4 {
    _ = first.variable()
    expect first.next(7).starts_with([0xff, 0x58, 4])
  }

  kept.append(first.next(4))
  concat([header, "MTrk", [0, 0, 0, u8(kept.size)], kept, bytes[file.at..]])
}

pub fn expect_file_plays(bytes: [u8], notes: [Note], tempo: Tempo) {
  played = play_file(bytes)
  expect played.microseconds_per_beat == 60_000_000 / tempo

  expected = in_order(notes.map(note => Heard {
    track: if note.instrument.is_drum { "drums" } else { note.instrument.name },
    instrument: note.instrument,
    number: note.number,
    start: note.start * played.pulses_per_beat / 4,
    end: (note.start + note.length) * played.pulses_per_beat / 4,
    velocity: (100.0 * note.force).to_int() else panic("a force is from 0 to 1"),
  }))

  // They're compared one by one, so that a failure doesn't print thousands of them.
  expect played.heard.size == expected.size
  for i, heard in in_order(played.heard) { expect heard == expected[i] }
}

test "a sequencer plays just what the band does" (sketch: Sketch) {
  notes = band.arrange(ascent.sections(sketch.song()), sketch.groove)
  expect_file_plays(write(sketch.song()), notes, sketch.tempo)
}

// The beat on which each bar begins, up to and including `end`. A file begins in 4/4, unless it
// says otherwise.
fn bar_lines(bytes: [u8], end: Int) -> List<Int> {
  played = play_file(bytes)
  var lines = List<Int>(), beat = 0, count = 4, unread = played.signatures.reversed()
  while beat <= end {
    if unread.last() is some(next) and next.start == beat * played.pulses_per_beat {
      expect next.unit == 4 and (beat == 0 or next.count != count)
      count = next.count
      _ = unread.pop()
    }

    lines.push(beat)
    beat += count
  }

  // One that came in mid-bar would be left.
  expect unread.is_empty()
  lines
}

test "a sequencer starts every chorus on a bar line, and has the bars that I wrote" (
  sketch: Sketch,
) {
  var bars = List.filled(sketch.bars.size, 4)
  for floor in sketch.floors {
    bars.append(if floor.beats == 8 { [4, 4] } else { [floor.beats] })
    bars.append(List.filled(sketch.bars.size, 4))
  }

  // The finish is a bar too.
  bars.push(4)
  file = write(sketch.song())
  expect bar_lines(file, bars.sum()) == List.filled_by(bars.size + 1, i => bars[..i].sum())
}
