// Writes the band's notes as a Standard MIDI File, with a track for each player.
import ./ascent
import ./band { Note, ticks_per_beat }
import ./meter { Meter, meters }
import ./patterns { Instrument }
import ./song { Song, Tempo }

const pulses_per_tick = 24
const note_on = 0x90
const note_off = 0x80
const program_change = 0xc0

// The channels and programs are General MIDI's, counted from 0.
table Player | channel: Int | program: Int {
  bass       | 0            | 33
  piano      | 1            | 4
  strings    | 2            | 48
  brass      | 3            | 61
  lead       | 4            | 80
  drums      | 9            | 0
}

table player_of(instrument: Instrument) -> Player {
  :bass                                     => :bass
  :piano                                    => :piano
  :strings                                  => :strings
  :brass                                    => :brass
  :lead                                     => :lead
  :kick or :snare or :hat or :tom or :crash => :drums
}

data Message { tick: Int, bytes: List<Int> }

// Seven bits to a byte, with the top bit set in all but the last.
fn variable_length(number: Int) -> List<u8> {
  var bytes: List<u8> = [u8(number % 128)], rest = number / 128
  while rest > 0 {
    bytes.insert(0, u8(128 + rest % 128))
    rest /= 128
  }

  bytes
}

fn track(messages: [Message]) -> List<u8> {
  var body = List<u8>(), tick = 0
  for message in messages {
    body.append(variable_length((message.tick - tick) * pulses_per_tick))
    for byte in message.bytes { body.push(u8(byte)) }
    tick = message.tick
  }

  body.extend([0, 0xff, 0x2f, 0])

  var chunk = concat(["MTrk"])
  chunk.put_be32(u32(body.size))
  chunk + body
}

// After the beats in a bar come a quarter note as a power of two, the MIDI clocks in a click of the
// metronome, and the thirty-second notes in a quarter.
fn time_signature(meter: Meter) -> Message {
  Message { tick: meter.start * ticks_per_beat, bytes: [0xff, 0x58, 4, meter.beats, 2, 24, 8] }
}

fn tempo_track(tempo: Tempo, changes: [Meter]) -> List<u8> {
  microseconds = 60_000_000 / tempo
  set_tempo = Message {
    tick: 0,
    bytes: [0xff, 0x51, 3, microseconds >> 16, (microseconds >> 8) & 255, microseconds & 255],
  }

  track([set_tempo] + changes.map(time_signature))
}

// The notes have to be in the order that they start.
fn player_track(player: Player, notes: [Note]) -> List<u8> {
  name = player.name.bytes.map(byte => Int(byte))
  var messages: List<Message> = [
    Message { tick: 0, bytes: [0xff, 0x03, name.size] + name },
    Message { tick: 0, bytes: [program_change + player.channel, player.program] },
  ]
  for note in notes {
    if player_of(note.instrument) != player { continue }
    velocity = (100.0 * note.force).to_int_clamped(1, 127)
    messages.push(Message {
      tick: note.start,
      bytes: [note_on + player.channel, note.number, velocity],
    })

    messages.push(Message {
      tick: note.start + note.length,
      bytes: [note_off + player.channel, note.number, 0],
    })
  }

  // The sort is stable, so a note still ends before the same one is struck again.
  track(messages.sorted_by(message => message.tick))
}

pub fn write(song: Song) -> List<u8> {
  sections = ascent.sections(song)
  notes = band.arrange(sections, song.groove)

  // The header has its own length, the format, the number of tracks, and the pulses in a beat.
  var file = concat(["MThd"])
  file.put_be32(6)
  for field in [1, Player.all.size + 1, ticks_per_beat * pulses_per_tick] {
    file.put_be16(u16(field))
  }

  file.append(tempo_track(song.tempo, meters(sections)))
  for player in Player.all { file.append(player_track(player, notes)) }
  file
}
