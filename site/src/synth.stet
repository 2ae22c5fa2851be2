// Turns notes into stereo samples. The page runs this on the browser's audio thread.
import ./band { Note, ticks_per_beat }
import ./song { Tempo }
import ./voice { Voice }

// What the band is asked to play. The notes are in the order that they start.
pub data Cue { notes: List<Note> = [], tempo: Tempo = 120, from_beat: F64 = 0.0 }

// Several of these, with unrelated lengths, make the sound of a hall.
type Echo { samples: List<F64>, at: Size = 0, dulled: F64 = 0.0 }

fn Echo.next(edit self, input: F64) -> F64 {
  heard = @samples[@at]
  @dulled += 0.4 * (heard - @dulled)

  // The tiny offset keeps a dying echo away from subnormal numbers, which are slow.
  @samples[@at] = input + 0.78 * @dulled + 1.0e-20
  @at = (@at + 1) % @samples.size
  heard
}

fn hall(rate: F64, seconds: [F64]) -> List<Echo> {
  seconds.map(length => Echo {
    samples: List.filled((length * rate).to_int_clamped(1, 100_000), 0.0),
  })
}

// Adds the hall, and then rounds off any peak, so that the speakers never clip.
fn finished(dry: F64, edit echoes: [Echo]) -> F32 {
  var wet = 0.0
  for edit echo in echoes { wet += echo.next(dry) }
  F32((dry + 0.05 * wet).tanh())
}

pub type Synth {
  rate: F64,
  cue: Cue = Cue {},
  next_note: Size = 0,
  tick: F64 = 0.0,
  voices: List<Voice> = [],
  left_hall: List<Echo>,
  right_hall: List<Echo>,
}

// `rate` is in samples a second.
pub fn Synth.new(rate: F64) -> Synth {
  Synth {
    rate,
    left_hall: hall(rate, [0.0297, 0.0371, 0.0411, 0.0533]),
    right_hall: hall(rate, [0.0313, 0.0353, 0.0437, 0.0509]),
  }
}

// Drops whatever was playing. A cue with no notes just stops the band.
pub fn Synth.play(edit self, take cue: Cue) {
  for edit voice in @voices { voice.damp() }
  @tick = cue.from_beat * F64(ticks_per_beat)
  @next_note = 0
  @cue = cue
}

fn Synth.seconds_per_tick(self) -> F64 { 60.0 / F64(@cue.tempo * ticks_per_beat) }

// When a cue begins partway through a note, that note plays for the time that it has left.
fn Synth.start_due_notes(edit self) {
  while @cue.notes.get(@next_note) is some(note) and F64(note.start) <= @tick {
    ticks_left = F64(note.start + note.length) - @tick
    if ticks_left > 0.0 {
      @voices.push(Voice(note, ticks_left * @seconds_per_tick(), @rate))
    }

    @next_note += 1
  }
}

// The block's samples are for the left and the right in turn.
pub fn Synth.fill(edit self, edit block: [F32]) {
  ticks_per_sample = 1.0 / (@rate * @seconds_per_tick())
  for frame in 0..block.size / 2 {
    @start_due_notes()
    var left = 0.0, right = 0.0
    for edit voice in @voices {
      sample = voice.next()
      left += sample * (1.0 - voice.pan())
      right += sample * voice.pan()
    }

    block[2 * frame] = finished(left, edit @left_hall)
    block[2 * frame + 1] = finished(right, edit @right_hall)
    @tick += ticks_per_sample
  }

  @voices.retain(voice => not voice.is_over())
}
