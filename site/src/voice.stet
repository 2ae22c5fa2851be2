// The sound of one note, a sample at a time.
import math { tau }
import ./band { Note }
import ./patterns { Instrument }

// The times are in seconds. A held note falls to about a third of its level in `decay`, and one
// that's let go does so in `release`. `pan` runs from 0 on the left to 1 on the right.
data Shape { level: F64, attack: F64 = 0.002, decay: F64, release: F64, pan: F64 = 0.5 }

table shape_of(instrument: Instrument) -> Shape {
  :bass    => Shape { level: 0.26, attack: 0.005, decay: 1.4, release: 0.02 }
  :piano   => Shape { level: 0.11, decay: 0.9, release: 0.07, pan: 0.35 }
  :strings => Shape { level: 0.04, attack: 0.09, decay: 8.0, release: 0.1, pan: 0.7 }
  :brass   => Shape { level: 0.11, attack: 0.02, decay: 2.5, release: 0.05, pan: 0.42 }
  :lead    => Shape { level: 0.15, attack: 0.015, decay: 1.2, release: 0.03 }
  :kick    => Shape { level: 0.6, decay: 0.1, release: 0.1 }
  :snare   => Shape { level: 0.34, decay: 0.07, release: 0.07 }
  :hat     => Shape { level: 0.13, decay: 0.025, release: 0.025, pan: 0.68 }
  :tom     => Shape { level: 0.35, decay: 0.14, release: 0.14, pan: 0.3 }
  :crash   => Shape { level: 0.16, decay: 0.55, release: 0.55, pan: 0.4 }
}

const inaudible = 0.002

pub type Voice {
  instrument: Instrument,
  shape: Shape,
  frequency: F64,
  // These three are in seconds: how long a sample is, when the note is let go, and its age.
  step: F64,
  length: F64,
  age: F64 = 0.0,
  loudness: F64,
  filtered: F64 = 0.0,
  seed: u32,
}

pub fn Voice.new(note: Note, length: F64, rate: F64) -> Voice {
  Voice {
    instrument: note.instrument,
    shape: shape_of(note.instrument),
    frequency: 440.0 * F64(2).pow(F64(note.number - 69) / 12.0),
    step: 1.0 / rate,
    length,
    loudness: note.force,
    seed: u32.wrap(note.start * 128 + note.number),
  }
}

pub fn Voice.pan(self) -> F64 { @shape.pan }

pub fn Voice.is_over(self) -> Bool { @loudness < inaudible }

// Fades out quickly. Stopping at once would click.
pub fn Voice.damp(edit self) {
  @length = 0.0
  @shape.release = 0.015
}

pub fn Voice.next(edit self) -> F64 {
  @age += @step
  @loudness *= 1.0 - @step / (if @age < @length { @shape.decay } else { @shape.release })
  @wave() * @loudness * @shape.level * min(@age / @shape.attack, 1.0)
}

fn Voice.wave(edit self) -> F64 {
  angle = tau * @frequency * @age
  match @instrument {
    :bass => 0.7 * angle.sin() - 0.8 * @low_pass(@saw(1.0), 600.0)
    // A deeper modulation would be brighter, but would cancel the note's fundamental.
    :piano => (angle + (0.4 + 0.9 * (-5.0 * @age).exp()) * angle.sin()).sin()
    :strings => @low_pass(@ensemble(1.004), 1300.0)
    :brass => @low_pass(@ensemble(0.997), min(400.0 + 30_000.0 * @age, 2600.0))
    :lead => sung(angle, @frequency, @age)
    :kick => thump(48.0, @age)
    :snare => 0.5 * thump(175.0, @age) + @low_pass(@noise(), 9000.0)
    :hat => @hiss(9000.0)
    :tom => thump(105.0, @age)
    :crash => @hiss(4000.0)
  }
}

// A reedy tone, whose vibrato grows as the note is held.
fn sung(angle: F64, frequency: F64, age: F64) -> F64 {
  wavering = angle + min(age * 2.0, 1.0) * frequency * 0.0015 * (tau * 5.5 * age).sin()
  wavering.sin() + 0.35 * (2.0 * wavering).sin() + 0.2 * (3.0 * wavering).sin()
}

// A drum skin starts sharp, and falls quickly to its own frequency.
fn thump(frequency: F64, age: F64) -> F64 {
  (tau * (frequency * age + 3.0 * (1.0 - (-40.0 * age).exp()))).sin()
}

// Two players who are slightly out of tune. One is quieter, or they would keep canceling out.
fn Voice.ensemble(self, detune: F64) -> F64 { 1.4 * @saw(1.0) + 0.6 * @saw(detune) }

// The jump in each cycle is rounded off (PolyBLEP), or high notes would have out-of-tune overtones.
fn Voice.saw(self, detune: F64) -> F64 {
  cycles = @frequency * detune * @age
  phase = cycles - cycles.floor()
  nearness = max(1.0 - min(phase, 1.0 - phase) / (@frequency * @step), 0.0)
  2.0 * phase - 1.0 + nearness * nearness * (if phase < 0.5 { 1.0 } else { -1.0 })
}

fn Voice.noise(edit self) -> F64 {
  @seed = @seed *% 1_664_525 +% 1_013_904_223
  F64(@seed) / 2_147_483_648.0 - 1.0
}

fn Voice.hiss(edit self, cutoff: F64) -> F64 {
  white = @noise()
  white - @low_pass(white, cutoff)
}

fn Voice.low_pass(edit self, input: F64, cutoff: F64) -> F64 {
  pull = tau * cutoff * @step
  @filtered += (input - @filtered) * pull / (1.0 + pull)
  @filtered
}
