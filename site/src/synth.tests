import math { tau }
import ./ascent
import ./patterns { Instrument }
import ./song { Floor, Groove, Song }

const rate = 8000

// The left channel of the next few seconds.
fn listen(edit synth: Synth, seconds: Int) -> List<F64> {
  var block = List.filled(2 * rate * seconds, F32(0))
  synth.fill(edit block)
  List.filled_by(rate * seconds, i => F64(block[2 * i]))
}

fn started(cue: Cue) -> Synth {
  var synth = Synth(F64(rate))
  synth.play(cue)
  synth
}

fn peak(samples: [F64]) -> F64 {
  var most = 0.0
  for sample in samples { most = max(most, sample.abs()) }
  most
}

// One term of a Fourier transform.
fn strength(samples: [F64], hertz: F64) -> F64 {
  var real = 0.0, imaginary = 0.0
  for i, sample in samples {
    angle = tau * hertz * F64(i) / F64(rate)
    real += sample * angle.cos()
    imaginary += sample * angle.sin()
  }

  (real * real + imaginary * imaginary).sqrt()
}

test "each instrument's A is at 440 Hz" {
  instrument = each(Instrument.bass, :piano, :strings, :brass, :lead)
  var synth = started(Cue { notes: [Note { instrument, number: 69, start: 0, length: 8 }] })
  heard = listen(edit synth, 1)[..rate / 4]
  expect strength(heard, 440.0) > 8.0 * max(strength(heard, 415.3), strength(heard, 466.2))
}

test "notes are in tune across the band's range, and in their own octave" {
  (instrument, number, hertz) = each(
    (Instrument.bass, 28, 41.2),
    (Instrument.bass, 45, 110.0),
    (Instrument.strings, 48, 130.81),
    (Instrument.piano, 62, 293.66),
    (Instrument.brass, 78, 739.99),
    (Instrument.lead, 88, 1318.51),
  )
  var synth = started(Cue { notes: [Note { instrument, number, start: 0, length: 8 }] })
  heard = listen(edit synth, 1)[..rate / 2]

  // These are an octave and a semitone to either side.
  for ratio in [0.5, 0.9439, 1.0595, 2.0] {
    expect strength(heard, hertz) > strength(heard, hertz * ratio)
  }
}

test "every player is heard from both speakers" {
  instrument = each(Instrument.all)
  var synth =
    started(Cue { notes: [Note { instrument, number: instrument.note, start: 0, length: 4 }] })
  var block = List.filled(rate, F32(0))
  synth.fill(edit block)
  for side in 0..2 {
    expect peak(List.filled_by(rate / 2, i => F64(block[2 * i + side]))) > 0.002
  }
}

test "a note stops when its time is up" {
  instrument = each(Instrument.bass, :piano, :strings, :brass, :lead)
  var synth =
    started(Cue { notes: [Note { instrument, number: 57, start: 0, length: 4 }], tempo: 60 })
  heard = listen(edit synth, 2)
  (held, after) = (heard[rate * 9 / 10..rate], heard[rate * 14 / 10..])
  expect peak(held) > 0.25 * peak(heard) and peak(after) < 0.1 * peak(held)
}

test "a note starts on its beat, at the cue's tempo" {
  notes: List<Note> = [
    Note { instrument: :piano, number: 60, start: 0, length: 4 },
    Note { instrument: :piano, number: 60, start: 16, length: 4 },
  ]
  var synth = started(Cue { notes, tempo: 90, from_beat: 1.0 })
  first = listen(edit synth, 3).find_where(sample => sample.abs() > 0.001) else panic("silence")
  expect 2 * rate <= first <= 2 * rate + 2
}

test "the sound itself changes key, and has room to spare" {
  song = Song { chorus: "C", floors: [Floor { id: 1, shift: 1 }] }
  var synth =
    started(Cue { notes: band.arrange(ascent.sections(song), each(Groove.pop, :ballad, :disco)) })
  heard = listen(edit synth, 6)
  (ground, upstairs) = (heard[..2 * rate], heard[4 * rate..])
  (c, d_flat) = (261.63, 277.18)
  expect strength(ground[..rate / 4], c) > 3.0 * strength(ground[..rate / 4], d_flat)
  expect strength(upstairs[..rate / 4], d_flat) > 3.0 * strength(upstairs[..rate / 4], c)
  expect 0.3 < peak(heard) < 0.9
}

test "an empty cue stops the band" {
  var synth = started(Cue { notes: band.arrange(ascent.sections(Song { chorus: "C G" }), :pop) })
  expect peak(listen(edit synth, 1)) > 0.1
  synth.play(Cue {})
  expect peak(listen(edit synth, 2)[rate..]) < 0.001
}
