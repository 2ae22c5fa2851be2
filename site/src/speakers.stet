// Connects the synthesizer to the browser. It's behind a port, so that tests can hear the cues.
import browser
import sound
import ./synth { Cue, Synth }

pub port Speakers {
  // Replaces what's playing, and returns once the cue has begun.
  play(cue: Cue) within 3s -> playing | silent

  hush()

  // The sound's own clock, in seconds, if it has one.
  clock() -> F64?
}

// A browser allows sound only after a click or a key press, so this is made for the first cue.
var audio: AudioContext? = none
var is_broken = false
var is_connected = false
var pending: Cue? = none

task run_synth {
  run while @audio is not none

  context = @audio else return
  rate = context.sample_rate
  var (node, kept) = await sound.keep(context, () => Synth(rate), Synth.fill, channels: 2) else {
    @is_broken = true
    return
  }

  node.connect(context.destination)
  @is_connected = true

  loop {
    await until @pending is not none
    cue = @pending.take() else continue
    await kept.run((edit it) => it.play(cue))
  }
}

// Returns false if this browser can't run the synthesizer.
fn switch_on() -> Bool {
  if @audio is none and window.supports("AudioContext") { @audio = AudioContext() }
  context = @audio else return false
  await context.resume() catch _ { return false }
  await until @is_connected or @is_broken
  @is_connected
}

pub data BrowserSpeakers {}

pub BrowserSpeakers is Speakers {
  fn play(self, cue: Cue) -> Speakers.play {
    if not await switch_on() { return :silent }
    speakers.pending = cue
    :playing
  }

  fn hush(self) { speakers.pending = Cue {} }

  fn clock(self) -> F64? { speakers.audio?.current_time }
}
