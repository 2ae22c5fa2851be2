// Connects the synthesizer to the browser. It's behind a port, so that tests can hear the cues.
import browser
import sound
import ./synth { Cue, Synth }

// How far the synthesizer has got. There's nothing to load in a browser that can't run it.
pub type Progress = loading | loaded | failed | unsupported

pub port Speakers {
  // Begins to download the synthesizer, unless it's here or on its way.
  load()

  // How the last `load` is going.
  progress() -> Progress

  // Replaces what's playing, and returns once the cue has begun.
  play(cue: Cue) within 3s -> playing | silent

  hush()

  // The sound's own clock, in seconds, if it has one.
  clock() -> F64?
}

// A browser allows sound only after a click or a key press, so this is made by `load`.
var audio: AudioContext? = none
var is_connected = false
var pending: Cue? = none

task run_synth {
  run while @audio is not none

  context = @audio else return
  rate = context.sample_rate
  var (node, kept) = await sound.keep(context, () => Synth(rate), Synth.fill, channels: 2) else {
    // The next `load` starts afresh.
    await context.close() catch _ {}
    @audio = none
    return
  }

  node.connect(context.destination)
  @is_connected = true

  loop {
    await until @pending is not none
    cue = @pending.take() else continue
    await kept.run((edit it) => it.play(cue))
  }
}

// `sound.keep` doesn't tell a browser that has no audio thread from a download that failed.
fn is_supported() -> Bool {
  window.supports("AudioContext")
    and window.supports("AudioWorkletNode")
    and window.is_secure_context
}

pub data BrowserSpeakers {}

pub BrowserSpeakers is Speakers {
  fn load(self) {
    if speakers.audio is none and is_supported() { speakers.audio = AudioContext() }
  }

  fn progress(self) -> Progress {
    if not is_supported() { return :unsupported }
    if speakers.is_connected {
      :loaded
    } else if speakers.audio is none {
      :failed
    } else {
      :loading
    }
  }

  fn play(self, cue: Cue) -> Speakers.play {
    context = speakers.audio else return :silent
    await context.resume() catch _ { return :silent }
    speakers.pending = cue
    :playing
  }

  fn hush(self) { speakers.pending = Cue {} }

  fn clock(self) -> F64? { speakers.audio?.current_time }
}
