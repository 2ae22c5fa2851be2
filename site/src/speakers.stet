// Connects the synthesizer to the browser. It's behind a port, so that tests can hear the cues.
import browser
import sound
import ./synth { Cue, Synth }

// How far the synthesizer has got. It's `failed` if its download did, and `refused` if the browser
// won't make sound.
pub type Progress = not_begun | loading | loaded | failed | refused

// How long a browser gets to begin a cue, once the synthesizer has loaded. That's another wait from
// the `patience` for its download in soundcheck.stet, and the two needn't agree.
const longest_start = 3s

pub port Speakers {
  // Begins to download the synthesizer, unless it's here or on its way.
  load()

  // How the last `load` is going.
  progress() -> Progress

  // Replaces what's playing, and returns once the cue has begun.
  play(cue: Cue) within longest_start -> playing | silent

  hush()

  // The sound's own clock, in seconds, if it has one.
  clock() -> F64?
}

// A browser allows sound only after a click or a key press, so this is made by `load`.
var audio: AudioContext? = none
var download = Progress.not_begun
var pending: Cue? = none

task run_synth {
  run while @audio is not none

  context = @audio else return
  rate = context.sample_rate
  var (node, kept) = await sound.keep(context, () => Synth(rate), Synth.fill, channels: 2) else {
    // The next `load` starts afresh.
    await context.close() catch _ {}
    @audio = none
    @download = :failed
    return
  }

  node.connect(context.destination)
  @download = :loaded

  loop {
    await until @pending is not none
    cue = @pending.take() else continue
    await kept.run((edit it) => it.play(cue))
  }
}

// `sound.keep` doesn't tell a browser that has no audio thread from a download that failed.
fn is_supported() -> Bool {
  window.supports("AudioContext")
    and window.supports("AudioWorkletNode")
    and window.is_secure_context
}

pub data BrowserSpeakers {}

pub BrowserSpeakers is Speakers {
  fn load(self) {
    if speakers.audio is not none or not is_supported() { return }
    speakers.audio = AudioContext()
    speakers.download = :loading
  }

  fn progress(self) -> Progress {
    if is_supported() { speakers.download } else { :refused }
  }

  fn play(self, cue: Cue) -> Speakers.play {
    context = speakers.audio else return :silent
    await context.resume() catch _ { return :silent }
    speakers.pending = cue
    :playing
  }

  fn hush(self) { speakers.pending = Cue {} }

  fn clock(self) -> F64? { speakers.audio?.current_time }
}
