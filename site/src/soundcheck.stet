// Loads the sound, and passes cues to the speakers once they can play them.
import ./speakers { Progress, Speakers }
import ./synth { Cue }

// How long the band waits for the download before it mimes. It needn't agree with the speakers'
// `longest_start`.
const patience = 3s

// What the speakers last said. They can also refuse a cue after they've loaded.
pub var progress = Progress.not_begun

// The sound is still loading, and the band has stopped waiting for it.
pub var is_late = false

// Begins the download if it's needed, and waits until it's over. Returns true if the sound came,
// but late.
pub fn load() -> Bool {
  began = Clock.monotonic()
  Speakers.load()
  loop {
    was_late = @is_late
    @progress = Speakers.progress()
    @is_late = @progress == :loading and Clock.monotonic() - began >= patience
    if @progress != :loading { return was_late and @progress == :loaded }
    await sleep(20ms)
  }
}

// Waits for sound that may yet come in time. The cue is dropped if there's none.
pub fn send(cue: Cue) {
  await until @progress != :loading or @is_late
  if @progress != :loaded { return }
  if await Speakers.play(cue) is not :playing { @progress = :refused }
}

// The drawing goes by the sound's clock where it can, so that the two never drift apart.
pub fn seconds(origin: MonotonicTime) -> F64 {
  if @progress == :loaded and Speakers.clock() is some(time) { return time }
  F64((Clock.monotonic() - origin).ms()) / 1000.0
}
