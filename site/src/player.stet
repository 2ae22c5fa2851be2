// Plays the ascent, and keeps track of where the band has got to.
import ./ascent { Spot }
import ./band
import ./song { Floors, Song }
import ./soundcheck
import ./speakers { Speakers }
import ./stint { beats_per_bar }
import ./studio
import ./synth { Cue }

// This is none while the band is resting.
pub var playhead: F64? = none
pub var is_rehearsing = false

// Counts the times that Play or a jump has set the band off. Picking up an edit isn't one.
pub var starts = 0

// The chord that was last sounded by itself, until the song changes or is played.
pub var touched: Spot? = none

pub live is_playing = @playhead is not none

pub live spot: Spot? = if @playhead is some(beat) {
  ascent.spot_at(studio.sections, whole(beat))
} else {
  none
}

// How far the band is into the section that it's playing.
pub live beats_in =
  (@playhead else 0.0) - F64(ascent.start_of(studio.sections, @spot?.section else 0))

// The section that's playing, and the beats into it. An edit can move the section, so this comes
// with the floors as they were when the band began.
var bookmark: (Size, F64) = (0, 0.0)
var bookmarked_floors: Floors = []

// The beat on which the band will stop, which comes early in a rehearsal.
var ending = 0

fn whole(beat: F64) -> Int { beat.floor().to_int() else panic("a beat is a small number") }

pub fn toggle() {
  if @is_playing { stop() } else { play_from(0) }
}

fn play_from(beat: Int) {
  @is_rehearsing = false
  @starts += 1
  load_sound()
  perform(F64(beat), ascent.length(studio.sections))
}

// Plays the selected lift, with a bar before it and up to two after.
pub fn rehearse() {
  if studio.current.floors.is_empty() { return stop() }
  @is_rehearsing = true
  load_sound()
  start = ascent.start_of(studio.sections, studio.selected_section)
  landing = ascent.start_of(studio.sections, studio.selected_section + 1)
  perform(F64(start - beats_per_bar), landing + min(2 * beats_per_bar, studio.sections[0].beats()))
}

pub fn stop() {
  perform.stop()
  @playhead = none
  Speakers.hush()
}

// Sounds a chord by itself, or jumps to it if the band is playing.
pub fn touch(target: Spot) {
  section = studio.sections[target.section]
  if @is_playing {
    play_from(ascent.start_of(studio.sections, target.section, place: target.place))
  } else {
    @touched = target
    load_sound()
    audition(Cue { notes: band.strike(section.stints[target.place].chord, section.shift) })
  }
}

action audition(cue: Cue) {
  restart if running

  await soundcheck.send(cue)
}

// Each press calls this, so a download that failed is tried again.
action load_sound() {
  skip if running

  came_late = await soundcheck.load()

  // Late sound joins in where the band has got to.
  if came_late and @playhead is some(beat) { perform(beat, @ending) }
}

fn move_playhead(beat: F64) {
  @playhead = beat
  if @spot is some(now) { @bookmark = (now.section, @beats_in) }
}

action perform(from_beat: F64, end: Int) {
  restart if running

  audition.stop()
  @touched = none
  tempo = studio.current.tempo
  notes = band.arrange(studio.sections, studio.current.groove)
    .filter(note => note.start < end * band.ticks_per_beat)
  @bookmarked_floors = studio.current.floors
  @ending = end
  move_playhead(from_beat)
  await soundcheck.send(Cue { notes, tempo, from_beat })

  origin = Clock.monotonic()
  began = soundcheck.seconds(origin)
  loop {
    _ = await Window.next_frame()
    beat = from_beat + (soundcheck.seconds(origin) - began) * F64(tempo) / 60.0
    if beat >= F64(end) { break }
    move_playhead(beat)
  }

  @playhead = none
}

live music = Song { ..studio.current.without_drafts(), name: none }

// The band picks up an edit at once, from the same place on the same floor. A lift that's being
// rehearsed starts again, so that all of the change is heard.
task follow_edits {
  restart on @music

  @touched = none
  if not @is_playing { return }
  if @is_rehearsing { return rehearse() }
  (left_at, played) = @bookmark
  index = ascent.relocated(left_at, @bookmarked_floors, studio.current.floors)
  section = studio.sections.get(index) else return stop()
  start = F64(ascent.start_of(studio.sections, index))
  perform(start + min(played, F64(section.beats())), ascent.length(studio.sections))
}
