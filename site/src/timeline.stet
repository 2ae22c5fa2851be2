// The song that this tab has open, and its other versions, for Undo and Redo. Nothing here saves.
import extra/undo
import ./saving
import ./song { Song }

// What led to a version. A deletion has its place in the log of deletions.
pub type Step =
  | edited
  | opened
  | deleted_open_song(deletion: Size)
  | deleted_another(deletion: Size)

data Version { song: Song, step: Step }

// Each tab works on its own copy, so a friend's song in one tab doesn't replace yours in another.
var version = Version { song: saving.last_saved, step: :opened }
var history = undo.History<Version>.new()

pub live can_undo = @history.can_undo()
pub live can_redo = @history.can_redo()

// The floors keep their ids here while others are moved or removed, for the views to go by.
pub live current = @version.song

// The same song as it's saved, and compared with any other. Every song outside this file has its
// floors numbered from 1, so nothing else has to renumber one.
pub live snapshot = @current.renumbered()

// A spell of typing, or one slide of the tempo, is a single step to undo.
pub type Gesture = typing | writing(floor_id: Int) | naming | sliding
var ongoing: Gesture? = none

pub fn end_gesture() { @ongoing = none }

// Returns false if the song is as it was.
pub fn change(make_change: fn(edit Song), gesture: Gesture?) -> Bool {
  before = copy @version
  make_change(edit @version.song)
  if @version.song == before.song { return false }
  @version.step = :edited
  if gesture is none or gesture != @ongoing { @history.record(before) }
  @ongoing = gesture
  true
}

pub fn advance(step: Step, next: Song) {
  end_gesture()
  @history.record(@version)
  @version = Version { song: next, step }
}

// It isn't a step to open the song that's open already.
pub fn open(other: Song) {
  next = other.renumbered()
  if next == @snapshot { end_gesture() } else { advance(:opened, next) }
}

// Returns the step that was undone.
pub fn step_back() -> Step? {
  undone = copy @version.step
  if not @history.undo(edit @version) { return none }
  end_gesture()
  undone
}

// Returns the step that was redone.
pub fn step_forward() -> Step? {
  if not @history.redo(edit @version) { return none }
  end_gesture()
  @version.step
}
