// Takes each kind of step, undoes it and redoes it, and has the storage and the address follow.
import ./address
import ./deletions
import ./saving
import ./shelf { Listing }
import ./song { Song }
import ./timeline { Gesture }

// The open song takes the place of the version that it was made from.
fn save_over(earlier: Song) {
  if saving.save(timeline.snapshot, earlier) { address.drop_link() }
}

// The song that was open before is another song, so that stays on the shelf.
fn save_opened() { save_over(timeline.snapshot) }

pub fn change(make_change: fn(edit Song), gesture: Gesture? = none) {
  earlier = copy timeline.snapshot
  if timeline.change(make_change, gesture) { save_over(earlier) }
}

pub fn open(other: Song) {
  timeline.open(other)
  save_opened()
}

// Of songs that are alike, the first is the one that was last used.
pub fn is_open(listing: Listing) -> Bool {
  saving.own_songs.find(timeline.snapshot) == listing.place
}

// Deleting never saves the song that's open afterward, and nor does redoing it. That may be a
// link's song, or one that another tab has deleted.
pub fn delete(listing: Listing) {
  was_open = is_open(listing)
  deletion = deletions.delete(listing)
  if was_open {
    timeline.advance(:deleted_open_song(deletion), saving.first_or_tour())
    address.drop_link()
  } else {
    timeline.advance(:deleted_another(deletion), timeline.current)
  }
}

pub fn undo() {
  earlier = copy timeline.snapshot
  undone = timeline.step_back() else return
  match undone {
    :edited => save_over(earlier)
    :opened => save_opened()
    // The open song is the same as before, so there's nothing to save.
    :deleted_another(deletion) => deletions.undo(deletion)
    // The song is open again, so it's the one that a reload should show.
    :deleted_open_song(deletion) => {
      deletions.undo(deletion)
      save_opened()
    }
  }
}

pub fn redo() {
  earlier = copy timeline.snapshot
  redone = timeline.step_forward() else return
  match redone {
    :edited => save_over(earlier)
    :opened => save_opened()
    :deleted_another(deletion) => deletions.redo(deletion)
    // Another song has opened in its place, which a link in the address would hide at a reload.
    :deleted_open_song(deletion) => {
      deletions.redo(deletion)
      address.drop_link()
    }
  }
}
