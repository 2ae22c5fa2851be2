// Deletes songs from the shelf, and puts them back. This is the one record of that, and Undo and
// Back both go by it. The shelf can't say what this tab has done, since other tabs change it too.
import ./saving
import ./shelf { Listing }
import ./song { Song }

type Fate = deleted | restored
data Record { listing: Listing, fate: Fate }

// The oldest comes first. Nothing is taken out, so a place in the log always means the same.
var log: List<Record> = []

// Returns the deletion's place in the log.
pub fn delete(listing: Listing) -> Size {
  saving.remove(listing)
  @log.push(Record { listing, fate: :deleted })
  @log.size - 1
}

pub fn undo(deletion: Size) {
  listing = copy @log[deletion].listing
  saving.restore(listing)
  @log.push(Record { listing, fate: :restored })
}

pub fn redo(deletion: Size) { _ = delete(copy @log[deletion].listing) }

// The place that the next record will have.
pub fn mark() -> Size { @log.size }

// Whether the last thing that this tab has done to the song since that mark is to delete it.
pub fn has_deleted(wanted: Song, since: Size) -> Bool {
  @log[since..].last_where(record => record.listing.song == wanted)?.fate == :deleted
}
