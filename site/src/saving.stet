// The songs in the browser's storage, which every tab shares.
import storage
import ./examples { Example }
import ./shelf { Listing, Shelf }
import ./song { Song }

live saved = storage.slot("song", Example.tour.song(), from_text: song.from_json)
live shelved = storage.slot("shelf", Shelf())

// The page opens on this song.
pub live last_saved = @saved.value
pub live own_songs = @shelved.value.songs

pub fn is_offered(wanted: Song) -> Bool { @shelved.value.offers(wanted) }

pub fn first_or_tour() -> Song { @shelved.value.first_or_tour() }

// `earlier` is the version that this song was made from, or the song itself if it was only opened.
// Returns false if the shelf couldn't be saved, and then the last song saved isn't replaced either.
pub fn save(newest: Song, earlier: Song) -> Bool {
  @saved.read_again()
  overwritten = copy @saved.found
  @shelved.change(it => {
    // An older release of the page saves a song without shelving it.
    if overwritten is some(last) and not it.songs.has(last) { it.put(last, last) }
    it.put(newest, earlier)
  })

  if @shelved.has_failed { return false }
  @saved.set(newest)
  true
}

pub fn remove(listing: Listing) {
  @shelved.change(it => it.remove(listing))

  // If it stayed as the last song saved, a reload would open it and the next save would shelve it.
  @saved.read_again()
  if @saved.found == listing.song { @saved.set(first_or_tour()) }
}

pub fn restore(listing: Listing) { @shelved.change(it => it.restore(listing)) }
