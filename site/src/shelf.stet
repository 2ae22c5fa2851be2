// All the songs that someone has worked on, so that saving one never costs them another.
import json { Json }
import ./examples { Example }
import ./song { Song }

// The one that was last used comes first. Two of them may be alike, if only while a tempo slides.
pub type Shelf { pub readonly songs: List<Song> }
pub Shelf is Json { is_saved = true }

pub fn Shelf.new() -> Shelf { Shelf { songs: [] } }

// An example is always in its own menu, so it needs no place here.
fn is_example(song: Song) -> Bool { Example.all.any(example => example.song() == song) }

spec fn copies(songs: [Song], song: Song) -> Int { songs.count(other => other == song) }

// `earlier` is the version that this song was made from, or the song itself if it was only opened.
pub fn Shelf.put(edit self, song: Song, earlier: Song) {
  claim @songs.first() == song or is_example(song)

  // Nothing is lost, apart from one copy of the earlier version.
  claim every other in old @songs {
    copies(@songs, other) >= copies(old @songs, other) - (if other == earlier { 1 } else { 0 })
  }

  if @songs.find(earlier) is some(place) { _ = @songs.remove(place) }
  if not is_example(song) { @songs.insert(0, song) }
}

// Whether the song can be opened from one of the menus.
pub fn Shelf.offers(self, song: Song) -> Bool { @songs.has(song) or is_example(song) }

// A song as it's listed. The place tells songs that are alike apart.
pub data Listing { song: Song, place: Size }

// Another tab may have moved the song, or changed it, since it was at this place.
pub fn Shelf.remove(edit self, listing: Listing) {
  spec before = old @songs

  // One copy of this song goes, if there's one, and no other song does.
  claim every other in before {
    copies(@songs, other) == copies(before, other) - (if other == listing.song { 1 } else { 0 })
  }

  claim @songs.size == before.size - (if before.has(listing.song) { 1 } else { 0 })

  is_in_place = @songs.get(listing.place) == listing.song
  place = if is_in_place { listing.place } else { @songs.find(listing.song) else return }
  _ = @songs.remove(place)
}

pub fn Shelf.restore(edit self, listing: Listing) {
  spec place = min(listing.place, old @songs.size)
  claim @songs == old @songs[..place] + [listing.song] + old @songs[place..]

  @songs.insert(min(listing.place, @songs.size), listing.song)
}

// What opens in place of a song that's deleted.
pub fn Shelf.first_or_tour(self) -> Song { @songs.first() else Example.tour.song() }
