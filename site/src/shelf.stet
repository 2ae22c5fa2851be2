// All the songs that someone has worked on, so that saving one never costs them another.
import json { Json }
import ./examples { Example }
import ./song { Song }

// The one that was last used comes first. Two of them may be alike, if only while a tempo slides.
pub type Shelf { pub readonly songs: List<Song> }
pub Shelf is Json { is_saved = true }

pub fn Shelf.new() -> Shelf { Shelf { songs: [] } }

// An example is always in its own menu, so it needs no place here.
fn is_example(song: Song) -> Bool { Example.all.any(example => example.song() == song) }

spec fn copies(songs: [Song], song: Song) -> Int { songs.count(other => other == song) }

// `earlier` is the version that this song was made from, or the song itself if it was only opened.
pub fn Shelf.put(edit self, song: Song, earlier: Song) {
  claim @songs.first() == song or is_example(song)

  // Nothing is lost, apart from one copy of the earlier version.
  claim every other in old @songs {
    copies(@songs, other) >= copies(old @songs, other) - (if other == earlier { 1 } else { 0 })
  }

  if @songs.find(earlier) is some(place) { _ = @songs.remove(place) }
  if not is_example(song) { @songs.insert(0, song) }
}
