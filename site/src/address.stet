// Shows the song that the address calls for: a link's, or else the tab's own.
import router
import widgets/toasts
import ./deletions
import ./link
import ./saving
import ./song { Song }
import ./timeline

// While the address has a link, this is the song that the tab had before it, for Back to return to.
// `mark` is where the log of deletions had got to by then.
data LeftBehind { song: Song, mark: Size }
var left_behind: LeftBehind? = none

// The open song is now the tab's own, so a link has to go, or a reload would bring its song back.
pub fn drop_link() {
  @left_behind = none
  if not router.fragment().is_empty() { router.replace("/") }
}

fn follow_link() {
  if @left_behind is none {
    @left_behind = LeftBehind { song: timeline.snapshot, mark: deletions.mark() }
  }

  shared = link.song_in(router.fragment())
    else return toasts.show("That link’s song couldn’t be read.", kind: :error)
  timeline.open(shared)
}

fn come_back() {
  own = @left_behind.take() else return

  // If there were two alike, the other is still there.
  is_gone = deletions.has_deleted(own.song, own.mark) and not saving.is_offered(own.song)
  timeline.open(if is_gone { saving.last_saved } else { own.song })
}

// Neither opening a link nor going back from one saves a song.
task follow_address {
  restart on router.url

  if router.fragment().starts_with(link.prefix) { follow_link() } else { come_back() }
}
