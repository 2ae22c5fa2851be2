// The buttons that act on the whole song.
import icons { Icon }
import widgets/menus
import widgets/shortcuts
import widgets/toasts
import ./commands
import ./examples { Example }
import ./labels
import ./player
import ./saving
import ./shelf { Listing }
import ./song { Song }
import ./steps
import ./studio
import ./timeline

pub view Office() {
  <div class="office">
    <menus.Menu class="ghost">
      view label() { "Examples" <Icon name={icons.chevron_down}/> }
      for example in Example.all {
        <menus.MenuItem on.click={open(example.song())}>{example.title}</menus.MenuItem>
      }
    </menus.Menu>
    <menus.Menu class="ghost" disabled={saving.own_songs.is_empty()}>
      view label() { "Your songs" <Icon name={icons.chevron_down}/> }
      for place, song in saving.own_songs key place {
        title = labels.song_title(song)
        <div class="song" role="none">
          <menus.MenuItem on.click={open(song)}><span class="title">{title}</span></menus.MenuItem>
          <menus.MenuItem aria-label="Delete {title}" on.click={delete(Listing { song, place })}>
            <Icon name={icons.trash_2}/>
          </menus.MenuItem>
        </div>
      }
    </menus.Menu>
    <button
      class="ghost icon"
      aria-label="Undo"
      data-tip="Undo"
      disabled={not timeline.can_undo}
      on.click={steps.undo()}
    >
      <Icon name={icons.undo_2}/>
    </button>
    <button
      class="ghost icon"
      aria-label="Redo"
      data-tip="Redo"
      disabled={not timeline.can_redo}
      on.click={steps.redo()}
    >
      <Icon name={icons.redo_2}/>
    </button>
    <menus.Popover
      class="ghost icon wide-only"
      aria-label="Keyboard shortcuts"
      popup_label="Shortcuts"
    >
      view label() { <Icon name={icons.keyboard}/> }
      <shortcuts.Sheet commands={commands.all}/>
    </menus.Popover>
  </div>
}

// Another song is about to open, and its lowest lift is the one to show.
fn leave_song() {
  player.stop()
  studio.select_level(0)
}

fn open(song: Song) {
  leave_song()
  steps.open(song)
}

fn delete(listing: Listing) {
  if steps.is_open(listing) { leave_song() }
  steps.delete(listing)
  toasts.show("The song is deleted. Undo brings it back.")
}
