// The buttons that act on the whole song.
import icons { Icon }
import widgets/menus
import widgets/shortcuts
import widgets/toasts
import ./commands
import ./examples { Example }
import ./labels
import ./player
import ./shelf { Entry }
import ./song { Song }
import ./studio

pub view Office() {
  <div class="office">
    <menus.Menu class="ghost">
      view label() { "Examples" <Icon name={icons.chevron_down}/> }
      for example in Example.all {
        <menus.MenuItem on.click={open(example.song())}>{example.title}</menus.MenuItem>
      }
    </menus.Menu>
    <menus.Menu class="ghost" disabled={studio.own_songs.is_empty()}>
      view label() { "Your songs" <Icon name={icons.chevron_down}/> }
      for place, song in studio.own_songs key place {
        title = labels.song_title(song)
        <div class="song" role="none">
          <menus.MenuItem on.click={open(song)}><span class="title">{title}</span></menus.MenuItem>
          <menus.MenuItem aria-label="Delete {title}" on.click={delete(Entry { song, place })}>
            <Icon name={icons.trash_2}/>
          </menus.MenuItem>
        </div>
      }
    </menus.Menu>
    <button
      class="ghost icon"
      aria-label="Undo"
      data-tip="Undo"
      disabled={not studio.history.can_undo()}
      on.click={studio.step_back()}
    >
      <Icon name={icons.undo_2}/>
    </button>
    <button
      class="ghost icon"
      aria-label="Redo"
      data-tip="Redo"
      disabled={not studio.history.can_redo()}
      on.click={studio.step_forward()}
    >
      <Icon name={icons.redo_2}/>
    </button>
    <menus.Popover
      class="ghost icon wide-only"
      aria-label="Keyboard shortcuts"
      popup_label="Shortcuts"
    >
      view label() { <Icon name={icons.keyboard}/> }
      <shortcuts.Sheet commands={commands.all}/>
    </menus.Popover>
  </div>
}

fn open(song: Song) {
  player.stop()
  studio.load(song)
}

fn delete(entry: Entry) {
  if studio.is_open(entry) { player.stop() }
  studio.delete(entry)
  toasts.show("The song is deleted. Undo brings it back.")
}
