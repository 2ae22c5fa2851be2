// The song that's being worked on, and the ways to change it.
import router
import storage
import extra/undo
import widgets/toasts
import ./ascent
import ./chord { Pitch }
import ./examples { Example }
import ./key { Key }
import ./link
import ./shelf { Entry, Shelf }
import ./song { Floors, Floor, Groove, Song, Tempo }
import ./typing

// The page opens on the song that was last saved. Songs are renumbered before they go in either
// slot, so that they can be compared.
live saved = storage.slot("song", Example.tour.song(), from_text: song.from_json)
live shelved = storage.slot("shelf", Shelf())
pub live own_songs = @shelved.value.songs

// `opening` goes up when another song is opened, so it's the same for all the versions of one.
// If the step that led to this version was a deletion, `deleted` has what it took from the shelf.
pub data Version { song: Song, opening: Int = 0, deleted: Entry? = none }

// Each tab works on its own copy, so a friend's song in one tab doesn't replace yours in another.
var version = Version { song: @saved.value }
pub live current = @version.song
pub live sections = ascent.sections(@current)
pub live objection = typing.objection_to(@current.typed())

var selected_id: Int? = none

// The position of the floor whose lift is being rigged. It's the lowest until another is chosen.
pub live selected: Size = @current.floors.find_where(floor => floor.id == @selected_id) else 0

// Floors and bridges take turns, so this is the selected lift's place among the sections.
pub live selected_section: Size = 2 * @selected + 1

pub fn select_floor(id: Int) { @selected_id = id }

// No lift reaches the ground floor, so that selects the one that leaves it.
pub fn select_level(level: Int) {
  @selected_id = if level > 0 { @current.floors[level - 1].id } else { none }
}

pub var history = undo.History<Version>.new()

// A spell of typing, or one slide of the tempo, is a single step to undo.
type Gesture = typing | writing(floor_id: Int) | naming | sliding
var ongoing: Gesture? = none

pub fn end_gesture() { @ongoing = none }

fn change(make_change: fn(edit Song), gesture: Gesture? = none) {
  before = copy @version
  make_change(edit @version.song)
  if @version == before { return }
  @version.deleted = none
  if gesture is none or gesture != @ongoing { @history.record(before) }
  @ongoing = gesture
  save(before)
}

fn open(other: Song) {
  end_gesture()
  if other == @current.renumbered() { return }
  @history.record(@version)
  @version = Version { song: other, opening: @version.opening + 1 }
}

fn save(before: Version) {
  newest = @current.renumbered()
  earlier = if before.opening == @version.opening { before.song.renumbered() } else { copy newest }
  @saved.read_again()
  overwritten = copy @saved.found
  @shelved.change(it => {
    // An older release of the page saves a song without shelving it.
    if overwritten is some(last) and not it.songs.has(last) { it.put(last, last) }
    it.put(newest, earlier)
  })

  if @shelved.has_failed { return }
  @saved.set(newest)
  drop_link()
}

// While the address has a link, this is the song that the tab had before it, for Back to return to.
// The shelf can't say whether this tab has deleted it since, because other tabs change that too.
data LeftBehind { song: Song, is_deleted_here: Bool = false }
var left_behind: LeftBehind? = none

fn note_deletion(entry: Entry, is_deleted: Bool) {
  if edit @left_behind is some(own) and own.song == entry.song { own.is_deleted_here = is_deleted }
}

// The open song is now the tab's own, so a link has to go, or a reload would bring its song back.
fn drop_link() {
  @left_behind = none
  if not router.fragment().is_empty() { router.replace("/") }
}

// Neither opening a link nor going back from one saves a song.
task follow_address {
  restart on router.url

  if not router.fragment().starts_with(link.prefix) {
    own = @left_behind.take() else return

    // If there were two alike, the other is still there.
    is_gone = own.is_deleted_here and not @shelved.value.offers(own.song)
    return open(if is_gone { @saved.value } else { own.song })
  }

  if @left_behind is none { @left_behind = LeftBehind { song: @current.renumbered() } }
  shared = link.song_in(router.fragment())
    else return toasts.show("That link’s song couldn’t be read.", kind: :error)
  open(shared)
}

pub fn step_back() {
  before = copy @version
  if not @history.undo(edit @version) { return }
  end_gesture()
  if before.deleted is some(entry) {
    @shelved.change(it => it.restore(entry))
    note_deletion(entry, false)
    if before.opening == @version.opening { return }
  }

  save(before)
}

pub fn step_forward() {
  before = copy @version
  if not @history.redo(edit @version) { return }
  end_gesture()
  entry = copy @version.deleted else return save(before)
  unshelve(entry)
  if before.opening != @version.opening { drop_link() }
}

pub fn load(other: Song) {
  before = copy @version
  open(other.renumbered())
  save(before)
  @selected_id = none
}

// Of songs that are alike, the first is the one that was last used.
pub fn is_open(entry: Entry) -> Bool { @own_songs.find(@current.renumbered()) == entry.place }

// This doesn't save the open song, which may be a link's, or one that another tab has deleted.
pub fn delete(entry: Entry) {
  was_open = is_open(entry)
  end_gesture()
  @history.record(@version)
  unshelve(entry)
  @version.deleted = entry
  if not was_open { return }
  @version.song = @shelved.value.first_or_tour()
  @version.opening += 1
  @selected_id = none
  drop_link()
}

fn unshelve(entry: Entry) {
  @shelved.change(it => it.remove(entry))
  note_deletion(entry, true)

  // If it stayed as the last song saved, a reload would open it and the next save would shelve it.
  @saved.read_again()
  if @saved.found == entry.song { @saved.set(@shelved.value.first_or_tour()) }
}

pub fn type_chorus(text: Str) { change(it => it.type_chorus(text), gesture: :typing) }

pub fn type_bridge(id: Int, text: Str) {
  change(it => it.type_bridge(id, text), gesture: :writing(id))
}

// A button fills the field in one step.
pub fn fill_bridge(id: Int, text: Str) { change(it => it.type_bridge(id, text)) }

pub fn type_name(text: Str) { change(it => it.type_name(text), gesture: :naming) }

pub fn state_key(key: Key?) { change(it => it.state_key(key)) }

pub fn stack(tonic: Pitch) {
  change(it => it.stack(tonic))
  @selected_id = @current.floors.last()?.id
}

pub fn replace_floor(floor: Floor) { change(it => it.replace_floor(floor)) }

pub fn remove_floor(id: Int) { change(it => it.remove_floor(id)) }

pub fn reorder_floors(floors: Floors) { change(it => it.floors = floors) }

pub fn set_groove(groove: Groove) { change(it => it.groove = groove) }

pub fn set_tempo(tempo: Tempo) { change(it => it.tempo = tempo, gesture: :sliding) }
