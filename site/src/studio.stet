// The song that's being worked on, and the ways to change it.
import router
import storage
import extra/undo
import widgets/toasts
import ./ascent
import ./chord { Pitch }
import ./examples { Example }
import ./key { Key }
import ./link
import ./song { Floors, Floor, Groove, Song, Tempo }
import ./typing

live saved = storage.slot("song", Example.tour.song(), from_text: song.from_json)

// Each tab works on its own copy, so a friend's song in one tab doesn't replace yours in another.
pub var current: Song = @saved.value
pub live sections = ascent.sections(@current)
pub live objection = typing.objection_to(@current.typed())

var selected_id: Int? = none

// The position of the floor whose lift is being rigged. It's the lowest until another is chosen.
pub live selected: Size = @current.floors.find_where(floor => floor.id == @selected_id) else 0

// Floors and bridges take turns, so this is the selected lift's place among the sections.
pub live selected_section: Size = 2 * @selected + 1

pub fn select_floor(id: Int) { @selected_id = id }

// No lift reaches the ground floor, so that selects the one that leaves it.
pub fn select_level(level: Int) {
  @selected_id = if level > 0 { @current.floors[level - 1].id } else { none }
}

pub var history = undo.History<Song>.new()

// A spell of typing, or one slide of the tempo, is a single step to undo.
type Gesture = typing | sliding
var ongoing: Gesture? = none

pub fn end_gesture() { @ongoing = none }

fn change(make_change: fn(edit Song), gesture: Gesture? = none) {
  before = copy @current
  make_change(edit @current)
  if @current == before { return }
  if gesture is none or gesture != @ongoing { @history.record(before) }
  @ongoing = gesture
  save()
}

// Once a linked song is changed, its link has to go, or a reload would bring it back.
fn save() {
  @saved.set(@current)
  if not router.fragment().is_empty() { router.replace("/") }
}

// A linked song isn't saved until it's changed.
task open_link {
  restart on router.url

  if not router.fragment().starts_with(link.prefix) { return }
  shared = link.song_in(router.fragment())
    else return toasts.show("That link’s song couldn’t be read.", kind: :error)
  @history.record(@current)
  @current = shared
  end_gesture()
}

pub fn step_back() {
  if not @history.undo(edit @current) { return }
  end_gesture()
  save()
}

pub fn step_forward() {
  if not @history.redo(edit @current) { return }
  end_gesture()
  save()
}

pub fn load(other: Song) {
  change(it => it = other)
  end_gesture()
  @selected_id = none
}

pub fn type_chorus(text: Str) { change(it => it.type_chorus(text), gesture: :typing) }

pub fn state_key(key: Key?) { change(it => it.stated_key = key) }

pub fn stack(tonic: Pitch) {
  change(it => it.stack(tonic))
  @selected_id = @current.floors.last()?.id
}

pub fn replace_floor(floor: Floor) { change(it => it.replace_floor(floor)) }

pub fn remove_floor(id: Int) { change(it => it.remove_floor(id)) }

pub fn reorder_floors(floors: Floors) { change(it => it.floors = floors) }

pub fn set_groove(groove: Groove) { change(it => it.groove = groove) }

pub fn set_tempo(tempo: Tempo) { change(it => it.tempo = tempo, gesture: :sliding) }
