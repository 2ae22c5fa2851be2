// Editing: the open song as the views see it, its selected lift, and the edits that they can make.
import ./ascent
import ./chord { Pitch }
import ./key { Key }
import ./song { Floor, Floors, Groove, Tempo }
import ./steps { change }
import ./timeline
import ./typing

pub live current = timeline.current
pub live sections = ascent.sections(@current)
pub live objection = typing.objection_to(@current.typed())

var selected_id: Int? = none

// The position of the floor whose lift is being rigged. It's the lowest until another is chosen.
pub live selected: Size = @current.floors.find_where(floor => floor.id == @selected_id) else 0

// Floors and bridges take turns, so this is the selected lift's place among the sections.
pub live selected_section: Size = 2 * @selected + 1

pub fn select_floor(id: Int) { @selected_id = id }

// No lift reaches the ground floor, so that selects the one that leaves it.
pub fn select_level(level: Int) {
  @selected_id = if level > 0 { @current.floors[level - 1].id } else { none }
}

pub fn type_chorus(text: Str) { change(it => it.type_chorus(text), gesture: :typing) }

pub fn type_bridge(id: Int, text: Str) {
  change(it => it.type_bridge(id, text), gesture: :writing(id))
}

// A button fills the field in one step.
pub fn fill_bridge(id: Int, text: Str) { change(it => it.type_bridge(id, text)) }

pub fn type_name(text: Str) { change(it => it.type_name(text), gesture: :naming) }

pub fn state_key(key: Key?) { change(it => it.state_key(key)) }

pub fn stack(tonic: Pitch) {
  change(it => it.stack(tonic))
  @selected_id = @current.floors.last()?.id
}

pub fn replace_floor(floor: Floor) { change(it => it.replace_floor(floor)) }

pub fn remove_floor(id: Int) { change(it => it.remove_floor(id)) }

pub fn reorder_floors(floors: Floors) { change(it => it.floors = floors) }

pub fn set_groove(groove: Groove) { change(it => it.groove = groove) }

pub fn set_tempo(tempo: Tempo) { change(it => it.tempo = tempo, gesture: :sliding) }
