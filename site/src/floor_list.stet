// Where keys are stacked, put in order and removed.
import icons { Icon }
import extra/sortable { Sortable }
import ./chord { Pitch, octave }
import ./layout
import ./names
import ./pivot { pivots }
import ./song { Floor, max_floors }
import ./studio

pub view FloorList() {
  // The list runs from the top down, as the tower does.
  live from_the_top = studio.current.floors.reversed()
  live home = studio.current.home()

  fn reorder(move: sortable.Move<Int>) {
    var floors = copy @from_the_top
    move.apply(edit floors, floor => floor.id)
    studio.reorder_floors(floors.reversed())
  }

  <section class="step" tabindex="-1">
    <h2>"Stack some keys"</h2>
    <div class="keyboard" role="group" aria-label="Keys to stack">
      for tonic in 0..octave { <PianoKey tonic={tonic}/> }
    </div>
    <p class="hint">
      if studio.current.is_full() {
        "The planning office stops at {max_floors} floors. Remove one to add another."
      } else {
        "Press a key to add a floor. A dot means there’s a pivot to it from {names.key_name(studio.current.top_key())}."
      }
    </p>
    <Sortable
      class="floors"
      items={@from_the_top}
      id={floor => floor.id}
      name={floor => names.key_name(@home.transposed(floor.shift))}
      label="Floors"
      on.move={reorder(value)}
    >
      view row(floor) { <Row floor={floor}/> }
    </Sortable>
  </section>
}

view PianoKey(tonic: Pitch) {
  live top = studio.current.top_key()
  live next = @top.transposed(tonic - @top.tonic)
  live has_pivot = not pivots(@top, @next).is_empty()

  <button
    class="plain piano-key"
    class.black={tonic is 1 | 3 | 6 | 8 | 10}
    class.has-pivot={@has_pivot}
    aria-label="Stack {names.key_name(@next)}"
    aria-description={if @has_pivot { "Has a pivot" } else { "No pivot" }}
    disabled={studio.current.is_full()}
    on.click={studio.stack(tonic)}
  >
    {names.note_name(tonic, @next)}
  </button>
}

view Row(floor: Floor) {
  live its_key = studio.current.home().transposed(floor.shift)
  live name = names.key_name(@its_key)
  live is_selected = studio.current.floors.get(studio.selected)?.id == floor.id

  <div class="floor-row" class.selected={@is_selected} style.--hue={layout.hue(@its_key)}>
    <button
      class="plain summary"
      aria-label="Rig the lift to {@name}"
      aria-pressed={@is_selected}
      on.click={studio.select_floor(floor.id)}
    >
      <strong>{@name}</strong>
      <small>"{floor.lift.style.label}, {floor.lift.beats} beats"</small>
    </button>
    <button
      class="ghost icon small"
      aria-label="Remove {@name}"
      on.click={studio.remove_floor(floor.id)}
    >
      <Icon name={icons.x}/>
    </button>
  </div>
}
