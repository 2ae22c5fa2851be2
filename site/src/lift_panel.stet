// The controls for the selected lift.
import icons { Icon }
import ./bridge { Bridge }
import ./bridge_edits { entries_pivoting_on }
import ./bridge_form { BridgeForm }
import ./chord { Chord }
import ./labels { NamedChord }
import ./lift { Lift, Style }
import ./names { key_name }
import ./pick
import ./pivot { pivots }
import ./player
import ./song { Floor, highest_shift, lowest_shift }
import ./stint { max_beats, min_beats }
import ./studio
import ./wheel { Wheel }

pub view LiftPanel() {
  live index = studio.selected_section

  <section id="lift-panel" class="step">
    <header>
      <h2>"Rig the lift"</h2>
      <button
        class="small"
        disabled={studio.current.floors.is_empty()}
        on.click={player.rehearse()}
      >
        <Icon name={icons.volume_2}/>"Hear this lift"
      </button>
    </header>
    if studio.current.floors.get(studio.selected) is some(floor)
        and studio.sections[@index].part is :bridge(built) {
      <p class="journey">
        <strong class="old">{key_name(built.from)}</strong>
        " → "
        <strong class="new">{key_name(built.to)}</strong>
        " "
        <small>{labels.distance(floor.shift - studio.sections[@index - 1].shift)}</small>
      </p>
      <Controls floor={floor}/>
      <BridgeForm key={floor.id} floor_id={floor.id} built={built}/>
      <Pivots floor={floor} built={built}/>
      shown = last_heard() else labels.bridge_chord(built, built.pivot_place() else 0)
      <Wheel from={built.from} to={built.to} shown={shown}/>
    } else {
      <p class="hint">
        "It’s a bungalow so far. Stack a key, and the crane will build a bridge to it."
      </p>
    }
  </section>
}

// The chord that was last heard, if it's in the selected bridge or on a floor next to it.
fn last_heard() -> NamedChord? {
  spot = try (if player.is_playing { player.spot } else { player.touched })
  if (spot.section - studio.selected_section).abs() > 1 { return none }

  // An edit may just have taken the chord away.
  section = try studio.sections.get(spot.section)
  if spot.place < section.stints.size { labels.section_chord(section, spot.place) } else { none }
}

fn rig(floor: Floor, lift: Lift) { studio.replace_floor(Floor { ..floor, lift }) }

fn pivot_on(chord: Chord, floor: Floor, built: Bridge) {
  if not built.is_written {
    rig(floor, Lift { ..floor.lift, pick: pick.role_of(chord, built.to) })
  } else if chord != built.plain_pivot() {
    studio.fill_bridge(floor.id, labels.as_typed(entries_pivoting_on(chord, built), built))
  }
}

view Controls(floor: Floor) {
  live home = studio.current.home()

  <div class="choices" role="group" aria-label="Style">
    for style in Style.all {
      <button
        aria-pressed={floor.lift.style == style}
        on.click={rig(floor, Lift { ..floor.lift, style })}
      >
        {style.label}
      </button>
    }
  </div>
  <p class="hint">{floor.lift.style.blurb}</p>
  <div class="fields">
    <label class="inline">
      "To"
      <select value={floor.shift} on.change={studio.replace_floor(Floor { ..floor, shift: value })}>
        for shift in reverse lowest_shift..=highest_shift {
          <option value={shift}>
            "{key_name(@home.transposed(shift))} ({names.signed(shift)})"
          </option>
        }
      </select>
    </label>
    <label class="inline">
      "Beats"
      <select value={floor.lift.beats} on.change={rig(floor, Lift { ..floor.lift, beats: value })}>
        for beats in min_beats..=max_beats { <option value={beats}>"{beats}"</option> }
      </select>
    </label>
  </div>
  <div class="pedal">
    <label class="inline">
      <input
        type="checkbox"
        aria-describedby="pedal-help"
        checked={floor.lift.pedal is not none}
        on.change={rig(floor, Lift { ..floor.lift, pedal: if checked { :fifth } else { none } })}
      />
      "Pedal bass"
    </label>
    <span id="pedal-help" class="hint">"Holds the new key’s fifth"</span>
  </div>
}

view Pivots(floor: Floor, built: Bridge) {
  live pressed = built.plain_pivot()

  <div class="verdict" class.stuck={built.pivoting() == :impossible}>
    <p>{labels.verdict(built)}</p>
    if built.pivoting() != :impossible {
      <div class="choices" role="group" aria-label="Pivots">
        for place, chord in pivots(built.from, built.to) key place {
          name = names.chord_name(chord, built.from)
          <button
            class="small"
            aria-label="Pivot on {name}"
            aria-pressed={chord == @pressed}
            on.click={pivot_on(chord, floor, built)}
          >
            {name}
          </button>
        }
      </div>
    }
    if built.pivot_place() != built.plain_pivot_place() {
      <p class="hint">"These buttons go by the bridge with its pedal off."</p>
    }
  </div>
}
