// Where a lift's own chords are typed.
import ./bridge { Bridge }
import ./bridge_edits { cranes_entries }
import ./labels
import ./studio
import ./timeline
import ./typing

pub view BridgeForm(floor_id: Int, built: Bridge) {
  live typed = labels.field_text(built)
  live objection = if @typed.is_blank() { none } else { typing.objection_to_bridge(@typed) }
  live is_amiss = @objection is not none or built.is_misfit()

  <div class="heading">
    <label for="bridge-chords">"Bridge chords"</label>
    <button
      class="small"
      on.click={studio.fill_bridge(floor_id, labels.as_typed(cranes_entries(built), built))}
    >
      "Start from the crane’s"
    </button>
  </div>
  <textarea
    id="bridge-chords"
    aria-describedby="bridge-help"
    aria-invalid={@is_amiss}
    placeholder="The crane’s"
    rows="1"
    spellcheck="false"
    autocapitalize="off"
    value={@typed}
    on.input={studio.type_bridge(floor_id, value)}
    on.blur={timeline.end_gesture()}
  ></textarea>
  <p id="bridge-help" class="hint" class.mistake={@is_amiss} aria-live="polite">
    if @objection is some(objection) {
      "{objection} The lift keeps the last bridge that made sense. "
    }
    if built.is_misfit() { {labels.why_misfit(built)} }
    if not @is_amiss {
      "With a count, or just drums: "
      <samp>"G (2) N.C. A7"</samp>
    }
  </p>
}
