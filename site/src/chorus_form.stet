// Where the chorus is typed, its key is set and the song is named.
import ./chord { octave }
import ./chorus
import ./key { Key, Mode }
import ./names { key_name }
import ./studio
import ./timeline

const all_keys = Mode.all.flat_map(mode => List.filled_by(octave, tonic => Key { tonic, mode }))

pub view ChorusForm() {
  live guess = chorus.guess_key(studio.current.stints())
  live stated = studio.current.stated_key.map(key => key_name(key)) else ""

  <section class="step">
    <h2>"Write a chorus"</h2>
    <textarea
      class="chorus"
      aria-label="Chorus chords"
      aria-describedby="chorus-help"
      aria-invalid={studio.objection is not none}
      rows="1"
      spellcheck="false"
      autocapitalize="off"
      value={studio.current.typed()}
      on.input={studio.type_chorus(value)}
      on.blur={timeline.end_gesture()}
    ></textarea>
    <p
      id="chorus-help"
      class="hint"
      class.mistake={studio.objection is not none}
      aria-live="polite"
    >
      if studio.objection is some(objection) {
        "{objection} The tower keeps the last chorus that made sense."
      } else {
        "Each chord gets a bar. To share one, add bar lines: "
        <samp>"C G | Am7 | F/A"</samp>
      }
    </p>
    <label class="inline">
      "It’s written in"
      <select
        value={@stated}
        on.change={studio.state_key(all_keys.first_where(key => key_name(key) == value))}
      >
        <option value="">"{key_name(@guess)} (a guess)"</option>
        for name in all_keys.map(key => key_name(key)) { <option value={name}>{name}</option> }
      </select>
    </label>
    <label class="inline">
      "Song name"
      <input
        placeholder="Untitled"
        autocomplete="off"
        value={studio.current.name else ""}
        on.input={studio.type_name(value)}
        on.blur={timeline.end_gesture()}
      />
    </label>
  </section>
}
