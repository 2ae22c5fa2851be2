// The controls for the band.
import icons { Icon }
import ./player
import ./song { Groove, fastest_tempo, slowest_tempo }
import ./soundcheck
import ./speakers { Progress }
import ./studio
import ./timeline

table notice_of(progress: Progress, is_late: Bool) -> Text? {
  :not_begun or :loaded | _     => none
  :loading              | false => none
  :loading              | true  => "The sound is still loading."
  :failed               | _     => "The sound’s download failed. Press Play or a chord to try again, and reload if it keeps failing."
  :refused              | _     => "This browser won’t make sound here, so the band is miming."
}

pub view Transport() {
  <div class="transport">
    <button class="play" on.click={player.toggle()}>
      if player.is_playing {
        <Icon name={icons.square}/> "Stop"
      } else {
        <Icon name={icons.play}/> "Play the ascent"
      }
    </button>
    <select aria-label="Groove" value={studio.current.groove} on.change={studio.set_groove(value)}>
      for groove in Groove.all { <option value={groove.name}>{groove.label}</option> }
    </select>
    <div class="tempo">
      <input
        type="range"
        aria-label="Tempo"
        min={slowest_tempo}
        max={fastest_tempo}
        step="2"
        value={studio.current.tempo}
        on.input={studio.set_tempo(value)}
        on.change={timeline.end_gesture()}
      />
      <span>"{studio.current.tempo} bpm"</span>
    </div>
    if notice_of(soundcheck.progress, soundcheck.is_late) is some(notice) {
      <p role="alert">{notice}</p>
    }
  </div>
}
