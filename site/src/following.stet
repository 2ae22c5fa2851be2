// Decides when the page follows the band, by scrolling after it and selecting each lift that it
// reaches.
import ./player
import ./studio

// What `player.starts` was when someone last reached for a control.
var abandoned_start: Int? = none

// Each Play or jump is followed afresh. A rehearsal isn't, since it's of the lift that's selected.
pub live is_on =
  player.is_playing and not player.is_rehearsing and @abandoned_start != player.starts

// Once someone reaches for a control, the selected lift mustn't change under their hand.
pub fn stop() { @abandoned_start = player.starts }

fn is_focus_in_lift_panel() -> Bool {
  Window.find("#lift-panel *", "id").any(((_, is_focused)) => is_focused)
}

live playing = player.spot?.section

task follow_band {
  run while @is_on
  restart on @playing

  index = @playing else return

  // Play may have been started from the panel, where the next key is meant for the same lift.
  if not is_focus_in_lift_panel() { studio.select_level(studio.sections[index].level) }
  Window.scroll_into_view("section-{index}")
}
