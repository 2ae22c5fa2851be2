// Writes the ascent out as a chord chart.
import ./ascent { Section }
import ./bridge { Bridge }
import ./labels
import ./names
import ./song { Song }

fn chords(section: Section) -> Text {
  section.stints.map(held => "{names.symbol(held.chord, section.key)} ({held.beats})").join(" ")
}

fn bridge_lines(bridge: Bridge) -> Text {
  var text = "  {bridge.lift.style.label} lift"
  match bridge.pivoting() {
    :at(_) => {}
    :unused => text += ". Pivot not used"
    :impossible => text += ", where no pivot exists"
  }

  for place in 0..bridge.stints.size { text += "\n    {labels.description(bridge, place)}" }
  text
}

pub fn write(song: Song) -> Text {
  lines = ascent.sections(song).map(section => match section.part {
    :floor => "Chorus in {names.key_name(section.key)}: {chords(section)}"
    :bridge(bridge) => bridge_lines(bridge)
    :finale => "Big finish: {chords(section)}"
  })

  heading = if song.shown_name() is some(name) { "{name}\n" } else { "" }
  "{heading}{song.tempo} bpm. Beats are in parentheses.\n{lines.join("\n")}"
}
