import test_tabs { css, open_tab }
import ./helpers { chords, keys }

with test_tabs

test "each example opens, and Undo brings back the song before it" {
  tab = open_tab("/")
  tab.type("Chorus chords", "D A")
  example = each(Example.all)
  tab.click("Examples")
  tab.click(example.title)
  expect tab.value("Chorus chords") == example.song().chorus
  expect tab.count(css(".span")) == example.song().floors.size
  tab.click("Undo")
  expect tab.value("Chorus chords") == "D A" and keys(tab) == "D major, E major, A major, B♭ major"
}

test "the tower of all twelve keys has all twelve" {
  expect Set.of(ascent.sections(Example.fifths.song()).map(section => section.key.tonic)).size == 12
}

test "a spell of typing is one step to undo" {
  tab = open_tab("/")
  tab.type("Chorus chords", "G Em C D")
  tab.focus("Tempo")
  tab.type("Chorus chords", "G D oops")
  tab.click("Undo")
  expect tab.value("Chorus chords") == "G Em C D" and tab.count(css(".mistake")) == 0
  tab.press("ctrl+z")
  expect chords(tab, 1) == "C G Am F" and tab.is_disabled("Undo")
  tab.press("ctrl+shift+z")
  expect chords(tab, 1) == "G Em C D" and tab.value("Chorus chords") == "G Em C D"
}

test "choosing what's already chosen isn't a step" {
  tab = open_tab("/")
  tab.click("Smooth")
  expect tab.is_disabled("Undo")
}

test "each slide of the tempo is its own step" {
  tab = open_tab("/")
  tab.type("Tempo", "90")
  tab.type("Tempo", "150")
  tab.click("Undo")
  expect tab.is_visible("90 bpm")
}
