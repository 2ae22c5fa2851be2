import test_tabs { css, open_tab }
import ./helpers { chords, drawn, keys }
import ./key { Key }
import ./musician { share_a_chord }
import ./sketches { Rigging, two_storeys }

with test_tabs

test "a piano key stacks a floor, and the dots follow the top of the tower" {
  tab = open_tab("/")
  expect tab.texts(css(".piano-key:not(.has-pivot)")) == ["D", "G", "A"]
  tab.click("Stack B♭ major")
  expect drawn(tab, 8, ".plaque small") == "Floor 4 · +10"
  expect (chords(tab, 7), chords(tab, 8)) == ("E♭ Cm7 F7", "B♭ F Gm E♭")
  expect tab.texts(css(".piano-key:not(.has-pivot)")) == ["E", "A", "B"]
}

test "removing a floor bridges the gap that it leaves" {
  tab = open_tab("/")
  tab.click("Remove G major")
  expect keys(tab) == "C major, D major, A♭ major" and chords(tab, 3) == "A7 E♭7"
  expect tab.texts(css(".summary small")) == ["Abrupt, 4 beats", "Smooth, 4 beats"]
  tab.click("Remove D major")
  tab.click("Remove A♭ major")
  expect keys(tab) == "C major" and tab.count(css(".crate")) == 0
}

test "a floor that's moved takes its lift with it" {
  tab = open_tab("/")
  tab.press_in("Move A♭ major", "space")
  tab.press("down")
  tab.press("space")
  expect keys(tab) == "C major, D major, A♭ major, G major"
  expect (chords(tab, 3), chords(tab, 5)) == ("A7 E♭7", "Cm Cm7 E♭ F")
}

test "a full tower says so, and takes no more" {
  tab = open_tab("/")
  for _ in 0..9 { tab.click("Stack A major") }
  expect tab.count(css(".storey")) == 13 and tab.is_disabled("Stack C major")
  expect tab.is_visible("The planning office stops at 12 floors. Remove one to add another.")
}

test "a piano key has a dot just when there's a pivot to it" (home: Key, rigging: Rigging) {
  tab = two_storeys(home, rigging).open()
  top = drawn(tab, 2, ".plaque strong")
  reached =
    tab.texts(css(".piano-key")).filter(tonic => share_a_chord(top, "{tonic} {home.mode.name}"))
  expect reached.size == (if home.mode == :major { 9 } else { 11 })
  expect tab.texts(css(".has-pivot")) == reached
  expect tab.texts(css(`.piano-key[aria-description="Has a pivot"]`)) == reached
}
