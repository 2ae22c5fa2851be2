import test_tabs { css, open_tab }
import ./helpers { chords, drawn, keys }

with test_tabs

test "each floor shows the chorus in its own key" {
  tab = open_tab("/")
  expect keys(tab) == "C major, D major, G major, A♭ major"
  expect tab.texts(css(".plaque small"))
    == ["Ground", "Floor 1 · +2", "Floor 2 · +7", "Floor 3 · +8"]
  expect [1, 3, 5, 7, 8].map(section => chords(tab, section))
    == ["C G Am F", "D A Bm G", "G D Em C", "A♭ E♭ Fm D♭", "A♭"]
}

test "each bridge chord has its role in the old key and the new" {
  tab = open_tab("/")
  expect chords(tab, 2) == "G Em7 A7"
  expect drawn(tab, 2, ".purpose") == "pivot approach dominant"
  expect drawn(tab, 2, ".old") == "in C V iii7 (VI7)"
  expect drawn(tab, 2, ".new") == "in D IV ii7 V7"
  expect tab.is_visible("A7, dominant, 1 beat: VI7 from outside C major, V7 in D major")

  expect chords(tab, 4) == "Em Cm7 E♭ F"
  expect drawn(tab, 4, ".old") == "in D ii (♭vii7) (♭II) (♭III)"
  expect drawn(tab, 4, ".new") == "in G vi (iv7) (♭VI) (♭VII)"
}

test "only the bridge that has no pivot says so" {
  tab = open_tab("/")
  expect [2, 4, 6].map(section => drawn(tab, section, ".no-pivot")) == ["", "", "No pivot"]
  expect [2, 4, 6].map(section => drawn(tab, section, ".pivot .name")) == ["G", "Em", ""]
}

test "a chord is drawn as wide as it's long" {
  tab = open_tab("/")
  tab.type("Chorus chords", "C F G | C")

  // The first bar of the chorus and the first bridge both have chords of two, one and one beats.
  widths = tab.bounding_boxes(css("#section-{each(0, 1)} button")).map(box => box.width)
  expect widths[..3].map(width => (width / widths[2]).round()) == [2.0, 1.0, 1.0]
}

test "pressing a chord marks the bridge that reaches its floor" {
  tab = open_tab("/")
  tab.click("Fm")
  expect tab.texts(css(".span.selected .name")) == ["D7", "E♭7"]
}
