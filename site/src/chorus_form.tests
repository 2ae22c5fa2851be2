import test_tabs { BrowserTab, css, open_tab }
import ./helpers { chords, keys }

with test_tabs

test "a new chorus rebuilds every floor" {
  tab = open_tab("/")
  tab.type("Chorus chords", "Em Cmaj7 | G/B | B7")
  expect keys(tab) == "E minor, F♯ minor, B minor, C minor"
  expect [1, 3, 5, 7].map(section => chords(tab, section))
    == ["Em Cmaj7 G/B B7", "F♯m Dmaj7 A/C♯ C♯7", "Bm Gmaj7 D/F♯ F♯7", "Cm A♭maj7 E♭/G G7"]
}

test "a mistake is explained, and the tower keeps the last good chorus" {
  tab = open_tab("/")
  tab.type("Chorus chords", "G D H7")
  expect tab.has_text(css(".mistake"), "The band doesn’t know “H7”.")
  expect tab.value("Chorus chords") == "G D H7" and chords(tab, 1) == "G D"
  tab.type("Chorus chords", "")
  expect tab.has_text(css(".mistake"), "Type a few chords") and chords(tab, 1) == "G D"
  tab.type("Chorus chords", "G D B7")
  expect tab.count(css(".mistake")) == 0 and chords(tab, 1) == "G D B7"
}

test "stating the key changes the bridges, and not the chorus" {
  tab = open_tab("/")
  tab.type("It’s written in", "A minor")
  expect keys(tab) == "A minor, B minor, E minor, F minor"
  expect chords(tab, 1) == "C G Am F" and chords(tab, 2) == "G Em7 F♯7"
  tab.type("It’s written in", "C major (a guess)")
  expect chords(tab, 2) == "G Em7 A7"
}

test "a chord that ends in a dash or a flat ninth isn't played as other chords" {
  tab = open_tab("/")
  tab.type("Chorus chords", each("A– D– E7", "C7-b9 F"))
  expect tab.count(css(".mistake")) == 1
}

const dashes: List<Text> = ["-", "–", "—"]
const gaps: List<Text> = [" ", "\u{a0}", "\n", ",", " - ", " – ", "|"]

// Chords that the band doesn't know, written with a mark that can also come between two chords.
fn chords_with_a_gap(root: Str) -> List<Text> {
  var symbols = List<Text>()
  for dash in dashes {
    for rest in ["", "7", "9", "/G"] { symbols.push("{root}{dash}{rest}") }
  }

  for gap in dashes + [" ", "\u{a0}", ","] {
    for altered in ["b2", "b5", "b6", "b9", "b9/E", "b13", "♭9", "#9"] {
      symbols.push("{root}7{gap}{altered}")
    }
  }

  symbols
}

// The text goes in all at once, which is quicker than a key at a time.
fn is_refused(tab: BrowserTab, text: Str) -> Bool {
  tab.press_in("Chorus chords", "ctrl+a")
  tab.paste("Chorus chords", text)
  expect tab.value("Chorus chords") == text
  tab.count(css(".mistake")) == 1
}

test "one chord is never taken for two, or for a part of itself, wherever it stands" {
  set_time_limit(120s)
  tab = open_tab("/")
  gap = each(gaps)
  for symbol in chords_with_a_gap("A") + chords_with_a_gap("eb") {
    for text in ["{symbol}{gap}F", "F{gap}{symbol}"] {
      expect (text, is_refused(tab, text)) == (text, true)
      expect chords(tab, 1) == "C G Am F"
    }
  }
}

test "whole chords are still told apart by any gap or dash" {
  tab = open_tab("/")
  gap = each(gaps + dashes)
  expect not is_refused(tab, "e{gap}b7{gap}B9{gap}A") and chords(tab, 1) == "E B7 B9 A"
  expect not is_refused(tab, "b9{gap}e|b6") and chords(tab, 1) == "B9 E B6"
}
