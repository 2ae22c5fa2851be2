import test_tabs { BrowserTab, css, open_tab }
import ./helpers {
  beats_drawn, chart, chords, copied_address, keys, open_example, open_song, type_afresh,
}
import ./your_songs { listed }

with test_tabs

test "a new chorus rebuilds every floor" {
  tab = open_tab("/")
  tab.type("Chorus chords", "Em Cmaj7 | G/B | B7")
  expect keys(tab) == "E minor, F♯ minor, B minor, C minor"
  expect [0, 2, 4, 6].map(section => chords(tab, section))
    == ["Em Cmaj7 G/B B7", "F♯m Dmaj7 A/C♯ C♯7", "Bm Gmaj7 D/F♯ F♯7", "Cm A♭maj7 E♭/G G7"]
}

test "a small letter doesn't mean minor, and an empty bar is dropped" {
  tab = open_song()
  type_afresh(tab, "a F C G")
  expect (keys(tab), chords(tab, 0), chords(tab, 2)) == ("C major, D major", "A F C G", "B G D A")
  type_afresh(tab, "C | | G | |")
  expect chords(tab, 0) == "C G" and beats_drawn(tab, 0) == [4, 4]
  expect tab.is_visible("1 key change in 0:12")
}

test "a mistake is explained, and the tower keeps the last good chorus" {
  tab = open_tab("/")
  tab.type("Chorus chords", "G D H7")
  expect tab.has_text(css(".mistake"), "The band doesn’t know “H7”.")
  expect tab.value("Chorus chords") == "G D H7" and chords(tab, 0) == "G D"
  tab.type("Chorus chords", "")
  expect tab.has_text(css(".mistake"), "Type a few chords") and chords(tab, 0) == "G D"
  tab.type("Chorus chords", "G D B7")
  expect tab.count(css(".mistake")) == 0 and chords(tab, 0) == "G D B7"
}

test "stating the key changes the bridges, and not the chorus" {
  tab = open_tab("/")
  tab.type("It’s written in", "A minor")
  expect keys(tab) == "A minor, B minor, E minor, F minor"
  expect chords(tab, 0) == "C G Am F" and chords(tab, 1) == "G Em7 F♯7"
  tab.type("It’s written in", "C major (a guess)")
  expect chords(tab, 1) == "G Em7 A7"
}

test "a chord that ends in a dash or a flat ninth isn't played as other chords" {
  tab = open_tab("/")
  (text, word, kept) = each(("A– D– E7", "A–", "A"), ("C7-b9 F", "b9", "C7 B"))
  tab.type("Chorus chords", text)
  expect tab.has_text(css(".mistake"), "“{word}”") and chords(tab, 0) == kept
}

test "a chorus that has a mistake is still there to mend after a reload" {
  tab = open_tab("/")
  tab.type("Chorus chords", "G D H7 Em C")
  tab.reload()
  expect tab.value("Chorus chords") == "G D H7 Em C" and chords(tab, 0) == "G D"
}

test "Undo takes back just a mistaken paste, and Redo brings it back" {
  tab = open_tab("/")
  tab.click("Stack B major")
  tab.paste("Chorus chords", " H7 Em")
  tab.click("Undo")
  expect tab.value("Chorus chords") == "C G Am F" and keys(tab).ends_with("B major")
  tab.click("Redo")
  expect tab.value("Chorus chords") == "C G Am F H7 Em"
}

test "a name is listed, charted and linked, and one Undo takes it away" {
  tab = open_tab("/")
  open_example(tab, "Douze points")
  nameless = chart(tab)
  tab.type("Song name", "Final, Malmö")
  expect listed(tab) == ["Final, Malmö · 3 lifts, 132 bpm"]
  expect chart(tab) == "Final, Malmö\n{nameless}"
  expect open_tab(copied_address(tab), browser: "friend").value("Song name") == "Final, Malmö"
  expect open_tab("/").value("Song name") == "Final, Malmö"

  tab.click("Undo")
  expect (tab.value("Song name"), tab.value("Chorus chords")) == ("", "Am F Dm E7")
  expect chart(tab) == nameless and listed(tab) == []
  tab.click("Redo")
  expect listed(tab) == ["Final, Malmö · 3 lifts, 132 bpm"]
}

test "naming a song and typing its chorus are separate steps" {
  tab = open_tab("/")
  tab.type("Chorus chords", "E B")
  tab.type("Song name", "One")
  tab.focus("Tempo")
  tab.type("Song name", "Two")
  tab.click("Undo")
  expect tab.value("Song name") == "One"
  tab.click("Undo")
  expect listed(tab) == ["E B · 3 lifts, 120 bpm"]
}

test "a name of only spaces is no name" {
  tab = open_tab("/")
  tab.type("Song name", "  \u{a0}")
  expect listed(tab) == [] and tab.is_disabled("Undo")
  tab.type("Chorus chords", "E B")
  tab.type("Song name", "Mine")
  tab.type("Song name", "   ")
  expect listed(tab) == ["E B · 3 lifts, 120 bpm"] and chart(tab).starts_with("120 bpm")
}

test "a name stops at 60 characters, however many bytes they take" {
  tab = open_tab("/")
  letter = each("x", "ö", "🎤")
  tab.paste("Song name", letter.repeat(70))
  expect tab.value("Song name") == letter.repeat(60)
  tab.paste("Song name", "y")
  expect tab.value("Song name") == letter.repeat(60)
  tab.reload()
  expect listed(tab) == ["{letter.repeat(60)} · 3 lifts, 120 bpm"]
}
