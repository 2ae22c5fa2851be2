// Opens the page, works it and reads it back, for the page tests.
import json
import test_tabs { BrowserTab, css, open_blank_tab }
import ./song { Floor, Shift, Song }
import ./speakers { Progress, Speakers }
import ./synth { Cue }

// These have no clock, so the page goes by the test's.
pub data FakeSpeakers {}

pub FakeSpeakers is Speakers {
  fn load(self) {}
  fn progress(self) -> Progress { :loaded }
  fn play(self, _cue: Cue) -> Speakers.play { :playing }
  fn hush(self) {}
  fn clock(self) -> F64? { none }
}

pub fn last_cue() -> Cue {
  Speakers.play.calls.last()?.args.cue else panic("nothing was played")
}

pub fn lit(tab: BrowserTab) -> Text { tab.texts(css(".lit .name")).join(" ") }

// The texts of some part of the tower. Every test counts sections as the page does, from 0 for the
// ground floor, so the bridges are the odd ones.
pub fn texts(tab: BrowserTab, section: Int, part: Str) -> List<Text> {
  tab.texts(css("#section-{section} {part}"))
}

pub fn drawn(tab: BrowserTab, section: Int, part: Str) -> Text {
  texts(tab, section, part).join(" ")
}

pub fn chords(tab: BrowserTab, section: Int) -> Text { drawn(tab, section, ".name") }

// The style sheet makes a chord as wide as its `--beats`.
pub fn beats_drawn(tab: BrowserTab, section: Int) -> List<Int> {
  List.filled_by(tab.count(css("#section-{section} button")), i => {
    style = tab.attribute(css("#section-{section} button:nth-child({i + 1})"), "style") else ""
    (style.cut_text("--beats:").1 else "").cut(';').0.trim().to_int() else panic("it has no beats")
  })
}

// A bridge, as in "*G:2 A7:2". A star marks a pivot.
pub fn bridge_drawn(tab: BrowserTab, section: Int = 1) -> Text {
  (beats, purposes) = (beats_drawn(tab, section), texts(tab, section, ".purpose"))
  var words = List<Text>()
  for i, name in texts(tab, section, ".name") {
    words.push("{if purposes[i] == "pivot" { "*" } else { "" }}{name}:{beats[i]}")
  }

  words.join(" ")
}

pub fn keys(tab: BrowserTab) -> Text { tab.texts(css(".plaque strong")).join(", ") }

// A test tab is served the page at any path, but a real host has it only at the top. So opening a
// link doesn't show that it's right, and all that comes before its "#" is checked here.
pub fn copied_address(tab: BrowserTab, host: Str = "page.test") -> Text {
  tab.click("Copy link")
  copied = tab.copied() else panic("nothing was copied")
  (page, after) = copied.cut('#')
  expect page == "https://{host}/"
  "/#{after else ""}"
}

pub fn chart(tab: BrowserTab) -> Text {
  tab.click("Copy chart")
  tab.copied() else panic("nothing was copied")
}

pub fn midi_file(tab: BrowserTab) -> List<u8> {
  tab.click("Download MIDI")
  tab.downloads().last()?.body else panic("nothing was downloaded")
}

// Opens the page with this JSON as its saved song.
pub fn open_stored(text: Str) -> BrowserTab {
  tab = open_blank_tab()
  tab.store(:local, "song", text)
  tab.visit("/")
  tab
}

// Each lift is smooth, and of four beats.
pub fn open_song(chorus: Str = "C G Am F", shifts: [Shift] = [2]) -> BrowserTab {
  floors = List.filled_by(shifts.size, i => Floor { id: i + 1, shift: shifts[i] })
  open_stored(json.encode(Song { chorus, floors }))
}

pub fn open_example(tab: BrowserTab, title: Str) {
  tab.click("Examples")
  tab.click(title)
}

// Replaces a field's text in one change, and leaves the focus there.
pub fn paste_over(tab: BrowserTab, field: Str, text: Str) {
  tab.press_in(field, "ctrl+a")
  tab.paste(field, text)
}

// Then moves the focus away, so that the change is a step of its own to undo.
pub fn type_afresh(tab: BrowserTab, text: Str, field: Str = "Chorus chords") {
  paste_over(tab, field, text)
  tab.focus("Tempo")
}

// A chorus that no other turn of a random session has, for up to 49 turns.
pub fn fresh_chorus(turn: Int) -> Text {
  "{Char("ABCDEFG"[turn / 7])}7 {Char("ABCDEFG"[turn % 7])}6"
}
