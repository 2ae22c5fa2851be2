// Reads the page back, for the page tests.
import test_tabs { BrowserTab, css }
import ./speakers { Speakers }
import ./synth { Cue }

// These have no clock, so the page goes by the test's.
pub data FakeSpeakers {}

pub FakeSpeakers is Speakers {
  fn play(self, _cue: Cue) -> Speakers.play { :playing }
  fn hush(self) {}
  fn clock(self) -> F64? { none }
}

pub fn last_cue() -> Cue {
  Speakers.play.calls.last()?.args.cue else panic("nothing was played")
}

pub fn lit(tab: BrowserTab) -> Text { tab.texts(css(".lit .name")).join(" ") }

// The texts of some part of the tower. Its sections count from 1, which is the ground floor, so the
// bridges are the even ones.
pub fn drawn(tab: BrowserTab, section: Int, part: Str) -> Text {
  tab.texts(css(".tower > li:nth-child({section}) {part}")).join(" ")
}

pub fn chords(tab: BrowserTab, section: Int) -> Text { drawn(tab, section, ".name") }

pub fn keys(tab: BrowserTab) -> Text { tab.texts(css(".plaque strong")).join(", ") }

// A test tab is served the page at any path, but a real host has it only at the top. So opening a
// link doesn't show that it's right, and all that comes before its "#" is checked here.
pub fn copied_address(tab: BrowserTab, host: Str = "page.test") -> Text {
  tab.click("Copy link")
  copied = tab.copied() else panic("nothing was copied")
  (page, after) = copied.cut('#')
  expect page == "https://{host}/"
  "/#{after else ""}"
}

// The titles under "Your songs".
pub fn listed(tab: BrowserTab) -> List<Text> {
  if tab.is_disabled("Your songs") { return [] }
  tab.click("Your songs")
  titles = tab.texts(css("[role=menuitem] .title"))
  tab.press("escape")
  titles
}

// Replaces the chorus in one change, which is one step to undo.
pub fn type_afresh(tab: BrowserTab, chorus: Str) {
  tab.press_in("Chorus chords", "ctrl+a")
  tab.paste("Chorus chords", chorus)
  tab.focus("Tempo")
}
