import test_tabs { BrowserTab, css, open_tab, wait }
import ./helpers { FakeSpeakers }
import ./speakers { Speakers }

with test_tabs, Speakers = FakeSpeakers {}

// How many pixels the band's platform is above the bottom of one of the tower's sections.
fn above(tab: BrowserTab, section: Int) -> F64 {
  band = tab.bounding_box(css(".hoist"))
  floor = tab.bounding_box(css("#section-{section}"))
  (floor.y + floor.height - band.y - band.height).round()
}

test "the sign counts the key changes, and times the ascent" {
  tab = open_tab("/")
  expect tab.is_visible("3 key changes in 0:42")
  tab.click("Stack A♭ major")
  tab.type("Tempo", "96")
  expect tab.is_visible("3 key changes in 1:05")
}

test "a smooth lift carries the band steadily to the next floor, where there's confetti" {
  tab = open_tab("/")
  tab.set_frame_rate(10)
  tab.click("Play the ascent")
  wait(7s)
  expect above(tab, 0) == 0.0
  wait(2s)
  expect above(tab, 0) > 50.0 and above(tab, 2) < -50.0 and tab.count(css(".confetti")) == 0
  wait(1500ms)
  expect above(tab, 2) == 0.0 and tab.count(css(".confetti")) > 0
}

test "the band is lifted past a bridge of several rows, and lands on its floor" {
  tab = open_tab("/")
  tab.set_frame_rate(10)
  tab.type("Beats", "8")
  tab.paste("Bridge chords", "C D E F G A B N.C.")
  tab.click("Play the ascent")
  tab.click("N.C., 1 beat")
  wait(400ms)
  expect -10.0 < above(tab, 2) <= 0.0
  wait(600ms)
  expect above(tab, 2) == 0.0
}

test "an abrupt lift doesn't move until its last beat" {
  tab = open_tab("/")
  tab.click("Play the ascent")
  tab.click(css(".crate", showing: "stall"))
  wait(1400ms)
  expect above(tab, 4) == 0.0
  wait(500ms)
  expect above(tab, 6) == 0.0
}
