import test_tabs { css, open_tab, wait }
import ./helpers { FakeSpeakers }

with test_tabs, Speakers = FakeSpeakers {}

test "a crowded chorus fits a phone, with Play in reach" {
  tab = open_tab("/")
  tab.resize(360, 700)
  tab.type("Chorus chords", "F#m7b5 B7 Em Ebmaj7/G | Am7 D7sus4 | G")
  expect not tab.overflows_horizontally(css("html, .transport, .window"))
  expect tab.bounding_boxes(css(".window")).all(box => box.width > 40.0)
  expect tab.bounding_box("Play the ascent").y < 660.0
}

test "a tall tower scrolls to keep the band in view" {
  set_time_limit(120s)
  tab = open_tab("/")
  tab.set_reduced_motion(true)
  tab.set_frame_rate(1)
  tab.click("Examples")
  tab.click("All twelve keys")
  tab.click("Play the ascent")
  wait(46s)
  expect 100.0 < tab.bounding_box(css(".lit")).y < 750.0
  expect tab.bounding_box(css("#section-0")).y > 800.0
}

test "the page survives random use" {
  set_time_limit(120s)
  tab = open_tab("/")
  tab.set_frame_rate(2)
  tab.click("Play the ascent")
  tab.run_random_steps(80)
}
