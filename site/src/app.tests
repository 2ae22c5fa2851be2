import test_tabs { BrowserTab, css, open_tab, wait }
import ./helpers { FakeSpeakers, bridge_drawn, chords, open_example, open_song }

with test_tabs, Speakers = FakeSpeakers {}

test "a crowded chorus fits a phone, with Play in reach" {
  tab = open_tab("/")
  tab.resize(360, 700)
  tab.type("Chorus chords", "F#m7b5 B7 Em Ebmaj7/G | Am7 D7sus4 | G")
  expect not tab.overflows_horizontally(css("html, .transport, .window"))
  expect tab.bounding_boxes(css(".window")).all(box => box.width > 40.0)
  expect tab.bounding_box("Play the ascent").y < 660.0
}

// Each of these parts of the first bridge lies inside it, and clear of the others.
fn expect_clear(tab: BrowserTab, parts: Str) {
  span = tab.bounding_box(css("#section-1"))
  boxes = tab.bounding_boxes(css("#section-1 :is({parts})"))
  for i, box in boxes {
    expect span.y <= box.y and box.y + box.height <= span.y + span.height
    expect span.x <= box.x and box.x + box.width <= span.x + span.width
    expect not boxes[..i].any(other => other.overlaps(box))
  }
}

test "eight written chords and their roles can be read on a phone" {
  tab = open_song()
  tab.set_reduced_motion(true)
  tab.resize(390, 800)
  tab.type("Beats", "8")
  tab.paste("Bridge chords", "Cmaj7/G F#m7b5 Bbmaj9 G7sus4 Ebdim7 Em9/B A7sus4 A9/C#")
  expect bridge_drawn(tab)
    == "Cmaj7/G:1 F♯m7♭5:1 B♭maj9:1 G7sus4:1 D♯dim7:1 Em9/B:1 *A7sus4:1 A9/C♯:1"
  expect_clear(tab, ".name, .numeral, .purpose")
  expect not tab.overflows_horizontally(css("html, .crate, .load, .numeral, textarea"))

  // The lettering shrinks with its crate. At this width, the longest numeral is over 11 pixels
  // high.
  expect tab.bounding_boxes(css(".crate")).all(box => box.width > 64.0)
  expect tab.bounding_boxes(css(".crate .name")).all(box => box.height > 15.0)
}

test "eight written chords can be read on a phone over a pedal too" {
  tab = open_song()
  tab.set_reduced_motion(true)
  tab.resize(390, 800)
  tab.type("Beats", "8")
  tab.click("Pedal bass")
  tab.paste("Bridge chords", "Cmaj7/G F#m7b5 Bbmaj9 G7sus4 Ebdim7 Em9/B A7sus4 A9/C#")
  expect chords(tab, 1) == "Cmaj7/A F♯m7♭5/A B♭maj9/A G7sus4/A D♯dim7/A Em9/A A7sus4 A9"
  expect_clear(tab, ".name, .numeral, .purpose")
  expect not tab.overflows_horizontally(css("html, .crate, .load, .numeral, .pedal"))
  expect tab.bounding_boxes(css(".crate .name")).all(box => box.height > 15.0)
}

fn smallest_name(tab: BrowserTab) -> F64 {
  tab.bounding_boxes(css(".crate .name")).map(box => box.height).min()
    else panic("it has no chords")
}

test "on a phone, a pedal gives the crane's bridge no smaller lettering than it had" {
  (shift, shown) = each((1, "Fm/A♭ E♭m7/A♭ A♭7sus4 A♭7"), (3, "Csus2/B♭ Fm7/B♭ B♭7sus4 B♭7"))
  tab = open_song(shifts: [shift])
  tab.set_reduced_motion(true)
  tab.resize(390, 800)
  tab.type("Beats", "8")
  before = smallest_name(tab)
  tab.click("Pedal bass")
  expect chords(tab, 1) == shown and smallest_name(tab) >= before
  expect_clear(tab, ".name, .numeral, .purpose")
}

test "a few long names get as much room on a phone as eight do" {
  tab = open_song()
  tab.set_reduced_motion(true)
  tab.resize(390, 800)
  tab.type("Beats", "8")
  tab.paste("Bridge chords", each("F#m7b5/C# G (7)", "C7sus4/Bb Ebmaj9/Bb G (5) A7"))
  expect tab.bounding_boxes(css(".crate")).all(box => box.width > 64.0)
  expect_clear(tab, ".name, .numeral, .purpose")
}

test "a lift's marks stay clear of its keys and its floors" {
  (shift, typed, count) = each((2, "Bb", 1), (6, "G (5)", 2))
  tab = open_song(shifts: [shift])
  tab.set_reduced_motion(true)
  tab.resize(390, 800)
  tab.paste("Bridge chords", typed)
  expect tab.count(css(".mark")) == count
  expect_clear(tab, ".legend > *, .crate")
}

test "a tall tower scrolls to keep the band in view" {
  set_time_limit(120s)
  tab = open_tab("/")
  tab.set_reduced_motion(true)
  tab.set_frame_rate(1)
  open_example(tab, "All twelve keys")
  tab.click("Play the ascent")
  wait(46s)
  expect 100.0 < tab.bounding_box(css(".lit")).y < 750.0
  expect tab.bounding_box(css("#section-0")).y > 800.0
}

test "the page survives random use" {
  set_time_limit(120s)
  tab = open_tab("/")
  tab.set_frame_rate(2)
  tab.click("Play the ascent")
  tab.run_random_steps(80)
}
