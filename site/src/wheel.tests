import test_tabs { BrowserTab, css, open_tab, wait }
import ./helpers { FakeSpeakers, drawn, open_song }
import ./musician { pitch_of, scale_of }
import ./sketches { Rigging, notes_named, two_storeys }
import ./speakers { Speakers }

with test_tabs, Speakers = FakeSpeakers {}

fn shown(tab: BrowserTab) -> Text { tab.texts(css(".sounding, figcaption strong")).join(" ") }

test "the wheel shows each key's notes, and the pivot among them" {
  tab = open_tab("/")
  expect tab.texts(css(".note.old")).join(" ") == "C D E F G A B"
  expect tab.texts(css(".note.new")).join(" ") == "C♯ D E F♯ G A B"
  expect shown(tab) == "D G B G belongs to both keys."

  // G, D and B are at one, two and five o'clock. C major runs from eleven to five, and D major
  // from one to seven.
  expect tab.attribute(css("figure polygon"), "points") == "36.0 -62.4 62.4 -36.0 36.0 62.4"
  expect tab.attribute(css(".arc.old"), "d") == "M -56.0 -73.0 A 92 92 0 1 1 35.2 85.0"
  expect tab.attribute(css(".arc.new"), "d") == "M 38.3 -92.4 A 100 100 0 1 1 -60.9 79.3"
  tab.type("It’s written in", "A minor")
  expect tab.attribute(css(".arc.old"), "d") == "M -56.0 -73.0 A 92 92 0 1 1 35.2 85.0"
}

test "it shows the chord that's pressed, until the song changes" {
  tab = open_tab("/")
  tab.click(css(".crate", showing: "A7"))
  expect shown(tab) == "C♯ E G A A7 belongs only to D major."
  tab.click(css(".crate", showing: "Cm7"))
  expect shown(tab) == "C E♭ G B♭ Cm7 belongs to neither key."
  tab.type("Beats", "2")
  expect shown(tab) == "E G B Em belongs to both keys."
}

test "it shows a chord from either of the lift's floors, but not the big finish" {
  tab = open_song()
  tab.click("Pedal bass")
  for (section, name, caption) in [
    (2, "Bm", "Bm belongs only to D major."),
    (3, "D", "G/A belongs to both keys."),
    (0, "Am", "Am belongs only to C major."),
  ] {
    tab.click(css("#section-{section} .window", text: name))
    expect tab.texts(css("figcaption strong")) == [caption]
  }
}

test "it shows the chord that the band is playing" {
  tab = open_tab("/")
  tab.set_frame_rate(4)
  tab.click("Rig the lift to G major")
  tab.click("Play the ascent")
  wait(7s)
  expect shown(tab) == "C F A F belongs only to C major."
}

fn pitches(tab: BrowserTab, part: Str) -> List<Pitch> {
  tab.texts(css(".note.{part}")).map(note => pitch_of(note))
}

// A key has the notes of its signature, and all of those of a chord that belongs to it.
fn notes_marked(key: Str, chord: Str) -> List<Pitch> {
  notes = notes_named(chord) else return scale_of(key).sorted()
  extra = notes.tones.filter(tone => notes.are_in(key) and not scale_of(key).has(tone))
  (scale_of(key) + extra).sorted()
}

test "any lift's wheel has the notes of its keys, and of each chord" (home: Key, rigging: Rigging) {
  tab = two_storeys(home, rigging).open()
  (below, above) = (drawn(tab, 0, ".plaque strong"), drawn(tab, 2, ".plaque strong"))
  for i, name in tab.texts(css(".crate .name")) {
    tab.click(css(".crate:nth-child({i + 1})"))
    expect tab.texts(css("figcaption strong"))[0].starts_with("{name} ")
    sounded = notes_named(name).map(notes => notes.tones + [notes.bass]) else []
    expect pitches(tab, "sounding")
      == List.filled_by(12, pitch => Pitch(pitch)).filter(pitch => sounded.has(pitch))
    expect pitches(tab, "old") == notes_marked(below, name)
    expect pitches(tab, "new") == notes_marked(above, name)
  }
}

test "E7 belongs to A minor" {
  tab = open_tab("/")
  tab.type("Chorus chords", "Am F Dm E7")
  tab.click(css("#section-0 .window", showing: "E7"))
  expect shown(tab) == "D E G♯ B E7 belongs only to A minor."

  // G♯ is at eight o'clock.
  expect tab.attribute(css(".arc.old"), "d")
    == "M -56.0 -73.0 A 92 92 0 1 1 35.2 85.0 M -73.0 56.0 A 92 92 0 0 1 -85.0 35.2"
}
