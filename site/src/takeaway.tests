import codec
import test_tabs { css, open_tab }
import ./helpers { FakeSpeakers, chart, last_cue, midi_file, open_example, open_song }
import ./midi { signatures_in }
import ./patterns { Instrument }
import ./sketches { Rigging, Sketch, skyscraper }
import ./speakers { Speakers }

with test_tabs, Speakers = FakeSpeakers {}

test "the example in README.md gives the chart that it shows" {
  tab = open_tab("/")
  open_example(tab, "Just a ground floor")
  tab.type("Chorus chords", "C G Am F")
  tab.click(css(".piano-key", text: "D"))
  tab.click("Play the ascent")
  expect chart(tab) == """
    120 bpm. Beats are in parentheses.
    Chorus in C major: C (4) G (4) Am (4) F (4)
      Smooth lift
        G, pivot, 2 beats: V in C major, IV in D major
        Em7, approach, 1 beat: iii7 in C major, ii7 in D major
        A7, dominant, 1 beat: VI7 from outside C major, V7 in D major
    Chorus in D major: D (4) A (4) Bm (4) G (4)
    Big finish: D (4)
    """
}

test "the chart has every floor and bridge" {
  tab = open_tab("/")
  tab.type("Chorus chords", "C F | G")
  tab.click("Remove G major")
  tab.click("Copy chart")
  expect tab.is_visible("The chart is copied.")
  expect tab.copied() == """
    120 bpm. Beats are in parentheses.
    Chorus in C major: C (2) F (2) G (4)
      Smooth lift
        G, pivot, 2 beats: V in C major, IV in D major
        Em7, approach, 1 beat: iii7 in C major, ii7 in D major
        A7, dominant, 1 beat: VI7 from outside C major, V7 in D major
    Chorus in D major: D (2) G (2) A (4)
      Abrupt lift, where no pivot exists
        A7, stall, 3 beats: V7 in D major, ♭II7 from outside A♭ major
        E♭7, dominant, 1 beat: ♭II7 from outside D major, V7 in A♭ major
    Chorus in A♭ major: A♭ (2) D♭ (2) E♭ (4)
    Big finish: A♭ (4)
    """
}

test "the MIDI file has the song's tempo and notes" {
  tab = open_tab("/")
  tab.type("Tempo", "100")
  tab.type("Chorus chords", "D")
  tab.click("Download MIDI")
  [file] = tab.downloads() else panic("there should be one file")
  written = codec.hex(file.body)
  expect file.name == "key-change-crane.mid"
  expect written.starts_with(
    "4d546864000000060001000700604d54726b0000001300ff51030927c000ff580404021808"
  )

  // The bass is given its program, and begins on D, which is note 38.
  expect written.contains("00c02100902664")
}

test "the MIDI file has just what Play sends to the speakers" {
  tab = open_tab("/")
  tab.type("Groove", each("Stadium pop", "Power ballad", "Disco"))
  tab.type("Tempo", "76")
  tab.click("Play the ascent")
  tab.click("Download MIDI")
  [file] = tab.downloads() else panic("there should be one file")
  cue = last_cue()
  expect Set.of(cue.notes.map(note => note.instrument)).size == Instrument.all.size
  midi.expect_file_plays(file.body, cue.notes, cue.tempo)
}

test "the MIDI file has a time signature at its start, and round each bridge of two beats" {
  tab = open_tab("/")
  expect signatures_in(midi_file(tab)) == "4/4 at 0"
  open_example(tab, "Truck driver’s gear change")
  expect signatures_in(midi_file(tab))
    == "4/4 at 0, 2/4 at 8, 4/4 at 10, 2/4 at 18, 4/4 at 20, "
      + "2/4 at 28, 4/4 at 30, 2/4 at 38, 4/4 at 40"
}

test "a bridge of eight beats is in 4/4, and one of three or seven is a bar of its own" {
  tab = open_song(shifts: [2, 7])
  tab.type("Beats", "3")
  tab.click("Rig the lift to G major")
  tab.type("Beats", "8")
  expect signatures_in(midi_file(tab)) == "4/4 at 0, 3/4 at 16, 4/4 at 19"
  tab.type("Beats", "7")
  expect signatures_in(midi_file(tab)) == "4/4 at 0, 3/4 at 16, 4/4 at 19, 7/4 at 35, 4/4 at 42"
}

test "the largest song's MIDI file has a change of meter round each of its twelve bridges" {
  set_time_limit(120s)
  floors = skyscraper().floors.map(floor => Rigging { ..floor, beats: 7 })
  found = signatures_in(midi_file(Sketch { ..skyscraper(), floors }.open()))
  expect found.split(',').list().size == 25 and found.ends_with("7/4 at 461, 4/4 at 468")
}
