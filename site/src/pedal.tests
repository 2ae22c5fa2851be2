// A pedal bass, as it's used on the page.
import codec
import random
import test_tabs { BrowserTab, css, open_tab, wait }
import ./helpers {
  FakeSpeakers, bridge_drawn, chart, chords, copied_address, drawn, last_cue, lit, midi_file,
  open_song,
}
import ./midi { heard_in }
import ./musician { pitch_of }
import ./speakers { Speakers }

with test_tabs, Speakers = FakeSpeakers {}

const pedal = "Pedal bass"
const field = "Bridge chords"

fn open_pedaled(chorus: Str = "C G Am F") -> BrowserTab {
  tab = open_song(chorus: chorus)
  tab.click(pedal)
  tab
}

fn pitches(notes: Str) -> List<Int> { notes.words().list().map(note => Int(pitch_of(note))) }

// The bass's notes in some beats of the MIDI file.
fn bass_line(tab: BrowserTab, from: Int, beats: Int) -> List<Int> {
  heard_in(midi_file(tab), from, beats)
    .filter(note => note.instrument == :bass)
    .map(note => note.number % 12)
}

test "the pedal is on the tower, by the wheel, in the chart and in the MIDI file until it's off" {
  tab = open_song()
  (plain_chart, plain_file) = (chart(tab), midi_file(tab))
  expect not tab.is_checked(pedal) and bass_line(tab, 16, 4) == pitches("G E A")

  tab.click(pedal)
  expect bridge_drawn(tab) == "*G/A:2 Em7/A:1 A7:1" and tab.value(field) == ""
  expect tab.is_visible("G/A belongs to both keys.")
  expect tab.texts(css(".sounding")) == ["D", "G", "A", "B"]
  expect chart(tab).lines()[3].trim() == "G/A, pivot, 2 beats: V in C major, IV in D major"
  expect bass_line(tab, 16, 4) == pitches("A A A")
  file = midi_file(tab)
  for from in [0, 20] {
    expect heard_in(file, from, 16) == heard_in(plain_file, from, 16)
  }

  tab.click(pedal)
  expect chart(tab) == plain_chart and midi_file(tab) == plain_file
}

test "the style still sets the bass's rhythm" {
  tab = open_pedaled()
  tab.click("Theatrical")
  tab.type("Beats", "8")
  expect bridge_drawn(tab) == "*G/A:2 Gm7/A:2 B♭/A:2 C/A:2"
  expect bass_line(tab, 16, 8) == pitches("A A A A A A A A")

  tab.click("Abrupt")
  tab.type("Beats", "4")
  expect bridge_drawn(tab) == "*G/A:3 A7:1" and bass_line(tab, 16, 4) == pitches("A A")
  file = midi_file(tab)
  expect not heard_in(file, 16, 3).any(note => note.instrument.is_drum)
  expect heard_in(file, 19, 1).any(note => note.instrument == :kick)
}

test "the pedal follows the floor's key" {
  tab = open_pedaled()
  tab.type("To", "G major (+7)")
  expect chords(tab, 1) == "Em/D Am7/D D7" and bass_line(tab, 16, 4) == pitches("D D D")
  tab.type("To", "D♭ major (+1)")
  expect chords(tab, 1) == "Fm/A♭ E♭m7/A♭ A♭7" and drawn(tab, 1, ".mark") == "No pivot"
  expect tab.has_text(css(".verdict"), "No pivot exists.")

  tab.type("Chorus chords", "Am Dm E Am")
  tab.type("To", "E minor (+7)")
  expect bridge_drawn(tab) == "*C/B:2 Am7/B:1 B7:1"

  // This moves no written chord, but it does change the floor's key.
  tab.type(field, "C D")
  tab.type("It’s written in", "C major")
  expect chords(tab, 1) == "C/D D"
}

test "the pedal replaces my bass notes, but not in the field, and rests for N.C." {
  tab = open_pedaled()
  tab.type(field, "F G/B N.C. A7")
  expect chords(tab, 1) == "F/A G/A N.C. A7" and tab.value(field) == "F G/B N.C. A7"
  expect bass_line(tab, 16, 4) == pitches("A A A") and bass_line(tab, 18, 1).is_empty()
  tab.click(pedal)
  expect chords(tab, 1) == "F G/B N.C. A7"

  tab.click(pedal)
  tab.type("To", "G major (+7)")
  expect chords(tab, 1) == "B♭/D C/D N.C. D7" and tab.value(field) == "B♭ C/E N.C. D7"
}

test "a held pedal has one name, on the tower, by the wheel and in the chart" {
  (chorus, typed, shown) = each(
    ("F C Dm Bb", "", "B♭m/C♯ G♯m7/C♯ C♯7"),
    ("Bb F Gm Eb", "", "E♭m/F♯ C♯m7/F♯ F♯7"),
    ("Cm Fm G Cm", "", "G♯ F♯m7/G♯ G♯7"),
    ("C G Am F", "Fm E Ab7", "Fm/A♭ E/A♭ A♭7"),
  )
  tab = open_pedaled(chorus: chorus)
  tab.type("To", "1")
  tab.type(field, typed)
  named = shown.words().list()
  expect chords(tab, 1) == shown and tab.value(field) == typed
  expect chart(tab).lines()[3..6].map(line => line.trim().cut(',').0) == named
  expect tab.has_text(css("figcaption"), "{named[0]} belongs")
  for i, name in named {
    tab.click(css(".crate:nth-child({i + 1})"))
    expect tab.texts(css("figcaption strong"))[0].starts_with("{name} belongs")
  }
}

test "the sentence about the pivot has the pedal's name, but numerals, buttons and field don't" {
  tab = open_pedaled(chorus: "Cm Fm G Cm")
  tab.type("To", "1")
  expect tab.is_visible("The pivot belongs to both keys. G♯ is VI in C minor and V in C♯ minor.")
  expect drawn(tab, 1, ".pivot .numeral") == "V VI" and lit_buttons(tab) == ["A♭"]
  tab.click(start)
  expect tab.value(field) == "A♭ (2) F♯m7 (1) G♯7 (1)"
  tab.click(pedal)
  expect chords(tab, 1) == "A♭ F♯m7 G♯7"

  other = open_pedaled(chorus: "F C Dm Bb")
  other.type("To", "1")
  expect other.has_text(css(".verdict"), "The crane links them with B♭m/C♯, which has both.")
}

test "a chord that's pressed is heard over the pedal" {
  tab = open_pedaled()
  tab.click(css(".crate", showing: "Em7/A"))
  notes = last_cue().notes
  expect Set.of(notes.map(note => note.number % 12)) == Set.of(pitches("A E G B D"))
  expect notes.min_by(note => note.number).map(note => note.number % 12) == pitch_of("A")
  expect tab.is_visible("Em7/A belongs to both keys.")
}

test "each lift has its own switch, which is undone, saved and linked" {
  tab = open_song(shifts: [2, 7])
  tab.click(pedal)
  expect (chords(tab, 1), chords(tab, 3)) == ("G/A Em7/A A7", "Em Am7 D7")
  tab.press_in(pedal, "ctrl+z")
  expect not tab.is_checked(pedal) and chords(tab, 1) == "G Em7 A7" and tab.is_disabled("Undo")
  tab.click("Redo")
  expect tab.is_checked(pedal)

  friend = open_tab(copied_address(tab), browser: "friend")
  tab.reload()
  for later in [tab, friend] {
    expect later.is_checked(pedal) and chords(later, 1) == "G/A Em7/A A7"
    later.click("Rig the lift to G major")
    expect not later.is_checked(pedal) and chords(later, 3) == "Em Am7 D7"
  }
}

test "a link or a song from before there was a pedal opens with it off" {
  kept = `{"stet_version":2,"chorus":"C G Am F","floors":[`
    + `{"id":1,"shift":2,"lift":{"style":"smooth","beats":4}},`
    + `{"id":2,"shift":7,"lift":{"style":"smooth","beats":4}}],"tempo":120,"groove":"pop"}`
  tab = open_tab("/#song={codec.base64_url(kept)}")
  if each(false, true) {
    tab.store(:local, "song", kept)
    tab.visit("/")
    tab.reload()
  }

  expect (chords(tab, 1), chords(tab, 3)) == ("G Em7 A7", "Em Am7 D7")
  for key in ["D", "G"] {
    tab.click("Rig the lift to {key} major")
    expect not tab.is_checked(pedal)
  }

  // Once it's off again, the song is saved as it was then.
  tab.click(pedal)
  tab.click(pedal)
  expect tab.stored(:local, "song") == kept
}

test "the pedal can be switched as the band plays, which keeps its place" {
  tab = open_song()
  tab.set_frame_rate(10)
  tab.click("Play the ascent")
  tab.click(css(".crate.pivot"))
  for (shown, bass) in [("G/A", "A A A"), ("G", "G E A")] {
    tab.click(pedal)
    expect lit(tab) == shown and 16.0 <= last_cue().from_beat < 17.0
    played = last_cue().notes.filter(note => note.instrument == :bass and 64 <= note.start < 80)
    expect played.map(note => note.number % 12) == pitches(bass)
  }

  wait(2100ms)
  expect lit(tab) == "D"
}

const start = "Start from the crane’s"

fn lit_buttons(tab: BrowserTab) -> List<Text> { tab.texts(css(".verdict [aria-pressed=true]")) }

test "the buttons keep their plain names, and write no pedal into the field" {
  tab = open_pedaled()
  expect tab.texts(css(".verdict button")) == ["G", "Em"] and lit_buttons(tab) == ["G"]
  tab.click("Pivot on Em")
  expect chords(tab, 1) == "Em/A Em7/A A7" and lit_buttons(tab) == ["Em"]
  tab.click(start)
  expect (tab.value(field), chords(tab, 1)) == ("Em (2) Em7 (1) A7 (1)", "Em/A Em7/A A7")

  tab.type(field, "f, g, A7/C#")
  tab.click("Pivot on G")
  expect tab.value(field) == "f, g, A7/C#"
  tab.click("Pivot on Em")
  expect (tab.value(field), chords(tab, 1)) == ("F Em A7/C♯", "F/A Em/A A7")
  expect tab.count(css(".verdict .hint")) == 0
}

test "the page says when the pedal takes the pivot out of the old key" {
  tab = open_pedaled()
  tab.type("To", "E♭ major (+3)")
  (typed, purposes) = each(("", "link approach dominant"), ("Ab Csus2", "written written"))
  tab.type(field, typed)
  expect drawn(tab, 1, ".purpose") == purposes and drawn(tab, 1, ".mark") == "Pivot not used"
  expect tab.texts(css(".verdict p")) == [
    "Pivot not used. Csus2 belongs to both keys, but over the pedal it’s Csus2/B♭, which doesn’t. "
      + "The pedal rules out the pivots, since none of them belongs to both keys over B♭.",
    "These buttons go by the bridge with its pedal off.",
  ]
  expect lit_buttons(tab) == ["Csus2"] and chart(tab).contains("Smooth lift. Pivot not used")

  tab.click(pedal)
  expect drawn(tab, 1, ".pivot .name") == "Csus2" and drawn(tab, 1, ".mark") == ""
}

fn verdict(tab: BrowserTab) -> Text { tab.texts(css(".verdict p"))[0] }

const advice = "Pivot not used. None of your chords belongs to both keys. Press one that does, and it replaces your first."

test "the page doesn't tell me to press a pivot that the pedal rules out" {
  tab = open_pedaled()
  tab.type("To", "E♭ major (+3)")
  tab.type(field, "Ab Bb7")
  expect chords(tab, 1) == "A♭/B♭ B♭7"
  expect verdict(tab)
    == "Pivot not used. The pedal rules out the pivots, since none of them belongs to both keys over B♭."
  tab.click(pedal)
  expect verdict(tab) == advice

  tab.click(pedal)
  tab.type("To", "D major (+2)")
  tab.type(field, "Bb C")
  expect verdict(tab) == advice
  tab.click("Pivot on G")
  expect bridge_drawn(tab) == "*G/A:2 C/A:2"
}

test "a pedal can spoil my pivot and leave another on offer" {
  tab = open_song(chorus: "Am Dm E Am", shifts: [4])
  tab.click("Pivot on Asus2")
  tab.click(pedal)
  expect bridge_drawn(tab) == "Asus2/G♯:2 F♯m7/G♯:1 G♯7:1"
  expect verdict(tab)
    == "Pivot not used. Asus2 belongs to both keys, but over the pedal it’s Asus2/G♯, which doesn’t."
  tab.click("Pivot on E")
  expect bridge_drawn(tab) == "*E/G♯:2 F♯m7/G♯:1 G♯7:1"
  expect tab.is_visible("E/G♯, pivot, 2 beats: V in A minor, III in C♯ minor")
}

// The lift is the crane's, or has no pivot, or has one with the pedal off, or doesn't fit.
test "the page says that the pedal rules out the pivots just when no button gives one" {
  set_time_limit(120s)
  tab = open_song(chorus: each("C", "Am"), shifts: [each(0..12)])
  tab.click(pedal)
  offered = tab.texts(css(".verdict button"))
  for typed in ["", "N.C.", "N.C. {offered.last() else ""}", "N.C. (8)"] {
    tab.type(field, typed)
    said = verdict(tab)
    var can_pivot = false
    for name in offered {
      tab.type(field, typed)
      tab.click("Pivot on {name}")
      can_pivot = tab.count(css(".crate.pivot")) == 1
      if can_pivot { break }
    }

    expect said.contains("The pedal rules out the pivots") == not (can_pivot or offered.is_empty())
    if said.contains("Press") { expect can_pivot }
  }
}

test "a pivot button replaces the chord that it would with the pedal off" {
  tab = open_pedaled()
  tab.type(field, "G/F Em")
  expect bridge_drawn(tab) == "*G/A:2 Em/A:2" and lit_buttons(tab) == ["Em"]
  tab.click("Pivot on G")
  expect tab.value(field) == "G/F G"

  tab.type("To", "E♭ major (+3)")
  tab.type(field, "Ab Csus2")
  tab.click("Pivot on Fsus2")
  expect tab.value(field) == "A♭ Fsus2"
}

// The model is a second browser, which gets the same edits and never has a pedal.
test "whatever is done while the pedal is on, turning it off gives the song that I'd have had" {
  set_time_limit(120s)
  var dice = random.new(each<u64>(1, 2, 3))
  (tab, model) = (open_tab("/"), open_tab("/", browser: "model"))
  choruses: List<Text> = ["C G Am F", "Am Dm E Am", "Eb Bb"]
  bridges: List<Text> = ["", "G/F Em A7", "Ab Csus2", "N.C. Asus2 E/G#", "F (8) G", "H"]
  tab.click(pedal)
  for _ in 0..40 {
    (move, choice) = (dice.below(8), dice.below(18))
    for either in [tab, model] {
      offered = either.texts(css(".verdict button"))
      match move {
        0 => either.type("Chorus chords", choruses[choice % choruses.size])
        1 | 2 => either.type("To", "{choice - 5}")
        3 | 4 => {
          either.type(field, "")
          either.paste(field, bridges[choice % bridges.size])
        }
        5 => either.click(start)
        else => if not offered.is_empty() {
          either.click("Pivot on {offered[choice % offered.size]}")
        }
      }
    }

    expect (tab.value(field), lit_buttons(tab)) == (model.value(field), lit_buttons(model))
    tab.click(pedal)
    expect chart(tab) == chart(model)
    tab.click(pedal)
  }

  tab.click(pedal)
  expect tab.stored(:local, "song") == model.stored(:local, "song")
}
