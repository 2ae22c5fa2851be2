import codec
import random
import test_tabs { BrowserTab, css, open_tab, wait }
import ./helpers {
  FakeSpeakers, bridge_drawn, chart, chords, copied_address, drawn, keys, last_cue, lit, midi_file,
  open_song, paste_over, type_afresh,
}
import ./musician { Notes, scale_of }
import ./sketches { notes_named }
import ./speakers { Speakers }
import ./versions { Versions }

with test_tabs, Speakers = FakeSpeakers {}

const field = "Bridge chords"

fn help(tab: BrowserTab) -> Text { tab.texts(css("#bridge-help.mistake")).join("") }

fn marks(tab: BrowserTab) -> Text { drawn(tab, 1, ".mark") }

test "the first of my chords that belongs to both keys is the pivot, and the others are written" {
  tab = open_song()
  tab.type(field, "F G/B Em7 A7")
  expect bridge_drawn(tab) == "F:1 *G/B:1 Em7:1 A7:1" and marks(tab) == "" and help(tab) == ""
  expect drawn(tab, 1, ".purpose") == "written pivot written written"
  expect drawn(tab, 1, ".numeral.old") == "IV V iii7 (VI7)"
  expect drawn(tab, 1, ".numeral.new") == "(♭III) IV ii7 V7"
  expect tab.is_visible("The pivot belongs to both keys. G/B is V in C major and IV in D major.")
  expect tab.is_visible("G/B belongs to both keys.")
  expect chart(tab).lines()[3..5].map(line => line.trim()) == [
    "F, written, 1 beat: IV in C major, ♭III from outside D major",
    "G/B, pivot, 1 beat: V in C major, IV in D major",
  ]
}

test "a pivot that isn't used is told apart from one that doesn't exist" {
  tab = open_song()
  tab.type(field, "Bb C")
  expect bridge_drawn(tab) == "B♭:2 C:2" and marks(tab) == "Pivot not used"
  expect tab.has_text(css(".verdict"), "Pivot not used") and chart(tab).contains("Pivot not used")
  expect not tab.has_text(css("body"), "No pivot")
  expect tab.texts(css(".verdict button")) == ["G", "Em"]

  tab.click("Pivot on G")
  expect bridge_drawn(tab) == "*G:2 C:2" and marks(tab) == ""
  tab.click("Undo")
  tab.type("To", "F♯ major (+6)")
  expect bridge_drawn(tab) == "D:2 E:2"
  expect marks(tab) == "No pivot" and not tab.has_text(css("body"), "Pivot not used")
  expect tab.texts(css(".verdict")) == [
    "No pivot exists. C major and F♯ major share only the notes F and B, and a chord needs three.",
  ]
}

test "chords that don't fit give way to the crane's, and are kept until they do" {
  tab = open_song()
  tab.type("Beats", "5")
  (cranes_chart, cranes_file) = (chart(tab), midi_file(tab))
  tab.type("Beats", "8")
  tab.type(field, "F (3) G Em7 A7")
  expect bridge_drawn(tab) == "F:3 *G:2 Em7:2 A7:1" and midi_file(tab) != cranes_file
  tab.type("Beats", "6")
  expect bridge_drawn(tab) == "F:3 *G:1 Em7:1 A7:1"
  tab.type("Beats", "5")
  expect bridge_drawn(tab) == "*G:2 Em7:2 A7:1" and marks(tab) == "Doesn’t fit"
  expect help(tab).starts_with("Your chords need at least 6 beats, and the lift has 5.")
  expect chart(tab) == cranes_chart and midi_file(tab) == cranes_file

  friend = open_tab(copied_address(tab), browser: "friend")
  tab.reload()
  for later in [tab, friend] {
    expect later.value(field) == "F (3) G Em7 A7" and marks(later) == "Doesn’t fit"
    later.type("Beats", "8")
    expect bridge_drawn(later) == "F:3 *G:2 Em7:2 A7:1" and marks(later) == ""
  }

  tab.type(field, "G (2) A7 (2)")
  expect marks(tab) == "Doesn’t fit"
  expect help(tab).starts_with("Your counts add up to 4 beats, and the lift has 8.")
}

test "a mistake is explained, even after a reload, and stays out of the bridge and the link" {
  tab = open_song()
  tab.type(field, "G A7 H7")
  tab.reload()
  expect tab.value(field) == "G A7 H7" and help(tab).starts_with("The band doesn’t know “H7”.")
  expect bridge_drawn(tab) == "*G:2 A7:2" and tab.attribute(field, "aria-invalid") == "true"
  friend = open_tab(copied_address(tab), browser: "friend")
  expect (friend.value(field), help(friend), bridge_drawn(friend)) == ("G A7 ", "", "*G:2 A7:2")
}

test "any mistake leaves the last bridge that made sense, whoever wrote that" {
  tab = open_song()
  (before, kept) = each(("", "*G:2 Em7:1 A7:1"), ("Em A7", "*Em:2 A7:2"))
  tab.type(field, before)
  for text in ["A– D7", "G(2) A7", "G (0) A7", "(2) G", "G | A7", "C D E F G A B C D"] {
    paste_over(tab, field, text)
    expect tab.value(field) == text and bridge_drawn(tab) == kept
    expect help(tab).ends_with("The lift keeps the last bridge that made sense.")
  }
}

test "a dash separates N.C. and a count from the next chord, but a chorus has no N.C." {
  tab = open_song()
  (typed, shown) = each(
    ("G-n.c.—A7 (2)", "*G:1 N.C.:1 A7:2"),
    ("N.C.-G", "N.C.:2 *G:2"),
    ("G (2)-A7", "*G:2 A7:2"),
  )
  tab.paste(field, typed)
  expect (bridge_drawn(tab), help(tab)) == (shown, "")
  type_afresh(tab, "C-N.C.")
  expect tab.texts(css("#chorus-help.mistake"))[0].starts_with("The band doesn’t know “C-N.C.”.")
}

test "a field of only spaces is blank" {
  tab = open_song()
  tab.type(field, " \u{a0}")
  expect tab.is_disabled("Undo") and help(tab) == ""
  tab.type(field, " F A7")
  expect bridge_drawn(tab) == "F:2 A7:2"
  tab.type(field, " ")
  expect bridge_drawn(tab) == "*G:2 Em7:1 A7:1" and help(tab) == ""
}

test "each lift has its own field, and a spell of typing in one is a step to undo" {
  tab = open_tab("/")
  tab.type(field, "F A7")
  tab.click("Rig the lift to G major")
  expect tab.value(field) == ""
  tab.type(field, "Bm D7")
  tab.focus("Tempo")
  tab.type(field, "Bm H7")
  tab.click("Undo")
  expect (tab.value(field), bridge_drawn(tab, section: 3)) == ("Bm D7", "*Bm:4 D7:4")
  tab.click("Undo")
  expect tab.value(field) == "" and bridge_drawn(tab) == "F:2 A7:2"
  tab.click("Undo")
  expect bridge_drawn(tab) == "*G:2 Em7:1 A7:1" and tab.is_disabled("Undo")
}

test "N.C. has no roles, no notes and nothing on the wheel" {
  tab = open_song()
  tab.click("Abrupt")
  tab.type(field, "G (1) N.C. (1) A7")
  expect bridge_drawn(tab) == "*G:1 N.C.:1 A7:2" and drawn(tab, 1, ".numeral.old") == "V (VI7)"
  expect chart(tab).lines()[4].trim() == "N.C., 1 beat"
  tab.click(css(".crate", showing: "A7"))
  expect Set.of(last_cue().notes.map(note => note.number % 12)) == Set.of([9, 1, 4, 7])
  expect tab.texts(css(".sounding")) == ["C♯", "E", "G", "A"]
  tab.click("N.C., 1 beat")
  expect last_cue().notes.is_empty() and tab.count(css(".sounding")) == 0
  expect tab.is_visible("N.C. is no chord, so only the drums play.")
  tab.type(field, "N.C.")
  expect bridge_drawn(tab) == "N.C.:4" and marks(tab) == "Pivot not used"
}

test "my chords can be jumped to and edited as the band plays, and a mistake doesn't stop it" {
  tab = open_song()
  tab.set_frame_rate(10)
  tab.type(field, "F G N.C. A7")
  tab.click("Play the ascent")
  tab.click("N.C., 1 beat")
  expect lit(tab) == "N.C." and last_cue().from_beat == 18.0
  paste_over(tab, field, "Bb")
  expect lit(tab) == "B♭" and 18.0 <= last_cue().from_beat < 18.5
  expect last_cue().notes.any(note => note.start == 64 and note.number % 12 == 10)

  cues = Speakers.play.calls.size
  tab.paste(field, " H")
  wait(1200ms)
  expect lit(tab) == "D" and Speakers.play.calls.size == cues
}

const start = "Start from the crane’s"

test "I can start from the crane's chords, change their pivot, and go back to the crane's" {
  tab = open_song()
  cranes_file = midi_file(tab)
  tab.click(start)
  expect tab.value(field) == "G (2) Em7 (1) A7 (1)" and midi_file(tab) == cranes_file
  expect drawn(tab, 1, ".purpose") == "pivot written written"
  tab.click("Pivot on Em")
  expect tab.value(field) == "Em (2) Em7 (1) A7 (1)"
  expect tab.texts(css(".verdict [aria-pressed=true]")) == ["Em"]
  tab.type(field, "")
  expect bridge_drawn(tab) == "*G:2 Em7:1 A7:1"
  expect drawn(tab, 1, ".purpose") == "pivot approach dominant"
}

test "starting from the crane's has its pick, and replaces whatever was typed in one step" {
  tab = open_song()
  tab.click("Pivot on Em")
  tab.click("Abrupt")
  typed = each("F A7", "F (8) A7", "F H7")
  tab.type(field, typed)
  tab.click(start)
  expect tab.value(field) == "Em (3) A7 (1)" and help(tab) == ""
  tab.click("Undo")
  expect tab.value(field) == typed
}

test "a pivot button replaces my pivot, or else my first chord" {
  tab = open_song()
  (typed, pivot, shown, expected) = each(
    ("F G/B Em7 A7", "Em", "F Em Em7 A7", "F:1 *Em:1 Em7:1 A7:1"),
    ("F G/B Em7 A7", "G", "F G Em7 A7", "F:1 *G:1 Em7:1 A7:1"),
    ("Bb C", "G", "G C", "*G:2 C:2"),
    ("N.C. (3) A7", "Em", "Em (3) A7", "*Em:3 A7:1"),
    ("G A7 H7", "Em", "Em A7", "*Em:2 A7:2"),
  )
  tab.type(field, typed)
  tab.click("Pivot on {pivot}")
  expect (tab.value(field), bridge_drawn(tab)) == (shown, expected)
  tab.click("Undo")
  expect tab.value(field) == typed
}

test "pressing the pivot that I already have changes nothing" {
  tab = open_song()
  tab.type(field, "f, g")
  tab.click("Pivot on G")
  expect tab.value(field) == "f, g"
}

test "while my chords don't fit, a pivot button picks the crane's pivot" {
  tab = open_song()
  tab.type(field, "G (5)")
  tab.click("Pivot on Em")
  expect (tab.value(field), bridge_drawn(tab)) == ("G (5)", "*Em:2 Em7:1 A7:1")
}

test "my chords move with To, with the chorus and with the key that it's written in" {
  tab = open_song()
  tab.type(field, "F G/B Em7 A7")
  tab.type("To", "G major (+7)")
  expect (tab.value(field), bridge_drawn(tab)) == ("B♭ C/E Am7 D7", "B♭:1 *C/E:1 Am7:1 D7:1")
  tab.type("Chorus chords", "D A Bm G")
  expect (tab.value(field), bridge_drawn(tab)) == ("C D/F♯ Bm7 E7", "C:1 *D/F♯:1 Bm7:1 E7:1")
  expect drawn(tab, 1, ".numeral.old") == "(♭VII) I vi7 (II7)"

  tab.type("It’s written in", "G major")
  expect keys(tab) == "G major, D major" and drawn(tab, 1, ".numeral.old") == "(♭VII) I vi7 (II7)"
  expect (tab.value(field), bridge_drawn(tab)) == ("F G/B Em7 A7", "F:1 *G/B:1 Em7:1 A7:1")

  // A key that's stated holds the floors where they are, whatever the chorus.
  tab.type("Chorus chords", "E B")
  expect tab.value(field) == "F G/B Em7 A7"
  for _ in 0..3 { tab.click("Undo") }
  expect (tab.value("Chorus chords"), tab.value(field)) == ("C G Am F", "B♭ C/E Am7 D7")
}

test "correcting a guess that moved my chords brings them back" {
  tab = open_song()
  tab.type(field, "G A7")
  type_afresh(tab, "C G Am D")
  expect (keys(tab), bridge_drawn(tab)) == ("G major, A major", "*D:2 E7:2")
  tab.type("It’s written in", "C major")
  expect (tab.value(field), bridge_drawn(tab)) == ("G A7", "*G:2 A7:2")
  tab.click("Undo")
  expect (tab.value("It’s written in"), bridge_drawn(tab)) == ("", "*D:2 E7:2")
  tab.click("Redo")
  expect bridge_drawn(tab) == "*G:2 A7:2"

  type_afresh(tab, "C G Am F")
  expect bridge_drawn(tab) == "*G:2 A7:2"
  friend = open_tab(copied_address(tab), browser: "friend")
  tab.reload()
  for later in [tab, friend] {
    expect (later.value(field), bridge_drawn(later)) == ("G A7", "*G:2 A7:2")
  }
}

test "stating a key moves my chords only if it changes the signature" {
  tab = open_song()
  tab.type(field, "G A7")
  tab.type("It’s written in", "A minor")
  expect (tab.value(field), chords(tab, 1)) == ("G A7", "G A7")
  tab.type("It’s written in", "C major")
  type_afresh(tab, "E B C#m A")
  expect (tab.value(field), chords(tab, 1)) == ("G A7", "G A7")
  for key in ["E major", "E major (a guess)"] {
    tab.type("It’s written in", key)
    expect (tab.value(field), bridge_drawn(tab)) == ("B C♯7", "*B:2 C♯7:2")
  }
}

test "a song or a link from when a stated key moved nothing opens with the chords that it had" {
  stated = each("", `"stated_key":{"tonic":0,"mode":"major"},`)
  kept = `{"stet_version":2,"chorus":"C G Am D",`
    + stated
    + `"floors":[{"id":1,"shift":2,"lift":{"written":{"text":"G A7","moved":7}}}]}`
  linked = open_tab("/#song={codec.base64_url(kept)}")
  linked.store(:local, "song", kept)
  for tab in [linked, open_tab("/")] {
    expect (tab.value(field), chords(tab, 1)) == ("D E7", "D E7")
  }
}

test "a change that keeps the key signature moves nothing" {
  tab = open_song(chorus: "C G D G")
  tab.type(field, "d, e7")
  expect keys(tab) == "G major, A major"
  tab.type("Chorus chords", "C G D Em")
  expect keys(tab) == "E minor, F♯ minor"
  expect (tab.value(field), bridge_drawn(tab)) == ("d, e7", "*D:2 E7:2")
}

test "chords that don't fit move too, and so do those behind a mistake, which stays as typed" {
  tab = open_song()
  tab.type(field, "G (4) N.C. A7")
  tab.type("To", "G major (+7)")
  expect tab.value(field) == "C (4) N.C. D7"
  tab.paste(field, " H7")
  tab.type("To", "F major (+5)")
  tab.type("Beats", "6")
  expect (tab.value(field), bridge_drawn(tab)) == ("C (4) N.C. D7 H7", "B♭:4 N.C.:1 C7:1")
  friend = open_tab(copied_address(tab), browser: "friend")
  expect friend.value(field) == "B♭ (4) N.C. C7"
}

test "mending a mistake gives my chords as they're typed, though the floor has moved since" {
  tab = open_song()
  tab.type(field, "G A7 H")
  tab.type("To", "G major (+7)")
  expect (tab.value(field), bridge_drawn(tab)) == ("G A7 H", "*C:2 D7:2")
  tab.press_in(field, "backspace")
  expect (tab.value(field), bridge_drawn(tab)) == ("G A7 ", "*G:2 A7:2")
}

test "a loop that's retyped in another key and gets the same guess leaves my chords alone" {
  tab = open_song()
  type_afresh(tab, "C Bb F C")
  tab.type(field, "G A7")
  type_afresh(tab, "G F C G")
  expect (keys(tab), chords(tab, 2), chords(tab, 1)) == ("C major, D major", "A G D A", "G A7")
}

test "removing, moving or rekeying the floor below changes my labels, and not my chords" {
  tab = open_song(shifts: [2, 7])
  tab.click("Rig the lift to G major")
  tab.type(field, "Bm7 Am7 D7")
  expect bridge_drawn(tab, section: 3) == "*Bm7:2 Am7:1 D7:1"
  tab.click("Remove D major")
  expect bridge_drawn(tab) == "Bm7:2 *Am7:1 D7:1"

  tab.click("Undo")
  tab.click("Rig the lift to D major")
  tab.type("To", "C major (+0)")
  expect bridge_drawn(tab, section: 3) == "Bm7:2 *Am7:1 D7:1"

  tab.press_in("Move G major", "space")
  tab.press("down")
  tab.press("space")
  expect keys(tab) == "C major, G major, C major" and bridge_drawn(tab) == "Bm7:2 *Am7:1 D7:1"
}

// How far one key's notes have to be raised to be another's.
fn signature_rise(from: Str, to: Str) -> Int {
  wanted = scale_of(to).sorted()
  List
      .filled_by(12, rise => Int(rise))
      .first_where(rise => scale_of(from).map(pitch => (pitch + rise) % 12).sorted() == wanted)
    else panic("every signature is another one, raised")
}

fn notes_in(names: Str) -> List<Notes?> { names.words().list().map(name => notes_named(name)) }

// The model keeps every version of the upper lift's notes, and reads its key off the tower.
test "my chords move just as their floor's signature does, through random edits, undos and reloads" {
  set_time_limit(120s)
  var dice = random.new(each<u64>(1, 2, 3))
  tab = open_song(shifts: [2, 7])
  tab.click(css("#section-3 .crate:first-child"))
  tab.paste(field, "F♯m7/E N.C. B♭")
  tab.reload()
  var versions = Versions<List<Notes?>>(notes_in("F♯m7/E N.C. B♭"))
  choruses: List<Text> = ["C G D G", "C G D Em", "Cm Fm G7", "Eb Bb", "F#m D A E", "D H7"]
  keys_stated: List<Text> = ["", "C major", "E minor", "A♭ major"]
  bridges: List<Text> = ["G/B A7", "N.C. E♭dim7 C9/G", "D♭"]
  for _ in 0..40 {
    tab.click(css("#section-3 .crate:first-child"))
    (was_in, saved) = (drawn(tab, 4, ".plaque strong"), tab.stored(:local, "song"))
    var next = versions.shown()
    move = dice.below(9)
    match move {
      0 | 1 => tab.type("Chorus chords", choruses[dice.below(choruses.size)])
      2 | 3 => tab.type("To", "{dice.below(18) - 5}")
      4 => tab.type("It’s written in", keys_stated[dice.below(keys_stated.size)])
      5 => {
        tab.click(css("#section-1 .crate:first-child"))
        tab.type("To", "{dice.below(18) - 5}")
      }
      6 => {
        typed = bridges[dice.below(bridges.size)]
        tab.type(field, typed)
        next = notes_in(typed)
      }
      7 => versions.undo(tab)
      else => {
        tab.reload()
        versions = Versions(next)
      }
    }

    // Unless they're retyped or undone, it doesn't matter which control was used.
    if move is not 6 | 7 {
      rise = signature_rise(was_in, drawn(tab, 4, ".plaque strong"))
      next = next.map(held => held.map(notes => notes.raised(rise)))
    }

    // Typing is a step even if it ends with the text that it began with.
    if move is 0 | 1 | 6 or (move <= 5 and tab.stored(:local, "song") != saved) {
      versions.add(next)
    }

    tab.click(css("#section-3 .crate:first-child"))
    expect notes_in(drawn(tab, 3, ".name")) == versions.shown()
    expect notes_in(tab.value(field)) == versions.shown()
  }
}
