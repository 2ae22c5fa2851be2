import test_tabs { BrowserTab, css, open_tab, role, wait }
import ./helpers { FakeSpeakers, drawn, last_cue, lit, open_example, open_song }
import ./sketches { Sketch }
import ./speakers { Progress }

with test_tabs, Speakers = FakeSpeakers {}

test "each chord lights up for its own beats, and then the band rests" {
  tab = open_tab("/")
  tab.set_frame_rate(20)
  tab.type("Chorus chords", "C F | ")
  tab.click("Play the ascent")
  wait(250ms)
  var seen = List<Text>()
  for _ in 0..36 {
    seen.push(lit(tab))
    wait(500ms)
  }

  expect seen.chunks(4).map(bar => bar.join(" ")) == [
    "C C F F", "G G Em7 A7", "D D G G", "Em Em Cm7 Cm7", "E♭ E♭ F F", "G G C C", "D7 D7 D7 E♭7",
    "A♭ A♭ D♭ D♭", "A♭ A♭ A♭ A♭",
  ]
  expect lit(tab) == "" and tab.is_visible("Play the ascent")
  expect Speakers.play.calls.size == 1
  expect last_cue().notes.map(note => note.start + note.length).max() == 36 * 4
}

test "Stop hushes the band, and Play starts from the ground again" {
  tab = open_tab("/")
  tab.click("Play the ascent")
  wait(3s)
  tab.click("Stop")
  wait(1s)
  expect lit(tab) == "" and Speakers.hush.calls.size == 1
  tab.click("Play the ascent")
  expect lit(tab) == "C" and last_cue().from_beat == 0.0
}

test "a chord sounds when it's pressed, or is jumped to while the band plays" {
  tab = open_tab("/")
  tab.click("Bm")
  expect Set.of(last_cue().notes.map(note => note.number % 12)) == Set.of([11, 2, 6])
  tab.click("Play the ascent")
  tab.click("Fm")
  expect lit(tab) == "Fm" and last_cue().from_beat == 72.0
  expect tab.texts(css(".journey .new")) == ["A♭ major"]
}

test "an edit is heard at once, and the band keeps its place" {
  tab = open_tab("/")
  tab.click("Play the ascent")
  tab.click("Bm")
  tab.type("Beats", "8")
  expect drawn(tab, 2, ".lit") == "Bm" and 32.0 <= last_cue().from_beat < 32.5
  tab.type("Groove", "Disco")
  expect last_cue().notes.count(note => note.instrument == :kick and note.start < 16) == 4
  tab.type("Tempo", "60")
  wait(3s)
  expect last_cue().tempo == 60 and tab.is_visible("60 bpm") and lit(tab) == "Bm"
  wait(1500ms)
  expect lit(tab) == "G"
}

test "the band stops if the top floor is taken from under it" {
  tab = open_tab("/")
  tab.click("Play the ascent")
  tab.click("Fm")
  tab.click("Remove A♭ major")
  expect tab.is_visible("Play the ascent") and Speakers.hush.calls.size == 1
}

test "the band plays on when a lower floor is removed" {
  tab = open_tab("/")
  tab.click("Play the ascent")
  tab.click("Fm")
  tab.click("Remove D major")
  expect lit(tab) == "Fm"
}

// The key of the floor that the band is on or is bound for, and what it's doing there.
fn whereabouts(tab: BrowserTab) -> Text {
  if tab.count(css(".roof .lit")) == 1 { return "the finish" }
  reached = tab.texts(css("li:has(.span .lit) .legend .new")).join("")
  if reached.is_empty() {
    tab.texts(css(".storey:has(.lit) strong")).join("") + lit(tab)
  } else {
    reached
  }
}

fn move_floor(tab: BrowserTab, name: Str, arrow: Str) {
  tab.press_in("Move {name}", "space")
  tab.press(arrow)
  tab.press("space")
}

test "the band keeps to its floor, its lift or the finish, however the tower is rebuilt" {
  set_time_limit(120s)
  tab = open_tab("/")
  tab.set_frame_rate(2)
  tab.click("Play the ascent")
  section = each(0..8)
  tab.click(css("#section-{section} button:first-child"))
  place = whereabouts(tab)
  expect not place.is_empty()

  for index, name in ["D major", "G major", "A♭ major"] {
    move_floor(tab, name, if index == 2 { "down" } else { "up" })
    expect whereabouts(tab) == place
    tab.click("Undo")
    expect whereabouts(tab) == place
    if (section + 1) / 2 == index + 1 { continue }
    tab.click("Remove {name}")
    expect whereabouts(tab) == place
    tab.click("Undo")
    expect whereabouts(tab) == place
  }

  tab.click("Stack B major")
  expect whereabouts(tab) == place
}

test "without sound, the page says so and still climbs" {
  tab = open_tab("/")
  is_stuck = each(false, true)
  Speakers.play.answer_next(if is_stuck { :timed_out } else { :silent })
  tab.click("Play the ascent")

  // The page gives stuck speakers three seconds before it goes on without them.
  wait(if is_stuck { 6s } else { 3s })
  expect tab.has_text(role(:alert), "the band is miming") and lit(tab) == "G"
}

test "a lift is rehearsed from the bar before it, and again after a change" {
  tab = open_tab("/")
  tab.set_frame_rate(10)
  tab.click("Hear this lift")
  expect lit(tab) == "F" and last_cue().notes.map(note => note.start + note.length).max() == 28 * 4
  wait(5s)
  expect lit(tab) == "D"
  tab.click("Abrupt")
  expect lit(tab) == "F" and last_cue().from_beat == 12.0
  wait(8500ms)
  expect lit(tab) == ""
}

test "a rehearsal ends with a chorus of one bar, before the big finish" {
  tab = open_song(chorus: "C")
  tab.set_frame_rate(20)
  tab.click("Hear this lift")
  for (pause, section, name) in [(250ms, 0, "C"), (2s, 1, "G"), (2s, 2, "D"), (1500ms, 2, "D")] {
    wait(pause)
    expect drawn(tab, section, ".lit .name") == name
  }

  wait(500ms)
  expect lit(tab) == "" and tab.is_visible("Play the ascent")
  expect last_cue().notes.map(note => note.start + note.length).max() == 12 * 4
}

test "with no lift to hear, H plays nothing, and stops the band" {
  tab = open_tab("/")
  open_example(tab, "Just a ground floor")
  tab.press("h")
  expect lit(tab) == "" and Speakers.play.calls.is_empty()
  tab.press("p")
  expect lit(tab) == "C"
  tab.press("h")
  expect lit(tab) == "" and tab.is_visible("Play the ascent")
}

test "the lift panel follows the band, until someone uses it" {
  tab = open_tab("/")
  tab.set_frame_rate(4)
  tab.click("Play the ascent")
  wait(19s)
  expect tab.texts(css(".journey .new")) == ["G major"]
  tab.focus("Beats")
  wait(14s)
  expect lit(tab) == "A♭" and tab.texts(css(".journey .new")) == ["G major"]
}

test "the shortcuts play and rehearse, but not from the chorus field" {
  tab = open_tab("/")
  tab.press("p")
  expect lit(tab) == "C"
  tab.press("h")
  expect lit(tab) == "F"
  tab.press("p")
  tab.press_in("Chorus chords", "p")
  expect lit(tab) == ""
}

test "Play sends the speakers the whole of any song, at its tempo" (sketch: Sketch) {
  set_time_limit(120s)
  sketch.open().click("Play the ascent")
  notes = band.arrange(ascent.sections(sketch.song()), sketch.groove)
  expect last_cue() == Cue { notes, tempo: sketch.tempo, from_beat: 0.0 }
}

test "a pressed chord sounds in its own floor's octave" {
  tab = open_tab("/")
  tab.type("To", "C major (+12)")
  tab.click(css("#section-0 .window", text: "Am"))
  ground = last_cue().notes.map(note => note.number)
  tab.click(css("#section-2 .window", text: "Am"))
  expect last_cue().notes.map(note => note.number - 12) == ground
}

// Their clock was running long before Play, and goes at half the speed of the page's.
data SlowSpeakers {}

SlowSpeakers is Speakers {
  fn load(self) {}
  fn progress(self) -> Progress { :loaded }
  fn play(self, _cue: Cue) -> Speakers.play { :playing }
  fn hush(self) {}
  fn clock(self) -> F64? { F64(Clock.now().ms()) / 2000.0 }
}

test "the lights go by the sound's clock, and not the page's" with Speakers = SlowSpeakers {} {
  tab = open_tab("/")
  tab.set_frame_rate(4)
  tab.click("Play the ascent")
  wait(3s)
  expect lit(tab) == "C"
  wait(2s)
  expect lit(tab) == "G"
}

test "typing a mistake doesn't interrupt the band" {
  tab = open_tab("/")
  tab.click("Hear this lift")
  tab.paste("Chorus chords", " H7")
  expect tab.count(css(".mistake")) == 1 and Speakers.play.calls.size == 1
}

test "naming the song doesn't interrupt the band" {
  tab = open_tab("/")
  tab.click("Hear this lift")
  tab.type("Song name", "Help")
  expect tab.value("Song name") == "Help" and Speakers.play.calls.size == 1
}

test "deleting a song stops the band only if it's the one that's playing" {
  tab = open_tab("/")
  tab.type("Song name", "Other")
  open_example(tab, "Douze points")
  tab.type("Song name", "Open")
  tab.click("Play the ascent")
  tab.click("Your songs")
  tab.click("Delete Other · 3 lifts, 120 bpm")
  expect lit(tab) == "Am" and Speakers.play.calls.size == 1
  tab.click("Your songs")
  tab.click("Delete Open · 3 lifts, 132 bpm")
  expect tab.is_visible("Play the ascent")
}

fn journey(tab: BrowserTab) -> Text { tab.texts(css(".journey strong")).join(" to ") }

test "after P, Space still changes the lift that I was rigging" {
  set_time_limit(120s)
  tab = open_tab("/")
  tab.set_frame_rate(2)
  tab.click("Rig the lift to A♭ major")
  tab.click("Pedal bass")
  tab.press("p")
  wait(1s)
  tab.press("space")
  expect not tab.has_text(css(".tower"), "/") and journey(tab) == "G major to A♭ major"
  wait(20s)
  expect drawn(tab, 3, ".lit") != "" and journey(tab) == "G major to A♭ major"

  tab.click("Stop")
  tab.click("Play the ascent")
  wait(21s)
  expect journey(tab) == "D major to G major"
}

// The lifts that the panel shows, in turn, until the band rests.
fn journeys_during_play(tab: BrowserTab) -> List<Text> {
  var seen = List<Text>()
  while tab.is_visible("Stop") {
    if seen.last() != journey(tab) { seen.push(journey(tab)) }
    wait(1s)
  }

  seen
}

fn open_short_song() -> BrowserTab {
  tab = open_song(chorus: "C", shifts: [2, 7])
  tab.set_frame_rate(1)
  tab.type("Tempo", "180")
  tab.click("Rig the lift to G major")
  tab
}

test "playing selects no other lift, whichever of the panel's controls has the focus" {
  set_time_limit(120s)
  tab = open_short_song()
  tab.focus("Hear this lift")
  var tried = 0
  while tab.count(css(".rigging :focus")) == 1 {
    // A field keeps its letters to itself.
    if tab.count(css(":is(textarea, select):focus")) == 0 {
      tab.press("p")
      expect journeys_during_play(tab) == ["D major to G major"]
      tried += 1
    }

    tab.press("tab")
  }

  expect tried == tab.count(css(".rigging :is(button, input)"))
}

test "the panel follows the band if the focus is anywhere else, or has left it" {
  tab = open_short_song()
  tab.focus("Pedal bass")
  is_late = each(false, true)
  if is_late { tab.press("p") }
  tab.focus(if is_late { "Undo" } else { "Copy link" })
  if not is_late { tab.press("p") }
  expect journeys_during_play(tab).reversed()[..2] == ["D major to G major", "C major to D major"]
}
