// The sound on a bad connection.
import random
import test_tabs { BrowserTab, css, open_tab, wait }
import ./ascent
import ./examples { Example }
import ./helpers { lit }
import ./names

// Each download takes `delay`, and the first `failures` of them fail.
shared type DistantSpeakers {
  delay: Duration = 0s,
  failures: Int = 0,
  downloads: List<MonotonicTime> = [],
  cue: Cue = Cue {},
  cued_at: MonotonicTime? = none,
}

type Download = not_begun | under_way(Duration) | failed | done

fn DistantSpeakers.download(self) -> Download {
  waited = Clock.monotonic() - (@downloads.last() else return :not_begun)
  if waited < @delay { return :under_way(waited) }
  if @downloads.size <= @failures { :failed } else { :done }
}

DistantSpeakers is Speakers {
  fn load(edit self) {
    if @download() is :not_begun | :failed { @downloads.push(Clock.monotonic()) }
  }

  fn progress(self) -> Progress {
    match @download() {
      :under_way(_) => :loading
      :done => :loaded
      :failed => :failed
      :not_begun => :not_begun
    }
  }

  fn play(edit self, cue: Cue) -> Speakers.play {
    if @download() != :done { return :silent }
    (@cue, @cued_at) = (cue, Clock.monotonic())
    :playing
  }

  fn hush(edit self) { @cue = Cue {} }

  fn clock(self) -> F64? { none }
}

with test_tabs, Speakers = DistantSpeakers {}

const frame = 100ms

// A fake's clock only moves between waits, so time passes a frame at a time.
fn pass(time: Duration) {
  for _ in 0..time.ms() / frame.ms() { wait(frame) }
}

// The chord of "The grand tour" that the speakers had reached a while ago, if they're playing it.
fn chord_at_speakers(ago: Duration) -> Text {
  began = Speakers.cued_at else return ""
  played = F64(max((Clock.monotonic() - began - ago).ms(), 0)) * F64(Speakers.cue.tempo) / 60_000.0
  beat = (Speakers.cue.from_beat + played).floor().to_int() else panic("a beat is a small number")
  if Speakers.cue.notes.all(note => note.start + note.length <= 4 * beat) { return "" }
  sections = ascent.sections(Example.tour.song())
  spot = ascent.spot_at(sections, beat) else return ""
  names.symbol(sections[spot.section].stints[spot.place].chord, sections[spot.section].key)
}

fn expect_honest(tab: BrowserTab) {
  notice = tab.texts(css(".transport p")).join("")
  match Speakers.download() {
    :not_begun | :done => expect notice == ""
    :failed => expect notice.starts_with("The sound’s download failed.")
    :under_way(waited) => {
      expect notice.starts_with("The sound is still loading") == (waited >= 3s)
      expect not notice.contains("browser") and not notice.contains("failed")
    }
  }

  // The lights may be a frame behind.
  if Speakers.download() == :done and tab.is_visible("Stop") {
    expect lit(tab) != "" and [chord_at_speakers(0s), chord_at_speakers(frame)].has(lit(tab))
  }
}

test "whatever the download does, the notice is true, and the lit chord is heard once it can be" {
  set_time_limit(120s)
  (delay, failures, seed) = (each(0s, 2s, 5s, 9s), each(0, 2), each<u64>(1, 2))
  (Speakers.delay, Speakers.failures) = (delay, failures)
  var dice = random.new(seed), is_hushed = true
  tab = open_tab("/")
  tab.set_frame_rate(10)
  for _ in 0..14 {
    move = dice.below(7)
    is_stop = move <= 1 and tab.is_visible("Stop")
    (tries, has_failed) = (Speakers.downloads.size, Speakers.download() == :failed)
    match move {
      0 | 1 => tab.click(css(".play"))
      2 => tab.click(css("#section-{dice.below(7)} button:first-child"))
      3 => tab.click("Hear this lift")
      4 => tab.type("Tempo", "{60 + 2 * dice.below(60)}")
      else => {}
    }

    // Any press but Stop tries again.
    if move <= 3 {
      is_hushed = is_stop
      if has_failed {
        expect Speakers.downloads.size == tries + (if is_stop { 0 } else { 1 })
      }
    }

    // Downloads end on a frame, and the page has half of one to notice.
    pass(frame * dice.below(20))
    wait(frame / 2)
    expect_honest(tab)
    wait(frame / 2)
    if is_hushed { expect Speakers.cue.notes.is_empty() }
  }
}

fn open_distant(delay: Duration) -> BrowserTab {
  Speakers.delay = delay
  tab = open_tab("/")
  tab.set_frame_rate(10)
  tab
}

test "the band waits for sound that comes soon, so its first beat is heard" {
  tab = open_distant(2s)
  tab.click("Play the ascent")
  pass(2500ms)
  expect Speakers.play.calls.map(call => call.args.cue.from_beat) == [0.0] and lit(tab) == "C"
}

test "late sound joins a rehearsal where it has got to, and ends with it" {
  tab = open_distant(5s)
  tab.click("Hear this lift")
  pass(5500ms)
  expect 15.5 < Speakers.cue.from_beat < 16.5 and lit(tab) == "G"
  expect Speakers.cue.notes.map(note => note.start + note.length).max() == 28 * 4
  pass(6s)
  expect tab.is_visible("Play the ascent")
}

test "a pressed chord is heard if its sound comes soon, but not long after" {
  (delay, is_heard) = each((2s, true), (5s, false))
  tab = open_distant(delay)
  tab.click("Bm")
  pass(8s)
  expect Speakers.cue.notes.is_empty() != is_heard and tab.count(css(".transport p")) == 0
}
