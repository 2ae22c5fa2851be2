import json
import random
import test_tabs { BrowserTab, open_blank_tab, open_tab, role }
import ./helpers {
  FakeSpeakers, chords, fresh_chorus, keys, open_example, open_stored, type_afresh,
}
import ./link
import ./speakers { Speakers }
import ./versions { Versions }
import ./your_songs { listed }

with test_tabs, Speakers = FakeSpeakers {}

test "the song outlasts a reload, and so does an undo" {
  tab = open_tab("/")
  tab.type("Chorus chords", "D A")
  tab.click("Stack B major")
  tab.click("Stack C major")
  tab.click("Undo")
  tab.reload()
  expect tab.value("Chorus chords") == "D A"
  expect keys(tab) == "D major, E major, A major, B♭ major, B major"
}

test "two tabs keep their own songs, and the one last changed is saved" {
  (first, second) = (open_tab("/"), open_tab("/"))
  first.type("Chorus chords", "D A")
  second.type("Chorus chords", "E B")
  first.type("Tempo", "90")
  expect (chords(first, 0), chords(second, 0), second.value("Tempo")) == ("D A", "E B", "120")
  second.reload()
  expect (chords(second, 0), second.value("Tempo")) == ("D A", "90")
}

test "each song is listed once, however often it's changed, and an example isn't" {
  tab = open_tab("/")
  open_example(tab, "Just a ground floor")
  expect tab.is_disabled("Your songs")
  tab.type("Chorus chords", "E B")
  tab.click("Stack G major")
  open_example(tab, "Just a ground floor")
  tab.type("Tempo", "90")
  tab.type("Tempo", "80")
  tab.click("Undo")
  tab.reload()
  expect listed(tab) == ["C F G C · 0 lifts, 90 bpm", "E B · 1 lift, 120 bpm"]

  tab.click("Your songs")
  tab.click("E B · 1 lift, 120 bpm")
  expect chords(tab, 2) == "G D"
  tab.click("Undo")
  expect listed(tab) == ["C F G C · 0 lifts, 90 bpm", "E B · 1 lift, 120 bpm"]
}

test "a song isn't lost when another is like it for a moment" {
  tab = open_tab("/")
  open_example(tab, "Just a ground floor")
  tab.type("Tempo", "90")
  open_example(tab, "Just a ground floor")
  for tempo in ["100", "90", "80"] { tab.type("Tempo", tempo) }
  expect listed(tab) == ["C F G C · 0 lifts, 80 bpm", "C F G C · 0 lifts, 90 bpm"]
}

test "a song whose floors were moved is still one song after a reload" {
  tab = open_tab("/")
  tab.press_in("Move A♭ major", "space")
  tab.press("down")
  tab.press("space")
  tab.reload()
  tab.type("Tempo", "90")
  expect listed(tab) == ["C G Am F · 3 lifts, 90 bpm"]
}

test "a song from before there was a shelf is kept too" {
  tab = open_stored(`{"chorus": "E B", "floors": [{"id": 5, "shift": 2}]}`)
  is_changed = each(false, true)
  if is_changed { tab.type("Tempo", "90") }
  open_example(tab, "Just a ground floor")
  expect listed(tab) == ["E B · 1 lift, {if is_changed { 90 } else { 120 }} bpm"]
}

test "while the storage is full, the page says so, and no song is overwritten" {
  tab = open_tab("/")
  tab.type("Chorus chords", "E B")
  tab.set_storage_full(true)
  open_example(tab, "Just a ground floor")
  tab.type("Tempo", "90")
  expect tab.has_text(role(:alert), "couldn't be saved")
  tab.set_storage_full(false)
  tab.type("Tempo", "80")
  tab.reload()
  expect listed(tab) == ["C F G C · 0 lifts, 80 bpm", "E B · 3 lifts, 120 bpm"]
}

// Chromium lets a site's keys and values have this many characters in all.
const quota = 5 * 1024 * 1024

test "a song isn't overwritten when there's room to replace it, but none to list it" {
  tab = open_blank_tab()

  // The example is stored first, to show that it fits in the song's place.
  room = json.encode(Example.bungalow.song())
  tab.store(:local, "filler", "x".repeat(quota - "filler".size - "song".size - room.size))
  tab.store(:local, "song", room)
  expect tab.stored(:local, "song") == room
  tab.store(:local, "song", `{"chorus":"E B","floors":[],"tempo":120,"groove":"pop"}`)

  tab.visit("/")
  open_example(tab, "Just a ground floor")
  tab.type("Tempo", "90")
  expect tab.has_text(role(:alert), "couldn't be saved") and tab.stored(:local, "shelf") is none
  tab.reload()
  expect tab.value("Chorus chords") == "E B"
}

fn is_stored(tab: BrowserTab, chorus: Str) -> Bool {
  tab.stored_keys(:local).any(key => (tab.stored(:local, key) else "").contains("\"{chorus}\""))
}

test "a song isn't lost to a nudge of the tempo in a tab that was left open" {
  (forgotten, used) = (open_tab("/"), open_tab("/"))
  used.type("Chorus chords", "E B")
  used.close()
  forgotten.type("Tempo", "90")
  expect is_stored(forgotten, "E B")
}

test "a song isn't lost to an example, or to a change in a friend's song" {
  tab = open_tab("/")
  tab.type("Chorus chords", "E B")
  if each(false, true) {
    tab.visit("/#{link.fragment(Song { chorus: "D A" })}")
    tab.type("Tempo", "90")
  } else {
    open_example(tab, "Douze points")
  }

  tab.reload()
  expect is_stored(tab, "E B")
}

// Each version of a song has a chorus of its own, and versions of one song have the same `origin`.
data Version { chorus: Text, origin: Int, is_made: Bool = false }
data Desk { tab: BrowserTab, versions: Versions<Version> }

fn new_desk(tab: BrowserTab, origin: Int) -> Desk {
  Desk { tab, versions: Versions(Version { chorus: tab.value("Chorus chords"), origin }) }
}

fn Desk.add(edit self, version: Version) {
  if version.chorus != @versions.shown().chorus { @versions.add(version) }
}

// A song that someone made may only give way to another version of itself.
test "no song is lost, whatever two tabs open, change, undo or reload" {
  set_time_limit(120s)
  var dice = random.new(each<u64>(1, 2, 3))
  var desks: List<Desk> = [new_desk(open_tab("/"), -1), new_desk(open_tab("/"), -2)]
  var made = List<Text>()
  for turn in 0..40 {
    edit desk = desks[dice.below(2)]
    (tab, before) = (desk.tab, copy desk.versions.shown())
    fresh = fresh_chorus(turn)
    match dice.below(9) {
      0 | 1 | 2 => {
        type_afresh(tab, fresh)
        desk.add(Version { chorus: fresh, origin: before.origin, is_made: true })
      }
      3 => {
        open_example(tab, "Just a ground floor")
        desk.add(Version { chorus: "C F G C", origin: turn })
      }
      4 => {
        tab.visit("/#{link.fragment(Song { chorus: fresh })}")
        desk.add(Version { chorus: fresh, origin: turn })
      }
      5 | 6 => desk.versions.undo(tab)
      7 => desk.versions.redo(tab)
      else => {
        tab.visit("/")
        tab.reload()
        desk = new_desk(tab, turn)
      }
    }

    after = desk.versions.shown()
    expect tab.value("Chorus chords") == after.chorus
    if after != before {
      if after.origin == before.origin { made.retain(chorus => chorus != before.chorus) }
      if after.is_made { made.push(after.chorus) }
    }

    expect made.filter(chorus => not is_stored(tab, chorus)) == []
  }
}
