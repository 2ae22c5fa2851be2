import json
import random
import test_tabs { BrowserTab, css, open_blank_tab, open_tab, role }
import ./helpers {
  FakeSpeakers, chords, copied_address, fresh_chorus, listed, open_example, open_stored,
  type_afresh,
}
import ./link
import ./speakers { Speakers }
import ./versions { Versions }

with test_tabs, Speakers = FakeSpeakers {}

test "each song is listed once, however often it's changed, and an example isn't" {
  tab = open_tab("/")
  open_example(tab, "Just a ground floor")
  expect tab.is_disabled("Your songs")
  tab.type("Chorus chords", "E B")
  tab.click("Stack G major")
  open_example(tab, "Just a ground floor")
  tab.type("Tempo", "90")
  tab.type("Tempo", "80")
  tab.click("Undo")
  tab.reload()
  expect listed(tab) == ["C F G C · 0 lifts, 90 bpm", "E B · 1 lift, 120 bpm"]

  tab.click("Your songs")
  tab.click("E B · 1 lift, 120 bpm")
  expect chords(tab, 2) == "G D"
  tab.click("Undo")
  expect listed(tab) == ["C F G C · 0 lifts, 90 bpm", "E B · 1 lift, 120 bpm"]
}

test "a song isn't lost when another is like it for a moment" {
  tab = open_tab("/")
  open_example(tab, "Just a ground floor")
  tab.type("Tempo", "90")
  open_example(tab, "Just a ground floor")
  for tempo in ["100", "90", "80"] { tab.type("Tempo", tempo) }
  expect listed(tab) == ["C F G C · 0 lifts, 80 bpm", "C F G C · 0 lifts, 90 bpm"]
}

test "a song whose floors were moved is still one song after a reload" {
  tab = open_tab("/")
  tab.press_in("Move A♭ major", "space")
  tab.press("down")
  tab.press("space")
  tab.reload()
  tab.type("Tempo", "90")
  expect listed(tab) == ["C G Am F · 3 lifts, 90 bpm"]
}

test "a song from before there was a shelf is kept too" {
  tab = open_stored(`{"chorus": "E B", "floors": [{"id": 5, "shift": 2}]}`)
  is_changed = each(false, true)
  if is_changed { tab.type("Tempo", "90") }
  open_example(tab, "Just a ground floor")
  expect listed(tab) == ["E B · 1 lift, {if is_changed { 90 } else { 120 }} bpm"]
}

test "while the storage is full, the page says so, and no song is overwritten" {
  tab = open_tab("/")
  tab.type("Chorus chords", "E B")
  tab.set_storage_full(true)
  open_example(tab, "Just a ground floor")
  tab.type("Tempo", "90")
  expect tab.has_text(role(:alert), "couldn't be saved")
  tab.set_storage_full(false)
  tab.type("Tempo", "80")
  tab.reload()
  expect listed(tab) == ["C F G C · 0 lifts, 80 bpm", "E B · 3 lifts, 120 bpm"]
}

// Chromium lets a site's keys and values have this many characters in all.
const quota = 5 * 1024 * 1024

test "a song isn't overwritten when there's room to replace it, but none to list it" {
  tab = open_blank_tab()

  // The example is stored first, to show that it fits in the song's place.
  room = json.encode(Example.bungalow.song())
  tab.store(:local, "filler", "x".repeat(quota - "filler".size - "song".size - room.size))
  tab.store(:local, "song", room)
  expect tab.stored(:local, "song") == room
  tab.store(:local, "song", `{"chorus":"E B","floors":[],"tempo":120,"groove":"pop"}`)

  tab.visit("/")
  open_example(tab, "Just a ground floor")
  tab.type("Tempo", "90")
  expect tab.has_text(role(:alert), "couldn't be saved") and tab.stored(:local, "shelf") is none
  tab.reload()
  expect tab.value("Chorus chords") == "E B"
}

fn is_stored(tab: BrowserTab, chorus: Str) -> Bool {
  tab.stored_keys(:local).any(key => (tab.stored(:local, key) else "").contains("\"{chorus}\""))
}

test "a song isn't lost to a nudge of the tempo in a tab that was left open" {
  (forgotten, used) = (open_tab("/"), open_tab("/"))
  used.type("Chorus chords", "E B")
  used.close()
  forgotten.type("Tempo", "90")
  expect is_stored(forgotten, "E B")
}

test "a song isn't lost to an example, or to a change in a friend's song" {
  tab = open_tab("/")
  tab.type("Chorus chords", "E B")
  if each(false, true) {
    tab.visit("/#{link.fragment(Song { chorus: "D A" })}")
    tab.type("Tempo", "90")
  } else {
    open_example(tab, "Douze points")
  }

  tab.reload()
  expect is_stored(tab, "E B")
}

// Each version of a song has a chorus of its own, and versions of one song have the same `origin`.
data Version { chorus: Text, origin: Int, is_made: Bool = false }
data Desk { tab: BrowserTab, versions: Versions<Version> }

fn new_desk(tab: BrowserTab, origin: Int) -> Desk {
  Desk { tab, versions: Versions(Version { chorus: tab.value("Chorus chords"), origin }) }
}

fn Desk.add(edit self, version: Version) {
  if version.chorus != @versions.shown().chorus { @versions.add(version) }
}

// A song that someone made may only give way to another version of itself.
test "no song is lost, whatever two tabs open, change, undo or reload" {
  set_time_limit(120s)
  var dice = random.new(each<u64>(1, 2, 3))
  var desks: List<Desk> = [new_desk(open_tab("/"), -1), new_desk(open_tab("/"), -2)]
  var made = List<Text>()
  for turn in 0..40 {
    edit desk = desks[dice.below(2)]
    (tab, before) = (desk.tab, copy desk.versions.shown())
    fresh = fresh_chorus(turn)
    match dice.below(9) {
      0 | 1 | 2 => {
        type_afresh(tab, fresh)
        desk.add(Version { chorus: fresh, origin: before.origin, is_made: true })
      }
      3 => {
        open_example(tab, "Just a ground floor")
        desk.add(Version { chorus: "C F G C", origin: turn })
      }
      4 => {
        tab.visit("/#{link.fragment(Song { chorus: fresh })}")
        desk.add(Version { chorus: fresh, origin: turn })
      }
      5 | 6 => desk.versions.undo(tab)
      7 => desk.versions.redo(tab)
      else => {
        tab.visit("/")
        tab.reload()
        desk = new_desk(tab, turn)
      }
    }

    after = desk.versions.shown()
    expect tab.value("Chorus chords") == after.chorus
    if after != before {
      if after.origin == before.origin { made.retain(chorus => chorus != before.chorus) }
      if after.is_made { made.push(after.chorus) }
    }

    expect made.filter(chorus => not is_stored(tab, chorus)) == []
  }
}

fn title(name: Str, tempo: Int = 120) -> Text { "{name} · 0 lifts, {tempo} bpm" }

fn names_listed(tab: BrowserTab) -> Text {
  listed(tab).map(title => Text(title.cut(' ').0)).join(" ")
}

fn delete(tab: BrowserTab, title: Str) {
  tab.click("Your songs")
  tab.click("Delete {title}")
}

// The last of them is left open.
fn write_songs(tab: BrowserTab, names: [Str]) -> BrowserTab {
  for name in names {
    open_example(tab, "Just a ground floor")
    tab.paste("Song name", name)
  }

  tab
}

fn three_songs() -> BrowserTab { write_songs(open_tab("/"), ["One", "Two", "Three"]) }

test "a deleted song comes back with Undo, and otherwise stays gone" {
  tab = three_songs()
  delete(tab, title("Two"))
  expect (names_listed(tab), tab.value("Song name")) == ("Three One", "Three")
  tab.click("Undo")
  expect (names_listed(tab), tab.value("Song name")) == ("Three Two One", "Three")

  delete(tab, title("Three"))
  expect (names_listed(tab), tab.value("Song name")) == ("Two One", "Two")
  tab.type("Tempo", "90")
  tab.reload()
  expect listed(tab) == [title("Two", tempo: 90), title("One")]

  delete(tab, title("Two", tempo: 90))
  delete(tab, title("One"))
  expect (listed(tab), chords(tab, 0), tab.count(css(".span"))) == ([], "C G Am F", 3)
  tab.reload()
  expect (listed(tab), chords(tab, 0), tab.count(css(".span"))) == ([], "C G Am F", 3)
}

test "Undo opens a deleted song again if it was open, and Redo deletes it again" {
  tab = three_songs()
  delete(tab, title("Three"))
  tab.click("Undo")
  expect (names_listed(tab), tab.value("Song name")) == ("Three Two One", "Three")
  expect open_tab("/").value("Song name") == "Three"
  tab.click("Redo")
  tab.reload()
  expect (names_listed(tab), tab.value("Song name")) == ("Two One", "Two")
}

test "of two songs that are alike, only the one that's chosen is deleted" {
  tab = write_songs(open_tab("/"), ["Twin", "Other", "Twin"])
  (row, left, opened) = each((1, "Other Twin", "Other"), (3, "Twin Other", "Twin"))
  tab.click("Your songs")
  tab.click(css(".song:nth-of-type({row}) [aria-label]"))
  expect (names_listed(tab), tab.value("Song name")) == (left, opened)
  tab.reload()
  expect (names_listed(tab), tab.value("Song name")) == (left, opened)
}

test "a song that another tab has open stays gone, until that tab changes it" {
  tab = three_songs()
  other = open_tab("/")
  delete(tab, title("Three"))
  delete(other, title("One"))
  other.click("Undo")
  tab.type("Tempo", "90")
  expect (names_listed(tab), other.value("Song name")) == ("Two One", "Three")
  other.type("Tempo", "80")
  expect listed(tab) == [title("Three", tempo: 80), title("Two", tempo: 90), title("One")]
}

test "deleting while a link is open doesn't save the link's song, and Back doesn't undo it" {
  tab = three_songs()
  tab.visit("/#{link.fragment(Song { chorus: "D A" })}")
  delete(tab, title("Three"))
  expect (names_listed(tab), chords(tab, 0)) == ("Two One", "D A")
  tab.back()
  expect (names_listed(tab), tab.value("Song name")) == ("Two One", "Two")
}

test "a deleted song isn't opened again by the link that's in the address" {
  tab = three_songs()
  tab.visit(copied_address(tab))
  delete(tab, title("Three"))
  tab.reload()
  expect (names_listed(tab), tab.value("Song name")) == ("Two One", "Two")
}

test "deleting a song doesn't overwrite one from before there was a shelf" {
  tab = three_songs()
  tab.store(:local, "song", `{"chorus": "E B"}`)
  delete(tab, title("Three"))
  tab.type("Tempo", "90")
  expect listed(tab) == [title("Two", tempo: 90), title("E B"), title("One")]
}

test "a deletion that couldn't be saved at first is saved with the next change" {
  tab = three_songs()
  tab.set_storage_full(true)
  delete(tab, title("Three"))
  tab.set_storage_full(false)
  tab.type("Tempo", "90")
  tab.reload()
  expect names_listed(tab) == "Two One"
}

test "a song can be deleted, and brought back, by the keyboard alone" {
  tab = three_songs()
  tab.press_in("Your songs", "enter")
  for _ in 0..3 { tab.press("down") }
  expect tab.is_focused("Delete {title("Two")}")
  tab.press("enter")
  expect tab.is_focused("Your songs") and names_listed(tab) == "Three One"
  tab.press("ctrl+z")
  expect names_listed(tab) == "Three Two One"
}

test "a song with the longest name can be deleted on a phone" {
  tab = open_blank_tab()
  tab.add_touch_screen()
  tab.resize(360, 700)
  tab.visit("/")
  longest = "W".repeat(60)
  _ = write_songs(tab, ["One", longest])
  tab.tap("Your songs")
  button = tab.bounding_box("Delete {title(longest)}")
  expect button.x + button.width <= 360.0 and min(button.width, button.height) >= 32.0
  tab.tap("Delete {title(longest)}")
  expect names_listed(tab) == "One"
  tab.tap("Undo")
  expect names_listed(tab) == "{longest} One"
}

fn without(names: [Text], name: Str) -> List<Text> { names.filter(other => other != name) }

// Each change gives the song a new name, so a name stands for one version. The model is the list of
// those that should be listed.
test "only a deletion takes a song from the list, and it stays gone, whatever two tabs do" {
  set_time_limit(120s)
  var dice = random.new(each<u64>(1, 2, 3))
  tabs = [three_songs(), open_tab("/")]
  var kept: List<Text> = ["Three", "Two", "One"]
  for turn in 0..30 {
    tab = tabs[dice.below(2)]
    opened = tab.value("Song name")
    chosen = copy kept.get(dice.below(max(kept.size, 1)))
    match (dice.below(9), chosen) {
      (0 | 1, some(name)) => {
        tab.click("Your songs")
        tab.click(css(".song:nth-of-type({(kept.find(name) else 0) + 1}) [aria-label]"))
        rest = without(kept, name)
        expect tab.value("Song name")
          == (if name == opened { rest.first() else "" } else { opened })

        undos_and_redos = dice.below(3)
        if undos_and_redos >= 1 { tab.click("Undo") }
        if undos_and_redos == 2 { tab.click("Redo") }
        if undos_and_redos != 1 { kept = rest } else if name == opened { kept = [name] + rest }
      }
      (2, some(name)) => {
        tab.click("Your songs")
        tab.click(css(".title", showing: "{name} "))
        kept = [name] + without(kept, name)
      }
      (3, _) => open_example(tab, "Just a ground floor")
      (4, _) => {
        tab.visit("/#{link.fragment(Song { chorus: "D A" })}")
        if dice.below(2) == 0 { tab.back() }
      }
      (5, _) => {
        tab.reload()
        expect tab.value("Song name") == "" or kept.has(tab.value("Song name"))
      }
      else => {
        type_afresh(tab, "Take{turn}", field: "Song name")
        kept = ["Take{turn}"] + without(kept, opened)
      }
    }

    expect names_listed(tab) == kept.join(" ")
  }
}

test "a song that has lost a floor is still one song, and goes when it's deleted" {
  tab = open_tab("/")
  tab.click("Remove D major")
  tab.type("Tempo", "90")
  expect listed(tab) == ["C G Am F · 2 lifts, 90 bpm"]
  delete(tab, "C G Am F · 2 lifts, 90 bpm")
  tab.reload()
  expect (listed(tab), tab.count(css(".span"))) == ([], 3)
}

// Each change gives the song a new name. The model has only this tab's own song, and whether this
// tab has deleted it.
test "Back shows this tab's song unless this tab deleted it, whatever is done to the list" {
  set_time_limit(120s)
  var dice = random.new(each<u64>(1, 2, 3))
  tab = write_songs(open_tab("/"), ["One", "Two"])
  other = open_tab("/")
  for turn in 0..8 {
    own = "Mine{turn}"
    _ = write_songs(tab, [own])
    tab.visit("/#{link.fragment(Song { chorus: "D A" })}")

    var is_deleted = false
    for step in 0..3 {
      // This tab's song is usually one of the first two.
      name = copy names_listed(tab).words().list().map(word => Text(word)).get(dice.below(2))
        else continue
      match dice.below(4) {
        0 => {
          other.click("Your songs")
          other.click(title(name))
          other.paste("Song name", "By{step}")
        }
        1 => delete(other, title(name))
        else => {
          delete(tab, title(name))
          undos_and_redos = dice.below(3)
          if undos_and_redos >= 1 { tab.click("Undo") }
          if undos_and_redos == 2 { tab.click("Redo") }
          if name == own { is_deleted = undos_and_redos != 1 }
        }
      }
    }

    stored = (tab.stored(:local, "song"), tab.stored(:local, "shelf"))
    tab.back()
    shown = tab.value("Song name")
    expect (shown == own) == not is_deleted

    // Going there and back again changes nothing, even if another tab then deletes what's shown.
    tab.forward()
    expect (tab.stored(:local, "song"), tab.stored(:local, "shelf")) == stored
    if listed(other).has(title(shown)) { delete(other, title(shown)) }
    tab.back()
    expect tab.value("Song name") == shown
  }
}

test "Back shows a song that I deleted for as long as its like is listed" {
  tab = write_songs(open_tab("/"), ["Twin", "Other", "Twin"])
  tab.visit("/#{link.fragment(Song { chorus: "D A" })}")
  for (row, shown, left) in [(1, "Twin", "Other Twin"), (2, "Other", "Other")] {
    tab.click("Your songs")
    tab.click(css(".song:nth-of-type({row}) [aria-label]"))
    tab.back()
    expect (tab.value("Song name"), names_listed(tab)) == (shown, left)
    tab.forward()
  }
}

test "Back shows a song whose last deletion I undid, though another tab has deleted it since" {
  tab = write_songs(open_tab("/"), ["Other", "Twin", "Twin"])
  tab.visit("/#{link.fragment(Song { chorus: "D A" })}")
  tab.click("Your songs")
  tab.click(css(".song:nth-of-type(1) [aria-label]"))
  delete(tab, title("Twin"))
  tab.click("Undo")
  delete(open_tab("/"), title("Twin"))
  tab.back()
  expect (tab.value("Song name"), names_listed(tab)) == ("Twin", "Other")
}

test "Back takes no account of what I deleted before I opened the link" {
  tab = write_songs(open_tab("/"), ["Other", "Twin", "Twin"])
  tab.click("Your songs")
  tab.click(css(".song:nth-of-type(2) [aria-label]"))
  tab.visit("/#{link.fragment(Song { chorus: "D A" })}")
  delete(open_tab("/"), title("Twin"))
  tab.back()
  expect (tab.value("Song name"), names_listed(tab)) == ("Twin", "Other")
}
