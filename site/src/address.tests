// Back and Forward.
import random
import test_tabs { BrowserTab, css, open_tab }
import ./helpers { FakeSpeakers, chords, fresh_chorus, open_example, type_afresh }
import ./speakers { Speakers }
import ./your_songs {
  delete_row, delete_song, listed, names_listed, three_songs, title, write_songs,
}

with test_tabs, Speakers = FakeSpeakers {}

test "Back from a link brings my song back, and Forward the link's" {
  tab = open_tab("/")
  tab.type("Chorus chords", "E B")
  tab.visit("/#{link.fragment(Song { chorus: "D A" })}")
  mine: List<Text> = ["E B · 3 lifts, 120 bpm"]
  expect (chords(tab, 0), listed(tab)) == ("D A", mine)
  tab.back()
  expect (chords(tab, 0), listed(tab)) == ("E B", mine)
  tab.forward()
  expect (chords(tab, 0), listed(tab)) == ("D A", mine)
}

// The model has the linked chorus, if any, of each address in the tab's history. `own` is the
// chorus that the tab last had at an address with no link, and `saved` is the last one typed.
test "each address shows its link's song, or the tab's own, however it's reached" {
  set_time_limit(120s)
  var dice = random.new(each<u64>(1, 2, 3))
  tab = open_tab("/")
  var addresses: List<Text?> = [none], now = 0, own = "C G Am F", saved = "C G Am F"
  for turn in 0..40 {
    fresh = fresh_chorus(turn)
    shelf = tab.stored(:local, "shelf")
    move = dice.below(9)
    match move {
      0 => {
        type_afresh(tab, fresh)
        (addresses[now], own, saved) = (none, fresh, fresh)
      }
      1 => {
        other = open_tab("/#{link.fragment(Song { chorus: "C" })}")
        type_afresh(other, fresh)
        other.close()
        saved = fresh
      }
      2 | 3 => {
        tab.visit("/#{link.fragment(Song { chorus: fresh })}")
        now += 1
        addresses = addresses[..now] + [some(fresh)]
      }
      4 | 5 | 6 => if now > 0 {
        tab.back()
        now -= 1
      }
      7 => if now < addresses.size - 1 {
        tab.forward()
        now += 1
      }
      else => {
        tab.reload()
        own = saved
      }
    }

    expect tab.value("Chorus chords") == (addresses[now] else own)
    if move > 1 { expect tab.stored(:local, "shelf") == shelf }
  }
}

// The first tab has `E B`, and the second has opened it too.
fn two_tabs() -> (BrowserTab, BrowserTab) {
  first = open_tab("/")
  type_afresh(first, "E B")
  (first, open_tab("/"))
}

fn song_shown(tab: BrowserTab) -> (Text, Int) { (chords(tab, 0), tab.count(css(".span"))) }

test "Back shows my song as I had it, though another tab has changed it since" {
  (first, second) = two_tabs()
  second.click("Stack G major")
  open_example(second, "Douze points")
  first.visit("/#{link.fragment(Song { chorus: "D A" })}")
  first.back()
  expect song_shown(first) == ("E B", 3)
  first.forward()
  expect song_shown(first) == ("D A", 0) and listed(first) == ["E B · 4 lifts, 120 bpm"]
  first.back()
  first.type("Tempo", "90")
  expect listed(first) == ["E B · 3 lifts, 90 bpm", "E B · 4 lifts, 120 bpm"]
}

test "Back shows a song that another tab deleted, and only a change lists it again" {
  (first, second) = two_tabs()
  second.click("Your songs")
  second.click("Delete E B · 3 lifts, 120 bpm")
  first.visit("/#{link.fragment(Song { chorus: "D A" })}")
  first.back()
  expect song_shown(first) == ("E B", 3) and listed(first) == []
  first.type("Tempo", "90")
  expect listed(first) == ["E B · 3 lifts, 90 bpm"]
}

test "deleting while a link is open doesn't save the link's song, and Back doesn't undo it" {
  tab = three_songs()
  tab.visit("/#{link.fragment(Song { chorus: "D A" })}")
  delete_song(tab, title("Three"))
  expect (names_listed(tab), chords(tab, 0)) == ("Two One", "D A")
  tab.back()
  expect (names_listed(tab), tab.value("Song name")) == ("Two One", "Two")
}

// Each change gives the song a new name. The model has only this tab's own song, and whether this
// tab has deleted it.
test "Back shows this tab's song unless this tab deleted it, whatever is done to the list" {
  set_time_limit(120s)
  var dice = random.new(each<u64>(1, 2, 3))
  tab = write_songs(open_tab("/"), ["One", "Two"])
  other = open_tab("/")
  for turn in 0..8 {
    own = "Mine{turn}"
    _ = write_songs(tab, [own])
    tab.visit("/#{link.fragment(Song { chorus: "D A" })}")

    var is_deleted = false
    for step in 0..3 {
      // This tab's song is usually one of the first two.
      name = copy names_listed(tab).words().list().map(word => Text(word)).get(dice.below(2))
        else continue
      match dice.below(4) {
        0 => {
          other.click("Your songs")
          other.click(title(name))
          other.paste("Song name", "By{step}")
        }
        1 => delete_song(other, title(name))
        else => {
          delete_song(tab, title(name))
          undos_and_redos = dice.below(3)
          if undos_and_redos >= 1 { tab.click("Undo") }
          if undos_and_redos == 2 { tab.click("Redo") }
          if name == own { is_deleted = undos_and_redos != 1 }
        }
      }
    }

    stored = (tab.stored(:local, "song"), tab.stored(:local, "shelf"))
    tab.back()
    shown = tab.value("Song name")
    expect (shown == own) == not is_deleted

    // Going there and back again changes nothing, even if another tab then deletes what's shown.
    tab.forward()
    expect (tab.stored(:local, "song"), tab.stored(:local, "shelf")) == stored
    if listed(other).has(title(shown)) { delete_song(other, title(shown)) }
    tab.back()
    expect tab.value("Song name") == shown
  }
}

test "Back shows a song that I deleted for as long as its like is listed" {
  tab = write_songs(open_tab("/"), ["Twin", "Other", "Twin"])
  tab.visit("/#{link.fragment(Song { chorus: "D A" })}")
  for (row, shown, left) in [(1, "Twin", "Other Twin"), (2, "Other", "Other")] {
    delete_row(tab, row)
    tab.back()
    expect (tab.value("Song name"), names_listed(tab)) == (shown, left)
    tab.forward()
  }
}

test "Back shows a song whose last deletion I undid, though another tab has deleted it since" {
  tab = write_songs(open_tab("/"), ["Other", "Twin", "Twin"])
  tab.visit("/#{link.fragment(Song { chorus: "D A" })}")
  delete_row(tab, 1)
  delete_song(tab, title("Twin"))
  tab.click("Undo")
  delete_song(open_tab("/"), title("Twin"))
  tab.back()
  expect (tab.value("Song name"), names_listed(tab)) == ("Twin", "Other")
}

test "Back takes no account of what I deleted before I opened the link" {
  tab = write_songs(open_tab("/"), ["Other", "Twin", "Twin"])
  delete_row(tab, 2)
  tab.visit("/#{link.fragment(Song { chorus: "D A" })}")
  delete_song(open_tab("/"), title("Twin"))
  tab.back()
  expect (tab.value("Song name"), names_listed(tab)) == ("Twin", "Other")
}
