import random
import test_tabs { css, open_blank_tab, open_tab }
import ./helpers { FakeSpeakers, chords, copied_address, open_example, type_afresh }
import ./link
import ./speakers { Speakers }
import ./your_songs {
  delete_row, delete_song, listed, names_listed, three_songs, title, write_songs,
}

with test_tabs, Speakers = FakeSpeakers {}

test "a deleted song comes back with Undo, and otherwise stays gone" {
  tab = three_songs()
  delete_song(tab, title("Two"))
  expect (names_listed(tab), tab.value("Song name")) == ("Three One", "Three")
  tab.click("Undo")
  expect (names_listed(tab), tab.value("Song name")) == ("Three Two One", "Three")

  delete_song(tab, title("Three"))
  expect (names_listed(tab), tab.value("Song name")) == ("Two One", "Two")
  tab.type("Tempo", "90")
  tab.reload()
  expect listed(tab) == [title("Two", tempo: 90), title("One")]

  delete_song(tab, title("Two", tempo: 90))
  delete_song(tab, title("One"))
  expect (listed(tab), chords(tab, 0), tab.count(css(".span"))) == ([], "C G Am F", 3)
  tab.reload()
  expect (listed(tab), chords(tab, 0), tab.count(css(".span"))) == ([], "C G Am F", 3)
}

test "Undo opens a deleted song again if it was open, and Redo deletes it again" {
  tab = three_songs()
  delete_song(tab, title("Three"))
  tab.click("Undo")
  expect (names_listed(tab), tab.value("Song name")) == ("Three Two One", "Three")
  expect open_tab("/").value("Song name") == "Three"
  tab.click("Redo")
  tab.reload()
  expect (names_listed(tab), tab.value("Song name")) == ("Two One", "Two")
}

test "of two songs that are alike, only the one that's chosen is deleted" {
  tab = write_songs(open_tab("/"), ["Twin", "Other", "Twin"])
  (row, left, opened) = each((1, "Other Twin", "Other"), (3, "Twin Other", "Twin"))
  delete_row(tab, row)
  expect (names_listed(tab), tab.value("Song name")) == (left, opened)
  tab.reload()
  expect (names_listed(tab), tab.value("Song name")) == (left, opened)
}

test "a song that another tab has open stays gone, until that tab changes it" {
  tab = three_songs()
  other = open_tab("/")
  delete_song(tab, title("Three"))
  delete_song(other, title("One"))
  other.click("Undo")
  tab.type("Tempo", "90")
  expect (names_listed(tab), other.value("Song name")) == ("Two One", "Three")
  other.type("Tempo", "80")
  expect listed(tab) == [title("Three", tempo: 80), title("Two", tempo: 90), title("One")]
}

test "a deleted song isn't opened again by the link that's in the address" {
  tab = three_songs()
  tab.visit(copied_address(tab))
  delete_song(tab, title("Three"))
  tab.reload()
  expect (names_listed(tab), tab.value("Song name")) == ("Two One", "Two")
}

test "deleting a song doesn't overwrite one from before there was a shelf" {
  tab = three_songs()
  tab.store(:local, "song", `{"chorus": "E B"}`)
  delete_song(tab, title("Three"))
  tab.type("Tempo", "90")
  expect listed(tab) == [title("Two", tempo: 90), title("E B"), title("One")]
}

test "a deletion that couldn't be saved at first is saved with the next change" {
  tab = three_songs()
  tab.set_storage_full(true)
  delete_song(tab, title("Three"))
  tab.set_storage_full(false)
  tab.type("Tempo", "90")
  tab.reload()
  expect names_listed(tab) == "Two One"
}

test "a song can be deleted, and brought back, by the keyboard alone" {
  tab = three_songs()
  tab.press_in("Your songs", "enter")
  for _ in 0..3 { tab.press("down") }
  expect tab.is_focused("Delete {title("Two")}")
  tab.press("enter")
  expect tab.is_focused("Your songs") and names_listed(tab) == "Three One"
  tab.press("ctrl+z")
  expect names_listed(tab) == "Three Two One"
}

test "a song with the longest name can be deleted on a phone" {
  tab = open_blank_tab()
  tab.add_touch_screen()
  tab.resize(360, 700)
  tab.visit("/")
  longest = "W".repeat(60)
  _ = write_songs(tab, ["One", longest])
  tab.tap("Your songs")
  button = tab.bounding_box("Delete {title(longest)}")
  expect button.x + button.width <= 360.0 and min(button.width, button.height) >= 32.0
  tab.tap("Delete {title(longest)}")
  expect names_listed(tab) == "One"
  tab.tap("Undo")
  expect names_listed(tab) == "{longest} One"
}

fn without(names: [Text], name: Str) -> List<Text> { names.filter(other => other != name) }

// Each change gives the song a new name, so a name stands for one version. The model is the list of
// those that should be listed.
test "only a deletion takes a song from the list, and it stays gone, whatever two tabs do" {
  set_time_limit(120s)
  var dice = random.new(each<u64>(1, 2, 3))
  tabs = [three_songs(), open_tab("/")]
  var kept: List<Text> = ["Three", "Two", "One"]
  for turn in 0..30 {
    tab = tabs[dice.below(2)]
    opened = tab.value("Song name")
    chosen = copy kept.get(dice.below(max(kept.size, 1)))
    match (dice.below(9), chosen) {
      (0 | 1, some(name)) => {
        delete_row(tab, (kept.find(name) else 0) + 1)
        rest = without(kept, name)
        expect tab.value("Song name")
          == (if name == opened { rest.first() else "" } else { opened })

        undos_and_redos = dice.below(3)
        if undos_and_redos >= 1 { tab.click("Undo") }
        if undos_and_redos == 2 { tab.click("Redo") }
        if undos_and_redos != 1 { kept = rest } else if name == opened { kept = [name] + rest }
      }
      (2, some(name)) => {
        tab.click("Your songs")
        tab.click(css(".title", showing: "{name} "))
        kept = [name] + without(kept, name)
      }
      (3, _) => open_example(tab, "Just a ground floor")
      (4, _) => {
        tab.visit("/#{link.fragment(Song { chorus: "D A" })}")
        if dice.below(2) == 0 { tab.back() }
      }
      (5, _) => {
        tab.reload()
        expect tab.value("Song name") == "" or kept.has(tab.value("Song name"))
      }
      else => {
        type_afresh(tab, "Take{turn}", field: "Song name")
        kept = ["Take{turn}"] + without(kept, opened)
      }
    }

    expect names_listed(tab) == kept.join(" ")
  }
}

test "a song that has lost a floor is still one song, and goes when it's deleted" {
  tab = open_tab("/")
  tab.click("Remove D major")
  tab.type("Tempo", "90")
  expect listed(tab) == ["C G Am F · 2 lifts, 90 bpm"]
  delete_song(tab, "C G Am F · 2 lifts, 90 bpm")
  tab.reload()
  expect (listed(tab), tab.count(css(".span"))) == ([], 3)
}
