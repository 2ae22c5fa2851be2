import test_tabs { open_blank_tab, open_tab }
import ./examples { Example }
import ./helpers { chords, keys }
import ./key { Key }

test "a song comes back from its link" (stated_key: Key?) {
  shared = Song { ..each(Example.all).song(), stated_key }
  expect song_in(fragment(shared)) == shared
}

test "a link that breaks a limit is refused" {
  forged = each(
    `{"chorus": "C H"}`,
    `{"chorus": "C", "tempo": 0}`,
    `{"chorus": "C", "floors": [{"id": 1, "shift": 13}]}`,
    `{"chorus": "C", "floors": [{"id": 1, "shift": 1, "lift": {"beats": 1}}]}`,
  )
  expect song_in("song={codec.base64_url(forged)}") is none
}

test "floors that share an id are told apart" {
  forged = `{"chorus": "C", "floors": [{"id": 7, "shift": 1}, {"id": 7, "shift": 2}]}`
  found = song_in("song={codec.base64_url(forged)}") else panic("it was refused")
  expect found.floors.map(floor => floor.id) == [1, 2]
}

test "the song outlasts a reload, and so does an undo" with test_tabs {
  tab = open_tab("/")
  tab.type("Chorus chords", "D A")
  tab.click("Stack B major")
  tab.click("Stack C major")
  tab.click("Undo")
  tab.reload()
  expect tab.value("Chorus chords") == "D A"
  expect keys(tab) == "D major, E major, A major, B♭ major, B major"
}

test "a friend who opens a link keeps their own song until they edit" with test_tabs {
  tab = open_tab("/")
  tab.type("Chorus chords", "D A")
  tab.click("Copy link")
  copied = tab.copied() else ""
  address = "/#{copied.cut('#').1 else ""}"

  friend = open_tab("/", browser: "friend")
  friend.type("Chorus chords", "E B")
  visit = open_tab(address, browser: "friend")
  friend.reload()
  expect (chords(visit, 1), chords(friend, 1)) == ("D A", "E B")

  visit.type("Chorus chords", "D A G")
  expect visit.address() == "/" and visit.is_focused("Chorus chords")
  visit.reload()
  expect chords(visit, 1) == "D A G"
}

test "a damaged link or save gives the first song" with test_tabs {
  tab = open_blank_tab()
  tab.store(:local, "song", `{"chorus": "nonsense"}`)
  tab.visit("/#song=eyJjaG9")
  expect chords(tab, 1) == "C G Am F" and tab.is_visible("That link’s song couldn’t be read.")
}
