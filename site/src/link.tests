import test_tabs { css, open_blank_tab, open_tab }
import ./examples { Example }
import ./helpers { chords, copied_address }
import ./key { Key }
import ./lift { Lift }
import ./pick { Pick }
import ./sketches { Sketch, skyscraper }
import ./song { Floor, Name }
import ./tower { expect_tower }

test "a song comes back from its link" (stated_key: Key?, name: Name?) {
  shared = Song { ..each(Example.all).song(), stated_key, name }
  expect song_in(fragment(shared)) == shared
}

test "any song comes back from its link" (sketch: Sketch) {
  expect song_in(fragment(sketch.song())) == sketch.song()
}

// People keep links, so this text has to go on opening, whatever the page writes by then.
test "a link from the first version still opens" {
  kept = "song=eyJjaG9ydXMiOiJG4pmvbTcgfCBEzpQvQSIsInN0YXRlZF9rZXkiOnsidG9uaWMiOjYsIm1vZGUiOiJt"
    + "aW5vciJ9LCJmbG9vcnMiOlt7ImlkIjoxLCJzaGlmdCI6LTUsImxpZnQiOnsic3R5bGUiOiJ0aGVhdHJpY2FsI"
    + "iwiYmVhdHMiOjcsImNob2ljZSI6Mn19XSwidGVtcG8iOjc2LCJncm9vdmUiOiJiYWxsYWQifQ"

  // The third pivot from F♯ minor to C♯ minor was E.
  pick = Pick { above_tonic: 3, kind: :major }
  expect song_in(kept) == Song {
    chorus: "F♯m7 | DΔ/A",
    stated_key: Key { tonic: 6, mode: :minor },
    floors: [Floor { id: 1, shift: -5, lift: Lift { style: :theatrical, beats: 7, pick } }],
    tempo: 76,
    groove: :ballad,
  }
}

test "a link from before bridges were written still opens" {
  kept = `{"stet_version":2,"name":"Up","chorus":"C","floors":[{"id":1,"shift":2,"lift":`
    + `{"style":"abrupt","beats":7,"pick":{"above_tonic":2,"kind":"minor"}}}],"tempo":76,"groove":"pop"}`
  lift = Lift { style: :abrupt, beats: 7, pick: Pick { above_tonic: 2, kind: :minor } }
  expect song_in("song={codec.base64_url(kept)}")
    == Song { name: "Up", chorus: "C", floors: [Floor { id: 1, shift: 2, lift }], tempo: 76 }
}

test "a link that breaks a limit is refused" {
  forged = each(
    `{"chorus": "C H"}`,
    `{"chorus": "C", "tempo": 0}`,
    `{"stet_version": 2, "chorus": "C", "name": "` + "x".repeat(61) + `"}`,
    `{"chorus": "C", "floors": [{"id": 1, "shift": 13}]}`,
    `{"chorus": "C", "floors": [{"id": 1, "shift": 1, "lift": {"beats": 1}}]}`,
    `{"stet_version": 2, "chorus": "C", "floors": [{"id": 1, "shift": 1, "lift": `
      + `{"written": {"text": "G H"}}}]}`,
  )
  expect song_in("song={codec.base64_url(forged)}") is none
}

test "floors that share an id are told apart" {
  forged = `{"chorus": "C", "floors": [{"id": 7, "shift": 1}, {"id": 7, "shift": 2}]}`
  found = song_in("song={codec.base64_url(forged)}") else panic("it was refused")
  expect found.floors.map(floor => floor.id) == [1, 2]
}

test "a copied link opens the whole song in another browser, and can be passed on" with test_tabs {
  set_time_limit(120s)
  address = copied_address(skyscraper().open())
  friend = open_tab(address, browser: "friend")
  expect_tower(friend, skyscraper())
  expect (friend.value("Tempo"), friend.value("Groove")) == ("180", "disco")

  // Each test browser gets the page from a host of its own.
  expect copied_address(friend, host: "browser-2.page.test") == address
}

test "a friend who opens a link keeps their own song until they edit" with test_tabs {
  tab = open_tab("/")
  tab.type("Chorus chords", "D A")
  address = copied_address(tab)

  friend = open_tab("/", browser: "friend")
  friend.type("Chorus chords", "E B")
  visit = open_tab(address, browser: "friend")
  friend.reload()
  expect (chords(visit, 0), chords(friend, 0)) == ("D A", "E B")

  visit.type("Chorus chords", "D A G")
  expect visit.address() == "/" and visit.is_focused("Chorus chords")
  visit.reload()
  expect chords(visit, 0) == "D A G"
}

test "a damaged link or save gives the first song" with test_tabs {
  tab = open_blank_tab()
  tab.store(:local, "song", `{"chorus": "nonsense"}`)
  tab.visit("/#song=eyJjaG9")
  expect chords(tab, 0) == "C G Am F" and tab.is_visible("That link’s song couldn’t be read.")
}

test "a kept song whose chorus can't be typed any more still opens, with a warning" with test_tabs {
  kept = json.encode(Song { chorus: "C7-b9 A–" })
  tab = open_tab("/#song={codec.base64_url(kept)}")
  expect chords(tab, 0) == "C7 B9 A" and tab.has_text(css(".mistake"), "“A–”")
}

test "a link has the chorus that's on the tower, and never a draft" {
  plain = Song { chorus: "C", floors: [Floor { id: 1, shift: 2 }] }
  floor = Floor { id: 1, shift: 2, lift: Lift { draft: "E" } }
  drafted = Song { chorus: "C", draft: "D", floors: [floor] }
  expect fragment(drafted) == fragment(plain)
  expect song_in("song={codec.base64_url(json.encode(drafted))}") == plain
}
