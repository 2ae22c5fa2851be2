import codec
import test_tabs { BrowserTab, css, open_blank_tab, role }
import ./ascent
import ./examples { Example }
import ./names
import ./your_songs { listed }

// What the last release that saved places offered, for a lift by each interval.
const old_lists: List<(Text, List<Text>)> = [
  (
    "C",
    [
      "Am F Dm C Em G", "", "G Em", "Csus2 Csus4 Fsus2 Gsus4", "Asus2 Esus4", "Dm F Am C", "",
      "Em C Am G", "Fsus2 Csus4", "Dsus2 Asus2 Asus4 Esus4", "Dm F", "",
    ],
  ),
  (
    "Am",
    [
      "F Dm C G Am Em", "", "G Em", "Fsus2 Csus2 Csus4 Gsus4", "Asus2 Esus4", "F C Dm Am", "",
      "C Am G Em", "Fsus2 Csus4", "Dsus2 Asus2 Asus4 Esus4", "F Dm", "",
    ],
  ),
]

test "an older song opens on the pivot that it had, whatever its lift and its place" {
  (chorus, lists) = each(old_lists)
  for shift in 0..12 {
    offered = lists[shift].words().list()
    for choice in 0..=6 {
      old_text = json.fill(
        `{"chorus": ?, "floors": [{"id": 1, "shift": ?, "lift": {"choice": ?}}]}`,
        chorus,
        shift,
        choice,
      )
      opened = song.from_json(old_text) else panic("it was refused")
      :bridge(built) = ascent.sections(opened)[1].part else panic("not a bridge")
      if (offered.get(choice) else offered.first()) is some(had) {
        expect built.plain_pivot().map(chord => names.chord_name(chord, built.from)) == had
      } else {
        expect built.lift.pick is none
      }

      expect song.from_json(json.encode(opened)) == opened
    }
  }
}

test "an example that was saved before is still that example, with no picks" {
  saved = `{"chorus":"Am F Dm E7","floors":[`
    + `{"id":1,"shift":2,"lift":{"style":"theatrical","beats":8,"choice":0}},`
    + `{"id":2,"shift":3,"lift":{"style":"abrupt","beats":4,"choice":0}},`
    + `{"id":3,"shift":5,"lift":{"style":"theatrical","beats":4,"choice":0}}`
    + `],"tempo":132,"groove":"disco"}`
  expect song.from_json(saved) == Example.contest.song()
}

test "an older song keeps a chorus that has a mistake" {
  expect song.from_json(`{"chorus": "C", "draft": "C H"}`) == Song { chorus: "C", draft: "C H" }
}

test "a song on an older shelf isn't listed twice for the ids of its floors" with test_tabs {
  tab = open_blank_tab()
  tab.store(:local, "shelf", `{"songs": [{"chorus": "E B", "floors": [{"id": 2, "shift": 7}]}]}`)
  tab.visit("/")
  tab.click("Your songs")
  tab.click("E B · 1 lift, 120 bpm")
  expect listed(tab) == ["E B · 1 lift, 120 bpm"]
}

const three_lifts = `{"chorus":"Am F Dm E7","floors":[`
  + `{"id":1,"shift":3,"lift":{"style":"smooth","beats":4,"choice":0}},`
  + `{"id":2,"shift":6,"lift":{"style":"smooth","beats":4,"choice":3}},`
  + `{"id":3,"shift":7,"lift":{"style":"smooth","beats":4,"choice":0}}`
  + `],"tempo":120,"groove":"pop"}`

fn pivots_drawn(tab: BrowserTab) -> Text { tab.texts(css(".pivot .name")).join(" ") }

type Source = last_saved | listed | linked

test "an older song's pivots outlast a change and a reload, wherever it's from" with test_tabs {
  tab = open_blank_tab()
  source = each(Source.all)
  if source != :linked {
    tab.store(:local, "shelf", `{"songs":[` + three_lifts + `]}`)
  }

  if source == :last_saved { tab.store(:local, "song", three_lifts) }
  tab.visit(if source == :linked { "/#song={codec.base64_url(three_lifts)}" } else { "/" })
  if source == :listed {
    tab.click("Your songs")
    tab.click("Am F Dm E7 · 3 lifts, 120 bpm")
  }

  expect pivots_drawn(tab) == "Fsus2 B♭sus4 C♭"
  tab.type("Tempo", "90")
  tab.reload()
  expect (pivots_drawn(tab), tab.value("Tempo")) == ("Fsus2 B♭sus4 C♭", "90")
  expect listed(tab) == ["Am F Dm E7 · 3 lifts, 90 bpm"]
}
