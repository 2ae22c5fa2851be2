import json
import random
import test_tabs { BrowserTab, css, open_tab }
import ./chord { Chord, Quality }
import ./chorus
import ./examples { Example }
import ./helpers { FakeSpeakers, chords, keys, open_example, type_afresh }
import ./key { Mode }
import ./lift { Style }
import ./musician { notes_of }
import ./names
import ./pick { Kind, Pick }
import ./shelf { Shelf }
import ./sketches { Bar, Rigging, Sketch, skyscraper }
import ./song { Shift }
import ./speakers { Speakers }
import ./stint { Beats }
import ./tower { expect_tower }
import ./versions { Versions }

with test_tabs, Speakers = FakeSpeakers {}

test "each example opens, and Undo brings back the song before it" {
  tab = open_tab("/")
  tab.type("Chorus chords", "D A")
  example = each(Example.all)
  open_example(tab, example.title)
  expect tab.value("Chorus chords") == example.song().chorus
  expect tab.count(css(".span")) == example.song().floors.size
  tab.click("Undo")
  expect tab.value("Chorus chords") == "D A" and keys(tab) == "D major, E major, A major, B♭ major"
}

test "the tower of all twelve keys has all twelve" {
  expect Set.of(ascent.sections(Example.fifths.song()).map(section => section.key.tonic)).size == 12
}

test "a spell of typing is one step to undo" {
  tab = open_tab("/")
  tab.type("Chorus chords", "G Em C D")
  tab.focus("Tempo")
  tab.type("Chorus chords", "G D oops")
  tab.click("Undo")
  expect tab.value("Chorus chords") == "G Em C D" and tab.count(css(".mistake")) == 0
  tab.press("ctrl+z")
  expect chords(tab, 0) == "C G Am F" and tab.is_disabled("Undo")
  tab.press("ctrl+shift+z")
  expect chords(tab, 0) == "G Em C D" and tab.value("Chorus chords") == "G Em C D"
}

test "choosing what's already chosen isn't a step" {
  tab = open_tab("/")
  tab.click("Smooth")
  expect tab.is_disabled("Undo")
}

test "each slide of the tempo is its own step" {
  tab = open_tab("/")
  tab.type("Tempo", "90")
  tab.type("Tempo", "150")
  tab.click("Undo")
  expect tab.is_visible("90 bpm")
}

type FloorEdit = remove | shift(Shift) | style(Style) | beats(Beats) | pivot(place: Size) | pedal

// A floor's position is taken modulo the number of floors.
type Edit = chorus(Bar) | home(Key) | stack(Pitch) | floor(position: u8, change: FloorEdit)

type Move = make(Edit) | undo | redo | reload

fn edit_floor(tab: BrowserTab, edit sketch: Sketch, index: Size, wanted: FloorEdit) {
  tab.click(css("#section-{2 * index + 1} .crate:first-child"))
  match wanted {
    :remove => {
      tab.click(css(".floor-row.selected button.ghost"))
      sketch.floors = sketch.floors[..index] + sketch.floors[index + 1..]
    }
    :shift(shift) => {
      tab.type("To", "{shift}")
      sketch.floors[index].shift = shift
    }
    :style(style) => {
      tab.click(style.label)
      sketch.floors[index].style = style
    }
    :beats(beats) => {
      tab.type("Beats", "{beats}")
      sketch.floors[index].beats = beats
    }
    :pedal => {
      tab.click("Pedal bass")
      sketch.floors[index].has_pedal = not sketch.floors[index].has_pedal
    }
    :pivot(place) => if tab.texts(css(".verdict button")).get(place) is some(name) {
      tab.click("Pivot on {name}")
      if sketch.floors[index].has_pedal {
        // A root that's the pedal may be spelled another way than on its button.
        shown = tab.texts(css(".span.selected .name"))
        (upper, bass) = shown[0].cut('/')
        expect if bass is none { notes_of(upper) == notes_of(name) } else { upper == name }
      } else {
        expect tab.texts(css(".span.selected .pivot .name")) == [name]
      }

      tonic = sketch.song().home().tonic + sketch.floors[index].shift
      chord = chorus.read_chord(name) else panic("not a chord")
      sketch.floors[index].pick = Pick {
        above_tonic: (chord.root - tonic).floor_mod(12),
        kind: Kind.from_name(chord.quality.name) else panic("not a kind of pivot"),
      }
    }
  }
}

// Makes the edit on the page, and in the sketch too.
fn make_edit(tab: BrowserTab, edit sketch: Sketch, wanted: Edit) {
  match wanted {
    :chorus(bar) => {
      sketch.bars = [bar]
      tab.type("Chorus chords", sketch.song().chorus)
      tab.focus("Tempo")
    }
    :home(key) => {
      tab.type("It’s written in", names.key_name(key))
      sketch.stated_key = key
    }
    :stack(tonic) => if sketch.floors.size < 12 {
      tab.click(css(".piano-key:nth-child({tonic + 1})"))
      var shift: Int = sketch.floors.last()?.shift else 0
      while (sketch.song().home().tonic + shift).floor_mod(12) != tonic { shift += 1 }
      if shift > 12 { shift -= 12 }
      sketch.floors = sketch.floors + [Rigging { shift, style: :smooth, beats: 4, pick: none }]
    }
    :floor(position, wanted_there) => if not sketch.floors.is_empty() {
      index = position % sketch.floors.size
      edit_floor(tab, edit sketch, index, wanted_there)
    }
  }
}

// The model keeps every version of the song.
fn expect_tower_follows(moves: [Move]) {
  first = Sketch { ..skyscraper(), bars: [[Chord(3, :minor)]], floors: skyscraper().floors[..3] }
  tab = first.open()
  var versions = Versions<Sketch>(first)
  for i, move in moves {
    match move {
      :make(wanted) => {
        var next = versions.shown()
        make_edit(tab, edit next, wanted)
        if next != versions.shown() { versions.add(next) }
      }
      :undo => versions.undo(tab)
      :redo => versions.redo(tab)
      :reload => {
        tab.reload()
        versions = Versions(versions.shown())
      }
    }

    expect song.from_json(tab.stored(:local, "song") else "") == versions.shown().song()

    // However it's edited, the song is listed once, as it is now.
    if tab.stored(:local, "shelf") is some(text) {
      expect json.decode<Shelf>(text).songs == [versions.shown().song()]
    }

    expect (tab.is_enabled("Undo"), tab.is_enabled("Redo"))
      == (versions.can_undo(), versions.can_redo())

    // Reading the whole tower takes a second, so it's done after every fifth move and the last.
    if i % 5 == 4 or i == moves.size - 1 { expect_tower(tab, versions.shown()) }
  }
}

fn random_moves(seed: u64, count: Size) -> List<Move> {
  var dice = random.new(seed), moves = List<Move>()
  for _ in 0..count {
    (pitch, position) = (dice.below(12), u8(dice.below(256)))
    moves.push(match dice.below(15) {
      0 => :make(:chorus([Chord(pitch, Quality.all[dice.below(Quality.all.size)])]))
      1 => :make(:home(Key { tonic: pitch, mode: Mode.all[dice.below(2)] }))
      2 | 3 => :make(:stack(pitch))
      4 => :make(:floor(position, :remove))
      5 => :make(:floor(position, :shift(dice.below(18) - 5)))
      6 => :make(:floor(position, :style(Style.all[dice.below(3)])))
      7 => :make(:floor(position, :beats(dice.below(7) + 2)))
      8 => :make(:floor(position, :pivot(dice.below(4))))
      9 | 10 => :undo
      11 => :redo
      12 | 13 => :make(:floor(position, :pedal))
      else => :reload
    })
  }

  moves
}

// Removing a floor needs Chromium, where hundreds of generated sessions would take minutes. So this
// has a few long ones.
test "the saved song and the tower follow random edits, undos and reloads" {
  set_time_limit(120s)
  expect_tower_follows(random_moves(each<u64>(1, 2, 3), 30))
}

test "the tower is right after one edit of each kind" {
  set_time_limit(120s)
  expect_tower_follows([
    :undo,
    :make(:floor(1, :pivot(2))),
    :make(:floor(1, :shift(2))),
    :make(:floor(1, :pedal)),
    :make(:floor(0, :beats(3))),
    :make(:floor(2, :style(:theatrical))),
    :make(:floor(0, :remove)),
    :make(:stack(2)),
    :undo,
    :redo,
    :redo,
    :reload,
    :make(:home(Key { tonic: 6, mode: :major })),
    :make(:chorus([Chord(1, :ninth), Chord(6, :sixth)])),
  ])
}

// The model keeps every version of the chorus field, and of the chords that are on the tower.
test "whatever is typed can be undone, redone and reloaded, even if it has a mistake" {
  set_time_limit(120s)
  var dice = random.new(each<u64>(1, 2, 3))
  tab = open_tab("/")
  var versions = Versions<(Text, Text)>(("C G Am F", "C G Am F"))
  for _ in 0..25 {
    match dice.below(6) {
      0 | 1 | 2 => {
        texts: List<Text> = ["D A", "Em C", "D H7", "A– D", "C D E F G | C", "|"]
        choice = dice.below(texts.size)
        type_afresh(tab, texts[choice])
        next = (texts[choice], if choice < 2 { texts[choice] } else { versions.shown().1 })
        if next != versions.shown() { versions.add(next) }
      }
      3 => versions.undo(tab)
      4 => versions.redo(tab)
      else => {
        tab.reload()
        versions = Versions(versions.shown())
      }
    }

    expect (tab.value("Chorus chords"), chords(tab, 0)) == versions.shown()
  }
}
