// Generates songs for the tests. Random text is seldom a chorus, so this types one out from chords.
import json
import test_tabs { BrowserTab, open_blank_tab }
import ./bridge { Beats, Lift }
import ./chord { Chord, Quality }
import ./key { Key }
import ./pick { Pick }
import ./route { Style }
import ./song { Floor, Groove, Shift, Song, Tempo }

pub type Bar = List<Chord> where 1 <= it.size <= 4
pub type Bars = List<Bar> where 1 <= it.size <= 8

pub data Rigging { shift: Shift, style: Style, beats: Beats, pick: Pick? }
pub type Riggings = List<Rigging> where it.size <= 12

pub data Sketch { bars: Bars, stated_key: Key?, floors: Riggings, tempo: Tempo, groove: Groove }

const letters: List<Text> = ["C", "C♯", "D", "E♭", "E", "F", "F♯", "G", "A♭", "A", "B♭", "B"]

pub fn typed(chord: Chord) -> Text {
  name = "{letters[chord.root]}{chord.quality.suffix}"
  if chord.bass == chord.root { name } else { "{name}/{letters[chord.bass]}" }
}

pub fn Sketch.song(self) -> Song {
  Song {
    chorus: @bars.map(bar => bar.map(typed).join(" ") + " |").join(" "),
    stated_key: @stated_key,
    floors: List.filled_by(@floors.size, i => {
      Rigging { shift, style, beats, pick } = @floors[i]
      Floor { id: i + 1, shift, lift: Lift { style, beats, pick } }
    }),
    tempo: @tempo,
    groove: @groove,
  }
}

// Generated songs seldom reach every limit at once. This one does, and has every kind of chord.
pub fn skyscraper() -> Sketch {
  chords = List.filled_by(32, i => Chord {
    root: i * 7 % 12,
    quality: Quality.all[i % Quality.all.size],
    bass: i % 12,
  })

  shifts: List<Shift> = [12, -5, 1, 2, 2, 5, 9, 4, -1, 8, 6, 12]
  Sketch {
    bars: List.filled_by(8, bar => chords[4 * bar..4 * bar + 4]),
    stated_key: Key { tonic: 3, mode: :minor },
    floors: List.filled_by(12, i => Rigging {
      shift: shifts[i],
      style: Style.all[i % 3],
      beats: 8,
      pick: if i % 2 == 1 { Pick { above_tonic: 10, kind: :major } } else { none },
    }),
    tempo: 180,
    groove: :disco,
  }
}

// Opens the page with this as its saved song.
pub fn Sketch.open(self) -> BrowserTab {
  tab = open_blank_tab()
  tab.store(:local, "song", json.encode(@song()))
  tab.visit("/")
  tab
}

pub fn two_storeys(home: Key, rigging: Rigging) -> Sketch {
  Sketch {
    bars: [[home.home_chord()]],
    stated_key: home,
    floors: [rigging],
    tempo: 120,
    groove: :pop,
  }
}
