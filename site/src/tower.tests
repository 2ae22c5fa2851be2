import test_tabs { BrowserTab, css, open_tab }
import ./chord { Chord }
import ./helpers { beats_drawn, chords, drawn, keys, texts }
import ./key { Key, Mode }
import ./lift { Style }
import ./musician { notes_of, notes_of_role, scale_of, share_a_chord }
import ./sketches {
  Rigging, Sketch, notes_named, skyscraper, twelve_intervals, typed, written_skyscraper,
}

with test_tabs

test "each floor shows the chorus in its own key" {
  tab = open_tab("/")
  expect keys(tab) == "C major, D major, G major, A♭ major"
  expect tab.texts(css(".plaque small"))
    == ["Ground", "Floor 1 · +2", "Floor 2 · +7", "Floor 3 · +8"]
  expect [0, 2, 4, 6, 7].map(section => chords(tab, section))
    == ["C G Am F", "D A Bm G", "G D Em C", "A♭ E♭ Fm D♭", "A♭"]
}

test "each bridge chord has its role in the old key and the new" {
  tab = open_tab("/")
  expect chords(tab, 1) == "G Em7 A7"
  expect drawn(tab, 1, ".purpose") == "pivot approach dominant"
  expect drawn(tab, 1, ".old") == "in C V iii7 (VI7)"
  expect drawn(tab, 1, ".new") == "in D IV ii7 V7"
  expect tab.is_visible("A7, dominant, 1 beat: VI7 from outside C major, V7 in D major")

  expect chords(tab, 3) == "Em Cm7 E♭ F"
  expect drawn(tab, 3, ".old") == "in D ii (♭vii7) (♭II) (♭III)"
  expect drawn(tab, 3, ".new") == "in G vi (iv7) (♭VI) (♭VII)"
}

test "only the bridge that has no pivot says so" {
  tab = open_tab("/")
  expect [1, 3, 5].map(section => drawn(tab, section, ".no-pivot")) == ["", "", "No pivot"]
  expect [1, 3, 5].map(section => drawn(tab, section, ".pivot .name")) == ["G", "Em", ""]
}

test "a chord is drawn as wide as it's long" {
  tab = open_tab("/")
  tab.type("Chorus chords", "C F G | C")

  // The first bar of the chorus and the first bridge both have chords of two, one and one beats.
  widths = tab.bounding_boxes(css("#section-{each(0, 1)} button")).map(box => box.width)
  expect widths[..3].map(width => (width / widths[2]).round()) == [2.0, 1.0, 1.0]
}

test "a chord's role in the new key is above it, and its role in the old key is below" {
  tab = open_tab("/")
  rows = each(
    [".pivot .new", ".pivot .load", ".pivot .old"],
    [".legend .new", ".manner", ".legend .old"],
  )
  tops = rows.map(part => tab.bounding_box(css("#section-1 {part}")).y)
  expect tops[0] < tops[1] < tops[2]
}

test "pressing a chord marks the bridge that reaches its floor" {
  tab = open_tab("/")
  tab.click("Fm")
  expect tab.texts(css(".span.selected .name")) == ["D7", "E♭7"]
}

// From here on, what's drawn is judged by reading it as a musician would.

table shares_of_a_bar(chord_count: Int) -> List<Int> {
  1    => [4]
  2    => [2, 2]
  3    => [2, 1, 1]
  else => [1, 1, 1, 1]
}

fn expect_floor(tab: BrowserTab, sketch: Sketch, level: Size) {
  shift = if level == 0 { 0 } else { sketch.floors[level - 1].shift }
  home = sketch.stated_key else sketch.song().home()
  [key, caption] = texts(tab, 2 * level, ".plaque > *") else panic("a plaque has two lines")
  expect scale_of(key)[0] == (home.tonic + shift).floor_mod(12) and key.ends_with(home.mode.name)
  if level > 0 {
    expect caption == "Floor {level} · {if shift < 0 { "−" } else { "+" }}{shift.abs()}"
  }

  expect texts(tab, 2 * level, ".name").map(name => notes_of(name))
    == sketch.bars.flat_map(bar => bar.map(chord => notes_of(typed(chord)).raised(shift)))
  expect beats_drawn(tab, 2 * level) == sketch.bars.flat_map(bar => shares_of_a_bar(bar.size))
}

fn expect_roles(tab: BrowserTab, section: Int, side: Str, key: Str) {
  expect texts(tab, section, ".legend .{side}").map(text => scale_of(text.replace("in ", "")))
    == [scale_of(key)]

  held = texts(tab, section, ".name").filter_map(name => notes_named(name))
  roles = texts(tab, section, ".numeral.{side}")
  expect roles.map(role => notes_of_role(role.replace("(", "").replace(")", ""), key))
    == held.map(notes => notes.over_root())
  expect roles.map(role => role.starts_with("(")) == held.map(notes => not notes.are_in(key))
}

// This is the bridge that leaves the floor at `level`. The band is given `played` for it.
fn expect_bridge(tab: BrowserTab, sketch: Sketch, level: Size, played: Section) {
  section = 2 * level + 1
  below = texts(tab, section - 1, ".plaque strong")[0]
  above = texts(tab, section + 1, ".plaque strong")[0]
  held = texts(tab, section, ".name").map(name => notes_named(name))
  expect held == played.stints.map(it => it.chord.map(chord => notes_of(typed(chord))))
  expect_roles(tab, section, "old", below)
  expect_roles(tab, section, "new", above)

  beats = beats_drawn(tab, section)
  expect beats == played.stints.map(it => it.beats) and beats.sum() == sketch.floors[level].beats

  has_pivot = share_a_chord(below, above)
  marked = texts(tab, section, ".pivot .name")
  expect marked.all(name => notes_of(name).are_in(below) and notes_of(name).are_in(above))

  own = sketch.floors[level].own_bridge(above)
  if own is some(expected) {
    expect List.filled_by(held.size, i => (held[i], beats[i])) == expected
    first = held.find_where(it => it is some(notes) and notes.are_in(below) and notes.are_in(above))
    expect texts(tab, section, ".purpose")
      == List.filled_by(held.size, i => Text(if i == first { "pivot" } else { "written" }))
  } else {
    // The crane's chords are over their roots, or else over the pedal, which may spoil the pivot.
    plain = held.map(notes => notes?.over_root() else panic("the crane never writes N.C."))
    expect held == plain.map(notes => sketch.floors[level].as_played(notes, above))
    expect (plain[0].are_in(below) and plain[0].are_in(above)) == has_pivot
    is_kept = held[0] is some(notes) and notes.are_in(below) and notes.are_in(above)
    expect marked.size == (if is_kept { 1 } else { 0 })
  }

  marks = texts(tab, section, ".mark")
  expect marks.has("Pivot not used") == (has_pivot and marked.is_empty())
  expect marks.has("Doesn’t fit") == (own is none and not sketch.floors[level].own.is_empty())
  expect texts(tab, section, ".pivot .purpose").all(word => word == "pivot")
  expect not texts(tab, section, ".crate:not(.pivot) .purpose").has("pivot")
  expect texts(tab, section, ".no-pivot").join("") == (if has_pivot { "" } else { "No pivot" })
  expect texts(tab, section, ".manner")[0]
    .lower_ascii()
    .starts_with(sketch.floors[level].style.name)
}

pub fn expect_tower(tab: BrowserTab, sketch: Sketch) {
  top = sketch.floors.size
  played = ascent.sections(sketch.song())
  expect tab.count(css(".tower > li")) == 2 * top + 2
  for level in 0..=top { expect_floor(tab, sketch, level) }
  for level in 0..top { expect_bridge(tab, sketch, level, played[2 * level + 1]) }

  scale = scale_of(texts(tab, 2 * top, ".plaque strong")[0])
  expect texts(tab, 2 * top + 1, ".name").map(name => notes_of(name).tones)
    == [[scale[0], scale[2], scale[4]]]
}

test "any song is drawn with the right chords, roles, beats and pivots" (sketch: Sketch) {
  set_time_limit(120s)
  expect_tower(sketch.open(), sketch)
}

test "the largest song is drawn right" {
  set_time_limit(120s)
  plain = if each(false, true) { written_skyscraper() } else { skyscraper() }
  sketch = if each(false, true) { plain.with_pedals() } else { plain }
  expect_tower(sketch.open(), sketch)
}

test "a lift by each of the twelve intervals is drawn right, in each style and mode" {
  (style, mode, has_pedal) = (each(Style.all), each(Mode.all), each(false, true))
  floors = twelve_intervals((rise, shift) => Rigging {
    shift,
    style,
    beats: 2 + rise % 7,
    pick: none,
    has_pedal,
  })

  sketch = Sketch {
    ..skyscraper(),
    bars: [[Chord(9, :sus2)]],
    stated_key: Key { tonic: 9, mode },
    floors,
  }

  tab = sketch.open()
  expect_tower(tab, sketch)
  expect tab.count(css(".no-pivot")) == (if mode == :major { 3 } else { 1 })
}
