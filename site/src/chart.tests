import ./lift { Lift }
import ./musician { Notes, notes_of, notes_of_role, share_a_chord }
import ./sketches { Rigging, Sketch, notes_named, typed }
import ./song { Floor, Shift }
import ./written { Written }

fn key_of(chorus_line: Str) -> Text { chorus_line.cut(':').0.replace("Chorus in ", "") }

// A role is written as "V in C major", or as "VI7 from outside C major".
fn expect_role(written: Str, chord: Str, key: Str) {
  ending = if notes_of(chord).are_in(key) { " in {key}" } else { " from outside {key}" }
  expect written.strip_suffix(ending).map(numeral => notes_of_role(numeral, key))
    == notes_of(chord).over_root()
}

fn beats_in(length: Str) -> Int {
  length.cut(' ').0.to_int() else panic("not a number of beats")
}

// The first line is the lift's heading, and each of the others has a chord.
fn expect_bridge(lines: [Str], below: Str, above: Str, floor: Rigging) {
  expect lines[0].ends_with("where no pivot exists") == not share_a_chord(below, above)
  var played = List<(Notes?, Int)>(), has_pivot = false
  for line in lines[1..] {
    parts = line.replace(":", ",").split(',').list().map(part => Text(part.trim()))
    if parts is ["N.C.", rest] {
      played.push((none, beats_in(rest)))
      continue
    }

    [chord, purpose, length, old_role, new_role] = parts else panic("a chord's line has five parts")
    if purpose == "pivot" {
      expect notes_of(chord).are_in(below) and notes_of(chord).are_in(above)
      has_pivot = true
    }

    expect_role(old_role, chord, below)
    expect_role(new_role, chord, above)
    played.push((notes_named(chord), beats_in(length)))
  }

  expect played.sum(((_, beats)) => beats) == floor.beats
  expect lines[0].ends_with("Pivot not used") == (share_a_chord(below, above) and not has_pivot)
  expect played.all(((notes, _)) => notes == floor.as_played(notes, above))
  if floor.own_bridge(above) is some(own) { expect played == own }
}

test "a musician who reads any song's chart plays that song" (sketch: Sketch) {
  chart = write(sketch.song())
  lines = chart.lines()
  choruses = List.filled_by(lines.size, i => i).filter(i => lines[i].starts_with("Chorus in "))
  expect choruses.size == sketch.floors.size + 1 and lines[0].starts_with("{sketch.tempo} bpm")
  for level, at in choruses {
    shift = if level == 0 { 0 } else { sketch.floors[level - 1].shift }
    words = (lines[at].cut(':').1 else "").words().list()
    expect words.filter(word => not word.starts_with("(")).map(name => notes_of(name))
      == sketch.bars.flat_map(bar => bar.map(chord => notes_of(typed(chord)).raised(shift)))
  }

  for level, floor in sketch.floors {
    (below, above) = (choruses[level], choruses[level + 1])
    expect_bridge(lines[below + 1..above], key_of(lines[below]), key_of(lines[above]), floor)
  }
}

fn bridge_of(text: Str, shift: Shift = 2) -> List<Text> {
  floor = Floor { id: 1, shift, lift: Lift { written: Written { text } } }
  chart = write(Song { chorus: "C G Am F", floors: [floor] })
  chart.lines().filter(line => line.starts_with(" ")).map(line => Text(line.trim()))
}

test "the chart labels written chords, and says when a pivot isn't used" {
  expect bridge_of("F G/B N.C. A7") == [
    "Smooth lift",
    "F, written, 1 beat: IV in C major, ♭III from outside D major",
    "G/B, pivot, 1 beat: V in C major, IV in D major",
    "N.C., 1 beat",
    "A7, written, 1 beat: VI7 from outside C major, V7 in D major",
  ]
  expect bridge_of("N.C.") == ["Smooth lift. Pivot not used", "N.C., 4 beats"]
  expect bridge_of("N.C.", shift: 6) == ["Smooth lift, where no pivot exists", "N.C., 4 beats"]
}
