import ./bridge_edits { cranes_entries }
import ./chord { Quality }
import ./key { Mode }
import ./lift { Lift, Style }
import ./musician { fifth_of, notes_of, notes_of_role, pitch_of, scale_of, share_a_chord }
import ./pick { Pick, role_of }
import ./pivot { pivots }
import ./sketches { typed }
import ./typing
import ./written { Count, Written }

// Eight beats have room for all of a style's chords.
fn bridges(from: Key, to: Key) -> List<Bridge> {
  var picks: List<Pick?> = [none]
  for chord in pivots(from, to) { picks.push(role_of(chord, to)) }
  Style.all.flat_map(style => picks.map(pick => Bridge(from, to, Lift { style, beats: 8, pick })))
}

fn expect_role(role: Role, chord_name: Str, key: Key) {
  (notes, key_name) = (notes_of(chord_name), names.key_name(key))
  expect notes_of_role(role.numeral, key_name) == notes
  expect role.belongs == notes.are_in(key_name)

  // A key's own chord needs no sign, so its IV is never ♯III.
  if role.belongs {
    expect not role.numeral.contains("♯") and not role.numeral.contains("♭")
  }
}

test "every bridge chord's name and both of its roles stand for its notes" {
  from = Key { tonic: each(0..12), mode: each(Mode.all) }
  to = from.transposed(each(0..12))
  for bridge in bridges(from, to) {
    for place, held in bridge.stints {
      found = label(bridge, place)
      expect notes_of(found.name).tones == held.chord?.tones()
      roles = found.roles else panic("a chord has roles")
      expect_role(roles.in_old_key, found.name, from)
      expect_role(roles.in_new_key, found.name, to)
    }
  }
}

test "over a pedal, every bridge chord's name has the fifth in its bass, and its labels are true" {
  from = Key { tonic: each(0..12), mode: each(Mode.all) }
  to = from.transposed(each(0..12))
  (below, above) = (names.key_name(from), names.key_name(to))
  for plain in bridges(from, to) {
    bridge = Bridge(from, to, Lift { ..plain.lift, pedal: :fifth })
    for place in 0..bridge.stints.size {
      (found, before) = (label(bridge, place), label(plain, place))
      notes = notes_of(found.name)
      expect notes.tones == notes_of(before.name).tones and notes.bass == scale_of(above)[4]
      if notes.tones[0] != notes.bass { expect found.name.cut('/').0 == before.name }
      roles = found.roles else panic("a chord has roles")
      expect roles.in_old_key.belongs == notes.are_in(below)
      expect roles.in_new_key.belongs == notes.are_in(above)
      expect (found.purpose == :pivot)
        == (place == 0 and notes.are_in(below) and notes.are_in(above))
    }

    is_lost = share_a_chord(below, above) and label(bridge, 0).purpose != :pivot
    expect verdict(bridge).contains("but over the pedal") == is_lost
    expect verdict(bridge).starts_with("No pivot exists.") == not share_a_chord(below, above)
  }
}

test "any chord over a pedal spells it as the new key's fifth, and keeps its other letters" {
  set_time_limit(120s)
  from = Key { tonic: each(0..12), mode: each(Mode.all) }
  to = from.transposed(each(0..12))
  fifth = fifth_of(names.key_name(to))
  for root in 0..12 {
    for quality in Quality.all {
      name = typed(Chord(root, quality))
      plain = Bridge(from, to, Lift { written: Written { text: "{name} {name}" } })
      bridge = Bridge(from, to, Lift { ..plain.lift, pedal: :fifth })
      for place in 0..2 {
        (found, before) = (label(bridge, place), label(plain, place))
        expect found.name
          == (if root == pitch_of(fifth) {
            "{fifth}{quality.suffix}"
          } else {
            "{before.name}/{fifth}"
          })

        expect found.roles?.in_old_key.numeral == before.roles?.in_old_key.numeral
        expect found.roles?.in_new_key.numeral == before.roles?.in_new_key.numeral
      }
    }
  }
}

test "any written chord's name and roles stand for its notes, whether or not it comes first" {
  set_time_limit(120s)
  from = Key { tonic: each(0..12), mode: each(Mode.all) }
  to = from.transposed(each(0..12))
  for root in 0..12 {
    for quality in Quality.all {
      chord = Chord(root, quality)
      bridge = Bridge(from, to, Lift { written: Written { text: "{typed(chord)} {typed(chord)}" } })
      for place in 0..2 {
        found = label(bridge, place)
        roles = found.roles else panic("a chord has roles")
        expect notes_of(found.name) == notes_of(typed(chord))
        expect_role(roles.in_old_key, found.name, from)
        expect_role(roles.in_new_key, found.name, to)
      }
    }
  }
}

test "any chords that are written out for the field read back the same" {
  set_time_limit(120s)
  key = Key { tonic: each(0..12), mode: each(Mode.all) }
  bridge = Bridge(key, key, Lift {})
  for quality in Quality.all {
    for root in 0..12 {
      for bass in 0..12 {
        entry = Entry { chord: Chord { root, quality, bass }, count: Count.of(bass) }
        entries: List<Entry> = [entry, Entry { chord: none }, entry]
        text = as_typed(entries, bridge)
        expect typing.objection_to_bridge(text) is none and written.parse(text) == entries
      }
    }
  }
}

test "starting from the crane's keeps every chord, its name and its beats, and the pivot" {
  from = Key { tonic: each(0..12), mode: each(Mode.all) }
  to = from.transposed(each(0..12))
  for cranes in bridges(from, to) {
    text = as_typed(cranes_entries(cranes), cranes)
    own = Bridge(from, to, Lift { ..cranes.lift, written: Written { text } })
    expect own.is_written and own.stints == cranes.stints and own.pivoting() == cranes.pivoting()
    expect text.starts_with("{label(cranes, 0).name} (")
  }
}

fn share_a_triad(below: Str, above: Str) -> Bool {
  ["C", "Cm"].any(chord => scale_of(below).any(root => {
    notes = notes_of(chord).raised(root)
    notes.are_in(below) and notes.are_in(above)
  }))
}

test "the verdict is true of every pair of keys, whichever pivot is picked" {
  from = Key { tonic: each(0..12), mode: each(Mode.all) }
  to = from.transposed(each(1..12))
  (below, above) = (names.key_name(from), names.key_name(to))
  shared: List<Int> =
    scale_of(below).filter(pitch => scale_of(above).has(pitch)).map(pitch => Int(pitch))
  for bridge in bridges(from, to) {
    said = verdict(bridge)
    if share_a_triad(below, above) {
      expect said.starts_with("The pivot belongs to both keys.")
    } else if share_a_chord(below, above) {
      expect said.starts_with("These keys share no major or minor chord")
    } else {
      rest = said.strip_prefix("No pivot exists. {below} and {above} share only the notes ")
        else panic("it should say that there's no pivot")
      listed = rest.cut(',').0.replace(" and ", " ").words().list().map(note => Int(pitch_of(note)))
      expect listed == shared.sorted()
    }
  }
}
