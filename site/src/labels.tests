import ./bridge { Lift }
import ./key { Mode }
import ./musician { notes_of, notes_of_role, pitch_of, scale_of, share_a_chord }
import ./pick { Pick, role_of }
import ./pivot { pivots }
import ./route { Style }

// Eight beats have room for all of a style's chords.
fn bridges(from: Key, to: Key) -> List<Bridge> {
  var picks: List<Pick?> = [none]
  for chord in pivots(from, to) { picks.push(role_of(chord, to)) }
  Style.all.flat_map(style => picks.map(pick => Bridge(from, to, Lift { style, beats: 8, pick })))
}

fn expect_role(role: Role, chord_name: Str, key: Key) {
  (notes, key_name) = (notes_of(chord_name), names.key_name(key))
  expect notes_of_role(role.numeral, key_name) == notes
  expect role.belongs == notes.are_in(key_name)

  // A key's own chord needs no sign, so its IV is never ♯III.
  if role.belongs {
    expect not role.numeral.contains("♯") and not role.numeral.contains("♭")
  }
}

test "every bridge chord's name and both of its roles stand for its notes" {
  from = Key { tonic: each(0..12), mode: each(Mode.all) }
  to = from.transposed(each(0..12))
  for bridge in bridges(from, to) {
    for slot, held in bridge.slots {
      found = label(bridge, slot)
      expect notes_of(found.name).tones == held.chord.tones()
      expect_role(found.in_old_key, found.name, from)
      expect_role(found.in_new_key, found.name, to)
    }
  }
}

fn share_a_triad(shared: [Int]) -> Bool {
  shared.any(
    root => shared.has((root + 7) % 12)
      and (shared.has((root + 3) % 12) or shared.has((root + 4) % 12))
  )
}

test "the verdict is true of every pair of keys" {
  from = Key { tonic: each(0..12), mode: each(Mode.all) }
  to = from.transposed(each(1..12))
  (below, above) = (names.key_name(from), names.key_name(to))
  shared: List<Int> =
    scale_of(below).filter(pitch => scale_of(above).has(pitch)).map(pitch => Int(pitch))
  said = verdict(Bridge(from, to, Lift {}))
  if share_a_triad(shared) {
    expect said.starts_with("The pivot belongs to both keys.")
  } else if share_a_chord(below, above) {
    expect said.starts_with("These keys share no major or minor chord")
  } else {
    rest = said.strip_prefix("No pivot exists. {below} and {above} share only the notes ")
      else panic("it should say that there's no pivot")
    listed = rest.cut(',').0.replace(" and ", " ").words().list().map(note => Int(pitch_of(note)))
    expect listed == shared.sorted()
  }
}
