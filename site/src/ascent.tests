import ./lift { Lift }
import ./names

const two_lifts = Song {
  chorus: "C G/B | Am",
  floors: [
    Floor { id: 1, shift: 2 },
    Floor { id: 2, shift: -1, lift: Lift { style: :abrupt, beats: 3 } },
  ],
}

test "floors and bridges take turns, and end on the top floor's home chord" {
  written = sections(two_lifts)
    .map(section => section.stints.map(held => names.symbol(held.chord, section.key)).join(" "))
  expect written == ["C G/B Am", "G Em7 A7", "D A/C♯ Bm", "Esus2 F♯7", "B F♯/A♯ G♯m", "B"]
}

test "each beat falls on one chord" {
  all = sections(two_lifts)
  expect length(all) == 8 + 4 + 8 + 3 + 8 + 4
  expect start_of(all, 3, place: 1) == 22
  expect spot_at(all, 21) == Spot { section: 3, place: 0 }
  expect spot_at(all, 22) == Spot { section: 3, place: 1 }
  expect spot_at(all, 23) == Spot { section: 4, place: 0 }
  expect spot_at(all, 35) is none
}
