test "floors are stacked upward, until they have to drop an octave" {
  var song = Song { chorus: "G Em C D" }
  for tonic in [9, 2, 7, 8] { song.stack(tonic) }
  expect song.floors.map(floor => floor.shift) == [2, 7, 12, 1]
}

test "a new floor has the key that was asked for, unless the tower is full" (tonics: List<Pitch>) {
  var song = Song { chorus: "Am F C G" }
  for i, tonic in tonics {
    song.stack(tonic)
    if i < 12 { expect song.top_key() == Key { tonic, mode: :minor } }
  }

  expect song.floors.size == min(tonics.size, 12)
}

test "a new floor doesn't take the id of one that's still there" {
  var song = Song { chorus: "C" }
  for tonic in [1, 2] { song.stack(tonic) }
  song.remove_floor(1)
  for tonic in [3, 4] { song.stack(tonic) }
  expect song.floors.map(floor => floor.id) == [2, 1, 3]
}

test "a name is shown without the spaces round it, and a link's blank one isn't shown" {
  expect Song { chorus: "C", name: " Final, take 2\u{a0}" }.shown_name() == "Final, take 2"
  expect Song { chorus: "C", name: each("", "  ", "\u{3000}") }.shown_name() is none
}
