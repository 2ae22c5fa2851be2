import codec

test "lengths are written as in the standard's own examples" {
  expect [0, 0x7f, 0x80, 0x3fff, 0x4000].map(number => codec.hex(variable_length(number)))
    == ["00", "7f", "8100", "ff7f", "818000"]
}

test "a repeated note ends before it's struck again" {
  notes = [0, 4].map(start => Note { instrument: :piano, number: 60, start, length: 4 })
  expected =
    "4d54726b 00000020 00ff0305 7069616e6f 00c104 00913c64 60813c00 00913c64 60813c00 00ff2f00"
  expect codec.hex(player_track(:piano, notes)) == expected.replace(" ", "")
}
