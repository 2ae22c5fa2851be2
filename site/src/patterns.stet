// What each player does, with a character for each sixteenth of a bar. An "x" plays all of the
// player's notes, a digit plays just one of them, a "-" holds, and a "." rests. Patterns repeat.
import ./lift { Style }
import ./song { Groove }

// `note` is a MIDI number. It's the lowest that an instrument plays on the ground floor, or a
// drum's place in the General MIDI kit.
pub table Instrument | note: Int | is_drum: Bool {
  bass               | 33        | false
  piano              | 55        | false
  strings            | 52        | false
  brass              | 58        | false
  lead               | 65        | false
  kick               | 36        | true
  snare              | 38        | true
  hat                | 42        | true
  tom                | 45        | true
  crash              | 49        | true
}

pub type Line = (Instrument, Text)

pub table groove_lines(groove: Groove) -> List<Line> {
  :pop    => [
    (:bass, "0-0-0-0-0-0-0-0-"),
    (:piano, "x--x--x-x--x--x-"),
    (:kick, "x.....x.x......."),
    (:snare, "....x.......x..."),
    (:hat, "x.x.x.x.x.x.x.x."),
  ]
  :ballad => [
    (:bass, "0-----0-0-------"),
    (:piano, "x-1-2-3-4-3-2-1-"),
    (:kick, "x......xx......."),
    (:snare, "....x.......x..."),
    (:hat, "x...x...x...x..."),
  ]
  :disco  => [
    (:bass, "0-1.0-1.0-1.0-11"),
    (:piano, "x..x..x...x..x.."),
    (:kick, "x...x...x...x..."),
    (:snare, "....x.......x..."),
    (:hat, "..x...x...x...xx"),
  ]
}

// A key change is easier to hear when there's a tune to recognize.
pub table tune(groove: Groove) -> Text {
  :pop    => "2--2--1-2---0-1-2--1--0-1-----..0--0--1-2---1-2-2--1--1-0-----.."
  :ballad => "1-----0-1---2---2-----1-1-----..0---1---2-----1-2---1---0-----.."
  :disco  => "2-.2-.2-1-0-1-..2-.1-.0-----....0-.0-.1-2-1-2-..2-.1-.0-1---...."
}

pub table bridge_lines(style: Style) -> List<Line> {
  :smooth     => [(:bass, "-"), (:piano, "x-2-"), (:kick, "x......."), (:hat, "x.")]
  :theatrical => [(:bass, "0---"), (:brass, "x-xx----"), (:kick, "x..."), (:snare, "x")]
  :abrupt     => [(:bass, "-"), (:piano, "-")]
}

// These are the last beat of an abrupt bridge, and the last chord of the song.
pub const door_kick: List<Line> = [(:brass, "-"), (:kick, "x.x."), (:snare, "xx.."), (:tom, "..xx")]
pub const last_chord: List<Line> = [(:bass, "-"), (:piano, "-"), (:brass, "-"), (:kick, "-")]
