// Towers to start from.
import ./lift { Lift, Style }
import ./song { Floor, Shift, Song }
import ./stint { Beats }

pub table Example | title: Str {
  tour            | "The grand tour"
  truck           | "Truck driver’s gear change"
  stools          | "Boy band leaves its stools"
  contest         | "Douze points"
  fifths          | "All twelve keys"
  bungalow        | "Just a ground floor"
}

fn floors(plan: [(Shift, Style, Beats)]) -> List<Floor> {
  List.filled_by(plan.size, i => {
    (shift, style, beats) = plan[i]
    Floor { id: i + 1, shift, lift: Lift { style, beats } }
  })
}

fn alike(shifts: [Shift], style: Style, beats: Beats) -> List<Floor> {
  floors(shifts.map(shift => (shift, style, beats)))
}

pub fn Example.song(self) -> Song {
  match self {
    // This shows each style once, and its last lift has no pivot.
    :tour => Song {
      chorus: "C G Am F",
      floors: floors([(2, :smooth, 4), (7, :theatrical, 8), (8, :abrupt, 4)]),
    }
    :truck => Song { chorus: "G Em | C D", floors: alike([1, 2, 3, 4], :abrupt, 2), tempo: 108 }
    :stools => Song {
      chorus: "Bb F/A | Gm7 Bb/F | Ebmaj7 Bb/D | Cm7 F",
      floors: floors([(3, :smooth, 4), (5, :theatrical, 4)]),
      tempo: 76,
      groove: :ballad,
    }
    :contest => Song {
      chorus: "Am F Dm E7",
      floors: floors([(2, :theatrical, 8), (3, :abrupt, 4), (5, :theatrical, 4)]),
      tempo: 132,
      groove: :disco,
    }
    :fifths => Song {
      chorus: "C Am7 | Fmaj7 G",
      floors: alike([5, 10, 3, 8, 1, 6, 11, 4, 9, 2, 7, 12], :smooth, 4),
      tempo: 144,
      groove: :disco,
    }
    :bungalow => Song { chorus: "C F G C" }
  }
}
