// Towers to start from.
import ./bridge { Beats, Lift }
import ./route { Style }
import ./song { Floor, Shift, Song }

fn floors(plan: [(Shift, Style, Beats)]) -> List<Floor> {
  List.filled_by(plan.size, i => {
    (shift, style, beats) = plan[i]
    Floor { id: i + 1, shift, lift: Lift { style, beats } }
  })
}

// This shows each style once, and its last lift has no pivot.
pub const first_song = Song {
  chorus: "C G Am F",
  floors: floors([(2, :smooth, 4), (7, :theatrical, 8), (8, :abrupt, 4)]),
}
