// Reads the songs and links from when a pick was a place in the list of pivots.
import json { Json }
import ./bridge { Beats, Lift }
import ./chord { Pitch }
import ./key { Key }
import ./pick { Kind, Pick }
import ./route { Style }
import ./song { ChorusText, Floor, Groove, Shift, Song, Tempo, max_floors }

data LiftV1 { style: Style = :smooth, beats: Beats = 4, choice: Size = 0 }
pub LiftV1 is Json

data FloorV1 { key id: Int, shift: Shift, lift: LiftV1 = LiftV1 {} }
pub FloorV1 is Json

type FloorsV1 = List<FloorV1> where it.size <= max_floors

pub data SongV1 {
  chorus: ChorusText,
  draft: Text? = none,
  stated_key: Key? = none,
  floors: FloorsV1 = [],
  tempo: Tempo = 120,
  groove: Groove = :pop,
}

pub SongV1 is Json

fn in_both_signatures(from: Key, to: Key, kinds: [Kind]) -> List<Pick> {
  roots: List<Pitch> = if to.mode == :major {
    [9, 5, 2, 0, 4, 7, 11]
  } else {
    [8, 5, 3, 10, 0, 7, 2]
  }

  roots
    .flat_map(above_tonic => kinds.map(kind => Pick { above_tonic, kind }))
    .filter(pick => pick.chord_in(to).tones().all(tone => from.has(tone) and to.has(tone)))
}

// This has the list as it was then, so it mustn't follow changes to `pivots`. The first place also
// stood for no pick, and so did one past the end.
fn pick_at(choice: Size, from: Key, to: Key) -> Pick? {
  triads = in_both_signatures(from, to, [:major, :minor])
  listed = if triads.is_empty() { in_both_signatures(from, to, [:sus2, :sus4]) } else { triads }
  if choice == 0 { none } else { listed.get(choice) }
}

pub fn SongV1.upgraded(self) -> Song {
  ground = Song {
    chorus: @chorus,
    draft: @draft,
    stated_key: @stated_key,
    tempo: @tempo,
    groove: @groove,
  }

  home = ground.home()
  floors = List.filled_by(@floors.size, i => {
    FloorV1 { id, shift, lift } = @floors[i]
    below = if i == 0 { 0 } else { @floors[i - 1].shift }
    pick = pick_at(lift.choice, home.transposed(below), home.transposed(shift))
    Floor { id, shift, lift: Lift { style: lift.style, beats: lift.beats, pick } }
  })

  Song { ..ground, floors }
}
