// Reads the songs and links from when a pick was a place in the list of pivots.
import json { Json }
import ./chord { Pitch }
import ./key { Key }
import ./lift { Lift, Style }
import ./pick { Kind, Pick }
import ./song { ChorusText, Floor, Groove, Shift, Song, Tempo, max_floors }
import ./stint { Beats }

data LiftV1 { style: Style = :smooth, beats: Beats = 4, choice: Size = 0 }
pub LiftV1 is Json

data FloorV1 { key id: Int, shift: Shift, lift: LiftV1 = LiftV1 {} }
pub FloorV1 is Json

type FloorsV1 = List<FloorV1> where it.size <= max_floors

pub data SongV1 {
  chorus: ChorusText,
  draft: Text? = none,
  stated_key: Key? = none,
  floors: FloorsV1 = [],
  tempo: Tempo = 120,
  groove: Groove = :pop,
}

pub SongV1 is Json

fn in_both_signatures(from: Key, to: Key, kinds: [Kind]) -> List<Pick> {
  roots: List<Pitch> = if to.mode == :major {
    [9, 5, 2, 0, 4, 7, 11]
  } else {
    [8, 5, 3, 10, 0, 7, 2]
  }

  roots
    .flat_map(above_tonic => kinds.map(kind => Pick { above_tonic, kind }))
    .filter(pick => pick.chord_in(to).tones().all(tone => from.has(tone) and to.has(tone)))
}

// This has the list as it was then, so it mustn't follow changes to `pivots`.
fn pick_at(choice: Size, from: Key, to: Key) -> Pick? {
  has_triads = not in_both_signatures(from, to, [:major, :minor]).is_empty()
  listed = in_both_signatures(from, to, if has_triads { [:major, :minor] } else { [:sus2, :sus4] })
  if 0 < choice < listed.size { return listed[choice] }

  // Any other place gave the first. That needs no pick, unless a major V now comes before it.
  if to.mode == :minor and not has_triads { listed.first() } else { none }
}

pub fn SongV1.upgraded(self) -> Song {
  ground = Song {
    chorus: @chorus,
    draft: @draft,
    stated_key: @stated_key,
    tempo: @tempo,
    groove: @groove,
  }

  home = ground.home()

  // The floors are numbered afresh, since the shelf didn't always get them that way.
  var floors = List<Floor>()
  for i, floor in @floors {
    below = home.transposed(floors.last()?.shift else 0)
    pick = pick_at(floor.lift.choice, below, home.transposed(floor.shift))
    lift = Lift { style: floor.lift.style, beats: floor.lift.beats, pick }
    floors.push(Floor { id: i + 1, shift: floor.shift, lift })
  }

  Song { ..ground, floors }
}
