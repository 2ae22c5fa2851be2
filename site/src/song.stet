// All that the songwriter has decided. The rest is worked out from this.
import json { Json }
import unicode
import ./chord { Pitch, interval, octave }
import ./chorus
import ./key { Key, signature_shift }
import ./lift { Lift }
import ./song_v1 { SongV1 }
import ./stint { Stint }
import ./typing

// Beyond these, the bass is inaudible or the tune is shrill.
pub const lowest_shift = -5
pub const highest_shift = 12

// Semitones above the ground floor.
pub type Shift = Int where lowest_shift <= it <= highest_shift

// This doesn't count the ground floor.
pub const max_floors = 12

pub const slowest_tempo = 60
pub const fastest_tempo = 180
pub type Tempo = Int where slowest_tempo <= it <= fastest_tempo

pub table Groove | label: Str {
  pop            | "Stadium pop"
  ballad         | "Power ballad"
  disco          | "Disco"
}

pub Groove is Json

// A floor above the ground, and the lift that reaches it.
pub data Floor { key id: Int, shift: Shift, lift: Lift = Lift {} }
pub Floor is Json

pub type Floors = List<Floor> where it.size <= max_floors
pub type ChorusText = Text where chorus.mistake_in(it) is none

pub const longest_name = 60
pub type Name = Text where it.char_count() <= longest_name

// If there's no `stated_key`, it's guessed from the chorus. The floors go from the bottom up.
// `draft` is what's in the chorus field, while that has a mistake.
pub data Song {
  name: Name? = none,
  chorus: ChorusText,
  draft: Text? = none,
  stated_key: Key? = none,
  floors: Floors = [],
  tempo: Tempo = 120,
  groove: Groove = :pop,
}

pub Song is Json {
  is_saved = true
  version = 2
  fn upgrade(take old: SongV1) -> Song { old.upgraded() }
}

// The floors are numbered afresh, since text from outside could give two of them the same id.
pub fn from_json(text: Str) -> Song? {
  claim if result is some(song) {
    every i in 0..song.floors.size { song.floors[i].id == i + 1 }
  }

  (try json.try_decode<Song>(text)).renumbered()
}

// Songs that differ only in their floors' ids are equal after this.
pub fn Song.renumbered(self) -> Song {
  floors = List.filled_by(@floors.size, i => Floor { ..@floors[i], id: i + 1 })
  Song { ..self, floors }
}

pub fn Song.typed(self) -> Text { @draft else @chorus }

// A floor's written chords have moved just as its key signature has, and its lift is otherwise the
// same.
spec fn has_followed(after: Lift, before: Lift, was_in: Key, is_in: Key) -> Bool {
  after == before.transposed(signature_shift(was_in, is_in))
}

// The same of every floor, when it's the ground floor's key that may have changed.
spec fn have_all_followed(after: Song, before: Song) -> Bool {
  after.floors.size == before.floors.size and every i, floor in before.floors {
    after.floors[i] == Floor { ..floor, lift: after.floors[i].lift }
      and has_followed(
        after.floors[i].lift,
        floor.lift,
        before.home().transposed(floor.shift),
        after.home().transposed(floor.shift),
      )
  }
}

// The ground floor was in this key, so every floor's has changed with it.
fn Song.move_bridges_from(edit self, was_in: Key) {
  is_in = @home()
  @floors = @floors.map(floor => {
    moved = signature_shift(was_in.transposed(floor.shift), is_in.transposed(floor.shift))
    Floor { ..floor, lift: floor.lift.transposed(moved) }
  })
}

// Text that has a mistake leaves the song with the last chorus that didn't.
pub fn Song.type_chorus(edit self, text: Str) {
  claim @typed() == text
  claim @chorus == (if typing.objection_to(text) is none { text } else { old @chorus })
  claim have_all_followed(self, old self)

  if typing.objection_to(text) is none {
    was_in = @home()
    @chorus = text
    @draft = none
    @move_bridges_from(was_in)
  } else {
    @draft = text
  }
}

// With no key, the song goes back to the guess.
pub fn Song.state_key(edit self, key: Key?) {
  claim self == Song { ..old self, stated_key: key, floors: @floors }
  claim have_all_followed(self, old self)

  was_in = @home()
  @stated_key = key
  @move_bridges_from(was_in)
}

pub fn Song.type_bridge(edit self, id: Int, text: Str) {
  for edit floor in @floors {
    if floor.id == id { floor.lift.type_chords(text) }
  }
}

pub fn Song.without_drafts(self) -> Song {
  floors = @floors.map(floor => Floor { ..floor, lift: Lift { ..floor.lift, draft: none } })
  Song { ..self, draft: none, floors }
}

// Text that's too long is cut short. Spaces at its ends are kept, since more may be typed.
pub fn Song.type_name(edit self, text: Str) {
  var kept = ""
  for letter in text.chars {
    if kept.char_count() >= longest_name { break }
    kept.push_char(letter)
  }

  @name = if kept.is_blank() { none } else { kept }
}

// A name of only spaces is no name, even if a link has one.
pub fn Song.shown_name(self) -> Text? {
  name = try @name
  if name.is_blank() { none } else { unicode.trim(name) }
}

pub fn Song.stints(self) -> List<Stint> {
  chorus.parse(@chorus) catch _ { panic("a ChorusText has no mistakes") }
}

pub fn Song.home(self) -> Key { @stated_key else chorus.guess_key(@stints()) }

pub fn Song.top_shift(self) -> Shift { @floors.last()?.shift else 0 }

pub fn Song.top_key(self) -> Key { @home().transposed(@top_shift()) }

pub fn Song.is_full(self) -> Bool { @floors.size >= max_floors }

// Adds a floor in the next key up that has this tonic, or an octave lower if that's too high.
pub fn Song.stack(edit self, tonic: Pitch) {
  spec before = old @floors
  claim if before.size == 12 {
    @floors == before
  } else {
    @floors.size == before.size + 1 and @floors[..before.size] == before
  }

  // An edit finds its floor by id, so a shared one would change two floors.
  claim if before.size < 12 {
    every floor in before { floor.id != @floors[before.size].id }
  }

  if @is_full() { return }
  above = @top_shift() + interval(@top_key().tonic, tonic)
  var id = 1
  while @floors.any(floor => floor.id == id) { id += 1 }
  @floors =
    @floors + [Floor { id, shift: if above > highest_shift { above - octave } else { above } }]
}

pub fn Song.remove_floor(edit self, id: Int) { @floors = @floors.filter(floor => floor.id != id) }

// If the floor goes to another key, its written chords go with it.
pub fn Song.replace_floor(edit self, changed: Floor) {
  claim self == Song { ..old self, floors: @floors }
  claim @floors.size == old @floors.size and every i, floor in old @floors {
    if floor.id == changed.id {
      @floors[i] == Floor { ..changed, lift: @floors[i].lift }
        and has_followed(
          @floors[i].lift,
          changed.lift,
          @home().transposed(floor.shift),
          @home().transposed(changed.shift),
        )
    } else {
      @floors[i] == floor
    }
  }

  home = @home()
  @floors = @floors.map(floor => if floor.id == changed.id {
    moved = signature_shift(home.transposed(floor.shift), home.transposed(changed.shift))
    Floor { ..changed, lift: changed.lift.transposed(moved) }
  } else {
    floor
  })
}
