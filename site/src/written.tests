import ./key { Key }
import ./sketches { Bar, dealt, typed, typed_entry }
import ./typing { objection_to_bridge }

const c_major = Key { tonic: 0, mode: :major }

// The chords and their beats, as in "F:3 G:1".
fn played(text: Str, beats: Beats) -> Text? {
  stints = try timed(parse(text), beats)
  stints.map(stint => "{names.symbol(stint.chord, c_major)}:{stint.beats}").join(" ")
}

test played {
  "F G/B Em7 A7", 4      => "F:1 G/B:1 Em7:1 A7:1"
  "Bb C", 4              => "B♭:2 C:2"
  "Bm7 Am7 D7", 4        => "Bm7:2 Am7:1 D7:1"
  "F (3) G Em7 A7", 8    => "F:3 G:2 Em7:2 A7:1"
  "F (3) G Em7 A7", 6    => "F:3 G:1 Em7:1 A7:1"
  "F (3) G Em7 A7", 5    => none
  "G (2) A7 (2)", 4      => "G:2 A7:2"
  "G (2) A7 (2)", 8      => none
  "G (1) N.C. (1) A7", 4 => "G:1 N.C.:1 A7:2"
  "n.c.", 4              => "N.C.:4"
  "C (8)", 8             => "C:8"
  "C D E", 2             => none
}

type Few = List<Entry> where 1 <= it.size <= 8

test "beats are shared as if they were dealt round, for any mix of small counts" {
  (size, beats) = (each(1..=8), each(2..=8))
  for mix in 0..3.pow(size) {
    counts = List.filled_by(size, i => Count.of(mix / 3.pow(i) % 3))
    stints = timed(counts.map(count => Entry { chord: none, count }), beats)
    expect stints.map(all => all.map(stint => stint.beats)) == dealt(counts, beats)
  }
}

test "any chords and counts are read as they're typed, whatever is between them" (entries: Few) {
  text = entries.map(typed_entry).join(each(" ", "\u{a0}", "\n", ", ", ",", "-", " - ", "–", " — "))
  expect objection_to_bridge(text) is none and parse(text) == entries
}

test "chords are spelled and separated just as in a chorus" (chords: Bar) {
  gap = each("", " ", "\t-", "-", "- ", "–", "– ", " –", "—,", "--", "/", ";", " b9 ")
  text = chords.map(typed).join(gap)
  expect (objection_to_bridge(text) is none) == (typing.objection_to(text) is none)
}

test "a mistake is refused, with its reason" {
  (text, reason) = each(
    ("G A7 H7", "doesn’t know “H7”"),
    ("A– D7", "doesn’t know “A–”"),
    ("A– (2) D7", "doesn’t know “A–”"),
    ("A- (2) D7", "doesn’t know “A-”"),
    ("C7 b9", "can’t add “b9”"),
    ("N.C", "doesn’t know “N.C”"),
    ("G(2) A7", "can’t count “G(2)”"),
    ("G (0) A7", "can’t count “(0)”"),
    ("G (9)", "can’t count “(9)”"),
    ("G (12)", "can’t count “(12)”"),
    ("G (2", "can’t count “(2”"),
    ("(2) G", "can’t count “(2)”"),
    ("G (1) (2)", "can’t count “(2)”"),
    ("A–(2) D7", "follows its chord and a space"),
    ("G, (2)", "follows its chord and a space"),
    ("G -\u{a0}(2)", "follows its chord and a space"),
    ("G | A7", "no bar lines"),
    ("C D E F G A B C N.C.", "at most 8 chords"),
    (",", "Type a few chords"),
  )
  expect objection_to_bridge(text)?.contains(reason) == true
}
