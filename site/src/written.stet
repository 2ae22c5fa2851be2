// A bridge that the songwriter writes: reading one that was typed, and fitting it to its beats.
import json { Json }
import ./chord { Chord, Pitch }
import ./chorus
import ./names { no_chord }
import ./separators
import ./stint { Beats, Stint, max_beats, total_beats }

pub const max_chords = 8

pub type Count = Int where 1 <= it <= max_beats

// A chord, or none for N.C., and the count of beats that follows it, if any.
pub data Entry { chord: Chord?, count: Count? = none }

pub type Mistake = empty | unknown_chord(word: Text) | bad_count(word: Text) | bar_line | too_many

pub const rule_for_counts =
  "A count is from 1 to {max_beats} beats, and follows its chord and a space, as in F (3)."

pub fn Mistake.advice(self) -> Text {
  match self {
    :empty => "Type a few chords, such as G Em7 A7, or leave this blank."
    :unknown_chord(word) => chorus.Mistake.unknown_chord(word).advice()
    :bad_count(word) => "The band can’t count “{word}”. {rule_for_counts}"
    :bar_line => "A bridge has no bar lines. Give a chord its beats, as in F (3)."
    :too_many => "A bridge holds at most {max_chords} chords."
  }
}

fn read_count(word: Str) -> Count? {
  ['(', digit, ')'] = word.bytes else return none
  Count.of(try digit.to_digit(10))
}

fn read_entry(word: Str) -> Entry {
  if word.upper_ascii() == no_chord { return Entry { chord: none } }
  chord = chorus.read_chord(word) else fail Mistake.unknown_chord(word)
  Entry { chord }
}

// Reads text such as "F (3) G N.C. A7".
pub fn parse(text: Str) -> List<Entry> {
  claim if succeeds { 1 <= result.size <= 8 }

  if text.has('|') { fail Mistake.bar_line }

  var entries = List<Entry>()
  for word in separators.bridge_words(text) {
    if word.has('(') {
      count = read_count(word) else fail Mistake.bad_count(word)
      last = entries.pop() else fail Mistake.bad_count(word)
      if last.count is not none { fail Mistake.bad_count(word) }
      entries.push(Entry { ..last, count })
    } else {
      entries.push(read_entry(word))
    }
  }

  if entries.is_empty() { fail Mistake.empty }
  if entries.size > max_chords { fail Mistake.too_many }
  entries
}

pub fn mistake_in(text: Str) -> Mistake? {
  _ = parse(text) catch mistake { return mistake }
  none
}

pub type BridgeText = Text where mistake_in(it) is none

// The last text that made sense in a lift's field, and how far its chords have been raised since.
pub data Written { text: BridgeText, moved: Pitch = 0 }
pub Written is Json

pub fn Written.entries(self) -> List<Entry> {
  typed = parse(@text) catch _ { panic("a BridgeText has no mistakes") }
  typed.map(entry => Entry { ..entry, chord: entry.chord?.transposed(@moved) })
}

// These are just those chords, in their order, and each one that has a count lasts for that.
pub spec fn are_played(entries: [Entry], stints: [Stint]) -> Bool {
  stints.size == entries.size and every i in 0..entries.size {
    stints[i].chord == entries[i].chord
      and (entries[i].count is none or entries[i].count == stints[i].beats)
  }
}

// Chords with no count differ by a beat at most, and the longer ones come first.
pub spec fn share_evenly(entries: [Entry], stints: [Stint]) -> Bool {
  stints.size == entries.size and every later in 0..entries.size {
    every earlier in 0..later {
      if entries[earlier].count is none and entries[later].count is none {
        0 <= stints[earlier].beats - stints[later].beats <= 1
      }
    }
  }
}

pub fn fewest_beats(entries: [Entry]) -> Int { entries.sum(entry => entry.count else 1) }

// A chord with no count can take up any slack.
pub fn fit(entries: [Entry], beats: Beats) -> Bool {
  fewest_beats(entries) == beats
    or (fewest_beats(entries) < beats and entries.any(entry => entry.count is none))
}

// So chords are never turned away if there's any way to fill the beats with them.
pub proof fn fit_if_playable(entries: [Entry], stints: [Stint]) {
  require are_played(entries, stints)
  claim fewest_beats(entries) <= total_beats(stints)
  claim fewest_beats(entries) == total_beats(stints) or entries.any(entry => entry.count is none)

  if entries.size > 0 { fit_if_playable(entries[1..], stints[1..]) }
}

// Returns none if the chords can't fill the beats exactly, with at least one each.
pub fn timed(entries: [Entry], beats: Beats) -> List<Stint>? {
  claim (result is not none) == fit(entries, beats)
  claim if result is some(found) {
    total_beats(found) == beats and are_played(entries, found) and share_evenly(entries, found)
  }

  if not fit(entries, beats) { return none }

  var stints = List<Stint>()
  var spare = beats - fewest_beats(entries)
  var sharers = entries.count(entry => entry.count is none)
  for done, entry in entries {
    invariant total_beats(stints) + fewest_beats(entries[done..]) + spare == beats
    invariant sharers == entries[done..].count(other => other.count is none)
    invariant 0 <= spare <= 8 and (sharers > 0 or spare == 0)
    invariant are_played(entries[..done], stints) and share_evenly(entries[..done], stints)

    // What's spare would give each chord to come as many beats as an earlier one, or one fewer.
    invariant every i in 0..done {
      if entries[i].count is none {
        (stints[i].beats - 2) * sharers <= spare <= (stints[i].beats - 1) * sharers
      }
    }

    if entry.count is some(count) {
      stints.push(Stint { chord: entry.chord, beats: count })
    } else {
      extra = spare.ceil_div(sharers)
      stints.push(Stint { chord: entry.chord, beats: 1 + extra })
      spare -= extra
      sharers -= 1
    }
  }

  stints
}
