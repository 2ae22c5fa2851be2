// Divides the ascent into bars.
import ./ascent { Section, beats_in }
import ./stint { beats_per_bar }

// From the beat `start` until the next meter, each bar has this many beats.
pub data Meter { start: Int, beats: Int } where beats >= 1

// The beat is a whole number of bars into a meter, and no later meter has begun before it.
spec fn is_bar_line(all: [Meter], beat: Int) -> Bool {
  any i in 0..all.size {
    all[i].start <= beat
      and (beat - all[i].start) % all[i].beats == 0
      and every later in i + 1..all.size { all[later].start >= beat }
  }
}

// The meter at the start, and each change of it. A bridge that isn't whole bars of four is one bar
// of its own length.
pub fn meters(sections: [Section]) -> List<Meter> {
  // Every chorus and bridge starts on a bar line, and so does the finish.
  claim every i in 0..sections.size { is_bar_line(result, beats_in(sections[..i])) }

  var found = List<Meter>(), start = 0
  for done, section in sections {
    invariant start == beats_in(sections[..done])

    // So a meter that begins here can't move an earlier section's bar line.
    invariant every i in 0..done { beats_in(sections[..i]) <= start }

    // The earlier sections stay on bar lines, and the last meter has had only whole bars.
    invariant every i in 0..done { is_bar_line(found, beats_in(sections[..i])) }
    invariant if found.last() is some(last) {
      last.start <= start and (start - last.start) % last.beats == 0
    }

    length = section.beats()
    beats = if length % beats_per_bar == 0 { beats_per_bar } else { length }
    if found.last()?.beats != beats { found.push(Meter { start, beats }) }
    start += length
  }

  found
}
