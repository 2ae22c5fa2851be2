// The song that's being worked on.
import ./ascent
import ./examples

pub var song = examples.first_song
pub live sections = ascent.sections(@song)
