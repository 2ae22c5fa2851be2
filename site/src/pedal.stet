// A pedal bass, which holds one note under all of a bridge's chords.
import json { Json }

// The note of the new key that the bass holds. A lift has this or none, and not a Bool, since none
// isn't saved. So a song that has no pedal is still one that an older release reads in full.
pub type Pedal = fifth
pub Pedal is Json
