// Puts a song in a link's fragment, and reads it back.
import codec
import json
import ./song { Song }

pub const prefix = "song="

pub fn fragment(shared: Song) -> Text {
  "{prefix}{codec.base64_url(json.encode(shared.without_drafts()))}"
}

pub fn song_in(text: Str) -> Song? {
  bytes = try codec.from_base64_exact(try text.strip_prefix(prefix), codec.base64_url_safe)
  (try song.from_json(try bytes.utf8())).without_drafts()
}
