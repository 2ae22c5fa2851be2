# Reviews

## 2027-01-08, after the pedal bass (d4d0cb1)

One small bug, which loses no song. The music's rules, and the pedal's, held everywhere that they were tried.

### Bugs

**1. Back from a link can show an unrelated song.**

- Input: in one tab, type `E B`. Open a second tab, stack G major there, and then open the example
  "Douze points" there. In the first tab, which still shows `E B`, open a link to `D A`, and press Back.
- Right answer: `E B`. README.md says "Back from a link shows the song that the tab had before it", and
  nobody deleted that song. Even the second tab's version of it would do.
- What it did: it showed `Am F Dm E7`, which is "Douze points" and which this tab never had open, with no
  notice. The second tab's `E B` is still under "Your songs". If that tab doesn't stack G, Back is right.

### For the owner to decide

Each of these was seen. They're deliberate, or in a gap that README.md names, but could hurt a user.

1. **A rollback drops every song's pedals.** Save a song with a pedal, open the release before this one, and
   change some *other* song. Back on this release, the first song's pedal is off, and nothing said so. The old
   list is set aside as "shelf.replaced", which the page doesn't offer. An old tab that was left open refuses to save.
2. **A pedal costs a common lift its pivot.** `Am Dm E Am` up a tone begins on G/F♯, with "Pivot not used".
   It happened on the crane's lifts by +3 and +8 in major keys, and by +2, +9 and +11 in minor keys.
3. **A stated key outlasts a new chorus, with no warning.** State C major for `C G Am F`, and retype it as
   `E B C#m A`. The floor is still "C major", and the crane pivots on G, which the chorus's real key lacks.
   Stating E major mends the crane's bridge, but a written `G A7` stays four semitones too low.
4. **The same loop gets a different guess in another key.** `C Bb F C` is guessed as C major, and so is
   `G F C G`. Retyping one as the other moves every floor by a fifth, and leaves a written `G A7` where it was.
5. **Mending a mistake can move a written bridge back.** From C to D, type `G A7 H`, and set "To" to G major.
   The bridge is C, D7. Delete the H, and it's G, A7 again, in the new key.
6. **Two ways of writing a chart are misread with no warning.** `a F C G` plays A major, though some write
   minor chords in lower case. `C | | G | |` plays two bars, though an empty bar often holds the last chord.
7. **A slow connection is blamed on the browser.** If the synthesizer takes 4 seconds to download at the first
   Play, the page says "This browser won’t make sound here", and goes on miming after it has come. Stop and
   Play again gives sound, but nothing suggests that.

### What was tried

All of it was on the built page, in Chromium.

- 250 random songs with 1,668 lifts, each with its pedals on and off, against a model written for this review. It
  compared the tower's chords, beats, pivots, marks and numerals, and the notes of the MIDI file. None differed.
- The bass that reaches the speakers, for a pressed chord and with the pedal switched in mid-bridge. Play and
  Stop before the synthesizer has loaded.
- 4,500 random edits, undos, links, Backs and deletions, mostly during play, with no panic.
- Two tabs, the previous release as an open tab and as a rollback, shortcuts from the checkbox and a select,
  the browser's own undo in the fields, and Undo in the middle of a keyboard drag.
- Odd chord text, a paste of 220,000 characters, a name that's too long, and long names over a pedal at 390
  pixels. With 200 of the largest songs saved, a key press in the name takes under 50 ms.

Nobody listened to the sound, and no other browser was tried.

## 2027-01-08, a second look at the same code (31812ee)

This looked where the review above didn't, and doesn't repeat its findings. It found one small bug, which loses no song.

### Bugs

**1. One failed download of the synthesizer silences the page until it's reloaded.**

- Input: load the page, and press Play while the server answers 503 for the synthesizer's file,
  `assets/audio-….js`. Let the server recover. Press Stop and then Play, or press a chord.
- Right answer: sound, since the browser can make it and the file is there. Failing that, the page should say
  that the download failed, and that a reload will help.
- What it did: it said "This browser won’t make sound here, so the band is miming", and was still silent after
  four more tries over a minute. A reload gave sound at once, in the same tab. This isn't the slow download in
  item 7 above, which Stop and Play mends.

### For the owner to decide

Each of these was seen. They're deliberate, or nothing rules them out, but they could hurt a user.

1. **Changing one chord, and then correcting the guess, leaves written bridges in the wrong key.** With
   `C G Am F` and a floor in D, write `G A7`. Change the F to D. The guess becomes G major, and the bridge moves
   to `D E7`. State C major, and the floor is in D again, but the bridge stays `D E7`, even once the F is back.
   README.md's rules for moving chords give just this, but the songwriter never meant to change key.
2. **P moves the panel to another lift under the keyboard's focus.** In "The grand tour", tick "Pedal bass" on the
   lift to A♭, press P to hear it, and press Space to turn it off. That pedal stays on, and the lift to D gets one
   too. The panel has followed the band, while the focus stayed on the checkbox.
3. **The MIDI file has no time signatures.** A sequencer assumes 4/4, so after a bridge of 3 beats the next
   chorus starts a beat before the bar line. Five of a bridge's seven lengths aren't whole bars.
4. **High contrast mode hides things.** With forced colors on a light theme, the keyboard has no pivot dots and
   no chorus chord lights up as it's played. The chosen style, pivot and floor are pale on white.
5. **A touch screen that's 320 pixels wide** gets a page of 360, since the header's buttons don't fit. At 360 it fits.

### What was tried

All of it was on the built page, in Chromium, and all of it held, apart from what's above.

- The sound against the drawing. After 151 random edits, jumps, rehearsals, undos and links during play, the two
  strongest notes at the speakers were always in the lit chord.
- Playing in a hidden tab, leaving the page in mid-song and coming back, and holding a key on the tempo. The
  largest song plays in real time, and takes a change of tempo in under 70 ms, or about 150 on a CPU slowed fourfold.
- 1,000 random edits, undos, links, Backs, reloads and deletions across three tabs. No song was lost that wasn't deleted.
- Storage that's blocked, or full and then freed, and a paste of 3 million characters. The page says that it couldn't save.
- Coming back from another page, with and without the browser's cached copy, after another tab changed songs.
- 29 odd texts in each of the three fields, such as half an emoji, NUL and unusual spaces, each followed by a
  reload. Typing through an input method, and at the start of a bridge that has moved.
- Links that are cut short, end in punctuation, are percent-encoded or have a query. The page on plain http.
- Dragging floors by mouse and by touch, a double click and a held Enter on Delete, 50 songs in a phone's menu,
  and widths from 320 to 1,440 pixels.

Nobody listened to the sound, and no other browser or real phone was tried. The issue left out the check of what
README.md calls proved.
