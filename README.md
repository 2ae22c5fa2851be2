# The Key Change Crane

A web page for songwriters who love a shameless key change. Your chorus is the ground floor of a
tower, and each floor above it is the same chorus in another key. A crane builds a short bridge to
each one, and hoists a synthesized band up it.

It's written in Stet, whose pages are experimental. It has only been tried in Chromium.

    stet run --watch    # serves the page, and needs Node 22.15 or later
    stet prove          # proves the claims
    stet test --scripts # runs the tests, some of them in Chromium
    stet release        # writes the site to site/dist

## Using it

1. **Write a chorus,** such as `C G Am F`. Each chord gets a bar, unless you add bar lines:
   `Bb F/A | Gm7 | Ebmaj7`. The page guesses the key, and you can correct it, and name the song.
2. **Stack some keys** from the keyboard, and drag the floors into another order if you like.
3. **Rig each lift.** Make it smooth, theatrical or abrupt, give it its beats, and pick its pivot.
   Or write its bridge yourself, such as `F (3) G N.C. A7`. Either kind can have a pedal bass.
4. **Play the ascent.** Press any chord to hear it, or to jump there. You can edit as it plays.

Each bridge chord has its role in the old key below it, and its role in the new key above. A numeral
is in parentheses if the chord doesn't belong to that key. The circle of fifths shows why.

Your songs are saved in your browser, and you can take one away as a link, a chord chart or a MIDI file.
The MIDI file is in 4/4, except that a bridge that isn't 4 or 8 beats is one bar of its own length, such as 3/4 or 7/4.

### Writing your own bridge

- **"Bridge chords"** takes one to eight chords, spelled and separated as in a chorus, with no bar lines.
  While it's blank, the crane builds the bridge. "Start from the crane's" fills it with the crane's chords.
  `N.C.` counts as a chord, but only the drums play, and it has no roles. Text with a mistake is explained,
  and the last text that made sense stands.
- **Only "Beats" sets the length.** A chord may be followed by a space and a count, from `(1)` to `(8)`. The
  others share what's left evenly, and the earlier ones get any left over. If your chords can't fill the
  beats exactly, with at least one each, the lift is marked "Doesn't fit", and has the crane's bridge until they do.
- **The pivot** is the first of your chords that belongs to both keys, and the others are labeled "written". If
  a pivot exists and you've used none, the page says "Pivot not used". While your bridge is in use, a pivot
  button replaces your pivot, or else your first chord, and leaves the beats and the crane's pick alone.
- **Your chords move with the floor that they lead to,** by as many semitones as its key signature moves, whether
  that's by "To", a retyped chorus or "It's written in". Moving or removing floors doesn't move them. The limit is
  that a bridge written by ear under a wrong key moves when that's corrected, so check the key before you write one.
- **The style** still decides how the band plays, and an abrupt lift kicks on its last beat.
- Your chords are saved, undone and linked even while they don't fit. The chart and the MIDI file have the
  bridge that's played.

### A pedal bass

- **"Pedal bass"** starts off. While it's on, the bass plays the fifth of the new key under every chord of
  that bridge, in place of any bass note that you wrote. The chords above it, their order and their beats are
  those that the lift has with it off. The style still sets the bass's rhythm, and `N.C.` is still only drums.
- **Each chord is named over the pedal,** as G/A, on the tower, by the wheel and in the chart. The pedal is always
  spelled as the new key's fifth, after a slash or as a root, so F major goes to F♯ major by B♭m/C♯, G♯m7/C♯, C♯7.
  Other letters, the numerals and the notes round the wheel are as they are with it off.
- **It's never written into "Bridge chords",** and the pivot buttons keep their plain names. So turning it off
  gives you just the bridge that you'd have had.
- **Where no pivot button would give a pivot,** the page says that the pedal rules them out, and doesn't tell you to
  press one. That goes for the crane's bridge too.
- The switch is saved, is one step to undo, travels in links, and can be changed during play. Older songs
  and links open with it off.

## The rules, and how they're checked

### Proved

These hold for every song that the page accepts. The proofs are about the chords, beats and notes that the
page works out, and they all stop at the same places:

- **What goes in is only tested.** That's reading your text, apart from the two rules about typing below,
  guessing the key, and that each control makes the change that it should. The proofs trust the ground
  floor's key, even if it's guessed or stated wrongly.
- **What comes out is only tested.** That's all that the page draws or says, such as chord names, numerals,
  their parentheses and the marks on a lift. So are the chart, the MIDI file, links, the browser's storage
  and the sound. No proof says that the page never panics.
- **The music theory is taken as given.** A chord is one of the 18 kinds that the page knows, over any bass
  note. `symbols.stet` says what each symbol means, and `belongs` in `key.stet` says what belongs to a key.

The claims are in the files of site/src that are named here.

| The rule | Its claims | Also only tested |
|-|-|-|
| **Floors** | | |
| Every floor has the chorus's chords for the same beats, with every note moved by exactly that floor's number of semitones. | ascent | Which octave a note is played in. |
| The song ends with a bar of the top floor's home chord. | ascent, key | That it's a plain triad. |
| In the meters that are worked out for the MIDI file, every chorus and bridge starts on a bar line, and so does the finish. | meter | Which meters those are, and writing them into the file. |
| **Every bridge** | | |
| Its chords add up to exactly the beats that it was given. | bridge, ascent | |
| A chord that's labeled as a pivot belongs to both keys, counting any pedal under it. | bridge, key, labels, ascent | |
| A chord counts as outside a key just when it doesn't belong to it. | labels, key | |
| A lift has "No pivot" just when no chord belongs to both keys. That's when they're a tritone apart, or major and a semitone apart. | bridge, pivot | |
| A lift has "Pivot not used" just when a pivot exists and none of the bridge's chords is one. | bridge | |
| A bridge depends only on its two keys and its own lift's settings, so one lift's pedal changes no other bridge. | ascent | That the band plays the other bridges and the floors note for note as before. |
| **The crane's bridge** | | |
| With the pedal off, it begins on a pivot whenever one exists. That's your pick if it's on offer, and otherwise the first on offer. | bridge, pivot, pick | Which pivots are offered, in what order, and which chords follow in each style. |
| With the pedal on, that first chord is labeled as a pivot just when it still belongs to both keys. | bridge | |
| **Your own bridge** | | |
| Whenever your chords can fill the beats, the bridge is exactly those, in your order, apart from a pedal in the bass. | written, bridge, ascent | |
| A chord with a count lasts for that many beats. The others differ by a beat at most, with the longer ones first. | written, bridge | |
| The first of your chords that belongs to both keys, counting any pedal, is labeled as the pivot, and no other is. | bridge | |
| Choosing another pivot replaces just your pivot, or your first chord if you have none, and keeps every count. | bridge | That it goes by the bridge with its pedal off. |
| Retyping the chorus, stating its key, going back to the guess or changing a floor's key moves your chords, and their bass notes, just as far as that floor's key signature moves. Changing one floor leaves the others' chords alone. | song, bridge, key | That nothing else moves your chords. |
| **A pedal bass** | | |
| The bridge has the chords, order and beats that it has with the pedal off, each over the new key's fifth. N.C. is still N.C. | bridge | |
| The band's bass has no other note at any time in that bridge. | band | That it plays at all, its rhythm, and what you hear when you press a chord. |
| The chords for "Start from the crane's" are the same with the pedal on or off. | bridge | That they're the crane's. |
| **Notes and typing** | | |
| Apart from the drums, the band has no note from outside the chord of the moment, holds none into the next chord, and has none during N.C. | band | That no note of the chord is left out. |
| Each kind of chord has just the notes that its symbol calls for, and each key has the seven of its signature. | chord, key | |
| A typed suffix, such as `min7` or `Δ`, is never read as a kind of chord with other notes. | chorus | That a chord is accepted, its root and its bass, and where one chord ends. |
| A chorus is one to eight whole bars. | chorus | That each chord is in the bar where you typed it. |
| **Your songs** | | |
| Adding a song to the list removes nothing but the version that it was made from. | shelf | That every change is added, unless it's just an example, and that the page names the right version. |
| Deleting a song removes one copy of it and no other song. Putting it back removes none. | shelf | That a deleted song stays gone. |

### Only tested

Many of the tests use songs generated by `sketches.tests`. They read the page's words back into notes
by `musician.tests`, which shares no table with the page.

- **The drawing.** The tower's chords, keys, beats, roles, pivots and marks are read off the page
  for generated songs, for a lift by every interval in each style and mode, and for the largest song.
  The wheel, the pivot buttons and the keyboard's dots are read for generated lifts. Widths and
  positions in pixels are tried on a few fixed songs.
- **Names and roles** of bridge chords, for every pair of keys that a song can have, and every pivot. So
  are the order of the pivots, and the sentence about them.
- **Written bridges** are in the generated songs, where their beats are compared with dealing them out one
  at a time. Every chord is written into the field and read back in every key. They're followed through
  changes of key, undos and reloads in a few random sessions. Eight long names are measured on a phone's screen.
- **A blank field** gives the charts and MIDI files of the release before there was one, for every interval,
  style and length, from C and from Am. Here and below, that's apart from the files' time signatures.
- **Pedals** are in the generated songs and the random edits, and the crane's chords are read back over one for every
  pair of keys. In a few random sessions, a second browser gets the same edits with no pedal, and has to end with
  the same song. With the pedal off, a sample of written bridges has the charts, MIDI files and links of the
  release before there was one. The ticket's eight long names are measured on a phone's screen. The pedal's spelling
  is checked under every chord, for every pair of keys. The advice about pivots is checked by pressing the buttons,
  for a lift by every interval from C and from Am.
- **Picks** are followed through changes of key and reloads, in a few random sessions. Older songs are
  opened with every place that they could have picked, for a lift by every interval from C and from Am.
- **Typing.** Every suffix is tried on every root, against notes that are written out by hand. Chords
  that have a dash or a gap in them are tried beside each separator. Guessing the key is tried on a few
  well-known loops.
- **The band** plays every note of each chord over its bass, and each floor is the ground floor note for
  note, in the right octave. An abrupt lift kicks on its last beat. Play sends all of that to the speakers. That's tried on generated songs.
  Keeping its place through edits is tried from every section of one song. That playing leaves the selected lift
  alone is tried from each button and switch of "Rig the lift".
- **The MIDI file** is read back as a General MIDI sequencer would read it, and has the band's notes,
  instruments, tracks, tempo and bars. **The chart** is read back too. Both are tried on generated songs.
- **A link** points at the top of the site that it was copied from, and opens the same song. Back and
  Forward are compared with a list of the tab's addresses, in a few random sessions. In others, both tabs change
  the list of songs before Back.
- **Edits, undo and saving** are compared with a plain list of the song's versions, in a few random
  sessions. So is typing that has mistakes. Others check that two tabs, examples and links lose no song,
  and that none is overwritten when the storage has room for a song but not for the list.
- **A song's name** is tried on a few examples. **Deleting** is compared with a plain list in random
  sessions of two tabs, and is tried by keyboard and on a phone's screen.
- **The sound.** The synthesizer's pitch and timing are measured from its samples, and `test/sound.mjs`
  checks two chords that the built page sends to the speakers. It also tries a late download, a failed one and plain
  http. Random presses are tried against slow and failing downloads, with fake speakers. Nobody has yet judged the
  mix by ear.

### Checked as it runs

A song from a link or from the browser's storage is refused if its chorus or a written bridge can't be read, or if it
breaks a limit on floors, shifts, beats, tempo or its name.

## What was decided where the brief is silent

- **A chord belongs to a key if its notes are all in the signature.** A minor key also has its major V
  and V7, over any of the chord's own notes, so E, E7 and E7/G♯ belong to A minor. Nothing else is added:
  not E9, E/A or E/D, and not even the diminished chords on the raised seventh, G♯dim and G♯dim7. Every
  floor has the ground floor's mode, as an exact transposition must.
- **A chord has at least three notes, and a suspended chord can be a pivot.** Signatures three or four
  semitones apart share no major or minor chord, so a sus2 or a sus4 is offered there. A pivot that's a
  minor key's major V is listed after the other major and minor ones, and before the suspended ones.
  Only keys a tritone apart, and major keys a semitone apart, have no pivot.
- **A pick keeps its role in the new key:** the same kind of chord, the same distance above the tonic.
  While that chord isn't among the lift's pivots the crane takes the first, and the pick returns once it is.
- Songs and links from before picks were roles open on the pivots that they had, and a lift that had
  none gets any new one. A release from before then can't read today's songs. Its open tabs refuse to
  save over them, but after a rollback it starts a new list, and sets today's aside as "shelf.unread".
- The crane's bridge has only its first chord labeled as a pivot, though a later one may belong to both keys too.
- **Written chords are named by their place,** as the crane's are: the first as the old key would spell it, and
  the rest as the new key would, even a pivot. A numeral doesn't show the bass. The field keeps your own
  spelling, unless the chords have moved from where you typed them, or a button has rewritten them.
- `N.C.` may be typed as `n.c.`. The tower labels it "written", and it's silent when pressed. In an abrupt lift
  it's a dead stop, and if it comes last the drums kick alone. Only spaces may come between a chord and its
  count, so `A–(2)` and `G, (2)` are mistakes. A field of only spaces is blank.
- "Start from the crane's" replaces whatever is in the field, and so does a pivot button that changes your
  bridge, even if the text has a mistake. Undo brings the text back. While your chords don't fit, a pivot
  button picks the crane's pivot.
- A bridge of more than four chords, or with a name as long as F♯m7♭5/C, is drawn three to a row.
- A release from before written bridges opens today's songs and links with the crane's bridges. Its open tabs
  refuse to save over written chords. After a rollback, though, its first save drops them from the list, and
  sets the old list aside as "shelf.replaced".
- **The pedal counts as one of a chord's notes,** as any slash chord's bass does, since a chord that's labeled as
  a pivot has to belong to both keys. From C major to E♭ major, Csus2 is a pivot and Csus2/B♭ isn't. The crane's
  chord is then labeled "link", yours is labeled "written", and the page says "Pivot not used", and why. It can
  go the other way: from C major to D major, your G/F isn't a pivot, but over the pedal it's G/A, which is.
- **The pivot buttons go by the bridge with its pedal off,** both in which one is lit and in which of your chords
  they replace. Otherwise the pedal would leave a trace in the field.
- A song with no pedal is saved and linked just as it was before there was one. A release from before then opens
  a song that has one with it off, and its open tabs refuse to save over it. After a rollback, though, saving any
  song drops the pedals of all of them, and sets the old list aside as "shelf.replaced".
- A chorus has up to 8 bars of 4 beats, and a bridge has 2 to 8 beats. There can be 12 floors above
  the ground, each from 5 semitones below it to 12 above. A new floor that would be higher than that
  drops an octave. The song ends with a bar of the top floor's home chord.
- Spaces, commas and dashes separate chords, so `A-D` is A and then D. What may be one chord, such as
  `A-`, `A–`, `C7-b9` or `C7 b9`, is refused as it's typed. A saved or linked song that has such text
  still opens, and plays A for `A–` and B9 for `b9`, with a warning under the field. A hyphen that
  stands alone needs a plain space before it, and is refused after a tab or a no-break space.
- A chorus that has a mistake is saved and can be undone like any other, but a link, a chart and a
  MIDI file have the last one that made sense.
- If floors are moved, added or removed during play, the band keeps to the floor that it's on.
- "Rig the lift" follows the band until you use a control in either side panel. While the focus is in "Rig the
  lift", playing never selects another lift, though the tower still scrolls after the band.
- Chords are respelled to suit the key, so a chorus that's typed in G♭ is shown in F♯.
- The page opens on the song that was last changed or picked in any tab. Every other song that you've
  worked on is under "Your songs". Two tabs that change the same song leave two songs. Opening a link
  doesn't save its song.
- Back from a link shows the song just as the tab had it, whatever other tabs have done, and Forward shows the
  link's again. Neither saves anything. If this tab has deleted that song, Back shows the one last saved. A reload
  makes the tab forget its song, even on a link, and take the one last saved as its own. Once you change a linked
  song, it's the tab's own: the link leaves the address, and Back keeps showing that song.
- A song can have a name of up to 60 characters, which is saved and undone like any change. The list
  shows it in place of the chords. It travels in the link, and is the chart's first line. A name of only
  spaces is no name. A character is a Unicode code point, and the field cuts off any past the 60th.
- A song can be deleted from "Your songs", and Undo brings it back. Otherwise it stays gone, unless a tab
  that still has it open changes it. Deleting the open song opens the first one left, or "The grand tour".
  A deletion is a step like any other, so undoing all that came after it brings the song back too. So does
  an Undo in another tab that goes back to that song. Back from a link doesn't, though another tab that had the
  song still shows it.
- Sound needs https, or a page that's served from your own computer. Without that, the page says so,
  and the band mimes.
- The synthesizer is downloaded at the first press. The band waits three seconds for it, and then mimes, and the
  page says that it's loading. It joins in where the band has got to, but a chord that was pressed by itself isn't
  sounded that late. If the download fails, the page says so, and tries again at the next Play, "Hear this lift" or
  pressed chord. It can't tell when only a reload would help, as after a new release, so it suggests one if the
  download keeps failing.

## Known limits

- A stated key outlasts a retyped chorus, with no warning.
- The same loop can get a different guess in another key, as `C Bb F C` and `G F C G` do.
- Mending a bridge's mistake gives the chords as typed, even if the floor has moved since.
- A small letter doesn't mean minor, and an empty bar is dropped.
- Forced colors hide the pivot dots and the lit chorus chord.
- A touch screen narrower than 360 pixels gets a page of 360.

## The code

| In site/src | Files |
|-|-|
| The music's rules | symbols, chord, key, pivot, pick, route, bridge, written, chorus, stint, typing, song, song_v1, ascent |
| Words and measurements | names, labels, layout, examples |
| Sound | patterns and band make notes, voice and synth make samples, and speakers plays them |
| Exports | link, chart, meter, midi |
| State | studio has the song, shelf has the saved ones, player has the playhead, and commands has the shortcuts |
| Views | app, tower, crane, wheel, chorus_form, floor_list, lift_panel, bridge_form, transport, office, takeaway |

Of Stet's own parts, it uses the look, icons, extra/sortable, extra/undo, menus, toasts, tooltips
and shortcuts. It leaves out combobox's MultiSelect, since a chorus or a bridge has repeats, bar lines or
counts, which are easier to type or paste as text. It leaves out extra/zoomable, since a tall tower has to scroll
after the band at a size that can be read, and dialog, since any change can be undone.
