# The Key Change Crane

This is a web page for songwriters who love a shameless key change. Your chorus is the ground floor
of a tower, and each floor above it is the same chorus in another key. A *lift* takes the band up to
each floor by a short bridge, which a crane builds or you write. Where it can, the crane begins on a
*pivot*, which is a chord that belongs to both keys. A synthesized band plays the whole ascent.

## Running it

The page is written in Stet, whose pages are experimental, and it has only been tried in Chromium.

    stet run --watch    # serves the page, and needs Node 22.15 or later
    stet prove          # proves the claims
    stet test --scripts # runs the tests, some of them in Chromium
    stet release        # writes the site to site/dist

## From a chorus to its chart

1. Open http://127.0.0.1:8080, and choose "Just a ground floor" under "Examples".
2. Under "Write a chorus", replace the chords with `C G Am F`. The page guesses C major.
3. Under "Stack some keys", press D. The crane builds a bridge to a floor in D major.
4. Press "Play the ascent" to hear it, and "Copy chart" to get this:

```
120 bpm. Beats are in parentheses.
Chorus in C major: C (4) G (4) Am (4) F (4)
  Smooth lift
    G, pivot, 2 beats: V in C major, IV in D major
    Em7, approach, 1 beat: iii7 in C major, ii7 in D major
    A7, dominant, 1 beat: VI7 from outside C major, V7 in D major
Chorus in D major: D (4) A (4) Bm (4) G (4)
Big finish: D (4)
```

Then stack more keys, and drag the floors into another order. Under "Rig the lift", make a lift
smooth, theatrical or abrupt, give it its beats, pick its pivot, write its chords or add a pedal bass.
Your songs are saved in your browser, and you can take one away as a link, a chart or a MIDI file.

## Rules that must always hold

Each of these is proved for every song that the page accepts, apart from what it says is only tested.
The names in parentheses are the files in site/src that have its claims.

**Floors**

- Every floor has the chorus's chords for the same beats, with every note moved by exactly that floor's
  number of semitones (ascent). The octave that a note is played in is only tested.
- The song ends with a bar of the top floor's home chord (ascent, key). That it's a plain triad is only tested.
- Every chorus and bridge starts on a bar line in the MIDI file's meters, and so does the finish (meter).
  Which meters those are, and writing them into the file, are only tested.

**Bridges**

- A bridge's chords add up to exactly the beats that it was given (bridge, ascent).
- A chord that's labeled as a pivot belongs to both keys, counting any pedal under it. A chord counts as
  outside a key just when it doesn't belong to it (bridge, key, labels).
- A lift has "No pivot" just when no chord belongs to both keys, which is when they're a tritone apart, or
  major and a semitone apart. It has "Pivot not used" just when a pivot exists and none of its chords is
  one (bridge, pivot).
- A bridge depends only on its two keys and its own lift's settings (ascent). That the band plays the rest
  of the song note for note, whatever one lift's pedal is, is only tested.
- The crane begins on a pivot whenever one exists. That's your pick if it's on offer, and otherwise the first
  on offer. No later chord is labeled as a pivot, and over a pedal the first is just when it still belongs to
  both keys (bridge, route, pick). Which pivots are offered, their order and the later chords are only tested.

**Written bridges**

- Whenever your chords can fill the beats, with at least one each, the bridge is exactly those, in your order,
  apart from a pedal in the bass. A chord with a count lasts for that many beats. The others differ by a beat
  at most, with the longer ones first (written, bridge).
- The first of your chords that belongs to both keys, counting any pedal, is labeled as the pivot, and the others
  as "written" (bridge).
- A pivot button replaces just your pivot, or your first chord if you have none, and keeps every count. It goes
  by the bridge with its pedal off (bridge_edits).
- Retyping the chorus, stating its key, going back to the guess or changing a floor's key moves your chords,
  and their bass notes, just as far as their floor's key signature moves. Changing one floor leaves the others'
  chords alone (song, lift, key). That nothing else moves them, such as moving or removing floors, is only tested.

**The pedal bass**

- The bridge has the chords, order and beats that it has with the pedal off, each over the new key's fifth in
  place of any other bass note. N.C. stays N.C. (bridge, pedal).
- The band's bass has no other note at any time in that bridge (band). That it plays at all, its rhythm, and
  what you hear when you press a chord are only tested.
- "Start from the crane's" and the pivot buttons write the same chords with the pedal on or off (bridge_edits).
  That the first of those writes the crane's chords is only tested.

**Notes and typing**

- Apart from the drums, the band has no note from outside the chord of the moment, holds none into the next
  chord, and has none during N.C. (band). That no note of a chord is left out is only tested.
- Each kind of chord has just the notes that its symbol calls for, and each key has the seven of its
  signature (chord, key).
- A typed suffix, such as `min7` or `Δ`, is never read as a chord with other notes (chorus). That a chord is
  accepted, its root and its bass, and where it ends are only tested.
- A chorus is one to eight whole bars of four beats, and has no N.C. (chorus). That each chord is in the bar
  where you typed it is only tested.

**Your songs**

- Adding a song to the list removes nothing but the version that it was made from (shelf). That every change
  is added, and that the page names the right version, are only tested.
- Deleting a song removes one copy of it and no other song, and putting it back removes none (shelf). That a
  deleted song stays gone is only tested.

## The other rules

### Typing chords

- Each chord of a chorus gets a bar, unless you add bar lines, as in `Bb F/A | Gm7 | Ebmaj7`. The page guesses
  the key, and you can correct it.
- Spaces, commas and dashes separate chords, so `A-D` is A and then D. What may be one chord, such as `A-`, `A–`,
  `C7-b9` or `C7 b9`, is refused. A hyphen that stands alone needs a plain space or a comma before it, and is
  refused after a tab or a no-break space.
- A mistake in a chorus or a bridge is explained, and the last text that made sense stands. The mistake is saved
  and can be undone like any change, but it's never in a link, a chart or a MIDI file.

### Floors, keys and pivots

- There can be 12 floors above the ground, each from 5 semitones below it to 12 above, and all in its mode. A new
  floor that would be higher drops an octave. A bridge has 2 to 8 beats.
- A chord belongs to a key if its notes, bass and all, are in the signature. A minor key also has its major V and
  V7, over any of the chord's own notes. So E, E7 and E7/G♯ belong to A minor, and E9, E/A, E/D, G♯dim and G♯dim7 don't.
- A chord has at least three notes. Signatures three or four semitones apart share no major or minor chord, so a
  sus2 or a sus4 is offered there. A minor key's major V is offered after the other major and minor pivots, and
  before the suspended ones.
- A pick keeps its role in the new key, as the same kind of chord at the same height above the tonic. It's kept
  while that chord isn't on offer, and returns once it is.

### Written bridges

- "Bridge chords" takes one to eight chords, spelled and separated as in a chorus, with no bar lines, such as
  `F (3) G N.C. A7`. While it's blank, or has only spaces, the crane builds the bridge.
- A count runs from `(1)` to `(8)`, and follows its chord after nothing but spaces, so `A–(2)` and `G, (2)` are mistakes.
- Only "Beats" sets the length. While your chords can't fill it, the lift is marked "Doesn't fit", and the band,
  the chart and the MIDI file have the crane's bridge. Your chords are still saved, undone and linked.
- A pivot button that changes your chords leaves the beats and the crane's pick alone. While your chords don't
  fit, it picks the crane's pivot instead.
- "Start from the crane's" fills the field with the crane's chords. It replaces whatever is there, even a mistake,
  and so does a pivot button that changes your chords. Undo brings the text back.
- The field keeps your own spelling, unless the chords have moved from where you typed them, or a button has rewritten them.
- `N.C.`, or `n.c.`, counts as a chord, but only the drums play. It has no roles, and is silent when pressed.
- The style decides how the band plays your chords, and an abrupt lift kicks on its last beat. There N.C. is a dead
  stop, and if it comes last the drums kick alone.

### The pedal bass

- "Pedal bass" starts off, and suits either kind of bridge. It's saved and linked, and is one step to undo. The style
  sets the bass's rhythm.
- The pedal counts as one of a chord's notes. From C major to E♭ major, Csus2 is a pivot and Csus2/B♭ isn't, so the
  crane's chord is labeled "link", and the page says "Pivot not used", and why. From C major to D major, your G/F
  isn't a pivot, but over the pedal it's G/A, which is.
- Where no pivot button would give a pivot, in either kind of bridge, the page says that the pedal rules them out,
  and doesn't tell you to press one.
- The pedal is never written into "Bridge chords". The pivot buttons keep their plain names, and light up by the
  bridge with its pedal off. So turning it off gives you just the bridge that you'd have had.

### Names and the drawing

- Chords are respelled to suit the key, so a chorus that's typed in G♭ is shown in F♯. Any bridge's first chord is
  spelled as the old key would spell it, and the rest as the new key would, even a pivot.
- Each bridge chord has its role in the old key below it, and its role in the new key above. A numeral doesn't show
  the bass, and is in parentheses if the chord doesn't belong to that key. The wheel of fifths shows why.
- A chord is named over its pedal, as G/A, on the tower, by the wheel and in the chart. The pedal is always spelled as
  the new key's fifth, after a slash or as a root, so F major goes to F♯ major by B♭m/C♯, G♯m7/C♯, C♯7. It changes no
  other letter, no numeral and no name round the wheel.
- A bridge of more than four chords, or with a name as long as F♯m7♭5/C, is drawn three to a row.

### Playing

- Press a chord to hear it, or to jump there while the band plays. You can make any edit as it plays, and the band
  keeps to its floor when floors are moved, added or removed.
- "Rig the lift" follows the band until you use a control in either side panel. While the focus is in "Rig the lift",
  playing never selects another lift, though the tower still scrolls after the band.
- Sound needs https, or a page that's served from your own computer. Without that, the page says so, and the band mimes.
- The synthesizer is downloaded at the first press. The band waits three seconds for it, and then mimes while the page
  says that it's loading. The sound joins in where the band has got to, but a chord that was pressed by itself isn't
  sounded that late.
- If the download fails, the page says so, and tries again at the next Play, "Hear this lift" or pressed chord. It can't
  tell when only a reload would help, so it suggests one if the download keeps failing.

### Saving and deleting

- The page opens on the song that was last changed or picked in any tab. Every song that you've worked on is under
  "Your songs", unless it's just an example. Two tabs that change the same song leave two songs.
- A song can have a name of up to 60 Unicode code points, and the field cuts off the rest. A name of only spaces is
  no name. It's saved, undone and linked, is listed in place of the chords, and is the chart's first line.
- Deleting the open song opens the first one left, or "The grand tour".
- A deletion is a step like any other, so Undo brings the song back, once all that came after it is undone. So does an
  Undo in another tab that goes back to that song, or a change in a tab that still has it open. Otherwise it stays gone.

### Links and the MIDI file

- A link points at the top of the site that it was copied from. Opening one saves nothing, and nor do Back and Forward.
- Back from a link shows the song just as the tab had it, whatever other tabs have changed or deleted, and Forward shows
  the link's again. If this tab has deleted that song, and its like isn't listed, Back shows the one last saved.
- A reload makes the tab forget its song, even on a link, and take the one last saved as its own.
- Once you change a linked song, it's the tab's own. The link leaves the address, and Back keeps showing that song.
- A song from a link or from the browser's storage is checked each time that it's read. It's refused if its chorus or a
  written bridge can't be read, or if it breaks a limit on floors, shifts, beats, tempo or its name.
- The MIDI file is in 4/4, except that a bridge that isn't 4 or 8 beats is one bar of its own length, such as 3/4 or 7/4.

### Older songs, links and releases

- A song or a link whose text would now be refused as it's typed still opens, with a warning under the field. It plays
  A for `A–` and B9 for `b9`.
- One from before picks were roles opens on the pivots that it had, and a lift that had none gets any new one. One from
  before the pedal opens with it off.
- An older release's open tabs refuse to save over what that release doesn't know.
- A release from before picks were roles can't read today's songs. After a rollback it starts a new list, and sets
  today's aside as "shelf.unread".
- A release from before written bridges opens today's songs and links with the crane's bridges. One from before the pedal
  opens them with it off, and reads a song that has no pedal in full. After a rollback to either, the first save drops what
  it doesn't know from every song, and sets the old list aside as "shelf.replaced".

### Known limits

- A stated key outlasts a retyped chorus, with no warning.
- The same loop can get a different guess in another key, as `C Bb F C` and `G F C G` do.
- A bridge that's written by ear under a wrong key moves when that's corrected, so check the key before you write one.
- Mending a bridge's mistake gives the chords as typed, even if the floor has moved since.
- A small letter doesn't mean minor, and an empty bar is dropped.
- Forced colors hide the pivot dots and the lit chorus chord.
- A touch screen narrower than 360 pixels gets a page of 360.

## What is proved, and what is only tested

The rules that must always hold are proved, and the other rules are only tested. The proofs are about the chords, beats
and notes that the page works out, and they all stop at the same places.

- **What goes in is only tested.** That's reading your text, apart from the two rules about typing, guessing the key, and
  that each control makes the change that it should. The proofs trust the ground floor's key, even if it's wrong.
- **What comes out is only tested.** That's all that the page draws or says, and the chart, the MIDI file, links, the
  browser's storage and the sound. No proof says that the page never panics.
- **The music theory is taken as given.** A chord is one of 18 kinds, over any bass note. `symbols.stet` says what each
  symbol means, and `belongs` in `key.stet` says what belongs to a key.

The tests work in these ways.

- **Generated songs,** from `sketches.tests`, are read back from the tower, the wheel, the chart, the band's notes and the
  MIDI file. `musician.tests` turns the page's words into notes, and shares no table with the page.
- **Every case** is tried for the names and roles of bridge chords in each pair of keys, the order of the pivots, the
  pedal's spelling, and each suffix on each root. The advice about pivots and older songs' picks are tried for every
  interval from C and from Am, where digests also pin charts, MIDI files and links.
- **A few random sessions** compare edits, undo, picks, written chords, pedals, saving, deleting and Back with plain
  models, some in two tabs. Others press things during slow and failing downloads, with fake speakers.
- **A few examples** cover the key's guess, a song's name, full storage, the band's place through edits, the focus, and
  sizes on a phone.
- **The sound's** pitch and timing are measured from its samples. `test/sound.mjs` listens to the built page, on good and
  bad connections. Nobody has yet judged the mix by ear.

## The code

| In site/src | Files |
|-|-|
| Notes and keys | symbols, chord, key, pivot, pick and stint are the music's basic parts. |
| Reading text | separators splits it, chorus and written parse it, and typing refuses what they'd misread. |
| Bridges | lift has the settings, route the crane's chords and pedal the bass. bridge joins them, and bridge_edits has what the buttons write. |
| Songs | song and shelf are what's saved, song_v1 reads older ones, ascent lays one out, and examples has a few. |
| Words and sizes | names spells chords, labels has the sentences, and layout measures the tower. |
| The open song | studio edits it, and timeline has its versions. saving stores it, deletions logs what was deleted, and address follows links. steps joins those for each change, Undo and Redo. |
| Playing | player has the playhead, following selects the band's lift, soundcheck loads the sound, and commands has the shortcuts. |
| Sound | patterns and band make notes, voice and synth make samples, and speakers plays them. |
| Exports | link, chart and midi write them, and meter finds the bars. |
| Views | app holds tower, crane, wheel, chorus_form, floor_list, lift_panel, bridge_form, transport, office and takeaway. |

Of Stet's own parts, the page uses the look, icons, extra/sortable, extra/undo, menus, toasts, tooltips and shortcuts. It
leaves out combobox's MultiSelect, since a chorus or a bridge has repeats, bar lines or counts, which are easier to type or
paste as text. It leaves out extra/zoomable, since a tall tower has to scroll after the band at a size that can be read, and
dialog, since any change can be undone.
