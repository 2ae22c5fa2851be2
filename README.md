# The Key Change Crane

A web page for songwriters who love a shameless key change. Your chorus is the ground floor of a
tower, and each floor above it is the same chorus in another key. A crane builds a short bridge to
each one, and hoists a synthesized band up it.

It's written in Stet, whose pages are experimental. It has only been tried in Chromium.

    stet run --watch    # serves the page, and needs Node 22.15 or later
    stet prove          # proves the claims
    stet test --scripts # runs the tests, some of them in Chromium
    stet release        # writes the site to site/dist

## Using it

1. **Write a chorus,** such as `C G Am F`. Each chord gets a bar, unless you add bar lines:
   `Bb F/A | Gm7 | Ebmaj7`. The page guesses the key, and you can correct it.
2. **Stack some keys** from the keyboard, and drag the floors into another order if you like.
3. **Rig each lift.** Make it smooth, theatrical or abrupt, give it its beats, and pick its pivot.
4. **Play the ascent.** Press any chord to hear it, or to jump there. You can edit as it plays.

Each bridge chord has its role in the old key below it, and its role in the new key above. A numeral
is in parentheses if the chord has a note from outside that key. The circle of fifths shows why.

The song is saved in your browser, and you can take it away as a link, a chord chart or a MIDI file.

## The rules, and how they're checked

These are **proved**, for every song that the page accepts:

- Every floor has the chorus's chords for the same beats, with every note moved by exactly that
  floor's number of semitones. The proof is about note names, and octaves are only tested.
- Every note of a chord that's labeled as a pivot is in the key below and in the key above.
- A bridge's chords add up to exactly the beats that it was given.
- A bridge begins on a pivot whenever one exists, in all three styles. It reports that there's none
  just when no chord that the page knows, of 18 kinds over any bass note, belongs to both keys.

The claims are in `ascent.stet`, `bridge.stet` and `pivot.stet`, in site/src. They take the tables of
scales and chords as given.

The rest is **only tested**:

- The band plays those chords and no other notes, for their whole length, and each floor is the
  ground floor note for note, in the right octave. That's tried on generated songs.
- The page draws those chords, labels and widths, and says "No pivot" where the bridge reports it.
- Reading a chorus, guessing its key, spelling, Roman numerals, undo, saving, links and exports.
- The synthesizer's pitch and timing are measured from its samples, and `test/sound.mjs` checks the
  chords that the built page sends to the speakers. Nobody has yet judged the mix by ear.

## What was decided where the brief is silent

- **A key is the seven notes of its signature.** So a minor key is its natural minor, and its V7 is
  shown in parentheses. Every floor has the ground floor's mode, as an exact transposition must.
- **A chord has at least three notes, and a suspended chord can be a pivot.** Keys three or four
  semitones apart share no major or minor chord, so they pivot on a sus2 or a sus4. Only keys a
  semitone or a tritone apart have no pivot.
- Only a bridge's first chord is labeled as its pivot, though a later one may belong to both keys too.
- A chorus has up to 8 bars of 4 beats, and a bridge has 2 to 8 beats. There can be 12 floors above
  the ground, each from 5 semitones below it to 12 above. A new floor that would be higher than that
  drops an octave. The song ends with a bar of the top floor's home chord.
- Chords are respelled to suit the key, so a chorus that's typed in G♭ is shown in F♯.
- One song is saved, which is the one last changed in any tab. A song from a link isn't saved until
  you change it.
- Sound needs https, or a page that's served from your own computer. Without that, the page says so,
  and the band mimes.

## The code

| In site/src | Files |
|-|-|
| The music's rules | chord, key, pivot, route, bridge, chorus, song, ascent |
| Words and measurements | names, labels, layout, examples |
| Sound | patterns and band make notes, voice and synth make samples, and speakers plays them |
| Exports | link, chart, midi |
| State | studio has the song, player has the playhead, and commands has the shortcuts |
| Views | app, tower, crane, wheel, chorus_form, floor_list, lift_panel, transport, office, takeaway |

Of Stet's own parts, it uses the look, icons, extra/sortable, extra/undo, menus, toasts, tooltips
and shortcuts. It leaves out combobox's MultiSelect, since a chorus has repeats and bar lines, which
are easier to type or paste as text. It leaves out extra/zoomable, since a tall tower has to scroll
after the band at a size that can be read, and dialog, since any change can be undone.
