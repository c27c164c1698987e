# Nobody Edible Came

An anglerfish twangs the stalk of her lure to call dinner. The first time is lovely. Then a limpet
sours it, a crab turns it into a gong, and a sea cucumber reduces it to a thud. They leave, and she
plays it once more, exactly as it was. This command writes the recording as a WAV file, and prints
the guest list:

     0:12  Enter crab (70 g, softness 0), taking seat 88.
           Inedible: armored, and pinches going down.
           ><(((">-------------o---O--*  a gong: 8 semitones flat, rings 4.6 s

## Running it
Build it with `stet release -o out/anglerfish`. Her voice is deep, so use headphones.

    out/anglerfish                        # her tune and the three regulars, in dinner.wav
    out/anglerfish --seed 7 -o seven.wav  # the seed invites three to five guests
    out/anglerfish -g barnacle -g crab@40 -g "Aunt Maud@60,weight=200,softness=80"
    out/anglerfish --tune "C3 C3 G3 G3 A3 A3 G3 - . C2" --tempo 140 -o - > twinkle.wav

- **A tune** has a word for each beat: a note from C1 to B6, such as `F#3` or `Bb2`, a `-` to hold
  what came before, or a `.` to rest. The tempo is 20 to 1,000 beats a minute.
- **A guest** is `NAME[@SEAT][,weight=GRAMS][,softness=N]`. Seats run from 1 at the root to 100 at
  the tip, weights from 1 to 500 g, and softness from 0 (shell) to 100 (jelly). A stranger needs all
  three. These have their own:

  | Sour | Gong | Thud |
  |-|-|-|
  | limpet, barnacle, brittle-star, sea-spider | crab, giant-isopod, iron-snail, urchin | sea-cucumber, sea-pig, hagfish, sponge |

- **The output** replaces any file of that name. With `-o -` the sound goes to standard output, and
  the list to standard error. It exits with 2 for a mistake in the options, and 1 if it can't write.

## The stalk
It's a chain of a hundred one-gram joints, which she tenses for each note (src/stalk.stet). Each
twang is the sum of the chain's own modes, so no guest has a sound effect. Weight drags down the
modes that move its seat, and softness soaks them up. A guest also loads the stalk's nod more than
its sway, so the two beat against each other: slowly for a limpet, and with a gong's wobble for a crab.

The lowest of those pairs is the note. Its overtones are held under it, so that it's the tone you
follow: whoever is aboard, they start out weaker and die away sooner.

## What's proved, and what's tested
Proved, for every input:
- Added weight raises none of the stalk's modes, in either plane, at any seat and whoever is there
  already. That includes the solver's rounding. Turning the modes into sound is only tested.
- No sample of a twang is beyond 29,000 of 32,767, and the step that sets its level scales the whole
  wave by one factor, so it clips nothing.
- The first and last scenes are the whole tune on a bare stalk. Each arrival adds that guest to those
  before, and gets a pause of at least half a second and the whole tune. Writing the scenes to the
  file is only tested.

Only tested:
- The modes are the right ones. They're compared with a textbook formula, and with a chain that's
  moved step by step by Newton's law.
- The opening returns byte for byte, and the same command makes the same file.
- A guest's weight, softness and seat change the sound, and its name doesn't.
- The bare stalk is in tune, and the sour note, the gong and the thud measure as such in the WAV file.
- The note is the strongest tone, except in the brief dips of its beat, so added weight doesn't raise
  the pitch that you hear. That's measured in the first three seconds of the samples, for drawn
  guests, with the note at 220 Hz. Beyond those, the test is that no overtone decays more slowly than
  the lowest partial.
- Reading tunes and guests, the seed's choices, and the guest list.

Checked as it runs: the recording fits in a WAV file, which holds about 13 hours.
