# Nobody Edible Came

An anglerfish twangs the stalk of her lure to call dinner. The first time is lovely. Then a limpet
sours it, a crab turns it into a gong, and a sea cucumber reduces it to a thud. They leave, and she
plays it once more, exactly as it was. This command writes the recording as a WAV file, and prints
the guest list:

     0:12  Enter crab (70 g, softness 0), taking seat 88.
           Inedible: armored, and pinches going down.
           ><(((">-------------o---O--*  a gong: 8 semitones flat, rings 4.6 s

## Running it
Build it with `stet release -o out/anglerfish`. Her voice is deep, so use headphones.

    out/anglerfish                        # her tune and the three regulars, in dinner.wav
    out/anglerfish --seed 7 -o seven.wav  # the seed invites three to five guests
    out/anglerfish -g barnacle -g crab@40 -g "Aunt Maud@60,weight=200,softness=80"
    out/anglerfish --tune "C3 C3 G3 G3 A3 A3 G3 - . C2" --tempo 140 -o - > twinkle.wav
    out/anglerfish --script evening.txt   # you direct the evening

- **A tune** has a word for each beat: a note from C1 to B6, such as `F#3` or `Bb2`, a `-` to hold
  what came before, or a `.` to rest. The tempo is 20 to 1,000 beats a minute.
- **A guest** is `NAME[@SEAT][,weight=GRAMS][,softness=N]`. Seats run from 1 at the root to 100 at
  the tip, weights from 1 to 500 g, and softness from 0 (shell) to 100 (jelly). A stranger needs all
  three. These have their own:

  | Sour | Gong | Thud |
  |-|-|-|
  | limpet, barnacle, brittle-star, sea-spider | crab, giant-isopod, iron-snail, urchin | sea-cucumber, sea-pig, hagfish, sponge |

- **The output** replaces any file of that name, except the script. With `-o -` the sound goes to
  standard output. Whenever it does, by any name, the list goes to standard error. It exits with 2
  for a mistake in the options or the script, and 1 if it can't read the script or can't write.

## Directing the evening
`--script FILE` takes the place of `--guest` and `--seed`, and `-` is standard input. She opens as
usual, and then follows one direction on each line:

    # The crab won't take a hint.
    enter limpet
    enter crab
    tempo 60
    creep crab@20
    exit crab
    exit limpet

    pause 4.5
    tempo 360
    enter crab
    move crab@100
    enter sea-cucumber

| Direction | What happens |
|-|-|
| `enter GUEST` | A guest arrives, written as for `--guest`. She pauses, and plays the tune. |
| `exit NAME` | It leaves. She tries a note, or if the stalk is bare, waits and plays the tune. |
| `move NAME@SEAT` | It takes another seat. She pauses for 0.5 s, and plays the tune. |
| `creep NAME@SEAT` | The same, but it moves while she plays. For note k of n, it's k/n of the way there, rounded toward its old seat. Holds and rests aren't notes. |
| `pause SECONDS` | Replaces the pause of the next of those four, and only a `tempo` may come between. It's from 0.1 to 60, with two decimals at most. |
| `tempo N` | From here until the next `tempo`, arrivals, moves and creeps get the tune at N beats a minute. It's from 20 to 1000, in digits alone. It takes no time, and isn't listed. |

She starts at `--tempo`, or 180 without it. **On a bare stalk she always plays at that first pace,**
so that the opening returns exactly, and the script's tempo goes on with the next guest. Pauses keep
their lengths at any tempo, and so does the note that she tries after a departure.

A name has to be aboard. It matches in any ASCII case, and a space, a hyphen and an underscore count
alike. If several match, it means the one who entered earliest, wherever it has moved since. When the
script ends, those still aboard leave, earliest first.

A line ends with LF, CR LF or CR, and a script may mix them. Spaces around a line, blank lines and
lines that begin with `#` are ignored. The first mistake is named by its line, counting every line
from 1, and no sound or list is written.

**The sound is never saved over the script.** If the output is the ordinary file that the script is
read from, by any name or link, or as standard input, it says so, changes no file and exits with 2.
That comes before any mistake in the script.

## The stalk
It's a chain of a hundred one-gram joints, which she tenses for each note (src/stalk.stet). Each
twang is the sum of the chain's own modes, so no guest has a sound effect. Weight drags down the
modes that move its seat, and softness soaks them up. A guest also loads the stalk's nod more than
its sway, so the two beat against each other: slowly for a limpet, and with a gong's wobble for a crab.

The lowest of those pairs is the note. Its overtones are held under it, so that it's the tone you
follow: whoever is aboard, they start out weaker and die away sooner. The pair's higher half is held
under its lower half too, though it may ring longer.

A brief or deep sound blurs its tones together, so a twang is put *in focus* before it's played
(src/focus.stet). The more a note is muffled or dragged down, the more its lower half takes over from
its higher, and overtones that would blur into it are turned down. So a thud doesn't beat.

**On any note from A2 up that's held for a third of a second or more, no arrival lifts the whole
twang's strongest tone by over 25 cents.** That allows for the blur, and for the sharp start that
every twang has. A lower or shorter note can be too few cycles to have a clear pitch, and may rise
further.

## What's proved, and what's tested
A twang is a sum of pure tones, called *partials*. They come in pairs. The lowest pair is the note,
and the rest are its overtones.

Proved, for every input on which the program doesn't stop with a panic:
- **Added weight raises no partial,** at any seat and whoever is there already, even by rounding.
  The lowest is no higher than it was, nor is the second lowest, and so on. So no arrival raises
  one, though a move may.
- **The same guests in the same seats have the same partials,** exactly, in whatever order they came.
  A twang is made from just those partials, and its note's pitch and length.
- **The lowest partial is the strongest.** Each higher one is at most about 4/5 as strong, both at
  the start and summed over its whole ring. The note's higher half may still outlast its lower.
- **Overtones start weaker and die sooner.** Each starts at no more than 3/4 of the lowest partial's
  level, even together with those up to 2.5 semitones above it, and fades at least 4/3 as fast. One
  can still be the strongest for a moment, when the note's two halves cancel in a beat.
- **Focusing changes no partial's pitch, and only favors the lowest.** That one gets no quieter or
  briefer, and no other gets louder or longer.
- **The opening returns exactly.** The recording begins with a short pause and the whole tune on a
  bare stalk. That tune comes back, sample for sample, whenever the stalk is bare, whatever tempo a
  script has set, and it ends the recording.
- **Nothing clips.** No sample is beyond 29,000 of 32,767, and the step that sets a twang's level
  scales it as a whole, and cuts off no crest. The curve that a player draws between the samples
  isn't covered, and on high notes it can pass full scale by about 0.7 dB.
- **The file holds the evening:** a header whose sizes are true, and then each pause and twang in
  order. The sound depends only on the tune, the tempos, the pauses, the comings, goings and moves,
  and the guests' weights, softnesses and seats.
- **Each guest arrives once and leaves once,** and only one comes, goes or moves at a time. Those
  still aboard at the end leave earliest first. Without a script, nobody leaves until all have come.
- **Each arrival and move gets a pause and the whole tune.** The pause is 0.55 to 1.6 s for an
  arrival and 0.5 s for a move, unless the script chose it. For note k of n, a guest who creeps is
  k/n of the way there, rounded toward its old seat, and nobody else stirs.
- **A tempo changes only lengths.** The pauses, the notes of the tune, who sits where for each, and
  the note that she tries after a departure all stay the same. Each note with its rests lasts its
  number of beats, and the tune's end gets a second more. How much of that time is ring and how much
  is silence is only tested.
- **The list counts time as the recording does,** up to the start of each entry's pause, and to the
  end for the last line. That the printed time shows this count, rounded down to a second, is only
  tested.
- **Every guest is listed as inedible,** with its name, weight, softness, seat and excuse. That
  it's listed just once, even if two are identical, is only tested.

Three jobs lie outside all of those proofs, and are only tested:
- **Reading the tune, the guests and the script.** That includes which guest a name means, and which
  directions a `pause` or a `tempo` reaches.
- **Turning partials into samples.** So it isn't proved that a twang can be heard, or that the pitch
  you hear follows the partials.
- **Saving the sound and printing the list,** exactly as they were made.

The compiler also checks that no clock or fresh random number is used to read the tune, pick the
guests or make the sound.

Also only tested:
- The modes are the right ones. They're compared with a textbook formula, and with a chain that's
  moved step by step by Newton's law.
- A twang is the sum of its partials, in focus. It's compared with a plain sum of sines, for drawn
  guests.
- The note is the strongest tone, except in the brief dips of its beat. That's measured in the first
  three seconds of the samples, for drawn guests and piles of them, with the note at 220 Hz.
- No arrival lifts a whole twang's strongest tone, within the limit above. That's measured in the
  spectrum of the samples, with no window, for drawn guests, piles, notes and lengths, and for the
  worst cases that a search found. It isn't promised of a part of a twang, such as its tail.
- The note's pair are within 2.5 semitones, and partials are turned down, not silenced.
- The bare stalk is in tune, and the sour note, the gong and the thud measure as such in the WAV file.
- A guest's weight, softness and seat do change the sound, and the same command makes the same file.
- A script is followed as it's written. Drawn scripts are compared with a plain model of the rules,
  for each pause, each note's length and seats, and the line of a mistake. A script of only arrivals
  makes the same file and list as `--guest`, and a script's line ends make no difference.
- The seed's choices, the rest of the header, and the rest of the guest list, such as its pictures
  and verdicts. Its "rings 4.6 s" is how long a twang would ring if she let it, at any tempo. It's
  worked out before focusing, which keeps it to within a fifth, or a tenth of a second.
- The sound and the list end up in separate places, and the exit code is 1 if either is lost.
- The script is never replaced. That's tried with real links and streams, for each way to name it.

Checked as it runs:
- The recording fits in a WAV file, which holds about 13 hours.
- Each mode's pitch, level and decay are within wide ranges, which the proofs about the partials'
  strength start from. If one weren't, the program would panic. Tests with the greatest piles stay
  well inside them.
