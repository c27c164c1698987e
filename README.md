# Nobody Edible Came

An anglerfish twangs the stalk of her lure to call dinner. The first time is lovely. Then a limpet
sours it, a crab turns it into a gong, and a sea cucumber reduces it to a thud. They leave, and she
plays it once more, exactly as it was. This command writes the recording as a WAV file, and prints
the guest list:

     0:12  Enter crab (70 g, softness 0), taking seat 88.
           Inedible: armored, and pinches going down.
           ><(((">-------------o---O--*  a gong: 8 semitones flat, rings 4.6 s

## Running it
Build it with `stet release -o out/anglerfish`. Her voice is deep, so use headphones.

    out/anglerfish                        # her tune and the three regulars, in dinner.wav
    out/anglerfish --seed 7 -o seven.wav  # the seed invites three to five guests
    out/anglerfish -g barnacle -g crab@40 -g "Aunt Maud@60,weight=200,softness=80"
    out/anglerfish --tune "C3 C3 G3 G3 A3 A3 G3 - . C2" --tempo 140 -o - > twinkle.wav
    out/anglerfish --script evening.txt   # you direct the evening

- **A tune** has a word for each beat: a note from C1 to B6, such as `F#3` or `Bb2`, a `-` to hold
  what came before, or a `.` to rest. The tempo is 20 to 1,000 beats a minute.
- **A guest** is `NAME[@SEAT][,weight=GRAMS][,softness=N]`. Seats run from 1 at the root to 100 at
  the tip, weights from 1 to 500 g, and softness from 0 (shell) to 100 (jelly). A stranger needs all
  three. These have their own:

  | Sour | Gong | Thud |
  |-|-|-|
  | limpet, barnacle, brittle-star, sea-spider | crab, giant-isopod, iron-snail, urchin | sea-cucumber, sea-pig, hagfish, sponge |

- **The output** replaces any file of that name. With `-o -` the sound goes to standard output.
  Whenever it does, by any name, the list goes to standard error. It exits with 2 for a mistake in
  the options or the script, and 1 if it can't read the script or can't write.

## Directing the evening
`--script FILE` takes the place of `--guest` and `--seed`, and `-` is standard input. She opens as
usual, and then follows one direction on each line:

    # The crab won't take a hint.
    enter limpet
    enter crab
    tempo 60
    creep crab@20
    exit crab
    exit limpet

    pause 4.5
    tempo 360
    enter crab
    move crab@100
    enter sea-cucumber

| Direction | What happens |
|-|-|
| `enter GUEST` | A guest arrives, written as for `--guest`. She pauses, and plays the tune. |
| `exit NAME` | It leaves. She tries a note, or if the stalk is bare, waits and plays the tune. |
| `move NAME@SEAT` | It takes another seat. She pauses for 0.5 s, and plays the tune. |
| `creep NAME@SEAT` | The same, but it moves while she plays. For note k of n, it's k/n of the way there, rounded toward its old seat. Holds and rests aren't notes. |
| `pause SECONDS` | Replaces the pause of the next of those four, and only a `tempo` may come between. It's from 0.1 to 60, with two decimals at most. |
| `tempo N` | From here until the next `tempo`, arrivals, moves and creeps get the tune at N beats a minute. It's from 20 to 1000, in digits alone. It takes no time, and isn't listed. |

She starts at `--tempo`, or 180 without it. **On a bare stalk she always plays at that first pace,**
so that the opening returns exactly, and the script's tempo goes on with the next guest. Pauses keep
their lengths at any tempo, and so does the note that she tries after a departure.

A name has to be aboard. It matches in any ASCII case, and a space, a hyphen and an underscore count
alike. If several match, it means the one who entered earliest, wherever it has moved since. When the
script ends, those still aboard leave, earliest first.

Spaces around a line, blank lines and lines that begin with `#` are ignored. The first mistake is
named by its line, counting every line from 1, and no sound or list is written.

## The stalk
It's a chain of a hundred one-gram joints, which she tenses for each note (src/stalk.stet). Each
twang is the sum of the chain's own modes, so no guest has a sound effect. Weight drags down the
modes that move its seat, and softness soaks them up. A guest also loads the stalk's nod more than
its sway, so the two beat against each other: slowly for a limpet, and with a gong's wobble for a crab.

The lowest of those pairs is the note. Its overtones are held under it, so that it's the tone you
follow: whoever is aboard, they start out weaker and die away sooner. The pair's higher half is held
under its lower half too, though it may ring longer.

## What's proved, and what's tested
Proved, for every input on which the program doesn't stop with a panic:
- **Added weight raises no partial.** In the sorted list that a twang is made from, none is higher
  than it was, at any seat and whoever is there already. That includes all rounding, and every
  arrival in a script, though a move may raise the pitch. Turning the partials into samples is only
  tested.
- **The same guests in the same seats have the same partials,** exactly, in whatever order they came.
  Each twang is made from just those partials and its note.
- **The lowest partial is the strongest.** Each higher one is at most about 4/5 as strong, both at
  the start and summed over its whole ring. The note's own higher half may still outlast the lower.
- **Overtones stay under the note.** Each starts at no more than 3/4 of the lowest partial's level,
  even counting all the overtones up to 2.5 semitones above it, and decays at least 4/3 as fast.
- **The opening returns exactly.** Whoever came, the file begins with a short pause and the whole
  tune on a bare stalk, and ends with the same bytes. They also come back whenever the stalk is bare,
  whatever tempo a script has set.
- **Nothing clips.** No sample in the file is beyond 29,000 of 32,767, and the step that sets a
  twang's level scales the whole wave by one factor. That doesn't cover the curve that a player
  draws between the samples, which on high notes can pass full scale by about 0.7 dB.
- **The file holds the evening:** a header whose sizes are true, and then each scene's pause and
  twangs. Its sound depends only on the tune, on the events with their pauses and tempos, and on the
  guests' weights, softnesses and seats.
- **Who is aboard.** Each event adds, takes away or reseats just one guest, and each guest arrives
  once and leaves once. Those left at the end go earliest first, and without a script that's all of
  them. Reading a script, and finding the guest that a name means, are only tested.
- **What she plays.** An arrival gets the whole tune after 0.55 to 1.6 s, and a move gets it after
  0.5 s, unless the script chose the pause. For note k of n, a guest who creeps is k/n of the way
  there, rounded toward its old seat, and nobody else stirs.
- **A tempo changes only lengths.** Evenings that differ only in their tempos have the same pauses,
  and the same notes with the same guests in the same seats. The note that she tries keeps its length
  too. An arrival or a move is played at its own tempo, with a second more for the tune's end. Which
  tempo a script gives it, and how a note's time is split between ring and rest, are only tested.
- **The list keeps the recording's time.** Each entry is timed by the number of samples before its
  pause, and the last line by all of them. Writing that as minutes and seconds is only tested.
- **Every guest is listed as inedible,** with its name, weight, softness, seat and excuse. That
  it's listed just once, even if two are identical, is only tested.

The proofs about the file are about the bytes that src/recording.stet passes through its `put`, and
the one about the list is about its text. That exactly those are saved and printed is only tested.

The compiler also checks that no clock or fresh random number is used to read the tune, pick the
guests or make the sound.

Only tested:
- The modes are the right ones. They're compared with a textbook formula, and with a chain that's
  moved step by step by Newton's law.
- A twang is the sum of its partials. It's compared with a plain sum of sines, for drawn guests.
- The note is the strongest tone, except in the brief dips of its beat. That's measured in the first
  three seconds of the samples, for drawn guests and piles of them, with the note at 220 Hz.
- A guest that joins a heap by the root doesn't raise the strongest tone of a whole twang of A2.
  That tone can still move up within the note's pair, in a twang's tail or in a very low thud.
- The note's pair are within 2.5 semitones, and partials are turned down, not silenced.
- The bare stalk is in tune, and the sour note, the gong and the thud measure as such in the WAV file.
- A guest's weight, softness and seat do change the sound, and the same command makes the same file.
- A script is followed as it's written. Drawn scripts are compared with a plain model of the rules,
  for each pause, each note's length and seats, and the line of a mistake. A script of only arrivals
  makes the same file and list as `--guest`.
- Reading tunes and guests, the seed's choices, the rest of the header, and the rest of the guest
  list, such as its pictures and verdicts.
- The sound and the list end up in separate places, and the exit code is 1 if either is lost.

Checked as it runs:
- The recording fits in a WAV file, which holds about 13 hours.
- Each mode's pitch, level and decay are within wide ranges, which the proof about overtones starts
  from. If one weren't, the program would panic. Tests with the greatest piles stay well inside them.
