# Nobody Edible Came

This is a synthesizer of one deep-sea twang. An anglerfish twangs the stalk of her lure to call
dinner, and the first time is lovely. Then a limpet sours it, a crab turns it into a gong, and a sea
cucumber reduces it to a thud. They leave, and she plays it once more, exactly as it was. The program
saves the recording as a WAV file, and prints the guest list. It makes no picture files.

## Try it
From the top of the checkout, build the program and run it:

    stet build -o out/anglerfish
    out/anglerfish

It saves 35 seconds of sound in dinner.wav. Her voice is deep, so use headphones. It also prints this:

    NOBODY EDIBLE CAME

     0:00  She calls dinner.
           ><(((">--------------------*  lovely: in tune, rings 2.2 s

     0:06  Enter limpet (3 g, softness 5), taking seat 70.
           Inedible: all hat.
           ><(((">-------------o------*  sour: 38 cents flat, rings 2.3 s

     0:12  Enter crab (70 g, softness 0), taking seat 88.
           Inedible: armored, and pinches going down.
           ><(((">-------------o---O--*  a gong: 8 semitones flat, rings 4.6 s

     0:19  Enter sea cucumber (120 g, softness 100), taking seat 50.
           Inedible: neither a cucumber nor food.
           ><(((">---------@---o---O--*  a thud: 11 semitones flat, rings 0.1 s

     0:26  Exit limpet. She tries a note.
           ><(((">---------@-------O--*  a thud: 11 semitones flat, rings 0.1 s

     0:27  Exit crab. She tries a note.
           ><(((">---------@----------*  a thud: 7 semitones flat, rings 0.1 s

     0:28  Exit sea cucumber. She waits, and calls dinner.
           ><(((">--------------------*  lovely: in tune, rings 2.2 s

     0:35  Guests: 3. Edible: 0.

To ship it, build with `stet release -o out/anglerfish`, which runs the proofs and tests first.

## Choose the tune and the guests
    out/anglerfish --seed 7 -o seven.wav
    out/anglerfish -g barnacle -g crab@40 -g "Aunt Maud@60,weight=200,softness=80"
    out/anglerfish --tune "C3 C3 G3 G3 A3 A3 G3 - . C2" --tempo 140 -o - > twinkle.wav

- **A tune** has a word for each beat: a note from C1 to B6, such as `F#3` or `Bb2`, a `-` to hold
  what came before, or a `.` to rest. It has to begin with a note. The tempo is 20 to 1,000 beats a
  minute, and 180 unless you choose one.
- **A guest** is written `NAME[@SEAT][,weight=GRAMS][,softness=N]`. Seats run from 1 at the root to
  100 at the tip, weights from 1 to 500 g, and softness from 0 (shell) to 100 (jelly). A stranger
  needs all three numbers. These species have their own:

  | Sour | Gong | Thud |
  |-|-|-|
  | limpet, barnacle, brittle-star, sea-spider | crab, giant-isopod, iron-snail, urchin | sea-cucumber, sea-pig, hagfish, sponge |

- **A seed** invites three to five guests for you, so it can't be used with `--guest`. Either way,
  the guests stay until the last has come, and then leave in the order that they came.
- **The output** replaces any file of that name, except the script. With `-o -` the sound goes to
  standard output. Whenever it does, by any name, the list goes to standard error.
- **The exit code** is 2 for a mistake in the options or the script, or for a recording of over
  about 13 hours, which a WAV file can't hold. It's 1 if the script can't be read, or the sound or
  the list can't be written.

## Direct the evening
`--script FILE` takes the place of `--guest` and `--seed`, and `-` means standard input. She opens as
usual, and then follows one direction on each line:

    out/anglerfish --tune "A2 E3" --script - <<END
    # The crab won't take a hint.
    enter crab
    tempo 60
    creep crab@20
    pause 4.5
    exit crab
    END

That prints:

    NOBODY EDIBLE CAME

     0:00  She calls dinner.
           ><(((">--------------------*  lovely: in tune, rings 2.2 s

     0:01  Enter crab (70 g, softness 0), taking seat 88.
           Inedible: armored, and pinches going down.
           ><(((">-----------------O--*  a gong: 7 semitones flat, rings 4.5 s

     0:04  Now crab creeps from seat 88 to 20.
           ><(((">---O----------------*  a clang: 1 semitone flat, rings 2.6 s

     0:07  Exit crab. She waits, and calls dinner.
           ><(((">--------------------*  lovely: in tune, rings 2.2 s

     0:14  Guests: 1. Edible: 0.

| Direction | What happens |
|-|-|
| `enter GUEST` | A guest arrives, written as for `--guest`. She pauses, and plays the tune. |
| `exit NAME` | It leaves. She tries the tune's first note, or if the stalk is bare, waits and plays the tune. |
| `move NAME@SEAT` | It takes another seat. She pauses for 0.5 s, and plays the tune. |
| `creep NAME@SEAT` | It moves while she plays. For note k of n, it's k/n of the way there, rounded toward its old seat. Holds and rests aren't notes. The pause is as for a move. |
| `pause SECONDS` | This replaces the pause of the next of those four, and only a `tempo` may come between. It's from 0.1 to 60, with two decimals at most. |
| `tempo N` | Until the next `tempo`, arrivals, moves and creeps get the tune at N beats a minute. It's from 20 to 1000, in digits alone. It takes no time, and isn't listed. |

On a bare stalk she always plays at the pace that she started with, so that the opening returns
exactly, and the script's tempo goes on with the next guest. Pauses keep their lengths at any tempo,
and so does the note that she tries after a departure.

A name has to be aboard. It matches in any ASCII case, and a space, a hyphen and an underscore count
alike. If several match, it means the one who entered earliest, wherever it has moved since. When the
script ends, those still aboard leave, earliest first.

Spaces around a line, blank lines and lines that begin with `#` are ignored. The first mistake is
named by its line, counting every line from 1, and no sound or list is written. NOTES.md has the
finer rules.

## How the sound is made
The stalk is a simulated chain of a hundred one-gram joints, which she tenses for each note. A twang
is the sum of the pure tones at which that chain rings, so no guest has a sound effect. Weight drags
down the tones that move its seat, and softness soaks them up.

The two lowest tones are the note, and the rest are its overtones. A guest pulls those two apart, so
that they beat: slowly for a limpet, and with a gong's wobble for a crab. The higher tones are held
under the lowest, so that it's the one you follow. The more a note is muffled or dragged down, the
more the lowest takes over, so a thud doesn't beat.

## What's proved, and what's tested
It's **proved** that the opening returns exactly, that nothing clips, that every guest comes, is
listed as inedible and leaves, and that added weight raises none of the tones that a twang is made of.

It's **only tested** that the pitch you hear follows those tones, that a limpet, a crab and a sea
cucumber sound as promised, that your tune, guests and script are read as you wrote them, and that
the sound and the list are saved and printed exactly as they were made.

### Proved
These hold for every input on which the program doesn't stop with a panic.
- **Added weight raises no tone,** at any seat and whoever is there already, even by rounding. The
  lowest is no higher than it was, nor is the second lowest, and so on. A move may raise one.
- **The same guests in the same seats give the same tones,** in whatever order they came. A twang is
  made from just those tones, and its note's pitch and length.
- **The lowest tone is the strongest.** Each higher one is at most about 4/5 as strong, both at the
  start and over its whole ring, though the note's other tone may outlast it. An overtone starts at
  no more than 3/4 of the lowest tone's level, even together with those up to 2.5 semitones above it,
  and fades at least 4/3 as fast. One can still be the strongest for a moment, in the dip of a beat.
- **Letting the lowest tone take over changes no pitch.** That tone gets no quieter or briefer, and
  no other gets louder or longer.
- **The opening returns exactly.** The recording begins with a short pause and the whole tune. That
  comes back sample for sample whenever the stalk is bare, at any script's tempo, and ends the file.
- **Nothing clips.** No sample is beyond 29,000 of 32,767, and setting a twang's level cuts off no
  crest. The curve that a player draws between the samples isn't covered, and on high notes it can
  pass full scale by about 0.7 dB.
- **The file holds the evening:** a header whose sizes are true, and then each pause and twang in
  order. The sound depends only on the tune, the tempos, the pauses, the comings, goings and moves,
  and the guests' weights, softnesses and seats.
- **Each guest arrives once and leaves once,** and only one comes, goes or moves at a time. Those
  still aboard at the end leave earliest first. Without a script, nobody leaves until all have come.
- **Each arrival and move gets a pause and the whole tune,** and a guest who creeps takes the steps
  given above while nobody else stirs. Unless the script chose it, the pause is 0.55 to 1.6 s for an
  arrival and 0.5 s for a move.
- **A tempo changes only lengths,** and not the pauses, the notes, the seats or the note that she
  tries after a departure. Each note with its rests lasts its beats, and the last a second more. How
  much of that is ring and how much is silence is only tested.
- **Every guest is listed as inedible,** with its name, weight, softness, seat and excuse. That it's
  listed just once, even if two are identical, is only tested.
- **The list counts time as the recording does,** to the start of each entry's pause, and to the end
  for the last line. That the printed time is this count, rounded down to a second, is only tested.

The compiler also checks that no clock or fresh random number is used to read the tune, pick the
guests or make the sound.

### Only tested
- **No arrival lifts the pitch you hear by over 25 cents,** a quarter of a semitone, on a note from A2
  up that's held for a third of a second or more. That's a whole twang's strongest tone, measured for
  drawn guests, piles, notes and lengths, and the worst cases that a search found. A lower or shorter
  note may rise further, and so may a part of a twang, such as its tail.
- **The note is stronger than its overtones,** except in the brief dips of its beat. That's measured
  over the first three seconds, with the note at 220 Hz, for drawn guests and piles of them.
- **The tones are the right ones, and a twang is their sum.** They're compared with a textbook
  formula, a chain that's moved by Newton's law, and a plain sum of sines. No proof covers turning
  tones into samples, so none says that a twang can be heard. It's also only tested that the note's two
  tones are within 2.5 semitones, and that a tone which is turned down isn't silenced.
- **The bare stalk is in tune,** and the sour note, the gong and the thud measure as such in the file.
  A guest's weight, softness and seat do change the sound, and the same command makes the same file.
- **The tune, the guests and the script are read as written,** including which guest a name means
  and which directions a `pause` or a `tempo` reaches. Drawn scripts are compared with a plain model
  of the rules, and with other line ends. One of only arrivals makes the same file and list as `--guest`.
- **The seed's choices, the rest of the header and the rest of the list are right,** such as its
  drawings and verdicts. Its "rings 4.6 s" is how long a twang would ring if she let it, at any
  tempo, to within 20% or 0.1 s, whichever is more.
- **The sound and the list arrive whole, in separate places,** the exit code is 1 if either is lost,
  and the script is never replaced. That's tried with real links and streams.

### Checked on every run
The recording has to fit in a WAV file. Each tone's pitch, level and decay also have to be within the
wide ranges that the proofs about strength start from, or the program would panic. Tests with the
greatest piles of guests stay well inside them.
