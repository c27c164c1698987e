# Reviews

## 2027-01-07, second review, at 611d107
**One bug found.** The sound was measured, and not listened to.

### Bug: an arrival can lift a thud's strongest tone, at ordinary notes and full length
**Input.** `-t A2 -g crab@13,weight=500,softness=55 -g sea-cucumber@7`. Take the spectrum of each
whole twang, with no window. The crab's is samples 138,180 to 196,980, and the next is 241,080 to
299,880.

**The right answer.** The sea cucumber leaves the strongest tone at 79.2 Hz or lower. SPEC.md says
that added weight never raises the pitch. Rule 1 in NOTES.md says that the pitch is the strongest
tone in the recording, and counts the pair as one pitch only if the lower half is the stronger over
the whole twang. README.md allows a rise only in a twang's tail or a very low note, and this is the
whole of the note that her own tune begins with.

**What it did.** The strongest tone rose to 86.0 Hz, by nearly a semitone and a half. The lower half,
at 77.4 Hz, is a separate and weaker peak. Her own tune's first note does the same, without `-t`.

| Options | Before the last arrival | After it | The higher half's lead, before and after |
|-|-|-|-|
| those above | 79.2 Hz | 86.0 Hz | -0.09 dB, 0.13 dB |
| `-t A2 -g crab@13,weight=334,softness=48 -g sea-cucumber@8,weight=188` | 89.4 Hz | 92.2 Hz | -0.41 dB, 0.41 dB |
| `-t A3 -g sea-pig@26 -g sea-cucumber@9` | 173.5 Hz | 182.1 Hz | -0.03 dB, 0.01 dB |
| `-t G6 -g crab@11,weight=300,softness=47 -g sea-cucumber@3` | 1,373 Hz | 1,428 Hz | -0.25 dB, 0.12 dB |

The halves are nearly level in each of those, so the rise may be hard to hear. On high notes the
higher half can win clearly, with one guest. `-t A6 -g sea-cucumber@12` has its higher half, at
1,702 Hz, 5 dB over its lower, at 1,679 Hz. That's no rise from the bare stalk, but the lower half
should be the stronger. With it at seats 10 to 12, the higher half leads on every note from D6 up.

Each case that was found has a soft guest in about the first quarter of the stalk. A rise of over
20 cents came in 63 of 600 pairs that were picked near the first case, and in 3 of 720 pairs of
species at their own weights. The claims are about partials, and this doesn't contradict them. If
rule 1 means only the partials' strengths, and not what's measured in the file, then it's the rule's
words and README.md's list of exceptions that are wrong.

### What else was tried
- **The command line.** About 100 commands had repeated, joined or empty options, the extreme seeds,
  notes at the ends of the range, and names in other scripts, with emoji or with invisible characters.
- **Seeds.** In 5,000 more, every guest had its species' effect, and a weight within its range.
- **Tuning, and the list against the sound.** All 72 bare notes are within 0.3 cents. In 2,394 drawn
  arrivals from A#3 to B6, only one raised the strongest tone measurably, which led to the bug. In
  403 more, a twang fell 30 dB in no less than about 3/5 of the time that the list says it rings.
- **Files.** Folders, names of 255 bytes or that aren't UTF-8, a `dinner.wav` that's a link or is
  standard output, `/dev/fd`, a write cut off by a size limit, and a slow pipe at each end.
- **Size.** 16,000 short scenes, five hours of sound, took under five minutes, in proportion to
  4,000. A script of 100,000 arrivals was refused in 4 s.
- **The release.** README.md's command builds it from a clean clone. It made the same bytes as
  `stet build` for the 13 commands that were compared.

## 2027-01-07, at 676d851
**No bug found.** The sound was measured, and not listened to.

### For the owner to decide
Each of these was seen in the built program. None breaks a rule as it's written.
1. **May `-o` destroy the script?** `--script evening.txt -o evening.txt` replaces the script with
   the WAV, and exits with 0 and no warning. So does an `-o` that's a link to it. NOTES.md allows
   this, but it loses the one thing that the user wrote by hand.
2. **Should a `tempo` reach a bare stalk?** `enter crab`, `tempo 20`, `exit crab` makes the same
   file as it does without the `tempo`, and nothing says that the line had no effect. This is the
   open question in NOTES.md. The program's choice keeps "the opening twang returns exactly".
3. **Is a short note's sharp start a change of pitch?** Every twang starts a little sharp, and a fast
   tempo leaves little else. An A2 of one beat has its strongest tone at 110.0 Hz at tempo 20, 110.1
   at 180, 110.4 at 360 and 111.2 at 1000, which is 19 cents sharp. `--tempo` does the same.
4. **May an arrival lift a very low, very short note?** You allowed for this in a low thud, but hard
   guests do it too. With `-t "C1 ." --tempo 1000 -g giant-isopod@13 -g iron-snail@4,weight=500`,
   the snail takes the strongest tone from 31.0 Hz to 32.6. That note is only two cycles long. At
   A2 and A3, the largest rise in 2,250 drawn arrivals was 3 cents.
5. **Should a lone CR end a script's line?** A script with those line ends that begins with a comment
   is all one comment. `printf '# evening\renter crab\r'` plays the opening alone, and exits with 0.

The gaps that you've already settled are as they were. `-t G#6 -g crab` reaches 33,100 between
samples, and the tail of `-t A2 -g crab@10,weight=500 -g sea-cucumber@5` is at 93 Hz against 88.

### What was tried
- **Scripts against a separate model.** 120 drawn scripts used all six directions, with namesakes,
  holds and rests. Each note after an arrival, a move or a creep matched, byte for byte, the one from
  `--guest` and `--tempo` with the guests shuffled. Every pause, return of the opening and time in
  the list was right, and the peak was always 29,000.
- **Odd text.** About 75 scripts had edge or overlong numbers, control characters, byte-order marks,
  UTF-16, or names that look like directions or comments.
- **Files.** Links, named pipes, closed or full streams, the program piped into itself, a script cut
  short or replaced in use, and two runs to one file. An interrupted run keeps the old WAV, and leaves
  a hidden partial file until the next save of that name.
- **Size.** A script of mixed tempos within 0.01 s of the WAV limit had a true header, and 0.01 s
  more was refused. Two million `tempo` lines took 1 s. Piles of 1,500 guests of 500 g, at the root
  and at the tip, each took about a minute and 14 MB.
- **The sound's rules.** The list calls a sea cucumber at 40 to 60 a thud, and a crab at 70 to 100 a
  gong, and 200 seeds all go sour, gong, thud. A search for long dips, on a separate model of the
  stalk with up to three guests and notes from C1 to A3, found none over 0.21 s.
