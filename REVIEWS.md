# Reviews

## 2027-01-07, at 676d851
**No bug found.** The sound was measured, and not listened to.

### For the owner to decide
Each of these was seen in the built program. None breaks a rule as it's written.
1. **May `-o` destroy the script?** `--script evening.txt -o evening.txt` replaces the script with
   the WAV, and exits with 0 and no warning. So does an `-o` that's a link to it. NOTES.md allows
   this, but it loses the one thing that the user wrote by hand.
2. **Should a `tempo` reach a bare stalk?** `enter crab`, `tempo 20`, `exit crab` makes the same
   file as it does without the `tempo`, and nothing says that the line had no effect. This is the
   open question in NOTES.md. The program's choice keeps "the opening twang returns exactly".
3. **Is a short note's sharp start a change of pitch?** Every twang starts a little sharp, and a fast
   tempo leaves little else. An A2 of one beat has its strongest tone at 110.0 Hz at tempo 20, 110.1
   at 180, 110.4 at 360 and 111.2 at 1000, which is 19 cents sharp. `--tempo` does the same.
4. **May an arrival lift a very low, very short note?** You allowed for this in a low thud, but hard
   guests do it too. With `-t "C1 ." --tempo 1000 -g giant-isopod@13 -g iron-snail@4,weight=500`,
   the snail takes the strongest tone from 31.0 Hz to 32.6. That note is only two cycles long. At
   A2 and A3, the largest rise in 2,250 drawn arrivals was 3 cents.
5. **Should a lone CR end a script's line?** A script with those line ends that begins with a comment
   is all one comment. `printf '# evening\renter crab\r'` plays the opening alone, and exits with 0.

The gaps that you've already settled are as they were. `-t G#6 -g crab` reaches 33,100 between
samples, and the tail of `-t A2 -g crab@10,weight=500 -g sea-cucumber@5` is at 93 Hz against 88.

### What was tried
- **Scripts against a separate model.** 120 drawn scripts used all six directions, with namesakes,
  holds and rests. Each note after an arrival, a move or a creep matched, byte for byte, the one from
  `--guest` and `--tempo` with the guests shuffled. Every pause, return of the opening and time in
  the list was right, and the peak was always 29,000.
- **Odd text.** About 75 scripts had edge or overlong numbers, control characters, byte-order marks,
  UTF-16, or names that look like directions or comments.
- **Files.** Links, named pipes, closed or full streams, the program piped into itself, a script cut
  short or replaced in use, and two runs to one file. An interrupted run keeps the old WAV, and leaves
  a hidden partial file until the next save of that name.
- **Size.** A script of mixed tempos within 0.01 s of the WAV limit had a true header, and 0.01 s
  more was refused. Two million `tempo` lines took 1 s. Piles of 1,500 guests of 500 g, at the root
  and at the tip, each took about a minute and 14 MB.
- **The sound's rules.** The list calls a sea cucumber at 40 to 60 a thud, and a crab at 70 to 100 a
  gong, and 200 seeds all go sour, gong, thud. A search for long dips, on a separate model of the
  stalk with up to three guests and notes from C1 to A3, found none over 0.21 s.
