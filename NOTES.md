# Notes

## Open questions
None.

## Rules that must always hold
1. Added weight never raises the pitch, wherever it sits and whoever is there already. So no arrival
   does, though a move may. The pitch is the strongest tone of a whole twang in the recording. On
   any note from A2 up that's held for a third of a second or more, however soon its sound dies, no
   arrival lifts it by over 25 cents. On every note, added weight raises no partial, and the lowest
   is the strongest. From the start of a twang until it has died away, no overtone is stronger than
   the note, except in the brief dips of a beat. A brief dip is under a third of a second, or longer
   for a note below hearing.
2. The tone depends on the guests' weight, softness and seat, and on nothing else about them. The
   same guests in the same seats give the same twang for a note of the same length, sample for
   sample, however they got there.
3. Whenever the stalk is bare again, the opening tune returns exactly, sample for sample, and every
   recording ends with it. That holds whatever tempo a script has set.
4. Nothing clips. That's about the samples, and not the curve that a player draws between them.
5. Her first tune is in tune. A limpet sours it, a crab near the tip makes it a gong, and a sea
   cucumber at any seat from 40 to 60 makes it a thud, alone or after those two.
6. Each arrival gets a pause and a playing of the tune, is listed once as inedible, even if two are
   identical, and leaves once.
7. The same command, with the same script, always makes the same recording.
8. Only the named guest comes, goes or moves.
9. A tempo changes only how long notes and rests last. It never changes a pitch, a pause, or who
   sits where.
10. Each time in the list is true of the recording.
11. Saving the sound never replaces the script, by whatever name either is given.
12. A script makes the same recording and list, whichever line ends it has.

## Other rules
- Without a script, guests stay until the last has come, and then leave in the order that they came.
  A script of only `enter` lines gives the same recording and list.
- The pause after an arrival grows with the guest's weight, in steps, from 0.55 s to 1.6 s.
- After a departure that leaves others aboard, she pauses for 0.3 s and tries only the tune's first
  note. After one that leaves the stalk bare, she waits for 1.5 s and plays the whole tune.
- A move's entry in the list shows the stalk as it ends up. Names are printed as on entering, an
  entry's time is the start of its pause, and `Guests:` counts every arrival.
- A script's six words are in lower case, and any spaces or tabs may follow them. A `#` begins a
  comment only at the start of a line.
- A pause needs a digit on each side of its point, and takes no sign, so `.5`, `2.` and `+2` are
  mistakes. If a line that's wrong in itself follows a pause, that line is the mistake.
- With only `tempo` lines between two pauses, the second pause is the mistake. With only those after
  a pause, the mistake is on the pause's line.
- A script's tempo may have leading zeros, as in `tempo 090`.
- A script is UTF-8, and may have a byte-order mark. A direction that isn't UTF-8 is a mistake on
  its line.
- The whole script is read before the 13-hour limit is checked, so a mistake in it is named first.
  The limit goes by the recording's real length, with each playing at its own tempo.
- `-o -` writes to standard output even if the shell has pointed that at the script, as with `>>`.
  `-o /dev/stdout` is then one of the script's names, and is refused.
- There's one stalk, so each note stops the one before it.
- A tune has to begin with a note. Its last note, or the rest after it, lasts a second longer.
- A note rings for at most 30 seconds, and the rest of its length is silence.
- Every twang has the same peak, and starts a little sharp, whoever is aboard. That can make a short
  or high note measure sharp, and isn't a change of pitch.
- A great weight can drag the note below what a speaker plays. It's still the strongest tone in the
  file. Nothing is played below 3 Hz, however flat the list says that it is.
- A heap of jelly can't stop a deep note within its first few swings, so the deeper such a thud is,
  the longer it rings, up to about 0.4 s.
- There's no picture.
- Guests may share a seat, and a species may come more than once.
- A seed invites one or two sour guests, one or two gongs and one thud, in that order. Each weighs
  within a quarter of its species' weight, rounded down to a whole gram, and picks a seat at which
  it can be heard.
- `--seed` and `--guest` can't be used together.
