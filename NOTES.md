# Notes

## Open questions
None.

## Rules that must always hold
1. Added weight never raises the pitch, wherever it sits and whoever is there already. On every
   note, it raises none of the pure tones that make up a twang. So no arrival does, though a move may.
2. The pitch that's heard is the strongest tone of a whole twang in the recording. No arrival lifts
   it by over 25 cents, on any note from A2 up that's held for a third of a second or more, however
   soon its sound dies.
3. The lowest of a twang's pure tones is the strongest, on every note.
4. From the start of a twang until it has died away, no overtone is stronger than the note, except
   in the brief dips of a beat. A brief dip is under a third of a second, or longer for a note below
   hearing.
5. The tone depends on the guests' weight, softness and seat, and on nothing else about them. The
   same guests in the same seats give the same twang for a note of the same length, sample for
   sample, however they got there.
6. Whenever the stalk is bare again, the opening tune returns exactly, sample for sample, whatever
   tempo a script has set. Every recording ends with it.
7. Nothing clips. That's about the samples, and not the curve that a player draws between them.
8. Her first tune is in tune. A limpet sours it, a crab near the tip makes it a gong, and a sea
   cucumber at any seat from 40 to 60 makes it a thud, alone or after those two.
9. Only the named guest comes, goes or moves. Each arrival gets a pause and a playing of the tune,
   is listed once as inedible, even if two are identical, and leaves once.
10. A tempo changes only how long notes and rests last. It never changes a pitch, a pause, or who
    sits where.
11. Each time in the list is true of the recording.
12. The same command, with the same script, always makes the same recording and list, whether the
    script's lines end with LF, CR LF, CR or any mix of them.
13. Saving the sound never replaces the script. If the output is the ordinary file that the script
    is read from, by any name or link, or as standard input, that's a mistake and no file is changed.

## Other rules
### The sound
- There's one stalk, so each note stops the one before it.
- A tune's last note, or the rest after it, lasts a second longer.
- A note rings for at most 30 seconds, and the rest of its length is silence.
- Every twang has the same peak, and starts a little sharp, whoever is aboard. That can make a short
  or high note measure sharp, and isn't a change of pitch. Rule 2's 25 cents allow for it.
- A great weight can drag the note below what a speaker plays. It's still the strongest tone in the
  file. Nothing is played below 3 Hz, however flat the list says that it is.
- A heap of jelly can't stop a deep note within its first few swings, so the deeper such a thud is,
  the longer it rings, up to about 0.4 s.

### The evening and its list
- Guests may share a seat, and a species may come more than once.
- A seed invites one or two sour guests, one or two gongs and one thud, in that order. Each weighs
  within a quarter of its species' weight, rounded down to a whole gram, and picks a seat at which
  it can be heard.
- The pause after an arrival grows with the guest's weight, in steps. After a departure it's 0.3 s,
  or 1.5 s if that leaves the stalk bare.
- A move's entry in the list shows the stalk as it ends up. Names are printed as on entering, and
  `Guests:` counts every arrival.

### Scripts
- A script is UTF-8, and may have a byte-order mark. A direction that isn't UTF-8 is a mistake on
  its line.
- Its six words are in lower case, and any spaces or tabs may follow them. A `#` begins a comment
  only at the start of a line.
- A pause needs a digit on each side of its point, and takes no sign, so `.5`, `2.` and `+2` are
  mistakes. A tempo may have leading zeros, as in `tempo 090`.
- If a pause is followed by another, or by a line that's wrong in itself, that later line is the
  mistake. If it's followed by nothing, its own line is. Any `tempo` lines between make no difference.

### Failures
- Only the first failure is reported, in this order: the options, the tune, the guests, a script
  that can't be read, an output that would replace it, a mistake anywhere in it, a recording that's
  too long, a sound that can't be saved, and a list that can't be printed.
- The 13-hour limit goes by the recording's real length, with each playing at its own tempo.
- `-o -` isn't a name for the script, even if the shell has pointed standard output at it, as with
  `>>`. `-o /dev/stdout` then is one.
