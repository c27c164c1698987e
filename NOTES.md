# Notes

## Open questions
- **What is "the pitch" of a gong?** Here it's the lowest partial, and the rule is kept for every
  partial: the first, the second and so on each stay or fall. A great weight can push the lowest
  partial below what a speaker plays, or a soft guest can hush it before an overtone, and a listener
  may then follow a higher one.
- **Does the owner want a picture?** The brief names SVG and PPM, but describes only a recording and
  a printed list, so there's no picture.

## Rules that must always hold
1. Added weight never raises the pitch, wherever it sits and whoever is there already.
2. The tone depends on the guests' weight, softness and seat, and on nothing else about them.
3. When all have left, the opening tune returns exactly, sample for sample.
4. Nothing clips.
5. Her first tune is in tune. A limpet sours it, a crab near the tip makes it a gong, and a sea
   cucumber in the middle makes it a thud.
6. Every guest gets a pause and a playing of the tune, and is on the list as inedible.
7. The same command always makes the same recording.

## Other rules
- Guests stay until the last has come, and then leave in the order that they came.
- The pause after an arrival is longer for a heavier guest, from 0.55 s to 1.6 s.
- After each departure but the last, she tries only the tune's first note.
- There's one stalk, so each note stops the one before it.
- A tune has to begin with a note. Its last note, or the rest after it, lasts a second longer.
- A note rings for at most 30 seconds, and the rest of its length is silence.
- Every twang has the same peak, and starts a little sharp, whoever is aboard.
- Guests may share a seat, and a species may come more than once.
- A seed invites one or two sour guests, one or two gongs and one thud, in that order. Each weighs
  within about a quarter of its species' weight, and picks a seat at which it can be heard.
- `--seed` and `--guest` can't be used together.
