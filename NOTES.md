# Notes

## Open questions
- **What is "the pitch" of a gong?** Here it's the lowest partial, and the rule is kept for every
  partial: the first, the second and so on each stay or fall. A great weight can push the lowest
  partial below what a small speaker plays, and a listener may then follow a higher one.
- **Does the owner want a picture?** The brief names SVG and PPM, but describes only a recording and
  a printed list, so there's no picture.

## Rules that must always hold
1. Added weight never raises the pitch, wherever it sits and whoever is there already.
2. The tone depends on the guests' weight, softness and seat, and on nothing else about them.
3. When all have left, the opening tune returns exactly, sample for sample.
4. Nothing clips.
5. Her first tune is in tune. A limpet sours it, a crab near the tip makes it a gong, and a sea
   cucumber in the middle makes it a thud.
6. Every guest gets a pause and a playing of the tune, and is on the list as inedible.
7. The same command always makes the same recording.
