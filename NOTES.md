# Notes

## Open questions
- **Is the note's beating pair one pitch?** Here it is. The two are up to 2.5 semitones apart, and
  the lower is the stronger, at the start and over the whole twang. But both have to keep their
  ring, so a soft guest by the root can still move the strongest tone up within the pair:
  - In the tail. With `-t A2 -g crab@10,weight=500 -g sea-cucumber@5`, the sea cucumber takes the
    twang from 88 Hz down to 86, but what's left after half a second, 24 dB down, is at 93. The
    alternative is to make the higher half die as fast as the lower, which shortens some rings.
  - In a low thud, which is too short to tell the two apart. With
    `-t C1 -g crab@13,weight=500 -g sea-cucumber@4,weight=500`, the peak goes from 24 Hz to 25.
- **Does "nothing clips" reach between the samples?** Here it doesn't. From about C4 up, with some
  guests, the curve through the samples passes full scale for an instant, by up to about 0.7 dB.
  `-t G#6 -g crab` reaches 33,100 of 32,767. A player that resamples at full volume would clip it.
  The alternatives are to lower every twang by a decibel or so, which changes the bare twang, or
  only those twangs, which gives up their equal peaks.
- **How brief is the dip of a beat?** Here it's under a third of a second. Nothing enforces that for
  a note that's dragged far below hearing, which beats very slowly.

## Rules that must always hold
1. Added weight never raises the pitch, wherever it sits and whoever is there already. The pitch is
   the strongest tone in the recording, and that's always the note: the stalk's lowest tone, or the
   pair that beat there. From the start of a twang until it has died away, no overtone is stronger,
   except in the brief dips of a beat.
2. The tone depends on the guests' weight, softness and seat, and on nothing else about them.
3. When all have left, the opening tune returns exactly, sample for sample.
4. Nothing clips.
5. Her first tune is in tune. A limpet sours it, a crab near the tip makes it a gong, and a sea
   cucumber at any seat from 40 to 60 makes it a thud, alone or after those two.
6. Every guest gets a pause and a playing of the tune, and is on the list as inedible.
7. The same command always makes the same recording.

## Other rules
- Guests stay until the last has come, and then leave in the order that they came.
- The pause after an arrival grows with the guest's weight, in steps, from 0.55 s to 1.6 s.
- After each departure but the last, she tries only the tune's first note.
- There's one stalk, so each note stops the one before it.
- A tune has to begin with a note. Its last note, or the rest after it, lasts a second longer.
- A note rings for at most 30 seconds, and the rest of its length is silence.
- Every twang has the same peak, and starts a little sharp, whoever is aboard.
- A great weight can drag the note below what a speaker plays. It's still the strongest tone in the
  file.
- There's no picture.
- Guests may share a seat, and a species may come more than once.
- A seed invites one or two sour guests, one or two gongs and one thud, in that order. Each weighs
  within a quarter of its species' weight, rounded down to a whole gram, and picks a seat at which
  it can be heard.
- `--seed` and `--guest` can't be used together.
