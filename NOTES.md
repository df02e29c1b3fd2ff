# Notes

## Open questions about the spec
- What is a recovery "without help"? Here, nobody may touch the seat from the tick when the bicycle
  leaves upright to the tick when it's back. So letting go halfway through a wobble teaches nothing,
  but a wobble that a nudge started does teach, if the hand was gone before it began.
- Which situations are "similar"? Here, those on the same side that differ by one step of lean or
  one step of speed, but not by both.
- Does standing still count as a solo ride? Here it doesn't: a fall or a stop ends a solo, as a
  touch does. The last ride does count.

## Rules that must always hold
1. The child gets better only by recovering from a wobble that I left alone.
2. A recovery improves only that lean at that speed, and the ones like it.
3. I can grab or nudge the seat only when it's within arm's reach, and then I always can.
4. The longest solo is the longest run of consecutive ticks ridden without a touch.
5. Nothing that I press can help or hinder the last ride.
6. A fall costs confidence, and constant holding teaches the child to lean on my hand.
7. I have one afternoon and limited breath, and teaching well in that time pays off.
