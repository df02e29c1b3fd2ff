# Notes

## Rules that must always hold
1. The child gets better only by recovering from a wobble that I left alone. One that my hand
   softened never teaches, however early I got to it.
2. A recovery improves only that lean at that speed, and the ones like it. The child steers by what
   they've learned for this lean at this speed.
3. I can grab or nudge the seat only when it's within arm's reach, and then I always can.
4. The longest solo is the longest run of consecutive ticks ridden without a touch.
5. Nothing that I press can help or hinder the last ride. No call and no choice of strength carries
   into it.
6. A fall costs confidence, and constant holding teaches the child to lean on my hand.
7. I have one afternoon and limited breath, and teaching well in that time pays off. Switching
   between paces never saves breath over the steady pace that covers the same ground in the same
   time. The ground is what my paces add up to, and "The parent", below, says what that leaves out.
8. A call is never a touch, and never changes how the bicycle moves in a wobble that's already
   under way. What its 40 breath leads to, such as being winded sooner, counts as my pace and not
   as the call.
9. A thumbs-up changes nothing in the game but confidence, so it's never a touch and teaches no
   skill. Each save earns one at most, however often I press T.
10. What the screen tells me, such as the longest solo, is what really happened. The advice never
    says "Robin is riding" during a wobble. The verdict never asks for leans that the child has
    mastered, or at a speed that the child didn't ride them at in that wobble.
11. Advice about what has just happened stays for its two seconds, unless something that I can see
    or did puts it out of date. A new wobble's warning is never late.

## Other rules that a player would notice

### Wobbles and lessons
- The bicycle is upright within 4°, and falls at 34°. The leans between are slight, hard or deep, in
  steps of 10°. A speed is slow below 2 m/s, and fast from 3.1 m/s.
- Only an upright bicycle is jolted by the path. So a child who's better at hard leans than at
  slight ones can rarely hang at about 14° until the slope changes.
- A wobble teaches only if nobody touches the seat from the tick when the bicycle leaves upright to
  the tick when it's back. So letting go halfway through one teaches nothing, but one that a nudge
  started does teach, if the hand was gone before it began.
- A nudge against the way that the lean is changing is help, on either side, even within 4°, and
  even on a jolt's own tick. The wobble that follows on that side counts as touched, though the solo
  still starts on the tick after the nudge. The help is forgotten if the bicycle first stops tipping
  that way, is held or gets a new jolt. A nudge the other way doesn't undo it, and nor does a grab
  that's released before the next tick.
- The child starts with no skill. A save is a lesson for the wobble's deepest lean, at the speed of
  that moment, and three lessons master it. Situations are similar if they're on the same side, and
  differ by one step of lean or one step of speed, but not by both.

### Confidence and reliance
- Of a full confidence of 1,000, a save adds 15, 30 or 45 for a slight, hard or deep lean. Being
  held or resting restores it, but only to the half that the child starts with.
- Skill and confidence make the child steer harder, and reliance on the hand more weakly.
- From an eighth of full reliance, the child also sags to the right. That shows only when steering
  takes all of their strength, so in calm riding only the meter and their words need show it.
- Nudges count as holding, and letting go for an instant doesn't restart the three seconds of grace.
  After a long hold it takes six seconds of riding alone or standing to win them back, and the time
  spent on the ground doesn't count.

### The parent
- A held bicycle goes at the parent's pace, and stops if the parent does. Otherwise the child pedals
  at their own speed, which depends on the slope, on confidence and on any call that they're
  heeding, and changes by up to 0.06 m/s a tick.
- Of a full breath of 1,000, a tick of standing gives back 12, and one of walking 5. A jog takes 1,
  a run 7 and a sprint 13. Holding takes 2 more.
- Breath goes by the pace that's chosen, and a held bicycle takes a moment to reach it. So a parent
  who holds on and switches pace quickly can cover more ground than those paces add up to.
- A parent who runs out is winded until 30% is back. The tick that winds them takes only the breath
  that's left, which can be up to 14 less than it costs.
- The parent never overtakes, and the gap is measured along the ride. A child who laps the parent is
  144 m away as they pass, and after a fall the parent has all of that to cover.
- After a fall, the parent jogs over, or walks for as long as they're winded. Getting up takes 3.1
  more seconds of the afternoon.
- A grab that's released before the next tick still counts as a touch, so a solo starts one tick
  after letting go. A fall or a stop ends a solo too, and the last ride counts as one.

### Nudges
- Only the last nudge in a tick counts, and it doesn't move a seat that's being held. It has the
  strength that was set when its arrow was pressed, and each step adds an eighth of strength 1. The
  rules on reach, touches and help are the same at every strength.
- The strength can be set at any time in practice, even after a fall, and from any distance. That's
  free, isn't a touch, and lasts through falls and stops.

### Calls
- A call works only on a practice ride, and takes 40 breath at once. It waits ten ticks, and the
  child heeds it from the first tick after those that begins upright. It lasts 100 ticks, even while
  the bicycle is held, and then until a tick begins upright. A fall, a stop or dusk ends it.
- A child who's heeding a call aims for 0.9 m/s less or more than otherwise, within 1 to 4.5 m/s.
  The opposite call replaces it once that is heeded.
- S and F do nothing, and cost nothing, while a call is waiting. Nor does repeating the call that's
  being heeded, even once it reads 0 s.
- Any other call is refused, at no cost, for the first of these reasons: the parent is more than 5 m
  behind; the parent is winded or has 40 breath or less; it's F and confidence is under 30%.

### The thumbs-up
- It works even while the parent is winded or holding the seat. The chance begins with the tick of
  the save, and is gone once 20 more have passed. Any other T does nothing, and gets no answer.

### The advice
- The advice warns of a wobble in practice, and says so if it counts as touched and won't teach.
  Advice about being winded, holding the seat or being out of reach comes first.
- Advice about a save, a touched wobble, a failed grab or nudge, or a refused call ends after two
  seconds, or when another of those, a fall or the verdict replaces it. A jolt alone never ends it,
  and a thumbs-up has no advice of its own.
- The first two are out of date during another wobble. The last two are out of date when there's no
  practice ride. So is a failed grab while the seat is in reach, and a refusal during a wobble or
  once its reason stops applying.
- Advice that's out of date comes back if that passes within its two seconds, unless it's a refusal
  or there has been a jolt since it began.
- The verdict blames fear only after five falls in practice, with confidence under 30% before the
  last fall.

### The child's words
- A cry lasts two seconds, unless a newer one replaces it. A thumbs-up gets "You saw it!", even at
  full confidence.
- The child answers a call on starting to heed it. The answer covers their other words for two
  seconds, unless the call ends first.
- Falls get four cries in turn. The first is "You said you'd hold on!" in practice, and "But I was
  doing it!" in the last ride.

### The last ride
- It's one lap of 144 m from the gate, and ends at the first fall. How long the player waits to
  start it changes nothing. The child goes on learning during it.
- After it, R starts a new child with the next seed. Nothing is saved.

### The screen
- In practice, the readings show the nudge's strength and each call, as waiting or with its seconds
  left, rounded up. One that has had its 100 ticks reads 0 s until it ends.
- While the key line gives T, it leaves out P and Q, which still work.
- While the game is paused, time stands still, and keys can only resume or quit. In a window that's
  too small, time stands still too, and keys can only quit.
- The afternoon goes on while the terminal is frozen, and slows down with a slow one.
- With NO_COLOR, or fewer than 256 colors, the picture is a silhouette with no park.
