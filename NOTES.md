# Notes

## Rules that must always hold
1. The child gets better only by recovering from a wobble that I left alone. One that my hand
   softened never teaches, however early I got to it.
2. A recovery improves only that lean at that speed, and the ones like it.
3. I can grab or nudge the seat only when it's within arm's reach, and then I always can.
4. The longest solo is the longest run of consecutive ticks ridden without a touch.
5. Nothing that I press can help or hinder the last ride. No call and no choice of strength carries
   into it.
6. A fall costs confidence, and constant holding teaches the child to lean on my hand.
7. I have one afternoon and limited breath, and teaching well in that time pays off. Switching
   between paces never saves breath over the steady pace that covers the same ground in the same
   time. The ground is what my paces add up to, and the rules on holding and on running out, below,
   say what that leaves out.
8. The child steers by what they've learned for this lean at this speed.
9. What the screen tells me, such as the longest solo, is what really happened. The advice never
   says "Robin is riding" during a wobble.
10. A call is never a touch, and never changes how the bicycle moves in a wobble that's already
    under way. What its 40 breath leads to, such as being winded sooner, counts as my pace and not
    as the call.
11. A thumbs-up changes nothing in the game but confidence. It's never a touch, and teaches no
    skill.
12. Each save earns one thumbs-up at most, however often I press T.
13. The verdict never asks for leans that the child has mastered, or at a speed that the child
    didn't ride them at in that wobble.
14. Advice about what has just happened stays for its two seconds, unless something that I can see
    or did puts it out of date. A new wobble's warning is never late.

## Other rules that a player would notice
- A tick is a tenth of a second. A grab that's released before the next tick still counts as a
  touch, so a solo starts one tick after letting go.
- A fall or a stop ends a solo, as a touch does. The last ride counts as one.
- The bicycle is upright within 4°, and falls at 34°. The leans between are slight, hard or deep, in
  steps of 10°. A speed is slow below 2 m/s, and fast from 3.1 m/s.
- A wobble teaches only if nobody touches the seat from the tick when the bicycle leaves upright to
  the tick when it's back. So letting go halfway through one teaches nothing, but one that a nudge
  started does teach, if the hand was gone before it began.
- A nudge against the way that the bicycle is tipping is help, even within 4°, and even on a jolt's
  own tick. The wobble that follows on that side counts as touched, though the solo still starts on
  the tick after the nudge. The help is forgotten if the bicycle first stops tipping that way, is
  held or gets a new jolt.
- The bicycle is tipping the way that its lean is changing, whichever side it's on. A second nudge
  that way doesn't undo the help, and nor does a grab that's released before the next tick.
- Only an upright bicycle is jolted. So a child who's better at hard leans than at slight ones can
  rarely hang at about 14° until the slope changes.
- A recovery is a lesson for the wobble's deepest lean, at the speed of that moment. Three lessons
  master a situation. A recovery also adds confidence, and wears off some reliance.
- Situations are similar if they're on the same side, and differ by one step of lean or one step of
  speed, but not by both.
- Being held or resting restores confidence, but only to the half that the child starts with.
- A child who relies on the hand steers more weakly, and sags to the right. The sag shows only
  when steering takes all of the child's strength. Nudges count as holding, and letting go for an
  instant doesn't restart the three seconds of grace. After a long hold it takes six seconds of
  riding alone or standing to win them back, and the time spent on the ground doesn't count.
- Reliance needn't show in calm riding, except in the meter and the child's words.
- Only the last nudge in a tick counts, and it doesn't move a seat that's being held.
- The keys 1 to 9 set the nudge's strength at any time in practice, even after a fall, and from any
  distance. That's free, and isn't a touch. Each step adds an eighth of strength 1, so 9 is twice as
  hard. A nudge has the strength that was set when its arrow was pressed.
- Each afternoon starts at strength 1, and the choice lasts through falls and stops. The rules on
  reach, touches and help are the same at every strength.
- On a practice ride, S calls "Slower!" and F calls "Faster!", which takes 40 breath at once. The
  call waits ten ticks, and the child heeds it from the first tick after those that begins upright.
  It lasts 100 ticks, and then until a tick begins upright.
- A child who's heeding a call aims for 0.9 m/s less or more than otherwise, within 1 to 4.5 m/s,
  and changes speed as gradually as ever. The opposite call replaces it once that is heeded.
- S and F do nothing, and cost nothing, while a call is waiting. Nor does repeating the call that's
  being heeded, even once it reads 0 s.
- Any other call is refused, at no cost, for the first of these reasons: the parent is more than 5 m
  behind; the parent is winded or has 40 breath or less; it's F and confidence is under 30%.
- A call's time runs on while the bicycle is held. A fall, a stop or dusk ends any call.
- In practice, the readings show the nudge's strength and each call, as waiting or with its seconds
  left, rounded up. One that has had its 100 ticks reads 0 s until it ends.
- The child answers a call on starting to heed it. The answer covers their other words for two
  seconds, unless the call ends first.
- On a practice ride, T gives a thumbs-up for a wobble that the child has just saved alone. It adds
  that save's confidence again at once: 15, 30 or 45 for a slight, hard or deep lean, up to the full
  1,000. It takes no breath, and works from any distance, even while winded or holding the seat.
- In the last ride T does nothing and gets no answer, and the key line doesn't give it.
- The chance of a thumbs-up begins with the tick of the save. It's gone for good once it's used, 20
  more ticks have passed, another wobble begins or the ride ends. Any other T does nothing.
- The child answers a thumbs-up with "You saw it!" for two seconds, even at full confidence. As with
  any other cry, a newer one replaces it, and the answer to a call covers it. A thumbs-up gets no
  advice, so the advice about the save stays.
- While a thumbs-up would work, the key line gives T in place of P and Q, which still work.
- A held bicycle goes at the parent's pace, and stops if the parent does. Otherwise the child pedals
  at their own speed, which depends on the slope, on confidence and on any call that they're
  heeding.
- Of a full breath of 1,000, a tick of standing gives back 12, and one of walking 5. A jog takes 1,
  a run 7 and a sprint 13. Holding takes 2 more.
- Breath goes by the pace that's chosen, and a held bicycle takes a moment to reach it. So a parent
  who holds on and switches pace quickly can cover more ground than those paces add up to.
- A parent who runs out can't go faster than a walk until 30% is back. The tick that winds them
  takes only the breath that's left, which can be up to 14 less than it costs.
- The gap is measured along the ride. A child who laps the parent is 144 m away as they pass, and
  after a fall the parent has all of that to cover.
- After a fall, the parent jogs over, or walks for as long as they're out of breath. Getting up
  takes 3.1 more seconds of the afternoon.
- The last ride is one lap of 144 m from the gate, and ends at the first fall. The child goes on
  learning during it.
- While the game is paused, time stands still, and keys can only resume or quit. In a window that's
  too small, time stands still too, and keys can only quit.
- The afternoon goes on while the terminal is frozen, and slows down with a slow one.
- With NO_COLOR, or fewer than 256 colors, the picture is a silhouette with no park.
- The advice warns of a wobble in practice, and says so if it counts as touched and won't teach.
  Advice about being winded, holding the seat or being out of reach comes first.
- Advice about a save, a touched wobble or a failed grab stays for two seconds, unless the end of a
  wobble, a fall, a failed grab or nudge, a refused call or the verdict replaces it. A jolt alone
  never ends it.
- The first two are out of date during another wobble, and the third while the seat is in reach or
  there's no practice ride. If that passes within the two seconds, the advice comes back, but only
  if there has been no jolt since it began.
- The reason for a refused call also stays for two seconds, and is never shown during a wobble. It's
  out of date for good once that reason stops applying, the ride ends, a wobble ends or a grab or a
  nudge fails. A jolt alone doesn't end it.
- Falls get four cries in turn. The first is "You said you'd hold on!" in practice, and "But I was
  doing it!" in the last ride.
- The verdict blames fear only after five falls in practice, with confidence under 30% before the
  last fall.
- After the ending, R starts a new child with the next seed. Nothing is saved.
