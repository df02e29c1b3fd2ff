# You Can Let Go Now

A terminal game about teaching a child to ride a bicycle. You run behind Robin on a park path for
one afternoon, which takes four minutes. Then comes the last ride: once around the park, hands off.

Robin learns only from wobbles that you leave alone, and only for similar leans and speeds. But
falls cost confidence, and constant holding teaches Robin to lean on your hand.

    stet build
    tmp/main             # a new afternoon
    tmp/main --seed 4    # the same luck each time

It needs a window of at least 72 by 20, and looks best in true color.

| Key | What it does |
|-|-|
| Space | Pushes off, or grabs the seat if it's within a meter. You hold on until you press X |
| X | Lets go |
| ← → | Nudges the seat, to stop a wobble or to start one that needs practice |
| 1 to 9 | Sets how hard you nudge. 9 is twice as hard as 1 |
| S, F | Calls "Slower!" or "Faster!" from within 5 m, which takes some breath |
| T | Gives a thumbs-up in practice, within two seconds of a wobble that Robin saved alone |
| ↑ ↓ | Changes your pace. Walking and standing bring your breath back |
| L | Skips to the last ride, from a standstill |
| P, Q | Pauses and shows the instructions, or quits |

Watch the bar under the picture. A bar that slows as it grows can still end in a fall. One that's
shrinking is almost always being saved. Grab if it's still growing halfway through the yellow. The
grid shows Robin's skill at each lean and speed.

You can set up the wobbles that the grid lacks. Begin with nudges at 1, nudge harder as the grid
fills, and expect a fall from too hard a nudge. To practice another speed, call out. Robin takes a
second, finishes any wobble, and then rides slower or faster for ten seconds.

When Robin saves a wobble alone, a thumbs-up adds that save's confidence again. It's free, and works
once for each save, from any distance. Give it before the next wobble begins or the ride ends. The
key line shows T for as long as it would work. It does nothing in the last ride.

If Robin falls in the last ride, the verdict is a best guess at why. It looks first at leaning on
your hand, then at fear, and then at too few wobbles saved alone. Otherwise it takes the ticks of
the last wobble, apart from the fall's own, and counts those that end in a hard or deep lean where
Robin's skill, for that lean and speed, is under 100. It names the speed with the most, and on a tie
the one counted first. If no tick is counted, it says that Robin knew the big leans, but was short
of confidence if that was under 500 before the fall, or else couldn't hold this one.

## What's proved
These hold for any actions and any luck. They're about the game's own numbers, so the keys and the
screen are only tested. Most of the claims are on `Game.act` and `Game.tick`.

A *tick* is a tenth of a second, and a *jolt* is a bump from the path. A *wobble* is a lean of more
than 4°, and a *save* is coming back from one that doesn't count as touched. *Reliance* is the
"Leans on you" meter.

**Learning**
- Robin starts with no skill. Every save is a lesson, and nothing else changes a skill.
- A wobble counts as touched if you touch the seat during it. It also does if you nudged against the
  tipping that led to it, with no hold or new jolt in between. No other wobble does.
- A lesson is for the wobble's deepest lean, at the speed of that moment. It raises that cell of the
  grid and the similar ones that NOTES.md describes, up to 100, and changes no others.
- When you aren't holding on, Robin steers by the skill for the present lean and speed, and no
  other. More skill, more confidence or less reliance never makes Robin steer more weakly. Robin
  always steers harder after gaining 33 skill, gaining half of full confidence, or losing half of
  full reliance.

**Confidence and reliance**
- A fall lowers confidence, if there's any left, and nothing else does. Only saves and thumbs-ups
  take it past half. Robin never falls while you're holding on.
- Holding on past three seconds raises reliance, up to its limit. Nothing but a touch raises it, and
  only a save lowers it. Letting go for an instant doesn't restart the three seconds.
- Once reliance reaches an eighth, it adds a push to the right whenever Robin wobbles unheld.

**The parent**
- During a practice ride, a grab or a nudge is always accepted within a meter, and does nothing
  beyond it. Once you've let go, the gap changes by the difference between Robin's speed and yours,
  though you never overtake.
- Going faster than a walk behind a moving bicycle uses breath, which comes back only at a walk or a
  standstill. With none left, you can only walk or stand until 30% is back.
- Each pace has a fixed cost in breath, and holding on adds to it. No mix of paces costs less than a
  steady one that goes no further in the same time. That leaves out two things. A held bicycle is
  slow to lose speed, so switching pace quickly while you hold on can save a lot of breath. And the
  tick on which you run out takes only what's left.
- After a fall, you jog over, or walk while you're out of breath, and then Robin gets up.

**Nudges and calls**
- The nudge's strength starts at 1, and in practice only your choice changes it. Choosing one
  changes nothing else.
- A nudge on a seat that you aren't holding has the strength that was set when you made it. Each
  step adds an eighth of strength 1, though there's a limit to how fast the bicycle can tip.
- A call is ignored, refused or accepted just as NOTES.md says. One that's accepted takes 40 breath
  and starts to wait, and changes nothing else, so it's never a touch. Any other changes nothing.
- Robin heeds a call after a second, for ten seconds, unless the ride ends or the opposite call
  replaces it. Robin finishes any wobble before starting or stopping, so a call never changes the
  speed that Robin aims for during one.
- Heeding a call moves that aim by 0.9 m/s, within 1 to 4.5 m/s. The bicycle's speed follows by up
  to 0.06 m/s a tick. While you hold on, it follows your pace instead, whatever was called.
- No call outlasts its ride, and no choice of strength outlasts the practice.

**The thumbs-up**
- Each save on a practice ride gives the chance of one, and nothing else does. The chance lasts
  until it's used, two seconds have passed, another wobble begins or the ride ends. So no save earns
  two, and there's none in the last ride.
- With that chance, a thumbs-up always adds what a save of that lean does: 15, 30 or 45 confidence,
  up to 1,000. It changes nothing else in the game. Without the chance, it changes nothing at all.

**The afternoon**
- The longest solo is the longest run of consecutive ticks ridden without a touch. The totals count
  each save and each fall once.
- Practice lasts 2,400 ticks, unless you skip the rest from a standstill. No tick or key changes
  the game while it's paused.
- There's never a hand on the seat in the last ride. No key changes how it goes, and nor does how
  long you wait to start it. It starts at the gate, gets further on every tick, and succeeds only
  after 144 m without a fall.
- The rules and the physics never use a bad index, divide by zero or overflow, unless a count or a
  distance grows past 2^56.

**The advice during a wobble**
- It never begins "Robin is riding", and never gives the reason for a refused call.
- On a practice ride it ends "Space grabs the seat", unless you're out of reach, out of breath or
  already holding on.

**The advice about what has just happened**
- Within its two seconds, no tick changes the advice about a save or a touched wobble, unless
  there's another wobble or the last ride is over.
- Nor does one end the advice about a failed grab, unless the seat is in reach, a wobble has ended
  or the practice ride has. What your keys do to either is only tested, and so is their going after
  two seconds.

**The verdict**
- If it asks for big leans, Robin rode one on that side and at that speed in the last wobble, before
  hitting the ground, and hasn't mastered it. If it says that Robin knew the big leans, every one of
  them in that wobble was mastered, apart from the fall's own. Which verdict comes first, which
  speed has the most ticks, and the words themselves are only tested.

## What's only tested
- **The physics.** The proofs stop at how hard Robin steers and the pushes that go into a tick. How
  those move the lean is only tested. So are the jolts, Robin's usual speed, and the sizes of most
  gains and costs. One thing is proved: while a wobble grows, a tick of harder steering never leaves
  the bicycle further over.
- **The balance.** In the 100 afternoons with seeds 0 to 99, a simulated parent who catches only big
  wobbles succeeds in at least 70, and one who never lets go, catches everything or catches nothing
  succeeds in at most 5. Another hundred may give fewer than 70: measured on seeds 0 to 999, the
  first parent succeeds in 706 of 1,000. One who also uses the nudge's strength and the calls well
  succeeds in **929** of those 1,000, and the test asks for 880. The same parent, shoving at 9
  whenever the bicycle is close, upright and nearly still, succeeds in at most 5 of the first 100.
  With a thumbs-up for every save, the first four parents are tested against the same limits. The
  last two were only measured: they then succeed in 934 of 1,000, and in 9 of 100.
- **Playing without the newer keys.** Six afternoons of random keys are compared, tick for tick,
  with a fingerprint taken before S, F and 1 to 9 were added. Six more use S, F and two strengths,
  and are compared with one taken before T was. Advice that has stayed through a jolt is left out,
  and "But I was doing it!" counts as the cry that it replaced.
- **The screen.** The proofs cover the game's numbers, and not how they're shown. Tests compare the
  readings with the game through whole afternoons, in the narrowest window. Others check that the
  advice and the verdict are true, through many afternoons. One fixed run of 5,000 keys checks that
  every frame is drawn. The picture, the answer to a thumbs-up and T in the key line have example
  tests. The cries for falls are checked, and so is that each line in the last ride suits a ride
  with no hands. Most styles, and most of the child's other lines, have no test.
- **The tip on the bar.** A test reads it from this file, and checks it against the untouched
  wobbles of 600 simulated afternoons.
- **The keys, the timer and the options.** Tests run `main` on a simulated terminal, to see that the
  afternoon takes four minutes, and that `--seed` and the terminal's colors are obeyed. A script
  plays the built program for a moment on a real one. That a window that's too small stops time and
  keys is only tested too.

In the drawing code, overflow and indexes are checked at run time where they aren't proved.

## The files
| In src/ | What they have |
|-|-|
| game | The afternoon, and the rules that join the parts below |
| bike, child, parent, park | The physics, the two people and the path |
| calls | When a call is heeded, for how long, and what it does to the child's speed |
| wobble, skills, solo | What counts as a lesson, what it teaches, and the solo record |
| main, view, app | The terminal, the keys and layout, and the state that only the screen needs |
| gauges, cards, remarks | The readings and the words |
| scene, scenery, camera, picture | The picture of the park |
| teacher.tests, teaching.tests | The simulated parent, and the tests of the balance and the verdict |
| coach.tests | The simulated parent who also uses strengths and calls, and that balance |
| unchanged.tests | The fingerprints of afternoons without the newer keys |
| help.tests | The check of which wobbles teach against what the parent's hand did |
| advice.tests | The check of each sentence of advice against the game |
| verdict.tests, tip.tests | Cases for the verdict, and the check of this file's tip on the bar |
| replay.tests | Plays keys that are written as in a ticket, such as `0:_x 329:l` |
