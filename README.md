# You Can Let Go Now

This is a terminal game about teaching a child to ride a bicycle. You run behind Robin on a park
path for one afternoon, which takes four minutes. Then comes the last ride, once around the park
with your hands off, and you win if Robin gets around without falling.

The hard part is knowing when to let go. When the bicycle wobbles, Robin may bring it back upright
without your help, and that's called a save. Robin learns only from saves, and only for similar
leans and speeds. But falls cost confidence, and constant holding teaches Robin to lean on your
hand.

## How to play
Build the game and run it in a window of at least 72 by 20. It looks best in true color.

    stet build
    tmp/main

It opens with the instructions, and Enter starts the afternoon.

| Key | What it's for |
|-|-|
| Space | Push off, or grab the seat if it's within a meter. You hold on until you press X. |
| X | Let go. |
| ← → | Nudge the seat, to stop a wobble or to start one that needs practice. |
| 1 to 9 | Set how hard you nudge. You start at 1, and 9 is twice as hard. |
| ↑ ↓ | Change your pace. Walking and standing bring your breath back. |
| S, F | Call "Slower!" or "Faster!" from within 5 m, which takes some breath. |
| T | Give a thumbs-up, within two seconds of a save in practice. |
| L | Skip the rest of the practice, from a standstill. Enter then starts the last ride. |
| P | Pause and see the instructions, or go on. |
| R | Start another afternoon, once the last ride is over. |
| Q | Quit. |

### A first ride
A seed gives the same luck each time, so run `tmp/main --seed 7`, and watch the line of advice
near the bottom of the screen.

1. Press Enter. The advice reads "Press Space to take the seat and push off."
2. Press Space, and you set off at a jog. It reads "You have the seat. Press X to let go."
3. Count two seconds, and press X. It reads "Robin is riding. Stay close."
4. A second later, it reads "A wobble! Can Robin save it? Space grabs the seat." Leave it alone.
5. Three seconds after that, it reads "Robin saved a slight right lean at a steady speed!"
6. Press T at once to give a thumbs-up, and Robin answers "You saw it!"

The grid of skills now has 34 for that lean and speed, on the way to 100. Another wobble is about
to begin, so be ready with Space.

### Teaching well
Watch the bar under the picture. A bar that slows as it grows can still end in a fall. One that's
shrinking is almost always being saved. Grab if it's still growing halfway through the yellow. The
grid shows Robin's skill at each lean and speed.

You can set up the wobbles that the grid lacks. Begin with nudges at 1, nudge harder as the grid
fills, and expect a fall from too hard a nudge. To practice another speed, call out. Robin takes a
second, finishes any wobble, and then rides slower or faster for ten seconds.

A thumbs-up adds a save's confidence again. It's free, and works once for each save, from any
distance. Give it before the next wobble begins or the ride ends. The key line shows T for as long
as it would work.

### The verdict
The game moves in ticks of a tenth of a second, and sorts leans into slight, hard and deep, which
are the bar's green, yellow and red.

If Robin falls in the last ride, the verdict is a best guess at why. It looks first at leaning on
your hand, then at fear, and then at too few wobbles saved alone. Otherwise it takes the ticks of
the last wobble, apart from the fall's own, and counts those that end in a hard or deep lean where
Robin's skill, for that lean and speed, is under 100. It names the speed with the most, and on a tie
the one counted first. If no tick is counted, it says that Robin knew the big leans, but was short
of confidence if that was under 500 before the fall, or else couldn't hold this one.

## What's proved
These rules are proved for any actions and any luck. They're about the game's own state, and not
how it's drawn. `stet prove --list-claims` lists the exact claims, which cover more.

- Robin's skills change only through a save, and every save is a lesson for that lean and speed
  and the similar ones alone. Robin steers by the skill for the present lean and speed.
- Only a fall costs confidence, and Robin never falls while you hold on. Holding on past three
  seconds teaches Robin to lean on you, and only a save wears that off.
- On a practice ride, a grab or a nudge is always accepted within a meter, and does nothing beyond
  it. Going faster than a walk uses breath there, and with none left you can only walk or stand.
- A call is never a touch, and never changes the speed that Robin aims for during a wobble.
- A thumbs-up changes nothing but confidence, and no save earns two.
- The longest solo is the longest run of consecutive ticks ridden without a touch.
- No key changes the last ride once it has begun, and it succeeds only after a lap with no fall.
- The advice never begins "Robin is riding" during a wobble.
- If the verdict asks for big leans, Robin rode one on that side and at that speed in the last
  wobble, and hasn't mastered it.

## What's only tested
- **The physics is tested,** including the bumps in the path and how steering moves the lean. So
  are the sizes of most gains and costs.
- **The balance is tested with simulated parents,** on fixed seeds. One who catches only big
  wobbles wins at least 70 of 100 afternoons, and one who also uses nudges and calls well wins at
  least 880 of 1,000. One who never lets go, catches everything or catches nothing wins at most 5
  of 100.
- **The screen, the keys and the timer are tested,** and so are Robin's lines, the truth of the
  advice and the rest of the verdict's rule. The picture and the colors have only a few examples.
- **This page's first ride and its tip on the bar are tested** against the game.

## The files
| In src/ | What they have |
|-|-|
| game | The afternoon, and the rules that join the parts below |
| game/ride, game/nudge, game/call_out, game/thumbs_up | A tick of riding, and three things that you can do in it |
| game/tick_rules | What each tick is proved to do |
| bike, child, parent, park | The physics, the two people and the path |
| calls | When a call is heeded, for how long, and what it does to the child's speed |
| wobble, skills, solo | What counts as a lesson, what it teaches, and the solo record |
| main, view, app | The terminal, the keys and layout, and the state that only the screen needs |
| advice, news | The line of advice, and when it's about what has just happened |
| speech, verdict | Robin's lines, and the verdict on the last ride |
| gauges, cards | The readings, and the cards for the instructions and for dusk |
| scene, scenery, camera, picture | The picture of the park |
| replay.tests | How a test sets up a ride, from a script such as `0:_ 15:x`, or with random keys |
| teacher.tests, coach.tests | The simulated parents, the second of whom also uses nudges and calls |
| balance.tests | How often each of those parents wins |
| lessons.tests | Which wobbles teach, checked against what the parent's hand did |
| record.tests | Fingerprints of whole afternoons, which catch a change that nobody meant |
| readme.tests | The checks of this page's first ride and tip |

Every other .tests file tests the file of the same name, and test/run.stet plays the built program
on a real terminal.
