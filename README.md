# You Can Let Go Now

A terminal game about teaching a child to ride a bicycle. You run behind Robin on a park path for
one afternoon, which takes four minutes. Then comes the last ride: once around the park, hands off.

Robin learns only from wobbles that you leave alone, and only for similar leans and speeds. But
falls cost confidence, and constant holding teaches Robin to lean on your hand.

    stet build
    tmp/main             # a new afternoon
    tmp/main --seed 4    # the same luck each time

It needs a window of at least 72 by 20, and looks best in true color.

| Key | What it does |
|-|-|
| Space | Pushes off, or grabs the seat if it's within a meter. You hold on until you press X |
| X | Lets go |
| ← → | Nudges the seat, to stop a wobble or to start one that needs practice |
| ↑ ↓ | Changes your pace. Walking and standing bring your breath back |
| L | Skips to the last ride, from a standstill |
| P, Q | Pauses and shows the instructions, or quits |

Watch the bar under the picture. If it slows down as it grows, Robin is saving the wobble. If it's
still racing through the yellow, grab. The grid shows Robin's skill at each lean and speed.

## What's proved
These hold for any actions and any luck. The claims are on `Game`, and on the types that it holds.

- Skill changes only when the bicycle comes back upright from a wobble in which no tick had a touch.
- A lesson is for a lean and speed from that wobble. It improves that situation and similar ones,
  until they're mastered, and changes no others.
- During a practice ride, a grab or a nudge is always accepted within arm's reach, and does nothing
  beyond it. A child who's being held never falls.
- The longest solo is the longest run of consecutive ticks ridden without a touch.
- There's never a hand on the seat in the last ride, and no action changes it.
- A fall lowers confidence, if there's any left. Holding on past three seconds raises reliance, up
  to its limit, and nothing but a touch raises it.
- Practice ends when the afternoon does. Going faster than a walk behind a moving bicycle uses
  breath, and with none left you can only walk or stand.

## What's only tested
The physics is only tested: how skill, confidence, reliance and a nudge affect the lean, which leans
count as upright, which leans and speeds make each situation, and how the gap to the seat changes.
So is the balance. Of 100 afternoons, a simulated parent who catches only big wobbles succeeds in at
least 70, and one who never lets go, catches everything or catches nothing succeeds in at most 5.
The keys, the screen and the timer are only tested too. Overflow and indexes are checked at run time
where they aren't proved.

## The files
| In src/ | What they have |
|-|-|
| game | The afternoon, and the rules that join the parts below |
| bike, child, parent, park | The physics, the two people and the path |
| wobble, skills, solo | What counts as a lesson, what it teaches, and the solo record |
| main, view, app | The terminal, the keys and layout, and the state that only the screen needs |
| gauges, cards, remarks | The readings and the words |
| scene, scenery, camera, picture | The picture of the park |
