# Reviews

## 2027-01-09, of 78fd0bf
**Tried.** The built program on real terminals from 72 by 20 to 480 by 135: held keys, pastes and
stray bytes, 300 resizes in mid-ride, stopping and resuming it, signals, bad options, and R after
the largest seed. It kept time, never panicked, and put the terminal back. Simulated parents also
played over 100,000 afternoons, with different reactions, nudges, calls and thumbs-ups, to check the
verdict, the advice and the gaps that NOTES.md names. I found no fault in learning, reach or the
longest solo.

Below, `20:→` means → after tick 20, counted from the first Enter, and `_` is Space. Both bugs were
seen in the built program, with the keys typed in real time.

### Bugs
1. **The verdict can ask for more practice at leans that Robin has mastered.** With `--seed 1650`,
   these keys teach right leans, hold the seat for ten seconds and cause four falls:

       0:_ 10:x 11:→ 46:9→ 83:→ 123:7→ 213:1→ 252:7→ 269:2→ 323:1→ 368:8→ 381:↑ 389:↑ 395:↓ 421:↑
       426:↓ 427:↓ 430:→ 432:↑ 441:↓ 485:_ 486:↓ 487:↓ 556:_ 566:x 668:1→ 681:↑ 686:↓ 713:6→ 749:↑
       754:↓ 772:1→ 795:↑ 800:↓ 818:2→ 836:↑ 841:↓ 853:7→ 920:_ 1020:9x→ 1021:→ 1026:→ 1060:_x→
       1061:→ 1099:_x→ 1100:→ 1138:_x→ 1139:→ 1177:l, and then Enter

   - **It did:** Robin falls at 35 m, and it says "Not today. Robin needed more big right leans at a
     steady speed." The grid above reads 100, 100 and 100 for right leans at a steady speed, as it
     did before the last ride. The whole wobble was at a steady speed.
   - **Right:** a verdict that's true (NOTES.md rule 9). No more of those leans could have added any
     skill, and teaching.tests itself expects the skill that's blamed to be under 100. What Robin
     lacked was confidence, at 247, and freedom from the hand, with reliance at 207.
   - It's rare: it takes a mastered deep lean, which the parent in coach.tests never reached in
     5,000 afternoons.

2. **The advice about a save can vanish after a tenth of a second** (minor). With `--seed 191`,
   press `0:_ 15:x` and wait.
   - **It did:** "Robin saved a slight right lean at a steady speed!" shows on tick 87 alone. From
     tick 88 it's "Robin is riding. Stay close.", though the bicycle stays upright and in reach, and
     the key line offers T for that save through tick 106. Robin has no cry for a slight save, so
     those were the only words about it.
   - **Right:** it stays through tick 106. NOTES.md says two seconds, "or until it's out of date",
     and nothing that the player can see has dated it. If the owner wants a jolt that starts no
     wobble to end it, then NOTES.md should say so instead.
   - For the attentive kind of parent, about one save in eight had its advice cut short like this.

### For the owner to decide
These are known, and README.md or NOTES.md gives each of them.
- **Should "You saw it!" always be seen?** With `--seed 2` and `0:_ 15:x 20:→ 25:f 52:t`, the
  thumbs-up counts, but "Okay, speeding up!" covers its answer for all of the two seconds. For a
  parent who calls often, about one thumbs-up in 60 got no visible answer.
- **Should Robin be able to hang at 14°?** In `teacher.play(:daring, 2821)`, one wobble lasts 42
  seconds from tick 426, with no jolts, and gives a longest solo of 44.8 s. A wobble of over ten
  seconds came in 24 of 3,000 afternoons with the attentive parent.
- **Should switching pace while holding on save this much breath?** Once up to speed, a parent who
  switches between a walk and a run on every tick covers 14.0 m in four seconds for 120 breath. A
  steady run covers 14.8 m for 360. It takes 20 key presses a second.
- **Should T work in the last ride?** The ticket says "whenever", and rule 5 says that nothing can
  help that ride. It does nothing there, and it's still the open question in NOTES.md.

## 2027-01-09, a second look, of 002f8b1
The code is as it was for the review above, so its two bugs are still there.

**Tried.** The built program with twelve terminal settings (NO_COLOR, 16 and 256 colors, true
color, no TERM), function, keypad and Alt keys, piped input and output, windows of 72 by 300 and
1,000 by 20, and slow and frozen terminals. I looked at both cards in the smallest window, and at
the picture on each stretch of the path. In a scratch copy, parents who never catch a wobble but
rest before dusk succeeded in at most 7 of 1,000 afternoons, so that's no shortcut. I also looked at
rides that end on the finish line, and replayed fatal wobbles with the skill that the verdict asks
for. The first two bugs below were seen in the built program.

### Bugs
1. **The verdict can blame a speed that had nothing to do with the fall.** With `--seed 10565`,
   press Enter, and then Space and X within one tick. Robin falls after about 20 seconds. Once Robin
   is up, wait ten seconds, and press L and Enter.
   - **It did:** Robin falls at 100 m, and it says "Not today. Robin needed more big right leans at
     a steady speed." But the grid marks the fast row for 13 of the wobble's 14 ticks, from 5° to
     nearly 33°. The speed becomes steady only on the tick when Robin hits the ground.
   - **Right:** "…at a fast speed", since the screen has to tell what really happened (NOTES.md
     rule 9). Replayed from the wobble's first tick with every right lean at a steady speed
     mastered, Robin still falls. With the fast ones mastered, Robin saves it. So the player is sent
     to practice the wrong row.
   - This isn't the first bug above: the skill that's blamed is 0 here, and not 100. For the
     attentive parent on seeds 0 to 4,999, it happened in 34 of the 1,498 verdicts that name a speed.

2. **README.md's tip on reading the bar is wrong** (minor). It says "If it slows down as it grows,
   Robin is saving the wobble." With `--seed 853`, press Enter, then Space and X within one tick,
   and watch from a solo of 12 s.
   - **It did:** the bar slows on every tick up to 23°, from a cell a tick to about one in three
     ticks. It never races through the yellow, which is the tip's sign to grab. Robin then falls.
   - **Right:** a tip that doesn't call this a save. Of the attentive parent's 1,545 falls in the
     last ride, the lean slowed at some point in every one, and all the way through the yellow in
     539.

3. **README.md's table of files is unreadable** (minor). Since 002f8b1, "The files" and all its rows
   are run together as one paragraph that begins `## The files | In src/ |`. It was a table in
   2d10892, and AGENTS.md sends newcomers to it.

### For the owner to decide
- **Should Robin cry "You said you'd hold on!" in the last ride?** The card before it has Robin say
  "No holding. Not even a bit." With `--seed 2`, press Enter, L and Enter. It's the cry for every
  failed last ride that follows a practice with no falls, so careful parents always get it.
- **Should the afternoon go on while the terminal is frozen?** When it took no output for 15 seconds,
  as on a stalled connection, 14 seconds of the ride passed unseen. A window that's too small stops
  time. A slow terminal slows the game instead: in true color at 1 Mbit/s, it ran at two thirds of
  its speed in 80 by 24, and at a fifth in 200 by 50.
