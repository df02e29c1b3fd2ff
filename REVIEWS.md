# Reviews

## 2027-01-09, of 78fd0bf
**Tried.** The built program on real terminals from 72 by 20 to 480 by 135: held keys, pastes and
stray bytes, 300 resizes in mid-ride, stopping and resuming it, signals, bad options, and R after
the largest seed. It kept time, never panicked, and put the terminal back. Simulated parents also
played over 100,000 afternoons, with different reactions, nudges, calls and thumbs-ups, to check the
verdict, the advice and the gaps that NOTES.md names. I found no fault in learning, reach or the
longest solo.

Below, `20:→` means → after tick 20, counted from the first Enter, and `_` is Space. Both bugs were
seen in the built program, with the keys typed in real time.

### Bugs
1. **The verdict can ask for more practice at leans that Robin has mastered.** With `--seed 1650`,
   these keys teach right leans, hold the seat for ten seconds and cause four falls:

       0:_ 10:x 11:→ 46:9→ 83:→ 123:7→ 213:1→ 252:7→ 269:2→ 323:1→ 368:8→ 381:↑ 389:↑ 395:↓ 421:↑
       426:↓ 427:↓ 430:→ 432:↑ 441:↓ 485:_ 486:↓ 487:↓ 556:_ 566:x 668:1→ 681:↑ 686:↓ 713:6→ 749:↑
       754:↓ 772:1→ 795:↑ 800:↓ 818:2→ 836:↑ 841:↓ 853:7→ 920:_ 1020:9x→ 1021:→ 1026:→ 1060:_x→
       1061:→ 1099:_x→ 1100:→ 1138:_x→ 1139:→ 1177:l, and then Enter

   - **It did:** Robin falls at 35 m, and it says "Not today. Robin needed more big right leans at a
     steady speed." The grid above reads 100, 100 and 100 for right leans at a steady speed, as it
     did before the last ride. The whole wobble was at a steady speed.
   - **Right:** a verdict that's true (NOTES.md rule 9). No more of those leans could have added any
     skill, and teaching.tests itself expects the skill that's blamed to be under 100. What Robin
     lacked was confidence, at 247, and freedom from the hand, with reliance at 207.
   - It's rare: it takes a mastered deep lean, which the parent in coach.tests never reached in
     5,000 afternoons.

2. **The advice about a save can vanish after a tenth of a second** (minor). With `--seed 191`,
   press `0:_ 15:x` and wait.
   - **It did:** "Robin saved a slight right lean at a steady speed!" shows on tick 87 alone. From
     tick 88 it's "Robin is riding. Stay close.", though the bicycle stays upright and in reach, and
     the key line offers T for that save through tick 106. Robin has no cry for a slight save, so
     those were the only words about it.
   - **Right:** it stays through tick 106. NOTES.md says two seconds, "or until it's out of date",
     and nothing that the player can see has dated it. If the owner wants a jolt that starts no
     wobble to end it, then NOTES.md should say so instead.
   - For the attentive kind of parent, about one save in eight had its advice cut short like this.

### For the owner to decide
These are known, and README.md or NOTES.md gives each of them.
- **Should "You saw it!" always be seen?** With `--seed 2` and `0:_ 15:x 20:→ 25:f 52:t`, the
  thumbs-up counts, but "Okay, speeding up!" covers its answer for all of the two seconds. For a
  parent who calls often, about one thumbs-up in 60 got no visible answer.
- **Should Robin be able to hang at 14°?** In `teacher.play(:daring, 2821)`, one wobble lasts 42
  seconds from tick 426, with no jolts, and gives a longest solo of 44.8 s. A wobble of over ten
  seconds came in 24 of 3,000 afternoons with the attentive parent.
- **Should switching pace while holding on save this much breath?** Once up to speed, a parent who
  switches between a walk and a run on every tick covers 14.0 m in four seconds for 120 breath. A
  steady run covers 14.8 m for 360. It takes 20 key presses a second.
- **Should T work in the last ride?** The ticket says "whenever", and rule 5 says that nothing can
  help that ride. It does nothing there, and it's still the open question in NOTES.md.
