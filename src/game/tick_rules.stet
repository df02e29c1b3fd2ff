// What `Game.tick` is proved to do. In each rule, `was` is the game before the tick, `now` is the
// game after it, and `event` is what the tick returned.
part of game

spec fn Game.is_moving(self) -> Bool { @phase is :riding | :last_ride }

spec fn Game.is_coasting(self) -> Bool { @is_moving() and not @parent.is_holding }

// Whether the next tick ends without dusk, which stands the bicycle up.
spec fn Game.goes_on(self) -> Bool { @ticks + 1 < 2400 or not @is_practicing() }

// Learning

// The child learns only on coming back upright, from a wobble in which no tick was touched, and
// always learns from that.
spec fn learns_only_without_help(was: Game, now: Game, event: Event?) -> Bool {
  is_save =
    was.is_moving() and is_upright(now.bike.lean) and not was.is_touched and is_unaided(was.wobble)
  if event is :recovered(_) { return is_save }
  now.child.skills == was.child.skills and not (is_save and was.goes_on())
}

spec fn is_unaided(stumble: Wobble) -> Bool {
  stumble.samples.size > 0 and every sample in stumble.samples { not sample.is_touched }
}

// The wobble has every tick that was ridden off upright, with its touch or the help before it.
spec fn wobble_records_the_tick(was: Game, now: Game) -> Bool {
  is_touched = was.is_touched or now.is_softened
  if was.is_moving() and now.is_moving() and not is_upright(now.bike.lean) {
    now.wobble.samples
      == was.wobble.samples + [Sample { lean: now.bike.lean, speed: now.bike.speed, is_touched }]
  }
}

// It's help even on a jolt's own tick, and lasts for as long as the bicycle goes on tipping that
// way, with no hold and no new jolt.
spec fn nudge_against_tipping_is_help(was: Game, now: Game) -> Bool {
  is_help = if last Stretch.jolt returned some(jolt) {
    is_against(was.nudge, jolt) and is_same_way(now.bike.roll, jolt)
  } else {
    (was.is_softened or is_against(was.nudge, was.bike.roll))
      and is_same_way(now.bike.roll, was.bike.roll)
  }

  if was.is_coasting() {
    if was.goes_on() { now.is_softened == is_help }
  } else {
    if now.phase is :riding { not now.is_softened }
  }
}

spec fn is_against(nudge: Nudge?, roll: Int) -> Bool {
  (nudge?.side is some(:left) and roll > 0) or (nudge?.side is some(:right) and roll < 0)
}

spec fn is_same_way(roll: Int, other: Int) -> Bool {
  (roll > 0 and other > 0) or (roll < 0 and other < 0)
}

// A lesson is for the worst that the child was really in. It raises the similar skills until
// they're mastered, and changes no other.
spec fn teaches_only_similar_situations(was: Game, now: Game, event: Event?) -> Bool {
  some(:recovered(lesson)) = event else return true
  is_for_the_worst = any worst in was.wobble.samples {
    lesson == Situation.at(worst.lean, worst.speed)
      and every sample in was.wobble.samples { sample.lean.abs() <= worst.lean.abs() }
  }

  is_for_the_worst and every other: Situation {
    if is_similar(lesson, other) {
      now.child.skills.at(other) > was.child.skills.at(other) or now.child.skills.at(other) == 100
    } else {
      now.child.skills.at(other) == was.child.skills.at(other)
    }
  }
}

// Steering. A bicycle that nobody holds is steered once a tick, and `bicycle` is how it is then.

// The child steers with their strength for the lean and the speed that it has.
spec fn is_steered_by_skill(was: Game, bicycle: Bike, strength: Int) -> Bool {
  bicycle.lean == was.bike.lean
    and strength == was.child.strength(Situation.at(bicycle.lean, bicycle.speed))
}

// Any nudge and the child's sag are added to the roll. Only an upright bicycle can be jolted, and
// it gets them on top of the jolt, so a nudge is as hard as its strength says.
spec fn is_pushed_by_nudge_and_sag(was: Game, bicycle: Bike) -> Bool {
  is_unjolted = bicycle.roll == pushed(was.bike.roll, was.nudge, was.child)
  if last Stretch.jolt returned some(jolt) {
    bicycle.roll == pushed(jolt, was.nudge, was.child) and (is_upright(bicycle.lean) or is_unjolted)
  } else {
    is_unjolted
  }
}

spec fn pushed(roll: Int, nudge: Nudge?, rider: Child) -> Int {
  nudged = roll + match nudge {
    some(Nudge { side: :left, strength }) => -140 - 20 * strength
    some(Nudge { side: :right, strength }) => 140 + 20 * strength
    none => 0
  }

  min(nudged.clamp(-500, 500) + rider.sag(), 500)
}

// Speed and calls

// Calls move on once in each tick of a ride, held or not, and only the ride's end cuts in. What's
// being heeded never changes in a wobble.
spec fn calls_move_on(was: Game, now: Game) -> Bool {
  began_upright = is_upright(was.bike.lean)
  if now.phase is :riding {
    follows(now.calls, was.calls, began_upright)
      and (began_upright or now.calls.heeded?.call == was.calls.heeded?.call)
  }
}

// A held bicycle's speed moves gradually toward the parent's pace, whatever was called. Otherwise
// it moves toward the child's aim, which no call can change in the middle of a wobble.
spec fn speed_follows_aim_or_pace(was: Game, now: Game) -> Bool {
  if not was.goes_on() { return true }
  speed = was.bike.speed
  if was.parent.is_holding {
    return now.bike.speed == was.parent.pace.speed.clamp(speed - 20, speed + 20)
  }

  usual = was.child.cruising_speed() + Stretch.at(was.bike.distance).slope
  called = if is_upright(was.bike.lean) { now.calls } else { was.calls }
  if was.is_coasting() {
    now.bike.speed == called.aim(usual).clamp(speed - 6, speed + 6)
  }
}

// Confidence, of which 1000 is full

// Nothing else costs any, and a child who's being held never falls.
spec fn falls_cost_confidence(was: Game, now: Game, event: Event?) -> Bool {
  is_reported = if was.is_moving() and was.goes_on() { (event is :fell) == now.bike.has_fallen() }
  is_reported
    and if event is :fell {
      not was.parent.is_holding
        and (now.child.confidence < was.child.confidence or now.child.confidence == 0)
    } else {
      now.child.confidence >= was.child.confidence
    }
}

// A save adds as much as its thumbs-up will. Standing or being held adds some, but only up to half.
spec fn saves_and_comfort_add_confidence(was: Game, now: Game, event: Event?) -> Bool {
  (earlier, later) = (was.child.confidence, now.child.confidence)
  if event is :recovered(lesson) { return later == min(earlier + worth(lesson.depth), 1000) }
  is_comforted = was.phase is :standing or was.parent.is_holding
  later <= max(earlier, 500) and if is_comforted and earlier < 500 { later > earlier }
}

spec fn worth(depth: Depth) -> Int {
  match depth {
    :slight => 15
    :hard => 30
    :deep => 45
  }
}

// Only a save in practice gives the chance of one. It lasts until 20 more ticks have passed,
// another wobble begins or the ride ends, and never comes back.
spec fn each_save_offers_one_thumbs_up(was: Game, now: Game, event: Event?) -> Bool {
  if now.phase is not :riding or not is_upright(now.bike.lean) {
    now.fresh_save is none
  } else if event is :recovered(lesson) {
    now.fresh_save == some(Save { depth: lesson.depth, age: 0 })
  } else if was.fresh_save is some(save) and save.age + 1 < 20 {
    now.fresh_save == some(Save { depth: save.depth, age: save.age + 1 })
  } else {
    now.fresh_save is none
  }
}

// Reliance, of which 1000 is full. Nudges count as holding.

// The 30 ticks of grace are used up and won back one by one, so a brief release doesn't restart
// them.
spec fn grace_goes_a_tick_at_a_time(was: Game, now: Game) -> Bool {
  (earlier, later) = (was.child.held_ticks, now.child.held_ticks)
  (later - earlier).abs() <= 1
    and if was.is_touched {
      later > earlier or later >= 30
    } else {
      if was.is_moving() or was.phase is :standing { later == max(earlier - 1, 0) }
    }
}

// A touch raises it once the grace is used up, and nothing else does. Only a save wears it off,
// and always does.
spec fn only_long_holds_teach_reliance(was: Game, now: Game, event: Event?) -> Bool {
  (earlier, later) = (was.child.reliance, now.child.reliance)
  is_long_hold = was.is_touched and was.child.held_ticks >= 30
  (later < earlier) == (event is :recovered(_) and earlier > 0)
    and if is_long_hold { later > earlier or later == 1000 } else { later <= earlier }
}

// The parent, whose full breath is 1000, and whose arm reaches 1000 mm

// A touch counts for one tick, unless the hand stays. A hold lasts until the parent lets go or
// stops, and the nudge's strength lasts through falls and stops.
spec fn hand_stays_as_it_was_left(was: Game, now: Game) -> Bool {
  now.is_touched == now.parent.is_holding
    and (if now.parent.is_holding { was.parent.is_holding })
    and (if was.parent.is_holding and now.phase is :riding { now.parent.is_holding })
    and (if now.is_practicing() { now.nudge_strength == was.nudge_strength })
}

// A tick of riding costs what its pace does, which is what `steady_is_cheapest` adds up. Anything
// faster than a walk uses some breath up.
spec fn pace_costs_breath(was: Game, now: Game) -> Bool {
  you = was.parent
  stooping = if you.is_holding { 2 } else { 0 }
  if was.is_moving() {
    now.parent.breath == (you.breath + you.pace.breath_per_tick - stooping).clamp(0, 1000)
      and if you.pace is :jog | :run | :sprint { now.parent.breath < you.breath }
  }
}

// It comes back only at a walk or a standstill, and running out means walking until 30% is back.
spec fn rest_gives_breath_back(was: Game, now: Game) -> Bool {
  (earlier, later) = (was.parent.breath, now.parent.breath)
  now.parent.is_winded == (later == 0 or (was.parent.is_winded and later < 300))
    and (if later > earlier {
      was.parent.pace is :stand | :walk or now.parent.pace is :stand
    })
    and (if was.phase is :standing { later > earlier or later == 1000 })
}

// Arm's reach has to be run for, and the parent never gets closer than 400 mm.
spec fn gap_follows_the_speeds(was: Game, now: Game) -> Bool {
  if was.is_coasting() and was.goes_on() {
    now.parent.gap == max(was.parent.gap + now.bike.speed - was.parent.pace.speed, 400)
  }
}

// The parent always gets closer, and only once in reach does the child start to get up.
spec fn parent_comes_over_after_a_fall(was: Game, now: Game) -> Bool {
  if was.phase is :fallen(ticks_left) and was.goes_on() {
    if was.parent.gap > 1000 {
      now.parent.gap < was.parent.gap
        and now.parent.gap == was.parent.gap - was.parent.pace.speed
        and now.phase == was.phase
    } else if ticks_left > 0 {
      now.phase is :fallen(now_left)
        and now_left == ticks_left - 1
        and now.parent.gap <= 1000
        and now.parent.pace is :stand
        and (now.parent.breath > was.parent.breath or now.parent.breath == 1000)
    } else {
      now.phase is :standing
    }
  }
}

// The afternoon, which has 2400 ticks of practice

// The longest solo is worked out from a true record of the ticks, to which dusk adds a break. The
// totals count each save and each fall once.
spec fn records_are_true(was: Game, now: Game, event: Event?) -> Bool {
  is_solo = was.is_moving() and not was.is_touched and event is not :fell
  now.solo.history == was.solo.history + [is_solo] + (if was.goes_on() { [] } else { [false] })
    and now.recoveries == was.recoveries + (if event is :recovered(_) { 1 } else { 0 })
    and now.falls == was.falls + (if event is :fell { 1 } else { 0 })
}

// Practice always uses up time, and never resumes once it's over. Waiting for the last ride changes
// nothing, and nor does waiting after it.
spec fn practice_lasts_one_afternoon(was: Game, now: Game) -> Bool {
  match was.phase {
    :standing | :riding | :fallen(_) => now.ticks == was.ticks + 1
      and if now.ticks < 2400 { now.is_practicing() } else { now.phase is :dusk }
    :last_ride => now.phase is :last_ride | :over
    :dusk | :over => identical(now, Game { ..was, solo: now.solo })
  }
}

// A bicycle that nobody holds always gets further, so the last ride ends.
spec fn ride_gets_further(was: Game, now: Game) -> Bool {
  if was.is_moving() and was.goes_on() {
    now.bike.distance == was.bike.distance + now.bike.speed
      and if was.is_coasting() { now.bike.distance > was.bike.distance }
  }
}
