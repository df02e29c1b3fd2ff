// One afternoon in the park. Only `act` and `tick` change it, and neither knows about the screen.
must only panic explicitly

part game/call_out, game/nudge, game/ride, game/thumbs_up

import random { Rng }
import ./bike { Bike, Lean, Roll, Side, Speed, is_upright, max_roll, ticks_per_second }
import ./calls { Call, Calls, Countdown, follows }
import ./child { Child, full, grace_ticks }
import ./parent { Pace, Parent, arms_reach, closest_gap }
import ./park { Stretch, lap_length }
import ./skills { Depth, Situation, is_similar, mastered }
import ./solo { Solo }
import ./wobble { Sample, Wobble }

pub const afternoon_ticks = 240 * ticks_per_second

// The child starts the last ride with a kick of their own.
const kick_off_speed = 200

pub type Phase =
  | standing
  | riding
  | fallen(Size)  // with the ticks that it will still take to get up, once the parent is there
  | dusk          // Practice is over, and the last ride waits for the player.
  | last_ride
  | over

pub type Action =
  | grab
  | let_go
  | nudge(Side)
  | set_strength(NudgeStrength)
  | call(Call)
  | thumbs_up
  | speed_up
  | slow_down
  | end_practice
  | start_last_ride

// Something that happened, for the screen to remark on.
pub type Event =
  | jolted
  | recovered(Situation)
  | steadied
  | fell
  | out_of_reach
  | refused(Refusal)
  | praised

pub type Game {
  pub readonly phase: Phase = :standing,
  // How much of the afternoon has gone.
  pub readonly ticks: Size = 0,
  pub readonly bike: Bike = Bike {},
  pub readonly child: Child = Child.new(),
  pub readonly parent: Parent = Parent.new(),
  pub readonly calls: Calls = Calls.new(),
  pub readonly wobble: Wobble = Wobble.new(),
  pub readonly solo: Solo = Solo.new(),
  pub readonly recoveries: Size = 0,
  pub readonly falls: Size = 0,
  // Whether a hand has been on the seat since the last tick, however briefly.
  pub readonly is_touched: Bool = false,
  // The push that the next tick will apply. A key that repeats quickly doesn't push any harder.
  pub readonly nudge: Nudge? = none,
  // How hard the next nudge will be.
  pub readonly nudge_strength: NudgeStrength = 1,
  // Whether a nudge has pushed against the way that the bicycle is still tipping. The hand may be
  // gone before the lean passes 4°, but the wobble that follows counts as touched.
  is_softened: Bool = false,
  fresh_save: Save? = none,
  rng: Rng,
}
  // Every way of helping counts as a touch.
  claim if @parent.is_holding or @nudge is not none { @is_touched }
  // **Arm's reach**, and **the last ride is hands off.**
  claim if @is_touched { @parent.gap <= arms_reach and @phase is :riding }
  claim if @phase is :standing { @parent.gap <= arms_reach and @parent.pace is :stand }
  // The player has no say after a fall, so the parent jogs over whenever breath allows.
  claim if @phase is :fallen(_) and @parent.gap > arms_reach {
    @parent.pace == if @parent.is_winded { Pace.walk } else { Pace.jog }
  }
  claim if @phase is :standing | :riding | :dusk | :last_ride { not @bike.has_fallen() }
  claim if @phase is :standing | :dusk { @bike.lean == 0 }
  // **The last ride** starts at the gate, and is over exactly at a fall or at the end of the lap.
  claim if @phase is :dusk { @bike.distance == 0 }
  claim if @phase is :last_ride { @bike.distance < lap_length }
  claim if @phase is :over { @bike.has_fallen() or @bike.distance >= lap_length }
  claim @wobble.samples.is_empty() == is_upright(@bike.lean)
  // **A softened wobble** can't teach, and no help is carried over to the next ride.
  claim if @is_softened {
    @bike.roll != 0 and not is_unaided(@wobble) and @phase is :riding | :fallen(_)
  }
  // **Nothing is carried over.** A call ends with its ride, and a chosen strength with the
  // practice.
  claim if @phase is not :riding { @calls.waiting is none and @calls.heeded is none }
  claim if @phase is :dusk | :last_ride | :over { @nudge_strength == 1 }
  // **A thumbs-up** is possible only on a practice ride, between wobbles, and soon after a save.
  claim if @fresh_save is some(save) {
    @phase is :riding and is_upright(@bike.lean) and save.age < 20
  }

pub fn Game.new(seed: Int) -> Game {
  claim result.phase is :standing and result.ticks == 0 and result.solo.longest == 0
  claim result.nudge_strength == 1 and not result.can_give_thumbs_up()
  claim every situation: Situation { result.child.skills.at(situation) == 0 }

  Game { rng: random.new(seed) }
}

pub fn Game.is_practicing(self) -> Bool {
  claim result == (@phase is not :dusk | :last_ride | :over)

  @phase is :standing | :riding | :fallen(_)
}

pub fn Game.has_made_it(self) -> Bool {
  claim result == (@phase is :over and @bike.distance >= 144_000 and not @bike.has_fallen())

  @phase is :over and not @bike.has_fallen()
}

pub fn Game.act(edit self, action: Action) -> Event? {
  // A key never teaches by itself, turns the clock back or hides a touch from the next tick.
  claim @child.skills == old @child.skills and @wobble == old @wobble and @ticks == old @ticks
  claim action is :thumbs_up or @child == old @child
  claim @solo.longest == old @solo.longest
    and @recoveries == old @recoveries
    and @falls == old @falls
  claim (@phase is :dusk and old @phase is :standing) or identical(@solo, old @solo)
  claim if old @is_touched { @is_touched }
  claim if @is_practicing() { (old self).is_practicing() }
  claim if old @phase is :riding {
    @phase is :riding
      and @bike == old @bike
      and @parent.gap == old @parent.gap
      and @is_softened == old @is_softened
  }

  // Only a call takes breath at once, and it never winds the parent.
  claim action is :call(_) or @parent.breath == old @parent.breath
  claim @parent.is_winded == old @parent.is_winded

  // **Arm's reach.** Within it a grab or a nudge always works, and beyond it neither does anything.
  claim if old @phase is :riding and action is :grab | :nudge(_) {
    if old @parent.gap > arms_reach {
      identical(self, old self)
    } else if action is :nudge(side) {
      @nudge == some(Nudge { side, strength: old @nudge_strength })
    } else {
      @parent.is_holding
    }
  }

  // **A call** is ignored, refused for the first reason that applies, or else starts to wait.
  spec you = old @parent
  claim if action is :call(call) {
    if old @phase is not :riding
        or (old @calls).waiting is not none
        or (old @calls).heeded?.call == call {
      result is none and identical(self, old self)
    } else if you.gap > 5000 {
      result is :refused(:out_of_earshot) and identical(self, old self)
    } else if you.is_winded or you.breath <= 40 {
      result is :refused(:no_breath) and identical(self, old self)
    } else if call is :faster and old @child.confidence < 300 {
      result is :refused(:too_scared) and identical(self, old self)
    } else {
      result is none
        and @calls.waiting == some(Countdown { call, ticks_left: 10 })
        and @parent.breath == you.breath - 40
        and identical(self, Game { ..old self, calls: @calls, parent: @parent })
    }
  } else {
    @calls.waiting == (old @calls).waiting
  }

  // No key changes what the child is heeding.
  claim @calls.heeded == (old @calls).heeded

  // **A thumbs-up** adds the save's confidence again, and uses up the chance. Any other does
  // nothing, and no other key gives or takes a chance.
  claim if action is not :thumbs_up {
    result is not :praised and @fresh_save == old @fresh_save
  } else if old @fresh_save is some(save) {
    result is :praised
      and @child.confidence == min(old @child.confidence + worth(save.depth), 1000)
      and @fresh_save is none
  } else {
    result is none and identical(self, old self)
  }

  // It changes nothing but confidence, so it's no touch, no lesson and no cost in breath.
  claim if action is :thumbs_up {
    identical(self, Game { ..old self, child: @child, fresh_save: @fresh_save })
      and @child.reliance == old @child.reliance
      and @child.held_ticks == old @child.held_ticks
  }

  // No key costs any confidence.
  claim @child.confidence >= old @child.confidence

  // The pace changes a step at a time, as far as breath allows.
  spec fastest = if (old @parent).is_winded { Pace.walk } else { Pace.sprint }
  claim if old @phase is :riding {
    Int(@parent.pace) == match action {
      :speed_up => min(Int(old @parent.pace) + 1, Int(fastest))
      :slow_down => max(Int(old @parent.pace) - 1, 0)
      else => Int(old @parent.pace)
    }
  }

  // Nothing else counts as a touch, and the parent can always let go.
  claim if action is :let_go { not @parent.is_holding }
  claim if action is not :grab | :nudge(_) { @is_touched == old @is_touched }

  // No other key undoes a grab or a nudge that was accepted.
  claim action is :grab | :let_go or @parent.is_holding == old @parent.is_holding
  claim action is :nudge(_) or @nudge == old @nudge

  // **Hands off.** No key changes anything in the last ride or after it. While the child is down,
  // only the nudge's strength can change.
  claim if old @phase is :last_ride | :over { identical(self, old self) }
  claim if old @phase is :fallen(_) and action is not :set_strength(_) { identical(self, old self) }

  // **The nudge's strength** can be chosen at any time in practice, and that changes nothing else.
  claim if action is :set_strength(chosen) and (old self).is_practicing() {
    identical(self, Game { ..old self, nudge_strength: chosen })
  } else {
    @nudge_strength == old @nudge_strength or @phase is :dusk
  }

  // Nor can one set it up: no key draws on the luck, and every child starts the same way.
  claim identical(@rng, old @rng)
  claim if old @phase is :dusk and action is :start_last_ride {
    @phase is :last_ride and @bike == Bike { speed: kick_off_speed }
  } else {
    (@phase is :last_ride | :over) == (old @phase is :last_ride | :over)
  }

  // Only the player can cut the practice short, and only from a standstill.
  claim if (old self).is_practicing() {
    (@phase is :dusk) == (old @phase is :standing and action is :end_practice)
  }

  if action is :set_strength(chosen) and @is_practicing() { @nudge_strength = chosen }

  match @phase {
    :standing if action is :grab => @push_off()
    :standing if action is :end_practice => @end_practice()
    :riding => return @act_while_riding(action)
    :dusk if action is :start_last_ride =>
      (@phase, @bike) = (:last_ride, Bike { speed: kick_off_speed })
    :standing | :fallen(_) | :dusk | :last_ride | :over => {}
  }

  none
}

fn Game.push_off(edit self) {
  proved require @phase is :standing

  @phase = :riding
  @parent.grab()
  @parent.set_pace(:jog)
  @is_touched = true
}

fn Game.act_while_riding(edit self, action: Action) -> Event? {
  proved require @phase is :riding

  match action {
    :grab | :nudge(_) if not @parent.can_reach() => return :out_of_reach
    :grab => {
      @parent.grab()
      @is_touched = true
    }
    :nudge(side) => (@nudge, @is_touched) = (Nudge { side, strength: @nudge_strength }, true)
    :call(call) => return @call_out(call)
    :thumbs_up => return @give_thumbs_up()
    :let_go => @parent.let_go()
    :speed_up => @parent.speed_up()
    :slow_down => @parent.slow_down()
    :set_strength(_) | :end_practice | :start_last_ride => {}
  }

  none
}

pub fn Game.tick(edit self) -> Event? {
  spec is_moving = (old @phase) is :riding | :last_ride
  spec is_coasting = is_moving and not (old @parent).is_holding
  spec goes_on = (old @ticks) + 1 < afternoon_ticks or not (old self).is_practicing()

  // **Only without help.** The child learns only on coming back upright, from a wobble in which no
  // tick was touched, and always learns from that.
  claim (result is :recovered(_)) or @child.skills == old @child.skills
  claim if result is :recovered(_) {
    is_moving and is_upright(@bike.lean) and not old @is_touched and is_unaided(old @wobble)
  }

  claim if is_moving and goes_on and is_upright(@bike.lean) and not old @is_touched {
    if is_unaided(old @wobble) { result is :recovered(_) }
  }

  // The wobble has every tick that was ridden off upright, with its touch or the help before it.
  claim if is_moving and @phase is :riding | :last_ride and not is_upright(@bike.lean) {
    @wobble.samples
      == old @wobble.samples + [
        Sample {
          lean: @bike.lean,
          speed: @bike.speed,
          is_touched: old @is_touched or @is_softened,
        },
      ]
  }

  // **A nudge against the tipping is help,** even on a jolt's own tick. It lasts for as long as the
  // bicycle goes on tipping that way, with no hold and no new jolt.
  claim if not is_coasting and @phase is :riding { not @is_softened }
  claim if is_coasting and goes_on {
    if last Stretch.jolt returned some(jolt) {
      @is_softened == (is_against(old @nudge, jolt) and is_same_way(@bike.roll, jolt))
    } else {
      @is_softened
        == ((old @is_softened or is_against(old @nudge, old @bike.roll))
          and is_same_way(@bike.roll, old @bike.roll))
    }
  }

  // **Only similar situations** to the worst that the child was really in.
  claim if result is :recovered(lesson) {
    any worst in old @wobble.samples {
      lesson == Situation.at(worst.lean, worst.speed)
        and every sample in old @wobble.samples { sample.lean.abs() <= worst.lean.abs() }
    }
  }

  claim if result is :recovered(lesson) {
    every other: Situation {
      if is_similar(lesson, other) {
        @child.skills.at(other) > (old @child).skills.at(other)
          or @child.skills.at(other) == mastered
      } else {
        @child.skills.at(other) == (old @child).skills.at(other)
      }
    }
  }

  // **Steered by what was learned.** A bicycle that nobody holds is steered once a tick, with the
  // child's strength for the lean and the speed that it has.
  claim Bike.advance.calls.size == if is_coasting { 1 } else { 0 }
  claim before Bike.advance(bicycle, strength) {
    bicycle.lean == (old @bike).lean
      and strength == (old @child).strength(Situation.at(bicycle.lean, bicycle.speed))
  }

  // **Leaning on the hand.** In a wobble, the child's sag is added to the roll, as is any nudge.
  claim before Bike.advance(bicycle, _) {
    is_upright(bicycle.lean) or bicycle.roll == pushed((old @bike).roll, old @nudge, old @child)
  }

  // An upright bicycle gets them too, on top of any jolt, so a nudge is as hard as its strength
  // says.
  claim before Bike.advance(bicycle, _) {
    if last Stretch.jolt returned some(jolt) {
      bicycle.roll == pushed(jolt, old @nudge, old @child)
    } else {
      bicycle.roll == pushed((old @bike).roll, old @nudge, old @child)
    }
  }

  // **Calls** move on once in each tick of a ride, held or not, and only the ride's end cuts in.
  claim if @phase is :riding { follows(@calls, old @calls, is_upright((old @bike).lean)) }

  // An unheld bicycle's speed moves gradually toward the child's aim, which no call can change in
  // the middle of a wobble.
  spec usual_speed = (old @child).cruising_speed() + Stretch.at((old @bike).distance).slope
  claim if is_coasting and goes_on {
    aim = if is_upright((old @bike).lean) {
      @calls.aim(usual_speed)
    } else {
      (old @calls).aim(usual_speed)
    }

    @bike.speed == aim.clamp((old @bike).speed - 6, (old @bike).speed + 6)
  }

  claim if @phase is :riding and not is_upright((old @bike).lean) {
    @calls.heeded?.call == (old @calls).heeded?.call
  }

  // A held one goes at the parent's pace, whatever was called.
  claim if old @parent.is_holding and goes_on {
    @bike.speed == (old @parent.pace).speed.clamp((old @bike).speed - 20, (old @bike).speed + 20)
  }

  // The chosen strength lasts through falls and stops.
  claim if @is_practicing() { @nudge_strength == old @nudge_strength }

  // **The longest solo** is worked out from a true record of the ticks. Dusk adds a break to it.
  claim @solo.history
    == old @solo.history
      + [is_moving and not old @is_touched and result is not :fell]
      + if goes_on { [] } else { [false] }

  // The totals count each recovery and each fall once.
  claim @recoveries == old @recoveries + if result is :recovered(_) { 1 } else { 0 }
  claim @falls == old @falls + if result is :fell { 1 } else { 0 }

  // A touch counts for one tick, unless the hand stays.
  claim @is_touched == @parent.is_holding and (old @parent.is_holding or not @parent.is_holding)

  // **Falls cost confidence,** and a child who's being held never falls.
  claim if is_moving and goes_on { (result is :fell) == @bike.has_fallen() }
  claim if result is :fell {
    @child.confidence < old @child.confidence or @child.confidence == 0
  }

  claim if old @parent.is_holding { result is not :fell }

  // Nothing else costs any, a recovery adds some, and comfort can't take it past half.
  claim result is :fell or @child.confidence >= old @child.confidence
  claim if result is :recovered(_) {
    @child.confidence > old @child.confidence or @child.confidence == full
  } else {
    @child.confidence <= max(old @child.confidence, full / 2)
  }

  claim if (old @phase is :standing or old @parent.is_holding)
      and old @child.confidence < full / 2 {
    @child.confidence > old @child.confidence
  }

  // **One thumbs-up for each save.** Only a save in practice gives the chance of one. It lasts
  // until 20 more ticks have passed, another wobble begins or the ride ends, and never comes back.
  claim if @phase is not :riding or not is_upright(@bike.lean) {
    @fresh_save is none
  } else if result is :recovered(lesson) {
    @fresh_save == some(Save { depth: lesson.depth, age: 0 })
  } else if old @fresh_save is some(save) and save.age + 1 < 20 {
    @fresh_save == some(Save { depth: save.depth, age: save.age + 1 })
  } else {
    @fresh_save is none
  }

  // The save itself adds as much as its thumbs-up will.
  claim if result is :recovered(lesson) {
    @child.confidence == min(old @child.confidence + worth(lesson.depth), 1000)
  }

  // **Constant holding** teaches reliance, and nothing but a touch does. Nudges count as holding.
  claim if old @is_touched {
    @child.held_ticks > old @child.held_ticks or @child.held_ticks >= grace_ticks
  }

  claim if old @is_touched and old @child.held_ticks >= 30 {
    @child.reliance > old @child.reliance or @child.reliance == full
  }

  claim if not old @is_touched or old @child.held_ticks < 30 {
    @child.reliance <= old @child.reliance
  }

  // The grace is used up and won back a tick at a time, so a brief release doesn't restart it.
  claim (@child.held_ticks - old @child.held_ticks).abs() <= 1
  claim if (is_moving or old @phase is :standing) and not old @is_touched {
    @child.held_ticks == max(old @child.held_ticks - 1, 0)
  }

  // Only a recovery wears reliance off, and it always does.
  claim (@child.reliance < old @child.reliance)
    == (result is :recovered(_) and old @child.reliance > 0)

  // **Limited breath.** Riding at anything faster than a walk uses some up.
  claim if is_moving and old @parent.pace is :jog | :run | :sprint {
    @parent.breath < old @parent.breath
  }

  // A tick of riding costs what its pace does, which is what `steady_is_cheapest` adds up.
  spec stooping = if (old @parent).is_holding { 2 } else { 0 }
  spec breath_gained = (old @parent).pace.breath_per_tick - stooping
  claim if is_moving {
    @parent.breath == (old @parent.breath + breath_gained).clamp(0, 1000)
  }

  // It comes back only at a walk or a standstill, and running out means walking until 30% is back.
  claim @parent.breath <= old @parent.breath
    or old @parent.pace is :stand | :walk
    or @parent.pace is :stand
  claim @parent.is_winded
    == (@parent.breath == 0 or (old @parent.is_winded and @parent.breath < 300))
  claim if old @phase is :standing {
    @parent.breath > old @parent.breath or @parent.breath == 1000
  }

  // **Arm's reach** has to be run for: the gap changes by the difference between the two speeds.
  claim if is_coasting and goes_on {
    @parent.gap == max(old @parent.gap + @bike.speed - (old @parent.pace).speed, closest_gap)
  }

  // A hold lasts until the parent lets go or stops.
  claim if old @parent.is_holding and @phase is :riding { @parent.is_holding }

  // After a fall the parent always gets closer, and only then does the child start to get up.
  claim if old @phase is :fallen(ticks_left) and goes_on {
    if old @parent.gap > arms_reach {
      @parent.gap < old @parent.gap
        and @parent.gap == old @parent.gap - (old @parent.pace).speed
        and @phase == old @phase
    } else if ticks_left > 0 {
      @phase is :fallen(now_left)
        and now_left == ticks_left - 1
        and @parent.gap <= arms_reach
        and @parent.pace is :stand
        and (@parent.breath > old @parent.breath or @parent.breath == 1000)
    } else {
      @phase is :standing
    }
  }

  // **One afternoon.** Practice always uses up time, and never resumes once it's over.
  claim if (old self).is_practicing() { @ticks == old @ticks + 1 } else { not @is_practicing() }
  claim if @ticks >= afternoon_ticks { not @is_practicing() }
  claim if (old self).is_practicing() {
    if @ticks < 2400 { @is_practicing() } else { @phase is :dusk }
  }

  // **The last ride** always gets further, so it ends. Waiting for it changes nothing.
  claim if old @phase is :last_ride { @phase is :last_ride | :over }
  claim if is_coasting and goes_on { @bike.distance > old @bike.distance }
  claim if is_moving and goes_on { @bike.distance == old @bike.distance + @bike.speed }
  claim if old @phase is :dusk | :over { identical(self, Game { ..old self, solo: @solo }) }

  was_practicing = @is_practicing()
  var event: Event? = none
  match @phase {
    :standing => @rest()
    :riding | :last_ride => event = @ride()
    :fallen(ticks_left) => @help_up(ticks_left)
    :dusk | :over => @solo.record(false)
  }

  if was_practicing {
    @ticks += 1
    if @ticks >= afternoon_ticks { @end_practice() }
  }

  event
}

spec fn is_unaided(stumble: Wobble) -> Bool {
  stumble.samples.size > 0 and every sample in stumble.samples { not sample.is_touched }
}

spec fn worth(depth: Depth) -> Int {
  match depth {
    :slight => 15
    :hard => 30
    :deep => 45
  }
}

spec fn is_against(nudge: Nudge?, roll: Int) -> Bool {
  (nudge?.side is some(:left) and roll > 0) or (nudge?.side is some(:right) and roll < 0)
}

spec fn is_same_way(roll: Int, other: Int) -> Bool {
  (roll > 0 and other > 0) or (roll < 0 and other < 0)
}

spec fn pushed(roll: Int, nudge: Nudge?, rider: Child) -> Int {
  nudged = roll + match nudge {
    some(Nudge { side: :left, strength }) => -140 - 20 * strength
    some(Nudge { side: :right, strength }) => 140 + 20 * strength
    none => 0
  }

  min(nudged.clamp(-max_roll, max_roll) + rider.sag(), max_roll)
}

fn Game.rest(edit self) {
  proved require @phase is :standing

  @solo.record(false)
  @child.rest()
  @parent.follow(0)
}

fn Game.help_up(edit self, ticks_left: Size) {
  proved require @phase is :fallen(_)

  @solo.record(false)
  if not @parent.can_reach() {
    @parent.follow(0)
    @parent.set_pace(:jog)  // A winded parent walks, and may just have got their breath back.
    return
  }

  if ticks_left == 0 { return @stand_up(:standing) }
  @parent.stop()
  @parent.follow(0)
  @phase = :fallen(ticks_left - 1)
}

fn Game.stand_up(edit self, next: Phase) {
  proved require next is :standing
    or (next is :dusk and @bike.distance == 0 and @nudge_strength == 1)

  @phase = next
  @bike = Bike { distance: @bike.distance }
  @wobble = Wobble.new()
  @calls = Calls.new()
  @fresh_save = none
  @parent.stand_behind()
  (@nudge, @is_touched, @is_softened) = (none, false, false)
}

// The walk back to the gate ends any solo that was under way.
fn Game.end_practice(edit self) {
  proved require @is_practicing()

  @bike.distance = 0
  @nudge_strength = 1
  @stand_up(:dusk)
  @solo.record(false)
}
