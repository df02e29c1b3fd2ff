// One afternoon in the park. Only `act` and `tick` change it, and neither knows about the screen.
//
// The claims spell out their numbers, so that a slip in a constant can't change them along with the
// code. Distances are in millimeters.
must only panic explicitly

part game/call_out, game/nudge, game/ride, game/thumbs_up, game/tick_rules

import random { Rng }
import ./bike { Bike, Lean, Roll, Side, Speed, is_upright, ticks_per_second }
import ./calls { Call, Calls, Countdown, follows }
import ./child { Child }
import ./parent { Pace, Parent }
import ./park { Stretch, lap_length }
import ./skills { Depth, Situation, is_similar }
import ./solo { Solo }
import ./wobble { Sample, Wobble }

pub const afternoon_ticks = 240 * ticks_per_second

// The child starts the last ride with a kick of their own.
const kick_off_speed = 200

pub type Phase =
  | standing
  | riding
  | fallen(Size)  // with the ticks that it will still take to get up, once the parent is there
  | dusk          // Practice is over, and the last ride waits for the player.
  | last_ride
  | over

pub type Action =
  | grab
  | let_go
  | nudge(Side)
  | set_strength(NudgeStrength)
  | call(Call)
  | thumbs_up
  | speed_up
  | slow_down
  | end_practice
  | start_last_ride

// Something that happened, for the screen to remark on.
pub type Event =
  | jolted
  | recovered(Situation)
  | steadied
  | fell
  | out_of_reach
  | refused(Refusal)
  | praised

pub type Game {
  pub readonly phase: Phase = :standing,
  // How much of the afternoon has gone.
  pub readonly ticks: Size = 0,
  pub readonly bike: Bike = Bike {},
  pub readonly child: Child = Child.new(),
  pub readonly parent: Parent = Parent.new(),
  pub readonly calls: Calls = Calls.new(),
  pub readonly wobble: Wobble = Wobble.new(),
  pub readonly solo: Solo = Solo.new(),
  pub readonly recoveries: Size = 0,
  pub readonly falls: Size = 0,
  // Whether a hand has been on the seat since the last tick, however briefly.
  pub readonly is_touched: Bool = false,
  // The push that the next tick will apply. A key that repeats quickly doesn't push any harder.
  pub readonly nudge: Nudge? = none,
  // How hard the next nudge will be.
  pub readonly nudge_strength: NudgeStrength = 1,
  // Whether a nudge has pushed against the way that the bicycle is still tipping. The hand may be
  // gone before the lean passes 4°, but the wobble that follows counts as touched.
  is_softened: Bool = false,
  fresh_save: Save? = none,
  rng: Rng,
}
  // Every way of helping counts as a touch.
  claim if @parent.is_holding or @nudge is not none { @is_touched }
  // **Arm's reach**, and **the last ride is hands off.**
  claim if @is_touched { @parent.gap <= 1000 and @phase is :riding }
  claim if @phase is :standing { @parent.gap <= 1000 and @parent.pace is :stand }
  // The player has no say after a fall, so the parent jogs over whenever breath allows.
  claim if @phase is :fallen(_) and @parent.gap > 1000 {
    @parent.pace == if @parent.is_winded { Pace.walk } else { Pace.jog }
  }
  claim if @phase is :standing | :riding | :dusk | :last_ride { not @bike.has_fallen() }
  claim if @phase is :standing | :dusk { @bike.lean == 0 }
  // **The last ride** starts at the gate, and is over exactly at a fall or at the end of the lap.
  claim if @phase is :dusk { @bike.distance == 0 }
  claim if @phase is :last_ride { @bike.distance < 144_000 }
  claim if @phase is :over { @bike.has_fallen() or @bike.distance >= 144_000 }
  claim @wobble.samples.is_empty() == is_upright(@bike.lean)
  // **A softened wobble** can't teach, and no help is carried over to the next ride.
  claim if @is_softened {
    @bike.roll != 0 and not is_unaided(@wobble) and @phase is :riding | :fallen(_)
  }
  // **Nothing is carried over.** A call ends with its ride, and a chosen strength with the
  // practice.
  claim if @phase is not :riding { @calls.waiting is none and @calls.heeded is none }
  claim if @phase is :dusk | :last_ride | :over { @nudge_strength == 1 }
  // **A thumbs-up** is possible only on a practice ride, between wobbles, and soon after a save.
  claim if @fresh_save is some(save) {
    @phase is :riding and is_upright(@bike.lean) and save.age < 20
  }

pub fn Game.new(seed: Int) -> Game {
  claim result.phase is :standing and result.ticks == 0 and result.solo.longest == 0
  claim result.nudge_strength == 1 and not result.can_give_thumbs_up()
  claim every situation: Situation { result.child.skills.at(situation) == 0 }

  Game { rng: random.new(seed) }
}

pub fn Game.is_practicing(self) -> Bool {
  claim result == (@phase is not :dusk | :last_ride | :over)

  @phase is :standing | :riding | :fallen(_)
}

pub fn Game.has_made_it(self) -> Bool {
  claim result == (@phase is :over and @bike.distance >= 144_000 and not @bike.has_fallen())

  @phase is :over and not @bike.has_fallen()
}

pub fn Game.act(edit self, action: Action) -> Event? {
  // A key never teaches by itself, turns the clock back or hides a touch from the next tick.
  claim @child.skills == old @child.skills and @wobble == old @wobble and @ticks == old @ticks
  claim action is :thumbs_up or @child == old @child
  claim @solo.longest == old @solo.longest
    and @recoveries == old @recoveries
    and @falls == old @falls
  claim (@phase is :dusk and old @phase is :standing) or identical(@solo, old @solo)
  claim if old @is_touched { @is_touched }
  claim if @is_practicing() { (old self).is_practicing() }
  claim if old @phase is :riding {
    @phase is :riding
      and @bike == old @bike
      and @parent.gap == old @parent.gap
      and @is_softened == old @is_softened
  }

  // Only a call takes breath at once, and it never winds the parent.
  claim action is :call(_) or @parent.breath == old @parent.breath
  claim @parent.is_winded == old @parent.is_winded

  // **Arm's reach.** Within it a grab or a nudge always works, and beyond it neither does anything.
  claim if old @phase is :riding and action is :grab | :nudge(_) {
    if old @parent.gap > 1000 {
      identical(self, old self)
    } else if action is :nudge(side) {
      @nudge == some(Nudge { side, strength: old @nudge_strength })
    } else {
      @parent.is_holding
    }
  }

  // **A call** is ignored, refused for the first reason that applies, or else starts to wait.
  spec you = old @parent
  claim if action is :call(call) {
    if old @phase is not :riding
        or (old @calls).waiting is not none
        or (old @calls).heeded?.call == call {
      result is none and identical(self, old self)
    } else if you.gap > 5000 {
      result is :refused(:out_of_earshot) and identical(self, old self)
    } else if you.is_winded or you.breath <= 40 {
      result is :refused(:no_breath) and identical(self, old self)
    } else if call is :faster and old @child.confidence < 300 {
      result is :refused(:too_scared) and identical(self, old self)
    } else {
      result is none
        and @calls.waiting == some(Countdown { call, ticks_left: 10 })
        and @parent.breath == you.breath - 40
        and identical(self, Game { ..old self, calls: @calls, parent: @parent })
    }
  } else {
    @calls.waiting == (old @calls).waiting
  }

  // No key changes what the child is heeding.
  claim @calls.heeded == (old @calls).heeded

  // **A thumbs-up** adds the save's confidence again, and uses up the chance. Any other does
  // nothing, and no other key gives or takes a chance.
  claim if action is not :thumbs_up {
    result is not :praised and @fresh_save == old @fresh_save
  } else if old @fresh_save is some(save) {
    result is :praised
      and @child.confidence == min(old @child.confidence + worth(save.depth), 1000)
      and @fresh_save is none
  } else {
    result is none and identical(self, old self)
  }

  // It changes nothing but confidence, so it's no touch, no lesson and no cost in breath.
  claim if action is :thumbs_up {
    identical(self, Game { ..old self, child: @child, fresh_save: @fresh_save })
      and @child.reliance == old @child.reliance
      and @child.held_ticks == old @child.held_ticks
  }

  // No key costs any confidence.
  claim @child.confidence >= old @child.confidence

  // The pace changes a step at a time, as far as breath allows.
  spec fastest = if (old @parent).is_winded { Pace.walk } else { Pace.sprint }
  claim if old @phase is :riding {
    Int(@parent.pace) == match action {
      :speed_up => min(Int(old @parent.pace) + 1, Int(fastest))
      :slow_down => max(Int(old @parent.pace) - 1, 0)
      else => Int(old @parent.pace)
    }
  }

  // Nothing else counts as a touch, and the parent can always let go.
  claim if action is :let_go { not @parent.is_holding }
  claim if action is not :grab | :nudge(_) { @is_touched == old @is_touched }

  // No other key undoes a grab or a nudge that was accepted.
  claim action is :grab | :let_go or @parent.is_holding == old @parent.is_holding
  claim action is :nudge(_) or @nudge == old @nudge

  // **Hands off.** No key changes anything in the last ride or after it. While the child is down,
  // only the nudge's strength can change.
  claim if old @phase is :last_ride | :over { identical(self, old self) }
  claim if old @phase is :fallen(_) and action is not :set_strength(_) { identical(self, old self) }

  // **The nudge's strength** can be chosen at any time in practice, and that changes nothing else.
  claim if action is :set_strength(chosen) and (old self).is_practicing() {
    identical(self, Game { ..old self, nudge_strength: chosen })
  } else {
    @nudge_strength == old @nudge_strength or @phase is :dusk
  }

  // Nor can one set it up: no key draws on the luck, and every child starts the same way.
  claim identical(@rng, old @rng)
  claim if old @phase is :dusk and action is :start_last_ride {
    @phase is :last_ride and @bike == Bike { speed: 200 }
  } else {
    (@phase is :last_ride | :over) == (old @phase is :last_ride | :over)
  }

  // Only the player can cut the practice short, and only from a standstill.
  claim if (old self).is_practicing() {
    (@phase is :dusk) == (old @phase is :standing and action is :end_practice)
  }

  if action is :set_strength(chosen) and @is_practicing() { @nudge_strength = chosen }

  match @phase {
    :standing if action is :grab => @push_off()
    :standing if action is :end_practice => @end_practice()
    :riding => return @act_while_riding(action)
    :dusk if action is :start_last_ride =>
      (@phase, @bike) = (:last_ride, Bike { speed: kick_off_speed })
    :standing | :fallen(_) | :dusk | :last_ride | :over => {}
  }

  none
}

fn Game.push_off(edit self) {
  proved require @phase is :standing

  @phase = :riding
  @parent.grab()
  @parent.set_pace(:jog)
  @is_touched = true
}

fn Game.act_while_riding(edit self, action: Action) -> Event? {
  proved require @phase is :riding

  match action {
    :grab | :nudge(_) if not @parent.can_reach() => return :out_of_reach
    :grab => {
      @parent.grab()
      @is_touched = true
    }
    :nudge(side) => (@nudge, @is_touched) = (Nudge { side, strength: @nudge_strength }, true)
    :call(call) => return @call_out(call)
    :thumbs_up => return @give_thumbs_up()
    :let_go => @parent.let_go()
    :speed_up => @parent.speed_up()
    :slow_down => @parent.slow_down()
    :set_strength(_) | :end_practice | :start_last_ride => {}
  }

  none
}

pub fn Game.tick(edit self) -> Event? {
  // game/tick_rules.stet defines each of these.
  spec was = old self

  // **Learning**
  claim learns_only_without_help(was, self, result)
  claim wobble_records_the_tick(was, self)
  claim nudge_against_tipping_is_help(was, self)
  claim teaches_only_similar_situations(was, self, result)

  // **Steering**
  claim Bike.advance.calls.size == if was.is_coasting() { 1 } else { 0 }
  claim before Bike.advance(bicycle, strength) { is_steered_by_skill(was, bicycle, strength) }
  claim before Bike.advance(bicycle, _) { is_pushed_by_nudge_and_sag(was, bicycle) }

  // **Speed and calls**
  claim calls_move_on(was, self)
  claim speed_follows_aim_or_pace(was, self)

  // **Confidence**
  claim falls_cost_confidence(was, self, result)
  claim saves_and_comfort_add_confidence(was, self, result)
  claim each_save_offers_one_thumbs_up(was, self, result)

  // **Reliance**
  claim grace_goes_a_tick_at_a_time(was, self)
  claim only_long_holds_teach_reliance(was, self, result)

  // **The parent**
  claim hand_stays_as_it_was_left(was, self)
  claim pace_costs_breath(was, self)
  claim rest_gives_breath_back(was, self)
  claim gap_follows_the_speeds(was, self)
  claim parent_comes_over_after_a_fall(was, self)

  // **The afternoon**
  claim records_are_true(was, self, result)
  claim practice_lasts_one_afternoon(was, self)
  claim ride_gets_further(was, self)

  was_practicing = @is_practicing()
  var event: Event? = none
  match @phase {
    :standing => @rest()
    :riding | :last_ride => event = @ride()
    :fallen(ticks_left) => @help_up(ticks_left)
    :dusk | :over => @solo.record(false)
  }

  if was_practicing {
    @ticks += 1
    if @ticks >= afternoon_ticks { @end_practice() }
  }

  event
}

fn Game.rest(edit self) {
  proved require @phase is :standing

  @solo.record(false)
  @child.rest()
  @parent.follow(0)
}

fn Game.help_up(edit self, ticks_left: Size) {
  proved require @phase is :fallen(_)

  @solo.record(false)
  if not @parent.can_reach() {
    @parent.follow(0)
    @parent.set_pace(:jog)  // A winded parent walks, and may just have got their breath back.
    return
  }

  if ticks_left == 0 { return @stand_up(:standing) }
  @parent.stop()
  @parent.follow(0)
  @phase = :fallen(ticks_left - 1)
}

fn Game.stand_up(edit self, next: Phase) {
  proved require next is :standing
    or (next is :dusk and @bike.distance == 0 and @nudge_strength == 1)

  @phase = next
  @bike = Bike { distance: @bike.distance }
  @wobble = Wobble.new()
  @calls = Calls.new()
  @fresh_save = none
  @parent.stand_behind()
  (@nudge, @is_touched, @is_softened) = (none, false, false)
}

// The walk back to the gate ends any solo that was under way.
fn Game.end_practice(edit self) {
  proved require @is_practicing()

  @bike.distance = 0
  @nudge_strength = 1
  @stand_up(:dusk)
  @solo.record(false)
}
