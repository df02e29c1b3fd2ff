// One afternoon in the park. Only `act` and `tick` change it, and neither knows about the screen.
import random { Rng }
import ./bike { Bike, Side, Speed, is_upright, ticks_per_second }
import ./child { Child }
import ./parent { Parent }
import ./park { Stretch, lap_length }
import ./skills { Situation }
import ./solo { Solo }
import ./wobble { Sample, Wobble }

pub const afternoon_ticks = 240 * ticks_per_second
const ticks_to_get_up = 3 * ticks_per_second
const nudge_roll = 160

// How much the speed can change in a tick.
const pushing_step = 20
const pedaling_step = 6

// The child starts the last ride with a kick of their own.
const kick_off_speed = 200

pub type Phase =
  | standing
  | riding
  | fallen(Size)  // with the ticks that it will still take to get up, once the parent is there
  | dusk          // Practice is over, and the last ride waits for the player.
  | last_ride
  | over

pub type Action = grab | let_go | nudge(Side) | speed_up | slow_down | move_on

// Something that happened, for the screen to remark on.
pub type Event = jolted | recovered(Situation) | steadied | fell | out_of_reach

pub type Game {
  pub readonly phase: Phase = :standing,
  // How much of the afternoon has gone.
  pub readonly ticks: Size = 0,
  pub readonly bike: Bike = Bike {},
  pub readonly child: Child = Child.new(),
  pub readonly parent: Parent = Parent.new(),
  pub readonly wobble: Wobble = Wobble.new(),
  pub readonly solo: Solo = Solo.new(),
  pub readonly recoveries: Size = 0,
  pub readonly falls: Size = 0,
  // Whether a hand has been on the seat since the last tick, however briefly.
  pub readonly is_touched: Bool = false,
  // The push that the next tick will apply. A key that repeats quickly doesn't push any harder.
  pub readonly nudge: Side? = none,
  rng: Rng,
}

pub fn Game.new(seed: Int) -> Game { Game { rng: random.new(seed) } }

pub fn Game.is_practicing(self) -> Bool { @phase is :standing | :riding | :fallen(_) }

pub fn Game.has_made_it(self) -> Bool { @phase is :over and not @bike.has_fallen() }

// `move_on` ends practice early from a standstill, and starts the last ride at dusk.
pub fn Game.act(edit self, action: Action) -> Event? {
  match @phase {
    :standing if action is :grab => @push_off()
    :standing if action is :move_on => @end_practice()
    :riding => return @act_while_riding(action)
    :dusk if action is :move_on => (@phase, @bike) = (:last_ride, Bike { speed: kick_off_speed })
    :standing | :fallen(_) | :dusk | :last_ride | :over => {}
  }

  none
}

fn Game.push_off(edit self) {
  @phase = :riding
  @parent.grab()
  @parent.set_pace(:jog)
  @is_touched = true
}

fn Game.act_while_riding(edit self, action: Action) -> Event? {
  match action {
    :grab | :nudge(_) if not @parent.can_reach() => return :out_of_reach
    :grab => {
      @parent.grab()
      @is_touched = true
    }
    :nudge(side) => (@nudge, @is_touched) = (side, true)
    :let_go => @parent.let_go()
    :speed_up => @parent.speed_up()
    :slow_down => @parent.slow_down()
    :move_on => {}
  }

  none
}

pub fn Game.tick(edit self) -> Event? {
  var event: Event? = none
  match @phase {
    :standing => @rest()
    :riding => event = @practice()
    :fallen(ticks_left) => @help_up(ticks_left)
    :last_ride => event = @ride_alone()
    :dusk | :over => @solo.record(false)
  }

  if @is_practicing() {
    @ticks += 1
    if @ticks >= afternoon_ticks { @end_practice() }
  }

  event
}

fn Game.rest(edit self) {
  @solo.record(false)
  @child.rest()
  @parent.follow(0)
}

fn Game.practice(edit self) -> Event? {
  event = @ride()
  if @bike.has_fallen() {
    @phase = :fallen(ticks_to_get_up)
    @parent.set_pace(:jog)
  } else if @bike.speed == 0 {
    @stand_up()
  }

  event
}

fn Game.help_up(edit self, ticks_left: Size) {
  @solo.record(false)
  if not @parent.can_reach() { return @parent.follow(0) }
  if ticks_left == 0 { return @stand_up() }
  @parent.stop()
  @parent.follow(0)
  @phase = :fallen(ticks_left - 1)
}

fn Game.stand_up(edit self) {
  @phase = :standing
  @bike = Bike { distance: @bike.distance }
  @wobble = Wobble.new()
  @parent.stand_behind()
  (@nudge, @is_touched) = (none, false)
}

// The walk back to the gate ends any solo that was under way.
fn Game.end_practice(edit self) {
  @stand_up()
  @phase = :dusk
  @bike.distance = 0
  @solo.record(false)
}

fn Game.ride_alone(edit self) -> Event? {
  event = @ride()
  if @bike.has_fallen() or @bike.distance >= lap_length { @phase = :over }
  event
}

// Moves the bicycle on by a tick, and works out what the child makes of it.
fn Game.ride(edit self) -> Event? {
  was_touched = @is_touched
  was_wobbling = @wobble.is_under_way()
  is_jolted = @move_bike()
  (@nudge, @is_touched) = (none, @parent.is_holding)
  @parent.follow(@bike.speed)
  @child.ride(was_touched)
  @solo.record(not was_touched and not @bike.has_fallen())

  sample = Sample { lean: @bike.lean, speed: @bike.speed, is_touched: was_touched }
  if @wobble.watch(sample) is some(lesson) {
    @child.recover_alone(lesson)
    @recoveries += 1
    return :recovered(lesson)
  }

  if @bike.has_fallen() {
    @child.fall()
    @falls += 1
    return :fell
  }

  if was_wobbling and is_upright(@bike.lean) {
    :steadied
  } else if is_jolted {
    :jolted
  } else {
    none
  }
}

// Returns whether something on the path jolted the bicycle.
fn Game.move_bike(edit self) -> Bool {
  if @parent.is_holding {
    @bike.approach_speed(@parent.pace.speed, pushing_step)
    @bike.advance_held()
    return false
  }

  if @nudge is some(side) { @bike.push(side.sign * nudge_roll) }
  coast(edit @bike, @child, edit @rng)
}

// Moves a bicycle that only the child is steering, and returns whether it was jolted.
fn coast(edit bicycle: Bike, rider: Child, edit rng: Rng) -> Bool {
  stretch = Stretch.at(bicycle.distance)
  jolt = if is_upright(bicycle.lean) { stretch.jolt(edit rng) } else { none }

  // A jolt replaces the roll, so that two in a row can't add up to one that nobody could catch.
  if jolt is some(roll) { bicycle.roll = roll }
  bicycle.push(rider.sag())
  bicycle.approach_speed(rider.cruising_speed() + stretch.slope, pedaling_step)
  bicycle.advance(rider.strength(Situation.at(bicycle.lean, bicycle.speed)))
  jolt is not none
}
