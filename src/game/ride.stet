// A tick of riding, in practice or in the last ride.
part of game

const ticks_to_get_up = 3 * ticks_per_second

// How much the speed can change in a tick.
const pushing_step = 20
const pedaling_step = 6

// Where a tick takes the bicycle. It's kept out of the game until `arrive`, since Game's claims
// have to hold between the steps of `ride`, and a new lean may need a new phase to go with it.
data Motion { bike: Bike, is_jolted: Bool = false, is_softened: Bool = false }

// Moves the bicycle on by a tick, and works out what the child makes of it.
fn Game.ride(edit self) -> Event? {
  proved require @phase is :riding | :last_ride

  // `tick` can't say these of the afternoon's last tick, after which dusk stands the bicycle up.
  claim (result is :recovered(_))
    == (is_upright(@bike.lean) and not old @is_touched and is_unaided(old @wobble))
  claim (result is :fell) == @bike.has_fallen()

  // Standing the bicycle up can't pass for a recovery, since only a hand brings it to a stop.
  claim if @phase is :standing { old @parent.is_holding }

  // A wobble that ends with no lesson was touched. A stop needs no remark.
  claim if is_upright(@bike.lean) and not is_upright(old @bike.lean) {
    result is :recovered(_) | :steadied or @phase is :standing
  } else {
    result is not :steadied
  }

  was_touched = @is_touched
  @calls.begin_tick(is_upright(@bike.lean))
  motion = if @parent.is_holding { @held_motion() } else { @free_motion() }
  @go_along_with(motion.bike)
  @age_fresh_save(motion.bike.lean)
  event = @arrive(motion, was_touched)
  @take_to_heart(event)
  event
}

fn Game.held_motion(self) -> Motion {
  var bicycle = @bike
  bicycle.approach_speed(@parent.pace.speed, pushing_step)
  bicycle.advance_held()
  Motion { bike: bicycle }
}

// Changes nothing in the game but the luck.
fn Game.free_motion(edit self) -> Motion {
  var bicycle = @bike
  jolt = coast(edit bicycle, @child, @calls, @nudge, edit @rng)
  Motion {
    bike: bicycle,
    is_jolted: jolt is not none,
    is_softened: @is_softened_after(jolt, bicycle.roll),
  }
}

// Moves a bicycle that nobody is holding, and returns the jolt that it got, if any.
fn coast(edit bicycle: Bike, rider: Child, called: Calls, nudge: Nudge?, edit rng: Rng) -> Roll? {
  stretch = Stretch.at(bicycle.distance)
  jolt = if is_upright(bicycle.lean) { stretch.jolt(edit rng) } else { none }

  // A jolt replaces the roll, so that two in a row can't add up to one that nobody could catch.
  if jolt is some(roll) { bicycle.roll = roll }
  if nudge is some(push) { bicycle.push(push.roll()) }
  bicycle.push(rider.sag())
  bicycle.approach_speed(called.aim(rider.cruising_speed() + stretch.slope), pedaling_step)
  bicycle.advance(rider.strength(Situation.at(bicycle.lean, bicycle.speed)))
  jolt
}

// The two people spend the tick, and any touch is used up.
fn Game.go_along_with(edit self, bicycle: Bike) {
  proved require @phase is :riding | :last_ride

  @child.ride(@is_touched)
  @solo.record(not @is_touched and not bicycle.has_fallen())
  @parent.follow(bicycle.speed)
  (@nudge, @is_touched) = (none, @parent.is_holding)
}

// Puts the bicycle where it has got to, which may end the ride, and returns what happened.
fn Game.arrive(edit self, motion: Motion, was_touched: Bool) -> Event? {
  proved require @phase is :riding | :last_ride
  proved require if motion.is_softened { motion.bike.roll != 0 and @phase is :riding }
  proved require if motion.bike.has_fallen() { not @is_touched }
  proved require if not is_upright(motion.bike.lean) { @fresh_save is none }

  (@bike, @is_softened) = (motion.bike, motion.is_softened)
  event = follow_wobble(edit @wobble, motion, was_touched)

  if @phase is :last_ride {
    if @bike.has_fallen() or @bike.distance >= lap_length { @phase = :over }
  } else if @bike.has_fallen() {
    @phase = :fallen(ticks_to_get_up)
    @calls = Calls.new()
    @parent.set_pace(:jog)
  } else if @bike.speed == 0 {
    @stand_up(:standing)
  }

  event
}

// Adds the tick to the wobble. How that ends is the tick's event, or else any jolt is.
fn follow_wobble(edit stumble: Wobble, motion: Motion, was_touched: Bool) -> Event? {
  (lean, speed) = (motion.bike.lean, motion.bike.speed)
  was_wobbling = stumble.is_under_way()
  sample = Sample { lean, speed, is_touched: was_touched or motion.is_softened }
  if stumble.watch(sample) is some(lesson) { return :recovered(lesson) }
  if motion.bike.has_fallen() { return :fell }
  if was_wobbling and is_upright(lean) { return :steadied }
  if motion.is_jolted { :jolted } else { none }
}

// The child learns from a save or is shaken by a fall, and each is counted.
fn Game.take_to_heart(edit self, event: Event?) {
  proved require if event is :recovered(_) { is_upright(@bike.lean) }

  if event is :recovered(lesson) {
    @child.recover_alone(lesson)
    @recoveries += 1
    @offer_thumbs_up(lesson.depth)
  } else if event is :fell {
    @child.fall()
    @falls += 1
  }
}
