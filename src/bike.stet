// The bicycle, which is an upside-down pendulum that rolls along the path.
//
// All of the game's rules use whole numbers, so a seed gives the same afternoon on every machine.
must only panic explicitly

pub const ticks_per_second = 10

// A lean is in hundredths of a degree, and is negative to the left.
pub const upright_lean = 400
pub const falling_lean = 3400
pub type Lean = Int where -falling_lean <= it <= falling_lean

// How much the lean changes in a tick.
pub const max_roll = 500
pub type Roll = Int where -max_roll <= it <= max_roll

// In centimeters a second, which is also millimeters a tick.
pub type Speed = Int where 0 <= it <= 500

// The most that a rider can change the roll by in a tick.
pub type Strength = Int where 0 <= it <= 200

pub table Side | sign: Int {
  left         | -1
  right        | 1
}

pub data Bike {
  lean: Lean = 0,
  roll: Roll = 0,
  speed: Speed = 0,
  // Millimeters from the park gate.
  distance: Size = 0,
}

// The claims about learning and falling all rest on these two, so theirs spell the limits out.
pub fn is_upright(lean: Lean) -> Bool {
  claim result == (-400 <= lean <= 400)

  lean.abs() <= upright_lean
}

pub fn Bike.has_fallen(self) -> Bool {
  claim result == not (-3400 < @lean < 3400)

  @lean.abs() == falling_lean
}

pub fn Bike.push(edit self, change: Roll) { @roll = (@roll + change).clamp(-max_roll, max_roll) }

pub fn Bike.approach_speed(edit self, target: Speed, step: Speed) {
  @speed = target.clamp(@speed - step, @speed + step)
}

// Moves on by a tick, while a rider with this much strength tries to bring the bicycle upright.
pub fn Bike.advance(edit self, strength: Strength) {
  // Gravity pulls harder at a deeper lean, and spinning wheels resist it.
  @push(@lean * (660 - @speed) / 26_000)

  wanted_roll = -@lean / 6
  @push((wanted_roll - @roll).clamp(-strength, strength))

  @lean = (@lean + @roll).clamp(-falling_lean, falling_lean)
  @travel()
}

// More strength is never a handicap. It leaves a tipping bicycle less far over, unless even the
// weaker rider can stop the roll, or both of them fall.
pub fn is_strength_a_help(start: Bike, weaker: Strength, stronger: Strength) -> Bool {
  require weaker < stronger and not is_upright(start.lean) and start.lean * start.roll >= 0
  claim result

  var weak = copy start, strong = copy start
  weak.advance(weaker)
  strong.advance(stronger)
  strong.lean.abs() < weak.lean.abs()
    or (strong == weak and weak.roll.sign() != start.lean.sign())
    or (strong.has_fallen() and weak.has_fallen())
}

// Moves on by a tick with a hand gripping the seat, which stops any fall at once.
pub fn Bike.advance_held(edit self) {
  @roll = (-@lean / 4).clamp(-max_roll, max_roll)
  @lean += @roll
  @travel()
}

fn Bike.travel(edit self) {
  @distance = Size.of(@distance + @speed) else panic("no afternoon's ride is this long")
}
