// The parent, who runs behind the bicycle with one arm and limited breath.
must only panic explicitly

import ./bike { Speed }

// Distances are in millimeters, from the parent to the seat.
const arms_reach = 1000
pub const closest_gap = 400
const earshot = 5000

pub const full_breath = 1000
pub type Breath = Int where 0 <= it <= full_breath

// A parent who runs out of breath can only walk until this much is back.
const second_wind = 300

// The extra breath that each tick takes when bent over the seat.
const cost_of_stooping = 2

const cost_of_call = 40

pub table Pace | speed: Speed | breath_per_tick: Int {
  stand        | 0            | 12
  walk         | 150          | 5
  jog          | 260          | -1
  run          | 370          | -7
  sprint       | 480          | -13
}

// **No mix of paces is cheaper** than a steady one that covers no more ground in the same time.
pub proof fn steady_is_cheapest(mix: [Pace], steady: Pace) {
  require mix.sum(pace => pace.speed) >= mix.size * steady.speed

  claim mix.sum(pace => pace.breath_per_tick) <= mix.size * steady.breath_per_tick

  ground_has_a_price(mix)
}

// From a walk upward, each 110 of speed costs 6 more breath, and standing is no better a bargain.
proof fn ground_has_a_price(mix: [Pace]) {
  claim 110 * mix.sum(pace => pace.breath_per_tick) + 6 * mix.sum(pace => pace.speed)
    <= mix.size * (110 * Pace.walk.breath_per_tick + 6 * Pace.walk.speed)
}

pub type Parent {
  pub readonly gap: Size = closest_gap,
  pub readonly pace: Pace = :stand,
  pub readonly breath: Breath = full_breath,
  pub readonly is_winded: Bool = false,
  pub readonly is_holding: Bool = false,
}
  // **Arm's reach.** The parent is never holding a seat that's further away than that.
  claim if @is_holding { @gap <= arms_reach }
  // **Limited breath.** Nobody runs without any.
  claim if @breath == 0 { @is_winded }
  claim if @is_winded { @pace is :stand | :walk and @breath < second_wind }

pub fn Parent.new() -> Parent { Parent {} }

pub fn Parent.can_reach(self) -> Bool {
  claim result == (@gap <= 1000)

  @gap <= arms_reach
}

pub fn Parent.grab(edit self) {
  claim self == Parent { ..old self, is_holding: old @gap <= arms_reach }

  @is_holding = @can_reach()
}

pub fn Parent.let_go(edit self) { @is_holding = false }

pub fn Parent.can_be_heard(self) -> Bool { @gap <= earshot }

// A call never takes the last of the breath.
pub fn Parent.has_breath_to_call(self) -> Bool { not @is_winded and @breath > cost_of_call }

pub fn Parent.call_out(edit self) {
  proved require @has_breath_to_call()

  @breath -= cost_of_call
}

pub fn Parent.set_pace(edit self, wanted: Pace) {
  @pace = if @is_winded and wanted is not :stand { :walk } else { wanted }
}

pub fn Parent.speed_up(edit self) {
  if Pace.all.get(Int(@pace) + 1) is some(faster) { @set_pace(faster) }
}

pub fn Parent.slow_down(edit self) {
  if Pace.all.get(Int(@pace) - 1) is some(slower) { @set_pace(slower) }
}

// Lets go and stands still.
pub fn Parent.stop(edit self) { (@is_holding, @pace) = (false, :stand) }

// Stands right behind a bicycle that isn't moving.
pub fn Parent.stand_behind(edit self) {
  @stop()
  @gap = closest_gap
}

// Spends a tick behind a bicycle that's going at this speed.
pub fn Parent.follow(edit self, bike_speed: Speed) {
  // An arm that has hold of the seat draws the parent in.
  change = if @is_holding { -100 } else { bike_speed - @pace.speed }
  @gap = Size.of(max(@gap + change, closest_gap)) else panic("nobody is left this far behind")

  stooping = if @is_holding { cost_of_stooping } else { 0 }
  @breath = (@breath + @pace.breath_per_tick - stooping).clamp(0, full_breath)
  @is_winded = @breath == 0 or (@is_winded and @breath < second_wind)
  if @is_winded and @pace is not :stand { @pace = :walk }
}
