// The path, which loops around the park, and the things along it that upset a bicycle.
must only panic explicitly

import random { Rng }
import ./bike { Roll, Side }

// In millimeters.
pub const stretch_length = 24_000
pub const lap_length = stretch_length * Stretch.all.size

// The stretches come in this order. `slope` is what one adds to the child's own speed, and
// `hardest_jolt` is the most roll that a jolt there gives.
pub table Stretch | title: Str    | hint: Str     | slope: Int | bend: Side? | hardest_jolt: Int {
  lawn            | "Long Lawn"   | "level"       | 0          | none        | 250
  pond            | "Duck Pond"   | "bends left"  | 0          | :left       | 300
  climb           | "Kite Hill"   | "uphill"      | -100       | none        | 250
  descent         | "The Dip"     | "downhill"    | 130        | none        | 330
  oaks            | "Old Oaks"    | "bumpy"       | 0          | none        | 340
  roses           | "Rose Garden" | "bends right" | 0          | :right      | 300
}

pub fn Stretch.at(distance: Size) -> Stretch {
  Stretch.all[distance / stretch_length % Stretch.all.size]
}

pub fn distance_to_next_stretch(distance: Size) -> Size {
  stretch_length - distance % stretch_length
}

const gentlest_jolt = 100
const mean_ticks_between_jolts = 12

// Returns the jolt that an upright bicycle gets on this tick, if it gets one.
pub fn Stretch.jolt(self, edit rng: Rng) -> Roll? {
  if rng.below(mean_ticks_between_jolts) != 0 { return none }

  // A rider leans into a bend, so most of its wobbles go that way.
  right_percent = match @bend {
    some(side) => 50 + 35 * side.sign
    none => 50
  }

  side: Side = if rng.below(100) < right_percent { :right } else { :left }
  side.sign * rng.between(gentlest_jolt, @hardest_jolt)
}
