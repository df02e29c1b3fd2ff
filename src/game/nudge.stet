// A nudge on the seat: how hard it pushes, and when it counts as help.
part of game

pub type NudgeStrength = Int where 1 <= it <= 9
pub data Nudge { side: Side, strength: NudgeStrength }

const gentlest_nudge = 160

// Each step of strength adds an eighth of the gentlest nudge.
fn Nudge.roll(self) -> Roll {
  @side.sign * (gentlest_nudge + (@strength - 1) * gentlest_nudge / 8)
}

// Whether a nudge is still softening the roll, once a tick with no hold has changed it to this.
fn Game.is_softened_after(self, jolt: Roll?, roll: Roll) -> Bool {
  tipping = (jolt else @bike.roll).sign()
  is_new_help = @nudge?.side.sign == -tipping
  is_earlier_help = @is_softened and jolt is none
  (is_new_help or is_earlier_help) and roll.sign() == tipping
}
