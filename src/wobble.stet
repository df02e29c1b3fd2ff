// Follows a wobble from when the bicycle leaves upright until it's back, and decides whether the
// child made that recovery alone.
must only panic explicitly

import ./bike { Lean, Speed, is_upright }
import ./skills { Situation }

// The bicycle at the end of a tick, and whether that tick counts as touched. It does if a hand was
// on the seat at any time in it, or if an earlier nudge is still softening the roll.
pub data Sample { lean: Lean, speed: Speed, is_touched: Bool }

// Every tick since the bicycle was last upright. There are none while it is.
pub type Wobble { pub readonly samples: List<Sample> = [] }
  claim every sample in @samples { not is_upright(sample.lean) }

pub fn Wobble.new() -> Wobble { Wobble {} }

pub fn Wobble.is_under_way(self) -> Bool { not @samples.is_empty() }

pub fn Wobble.was_helped(self) -> Bool { @samples.any(sample => sample.is_touched) }

// Records a tick. If that completes an unaided recovery, it returns the situation recovered from.
pub fn Wobble.watch(edit self, now: Sample) -> Situation? {
  claim @samples == if is_upright(now.lean) { [] } else { old @samples + [now] }

  // **Only without help.** A wobble is a lesson exactly if it ends upright, and was never touched.
  claim (result is not none)
    == (is_upright(now.lean)
      and (old @samples).size > 0
      and not now.is_touched
      and every sample in old @samples { not sample.is_touched })

  // The lesson is the wobble's worst moment.
  claim if result is some(lesson) {
    any worst in old @samples {
      lesson == Situation.at(worst.lean, worst.speed)
        and every sample in old @samples { sample.lean.abs() <= worst.lean.abs() }
    }
  }

  if not is_upright(now.lean) {
    @samples.push(now)
    return none
  }

  finished = replace(edit self, Wobble {})
  if now.is_touched or finished.was_helped() { return none }
  worst = try finished.samples.max_by(sample => sample.lean.abs())
  Situation.at(worst.lean, worst.speed)
}
