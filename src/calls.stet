// What the parent has called out, and when the child heeds it.
must only panic explicitly

import ./bike { Speed, ticks_per_second }

// `change` is what heeding the call adds to the speed that the child aims for.
pub table Call | words: Str | change: Int {
  slower       | "Slower!"  | -90
  faster       | "Faster!"  | 90
}

const waiting_ticks = ticks_per_second
pub const heeded_ticks = 10 * ticks_per_second

// No call takes the child's aim outside these.
const slowest_aim = 100
const fastest_aim = 450

// Once the ticks run out, it stays at zero until a tick begins upright.
pub data Countdown { call: Call, ticks_left: Size }

// There can be one of each, when the opposite call is waiting to replace the one being heeded.
pub type Calls { pub readonly waiting: Countdown? = none, pub readonly heeded: Countdown? = none }

pub fn Calls.new() -> Calls { Calls {} }

pub fn Calls.would_ignore(self, call: Call) -> Bool {
  @waiting is not none or @heeded?.call == call
}

pub fn Calls.hear(edit self, call: Call) {
  proved require not @would_ignore(call)

  @waiting = Countdown { call, ticks_left: waiting_ticks }
}

// Comes before the bicycle moves. The child never changes their aim in the middle of a wobble.
pub fn Calls.begin_tick(edit self, is_upright: Bool) {
  if is_upright {
    if @heeded?.ticks_left == 0 { @heeded = none }
    if @waiting is some(Countdown { call, ticks_left: 0 }) {
      (@waiting, @heeded) = (none, Countdown { call, ticks_left: heeded_ticks })
    }
  }

  count_down(edit @waiting)
  count_down(edit @heeded)
}

fn count_down(edit countdown: Countdown?) {
  if edit countdown is some(running) { running.ticks_left = max(running.ticks_left - 1, 0) }
}

// The speed that the child aims for, given the one that they would aim for with no call.
pub fn Calls.aim(self, usual: Speed) -> Speed {
  claim result == match @heeded?.call {
    some(:slower) => (usual - 90).clamp(100, 450)
    some(:faster) => (usual + 90).clamp(100, 450)
    none => usual
  }

  heeded = @heeded else return usual
  (usual + heeded.call.change).clamp(slowest_aim, fastest_aim)
}

// What a tick does to the calls. A waiting one is heeded once its ticks have run out and a tick
// begins upright. It then replaces any other, has the first of its 100 ticks, and ends the same
// way.
pub spec fn follows(now: Calls, earlier: Calls, began_upright: Bool) -> Bool {
  if began_upright and earlier.waiting is some(Countdown { call, ticks_left: 0 }) {
    now.waiting is none and now.heeded == some(Countdown { call, ticks_left: 99 })
  } else if began_upright and earlier.heeded?.ticks_left == 0 {
    is_a_tick_later(now.waiting, earlier.waiting) and now.heeded is none
  } else {
    is_a_tick_later(now.waiting, earlier.waiting) and is_a_tick_later(now.heeded, earlier.heeded)
  }
}

spec fn is_a_tick_later(now: Countdown?, earlier: Countdown?) -> Bool {
  was = earlier else return now is none
  now is some(is_now)
    and is_now.call == was.call
    and is_now.ticks_left == max(was.ticks_left - 1, 0)
}
