// The thumbs-up, and the chance of one that a save gives.
part of game

// A save that can still get its thumbs-up. `age` counts the ticks that have passed since.
data Save { depth: Depth, age: Size = 0 }

const ticks_to_praise = 2 * ticks_per_second

pub fn Game.can_give_thumbs_up(self) -> Bool { @fresh_save is not none }

fn Game.give_thumbs_up(edit self) -> Event? {
  save = try @fresh_save.take()
  @child.take_pride(save.depth)
  :praised
}

fn Game.offer_thumbs_up(edit self, depth: Depth) {
  proved require is_upright(@bike.lean)

  // Confidence helps the child steer, so a thumbs-up in the last ride wouldn't be hands off.
  if @phase is :riding { @fresh_save = Save { depth } }
}

// Spends a tick that takes the bicycle to this lean.
fn Game.age_fresh_save(edit self, lean: Lean) {
  save = @fresh_save else return
  is_still_fresh = save.age + 1 < ticks_to_praise and is_upright(lean)
  @fresh_save = if is_still_fresh { Save { ..save, age: save.age + 1 } } else { none }
}
