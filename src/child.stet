// The child: how well they steer, and how recoveries, falls and a steadying hand change that.
import ./bike { Speed, Strength, ticks_per_second }
import ./skills { Depth, Situation, Skills, is_similar, mastered }

pub const full = 1000
pub type Level = Int where 0 <= it <= full

// Comfort can bring confidence back to here, but only recoveries take it higher.
const starting_confidence = 500
const cost_of_fall = 200

// The child starts to rely on a hand once it has been there for this many ticks.
pub const grace_ticks = 3 * ticks_per_second
const max_held_ticks = 2 * grace_ticks

pub type Child {
  pub readonly skills: Skills = Skills.new(),
  pub readonly confidence: Level = starting_confidence,
  // How much the child leans on the hand.
  pub readonly reliance: Level = 0,
  // This runs down as slowly as it ran up, so letting go for an instant doesn't restart the grace.
  pub readonly held_ticks: Size = 0,
}

pub fn Child.new() -> Child { Child {} }

// How hard the child steers at each depth of lean, with no skill and with all of it.
table steering(depth: Depth) -> (Int, Int) {
  :slight => (20, 32)
  :hard   => (26, 50)
  :deep   => (30, 70)
}

// A frightened child is stiff, and one who relies on the hand waits for it.
pub fn Child.strength(self, situation: Situation) -> Strength {
  (novice, expert) = steering(situation.depth)
  learned = novice * mastered + (expert - novice) * @skills.at(situation)
  nerve_percent = 88 + 20 * @confidence / full
  effort_percent = 100 - 40 * @reliance / full
  learned * nerve_percent * effort_percent / (mastered * 100 * 100)
}

// The roll that the child adds in each tick by leaning right, to where the hand should be.
pub fn Child.sag(self) -> Int { 8 * @reliance / full }

// How fast the child pedals on level ground.
pub fn Child.cruising_speed(self) -> Speed { 215 + 60 * @confidence / full }

pub fn Child.is_settling_on_hand(self) -> Bool { @held_ticks >= grace_ticks }

// Spends a tick of riding with a hand on the seat, or without one.
pub fn Child.ride(edit self, is_touched: Bool) {
  claim @skills == old @skills

  // **Constant holding** teaches the child to lean on the hand.
  claim if is_touched and old @held_ticks >= grace_ticks {
    @reliance > old @reliance or @reliance == full
  } else {
    @reliance == old @reliance
  }

  claim if is_touched { @held_ticks > old @held_ticks or @held_ticks >= grace_ticks }

  if not is_touched {
    @held_ticks = max(@held_ticks - 1, 0)
    return
  }

  if @is_settling_on_hand() { @reliance = min(@reliance + 3, full) }
  @held_ticks = min(@held_ticks + 1, max_held_ticks)
  @reassure(1)
}

// Spends a tick with both feet on the ground.
pub fn Child.rest(edit self) {
  @held_ticks = max(@held_ticks - 1, 0)
  @reassure(2)
}

fn Child.reassure(edit self, gain: Level) {
  if @confidence < starting_confidence {
    @confidence = min(@confidence + gain, starting_confidence)
  }
}

pub fn Child.recover_alone(edit self, lesson: Situation) {
  claim every other: Situation {
    if is_similar(lesson, other) {
      @skills.at(other) > (old @skills).at(other) or @skills.at(other) == mastered
    } else {
      @skills.at(other) == (old @skills).at(other)
    }
  }

  @skills.learn(lesson)
  @confidence = min(@confidence + 15 * (Int(lesson.depth) + 1), full)
  @reliance = max(@reliance - 15, 0)
}

pub fn Child.fall(edit self) {
  claim @skills == old @skills
  claim @confidence < old @confidence or @confidence == 0

  @confidence = max(@confidence - cost_of_fall, 0)
}
