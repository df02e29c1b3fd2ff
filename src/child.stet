// The child: how well they steer, and how recoveries, falls and a steadying hand change that.
must only panic explicitly

import ./bike { Speed, Strength, ticks_per_second }
import ./skills { Depth, Situation, Skills, is_similar, mastered }

pub const full = 1000
pub type Level = Int where 0 <= it <= full

// Comfort can bring confidence back to here, but only recoveries and praise take it higher.
const starting_confidence = 500
pub const cost_of_fall = 200
const confidence_to_go_faster = 300

// Under this much confidence, or over this much reliance, it shows in what the child says and in
// the verdict.
pub const timid = 300
pub const clingy = 300

// The child starts to rely on a hand once it has been there for this many ticks.
const grace_ticks = 3 * ticks_per_second
const max_held_ticks = 2 * grace_ticks

pub type Child {
  pub readonly skills: Skills = Skills.new(),
  pub readonly confidence: Level = starting_confidence,
  // How much the child leans on the hand.
  pub readonly reliance: Level = 0,
  // This runs down as slowly as it ran up, so letting go for an instant doesn't restart the grace.
  pub readonly held_ticks: Size = 0,
}
  claim @held_ticks <= max_held_ticks

pub fn Child.new() -> Child { Child {} }

// How hard the child steers at each depth of lean, with no skill and with all of it.
table steering(depth: Depth) -> (Int, Int) {
  :slight => (20, 32)
  :hard   => (26, 50)
  :deep   => (30, 70)
}

// A frightened child is stiff, and one who relies on the hand waits for it.
pub fn Child.strength(self, situation: Situation) -> Strength {
  @learned(situation) * @nerve_percent() * @effort_percent() / (mastered * 100 * 100)
}

fn Child.learned(self, situation: Situation) -> Int {
  (novice, expert) = steering(situation.depth)
  novice * mastered + (expert - novice) * @skills.at(situation)
}

fn Child.nerve_percent(self) -> Int { 88 + 20 * @confidence / full }

fn Child.effort_percent(self) -> Int { 100 - 40 * @reliance / full }

// **Steered by what was learned.** Of two children, one who has as much skill in this situation, as
// much confidence and no more reliance steers at least as hard, whatever else either has learned.
pub proof fn only_this_skill_counts(better: Child, worse: Child, situation: Situation) {
  require better.skills.at(situation) >= worse.skills.at(situation)
  require better.confidence >= worse.confidence and better.reliance <= worse.reliance

  claim better.strength(situation) >= worse.strength(situation)

  // Each of the three makes a real difference.
  claim if better.skills.at(situation) - worse.skills.at(situation) >= mastered / 3
      or better.confidence - worse.confidence >= full / 2
      or worse.reliance - better.reliance >= full / 2 {
    better.strength(situation) > worse.strength(situation)
  }

  product_grows(
    worse.learned(situation),
    worse.nerve_percent(),
    worse.effort_percent(),
    better.learned(situation),
    better.nerve_percent(),
    better.effort_percent(),
  )
}

// When three factors grow, their product gains at least what each would add by itself.
proof fn product_grows(a: Int, b: Int, c: Int, new_a: Int, new_b: Int, new_c: Int) {
  require 2000 <= a <= new_a and 88 <= b <= new_b and 60 <= c <= new_c

  claim new_a * new_b * new_c - a * b * c
    >= (new_a - a) * 88 * 60 + 2000 * (new_b - b) * 60 + 2000 * 88 * (new_c - c)
}

// The roll that the child adds in each tick by leaning right, to where the hand should be.
pub fn Child.sag(self) -> Int {
  claim result >= 0
  claim if @reliance == 0 { result == 0 }
  claim if @reliance >= full / 8 { result > 0 }

  8 * @reliance / full
}

// How fast the child pedals on level ground.
pub fn Child.cruising_speed(self) -> Speed { 215 + 60 * @confidence / full }

pub fn Child.dares_go_faster(self) -> Bool { @confidence >= confidence_to_go_faster }

pub fn Child.is_settling_on_hand(self) -> Bool { @held_ticks >= grace_ticks }

// Spends a tick of riding with a hand on the seat, or without one.
pub fn Child.ride(edit self, is_touched: Bool) {
  claim @skills == old @skills

  // **Constant holding** teaches the child to lean on the hand.
  claim if is_touched and old @held_ticks >= grace_ticks {
    @reliance > old @reliance or @reliance == full
  } else {
    @reliance == old @reliance
  }

  claim if is_touched { @held_ticks > old @held_ticks or @held_ticks >= grace_ticks }

  if not is_touched {
    @held_ticks = max(@held_ticks - 1, 0)
    return
  }

  if @is_settling_on_hand() { @reliance = min(@reliance + 3, full) }
  @held_ticks = min(@held_ticks + 1, max_held_ticks)
  @reassure(1)
}

// Spends a tick with both feet on the ground.
pub fn Child.rest(edit self) {
  @held_ticks = max(@held_ticks - 1, 0)
  @reassure(2)
}

fn Child.reassure(edit self, gain: Level) {
  if @confidence < starting_confidence {
    @confidence = min(@confidence + gain, starting_confidence)
  }
}

pub fn Child.recover_alone(edit self, lesson: Situation) {
  claim every other: Situation {
    if is_similar(lesson, other) {
      @skills.at(other) > (old @skills).at(other) or @skills.at(other) == mastered
    } else {
      @skills.at(other) == (old @skills).at(other)
    }
  }

  @skills.learn(lesson)
  @take_pride(lesson.depth)
  @reliance = max(@reliance - 15, 0)
}

// Adds the confidence that a save is worth, which a thumbs-up does a second time.
pub fn Child.take_pride(edit self, depth: Depth) {
  @confidence = min(@confidence + 15 * (Int(depth) + 1), full)
}

pub fn Child.fall(edit self) {
  claim @skills == old @skills
  claim @confidence < old @confidence or @confidence == 0

  @confidence = max(@confidence - cost_of_fall, 0)
}
