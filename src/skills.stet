// What the child has learned, which is kept apart for each kind of lean at each kind of speed.
must only panic explicitly

import ./bike { Lean, Side, Speed, upright_lean }

pub type Depth = slight | hard | deep
pub type Tempo = slow | steady | fast
pub data Situation { side: Side, depth: Depth, tempo: Tempo }

// The leans between upright and fallen are split evenly among the depths.
const depth_width = 1000

pub fn Tempo.at(speed: Speed) -> Tempo {
  if speed < 200 { :slow } else if speed < 310 { :steady } else { :fast }
}

// An upright bicycle counts as a slight lean.
pub fn Situation.at(lean: Lean, speed: Speed) -> Situation {
  // The claims about lessons and steering all rest on this, so it spells the limits out.
  claim (result.side is :left) == (lean < 0)
  claim (result.depth is :slight) == (-1400 <= lean <= 1400)
  claim (result.depth is :deep) == (lean < -2400 or lean > 2400)
  claim (result.tempo is :slow) == (speed < 200) and (result.tempo is :fast) == (speed >= 310)

  past_upright = lean.abs() - upright_lean
  depth: Depth = if past_upright <= depth_width {
    :slight
  } else if past_upright <= 2 * depth_width {
    :hard
  } else {
    :deep
  }

  Situation { side: if lean < 0 { :left } else { :right }, depth, tempo: Tempo.at(speed) }
}

pub const mastered = 100
pub type Skill = Int where 0 <= it <= mastered

const direct_gain = 34
const nearby_gain = 5

// The levels are by side, then depth, then tempo.
pub type Skills { levels: [[[Skill; 3]; 3]; 2] = [[[0; 3]; 3]; 2] }

pub fn Skills.new() -> Skills {
  claim every situation: Situation { result.at(situation) == 0 }

  Skills {}
}

pub fn Skills.at(self, situation: Situation) -> Skill {
  @levels[Int(situation.side)][Int(situation.depth)][Int(situation.tempo)]
}

// On the same side, and differing in at most one thing, but never from one extreme to the other.
pub spec fn is_similar(a: Situation, b: Situation) -> Bool {
  a.side == b.side
    and (a.depth == b.depth or a.tempo == b.tempo)
    and (a.depth == b.depth or a.depth is :hard or b.depth is :hard)
    and (a.tempo == b.tempo or a.tempo is :steady or b.tempo is :steady)
}

pub fn Skills.learn(edit self, lesson: Situation) {
  // **Only similar situations.** Those all improve until they're mastered, and no other changes.
  claim every other: Situation {
    if is_similar(lesson, other) {
      @at(other) > (old self).at(other) or @at(other) == mastered
    } else {
      @at(other) == (old self).at(other)
    }
  }

  // Three lessons master a situation, and its neighbors learn less than it would.
  claim 3 * (@at(lesson) - (old self).at(lesson)) >= mastered or @at(lesson) == mastered
  claim every other: Situation {
    other == lesson or 3 * (@at(other) - (old self).at(other)) < mastered
  }

  side = Int(lesson.side)
  depth = Int(lesson.depth)
  tempo = Int(lesson.tempo)
  edit levels = @levels[side]
  improve(edit levels[depth][tempo], direct_gain)
  if depth > 0 { improve(edit levels[depth - 1][tempo], nearby_gain) }
  if depth < 2 { improve(edit levels[depth + 1][tempo], nearby_gain) }
  if tempo > 0 { improve(edit levels[depth][tempo - 1], nearby_gain) }
  if tempo < 2 { improve(edit levels[depth][tempo + 1], nearby_gain) }
}

fn improve(edit skill: Skill, gain: Skill) { skill = min(skill + gain, mastered) }
