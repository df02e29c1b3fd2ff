// Times the child's solo rides, in ticks.

pub type Solo {
  pub readonly current: Size = 0,
  pub readonly longest: Size = 0,
  // For each tick so far, whether the child rode it without a touch.
  pub readonly history: ProofOnly<List<Bool>> = proof_only([]),
}
  // **The longest solo** is the longest run of consecutive ticks without a touch.
  claim @current == last_run(@history) and @longest == longest_run(@history)

// The number of ticks since the last one that wasn't ridden alone.
spec fn last_run(history: [Bool]) -> Int {
  claim 0 <= result <= history.size
  claim every tick in history.size - result..history.size { history[tick] }
  claim result == history.size or not history[history.size - result - 1]

  was_alone = history.last() else return 0
  if was_alone { last_run(history[..history.size - 1]) + 1 } else { 0 }
}

// The longest of the runs that end at any tick.
spec fn longest_run(history: [Bool]) -> Int {
  if history.is_empty() { return 0 }
  max(longest_run(history[..history.size - 1]), last_run(history))
}

pub fn Solo.new() -> Solo { Solo {} }

pub fn Solo.record(edit self, is_alone: Bool) {
  claim @history == old @history + [is_alone]

  @current = if is_alone { @current + 1 } else { 0 }
  @longest = max(@longest, @current)
  @history = proof_only(@history + [is_alone])
}
