// Decides when the advice is about something that has just happened.
//
// News ends after two seconds, or at newer news or a fall. Until then it shows whenever it's up to
// date, so it can come back. But a refusal, or any news since which there's been a jolt, ends for
// good on the first tick that leaves it out of date.
must only panic explicitly

import ./bike { ticks_per_second }
import ./game { Event, Game, Refusal }
import ./skills { Situation }

const news_ticks = 2 * ticks_per_second

pub type Topic = save(Situation) | touched_wobble | failed_grab | refusal(Refusal)

fn Topic.is_up_to_date(self, state: Game) -> Bool {
  is_wobbling = state.wobble.is_under_way()
  match self {
    // A wobble's warning and the verdict matter more.
    :save(_) | :touched_wobble => not is_wobbling and state.phase is not :over
    :failed_grab => state.phase is :riding and not state.parent.can_reach()
    :refusal(reason) => state.phase is :riding and not is_wobbling and reason.applies_in(state)
  }
}

pub data Story { topic: Topic, age: Size = 0, can_come_back: Bool = true }

pub type News { pub readonly latest: Story? = none }

pub fn News.new() -> News { News {} }

// Takes in what a key or a tick has led to.
pub fn News.hear(edit self, event: Event) {
  match event {
    :recovered(lesson) => @latest = Story { topic: :save(lesson) }
    :steadied => @latest = Story { topic: :touched_wobble }
    :out_of_reach => @latest = Story { topic: :failed_grab }

    // If it could come back, the breath that a successful call takes might bring it.
    :refused(reason) => @latest = Story { topic: :refusal(reason), can_come_back: false }
    :fell => @latest = none

    // Earlier news mustn't outlive the wobble that a jolt may start.
    :jolted => if edit @latest is some(story) { story.can_come_back = false }
    :praised => {}
  }
}

// Follows a tick of the game, which led to this event and this state.
pub fn News.tick(edit self, event: Event?, state: Game) {
  if edit @latest is some(story) { story.age += 1 }
  if event is some(happened) { @hear(happened) }
  if @latest is some(story) and story.has_ended(state) { @latest = none }
}

fn Story.has_ended(self, state: Game) -> Bool {
  @age >= news_ticks or not (@can_come_back or @topic.is_up_to_date(state))
}

// What the advice should be about now, if anything.
pub fn News.showing(self, state: Game) -> Topic? {
  story = try @latest
  if story.topic.is_up_to_date(state) { story.topic } else { none }
}
