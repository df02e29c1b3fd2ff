// The game together with what only the screen cares about, such as a pause and the latest words.
must only panic explicitly

import ./advice { Advice }
import ./bike { ticks_per_second }
import ./calls { heeded_ticks }
import ./game { Action, Event, Game, Refusal }
import ./news { News }
import ./speech

const speech_ticks = 2 * ticks_per_second
const ticks_between_chatter = 6 * ticks_per_second

pub type App {
  pub readonly game: Game,
  pub readonly has_color: Bool,
  pub is_paused: Bool = false,
  // How long ago the last ride ended.
  pub readonly ticks_since_end: Size = 0,
  seed: Int,
  news: News = News.new(),
  speech: Text? = none,
  speech_age: Size = ticks_between_chatter,
}

pub fn App.new(seed: Int, has_color: Bool = true) -> App {
  App { game: Game.new(seed), has_color, seed }
}

// Starts the next afternoon, if this one is over.
pub fn App.play_again(edit self) {
  claim if old @game.phase is :over and not old @is_paused {
    identical(@game, Game.new(old @seed +% 1))
  } else {
    identical(self, old self)
  }

  if @is_paused { return }
  if @game.phase is :over { self = App.new(@seed +% 1, @has_color) }
}

pub fn App.act(edit self, action: Action) {
  claim if old @is_paused { identical(self, old self) }
  claim Game.act.calls.size == if old @is_paused { 0 } else { 1 }
  claim before Game.act(_, passed_on) { passed_on == action }

  if @is_paused { return }
  event = @game.act(action) else return
  @news.hear(event)
  @cry_at(event)
}

pub fn App.tick(edit self) {
  claim if old @is_paused { identical(self, old self) }
  claim Game.tick.calls.size == if old @is_paused or old @game.phase is :over { 0 } else { 1 }
  claim Game.act never called

  // **Advice stays** for its two seconds, unless something that the player can see has changed.
  spec story = (old @news).latest
  spec is_fresh = story?.age is some(age) and age + 1 < 20 and not old @is_paused
  spec was_wobbling = (old @game).wobble.is_under_way()
  claim if is_fresh
      and story?.topic is some(:save(_) | :touched_wobble)
      and @game.phase is not :over {
    was_wobbling or @game.wobble.is_under_way() or @advice() == (old self).advice()
  }

  claim if is_fresh and story?.topic is some(:failed_grab) and @game.phase is :riding {
    @game.parent.can_reach()
      or (was_wobbling and not @game.wobble.is_under_way())
      or @advice().text.starts_with("You can't reach!")
  }

  if @is_paused { return }
  var event: Event? = none
  if @game.phase is :over { @ticks_since_end += 1 } else { event = @game.tick() }

  @news.tick(event, @game)
  @speech_age += 1
  if event is some(happened) { @cry_at(happened) }

  // The child's last words stay on the screen.
  is_parting = @ticks_since_end >= speech_ticks
  if (is_parting or @speech_age >= ticks_between_chatter) and speech.chatter(@game) is some(line) {
    @say(line)
  }
}

fn App.cry_at(edit self, event: Event) {
  if speech.cry_at(event, @game) is some(line) { @say(line) }
}

fn App.say(edit self, line: Str) { (@speech, @speech_age) = (line, 0) }

pub fn App.advice(self) -> Advice {
  // **Every wobble gets a warning.** The advice is never calm during one, and it tells a parent who
  // has the reach and the breath to grab.
  spec you = @game.parent
  claim if @game.wobble.is_under_way() { not result.text.starts_with("Robin is riding") }
  claim if @game.wobble.is_under_way() and @game.phase is :riding and you.can_reach() {
    you.is_holding or you.is_winded or result.text.ends_with("Space grabs the seat.")
  }

  // Nor does a refused call take the warning's place.
  claim if @game.wobble.is_under_way() {
    every reason: Refusal { result.text != advice.explain(reason) }
  }

  advice.choose(@news, @game)
}

// What the child is saying now.
pub fn App.speaking(self) -> Text? {
  // The answer isn't kept with the other speech, so that it ends with its call, as it must at dusk.
  if @game.calls.heeded is some(heeded) and heeded_ticks - heeded.ticks_left <= speech_ticks {
    return speech.answer_to(heeded.call)
  }

  if @speech_age < speech_ticks { @speech } else { none }
}
