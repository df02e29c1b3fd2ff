// A Session runs the view with no terminal.

import random
import extra/tui { Frame }
import ./parent
import ./replay { nudge_right }

type Player { state: App, session: ui.Session }

const smallest = (min_columns, min_rows)

fn Player.new(size: (Int, Int) = (80, 24), take state: App = App.new(1)) -> Player {
  Player { state, session: ui.Session.new(size) }
}

fn Player.frame(edit self) -> Frame {
  @session.render((edit provider) => with ui.View = edit provider { show(edit @state) })
}

fn Player.look(edit self) -> Text { @frame().text() }

// Types the keys, lets some ticks pass, and returns the screen.
fn Player.play(edit self, keys: Str, ticks: Int = 0) -> Text {
  @session.send_keys(keys)
  for _ in 0..ticks {
    _ = @look()
    @session.advance(tick)
  }

  @look()
}

const up = "\x1b[A"
const down = "\x1b[B"
const right = "\x1b[C"
const left = "\x1b[D"

// Every key that a player could type, apart from the ones that quit.
fn typable_keys() -> List<Text> {
  var keys: List<Text> = [left, right, up, down, "\r"]
  for code in u8(' ')..=u8('~') { keys.push("{Char(code)}") }
  keys.filter(key => key.lower_ascii() != "q")
}

// The keys

test "Space takes the seat however often it repeats, and X lets go" {
  var player = Player.new()
  expect player.play("    ", 10).contains("You have the seat")
  expect player.play(each("x", "X")).contains("Robin is riding")
}

test "the arrows change the pace and nudge the seat" {
  var player = Player.new()
  _ = player.play(" x{up}{up}{down}{left}")
  expect player.state.game.parent.pace is :run and player.state.game.nudge?.side == :left
  _ = player.play(right)
  expect player.state.game.nudge?.side == :right
}

test "the keys 1 to 9 set the nudge's strength, but 0 doesn't, and nor does any in a pause" {
  var player = Player.new()
  strength = each(1..=9)
  _ = player.play("5{strength}0p7")
  expect player.state.game.nudge_strength == strength
}

test "S and F call out, in either case" {
  (key, words) = each(("s", "Slower!"), ("S", "Slower!"), ("f", "Faster!"), ("F", "Faster!"))
  var player = Player.new()
  _ = player.play(" {key}")
  expect player.state.game.calls.waiting?.call.words == words
}

test "T gives a thumbs-up, in either case" {
  var player = Player.new(smallest, replay.keys(2, nudge_right, until: 51))
  _ = player.play(each("t", "T"))
  expect player.state.game.child.confidence == 530
}

test "P, L, R and Q work as capital letters" {
  var player = Player.new()
  _ = player.play("P")
  expect player.state.is_paused
  expect player.play("PL").contains("One last ride")
  _ = player.play("\r", 100)
  expect player.play("R").contains("2:00 pm")
  _ = player.play("Q")
  expect player.session.has_quit()
}

test "the last ride waits for Enter, whatever else is still being pressed" {
  var player = Player.new()
  expect player.play("lll x{left}{up}", 5).contains("One last ride")
  expect player.play("\r", 5).contains("Hands in your pockets")
}

test "the ending gives a verdict and the totals, and only then does R start again" {
  var player = Player.new(smallest)
  expect player.play("l\rr").contains("Hands in your pockets")
  screen = player.play("", 200)
  expect screen.contains("Not today. Robin needed more wobbles to save alone.")
  expect screen.contains("Falls        1") and screen.contains("Same time tomorrow?")
  expect player.play("r").contains("2:00 pm") and player.state.game.falls == 0
}

// Time, pauses and a window that's too small

test "a tick is a tenth of a second, whatever is pressed meanwhile" {
  var player = Player.new()
  _ = player.look()
  for hundredths in 1..=30 {
    player.session.advance(10ms)
    _ = player.play(" x")
    expect player.state.game.ticks == hundredths / 10
  }
}

test "P pauses and resumes" {
  var player = Player.new()
  _ = player.play("p", 5)
  expect player.state.game.ticks == 0
  _ = player.play("p", 5)
  expect player.state.game.ticks == 5
}

test "a pause shows all of the instructions, even in the smallest window, and Enter ends it" {
  var player = Player.new(smallest, App.new(1, has_color: each(true, false)))
  screen = player.play("p")
  for line in [
    "╭ You Can Let Go Now",
    "You have one afternoon to teach Robin to ride. At six o'clock",
    "comes the last ride: once around the park, with no hands.",
    "Robin learns only from wobbles that you leave alone, and only",
    "for similar leans and speeds. But falls cost confidence, and",
    "constant holding teaches Robin to lean on you.",
    "Space  Push off, or grab the seat if it's within a meter",
    "X      Let go",
    "← →    Nudge the seat, to stop a wobble or to start one",
    "1-9    Set how hard you nudge. Begin at 1, and nudge harder as",
    "       the grid fills. Expect a fall from too hard a nudge",
    "↑ ↓    Change pace. Walk or stand to get your breath back",
    "S F    Call “Slower!” or “Faster!” to practice another speed.",
    "       It takes some breath, and Robin hears you within 5 m",
    "T      Give a thumbs-up just after a save, to add confidence",
    "Press Enter to play.",
    "╯",
    "Enter play  Q quit",
  ] {
    expect screen.contains(line)
  }

  expect not screen.contains("…")
  expect not player.play("\r").contains("Press Enter")
}

test "R doesn't throw the ending away from behind the instructions" {
  var player = Player.new()
  _ = player.play("l\r", 100)
  screen = player.play("pr")
  expect screen.contains("Press Enter to play.") and not screen.contains("another afternoon")
  expect player.play("\r").contains("Not today.")
}

test "time stands still in a window that's too small" {
  var player = Player.new((min_columns - 1, min_rows))
  expect player.play("", 5).contains("needs a window") and player.state.game.ticks == 0
  player.session.resize((80, 24))
  _ = player.play("", 5)
  expect player.state.game.ticks == 5
}

test "keys that are typed at a window that's too small don't give up the afternoon" {
  var player = Player.new((min_columns - 1, min_rows))
  player.state.is_paused = true
  expect player.play("\rl\r").contains("needs a window")
  player.session.resize((80, 24))
  expect player.play("").contains("Press Enter to play.") and player.state.game.phase is :standing
}

fn Player.snapshot(self) -> (Bool, Phase, Int, parent.Parent, game.Nudge?, Int) {
  now = @state.game
  (@state.is_paused, now.phase, now.ticks, now.parent, now.nudge, now.nudge_strength)
}

test "in every phase, only Q does anything in a window that's too small" {
  (keys, ticks) = each(("", 0), (" ", 5), (" x", 45), ("l", 0), ("l\r", 5), ("l\r", 100))
  var player = Player.new(smallest)
  _ = player.play(keys, ticks)
  player.state.is_paused = each(false, true)
  player.session.resize(each((min_columns - 1, min_rows), (min_columns, min_rows - 1), (1, 1)))

  before = player.snapshot()
  for key in typable_keys() {
    _ = player.play(key, 1)
    expect player.snapshot() == before
  }

  _ = player.play(each("q", "Q"))
  expect player.session.has_quit()
}

test "T does nothing in a pause or a window that's too small, and the chance waits" {
  var player = Player.new(smallest, replay.keys(2, nudge_right, until: 51))
  if each(true, false) { player.state.is_paused = true } else { player.session.resize((40, 10)) }
  _ = player.play("t", 30)
  expect player.state.game.child.confidence == 515

  player.state.is_paused = false
  player.session.resize(smallest)
  _ = player.play("t")
  expect player.state.game.child.confidence == 530
}

// The key line

const riding_keys = " Space grab  X let go  ←→ 1-9 nudge  ↑↓ pace  S/F call "

test "the key line gives the keys for each phase in full, in the smallest window" {
  (script, until, keys) = each(
    ("", 0, " Space push off  1-9 strength  L skip to the last ride  P pause  Q quit"),
    ("0:_", 0, "{riding_keys} P pause  Q quit"),
    ("0:_x", 31, " 1-9 strength  P pause  Q quit"),
    ("0:l", 0, " Enter start the last ride  P pause, help  Q quit"),
    ("0:l↵", 0, " P pause, help  Q quit"),
    ("0:l↵", 1000, " R another afternoon  P pause, help  Q quit"),
  )
  var player = Player.new(smallest, replay.keys(0, script, until, has_color: each(true, false)))
  screen = player.look()
  expect screen.lines()[min_rows - 1].trim_end() == keys
}

test "the key line gives T from the save until the thumbs-up, or until it's too late" {
  var player = Player.new(smallest, replay.keys(2, nudge_right, until: 50))
  expect player.look().contains("{riding_keys} P pause  Q quit")
  expect player.play("", 1).contains("{riding_keys} T thumbs-up")
  expect player.play("", 19).contains("{riding_keys} T thumbs-up")

  is_given = each(true, false)
  screen = if is_given { player.play("t") } else { player.play("", 1) }
  expect screen.contains("{riding_keys} P pause  Q quit") and not screen.contains("thumbs-up")
  expect screen.contains("“You saw it!”") == is_given
}

test "P and Q still work while the key line leaves them out" {
  var player = Player.new(smallest, replay.keys(2, nudge_right, until: 51))
  screen = player.play("p")
  expect screen.contains("Enter play  Q quit") and not screen.contains("T thumbs-up")
  expect player.play("p").contains("T thumbs-up")
  _ = player.play("q")
  expect player.session.has_quit()
}

// The readings and the advice

test "the skill grid shows a lesson under its own lean and speed" {
  var player = Player.new(state: replay.keys(1, "0:_ 20:x", until: 21))
  screen = player.play(left, 32)
  expect screen.contains("Robin saved a slight left lean at a steady speed!")
  expect screen.contains("steady    ·   5  34   ·   ·   ·")
}

test "the header and the ending go on showing the longest solo after it has ended" {
  var player = Player.new(smallest)
  _ = player.play(" ", 10)
  expect player.play("x", 7).contains("Solo 0.6 s  Longest 0.6 s")
  expect player.play(" ", 1).contains("Solo 0.0 s  Longest 0.6 s")

  _ = player.play("{down}{down}", 15)
  screen = player.play("l\r", 100)
  expect player.state.game.solo.longest == 37
  expect screen.contains("Solo 0.0 s  Longest 3.7 s") and screen.contains("Longest solo 3.7 s")
}

test "the bar under the picture shows the lean as it is now" {
  var player = Player.new(state: replay.keys(1, "0:_ 20:x", until: 21))
  (key, bar) = each(
    (left, "[──────────────████─────────────────]"),
    (right, "[─────────────────████──────────────]"),
  )
  expect player.play(key, 7).contains(bar) and 500 < player.state.game.bike.lean.abs() < 700
}

test "the readings show a call as waiting, and then with its seconds left" {
  var player = Player.new(smallest, replay.keys(267, "0:_ 15:x", until: 20))
  screen = player.play("s", 10)
  expect screen.contains("Slower! waiting") and not screen.contains("Okay")
  heeded = player.play("", 1)
  expect heeded.contains("Slower! 10 s") and heeded.contains("“Okay, slowing down!”")
  expect player.play("", 8).contains("Slower! 10 s") and player.play("", 1).contains("Slower! 9 s")
  expect player.play("", 89).contains("Slower! 1 s") and player.play("", 1).contains("Slower! 0 s")
  expect not player.play("", 1).contains("Slower!") and player.state.game.ticks == 131
}

const touched_warning = "A wobble! You touched it, so it won't teach. Space grabs the seat."

test "a wobble that was nudged gets a warning right up to the fall" {
  var player = Player.new(smallest, replay.keys(159, "0:_ 15:x", until: 21))
  expect player.play(right).contains("A wobble! Can Robin save it? Space grabs the seat.")
  for _ in 22..=28 { expect player.play("", 1).contains(touched_warning) }
  expect player.play("", 1).contains("A fall") and player.state.game.ticks == 29
}

test "a wobble that was softened before it began gets a warning that it won't teach" {
  var player = Player.new(smallest, replay.keys(159, "0:_ 15:x", until: 18))
  expect player.play(left, 2).contains("Robin is riding. Stay close.")
  for _ in 21..=22 { expect player.play("", 1).contains(touched_warning) }
  expect player.play("", 1).contains("You touched the seat, so Robin didn't learn from that one.")
}

// Colors

// Returns the color of each cell where the text is on the screen.
fn Player.colors_of(edit self, text: Str) -> List<Color> {
  for runs in @frame().runs() {
    line = runs.map(run => run.text).join("")
    if line.cut_text(text) is (before, some(_)) {
      colors = runs.flat_map(run => List.filled(run.text.char_count(), run.style.color))
      return colors[before.char_count()..][..text.char_count()]
    }
  }

  panic("{text} isn't on the screen")
}

test "the bar has five cells in the usual color, and five green, yellow and red on each side" {
  var player = Player.new(smallest)
  zones = [Color.red, :yellow, :green, :usual, :green, :yellow, :red]
  expect player.colors_of("─────────────────█─────────────────")
    == zones.flat_map(color => List.filled(5, color))
}

test "calm advice is in the usual color, and a warning is yellow" {
  (until, words, color) = each(
    (1, "Robin is riding. Stay close.", Color.usual),
    (31, "A fall, and Robin's confidence has taken a knock.", Color.yellow),
  )
  var player = Player.new(smallest, replay.keys(0, "0:_x", until))
  expect player.colors_of(words) == List.filled(words.size, color)
}

// Room in the smallest window

test "the smallest window shows every reading in full" {
  var player = Player.new(smallest)
  screen = player.play(" ", 20)
  for reading in [
    "2:02 pm", "Longest 0.0 s", "▲▲·· jog", "0.4 m, held", "then bends left", "Q quit",
  ] {
    expect screen.contains(reading)
  }

  expect not screen.contains("…")
}

test "the smallest window has room for two calls and the strength, with or without color" {
  var player = Player.new(smallest, replay.keys(1, "0:_s", until: 11, has_color: each(true, false)))
  screen = player.play("f7")
  for reading in [
    "Slower! 10 s, Faster! waiting",
    "Nudge        strength 7",
    "Leans on you",
    "0.4 m, held",
    "then bends left",
  ] {
    expect screen.contains(reading)
  }

  expect not screen.contains("…")
}

test "the smallest window has room for the longest verdict" {
  var player = Player.new(smallest, replay.to_the_end(1650, replay.mastered_but_unsure))
  expect player.look().contains("Not today. Robin knew the big leans, but was short of confidence.")
}

test "the smallest window has room for the cry at a fall in the last ride" {
  var player = Player.new(smallest, replay.to_the_end(2, "0:l↵"))
  expect player.look().contains("“But I was doing it!”")
}

// Hands off in the last ride

// Stands until the afternoon is nearly over, holds on, and presses the keys after this tick.
fn a_tick_before_dusk(keys: Str, after: Int) -> Player {
  Player.new(smallest, replay.keys(267, "2375:_ {after}:{keys}", until: 2399))
}

test "no call or strength changes the last ride on the screen, or the next afternoon" {
  (keys, after, reading) =
    each(("9f", 2380, "Faster! 10 s"), ("9f", 2395, "Faster! waiting"), ("", 2380, "strength 1"))
  var plain = a_tick_before_dusk("", after), meddling = a_tick_before_dusk(keys, after)
  expect meddling.look().contains(reading)
  expect meddling.play("", 1) == plain.play("", 1)
  expect meddling.play("\r") == plain.play("\r") and plain.state.game.phase is :last_ride

  during = each("", "sfSF123456789")
  while plain.state.game.phase is :last_ride {
    expect meddling.play(during, 1) == plain.play("", 1)
    expect meddling.state.game.bike == plain.state.game.bike
  }

  expect meddling.play("r").contains("Nudge        strength 1")
}

test "T changes nothing on the screen in the last ride, where the key line never gives it" {
  var plain = a_tick_before_dusk("", after: 2380), meddling = a_tick_before_dusk("", after: 2380)
  expect meddling.play("", 1) == plain.play("", 1) and meddling.play("\r") == plain.play("\r")
  while plain.state.game.phase is :last_ride {
    screen = meddling.play("tT", 1)
    expect screen == plain.play("", 1) and not screen.contains("thumbs-up")
  }

  expect plain.state.game.recoveries > 0
}

// Any keys at all

const game_keys = [" ", "x", left, right, up, down, "l", "\r", "p", "r", "s", "f", "9", "t"]

// Each choice draws a whole frame, so a run of thousands is left to the one fixed case below.
type Choices = List<u8> where it.size <= 500

test "any keys can be pressed in a window of any size" (columns: u8, rows: u8, choices: Choices) {
  var player = Player.new((Int(columns) / 2, Int(rows) / 6))
  for choice in choices { _ = player.play(game_keys[choice % game_keys.size], 1) }
  expect not player.session.has_quit()
}

test "every frame is drawn through 5,000 keys of every kind, and Q then quits" {
  set_time_limit(240s)

  // Half of the keys are the game's own, so that the run gets through whole afternoons.
  typable = typable_keys()
  var rng = random.new(1), player = Player.new((123, 33))
  var pressed = Set<Text>(), phases = List<Phase>()
  for _ in 0..5000 {
    key: Text = if rng.below(2) == 0 {
      game_keys[rng.below(game_keys.size)]
    } else {
      typable[rng.below(typable.size)]
    }

    screen = player.play(key, 1)
    expect screen.contains("Longest {gauges.seconds(player.state.game.solo.longest)}")
    gives_t = player.state.game.can_give_thumbs_up() and not player.state.is_paused
    expect screen.contains("T thumbs-up") == gives_t and screen.contains("Q quit") != gives_t
    expect not player.session.has_quit()
    pressed.add(key)
    phases.push_unique(player.state.game.phase)
  }

  expect pressed.size == typable.size
  expect [Phase.standing, :riding, :fallen(0), :dusk, :last_ride, :over].all(
    phase => phases.has(phase)
  )
  _ = player.play("Q")
  expect player.session.has_quit()
}
