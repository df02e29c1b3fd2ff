// Checks README.md's first ride and its tip on reading the bar against the game.
import ./game { Game }
import ./replay
import ./skills { Situation }
import ./teacher { Style, Teacher }

const readme: [u8] = embed "../README.md"

// The paragraph that begins with these words, on one line.
fn paragraph(opening: Str) -> Text {
  text = readme.utf8() else panic("README.md isn't text")
  at = text.find_bytes(opening) else panic("README.md doesn't have {opening}")
  text[at..].cut_text("\n\n").0.replace("\n", " ")
}

test "the first ride goes as README.md shows, even if the two seconds are counted badly" {
  expect paragraph("### A first ride").contains("--seed 7")
  quoted = paragraph("1. Press Enter.").split('"').list().chunks(2).filter_map(pair => pair.get(1))

  // A hold of three seconds would get a warning as well.
  (push_off, held) = (each(1, 100), each(15..30))
  let_go = push_off + held
  script = "{push_off}:_ {let_go}:x"
  shown = replay.transcript(7, script, until: let_go + 40, app => app.advice().text)
  expect shown[3].0 == let_go + 10 and shown[4].0 == let_go + 37

  praised = replay.keys(7, "{script} {let_go + 45}:t")
  expect shown.map(run => run.2) + [praised.speaking() else ""] == quoted.map(line => copy line)
  lesson = Situation { side: :right, depth: :slight, tempo: :steady }
  expect praised.game.child.skills.at(lesson) == 34
  expect replay.keys(7, "{script} {let_go + 45}:t", until: let_go + 70).game.wobble.is_under_way()
}

fn tip() -> Text { paragraph("Watch the bar") }

test "the tip says to grab a bar that slows all the way to halfway through the yellow" {
  var app = replay.keys(853, "0:_x"), leans: List<Int> = [0]
  while app.game.phase is :riding {
    app.tick()
    leans.push(app.game.bike.lean.abs())
  }

  growth = List.filled_by(leans.size, tick => leans[tick] - leans[max(tick - 1, 0)])
  for tick in 122..=137 { expect 0 < growth[tick] < growth[tick - 1] }
  expect leans[132] < 1900 <= leans[133] and app.game.ticks == 148 and app.game.falls == 1

  expect tip().contains("Grab if it's still growing halfway through the yellow.")
  expect replay.keys(853, "0:_x 133:_", until: 200).game.falls == 0
}

// How far over the bicycle was on each tick of a wobble that nobody touched.
data Bar { leans: List<Int>, has_fallen: Bool }

fn Bar.slows(self) -> Bool {
  for tick in 2..@leans.size {
    if 0 < @leans[tick] - @leans[tick - 1] < @leans[tick - 1] - @leans[tick - 2] { return true }
  }

  false
}

fn Bar.shrinks(self) -> Bool { not @leans.is_sorted() }

// Returns how many more ticks the wobble lasted once it had grown halfway through the yellow.
fn Bar.ticks_past_halfway(self) -> Int? {
  @leans.size - 1 - try @leans.find_where(lean => lean >= 1900)
}

// The wobbles that every kind of parent left alone, in practice and in the last ride.
fn untouched_bars() -> List<Bar> {
  var bars = List<Bar>()
  for style in Style.all {
    for seed in 0..100 {
      var state = Game.new(seed), parent = Teacher.new(style)
      while state.phase is not :over {
        (wobble, saves, falls) = (copy state.wobble, state.recoveries, state.falls)
        parent.step(edit state)
        has_fallen = state.falls > falls
        if state.recoveries > saves or (has_fallen and not wobble.was_helped()) {
          bars.push(Bar { leans: wobble.samples.map(sample => sample.lean.abs()), has_fallen })
        }
      }
    }
  }

  bars
}

fn percent_saved(bars: [Bar]) -> Int { 100 * bars.count(bar => not bar.has_fallen) / bars.size }

// A sentence that isn't listed here counts as false.
fn is_true(sentence: Str, bars: [Bar]) -> Bool {
  match sentence {
    "Watch the bar under the picture" | "The grid shows Robin's skill at each lean and speed" =>
      true
    "A bar that slows as it grows can still end in a fall" =>
      bars.any(bar => bar.slows() and bar.has_fallen)
    "One that's shrinking is almost always being saved" =>
      percent_saved(bars.filter(bar => bar.shrinks())) >= 99

    // Every fall gives that sign, with the three ticks that it takes to react.
    "Grab if it's still growing halfway through the yellow" =>
      bars.all(bar => not bar.has_fallen or (bar.ticks_past_halfway() is some(left) and left >= 3))
    else => false
  }
}

test "every sentence of the tip is true of the wobbles in many afternoons" {
  (words, bars) = (tip(), untouched_bars())
  sentences = words.split('.').map(sentence => sentence.trim())
  expect sentences.filter(sentence => not sentence.is_empty() and not is_true(sentence, bars)) == []
}
