// The readings around the picture. They make sense without color, and are enough to play by.
import extra/term_ui as ui
import extra/tui { Color, Run, Style }
import ./bike { Bike, Side, falling_lean, is_upright, ticks_per_second }
import ./calls { Calls }
import ./child { full }
import ./game { Game, afternoon_ticks }
import ./parent { Pace, full_breath }
import ./park { Stretch, distance_to_next_stretch, lap_length }
import ./skills { Depth, Situation, Skill, Tempo, mastered }

const bold = Style { bold: true }
const dim = Style { dim: true }

pub fn seconds(ticks: Size) -> Text { "{ticks / ticks_per_second}.{ticks % ticks_per_second} s" }

// The afternoon runs from two o'clock to six.
fn time_of_day(ticks: Size) -> Text {
  minutes = 2 * 60 + 4 * 60 * ticks / afternoon_ticks
  "{minutes / 60}:{(minutes % 60).zero_pad(2)} pm"
}

pub fn header(state: Game) {
  ui.row(gap: 2, padding: (1, 0), style: Style { reverse: true }, () => {
    ui.label("You Can Let Go Now", style: bold)

    // This fills the middle. A spacer would add a gap, and leave no room for a solo of 100 seconds.
    ui.label(
      if state.is_practicing() { "{time_of_day(state.ticks)}, home at 6" } else { "Last ride" },
      width: :fill,
    )
    ui.label("Solo {seconds(state.solo.current)}", style: bold)
    ui.label("Longest {seconds(state.solo.longest)}")
  })
}

table color_of(depth: Depth) -> Color {
  :slight => :green
  :hard   => :yellow
  :deep   => :red
}

// A bar that grows from the middle toward the side that the bicycle leans to.
pub fn lean_gauge(bicycle: Bike) {
  lean_per_cell = 200
  reach = falling_lean / lean_per_cell
  var runs: List<Run> = [Run { text: "[", style: dim }]
  for cell in -reach..=reach {
    lean = cell * lean_per_cell
    color: Color = if is_upright(lean) { :usual } else { color_of(Situation.at(lean, 0).depth) }
    is_filled =
      min(bicycle.lean, 0) - lean_per_cell / 2 <= lean <= max(bicycle.lean, 0) + lean_per_cell / 2
    runs.push(Run { text: if is_filled { "█" } else { "─" }, style: Style { color } })
  }

  runs.push(Run { text: "]", style: dim })
  ui.styled_text(runs, wraps: false, align: :center)
}

pub fn panel(state: Game) {
  ui.column(width: :fixed(33), padding: (1, 0), () => {
    ui.label("Robin", style: bold)
    meter("Confidence", state.child.confidence, full, :green)
    meter("Leans on you", state.child.reliance, full, :magenta)
    call_reading(state.calls)
    skill_grid(state)
    ui.label("")
    if state.is_practicing() { parent_readings(state) } else { lap_reading(state) }
    if state.phase is :over { totals(state) } else { path_ahead(state.bike.distance) }
  })
}

fn meter(title: Str, value: Int, limit: Int, color: Color) {
  width = 18
  filled = (width * value).ceil_div(limit)
  runs: List<Run> = [
    Run { text: title.pad_end(13) },
    Run { text: "█".repeat(filled), style: Style { color } },
    Run { text: "░".repeat(width - filled), style: dim },
  ]
  ui.styled_text(runs, wraps: false)
}

// The row is blank if there's no call, and has room for two.
fn call_reading(called: Calls) {
  var parts = List<Text>()
  if called.heeded is some(heeded) {
    parts.push("{heeded.call.words} {heeded.ticks_left.ceil_div(ticks_per_second)} s")
  }

  if called.waiting is some(waiting) { parts.push("{waiting.call.words} waiting") }
  ui.label(parts.join(", "), style: Style { color: :cyan })
}

// The columns are in the order of the lean gauge's zones. The present situation is highlighted.
fn skill_grid(state: Game) {
  present = Situation.at(state.bike.lean, state.bike.speed)
  ui.label("Skill      left lean right lean", style: bold)
  ui.label("        <<<  <<   <   >  >> >>>", style: dim)
  for tempo in Tempo.all.reversed() {
    is_current = state.bike.speed > 0 and tempo == present.tempo
    var runs: List<Run> = [
      Run { text: tempo.name.pad_end(7), style: if is_current { bold } else { dim } },
    ]
    for side in Side.all {
      for step in 0..Depth.all.size {
        depth = Depth.all[if side is :left { Depth.all.size - 1 - step } else { step }]
        situation = Situation { side, depth, tempo }
        is_present =
          situation == present and state.wobble.is_under_way() and not state.has_made_it()
        runs.push(skill_cell(state.child.skills.at(situation), is_present))
      }
    }

    ui.styled_text(runs, wraps: false)
  }
}

fn skill_cell(skill: Skill, is_present: Bool) -> Run {
  color: Color = if skill >= mastered * 2 / 3 {
    :green
  } else if skill >= mastered / 3 {
    :yellow
  } else {
    :usual
  }

  text = if skill == 0 { "·" } else { "{skill}" }
  Run {
    text: " ".repeat(4 - text.char_count()) + text,
    style: Style { color, reverse: is_present },
  }
}

fn parent_readings(state: Game) {
  you = state.parent
  ui.label("You", style: bold)
  meter("Breath", you.breath, full_breath, if you.is_winded { :red } else { :cyan })
  steps = Int(you.pace)
  ui.label("Pace         {"▲".repeat(steps)}{"·".repeat(Pace.all.size - 1 - steps)} {you.pace}")

  // This rounds up, so that a seat that's out of reach never reads as a meter away.
  decimeters = you.gap.ceil_div(100)
  reach = if you.is_holding { "held" } else if you.can_reach() { "in reach" } else { "too far" }
  style = Style { color: if you.can_reach() { :usual } else { :red } }
  ui.label("Seat         {decimeters / 10}.{decimeters % 10} m, {reach}", style: style)
  ui.label("Nudge        strength {state.nudge_strength}")
}

fn lap_reading(state: Game) {
  ridden = min(state.bike.distance, lap_length)
  ui.label("Once around to the ice cream", style: bold)
  meter("{ridden / 1000} of {lap_length / 1000} m", ridden, lap_length, :cyan)
  ui.label("")
}

fn totals(state: Game) {
  ui.label("Longest solo {seconds(state.solo.longest)}", style: bold)
  ui.label("Saved alone  {state.recoveries.with_noun("wobble", "wobbles")}")
  ui.label("Falls        {state.falls}")
}

fn path_ahead(distance: Size) {
  here = Stretch.at(distance)
  to_go = distance_to_next_stretch(distance)
  ui.label("{here.title}, {here.hint}", style: bold)
  ui.label("then {Stretch.at(distance + to_go).hint} in {to_go.ceil_div(1000)} m")
}
