import ./teacher { Teacher }

fn gauge_at(lean: Int) -> Text {
  var session = ui.Session.new((37, 1))
  frame =
    session.render((edit provider) => with ui.View = edit provider { lean_gauge(Bike { lean }) })
  frame.text().trim()
}

test "the lean gauge fills from the middle, and reaches its end at a fall" {
  expect gauge_at(0) == "[─────────────────█─────────────────]"
  expect gauge_at(-1000) == "[────────────██████─────────────────]"
  expect gauge_at(3400) == "[─────────────────██████████████████]"
}

expect seconds(0) == "0.0 s" and seconds(123) == "12.3 s"
expect time_of_day(0) == "2:00 pm" and time_of_day(afternoon_ticks - 1) == "5:59 pm"

// The header and the panel in the narrowest window, with each run of spaces reduced to one.
fn readings(state: Game) -> List<Text> {
  var session = ui.Session.new((72, 18))
  frame = session.render((edit provider) => with ui.View = edit provider {
    header(state)
    ui.row(() => panel(state))
  })

  frame.text().lines().map(line => line.words().list().join(" "))
}

fn in_seconds(ticks: Int) -> Text { "{(F64(ticks) / 10.0).to_fixed(1)} s" }

// Any of a cell's share fills it, so a meter is empty only at zero.
fn bar(value: Int, limit: Int) -> Text {
  List.filled_by(18, cell => if cell * limit < value * 18 { "█" } else { "░" }).join("")
}

fn grid_row(state: Game, tempo: Tempo) -> Text {
  columns: List<(Side, Depth)> = [
    (:left, :deep),
    (:left, :hard),
    (:left, :slight),
    (:right, :slight),
    (:right, :hard),
    (:right, :deep),
  ]
  levels = columns.map(((side, depth)) => state.child.skills.at(Situation { side, depth, tempo }))
  "{tempo} " + levels.map(level => if level == 0 { "·" } else { "{level}" }).join(" ")
}

fn expect_true_readings(state: Game) {
  (shown, robin, you) = (readings(state), state.child, state.parent)
  longest = in_seconds(state.solo.longest)
  expect shown[0].ends_with("Solo {in_seconds(state.solo.current)} Longest {longest}")
  expect not shown.any(line => line.contains("…"))
  expect shown[2] == "Confidence {bar(robin.confidence, 1000)}"
  expect shown[3] == "Leans on you {bar(robin.reliance, 1000)}"
  expect shown[7..10] == [Tempo.fast, :steady, :slow].map(tempo => grid_row(state, tempo))

  if state.is_practicing() {
    expect shown[0].contains("{2 + state.ticks / 600}:{(state.ticks / 10 % 60).zero_pad(2)} pm")
    expect shown[12] == "Breath {bar(you.breath, 1000)}" and shown[13].ends_with(you.pace.name)
    meters = (F64((you.gap + 99) / 100) / 10.0).to_fixed(1)
    reach = if you.is_holding { "held" } else if you.gap <= 1000 { "in reach" } else { "too far" }
    expect shown[14] == "Seat {meters} m, {reach}"
    expect shown[15] == "Nudge strength {state.nudge_strength}"
  } else {
    ridden = min(state.bike.distance, 144_000)
    expect shown[0].contains("Last ride")
    expect shown[12] == "{ridden / 1000} of 144 m {bar(ridden, 144_000)}"
  }

  if state.phase is :over {
    expect shown[14] == "Longest solo {longest}" and shown[16] == "Falls {state.falls}"
    expect shown[15].starts_with("Saved alone {state.recoveries} wobble")
  } else {
    expect shown[if state.is_practicing() { 16 } else { 14 }].starts_with(
      Stretch.at(state.bike.distance).title
    )
  }
}

test "the readings are true to the game all through an afternoon, and at its end" {
  var state = Game.new(1), parent = Teacher.new(each(teacher.Style.attentive, :careless, :clinging))
  while state.phase is not :over {
    expect_true_readings(state)
    for _ in 0..13 { parent.step(edit state) }
  }

  expect_true_readings(state)
}

test "a solo of over 100 seconds fits in the narrowest window" {
  var state = Game.new(20), parent = Teacher.new(:attentive)
  for _ in 0..1300 { parent.step(edit state) }
  while state.phase is not :riding { parent.step(edit state) }
  _ = state.act(:let_go)
  while state.is_practicing() and state.solo.current < 1000 { _ = state.tick() }
  expect state.solo.current == 1000
  expect_true_readings(state)
}

test "the grid highlights the present situation during a wobble, and nothing otherwise" {
  var state = Game.new(1), parent = Teacher.new(:attentive), wobbling_ticks = 0
  for _ in 0..300 {
    parent.step(edit state)
    var session = ui.Session.new((33, 5)), highlighted = List<(Int, Int)>()
    frame = session.render((edit provider) => with ui.View = edit provider { skill_grid(state) })
    for row, runs in frame.runs() {
      var column = 0
      for run in runs {
        if run.style.reverse { highlighted.push((row, column)) }
        column += run.text.char_count()
      }
    }

    (lean, speed) = (state.bike.lean, state.bike.speed)
    if lean.abs() <= 400 {
      expect highlighted.is_empty()
    } else {
      row = if speed >= 310 { 2 } else if speed >= 200 { 3 } else { 4 }
      depth = (lean.abs() - 401) / 1000
      expect highlighted == [(row, 7 + 4 * if lean < 0 { 2 - depth } else { 3 + depth })]
      wobbling_ticks += 1
    }
  }

  expect wobbling_ticks > 50
}
