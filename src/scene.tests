import ./bike

fn silhouette(state: App) -> List<Text> {
  var frame = Frame.new((48, 20))
  draw(edit frame, state)
  frame.text().lines().map(line => copy line)
}

// The column where the topmost part of the picture starts, which is the child's helmet.
fn helmet_column(state: App) -> Int {
  top = silhouette(state)[2..].first_where(line => not line.is_blank()) else panic("it's empty")
  top.size - top.trim_start().size
}

test "the child's head goes the way that the bicycle leans" {
  var state = App.new(1, has_color: false)
  state.act(:grab)
  for _ in 0..20 { state.tick() }
  upright = helmet_column(state)

  side = each(bike.Side.all)
  state.act(:let_go)
  state.act(:nudge(side))
  for _ in 0..8 { state.tick() }
  expect (helmet_column(state) - upright) * side.sign >= 2
}

test "the child's words are shown above the picture" {
  var state = App.new(1, has_color: false)
  state.tick()
  expect silhouette(state)[1].trim() == "“Promise you won't let go?”"
}
