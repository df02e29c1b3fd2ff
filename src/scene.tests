import ./replay

fn silhouette(state: App) -> List<Text> {
  var frame = Frame.new((48, 20))
  draw(edit frame, state)
  frame.text().lines().map(line => copy line)
}

// The column where the topmost part of the picture starts, which is the child's helmet.
fn helmet_column(state: App) -> Int {
  top = silhouette(state)[2..].first_where(line => not line.is_blank()) else panic("it's empty")
  top.size - top.trim_start().size
}

test "the child's head goes the way that the bicycle leans" {
  (nudge, toward) = each(("←", -1), ("→", 1))
  upright = replay.keys(1, "0:_", until: 20, has_color: false)
  leaning = replay.keys(1, "0:_ 20:x{nudge}", until: 28, has_color: false)
  expect (helmet_column(leaning) - helmet_column(upright)) * toward >= 2
}

test "the child's words are shown above the picture" {
  state = replay.keys(1, "", until: 1, has_color: false)
  expect silhouette(state)[1].trim() == "“Promise you won't let go?”"
}
