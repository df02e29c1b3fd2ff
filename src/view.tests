// A Session runs the view with no terminal.

test "Space pushes off, and time moves the bicycle" {
  var state = Game.new(1), session = ui.Session.new((80, 24))
  session.send_keys(" ")
  _ = session.render((edit provider) => with ui.View = edit provider { show(edit state) })
  session.advance(tick)
  _ = session.render((edit provider) => with ui.View = edit provider { show(edit state) })
  expect state.parent.is_holding and state.bike.distance > 0
}
