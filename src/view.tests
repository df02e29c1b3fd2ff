// A Session runs the view with no terminal.

test "a nudge tips the bicycle" {
  var bicycle = Bike {}, session = ui.Session.new((80, 24))
  session.send_keys("\x1b[C")
  _ = session.render((edit provider) => with ui.View = edit provider { show(edit bicycle) })
  session.advance(tick)
  _ = session.render((edit provider) => with ui.View = edit provider { show(edit bicycle) })
  expect bicycle.lean > 0
}
