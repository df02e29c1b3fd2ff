fn gauge_at(lean: Int) -> Text {
  var session = ui.Session.new((37, 1))
  frame =
    session.render((edit provider) => with ui.View = edit provider { lean_gauge(Bike { lean }) })
  frame.text().trim()
}

test "the lean gauge fills from the middle, and reaches its end at a fall" {
  expect gauge_at(0) == "[─────────────────█─────────────────]"
  expect gauge_at(-1000) == "[────────────██████─────────────────]"
  expect gauge_at(3400) == "[─────────────────██████████████████]"
}

expect seconds(0) == "0.0 s" and seconds(123) == "12.3 s"
expect time_of_day(0) == "2:00 pm" and time_of_day(afternoon_ticks - 1) == "5:59 pm"
