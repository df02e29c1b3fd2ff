import extra/tui { Color, Frame }

// Returns the color at this column and row, in the upper half of the cell.
fn color_at(position: F64, evening: F64, column: Size, row: Size) -> (u8, u8, u8) {
  var canvas = Picture.new(48, 20, true), frame = Frame.new((48, 20))
  draw(edit canvas, Camera.new(canvas, position, evening))
  canvas.show_on(edit frame)
  cells = frame.runs()[row].flat_map(run => List.filled(run.text.char_count(), run.style.color))
  :rgb(red, green, blue) = cells[column] else panic("the cell has no color")
  (red, green, blue)
}

test "the path is under the camera all the way around, and behind the gate" {
  (red, green, blue) = color_at(F64(each(-1..100)) * 1.5, 0.0, 24, 19)
  expect red > green > blue
}

test "there's grass to the left on the lawn, and water at the pond" {
  (_, grass_green, grass_blue) = color_at(0.0, 0.0, 0, 11)
  (_, water_green, water_blue) = color_at(26.0, 0.0, 0, 11)
  expect grass_green > grass_blue and water_blue > water_green
}

test "the sky turns from blue to orange" {
  (early_red, _, early_blue) = color_at(0.0, 0.0, 24, 5)
  (late_red, _, late_blue) = color_at(0.0, 1.0, 24, 5)
  expect early_blue > early_red and late_red > late_blue
}
