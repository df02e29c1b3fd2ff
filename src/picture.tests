fn shown(picture: Picture) -> Frame {
  var frame = Frame.new((picture.width, picture.height / 2))
  picture.show_on(edit frame)
  frame
}

test "without color, a stroke is a silhouette that's clipped to the picture" {
  var picture = Picture.new(4, 2, false)
  picture.stroke(Point { x: -9.5, y: -9.5 }, Point { x: 20.5, y: 20.5 }, 0.5, rgb(0x000000))
  expect shown(picture).text().lines().map(line => copy line.trim_end()) == ["▀▄", "  ▀▄"]
}

test "with color, a cell shows one pixel above another" {
  var picture = Picture.new(1, 1, true)
  picture.paint(0, 0, rgb(0xff8000))
  picture.paint(0, 1, rgb(0x0000c8), 0.5)
  expect shown(picture).runs()[0][0].style
    == Style { color: :rgb(255, 128, 0), background: :rgb(0, 0, 100) }
}
