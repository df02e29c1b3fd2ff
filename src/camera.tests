fn camera_at(position: F64) -> Camera { Camera.new(Picture.new(40, 20, true), position, 0.0) }

test "a level path runs straight toward the horizon" {
  lens = camera_at(0.0)
  (near, far) = (lens.project(2.0, 1.0), lens.project(20.0, 1.0))
  expect lens.center.x < far.x < near.x and lens.center.y < far.y < near.y
  expect lens.project(20.0, 0.0).x == lens.center.x
}

test "the path bends left at the pond and right at the roses, and climbs the hill" {
  expect camera_at(25.0).project(40.0, 0.0).x < 20.0
  expect camera_at(121.0).project(136.0, 0.0).x > 20.0
  expect camera_at(49.0).project(70.0, 0.0).y < camera_at(49.0).center.y
}

test "the view doesn't jump when the camera enters a new stretch" {
  edge = stretch_meters * F64(each(0..6))
  before = camera_at(edge - 0.0001).project(edge + 40.0, 0.0)
  after = camera_at(edge + 0.0001).project(edge + 40.0, 0.0)
  expect before.x.is_near(after.x, 0.01) and before.y.is_near(after.y, 0.01)
}

test "a child who's about to fall is still in a tall, narrow picture" {
  lens = Camera.new(Picture.new(39, 80, true), 0.0, 0.0)
  helmet = lens.locate(Stance { position: 2.1, tilt: 0.6 }, (0.0, 1.2))
  expect 0.0 < helmet.x < 39.0 and 0.0 < helmet.y < 160.0
}
