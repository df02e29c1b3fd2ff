// The park behind the child: the sky, the ground, and what grows and stands beside the path.
import ./camera { Camera, Stance, ball, limb, stretch_at, stretches_in_view, view_distance }
import ./park { Stretch, lap_length, stretch_length }
import ./picture { Picture, Point, Rgb, rgb }

// The park is drawn in strips across the path. A stretch is a whole number of them, so each is
// flat.
const strip_length = 3000
const strip_meters = F64(strip_length) / 1000.0
const strips_per_lap = lap_length / strip_length
const strips_in_view = stretches_in_view * stretch_length / strip_length

const nearest_drawn = 0.8
const path_half_width = 1.05

pub fn draw(edit canvas: Picture, lens: Camera) {
  draw_sky(edit canvas, lens)

  // Nearer strips are drawn over further ones, so a hill hides what's behind it.
  nearest = lens.position + nearest_drawn
  first = (nearest / strip_meters).floor().to_int() else panic("the camera is on the path")
  for strip in reverse first..first + strips_in_view {
    start = F64(strip) * strip_meters
    draw_ground(edit canvas, lens, max(start, nearest), start + strip_meters)
    if start > nearest { draw_props(edit canvas, lens, strip) }
  }
}

fn draw_sky(edit canvas: Picture, lens: Camera) {
  high = rgb(0x3f8fe0).mix(rgb(0x54489c), lens.evening)
  low = rgb(0xbfe4f7).mix(rgb(0xffa050), lens.evening)
  for y in 0..canvas.height {
    color = high.mix(low, F64(y) / lens.center.y)
    for x in 0..canvas.width { canvas.paint(x, y, color) }
  }

  sun = Point { x: lens.center.x * 0.55, y: lens.center.y * (0.15 + 0.55 * lens.evening) }
  canvas.stroke(sun, sun, lens.focal_length * 0.06, rgb(0xfffbd0).mix(rgb(0xffe070), lens.evening))

  // Distant woods hide the edge of the world.
  woods = lens.lit(rgb(0x4c8a5c), lens.position + 1.3 * view_distance)
  for x in 0..canvas.width {
    angle = (F64(x) - lens.center.x) / lens.focal_length
    top = lens.center.y - lens.focal_length * (0.03 + 0.012 * (angle * 17.0).sin())
    for y in top.to_int_clamped(0, canvas.height)..canvas.height { canvas.paint(x, y, woods) }
  }
}

fn draw_ground(edit canvas: Picture, lens: Camera, near: F64, far: F64) {
  (top, bottom) = (lens.project(far, 0.0).y, lens.project(near, 0.0).y)
  (far_scale, near_scale) = (lens.scale_at(far), lens.scale_at(near))
  for y in row_at(canvas, top)..row_at(canvas, bottom) {
    // On flat ground, the scale changes evenly from row to row.
    scale = far_scale + (near_scale - far_scale) * (F64(y) + 0.5 - top) / (bottom - top)
    position = lens.position + lens.focal_length / scale
    middle = lens.project(position, 0.0).x
    stretch = stretch_at(position)
    for x in 0..canvas.width {
      color = ground_color(stretch, position, (F64(x) + 0.5 - middle) / scale, scale)
      canvas.paint(x, y, lens.lit(color, position))
    }
  }
}

fn row_at(canvas: Picture, y: F64) -> Int { y.round().to_int_clamped(0, canvas.height) }

fn ground_color(stretch: Stretch, position: F64, across: F64, scale: F64) -> Rgb {
  // Bands show the speed, and fade in the distance, where they would flicker.
  band = 0.5 + 0.5 * (position * 3.1).sin() * min(scale / 12.0, 1.0)
  is_water = stretch is :pond and across < -1.9
  verge = if is_water {
    rgb(0x3a86cc).mix(rgb(0x5aa6e0), band)
  } else {
    rgb(0x3f9438).mix(rgb(0x58ac44), band)
  }

  is_root = stretch is :oaks and (position + 0.25 * (across * 3.0).sin()).floor_mod(2.0) < 0.22
  path = if is_root { rgb(0x96784e) } else { rgb(0xc4b08c).mix(rgb(0xd2c09c), band) }
  verge.mix(path, (path_half_width - across.abs()) * scale + 0.5)
}

const tree = [
  limb((0.0, 0.1), (0.0, 2.0), 0.16, 0x5c4028),
  ball((0.5, 2.3), 0.85, 0x1f5c2c),
  ball((-0.55, 2.4), 0.85, 0x2a7034),
  ball((-0.1, 3.0), 0.9, 0x378440),
]

const rose_bush = [
  limb((-0.25, 0.3), (0.25, 0.3), 0.36, 0x256a34),
  ball((-0.3, 0.45), 0.1, 0xff6c9c),
  ball((0.05, 0.58), 0.1, 0xffd0e0),
  ball((0.3, 0.32), 0.1, 0xff4c7c),
]

const duck = [
  limb((-0.12, 0.09), (0.08, 0.07), 0.11, 0xffffff),
  ball((0.15, 0.28), 0.075, 0xffffff),
  limb((0.22, 0.27), (0.3, 0.26), 0.03, 0xff9420),
]

const kite = [
  limb((0.0, 0.0), (-1.2, 2.6), 0.015, 0xffffff),
  limb((-1.2, 2.6), (-1.2, 3.3), 0.1, 0xff4080),
  limb((-1.45, 3.05), (-0.95, 3.05), 0.1, 0xffe040),
  ball((-1.2, 3.0), 0.18, 0xff4080),
]

const ice_cream_van = [
  ball((-0.65, 0.25), 0.25, 0x202024),
  ball((0.65, 0.25), 0.25, 0x202024),
  limb((-0.6, 1.35), (0.6, 1.35), 0.5, 0xfff6e4),
  limb((-0.7, 0.7), (0.7, 0.7), 0.42, 0xff94bc),
  limb((-0.4, 1.35), (0.4, 1.35), 0.22, 0x40546c),
  limb((0.0, 1.9), (0.0, 2.2), 0.12, 0xd89848),
  ball((0.0, 2.45), 0.25, 0xffffff),
]

// Draws what stands along the near edge of a strip. It's the same on every lap.
fn draw_props(edit canvas: Picture, lens: Camera, strip: Int) {
  position = F64(strip) * strip_meters
  place = strip.floor_mod(strips_per_lap)
  scatter = F64(place * 7 % 5) / 4.0
  side = if place % 2 == 0 { -1.0 } else { 1.0 }
  tree_stance = Stance { position, across: side * (3.5 + 4.0 * scatter), size: 0.9 + 0.3 * scatter }

  // The van is just past the end of the lap.
  if place == 2 and strip > strips_per_lap {
    return lens.draw(edit canvas, Stance { position, across: 2.4 }, ice_cream_van)
  }

  match stretch_at(position + strip_meters / 2.0) {
    :pond if side < 0.0 => lens.draw(edit canvas, Stance { position, across: -2.4 - scatter }, duck)
    :climb if place % 4 == 3 => lens.draw(edit canvas, Stance { position, across: 4.0 }, kite)
    :climb => {}
    :oaks =>
      lens.draw(edit canvas, Stance { position, across: side * (2.2 + scatter), size: 1.3 }, tree)
    :roses => for across in [-1.8, 1.8] {
      lens.draw(edit canvas, Stance { position, across }, rose_bush)
    }
    :lawn | :pond | :descent => lens.draw(edit canvas, tree_stance, tree)
  }
}
