// The picture of the child on the bicycle, as the parent sees it.
import math { tau }
import extra/tui { Frame, Style }
import ./app { App }
import ./camera { Camera, Limb, Stance, ball, limb }
import ./game { Game, afternoon_ticks }
import ./picture { Picture, Point, rgb }
import ./scenery

const skin: u32 = 0xf0b98d
const seat = (0.0, 0.55)

pub fn draw(edit frame: Frame, state: App) {
  ride = state.game
  var canvas = Picture.new(frame.columns, frame.rows, state.has_color)
  watched_from = F64(ride.bike.distance) / 1000.0 - camera_gap(ride)
  evening = if ride.is_practicing() {
    (F64(ride.ticks) / F64(afternoon_ticks)).powi(2)
  } else {
    1.0
  }

  lens = Camera.new(canvas, watched_from, evening)
  if state.has_color { scenery.draw(edit canvas, lens) }

  // A child who has made it rides on toward the sunset, and the camera stays behind.
  ridden_on = if ride.has_made_it() {
    min(state.ticks_since_end * ride.bike.speed, 20_000)
  } else {
    0
  }

  position = F64(ride.bike.distance + ridden_on) / 1000.0

  // A fallen bicycle has slid a little way, which keeps the child in the picture.
  side = F64(ride.bike.lean.sign())
  stance = if ride.bike.has_fallen() {
    Stance { position, across: -0.4 * side, tilt: 1.4 * side }
  } else {
    straightening = 1.0 + F64(ridden_on) / 500.0
    Stance { position, tilt: (F64(ride.bike.lean) / 100.0 / straightening).to_radians() }
  }

  lens.draw(edit canvas, stance, rider(ride, position))
  if ride.phase is :standing | :riding {
    draw_arm(edit canvas, lens, lens.locate(stance, seat), ride)
  }

  canvas.show_on(edit frame)
  if state.speaking() is some(line) { draw_speech(edit frame, line) }
}

// The camera drops back with the parent, but never so far that the lean can't be seen.
fn camera_gap(ride: Game) -> F64 {
  if not ride.is_practicing() { return 2.4 }
  gap = F64(ride.parent.gap) / 1000.0
  1.7 + 3.0 * gap / (gap + 2.2)
}

fn rider(ride: Game, position: F64) -> List<Limb> {
  steering = F64(ride.bike.roll) / 5000.0
  pedal = 0.08 * (position * tau / 2.4).sin()
  var parts: List<Limb> = [limb((-0.28, 0.74 + steering), (0.28, 0.74 - steering), 0.02, 0x30343c)]
  for side in [-1.0, 1.0] {
    knee = (0.15 * side, 0.43 + pedal * side)
    foot = if ride.bike.speed == 0 {
      (0.24 * side, 0.05)
    } else {
      (0.14 * side, 0.22 + pedal * side)
    }

    hand = (0.27 * side, 0.75 - steering * side)
    parts.extend([
      limb((0.07 * side, 0.6), knee, 0.05, 0x2850a8),
      limb(knee, foot, 0.04, 0x2850a8),
      ball(foot, 0.05, 0xffffff),
      limb((0.12 * side, 0.87), hand, 0.038, 0xf0b000),
      ball(hand, 0.04, skin),
    ])
  }

  parts.extend([
    limb((0.0, 0.04), (0.0, 0.42), 0.045, 0x18181c),
    limb((0.0, 0.36), (0.0, 0.5), 0.045, 0xd82828),
    limb((0.0, 0.68), (0.0, 0.83), 0.125, 0xffd21e),
    limb((-0.06, seat.1), (0.06, seat.1), 0.04, 0x18181c),
    ball((0.0, 1.02), 0.095, 0x5a3418),
    limb((-0.025, 1.1), (0.025, 1.1), 0.1, 0xe82c3c),
  ])
  parts
}

// The hand is on the seat, hovers beside it, or hangs back out of reach.
fn draw_arm(edit canvas: Picture, lens: Camera, target: Point, ride: Game) {
  size = lens.focal_length
  shoulder = Point { x: lens.center.x + 0.5 * size, y: F64(canvas.height) + 0.14 * size }
  extension = if ride.is_touched { 0.96 } else if ride.parent.can_reach() { 0.62 } else { 0.36 }
  hand = between(shoulder, target, extension)
  cuff = between(shoulder, target, extension - 0.16)
  canvas.stroke(cuff, hand, 0.032 * size, rgb(skin))
  canvas.stroke(hand, hand, 0.045 * size, rgb(skin))
  canvas.stroke(shoulder, cuff, 0.05 * size, rgb(0x6a3c8c))
}

fn between(from: Point, to: Point, share: F64) -> Point {
  Point { x: from.x + (to.x - from.x) * share, y: from.y + (to.y - from.y) * share }
}

fn draw_speech(edit frame: Frame, line: Str) {
  bubble = " “{line}” "
  style = Style { color: :rgb(30, 30, 40), background: :rgb(255, 255, 255), bold: true }
  frame.put((frame.columns - bubble.char_count()) / 2, 1, bubble, style)
}
