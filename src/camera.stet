// Sees the path in perspective, from behind the bicycle. All lengths here are in meters.
import ./park { Stretch, stretch_length }
import ./picture { Picture, Point, Rgb, rgb }

const eye_height = 1.15
const stretch_meters = F64(stretch_length) / 1000.0

// Nothing is drawn further ahead than this many whole stretches.
pub const stretches_in_view = 2
pub const view_distance = F64(stretches_in_view) * stretch_meters

pub data Camera {
  // How far along the path the camera is. It's negative behind the gate.
  position: F64,
  // The point at eye level that's straight ahead.
  center: Point,
  // How many pixels a meter covers when it's a meter away.
  focal_length: F64,
  // From 0 at the start of the afternoon to 1 at sunset.
  evening: F64,
}

pub fn Camera.new(canvas: Picture, position: F64, evening: F64) -> Camera {
  // A tall, narrow window gets more sky, so that a leaning child still fits across it.
  size = min(F64(canvas.height), 1.1 * F64(canvas.width))
  center = Point { x: F64(canvas.width) / 2.0, y: F64(canvas.height) - 0.7 * size }
  Camera { position, center, focal_length: 1.1 * size, evening }
}

pub fn stretch_at(position: F64) -> Stretch {
  lap = stretch_meters * F64(Stretch.all.size)
  Stretch.at((position.floor_mod(lap) * 1000.0).to_int_clamped(0, park.lap_length))
}

// Returns where a spot on the ground is on the screen. `across` is from the middle of the path.
pub fn Camera.project(self, position: F64, across: F64) -> Point {
  var aside = across, above = -eye_height
  for count in 0..=stretches_in_view + 1 {
    start = ((@position / stretch_meters).floor() + F64(count)) * stretch_meters
    stretch = stretch_at(start + stretch_meters / 2.0)
    past_start = max(position - max(start, @position), 0.0)
    past_end = max(position - start - stretch_meters, 0.0)
    curvature = 0.022 * F64(stretch.bend?.sign else 0)
    aside += curvature * (past_start * past_start - past_end * past_end) / 2.0
    above -= 0.09 * F64(stretch.slope.sign()) * (past_start - past_end)
  }

  scale = @scale_at(position)
  Point { x: @center.x + aside * scale, y: @center.y - above * scale }
}

// How many pixels a meter covers at this point on the path, which has to be ahead of the camera.
pub fn Camera.scale_at(self, position: F64) -> F64 { @focal_length / (position - @position) }

// Returns how a color looks at that point, through the haze and in the light of the hour.
pub fn Camera.lit(self, color: Rgb, position: F64) -> Rgb {
  haze = rgb(0xb5d9c8).mix(rgb(0xe8a070), @evening)
  warmed = color.mix(rgb(0x70381e), 0.25 * @evening)
  warmed.mix(haze, 0.4 * (position - @position) / view_distance)
}

// A part of a flat figure. Its ends are given as (right, up) from where the figure stands.
pub data Limb { from: (F64, F64), to: (F64, F64), radius: F64, color: u32 }

pub fn limb(from: (F64, F64), to: (F64, F64), radius: F64, color: u32) -> Limb {
  Limb { from, to, radius, color }
}

pub fn ball(at: (F64, F64), radius: F64, color: u32) -> Limb { limb(at, at, radius, color) }

// Where a figure stands, how large it is, and how far it's tilted to the right in radians.
pub data Stance { position: F64, across: F64 = 0.0, size: F64 = 1.0, tilt: F64 = 0.0 }

pub fn Camera.locate(self, stance: Stance, spot: (F64, F64)) -> Point {
  foot = @project(stance.position, stance.across)
  scale = @scale_at(stance.position) * stance.size
  (sine, cosine) = (stance.tilt.sin(), stance.tilt.cos())
  Point {
    x: foot.x + (spot.0 * cosine + spot.1 * sine) * scale,
    y: foot.y - (spot.1 * cosine - spot.0 * sine) * scale,
  }
}

pub fn Camera.draw(self, edit canvas: Picture, stance: Stance, figure: [Limb]) {
  scale = @scale_at(stance.position) * stance.size
  for piece in figure {
    color = @lit(rgb(piece.color), stance.position)
    canvas.stroke(
      @locate(stance, piece.from),
      @locate(stance, piece.to),
      piece.radius * scale,
      color,
    )
  }
}
