// A picture whose pixels are half a cell tall, which makes them about square.
import extra/tui { Color, Frame, Style }

// Each channel is from 0 to 255.
pub data Rgb { red: F64, green: F64, blue: F64 }

pub fn rgb(hex: u32) -> Rgb {
  Rgb { red: F64(hex >> 16), green: F64((hex >> 8) & 255), blue: F64(hex & 255) }
}

pub fn Rgb.mix(self, other: Rgb, share: F64) -> Rgb {
  part = share.clamp(0.0, 1.0)
  Rgb {
    red: @red + (other.red - @red) * part,
    green: @green + (other.green - @green) * part,
    blue: @blue + (other.blue - @blue) * part,
  }
}

fn Rgb.on_terminal(self) -> Color { :rgb(channel(@red), channel(@green), channel(@blue)) }

fn channel(value: F64) -> u8 { u8(value.round().to_int_clamped(0, 255)) }

// In pixels from the top left corner.
pub data Point { x: F64, y: F64 }

pub type Picture {
  pub readonly width: Size,
  pub readonly height: Size,
  // Without color, every shape is drawn as a solid silhouette.
  pub readonly has_color: Bool,
  pixels: List<Rgb>,
}

const blank = rgb(0x000000)
const ink = rgb(0xffffff)

pub fn Picture.new(columns: Size, rows: Size, has_color: Bool) -> Picture {
  Picture {
    width: columns,
    height: 2 * rows,
    has_color,
    pixels: List.filled(columns * 2 * rows, blank),
  }
}

pub fn Picture.paint(edit self, x: Size, y: Size, color: Rgb, opacity: F64 = 1.0) {
  require x < @width and y < @height

  edit pixel = @pixels[y * @width + x]
  pixel = pixel.mix(if @has_color { color } else { ink }, opacity)
}

// Draws a line with round ends and smooth edges. Any part outside the picture is left out.
pub fn Picture.stroke(edit self, from: Point, to: Point, radius: F64, color: Rgb) {
  left = (min(from.x, to.x) - radius - 1.0).to_int_clamped(0, @width)
  right = (max(from.x, to.x) + radius + 2.0).to_int_clamped(0, @width)
  top = (min(from.y, to.y) - radius - 1.0).to_int_clamped(0, @height)
  bottom = (max(from.y, to.y) + radius + 2.0).to_int_clamped(0, @height)
  for y in top..bottom {
    for x in left..right {
      distance = distance_to_line(Point { x: F64(x) + 0.5, y: F64(y) + 0.5 }, from, to)

      // A line that's thinner than a pixel can't cover one.
      coverage = min(radius - distance + 0.5, 2.0 * radius)
      if coverage > 0.0 { @paint(x, y, color, coverage) }
    }
  }
}

fn distance_to_line(point: Point, from: Point, to: Point) -> F64 {
  (run, rise) = (to.x - from.x, to.y - from.y)
  (across, down) = (point.x - from.x, point.y - from.y)
  length_squared = run * run + rise * rise
  along = if length_squared == 0.0 { 0.0 } else { (across * run + down * rise) / length_squared }
  nearest = along.clamp(0.0, 1.0)
  (across - nearest * run).hypot(down - nearest * rise)
}

table block(is_top_inked: Bool, is_bottom_inked: Bool) -> Str {
  true  | true  => "█"
  true  | false => "▀"
  false | true  => "▄"
  false | false => " "
}

pub fn Picture.show_on(self, edit frame: Frame) {
  for row in 0..@height / 2 {
    for column in 0..@width {
      top = @pixels[2 * row * @width + column]
      bottom = @pixels[(2 * row + 1) * @width + column]
      if @has_color {
        frame.put(column, row, "▀", Style {
          color: top.on_terminal(),
          background: bottom.on_terminal(),
        })
      } else {
        frame.put(column, row, block(top.red > 127.0, bottom.red > 127.0), Style {})
      }
    }
  }
}
