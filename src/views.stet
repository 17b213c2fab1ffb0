// How the cave is flattened onto a page, and scaled to fit it.
import vectors { Vec2, vec2, vec3 }
import ./geometry { TooExtreme, Vector, zero_vector }
import ./readings { Bearing, direction }

pub type Point = Vec2<F64>

// A side view looks level, along a bearing.
pub type View = overhead | side(Bearing)

// Gives meters to the viewer's right, and meters toward the top of the page.
pub fn View.project(self, position: Vector) -> Point {
  match self {
    :overhead => position.xy()
    :side(facing) => vec2(position.dot(direction(facing + 90.0, 0.0)), position.z)
  }
}

// The whole bearing from which the stations are most spread out. Of the two, it's the northerly.
pub fn broadside_bearing(positions: [Vector]) -> Bearing {
  if positions.is_empty() { return 0.0 }

  var center = zero_vector, east_east = 0.0, east_north = 0.0, north_north = 0.0
  for position in positions { center += position / F64(positions.size) }
  for position in positions {
    away = position - center
    east_east += away.x * away.x
    east_north += away.x * away.y
    north_north += away.y * away.y
  }

  // The long axis is this far counterclockwise from east.
  angle = (2.0 * east_north).atan2(east_east - north_north).to_degrees() / 2.0
  Bearing.of((360.0 - angle.round()).floor_mod(360.0)) else fail TooExtreme {}
}

pub const frame_width = 1100.0
const min_frame_height = 240.0
const max_frame_height = 900.0
const padding = 60.0         // This leaves room for the outermost stations' labels.
const min_span_meters = 1.0  // A shaft that's seen from above is only a point.

// The part of a view that's drawn. It has one scale for both axes.
pub data Frame { center: Point, pixels_per_meter: F64, height: F64 }

pub fn Frame.around(points: [Point]) -> Frame {
  var low = points.first() else vec2(0.0, 0.0), high = low
  for point in points {
    low = low.min(point)
    high = high.max(point)
  }

  span = high - low
  if not span.is_finite() { fail TooExtreme {} }
  pixels_per_meter = min(
    (frame_width - 2.0 * padding) / max(span.x, min_span_meters),
    (max_frame_height - 2.0 * padding) / max(span.y, min_span_meters),
  )
  height = max((span.y * pixels_per_meter + 2.0 * padding).round(), min_frame_height)
  Frame { center: low + span / 2.0, pixels_per_meter, height }
}

// Gives pixels right of and down from the frame's top left corner.
pub fn Frame.pixel(self, point: Point) -> Point {
  away = (point - @center) * @pixels_per_meter
  vec2(frame_width / 2.0 + away.x, @height / 2.0 - away.y)
}

const min_grid_pixels = 80.0

// The meters between grid lines, which is 1, 2 or 5 times a power of ten.
pub fn Frame.grid_step(self) -> F64 {
  least = min_grid_pixels / @pixels_per_meter
  power = F64(10.0).pow(least.log10().floor())
  for multiple in [1.0, 2.0, 5.0] {
    if multiple * power >= least { return multiple * power }
  }

  10.0 * power
}

// The multiples of the grid's step that fall within `pixels`, centered on `middle` meters.
pub fn Frame.grid_lines(self, middle: F64, pixels: F64) -> List<F64> {
  step = @grid_step()
  reach = pixels / 2.0 / @pixels_per_meter
  first = ((middle - reach) / step).ceil().to_int() else fail TooExtreme {}
  last = ((middle + reach) / step).floor().to_int() else fail TooExtreme {}
  var lines = List<F64>()
  for multiple in first..=last { lines.push(F64(multiple) * step) }
  lines
}
