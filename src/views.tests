test "north is up from overhead, and east is to the right of a viewer who faces north" {
  position = vec3(1.0, 2.0, 3.0)
  expect View.overhead.project(position) == vec2(1.0, 2.0)
  expect (View.side(0.0).project(position) - vec2(1.0, 3.0)).length() < 1e-9
  expect (View.side(90.0).project(position) - vec2(-2.0, 3.0)).length() < 1e-9
}

test "the side view faces across the cave's long axis" {
  (heading, facing) = each((90.0, 0.0), (45.0, 315.0), (120.0, 30.0), (200.0, 290.0))
  start = vec3(500000.0, 5400000.0, 0.0)
  expect broadside_bearing([start, start + direction(heading, 10.0) * 50.0]) == facing
}

test "every point is inside the frame, at one scale, with a round grid" (spots: List<(i16, i16)>) {
  points = spots.map(((x, y)) => vec2(F64(x), F64(y)) / 8.0)
  frame = Frame.around(points)
  for point in points {
    at = frame.pixel(point)
    expect 0.0 < at.x < frame_width and 0.0 < at.y < frame.height
    moved = frame.pixel(point + vec2(1.0, 1.0)) - at
    expect moved.x > 0.0 and moved.y.is_near(-moved.x, 1e-6)
  }

  expect frame.grid_step().round_to(6).without_exponent().trim_chars(ascii_set("0.")) is "1" | "2"
    | "5"
  expect 5 <= frame.grid_lines(frame.center.x, frame_width).size <= 14
}

test "a span that overflows is a failure" {
  expect Frame.around([vec2(-1e308, 0.0), vec2(1e308, 0.0)]) fails TooExtreme {}
}
