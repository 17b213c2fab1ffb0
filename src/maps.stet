// Draws the adjusted center line as an SVG map.
import markup
import unicode
import vectors { vec2 }
import ./analysis { Analysis }
import ./geometry { Vector }
import ./numbers { fixed_point }
import ./survey { Survey }
import ./views { Frame, Point, View, frame_width }

// The room around the frame for the title, the grid's numbers and the key, in pixels.
const left_margin = 80.0
const right_margin = 20.0
const top_margin = 56.0
const bottom_margin = 84.0

const bad_loop_color = "#ffd2d2"
const suspect_color = "#d40000"
const font_pixels = 12.0

// Where everything goes on one map.
type Layout {
  frame: Frame,
  pixels: List<Point?>,  // for each station
  lowest: F64,
  highest: F64,
  // Lines and names shrink by this factor in a large cave, so that zooming in separates them.
  detail: F64,
}

// Each station is where its position falls in the view, and one that has no position is nowhere.
spec fn Layout.shows(self, positions: [Vector?], view: View) -> Bool {
  @pixels.size == positions.size and every index, position in positions {
    match position {
      some(at) => @pixels[index] is some(pixel) and identical(pixel, @frame.pixel(view.project(at)))
      none => @pixels[index] is none
    }
  }
}

fn Layout.new(cave: Survey, found: Analysis, view: View) -> Layout {
  claim if succeeds { result.shows(found.positions, view) }

  placed = found.placed()
  frame = Frame.around(placed.map(position => view.project(position)))
  heights = placed.map(position => position.z).sorted_by(height => height)
  lengths = cave.shots.map(shot => shot.reading.tape).sorted_by(length => length)
  typical_pixels = lengths[lengths.size / 2] * frame.pixels_per_meter
  Layout {
    frame,
    pixels: found.positions.map(position => position.map(at => frame.pixel(view.project(at)))),
    lowest: heights.first() else 0.0,
    highest: heights.last() else 0.0,
    detail: (typical_pixels / 48.0).clamp(0.1, 1.0),
  }
}

pub fn draw(cave: Survey, found: Analysis, view: View) -> Text {
  require not cave.shots.is_empty()
  proved require analysis.places_rightly(cave, found)
  claim if succeeds {
    result == page(cave, found, view, Layout(cave, found, view)).xml()
  }

  page(cave, found, view, Layout(cave, found, view)).xml()
}

spec fn includes(whole: Html, part: Html) -> Bool {
  opaque
  whole.text().contains(part.text())
}

proof fn includes_parts_of_parts(whole: Html, middle: Html, part: Html) {
  about includes(whole, middle), includes(middle, part)
  claim if includes(whole, middle) and includes(middle, part) { includes(whole, part) }
}

fn page(cave: Survey, found: Analysis, view: View, layout: Layout) -> Html {
  proved require analysis.places_rightly(cave, found), layout.shows(found.positions, view)

  // Each placed shot has its line.
  claim if succeeds {
    every shot in cave.shots {
      if found.positions[shot.from] is some(start) and found.positions[shot.to] is some(end) {
        includes(result, passage_line(layout, shot, middle_height(start, end)))
      }
    }
  }

  // Each fixed station is marked at the position that it was given.
  claim if succeeds {
    every station in cave.stations {
      if station.fix is some(fix) {
        includes(result, triangle(layout.frame.pixel(view.project(fix.position))))
      }
    }
  }

  width = number(left_margin + frame_width + right_margin)
  height = number(top_margin + layout.frame.height + bottom_margin)
  """
    <svg xmlns="http://www.w3.org/2000/svg" viewBox="0 0 {width} {height}" font-family="sans-serif" font-size="{number(font_pixels)}">
    <rect width="{width}" height="{height}" fill="#ffffff"/>
    <g transform="translate({number(left_margin)} {number(top_margin)})">
    {heading(found, view)}
    {grid(layout.frame, view)}
    {bad_loops(cave, found, layout)}
    {passages(cave, found, layout)}
    {suspect_shots(cave, found, layout)}
    {stations(cave, layout)}
    {key(layout)}
    </g>
    </svg>

    """
}

fn heading(found: Analysis, view: View) -> Html {
  title: Text = match view {
    :overhead => "Overhead view, north at the top"
    :side(facing) => "Side view, facing bearing {facing}"
  }

  missing = found.unplaced.size.with_noun("unplaced passage is", "unplaced passages are")
  remark: Text = if found.unplaced.is_empty() { "" } else { "{missing} not shown" }
  """
    <text x="0" y="-18" font-size="22">{title}</text>
    <text x="{number(frame_width)}" y="-18" text-anchor="end">{remark}</text>
    """
}

fn grid(frame: Frame, view: View) -> Html {
  var parts = List<Html>()
  for meters in frame.grid_lines(frame.center.x, frame_width) {
    x = frame.pixel(vec2(meters, frame.center.y)).x
    parts.push(line(vec2(x, 0.0), vec2(x, frame.height), "#e6e6e6", 1.0))

    // Across a side view there's no coordinate that the surveyor would know.
    if view is :overhead {
      parts.push(label(vec2(x, frame.height + 16.0), number(meters), "middle"))
    }
  }

  for meters in frame.grid_lines(frame.center.y, frame.height) {
    y = frame.pixel(vec2(frame.center.x, meters)).y
    parts.push(line(vec2(0.0, y), vec2(frame_width, y), "#e6e6e6", 1.0))
    parts.push(label(vec2(-8.0, y + 4.0), number(meters), "end"))
  }

  """
    <g id="grid" fill="#666666">{parts}</g>
    <rect width="{number(frame_width)}" height="{number(frame.height)}" fill="none" stroke="#999999"/>
    """
}

fn passages(cave: Survey, found: Analysis, layout: Layout) -> Html {
  proved require layout.pixels.size == cave.stations.size == found.positions.size
  claim every shot in cave.shots {
    if found.positions[shot.from] is some(start) and found.positions[shot.to] is some(end) {
      includes(result, passage_line(layout, shot, middle_height(start, end)))
    }
  }

  // The deepest are drawn first, so that a higher passage crosses over them.
  var drawn = List<(F64, Html)>()
  for done, shot in cave.shots {
    invariant every earlier in cave.shots[..done] {
      if found.positions[earlier.from] is some(from) and found.positions[earlier.to] is some(to) {
        any pair in drawn {
          identical(pair.1, passage_line(layout, earlier, middle_height(from, to)))
        }
      }
    }

    start = found.positions[shot.from] else continue
    end = found.positions[shot.to] else panic("a shot is placed at both ends or neither")
    height = middle_height(start, end)
    drawn.push((height, passage_line(layout, shot, height)))
  }

  lines = drawn.sorted_by(((height, _)) => height).map(((_, html)) => html)
  group("<g id=\"passages\" stroke-linecap=\"round\">", lines)
}

fn middle_height(start: Vector, end: Vector) -> F64 { start.z / 2.0 + end.z / 2.0 }

fn passage_line(layout: Layout, shot: survey.Shot, height: F64) -> Html {
  claim if layout.pixels.get(shot.from) is some(some(start))
      and layout.pixels.get(shot.to) is some(some(end)) {
    any color: Text {
      any width: F64 { result == line(start, end, color, width) }
    }
  }

  span = layout.highest - layout.lowest
  color = height_color(if span > 0.0 { (height - layout.lowest) / span } else { 0.5 })
  shot_line(layout, shot, color, 0.5 + 2.0 * layout.detail)
}

fn bad_loops(cave: Survey, found: Analysis, layout: Layout) -> Html {
  var lines = List<Html>()
  for each in found.loops {
    if not each.closure.is_bad() { continue }
    for step in each.route {
      lines.push(
        shot_line(layout, cave.shots[step.shot], bad_loop_color, 4.0 + 8.0 * layout.detail)
      )
    }
  }

  "<g id=\"bad-loops\" stroke-linecap=\"round\">{lines}</g>"
}

// Marks the probable suspects, each with its number in the report.
fn suspect_shots(cave: Survey, found: Analysis, layout: Layout) -> Html {
  var parts = List<Html>()
  for rank, suspect in found.suspects {
    if suspect.verdict is not :probable { continue }
    shot = cave.shots[suspect.shot]
    start = layout.pixels[shot.from] else continue
    end = layout.pixels[shot.to] else panic("a shot is placed at both ends or neither")
    parts.push(line(start, end, suspect_color, 2.0 + 3.0 * layout.detail))
    aside = ((end - start).perpendicular().normalize() else vec2(0.0, 1.0)) * 16.0
    parts.push(label(start.mix(end, 0.5) + aside + vec2(0.0, 4.0), "#{rank + 1}", "middle"))
  }

  "<g id=\"suspects\" fill=\"{suspect_color}\" font-weight=\"bold\">{parts}</g>"
}

// Marks and names every fixed station, and then names each other station that there's room for.
fn stations(cave: Survey, layout: Layout) -> Html {
  proved require layout.pixels.size == cave.stations.size
  claim every index, station in cave.stations {
    if station.fix is not none and layout.pixels[index] is some(at) {
      includes(result, triangle(at))
    }
  }

  var fixed = List<Html>(), others = List<Html>()
  var room = Room { cell_pixels: font_pixels * layout.detail / 2.0 }
  for index, station in cave.stations {
    if station.fix is not none and layout.pixels[index] is some(at) {
      tag = Tag.beside(at, vec2(8.0, -6.0), station.name, font_pixels)
      room.occupy(room.cells_under(tag))
      fixed.push(triangle(at))
      fixed.push(tag.label(station.name))
    }
  }

  prove every index, station in cave.stations {
    if station.fix is not none and layout.pixels[index] is some(at) {
      any part in fixed { identical(part, triangle(at)) }
    }
  }

  small_font = 0.85 * font_pixels * layout.detail
  for index, station in cave.stations {
    if station.fix is none and layout.pixels[index] is some(at) {
      tag = Tag.beside(at, vec2(4.0, -4.0) * layout.detail, station.name, small_font)
      cells = room.cells_under(tag)
      if cells.any(cell => room.occupied.has(cell)) { continue }
      room.occupy(cells)
      others.push(tag.label(station.name))
    }
  }

  marks = group("<g id=\"fixed\" font-weight=\"bold\">", fixed)
  layers: Html = """
    <g id="names" fill="#333333" font-size="{number(small_font)}">{others}</g>
    {marks}
    """
  layers
}

// Where a station's name goes. Its width is an estimate, since the viewer picks the font.
type Tag { bottom_left: Point, width: F64, font: F64, is_on_left: Bool }

// A name is to the right of its station, unless it would run off the page there.
fn Tag.beside(station: Point, gap: Point, name: Str, font: F64) -> Tag {
  width = 0.65 * font * F64(unicode.display_width(name))
  is_on_left = station.x + gap.x + width > frame_width + right_margin
  left = if is_on_left { station.x - gap.x - width } else { station.x + gap.x }
  Tag { bottom_left: vec2(left, station.y + gap.y), width, font, is_on_left }
}

fn Tag.label(self, name: Str) -> Html {
  if @is_on_left {
    label(@bottom_left + vec2(@width, 0.0), name, "end")
  } else {
    label(@bottom_left, name, "start")
  }
}

// The parts of the page that names already cover, as the cells of a fine grid.
type Room { cell_pixels: F64, occupied: Set<(Int, Int)> = Set() }

fn Room.cells_under(self, tag: Tag) -> List<(Int, Int)> {
  corner = tag.bottom_left
  var cells = List<(Int, Int)>()
  for column in @cell(corner.x)..=@cell(corner.x + tag.width) {
    for row in @cell(corner.y - 0.8 * tag.font)..=@cell(corner.y) { cells.push((column, row)) }
  }

  cells
}

fn Room.cell(self, pixel: F64) -> Int { (pixel / @cell_pixels).floor().to_int_clamped() }
fn Room.occupy(edit self, cells: [(Int, Int)]) { @occupied.extend(cells) }

fn shot_line(layout: Layout, shot: survey.Shot, color: Str, width: F64) -> Html {
  start = layout.pixels[shot.from] else return ""
  end = layout.pixels[shot.to] else return ""
  line(start, end, color, width)
}

// It runs from blue at 0, through green, to amber at 1.
fn height_color(fraction: F64) -> Text { "hsl({number(250.0 - 210.0 * fraction)},75%,40%)" }

// The scale bar and the colors' meanings, below the frame.
fn key(layout: Layout) -> Html {
  y = layout.frame.height + 48.0
  step = layout.frame.grid_step()
  bar = step * layout.frame.pixels_per_meter
  var parts: List<Html> = [
    line(vec2(0.0, y), vec2(bar, y), "#000000", 4.0),
    label(vec2(bar / 2.0, y + 20.0), "{number(step)} m", "middle"),
    label(vec2(260.0, y + 20.0), "{fixed_point(layout.lowest, 1)} m", "middle"),
    label(vec2(360.0, y + 20.0), "height", "middle"),
    label(vec2(460.0, y + 20.0), "{fixed_point(layout.highest, 1)} m", "middle"),
    triangle(vec2(600.0, y)),
    label(vec2(600.0, y + 20.0), "fixed station", "middle"),
    line(vec2(710.0, y), vec2(770.0, y), bad_loop_color, 12.0),
    label(vec2(740.0, y + 20.0), "bad loop", "middle"),
    line(vec2(870.0, y), vec2(930.0, y), suspect_color, 5.0),
    label(vec2(900.0, y + 20.0), "probably reversed", "middle"),
  ]
  for band in 0..20 {
    x = 260.0 + 10.0 * F64(band)
    parts.push(line(vec2(x, y), vec2(x + 10.0, y), height_color(F64(band) / 19.0), 8.0))
  }

  "<g id=\"key\">{parts}</g>"
}

fn group(opening_tag: Html, parts: [Html]) -> Html {
  claim every part in parts { includes(result, part) }

  contents = Html.join(parts)
  prove every part in parts { includes(contents, part) }
  whole: Html = "{opening_tag}{contents}</g>"
  prove includes(whole, contents)
  whole
}

fn line(start: Point, end: Point, color: Str, width: F64) -> Html {
  """
    <line x1="{number(start.x)}" y1="{number(start.y)}" x2="{number(end.x)}" y2="{number(end.y)}" stroke="{color}" stroke-width="{number(width)}"/>

    """
}

fn triangle(at: Point) -> Html {
  "<path d=\"M{number(at.x)} {number(at.y)}m0 -7l6 11h-12z\"/>\n"
}

fn label(at: Point, text: Str, anchor: Str) -> Html {
  "<text x=\"{number(at.x)}\" y=\"{number(at.y)}\" text-anchor=\"{anchor}\">{text}</text>\n"
}

fn number(value: F64) -> Text { fixed_point(value, 2).without_trailing_zeros() }
