// Reads a report or a map back, as its user would, and compares it with the model of a book.
import vectors { Vec2, vec2 }
import ./books { Book, station_number }
import ./model

fn between(text: Str, opening: Str, closing: Str) -> Text {
  (_, some(rest)) = text.cut_text(opening) else return ""
  rest.cut_text(closing).0
}

fn number(text: Str) -> F64 { text.to_float() else panic("it isn't a number") }

pub fn expect_report_of(book: Book, report: Str) {
  positions = model.positions(book)
  var listed = List<Size>()
  for index, row in between(report, "STATIONS (meters)\n", "\n\n").lines() {
    if index == 0 { continue }
    cells = row.words().list()
    station = station_number(cells[0])
    listed.push(station)
    position = positions[station] else panic("an unplaced station has coordinates")
    is_fixed = book.fixes[station] is not none
    expect cells[4..].join(" ") == if is_fixed { "fixed" } else { "" }
    for k, meters in position {
      // A drawn fix is in whole millimeters. The rest are rounded to one.
      expect (number(cells[1 + k]) - meters).abs() <= if is_fixed { 0.0 } else { 0.000501 }
    }
  }

  stations: List<Size> = List.filled_by(positions.size, station => station)
  expect listed.sorted() == stations.filter(station => positions[station] is not none)

  unplaced = stations.filter(station => {
    positions[station] is none
      and book.entries.any(entry => entry.from == station or entry.to == station)
  })

  piece = model.pieces(book)
  passages = report.lines().filter_map(line => line.strip_prefix("  stations: "))
  expect passages.map(names => names.words().list().map(station_number).sorted()).sorted()
    == unplaced.group_by(station => piece[station]).values().sorted()
  fixed = book.fixes.count(fix => fix is not none)
  expect report.contains(": {fixed} fixed, {unplaced.size} unplaced\n")
}

// Pixels to the right, and down the page.
type Spot = Vec2<F64>

// A map's numbers have two places, and that includes the length of its scale bar.
const slack_pixels = 0.1

fn is_near(a: Spot, b: Spot) -> Bool { (a - b).length() < slack_pixels }

// The contents of the group that has this id.
pub fn layer(svg: Str, id: Str) -> Text {
  (_, some(rest)) = svg.cut_text("<g id=\"{id}\"") else panic("no such layer")
  rest.cut_text("</g>").0
}

// Each of a layer's elements that has this tag, from its attributes on.
pub fn elements(svg: Str, id: Str, tag: Str) -> List<Text> {
  layer(svg, id).split_text("<{tag}").list()[1..].map(each => copy each)
}

pub fn attribute(element: Str, name: Str) -> F64 { number(between(element, " {name}=\"", "\"")) }

fn spot(element: Str, x: Str, y: Str) -> Spot { vec2(attribute(element, x), attribute(element, y)) }

fn pixels_per_meter(svg: Str) -> F64 {
  bar = elements(svg, "key", "line")[0]
  meters = number(between(elements(svg, "key", "text")[0], ">", " m<"))
  (attribute(bar, "x2") - attribute(bar, "x1")) / meters
}

fn top_left(spots: [Spot]) -> Spot {
  var corner = spots.first() else vec2(0.0, 0.0)
  for each in spots { corner = corner.min(each) }
  corner
}

// `facing` is none for the overhead view.
fn flattened(at: [F64; 3], facing: F64?) -> Spot {
  angle = facing else return vec2(at[0], -at[1])
  vec2(at[0] * angle.to_radians().cos() - at[1] * angle.to_radians().sin(), -at[2])
}

pub fn expect_map_of(book: Book, svg: Str, facing: F64?) {
  lines =
    elements(svg, "passages", "line").map(line => (spot(line, "x1", "y1"), spot(line, "x2", "y2")))
  marks = elements(svg, "fixed", "path").map(path => {
    place = between(path, "M", "m").words().list().map(number)
    vec2(place[0], place[1])
  })

  // The cave may be anywhere on the page, but it has to be at the scale bar's scale.
  scale = pixels_per_meter(svg)
  scaled = model.positions(book).map(position => position.map(at => flattened(at, facing) * scale))
  origin = top_left(marks + lines.map(line => line.0) + lines.map(line => line.1))
    - top_left(scaled.filter_map(each => each))
  spots = scaled.map(each => each.map(at => origin + at))

  shots = book.entries.filter_map(entry => some((try spots[entry.from], try spots[entry.to])))
  expect lines.size == shots.size
  for shot in shots {
    expect lines.any(line => is_near(line.0, shot.0) and is_near(line.1, shot.1))
  }

  for line in lines {
    expect shots.any(shot => is_near(line.0, shot.0) and is_near(line.1, shot.1))
  }

  expect marks.size == book.fixes.count(fix => fix is not none)
  for index, name in elements(svg, "fixed", "text") {
    station = station_number(between(name, ">", "<"))
    expect book.fixes[station] is not none
      and spots[station] is some(at)
      and is_near(marks[index], at)
  }

  for name in elements(svg, "fixed", "text") + elements(svg, "names", "text") {
    station = station_number(between(name, ">", "<"))
    expect spots[station] is some(at) and (spot(name, "x", "y") - at).length() < 12.0
  }

  if not marks.is_empty() { expect_true_grid(svg, origin, scale) }
}

// Each of the grid's numbers stands where that coordinate of the cave is drawn.
fn expect_true_grid(svg: Str, origin: Spot, scale: F64) {
  labels = elements(svg, "grid", "text")
  expect not labels.is_empty()
  for label in labels {
    pixels = number(between(label, ">", "<")) * scale
    if label.contains(`text-anchor="middle"`) {
      expect attribute(label, "x").is_near(origin.x + pixels, slack_pixels)
    } else {
      // Its baseline is 4 pixels below its line.
      expect (attribute(label, "y") - 4.0).is_near(origin.y - pixels, slack_pixels)
    }
  }
}
