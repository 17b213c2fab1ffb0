import random
import ./testing/caves { cave_of }
import ./testing/outputs { attribute, elements, layer }

fn map_of(lines: Str, view: View) -> Text {
  cave = cave_of(lines)
  draw(cave, analysis.analyze(cave), view)
}

// 98 m east, then 49 m north, and then 20 m down. The frame fits that at 10 pixels to the meter.
const dogleg = "*fix a 0 0 0\na b 98 90 0\nb c 49 0 0\nc d 20 - -90\nx y 5 0 0"

test "the overhead view has east to the right and north at the top" {
  svg = map_of(dogleg, :overhead)
  expect layer(svg, "passages").contains(`x1="60" y1="550" x2="1040" y2="550"`)
  expect layer(svg, "passages").contains(`x1="1040" y1="550" x2="1040" y2="60"`)
  expect layer(svg, "key").contains(`x1="0" y1="658" x2="100" y2="658"`)
  expect layer(svg, "key").contains(">10 m<")
}

test "the side view shows depth at the same scale as distance" {
  svg = map_of(dogleg, :side(0.0))
  expect svg.contains("Side view, facing bearing 0")
  expect layer(svg, "passages").contains(`x1="1040" y1="60" x2="1040" y2="260"`)
  expect layer(svg, "grid").contains(`y="264" text-anchor="end">-20<`)
}

test "an unplaced passage is mentioned and isn't drawn" {
  svg = map_of(dogleg, each(View.overhead, :side(45.0)))
  expect layer(svg, "passages").count("<line") == 3
  expect svg.contains("1 unplaced passage is not shown")
}

test "a cave that's a point, or has no position at all, still has a map" {
  lines = each("a b 1 0 0", "*fix a 0 0 0\na b 0 0 0", "*fix a 0 0 0\na b 9 - 90")
  svg = map_of(lines, each(View.overhead, :side(0.0)))
  expect not svg.contains("NaN") and not svg.contains("Infinity")
}

test "a bad loop and its probable suspect are marked, and a good loop isn't" {
  square = "*fix a 0 0 0\na b 10 270 0\nb c 10 0 0\nc d 10 270 0\nd a 10 180 0\n"
  svg = map_of(square + "c e 7.07 315 0\ne d 7.07 225 0", :overhead)
  expect layer(svg, "bad-loops").count("<line") == 4
  expect layer(svg, "suspects").count("<line") == 1 and layer(svg, "suspects").contains(">#1<")
}

test "names that would overlap are left out, but never a fixed station's" {
  svg = map_of(dogleg + "\n*fix twin 0 0 -5", :overhead)
  expect layer(svg, "names").contains(">c<") and not layer(svg, "names").contains(">d<")
  expect layer(svg, "fixed").contains(">a<") and layer(svg, "fixed").contains(">twin<")
  expect layer(svg, "fixed").count("<path") == 2
}

test "a long name at the east end is written to the left of its station" {
  svg = map_of("*fix a 0 0 0\na main.north.traverse.104 98 90 0", :overhead)
  expect layer(svg, "names").contains(`x="1036" y="116" text-anchor="end">main.north.traverse.104<`)
}

test "every name fits on the page" (seed: u32) {
  var rng = random.new(seed), lines = ""
  for index in 0..20 {
    name = "{"x".repeat(rng.below(40))}{index}"
    lines.add(
      if index == 0 or rng.chance(0.3) {
        "*fix {name} {rng.between(-100, 100)} 0 0\n"
      } else {
        "{name} hub {rng.below(100)} {rng.below(360)} 0\n"
      }
    )
  }

  svg = map_of("{lines}*fix hub 0 0 0\nhub end 1 0 0", each(View.overhead, :side(0.0)))
  for (id, font) in [("fixed", 12.0), ("names", attribute(layer(svg, "names"), "font-size"))] {
    for text in elements(svg, id, "text") {
      // A digit of the usual sans-serif fonts is at most this wide.
      name = text.cut('<').0.cut('>').1 else panic("a tag ends")
      width = 0.64 * font * F64(name.size)
      left = 80.0 + attribute(text, "x") - if text.contains(`"end"`) { width } else { 0.0 }
      expect left >= 0.0 and left + width <= 1200.0
    }
  }
}

test "a name can't add markup to the map" {
  svg = map_of("*fix <script>& 0 0 0\n<script>& b 1 0 0", :overhead)
  expect svg.contains("&lt;script&gt;&amp;") and not svg.contains("<script")
}
