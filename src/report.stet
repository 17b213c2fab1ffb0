// The report that's printed. What needs the surveyor's attention comes before the long tables.
import unicode
import ./analysis { Analysis }
import ./network { Passage }
import ./survey { Survey }

pub fn write(cave: Survey, found: Analysis) -> Text {
  sections = [
    summary(cave, found),
    unplaced_section(cave, found.unplaced),
    station_section(cave, found),
  ]
  sections.filter(section => not section.is_empty()).join("\n")
}

fn summary(cave: Survey, found: Analysis) -> Text {
  fixed = cave.stations.count(station => station.fix is not none)
  unplaced = found.positions.count(position => position is none)
  length = cave.shots.sum(shot => shot.reading.tape)
  """
    {cave.shots.size.with_noun("shot", "shots")}, {fixed_point(length, 2)} m in all
    {cave.stations.size.with_noun("station", "stations")}: {fixed} fixed, {unplaced} unplaced

    """
}

fn unplaced_section(cave: Survey, passages: [Passage]) -> Text {
  if passages.is_empty() { return "" }

  var text = "UNPLACED PASSAGES (nothing joins them to a fixed station)\n"
  for passage in passages {
    shots = passage.shots.size.with_noun("shot", "shots")
    length = passage.shots.sum(index => cave.shots[index].reading.tape)
    text.add("{cave.shots[passage.shots[0]].source}: {shots}, {fixed_point(length, 2)} m\n")
    text.add("  stations: {passage.stations.map(index => cave.stations[index].name).join(" ")}\n")
  }

  text
}

fn station_section(cave: Survey, found: Analysis) -> Text {
  var rows: List<List<Text>> = [["station", "east", "north", "up"]]
  for index, station in cave.stations {
    position = found.positions[index] else continue
    var row: List<Text> = [station.name]
    for meters in [position.x, position.y, position.z] { row.push(fixed_point(meters, 3)) }
    if station.fix is not none { row.push("fixed") }
    rows.push(row)
  }

  if rows.size == 1 {
    return "No station could be placed. Give one a position with *fix.\n"
  }

  "STATIONS (meters)\n" + unicode.format_table(rows, [:left, :right, :right, :right])
}

// Like to_fixed, but it never gives "-0.00".
pub fn fixed_point(number: F64, places: Int) -> Text {
  text = number.to_fixed(places)
  if text.trim_chars(zero_characters).is_empty() { text.trim_prefix("-") } else { text }
}

const zero_characters = ascii_set("-0.")
