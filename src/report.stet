// The report that's printed. What needs the surveyor's attention comes before the long tables.
import unicode
import ./analysis { Analysis }
import ./changes { Change }
import ./closures { Closure, Loop }
import ./geometry { Vector }
import ./hunt { Hunt }
import ./network { Passage }
import ./numbers { exact_reading, fixed_point, rounded_reading }
import ./readings { Reading, Reversal }
import ./routes
import ./sources { Source }
import ./survey { Shot, Station, Survey }
import ./suspects { Evidence, Suspect }

pub fn write(cave: Survey, found: Analysis, hunted: Hunt?) -> Text {
  proved require analysis.places_rightly(cave, found)

  // It has the coordinates, and it names each station that has none.
  claim result.contains(station_section(cave, found.positions))
  claim every index, position in found.positions {
    position is not none or any passage in found.unplaced {
      passage.stations.has(index) and result.contains(stations_line(cave, passage))
    }
  }

  sections = [
    summary(cave, found),
    if hunted is some(outcome) { hunt_section(cave, outcome) } else { "" },
    suspect_section(cave, found.suspects),
    unexplained_section(found.unexplained),
    unplaced_section(cave, found.unplaced),
    loop_section(cave, found.loops),
    station_section(cave, found.positions),
  ]
  sections.filter(section => not section.is_empty()).join("\n")
}

fn summary(cave: Survey, found: Analysis) -> Text {
  fixed = cave.stations.count(station => station.fix is not none)
  unplaced = found.positions.count(position => position is none)
  bad = found.loops.count(each => each.closure.is_bad())
  length = cave.shots.sum(shot => shot.reading.tape)
  """
    {cave.shots.size.with_noun("shot", "shots")}, {fixed_point(length, 2)} m in all
    {cave.stations.size.with_noun("station", "stations")}: {fixed} fixed, {unplaced} unplaced
    {found.loops.size.with_noun("loop", "loops")}: {bad} bad

    """
}

const max_changes_shown = 5

fn hunt_section(cave: Survey, hunted: Hunt) -> Text {
  var text = "HUNT (worst first; each stretch is set aside before the next)\n"
  for rank, finding in hunted.findings {
    lines = line_ranges(cave, finding.stretch)
    text.add("{rank + 1}. {describe_error(finding.misfit)} in {lines}\n")
    for change in finding.changes.first_items(max_changes_shown) {
      text.add("   {describe_change(cave, change)}\n")
      text.add(ties_to_check(cave, change))
    }

    hidden = finding.changes.size - max_changes_shown
    if hidden > 0 { text.add("   and {hidden} more\n") }
    if finding.changes.is_empty() { text.add("   No single change fits.\n") }
  }

  match hunted.ending {
    :none_remain => if hunted.findings.is_empty() {
      text.add("No shot is over {closures.max_good_sigmas} sigma.\n")
    }
    :more_remain => text.add("More remain.\n")
    :too_extreme => text.add("More remain. They're too extreme to test accurately.\n")
  }

  text
}

// Such as "one:4-6 one:8 two:2-4".
fn line_ranges(cave: Survey, shots: [Size]) -> Text {
  var ranges = List<(Source, Int)>()  // each one's start, and its last line
  for shot in shots {
    source = cave.shots[shot].source
    if edit ranges.last() is some(range)
        and range.0.file == source.file
        and range.1 + 1 == source.line {
      range.1 = source.line
    } else {
      ranges.push((source, source.line))
    }
  }

  ranges
    .map(((start, last)) => if last == start.line { "{start}" } else { "{start}-{last}" })
    .join(" ")
}

fn describe_change(cave: Survey, change: Change) -> Text {
  shot = cave.shots[change.shot]
  correction: Text = match change.correction {
    :tape(meters) => "tape {describe_misreading(shot.reading.tape, meters)}"
    :bearing(angle) => "bearing {describe_misreading(shot.reading.bearing, angle)}"
    :inclination(angle) => "inclination {describe_misreading(shot.reading.inclination, angle)}"
    :swap => "swapping its stations"
    :first_station(other) =>
      "station {cave.stations[shot.from].name} to {cave.stations[other].name}"
    :second_station(other) => "station {cave.stations[shot.to].name} to {cave.stations[other].name}"
  }

  "{describe_shot(cave, shot)}: {correction} leaves {fixed_point(change.sigmas, 1)} sigma"
}

// A wrong station may come from a wrong *same. This is empty if there's none to check.
fn ties_to_check(cave: Survey, change: Change) -> Text {
  name = replaced_name(cave, change) else return ""
  lines = cave.ties.lines_with(name).map(source => "{source}")
  if lines.is_empty() {
    ""
  } else {
    "      check the *same for {name} first: {lines.join(" ")}\n"
  }
}

// The name that a change of station would replace, as the shot's line spells it.
fn replaced_name(cave: Survey, change: Change) -> Str? {
  match change.correction {
    :first_station(_) => cave.shots[change.shot].from_name
    :second_station(_) => cave.shots[change.shot].to_name
    else => none
  }
}

fn describe_misreading(written: F64, fitted: F64) -> Text {
  "{exact_reading(written)} to {exact_reading(fitted)}"
}

fn describe_shot(cave: Survey, shot: Shot) -> Text {
  "{cave.stations[shot.from].name} to {cave.stations[shot.to].name}, at {shot.source}"
}

fn suspect_section(cave: Survey, ranked: [Suspect]) -> Text {
  if ranked.is_empty() { return "" }

  var text = "SUSPECT READINGS (likeliest first; the coordinates still use them as written)\n"
  for rank, suspect in ranked {
    shot = cave.shots[suspect.shot]
    text.add("{rank + 1}. {suspect.verdict.name}: {describe_shot(cave, shot)}\n")
    text.add("   {describe_reversal(shot.reading, suspect.reversal)}\n")
    for evidence in suspect.evidence { text.add("   {describe_evidence(cave, evidence)}\n") }
    if suspect.may_be_backward {
      text.add("   It may have been shot backward: reversing both readings fits too\n")
    }
  }

  text
}

fn describe_reversal(written: Reading, reversal: Reversal) -> Text {
  corrected = written.reversed(reversal)
  bearing = "bearing {describe_reversed(written.bearing, corrected.bearing)}"
  inclination = "inclination {describe_reversed(written.inclination, corrected.inclination)}"
  match reversal {
    :bearing => "Reversing {bearing}"
    :inclination => "Flipping {inclination}"
    :both => "Reversing {bearing} and flipping {inclination}"
  }
}

fn describe_reversed(written: F64, reversed: F64) -> Text {
  "{rounded_reading(written)} to {rounded_reading(reversed)}"
}

fn describe_evidence(cave: Survey, evidence: Evidence) -> Text {
  number = evidence.loop_index + 1
  effect = match (evidence.before.is_bad(), evidence.after.is_bad()) {
    (true, false) => "closes loop {number}"
    (false, true) => "breaks loop {number}"
    (true, true) => "leaves loop {number} bad"
    (false, false) => "leaves loop {number} ok"
  }

  others = evidence.corrected_shots.map(shot => "{cave.shots[shot].source}").join(" and ")
  condition = if others.is_empty() { "" } else { ", with {others} corrected" }
  "{effect}{condition}: {describe_error(evidence.before)} becomes {describe_error(evidence.after)}"
}

fn describe_error(closure: Closure) -> Text {
  "{fixed_point(closure.error.length(), 2)} m ({fixed_point(closure.sigmas, 1)} sigma)"
}

fn unexplained_section(loop_indexes: [Size]) -> Text {
  numbers = loop_indexes.map(index => "{index + 1}")
  if numbers.is_empty() { return "" }
  """
    UNEXPLAINED BAD LOOPS (check their distances, station names, fixes and *sd lines)
    No single reversal accounts for {if numbers.size == 1 { "loop" } else { "loops" }} {numbers.join(", ")}.

    """
}

fn unplaced_section(cave: Survey, passages: [Passage]) -> Text {
  claim every passage in passages { result.contains(stations_line(cave, passage)) }

  if passages.is_empty() { return "" }

  var text = "UNPLACED PASSAGES (nothing joins them to a fixed station)\n"
  for passage in passages {
    shots = passage.shots.size.with_noun("shot", "shots")
    length = passage.shots.sum(index => cave.shots[index].reading.tape)
    text.add("{cave.shots[passage.shots[0]].source}: {shots}, {fixed_point(length, 2)} m\n")
    text.add(stations_line(cave, passage))
  }

  text
}

fn stations_line(cave: Survey, passage: Passage) -> Text {
  claim result
    == "  stations: " + passage.stations.map(index => cave.stations[index].name).join(" ") + "\n"

  "  stations: {names(cave, passage.stations)}\n"
}

fn loop_section(cave: Survey, loops: [Loop]) -> Text {
  if loops.is_empty() { return "" }

  var rows: List<List<Text>> = [
    ["loop", "length", "east", "north", "up", "error", "%", "sigma", "", "route"],
  ]
  for index, each in loops { rows.push(loop_row(cave, index, each)) }
  "LOOPS (errors in meters, before adjustment; bad above {closures.max_good_sigmas} sigma)\n"
    + unicode.format_table(rows, List.filled(8, unicode.Align.right))
}

fn loop_row(cave: Survey, index: Size, shown: Loop) -> List<Text> {
  error = shown.closure.error
  length = shown.route.sum(step => cave.shots[step.shot].reading.tape)
  var row: List<Text> = ["{index + 1}"]
  for meters in [length, error.x, error.y, error.z, error.length()] {
    row.push(fixed_point(meters, 2))
  }

  row.push(if length > 0.0 { fixed_point(100.0 * error.length() / length, 1) } else { "-" })
  row.push(fixed_point(shown.closure.sigmas, 1))
  row.push(if shown.closure.is_bad() { "BAD" } else { "ok" })

  stations = routes.stations_on(cave, shown.route)
  remark = if stations.first() == stations.last() { "" } else { " (fixed to fixed)" }
  row.push(names(cave, stations) + remark)
  row
}

fn names(cave: Survey, stations: [Size]) -> Text {
  stations.map(index => cave.stations[index].name).join(" ")
}

fn station_section(cave: Survey, positions: [Vector?]) -> Text {
  proved require network.keeps_fixes(cave, positions)
  claim station_rows(cave, positions).size == 1
    or result.contains(unicode.format_table(station_rows(cave, positions), station_columns))

  rows = station_rows(cave, positions)
  if rows.size == 1 {
    return "No station could be placed. Give one a position with *fix.\n"
  }

  "STATIONS (meters)\n" + unicode.format_table(rows, station_columns)
}

const station_columns: List<unicode.Align> = [:left, :right, :right, :right]

spec fn shows(row: [Text], station: Station, position: Vector) -> Bool {
  row.size >= 4
    and row[0] == station.name
    and row[1] == fixed_point(position.x, 3)
    and row[2] == fixed_point(position.y, 3)
    and row[3] == fixed_point(position.z, 3)
}

fn station_rows(cave: Survey, positions: [Vector?]) -> List<List<Text>> {
  proved require network.keeps_fixes(cave, positions)

  // Below the heading, each placed station has a row, and there are no more rows than that.
  claim result.size == 1 + positions.count(position => position is not none)
  claim result[0] == ["station", "east", "north", "up"]
  claim every index, station in cave.stations {
    if positions[index] is some(position) {
      any row in result[1..] { shows(row, station, position) }
    }
  }

  // A fixed station's row has the position that it was given.
  claim every station in cave.stations {
    if station.fix is some(fix) {
      any row in result[1..] { shows(row, station, fix.position) }
    }
  }

  var rows: List<List<Text>> = [["station", "east", "north", "up"]]
  for index, station in cave.stations {
    position = positions[index] else continue
    var row: List<Text> = [station.name]
    for meters in [position.x, position.y, position.z] { row.push(fixed_point(meters, 3)) }
    if station.fix is not none { row.push("fixed") }
    rows.push(row)
  }

  rows
}
