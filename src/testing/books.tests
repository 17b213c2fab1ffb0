// Draws surveys as plain numbers, so that a model can know the readings without the program's
// parser. Every number is in thousandths of a meter or a degree, so a model can compare them
// exactly.
import random { Rng }
import vectors { vec3 }
import ../geometry { Vector }
import ../notes
import ../readings { Reversal }
import ../survey { Survey }

// The standard deviations of one set of instruments.
pub data Kit { tape: Int, compass: Int, clino: Int }

// One shot, as it's written in the surveyor's book.
pub data Entry {
  from: Size,
  to: Size,
  tape: Int,
  bearing: Int?,  // A vertical shot may have none.
  slope: Int,
  kit: Kit,
  declination: Int,
  file: Size,
}

pub data Book {
  fixes: List<[Int; 3]?>,  // for each station, though the notes needn't mention them all
  entries: List<Entry>,    // in the order of the notes
}

const file_count = 3

// These run from a total station's to a sketch from memory.
const kits = [
  Kit { tape: 2, compass: 50, clino: 50 },
  Kit { tape: 5, compass: 600, clino: 200 },
  Kit { tape: 20, compass: 500, clino: 300 },
  Kit { tape: 50, compass: 1000, clino: 1500 },
  Kit { tape: 300, compass: 5000, clino: 3000 },
  Kit { tape: 3000, compass: 30_000, clino: 20_000 },
]

pub fn units(thousandths: Int) -> F64 { F64(thousandths) / 1000.0 }

pub fn thousandths(number: F64) -> Int {
  (number * 1000.0).round().to_int() else panic("a small number")
}

pub fn station_name(station: Size) -> Text { "s{station}" }

pub fn station_number(name: Str) -> Size {
  name.trim_prefix("s").to_int() else panic("a drawn name")
}

// A test only gets so many seeds, and that's too few caves to meet the rarer cases.
pub fn draw_many(seed: u32, count: Size) -> List<Book> {
  var rng = random.new(seed)
  List.filled_by(count, _ => draw(edit rng))
}

// Draws a small, tangled cave that was surveyed honestly, on trips whose instruments and
// declinations may be very unlike. It has pitches, stations in the same place or nearly so, and any
// number of fixed stations and pieces.
pub fn draw(edit rng: Rng) -> Book {
  var ends = List<(Size, Size)>()
  var truth: List<Vector> = [vec3(500_000.0, 5_400_000.0, 1000.0) * F64(rng.below(2))]
  count = rng.between(2, 12)
  for station in 1..count {
    near = rng.below(station)
    truth.push(truth[near] + draw_step(edit rng))
    if rng.chance(0.8) {
      ends.push(if rng.chance(0.5) { (near, station) } else { (station, near) })
    }
  }

  for _ in 0..rng.between(1, count) {
    from = rng.below(count)
    ends.push((from, (from + rng.between(1, count - 1)) % count))
  }

  trips = List.filled_by(rng.between(1, 4), _ => {
    declination = if rng.chance(0.4) { 0 } else { rng.between(-180_000, 180_000) }
    Trip { kit: kits[rng.below(kits.size)], declination, file: rng.below(file_count) }
  })

  rng.shuffle(edit ends)
  entries = ends.map(((from, to)) => {
    trip = trips[rng.below(trips.size)]
    trip.sight(edit rng, from, to, truth[to] - truth[from])
  })

  var fixes = List<[Int; 3]?>()
  for at in truth {
    position = [thousandths(at.x), thousandths(at.y), thousandths(at.z)]
    fixes.push(if rng.chance(0.2) { position } else { none })
  }

  Book { fixes, entries: entries.sorted_by(entry => entry.file) }
}

fn draw_step(edit rng: Rng) -> Vector {
  step = vec3(rng.normal(), rng.normal(), rng.normal() / 4.0)
  match rng.below(10) {
    0 => step * 0.0
    1 => step * 0.05
    2 | 3 => vec3(0.0, 0.0, 20.0 * rng.normal())
    else => step * 15.0
  }
}

type Trip { kit: Kit, declination: Int, file: Size }

fn Trip.sight(self, edit rng: Rng, from: Size, to: Size, step: Vector) -> Entry {
  heading = step.x.atan2(step.y).to_degrees() + units(@kit.compass) * rng.normal()
  rise = step.z.atan2(step.xy().length()).to_degrees() + units(@kit.clino) * rng.normal()
  var tape = thousandths(step.length() + units(@kit.tape) * rng.normal()).abs()
  var bearing: Int? = (thousandths(heading) - @declination).floor_mod(360_000)
  var slope = thousandths(rise).clamp(-90_000, 90_000)

  // Short and steep shots have rules of their own, so these fall on both sides of each limit.
  if step.length() == 0.0 {
    tape = near_limit(edit rng, @kit.tape)
  } else if step.xy().length() == 0.0 {
    off_vertical = near_limit(edit rng, @kit.clino)
    slope = slope.sign() * (90_000 - off_vertical)
    bearing = if off_vertical == 0 and rng.chance(0.7) { none } else { rng.between(0, 360_000) }
  }

  Entry { from, to, tape, bearing, slope, kit: @kit, declination: @declination, file: @file }
}

fn near_limit(edit rng: Rng, limit: Int) -> Int {
  [0, 0, limit - 1, limit, limit + 1][rng.below(5)]
}

pub fn Book.with_reversal(self, shot: Size, reversal: Reversal) -> Book {
  var book = self
  edit entry = book.entries[shot]
  if reversal is not :inclination {
    entry.bearing = entry.bearing.map(angle => (angle + 180_000) % 360_000)
  }

  if reversal is not :bearing { entry.slope = -entry.slope }
  book
}

// Reverses up to three shots, and may misread a tape too.
pub fn Book.with_blunders(self, edit rng: Rng) -> Book {
  var book = self
  for _ in 0..rng.between(1, 3) {
    book = book.with_reversal(rng.below(@entries.size), Reversal.all[rng.below(3)])
  }

  if rng.chance(0.2) { book.entries[rng.below(@entries.size)].tape += 3000 }
  book
}

// Gives up to three shots a wrong tape, bearing, inclination or station, or swaps their stations.
pub fn Book.with_slips(self, edit rng: Rng) -> Book {
  var book = self
  for _ in 0..rng.between(1, 3) {
    edit entry = book.entries[rng.below(@entries.size)]
    station = rng.below(@fixes.size)
    is_other = station != entry.from and station != entry.to
    match rng.below(6) {
      0 => entry.tape = rng.between(0, 40_000)
      1 => entry.bearing = rng.between(0, 360_000)
      2 if entry.bearing is not none => entry.slope = rng.between(-80_000, 80_000)
      3 if is_other => entry.from = station
      4 if is_other => entry.to = station
      else => swap(edit entry.from, edit entry.to)
    }
  }

  book
}

// The indexes of the shots, apart from these.
pub fn Book.shots_except(self, left_out: [Size]) -> List<Size> {
  shots: List<Size> = List.filled_by(@entries.size, shot => shot)
  shots.filter(shot => not left_out.has(shot))
}

pub fn Book.without(self, left_out: [Size]) -> Book {
  Book { fixes: @fixes, entries: @shots_except(left_out).map(shot => @entries[shot]) }
}

// The name and the text of each file of notes. A setting is only written where it changes.
pub fn Book.files(self) -> List<(Text, Text)> {
  List.filled_by(file_count, file => {
    var text = "", kit: Kit? = none, declination = 0
    for entry in @entries {
      if entry.file != file { continue }
      if kit != entry.kit { text.add(entry.kit.line()) }
      if declination != entry.declination { text.add("*declination {units(entry.declination)}\n") }
      kit = entry.kit
      declination = entry.declination
      text.add(entry.line())
    }

    for station, fix in @fixes {
      if station % file_count == file and fix is some(at) {
        text.add("*fix {station_name(station)} {units(at[0])} {units(at[1])} {units(at[2])}\n")
      }
    }

    ("trip{file}", text)
  })
}

fn Kit.line(self) -> Text { "*sd {units(@tape)} {units(@compass)} {units(@clino)}\n" }

fn Entry.line(self) -> Text {
  bearing: Text = if @bearing is some(angle) { "{units(angle)}" } else { "-" }
  "{station_name(@from)} {station_name(@to)} {units(@tape)} {bearing} {units(@slope)}\n"
}

// What the program makes of the book's notes. Its shots are in the order of the entries.
pub fn Book.survey(self) -> Survey {
  var cave = Survey.new()
  for (name, text) in @files() { expect notes.read(edit cave, name, text).is_empty() }
  cave
}

test "the drawn books have plenty of each kind of shot, and mix good trips with very rough ones" {
  drawn = draw_many(0, 200)
  entries = drawn.flat_map(book => book.entries)
  expect entries.count(entry => entry.bearing is none) > 20
  expect entries.count(entry => 90_000 - entry.slope.abs() == entry.kit.clino) > 20
  expect entries.count(entry => entry.tape == 0) > 20
  expect entries.count(entry => 0 < entry.tape <= entry.kit.tape) > 20
  expect drawn.count(book => Set.of(book.entries.map(entry => entry.declination)).size > 1) > 20
  expect drawn.count(book => {
    book.entries.any(good => book.entries.any(rough => rough.kit.tape >= 100 * good.kit.tape))
  }) > 20
}
