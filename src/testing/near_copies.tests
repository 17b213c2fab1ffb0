// Draws trips that are copies of each other, or nearly so, and writes each one in its own way.
import random { Rng }
import ./books { Book, units }

// A shot's two stations, and then its tape, bearing and inclination in thousandths.
pub type Row = [Int; 5]

// Each row has the ways to type one station's name.
const names: List<List<Text>> = [["a", "a\u{ad}"], ["A"], ["\u{f6}", "o\u{308}"], ["1"], ["01"]]

// The model, from README.md. It gives the first trip that's a copy, and the one that it copies.
pub fn first_copy(trips: [List<Row>]) -> (Size, Size)? {
  for later, rows in trips {
    for earlier in 0..later {
      if not rows.is_empty() and rows == trips[earlier] { return (later, earlier) }
    }
  }

  none
}

pub fn of_book(book: Book) -> List<List<Row>> {
  List.filled_by(book.files().size, file => {
    book.entries
      .filter(entry => entry.file == file)
      .map(entry => [entry.from, entry.to, entry.tape, entry.bearing else 0, entry.slope])
  })
}

// Each trip after the first is an earlier one, usually with one thing changed. Some have no shots.
pub fn draw(edit rng: Rng) -> List<List<Row>> {
  var trips: List<List<Row>> = [List.filled_by(rng.between(1, 3), _ => draw_row(edit rng))]
  for _ in 0..rng.between(1, 4) {
    var rows = copy trips[rng.below(trips.size)]
    if not rows.is_empty() { maybe_change(edit rng, edit rows) }
    trips.push(rows)
  }

  rng.shuffle(edit trips)
  trips
}

fn draw_row(edit rng: Rng) -> Row {
  ends = rng.sample([0, 1, 2, 3, 4], 2)
  tape = [0, 8500, 10_000][rng.below(3)]
  [ends[0], ends[1], tape, [0, 10_500][rng.below(2)], [0, 2000, -90_000][rng.below(3)]]
}

fn maybe_change(edit rng: Rng, edit rows: List<Row>) {
  at = rng.below(rows.size)
  match rng.below(12) {
    0 => rows.clear()
    1 => _ = rows.remove(at)
    2 => rows.push(draw_row(edit rng))
    3 => rows.reverse()
    4 => rows[at].swap(0, 1)
    5 | 6 => {
      other = rng.below(names.size)
      if not rows[at][..2].has(other) { rows[at][rng.below(2)] = other }
    }
    7..=9 => rows[at][rng.between(2, 4)] += 1
    else => {}
  }
}

// The notes have any settings, fixes, comments, spacing and spellings.
pub fn written(edit rng: Rng, rows: [Row]) -> Text {
  extras = ["", "# a A 1 2 3", "*sd 0.3 3 3", "*declination 2", "*fix a 1 2 3"]
  var lines: List<Text> = ["*sd 0.05 {rng.between(1, 3)} 1"]
  for row in rows {
    if rng.chance(0.5) { lines.push(extras[rng.below(extras.size)]) }
    var words = row[..2].map(station => names[station][rng.below(names[station].size)])
    for value in row[2..] { words.push(spelled(edit rng, units(value))) }
    if row[3] == 0 and row[4] == -90_000 and rng.chance(0.5) { words[3] = "-" }
    if rng.chance(0.3) { words.push("# wet") }
    lines.push(words.join([" ", "\t", "   "][rng.below(3)]))
  }

  lines.join(["\n", "\r\n"][rng.below(2)])
}

fn spelled(edit rng: Rng, number: F64) -> Text {
  sign = if number < 0.0 or (number == 0.0 and rng.chance(0.5)) {
    "-"
  } else {
    ["", "+"][rng.below(2)]
  }

  size = number.abs()
  match rng.below(3) {
    0 => "{sign}{size}"
    1 => "{sign}0{size.to_fixed(4)}"
    else => "{sign}{size}e0"
  }
}

test "the drawn trips have plenty of copies, and plenty of sets with none" {
  var rng = random.new(0)
  expect 50 < List.filled_by(200, _ => draw(edit rng)).count(each => first_copy(each) is none) < 150
}
