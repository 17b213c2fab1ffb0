// A slow model of the rules in README.md and NOTES.md. It works from a book's own numbers, and
// shares neither the parser nor any arithmetic with the program.
import ../routes { Step }
import ./books { Book, Entry, units }

// One of a shot's three independent errors: its direction, and its deviation in meters.
type Axis { direction: [F64; 3], deviation: F64 }

// The first is along the shot, the second across it, and the third above it.
fn axes(entry: Entry) -> [Axis; 3] {
  b = units((entry.bearing else 0) + entry.declination).to_radians()
  i = units(entry.slope).to_radians()
  var along = units(entry.kit.tape)
  var across = units(entry.tape) * i.cos() * units(entry.kit.compass).to_radians()
  var above = units(entry.tape) * units(entry.kit.clino).to_radians()
  if entry.tape <= entry.kit.tape {
    across = along
    above = along
  } else if 90_000 - entry.slope.abs() <= entry.kit.clino {
    across = above
  }

  if 5.0 * across < above { across = 0.2 * above }
  for sideways in [across, above] {
    if 5.0 * along < sideways { along = 0.2 * sideways }
  }

  [
    Axis { direction: [b.sin() * i.cos(), b.cos() * i.cos(), i.sin()], deviation: along },
    Axis { direction: [b.cos(), -b.sin(), 0.0], deviation: across },
    Axis { direction: [-b.sin() * i.sin(), -b.cos() * i.sin(), i.cos()], deviation: above },
  ]
}

// For each station, the lowest-numbered one that shots join it to.
pub fn pieces(book: Book) -> List<Size> {
  var lowest: List<Size> = List.filled_by(book.fixes.size, station => station)
  for _ in book.fixes {
    for entry in book.entries {
      both = min(lowest[entry.from], lowest[entry.to])
      lowest[entry.from] = both
      lowest[entry.to] = both
    }
  }

  lowest
}

// Shots join the two stations to each other, or else join each to a fixed station.
pub fn are_joined(book: Book, first: Size, second: Size) -> Bool {
  piece = pieces(book)
  piece[first] == piece[second]
    or (is_placed(book, piece, first) and is_placed(book, piece, second))
}

fn is_placed(book: Book, piece: [Size], station: Size) -> Bool {
  for other, fix in book.fixes {
    if fix is not none and piece[other] == piece[station] { return true }
  }

  false
}

// The stretches of the shots that aren't gone. Two shots are on the same loops if leaving one out
// leaves the other on none.
pub fn stretches(book: Book, gone: [Size]) -> List<List<Size>> {
  looped = book.shots_except(gone).filter(shot => is_on_loop(book, shot, gone))
  var found = List<List<Size>>()
  for shot in looped {
    if found.any(stretch => stretch.has(shot)) { continue }
    found.push(looped.filter(other => other == shot or not is_on_loop(book, other, gone + [shot])))
  }

  found
}

fn is_on_loop(book: Book, shot: Size, gone: [Size]) -> Bool {
  are_joined(book.without(gone + [shot]), book.entries[shot].from, book.entries[shot].to)
}

// The best fit of a book's shots. The covariance of the free stations is the inverse of RᵀR, where
// R is `root`.
pub data Fitted { positions: List<[F64; 3]?>, free: List<Size>, root: List<List<F64>> }

// Each station's place in the best fit, or none if its piece has no fixed station.
pub fn positions(book: Book) -> List<[F64; 3]?> { fitted(book).positions }

// The best fit, with this station put somewhere if nothing places it.
pub fn fitted_around(book: Book, station: Size) -> Fitted {
  var pinned = book
  if not is_placed(book, pieces(book), station) {
    pinned.fixes[station] = book.fixes.filter_map(fix => fix).first() else [0, 0, 0]
  }

  fitted(pinned)
}

fn fitted(book: Book) -> Fitted {
  piece = pieces(book)
  stations: List<Size> = List.filled_by(book.fixes.size, station => station)
  free = stations.filter(station => book.fixes[station] is none and is_placed(book, piece, station))

  // Measuring from a fixed station keeps a national grid's millions out of the equations.
  origin = book.fixes.filter_map(fix => fix).first() else [0, 0, 0]
  size = 3 * free.size
  var equations = List<List<F64>>()
  for entry in book.entries {
    for index, axis in axes(entry) {
      var row = List.filled(size + 1, 0.0)
      if index == 0 { row[size] = units(entry.tape) }
      for (station, sign) in [(entry.from, -1.0), (entry.to, 1.0)] {
        for k, part in axis.direction {
          if free.find(station) is some(slot) { row[3 * slot + k] = sign * part }
          if book.fixes[station] is some(at) { row[size] -= sign * part * units(at[k] - origin[k]) }
        }
      }

      equations.push(row.map(term => term / axis.deviation))
    }
  }

  root = triangle_of(equations, size, size + 1)
  solution = least_squares(equations, root)
  var found = book.fixes.map(fix => fix.map(at => [units(at[0]), units(at[1]), units(at[2])]))
  for slot, station in free {
    var at = [0.0, 0.0, 0.0]
    for k in 0..3 { at[k] = units(origin[k]) + solution[3 * slot + k] }
    found[station] = at
  }

  Fitted { positions: found, free, root }
}

pub fn Fitted.step(self, from: Size, to: Size) -> [F64; 3] {
  (some(start), some(end)) = (@positions[from], @positions[to]) else panic("they're joined")
  [end[0] - start[0], end[1] - start[1], end[2] - start[2]]
}

pub fn length(step: [F64; 3]) -> F64 { step.sum(part => part * part).sqrt() }

pub fn offset(entry: Entry) -> [F64; 3] {
  (along, tape) = (axes(entry)[0].direction, units(entry.tape))
  [along[0] * tape, along[1] * tape, along[2] * tape]
}

// How far a shot that wasn't in the fit is from it.
pub fn Fitted.misfit(self, entry: Entry) -> Misclosure {
  var error = offset(entry), spreads = List.filled(3 * @free.size, List.filled(3, 0.0))
  for k, meters in @step(entry.from, entry.to) {
    error[k] -= meters
    if @free.find(entry.to) is some(slot) { spreads[3 * slot + k][k] = 1.0 }
    if @free.find(entry.from) is some(slot) { spreads[3 * slot + k][k] = -1.0 }
    for i in 0..spreads.size {
      for j in 0..i { spreads[i][k] -= @root[j][i] * spreads[j][k] }
      spreads[i][k] /= @root[i][i]
    }
  }

  for axis in axes(entry) {
    spreads.push(axis.direction.map(part => part * axis.deviation))
  }

  judged(error, spreads)
}

// The misfit of one of the book's shots against the rest, or none if it isn't on a loop.
pub fn misfit(book: Book, shot: Size) -> Misclosure? {
  entry = book.entries[shot]
  others = book.without([shot])
  if not are_joined(others, entry.from, entry.to) { return none }
  fitted_around(others, entry.from).misfit(entry)
}

// How far a loop's readings end up from where they should, in meters and in standard deviations.
pub data Misclosure { error: [F64; 3], sigmas: F64 }

// A fiftieth of the last digit that's printed, or a millionth of a huge sigma. A national grid's
// coordinates are rounded to a nanometer, which is a thousandth of the least deviation that's
// drawn.
pub fn is_same_sigma(a: F64, b: F64) -> Bool { (a - b).abs() <= 0.002 + 1e-6 * b }

pub fn misclosure(book: Book, route: [Step]) -> Misclosure {
  var error = [0.0, 0.0, 0.0], spreads = List<List<F64>>()
  for step in route {
    entry = book.entries[step.shot]
    sign = if step.is_forward { 1.0 } else { -1.0 }
    for axis in axes(entry) {
      spreads.push(axis.direction.map(part => part * axis.deviation))
    }

    for k, part in axes(entry)[0].direction { error[k] += sign * part * units(entry.tape) }
  }

  if book.fixes[ends(book, route[0]).0] is some(start)
      and book.fixes[ends(book, route[route.size - 1]).1] is some(end) {
    // Each is rounded to a float first, as any reader of the notes has to.
    for k in 0..3 { error[k] -= units(end[k]) - units(start[k]) }
  }

  judged(error, spreads)
}

// Each spread is one independent error's direction, times its deviation.
fn judged(error: [F64; 3], spreads: [List<F64>]) -> Misclosure {
  // The covariance is RᵀR, so the error is as many deviations out as R⁻ᵀ makes it long.
  root = triangle_of(spreads, 3, 3)
  x = error[0] / root[0][0]
  y = (error[1] - root[0][1] * x) / root[1][1]
  z = (error[2] - root[0][2] * x - root[1][2] * y) / root[2][2]
  Misclosure { error, sigmas: (x * x + y * y + z * z).sqrt() }
}

fn ends(book: Book, step: Step) -> (Size, Size) {
  entry = book.entries[step.shot]
  if step.is_forward { (entry.from, entry.to) } else { (entry.to, entry.from) }
}

// Each equation has a term for each unknown, and then its right side.
fn least_squares(equations: [List<F64>], triangle: [List<F64>]) -> List<F64> {
  size = triangle.size
  rough = solved_upward(triangle, triangle.map(row => row[size]))

  // Where exact shots disagree wildly, rounding leaves that a micron out. So it's corrected by the
  // slope that remains, whose huge terms cancel exactly if their whole parts are added separately.
  var wholes = List.filled(size, 0.0), fractions = List.filled(size, 0.0)
  for row in equations {
    var residual = row[size]
    for j in 0..size { residual -= row[j] * rough[j] }
    for j in 0..size {
      term = row[j] * residual
      wholes[j] += term.round()
      fractions[j] += term - term.round()
    }
  }

  var slope = List.filled_by(size, i => wholes[i] + fractions[i])
  for i in 0..size {
    for j in 0..i { slope[i] -= triangle[j][i] * slope[j] }
    slope[i] /= triangle[i][i]
  }

  correction = solved_upward(triangle, slope)
  List.filled_by(size, i => rough[i] + correction[i])
}

fn solved_upward(triangle: [List<F64>], take right_side: List<F64>) -> List<F64> {
  var solution = right_side
  for i in reverse 0..solution.size {
    for j in i + 1..solution.size { solution[i] -= triangle[i][j] * solution[j] }
    solution[i] /= triangle[i][i]
  }

  solution
}

// Merges the rows into one dense triangle by Givens rotations, which stay accurate when the rows'
// sizes are very unlike.
fn triangle_of(rows: [List<F64>], height: Size, width: Size) -> List<List<F64>> {
  var triangle = List.filled(height, List.filled(width, 0.0))
  for given in rows {
    var row = copy given
    for i in 0..height {
      if row[i] == 0.0 { continue }
      length = triangle[i][i].hypot(row[i])
      (cos, sin) = (triangle[i][i] / length, row[i] / length)
      for j in i..width {
        upper = triangle[i][j]
        triangle[i][j] = cos * upper + sin * row[j]
        row[j] = cos * row[j] - sin * upper
      }
    }
  }

  triangle
}
