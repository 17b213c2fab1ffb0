// A slow model of the rules in NOTES.md. It works from a book's own numbers, and shares neither the
// parser nor any arithmetic with the program.
import ./books { Book, Entry, units }
import ./routes { Step }

// One of a shot's three independent errors: its direction, and its deviation in meters.
type Axis { direction: [F64; 3], deviation: F64 }

// The first is along the shot, the second across it, and the third above it.
fn axes(entry: Entry) -> [Axis; 3] {
  b = units((entry.bearing else 0) + entry.declination).to_radians()
  i = units(entry.slope).to_radians()
  var along = units(entry.kit.tape)
  var across = units(entry.tape) * i.cos() * units(entry.kit.compass).to_radians()
  var above = units(entry.tape) * units(entry.kit.clino).to_radians()
  if entry.tape <= entry.kit.tape {
    across = along
    above = along
  } else if 90_000 - entry.slope.abs() <= entry.kit.clino {
    across = above
  }

  for sideways in [across, above] {
    if 5.0 * along < sideways { along = 0.2 * sideways }
  }

  [
    Axis { direction: [b.sin() * i.cos(), b.cos() * i.cos(), i.sin()], deviation: along },
    Axis { direction: [b.cos(), -b.sin(), 0.0], deviation: across },
    Axis { direction: [-b.sin() * i.sin(), -b.cos() * i.sin(), i.cos()], deviation: above },
  ]
}

// For each station, the lowest-numbered one that shots join it to.
pub fn pieces(book: Book) -> List<Size> {
  var lowest: List<Size> = List.filled_by(book.fixes.size, station => station)
  for _ in book.fixes {
    for entry in book.entries {
      both = min(lowest[entry.from], lowest[entry.to])
      lowest[entry.from] = both
      lowest[entry.to] = both
    }
  }

  lowest
}

// Each station's place in the best fit, or none if its piece has no fixed station.
pub fn positions(book: Book) -> List<[F64; 3]?> {
  piece = pieces(book)
  stations = List.filled_by(book.fixes.size, station => station)
  fixed = stations.filter(station => book.fixes[station] is not none)
  free = stations.filter(station => {
    not fixed.has(station) and fixed.any(other => piece[other] == piece[station])
  })

  // Measuring from a fixed station keeps a national grid's millions out of the equations.
  origin = book.fixes.filter_map(fix => fix).first() else [0, 0, 0]
  size = 3 * free.size
  var equations = List<List<F64>>()
  for entry in book.entries {
    for index, axis in axes(entry) {
      var row = List.filled(size + 1, 0.0)
      if index == 0 { row[size] = units(entry.tape) }
      for (station, sign) in [(entry.from, -1.0), (entry.to, 1.0)] {
        for k, part in axis.direction {
          if free.find(station) is some(slot) { row[3 * slot + k] = sign * part }
          if book.fixes[station] is some(at) { row[size] -= sign * part * units(at[k] - origin[k]) }
        }
      }

      equations.push(row.map(term => term / axis.deviation))
    }
  }

  solution = least_squares(equations, size)
  var found = book.fixes.map(fix => fix.map(at => [units(at[0]), units(at[1]), units(at[2])]))
  for slot, station in free {
    var at = [0.0, 0.0, 0.0]
    for k in 0..3 { at[k] = units(origin[k]) + solution[3 * slot + k] }
    found[station] = at
  }

  found
}

// How far a loop's readings end up from where they should, in meters and in standard deviations.
pub data Misclosure { error: [F64; 3], sigmas: F64 }

pub fn misclosure(book: Book, route: [Step]) -> Misclosure {
  var error = [0.0, 0.0, 0.0], spreads = List<List<F64>>()
  for step in route {
    entry = book.entries[step.shot]
    sign = if step.is_forward { 1.0 } else { -1.0 }
    for axis in axes(entry) {
      spreads.push(axis.direction.map(part => part * axis.deviation))
    }

    for k, part in axes(entry)[0].direction { error[k] += sign * part * units(entry.tape) }
  }

  if book.fixes[ends(book, route[0]).0] is some(start)
      and book.fixes[ends(book, route[route.size - 1]).1] is some(end) {
    // Each is rounded to a float first, as any reader of the notes has to.
    for k in 0..3 { error[k] -= units(end[k]) - units(start[k]) }
  }

  // The loop's covariance is RᵀR, so the error is as many deviations out as R⁻ᵀ makes it long.
  root = triangle_of(spreads, 3, 3)
  x = error[0] / root[0][0]
  y = (error[1] - root[0][1] * x) / root[1][1]
  z = (error[2] - root[0][2] * x - root[1][2] * y) / root[2][2]
  Misclosure { error, sigmas: (x * x + y * y + z * z).sqrt() }
}

fn ends(book: Book, step: Step) -> (Size, Size) {
  entry = book.entries[step.shot]
  if step.is_forward { (entry.from, entry.to) } else { (entry.to, entry.from) }
}

// Each equation has a term for each unknown, and then its right side.
fn least_squares(equations: [List<F64>], size: Size) -> List<F64> {
  triangle = triangle_of(equations, size, size + 1)
  rough = solved_upward(triangle, triangle.map(row => row[size]))

  // Where exact shots disagree wildly, rounding leaves that a micron out. So it's corrected by the
  // slope that remains, whose huge terms cancel exactly if their whole parts are added separately.
  var wholes = List.filled(size, 0.0), fractions = List.filled(size, 0.0)
  for row in equations {
    var residual = row[size]
    for j in 0..size { residual -= row[j] * rough[j] }
    for j in 0..size {
      term = row[j] * residual
      wholes[j] += term.round()
      fractions[j] += term - term.round()
    }
  }

  var slope = List.filled_by(size, i => wholes[i] + fractions[i])
  for i in 0..size {
    for j in 0..i { slope[i] -= triangle[j][i] * slope[j] }
    slope[i] /= triangle[i][i]
  }

  correction = solved_upward(triangle, slope)
  List.filled_by(size, i => rough[i] + correction[i])
}

fn solved_upward(triangle: [List<F64>], take right_side: List<F64>) -> List<F64> {
  var solution = right_side
  for i in reverse 0..solution.size {
    for j in i + 1..solution.size { solution[i] -= triangle[i][j] * solution[j] }
    solution[i] /= triangle[i][i]
  }

  solution
}

// Merges the rows into one dense triangle by Givens rotations, which stay accurate when the rows'
// sizes are very unlike.
fn triangle_of(rows: [List<F64>], height: Size, width: Size) -> List<List<F64>> {
  var triangle = List.filled(height, List.filled(width, 0.0))
  for given in rows {
    var row = copy given
    for i in 0..height {
      if row[i] == 0.0 { continue }
      length = triangle[i][i].hypot(row[i])
      (cos, sin) = (triangle[i][i] / length, row[i] / length)
      for j in i..width {
        upper = triangle[i][j]
        triangle[i][j] = cos * upper + sin * row[j]
        row[j] = cos * row[j] - sin * upper
      }
    }
  }

  triangle
}
