// Measures how far a loop is from meeting itself, and judges that by the instruments' uncertainty.
import ./geometry { Matrix, Vector, zero_matrix, zero_vector }
import ./readings { Reading }
import ./routes { Route, Step }
import ./survey { Survey }

// In three dimensions, about one honest loop in 900 misses by more than this.
pub const max_good_sigmas = 4.0

pub type Closure {
  pub readonly error: Vector,  // where the readings end up, less where they should
  pub readonly sigmas: F64,
  covariance: Matrix,
}

pub fn Closure.new(error: Vector, covariance: Matrix) -> Closure {
  Closure { error, covariance, sigmas: geometry.sigmas(error, covariance) }
}

pub fn Closure.is_bad(self) -> Bool { @sigmas > max_good_sigmas }

// The closure that the loop would have if one of its readings were different.
pub fn Closure.replacing(self, written: Reading, other: Reading, is_forward: Bool) -> Closure {
  Closure.new(
    @error - walked(written, is_forward) + walked(other, is_forward),
    @covariance - written.covariance() + other.covariance(),
  )
}

pub data Loop { route: Route, closure: Closure }

// Returns the survey's loops, worst first.
pub fn measure_loops(cave: Survey) -> List<Loop> {
  routes.find_loops(cave)
    .map(route => Loop { route, closure: measure(cave, route) })
    .sorted_by(each => -each.closure.sigmas)
}

fn measure(cave: Survey, route: [Step]) -> Closure {
  var error = zero_vector, covariance = zero_matrix
  for step in route {
    reading = cave.shots[step.shot].reading
    error += walked(reading, step.is_forward)
    covariance += reading.covariance()
  }

  start = cave.stations[route[0].start(cave)]
  end = cave.stations[route[route.size - 1].end(cave)]
  if start.fix is some(from) and end.fix is some(to) { error -= to.position - from.position }
  Closure.new(error, covariance)
}

fn walked(reading: Reading, is_forward: Bool) -> Vector {
  if is_forward { reading.offset() } else { -reading.offset() }
}
