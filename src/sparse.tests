import random
import vectors { vec3 }

fn random_vector(edit rng: random.Rng) -> Vector { vec3(rng.normal(), rng.normal(), rng.normal()) }

fn random_weight(edit rng: random.Rng) -> Matrix {
  Matrix.identity() * 0.1 + geometry.covariance_along(random_vector(edit rng))
}

test "solving recovers the unknowns that a right side was made from" (seed: u32) {
  var rng = random.new(seed)
  count = rng.between(2, 20)
  unknowns = List.filled_by(count, _ => random_vector(edit rng))
  var equations = Equations.new(count), right_side = List.filled(count, geometry.zero_vector)
  equations.anchor(0, Matrix.identity())
  right_side[0] += unknowns[0]
  for first in 1..count {
    for _ in 0..rng.between(1, 3) {
      second = rng.below(first)
      weight = random_weight(edit rng)
      equations.link(first, second, weight)
      right_side[first] += weight.apply(unknowns[first] - unknowns[second])
      right_side[second] -= weight.apply(unknowns[first] - unknowns[second])
    }
  }

  for index, value in factor(equations).solve(right_side) {
    expect (value - unknowns[index]).length() < 1e-9
  }
}

test "a tree doesn't fill in, even if its hub comes first" {
  var equations = Equations.new(50)
  equations.anchor(0, Matrix.identity())
  for spoke in 1..50 { equations.link(0, spoke, Matrix.identity()) }
  expect factor(equations).pivots.all(pivot => pivot.couplings.size <= 1)
}

test "equations with no single solution fail" {
  var equations = Equations.new(2)
  equations.link(0, 1, Matrix.identity())
  expect factor(equations) fails geometry.TooExtreme {}
}

// Random equations, and the pairs of unknowns that they link.
fn random_equations(edit rng: random.Rng, count: Size) -> (Equations, List<(Size, Size)>) {
  var equations = Equations.new(count), links = List<(Size, Size)>()
  for _ in 0..rng.between(1, 3) { equations.anchor(rng.below(count), random_weight(edit rng)) }
  for first in 1..count {
    for _ in 0..rng.between(1, 3) {
      second = rng.below(first)
      equations.link(first, second, random_weight(edit rng))
      links.push((first, second))
    }
  }

  (equations, links)
}

fn is_near(a: Matrix, b: Matrix) -> Bool {
  left = a - b
  [left.x, left.y, left.z].all(column => column.length() < 1e-9)
}

test "a sum's covariance is how far a pull on each of its terms moves it" (seed: u32) {
  var rng = random.new(seed)
  count = rng.between(2, 20)
  factors = factor(random_equations(edit rng, count).0)
  terms: List<(Size, F64)> =
    List.filled_by(rng.between(0, 4), _ => (rng.below(count), rng.normal()))
  columns = [vec3(1.0, 0.0, 0.0), vec3(0.0, 1.0, 0.0), vec3(0.0, 0.0, 1.0)].map(axis => {
    var pulls = List.filled(count, geometry.zero_vector), sum = geometry.zero_vector
    for (unknown, times) in terms { pulls[unknown] += axis * times }
    moves = factors.solve(pulls)
    for (unknown, times) in terms { sum += moves[unknown] * times }
    sum
  })

  expected = Matrix { x: columns[0], y: columns[1], z: columns[2] }
  expect is_near(factors.covariance_of_sum(terms), expected)
}

test "the covariances that are worked out together match those worked out one by one" (seed: u32) {
  var rng = random.new(seed)
  count = rng.between(2, 20)
  (equations, links) = random_equations(edit rng, count)
  factors = factor(equations)
  all = factors.covariances()
  for (a, b) in links {
    expect is_near(all.of_difference(a, b), factors.covariance_of_sum([(a, 1.0), (b, -1.0)]))
    expect is_near(all.of_difference(none, b), factors.covariance_of_sum([(b, 1.0)]))
  }
}

test "a very exact link's covariance isn't lost beside those of its ends" {
  var equations = Equations.new(3)
  equations.anchor(each(0..3), Matrix.identity() * 1e-3)
  equations.link(0, 1, Matrix.identity() * 1e12)
  equations.link(1, 2, Matrix.identity())
  expect is_near(factor(equations).covariances().of_difference(0, 1) * 1e12, Matrix.identity())
}
