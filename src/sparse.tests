import random
import vectors { vec3 }

fn random_vector(edit rng: random.Rng) -> Vector { vec3(rng.normal(), rng.normal(), rng.normal()) }

fn random_weight(edit rng: random.Rng) -> Matrix {
  Matrix.identity() * 0.1 + geometry.covariance_along(random_vector(edit rng))
}

test "solving recovers the unknowns that a right side was made from" (seed: u32) {
  var rng = random.new(seed)
  count = rng.between(2, 20)
  unknowns = List.filled_by(count, _ => random_vector(edit rng))
  var equations = Equations.new(count), right_side = List.filled(count, geometry.zero_vector)
  equations.anchor(0, Matrix.identity())
  right_side[0] += unknowns[0]
  for first in 1..count {
    for _ in 0..rng.between(1, 3) {
      second = rng.below(first)
      weight = random_weight(edit rng)
      equations.link(first, second, weight)
      right_side[first] += weight.apply(unknowns[first] - unknowns[second])
      right_side[second] -= weight.apply(unknowns[first] - unknowns[second])
    }
  }

  for index, value in factor(equations).solve(right_side) {
    expect (value - unknowns[index]).length() < 1e-9
  }
}

test "a tree doesn't fill in, even if its hub comes first" {
  var equations = Equations.new(50)
  equations.anchor(0, Matrix.identity())
  for spoke in 1..50 { equations.link(0, spoke, Matrix.identity()) }
  expect factor(equations).pivots.all(pivot => pivot.couplings.size <= 1)
}

test "equations with no single solution fail" {
  var equations = Equations.new(2)
  equations.link(0, 1, Matrix.identity())
  expect factor(equations) fails geometry.TooExtreme {}
}
