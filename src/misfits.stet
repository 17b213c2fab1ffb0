// Tests a shot against the fit of other shots.
//
// The shot and that fit are two ways between its stations, so its misfit is a loop's closure.
import ./adjustment { Bend, Fit }
import ./closures { Closure }
import ./geometry { Matrix, Vector, inverse_root }
import ./network
import ./readings { Reading }
import ./sparse
import ./survey { Survey }

// Fits just these shots. Each unplaced passage is pinned at one station, which doesn't bend it. So
// every station has a position, but two can only be compared if the shots or the fixes join them.
pub fn fit_of(cave: Survey, shots: [Size]) -> Fit {
  kept = cave.with_only(shots)
  unplaced = network.unplaced_passages(kept, network.place(kept))
  adjustment.best_fit(kept, pinned: unplaced.map(passage => passage.stations[0]))
}

// What a fit gives for the step from one station to another.
pub data Estimate { step: Vector, covariance: Matrix }

pub fn estimate(fit: Fit, from: Size, to: Size) -> Estimate {
  Estimate {
    step: fit.position(to) - fit.position(from),
    covariance: fit.covariance_of_sum([(to, 1.0), (from, -1.0)]),
  }
}

// The misfit of a reading of that step, which mustn't have been part of the fit.
pub fn Estimate.misfit(self, reading: Reading) -> Closure {
  Closure.new(reading.offset() - @step, reading.covariance() + @covariance)
}

// The sigma of each tested shot against the rest of `shots`, which has to have it on a loop. `fit`
// is of `shots`, and may have others too if they're on no loop.
pub fn sigmas_of(cave: Survey, shots: [Size], fit: Fit, tested: [Size]) -> List<F64> {
  bends = fit.bends(tested.map(index => cave.shots[index]))
  List.filled_by(tested.size, at => {
    shot = cave.shots[tested[at]]
    if sigmas_from_bend(shot.reading.covariance(), bends[at]) is some(sigmas) { return sigmas }
    others = fit_of(cave, shots.filter(other => other != tested[at]))
    estimate(others, shot.from, shot.to).misfit(shot.reading).sigmas
  })
}

// A shot that's some 100,000 times as exact as its loops is past the first. The second catches the
// rounding error that a very lopsided neighbor adds. Within both, a sigma is good to four digits.
const max_stiffness = 1e12
const max_skew = 1e-4

// A shot's sigma against the others equals its bend divided by the bend that would be expected,
// which saves a fit for each shot. It's none if the shot is so stiff that rounding swamps that.
fn sigmas_from_bend(covariance: Matrix, bend: Bend) -> F64? {
  expected = covariance - bend.fit_covariance
  root = inverse_root(expected) catch _ { return none }

  // A covariance is symmetric, so this is all rounding error.
  skew = root * (expected - expected.transpose()) * root.transpose()
  is_accurate = sparse.weight_ratio(covariance, root) <= max_stiffness
    and skew.x.length() + skew.y.length() + skew.z.length() <= max_skew
  if is_accurate { geometry.sigmas(bend.residual, expected) } else { none }
}
