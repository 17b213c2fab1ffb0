// Tests a shot against the fit of other shots.
//
// The shot and that fit are two ways between its stations, so its misfit is a loop's closure.
import ./adjustment { Fit }
import ./closures { Closure }
import ./geometry { Matrix, Vector, zero_vector }
import ./network
import ./readings { Reading }
import ./survey { Fix, Survey }

// Fits just these shots. Each unplaced passage is pinned at one station, which doesn't bend it. So
// every station has a position, but two can only be compared if the shots or the fixes join them.
pub fn fit_of(cave: Survey, shots: [Size]) -> Fit {
  var kept = cave.with_only(shots)
  for passage in network.unplaced_passages(kept, network.place(kept)) {
    pin = Fix { position: zero_vector, source: survey.Source { file: "", line: 0 } }
    kept.add_fix(cave.stations[passage.stations[0]].name, pin) catch _ { panic("it's unplaced") }
  }

  adjustment.best_fit(kept)
}

// What a fit gives for the step from one station to another.
pub data Estimate { step: Vector, covariance: Matrix }

pub fn estimate(fit: Fit, from: Size, to: Size) -> Estimate {
  Estimate {
    step: fit.position(to) - fit.position(from),
    covariance: fit.covariance_of_sum([(to, 1.0), (from, -1.0)]),
  }
}

// The misfit of a reading of that step, which mustn't have been part of the fit.
pub fn Estimate.misfit(self, reading: Reading) -> Closure {
  Closure.new(reading.offset() - @step, reading.covariance() + @covariance)
}
