// Spreads the error of all the loops at once, by weighted least squares.
//
// It finds the positions that minimize the sum, over the shots, of rᵀ C⁻¹ r, where r is how far a
// shot has to bend to fit, and C is its covariance.
import ./geometry { Matrix, TooExtreme, Vector, inverse_root, zero_vector }
import ./network
import ./sparse
import ./survey { Shot, Survey }

// The problem is linear, so the first pass solves it, and later ones only remove rounding error.
const max_passes = 20
const settled_meters = 1e-5  // This is a hundredth of the last digit that the report shows.

// A shot that has a position at each end.
type Observation { from: Size, to: Size, offset: Vector, weight: Matrix }

// Returns each station's adjusted position, or none if nothing joins it to a fixed station.
pub fn adjust(cave: Survey) -> List<Vector?> {
  claim if succeeds { network.keeps_fixes(cave, result) }
  claim if succeeds { network.follows_every_shot(cave, result) }
  claim if succeeds { network.invents_nothing(cave, result) }

  best_fit(cave).positions
}

// The adjusted positions, and what it takes to say how certain they are.
pub type Fit {
  positions: List<Vector?>,
  unknowns: List<Size?>,  // for each station
  observations: List<Observation>,
  factors: sparse.Factors,
}

// The `pinned` stations stay where `network.place` puts them, as fixed ones do.
pub fn best_fit(cave: Survey, pinned: [Size] = []) -> Fit {
  claim if succeeds { network.keeps_fixes(cave, result.positions) }
  claim if succeeds { network.follows_every_shot(cave, result.positions) }
  claim if succeeds and pinned.is_empty() { network.invents_nothing(cave, result.positions) }

  var positions = network.place(cave, pinned), is_pinned = List.filled(cave.stations.size, false)
  for station in pinned { is_pinned[station] = true }

  // Only a station that's placed and isn't fixed or pinned is an unknown, so no other can move.
  var unknowns = List<Size?>(), unknown_count = 0
  for index, station in cave.stations {
    invariant every at in 0..index { unknowns[at] is none or cave.stations[at].fix is none }

    is_free = station.fix is none and not is_pinned[index] and positions[index] is not none
    unknowns.push(if is_free { unknown_count } else { none })
    if is_free { unknown_count += 1 }
  }

  observations = observe(cave, positions)
  factors = sparse.factor(normal_equations(observations, unknowns, unknown_count))
  for _ in 0..max_passes {
    moves = factors.solve(pulls(observations, positions, unknowns, unknown_count))
    for index, unknown in unknowns {
      if unknown is some(slot) and positions[index] is some(position) {
        positions[index] = position + moves[slot]
      }
    }

    // A NaN never settles.
    if moves.all(move => move.length() <= settled_meters) {
      return Fit { positions, unknowns, observations, factors }
    }
  }

  fail TooExtreme {}
}

pub fn Fit.position(self, station: Size) -> Vector {
  @positions[station] else panic("the station is placed")
}

// The covariance of a sum of stations' positions, each times its number. A fixed one is exact.
pub fn Fit.covariance_of_sum(self, terms: [(Size, F64)]) -> Matrix {
  free = terms.filter_map(((station, times)) => some((try @unknowns[station], times)))
  @factors.covariance_of_sum(free)
}

// How far a shot is from a fit that it's part of, and that fit's covariance between its stations.
pub data Bend { residual: Vector, fit_covariance: Matrix }

pub fn Fit.bends(self, shots: [Shot]) -> List<Bend> {
  // A very exact shot bends by less than a position's last bit. Another pass finds what's below
  // that.
  count = @unknowns.count(unknown => unknown is not none)
  moves = @factors.solve(pulls(@observations, @positions, @unknowns, count))
  covariances = @factors.covariances()
  shots.map(shot => {
    var residual = shot.reading.offset() - (@position(shot.to) - @position(shot.from))
    if @unknowns[shot.from] is some(from) { residual += moves[from] }
    if @unknowns[shot.to] is some(to) { residual -= moves[to] }
    fit_covariance = covariances.of_difference(@unknowns[shot.from], @unknowns[shot.to])
    Bend { residual, fit_covariance }
  })
}

fn observe(cave: Survey, positions: [Vector?]) -> List<Observation> {
  var observations = List<Observation>()
  for shot in cave.shots {
    if positions[shot.from] is none { continue }
    root = inverse_root(shot.reading.covariance())
    weight = root.transpose() * root
    observations.push(Observation {
      from: shot.from,
      to: shot.to,
      offset: shot.reading.offset(),
      weight,
    })
  }

  observations
}

fn normal_equations(
  observations: [Observation],
  unknowns: [Size?],
  count: Size,
) -> sparse.Equations {
  var equations = sparse.Equations.new(count)
  for shot in observations {
    match (unknowns[shot.from], unknowns[shot.to]) {
      (some(from), some(to)) => equations.link(from, to, shot.weight)
      (some(free), none) | (none, some(free)) => equations.anchor(free, shot.weight)
      (none, none) => {}
    }
  }

  equations
}

// How hard the shots pull on each unknown, as if they were springs. At the best fit, all are zero.
fn pulls(
  observations: [Observation],
  positions: [Vector?],
  unknowns: [Size?],
  count: Size,
) -> List<Vector> {
  var totals = List.filled(count, Total {})
  for shot in observations {
    start = positions[shot.from] else panic("an observation's ends are placed")
    end = positions[shot.to] else panic("an observation's ends are placed")
    pull = shot.weight.apply(shot.offset - (end - start))
    if unknowns[shot.from] is some(from) { totals[from].add(-pull) }
    if unknowns[shot.to] is some(to) { totals[to].add(pull) }
  }

  totals.map(total => total.rounded + total.lost)
}

// A sum that keeps what rounding takes from it, by Knuth's two-sum. Very exact shots that disagree
// pull so hard against each other that a rough shot's pull would otherwise vanish beside theirs.
type Total { rounded: Vector = zero_vector, lost: Vector = zero_vector }

fn Total.add(edit self, term: Vector) {
  sum = @rounded + term
  added = sum - @rounded
  @lost += (@rounded - (sum - added)) + (term - added)
  @rounded = sum
}
