// Gives the fit without any one shot of a stretch, with no more fitting.
//
// A stretch's shots join pieces of the cave in a ring, and nothing else joins those. With one shot
// left out, each piece keeps its own shape, and the rest are taken as written. Leaving out another
// instead only moves the pieces between the two, by the stretch's misfit.
import graph
import ./adjustment { Fit }
import ./geometry { Vector }
import ./misfits { Estimate }
import ./network
import ./routes { Step }
import ./survey { Shot, Survey }

pub type Ring {
  pub readonly shots: List<Size>,  // in order around it, where the shot at turn n leads to piece n
  pieces: List<Size?>,             // for each station that's joined to the ring
  fit: read Fit,
  left_out: Shot,     // the shot at turn 0, which that fit is without
  bridged: Estimate,  // what that fit gives between its stations
  misfit: Vector,
}

// `fit` is of the remaining shots, which include the stretch, apart from `first`.
pub fn Ring.new(cave: Survey, remaining: [Size], stretch: [Size], first: Size, fit: Fit) -> Ring {
  groups = groups_without(cave, remaining, Set.of(stretch))
  var exits = Map<Size, List<Step>>()
  for shot in stretch {
    for is_forward in [true, false] {
      step = Step { shot, is_forward }
      exits.get_or_insert(groups[step.start(cave)], []).push(step)
    }
  }

  var step = Step { shot: first, is_forward: true }, shots = List<Size>(), turns = Map<Size, Size>()
  loop {
    group = groups[step.end(cave)]
    turns[group] = shots.size
    shots.push(step.shot)
    if shots.size == stretch.size { break }
    step = exits.get(group)?.first_where(exit => exit.shot != step.shot)
      else panic("a stretch leaves each piece by another shot")
  }

  left_out = cave.shots[first]
  bridged = misfits.estimate(fit, left_out.from, left_out.to)
  misfit = left_out.reading.offset() - bridged.step
  Ring { shots, pieces: groups.map(group => turns.get(group)), fit, left_out, bridged, misfit }
}

// A number for each station, which it shares with those that the other shots or the fixes join it
// to.
fn groups_without(cave: Survey, remaining: [Size], stretch: Set<Size>) -> List<Size> {
  places = network.places(cave).of_station
  var groups = graph.UnionFind.new()
  for index in remaining {
    shot = cave.shots[index]
    if not stretch.has(index) { _ = groups.union(places[shot.from], places[shot.to]) }
  }

  places.map(place => groups.find(place))
}

// Whether leaving out the shot at this turn, and not the first, moves the station by the misfit.
fn Ring.is_moved(self, turn: Size, station: Size) -> Bool {
  (@pieces[station] else panic("the station is joined to the ring")) < turn
}

// Where a station is in the fit without the shot at this turn. The origin differs for each turn.
fn Ring.position(self, turn: Size, station: Size) -> Vector {
  if @is_moved(turn, station) { @fit.position(station) + @misfit } else { @fit.position(station) }
}

// What the fit without the shot at this turn gives between that shot's own stations.
pub fn Ring.across(self, cave: Survey, turn: Size) -> Estimate {
  shot = cave.shots[@shots[turn]]
  Estimate {
    step: @position(turn, shot.to) - @position(turn, shot.from),
    covariance: @bridged.covariance + (@left_out.reading.covariance() - shot.reading.covariance()),
  }
}

// What the fit without the shot at this turn gives between any two stations joined to the ring.
pub fn Ring.between(self, turn: Size, from: Size, to: Size) -> Estimate {
  // If just one of them is moved, the step takes in the misfit, and so the errors that are in that.
  times = match (@is_moved(turn, from), @is_moved(turn, to)) {
    (false, true) => 1.0
    (true, false) => -1.0
    else => 0.0
  }

  terms: List<(Size, F64)> = [
    (to, 1.0),
    (from, -1.0),
    (@left_out.to, -times),
    (@left_out.from, times),
  ]
  Estimate {
    step: @position(turn, to) - @position(turn, from),
    covariance: @fit.covariance_of_sum(terms) + @left_out.reading.covariance() * times.abs(),
  }
}

// The station that's nearest to `offset` from `start`, in the fit without the shot at this turn.
// It's joined to the ring, and isn't one of that shot's own.
pub fn Ring.nearest(self, cave: Survey, turn: Size, start: Size, offset: Vector) -> Size? {
  shot = cave.shots[@shots[turn]]
  target = @position(turn, start) + offset
  var best: Size? = none, least = F64.infinity()
  for station, piece in @pieces {
    if piece is none or station == shot.from or station == shot.to { continue }
    squared = (@position(turn, station) - target).length_squared()
    if squared < least {
      best = station
      least = squared
    }
  }

  best
}
