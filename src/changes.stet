// Tries each single change on each shot of a stretch, to see which would make it fit.
import ./closures { Closure }
import ./geometry { TooExtreme, Vector }
import ./misfits { Estimate }
import ./network
import ./readings { Bearing, Distance, Inclination, Reading }
import ./rings { Ring }
import ./survey { Survey }

// Each holds what to write in place of what's there.
pub type Correction =
  | tape(Distance)
  | bearing(Bearing)
  | inclination(Inclination)
  | swap
  | first_station(Size)
  | second_station(Size)

// `sigmas` is the changed shot's.
pub data Change { shot: Size, correction: Correction, sigmas: F64 }

// Returns all the changes that fit: by sigma as it's printed, then in the notes' order, and then in
// the order that they're tried.
pub fn find_changes(cave: Survey, ring: Ring) -> List<Change> {
  claim if succeeds {
    every change in result { not (change.sigmas > 4.0) }
  }

  is_replaceable = find_replaceable(cave)
  var found = List<Change>()
  for turn, shot in ring.shots {
    for (correction, misfit) in trials(cave, ring, turn, is_replaceable) {
      if not misfit.is_bad() {
        found.push(Change { shot, correction, sigmas: misfit.sigmas })
      }
    }
  }

  // These sigmas all have one digit before the point, so they sort as text.
  found.sorted_by(change => (change.sigmas.to_fixed(1), change.shot))
}

// Whether each station may be replaced: it's fixed, has three or more shots, or has shots in two
// files. That's in the whole notes, whatever has been set aside.
fn find_replaceable(cave: Survey) -> List<Bool> {
  shots_at = network.shots_by_station(cave)
  List.filled_by(cave.stations.size, station => {
    cave.stations[station].fix is not none or match shots_at[station] {
      [] | [_] => false
      [first, second] => cave.shots[first].source.file != cave.shots[second].source.file
      else => true
    }
  })
}

// Each correction of the shot at this turn, with the misfit that it would leave.
fn trials(
  cave: Survey,
  ring: Ring,
  turn: Size,
  is_replaceable: [Bool],
) -> List<(Correction, Closure)> {
  shot = cave.shots[ring.shots[turn]]
  written = shot.reading
  fitted = ring.across(cave, turn)
  tape = tape_of(fitted.step)
  var tried: List<(Correction, Closure)> = [
    (:tape(tape), fitted.misfit(Reading { ..written, tape })),
  ]
  if written.inclination.abs() != 90.0 {
    bearing = bearing_of(fitted.step, written.declination)
    tried.push((:bearing(bearing), fitted.misfit(Reading { ..written, bearing })))
    inclination = inclination_of(fitted.step)
    tried.push((:inclination(inclination), fitted.misfit(Reading { ..written, inclination })))
  }

  tried.push((:swap, Estimate { ..fitted, step: -fitted.step }.misfit(written)))
  if is_replaceable[shot.from]
      and ring.nearest(cave, turn, shot.to, -written.offset()) is some(from) {
    tried.push((:first_station(from), ring.between(turn, from, shot.to).misfit(written)))
  }

  if is_replaceable[shot.to] and ring.nearest(cave, turn, shot.from, written.offset()) is some(to) {
    tried.push((:second_station(to), ring.between(turn, shot.from, to).misfit(written)))
  }

  tried
}

// A step's readings are rounded as they'd be written, before they're tested.

fn tape_of(step: Vector) -> Distance {
  Distance.of(step.length().round_to(2)) else fail TooExtreme {}
}

fn bearing_of(step: Vector, declination: F64) -> Bearing {
  exact = (step.x.atan2(step.y).to_degrees() - declination).floor_mod(360.0)
  Bearing.of(exact.round_to(1).floor_mod(360.0)) else fail TooExtreme {}
}

fn inclination_of(step: Vector) -> Inclination {
  Inclination.of(step.z.atan2(step.xy().length()).to_degrees().round_to(1)) else fail TooExtreme {}
}
