// Finds a survey's loops.
//
// It goes by `network.places`, so a route from one fixed station to another is a loop too.
import ./detours { Circuit, Gate }
import ./network
import ./survey { Survey }

// A shot, walked from its first station to its second or the other way.
pub data Step { shot: Size, is_forward: Bool }

pub fn Step.start(self, cave: Survey) -> Size {
  if @is_forward { cave.shots[@shot].from } else { cave.shots[@shot].to }
}

pub fn Step.end(self, cave: Survey) -> Size {
  if @is_forward { cave.shots[@shot].to } else { cave.shots[@shot].from }
}

// It ends where it starts, or else it runs from one fixed station to another.
pub type Route = List<Step>

// Returns the most certain set of loops in which none is a sum of the others, and of which every
// loop is a sum. The parts of that sum are each at least as certain as the loop itself, so for each
// shot that's on a loop, the set has a loop through that shot with the least total variance.
//
// This is de Pina's method for a minimum cycle basis. Each turn lists the most certain loop through
// one gate. No earlier loop goes through that gate, so no sum of them could take this one's place.
pub fn find_loops(cave: Survey) -> List<Route> {
  places = network.places(cave)
  ends: List<(Int, Int)> =
    cave.shots.map(shot => (places.of_station[shot.from], places.of_station[shot.to]))
  variances = cave.shots.map(shot => shot.reading.variance())
  var finder = detours.Finder(cave.stations.size, ends, variances)
  var gates = Gates(ends.size, finder.closing_shots(places.fixed else 0)), found = List<Route>()
  while gates.take_smallest() is some(gate) {
    circuit = finder.loop_through(gate)
    gates.close_to(circuit.shots, gate)
    found.push(as_surveyed(cave, steps_around(circuit, ends)))
  }

  found
}

// A gate for each loop that's still to be found. No loop that has been found goes through any.
type Gates {
  waiting: List<Gate?>,
  by_shot: List<Set<Size>>,     // the waiting gates that each shot is in
  by_size: Heap<(Size, Size)>,  // (size, index), where one whose size is out of date is ignored
}

fn Gates.new(shot_count: Size, closing_shots: [Size]) -> Gates {
  var gates = Gates { waiting: [], by_shot: List.filled(shot_count, Set<Size>()), by_size: Heap() }
  for index, shot in closing_shots {
    gates.waiting.push(Set.of([shot]))
    gates.by_shot[shot].add(index)
    gates.by_size.push((1, index), (a, b) => a < b)
  }

  gates
}

// Any order would do, but each of a gate's shots costs a search, and this keeps the gates small.
fn Gates.take_smallest(edit self) -> Gate? {
  while @by_size.pop((a, b) => a < b) is some((size, index)) {
    if @waiting[index]?.size != size { continue }
    gate = @waiting[index].take() else panic("it has a size")
    for shot in gate { _ = @by_shot[shot].swap_remove(index) }
    return gate
  }

  none
}

// The circuit goes through `used`. So it doesn't go through the sum of that and another such gate.
fn Gates.close_to(edit self, circuit: [Size], used: Gate) {
  var passed = Set<Size>()
  for shot in circuit {
    for index in @by_shot[shot] { toggle(edit passed, index) }
  }

  for index in passed {
    edit gate = @waiting[index] else panic("by_shot only has waiting gates")
    for shot in used {
      toggle(edit gate, shot)
      toggle(edit @by_shot[shot], index)
    }

    @by_size.push((gate.size, index), (a, b) => a < b)
  }
}

fn toggle(edit set: Set<Size>, item: Size) {
  if not set.swap_remove(item) { set.add(item) }
}

fn steps_around(circuit: Circuit, ends: [(Int, Int)]) -> Route {
  var route = List<Step>(), place: Int = circuit.start
  for shot in circuit.shots {
    (from, to) = ends[shot]
    route.push(Step { shot, is_forward: from == place })
    place = if from == place { to } else { from }
  }

  route
}

// Turns a loop to run the way that its earliest shot does. It starts at a fixed station if it has
// one, and otherwise with that shot.
fn as_surveyed(cave: Survey, take route: Route) -> Route {
  earliest = route.min_by(step => step.shot) else panic("a loop has a shot")
  steps = if earliest.is_forward {
    route
  } else {
    route.reversed().map(step => Step { ..step, is_forward: not step.is_forward })
  }

  first = steps.find_where(step => cave.stations[step.start(cave)].fix is not none)
    else steps.find_min_by(step => step.shot)
    else panic("a loop has a shot")
  steps[first..] + steps[..first]
}

// The stations that a route passes, including both its ends.
pub fn stations_on(cave: Survey, route: [Step]) -> List<Size> {
  var stations: List<Size> = [route[0].start(cave)]
  for step in route { stations.push(step.end(cave)) }
  stations
}
