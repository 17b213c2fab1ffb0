// Finds a survey's loops.
//
// All the fixed stations count as one place, since the step between any two is known. So a route
// from one of them to another is a loop too.
import graph
import ./detours { Circuit }
import ./series
import ./survey { Survey }

// A shot, walked from its first station to its second or the other way.
pub data Step { shot: Size, is_forward: Bool }

pub fn Step.start(self, cave: Survey) -> Size {
  if @is_forward { cave.shots[@shot].from } else { cave.shots[@shot].to }
}

pub fn Step.end(self, cave: Survey) -> Size {
  if @is_forward { cave.shots[@shot].to } else { cave.shots[@shot].from }
}

// It ends where it starts, or else it runs from one fixed station to another.
pub type Route = List<Step>

// Returns a set of loops in which none is a sum of the others, and of which every loop is a sum.
// For each shot that's on a loop, it has a loop through that shot with the least total variance.
pub fn find_loops(cave: Survey) -> List<Route> {
  first_fixed = cave.stations.find_where(station => station.fix is not none)
  places = List.filled_by(cave.stations.size, index => {
    if cave.stations[index].fix is not none and first_fixed is some(first) { first } else { index }
  })

  ends = cave.shots.map(shot => (places[shot.from], places[shot.to]))
  links = graph.Network.undirected(places.size, ends) else panic("a survey has under 2^30 shots")
  variances = cave.shots.map(shot => shot.reading.variance())

  finder = detours.Finder.new(links, ends, variances)
  required = most_certain_loops(finder, places.size, ends, variances)
  full_set(finder, required, outward_shots(links, first_fixed))
    .map(circuit => as_surveyed(cave, steps_around(circuit, ends)))
}

// Returns a most certain loop for every shot that's on one. None is a sum of the others.
fn most_certain_loops(
  take whole: detours.Finder,
  place_count: Size,
  ends: [(Int, Int)],
  variances: [F64],
) -> List<Circuit> {
  var finder = whole, best = BestLoops { by_shot: List.filled(ends.size, none) }

  // Shots that are in series have the same loops, so one search does for them all.
  //
  // If a series has over half the variance of its own loop, a shot that's off that loop has no use
  // for it, since going around the rest of that loop is more certain. So it's set aside, which
  // leaves the good shots that it cut across in longer series, or on no loop.
  var rest = List<Size>()
  for shots in series.group(place_count, ends) {
    own = shots.sum(shot => variances[shot])
    if finder.loop_through(shots[0], below: 2.0 * own) is some(circuit) {
      best.offer(circuit, variances)
      finder.remove(shots[0])
    } else {
      rest.extend(shots)
    }
  }

  for indexes in series.group(place_count, rest.map(shot => ends[shot])) {
    circuit = finder.loop_through(rest[indexes[0]]) else panic("a series is on a loop")
    best.offer(circuit, variances)
  }

  best.chosen()
}

// Each shot's most certain loop so far, as its variance and its index in `loops`.
//
// A tie goes to the earlier loop, so all the shots rank the loops in one order. Each chosen loop
// then has a shot that's on none ranked above it, which is why none is a sum of the others.
type BestLoops { by_shot: List<(F64, Size)?>, loops: List<Circuit> = [] }

fn BestLoops.offer(edit self, take circuit: Circuit, variances: [F64]) {
  variance = circuit.sum(shot => variances[shot])
  var is_wanted = false
  for shot in circuit {
    if @by_shot[shot] is some((known, _)) and known <= variance { continue }
    @by_shot[shot] = (variance, @loops.size)
    is_wanted = true
  }

  if is_wanted { @loops.push(circuit) }
}

fn BestLoops.chosen(self) -> List<Circuit> {
  Set.of(@by_shot.filter_map(each => each.map(((_, index)) => index))).map(index => @loops[index])
}

// Returns the required loops, and as many more as make a full set.
//
// It takes the survey apart, a shot at a time. Removing a shot that's on a loop leaves one loop
// fewer, so it lists one loop through that shot, which no loop that's listed later can use. That's
// the shot's required loop if it has one left, and otherwise its most certain among the shots that
// remain. A shot that several required loops still need is put off until only one does. They can't
// all be put off, since the lowest ranked of those that are left has a shot that the others lack.
//
// Any order of `shots` would do, but taking the outermost first keeps the added loops short.
fn full_set(
  take whole: detours.Finder,
  required: [Circuit],
  take shots: List<Size>,
) -> List<Circuit> {
  var needed_by = List.filled(shots.size, Set<Size>())
  for index, circuit in required {
    for shot in circuit { needed_by[shot].add(index) }
  }

  var finder = whole, listed = List<Circuit>()
  var waiting = shots, is_put_off = List.filled(needed_by.size, false)
  while waiting.pop() is some(shot) {
    if needed_by[shot].size > 1 {
      is_put_off[shot] = true
      continue
    }

    if needed_by[shot].keys() is [index] {
      listed.push(required[index])
      for freed in required[index] {
        _ = needed_by[freed].swap_remove(index)
        if is_put_off[freed] and needed_by[freed].size == 1 { waiting.push(freed) }
      }
    } else if finder.loop_through(shot) is some(circuit) {
      listed.push(circuit)
    }

    finder.remove(shot)
  }

  listed.reversed()
}

// Lists each shot once, as soon as a walk outward from `first` has reached both its places.
fn outward_shots(links: graph.Network, first: Size?) -> List<Size> {
  var is_reached = List.filled(links.graph.node_count, false), shots = Set<Size>()
  for here in outward_order(links.graph, first) {
    is_reached[here] = true
    for index, there in links.successors(here) {
      if is_reached[there] { shots.add(links.out_edges(here)[index]) }
    }
  }

  shots.keys()
}

// Lists the places breadth first from `first`, and then each piece that isn't joined to it.
fn outward_order(links: graph.Graph, first: Size?) -> List<u32> {
  var is_listed = List.filled(links.node_count, false), order = List<u32>()
  if first is some(start) {
    // allow(slow-guard): it only checks a list of one
    order = links.mark_reached(edit is_listed, [start], (_, _) => true)
  }

  for start in 0..links.node_count {
    if not is_listed[start] {
      order.append(links.mark_reached(edit is_listed, [start], (_, _) => true))
    }
  }

  order
}

fn steps_around(circuit: [Size], ends: [(Int, Int)]) -> Route {
  var route = List<Step>(), place = ends[circuit[circuit.size - 1]].0
  for shot in circuit {
    (from, to) = ends[shot]
    route.push(Step { shot, is_forward: from == place })
    place = if from == place { to } else { from }
  }

  route
}

// Turns a loop to run the way that its earliest shot does. It starts at a fixed station if it has
// one, and otherwise with that shot.
fn as_surveyed(cave: Survey, take route: Route) -> Route {
  earliest = route.min_by(step => step.shot) else panic("a loop has a shot")
  steps = if earliest.is_forward {
    route
  } else {
    route.reversed().map(step => Step { ..step, is_forward: not step.is_forward })
  }

  first = steps.find_where(step => cave.stations[step.start(cave)].fix is not none)
    else steps.find_min_by(step => step.shot)
    else panic("a loop has a shot")
  steps[first..] + steps[..first]
}

// The stations that a route passes, including both its ends.
pub fn stations_on(cave: Survey, route: [Step]) -> List<Size> {
  var stations: List<Size> = [route[0].start(cave)]
  for step in route { stations.push(step.end(cave)) }
  stations
}
