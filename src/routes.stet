// Finds a survey's loops.
//
// All the fixed stations count as one place, since the step between any two is known. So a route
// from one of them to another is a loop too.
import graph
import ./survey { Survey }

// A shot, walked from its first station to its second or the other way.
pub data Step { shot: Size, is_forward: Bool }

pub fn Step.start(self, cave: Survey) -> Size {
  if @is_forward { cave.shots[@shot].from } else { cave.shots[@shot].to }
}

pub fn Step.end(self, cave: Survey) -> Size {
  if @is_forward { cave.shots[@shot].to } else { cave.shots[@shot].from }
}

// It ends where it starts, or else it runs from one fixed station to another.
pub type Route = List<Step>

// Returns a set of loops in which none is a sum of the others, and of which every loop is a sum.
//
// It rebuilds the survey outward from the fixed stations. A shot that joins two places that are
// already built closes a loop, along with the fewest built shots. That keeps loops short, so that a
// bad reading spoils few of them, and has few others to hide among.
pub fn find_loops(cave: Survey) -> List<Route> {
  first_fixed = cave.stations.find_where(station => station.fix is not none)
  places = List.filled_by(cave.stations.size, index => {
    if cave.stations[index].fix is not none and first_fixed is some(first) { first } else { index }
  })

  ends = cave.shots.map(shot => (places[shot.from], places[shot.to]))
  links = graph.Network.undirected(places.size, ends) else panic("a survey has under 2^30 shots")

  var loops = List<Route>(), search = graph.Search.new(places.size)
  var is_place_built = List.filled(places.size, false)
  var is_shot_built = List.filled(ends.size, false)
  for here in outward_order(links.graph, first_fixed) {
    for index, there in links.successors(here) {
      shot = Int(links.out_edges(here)[index])
      if is_shot_built[shot] or not (is_place_built[there] or there == here) { continue }

      // A place's first shot only attaches it.
      if is_place_built[here] or there == here {
        path = shortest_path(edit search, links, is_shot_built, here, there)
        var route = List.filled_by(path.edges.size, at => {
          Step { shot: path.edges[at], is_forward: ends[path.edges[at]].0 == path.nodes[at] }
        })

        route.push(Step { shot, is_forward: ends[shot].0 == there })
        loops.push(as_surveyed(cave, route))
      }

      is_shot_built[shot] = true
      is_place_built[here] = true
    }

    is_place_built[here] = true
  }

  loops
}

// Lists the places breadth first from `first`, and then each piece that isn't joined to it.
fn outward_order(links: graph.Graph, first: Size?) -> List<u32> {
  var is_listed = List.filled(links.node_count, false), order = List<u32>()
  if first is some(start) {
    // allow(slow-guard): it only checks a list of one
    order = links.mark_reached(edit is_listed, [start], (_, _) => true)
  }

  for start in 0..links.node_count {
    if not is_listed[start] {
      order.append(links.mark_reached(edit is_listed, [start], (_, _) => true))
    }
  }

  order
}

fn shortest_path(
  edit search: graph.Search,
  links: graph.Network,
  is_usable: [Bool],
  from: Size,
  to: Size,
) -> graph.ShortestPath {
  // allow(slow-guard): it only checks a list of one
  search.start([graph.Step { to: from, cost: 0 }])

  // Every shot costs the same, so the first path that reaches `to` is as short as any.
  while search.paths.cost(to) is none and search.next() is some((at, _)) {
    for index, shot in links.out_edges(at) {
      if is_usable[shot] {
        _ = search.relax(graph.Step { to: links.successors(at)[index], cost: 1, edge: shot })
      }
    }
  }

  search.paths.path(to) else panic("the built shots join all the built places of one piece")
}

// Turns a loop to run the way that its earliest shot does. It starts at a fixed station if it has
// one, and otherwise with that shot.
fn as_surveyed(cave: Survey, take route: Route) -> Route {
  earliest = route.min_by(step => step.shot) else panic("a loop has a shot")
  steps = if earliest.is_forward {
    route
  } else {
    route.reversed().map(step => Step { ..step, is_forward: not step.is_forward })
  }

  first = steps.find_where(step => cave.stations[step.start(cave)].fix is not none)
    else steps.find_min_by(step => step.shot)
    else panic("a loop has a shot")
  steps[first..] + steps[..first]
}

// The stations that a route passes, including both its ends.
pub fn stations_on(cave: Survey, route: [Step]) -> List<Size> {
  var stations: List<Size> = [route[0].start(cave)]
  for step in route { stations.push(step.end(cave)) }
  stations
}
