// Finds the most certain loop through a gate, by the detour between the ends of one of its shots
// that has the least variance.
//
// This is Dijkstra's search, from both ends at once. The end that has done less work moves next, so
// a shot into a dead end, or from a place with very many shots, costs no more than its quiet side.
// graph.Search won't do, since its costs are u32s, and variances can differ by far more than that.
import graph

// A loop's shots, in order around it from the place where it starts.
pub data Circuit { start: Size, shots: List<Size> }

// A set of shots. A loop goes through it if it has an odd number of them.
pub type Gate = Set<Size>

// A search's nodes are two for each place, by whether it came by an odd number of the gate's shots.
fn node_at(place: Size, is_odd: Bool = false) -> Size {
  2 * place + if is_odd { 1 } else { 0 }
}

fn place_of(node: Size) -> Size { node / 2 }
fn is_odd(node: Size) -> Bool { node % 2 == 1 }

// A node, and the total variance of a way to it or through it.
type Reached { variance: F64, node: Size }

fn is_nearer(a: Reached, b: Reached) -> Bool { a.variance < b.variance }

// The best way to a node so far, and the shot and the node that it came by.
type Way { variance: F64, previous: (Size, Size)? }

// The search from one end. It's reused, so that a search only costs as much as it visits.
type Side {
  ways: List<Way?>,  // for each node
  visited: List<Size> = [],
  queue: Heap<Reached> = Heap(),
  work: Int = 0,  // how many shots it has looked at
}

fn Side.clear(edit self) {
  while @visited.pop() is some(node) { @ways[node] = none }
  @queue.clear()
  @work = 0
}

fn Side.restart(edit self, start: Size) {
  @clear()
  _ = @offer(start, Way { variance: 0.0, previous: none })
}

// Keeps the way if it's the best to that node so far, and says whether it was.
fn Side.offer(edit self, node: Size, way: Way) -> Bool {
  match @ways[node] {
    some(known) => if known.variance <= way.variance { return false }
    none => @visited.push(node)
  }

  @ways[node] = way
  @queue.push(Reached { variance: way.variance, node }, is_nearer)
  true
}

// The shots that lead from a node back to this side's start.
fn Side.way_back(self, from: Size) -> List<Size> {
  var shots = List<Size>(), node = from
  while @ways[node] is some(way) and way.previous is some((shot, earlier)) {
    shots.push(shot)
    node = earlier
  }

  shots
}

// What a shot is to the search that's under way.
type Role = plain | in_gate | avoided

pub type Finder {
  links: graph.Network,
  ends: List<(Int, Int)>,  // for each shot, as are the next two
  variances: List<F64>,
  roles: List<Role>,
  sides: [Side; 2],
}

pub fn Finder.new(
  place_count: Size,
  take ends: List<(Int, Int)>,
  take variances: List<F64>,
) -> Finder {
  links = graph.Network.undirected(place_count, ends) else panic("a survey has under 2^30 shots")
  side = Side { ways: List.filled(2 * place_count, none) }
  roles = List.filled(ends.size, Role.plain)
  Finder { links, ends, variances, roles, sides: [side, side] }
}

// Returns the shots that are left over once every place has its most certain way from `first`, or
// from the start of its own piece. Each closes one loop with those ways.
pub fn Finder.closing_shots(edit self, first: Size) -> List<Size> {
  var is_on_way = List.filled(@ends.size, false), meeting: Reached? = none
  place_count = @links.graph.node_count
  @sides[0].clear()
  for offset in 0..place_count {
    start = node_at((first + offset) % place_count)
    if @sides[0].ways[start] is not none { continue }
    _ = @sides[0].offer(start, Way { variance: 0.0, previous: none })
    while @sides[0].queue.peek() is not none { @advance(0, edit meeting) }
  }

  for way in @sides[0].ways {
    if way?.previous is some((shot, _)) { is_on_way[shot] = true }
  }

  shots: List<Size> = List.filled_by(@ends.size, shot => shot)
  shots.filter(shot => not is_on_way[shot])
}

// Up to this size, searching a gate once with no limit costs less than several rounds would.
const max_small_gate = 4

// The gate has to be made of closing shots, so that some loop goes through it.
//
// Most of a large gate's shots are far from its best loop, and the search from each would go a long
// way. So it looks for a short loop from all of them first, and doubles the limit until there's
// one.
pub fn Finder.loop_through(edit self, gate: Gate) -> Circuit {
  if gate.size > max_small_gate {
    var limit = gate.map(shot => @variances[shot]).sum() / F64(gate.size)
    while 0.0 < limit < F64.infinity() {
      limit *= 2.0
      if @loop_below(gate, limit) is some(circuit) { return circuit }
    }
  }

  @loop_below(gate, none) else panic("a closing shot is on a loop with no other")
}

fn Finder.loop_below(edit self, gate: Gate, limit: F64?) -> Circuit? {
  for shot in gate { @roles[shot] = :in_gate }

  // Once a shot has been tried, so has every loop that it's on.
  var best: List<Size>? = none, least = limit
  for shot in gate {
    @roles[shot] = :avoided
    meeting = @meet_around(shot, below: least) else continue
    best = @sides[0].way_back(meeting.node).reversed() + @sides[1].way_back(meeting.node) + [shot]
    least = meeting.variance + @variances[shot]
  }

  for shot in gate { @roles[shot] = :plain }
  @first_loop_in(try best)
}

// Returns where the searches from a shot's two ends meet best, if its loop is `below` that
// variance. They meet at a node, so between them they have an even number of the gate's other
// shots.
fn Finder.meet_around(edit self, shot: Size, below: F64?) -> Reached? {
  from = node_at(@ends[shot].0)
  to = node_at(@ends[shot].1)
  @sides[0].restart(from)
  @sides[1].restart(to)
  var best: Reached? = if from == to { Reached { variance: 0.0, node: from } } else { none }
  while @sides[0].queue.peek() is some(first) and @sides[1].queue.peek() is some(second) {
    // Any way that hasn't been found yet goes at least this far from each end.
    least = first.variance + second.variance
    if best is some(known) and known.variance <= least { break }
    if below is some(limit) and limit <= least + @variances[shot] { break }

    first_work = @sides[0].work + @links.out_edges(place_of(first.node)).size
    second_work = @sides[1].work + @links.out_edges(place_of(second.node)).size
    @advance(if first_work <= second_work { 0 } else { 1 }, edit best)
  }

  meeting = try best
  if below is some(limit) and limit <= meeting.variance + @variances[shot] { return none }
  meeting
}

// Follows the shots from one side's nearest node, and keeps the best meeting with the other side.
fn Finder.advance(edit self, side: Size, edit best: Reached?) {
  here = @sides[side].queue.pop(is_nearer) else panic("the caller has seen it")
  if @sides[side].ways[here.node] is some(better) and better.variance < here.variance { return }

  place = place_of(here.node)
  @sides[side].work += @links.out_edges(place).size
  for index, shot in @links.out_edges(place) {
    if @roles[shot] is :avoided { continue }
    node = node_at(@links.successors(place)[index], is_odd(here.node) != (@roles[shot] is :in_gate))
    way = Way { variance: here.variance + @variances[shot], previous: (Int(shot), here.node) }
    if @sides[side].offer(node, way) and @sides[1 - side].ways[node] is some(rest) {
      variance = way.variance + rest.variance
      if best is some(known) and known.variance <= variance { continue }
      best = Reached { variance, node }
    }
  }
}

// If rounding hides some shots' variances, the best way round may pass both nodes of a place. The
// part of the walk between those goes through the gate too, so this returns the first such part.
fn Finder.first_loop_in(self, walk: [Size]) -> Circuit {
  var place = @ends[walk[walk.size - 1]].0, left_at = Map<Int, Size>()
  for index, shot in walk {
    left_at[place] = index
    place = if @ends[shot].0 == place { @ends[shot].1 } else { @ends[shot].0 }
    if left_at.get(place) is some(start) {
      return Circuit { start: place, shots: walk[start..=index] }
    }
  }

  panic("a way round ends where it began")
}
