// Finds a shot's most certain loop, by the detour between its two ends that has the least variance.
//
// This is Dijkstra's search, from both ends at once. The end that has done less work moves next, so
// a shot into a dead end, or from a place with very many shots, costs no more than its quiet side.
// graph.Search won't do, since its costs are u32s, and variances can differ by far more than that.
import graph

// A loop's shots, in order around it. The last is walked from its second place to its first.
pub type Circuit = List<Size>

// A place, and the total variance of a way to it or through it.
type Reached { variance: F64, place: Size }

fn is_nearer(a: Reached, b: Reached) -> Bool { a.variance < b.variance }

// The best way to a place so far, and the shot and the place that it came by.
type Way { variance: F64, previous: (Size, Size)? }

// The search from one end. It's reused, so that a search only costs as much as it visits.
type Side {
  ways: List<Way?>,  // for each place
  visited: List<Size> = [],
  queue: Heap<Reached> = Heap(),
  work: Int = 0,  // how many shots it has looked at
}

fn Side.restart(edit self, start: Size) {
  while @visited.pop() is some(place) { @ways[place] = none }
  @queue.clear()
  @work = 0
  _ = @offer(start, Way { variance: 0.0, previous: none })
}

// Keeps the way if it's the best to that place so far, and says whether it was.
fn Side.offer(edit self, place: Size, way: Way) -> Bool {
  match @ways[place] {
    some(known) => if known.variance <= way.variance { return false }
    none => @visited.push(place)
  }

  @ways[place] = way
  @queue.push(Reached { variance: way.variance, place }, is_nearer)
  true
}

// The shots that lead from a place back to this side's start.
fn Side.way_back(self, from: Size) -> List<Size> {
  var shots = List<Size>(), place = from
  while @ways[place] is some(way) and way.previous is some((shot, earlier)) {
    shots.push(shot)
    place = earlier
  }

  shots
}

pub type Finder {
  links: graph.Network,
  ends: List<(Int, Int)>,  // for each shot, as are the next two
  variances: List<F64>,
  is_removed: List<Bool>,
  sides: [Side; 2],
}

pub fn Finder.new(
  take links: graph.Network,
  take ends: List<(Int, Int)>,
  take variances: List<F64>,
) -> Finder {
  side = Side { ways: List.filled(links.graph.node_count, none) }
  is_removed = List.filled(ends.size, false)
  Finder { links, ends, variances, is_removed, sides: [side, side] }
}

// No later detour uses this shot.
pub fn Finder.remove(edit self, shot: Size) { @is_removed[shot] = true }

// Returns none if the shots that are left make no loop through it, or none `below` that variance.
pub fn Finder.loop_through(edit self, avoided: Size, below: F64? = none) -> Circuit? {
  (from, to) = @ends[avoided]
  detour_below = below.map(limit => limit - @variances[avoided])
  @sides[0].restart(from)
  @sides[1].restart(to)
  var best: Reached? = if from == to { Reached { variance: 0.0, place: from } } else { none }
  while @sides[0].queue.peek() is some(first) and @sides[1].queue.peek() is some(second) {
    // Any way that hasn't been found yet goes at least this far from each end.
    least = first.variance + second.variance
    if best is some(known) and known.variance <= least { break }
    if detour_below is some(limit) and limit <= least { break }

    first_work = @sides[0].work + @links.out_edges(first.place).size
    second_work = @sides[1].work + @links.out_edges(second.place).size
    @advance(if first_work <= second_work { 0 } else { 1 }, avoided, edit best)
  }

  meeting = try best
  if detour_below is some(limit) and limit <= meeting.variance { return none }
  @sides[0].way_back(meeting.place).reversed() + @sides[1].way_back(meeting.place) + [avoided]
}

// Follows the shots from one side's nearest place, and keeps the best meeting with the other side.
fn Finder.advance(edit self, side: Size, avoided: Size, edit best: Reached?) {
  here = @sides[side].queue.pop(is_nearer) else panic("the caller has seen it")
  if @sides[side].ways[here.place] is some(better) and better.variance < here.variance { return }

  @sides[side].work += @links.out_edges(here.place).size
  for index, shot in @links.out_edges(here.place) {
    if shot == avoided or @is_removed[shot] { continue }
    place = Int(@links.successors(here.place)[index])
    way = Way { variance: here.variance + @variances[shot], previous: (Int(shot), here.place) }
    if @sides[side].offer(place, way) and @sides[1 - side].ways[place] is some(rest) {
      variance = way.variance + rest.variance
      if best is some(known) and known.variance <= variance { continue }
      best = Reached { variance, place }
    }
  }
}
