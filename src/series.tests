import random

fn leaders_of(places: Size, ends: [(Int, Int)]) -> List<Size?> {
  leaders(graph.Network.undirected(places, ends) else panic("the ends are places"))
}

test "a loop's shots are in series on both sides of a side loop, and a dead end is in none" {
  ends = [(0, 1), (1, 2), (1, 2), (2, 3), (3, 0), (3, 4), (4, 4)]
  expect leaders_of(5, ends) == [0, 1, 2, 0, 0, none, 6]
}

// Whether a shot is still on a loop once another is gone.
fn is_on_loop(ends: [(Int, Int)], shot: Size, gone: Size) -> Bool {
  var pieces = graph.UnionFind.new()
  for index, (from, to) in ends {
    if index != shot and index != gone { _ = pieces.union(from, to) }
  }

  pieces.find(ends[shot].0) == pieces.find(ends[shot].1)
}

test "two shots are in series just if removing one leaves the other on no loop" (seed: u32) {
  var rng = random.new(seed)
  places = rng.between(1, 20)
  ends = List.filled_by(rng.below(2 * places), _ => (rng.below(places), rng.below(places)))
  found = leaders_of(places, ends)
  for shot in 0..ends.size {
    expect (found[shot] is not none) == is_on_loop(ends, shot, gone: shot)
    leader = found[shot] else continue
    expect found[leader] == leader
    for other in 0..shot {
      expect (found[other] == leader) == not is_on_loop(ends, shot, gone: other)
    }
  }
}
