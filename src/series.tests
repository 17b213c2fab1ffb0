import random

test "a loop's shots are in series on both sides of a side loop, and a dead end is in none" {
  ends = [(0, 1), (1, 2), (1, 2), (2, 3), (3, 0), (3, 4), (4, 4)]
  expect group(5, ends) == [[0, 3, 4], [1], [2], [6]]
}

// Whether a shot is still on a loop once another is gone.
fn is_on_loop(ends: [(Int, Int)], shot: Size, gone: Size) -> Bool {
  var pieces = graph.UnionFind.new()
  for index, (from, to) in ends {
    if index != shot and index != gone { _ = pieces.union(from, to) }
  }

  pieces.find(ends[shot].0) == pieces.find(ends[shot].1)
}

test "two shots are in series just if removing one leaves the other on no loop" (seed: u32) {
  var rng = random.new(seed)
  places = rng.between(1, 20)
  ends = List.filled_by(rng.below(2 * places), _ => (rng.below(places), rng.below(places)))
  found = group(places, ends)
  for shot in 0..ends.size {
    own = found.filter(shots => shots.has(shot))
    expect own.size == if is_on_loop(ends, shot, gone: shot) { 1 } else { 0 }
    [shots] = own else continue
    for other in 0..ends.size {
      if other != shot {
        expect shots.has(other) == not is_on_loop(ends, shot, gone: other)
      }
    }
  }
}
