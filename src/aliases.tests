import random

test "ties carry through, and may be repeated" {
  found = Aliases.new([("a", "b"), ("c", "d"), ("x", "y"), ("d", "b"), ("a", "c"), ("b", "a")])
  expect found.leader(each("b", "c", "d")) == found.leader("a")
  expect found.leader("x") == found.leader("y") and found.leader("x") != found.leader("a")
  expect found.leader("z") == "z"
}

// The model: all the names that a chain of pairs leads to from this one.
fn reached_from(name: Str, pairs: [(Text, Text)]) -> Set<Text> {
  var reached = Set<Text>()
  reached.add(name)
  for _ in pairs {
    for (first, second) in pairs {
      if reached.has(first) or reached.has(second) { reached.extend([first, second]) }
    }
  }

  reached
}

test "two names have one leader just if a chain of ties joins them" (seed: u32) {
  var rng = random.new(seed)
  names = List.filled_by(rng.between(2, 16), at => "n{at}")
  pairs = List.filled_by(rng.below(16), _ => {
    (names[rng.below(names.size)], names[rng.below(names.size)])
  })

  found = Aliases.new(pairs)
  for name in names {
    reached = reached_from(name, pairs)
    for other in names {
      expect (found.leader(name) == found.leader(other)) == reached.has(other)
    }
  }
}
