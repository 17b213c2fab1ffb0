import ./testing/caves { cave_of, is_at }

test "stations are placed along and against the shots, in whatever order those were written" {
  positions = place(cave_of("c b 5 - 90\na b 10 90 0\n*fix a 100 200 300"))
  expect is_at(positions[0], 110.0, 200.0, 295.0)
  expect is_at(positions[1], 110.0, 200.0, 300.0)
  expect is_at(positions[2], 100.0, 200.0, 300.0)
}

test "each passage that's cut off from every fixed station is left unplaced" {
  cave = cave_of("*fix a 0 0 0\nx y 1 0 0\na b 1 0 0\np q 1 0 0\nz y 1 0 0\n*fix lone 1 1 1")
  positions = place(cave)
  expect positions.map(position => position is not none)
    == [true, false, false, true, false, false, false, true]
  expect unplaced_passages(cave, positions)
    == [Passage { stations: [1, 2, 6], shots: [0, 3] }, Passage { stations: [4, 5], shots: [2] }]
}

test "a pinned station places its passage from the origin, and a fixed one stays put" {
  positions = place(cave_of("*fix a 1 2 3\nx y 5 0 0\np q 1 0 0"), pinned: [0, 2])
  expect is_at(positions[0], 1.0, 2.0, 3.0)
  expect is_at(positions[1], 0.0, -5.0, 0.0) and is_at(positions[2], 0.0, 0.0, 0.0)
  expect positions[3] is none and positions[4] is none
}

test "the fixed stations are one place, whether or not shots join them" {
  expect places(cave_of("a b 1 0 0\n*fix c 1 1 1\n*fix b 0 0 0\nc d 1 0 0"))
    == Places { of_station: [0, 1, 1, 3], fixed: 1 }
  expect places(cave_of("a b 1 0 0")) == Places { of_station: [0, 1], fixed: none }
}
