import random
import ./testing/books
import ./testing/caves { cave_of, honest_notes, is_at }
import ./testing/model

test "a loop's error is where its readings end up, whichever way each shot was taken" {
  cave = cave_of("a b 10.1 90 0\nb c 10 0 0\nd c 10 90 0\nd e 10.2 180 0\ne a 0.3 - 90")
  expect measure_loops(cave) is [only] and is_at(only.closure.error, 0.1, -0.2, 0.3)
}

test "a route between fixed stations should end at the second" {
  cave = cave_of("*fix a 5 5 5\n*fix c 25 5 6\na b 10 90 0\nc b 10.5 270 0")
  expect measure_loops(cave) is [only] and is_at(only.closure.error, 0.5, 0.0, -1.0)
}

test "a loop is bad above 4 sigma, and the worst comes first" {
  // Together, each pair of tapes has a deviation of 0.5 m.
  cave = cave_of("""
    *sd 0.3 1 1
    a b 10 0 0
    x y 10 0 0
    *sd 0.4 1 1
    a b 11.99 0 0
    x y 12.01 0 0
    """)
  judged = measure_loops(cave).map(each => (each.closure.sigmas.to_fixed(2), each.closure.is_bad()))
  expect judged == [("4.02", true), ("3.98", false)]
}

test "honest loops are as large as their sigmas say, and are seldom called bad" {
  var squares = List<F64>(), bad = 0
  for seed in 0..500 {
    for each in measure_loops(cave_of(honest_notes(u32(seed)))) {
      squares.push(each.closure.sigmas * each.closure.sigmas)
      if each.closure.is_bad() { bad += 1 }
    }
  }

  // A chi-squared variable with three degrees of freedom has a mean of 3.
  expect squares.size > 1000 and (squares.sum() / F64(squares.size)).is_near(3.0, 0.25)
  expect bad * 200 < squares.size
}

test "honest shots with a good tape and rough angles are seldom called bad when resurveyed well" {
  var rng = random.new(0), lines = ""
  tape_sd = each(0.003, 0.05)
  angle_sd = each(2.0, 5.0)
  for shot in 0..2000 {
    truth = [5.0 + 30.0 * rng.float(), 40.0 + 280.0 * rng.float(), 100.0 * rng.float() - 50.0]
    for sd in [[tape_sd, angle_sd, angle_sd], [0.02, 0.5, 0.5]] {
      read = List.filled_by(3, k => truth[k] + sd[k] * rng.normal())
      lines.add("*sd {sd[0]} {sd[1]} {sd[2]}\na{shot} b{shot} {read[0]} {read[1]} {read[2]}\n")
    }
  }

  loops = measure_loops(cave_of(lines))
  expect loops.size == 2000 and loops.count(each => each.closure.is_bad()) < 20
}

test "no rough trips hide a good survey's bad loop, in any order" (seed: u32) {
  // This is a ring of 10 m shots, one of which is read as 13 m. Each may be read several times.
  var rng = random.new(seed)
  sides = rng.between(3, 12)
  var lines = List.filled_by(sides * each(1, 2, 3), index => {
    at = index % sides
    tape = if at == 0 { 13 } else { 10 }
    "*sd 0.02 0.5 0.3\ns{at} s{(at + 1) % sides} {tape} {360.0 * F64(at) / F64(sides)} 0"
  })

  if rng.chance(0.5) { lines.push("*fix s{rng.below(sides + 3)} 0 0 0") }
  for _ in 0..rng.between(1, 20) {
    from = rng.below(sides + 3)
    to = (from + rng.between(1, sides + 2)) % (sides + 3)
    lines.push("*sd 3 30 30\ns{from} s{to} {rng.between(5, 30)} {rng.below(360)} 0")
  }

  rng.shuffle(edit lines)
  expect measure_loops(cave_of(lines.join("\n")))
    .any(each => each.closure.is_bad() and each.closure.error.length().is_near(3.0, 1e-6))
}

test "each loop's error and sigma match a model of the book" (seed: u32) {
  for book in books.draw_many(seed, 10) {
    for each in measure_loops(book.survey()) {
      expected = model.misclosure(book, each.route)
      expect is_at(each.closure.error, expected.error[0], expected.error[1], expected.error[2])
      expect each.closure.sigmas.is_near(expected.sigmas, 1e-6 * (1.0 + expected.sigmas))
    }
  }
}
