import random
import ./survey
import ./testing/books
import ./testing/caves { cave_of }
import ./testing/model

fn all_of(cave: survey.Survey) -> Remaining {
  Remaining(cave.shots.size, closures.measure_loops(cave))
}

test "a stretch can pass a side loop, and stretches merge once another is set aside" {
  lines = ["a b", "b c", "b c", "c a", "c d"].map(ends => "{ends} 10 0 0").join("\n")
  var remaining = all_of(cave_of(lines))
  expect remaining.stretches() == [[0, 3], [1], [2]]
  remaining.set_aside([1])
  expect remaining.stretches() == [[0, 2, 3]]
  remaining.set_aside([0, 2, 3])
  expect remaining.stretches().is_empty() and remaining.shots() == [4]
}

test "the stretches match a model of the book, as each is set aside" (seed: u32) {
  var rng = random.new(seed)
  for book in books.draw_many(seed, 3) {
    var remaining = all_of(book.survey()), gone = List<Size>()
    loop {
      stretches = remaining.stretches()
      expect stretches == model.stretches(book, gone)
      expect remaining.shots() == book.shots_except(gone)
      chosen = rng.choice(stretches) else break
      remaining.set_aside(chosen)
      gone.extend(chosen)
    }
  }
}
