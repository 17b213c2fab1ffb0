import random
import ./testing/books
import ./testing/caves { cave_of, is_at }
import ./testing/model

fn misfit_against(cave: Survey, shot: Size, others: [Size]) -> Closure {
  tested = cave.shots[shot]
  estimate(fit_of(cave, others), tested.from, tested.to).misfit(tested.reading)
}

test "a shot is judged by its own deviation and the fit's together, placed or not" {
  fix = each("", "*fix a 5 5 5", "*fix b 5 5 5", "*fix far 5 5 5")
  cave = cave_of("*sd 0.4 1 1\na b 11 0 0\n*sd 0.6 1 1\n{"a b 10 0 0\n".repeat(4)}{fix}")
  misfit = misfit_against(cave, 0, [1, 2, 3, 4])
  expect is_at(misfit.error, 0.0, 1.0, 0.0) and misfit.sigmas.is_near(2.0, 1e-9)
}

test "a shot between two fixed stations is judged by its own deviation alone" {
  cave = cave_of("*fix a 0 0 0\n*fix b 0 10 0\na b 10.3 0 0")
  expect misfit_against(cave, 0, []).sigmas.is_near(6.0, 1e-9)
}

test "each shot's misfit and sigma match a model of the book" (seed: u32) {
  var rng = random.new(seed)
  for honest in books.draw_many(seed, 3) {
    book = honest.with_slips(edit rng)
    cave = book.survey()
    for shot in 0..cave.shots.size {
      expected = model.misfit(book, shot) else continue
      found = misfit_against(cave, shot, book.shots_except([shot]))
      expect is_at(found.error, expected.error[0], expected.error[1], expected.error[2])
      expect model.is_same_sigma(found.sigmas, expected.sigmas)
    }
  }
}

test "the sigmas that one fit gives for all the shots match a model of the book" (seed: u32) {
  expect_one_fit_matches(seed)
}

test "they match for a shot that's just short of needing a fit of its own" {
  expect_one_fit_matches(634_342_891)
}

// These sigmas only choose the worst stretch, and are good to four digits. A printed one is exact.
fn expect_one_fit_matches(seed: u32) {
  var rng = random.new(seed)
  for honest in books.draw_many(seed, 3) {
    book = honest.with_slips(edit rng)
    cave = book.survey()
    shots = book.shots_except([])
    expected = shots.filter_map(shot => some((shot, (try model.misfit(book, shot)).sigmas)))
    for at, sigmas in sigmas_of(cave, shots, fit_of(cave, shots), expected.map(each => each.0)) {
      expect model.is_same_sigma(sigmas, expected[at].1)
        or sigmas.is_near(expected[at].1, 1e-4 * sigmas)
    }
  }
}

test "a shot of length 0 has its loop's sigma, however exact and however far from the origin" {
  cave = cave_of("""
    *fix a {each("0 0 0", "500000 5400000 1000")}
    a b 30 20 5
    c a 33 201 -4
    *sd {each("1e-2", "1e-4", "1e-5", "1e-6", "3e-7", "1e-7", "1e-8")} 1 1
    b c 0 0 0
    """)
  expected = closures.measure_loops(cave)[0].closure.sigmas
  for sigmas in sigmas_of(cave, [0, 1, 2], fit_of(cave, [0, 1, 2]), [0, 1, 2]) {
    expect sigmas.is_near(expected, 1e-4 * expected)
  }
}
