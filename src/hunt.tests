import random
import ./testing/books { Book }
import ./testing/caves { cave_of }
import ./testing/model

fn hunted(cave: Survey) -> Hunt { hunt(cave, closures.measure_loops(cave)) }

fn greatest_sigma(book: Book) -> F64 {
  book.shots_except([]).filter_map(shot => model.misfit(book, shot)?.sigmas).max() else 0.0
}

test "each stretch is the model's worst, and no shot that's left is over 4 sigma" (seed: u32) {
  var rng = random.new(seed)
  for honest in books.draw_many(seed, 3) {
    book = honest.with_slips(edit rng)
    found = hunted(book.survey())
    var gone = List<Size>()
    for finding in found.findings {
      rest = book.without(gone)
      expect model.stretches(book, gone).has(finding.stretch) and finding.misfit.sigmas > 4.0
      expect model.is_same_sigma(finding.misfit.sigmas, greatest_sigma(rest))
      for at, shot in book.shots_except(gone) {
        if not finding.stretch.has(shot) { continue }
        expected = model.misfit(rest, at) else panic("it's on a loop")
        expect model.is_same_sigma(finding.misfit.sigmas, expected.sigmas)
        expect finding.misfit.error.length().is_near(model.length(expected.error), 1e-6)
      }

      gone.extend(finding.stretch)
    }

    left = greatest_sigma(book.without(gone))
    expect found.ending == :none_remain and (left <= 4.0 or model.is_same_sigma(left, 4.0))
  }
}

test "it stops after 20, and only says that more remain if there would be another" {
  count = each(19, 20, 21, 22)
  found = hunted(cave_of("*fix a 0 0 0\n*fix b 0 5 0\na b 5 0 0\n" + "a b 6 0 0\n".repeat(count)))
  expect found.findings.size == min(count, 20)
  expect found.ending == if count > 20 { :more_remain } else { :none_remain }
}

test "a very exact shot of length 0 can be the worst, or be on its stretch" {
  exact = "*sd {each("1e-4", "1e-6", "1e-7")} 1 1\nb c 0 0 0"
  sides = "*fix a 500000 5400000 1000\na b 10 0 0\na c 11 0 0\n"
  expect hunted(cave_of(sides + exact)).findings.map(each => each.stretch) == [[0, 1, 2]]
  expect hunted(cave_of(sides + sides + exact)).findings.map(each => each.stretch) == [[4]]
}
