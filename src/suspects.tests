import random
import ./analysis
import ./report
import ./routes
import ./testing/books { Book }
import ./testing/caves { cave_of, honest_notes, mixed_notes }
import ./testing/model

// Each suspect's line in the notes, what's wrong with it, and the verdict.
fn suspects_in(lines: Str) -> List<Text> {
  cave = cave_of(lines)
  find_suspects(cave, closures.measure_loops(cave)).map(suspect => {
    "{cave.shots[suspect.shot].source.line} {suspect.reversal.name} {suspect.verdict.name}"
  })
}

// Lines 2 and 3 of a triangle, which "c a 15.3 216.9 -11.3" would close.
const two_sides = "a b 12.65 0 18.4\nb c 9.06 90 -6.3\n"

test "a reversed bearing, a flipped inclination and a backward shot are told apart" {
  expect suspects_in(two_sides + "c a 15.3 216.9 -11.3").is_empty()
  expect suspects_in(two_sides + "c a 15.3 36.9 -11.3") == ["4 bearing probable"]
  expect suspects_in(two_sides + "c a 15.3 216.9 11.3") == ["4 inclination probable"]
  expect suspects_in(two_sides + "a c 15.3 216.9 -11.3") == ["4 both probable"]
}

test "a misread tape isn't blamed on a reversal" {
  expect suspects_in(two_sides + "c a 51.3 216.9 -11.3").is_empty()
}

test "a level shot has only its bearing blamed, and a plumbed one only its inclination" {
  expect suspects_in("*fix a 0 0 0\n*fix b 9 0 0\na b 9 270 0") == ["4 bearing probable"]
  expect suspects_in("*fix a 0 0 0\n*fix b 0 0 9\na b 9 - -90") == ["4 inclination probable"]
}

// A square whose south side is reversed, which looks just as if its north side were.
const square = "a b 10 270 0\nb c 10 0 0\nc d 10 270 0\nd a 10 180 0\n"

test "shots that explain a loop equally well are both only possible" {
  expect suspects_in(square).sorted() == ["2 bearing possible", "4 bearing possible"]
}

test "a good loop clears a shot that's on it" {
  expect suspects_in(square + "c e 7.07 315 0\ne d 7.07 225 0")
    == ["2 bearing probable", "4 bearing unlikely"]
}

test "the shot that closes two bad loops outranks one that closes only one" {
  expect suspects_in(square + "a e 7.07 135 0\ne b 7.07 45 0")
    == ["2 bearing probable", "4 bearing possible"]
}

test "a flip that barely helps a barely bad loop isn't called probable" {
  expect suspects_in("*fix a 0 0 0\n*fix b 10.19 0 0.14\na b 10 90 -0.8")
    == ["4 inclination possible"]
}

test "a reversal that only just closes a very bad loop isn't called probable" {
  expect suspects_in("*fix a 0 0 0\n*fix b 10.175 0 0\na b 10 270 0") == ["4 bearing possible"]
}

test "a second reversal in a loop is found once another loop has exposed the first" {
  two_wrong = "a b 12.65 180 18.4\nb c 9.06 90 -6.3\nc a 15.3 216.9 11.3\n"
  expect suspects_in(two_wrong).is_empty()

  // The way by d is rough, so the triangle is still its shots' most certain loop.
  expect suspects_in(two_wrong + "*sd 0.05 3 1\na d 5 0 0\nd b 8.06 0 29.7").sorted()
    == ["2 bearing probable", "4 inclination probable"]
}

test "a sound shot isn't probable for closing a loop that two probable reversals explain" {
  // Reversing the third side would close the triangle too, as its mirror image.
  two_wrong = "a b 12.65 180 18.4\nb c 9.06 90 -6.3\nc a 15.3 36.9 -11.3\n"
  side_loops = "*sd 0.05 3 1\na d 5 0 0\nd b 8.06 0 29.7\nc e 12.37 180 -14\ne a 9 270 0"
  expect suspects_in(two_wrong + side_loops).sorted()
    == ["2 bearing probable", "3 bearing possible", "4 bearing probable"]
}

// Reverses a shot's line of the notes by editing its text, as the surveyor would.
fn with_reversal(lines: Str, shot: survey.Shot, reversal: Reversal) -> Text {
  var edited = lines.lines().map(line => copy line)
  at = shot.source.line - 2
  words = edited[at].words().list()
  bearing = words[3].to_float() else panic("a bearing")
  slope = words[4].to_float() else panic("an inclination")
  new_bearing = if reversal is :inclination { bearing } else { (bearing + 180.0).floor_mod(360.0) }
  new_slope = if reversal is :bearing { slope } else { -slope }
  edited[at] = "{words[0]} {words[1]} {words[2]} {new_bearing} {new_slope}"
  edited.join("\n")
}

fn is_closure_of(closure: Closure, route: routes.Route, lines: Str) -> Bool {
  closures.measure_loops(cave_of(lines)).any(each => {
    each.route == route
      and each.closure.sigmas.is_near(closure.sigmas, 1e-6)
      and (each.closure.error - closure.error).length() < 1e-6
  })
}

test "each edit that would close a bad loop is named, and its evidence comes true" (seed: u32) {
  var rng = random.new(seed)
  var lines = each(honest_notes(seed), mixed_notes(seed))
  for _ in 0..rng.between(1, 3) {
    victim = rng.choice(cave_of(lines).shots) else panic("a shot")
    lines = with_reversal(lines, victim, Reversal.all[rng.below(3)])
  }

  cave = cave_of(lines)
  loops = closures.measure_loops(cave)
  bad_routes = loops.filter(each => each.closure.is_bad()).map(each => each.route)
  found = find_suspects(cave, loops)
  for index, shot in cave.shots {
    helpful = Reversal.all.filter(reversal => {
      closures.measure_loops(cave_of(with_reversal(lines, shot, reversal)))
        .any(each => not each.closure.is_bad() and bad_routes.has(each.route))
    })

    named = found.filter(suspect => suspect.shot == index)
    expect named.size <= 1 and (helpful.is_empty() or named.size == 1)
    for suspect in named {
      expect suspect.evidence.any(each => each.closes())
      for evidence in suspect.evidence {
        var edited = lines
        for other in found {
          if evidence.corrected_shots.has(other.shot) {
            edited = with_reversal(edited, cave.shots[other.shot], other.reversal)
          }
        }

        route = loops[evidence.loop_index].route
        expect is_closure_of(evidence.before, route, edited)
        expect is_closure_of(evidence.after, route, with_reversal(edited, shot, suspect.reversal))
      }
    }
  }
}

// Rounding can put a loop that's this near to 4 sigma on either side.
const margin = 1e-5

// Checks a book's suspects against the model, which reverses a shot by changing the book.
fn checked_suspects(book: Book) -> List<Suspect> {
  cave = book.survey()
  analyzed = analysis.analyze(cave)
  (loops, found) = (analyzed.loops, analyzed.suspects)
  expect Set.of(found.map(suspect => suspect.shot)).size == found.size
  for each in loops { expect_none_missed(book, each.route, found) }
  for suspect in found {
    expect_fairly_accused(book, loops, suspect, found)
    expect_backward_if_it_fits(book, loops, suspect, found)
  }

  expect_advice_works(book, loops, found)
  expect said_backward(report.write(cave, analyzed, none))
    == found.map(suspect => suspect.may_be_backward)
  found
}

// The book as the evidence supposes it, with the other suspects that it names corrected.
fn supposed_by(book: Book, evidence: Evidence, found: [Suspect]) -> Book {
  var supposed = book
  for shot in evidence.corrected_shots {
    other = found.first_where(each => each.shot == shot) else panic("it isn't a suspect")
    expect other.verdict is :probable
    supposed = supposed.with_reversal(shot, other.reversal)
  }

  supposed
}

fn with_probable_corrected(book: Book, found: [Suspect]) -> Book {
  var mended = book
  for suspect in found {
    if suspect.verdict is :probable {
      mended = mended.with_reversal(suspect.shot, suspect.reversal)
    }
  }

  mended
}

// If the surveyor makes all the probable corrections, each closes a loop that it was said to.
fn expect_advice_works(book: Book, loops: [Loop], found: [Suspect]) {
  mended = with_probable_corrected(book, found)
  for suspect in found {
    if suspect.verdict is not :probable { continue }
    expect suspect.evidence.any(each => {
      each.closes() and model.misclosure(mended, loops[each.loop_index].route).sigmas < 4.0 + margin
    })
  }
}

fn expect_none_missed(book: Book, route: routes.Route, found: [Suspect]) {
  if model.misclosure(book, route).sigmas < 4.0 + margin { return }
  for step in route {
    for reversal in Reversal.all {
      if model.misclosure(book.with_reversal(step.shot, reversal), route).sigmas < 4.0 - margin {
        expect found.any(suspect => suspect.shot == step.shot)
      }
    }
  }
}

fn expect_fairly_accused(book: Book, loops: [Loop], suspect: Suspect, found: [Suspect]) {
  // The evidence leaves out none of the shot's loops.
  expect suspect.evidence.map(each => loops[each.loop_index].route)
    == loops.map(each => each.route).filter(route => route.any(step => step.shot == suspect.shot))

  var closes_one = false
  for evidence in suspect.evidence {
    expect not evidence.corrected_shots.has(suspect.shot)
    supposed = supposed_by(book, evidence, found)
    route = loops[evidence.loop_index].route
    before = model.misclosure(supposed, route).sigmas
    after = model.misclosure(supposed.with_reversal(suspect.shot, suspect.reversal), route).sigmas
    expect evidence.before.sigmas.is_near(before, 1e-6 * (1.0 + before))
    expect evidence.after.sigmas.is_near(after, 1e-6 * (1.0 + after))
    if before > 4.0 - margin and after < 4.0 + margin { closes_one = true }
    if before < 4.0 - margin and after > 4.0 + margin { expect suspect.verdict is :unlikely }
  }

  expect closes_one
}

// It may be backward just if reversing both readings leaves every loop good that its evidence does.
fn expect_backward_if_it_fits(book: Book, loops: [Loop], suspect: Suspect, found: [Suspect]) {
  var worst = 0.0
  for evidence in suspect.evidence {
    if evidence.after.sigmas > 4.0 { continue }
    backward = supposed_by(book, evidence, found).with_reversal(suspect.shot, :both)
    worst = max(worst, model.misclosure(backward, loops[evidence.loop_index].route).sigmas)
  }

  if suspect.reversal is :both or book.entries[suspect.shot].slope is 0 | 90_000 | -90_000 {
    expect not suspect.may_be_backward
  } else if not worst.is_near(4.0, margin) {
    expect suspect.may_be_backward == (worst <= 4.0)
  }
}

const backward_line = "   It may have been shot backward: reversing both readings fits too"

// For each suspect in a report, whether that's its last line. It may be nowhere else.
fn said_backward(printed: Str) -> List<Bool> {
  (_, some(rest)) = printed.cut_text("SUSPECT READINGS") else return []
  var said = List<Bool>()
  for line in rest.cut_text("\n\n").0.lines()[1..] {
    if not line.starts_with(" ") { said.push(false) }
    expect not said[said.size - 1]
    said[said.size - 1] = line == backward_line
  }

  said
}

test "the suspects, their evidence and which may be backward match a model of the book" (
  seed: u32,
) {
  var rng = random.new(seed)
  for _ in 0..20 {
    _ = checked_suspects(books.draw(edit rng).with_blunders(edit rng))
  }
}

test "drawn blunders reach every kind of suspect, including those that may be backward" {
  var rng = random.new(0), found = List<Suspect>()
  for _ in 0..2000 {
    found.append(checked_suspects(books.draw(edit rng).with_blunders(edit rng)))
  }

  backward = found.filter(suspect => suspect.may_be_backward)
  for verdict in Verdict.all {
    expect found.count(suspect => suspect.verdict == verdict) > 40
    expect backward.count(suspect => suspect.verdict == verdict) > 5
  }

  for reversal in Reversal.all {
    expect found.count(suspect => suspect.reversal == reversal) > 40
  }

  expect Set.of(backward.map(suspect => suspect.reversal.name)).size == 2
  expect backward.flat_map(suspect => suspect.evidence).count(each => each.after.is_bad()) > 5
  expect second_reversals(found) > 10 and second_reversals(backward) > 0
}

// How many loops these close with another suspect corrected.
fn second_reversals(found: [Suspect]) -> Int {
  found
    .flat_map(suspect => suspect.evidence)
    .count(each => each.closes() and not each.corrected_shots.is_empty())
}

test "the report calls a bad loop unexplained just if no suspect's correction would close it" (
  seed: u32,
) {
  var rng = random.new(seed)
  for _ in 0..40 {
    book = books.draw(edit rng).with_blunders(edit rng)
    cave = book.survey()
    found = analysis.analyze(cave)
    printed = report.write(cave, found, none)
      .lines()
      .filter_map(line => line.strip_prefix("No single reversal accounts for "))
      .flat_map(rest => rest.words().filter_map(word => word.trim_chars(ascii_set(",.")).to_int()))

    mended = with_probable_corrected(book, found.suspects)
    evidence = found.suspects
      .filter(suspect => suspect.verdict is not :unlikely)
      .flat_map(suspect => suspect.evidence)
    for index, each in found.loops {
      least =
        min(model.misclosure(book, each.route).sigmas, model.misclosure(mended, each.route).sigmas)
      if least.is_near(4.0, margin) { continue }
      has_closer = evidence.any(shown => shown.loop_index == index and shown.closes())
      expect printed.has(index + 1) == (least > 4.0 and not has_closer)
    }
  }
}
