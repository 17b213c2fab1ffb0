import random
import ./testing/books
import ./testing/caves { cave_of, honest_notes, is_at }
import ./testing/model

test "a shot with twice the deviation absorbs four times the correction" {
  positions = adjust(cave_of("""
    *fix a 0 0 0
    *fix c 20.5 0 0
    *sd 0.1 1 1
    a b 10 90 0
    *sd 0.2 1 1
    b c 10 90 0
    """))
  expect is_at(positions[2], 10.1, 0.0, 0.0)
}

test "sideways error goes to the long shot, which the compass swings further" {
  positions = adjust(cave_of("*fix a 0 0 0\n*fix c 40 1 0\na b 10 90 0\nb c 30 90 0"))
  expect is_at(positions[2], 10.0, 0.1, 0.0)
}

test "loops that share a station are adjusted together" {
  positions = adjust(cave_of("*fix a 0 0 0\na b 10 0 0\na b 10.3 0 0\nb a 10.9 180 0\nb c 1 90 0"))
  expect is_at(positions[1], 0.0, 10.4, 0.0) and is_at(positions[2], 1.0, 10.4, 0.0)
}

test "tiny, plumbed and long shots mix, at the size of a national grid's coordinates" {
  positions = adjust(cave_of("""
    *sd 0.002 0.1 0.1
    *fix a 500000 5400000 1000
    a b 2000 90 0
    b c 0.003 0 0
    c d 0 0 0
    d e 300 - -90
    e a 2022.374844 269.999914 8.530766
    """))
  expect positions[4] is some(e) and e.x.is_near(502000.0, 0.001) and e.z.is_near(700.0, 0.001)
  expect positions[4] is some(e) and e.y.is_near(5400000.003, 0.001)
}

test "a shot that's far more exact than its neighbors is refused, and never adjusted wrongly" {
  loose = "*fix a 0 0 0\n*fix d 20 20 3\na b 10 20 5\nc d 10 66 4"
  for bearing in 0..360 {
    shot = "b c 10.3 {bearing} 7"
    expect adjust(cave_of("{loose}\n*sd 1e-20 1e-20 1e-20\n{shot}")) fails TooExtreme {}
    expect adjust(cave_of("{loose}\n*sd 1e-5 1e-5 1e-5\n{shot}")) succeeds
  }
}

test "a shot that's far more exact across its length than along it is refused" {
  expect adjust(cave_of("*fix a 0 0 0\n*sd 0.2 1e-7 1e-7\na b 10 33 7")) fails TooExtreme {}
  expect adjust(cave_of("*fix a 0 0 0\n*sd 0.2 1e-5 1e-5\na b 10 33 7")) succeeds
}

test "a compass is never too exact for the clinometer beside it" {
  cave = cave_of("*fix a 0 0 0\n*sd 0.2 {each("1e-5", "1e-7", "1e-200")} 1\na b 10 33 7")
  step = cave.shots[0].reading.offset()
  expect is_at(adjust(cave)[1], step.x, step.y, step.z)
}

test "a tape is never too exact for the angles beside it" {
  cave = cave_of("*fix a 0 0 0\n*sd {each("1e-6", "1e-8", "1e-200")} 1 1\na b 10 33 7")
  step = cave.shots[0].reading.offset()
  expect is_at(adjust(cave)[1], step.x, step.y, step.z)
}

test "a total station's tiny or nearly vertical shot can hang from a very rough one" {
  rough = "*fix a 0 0 0\n*sd 3 30 20\na b 43.989 - -90\n*sd 0.002 0.05 0.05\n"
  cave = cave_of(rough + each("b c 0.003 118.279 -0.009", "b c 0.252 144.362 -89.949"))
  step = cave.shots[1].reading.offset()
  expect is_at(adjust(cave)[2], step.x, step.y, step.z - 43.989)
}

test "very exact shots that disagree don't drown out the rough ones that they hang from" {
  rough = "*fix a 0 0 0\n*sd 3 30 20\na b 40 - -90\na b 40.3 - -90\n"
  for bearing in 0..180 {
    exact = "*sd 1e-7 1e-5 1e-5\nb c 5 {bearing} 0\nc b 5 {bearing} 0"
    expect is_at(adjust(cave_of(rough + exact))[1], 0.0, 0.0, -40.15)
  }
}

// This is for shots within 30 degrees of level, with a compass and a clinometer that are equally
// good. A shot that's far looser one way sideways than the other can be pushed further that way.
test "whatever the tape, a slip moves a station by no more than three times what it's out by" (
  seed: u32,
) {
  var rng = random.new(seed)
  for _ in 0..100 {
    tape_sd = [0.0001, 0.003, 0.05][rng.below(3)]
    angle_sd = [0.5, 2.0, 5.0][rng.below(3)]
    sound = [
      5.0 + 30.0 * rng.float(),
      10.0 + 160.0 * rng.float(),
      20.0 * rng.normal().clamp(-1.5, 1.5),
    ]

    // The backsight is a little off in each angle, and one of its readings may be anything.
    var back = [sound[0], sound[1] + 180.0 + rng.float(), rng.float() - sound[2]]
    match rng.below(4) {
      0 => back[0] = 60.0 * rng.float()
      1 => back[1] -= 180.0
      2 => back[1] = 360.0 * rng.float()
      else => back[2] = -back[2]
    }

    cave = cave_of("""
      *sd {tape_sd} {angle_sd} {angle_sd}
      *fix a 0 0 0
      a b {sound[0]} {sound[1]} {sound[2]}
      b a {back[0]} {back[1]} {back[2]}
      """)
    (first, second) = (cave.shots[0].reading.offset(), -cave.shots[1].reading.offset())
    expect adjust(cave)[1] is some(b)
      and (b - (first + second) / 2.0).length() <= 3.0 * (first - second).length()
  }
}

test "a slip between shafts of any steepness moves a station by at most three times its error" (
  seed: u32,
) {
  var rng = random.new(seed)
  for _ in 0..100 {
    angle_sd = [0.5, 2.0, 5.0][rng.below(3)]
    depth = 20.0 + 80.0 * rng.float()
    bearing = 350.0 * rng.float()
    slope = (90.0 - 60.0 * rng.float().powi(4)) * [1.0, -1.0][rng.below(2)]

    // The shafts are nearly parallel, and the shots that join their ends should be too.
    cave = cave_of("""
      *sd {[0.0001, 0.003, 0.05][rng.below(3)]} {angle_sd} {angle_sd}
      *fix a 0 0 0
      a b {depth} {bearing} {slope}
      b c 2 {360.0 * rng.float()} 0
      a d 2 {360.0 * rng.float()} 0
      d c {depth} {bearing + 10.0 * rng.float()} {slope}
      """)
    steps = cave.shots.map(shot => shot.reading.offset())
    (first, second) = (steps[0], steps[2] + steps[3] - steps[1])
    expect adjust(cave)[1] is some(b)
      and (b - (first + second) / 2.0).length() <= 3.0 * (first - second).length()
  }
}

test "the positions match a model of the book, with pitches, short shots and declinations" (
  seed: u32,
) {
  expect_model_matches(seed)
}

test "they match where a flipped shot pulls very exact ones 100 m out of place" {
  expect_model_matches(4_078_998_926)
}

fn expect_model_matches(seed: u32) {
  var rng = random.new(seed)
  honest = books.draw_many(seed, 10)
  for book in honest + honest.map(each => each.with_blunders(edit rng)) {
    cave = book.survey()
    expected = model.positions(book)
    for index, position in adjust(cave) {
      match expected[books.station_number(cave.stations[index].name)] {
        some(at) => expect is_at(position, at[0], at[1], at[2])
        none => expect position is none
      }
    }
  }
}

// The rest is a simpler model, for caves of ordinary shots that each have their own deviations. It
// shares no arithmetic with the program.

fn model_is_placed(cave: Survey) -> List<Bool> {
  var is_placed = cave.stations.map(station => station.fix is not none)
  for _ in cave.stations {
    for shot in cave.shots {
      is_either = is_placed[shot.from] or is_placed[shot.to]
      is_placed[shot.from] = is_either
      is_placed[shot.to] = is_either
    }
  }

  is_placed
}

// Each instrument gives one equation: how the shot's ends, seen along an axis, should differ. It's
// divided by the shot's deviation along that axis. This returns (axis, difference) for each.
fn model_equations(shot: survey.Shot) -> List<([F64; 3], F64)> {
  tape = shot.reading.tape
  sd = shot.reading.uncertainty
  b = shot.reading.bearing.to_radians()
  i = shot.reading.inclination.to_radians()
  above = tape * sd.clino.to_radians()
  across = max(tape * i.cos() * sd.compass.to_radians(), 0.2 * above)
  along = max(sd.tape, max(0.2 * across, 0.2 * above))
  [
    ([b.sin() * i.cos() / along, b.cos() * i.cos() / along, i.sin() / along], tape / along),
    ([b.cos() / across, -b.sin() / across, 0.0], 0.0),
    ([-b.sin() * i.sin() / above, -b.cos() * i.sin() / above, i.cos() / above], 0.0),
  ]
}

// Returns three coordinates for each station, by Gauss-Jordan elimination of one dense matrix.
fn model_coordinates(cave: Survey, is_placed: [Bool]) -> List<F64> {
  size = 3 * cave.stations.size
  var matrix = List.filled(size, List.filled(size + 1, 0.0))
  for shot in cave.shots {
    for (axis, difference) in model_equations(shot) {
      var row = List.filled(size + 1, 0.0)
      for k in 0..3 {
        row[3 * shot.from + k] = -axis[k]
        row[3 * shot.to + k] = axis[k]
      }

      row[size] = difference
      for i in 0..size {
        for j in 0..=size { matrix[i][j] += row[i] * row[j] }
      }
    }
  }

  // A fixed coordinate's equation just gives its value. An unplaced one is set to 0, and ignored.
  for i in 0..size {
    fix = cave.stations[i / 3].fix
    if fix is none and is_placed[i / 3] { continue }
    matrix[i] = List.filled_by(size + 1, j => if j == i { 1.0 } else { 0.0 })
    if fix is some(known) { matrix[i][size] = known.position.component(i % 3) }
  }

  for pivot in 0..size {
    for i in 0..size {
      if i == pivot { continue }
      ratio = matrix[i][pivot] / matrix[pivot][pivot]
      for j in 0..=size { matrix[i][j] -= ratio * matrix[pivot][j] }
    }
  }

  List.filled_by(size, i => matrix[i][size] / matrix[i][i])
}

test "the positions match a dense least squares model" (seed: u32) {
  cave = cave_of(honest_notes(seed))
  is_placed = model_is_placed(cave)
  expected = model_coordinates(cave, is_placed)
  for index, position in adjust(cave) {
    expect (position is not none) == is_placed[index]
    if cave.stations[index].fix is some(fix) { expect position == fix.position }
    if is_placed[index] {
      expect is_at(position, expected[3 * index], expected[3 * index + 1], expected[3 * index + 2])
    }
  }
}
