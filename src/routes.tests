import random
import ./testing/caves { cave_of, honest_notes, mixed_notes }

// Takes shots such as "a b", whose readings don't matter here.
fn loops_in(fixes: Str, shots: [Str]) -> List<Text> {
  cave = cave_of("{fixes}\n" + shots.map(shot => "{shot} 1 0 0").join("\n"))
  find_loops(cave)
    .map(route => stations_on(cave, route).map(index => cave.stations[index].name).join(" "))
    .sorted()
}

test "a branching passage has no loops" {
  expect loops_in("*fix a 0 0 0", ["a b", "b c", "b d"]).is_empty()
}

test "a loop leaves out the way to it, and runs the way that it was surveyed" {
  expect loops_in("*fix a 0 0 0", ["a b", "b c", "d c", "d b"]) == ["b c d b"]
}

test "a shot that's taken twice is a loop, even in an unplaced passage" {
  expect loops_in("", ["a b", "b a", "x y", "x y"]) == ["a b a", "x y x"]
}

test "a route between fixed stations is a loop, even if it's one shot" {
  fixes = "*fix a 0 0 0\n*fix c 1 1 1"
  expect loops_in(fixes, ["b c", "a b", "c a"]) == ["a b c", "c a"]
}

test "a maze's loops are its cells" {
  var lines = "*fix 0.0 0 0 0\n"
  for i in 0..6 {
    for j in 0..5 {
      lines.add("{i}.{j} {i}.{j + 1} 1 0 0\n{j}.{i} {j + 1}.{i} 1 90 0\n")
    }
  }

  expect find_loops(cave_of(lines)).map(route => route.size) == List.filled(25, 4)
}

test "a maze's loops are still its cells where a cell is no shot's most certain loop" {
  var lines = "*fix 0.0 0 0 0\n"
  for i in 0..6 {
    for j in 0..5 {
      lines.add(if j == 2 and i is 2 | 3 { "*sd 0.06 1 1\n" } else { "*sd 0.05 1 1\n" })
      lines.add("{i}.{j} {i}.{j + 1} 1 0 0\n{j}.{i} {j + 1}.{i} 1 90 0\n")
    }
  }

  expect find_loops(cave_of(lines)).map(route => route.size) == List.filled(25, 4)
}

test "a large maze's loops are its cells, in any order and with any backsights" (seed: u32) {
  var rng = random.new(seed), lines = List<Text>()
  for i in 0..20 {
    for j in 0..19 {
      for ends in ["{i}.{j} {i}.{j + 1}", "{j}.{i} {j + 1}.{i}"] {
        // Six of the shortest are still less certain than four of the longest.
        lines.append(List.filled(rng.between(1, 2), "{ends} {10.0 + 2.0 * rng.float()} 0 0"))
      }
    }
  }

  rng.shuffle(edit lines)
  sizes = find_loops(cave_of(lines.join("\n"))).map(route => route.size)
  expect sizes.sorted() == List.filled(lines.size - 760, 2) + List.filled(361, 4)
}

test "equally certain loops aren't all listed if one is a sum of the others" {
  expect loops_in("", ["a b", "a b", "a b"]).size == 2
  expect loops_in("", ["a b", "a c", "a d", "b c", "b d", "c d"]).size == 3
}

test "variances that overflow or vanish still give real loops" {
  deviation = each("1e-200", "1e200")
  cave = cave_of("a b 1 0 0\n*sd {deviation} 1e-200 1e-200\nb c 1 0 0\nc a 1 0 0\nc d 1 0 0")
  expect find_loops(cave).map(route => stations_on(cave, route)) == [[0, 1, 2, 0]]
}

// Takes sets of shots as bits, and counts how many are independent, by Gaussian elimination.
fn rank(sets: [u64]) -> Int {
  var basis = List<u64>()
  for set in sets {
    var left = set
    for known in basis { left = min(left, left ^ known) }
    if left != 0 { basis.push(left) }
  }

  basis.size
}

test "the loops are real and independent, and there are no others" (seed: u32) {
  mixed = mixed_notes(seed)
  vanishing = mixed.replace("0.05 1 1", "1e-200 1e-200 1e-200")
  overflowing = mixed.replace("0.05 1 1", "1e200 1 1")
  cave = cave_of(each(honest_notes(seed), mixed, vanishing, overflowing))
  loops = find_loops(cave)
  for route in loops {
    expect Set.of(route.map(step => step.start(cave))).size == route.size
    for at in 1..route.size { expect route[at - 1].end(cave) == route[at].start(cave) }
    ends = [route[0].start(cave), route[route.size - 1].end(cave)]
    expect ends[0] == ends[1] or ends.all(end => cave.stations[end].fix is not none)
  }

  // Each shot either places one more station, or closes one more loop.
  free_ends = cave.shots.map(shot => {
    [shot.from, shot.to].sum(end => if cave.stations[end].fix is none { u64(1) << end } else { 0 })
  })

  expect loops.size == cave.shots.size - rank(free_ends)
  expect rank(loops.map(route => route.sum(step => u64(1) << step.shot))) == loops.size
}

fn total_variance(cave: Survey, shots: [Size]) -> F64 {
  shots.sum(shot => {
    covariance = cave.shots[shot].reading.covariance()
    covariance.x.x + covariance.y.y + covariance.z.z
  })
}

// A slow model, by Bellman and Ford's method. It's infinite if the shot is on no loop.
fn least_variance_through(cave: Survey, through: Size) -> F64 {
  variances = List.filled_by(cave.shots.size, shot => total_variance(cave, [shot]))
  fixed = List
    .filled_by(cave.stations.size, index => index)
    .filter(index => cave.stations[index].fix is not none)
  var least = List.filled(cave.stations.size, F64.infinity())
  least[cave.shots[through].to] = variances[through]
  loop {
    before = copy least
    for index, shot in cave.shots {
      if index == through { continue }
      least[shot.to] = min(least[shot.to], least[shot.from] + variances[index])
      least[shot.from] = min(least[shot.from], least[shot.to] + variances[index])
    }

    for from in fixed {
      for to in fixed { least[to] = min(least[to], least[from]) }
    }

    if least == before { return least[cave.shots[through].from] }
  }
}

test "every shot's most certain loop is listed" (seed: u32) {
  cave = cave_of(each(honest_notes(seed), mixed_notes(seed)))
  loops = find_loops(cave).map(route => route.map(step => step.shot))
  for shot in 0..cave.shots.size {
    listed = loops.filter(shots => shots.has(shot)).map(shots => total_variance(cave, shots))
    least = least_variance_through(cave, shot)
    expect listed.is_empty() == not least.is_finite()
    if least.is_finite() {
      expect listed.any(variance => variance.is_near(least, least * 1e-12))
    }
  }
}

// A slow model, which walks every loop there is. It gives each as bits, with its total variance.
fn every_loop(cave: Survey) -> Map<u64, F64> {
  variances = List.filled_by(cave.shots.size, shot => total_variance(cave, [shot]))

  // All the fixed stations are place 0.
  place_of = List.filled_by(cave.stations.size, at => {
    if cave.stations[at].fix is none { at + 1 } else { 0 }
  })

  ends = cave.shots.map(shot => (place_of[shot.from], place_of[shot.to]))
  var found = Map<u64, F64>()
  for last, (start, end) in ends {
    // Each walk has where it's got to, the places that it has left, its shots and their variance.
    var walks: List<(Int, u64, u64, F64)> = [(start, 0, u64(1) << last, variances[last])]
    while walks.pop() is some((here, passed, shots, variance)) {
      if here == end {
        found[shots] = variance
        continue
      }

      for shot, (from, to) in ends[..last] {
        if from != here and to != here { continue }
        there = if from == here { to } else { from }
        left = passed | (u64(1) << here)
        if left & (u64(1) << there) != 0 { continue }
        walks.push((there, left, shots | (u64(1) << shot), variance + variances[shot]))
      }
    }
  }

  found
}

test "every loop is listed, or is a sum of listed ones that are at least as certain" (seed: u32) {
  cave = cave_of(each(honest_notes(seed), mixed_notes(seed)))
  loops = every_loop(cave)
  listed = find_loops(cave).map(route => route.sum(step => u64(1) << step.shot))
  variances = listed.map(shots => loops.get(shots) else panic("it isn't a loop"))
  for shots, variance in loops {
    var parts = List<u64>()
    for index, part in listed {
      if variances[index] <= variance * (1.0 + 1e-12) { parts.push(part) }
    }

    expect rank(parts + [shots]) == parts.size
  }
}
