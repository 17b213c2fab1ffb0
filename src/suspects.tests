import random
import ./caves { cave_of, random_notes }

// Each suspect's line in the notes, what's wrong with it, and the verdict.
fn suspects_in(lines: Str) -> List<Text> {
  cave = cave_of(lines)
  find_suspects(cave, closures.measure_loops(cave)).map(suspect => {
    "{cave.shots[suspect.shot].source.line} {suspect.reversal.name} {suspect.verdict.name}"
  })
}

// Lines 2 and 3 of a triangle, which "c a 15.3 216.9 -11.3" would close.
const two_sides = "a b 12.65 0 18.4\nb c 9.06 90 -6.3\n"

test "a reversed bearing, a flipped inclination and a backward shot are told apart" {
  expect suspects_in(two_sides + "c a 15.3 216.9 -11.3").is_empty()
  expect suspects_in(two_sides + "c a 15.3 36.9 -11.3") == ["4 bearing probable"]
  expect suspects_in(two_sides + "c a 15.3 216.9 11.3") == ["4 inclination probable"]
  expect suspects_in(two_sides + "a c 15.3 216.9 -11.3") == ["4 both probable"]
}

test "a misread tape isn't blamed on a reversal" {
  expect suspects_in(two_sides + "c a 51.3 216.9 -11.3").is_empty()
}

test "a level shot has only its bearing blamed, and a plumbed one only its inclination" {
  expect suspects_in("*fix a 0 0 0\n*fix b 9 0 0\na b 9 270 0") == ["4 bearing probable"]
  expect suspects_in("*fix a 0 0 0\n*fix b 0 0 9\na b 9 - -90") == ["4 inclination probable"]
}

// A square whose south side is reversed, which looks just as if its north side were.
const square = "a b 10 270 0\nb c 10 0 0\nc d 10 270 0\nd a 10 180 0\n"

test "shots that explain a loop equally well are both only possible" {
  expect suspects_in(square).sorted() == ["2 bearing possible", "4 bearing possible"]
}

test "a good loop clears a shot that's on it" {
  expect suspects_in(square + "c e 7.07 315 0\ne d 7.07 225 0")
    == ["2 bearing probable", "4 bearing unlikely"]
}

test "the shot that closes two bad loops outranks one that closes only one" {
  expect suspects_in(square + "a e 7.07 135 0\ne b 7.07 45 0")
    == ["2 bearing probable", "4 bearing possible"]
}

test "a flip that barely helps a barely bad loop isn't called probable" {
  expect suspects_in("*fix a 0 0 0\n*fix b 10.19 0 0.14\na b 10 90 -0.8")
    == ["4 inclination possible"]
}

// Reverses a shot's line of the notes by editing its text, as the surveyor would.
fn with_reversal(lines: Str, shot: survey.Shot, reversal: Reversal) -> Text {
  var edited = lines.lines().map(line => copy line)
  at = shot.source.line - 2
  words = edited[at].words().list()
  bearing = words[3].to_float() else panic("a bearing")
  slope = words[4].to_float() else panic("an inclination")
  new_bearing = if reversal is :inclination { bearing } else { (bearing + 180.0).floor_mod(360.0) }
  new_slope = if reversal is :bearing { slope } else { -slope }
  edited[at] = "{words[0]} {words[1]} {words[2]} {new_bearing} {new_slope}"
  edited.join("\n")
}

test "the suspects are just the shots whose lines, if edited, would close a bad loop" (seed: u32) {
  var rng = random.new(seed)
  honest = random_notes(seed)
  victim = rng.choice(cave_of(honest).shots) else panic("a shot")
  lines = with_reversal(honest, victim, Reversal.all[rng.below(3)])
  cave = cave_of(lines)
  loops = closures.measure_loops(cave)
  bad_routes = loops.filter(each => each.closure.is_bad()).map(each => each.route)
  found = find_suspects(cave, loops)
  for index, shot in cave.shots {
    helpful = Reversal.all.filter(reversal => {
      closures.measure_loops(cave_of(with_reversal(lines, shot, reversal)))
        .any(each => not each.closure.is_bad() and bad_routes.has(each.route))
    })

    named = found.filter(suspect => suspect.shot == index)
    expect named.size == min(helpful.size, 1)
    expect named.all(suspect => helpful.has(suspect.reversal))
  }
}
