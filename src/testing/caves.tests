// Makes a survey of notes that are given as text, and draws such text. A test that needs to know
// the readings without the program's parser should draw from books.tests.
import random
import vectors { vec3 }
import ../geometry { Vector }
import ../notes
import ../survey { Survey }

// Reads notes that have no mistakes. Line 1 is an *sd line, which the notes may override.
pub fn cave_of(lines: Str) -> Survey {
  var cave = Survey.new()
  expect notes.read(edit cave, "trip", "*sd 0.05 1 1\n{lines}").is_empty()
  cave
}

pub fn is_at(position: Vector?, east: F64, north: F64, up: F64) -> Bool {
  found = position else return false
  found.x.is_near(east, 1e-6) and found.y.is_near(north, 1e-6) and found.z.is_near(up, 1e-6)
}

// Makes the notes of a small, tangled cave that was surveyed honestly, with errors as large as its
// *sd lines say. It may be in several pieces, and have any number of fixed stations.
pub fn honest_notes(seed: u32) -> Text {
  var rng = random.new(seed), lines = ""
  count = rng.between(2, 10)
  truth = List.filled_by(count, _ => vec3(rng.normal(), rng.normal(), rng.normal() / 4.0) * 15.0)
  for index, at in truth {
    if rng.chance(0.2) { lines.add("*fix s{index} {at.x} {at.y} {at.z}\n") }
  }

  for _ in 0..rng.between(1, 2 * count) {
    from = rng.below(count)
    to = (from + rng.between(1, count - 1)) % count
    step = truth[to] - truth[from]
    tape_sd = 0.02 + rng.float() / 10.0
    compass_sd = 0.3 + rng.float()
    clino_sd = 0.3 + rng.float()
    tape = (step.length() + tape_sd * rng.normal()).abs()
    bearing = (step.x.atan2(step.y).to_degrees() + compass_sd * rng.normal()).floor_mod(360.0)
    slope = step.z.atan2(step.xy().length()).to_degrees() + clino_sd * rng.normal()
    lines.add("*sd {tape_sd} {compass_sd} {clino_sd}\n")

    // Plumbed shots follow a rule of their own, and have their own tests.
    lines.add("s{from} s{to} {tape} {bearing} {slope.clamp(-88.0, 88.0)}\n")
  }

  lines
}

// Makes the notes of a cave of up to 60 shots, in any order, from trips whose instruments are very
// unlike. It has passages of several shots, resurveyed shots, and any number of fixed stations and
// pieces. Lengths and deviations come from short lists, so loops are often equally certain.
// Loops don't close.
pub fn mixed_notes(seed: u32) -> Text {
  var rng = random.new(seed), lines = List<Text>()
  junctions = rng.between(2, 14)
  for index in 0..junctions {
    if rng.chance(0.15) { lines.push("*fix s{index} {index} 0 0") }
  }

  trips = rng.sample(["0.002 0.05 0.05", "0.02 0.5 0.3", "0.05 1 1", "0.3 3 3"], rng.between(1, 4))
  for passage in 0..rng.between(1, 20) {
    from = rng.below(junctions)
    to = (from + rng.between(1, junctions - 1)) % junctions
    between = List.filled_by(max(0, rng.between(-2, 2)), at => "p{passage}.{at}")
    stations = ["s{from}"] + between + ["s{to}"]
    trip = trips[rng.below(trips.size)]
    for at in 1..stations.size {
      tape = [0, 10, 10, 10, 10, 30][rng.below(6)]
      slope = [0, 0, 0, 0, 60, -90][rng.below(6)]
      lines.push("*sd {trip}\n{stations[at - 1]} {stations[at]} {tape} {rng.below(360)} {slope}")
    }
  }

  rng.shuffle(edit lines)
  lines.join("\n")
}
