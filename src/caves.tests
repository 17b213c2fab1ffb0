// Surveys for the other tests to use.
import random
import vectors { vec3 }
import ./geometry { Vector }
import ./notes
import ./survey { Survey }

// Reads notes that have no mistakes. Line 1 is an *sd line, which the notes may override.
pub fn cave_of(lines: Str) -> Survey {
  var cave = Survey.new()
  expect notes.read(edit cave, "trip", "*sd 0.05 1 1\n{lines}").is_empty()
  cave
}

pub fn is_at(position: Vector?, east: F64, north: F64, up: F64) -> Bool {
  found = position else return false
  found.x.is_near(east, 1e-6) and found.y.is_near(north, 1e-6) and found.z.is_near(up, 1e-6)
}

// Makes the notes of a small, tangled cave that was surveyed honestly, with errors as large as its
// *sd lines say. It may be in several pieces, and have any number of fixed stations.
pub fn random_notes(seed: u32) -> Text {
  var rng = random.new(seed), lines = ""
  count = rng.between(2, 10)
  truth = List.filled_by(count, _ => vec3(rng.normal(), rng.normal(), rng.normal() / 4.0) * 15.0)
  for index, at in truth {
    if rng.chance(0.2) { lines.add("*fix s{index} {at.x} {at.y} {at.z}\n") }
  }

  for _ in 0..rng.between(1, 2 * count) {
    from = rng.below(count)
    to = (from + rng.between(1, count - 1)) % count
    step = truth[to] - truth[from]
    tape_sd = 0.02 + rng.float() / 10.0
    compass_sd = 0.3 + rng.float()
    clino_sd = 0.3 + rng.float()
    tape = (step.length() + tape_sd * rng.normal()).abs()
    bearing = (step.x.atan2(step.y).to_degrees() + compass_sd * rng.normal()).floor_mod(360.0)
    slope = step.z.atan2(step.xy().length()).to_degrees() + clino_sd * rng.normal()
    lines.add("*sd {tape_sd} {compass_sd} {clino_sd}\n")

    // Plumbed shots follow a rule of their own, and have their own tests.
    lines.add("s{from} s{to} {tape} {bearing} {slope.clamp(-88.0, 88.0)}\n")
  }

  lines
}
