// Surveys for the other tests to use.
import ./geometry { Vector }
import ./notes
import ./survey { Survey }

// Reads notes that have no mistakes. Line 1 is an *sd line, which the notes may override.
pub fn cave_of(lines: Str) -> Survey {
  var cave = Survey.new()
  expect notes.read(edit cave, "trip", "*sd 0.05 1 1\n{lines}").is_empty()
  cave
}

pub fn is_at(position: Vector?, east: F64, north: F64, up: F64) -> Bool {
  found = position else return false
  found.x.is_near(east, 1e-6) and found.y.is_near(north, 1e-6) and found.z.is_near(up, 1e-6)
}
