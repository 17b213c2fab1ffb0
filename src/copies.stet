// Finds a trip that was given twice in different files, as with a backup.
import ./survey { Shot }

// They have the same stations and the same three readings, whatever the *sd and *declination.
spec fn is_same_shot(a: Shot, b: Shot) -> Bool {
  a.from == b.from
    and a.to == b.to
    and a.reading.tape == b.reading.tape
    and a.reading.bearing == b.reading.bearing
    and a.reading.inclination == b.reading.inclination
}

spec fn is_copy(later: [Shot], earlier: [Shot]) -> Bool {
  later.size > 0
    and later.size == earlier.size
    and every at in 0..later.size { is_same_shot(later[at], earlier[at]) }
}

// These are indexes of trips.
pub data Duplicate { original: Size, repeat: Size }

// Takes each file's shots, all from one survey, and finds a file that's a copy of an earlier one.
pub fn find_copy(trips: [[Shot]]) -> Duplicate? {
  // No copy gets through.
  claim if result is none {
    every later in 0..trips.size {
      every earlier in 0..later { not is_copy(trips[later], trips[earlier]) }
    }
  }

  // No resurvey is taken for one.
  claim if result is some(found) {
    found.original < found.repeat < trips.size
      and is_copy(trips[found.repeat], trips[found.original])
  }

  prove every later in 0..trips.size {
    every earlier in 0..later {
      trips[later].size == 0
        or is_copy(trips[later], trips[earlier])
          == (keys_of(trips[later]) == keys_of(trips[earlier]))
    }
  } by {
    keys_tell_copies(trips[later], trips[earlier])
  }

  var seen = Map<List<ShotKey>, Size>()
  for index, shots in trips {
    invariant every known, at in seen { at < index and known == keys_of(trips[at]) }
    invariant every at in 0..index { trips[at].size == 0 or seen.get(keys_of(trips[at])) == at }

    if shots.is_empty() { continue }
    keys = keys_of(shots)
    if seen.get(keys) is some(original) { return Duplicate { original, repeat: index } }
    seen[keys] = index
  }

  none
}

type ShotKey { from: Size, to: Size, tape: u64, bearing: u64, inclination: u64 }

fn keys_of(shots: [Shot]) -> List<ShotKey> { shots.map(key_of) }

// So looking up the keys is as good as comparing the readings. No list is longer than this allows.
proof fn keys_tell_copies(a: [Shot], b: [Shot]) {
  require a.size <= 1 << 48, b.size <= 1 << 48
  claim a.size == 0 or is_copy(a, b) == (keys_of(a) == keys_of(b))
}

fn key_of(shot: Shot) -> ShotKey {
  ShotKey {
    from: shot.from,
    to: shot.to,
    tape: number_key(shot.reading.tape),
    bearing: number_key(shot.reading.bearing),
    inclination: number_key(shot.reading.inclination),
  }
}

// A float can't be a Map's key, but its bits can. Only 0 and -0 are equal with different bits.
fn number_key(number: F64) -> u64 {
  if number == 0.0 { 0 } else { number.bits() }
}
