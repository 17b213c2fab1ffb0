// Follows the shots from station to station, to find what's connected to what.
import graph
import ./geometry { Vector, zero_vector }
import ./survey { Survey }

// Every fixed station is exactly where the notes put it.
pub spec fn keeps_fixes(cave: Survey, positions: [Vector?]) -> Bool {
  positions.size == cave.stations.size and every index in 0..positions.size {
    if cave.stations[index].fix is some(fix) {
      positions[index] is some(position) and identical(position, fix.position)
    }
  }
}

// No shot leads from a station that has a position to one that has none.
pub spec fn follows_every_shot(cave: Survey, positions: [Vector?]) -> Bool {
  positions.size == cave.stations.size and every shot in cave.shots {
    (positions[shot.from] is none) == (positions[shot.to] is none)
  }
}

// The flagged stations include no fixed one, and no shot joins them to the rest.
pub spec fn is_cut_off(cave: Survey, is_inside: [Bool]) -> Bool {
  is_inside.size == cave.stations.size
    and (every index in 0..is_inside.size {
      not is_inside[index] or cave.stations[index].fix is none
    })
    and every shot in cave.shots { is_inside[shot.from] == is_inside[shot.to] }
}

// No station in a part of the survey that's cut off has a position.
pub spec fn invents_nothing(cave: Survey, positions: [Vector?]) -> Bool {
  positions.size == cave.stations.size and every is_inside: List<Bool> {
    if is_cut_off(cave, is_inside) {
      every index in 0..positions.size { not is_inside[index] or positions[index] is none }
    }
  }
}

// Gives each station a position by following one route to it from a fixed station, with no
// adjustment. A station that no route reaches has none.
//
// Routes also start from the `pinned` stations, which are put at the origin unless they're fixed.
pub fn place(cave: Survey, pinned: [Size] = []) -> List<Vector?> {
  claim keeps_fixes(cave, result)
  claim follows_every_shot(cave, result)
  claim if pinned.is_empty() { invents_nothing(cave, result) }

  exits = shots_by_station(cave)
  var positions = List<Vector?>(), waiting = List<Size>()
  for index, station in cave.stations {
    invariant every at in 0..index { positions[at] is none or waiting.has(at) }

    positions.push(station.fix?.position)
    if station.fix is not none { waiting.push(index) }
  }

  for index in pinned {
    if positions[index] is not none { continue }
    positions[index] = zero_vector
    waiting.push(index)
  }

  while waiting.pop() is some(here) {
    // A placed station either waits, or has had all its neighbors placed.
    invariant every shot in cave.shots {
      (positions[shot.from] is none or positions[shot.to] is not none or waiting.has(shot.from))
        and (positions[shot.to] is none or positions[shot.from] is not none or waiting.has(shot.to))
    }

    start = positions[here] else panic("only placed stations wait")
    for done, index in exits[here] {
      invariant every shot in cave.shots {
        (positions[shot.from] is none
            or positions[shot.to] is not none
            or waiting.has(shot.from)
            or shot.from == here)
          and (positions[shot.to] is none
            or positions[shot.from] is not none
            or waiting.has(shot.to)
            or shot.to == here)
      }

      invariant positions[here] is not none
      invariant every followed in exits[here][..done] {
        positions[cave.shots[followed].from] is not none
          and positions[cave.shots[followed].to] is not none
      }

      shot = cave.shots[index]
      there = if shot.from == here { shot.to } else { shot.from }
      if positions[there] is none {
        offset = shot.reading.offset()
        positions[there] = if shot.from == here { start + offset } else { start - offset }
        waiting.push(there)
      }
    }
  }

  positions
}

// The indexes of the shots that begin or end at each station.
pub fn shots_by_station(cave: Survey) -> List<List<Size>> {
  claim result.size == cave.stations.size
  claim every index, shot in cave.shots {
    result[shot.from].has(index) and result[shot.to].has(index)
  }

  claim every station, found in result {
    every index in found {
      index < cave.shots.size
        and (cave.shots[index].from == station or cave.shots[index].to == station)
    }
  }

  var exits = List.filled(cave.stations.size, List<Size>())
  for index, shot in cave.shots {
    exits[shot.from].push(index)
    exits[shot.to].push(index)
  }

  exits
}

// All the fixed stations count as one place, since the step between any two is known. Any other
// station is a place of its own. A place is numbered by its first station.
pub data Places { of_station: List<Size>, fixed: Size? }

pub fn places(cave: Survey) -> Places {
  fixed: Size? = cave.stations.find_where(station => station.fix is not none)
  of_station: List<Size> = List.filled_by(cave.stations.size, index => {
    if cave.stations[index].fix is not none and fixed is some(first) { first } else { index }
  })

  Places { of_station, fixed }
}

// Stations that are joined to each other, and the shots that join them.
pub data Passage { stations: List<Size> = [], shots: List<Size> = [] }

// The passages hold every station that has no position, and no other.
pub spec fn lists_unplaced(passages: [Passage], positions: [Vector?]) -> Bool {
  (every index, position in positions {
    position is not none or any passage in passages { passage.stations.has(index) }
  })
    and every passage in passages {
      every index in passage.stations { index < positions.size and positions[index] is none }
    }
}

// Groups the stations that have no position.
pub fn unplaced_passages(cave: Survey, positions: [Vector?]) -> List<Passage> {
  claim lists_unplaced(result, positions)

  var groups = graph.UnionFind.new()
  for shot in cave.shots { _ = groups.union(shot.from, shot.to) }

  var passages = Map<Size, Passage>()
  for index, position in positions {
    if position is none {
      passages.get_or_insert(groups.find(index), Passage {}).stations.push(index)
    }
  }

  for index, shot in cave.shots {
    if edit passages.get(groups.find(shot.from)) is some(passage) { passage.shots.push(index) }
  }

  passages.values()
}
