// Follows the shots from station to station, to find what's connected to what.
import graph
import ./geometry { Vector }
import ./survey { Survey }

// Gives each station a position by following one route to it from a fixed station, with no
// adjustment. A station that no route reaches has none.
pub fn place(cave: Survey) -> List<Vector?> {
  exits = shots_by_station(cave)
  var positions = List<Vector?>(), waiting = List<Size>()
  for index, station in cave.stations {
    positions.push(station.fix?.position)
    if station.fix is not none { waiting.push(index) }
  }

  while waiting.pop() is some(here) {
    start = positions[here] else panic("only placed stations wait")
    for index in exits[here] {
      shot = cave.shots[index]
      there = if shot.from == here { shot.to } else { shot.from }
      if positions[there] is none {
        offset = shot.reading.offset()
        positions[there] = if shot.from == here { start + offset } else { start - offset }
        waiting.push(there)
      }
    }
  }

  positions
}

// The indexes of the shots that begin or end at each station.
fn shots_by_station(cave: Survey) -> List<List<Size>> {
  var exits = List.filled(cave.stations.size, List<Size>())
  for index, shot in cave.shots {
    exits[shot.from].push(index)
    exits[shot.to].push(index)
  }

  exits
}

// Stations that are joined to each other, and the shots that join them.
pub data Passage { stations: List<Size> = [], shots: List<Size> = [] }

// Groups the stations that have no position.
pub fn unplaced_passages(cave: Survey, positions: [Vector?]) -> List<Passage> {
  var groups = graph.UnionFind.new()
  for shot in cave.shots { _ = groups.union(shot.from, shot.to) }

  var passages = Map<Size, Passage>()
  for index, position in positions {
    if position is none {
      passages.get_or_insert(groups.find(index), Passage {}).stations.push(index)
    }
  }

  for index, shot in cave.shots {
    if edit passages.get(groups.find(shot.from)) is some(passage) { passage.shots.push(index) }
  }

  passages.values()
}
