// The stations and shots of all the trips, joined by the stations' names.
import ./geometry { Vector }
import ./readings { Reading }
import ./sources { Source }
import ./station_names { is_splay, name_key }
import ./ties { Tie, Ties, has_same_stations }

// A position that's known from outside the survey, such as an entrance's.
pub data Fix { position: Vector, source: Source }
pub data Station { name: Text, fix: Fix? = none }

// `from` and `to` are indexes of the survey's stations. Their names are as its line spells them.
pub data Shot {
  from: Size,
  to: Size,
  from_name: Text,
  to_name: Text,
  reading: Reading,
  source: Source,
}

pub type Survey {
  pub readonly stations: List<Station> = [],  // in the order that the notes first name them
  pub readonly shots: List<Shot> = [],
  pub readonly ties: Frozen<Ties>,  // so that `with_only` needn't copy them
  index_by_key: Map<Text, Size> = Map(),
}
  claim every shot in @shots { shot.from < @stations.size and shot.to < @stations.size }
  claim every key, index in @index_by_key {
    index < @stations.size and @ties.station_key(@stations[index].name) == key
  }
  // No two stations have the same name, or names that are tied.
  claim every index, station in @stations {
    @index_by_key.get(@ties.station_key(station.name)) == index
  }
  // A splay shot never becomes a station.
  claim every station in @stations { not is_splay(station.name) }
  claim every method { extends(self, old self) }

// No tie or shot has been dropped or changed, no station dropped or renamed, and no fixed station
// moved.
pub spec fn extends(later: Survey, earlier: Survey) -> Bool {
  has_same_stations(later.ties, earlier.ties)
    and later.shots.size >= earlier.shots.size
    and (every index, shot in earlier.shots { identical(later.shots[index], shot) })
    and later.stations.size >= earlier.stations.size
    and every index, known in earlier.stations {
      later.stations[index].name == known.name
        and (known.fix is none or identical(later.stations[index].fix, known.fix))
    }
}

// A station can't be fixed in two places.
pub data FixedElsewhere { earlier: Source }

// The ties come first, since they hold for every shot and fix.
pub fn Survey.new(lines: [Tie] = []) -> Survey {
  claim every tie in lines { result.is_one_station(tie.first, tie.second) }

  // Two stations are never merged unless a chain of ties joins their names.
  claim every inside: Set<Text> {
    if every tie in lines {
      inside.has(name_key(tie.first)) == inside.has(name_key(tie.second))
    } {
      every name: Text, other: Text {
        if result.is_one_station(name, other) {
          inside.has(name_key(name)) == inside.has(name_key(other))
        }
      }
    }
  }

  Survey { ties: Frozen.of(Ties(lines)) }
}

pub fn Survey.is_one_station(self, name: Str, other: Str) -> Bool {
  @ties.station_key(name) == @ties.station_key(other)
}

// A survey that has all the same stations, but just these shots.
pub fn Survey.with_only(self, shots: [Size]) -> Survey {
  Survey { ..self, shots: shots.map(index => @shots[index]) }
}

pub fn Survey.add_shot(edit self, from: Str, to: Str, reading: Reading, take source: Source) {
  proved require not is_splay(from), not is_splay(to)
  claim @shots.size == old @shots.size + 1 and identical(@shots[..old @shots.size], old @shots)
  claim @shots.last() is some(shot)
    and @is_one_station(@stations[shot.from].name, from)
    and @is_one_station(@stations[shot.to].name, to)
    and identical(shot.reading, reading)
    and shot.source == old source

  start = @find_or_add(from)
  end = @find_or_add(to)
  @shots.push(Shot { from: start, to: end, from_name: from, to_name: to, reading, source })
}

pub fn Survey.add_fix(edit self, name: Str, take fix: Fix) {
  proved require not is_splay(name)
  claim if succeeds {
    any station in @stations {
      @is_one_station(station.name, name)
        and station.fix is some(kept)
        and (identical(kept, old fix) or kept.position == old fix.position)
    }
  }

  index = @find_or_add(name)
  match @stations[index].fix {
    some(known) => if known.position != fix.position {
      fail FixedElsewhere { earlier: known.source }
    }
    none => @stations[index].fix = fix
  }
}

fn Survey.find_or_add(edit self, name: Str) -> Size {
  proved require not is_splay(name)
  claim result < @stations.size and @stations.size >= old @stations.size
  claim @is_one_station(@stations[result].name, name)

  key = @ties.edit_value(shared_ties => shared_ties.use_name(name))
  if @index_by_key.get(key) is some(index) { return index }
  @stations.push(Station { name })
  @index_by_key[key] = @stations.size - 1
  @stations.size - 1
}
