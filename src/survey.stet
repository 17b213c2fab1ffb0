// The stations and shots of all the trips, joined by the stations' names.
import unicode
import ./aliases { Aliases }
import ./geometry { Vector }
import ./readings { Reading }

// A line of the notes.
pub data Source { file: Text, line: Int }

pub Source is Shown {
  fn text(self) -> Text { "{@file}:{@line}" }
}

// A position that's known from outside the survey, such as an entrance's.
pub data Fix { position: Vector, source: Source }
pub data Station { name: Text, fix: Fix? = none }

// Two spellings are one name if they have the same key. It leaves out what doesn't show: invisible
// characters, and whether an accented letter was typed as one character or several.
pub fn name_key(name: Str) -> Text {
  var visible = ""
  for char in name.chars {
    if not unicode.is_default_ignorable(char) { visible.push_char(char) }
  }

  unicode.nfc(visible)
}

// Lasers write a name that shows only - and . for the end of a shot to the wall.
pub spec fn is_splay(name: Str) -> Bool {
  every byte in name_key(name).bytes { byte == '-' or byte == '.' }
}

// `from` and `to` are indexes of the survey's stations. Their names are as its line spells them.
pub data Shot {
  from: Size,
  to: Size,
  from_name: Text,
  to_name: Text,
  reading: Reading,
  source: Source,
}

// Two names that a *same line gives to one station.
pub data Tie { first: Text, second: Text, source: Source }

pub type Survey {
  pub readonly stations: List<Station> = [],  // in the order that the notes first name them
  pub readonly shots: List<Shot> = [],
  pub readonly aliases: Aliases,  // of the names' keys
  index_by_key: Map<Text, Size> = Map(),
  ties: List<Tie>,
  unused_keys: Set<Text>,  // of the tied names that no shot or fix has used
}
  claim every shot in @shots { shot.from < @stations.size and shot.to < @stations.size }
  claim every key, index in @index_by_key {
    index < @stations.size and station_key(@aliases, @stations[index].name) == key
  }
  // No two stations have the same name, or names that are tied.
  claim every index, station in @stations {
    @index_by_key.get(station_key(@aliases, station.name)) == index
  }
  // A splay shot never becomes a station.
  claim every station in @stations { not is_splay(station.name) }
  claim every method { extends(self, old self) }

// No tie or shot has been dropped or changed, no station dropped or renamed, and no fixed station
// moved.
pub spec fn extends(later: Survey, earlier: Survey) -> Bool {
  identical(later.aliases, earlier.aliases)
    and later.shots.size >= earlier.shots.size
    and (every index, shot in earlier.shots { identical(later.shots[index], shot) })
    and later.stations.size >= earlier.stations.size
    and every index, known in earlier.stations {
      later.stations[index].name == known.name
        and (known.fix is none or identical(later.stations[index].fix, known.fix))
    }
}

// A station can't be fixed in two places.
pub data FixedElsewhere { earlier: Source }

// The ties come first, since they hold for every shot and fix.
pub fn Survey.new(ties: [Tie] = []) -> Survey {
  claim every tie in ties { result.is_one_station(tie.first, tie.second) }

  // Two stations are never merged unless a chain of ties joins their names.
  claim every inside: Set<Text> {
    if every tie in ties {
      inside.has(name_key(tie.first)) == inside.has(name_key(tie.second))
    } {
      every name: Text, other: Text {
        if result.is_one_station(name, other) {
          inside.has(name_key(name)) == inside.has(name_key(other))
        }
      }
    }
  }

  keys = ties.map(tie => (name_key(tie.first), name_key(tie.second)))
  var unused_keys = Set<Text>()
  for (first, second) in keys { unused_keys.extend([first, second]) }
  Survey { aliases: Aliases.new(keys), ties, unused_keys }
}

// All of one station's names have the same key.
fn station_key(tied: Aliases, name: Str) -> Text { tied.leader(name_key(name)) }

pub fn Survey.is_one_station(self, name: Str, other: Str) -> Bool {
  station_key(@aliases, name) == station_key(@aliases, other)
}

// Each name that no shot or fix uses, once for each tie that has it.
pub fn Survey.unused_names(self) -> List<(Text, Source)> {
  @ties
    .flat_map(tie => [(tie.first, tie.source), (tie.second, tie.source)])
    .filter(((name, _)) => @unused_keys.has(name_key(name)))
}

// For the key of each tied name, the *same lines that have it, in the notes' order.
pub fn Survey.ties_by_key(self) -> Map<Text, List<Source>> {
  var sources = Map<Text, List<Source>>()
  for tie in @ties {
    sources.get_or_insert(name_key(tie.first), []).push(tie.source)
    sources.get_or_insert(name_key(tie.second), []).push(tie.source)
  }

  sources
}

// A survey that has all the same stations, but just these shots.
pub fn Survey.with_only(self, shots: [Size]) -> Survey {
  Survey { ..self, shots: shots.map(index => @shots[index]) }
}

pub fn Survey.add_shot(edit self, from: Str, to: Str, reading: Reading, take source: Source) {
  proved require not is_splay(from), not is_splay(to)
  claim @shots.size == old @shots.size + 1 and identical(@shots[..old @shots.size], old @shots)
  claim @shots.last() is some(shot)
    and @is_one_station(@stations[shot.from].name, from)
    and @is_one_station(@stations[shot.to].name, to)
    and identical(shot.reading, reading)
    and shot.source == old source

  start = @find_or_add(from)
  end = @find_or_add(to)
  @shots.push(Shot { from: start, to: end, from_name: from, to_name: to, reading, source })
}

pub fn Survey.add_fix(edit self, name: Str, take fix: Fix) {
  proved require not is_splay(name)
  claim if succeeds {
    any station in @stations {
      @is_one_station(station.name, name)
        and station.fix is some(kept)
        and (identical(kept, old fix) or kept.position == old fix.position)
    }
  }

  index = @find_or_add(name)
  match @stations[index].fix {
    some(known) => if known.position != fix.position {
      fail FixedElsewhere { earlier: known.source }
    }
    none => @stations[index].fix = fix
  }
}

fn Survey.find_or_add(edit self, name: Str) -> Size {
  proved require not is_splay(name)
  claim result < @stations.size and @stations.size >= old @stations.size
  claim @is_one_station(@stations[result].name, name)

  own_key = name_key(name)
  _ = @unused_keys.swap_remove(own_key)
  key = @aliases.leader(own_key)
  if @index_by_key.get(key) is some(index) { return index }
  @stations.push(Station { name })
  @index_by_key[key] = @stations.size - 1
  @stations.size - 1
}
