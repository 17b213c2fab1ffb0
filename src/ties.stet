// What the *same lines say: which names are one station, and where each of them was tied.
import ./aliases { Aliases }
import ./sources { Source }
import ./station_names { name_key }

// Two names that a *same line gives to one station.
pub data Tie { first: Text, second: Text, source: Source }

// A name as one *same line spells it. `order` is its place among the names on all those lines.
pub data Mention { name: Text, source: Source, order: Size }

type TiedName {
  station_key: Text,
  mentions: List<Mention> = [],  // in the notes' order
  is_used: Bool = false,         // by a shot or a fix
}

// It has each name that's on a *same line, by its `name_key`.
pub type Ties { by_key: Map<Text, TiedName> }

pub fn Ties.new(lines: [Tie]) -> Ties {
  claim every tie in lines {
    result.station_key(tie.first) == result.station_key(tie.second)
  }

  // Two names never share a station's key unless a chain of ties joins them.
  claim every inside: Set<Text> {
    if every tie in lines {
      inside.has(name_key(tie.first)) == inside.has(name_key(tie.second))
    } {
      every name: Text {
        inside.has(result.station_key(name)) == inside.has(name_key(name))
      }
    }
  }

  keys = lines.map(tie => (name_key(tie.first), name_key(tie.second)))
  groups = Aliases.new(keys)
  var by_key = Map<Text, TiedName>()
  for at, tie in lines {
    invariant every key, tied in by_key { tied.station_key == groups.leader(key) }
    invariant every pair in keys[..at] { by_key.has(pair.0) and by_key.has(pair.1) }

    first = Mention { name: tie.first, source: tie.source, order: 2 * at }
    add_mention(edit by_key, groups, keys[at].0, first)
    second = Mention { name: tie.second, source: tie.source, order: 2 * at + 1 }
    add_mention(edit by_key, groups, keys[at].1, second)
  }

  Ties { by_key }
}

fn add_mention(edit by_key: Map<Text, TiedName>, groups: Aliases, key: Str, take mention: Mention) {
  edit tied = by_key.get_or_insert_by(key, () => TiedName { station_key: groups.leader(key) })
  tied.mentions.push(mention)
}

// All of one station's names give the same key, and no other station's do.
pub fn Ties.station_key(self, name: Str) -> Text {
  key = name_key(name)
  if @by_key.get(key) is some(tied) { tied.station_key } else { key }
}

// Notes that a shot or a fix has this name, and returns its station's key.
pub fn Ties.use_name(edit self, name: Str) -> Text {
  claim result == (old self).station_key(name)
  claim has_same_stations(self, old self)

  key = name_key(name)
  edit tied = @by_key.get(key) else return key
  tied.is_used = true
  tied.station_key
}

// The same names are one station in both.
pub spec fn has_same_stations(ties: Ties, other: Ties) -> Bool {
  every name: Text { ties.station_key(name) == other.station_key(name) }
}

// The *same lines that have this name in any spelling, in the notes' order.
pub fn Ties.lines_with(self, name: Str) -> List<Source> {
  tied = @by_key.get(name_key(name)) else return []
  tied.mentions.map(mention => mention.source)
}

// Each mention of a name that no shot or fix uses, in the notes' order.
pub fn Ties.unused(self) -> List<Mention> {
  var found = List<Mention>()
  for _, tied in @by_key {
    if not tied.is_used { found.extend(tied.mentions) }
  }

  found.sort_by_int(mention => mention.order)
  found
}
