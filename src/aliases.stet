// Works out which names are tied together, directly or through others.
import graph

// Each group of tied names has one of them as its leader. Any other name leads itself.
pub type Aliases { leaders: Map<Text, Text> }

pub fn Aliases.new(pairs: [(Text, Text)]) -> Aliases {
  var numbers = Map<Text, Size>(), groups = graph.UnionFind.new()
  for (first, second) in pairs {
    a = number_of(edit numbers, first)
    b = number_of(edit numbers, second)
    _ = groups.union(a, b)
  }

  names = numbers.keys()
  var leaders = Map<Text, Text>()
  for number, name in names { leaders[name] = names[groups.find(number)] }
  Aliases { leaders }
}

fn number_of(edit numbers: Map<Text, Size>, name: Str) -> Size {
  next = numbers.size
  numbers.get_or_insert(name, next)
}

pub fn Aliases.leader(self, take name: Text) -> Text { @leaders.get(name) else name }
