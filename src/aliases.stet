// Works out which names are tied together, directly or through others.
import graph

// Each group of tied names has one of them as its leader. Any other name leads itself.
pub type Aliases { leaders: Map<Text, Text> }

// No pair joins a name that's inside to one that isn't.
pub spec fn is_cut_off(pairs: [(Text, Text)], inside: Set<Text>) -> Bool {
  every pair in pairs { inside.has(pair.0) == inside.has(pair.1) }
}

pub fn Aliases.new(pairs: [(Text, Text)]) -> Aliases {
  claim every pair in pairs { result.leader(pair.0) == result.leader(pair.1) }

  // Names are never joined unless a chain of pairs joins them.
  claim every inside: Set<Text> {
    if is_cut_off(pairs, inside) {
      every name: Text { inside.has(result.leader(name)) == inside.has(name) }
    }
  }

  (names, numbers) = number_names(pairs)
  var groups = graph.UnionFind.new()
  for done, (first, second) in pairs {
    invariant every pair in pairs[..done] {
      groups.smallest_in_set(numbers[pair.0]) == groups.smallest_in_set(numbers[pair.1])
    }

    invariant every inside: Set<Text> {
      if is_cut_off(pairs, inside) {
        every number, name in names {
          inside.has(names[groups.smallest_in_set(number)]) == inside.has(name)
        }
      }
    }

    _ = groups.union(numbers[first], numbers[second])
  }

  roots = groups.labels(names.size)
  var leaders = Map<Text, Text>()
  for number, name in names {
    invariant every at in 0..number { leaders.get(names[at]) == names[roots[at]] }

    leaders[name] = names[roots[number]]
  }

  Aliases { leaders }
}

// Lists each name once, and gives each one's place in that list.
fn number_names(pairs: [(Text, Text)]) -> (List<Text>, Map<Text, Size>) {
  claim every pair in pairs { result.1.has(pair.0) and result.1.has(pair.1) }
  claim every number, name in result.0 { result.1.get(name) == number }
  claim every name, number in result.1 { number < result.0.size and result.0[number] == name }

  var names = List<Text>(), numbers = Map<Text, Size>()
  for (first, second) in pairs {
    if numbers.get_or_insert(first, names.size) == names.size { names.push(first) }
    if numbers.get_or_insert(second, names.size) == names.size { names.push(second) }
  }

  (names, numbers)
}

pub fn Aliases.leader(self, take name: Text) -> Text { @leaders.get(name) else name }
