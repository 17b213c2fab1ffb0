// Groups the shots that are in series, which means that they're on exactly the same loops.
//
// Those of one plain passage are, and so are the stretches of a long loop between its side loops.
import graph

// A depth-first search makes a tree, and each shot outside it is a chord from a place up to one of
// that place's ancestors. A tree shot is under the chords that lead from below it to above it, and
// a chord is under only itself. Shots are in series if they're under the same chords.
//
// These totals stand for such a set exactly, when places and chords are numbered in postorder.
// Shots in different branches have their chords' numbers in separate ranges. In one branch, a chord
// that only the lower shot is under has a lower top than any that only the upper one is under.
type Chords { count: Int = 0, numbers: Int = 0, tops: Int = 0 }

fn Chords.add(edit self, other: Chords, times: Int) {
  @count += times * other.count
  @numbers += times * other.numbers
  @tops += times * other.tops
}

// Returns the shots of each series, as indexes of `ends`. A shot that's on no loop is in no series.
pub fn group(place_count: Size, ends: [(Int, Int)]) -> List<List<Size>> {
  links = graph.Network.undirected(place_count, ends) else panic("a survey has under 2^30 shots")
  order = links.graph.postorder(List.filled_by(place_count, place => place))
  var ranks = List.filled(order.size, 0)
  for rank, place in order { ranks[place] = rank }

  var above = List.filled(order.size, Chords {})  // for the tree shot above each place, by rank
  var under = List.filled(links.edge_count, Chords {}), chord_count = 0
  for rank, place in order {
    shots = links.out_edges(place)
    tops = links.successors(place).map(neighbor => ranks[neighbor])

    // The neighbors that come later are ancestors, and the first of those is the parent.
    var parent: Size? = none
    for index, top in tops {
      if top > rank and not (parent is some(known) and tops[known] <= top) { parent = index }
    }

    for index, top in tops {
      if top < rank or parent == index { continue }
      chord = Chords { count: 1, numbers: chord_count, tops: top }
      chord_count += 1
      under[shots[index]] = chord
      above[rank].add(chord, 1)
      above[top].add(chord, -1)
    }

    if parent is some(index) {
      under[shots[index]] = above[rank]
      above[tops[index]].add(under[shots[index]], 1)
    }
  }

  var groups = Map<Chords, List<Size>>()
  for shot, chords in under {
    if chords.count > 0 { groups.get_or_insert(chords, []).push(shot) }
  }

  groups.values()
}
