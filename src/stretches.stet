// Groups shots into stretches, which are the shots that are on exactly the same loops.
import ./closures { Loop }

// The indexes of its shots, in the notes' order.
pub type Stretch = List<Size>

// The shots that haven't been set aside, in the notes' order, and the numbers of the loops that
// each is on. Every loop is a sum of numbered ones, so shots that agree on those agree on all.
pub type Remaining { loops_by_shot: Map<Size, Set<Size>> }

// `loops` has to be a full set.
pub fn Remaining.new(shot_count: Size, loops: [Loop]) -> Remaining {
  var loops_by_shot = Map<Size, Set<Size>>()
  for shot in 0..shot_count { loops_by_shot[shot] = Set() }
  for number, each in loops {
    for step in each.route { loops_by_shot.get_or_insert(step.shot, Set()).add(number) }
  }

  Remaining { loops_by_shot }
}

pub fn Remaining.shots(self) -> List<Size> { @loops_by_shot.keys() }

// A shot that's on no loop is in none.
pub fn Remaining.stretches(self) -> List<Stretch> {
  var by_loops = Map<List<Size>, Stretch>()
  for shot, loops in @loops_by_shot {
    if not loops.is_empty() { by_loops.get_or_insert(loops.keys().sorted(), []).push(shot) }
  }

  by_loops.values()
}

// One of the loops through the stretch is dropped. It's added to each of the others, which then go
// around by the rest of it.
pub fn Remaining.set_aside(edit self, stretch: [Size]) {
  broken = copy (@loops_by_shot.get(stretch[0]) else panic("the stretch remains"))
  dropped = broken.keys().first() else panic("a stretch is on a loop")
  for _, edit loops in @loops_by_shot {
    if loops.has(dropped) {
      loops = loops.difference(broken).union(broken.difference(loops))
    }
  }

  gone = Set.of(stretch)
  @loops_by_shot.retain((shot, _) => not gone.has(shot))
}
