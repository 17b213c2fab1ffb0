// Looks for readings that were reversed, by trying each reversal on each shot of each bad loop.
import ./closures { Closure, Loop, max_good_sigmas }
import ./readings { Reading, Reversal }
import ./survey { Survey }

// What a reversal would do to one of the loops that its shot is on.
pub data Evidence {
  loop_index: Size,
  before: Closure,
  after: Closure,
  corrected_shots: List<Size>,  // other suspects on the loop, which both closures take as corrected
}

pub fn Evidence.closes(self) -> Bool { @before.is_bad() and not @after.is_bad() }
pub fn Evidence.breaks(self) -> Bool { @after.is_bad() and not @before.is_bad() }

// These are in the order that the report lists them.
pub type Verdict = probable | possible | unlikely

pub data Suspect {
  shot: Size,
  reversal: Reversal,
  evidence: List<Evidence>,
  score: F64,
  may_be_backward: Bool,  // It reverses one reading, but reversing both would fit too.
  verdict: Verdict = :possible,
}

// A loop's badness is its sigma squared, and a suspect's score is the drop in that, which is twice
// the log of a likelihood ratio. A loop with a second blunder in it is wildly off whatever is done
// about the first, so badness is capped. Otherwise that loop would drown out those that really
// close.
const max_badness = 2.0 * max_good_sigmas * max_good_sigmas

// Among a long loop's many shots, some reversal often scrapes under the limit by luck. A real one
// leaves an honest loop, and 19 in 20 of those are under 8 squared sigmas.
const convincing_score = max_badness - 8.0
const clear_lead = 4.0  // about 7 to 1

// A loop that a shot is on, and which way it passes through.
type Crossing { loop_index: Size, is_forward: Bool }

// A loop as it would be if the suspects on these shots were corrected.
type Supposed { closure: Closure, corrected_shots: List<Size> = [] }

// The loop is over 4 sigma, and wouldn't be with this reversal of one of its shots.
spec fn would_close(
  closure: Closure,
  written: Reading,
  reversal: Reversal,
  is_forward: Bool,
) -> Bool {
  closure.sigmas > 4.0
    and closure.replacing(written, written.reversed(reversal), is_forward) returns after
    and after.sigmas <= 4.0
}

spec fn has_cause(suspect: Suspect) -> Bool {
  any each in suspect.evidence { each.before.sigmas > 4.0 and not (each.after.sigmas > 4.0) }
}

// Returns each shot whose reversal would close a bad loop, the likeliest first.
//
// No one reversal closes a loop that has two in it. So it then supposes that the probable suspects
// are corrected, and looks again at the loops that are still bad.
pub fn find_suspects(cave: Survey, loops: [Loop]) -> List<Suspect> {
  // No shot is missed.
  claim if succeeds {
    every each in loops {
      every step in each.route {
        every reversal: Reversal {
          if cave.shots.get(step.shot) is some(shot)
              and would_close(each.closure, shot.reading, reversal, step.is_forward) {
            any suspect in result { suspect.shot == step.shot }
          }
        }
      }
    }
  }

  // None is accused without cause.
  claim if succeeds {
    every suspect in result { has_cause(suspect) }
  }

  crossings = crossings_by_shot(cave, loops)
  var current = loops.map(each => Supposed { closure: each.closure })
  var named = Map<Size, Suspect>(), has_corrected = true
  spec as_written = current
  while has_corrected {
    invariant every shot, suspect in named { suspect.shot == shot and has_cause(suspect) }

    // The first round names every shot that closes a loop as it was written.
    invariant (has_corrected and identical(current, as_written))
      or every shot in 0..cave.shots.size {
        named.has(shot) or not could_close(cave, shot, crossings[shot], as_written)
      }

    var found = List<Suspect>()
    for shot in 0..cave.shots.size {
      invariant every suspect in found { has_cause(suspect) }
      invariant every earlier in 0..shot {
        named.has(earlier)
          or not could_close(cave, earlier, crossings[earlier], current)
          or any suspect in found { suspect.shot == earlier }
      }

      if named.get(shot) is some(known) and known.verdict is :probable { continue }
      if examine(cave, shot, crossings[shot], current) is some(suspect) { found.push(suspect) }
    }

    has_corrected = false
    spec named_before = named
    judged = with_verdicts(found)
    for done, suspect in judged {
      invariant every shot, known in named { known.shot == shot and has_cause(known) }
      invariant every shot in 0..cave.shots.size { named.has(shot) or not named_before.has(shot) }
      invariant every earlier in judged[..done] { named.has(earlier.shot) }

      named[suspect.shot] = suspect
      if suspect.verdict is :probable {
        suppose_corrected(edit current, cave, suspect, crossings[suspect.shot])
        has_corrected = true
      }
    }
  }

  ranked = named.values().sorted_by(suspect => (Int(suspect.verdict), -suspect.score, suspect.shot))

  // Ranking drops no shot that was named.
  prove every shot, _ in named {
    any suspect in ranked { suspect.shot == shot }
  }

  // A shot that would close one of its loops is among those that the first round names.
  prove every each in loops {
    every step in each.route {
      every reversal: Reversal {
        if cave.shots.get(step.shot) is some(shot)
            and would_close(each.closure, shot.reading, reversal, step.is_forward) {
          could_close(cave, step.shot, crossings[step.shot], as_written)
        }
      }
    }
  }

  ranked
}

// Returns the indexes of the bad loops that the probable suspects don't close together, and that no
// probable or possible one closes by its evidence.
pub fn unexplained_loops(cave: Survey, loops: [Loop], found: [Suspect]) -> List<Size> {
  crossings = crossings_by_shot(cave, loops)
  var mended = loops.map(each => Supposed { closure: each.closure }), closed = Set<Size>()
  for suspect in found {
    if suspect.verdict is :unlikely { continue }
    for evidence in suspect.evidence {
      if evidence.closes() { closed.add(evidence.loop_index) }
    }

    if suspect.verdict is :probable {
      suppose_corrected(edit mended, cave, suspect, crossings[suspect.shot])
    }
  }

  indexes: List<Size> = List.filled_by(loops.size, index => index)
  indexes.filter(index => {
    loops[index].closure.is_bad() and mended[index].closure.is_bad() and not closed.has(index)
  })
}

fn suppose_corrected(
  edit loops: [Supposed],
  cave: Survey,
  suspect: Suspect,
  crossings: [Crossing],
) {
  written = cave.shots[suspect.shot].reading
  corrected = written.reversed(suspect.reversal)
  for crossing in crossings {
    edit each = loops[crossing.loop_index]
    each.closure = each.closure.replacing(written, corrected, crossing.is_forward)
    each.corrected_shots.push(suspect.shot)
  }
}

fn crossings_by_shot(cave: Survey, loops: [Loop]) -> List<List<Crossing>> {
  claim result.size == cave.shots.size
  claim every loop_index, each in loops {
    every step in each.route {
      step.shot < result.size and any crossing in result[step.shot] {
        crossing.loop_index == loop_index and crossing.is_forward == step.is_forward
      }
    }
  }

  var crossings = List.filled(cave.shots.size, List<Crossing>())
  for loop_index, each in loops {
    for step in each.route {
      crossings[step.shot].push(Crossing { loop_index, is_forward: step.is_forward })
    }
  }

  crossings
}

spec fn could_close(cave: Survey, shot: Int, crossings: [Crossing], current: [Supposed]) -> Bool {
  0 <= shot < cave.shots.size and any crossing in crossings {
    crossing.loop_index < current.size and any reversal: Reversal {
      would_close(
        current[crossing.loop_index].closure,
        cave.shots[shot].reading,
        reversal,
        crossing.is_forward,
      )
    }
  }
}

// Returns the best of this shot's reversals that close a bad loop, if any does.
fn examine(cave: Survey, shot: Size, crossings: [Crossing], current: [Supposed]) -> Suspect? {
  claim if succeeds and result is some(suspect) { suspect.shot == shot and has_cause(suspect) }
  claim if succeeds and result is none { not could_close(cave, shot, crossings, current) }

  if not crossings.any(crossing => current[crossing.loop_index].closure.is_bad()) { return none }

  written = cave.shots[shot].reading
  var best: Suspect? = none
  for reversal in Reversal.all {
    corrected = written.reversed(reversal)
    evidence = crossings.map(crossing => {
      before = current[crossing.loop_index].closure
      corrected_shots = current[crossing.loop_index].corrected_shots
      after = before.replacing(written, corrected, crossing.is_forward)
      Evidence { loop_index: crossing.loop_index, before, after, corrected_shots }
    })

    if not evidence.any(each => each.closes()) { continue }

    // Blaming both readings has to fit clearly better than blaming one.
    penalty = if reversal is :both { clear_lead } else { 0.0 }
    score = evidence.sum(each => badness(each.before) - badness(each.after)) - penalty
    if best is some(known) and known.score >= score { continue }
    may_be_backward = reversal is not :both and fits_backward(written, crossings, evidence)
    best = Suspect { shot, reversal, evidence, score, may_be_backward }
  }

  best
}

// Whether reversing both readings would leave every loop good that the evidence does. There's one
// piece of evidence for each crossing.
fn fits_backward(written: Reading, crossings: [Crossing], evidence: [Evidence]) -> Bool {
  // For a level or a vertical shot, that's no different from reversing one.
  if written.inclination == 0.0 or written.inclination.abs() == 90.0 { return false }

  backward = written.reversed(:both)
  for at, each in evidence {
    if each.after.is_bad() { continue }
    if each.before.replacing(written, backward, crossings[at].is_forward).is_bad() { return false }
  }

  true
}

fn badness(closure: Closure) -> F64 { min(closure.sigmas * closure.sigmas, max_badness) }

// A suspect is probable if it's convincing, and clearly ahead on each loop that it closes, and one
// of those loops has no other such suspect on it.
fn with_verdicts(take found: List<Suspect>) -> List<Suspect> {
  claim every given in old found {
    any suspect in result { suspect.shot == given.shot }
  }

  claim if every given in old found { has_cause(given) } {
    every suspect in result { has_cause(suspect) }
  }

  var ranked = found.sorted_by(suspect => -suspect.score)

  // For each loop, the suspects that close it without breaking another, best first.
  var rivals = Map<Size, List<(Size, F64)>>()
  for edit suspect in ranked {
    if suspect.evidence.any(each => each.breaks()) {
      suspect.verdict = :unlikely
      continue
    }

    for each in suspect.evidence {
      if each.closes() {
        rivals.get_or_insert(each.loop_index, []).push((suspect.shot, suspect.score))
      }
    }
  }

  var probable_by_loop = Map<Size, Int>()
  for edit suspect in ranked {
    if suspect.verdict is :unlikely or suspect.score < convincing_score { continue }
    has_rival = suspect.evidence.any(each => {
      each.closes()
        and rivals.get(each.loop_index) is some(closers)
        and closers.any(
          ((shot, score)) => shot != suspect.shot and score > suspect.score - clear_lead
        )
    })

    if has_rival { continue }
    suspect.verdict = :probable
    for each in suspect.evidence { probable_by_loop.increment(each.loop_index) }
  }

  // Closing a loop shows nothing if another correction is about to change it. A suspect that has no
  // other evidence is examined again, once that one is taken as corrected.
  for edit suspect in ranked {
    if suspect.verdict is not :probable { continue }
    if not suspect.evidence.any(
      each => each.closes() and probable_by_loop.get(each.loop_index) == 1
    ) {
      suspect.verdict = :possible
    }
  }

  ranked
}
