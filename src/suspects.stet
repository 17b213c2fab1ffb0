// Looks for readings that were reversed, by trying each reversal on each shot of each bad loop.
import ./closures { Closure, Loop, max_good_sigmas }
import ./readings { Reading, Reversal }
import ./survey { Survey }

// What a reversal would do to one of the loops that its shot is on.
pub data Evidence {
  loop_index: Size,
  before: Closure,
  after: Closure,
  corrected_shots: List<Size>,  // other suspects on the loop, which both closures take as corrected
}

pub fn Evidence.closes(self) -> Bool { @before.is_bad() and not @after.is_bad() }
pub fn Evidence.breaks(self) -> Bool { @after.is_bad() and not @before.is_bad() }

// These are in the order that the report lists them.
pub type Verdict = probable | possible | unlikely

pub data Suspect {
  shot: Size,
  reversal: Reversal,
  evidence: List<Evidence>,
  score: F64,
  may_be_backward: Bool,  // It reverses one reading, but reversing both would fit too.
  verdict: Verdict = :possible,
}

// A loop's badness is its sigma squared, and a suspect's score is the drop in that, which is twice
// the log of a likelihood ratio. A loop with a second blunder in it is wildly off whatever is done
// about the first, so badness is capped. Otherwise that loop would drown out those that really
// close.
const max_badness = 2.0 * max_good_sigmas * max_good_sigmas

// Among a long loop's many shots, some reversal often scrapes under the limit by luck. A real one
// leaves an honest loop, and 19 in 20 of those are under 8 squared sigmas.
const convincing_score = max_badness - 8.0
const clear_lead = 4.0  // about 7 to 1

// A loop that a shot is on, and which way it passes through.
type Crossing { loop_index: Size, is_forward: Bool }

// A loop as it would be if the suspects on these shots were corrected.
type Supposed { closure: Closure, corrected_shots: List<Size> = [] }

// All the loops, as they would be with the corrections that have been made so far.
type Supposition {
  loops: List<Supposed>,
  crossings: List<List<Crossing>>,  // for each shot
}

// It starts with the readings as they were written.
fn Supposition.new(cave: Survey, loops: [Loop]) -> Supposition {
  Supposition {
    loops: loops.map(each => Supposed { closure: each.closure }),
    crossings: crossings_by_shot(cave, loops),
  }
}

fn Supposition.correct(edit self, cave: Survey, suspect: Suspect) {
  written = cave.shots[suspect.shot].reading
  corrected = written.reversed(suspect.reversal)
  for crossing in @crossings[suspect.shot] {
    edit each = @loops[crossing.loop_index]
    each.closure = each.closure.replacing(written, corrected, crossing.is_forward)
    each.corrected_shots.push(suspect.shot)
  }
}

// The loop is over 4 sigma, and wouldn't be with this reversal of one of its shots.
spec fn would_close(
  closure: Closure,
  written: Reading,
  reversal: Reversal,
  is_forward: Bool,
) -> Bool {
  closure.sigmas > 4.0
    and closure.replacing(written, written.reversed(reversal), is_forward) returns after
    and after.sigmas <= 4.0
}

spec fn has_cause(suspect: Suspect) -> Bool {
  any each in suspect.evidence { each.before.sigmas > 4.0 and not (each.after.sigmas > 4.0) }
}

// Returns each shot whose reversal would close a bad loop, the likeliest first.
pub fn find_suspects(cave: Survey, loops: [Loop]) -> List<Suspect> {
  // No shot is missed.
  claim if succeeds {
    every each in loops {
      every step in each.route {
        every reversal: Reversal {
          if cave.shots.get(step.shot) is some(shot)
              and would_close(each.closure, shot.reading, reversal, step.is_forward) {
            any suspect in result { suspect.shot == step.shot }
          }
        }
      }
    }
  }

  // None is accused without cause.
  claim if succeeds {
    every suspect in result { has_cause(suspect) }
  }

  as_written = Supposition(cave, loops)

  // A shot that would close one of its loops is among those that the first round names.
  prove every each in loops {
    every step in each.route {
      every reversal: Reversal {
        if cave.shots.get(step.shot) is some(shot)
            and would_close(each.closure, shot.reading, reversal, step.is_forward) {
          as_written.could_close(cave, step.shot)
        }
      }
    }
  }

  likeliest_first(name_in_rounds(cave, as_written))
}

// Each suspect is under its own shot, and has cause.
spec fn are_rightly_named(named: Map<Size, Suspect>) -> Bool {
  every shot, suspect in named { suspect.shot == shot and has_cause(suspect) }
}

// No one reversal closes a loop that has two in it. So after each round, it supposes that the
// probable suspects are corrected, and looks again at the loops that are still bad.
fn name_in_rounds(cave: Survey, take supposed: Supposition) -> Map<Size, Suspect> {
  claim if succeeds { are_rightly_named(result) }
  claim if succeeds {
    every shot in 0..cave.shots.size {
      result.has(shot) or not (old supposed).could_close(cave, shot)
    }
  }

  var named = Map<Size, Suspect>(), has_corrected = true
  while has_corrected {
    // The first round names every shot that closes a loop as it was written.
    invariant (has_corrected and identical(supposed, old supposed))
      or every shot in 0..cave.shots.size {
        named.has(shot) or not (old supposed).could_close(cave, shot)
      }

    has_corrected = false
    for suspect in name_round(edit named, cave, supposed) {
      if suspect.verdict is :probable {
        supposed.correct(cave, suspect)
        has_corrected = true
      }
    }
  }

  named
}

// Examines each shot that isn't yet a probable suspect. It adds what it finds to `named`, in place
// of any earlier verdict, and returns just those.
fn name_round(
  edit named: Map<Size, Suspect>,
  cave: Survey,
  supposed: Supposition,
) -> List<Suspect> {
  proved require are_rightly_named(named)
  claim if succeeds { are_rightly_named(named) }
  claim if succeeds {
    every shot in 0..cave.shots.size {
      named.has(shot) or not ((old named).has(shot) or supposed.could_close(cave, shot))
    }
  }

  var found = List<Suspect>()
  for shot in 0..cave.shots.size {
    invariant every suspect in found { has_cause(suspect) }
    invariant every earlier in 0..shot {
      named.has(earlier)
        or not supposed.could_close(cave, earlier)
        or any suspect in found { suspect.shot == earlier }
    }

    if named.get(shot) is some(known) and known.verdict is :probable { continue }
    if examine(cave, shot, supposed) is some(suspect) { found.push(suspect) }
  }

  judged = with_verdicts(found)
  for done, suspect in judged {
    invariant every shot in 0..cave.shots.size { named.has(shot) or not (old named).has(shot) }
    invariant every earlier in judged[..done] { named.has(earlier.shot) }

    named[suspect.shot] = suspect
  }

  judged
}

fn likeliest_first(named: Map<Size, Suspect>) -> List<Suspect> {
  proved require are_rightly_named(named)
  claim every suspect in result { has_cause(suspect) }

  // Ranking drops no shot that was named.
  claim every shot, _ in named {
    any suspect in result { suspect.shot == shot }
  }

  named.values().sorted_by(suspect => (Int(suspect.verdict), -suspect.score, suspect.shot))
}

// Returns the indexes of the bad loops that the probable suspects don't close together, and that no
// probable or possible one closes by its evidence.
pub fn unexplained_loops(cave: Survey, loops: [Loop], found: [Suspect]) -> List<Size> {
  var mended = Supposition(cave, loops), closed = Set<Size>()
  for suspect in found {
    if suspect.verdict is :unlikely { continue }
    for evidence in suspect.evidence {
      if evidence.closes() { closed.add(evidence.loop_index) }
    }

    if suspect.verdict is :probable { mended.correct(cave, suspect) }
  }

  indexes: List<Size> = List.filled_by(loops.size, index => index)
  indexes.filter(index => {
    loops[index].closure.is_bad() and mended.loops[index].closure.is_bad() and not closed.has(index)
  })
}

fn crossings_by_shot(cave: Survey, loops: [Loop]) -> List<List<Crossing>> {
  claim result.size == cave.shots.size
  claim every loop_index, each in loops {
    every step in each.route {
      step.shot < result.size and any crossing in result[step.shot] {
        crossing.loop_index == loop_index and crossing.is_forward == step.is_forward
      }
    }
  }

  var crossings = List.filled(cave.shots.size, List<Crossing>())
  for loop_index, each in loops {
    for step in each.route {
      crossings[step.shot].push(Crossing { loop_index, is_forward: step.is_forward })
    }
  }

  crossings
}

spec fn Supposition.could_close(self, cave: Survey, shot: Int) -> Bool {
  0 <= shot < cave.shots.size and shot < @crossings.size and any crossing in @crossings[shot] {
    crossing.loop_index < @loops.size and any reversal: Reversal {
      would_close(
        @loops[crossing.loop_index].closure,
        cave.shots[shot].reading,
        reversal,
        crossing.is_forward,
      )
    }
  }
}

// Returns the best of this shot's reversals that close a bad loop, if any does.
fn examine(cave: Survey, shot: Size, supposed: Supposition) -> Suspect? {
  claim if succeeds and result is some(suspect) { suspect.shot == shot and has_cause(suspect) }
  claim if succeeds and result is none { not supposed.could_close(cave, shot) }

  crossings = supposed.crossings[shot]
  if not crossings.any(crossing => supposed.loops[crossing.loop_index].closure.is_bad()) {
    return none
  }

  written = cave.shots[shot].reading
  var best: Suspect? = none
  for reversal in Reversal.all {
    corrected = written.reversed(reversal)
    evidence = crossings.map(crossing => {
      before = supposed.loops[crossing.loop_index].closure
      corrected_shots = supposed.loops[crossing.loop_index].corrected_shots
      after = before.replacing(written, corrected, crossing.is_forward)
      Evidence { loop_index: crossing.loop_index, before, after, corrected_shots }
    })

    if not evidence.any(each => each.closes()) { continue }

    // Blaming both readings has to fit clearly better than blaming one.
    penalty = if reversal is :both { clear_lead } else { 0.0 }
    score = evidence.sum(each => badness(each.before) - badness(each.after)) - penalty
    if best is some(known) and known.score >= score { continue }
    may_be_backward = reversal is not :both and fits_backward(written, crossings, evidence)
    best = Suspect { shot, reversal, evidence, score, may_be_backward }
  }

  best
}

// Whether reversing both readings would leave every loop good that the evidence does. There's one
// piece of evidence for each crossing.
fn fits_backward(written: Reading, crossings: [Crossing], evidence: [Evidence]) -> Bool {
  // For a level or a vertical shot, that's no different from reversing one.
  if written.inclination == 0.0 or written.inclination.abs() == 90.0 { return false }

  backward = written.reversed(:both)
  for at, each in evidence {
    if each.after.is_bad() { continue }
    if each.before.replacing(written, backward, crossings[at].is_forward).is_bad() { return false }
  }

  true
}

fn badness(closure: Closure) -> F64 { min(closure.sigmas * closure.sigmas, max_badness) }

// A suspect is probable if it's convincing, and clearly ahead on each loop that it closes, and one
// of those loops has no other such suspect on it.
fn with_verdicts(take found: List<Suspect>) -> List<Suspect> {
  claim every given in old found {
    any suspect in result { suspect.shot == given.shot }
  }

  claim if every given in old found { has_cause(given) } {
    every suspect in result { has_cause(suspect) }
  }

  var ranked = found.sorted_by(suspect => -suspect.score)

  // For each loop, the suspects that close it without breaking another, best first.
  var rivals = Map<Size, List<(Size, F64)>>()
  for edit suspect in ranked {
    if suspect.evidence.any(each => each.breaks()) {
      suspect.verdict = :unlikely
      continue
    }

    for each in suspect.evidence {
      if each.closes() {
        rivals.get_or_insert(each.loop_index, []).push((suspect.shot, suspect.score))
      }
    }
  }

  var probable_by_loop = Map<Size, Int>()
  for edit suspect in ranked {
    if suspect.verdict is :unlikely or suspect.score < convincing_score { continue }
    has_rival = suspect.evidence.any(each => {
      each.closes()
        and rivals.get(each.loop_index) is some(closers)
        and closers.any(
          ((shot, score)) => shot != suspect.shot and score > suspect.score - clear_lead
        )
    })

    if has_rival { continue }
    suspect.verdict = :probable
    for each in suspect.evidence { probable_by_loop.increment(each.loop_index) }
  }

  // Closing a loop shows nothing if another correction is about to change it. A suspect that has no
  // other evidence is examined again, once that one is taken as corrected.
  for edit suspect in ranked {
    if suspect.verdict is not :probable { continue }
    if not suspect.evidence.any(
      each => each.closes() and probable_by_loop.get(each.loop_index) == 1
    ) {
      suspect.verdict = :possible
    }
  }

  ranked
}
