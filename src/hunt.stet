// Hunts for blunders of any kind, by testing each shot against the fit of all the others.
import ./changes { Change }
import ./closures { Closure, Loop }
import ./geometry { TooExtreme }
import ./misfits
import ./rings { Ring }
import ./stretches { Remaining, Stretch }
import ./survey { Survey }

const max_findings = 20

pub data Finding {
  stretch: Stretch,
  misfit: Closure,        // All its shots have this, though it points the other way for some.
  changes: List<Change>,  // all that fit, best first
}

pub type Ending = none_remain | more_remain | too_extreme

// The findings are in the order that they were set aside.
pub data Hunt { findings: List<Finding>, ending: Ending }

// The stretch is over 4 sigma, and none of its changes is.
spec fn is_within_limits(finding: Finding) -> Bool {
  finding.misfit.sigmas > 4.0 and every change in finding.changes { not (change.sigmas > 4.0) }
}

// `loops` has to be a full set. This never fails, so that it can't cost the rest of the report.
pub fn hunt(cave: Survey, loops: [Loop]) -> Hunt {
  claim result.findings.size <= 20
    and every finding in result.findings { is_within_limits(finding) }
  claim if result.ending is :more_remain { result.findings.size == 20 }

  var findings = List<Finding>()
  ending = search(cave, loops, edit findings) catch TooExtreme(_) { Ending.too_extreme }
  Hunt { findings, ending }
}

fn search(cave: Survey, loops: [Loop], edit findings: List<Finding>) -> Ending {
  proved require findings.is_empty()
  claim findings.size <= 20 and every finding in findings { is_within_limits(finding) }
  claim if succeeds and result is :more_remain { findings.size == 20 }

  var remaining = Remaining(cave.shots.size, loops)
  var fit = misfits.fit_of(cave, remaining.shots())
  loop {
    shots = remaining.shots()
    candidates = remaining.stretches()
    tested: List<Size> = candidates.map(stretch => roughest(cave, stretch))
    sigmas = misfits.sigmas_of(cave, shots, fit, tested)
    worst = sigmas.find_max_by(each => each) else return :none_remain

    // This fit serves the next round too, since it has the rest of the stretch on no loop.
    fit = misfits.fit_of(cave, shots.filter(shot => shot != tested[worst]))
    left_out = cave.shots[tested[worst]]
    misfit = misfits.estimate(fit, left_out.from, left_out.to).misfit(left_out.reading)
    if not misfit.is_bad() { return :none_remain }
    if findings.size == max_findings { return :more_remain }

    stretch = candidates[worst]
    ring = Ring(cave, shots, stretch, tested[worst], fit)
    findings.push(Finding { stretch, misfit, changes: changes.find_changes(cave, ring) })
    remaining.set_aside(stretch)
  }
}

// Any shot of a stretch could be tested for it, but rounding takes the least from this one's sigma.
fn roughest(cave: Survey, stretch: [Size]) -> Size {
  stretch.max_by(shot => cave.shots[shot].reading.variance()) else panic("a stretch has a shot")
}
