// Everything that's worked out from a survey, for the report and the maps to show.
import ./adjustment
import ./closures
import ./geometry { Vector }
import ./network
import ./survey { Survey }
import ./suspects

pub data Analysis {
  positions: List<Vector?>,  // for each of the survey's stations
  unplaced: List<network.Passage>,
  loops: List<closures.Loop>,        // worst first
  suspects: List<suspects.Suspect>,  // likeliest first
  unexplained: List<Size>,           // indexes of the bad loops that the suspects don't account for
}

// Fixed stations are where they were fixed, just the stations that are joined to one have
// positions, and the rest are listed as unplaced.
pub spec fn places_rightly(cave: Survey, found: Analysis) -> Bool {
  network.keeps_fixes(cave, found.positions)
    and network.follows_every_shot(cave, found.positions)
    and network.invents_nothing(cave, found.positions)
    and network.lists_unplaced(found.unplaced, found.positions)
}

pub fn analyze(cave: Survey) -> Analysis {
  claim if succeeds { places_rightly(cave, result) }

  // The suspects are all of those for the listed loops, so find_suspects's claims are about these.
  claim if succeeds {
    suspects.find_suspects(cave, result.loops) returns all and identical(result.suspects, all)
  }

  positions = adjustment.adjust(cave)
  unplaced = network.unplaced_passages(cave, positions)
  loops = closures.measure_loops(cave)
  named = suspects.find_suspects(cave, loops)
  unexplained = suspects.unexplained_loops(cave, loops, named)
  Analysis { positions, unplaced, loops, suspects: named, unexplained }
}

// The positions of just the stations that have one.
pub fn Analysis.placed(self) -> List<Vector> { @positions.filter_map(position => position) }
