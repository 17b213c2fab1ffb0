// Everything that's worked out from a survey, for the report and the maps to show.
import ./adjustment
import ./closures
import ./geometry { Vector }
import ./network
import ./survey { Survey }
import ./suspects

pub data Analysis {
  positions: List<Vector?>,  // for each of the survey's stations
  unplaced: List<network.Passage>,
  loops: List<closures.Loop>,        // worst first
  suspects: List<suspects.Suspect>,  // likeliest first
}

pub fn analyze(cave: Survey) -> Analysis {
  positions = adjustment.adjust(cave)
  unplaced = network.unplaced_passages(cave, positions)
  loops = closures.measure_loops(cave)
  Analysis { positions, unplaced, loops, suspects: suspects.find_suspects(cave, loops) }
}

// The positions of just the stations that have one.
pub fn Analysis.placed(self) -> List<Vector> { @positions.filter_map(position => position) }
