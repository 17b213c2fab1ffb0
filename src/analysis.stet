// Everything that's worked out from a survey, for the report and the maps to show.
import ./adjustment
import ./geometry { Vector }
import ./network
import ./survey { Survey }

pub data Analysis {
  positions: List<Vector?>,  // for each of the survey's stations
  unplaced: List<network.Passage>,
}

pub fn analyze(cave: Survey) -> Analysis {
  positions = adjustment.adjust(cave)
  unplaced = network.unplaced_passages(cave, positions)
  Analysis { positions, unplaced }
}
