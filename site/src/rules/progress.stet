// What's kept between visits. It goes by the id of a round.
import json { Json }
import ./cutters { Cut }
import ./round { Round }

pub type Progress { carvings: Map<Text, List<Cut>> = Map() }
pub Progress is Json

pub fn Progress.new() -> Progress { Progress {} }

pub fn Progress.cuts_for(self, round: Round) -> List<Cut> {
  @carvings.get(round.id) else round.first_cuts()
}

pub fn Progress.keep_cuts(edit self, id: Str, cuts: [Cut]) { @carvings[id] = cuts }
