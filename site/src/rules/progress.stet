// What's kept between visits. It goes by the id of a round.
import json { Json }
import ./cutters { Cut }
import ./judge { Percent }
import ./round { Round }

pub type Progress { carvings: Map<Text, List<Cut>> = Map(), bests: Map<Text, Percent> = Map() }
  // A ribbon that's been won is never lost.
  claim every method {
    every id: Text { @best_in(id) >= old @best_in(id) }
  }

pub Progress is Json

pub fn Progress.new() -> Progress { Progress {} }

pub fn Progress.cuts_for(self, round: Round) -> List<Cut> {
  @carvings.get(round.id) else round.first_cuts()
}

pub fn Progress.keep_cuts(edit self, id: Str, cuts: [Cut]) {
  claim every round: Round {
    @cuts_for(round) == if round.id == id { cuts } else { old @cuts_for(round) }
  }

  claim identical(@bests, old @bests)

  @carvings[id] = cuts
}

pub fn Progress.best_in(self, id: Str) -> Percent { @bests.get(id) else 0 }

pub fn Progress.keep_score(edit self, id: Str, points: Percent) {
  claim @best_in(id) == max(points, old @best_in(id))

  // A score wins nothing in any other round, and costs no cuts.
  claim every other: Text { other == id or @best_in(other) == old @best_in(other) }
  claim identical(@carvings, old @carvings)

  @bests[id] = max(points, @best_in(id))
}
