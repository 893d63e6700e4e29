// What's kept between visits. It goes by the id of a round.
import json { Json }
import ./cutters { Cut }
import ./judge { Percent }
import ./round { Round }

pub type Progress { carvings: Map<Text, List<Cut>> = Map(), bests: Map<Text, Percent> = Map() }
  // A ribbon that's been won is never lost.
  claim every method {
    every id: Text { @best_in(id) >= old @best_in(id) }
  }

pub Progress is Json

pub fn Progress.new() -> Progress { Progress {} }

// Reads saved text, and leaves out any cut or score that makes no sense, such as a cut from a later
// version's cutter. This is none if the text isn't progress at all.
pub fn Progress.from_text(text: Str) -> Progress? {
  found = json.try_decode<Progress>(text) else try readable_parts(text)

  // Older progress may have a dare's id in capitals, or in several spellings.
  var progress = Progress()
  for id, cuts in found.carvings { progress.keep_cuts(id.lower_ascii(), cuts) }
  for id, points in found.bests { progress.keep_score(id.lower_ascii(), points) }
  progress
}

fn readable_parts(text: Str) -> Progress? {
  saved = json.parse(text) catch _ { return none }
  (carvings, bests) = (saved.at("carvings").as_object(), saved.at("bests").as_object())
  if carvings is none and bests is none { return none }

  var progress = Progress()
  for carving in carvings?.list() else [] {
    listed = carving.value.as_list() else continue
    cuts = listed.filter_map(cut => json.try_decode<Cut>(cut.json()))

    // If none of its cuts can be read, the round starts over, with any that it begins with.
    if cuts.is_empty() and listed.count() > 0 { continue }
    progress.keep_cuts(carving.name, cuts)
  }

  for best in bests?.list() else [] {
    progress.keep_score(best.name, Percent.of(best.value.as_int() else continue) else continue)
  }

  progress
}

pub fn Progress.cuts_for(self, round: Round) -> List<Cut> {
  @carvings.get(round.id) else round.first_cuts()
}

pub fn Progress.keep_cuts(edit self, id: Str, cuts: [Cut]) {
  claim every round: Round {
    @cuts_for(round) == if round.id == id { cuts } else { old @cuts_for(round) }
  }

  claim identical(@bests, old @bests)

  @carvings[id] = cuts
}

pub fn Progress.best_in(self, id: Str) -> Percent { @bests.get(id) else 0 }

pub fn Progress.keep_score(edit self, id: Str, points: Percent) {
  claim @best_in(id) == max(points, old @best_in(id))

  // A score wins nothing in any other round, and costs no cuts.
  claim every other: Text { other == id or @best_in(other) == old @best_in(other) }
  claim identical(@carvings, old @carvings)

  @bests[id] = max(points, @best_in(id))
}
