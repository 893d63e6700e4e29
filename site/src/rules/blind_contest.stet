// The blind rounds, which go from three cuts to six.
import ./cutters { Cut, Cutter }
import ./round { Round }

const faces: Str = embed "blind_faces.txt"

pub const blind_rounds: List<Round> = read_rounds()

fn read_rounds() -> List<Round> {
  lines = faces.lines().filter(line => not line.starts_with("#"))
  List.filled_by(lines.size, index => Round {
    id: "blind-{index + 1}",
    name: "Blind Round {index + 1}",
    brief: "You have five pumpkins to match this face, and you see each sag only once you call the judge.",
    champion: lines[index].split(',').list().map(text => read_cut(text) else panic("not a cut")),
    kind: :blind_round(index + 1),
  })
}

fn read_cut(text: Str) -> Cut? {
  [cutter, x, y, turn, size] = text.trim().split(' ').list() else return none
  Cut {
    cutter: try Cutter.from_name(cutter),
    x: try x.to_int(),
    y: try y.to_int(),
    turn: try turn.to_int(),
    size: try size.to_int(),
  }
}
