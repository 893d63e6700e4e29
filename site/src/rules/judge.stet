// The judge, who looks at nothing but the openings, and only on the days that have a portrait.
import ./geometry { Outline }
import ./mesh { Day }
import ./pumpkin { Pumpkin }
import ./sheet { Sheet, square_count }

pub type Percent = Int where 0 <= it <= 100

// The face that's wanted on one day.
pub data Portrait { day: Day, face: List<Outline> }

// The ribbons go from worst to best.
pub table Ribbon | needs: Percent | label: Str {
  yellow         | 60             | "Yellow ribbon"
  red            | 75             | "Red ribbon"
  blue           | 88             | "Blue ribbon"
}

// Of all that's open in either face, the share that's open in both. It's rounded down.
pub fn likeness(carved: Sheet, wanted: Sheet) -> Percent {
  spec squares = range_list(0, square_count)
  spec in_both = squares.count(square => carved.is_open[square] and wanted.is_open[square])
  spec in_either = squares.count(square => carved.is_open[square] or wanted.is_open[square])
  claim result == if in_either == 0 { 100 } else { 100 * in_both / in_either }

  // A perfect copy gets full marks, and nothing else does.
  claim (result == 100) == (carved.is_open == wanted.is_open)

  var both = 0, either = 0
  for square in 0..square_count {
    if carved.is_open[square] and wanted.is_open[square] { both += 1 }
    if carved.is_open[square] or wanted.is_open[square] { either += 1 }
  }

  if either == 0 { 100 } else { 100 * both / either }
}

// A mark for each portrait, in order.
pub fn marks(pumpkin: Pumpkin, portraits: [Portrait]) -> List<Percent> {
  claim never panics
  claim result.size == portraits.size
  claim every index, portrait in portraits {
    result[index] == likeness(Sheet(pumpkin.face_on(portrait.day)), Sheet(portrait.face))
  }

  portraits.map(portrait => mark(pumpkin.face_on(portrait.day), portrait))
}

fn mark(face: [Outline], portrait: Portrait) -> Percent {
  likeness(Sheet(face), Sheet(portrait.face))
}

// Two pumpkins get the same marks if they show the same openings on the portraits' days, however
// they were cut, and whatever they look like on the other days.
pub proof fn only_those_days_count(one: Pumpkin, other: Pumpkin, portraits: [Portrait]) {
  require every portrait in portraits {
    identical(one.face_on(portrait.day), other.face_on(portrait.day))
  }

  claim if marks(one, portraits) returns these and marks(other, portraits) returns those {
    these == those
  }
}

// A pumpkin is only as good as its worst day.
pub fn score(day_marks: [Percent]) -> Percent {
  claim every day_mark in day_marks { result <= day_mark }
  claim if day_marks.is_empty() { result == 0 } else { day_marks.has(result) }

  day_marks.min() else 0
}

// The best ribbon that this score is enough for.
pub fn ribbon_for(points: Percent) -> Ribbon? {
  claim if result is some(won) { won.needs <= points }
  claim every ribbon: Ribbon {
    if ribbon.needs <= points { result is some(won) and won.needs >= ribbon.needs }
  }

  Ribbon.all.last_where(ribbon => ribbon.needs <= points)
}
