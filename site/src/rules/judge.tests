import ../testing/carvings { rectangle }
import ./cutters { Cut }

fn likeness_of(carved: [Outline], wanted: [Outline]) -> Percent {
  likeness(Sheet(carved), Sheet(wanted))
}

const eye = rectangle(0.0, 0.0, 10.0, 10.0)

expect likeness_of([eye], [eye]) == 100
expect likeness_of([], [eye]) == 0
expect likeness_of([rectangle(5.0, 0.0, 10.0, 10.0)], [eye]) == 33

// Cutting everything away doesn't win.
expect likeness_of([rectangle(-20.0, -20.0, 50.0, 40.0)], [eye]) == 5

test "each portrait is held against its own day" {
  pumpkin = Pumpkin([Cut { cutter: :slot, y: -20 }])
  (fresh, aged) = (pumpkin.face_on(0), pumpkin.face_on(10))
  portraits = [
    Portrait { day: 0, face: fresh },
    Portrait { day: 10, face: fresh },
    Portrait { day: 10, face: aged },
  ]
  expect marks(pumpkin, portraits) == [100, 0, 100]
}

expect score([91, 64]) == 64
expect ribbon_for(59) is none
expect ribbon_for(60) == some(:yellow) and ribbon_for(74) == some(:yellow)
expect ribbon_for(75) == some(:red) and ribbon_for(87) == some(:red)
expect ribbon_for(88) == some(:blue)
