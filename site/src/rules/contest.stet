// The contest's rounds, from the easiest to the hardest.
import ./cutters { Cut }
import ./round { Round }

fn pair(cut: Cut) -> List<Cut> { [cut.mirrored(), cut] }

pub const rounds: List<Round> = [
  Round {
    id: "old-faithful",
    name: "Old Faithful",
    brief: "The eyes are cut, and they'll sink into place once there's a mouth below them. Stamp one that will sag into this thin smile.",
    champion: pair(Cut { cutter: :triangle, x: 28, y: -18 }) + [Cut { cutter: :smile, y: 16 }],
    head_start: 2,
  },
  Round {
    id: "forty-winks",
    name: "Forty Winks",
    brief: "Carve it wide awake, and let the week put it to sleep. Openings flatten, so you'll need bigger cutters than you'd think.",
    champion: pair(Cut { cutter: :wedge, x: 28, y: -14, size: 7 })
      + [Cut { cutter: :circle, y: 22, size: 9 }],
  },
  Round {
    id: "the-charmer",
    name: "The Charmer",
    brief: "A wink and a smirk. The cheeks overhang the post and drag everything outward and down, so turn your cutters against the droop.",
    champion: [
      Cut { cutter: :circle, x: -26, y: -16, size: 6 },
      Cut { cutter: :moon, x: 28, y: -20, turn: 34, size: 5 },
      Cut { cutter: :smile, x: 14, y: 20, turn: -4, size: 4 },
    ],
  },
  Round {
    id: "fair-weather-friend",
    name: "Fair-Weather Friend",
    brief: "A grin on the first night and a scowl on the last, from the same cuts. The judge goes by the worse of the two.",
    champion: pair(Cut { cutter: :wedge, x: 26, y: -11, turn: -5 })
      + [Cut { cutter: :grin, y: 36 }],
    days: [0, 10],
  },
  Round {
    id: "the-howl",
    name: "The Howl",
    brief: "No cutter is as big as this mouth. Cut all the way round a piece of shell, and it will fall out.",
    champion: pair(Cut { cutter: :circle, x: 32, y: -24, size: 4 })
      + pair(Cut { cutter: :slot, x: 12, y: 12, turn: 11, size: 6 })
      + [Cut { cutter: :slot, y: 30, size: 7 }],
  },
  Round {
    id: "sweet-tooth",
    name: "Sweet Tooth",
    brief: "The judge looks in twice: once to see it leer, and again to see the toothache set in.",
    champion: pair(Cut { cutter: :leaf, x: 27, y: -16, turn: -6 })
      + [Cut { cutter: :triangle, y: 4, size: 2 }, Cut { cutter: :fangs, y: 32, size: 6 }],
    days: [4, 10],
  },
  Round {
    id: "the-colonel",
    name: "The Colonel",
    brief: "Every cut weakens the shell above it, so the eyes will shift when you add the mustache. Work from the bottom up.",
    champion: pair(Cut { cutter: :leaf, x: 24, y: 28, turn: -3, size: 8 })
      + pair(Cut { cutter: :circle, x: 23, y: -10, size: 4 })
      + pair(Cut { cutter: :slot, x: 26, y: -32, turn: -5, size: 4 }),
  },
  Round {
    id: "two-faced",
    name: "Two-Faced",
    brief: "Copy this grin exactly, and it won't sag into that scowl. Something will have to prop up the lip.",
    champion: pair(Cut { cutter: :slot, x: 32, y: 28, turn: -2, size: 7 })
      + pair(Cut { cutter: :triangle, x: 26, y: -16, turn: -20 }),
    days: [0, 10],
    decoys: pair(Cut { cutter: :slot, x: 25, y: 29, turn: -2, size: 7 }),
  },
]

pub const own_patch = Round {
  id: "own-patch",
  name: "Your Own Patch",
  brief: "Every cutter, and no judge. Carve what you like, and then dare a friend to match what it becomes.",
  champion: [],
  days: [],
}

// The last round leads on to the player's own patch, and a dare leads nowhere.
pub fn round_after(round: Round) -> Round? {
  index = try rounds.find_where(it => it.id == round.id)
  rounds.get(index + 1) else own_patch
}
