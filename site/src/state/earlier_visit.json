{
  "carvings": {
    "sweet-tooth": [
      {"cutter": "leaf", "x": -25, "y": -15, "turn": 4, "size": 5},
      {"cutter": "leaf", "x": 27, "y": -18, "turn": -6, "size": 6},
      {"cutter": "triangle", "x": 0, "y": 5, "turn": 0, "size": 3},
      {"cutter": "fangs", "x": 2, "y": 31, "turn": 1, "size": 6}
    ],
    "own-patch": [
      {"cutter": "moon", "x": -25, "y": -10, "turn": 7, "size": 8},
      {"cutter": "fangs", "x": 5, "y": 25, "turn": -2, "size": 5}
    ],
    "dare-02041d1e2b08083b412205": [
      {"cutter": "moon", "x": -24, "y": -10, "turn": 7, "size": 7},
      {"cutter": "fangs", "x": 5, "y": 26, "turn": -2, "size": 5}
    ]
  },
  "bests": {
    "old-faithful": 100,
    "forty-winks": 75,
    "the-charmer": 60,
    "fair-weather-friend": 88,
    "the-howl": 87,
    "sweet-tooth": 74,
    "the-colonel": 93,
    "two-faced": 80,
    "dare-02041d1e2b08083b412205": 76
  }
}
