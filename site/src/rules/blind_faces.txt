# The cuts that make each blind round's portrait, from round 1 to round 100. Don't change or reorder
# them, since a number has to give everyone the same portrait for good.
# A cut is its cutter, x, y, turn and size. The eyes come first, and the mouth last.
wedge -26 -16 0 7, wedge 26 -16 0 7, smile 0 33 0 6
triangle -30 -28 0 4, triangle 30 -28 0 4, moon 0 24 0 8
circle -34 -28 0 8, circle 34 -28 0 8, grin 0 34 0 6
wedge -33 -13 36 5, wedge 33 -13 36 5, leaf 0 21 0 8
triangle -22 -19 36 5, triangle 22 -19 36 5, fangs 0 22 0 7
triangle -23 -22 0 5, triangle 23 -22 0 5, leaf 0 17 0 9
moon -26 -22 -2 8, moon 26 -22 2 8, wedge 0 27 0 8
leaf -26 -10 1 5, leaf 26 -10 -1 5, fangs 0 26 36 4
circle -30 -28 0 5, circle 30 -28 0 5, fangs 0 20 0 5
triangle -24 -12 20 5, triangle 22 -5 -17 5, circle -2 30 0 8
moon -34 -27 -35 7, moon 34 -27 35 7, grin 0 27 0 7
wedge -28 -27 -1 7, wedge 28 -27 1 7, grin 0 17 36 6
leaf -32 -23 -1 5, leaf 32 -16 4 5, fangs 1 18 2 7
triangle -25 -24 20 4, triangle 25 -24 -20 4, leaf 0 33 0 8
wedge -25 -17 -32 6, wedge 25 -17 32 6, circle 0 33 0 9
circle -27 -15 0 4, circle 29 -17 0 6, smile -9 28 -4 3
triangle -32 -17 0 4, triangle 32 -17 0 4, smile 0 27 0 4
moon -33 -22 2 5, moon 33 -22 -2 5, grin 0 18 0 6
wedge -28 -28 36 6, wedge 25 -24 36 8, smile 0 22 36 7
leaf -34 -24 4 4, leaf 34 -24 -4 4, wedge 0 28 36 8
triangle -23 -12 0 6, triangle 23 -12 0 6, grin 0 20 36 7
triangle -31 -16 20 5, moon 28 -13 0 6, smile 0 28 36 4
circle -23 -14 0 6, circle 23 -14 0 6, circle 0 20 0 9
triangle -24 -28 20 5, triangle 24 -28 -20 5, grin 0 25 36 4
leaf -31 -11 5 5, leaf 32 -16 -6 5, fangs 3 30 3 7
moon -34 -24 -2 5, moon 34 -24 2 5, triangle 0 1 0 2, fangs 0 37 0 7
wedge -31 -16 0 7, wedge 31 -16 0 7, moon -18 17 2 7, moon 18 17 -2 7
triangle -23 -38 -6 4, triangle 22 -31 4 4, triangle 0 -3 0 5, wedge 1 37 -4 9
moon -31 -25 -34 9, moon 31 -25 34 9, slot -20 17 7 8, slot 20 17 -7 8
wedge -32 -32 32 7, wedge 32 -32 -32 7, wedge 0 -6 36 3, circle 0 31 0 9
leaf -34 -34 0 6, leaf 24 -30 1 4, smile -4 16 -32 3, smile -12 36 4 3
triangle -23 -25 0 5, triangle 23 -25 0 5, wedge 0 4 36 5, smile 0 29 0 3
moon -32 -12 2 6, moon 32 -12 -2 6, grin 0 25 0 6, wedge 0 40 0 4
wedge -33 -27 -1 4, wedge 34 -25 1 2, wedge 0 -5 36 6, moon 6 35 3 9
leaf -24 -32 6 5, leaf 24 -32 -6 5, moon 0 11 36 8, moon 0 29 0 8
circle -31 -20 0 7, circle 31 -20 0 7, triangle 0 1 0 5, grin 0 30 0 4
triangle -31 -32 36 6, triangle 35 -28 -20 5, leaf -9 18 8 7, leaf 19 26 -2 7
moon -30 -18 -1 9, moon 30 -18 1 9, wedge 0 -1 36 4, wedge 0 31 0 8
wedge -34 -21 5 5, wedge 34 -21 -5 5, moon 0 9 36 8, moon 0 35 0 8
leaf -28 -26 5 4, leaf 29 -31 -3 4, triangle 0 3 0 6, fangs 5 31 -3 5
circle -26 -20 0 5, circle 26 -20 0 5, slot -21 22 -5 9, slot 21 22 5 9
wedge -22 -24 -33 4, wedge 22 -24 33 4, triangle 0 0 0 6, grin 0 36 0 7
triangle -22 -31 3 5, moon 31 -31 32 6, moon 2 19 -32 7, slot -4 35 4 9
triangle -30 -27 0 5, triangle 30 -27 0 5, circle 0 -1 0 5, fangs 0 34 36 3
leaf -28 -24 8 7, leaf 28 -24 -8 7, smile 0 19 0 5, circle 0 31 0 6
circle -25 -27 0 5, wedge 26 -30 0 4, wedge 0 0 36 3, smile -1 37 3 6
triangle -22 -20 36 4, triangle 22 -20 36 4, moon 0 20 36 7, slot 0 36 0 8
leaf -25 -31 0 5, leaf 25 -31 0 5, wedge 0 5 36 3, grin 0 31 0 6
circle -25 -26 0 6, circle 25 -33 0 6, slot -28 22 2 7, slot 8 16 -6 7
triangle -24 -29 0 6, triangle 24 -29 0 6, triangle 0 -1 0 2, wedge 0 29 36 8
moon -34 -7 36 6, moon 34 -7 36 6, slot -34 -26 1 6, slot 34 -26 -1 6, smile 0 32 36 4
leaf -28 -35 7 4, circle 25 -32 0 7, wedge 0 0 36 3, slot -18 28 6 7, slot 18 28 -6 7
leaf -28 -22 -3 5, leaf 28 -22 3 5, slot -17 21 -7 6, slot 17 21 7 6, slot 0 33 0 9
moon -30 -7 -2 6, moon 30 -7 2 6, slot -32 -29 -3 4, slot 32 -29 3 4, leaf 0 27 0 9
triangle -31 -17 1 5, circle 30 -21 0 6, triangle 0 -3 0 5, leaf -12 35 6 5, leaf 12 35 -6 5
triangle -28 -29 0 4, triangle 28 -29 0 4, slot 0 19 0 6, slot -11 31 10 4, slot 11 31 -10 4
wedge -27 -29 35 6, leaf 28 -27 3 8, wedge 0 -3 36 4, slot 9 21 -2 7, moon 11 37 -2 7
circle -35 -8 0 4, circle 35 -8 0 4, slot -34 -31 -1 6, slot 34 -31 1 6, smile 0 22 0 3
moon -29 -13 4 4, moon 29 -13 -4 4, slot -27 -36 4 4, slot 27 -36 -4 4, grin 0 22 0 4
leaf -25 -27 0 5, leaf 25 -20 -3 5, triangle 0 2 0 5, slot -29 27 10 8, slot 9 37 -4 8
circle -35 -31 0 8, circle 35 -31 0 8, slot 0 17 0 9, slot -15 29 8 5, slot 15 29 -8 5
wedge -28 -12 0 3, wedge 31 -5 1 3, slot -32 -37 1 3, slot 32 -40 2 3, fangs -3 28 2 4
moon -33 -29 -34 5, moon 33 -29 34 5, triangle 0 2 0 2, leaf -16 37 -3 8, leaf 16 37 3 8
leaf -31 -28 1 5, leaf 31 -28 -1 5, slot 0 4 0 6, slot -11 19 11 5, slot 11 19 -11 5
triangle -26 -21 0 5, wedge 35 -19 36 6, triangle 0 -6 0 6, smile 12 19 -33 3, smile 6 39 3 3
circle -31 -11 0 4, circle 31 -11 0 4, slot -29 -34 3 4, slot 29 -34 -3 4, circle 0 34 0 9
leaf -28 -7 -1 4, leaf 31 0 1 4, slot -31 -29 4 4, slot 31 -27 0 4, grin 0 34 0 3
moon -35 -31 36 5, moon 35 -31 36 5, circle 0 0 0 6, slot -18 31 4 7, slot 18 31 -4 7
triangle -33 -19 0 4, triangle 33 -19 0 4, slot 0 6 0 9, slot -18 20 8 7, slot 18 20 -8 7
wedge -25 -8 36 5, wedge 27 -11 36 2, slot -28 -30 2 3, slot 28 -29 2 3, wedge 0 21 0 9
circle -24 -27 0 7, circle 24 -27 0 7, triangle 0 -6 0 4, moon -20 33 -34 8, moon 20 33 34 8
triangle -22 -25 0 7, triangle 25 -28 0 4, slot -11 20 -2 9, slot -24 36 6 6, slot 8 30 -10 6
wedge -28 -24 0 6, wedge 28 -24 0 6, triangle 0 -6 0 3, moon 0 16 36 7, moon 0 40 0 7
circle -23 -13 0 5, circle 23 -13 0 5, slot -23 -35 -1 4, slot 23 -35 1 4, grin 0 34 36 3
wedge -26 -34 36 8, moon 25 -30 33 5, triangle 0 5 0 2, moon -19 34 1 8, moon 21 28 -5 8
leaf -32 -11 5 5, leaf 32 -11 -5 5, slot -30 -32 3 3, slot 30 -32 -3 3, slot -18 20 -5 7, slot 18 20 5 7
triangle -23 -6 36 4, wedge 26 -7 0 3, slot -24 -31 5 3, slot 24 -27 -2 3, triangle 0 7 0 5, smile 10 37 -4 6
triangle -35 -27 0 4, triangle 35 -27 0 4, circle 0 2 0 4, slot 0 26 0 9, slot -16 36 7 5, slot 16 36 -7 5
leaf -29 -7 7 3, leaf 29 -7 -7 3, slot -27 -30 0 4, slot 27 -30 0 4, moon -20 27 0 8, moon 20 27 0 8
circle -33 -8 0 6, circle 35 -4 0 4, slot -36 -31 0 4, slot 36 -29 3 4, triangle 0 9 0 5, grin -5 36 3 5
moon -30 -31 -34 7, moon 30 -31 34 7, slot 0 11 0 6, slot -21 20 18 1, slot 21 20 18 1, slot 0 29 0 6
leaf -25 -11 7 3, leaf 28 -14 -7 5, slot -27 -30 0 3, slot 27 -34 -4 3, wedge 0 9 36 6, leaf -9 36 4 8
wedge -28 -8 0 6, wedge 28 -8 0 6, slot -27 -29 3 3, slot 27 -29 -3 3, moon 0 18 36 9, moon 0 40 0 9
moon -31 -10 33 5, moon 31 -10 -33 5, slot -31 -33 0 4, slot 31 -33 0 4, slot -20 33 4 8, slot 20 33 -4 8
triangle -34 -10 36 4, leaf 23 -11 -5 3, slot -23 -33 0 5, slot 23 -37 4 5, triangle 0 6 0 4, moon 0 31 36 8
circle -35 -21 0 9, circle 35 -21 0 9, wedge 0 -6 36 6, slot -15 28 -8 5, slot 15 28 8 5, slot 0 40 0 9
circle -23 -10 0 5, wedge 33 -11 36 3, slot -32 -34 -3 5, slot 32 -37 6 5, leaf -15 32 -7 5, leaf 7 24 -1 5
leaf -25 -8 1 3, leaf 25 -8 -1 3, slot -27 -30 1 4, slot 27 -30 -1 4, triangle 0 2 0 5, moon 0 31 0 9
moon -32 -19 -1 7, moon 32 -19 1 7, slot -17 7 -7 6, slot 17 7 7 6, slot -17 31 7 6, slot 17 31 -7 6
circle -24 -7 0 4, circle 22 0 0 4, slot -21 -27 1 3, slot 21 -29 -4 3, triangle 0 4 0 3, circle 0 34 0 8
leaf -28 -9 4 5, leaf 28 -9 -4 5, slot -26 -33 3 5, slot 26 -33 -3 5, moon 0 11 36 9, moon 0 33 0 9
wedge -30 -12 35 3, wedge 29 -19 -35 3, slot -31 -34 0 5, slot 31 -36 3 5, grin -6 27 2 4, circle -8 39 0 6
circle -32 -10 0 4, circle 32 -10 0 4, slot -33 -35 -3 4, slot 33 -35 3 4, triangle 0 6 0 2, smile 0 34 36 5
leaf -28 -32 -3 5, leaf 28 -32 3 5, wedge 0 -2 36 2, slot -12 29 -9 4, slot 12 29 9 4, slot 0 40 0 7
triangle -34 -8 -4 4, triangle 31 -3 6 4, slot -32 -33 4 4, slot 32 -36 0 4, leaf -17 30 -4 9, leaf 17 30 4 9
moon -34 -7 -3 5, moon 34 -7 3 5, slot -35 -31 -1 6, slot 35 -31 1 6, wedge 0 6 36 3, fangs 0 34 0 3
circle -33 -19 0 6, circle 34 -12 0 6, slot -8 16 2 9, slot -38 20 18 1, slot 18 30 -14 1, slot -12 34 2 9
triangle -25 -11 36 4, triangle 25 -11 36 4, slot -27 -32 0 4, slot 27 -32 0 4, circle 0 4 0 2, wedge 0 37 0 9
wedge -24 -13 36 6, wedge 24 -13 36 6, slot -25 -34 -3 5, slot 25 -34 3 5, moon 0 20 36 7, moon 0 38 0 7
circle -35 -27 0 3, circle 32 -23 0 6, circle 0 0 0 2, slot -5 18 4 6, slot -20 28 15 5, slot 1 35 -7 5
