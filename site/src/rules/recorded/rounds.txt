# The rounds that players have saved cuts and won ribbons in. Add lines for a new round, but don't
# change these: a new id loses a round's ribbon, and a new portrait spoils the cuts that won it.
old-faithful: 2 of 4 cuts made, with smile, triangle
old-faithful on day 10: 3 open, 4358 squares, checksum ed478c7c
forty-winks: 0 of 4 cuts made, with circle, wedge
forty-winks on day 10: 3 open, 4700 squares, checksum 4465af49
the-charmer: 0 of 4 cuts made, with circle, moon, smile
the-charmer on day 10: 3 open, 4248 squares, checksum be31c400
fair-weather-friend: 0 of 4 cuts made, with grin, wedge
fair-weather-friend on day 0: 3 open, 7553 squares, checksum a14a4786
fair-weather-friend on day 10: 3 open, 4750 squares, checksum 99dba945
the-howl: 0 of 6 cuts made, with circle, slot
the-howl on day 10: 3 open, 5126 squares, checksum a56b42ef
sweet-tooth: 0 of 5 cuts made, with fangs, leaf, triangle
sweet-tooth on day 4: 4 open, 8522 squares, checksum 3ce8921c
sweet-tooth on day 10: 4 open, 5984 squares, checksum 05b7a837
the-colonel: 0 of 7 cuts made, with circle, leaf, slot
the-colonel on day 10: 6 open, 7694 squares, checksum 725d9311
two-faced: 0 of 5 cuts made, with slot, triangle
two-faced on day 0: 3 open, 7271 squares, checksum 346cd222
two-faced on day 10: 4 open, 4934 squares, checksum b2372ed5
own-patch: 0 of 12 cuts made, with circle, fangs, grin, leaf, moon, slot, smile, triangle, wedge
