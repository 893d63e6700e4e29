# The blind rounds. A number gives everyone the same portrait for good, so don't change these.
blind-1: 0 of 4 cuts made, with smile, wedge
blind-1 on day 10: 3 open, 6206 squares, checksum d2678fc3
blind-2: 0 of 4 cuts made, with moon, triangle
blind-2 on day 10: 3 open, 2688 squares, checksum 599b1a6f
blind-3: 0 of 4 cuts made, with circle, grin
blind-3 on day 10: 3 open, 7462 squares, checksum 12616212
blind-4: 0 of 4 cuts made, with leaf, wedge
blind-4 on day 10: 3 open, 3626 squares, checksum c166664d
blind-5: 0 of 4 cuts made, with fangs, triangle
blind-5 on day 10: 3 open, 5948 squares, checksum 919772de
blind-6: 0 of 4 cuts made, with leaf, triangle
blind-6 on day 10: 3 open, 3484 squares, checksum fae85572
blind-7: 0 of 4 cuts made, with moon, wedge
blind-7 on day 10: 3 open, 3794 squares, checksum 0bd47eee
blind-8: 0 of 4 cuts made, with fangs, leaf
blind-8 on day 10: 3 open, 4298 squares, checksum 849e351d
blind-9: 0 of 4 cuts made, with circle, fangs
blind-9 on day 10: 3 open, 5256 squares, checksum 28f276bc
blind-10: 0 of 4 cuts made, with circle, triangle
blind-10 on day 10: 3 open, 3197 squares, checksum 065bf9bc
blind-11: 0 of 4 cuts made, with grin, moon
blind-11 on day 10: 3 open, 5920 squares, checksum 016d1569
blind-12: 0 of 4 cuts made, with grin, wedge
blind-12 on day 10: 3 open, 6510 squares, checksum eedf4270
blind-13: 0 of 4 cuts made, with fangs, leaf
blind-13 on day 10: 3 open, 6737 squares, checksum bcdf34ef
blind-14: 0 of 4 cuts made, with leaf, triangle
blind-14 on day 10: 3 open, 2954 squares, checksum 235a64ef
blind-15: 0 of 4 cuts made, with circle, wedge
blind-15 on day 10: 3 open, 4254 squares, checksum 765a9b21
blind-16: 0 of 4 cuts made, with circle, smile
blind-16 on day 10: 3 open, 3846 squares, checksum 215850cd
blind-17: 0 of 4 cuts made, with smile, triangle
blind-17 on day 10: 3 open, 3570 squares, checksum 28320e10
blind-18: 0 of 4 cuts made, with grin, moon
blind-18 on day 10: 3 open, 4648 squares, checksum 831480dd
blind-19: 0 of 4 cuts made, with smile, wedge
blind-19 on day 10: 3 open, 6724 squares, checksum 574c4ab1
blind-20: 0 of 4 cuts made, with leaf, wedge
blind-20 on day 10: 3 open, 3582 squares, checksum 0f86abb3
blind-21: 0 of 4 cuts made, with grin, triangle
blind-21 on day 10: 3 open, 5686 squares, checksum 3051fa8b
blind-22: 0 of 4 cuts made, with moon, smile, triangle
blind-22 on day 10: 3 open, 3771 squares, checksum 172150d2
blind-23: 0 of 4 cuts made, with circle
blind-23 on day 10: 3 open, 4066 squares, checksum 559a7da7
blind-24: 0 of 4 cuts made, with grin, triangle
blind-24 on day 10: 3 open, 3926 squares, checksum 6cfd21db
blind-25: 0 of 4 cuts made, with fangs, leaf
blind-25 on day 10: 3 open, 6741 squares, checksum a08abb02
blind-26: 0 of 5 cuts made, with fangs, moon, triangle
blind-26 on day 10: 4 open, 6146 squares, checksum d7a5ecc5
blind-27: 0 of 5 cuts made, with moon, wedge
blind-27 on day 10: 3 open, 5572 squares, checksum 34e50dc2
blind-28: 0 of 5 cuts made, with triangle, wedge
blind-28 on day 10: 4 open, 4172 squares, checksum fab75d6d
blind-29: 0 of 5 cuts made, with moon, slot
blind-29 on day 10: 3 open, 6064 squares, checksum 6533bc65
blind-30: 0 of 5 cuts made, with circle, wedge
blind-30 on day 10: 4 open, 6018 squares, checksum be423f03
blind-31: 0 of 5 cuts made, with leaf, smile
blind-31 on day 10: 3 open, 6338 squares, checksum 03d0f0dc
blind-32: 0 of 5 cuts made, with smile, triangle, wedge
blind-32 on day 10: 4 open, 4152 squares, checksum 9abff51f
blind-33: 0 of 5 cuts made, with grin, moon, wedge
blind-33 on day 10: 3 open, 5188 squares, checksum 56b244f3
blind-34: 0 of 5 cuts made, with moon, wedge
blind-34 on day 10: 4 open, 3853 squares, checksum 9f10ba0b
blind-35: 0 of 5 cuts made, with leaf, moon
blind-35 on day 10: 3 open, 4666 squares, checksum 0ca47f21
blind-36: 0 of 5 cuts made, with circle, grin, triangle
blind-36 on day 10: 4 open, 6350 squares, checksum b38f878f
blind-37: 0 of 5 cuts made, with leaf, triangle
blind-37 on day 10: 3 open, 4960 squares, checksum 39518fe4
blind-38: 0 of 5 cuts made, with moon, wedge
blind-38 on day 10: 4 open, 4902 squares, checksum 9b6ebf11
blind-39: 0 of 5 cuts made, with moon, wedge
blind-39 on day 10: 3 open, 5478 squares, checksum 5cc8216d
blind-40: 0 of 5 cuts made, with fangs, leaf, triangle
blind-40 on day 10: 4 open, 5643 squares, checksum cda4fa2a
blind-41: 0 of 5 cuts made, with circle, slot
blind-41 on day 10: 3 open, 5302 squares, checksum c9e139c0
blind-42: 0 of 5 cuts made, with grin, triangle, wedge
blind-42 on day 10: 4 open, 5866 squares, checksum 7ed62725
blind-43: 0 of 5 cuts made, with moon, slot, triangle
blind-43 on day 10: 3 open, 4587 squares, checksum e82a9b29
blind-44: 0 of 5 cuts made, with circle, fangs, triangle
blind-44 on day 10: 4 open, 4510 squares, checksum 61e2d4bc
blind-45: 0 of 5 cuts made, with circle, leaf, smile
blind-45 on day 10: 3 open, 6490 squares, checksum b3a247f0
blind-46: 0 of 5 cuts made, with circle, smile, wedge
blind-46 on day 10: 4 open, 5390 squares, checksum 2954bca9
blind-47: 0 of 5 cuts made, with moon, slot, triangle
blind-47 on day 10: 3 open, 3944 squares, checksum 56ef8424
blind-48: 0 of 5 cuts made, with grin, leaf, wedge
blind-48 on day 10: 4 open, 5688 squares, checksum ad74563c
blind-49: 0 of 5 cuts made, with circle, slot
blind-49 on day 10: 3 open, 5219 squares, checksum e8c7471f
blind-50: 0 of 5 cuts made, with triangle, wedge
blind-50 on day 10: 4 open, 4194 squares, checksum e9f361c9
blind-51: 0 of 6 cuts made, with moon, slot, smile
blind-51 on day 10: 5 open, 6450 squares, checksum 29194697
blind-52: 0 of 6 cuts made, with circle, leaf, slot, wedge
blind-52 on day 10: 4 open, 5563 squares, checksum 1bb93d76
blind-53: 0 of 6 cuts made, with leaf, slot
blind-53 on day 10: 3 open, 5658 squares, checksum 052a2216
blind-54: 0 of 6 cuts made, with leaf, moon, slot
blind-54 on day 10: 5 open, 5228 squares, checksum 1e5dbe04
blind-55: 0 of 6 cuts made, with circle, leaf, triangle
blind-55 on day 10: 4 open, 4856 squares, checksum 55741a21
blind-56: 0 of 6 cuts made, with slot, triangle
blind-56 on day 10: 3 open, 3746 squares, checksum a3e05621
blind-57: 0 of 6 cuts made, with leaf, moon, slot, wedge
blind-57 on day 10: 4 open, 6619 squares, checksum 3319d4bc
blind-58: 0 of 6 cuts made, with circle, slot, smile
blind-58 on day 10: 5 open, 6132 squares, checksum 707ffb66
blind-59: 0 of 6 cuts made, with grin, moon, slot
blind-59 on day 10: 5 open, 5030 squares, checksum 3671a43a
blind-60: 0 of 6 cuts made, with leaf, slot, triangle
blind-60 on day 10: 4 open, 5694 squares, checksum fea14cc0
blind-61: 0 of 6 cuts made, with circle, slot
blind-61 on day 10: 3 open, 7316 squares, checksum e353a70b
blind-62: 0 of 6 cuts made, with fangs, slot, wedge
blind-62 on day 10: 5 open, 5248 squares, checksum ab77f362
blind-63: 0 of 6 cuts made, with leaf, moon, triangle
blind-63 on day 10: 4 open, 4696 squares, checksum 71c34d6e
blind-64: 0 of 6 cuts made, with leaf, slot
blind-64 on day 10: 3 open, 4848 squares, checksum 8e34006f
blind-65: 0 of 6 cuts made, with smile, triangle, wedge
blind-65 on day 10: 4 open, 7409 squares, checksum 33d37aa7
blind-66: 0 of 6 cuts made, with circle, slot
blind-66 on day 10: 5 open, 5378 squares, checksum ea4dbaf4
blind-67: 0 of 6 cuts made, with grin, leaf, slot
blind-67 on day 10: 5 open, 5323 squares, checksum 72e916f2
blind-68: 0 of 6 cuts made, with circle, moon, slot
blind-68 on day 10: 4 open, 4948 squares, checksum 2f155df3
blind-69: 0 of 6 cuts made, with slot, triangle
blind-69 on day 10: 3 open, 5644 squares, checksum 3a719f8c
blind-70: 0 of 6 cuts made, with slot, wedge
blind-70 on day 10: 5 open, 4474 squares, checksum ad3b2281
blind-71: 0 of 6 cuts made, with circle, moon, triangle
blind-71 on day 10: 4 open, 6056 squares, checksum 02cdc10a
blind-72: 0 of 6 cuts made, with slot, triangle
blind-72 on day 10: 3 open, 5800 squares, checksum 6028647c
blind-73: 0 of 6 cuts made, with moon, triangle, wedge
blind-73 on day 10: 4 open, 6252 squares, checksum f4c6cec1
blind-74: 0 of 6 cuts made, with circle, grin, slot
blind-74 on day 10: 5 open, 5504 squares, checksum f0f05be5
blind-75: 0 of 6 cuts made, with moon, triangle, wedge
blind-75 on day 10: 4 open, 5435 squares, checksum 21435f6d
blind-76: 0 of 7 cuts made, with leaf, slot
blind-76 on day 10: 5 open, 6430 squares, checksum 8d5dcc03
blind-77: 0 of 7 cuts made, with slot, smile, triangle, wedge
blind-77 on day 10: 6 open, 6546 squares, checksum f627d058
blind-78: 0 of 7 cuts made, with circle, slot, triangle
blind-78 on day 10: 4 open, 5406 squares, checksum 56eaa51a
blind-79: 0 of 7 cuts made, with leaf, moon, slot
blind-79 on day 10: 5 open, 5656 squares, checksum 3f6bb1ed
blind-80: 0 of 7 cuts made, with circle, grin, slot, triangle
blind-80 on day 10: 6 open, 7811 squares, checksum 17b1ff36
blind-81: 0 of 7 cuts made, with moon, slot
blind-81 on day 10: 3 open, 5000 squares, checksum a4974bc2
blind-82: 0 of 7 cuts made, with leaf, slot, wedge
blind-82 on day 10: 6 open, 5960 squares, checksum 2f32f860
blind-83: 0 of 7 cuts made, with moon, slot, wedge
blind-83 on day 10: 5 open, 7084 squares, checksum c4e305d4
blind-84: 0 of 7 cuts made, with moon, slot
blind-84 on day 10: 5 open, 6194 squares, checksum b2ebb0bf
blind-85: 0 of 7 cuts made, with leaf, moon, slot, triangle
blind-85 on day 10: 6 open, 5192 squares, checksum a2bfd483
blind-86: 0 of 7 cuts made, with circle, slot, wedge
blind-86 on day 10: 4 open, 9072 squares, checksum c743a0e2
blind-87: 0 of 7 cuts made, with circle, leaf, slot, wedge
blind-87 on day 10: 5 open, 5867 squares, checksum 4d562da5
blind-88: 0 of 7 cuts made, with leaf, moon, slot, triangle
blind-88 on day 10: 6 open, 4806 squares, checksum a6592ff0
blind-89: 0 of 7 cuts made, with moon, slot
blind-89 on day 10: 3 open, 7620 squares, checksum ae44ddac
blind-90: 0 of 7 cuts made, with circle, slot, triangle
blind-90 on day 10: 6 open, 4973 squares, checksum 52cb990a
blind-91: 0 of 7 cuts made, with leaf, moon, slot
blind-91 on day 10: 5 open, 7136 squares, checksum 903d1e31
blind-92: 0 of 7 cuts made, with circle, grin, slot, wedge
blind-92 on day 10: 5 open, 6327 squares, checksum e91d9159
blind-93: 0 of 7 cuts made, with circle, slot, smile, triangle
blind-93 on day 10: 6 open, 6540 squares, checksum 315a95ea
blind-94: 0 of 7 cuts made, with leaf, slot, wedge
blind-94 on day 10: 4 open, 4980 squares, checksum 8a48f71b
blind-95: 0 of 7 cuts made, with leaf, slot, triangle
blind-95 on day 10: 5 open, 7066 squares, checksum d2974926
blind-96: 0 of 7 cuts made, with fangs, moon, slot, wedge
blind-96 on day 10: 6 open, 6604 squares, checksum 42590803
blind-97: 0 of 7 cuts made, with circle, slot
blind-97 on day 10: 3 open, 7274 squares, checksum df87255d
blind-98: 0 of 7 cuts made, with circle, slot, triangle, wedge
blind-98 on day 10: 6 open, 5320 squares, checksum f9fa5ea1
blind-99: 0 of 7 cuts made, with moon, slot, wedge
blind-99 on day 10: 5 open, 6696 squares, checksum 9c209cba
blind-100: 0 of 7 cuts made, with circle, slot
blind-100 on day 10: 4 open, 5622 squares, checksum 52ba13e1
