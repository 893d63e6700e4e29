# The faces that the carvings in pumpkin.tests give. If one changes, so do the faces of players'
# saved cuts and the portraits of dares that have been sent. So mend the code, and not this file.
triangle on day 0: 2 open, 3969 squares, checksum e2d2442d
triangle on day 1: 2 open, 3922 squares, checksum dac70a80
triangle on day 2: 2 open, 3832 squares, checksum 489b38a8
triangle on day 3: 2 open, 3730 squares, checksum f0de587a
triangle on day 4: 2 open, 3573 squares, checksum b7019cb3
triangle on day 5: 2 open, 3395 squares, checksum 2f2c8e66
triangle on day 6: 2 open, 3221 squares, checksum 88085b86
triangle on day 7: 2 open, 3005 squares, checksum 4894ead6
triangle on day 8: 2 open, 2802 squares, checksum 00b67d45
triangle on day 9: 2 open, 2602 squares, checksum 1c85feac
triangle on day 10: 2 open, 2399 squares, checksum 1adf0f41
circle on day 0: 2 open, 4048 squares, checksum 3ec05bbe
circle on day 1: 2 open, 4016 squares, checksum 484d4c20
circle on day 2: 2 open, 3949 squares, checksum abeb7d0a
circle on day 3: 2 open, 3839 squares, checksum 21fb9633
circle on day 4: 2 open, 3711 squares, checksum 8f292d70
circle on day 5: 2 open, 3562 squares, checksum 971610ca
circle on day 6: 2 open, 3395 squares, checksum 9deb4759
circle on day 7: 2 open, 3222 squares, checksum 7e24009b
circle on day 8: 2 open, 3026 squares, checksum 1d30be1b
circle on day 9: 2 open, 2839 squares, checksum 15f9ec66
circle on day 10: 2 open, 2640 squares, checksum 8499d040
wedge on day 0: 2 open, 3863 squares, checksum 5abb2f40
wedge on day 1: 2 open, 3808 squares, checksum 90519fac
wedge on day 2: 2 open, 3736 squares, checksum ffceb904
wedge on day 3: 2 open, 3608 squares, checksum 5d9187c7
wedge on day 4: 2 open, 3453 squares, checksum cd31f625
wedge on day 5: 2 open, 3270 squares, checksum 18cee495
wedge on day 6: 2 open, 3064 squares, checksum 42ea3246
wedge on day 7: 2 open, 2860 squares, checksum a240f34d
wedge on day 8: 2 open, 2655 squares, checksum d6b474f0
wedge on day 9: 2 open, 2484 squares, checksum 8f0f2a49
wedge on day 10: 2 open, 2333 squares, checksum 464001f8
leaf on day 0: 2 open, 3584 squares, checksum 30f74790
leaf on day 1: 2 open, 3539 squares, checksum 1c8acb69
leaf on day 2: 2 open, 3466 squares, checksum e74bd324
leaf on day 3: 2 open, 3350 squares, checksum 76d00a77
leaf on day 4: 2 open, 3213 squares, checksum 1ea1840d
leaf on day 5: 2 open, 3039 squares, checksum 4cf617dc
leaf on day 6: 2 open, 2861 squares, checksum 1bf43ed5
leaf on day 7: 2 open, 2670 squares, checksum 92ae4026
leaf on day 8: 2 open, 2503 squares, checksum 92b07efa
leaf on day 9: 2 open, 2356 squares, checksum c467ac3d
leaf on day 10: 2 open, 2226 squares, checksum 946c4478
moon on day 0: 2 open, 2206 squares, checksum 2e0f23d2
moon on day 1: 2 open, 2190 squares, checksum 15ba4ae3
moon on day 2: 2 open, 2120 squares, checksum 934832d3
moon on day 3: 2 open, 2042 squares, checksum c94e509c
moon on day 4: 2 open, 1926 squares, checksum e1d6d120
moon on day 5: 2 open, 1809 squares, checksum d0b1cbfe
moon on day 6: 2 open, 1673 squares, checksum 13bf1d20
moon on day 7: 2 open, 1578 squares, checksum 6488cfea
moon on day 8: 2 open, 1503 squares, checksum 1472b921
moon on day 9: 2 open, 1452 squares, checksum ef729ecc
moon on day 10: 2 open, 1388 squares, checksum 9610f140
slot on day 0: 2 open, 2528 squares, checksum 7c4afde9
slot on day 1: 2 open, 2448 squares, checksum 985ccd23
slot on day 2: 2 open, 2402 squares, checksum 368d1a42
slot on day 3: 2 open, 2273 squares, checksum 1fa675b3
slot on day 4: 2 open, 2144 squares, checksum ffc539be
slot on day 5: 2 open, 1964 squares, checksum 45e3f4ab
slot on day 6: 2 open, 1801 squares, checksum 26cef2c4
slot on day 7: 2 open, 1740 squares, checksum 6318c66e
slot on day 8: 2 open, 1697 squares, checksum d18ee6fd
slot on day 9: 2 open, 1649 squares, checksum 3ce1707b
slot on day 10: 2 open, 1618 squares, checksum a88c2a81
smile on day 0: 2 open, 6964 squares, checksum 1fa1216d
smile on day 1: 2 open, 6911 squares, checksum 72f517b1
smile on day 2: 2 open, 6747 squares, checksum 85cf6450
smile on day 3: 2 open, 6515 squares, checksum 36a168f1
smile on day 4: 2 open, 6186 squares, checksum f0bb7301
smile on day 5: 2 open, 5779 squares, checksum 0e0531a3
smile on day 6: 2 open, 5332 squares, checksum c1ed3085
smile on day 7: 2 open, 4836 squares, checksum f3cf8ff7
smile on day 8: 2 open, 4452 squares, checksum 71351c7a
smile on day 9: 2 open, 4212 squares, checksum 740ddc1a
smile on day 10: 2 open, 4026 squares, checksum 0459de8a
grin on day 0: 2 open, 6530 squares, checksum 7f58029e
grin on day 1: 2 open, 6499 squares, checksum 3fdfcbc4
grin on day 2: 2 open, 6318 squares, checksum 80e9c0c2
grin on day 3: 2 open, 6063 squares, checksum 17e8feaf
grin on day 4: 2 open, 5675 squares, checksum af2c52cd
grin on day 5: 2 open, 5256 squares, checksum 591334ad
grin on day 6: 2 open, 4740 squares, checksum 453d352b
grin on day 7: 2 open, 4218 squares, checksum 27be8121
grin on day 8: 2 open, 3779 squares, checksum 992482b2
grin on day 9: 2 open, 3531 squares, checksum 3e633d6b
grin on day 10: 2 open, 3323 squares, checksum 7cea59af
fangs on day 0: 2 open, 6083 squares, checksum fa42deac
fangs on day 1: 2 open, 5999 squares, checksum 4fb461df
fangs on day 2: 2 open, 5858 squares, checksum 33795a47
fangs on day 3: 2 open, 5592 squares, checksum feb42d38
fangs on day 4: 2 open, 5254 squares, checksum ea18d8df
fangs on day 5: 2 open, 4826 squares, checksum e453aa64
fangs on day 6: 2 open, 4373 squares, checksum 0e62bdbd
fangs on day 7: 2 open, 3994 squares, checksum 086075c9
fangs on day 8: 2 open, 3743 squares, checksum d883f5be
fangs on day 9: 2 open, 3535 squares, checksum ee653f56
fangs on day 10: 2 open, 3404 squares, checksum 7dc6a54f
ring on day 0: 1 open, 6496 squares, checksum dcedd269
ring on day 1: 1 open, 6420 squares, checksum 046cabd2
ring on day 2: 1 open, 6254 squares, checksum 17b0c4d4
ring on day 3: 1 open, 6048 squares, checksum 362f179b
ring on day 4: 1 open, 5924 squares, checksum 2cda4a4b
ring on day 5: 1 open, 5632 squares, checksum 37a56715
ring on day 6: 1 open, 5312 squares, checksum 200e5112
ring on day 7: 1 open, 4946 squares, checksum b20375b5
ring on day 8: 1 open, 4602 squares, checksum 8f1a57f1
ring on day 9: 1 open, 4284 squares, checksum ff280b1b
ring on day 10: 1 open, 3876 squares, checksum 60d961ca
edges on day 0: 2 open, 7479 squares, checksum ce529b85
edges on day 1: 2 open, 7479 squares, checksum 736babcc
edges on day 2: 2 open, 7435 squares, checksum b25ffc1f
edges on day 3: 2 open, 7359 squares, checksum 520c4bea
edges on day 4: 2 open, 7285 squares, checksum 501fe8e2
edges on day 5: 2 open, 7173 squares, checksum a5528acc
edges on day 6: 2 open, 7067 squares, checksum 5389141a
edges on day 7: 2 open, 6959 squares, checksum 60ad6a26
edges on day 8: 2 open, 6854 squares, checksum 49dfa0d2
edges on day 9: 2 open, 6753 squares, checksum cd3b6d62
edges on day 10: 2 open, 6653 squares, checksum 029146d8
