REJECT: 12 groups are outside the limits
12 indications in 12 groups. Circumference 1916, wall 19.1. All sizes are in mm.

       0                 479               958               1437           1916
outer +------------------------------------------------------------------------+
      |                                                                        |
      |                                                                        |
      |                                                                        |
      |#     #     #     #     #     #     #     #     #     #     #     #     |
      |                                                                        |
      |                                                                        |
      |                                                                        |
      |                                                                        |
inner +------------------------------------------------------------------------+
       G1    G2    G3    G4    G5    G6    G7    G8    G9    G10   G11   G12
repair ========================================================================
       # rejected   o within the limits   = to repair

Group  From    To  Length  Depth  Height  Result    Indications
G1        0    20      20      9       1  REJECTED  P1
G2      160   180      20      9       1  REJECTED  P2
G3      320   340      20      9       1  REJECTED  P3
G4      480   500      20      9       1  REJECTED  P4
G5      640   660      20      9       1  REJECTED  P5
G6      800   820      20      9       1  REJECTED  P6
G7      960   980      20      9       1  REJECTED  P7
G8     1120  1140      20      9       1  REJECTED  P8
G9     1280  1300      20      9       1  REJECTED  P9
G10    1440  1460      20      9       1  REJECTED  P10
G11    1600  1620      20      9       1  REJECTED  P11
G12    1760  1780      20      9       1  REJECTED  P12

Total  Flaws  Within   Limit  Found  From  Remaining
T1     all      1916  229.92    240     0          0

Reasons for rejection
G1: 240 flawed in 1916, but T1 allows 229.92
G2: 240 flawed in 1916, but T1 allows 229.92
G3: 240 flawed in 1916, but T1 allows 229.92
G4: 240 flawed in 1916, but T1 allows 229.92
G5: 240 flawed in 1916, but T1 allows 229.92
G6: 240 flawed in 1916, but T1 allows 229.92
G7: 240 flawed in 1916, but T1 allows 229.92
G8: 240 flawed in 1916, but T1 allows 229.92
G9: 240 flawed in 1916, but T1 allows 229.92
G10: 240 flawed in 1916, but T1 allows 229.92
G11: 240 flawed in 1916, but T1 allows 229.92
G12: 240 flawed in 1916, but T1 allows 229.92

Repair  From    To  Length  Depth  Groups
R1         0  1916    1916      9  G1, G2, G3, G4, G5, G6, G7, G8, G9, G10, G11, G12
Repair 1916 of 1916 in all.
