REJECT: 3 groups are outside the limits
4 indications in 4 groups. Circumference 1916, wall 19.1. All sizes are in mm.

       0                 479               958               1437           1916
outer +------------------------------------------------------------------------+
      |                                                                        |
      |                                                                        |
      |                                                                        |
      |                                                                        |
      |                                                                        |
      |   #####                                     ####                       |
      |   #####                                     ####                       |
      |                        ###                                 o           |
inner +------------------------------------------------------------------------+
          G1                   G2                   G3
repair   =======              =====                ======
       # rejected   o within the limits   = to repair

Group  From    To  Length   Depth  Height  Result    Indications
G1      100   190      90    16.1       3  REJECTED  A
G2      640   700      60    19.1       2  REJECTED  root
G3     1200  1290      90  16.101       3  REJECTED  B
G4     1600  1620      20    18.5       1  accepted  C

Reasons for rejection
G1: 90 long, but a flaw 3 high may be at most 75 long
G2: 60 long, but a flaw 2 high to the surface may be at most 50 long
G3: 90 long, but a flaw 3 high may be at most 75 long

Repair  From    To  Length   Depth  Groups
R1        75   215     140    16.1  G1
R2       615   725     110    19.1  G2
R3      1175  1315     140  16.101  G3
Repair 390 of 1916 in all.
R2 leaves 0 of wall, but min_wall is 3.
R3 leaves 2.999 of wall, but min_wall is 3.
