REJECT: 4 groups are outside the limits
4 indications in 4 groups. Circumference 1916, wall 19.1. All sizes are in mm.

       0                 479               958               1437           1916
outer +------------------------------------------------------------------------+
      |                                                                        |
      |                                                                        |
      |                                                                        |
      |                                                                        |
      |   #####          #####          #####                                  |
      |   #####          #####          #####          #####                   |
      |                                                #####                   |
      |                                                                        |
inner +------------------------------------------------------------------------+
          G1             G2             G3             G4
repair   =======        =======        =======        =======
       # rejected   o within the limits   = to repair

Group  From    To  Length   Depth  Height  Result    Indications
G1      100   190      90  14.099       3  REJECTED  A
G2      500   590      90    14.1       3  REJECTED  B
G3      900   990      90  14.101       3  REJECTED  C
G4     1300  1390      90    16.1       3  REJECTED  D

Reasons for rejection
G1: 90 long, but a flaw 3 high may be at most 75 long
G2: 90 long, but a flaw 3 high may be at most 75 long
G3: 90 long, but a flaw 3 high may be at most 75 long
G4: 90 long, but a flaw 3 high may be at most 75 long

Repair  From    To  Length   Depth  Groups
R1        75   215     140  16.099  G1
R2       475   615     140    16.1  G2
R3       875  1015     140    16.1  G3
R4      1275  1415     140    16.1  G4
Repair 560 of 1916 in all.
