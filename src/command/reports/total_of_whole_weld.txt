REJECT: 3 groups are outside the limits
5 indications in 5 groups. Circumference 1916, wall 19.1. All sizes are in mm.

       0                 479               958               1437           1916
outer +------------------------------------------------------------------------+
      |                                                                        |
      |                                                                        |
      |                                                                        |
      |   #####        ####          ###          ooo          oo              |
      |                                                                        |
      |                                                                        |
      |                                                                        |
      |                                                                        |
inner +------------------------------------------------------------------------+
          G1           G2            G3
repair   =======      ======        =====
       # rejected   o within the limits   = to repair

Group  From    To  Length  Depth  Height  Result    Indications
G1      100   190      90      9     1.5  REJECTED  A
G2      450   520      70      9     1.5  REJECTED  B
G3      800   870      70      9     1.5  REJECTED  C
G4     1150  1210      60      9     1.5  accepted  D
G5     1500  1540      40      9     1.5  accepted  E

Total  Flaws  Within   Limit  Found  From  Remaining
T1     all      1916  229.92    330     0        100

Reasons for rejection
G1: 330 flawed in 1916, but T1 allows 229.92
G2: 240 flawed in 1916, but T1 allows 229.92
G3: 240 flawed in 1916, but T1 allows 229.92

Repair  From   To  Length  Depth  Groups
R1        75  215     140      9  G1
R2       425  545     120      9  G2
R3       775  895     120      9  G3
Repair 380 of 1916 in all.
