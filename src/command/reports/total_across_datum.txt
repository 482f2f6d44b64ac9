REJECT: 1 group is outside the limits
4 indications in 4 groups. Circumference 1916, wall 19.1. All sizes are in mm.

       0                 479               958               1437           1916
outer +------------------------------------------------------------------------+
      |                                                                        |
      |                                                                        |
      |                                                                        |
      |  oo                             oooo                             ooo ##|
      |                                                                        |
      |                                                                        |
      |                                                                        |
      |                                                                        |
inner +------------------------------------------------------------------------+
                                                                             G4
repair =                                                                    ===
       # rejected   o within the limits   = to repair

Group  From    To  Length  Depth  Height  Result    Indications
G1       60   100      40      9     1.5  accepted  C
G2      900   980      80      9     1.5  accepted  D
G3     1780  1810      30      9     1.5  accepted  A
G4     1870  1915      45      9     1.5  REJECTED  B

Total  Flaws  Within  Limit  Found  From  Remaining
T1     all       300    100    115  1780         80

Reasons for rejection
G4: 115 flawed in 300, but T1 allows 100

Repair    From    To  Length  Depth  Groups
R1      1842.5  26.5     100      9  G4
Repair 100 of 1916 in all.
