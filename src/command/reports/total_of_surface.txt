REJECT: 2 groups are outside the limits
4 indications in 4 groups. Circumference 1916, wall 19.1. All sizes are in mm.

       0                 479               958               1437           1916
outer +------------------------------------------------------------------------+
      |               o                                                        |
      |               o                                                        |
      |                                                                        |
      |                   ###                       oo                         |
      |                                                                        |
      |                                                                        |
      |                                                                        |
      |           ##                                                           |
inner +------------------------------------------------------------------------+
                  G1      G3
repair          =====    =====
       # rejected   o within the limits   = to repair

Group  From    To  Length  Depth  Height  Result    Indications
G1      300   330      30   19.1       1  REJECTED  A
G2      400   420      20    2.5       1  accepted  B
G3      520   580      60      9       1  REJECTED  C
G4     1200  1248      48      9       1  accepted  D

Total  Flaws    Within   Limit  Found  From  Remaining
T1     all         300     100    110   300         48
T2     all        1916  153.28    158     0         68
T3     surface     300      25     50   300         20

Reasons for rejection
G1: 50 flawed in 300, but T3 allows 25
G3: 110 flawed in 300, but T1 allows 100
G3: 158 flawed in 1916, but T2 allows 153.28

Repair  From   To  Length  Depth  Groups
R1       265  365     100   19.1  G1
R2       495  605     110      9  G3
Repair 210 of 1916 in all.
