PASS: no group is outside the limits
6 indications in 5 groups. Circumference 1916, wall 19.1. All sizes are in mm.

       0                 479               958               1437           1916
outer +------------------------------------------------------------------------+
      |                                                                        |
      |       ooo                                                              |
      |       ooo                                                              |
      |                oo                   ooo            oooo                |
      |                                                                        |
      |        ooo                                                             |
      |                                                                        |
      |                                                                        |
inner +------------------------------------------------------------------------+
       # rejected   o within the limits   = to repair

Group  From       To  Length  Depth  Height  Result    Indications
G1      200      260      60      5       1  accepted  A
G2      230      270      40     14       1  accepted  B
G3      440      470      30      9       1  accepted  C, D
G4     1000     1050      50      9       1  accepted  E
G5     1400  1479.92   79.92      9       1  accepted  F

Total  Flaws  Within   Limit   Found  From  Remaining
T1     all       300     100     100   200        100
T2     all      1916  229.92  229.92     0     229.92
