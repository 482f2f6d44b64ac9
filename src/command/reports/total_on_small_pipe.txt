REJECT: 1 group is outside the limits
2 indications in 2 groups. Circumference 189.5, wall 19.1. All sizes are in mm.

       0                 47.375            94.75             142.125       189.5
outer +------------------------------------------------------------------------+
      |                                                                        |
      |                                                                        |
      |                                                                        |
      |       ############                          ooooooooooo                |
      |                                                                        |
      |                                                                        |
      |                                                                        |
      |                                                                        |
inner +------------------------------------------------------------------------+
              G1
repair ========================================================================
       # rejected   o within the limits   = to repair

Group  From   To  Length  Depth  Height  Result    Indications
G1       20   50      30      9       1  REJECTED  A
G2      120  145      25      9       1  accepted  B

Total  Flaws  Within   Limit  Found  From  Remaining
T1     all     189.5  47.375     55     0         25
T2     all       100      70   35.5   120         25

Reasons for rejection
G1: 55 flawed in 189.5, but T1 allows 47.375

Repair  From     To  Length  Depth  Groups
R1         0  189.5   189.5      9  G1
Repair 189.5 of 189.5 in all.
