PASS: no group is outside the limits
2 indications in 2 groups. Circumference 1916, wall 19.1. All sizes are in mm.

       0                 479               958               1437           1916
outer +------------------------------------------------------------------------+
      |   oo                                                                   |
      |   oo                                                                   |
      |                                                                        |
      |                                                                        |
      |                                                                        |
      |                                                                        |
      |                                                                        |
      |                                                                        |
inner +------------------------------------------------------------------------+
       # rejected   o within the limits   = to repair

Group  From   To  Length  Depth  Height  Result    Indications
G1      100  120      20      2     0.5  accepted  A
G2      100  120      20    4.4       1  accepted  B
