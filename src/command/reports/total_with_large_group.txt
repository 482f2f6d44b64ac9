REJECT: 1 group is outside the limits
3 indications in 3 groups. Circumference 1916, wall 19.1. All sizes are in mm.

       0                 479               958               1437           1916
outer +------------------------------------------------------------------------+
      |                                                                        |
      |                                                                        |
      |                  ##                                                    |
      |                  ##  ooo  oo                                           |
      |                  ##                                                    |
      |                  ##                                                    |
      |                                                                        |
      |                                                                        |
inner +------------------------------------------------------------------------+
                         G1
repair                  =====
       # rejected   o within the limits   = to repair

Group  From   To  Length  Depth  Height  Result    Indications
G1      500  530      30     12       5  REJECTED  A
G2      600  650      50      9       1  accepted  B
G3      720  765      45      9       1  accepted  C

Total  Flaws  Within  Limit  Found  From  Remaining
T1     all       300    100    125   500         95

Reasons for rejection
G1: 30 long, but a flaw 5 high may be at most 25 long

Repair  From   To  Length  Depth  Groups
R1       465  565     100     12  G1
Repair 100 of 1916 in all.
