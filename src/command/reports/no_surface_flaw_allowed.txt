REJECT: 1 group is outside the limits
2 indications in 2 groups. Circumference 1916, wall 19.1. All sizes are in mm.

       0                 479               958               1437           1916
outer +------------------------------------------------------------------------+
      |   #                      o                                             |
      |                                                                        |
      |                                                                        |
      |                                                                        |
      |                                                                        |
      |                                                                        |
      |                                                                        |
      |                                                                        |
inner +------------------------------------------------------------------------+
          G1
repair  =====
       # rejected   o within the limits   = to repair

Group  From   To  Length  Depth  Height  Result    Indications
G1      100  105       5    1.7     0.2  REJECTED  A
G2      700  705       5  1.701     0.2  accepted  B

Reasons for rejection
G1: the rules allow no surface flaw

Repair  From     To  Length  Depth  Groups
R1      52.5  152.5     100    1.7  G1
Repair 100 of 1916 in all.
