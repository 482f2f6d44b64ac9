REJECT: 1 group is outside the limits
3 indications in 1 group. Circumference 1916, wall 19.1. All sizes are in mm.

       0                 479               958               1437           1916
outer +------------------------------------------------------------------------+
      |                                                                        |
      |   ###                                                                  |
      |   ###                                                                  |
      |   ###                                                                  |
      |   ###                                                                  |
      |   ###                                                                  |
      |                                                                        |
      |                                                                        |
inner +------------------------------------------------------------------------+
          G1
repair   =====
       # rejected   o within the limits   = to repair

Group  From   To  Length  Depth  Height  Result    Indications
G1      100  145      45     12       8  REJECTED  A, C, B

Reasons for rejection
G1: 8 high, but no flaw may be over 6 high

Repair  From     To  Length  Depth  Groups
R1      72.5  172.5     100     12  G1
Repair 100 of 1916 in all.
