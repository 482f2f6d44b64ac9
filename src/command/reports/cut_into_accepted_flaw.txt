REJECT: 1 group is outside the limits
2 indications in 2 groups. Circumference 1916, wall 19.1. All sizes are in mm.

       0                 479               958               1437           1916
outer +------------------------------------------------------------------------+
      |                                                                        |
      |                                                                        |
      |                                                                        |
      |   #######                                                              |
      |     oo                                                                 |
      |                                                                        |
      |                                                                        |
      |                                                                        |
inner +------------------------------------------------------------------------+
          G1
repair   =========
       # rejected   o within the limits   = to repair

Group  From   To  Length  Depth  Height  Result    Indications
G1      100  260     160      9     0.5  REJECTED  A
G2      150  170      20   11.5       1  accepted  B

Reasons for rejection
G1: 160 long, but a flaw 0.5 high may be at most 150 long

Repair  From   To  Length  Depth  Groups
R1        75  285     210     11  G1
Repair 210 of 1916 in all.
