REJECT: 2 groups are outside the limits
2 indications in 2 groups. Circumference 1916, wall 19.1. All sizes are in mm.

       0                 479               958               1437           1916
outer +------------------------------------------------------------------------+
      |                                                                        |
      |   #####################################                                |
      |   #####################################                                |
      |                                                                        |
      |                                                                        |
      |########################################################################|
      |                                                                        |
      |                                                                        |
inner +------------------------------------------------------------------------+
       G1 G2
repair ========================================================================
       # rejected   o within the limits   = to repair

Group  From    To  Length  Depth  Height  Result    Indications
G1        0  1916    1916     14       1  REJECTED  B
G2      100  1057     957      5       1  REJECTED  A

Reasons for rejection
G1: 1916 long, but a flaw 1 high may be at most 150 long
G2: 957 long, but a flaw 1 high may be at most 150 long

Repair  From    To  Length  Depth  Groups
R1         0  1916    1916     14  G1, G2
Repair 1916 of 1916 in all.
