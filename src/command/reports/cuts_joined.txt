REJECT: 3 groups are outside the limits, and measurements are missing for 1 indication
6 indications in 6 groups. Circumference 1916, wall 19.1. All sizes are in mm.

       0                 479               958               1437           1916
outer +------------------------------------------------------------------------+
      |                                                                        |
      |                                                                   #### |
      |                                    ###                            #### |
      |  ####                           oo ### ooo                             |
      |  ####                                                                  |
      |                                                                        |
      |                                                                        |
      |                                                                        |
inner +------------------------------------------------------------------------+
         G1                                G3                             G5
repair =======                            =====                          ======
       # rejected   o within the limits   = to repair

Group  From    To  Length  Depth  Height  Result       Indications
G1       60   140      80   11.5       3  REJECTED     B
G2      900   930      30      9     1.5  provisional  C
G3      980  1025      45      8     1.5  REJECTED     D
G4     1080  1120      40      9     1.5  provisional  E
G5     1800  1880      80      6       3  REJECTED     A
G6        ?     ?       ?      ?       ?  UNMEASURED   F

Total  Flaws  Within  Limit  Found  From  Remaining
T1     all       300    100    160  1800         70

Missing measurements, which may change the groups and the repairs
F: depth

Reasons for rejection
G1: 80 long, but a flaw 3 high may be at most 75 long
G3: 115 flawed in 300, but T1 allows 100
G5: 80 long, but a flaw 3 high may be at most 75 long

Repair   From      To  Length  Depth  Groups
R1      952.5  1052.5     100   9.25  G3
R2       1775     165     306  12.75  G1, G5
Repair 406 of 1916 in all.
