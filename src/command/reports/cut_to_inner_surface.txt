REJECT: 3 groups are outside the limits
10 indications in 7 groups. Circumference 1916, wall 19.1. All sizes are in mm.

       0                 479               958               1437           1916
outer +------------------------------------------------------------------------+
      |                                                          oo            |
      |                             ####           ooo                         |
      |##                           ####                                     ##|
      |##                           ####                                     ##|
      |##         ooo                                                        ##|
      |           ooo                              ooo                         |
      |                        #                   ooo                         |
      |                        #                                               |
inner +------------------------------------------------------------------------+
                               G2   G3                                       G7
repair ===                   ===========                                    ===
       # rejected   o within the limits   = to repair

Group  From    To  Length  Depth  Height  Result    Indications
G1      310   370      60     12     1.5  accepted  C
G2      640   660      20   18.5     2.8  REJECTED  D
G3      790   852      62    9.5     6.5  REJECTED  E, F
G4     1180  1228      48    4.5       2  accepted  G, H
G5     1195  1235      40     15       2  accepted  J
G6     1560  1572      12    1.5     1.5  accepted  K
G7     1870    40      86   10.5     3.5  REJECTED  B, A

Reasons for rejection
G2: 3.4 high to the surface, but no surface flaw may be over 3 high
G3: 6.5 high, but no flaw may be over 6 high
G7: 86 long, but a flaw 3.5 high may be at most 75 long

Repair  From   To  Length  Depth  Groups
R1       600  877     277   19.1  G2, G3
R2      1845   65     136   12.5  G7
Repair 413 of 1916 in all.
