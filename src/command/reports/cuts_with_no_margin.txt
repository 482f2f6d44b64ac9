REJECT: 2 groups are outside the limits
2 indications in 2 groups. Circumference 1916, wall 19.1. All sizes are in mm.

       0                 479               958               1437           1916
outer +------------------------------------------------------------------------+
      |                                                                        |
      |                                                                        |
      |       ####                                                             |
      |       ####                                                             |
      |                                                                        |
      |                          ####                                          |
      |                          ####                                          |
      |                                                                        |
inner +------------------------------------------------------------------------+
              G1                 G2
repair       ======             ======
       # rejected   o within the limits   = to repair

Group  From   To  Length  Depth  Height  Result    Indications
G1      200  290      90      9       3  REJECTED  A
G2      700  790      90     15       3  REJECTED  B

Reasons for rejection
G1: 90 long, but a flaw 3 high may be at most 75 long
G2: 90 long, but a flaw 3 high may be at most 75 long

Repair  From   To  Length  Depth  Groups
R1       175  315     140      9  G1
R2       675  815     140     15  G2
Repair 280 of 1916 in all.
