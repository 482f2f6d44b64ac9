REJECT: 1 group is outside the limits, and measurements are missing for 1 indication
3 indications in 3 groups. Circumference 1916, wall 19.1. All sizes are in mm.

       0                 479               958               1437           1916
outer +------------------------------------------------------------------------+
      |               #                                                        |
      |               #                                                        |
      |               #                                                        |
      |o              #                                                       o|
      |               #                                                        |
      |               #                                                        |
      |               #                                                        |
      |               #                                                        |
inner +------------------------------------------------------------------------+
                      G1
repair              =====
       # rejected   o within the limits   = to repair

Group  From   To  Length  Depth  Height  Result       Indications
G1      400  410      10   18.5    17.5  REJECTED     A
G2     1900   14      30      9       1  provisional  B
G3        ?    ?       ?      ?       ?  UNMEASURED   C

Missing measurements, which may change the groups and the repairs
C: position, depth

Reasons for rejection
G1: 17.5 high, but no flaw may be over 6 high
G1: 19.1 high to the surface, but no surface flaw may be over 3 high

Repair  From   To  Length  Depth  Groups
R1       355  455     100   18.5  G1
Repair 100 of 1916 in all.
