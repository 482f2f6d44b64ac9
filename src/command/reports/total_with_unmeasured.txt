INCOMPLETE: measurements are missing for 1 indication
3 indications in 3 groups. Circumference 1916, wall 19.1. All sizes are in mm.

       0                 479               958               1437           1916
outer +------------------------------------------------------------------------+
      |                                                                        |
      |                                                                        |
      |                                                                        |
      |   ooo  oo                                                              |
      |                                                                        |
      |                                                                        |
      |                                                                        |
      |                                                                        |
inner +------------------------------------------------------------------------+
       # rejected   o within the limits   = to repair

Group  From   To  Length  Depth  Height  Result       Indications
G1      100  140      40      9       1  provisional  A
G2      220  265      45      9       1  provisional  B
G3        ?    ?       ?      ?       ?  UNMEASURED   C

Total  Flaws  Within  Limit  Found  From  Remaining
T1     all       300    100     85   100         85

Missing measurements, which may change the groups and the repairs
C: depth
