PASS: no group is outside the limits
2 indications in 2 groups. Circumference 1916, wall 19.1. All sizes are in mm.

       0                 479               958               1437           1916
outer +------------------------------------------------------------------------+
      |                                                                        |
      |                                                                        |
      |                                                                        |
      |       oo                                                               |
      |                          oo                                            |
      |                          oo                                            |
      |                                                                        |
      |                                                                        |
inner +------------------------------------------------------------------------+
       # rejected   o within the limits   = to repair

Group  From   To  Length  Depth  Height  Result    Indications
G1      200  230      30      9     1.5  accepted  A
G2      700  740      40     12       2  accepted  B
