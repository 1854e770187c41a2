Week 1: approved arara-azul
                                     Old    New  Difference
Complete outfits  P                   40     40
                  M                   25     25
                  G                    0      0
Sent back         none
Shortages         cetim (cm)       14000  14000
                  arame (cm)       46000  46000
                  pluma-azul (un)   4400   4400

Week 2: approved cocar-dourado
                                     Old    New  Difference
Complete outfits  P                   40      0         -40
                  M                   25      0         -25
                  G                    0      0
Sent back         cocar P             35     45         +10
                  cocar M            110     30         -80
Shortages         cetim (cm)       19800  14000       -5800
                  arame (cm)       63400  46000      -17400
                  pedra (un)        2640      0       -2640
                  pluma-azul (un)   2600   2600
                  pluma-ouro (un)   2250   3000        +750

Week 3: approved asas
                                     Old    New  Difference
Complete outfits  P                   40      0         -40
                  M                   25      0         -25
                  G                    0      0
Sent back         saia P              30     50         +20
                  saia M             100     70         -30
                  saia G              80      0         -80
                  cocar M            110     30         -80
                  costeiro P          20     60         +40
                  costeiro M          15     40         +25
Shortages         cetim (cm)       48350  17000      -31350
                  linha (m)           10      0         -10
                  arame (cm)       54400  62000       +7600
                  galão (cm)           0  18000      +18000
                  pedra (un)        1800      0       -1800
                  pluma-azul (un)   1660   2362        +702
                  pluma-ouro (un)    500    800        +300

Week 4
                                     Old    New  Difference
Complete outfits  P                   80     80
                  M                   25      0         -25
                  G                    0      0
Sent back         saia M              30     70         +40
                  saia G              80      0         -80
                  costeiro M          15     40         +25
Shortages         cetim (cm)       31750  17000      -14750
                  galão (cm)        4800   8900       +4100
                  pluma-azul (un)   2300   1392        -908
                  pluma-ouro (un)    800    800

Week 5
                                     Old  New  Difference
Complete outfits  P                   80   80
                  M                  140  140
                  G                    0    0
Sent back         saia G              80    0         -80
Shortages         cetim (cm)       11000    0      -11000
                  linha (m)          220    0        -220
                  galão (cm)       12000    0      -12000
                  pluma-azul (un)   2700  926       -1774
                  pluma-ouro (un)    800  800

Week 6
                                     Old  New  Difference
Complete outfits  P                   80   80
                  M                  140  140
                  G                   80   80
Sent back         none
Shortages         galão (cm)       12000    0      -12000
                  pluma-azul (un)   1774    0       -1774
