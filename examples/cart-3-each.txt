Item                           Needed  Started  Material   Labor  Overhead   Total      Each
cart                                3        4    651.88  118.90    144.05  914.83  304.9434
  frame                             4        5    179.17   69.43    100.49  349.09  116.3634
    steel tube                   3.75              58.00    0.00      0.00   58.00   19.3334
    wheel (shared)                  5             121.17   12.43     17.99  151.59   50.5300
    weld: setup, 45 min                             0.00   28.50     41.25   69.75   23.2500
    weld: 9 min each                4        5      0.00   28.50     41.25   69.75   23.2500
  wheel (shared)                    8             193.87   19.87     28.76  242.50   80.8334
  bolt                             32               3.84    0.00      0.00    3.84    1.2800
  carton                            3             275.00    0.00      0.00  275.00   91.6667
  assemble: setup, 20 min                           0.00    8.00      4.00   12.00    4.0000
  assemble: 12 min each             3        4      0.00   19.20      9.60   28.80    9.6000
  pack: 2 min each                  3        3      0.00    2.40      1.20    3.60    1.2000
  rounding                                                                           -0.0001

Shared batch, included above:
wheel                              13       14    315.04   32.30     46.75  394.09  131.3634
  tire                             14             310.00    0.00      0.00  310.00  103.3334
  bolt                             42               5.04    0.00      0.00    5.04    1.6800
  press: setup, 30 min                              0.00   19.00     27.50   46.50   15.5000
  press: 1.5 min each              13       14      0.00   13.30     19.25   32.55   10.8500

Purchased part  Needed  Bought  Break  Price    Cost
bolt                74      74     1+   0.12    8.88
carton               3     250   250+   1.10  275.00
steel tube        3.75       4     1+  14.50   58.00
tire                14      50    50+   6.20  310.00

Cost of 3       914.83
Cost of each  304.9434
