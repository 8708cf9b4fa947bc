Item                           Needed  Started  Material     Labor  Overhead     Total     Each
cart                              100      103  3,631.92  1,559.95  1,706.08  6,897.95  68.9795
  frame                           103      109  1,914.94    763.22  1,104.66  3,782.82  37.8282
    steel tube                  81.75           1,189.00      0.00      0.00  1,189.00  11.8900
    wheel (shared)                109             725.94    113.42    164.16  1,003.52  10.0352
    weld: setup, 45 min                             0.00     28.50     41.25     69.75   0.6975
    weld: 9 min each              103      109      0.00    621.30    899.25  1,520.55  15.2055
  wheel (shared)                  206           1,371.94    214.33    310.22  1,896.49  18.9649
  bolt                            824              70.04      0.00      0.00     70.04   0.7004
  carton                          100             275.00      0.00      0.00    275.00   2.7500
  assemble: setup, 20 min                           0.00      8.00      4.00     12.00   0.1200
  assemble: 12 min each           100      103      0.00    494.40    247.20    741.60   7.4160
  pack: 2 min each                100      100      0.00     80.00     40.00    120.00   1.2000

Shared batch, included above:
wheel                             315      325  2,097.88    327.75    474.38  2,900.01  29.0001
  tire                            325           2,015.00      0.00      0.00  2,015.00  20.1500
  bolt                            975              82.88      0.00      0.00     82.88   0.8288
  press: setup, 30 min                              0.00     19.00     27.50     46.50   0.4650
  press: 1.5 min each             315      325      0.00    308.75    446.88    755.63   7.5563

Purchased part  Needed  Bought   Break  Price      Cost
bolt             1,799   1,799  1,500+  0.085    152.92
carton             100     250    250+   1.10    275.00
steel tube       81.75      82      1+  14.50  1,189.00
tire               325     325     50+   6.20  2,015.00

Cost of 100   6,897.95
Cost of each   68.9795
