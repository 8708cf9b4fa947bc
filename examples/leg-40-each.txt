Item                Needed  Started  Material  Labor  Overhead   Total    Each
leg                     40       34     44.10  44.00     66.00  154.10  3.8525
  from stock            10              11.00  10.00     15.00   36.00  0.9000
  dowel                 17              33.10   0.00      0.00   33.10  0.8275
  turn: 2 min each      30       34      0.00  34.00     51.00   85.00  2.1250

Purchased part  Needed  Bought  Break  Price    Cost
dowel             12.5      50    50+   2.00  100.00

Stock  On hand  Taken  Added  Left  Value taken  Value added
dowel      4.5    4.5   37.5  37.5         8.10        75.00
leg         10     10      0     0        36.00         0.00

Cost of 40    154.10
Cost of each  3.8525
