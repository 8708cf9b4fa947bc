// Whole reports that the owner gave for orders that miss a cheaper price break.
import ./samples { assembly, bill, component, lot, priced, quote }

test "one bolt in stock makes an order miss its break, and the report says so" {
  source = bill([priced("bolt", [(1, 0.12), (1500, 0.085)])], [], [lot("bolt", 1, 0.085)])
  expect quote(source, "bolt", 1500) == """
    Item  Needed  Started  Material  Labor  Overhead   Total
    bolt   1,500             179.97   0.00      0.00  179.97

    Purchased part  Needed  Bought  Break  Price    Cost
    bolt             1,499   1,499     1+   0.12  179.88

    Stock  On hand  Taken  Added  Left  Value taken  Value added
    bolt         1      1      0     0         0.09         0.00

    Cheaper to buy    Buy  Price    Cost  Saving
    bolt            1,500  0.085  127.50   52.38

    Cost of 1,500  179.97
    Cost of each   0.1200

    """
}

test "the break that costs least is given, or the smallest on a tie, and only if it saves" {
  purchased = [
    priced("washer", [(1, 1), (200, 0.4), (100, 0.8)]),
    priced("nut", [(1, 1), (100, 0.9)]),
    priced("bolt", [(1, 2), (100, 1.5), (120, 1), (1000, 0.5)], keep_surplus: true),
    priced("clip", [(1, 1), (9_000_000_000_000, 9_000_000)]),
  ]

  rack = assembly("rack", purchased.map(part => component(part.name)))
  expect quote(bill(purchased, [rack]), "rack", 90) == """
    Item      Needed  Started  Material  Labor  Overhead   Total
    rack          90       90    450.00   0.00      0.00  450.00
      washer      90              90.00   0.00      0.00   90.00
      nut         90              90.00   0.00      0.00   90.00
      bolt        90             180.00   0.00      0.00  180.00
      clip        90              90.00   0.00      0.00   90.00

    Purchased part  Needed  Bought  Break  Price    Cost
    bolt                90      90     1+   2.00  180.00
    clip                90      90     1+   1.00   90.00
    nut                 90      90     1+   1.00   90.00
    washer              90      90     1+   1.00   90.00

    Stock  On hand  Taken  Added  Left  Value taken  Value added
    bolt         0      0      0     0         0.00         0.00

    Cheaper to buy  Buy  Price    Cost  Saving
    bolt            120   1.00  120.00   60.00
    washer          100   0.80   80.00   10.00

    Cost of 90    450.00
    Cost of each  5.0000

    """
}
