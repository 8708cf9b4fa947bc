// Whole reports that the owner gave for orders that use only part of a unit that's made.
import ./samples { assembly, bench_at, bill, component, lot, operation, part, priced, quote }

test "half a mix in stock leaves half of the one that's made, and the report says so" {
  tile = assembly("tile", [component("mix", 0.01)])
  mix = assembly("mix", [component("resin")])
  source = bill([part("resin", 500)], [tile, mix], [lot("mix", 0.5, 500)])
  expect quote(source, "tile", 100) == """
    Item            Needed  Started  Material  Labor  Overhead   Total
    tile               100      100    750.00   0.00      0.00  750.00
      mix                1        1    750.00   0.00      0.00  750.00
        from stock     0.5             250.00   0.00      0.00  250.00
        resin            1             500.00   0.00      0.00  500.00

    Purchased part  Needed  Bought  Break   Price    Cost
    resin                1       1     1+  500.00  500.00

    Stock  On hand  Taken  Added  Left  Value taken  Value added
    mix        0.5    0.5      0     0       250.00         0.00

    Made, not used  Made  Left over   Value
    mix                1        0.5  250.00

    Cost of 100   750.00
    Cost of each  7.5000

    """
}

test "what's left over is part of the good units, and comes after the cheaper breaks" {
  panel = assembly("panel", [component("mix", 0.25)])
  stir = operation("stir", setup: 10.05, run: 5, yield: 0.8)
  mix = assembly("mix", [component("resin")], [stir])
  resin = priced("resin", [(1, 10), (5, 7)])
  source = bill([resin], [panel, mix], bench: bench_at(labor: 24, overhead: 12))
  expect quote(source, "panel", 9) == """
    Item                        Needed  Started  Material  Labor  Overhead  Total
    panel                            9        9     40.00  12.02      6.01  58.03
      mix                         2.25        4     40.00  12.02      6.01  58.03
        resin                        4              40.00   0.00      0.00  40.00
        stir: setup, 10.05 min                       0.00   4.02      2.01   6.03
        stir: 5 min each             3        4      0.00   8.00      4.00  12.00

    Purchased part  Needed  Bought  Break  Price   Cost
    resin                4       4     1+  10.00  40.00

    Cheaper to buy  Buy  Price   Cost  Saving
    resin             5   7.00  35.00    5.00

    Made, not used  Made  Left over  Value
    mix                3       0.75  14.51

    Cost of 9      58.03
    Cost of each  6.4478

    """
}
