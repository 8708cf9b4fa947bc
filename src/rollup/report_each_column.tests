// Whole reports that the owner gave for the Each column.
import ./rollup { Name, PurchasedPart }
import ./samples { assembly, bench_at, bill, component, lot, operation, part, priced, quote }

const signs = bill(
  [priced("plate", [(5, 4)]), priced("decal", [(10, 0.5)]), part("screw", 0.25)],
  [
    assembly(
      "sign",
      [component("plate"), component("decal"), component("screw", 4)],
      [operation("fit", setup: 15, run: 5)],
    ),
  ],
  bench: bench_at(labor: 24, overhead: 12),
)

test "every line is divided by the quantity ordered, and rounded up" {
  expect quote(signs, "sign", 3, with_each: true) == """
    Item                  Needed  Started  Material  Labor  Overhead  Total     Each
    sign                       3        3     28.00  12.00      6.00  46.00  15.3334
      plate                    3              20.00   0.00      0.00  20.00   6.6667
      decal                    3               5.00   0.00      0.00   5.00   1.6667
      screw                   12               3.00   0.00      0.00   3.00   1.0000
      fit: setup, 15 min                       0.00   6.00      3.00   9.00   3.0000
      fit: 5 min each          3        3      0.00   6.00      3.00   9.00   3.0000

    Purchased part  Needed  Bought  Break  Price   Cost
    decal                3      10    10+   0.50   5.00
    plate                3       5     5+   4.00  20.00
    screw               12      12     1+   0.25   3.00

    Cost of 3       46.00
    Cost of each  15.3334

    """
}

test "there's no column unless it's asked for" {
  expect quote(signs, "sign", 3, with_each: false) == """
    Item                  Needed  Started  Material  Labor  Overhead  Total
    sign                       3        3     28.00  12.00      6.00  46.00
      plate                    3              20.00   0.00      0.00  20.00
      decal                    3               5.00   0.00      0.00   5.00
      screw                   12               3.00   0.00      0.00   3.00
      fit: setup, 15 min                       0.00   6.00      3.00   9.00
      fit: 5 min each          3        3      0.00   6.00      3.00   9.00

    Purchased part  Needed  Bought  Break  Price   Cost
    decal                3      10    10+   0.50   5.00
    plate                3       5     5+   4.00  20.00
    screw               12      12     1+   0.25   3.00

    Cost of 3       46.00
    Cost of each  15.3334

    """
}

test "a purchased product has the column too" {
  label = priced("label", [(10, 1)])
  expect quote(bill([label], []), "label", 3, with_each: true) == """
    Item   Needed  Started  Material  Labor  Overhead  Total    Each
    label       3              10.00   0.00      0.00  10.00  3.3334

    Purchased part  Needed  Bought  Break  Price   Cost
    label                3      10    10+   1.00  10.00

    Cost of 3      10.00
    Cost of each  3.3334

    """
}

test "the column has commas and all four places, even for a line that costs nothing" {
  press = assembly("press", [component("casting")], [operation("fit", run: 600), operation("cure")])
  source = bill([part("casting", 12_500.5)], [press], bench: bench_at(labor: 24, overhead: 12))
  expect quote(source, "press", 2, with_each: true) == """
    Item                 Needed  Started   Material   Labor  Overhead      Total         Each
    press                     2        2  25,001.00  480.00    240.00  25,721.00  12,860.5000
      casting                 2           25,001.00    0.00      0.00  25,001.00  12,500.5000
      fit: 600 min each       2        2       0.00  480.00    240.00     720.00     360.0000
      cure: 0 min each        2        2       0.00    0.00      0.00       0.00       0.0000

    Purchased part  Needed  Bought  Break      Price       Cost
    casting              2       2     1+  12,500.50  25,001.00

    Cost of 2       25,721.00
    Cost of each  12,860.5000

    """
}

test "a line that costs anything shows at least 0.0001" {
  expect quote(bill([part("pin", 0.00001)], []), "pin", 1000, with_each: true) == """
    Item  Needed  Started  Material  Labor  Overhead  Total    Each
    pin    1,000               0.01   0.00      0.00   0.01  0.0001

    Purchased part  Needed  Bought  Break    Price  Cost
    pin              1,000   1,000     1+  0.00001  0.01

    Cost of 1,000    0.01
    Cost of each   0.0001

    """
}

// Up to ten of it cost 10.00, which doesn't divide by three.
fn by_tens(name: Name) -> PurchasedPart { priced(name, [(10, 1)]) }

test "each level ends with its own rounding, the deepest first" {
  kit = assembly("kit", [component("bag"), component("tag"), component("insert")])
  insert = assembly("insert", [component("clip"), component("pin")])
  purchased = [by_tens("bag"), by_tens("clip"), by_tens("pin"), by_tens("tag")]
  expect quote(bill(purchased, [kit, insert]), "kit", 3, with_each: true) == """
    Item          Needed  Started  Material  Labor  Overhead  Total     Each
    kit                3        3     40.00   0.00      0.00  40.00  13.3334
      bag              3              10.00   0.00      0.00  10.00   3.3334
      tag              3              10.00   0.00      0.00  10.00   3.3334
      insert           3        3     20.00   0.00      0.00  20.00   6.6667
        clip           3              10.00   0.00      0.00  10.00   3.3334
        pin            3              10.00   0.00      0.00  10.00   3.3334
        rounding                                                     -0.0001
      rounding                                                       -0.0001

    Purchased part  Needed  Bought  Break  Price   Cost
    bag                  3      10    10+   1.00  10.00
    clip                 3      10    10+   1.00  10.00
    pin                  3      10    10+   1.00  10.00
    tag                  3      10    10+   1.00  10.00

    Cost of 3       40.00
    Cost of each  13.3334

    """
}

test "a shared batch has its own rounding" {
  trolley = assembly("trolley", [component("wheel"), component("wheel")])
  wheel = assembly("wheel", [component("hub"), component("tire")])
  source = bill([by_tens("hub"), by_tens("tire")], [trolley, wheel])
  expect quote(source, "trolley", 3, with_each: true) == """
    Item                           Needed  Started  Material  Labor  Overhead  Total     Each
    trolley                             3        3     20.00   0.00      0.00  20.00   6.6667
      wheel (shared)                    3              10.00   0.00      0.00  10.00   3.3334
      wheel (shared)                    3              10.00   0.00      0.00  10.00   3.3334
      rounding                                                                        -0.0001

    Shared batch, included above:
    wheel                               6        6     20.00   0.00      0.00  20.00   6.6667
      hub                               6              10.00   0.00      0.00  10.00   3.3334
      tire                              6              10.00   0.00      0.00  10.00   3.3334
      rounding                                                                        -0.0001

    Purchased part  Needed  Bought  Break  Price   Cost
    hub                  6      10    10+   1.00  10.00
    tire                 6      10    10+   1.00  10.00

    Cost of 3      20.00
    Cost of each  6.6667

    """
}

test "the column is only in the breakdown, in a report that has every table" {
  components = [component("mix", 0.5), component("mix", 0.5), component("board")]
  panel = assembly("panel", components, [operation("press", run: 5)])
  stir = operation("stir", setup: 10, run: 5, yield: 0.8)
  source = bill(
    [priced("resin", [(1, 10), (4, 7)], keep_surplus: true), by_tens("board")],
    [panel, assembly("mix", [component("resin", 0.75)], [stir])],
    [lot("mix", 0.5, 8, 4, 2)],
    bench: bench_at(labor: 24, overhead: 12),
  )
  expect quote(source, "panel", 3, with_each: true) == """
    Item                           Needed  Started  Material  Labor  Overhead  Total     Each
    panel                               3        3     44.00  20.00     10.00  74.00  24.6667
      mix (shared)                    1.5              17.00   7.00      3.50  27.50   9.1667
      mix (shared)                    1.5              17.00   7.00      3.50  27.50   9.1667
      board                             3              10.00   0.00      0.00  10.00   3.3334
      press: 5 min each                 3        3      0.00   6.00      3.00   9.00   3.0000
      rounding                                                                        -0.0001

    Shared batch, included above:
    mix                                 3        4     34.00  14.00      7.00  55.00  18.3334
      from stock                      0.5               4.00   2.00      1.00   7.00   2.3334
      resin                             3              30.00   0.00      0.00  30.00  10.0000
      stir: setup, 10 min                               0.00   4.00      2.00   6.00   2.0000
      stir: 5 min each                  3        4      0.00   8.00      4.00  12.00   4.0000

    Purchased part  Needed  Bought  Break  Price   Cost
    board                3      10    10+   1.00  10.00
    resin                3       3     1+  10.00  30.00

    Stock  On hand  Taken  Added  Left  Value taken  Value added
    mix        0.5    0.5      0     0         7.00         0.00
    resin        0      0      0     0         0.00         0.00

    Cheaper to buy  Buy  Price   Cost  Saving
    resin             4   7.00  28.00    2.00

    Made, not used  Made  Left over  Value
    mix                3        0.5   8.00

    Cost of 3       74.00
    Cost of each  24.6667

    """
}
