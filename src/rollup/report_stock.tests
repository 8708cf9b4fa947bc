// Whole reports, and refusals, that the owner gave for bills with stock.
import ./rollup { Assembly, Bill, Lot }
import ./samples { assembly, bench_at, bill, component, lot, operation, part, priced, quote }

test "lots that cover a part are used in order, and no minimum is bought" {
  dowel = priced("dowel", [(50, 2.5)])
  turn = operation("turn", setup: 10, run: 2, yield: 0.9)
  leg = assembly("leg", [component("dowel", 0.5)], [turn])
  stock = [lot("dowel", 10, 2.2), lot("dowel", 30, 1.8), lot("dowel", 5, 1)]
  source = bill([dowel], [leg], stock, bench: bench_at(labor: 30, overhead: 60))
  expect quote(source, "leg", 40) == """
    Item                   Needed  Started  Material  Labor  Overhead   Total
    leg                        40       45     44.50  50.00    100.00  194.50
      dowel                  22.5              44.50   0.00      0.00   44.50
      turn: setup, 10 min                       0.00   5.00     10.00   15.00
      turn: 2 min each         40       45      0.00  45.00     90.00  135.00

    Stock  On hand  Taken  Added  Left  Value taken  Value added
    dowel       45   22.5      0  22.5        44.50         0.00

    Cost of 40    194.50
    Cost of each  4.8625

    """
}

test "the price break and the rounding apply to the shortfall" {
  bolt = priced("bolt", [(1, 0.12), (1500, 0.085)])
  rack = assembly(
    "rack",
    [component("bolt", 160), component("tube", 0.75)],
    [operation("assemble", run: 12)],
  )
  stock = [lot("tube", 2.25, 12), lot("bolt", 400, 0.09)]
  source = bill([bolt, part("tube", 14.5)], [rack], stock, bench: bench_at(labor: 30, overhead: 60))
  expect quote(source, "rack", 10) == """
    Item                     Needed  Started  Material  Labor  Overhead   Total
    rack                         10       10    294.00  60.00    120.00  474.00
      bolt                    1,600             180.00   0.00      0.00  180.00
      tube                      7.5             114.00   0.00      0.00  114.00
      assemble: 12 min each      10       10      0.00  60.00    120.00  180.00

    Purchased part  Needed  Bought  Break  Price    Cost
    bolt             1,200   1,200     1+   0.12  144.00
    tube              5.25       6     1+  14.50   87.00

    Stock  On hand  Taken  Added  Left  Value taken  Value added
    bolt       400    400      0     0        36.00         0.00
    tube      2.25   2.25      0     0        27.00         0.00

    Cheaper to buy    Buy  Price    Cost  Saving
    bolt            1,500  0.085  127.50   16.50

    Cost of 10     474.00
    Cost of each  47.4000

    """
}

test "surplus is added to stock only for the parts that keep it" {
  purchased = [
    priced("carton", [(250, 1.1)], keep_surplus: true),
    priced("label", [(100, 0.2)]),
    priced("tape", [(1, 3.35)], keep_surplus: true),
  ]

  components = [component("carton"), component("label"), component("tape", 0.1)]
  kit = assembly("kit", components, [operation("pack", run: 2)])
  source = bill(purchased, [kit], [lot("carton", 2, 1)], bench: bench_at(labor: 30, overhead: 60))
  expect quote(source, "kit", 5) == """
    Item                Needed  Started  Material  Labor  Overhead  Total
    kit                      5        5     26.98   5.00     10.00  41.98
      carton                 5               5.30   0.00      0.00   5.30
      label                  5              20.00   0.00      0.00  20.00
      tape                 0.5               1.68   0.00      0.00   1.68
      pack: 2 min each       5        5      0.00   5.00     10.00  15.00

    Purchased part  Needed  Bought  Break  Price    Cost
    carton               3     250   250+   1.10  275.00
    label                5     100   100+   0.20   20.00
    tape               0.5       1     1+   3.35    3.35

    Stock   On hand  Taken  Added  Left  Value taken  Value added
    carton        2      2    247   247         2.00       271.70
    tape          0      0    0.5   0.5         0.00         1.67

    Cost of 5      41.98
    Cost of each  8.3960

    """
}

fn trolleys(stock: List<Lot>) -> Bill {
  assemble = operation("assemble", setup: 20, run: 10)
  weld = operation("weld", setup: 40, run: 8)
  press = operation("press", setup: 30, run: 2, yield: 0.9)
  assemblies: List<Assembly> = [
    assembly("trolley", [component("frame"), component("wheel", 3)], [assemble]),
    assembly("frame", [component("tube"), component("wheel")], [weld]),
    assembly("wheel", [component("tire")], [press]),
  ]

  bill(
    [part("tire", 6), part("tube", 14)],
    assemblies,
    stock,
    bench: bench_at(labor: 30, overhead: 60),
  )
}

test "a shared assembly's uses share its stock and its new batch together" {
  expect quote(trolleys([lot("wheel", 15, 6.4, 1.2, 2.4)]), "trolley", 10) == """
    Item                           Needed  Started  Material   Labor  Overhead   Total
    trolley                            10       10    404.00  181.00    362.00  947.00
      frame                            10       10    206.00   75.25    150.50  431.75
        tube                           10             140.00    0.00      0.00  140.00
        wheel (shared)                 10              66.00   15.25     30.50  111.75
        weld: setup, 40 min                             0.00   20.00     40.00   60.00
        weld: 8 min each               10       10      0.00   40.00     80.00  120.00
      wheel (shared)                   30             198.00   45.75     91.50  335.25
      assemble: setup, 20 min                           0.00   10.00     20.00   30.00
      assemble: 10 min each            10       10      0.00   50.00    100.00  150.00

    Shared batch, included above:
    wheel                              40       28    264.00   61.00    122.00  447.00
      from stock                       15              96.00   18.00     36.00  150.00
      tire                             28             168.00    0.00      0.00  168.00
      press: setup, 30 min                              0.00   15.00     30.00   45.00
      press: 2 min each                25       28      0.00   28.00     56.00   84.00

    Purchased part  Needed  Bought  Break  Price    Cost
    tire                28      28     1+   6.00  168.00
    tube                10      10     1+  14.00  140.00

    Stock  On hand  Taken  Added  Left  Value taken  Value added
    wheel       15     15      0     0       150.00         0.00

    Cost of 10     947.00
    Cost of each  94.7000

    """
}

test "an assembly that isn't made shares nothing, and needs none of its parts' stock" {
  stock = [lot("frame", 12, 20, 7.5, 15), lot("tube", 50, 13)]
  expect quote(trolleys(stock), "trolley", 10) == """
    Item                       Needed  Started  Material   Labor  Overhead   Total
    trolley                        10       10    404.00  184.00    368.00  956.00
      frame                        10        0    200.00   75.00    150.00  425.00
        from stock                 10             200.00   75.00    150.00  425.00
      wheel                        30       34    204.00   49.00     98.00  351.00
        tire                       34             204.00    0.00      0.00  204.00
        press: setup, 30 min                        0.00   15.00     30.00   45.00
        press: 2 min each          30       34      0.00   34.00     68.00  102.00
      assemble: setup, 20 min                       0.00   10.00     20.00   30.00
      assemble: 10 min each        10       10      0.00   50.00    100.00  150.00

    Purchased part  Needed  Bought  Break  Price    Cost
    tire                34      34     1+   6.00  204.00

    Stock  On hand  Taken  Added  Left  Value taken  Value added
    frame       12     10      0     2       425.00         0.00

    Cost of 10     956.00
    Cost of each  95.6000

    """
}

test "the product itself comes from stock, and each lot is rounded" {
  stock = [lot("wheel", 1, 6.005, 1.004, 2), lot("wheel", 4, 6.005, 1.004, 2.5)]
  expect quote(trolleys(stock), "wheel", 2) == """
    Item          Needed  Started  Material  Labor  Overhead  Total
    wheel              2        0     12.02   2.00      4.50  18.52
      from stock       2              12.02   2.00      4.50  18.52

    Stock  On hand  Taken  Added  Left  Value taken  Value added
    wheel        5      2      0     3        18.52         0.00

    Cost of 2      18.52
    Cost of each  9.2600

    """
}

test "a wrong lot is refused by name, even if the product doesn't use it" {
  misspelled = trolleys([lot("tyre", 20, 6)])
  expect quote(misspelled, "trolley", 10) fails :unknown_stocked_part("tyre")

  worked = trolleys([lot("tube", 20, 13, labor: 0.5)])
  expect quote(worked, "wheel", 10) fails :purchased_lot_with_work("tube")
}
