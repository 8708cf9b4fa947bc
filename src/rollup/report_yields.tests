// Whole reports that the owner gave for orders that pass through several yields.
import ./rollup { Operation }
import ./samples { assembly, bench_at, bill, component, operation, part, priced, quote }

test "one housing through ten yields of 0.999 takes two castings" {
  operations = List.filled_by(10, at => operation("op {10 * (at + 1)}", run: 10, yield: 0.999))
  housing = assembly("housing", [component("casting")], operations)
  source = bill([part("casting", 5000)], [housing], bench: bench_at(labor: 30, overhead: 60))
  expect quote(source, "housing", 1) == """
    Item                   Needed  Started   Material   Labor  Overhead      Total
    housing                     1        2  10,000.00  100.00    200.00  10,300.00
      casting                   2           10,000.00    0.00      0.00  10,000.00
      op 10: 10 min each        2        2       0.00   10.00     20.00      30.00
      op 20: 10 min each        2        2       0.00   10.00     20.00      30.00
      op 30: 10 min each        2        2       0.00   10.00     20.00      30.00
      op 40: 10 min each        2        2       0.00   10.00     20.00      30.00
      op 50: 10 min each        2        2       0.00   10.00     20.00      30.00
      op 60: 10 min each        2        2       0.00   10.00     20.00      30.00
      op 70: 10 min each        2        2       0.00   10.00     20.00      30.00
      op 80: 10 min each        2        2       0.00   10.00     20.00      30.00
      op 90: 10 min each        2        2       0.00   10.00     20.00      30.00
      op 100: 10 min each       1        2       0.00   10.00     20.00      30.00

    Purchased part  Needed  Bought  Break     Price       Cost
    casting              2       2     1+  5,000.00  10,000.00

    Cost of 1       10,300.00
    Cost of each  10,300.0000

    """
}

test "components and price breaks follow the whole numbers started" {
  blank = priced("blank", [(1, 20), (110, 18)])
  names = ["saw", "turn", "mill", "drill", "grind", "inspect"]
  operations = names.map(name => operation(name, setup: 30, run: 4, yield: 0.99))
  shaft = assembly("shaft", [component("blank"), component("insert", 2, at: "drill")], operations)
  source = bill([blank, part("insert", 0.5)], [shaft], bench: bench_at(labor: 30, overhead: 60))
  expect quote(source, "shaft", 100) == """
    Item                      Needed  Started  Material     Labor  Overhead     Total
    shaft                        100      107  2,244.00  1,344.00  2,688.00  6,276.00
      blank                      107           2,140.00      0.00      0.00  2,140.00
      insert                     208             104.00      0.00      0.00    104.00
      saw: setup, 30 min                           0.00     15.00     30.00     45.00
      saw: 4 min each            106      107      0.00    214.00    428.00    642.00
      turn: setup, 30 min                          0.00     15.00     30.00     45.00
      turn: 4 min each           105      106      0.00    212.00    424.00    636.00
      mill: setup, 30 min                          0.00     15.00     30.00     45.00
      mill: 4 min each           104      105      0.00    210.00    420.00    630.00
      drill: setup, 30 min                         0.00     15.00     30.00     45.00
      drill: 4 min each          103      104      0.00    208.00    416.00    624.00
      grind: setup, 30 min                         0.00     15.00     30.00     45.00
      grind: 4 min each          102      103      0.00    206.00    412.00    618.00
      inspect: setup, 30 min                       0.00     15.00     30.00     45.00
      inspect: 4 min each        100      102      0.00    204.00    408.00    612.00

    Purchased part  Needed  Bought  Break  Price      Cost
    blank              107     107     1+  20.00  2,140.00
    insert             208     208     1+   0.50    104.00

    Cheaper to buy  Buy  Price      Cost  Saving
    blank           110  18.00  1,980.00  160.00

    Cost of 100   6,276.00
    Cost of each   62.7600

    """
}

test "nothing extra is started when every yield divides exactly" {
  operations: List<Operation> = [
    operation("grind", run: 10, yield: 0.8),
    operation("wash", run: 2, yield: 1),
    operation("polish", run: 10, yield: 0.9),
  ]
  lens = assembly("lens", [component("blank")], operations)
  source = bill([part("blank", 20)], [lens], bench: bench_at(labor: 30, overhead: 60))
  expect quote(source, "lens", 72) == """
    Item                   Needed  Started  Material   Labor  Overhead     Total
    lens                       72      100  2,000.00  980.00  1,960.00  4,940.00
      blank                   100           2,000.00    0.00      0.00  2,000.00
      grind: 10 min each       80      100      0.00  500.00  1,000.00  1,500.00
      wash: 2 min each         80       80      0.00   80.00    160.00    240.00
      polish: 10 min each      72       80      0.00  400.00    800.00  1,200.00

    Purchased part  Needed  Bought  Break  Price      Cost
    blank              100     100     1+  20.00  2,000.00

    Cost of 72    4,940.00
    Cost of each   68.6112

    """
}

test "part of a good unit counts between operations" {
  operations: List<Operation> = [
    operation("grind", run: 10, yield: 0.75),
    operation("polish", run: 10, yield: 0.8),
  ]
  lens = assembly("lens", [component("blank")], operations)
  source = bill([part("blank", 20)], [lens], bench: bench_at(labor: 30, overhead: 60))
  expect quote(source, "lens", 3) == """
    Item                   Needed  Started  Material  Labor  Overhead   Total
    lens                        3        5    100.00  45.00     90.00  235.00
      blank                     5             100.00   0.00      0.00  100.00
      grind: 10 min each        4        5      0.00  25.00     50.00   75.00
      polish: 10 min each       3        4      0.00  20.00     40.00   60.00

    Purchased part  Needed  Bought  Break  Price    Cost
    blank                5       5     1+  20.00  100.00

    Cost of 3      235.00
    Cost of each  78.3334

    """
}

test "the smallest loss is still carried back" {
  operations: List<Operation> = [
    operation("grind", run: 10, yield: 0.5),
    operation("lap", run: 10, yield: 0.5),
    operation("polish", run: 10, yield: 0.999999),
  ]
  lens = assembly("lens", [component("blank")], operations)
  source = bill([part("blank", 20)], [lens], bench: bench_at(labor: 30, overhead: 60))
  expect quote(source, "lens", 1) == """
    Item                   Needed  Started  Material  Labor  Overhead   Total
    lens                        1        5    100.00  50.00    100.00  250.00
      blank                     5             100.00   0.00      0.00  100.00
      grind: 10 min each        3        5      0.00  25.00     50.00   75.00
      lap: 10 min each          2        3      0.00  15.00     30.00   45.00
      polish: 10 min each       1        2      0.00  10.00     20.00   30.00

    Purchased part  Needed  Bought  Break  Price    Cost
    blank                5       5     1+  20.00  100.00

    Cost of 1       250.00
    Cost of each  250.0000

    """
}

test "only whole units count between assemblies" {
  gearbox = assembly(
    "gearbox",
    [component("gear"), component("stage")],
    [operation("fit", run: 10, yield: 0.98), operation("close", run: 10, yield: 0.98)],
  )
  stage = assembly("stage", [component("gear")], [operation("press", run: 2)])
  gear = assembly(
    "gear",
    [component("blank")],
    [
      operation("turn", setup: 30, run: 6, yield: 0.97),
      operation("hob", setup: 30, run: 6, yield: 0.97),
      operation("harden", run: 6, yield: 0.97),
    ],
  )
  source =
    bill([part("blank", 12)], [gearbox, stage, gear], bench: bench_at(labor: 30, overhead: 60))
  expect quote(source, "gearbox", 5) == """
    Item                           Needed  Started  Material   Labor  Overhead   Total
    gearbox                             5        6    168.00  216.00    432.00  816.00
      gear (shared)                     6              84.00   75.00    150.00  309.00
      stage                             6        6     84.00   81.00    162.00  327.00
        gear (shared)                   6              84.00   75.00    150.00  309.00
        press: 2 min each               6        6      0.00    6.00     12.00   18.00
      fit: 10 min each                  6        6      0.00   30.00     60.00   90.00
      close: 10 min each                5        6      0.00   30.00     60.00   90.00

    Shared batch, included above:
    gear                               12       14    168.00  150.00    300.00  618.00
      blank                            14             168.00    0.00      0.00  168.00
      turn: setup, 30 min                               0.00   15.00     30.00   45.00
      turn: 6 min each                 13       14      0.00   42.00     84.00  126.00
      hob: setup, 30 min                                0.00   15.00     30.00   45.00
      hob: 6 min each                  13       13      0.00   39.00     78.00  117.00
      harden: 6 min each               12       13      0.00   39.00     78.00  117.00

    Purchased part  Needed  Bought  Break  Price    Cost
    blank               14      14     1+  12.00  168.00

    Cost of 5       816.00
    Cost of each  163.2000

    """
}
