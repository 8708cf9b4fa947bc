// Whole reports that the owner gave for how purchases are rounded and shared.
import ./samples { assembly, bill, component, part, priced, quote }

test "three uses share a minimum order, and the first pays the odd cent" {
  hinge = assembly("hinge", [component("pin"), component("pin"), component("pin")])
  expect quote(bill([priced("pin", [(10, 0.1)])], [hinge]), "hinge", 1) == """
    Item   Needed  Started  Material  Labor  Overhead  Total
    hinge       1        1      1.00   0.00      0.00   1.00
      pin       1               0.34   0.00      0.00   0.34
      pin       1               0.33   0.00      0.00   0.33
      pin       1               0.33   0.00      0.00   0.33

    Purchased part  Needed  Bought  Break  Price  Cost
    pin                  3      10    10+   0.10  1.00

    Cost of 1       1.00
    Cost of each  1.0000

    """
}

// At exactly 1,500 to a sheet, this order would need two sheets.
test "a quantity that's rounded down is taken as written, and a dearer break still applies" {
  tag = assembly("tag", [component("sheet", 0.000666), component("clip")])
  source = bill([part("sheet", 40), priced("clip", [(1, 0.01), (1000, 0.02)])], [tag])
  expect quote(source, "tag", 1501) == """
    Item       Needed  Started  Material  Labor  Overhead  Total
    tag         1,501    1,501     70.02   0.00      0.00  70.02
      sheet  0.999666              40.00   0.00      0.00  40.00
      clip      1,501              30.02   0.00      0.00  30.02

    Purchased part    Needed  Bought   Break  Price   Cost
    clip               1,501   1,501  1,000+   0.02  30.02
    sheet           0.999666       1      1+  40.00  40.00

    Cost of 1,501   70.02
    Cost of each   0.0467

    """
}
